// A job as the player has it open: what's selected, and what each command does.
import ./arrows { Direction, Spot }
import ./contract { Contract }
import ./crew { Trade }
import ./foreman { Answer, Morning, Way }
import ./job { Job, Maker }
import ./piece { Piece, name_of }
import ./props { Place }
import ./replay { Replay }
import ./site { Move }
import ./statics
import ./collapse

pub data Notice { text: Text, is_warning: Bool = false }

// The places that are on offer for a prop, and the one that's being tried.
pub data Propping { places: List<Place>, choice: Size = 0 }

pub type Mode =
  | ordering
  | propping(Propping)
  // `move` is the position, among the job's moves, of the day that's being replayed.
  | replaying(move: Size, Replay)
  | confirming_restart
  // The foreman sees no way to finish, and offers to go back.
  | offering(Morning)

pub type Desk {
  pub readonly contract: Frozen<Contract>,
  pub readonly job: Job,
  pub readonly selected: Size = 0,
  pub readonly mode: Mode = :ordering,
  // With none, the contract's advice is shown. Moving the cursor brings that back.
  pub readonly notice: Notice? = none,
  pub shows_numbers: Bool = false,
  pub shows_tonight: Bool = false,
  // The foreman's answer, if it's been worked out, so that holding f or F searches only once.
  answer: Answer? = none,
  // The job as it was before any undoing. Its moves beyond `job`'s are the ones to redo.
  before_undoing: Job? = none,
}
  claim if @before_undoing is some(later) { @job.leads_to(later) }
  claim if @answer is some(answer) { foreman.is_his_answer(@contract, @job, answer) }
  claim if @mode is :replaying(move, _) { @job.has_collapse_at(move) }
  claim if @mode is :offering(morning) { @job.has_morning_at(morning.moves_made) }

pub fn Desk.new(take contract: Contract, take job: Job) -> Desk {
  var desk = Desk { contract: Frozen.of(contract), job }
  desk.select_highest()
  desk
}

// The job as it would be with every undone move redone.
pub spec fn Desk.all_redone(self) -> Job { @before_undoing else @job }

// Undoing some moves and redoing as many gives back the whole job, since neither key changes
// `all_redone`, as desk_view's `press` claims.
pub proof fn redo_restores_job(before: Desk, after: Desk) {
  require after.all_redone() == before.all_redone(), after.job.moves.size == before.job.moves.size
  claim after.job == before.job
}

// Returns the pieces that can be selected.
pub fn Desk.pieces(self) -> [Piece] { @job.site.pieces }

// Returns them as the picture has them.
pub fn Desk.shown_pieces(self) -> List<Piece> {
  if @shows_tonight { site.tonight(@pieces()) } else { @pieces() }
}

fn Desk.standing(self) -> List<Size> {
  List.filled_by(@pieces().size, i => Size(i)).filter(i => @pieces()[i].is_standing())
}

fn Desk.select_highest(edit self) {
  @selected = @standing().max_by(i => @pieces()[i].doubled_middle().1) else 0
}

pub fn Desk.move_cursor(edit self, direction: Direction) {
  @notice = none
  standing = @standing()
  from = standing.find(@selected) else panic("a standing piece is picked until the job is finished")
  shown = @shown_pieces()
  spots = standing.map(i => position(shown[i], shown))
  @selected = standing[arrows.destination(spots, from, direction)]
}

// In half ells. A prop that's alongside a member is drawn two columns to its right. That's from two
// to four half ells, by the picture's scale, so three is on the wrong side of no other piece.
fn position(piece: Piece, pieces: [Piece]) -> Spot {
  (x, level) = piece.doubled_middle()
  Spot {
    x: if props.is_alongside(piece, pieces) { x + 3 } else { x },
    y: level * statics.storey_height,
  }
}

pub fn Desk.select_next(edit self) {
  @notice = none
  standing = @standing()
  @selected = standing.first_where(i => i > @selected) else standing.first() else @selected
}

fn Desk.say(edit self, text: Str) { @notice = Notice { text } }
fn Desk.warn(edit self, text: Str) { @notice = Notice { text, is_warning: true } }

pub fn Desk.play(edit self, move: Move, maker: Maker = :player) {
  (@mode, @answer) = (:ordering, none)
  before = copy @job.site
  @job.play(move, maker) catch refusal { return @warn(refusal.message) }
  @before_undoing = none
  @show_move(move, before)
}

fn Desk.show_move(edit self, move: Move, before: site.Site) {
  if move is :end_day {
    @shows_tonight = false
    @report_day(before)
    if @job.site.collapse_day == before.day { @start_replay() }
  } else {
    @say("You {description(move, before.pieces)}.")
  }

  if not @pieces()[@selected].is_standing() { @select_highest() }
}

fn Desk.report_day(edit self, before: site.Site) {
  after = @job.site
  sold = after.ledger.salvage - before.ledger.salvage
  summary =
    "Day {before.day}: salvage brought in {sold}, and wages and toll took {before.daily_cost()}."
  lost = after.falls.size - before.falls.size
  if lost == 0 { return @say(summary) }

  damages = after.ledger.damages - before.ledger.damages
  @warn(
    "{summary} You lost {lost.with_noun("piece", "pieces")}, and owe {damages} in damages. Press r to replay it."
  )
}

// For a move that's just been made by f or U, where the key doesn't say which move it would be.
fn Desk.point_out(edit self, subject: Str, move: Move) {
  if move is :order(index, _) | :cancel(index) { @selected = index }
  var report = Notice { text: "{subject} {description(move, @pieces())}." }
  if move is :end_day and @notice is some(day) {
    report = Notice { ..day, text: "{report.text} {day.text}" }
  }

  is_foremans_first = @job.by_foreman.first() == @job.moves.size - 1
  if is_foremans_first {
    report.text += " With his help, this job earns two stars at most."
  }

  @notice = report
}

fn description(move: Move, pieces: [Piece]) -> Text {
  match move {
    :hire(trade) => "hired a {trade.name}, for a fee of {trade.fee} and {trade.wage} a day"
    :dismiss(trade) => "sent a {trade.name} home"
    :order(i, trade) => "ordered a {trade.name} to take down {name_of(i, pieces)}"
    :cancel(i) => "called off the work on {name_of(i, pieces)}"
    :prop(_) => "set a prop"
    :end_day => "ended the day"
  }
}

// Orders the selected piece down, by its usual trade unless one is given, or calls that off.
pub fn Desk.toggle_order(edit self, chosen: Trade? = none) {
  piece = @pieces()[@selected]
  if piece.worker is not none { return @play(:cancel(@selected)) }

  trade = chosen else piece.trade()
  if @job.site.in_town(trade) == 0 {
    return @warn("There's no {trade.name} in town for this job.")
  }

  if site.unsuited(trade, piece) is some(reason) { return @warn(reason.message) }
  if @job.site.hired(trade) == 0 { return @ask_to_hire(trade) }
  @play(:order(@selected, trade))
}

fn Desk.ask_to_hire(edit self, trade: Trade) {
  @warn("You need a {trade.name} for that. Press {trade.name[..1]} to hire one.")
}

pub fn Desk.undo(edit self) {
  (@mode, @answer) = (:ordering, none)
  if @before_undoing is none { @before_undoing = @job }
  helped = @job.by_foreman.size
  move = @job.undo() else return @warn("There's nothing to undo.")
  maker = if @job.by_foreman.size < helped { "the foreman" } else { "you" }
  @say("Undone: {maker} had {description(move, @pieces())}.")
  if not (@pieces().get(@selected)?.is_standing() else false) { @select_highest() }
}

pub fn Desk.redo(edit self) {
  (before, helped) = (copy @job.site, @job.by_foreman.size)
  redone = if @before_undoing is some(later) { @job.redo(later) } else { none }
  move = redone else return @warn("There's nothing to redo.")
  (@mode, @answer) = (:ordering, none)
  maker = if @job.by_foreman.size > helped { "the foreman" } else { "you" }
  @show_move(move, before)
  @point_out("Redone: {maker}", move)
}

// Offers the places under the selected piece, beginning with those that are nearest to it.
pub fn Desk.start_propping(edit self) {
  site_now = @job.site
  if site_now.props_in_yard() == 0 { return @warn(site.Refusal.no_props.message) }

  piece = @pieces()[@selected]
  places = props.places(@pieces(), site_now.terms.neighbors)
    .filter(place => piece.touches(place.head))
    .sorted_by(place => (not piece.touches(place.foot), -place.head.level, place.head.x))
  if places.is_empty() {
    return @warn("There's no footing for a prop under that piece.")
  }

  if site_now.hired(:carpenter) == 0 { return @ask_to_hire(:carpenter) }
  @mode = :propping(Propping { places })
}

pub fn Desk.try_another_place(edit self, step: Int) {
  if edit @mode is :propping(propping) {
    propping.choice = (propping.choice + step).floor_mod(propping.places.size)
  }
}

pub fn Propping.place(self) -> Place { @places[@choice] }
pub fn Desk.return_to_orders(edit self) { @mode = :ordering }

// Says what profit the foreman would make from here, and makes no move.
pub fn Desk.ask_foreman(edit self) {
  way = @way_or_offer() else return
  @say("The foreman can finish from here, for a profit of {way.profit}. Press f to let him.")
}

// Returns the foreman's way. If he sees none, he offers a morning.
fn Desk.way_or_offer(edit self) -> Way? {
  answer = copy @answer else foreman.answer_for(@contract, @job)
  @answer = answer
  match answer {
    :way(way) => way
    :no_way(morning) => {
      @mode = :offering(morning)
      none
    }
  }
}

// Makes the next move of the foreman's way.
pub fn Desk.hand_over(edit self) {
  // The move is allowed and drops nothing, and then his way is the rest, for the same profit.
  claim every way: Way {
    if foreman.is_his_way(@contract, old @job, way) and way.moves.first() is some(first) {
      @job.follows(old @job, first, :foreman)
        and @job.site.falls == (old @job).site.falls
        and foreman.is_his_way(@contract, @job, way.rest())
    }
  }

  way = @way_or_offer() else return
  next = way.moves.first() else return
  spec before = @job
  @play(next, :foreman)
  proof foreman.way_goes_on(@contract, before, @job, way)
  @answer = :way(way.rest())
  @point_out("The foreman", next)
}

// Replays the last collapse.
pub fn Desk.start_replay(edit self) {
  move =
    @job.last_collapse_before(@job.moves.size) else return @say("Nothing has fallen on this job.")
  @mode = replay_of(@job, move)
}

// Goes to the collapse before the one that's showing, or from the first round to the last.
pub fn Desk.replay_earlier(edit self) {
  :replaying(shown, _) = @mode else return
  move = @job.last_collapse_before(shown) else return @start_replay()
  @mode = replay_of(@job, move)
}

fn replay_of(job: Job, move: Size) -> Mode {
  :replaying(move, Replay.at(job.left_by(move).collapse, 0, is_playing: true))
}

pub fn Desk.change_replay(edit self, change: fn(edit Replay, [collapse.Step])) {
  if edit @mode is :replaying(move, replay) { change(edit replay, @job.left_by(move).collapse) }
}

// Goes back to just before the collapse that's showing, with that day's orders still to be carried
// out.
pub fn Desk.undo_collapse(edit self) {
  claim terminates
  claim if old @mode is :replaying(move, _) { @job.is_before_collapse_in(old @job, move) }

  :replaying(move, _) = copy @mode else return
  @undo_until(move)
  day = @job.site.day
  @say(
    "The collapse is undone. It's the morning of day {day} again, with your orders as they were."
  )
}

// Goes back to the morning that the foreman has offered.
pub fn Desk.go_back(edit self) {
  claim if old @mode is :offering(morning) {
    @job.leads_to(old @job) and @job.moves.size == morning.moves_made
  }

  :offering(morning) = copy @mode else return
  @undo_until(morning.moves_made)
  @say("It's the morning of day {morning.day} again. Press F for the foreman's quote.")
}

fn Desk.undo_until(edit self, moves_left: Size) {
  require moves_left <= @job.moves.size
  claim terminates
  claim @job.leads_to(old @job) and @job.moves.size == moves_left

  while @job.moves.size > moves_left {
    // Each undo leaves the job just as it was at some earlier move.
    invariant @job.leads_to(old @job) and @job.moves.size >= moves_left
    decreases @job.moves.size

    @undo()
  }
}

pub fn Desk.ask_to_restart(edit self) { @mode = :confirming_restart }

pub fn Desk.is_animating(self) -> Bool { @mode is :replaying(_, shown) and shown.is_playing }

// A last collapse is replayed before the account is shown.
pub fn Desk.shows_account(self) -> Bool {
  @mode is :ordering | :confirming_restart and @job.site.is_finished()
}
