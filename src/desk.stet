// A job as the player has it open: what's selected, and what each command does. The words are in
// notices.stet.
import ./arrows { Direction, Spot }
import ./contract { Contract }
import ./crew { Trade }
import ./foreman { Answer, Morning, Way }
import ./job { Job, Maker }
import ./notices { Notice }
import ./piece { Piece }
import ./props { Place }
import ./replay { Replay }
import ./site { Move }
import ./statics
import ./collapse

// The places that are on offer for a prop, and the one that's being tried.
pub data Propping { places: List<Place>, choice: Size = 0 }

pub type Mode =
  | ordering
  | propping(Propping)
  // `move` is the position, among the job's moves, of the day that's being replayed.
  | replaying(move: Size, Replay)
  | confirming_restart
  // The foreman sees no way to finish, and offers to go back.
  | offering(Morning)

pub type Desk {
  pub readonly contract: Frozen<Contract>,
  pub readonly job: Job,
  pub readonly selected: Size = 0,
  pub readonly mode: Mode = :ordering,
  // With none, the contract's advice is shown. Moving the cursor brings that back.
  pub readonly notice: Notice? = none,
  pub readonly shows_numbers: Bool = false,
  pub shows_tonight: Bool = false,
  // The foreman's answer, if it's been worked out, so that holding f or F searches only once.
  answer: Answer? = none,
  // The job as it was before any undoing. Its moves beyond `job`'s are the ones to redo.
  before_undoing: Job? = none,
}
  claim if @before_undoing is some(later) { @job.leads_to(later) }
  claim if @answer is some(answer) { foreman.is_his_answer(@contract, @job, answer) }
  claim if @mode is :replaying(move, _) { @job.has_collapse_at(move) }
  claim if @mode is :offering(morning) { @job.has_morning_at(morning.moves_made) }

pub fn Desk.new(take contract: Contract, take job: Job) -> Desk {
  var desk = Desk { contract: Frozen.of(contract), job }
  desk.select_highest()
  desk
}

// The job as it would be with every undone move redone.
pub spec fn Desk.all_redone(self) -> Job { @before_undoing else @job }

// Undoing some moves and redoing as many gives back the whole job, since neither key changes
// `all_redone`, as desk_view's `press` claims.
pub proof fn redo_restores_job(before: Desk, after: Desk) {
  require after.all_redone() == before.all_redone(), after.job.moves.size == before.job.moves.size
  claim after.job == before.job
}

// Returns the pieces that can be selected.
pub fn Desk.pieces(self) -> [Piece] { @job.site.pieces }

// Returns them as the picture has them.
pub fn Desk.shown_pieces(self) -> List<Piece> {
  if @shows_tonight { site.tonight(@pieces()) } else { @pieces() }
}

fn Desk.standing(self) -> List<Size> {
  List.filled_by(@pieces().size, i => Size(i)).filter(i => @pieces()[i].is_standing())
}

fn Desk.select_highest(edit self) {
  @selected = @standing().max_by(i => @pieces()[i].doubled_middle().1) else 0
}

pub fn Desk.move_cursor(edit self, direction: Direction) {
  @notice = none
  standing = @standing()
  from = standing.find(@selected) else panic("a standing piece is picked until the job is finished")
  shown = @shown_pieces()
  spots = standing.map(i => position(shown[i], shown))
  @selected = standing[arrows.destination(spots, from, direction)]
}

// In half ells. A prop that's alongside a member is drawn two columns to its right. That's from two
// to four half ells, by the picture's scale, so three is on the wrong side of no other piece.
fn position(piece: Piece, pieces: [Piece]) -> Spot {
  (x, level) = piece.doubled_middle()
  Spot {
    x: if props.is_alongside(piece, pieces) { x + 3 } else { x },
    y: level * statics.storey_height,
  }
}

pub fn Desk.select_next(edit self) {
  @notice = none
  standing = @standing()
  @selected = standing.first_where(i => i > @selected) else standing.first() else @selected
}

pub fn Desk.toggle_numbers(edit self) { @shows_numbers = not @shows_numbers }

fn Desk.say(edit self, take notice: Notice) { @notice = notice }

// Every change to the job goes through here, so that nothing on the desk is left over from the job
// before. `change` gets the job and `before_undoing`, and returns the move that it made or took
// back, or none if the job is as it was.
fn Desk.change_job<E>(edit self, change: fn(edit Job, edit Job?) -> Move? fails E) -> Move? {
  @mode = :ordering
  move = try change(edit @job, edit @before_undoing)
  @answer = none
  if not (@pieces().get(@selected)?.is_standing() else false) { @select_highest() }
  move
}

pub fn Desk.play(edit self, move: Move, maker: Maker = :player) {
  _ = @change_job((edit current, edit before_undoing) => {
    current.play(move, maker)
    before_undoing = none
    move
  }) catch refusal {
    return @say(notices.refused(refusal))
  }

  @show_move(move)
  @say(notices.made(move, @job))
}

pub fn Desk.undo(edit self) {
  maker = @job.last_maker()
  undone = @change_job((edit current, edit before_undoing) => {
    if before_undoing is none { before_undoing = copy current }
    current.undo()
  })

  move = undone else return @say(notices.nothing_to_undo())
  @say(notices.undone(move, maker, @pieces()))
}

pub fn Desk.redo(edit self) {
  redone = @change_job((edit current, edit before_undoing) => current.redo(try before_undoing))
  move = redone else return @say(notices.nothing_to_redo())
  @show_move(move)
  @say(notices.redone(move, @job))
}

// Turns to what the job's last move did: the piece that it named, or the collapse that it caused.
fn Desk.show_move(edit self, move: Move) {
  if move is :order(index, _) | :cancel(index) { @selected = index }
  if move is :end_day {
    @shows_tonight = false
    if @job.site.collapse_day == @job.site.day - 1 { @start_replay() }
  }
}

// Orders the selected piece down, by its usual trade unless one is given, or calls that off.
pub fn Desk.toggle_order(edit self, chosen: Trade? = none) {
  piece = @pieces()[@selected]
  if piece.worker is not none { return @play(:cancel(@selected)) }

  trade = chosen else piece.trade()
  if @job.site.in_town(trade) == 0 { return @say(notices.not_in_town(trade)) }
  if site.unsuited(trade, piece) is some(reason) { return @say(notices.refused(reason)) }
  if @job.site.hired(trade) == 0 { return @say(notices.must_hire(trade)) }
  @play(:order(@selected, trade))
}

// Offers the places under the selected piece, beginning with those that are nearest to it.
pub fn Desk.start_propping(edit self) {
  site_now = @job.site
  if site_now.props_in_yard() == 0 { return @say(notices.refused(:no_props)) }

  piece = @pieces()[@selected]
  places = props.places(@pieces(), site_now.terms.neighbors)
    .filter(place => piece.touches(place.head))
    .sorted_by(place => (not piece.touches(place.foot), -place.head.level, place.head.x))
  if places.is_empty() { return @say(notices.no_footing()) }
  if site_now.hired(:carpenter) == 0 { return @say(notices.must_hire(:carpenter)) }
  @mode = :propping(Propping { places })
}

pub fn Desk.try_another_place(edit self, step: Int) {
  if edit @mode is :propping(propping) {
    propping.choice = (propping.choice + step).floor_mod(propping.places.size)
  }
}

pub fn Propping.place(self) -> Place { @places[@choice] }
pub fn Desk.return_to_orders(edit self) { @mode = :ordering }

// Says what profit the foreman would make from here, and makes no move.
pub fn Desk.ask_foreman(edit self) {
  way = @way_or_offer() else return
  @say(notices.quote(way.profit))
}

// Returns the foreman's way. If he sees none, he offers a morning.
fn Desk.way_or_offer(edit self) -> Way? {
  answer = copy @answer else foreman.answer_for(@contract, @job)
  @answer = answer
  match answer {
    :way(way) => way
    :no_way(morning) => {
      @mode = :offering(morning)
      none
    }
  }
}

// Makes the next move of the foreman's way.
pub fn Desk.hand_over(edit self) {
  // The move is allowed and drops nothing, and then his way is the rest, for the same profit.
  claim every way: Way {
    if foreman.is_his_way(@contract, old @job, way) and way.moves.first() is some(first) {
      @job.follows(old @job, first, :foreman)
        and @job.site.falls == (old @job).site.falls
        and foreman.is_his_way(@contract, @job, way.rest())
    }
  }

  way = @way_or_offer() else return
  next = way.moves.first() else return
  spec before = @job
  @play(next, :foreman)
  proof foreman.way_goes_on(@contract, before, @job, way)
  @answer = :way(way.rest())
}

// Replays the last collapse.
pub fn Desk.start_replay(edit self) {
  move = @job.last_collapse_before(@job.moves.size) else return @say(notices.nothing_has_fallen())
  @mode = replay_of(@job, move)
}

// Goes to the collapse before the one that's showing, or from the first round to the last.
pub fn Desk.replay_earlier(edit self) {
  :replaying(shown, _) = @mode else return
  move = @job.last_collapse_before(shown) else return @start_replay()
  @mode = replay_of(@job, move)
}

fn replay_of(job: Job, move: Size) -> Mode {
  :replaying(move, Replay.at(job.left_by(move).collapse, 0, is_playing: true))
}

pub fn Desk.change_replay(edit self, change: fn(edit Replay, [collapse.Step])) {
  if edit @mode is :replaying(move, replay) { change(edit replay, @job.left_by(move).collapse) }
}

// Goes back to just before the collapse that's showing, with that day's orders still to be carried
// out.
pub fn Desk.undo_collapse(edit self) {
  claim terminates
  claim if old @mode is :replaying(move, _) { @job.is_before_collapse_in(old @job, move) }
  claim @all_redone() == (old self).all_redone()

  :replaying(move, _) = copy @mode else return
  @undo_until(move)
  @say(notices.collapse_undone(@job.site.day))
}

// Goes back to the morning that the foreman has offered.
pub fn Desk.go_back(edit self) {
  claim if old @mode is :offering(morning) {
    @job.leads_to(old @job) and @job.moves.size == morning.moves_made
  }

  :offering(morning) = copy @mode else return
  @undo_until(morning.moves_made)
  @say(notices.gone_back(morning.day))
}

fn Desk.undo_until(edit self, moves_left: Size) {
  require moves_left <= @job.moves.size
  claim terminates
  claim @job.leads_to(old @job) and @job.moves.size == moves_left
  claim @all_redone() == (old self).all_redone()

  while @job.moves.size > moves_left {
    // Each undo leaves the job just as it was at some earlier move.
    invariant @job.leads_to(old @job) and @job.moves.size >= moves_left
    invariant @all_redone() == (old self).all_redone()
    decreases @job.moves.size

    @undo()
  }
}

pub fn Desk.ask_to_restart(edit self) { @mode = :confirming_restart }

pub fn Desk.is_animating(self) -> Bool { @mode is :replaying(_, shown) and shown.is_playing }

// A last collapse is replayed before the account is shown.
pub fn Desk.shows_account(self) -> Bool {
  @mode is :ordering | :confirming_restart and @job.site.is_finished()
}
