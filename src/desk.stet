// A job as the player has it open: what's selected, and what each command does.
import ./contract { Contract }
import ./crew { Trade }
import ./job { Job }
import ./piece { Piece }
import ./site { Move }
import ./statics

pub table Direction | dx: Int | dy: Int {
  left              | -1      | 0
  right             | 1       | 0
  up                | 0       | 1
  down              | 0       | -1
}

pub data Notice { text: Text, is_warning: Bool = false }

pub type Desk {
  pub readonly contract: Frozen<Contract>,
  pub readonly job: Job,
  pub readonly selected: Size = 0,
  // With none, the contract's advice is shown.
  pub readonly notice: Notice? = none,
  pub shows_numbers: Bool = false,
  pub shows_tonight: Bool = false,
}

pub fn Desk.new(take contract: Contract, take job: Job) -> Desk {
  var desk = Desk { contract: Frozen.of(contract), job }
  desk.select_highest()
  desk
}

// Returns the pieces that can be selected.
pub fn Desk.pieces(self) -> [Piece] { @job.site.pieces }

fn Desk.standing(self) -> List<Size> {
  List.filled_by(@pieces().size, i => Size(i)).filter(i => @pieces()[i].is_standing())
}

fn Desk.select_highest(edit self) {
  @selected = @standing().max_by(i => @pieces()[i].doubled_middle().1) else 0
}

// Moves to the nearest piece in that direction, and prefers one that's in line.
pub fn Desk.move_cursor(edit self, direction: Direction) {
  (x, y) = position(@pieces()[@selected])
  nearest = @standing().filter_map(i => {
    (to_x, to_y) = position(@pieces()[i])
    ahead = (to_x - x) * direction.dx + (to_y - y) * direction.dy
    aside = (to_x - x) * direction.dy + (to_y - y) * direction.dx
    if ahead > 0 { (ahead * ahead + 3 * aside * aside, i) } else { none }
  })

  if nearest.min() is some((_, i)) { @selected = i }
}

// In half ells. A prop is shifted, as it's drawn, in case it's alongside a member.
fn position(piece: Piece) -> (Int, Int) {
  (x, level) = piece.doubled_middle()
  (if piece.is_prop() { x + 4 } else { x }, level * statics.storey_height)
}

pub fn Desk.select_next(edit self) {
  standing = @standing()
  @selected = standing.first_where(i => i > @selected) else standing.first() else @selected
}

fn Desk.say(edit self, text: Str) { @notice = Notice { text } }
fn Desk.warn(edit self, text: Str) { @notice = Notice { text, is_warning: true } }

pub fn Desk.play(edit self, move: Move) {
  before = copy @job.site
  @job.play(move) catch refusal { return @warn(refusal.message) }
  if move is :end_day {
    @shows_tonight = false
    @report_day(before)
  } else {
    @say("You {description(move, before.pieces)}.")
  }

  if not @pieces()[@selected].is_standing() { @select_highest() }
}

fn Desk.report_day(edit self, before: site.Site) {
  after = @job.site
  sold = after.ledger.salvage - before.ledger.salvage
  summary =
    "Day {before.day}: salvage brought in {sold}, and wages and toll took {before.daily_cost()}."
  lost = after.falls.size - before.falls.size
  if lost == 0 { return @say(summary) }

  damages = after.ledger.damages - before.ledger.damages
  @warn("{summary} You lost {lost.with_noun("piece", "pieces")}, and owe {damages} in damages.")
}

fn description(move: Move, pieces: [Piece]) -> Text {
  match move {
    :hire(trade) => "hired a {trade.name}, for a fee of {trade.fee} and {trade.wage} a day"
    :dismiss(trade) => "sent a {trade.name} home"
    :order(i, trade) => "ordered a {trade.name} to take down {name_of(i, pieces)}"
    :cancel(i) => "called off the work on {name_of(i, pieces)}"
    :prop(_) => "had a prop set"
    :end_day => "ended the day"
  }
}

pub fn name_of(index: Size, pieces: [Piece]) -> Text { "#{index + 1} {pieces[index].title()}" }

// Orders the selected piece down, by its usual trade unless one is given, or calls that off.
pub fn Desk.toggle_order(edit self, chosen: Trade? = none) {
  piece = @pieces()[@selected]
  if piece.worker is not none { return @play(:cancel(@selected)) }

  trade = chosen else piece.trade()
  if @job.site.hired(trade) == 0 and @job.site.in_town(trade) > 0 {
    return @warn("You need a {trade.name} for that. Press {trade.name[..1]} to hire one.")
  }

  @play(:order(@selected, trade))
}

pub fn Desk.undo(edit self) {
  move = @job.undo() else return @warn("There's nothing to undo.")
  @say("Undone: you had {description(move, @pieces())}.")
  if not (@pieces().get(@selected)?.is_standing() else false) { @select_highest() }
}
