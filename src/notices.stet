// What the game says in answer to a command in a job.
import ./crew { Trade }
import ./job { Job, Maker }
import ./piece { Piece, name_of }
import ./site { Move, Refusal }

pub data Notice { text: Text, is_warning: Bool = false }

fn plain(text: Str) -> Notice { Notice { text } }
fn warning(text: Str) -> Notice { Notice { text, is_warning: true } }

pub fn refused(refusal: Refusal) -> Notice { warning(refusal.message) }

pub fn not_in_town(trade: Trade) -> Notice {
  warning("There's no {trade.name} in town for this job.")
}

pub fn must_hire(trade: Trade) -> Notice {
  warning("You need a {trade.name} for that. Press {trade.name[..1]} to hire one.")
}

pub fn no_footing() -> Notice { warning("There's no footing for a prop under that piece.") }
pub fn nothing_to_undo() -> Notice { warning("There's nothing to undo.") }
pub fn nothing_to_redo() -> Notice { warning("There's nothing to redo.") }
pub fn nothing_has_fallen() -> Notice { plain("Nothing has fallen on this job.") }

pub fn quote(profit: Int) -> Notice {
  plain("The foreman can finish from here, for a profit of {profit}. Press f to let him.")
}

pub fn collapse_undone(day: Int) -> Notice {
  plain(
    "The collapse is undone. It's the morning of day {day} again, with your orders as they were."
  )
}

pub fn gone_back(day: Int) -> Notice {
  plain("It's the morning of day {day} again. Press F for the foreman's quote.")
}

// `move` is the job's last, and is new.
pub fn made(move: Move, current: Job) -> Notice {
  if current.last_maker() is :foreman { return announced("The foreman", move, current) }
  if move is :end_day { return day_report(current) }
  plain("You {description(move, current.site.pieces)}.")
}

// `move` is the job's last again.
pub fn redone(move: Move, current: Job) -> Notice {
  announced("Redone: {who(current.last_maker())}", move, current)
}

pub fn undone(move: Move, maker: Maker, pieces: [Piece]) -> Notice {
  plain("Undone: {who(maker)} had {description(move, pieces)}.")
}

table who(maker: Maker) -> Str {
  :player  => "you"
  :foreman => "the foreman"
}

// For a move that f or U has made, where the key doesn't say which move it would be.
fn announced(subject: Str, move: Move, current: Job) -> Notice {
  deed = "{subject} {description(move, current.site.pieces)}."
  price = if current.ends_with_foremans_first_move() {
    " With his help, this job earns two stars at most."
  } else {
    ""
  }

  if move is not :end_day { return plain("{deed}{price}") }
  report = day_report(current)
  Notice { ..report, text: "{deed} {report.text}{price}" }
}

fn description(move: Move, pieces: [Piece]) -> Text {
  match move {
    :hire(trade) => "hired a {trade.name}, for a fee of {trade.fee} and {trade.wage} a day"
    :dismiss(trade) => "sent a {trade.name} home"
    :order(i, trade) => "ordered a {trade.name} to take down {name_of(i, pieces)}"
    :cancel(i) => "called off the work on {name_of(i, pieces)}"
    :prop(_) => "set a prop"
    :end_day => "ended the day"
  }
}

// For the day that the job's last move worked.
fn day_report(current: Job) -> Notice {
  (before, after) = (current.site_at(current.moves.size - 1), current.site)
  sold = after.ledger.salvage - before.ledger.salvage
  summary =
    "Day {before.day}: salvage brought in {sold}, and wages and toll took {before.daily_cost()}."
  lost = after.falls.size - before.falls.size
  if lost == 0 { return plain(summary) }

  damages = after.ledger.damages - before.ledger.damages
  warning(
    "{summary} You lost {lost.with_noun("piece", "pieces")}, and owe {damages} in damages. Press r to replay it."
  )
}
