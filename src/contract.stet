// A job on offer, and the foreman's way of doing it.
import ./crew { Trade }
import ./props { Place }
import ./site { Move, Terms }

// `plan` is a safe solution within the budget. Lines of `story` and `advice` are rewrapped.
pub data Contract { title: Text, story: Text, advice: Text, terms: Terms, plan: List<Day> }

// Pieces are numbered from 1, as on the screen. Those in `down` go to their usual trade.
pub data Day {
  dismiss: List<Trade> = [],
  hire: List<Trade> = [],
  props: List<Place> = [],
  down: List<Int> = [],
  by_giant: List<Int> = [],
}

pub fn Contract.foremans_moves(self) -> List<Move> {
  var moves = List<Move>()
  for day in @plan {
    for trade in day.dismiss { moves.push(:dismiss(trade)) }
    for trade in day.hire { moves.push(:hire(trade)) }
    for place in day.props { moves.push(:prop(place)) }
    for number in day.down {
      moves.push(:order(number - 1, @terms.tower[number - 1].trade()))
    }

    for number in day.by_giant { moves.push(:order(number - 1, :giant)) }
    moves.push(:end_day)
  }

  moves
}

pub fn Contract.foremans_profit(self) -> Int {
  var current = site.Site.new(@terms)
  for move in @foremans_moves() {
    current = current.after(move) catch e { panic("the foreman's plan is refused: {e.message}") }
  }

  current.ledger.profit()
}
