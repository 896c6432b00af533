// What the foreman thinks of doing next with a tower. A tower here is just what's standing, with no
// orders on it.
//
// The choices depend on nothing but the contract and the tower: not on the purse, the crews or how
// it got that way. So whoever makes a move of his best way, the rest of it is still his best.
import ./collapse
import ./contract { Contract }
import ./crew { Trade }
import ./piece { Piece }
import ./site { Terms }

// With this many pieces standing or fewer, props included, he thinks of every day's work.
const few_pieces = 6

// A day is the tower with that day's orders on it.
pub type Day = List<Piece>

// Returns the days that he'd consider. Each drops nothing, and needs no more crews than the town
// has.
pub fn days(contract: Contract, tower: [Piece]) -> List<Day> {
  if tower.size > few_pieces { return [] }
  every_day(contract.terms, tower).filter(day => is_safe(day))
}

fn is_safe(day: Day) -> Bool { collapse.stands(site.tonight(day)) and collapse.stands(day) }

// Includes the day with no orders, on which a bare prop goes back to the yard.
fn every_day(terms: Terms, tower: [Piece]) -> List<Day> {
  var all: List<Day> = [tower]
  for i in 0..tower.size {
    all += all.flat_map(day => Trade.all.filter_map(trade => with_order(terms, day, i, trade)))
  }

  all
}

// Returns none if that trade can't take the piece, or all of its crews in town would be busy.
fn with_order(terms: Terms, day: Day, index: Size, trade: Trade) -> Day? {
  hands = terms.for_hire.count(it => it == trade) * trade.jobs
  if site.unsuited(trade, day[index]) is not none { return none }
  if day.count(it => it.worker == trade) == hands { return none }
  var ordered = copy day
  ordered[index].worker = trade
  ordered
}
