// The player's progress: the best result for each contract, and the moves of its latest job.
import json { Json }
import ./contract { Contract }
import ./job { Job }
import ./site { Move, Site }
import ./towers { Id }

pub type Stars = Int where 0 <= it <= 3
pub data Outcome { stars: Stars, profit: Int }

pub fn outcome(contract: Contract, finished: Job) -> Outcome {
  // A job with a move of the foreman's in it never earns three stars.
  claim finished.by_foreman.is_empty() or result.stars < 3

  // That's all that his help can cost.
  claim result.profit == finished.site.ledger.profit()
  claim result.stars == unaided_stars(contract, finished.site)
    or (not finished.by_foreman.is_empty() and result.stars == 2)
  claim result.stars <= unaided_stars(contract, finished.site)

  unaided = unaided_stars(contract, finished.site)
  Outcome {
    stars: if finished.by_foreman.is_empty() { unaided } else { min(unaided, 2) },
    profit: finished.site.ledger.profit(),
  }
}

// One star is for not losing money, two if nothing fell, and three for also matching the foreman.
pub fn unaided_stars(contract: Contract, finished: Site) -> Stars {
  profit = finished.ledger.profit()
  stars(profit >= 0, finished.falls.is_empty(), profit >= contract.foremans_profit())
}

table stars(is_solvent: Bool, is_safe: Bool, matches_foreman: Bool) -> Stars {
  false | _     | _     => 0
  true  | false | _     => 1
  true  | true  | false => 2
  true  | true  | true  => 3
}

fn Outcome.beats(self, other: Outcome) -> Bool { (@stars, @profit) > (other.stars, other.profit) }

pub type Campaign {
  pub readonly best: Map<Id, Outcome> = Map(),
  pub readonly moves: Map<Id, List<Move>> = Map(),
  // The positions of the moves that the foreman made. A file from before his help had a price has
  // none, so its moves are all the player's.
  pub readonly by_foreman: Map<Id, List<Size>> = Map(),
}
  claim every method { @keeps_bests_of(old self) }

// The name in the file is the one that players' campaigns have, though it holds finished jobs too.
pub Campaign is Json {
  is_saved = true
  moves as "unfinished"
}

pub fn Campaign.new() -> Campaign { Campaign {} }

pub fn Campaign.record(edit self, id: Id, latest: Outcome) {
  // A worse try never replaces a better one, and a better one is never dropped.
  claim @best.get(id) is some(kept) and is_at_least(kept, latest)
  claim @best.get(id) == latest or @best.get(id) == (old @best).get(id)
  claim if (old @best).get(id) is some(earlier) {
    @best.get(id) is some(kept) and is_at_least(kept, earlier)
  }

  claim every other: Id { other == id or @best.get(other) == (old @best).get(other) }

  claim identical(@moves, old @moves) and identical(@by_foreman, old @by_foreman)

  if @best.get(id) is some(earlier) and not latest.beats(earlier) { return }
  @best[id] = latest
}

pub fn Campaign.count_if_finished(edit self, id: Id, contract: Contract, left: Job) {
  if left.site.is_finished() { @record(id, outcome(contract, left)) }
}

// Whether each of `earlier`'s best results is still there, or has been bettered.
pub spec fn Campaign.keeps_bests_of(self, earlier: Campaign) -> Bool {
  every id: Id {
    if earlier.best.get(id) is some(was) { @has_matched(id, was) }
  }
}

// The same, and no job's moves have changed unless it's the `open` one.
pub spec fn Campaign.keeps_progress_of(self, earlier: Campaign, open: Id?) -> Bool {
  @keeps_bests_of(earlier) and every id: Id { open == id or @has_same_job(earlier, id) }
}

spec fn Campaign.has_same_job(self, other: Campaign, id: Id) -> Bool {
  @moves_in(id) == other.moves_in(id) and @by_foreman_in(id) == other.by_foreman_in(id)
}

// Whether it has that job's moves, and whose each one was.
pub spec fn Campaign.holds(self, id: Id, job: Job) -> Bool {
  @moves_in(id) == job.moves and @by_foreman_in(id) == job.by_foreman
}

// Whether that contract has a three-star result that it didn't have in `earlier`.
pub spec fn Campaign.gained_third_star(self, earlier: Campaign, id: Id) -> Bool {
  @best.get(id) is some(kept) and kept.stars == 3 and earlier.best.get(id) != kept
}

pub spec fn Campaign.has_matched(self, id: Id, other: Outcome) -> Bool {
  @best.get(id) is some(kept) and is_at_least(kept, other)
}

spec fn is_at_least(a: Outcome, b: Outcome) -> Bool {
  a.stars > b.stars or (a.stars == b.stars and a.profit >= b.profit)
}

pub fn Campaign.keep_moves(edit self, id: Id, moves: [Move], by_foreman: [Size]) {
  claim @moves_in(id) == moves and @by_foreman_in(id) == by_foreman and identical(@best, old @best)
  claim every other: Id { other == id or @has_same_job(old self, other) }

  if moves.is_empty() { _ = @moves.swap_remove(id) } else { @moves[id] = moves }
  if by_foreman.is_empty() { _ = @by_foreman.swap_remove(id) } else { @by_foreman[id] = by_foreman }
}

pub fn Campaign.moves_in(self, id: Id) -> [Move] { @moves.get(id) else [] }

// Returns the positions of the foreman's moves among those.
pub fn Campaign.by_foreman_in(self, id: Id) -> [Size] { @by_foreman.get(id) else [] }

pub fn Campaign.is_won(self, id: Id) -> Bool { @best.get(id) is some(best) and best.stars > 0 }

// Returns the contracts that are on offer: each one that's won, and the first that isn't.
pub fn Campaign.offers(self) -> List<Id> {
  next = Id.all.find_where(id => not @is_won(id)) else Id.all.size - 1
  copy Id.all[..next + 1]
}

test "a win opens the next contract, and a loss doesn't" {
  var progress = Campaign.new()
  progress.record(:dovecote, Outcome { stars: 0, profit: -5 })
  expect progress.offers() == [:dovecote]
  progress.record(:dovecote, Outcome { stars: 1, profit: 0 })
  expect progress.offers() == [:dovecote, :watchpost]
}

test "a safe job outranks a richer one that dropped something" {
  var progress = Campaign.new()
  for (count, profit) in [(2, 10), (1, 50), (2, 12), (2, 11)] {
    progress.record(:dovecote, Outcome { stars: count, profit })
  }

  expect progress.best.get(:dovecote) == Outcome { stars: 2, profit: 12 }
}
