// Why the foreman keeps his word.
part of foreman

// The first move of his way is allowed and drops nothing, and a way with no moves is already done.
pub proof fn way_is_safe(contract: Contract, current: Job, way: Way) {
  require is_his_way(contract, current, way)
  claim if way.moves.first() is some(first) {
    job.site_after(current.site, first) is some(next) and next.falls == current.site.falls
  } else {
    current.site.is_finished() and current.site.ledger.balance() == way.profit
  }
}

// Once he has made that move, his way is the rest, for the same profit.
pub proof fn way_goes_on(contract: Contract, before: Job, after: Job, way: Way) {
  require is_his_way(contract, before, way)
  require way.moves.first() is some(first) and after.follows(before, first, :foreman)
  claim is_his_way(contract, after, way.rest())

  // What he has in mind is defined from the move before, and a new move changes nothing earlier.
  past_is_unchanged(contract, before, after, before.moves.size)
}

proof fn past_is_unchanged(contract: Contract, before: Job, after: Job, made: Int) {
  require after.moves.last() is some(last) and after.follows(before, last, :foreman)
  require 0 <= made <= before.moves.size
  claim in_mind_at(contract, after, made) == in_mind_at(contract, before, made)
  decreases made

  if made > 0 { past_is_unchanged(contract, before, after, made - 1) }
}
