// Makes up play for the tests that need jobs in all sorts of states.
import random
import ./campaign { Campaign, Outcome }
import ./crew { Trade }
import ./job { Job }
import ./props
import ./site { Move, Site }
import ./towers { Id }

// Turns a number into a move that's likely to be allowed.
pub fn move_for(choice: u16, current: Site) -> Move {
  rest = Int(choice / 8)
  index = rest % current.pieces.size
  places = props.places(current.pieces, current.terms.neighbors)
  match choice % 8 {
    0 => :hire(Trade.all[rest % 3])
    1 => if rest % 2 == 0 { :dismiss(Trade.all[rest % 3]) } else { :cancel(index) }
    2 if not places.is_empty() => :prop(places[rest % places.size])
    3 => :order(index, :giant)
    4 | 5 => :order(index, current.pieces[index].trade())
    else => :end_day
  }
}

// Keeps to the foreman's plan for a while, which pays for the careless moves that come after.
pub fn careless_job(id: Id, seed: u64) -> Job {
  contract = id.contract()
  plan = contract.foremans_moves()
  var rng = random.new(seed)
  var job = Job.replayed(contract.terms, plan[..rng.below(plan.size)])
  for _ in 0..rng.below(100) {
    move = move_for(u16(rng.below(65536)), job.site)

    // Idle days would empty the purse before anything fell.
    if move is :end_day and job.site.pieces.all(it => it.worker is none) { continue }
    job.play(move) catch _ {}
  }

  job
}

// Returns a campaign that has won every earlier contract, and made these moves in this one.
pub fn campaign_at(id: Id, moves: [Move], by_foreman: [Size] = []) -> Campaign {
  var progress = Campaign.new()
  for earlier in Id.all[..Int(id)] { progress.record(earlier, Outcome { stars: 1, profit: 0 }) }
  progress.keep_place(id, moves, by_foreman)
  progress
}

test "careless jobs set props, collapse more than once, and end" {
  jobs = List.filled_by(80, i => careless_job(Id.all[i % Id.all.size], u64(i)))
  expect jobs.count(it => it.site.pieces.any(piece => piece.is_prop())) >= 40
  expect jobs.count(it => not it.site.collapse.is_empty()) >= 20
  expect jobs.any(it => it.site.falls.size > it.site.collapse.sum(step => step.falls.size))
  expect jobs.any(it => it.site.is_finished())
}
