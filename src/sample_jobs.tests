// Makes up play for the tests that need jobs in all sorts of states.
import random
import ./campaign { Campaign, Outcome }
import ./crew { Trade }
import ./job { Job }
import ./props
import ./site { Move, Site }
import ./towers { Id }

// Returns a move that's likely to be allowed.
pub fn random_move(edit rng: random.Rng, current: Site) -> Move {
  choice = rng.below(65536)
  rest = choice / 8
  index = rest % current.pieces.size
  places = props.places(current.pieces, current.terms.neighbors)
  match choice % 8 {
    0 => :hire(Trade.all[rest % 3])
    1 => if rest % 2 == 0 { :dismiss(Trade.all[rest % 3]) } else { :cancel(index) }
    2 if not places.is_empty() => :prop(places[rest % places.size])
    3 => :order(index, :giant)
    4 | 5 => :order(index, current.pieces[index].trade())
    else => :end_day
  }
}

// Draws that many moves, and makes each one that's wanted and isn't refused.
fn stray(edit job: Job, edit rng: random.Rng, count: Int, is_wanted: fn(Move, Site) -> Bool) {
  for _ in 0..count {
    move = random_move(edit rng, job.site)
    if is_wanted(move, job.site) {
      job.play(move) catch _ {}
    }
  }
}

// Returns a job that has kept to the foreman's plan so far, and isn't finished.
fn partway(id: Id, edit rng: random.Rng) -> Job {
  contract = id.contract()
  plan = contract.foremans_moves()
  Job.replayed(contract.terms, plan[..rng.below(plan.size)])
}

fn has_orders(current: Site) -> Bool { current.pieces.any(it => it.worker is not none) }

// Keeps to the foreman's plan for a while, which pays for the many careless moves that come after.
pub fn careless_job(id: Id, seed: u64) -> Job {
  var rng = random.new(seed)
  var job = partway(id, edit rng)
  count = rng.below(100)

  // Idle days would empty the purse before anything fell.
  stray(edit job, edit rng, count, (move, current) => move is not :end_day or has_orders(current))
  job
}

// Keeps to the plan for a while, and then makes a few moves of any kind.
pub fn strayed_job(id: Id, seed: u64) -> Job {
  var rng = random.new(seed)
  var job = partway(id, edit rng)
  count = 1 + rng.below(12)
  stray(edit job, edit rng, count, (_, _) => true)
  job
}

// Keeps to the plan until some time on that day of it, counted from 0. Then it may idle for a day,
// and makes a few moves that leave the day's work still to do.
pub fn strayed_on_day(id: Id, day: Size, seed: u64) -> Job {
  var job = Job.new(id.contract().terms), rng = random.new(seed)
  for move in id.contract().foremans_moves() {
    if job.site.day > day and (move is :end_day or rng.below(3) == 0) { break }
    job.play(move)
  }

  if seed % 4 == 0 and not has_orders(job.site) {
    job.play(:end_day) catch _ {}
  }

  count = rng.below(12)
  stray(edit job, edit rng, count, (move, _) => move is not :end_day)
  job
}

// Returns a campaign that has won every earlier contract, and made these moves in this one.
pub fn campaign_at(id: Id, moves: [Move], by_foreman: [Size] = []) -> Campaign {
  var progress = Campaign.new()
  for earlier in Id.all[..Int(id)] { progress.record(earlier, Outcome { stars: 1, profit: 0 }) }
  progress.keep_moves(id, moves, by_foreman)
  progress
}

test "careless jobs set props, collapse more than once, and end" {
  jobs = List.filled_by(80, i => careless_job(Id.all[i % Id.all.size], u64(i)))
  expect jobs.count(it => it.site.pieces.any(piece => piece.is_prop())) >= 40
  expect jobs.count(it => not it.site.collapse.is_empty()) >= 20
  expect jobs.any(it => it.site.falls.size > it.site.collapse.sum(step => step.falls.size))
  expect jobs.any(it => it.site.is_finished())
}
