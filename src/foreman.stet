// What the foreman answers when he's asked to finish a job. Nothing here uses a port, so the same
// job always gets the same answer.
part proofs/foreman

import ./contract { Contract }
import ./job { Job }
import ./search { Search }
import ./site { Move, Site }

// `profit` is what the account will show once the moves are made.
pub data Way { moves: List<Move>, profit: Int }

// The start of a day, before any of that day's moves.
pub data Morning { day: Int, moves_made: Size }

// What he says about a job: his way to finish it, or else the morning that he offers.
pub type Answer = way(Way) | no_way(Morning)

pub fn Way.rest(self) -> Way { Way { moves: @moves[1..], profit: @profit } }

pub fn answer_for(contract: Contract, job: Job) -> Answer uses nothing {
  claim is_his_answer(contract, job, result)

  way = way_for(contract, job) else return :no_way(latest_morning(contract, job))
  :way(way)
}

pub spec fn is_his_answer(contract: Contract, job: Job, answer: Answer) -> Bool {
  match answer {
    :way(way) => is_his_way(contract, job, way)
    :no_way(morning) => morning == latest_morning(contract, job)
      and job.has_morning_at(morning.moves_made)
      and every way: Way { not is_his_way(contract, job, way) }
  }
}

// Returns his way to finish the job, if he sees one.
fn way_for(contract: Contract, job: Job) -> Way? uses nothing {
  claim if result is some(way) {
    is_his_way(contract, job, way)
  } else {
    every way: Way { not is_his_way(contract, job, way) }
  }

  moves = try moves_in_mind(contract, job)
  profit = profit_after(job.site, moves) else panic("the foreman's way finishes the job safely")
  Way { moves, profit }
}

// Only one way can fit, and it depends on nothing that a quit loses.
pub spec fn is_his_way(contract: Contract, job: Job, way: Way) -> Bool {
  in_mind_at(contract, job, job.moves.size) == way.moves
    and safe_profit(job.site, way.moves) == way.profit
}

// What he has in mind once that many moves have been made. After a move of his own, it's the rest
// of what he had in mind before.
spec fn in_mind_at(contract: Contract, job: Job, made: Int) -> [Move]? {
  if not (0 <= made <= job.moves.size) { return none }
  if made > 0
      and job.maker_of(made - 1) is :foreman
      and in_mind_at(contract, job, made - 1) is some(earlier)
      and earlier.first() == job.moves[made - 1] {
    earlier[1..]
  } else {
    look(contract, job.moves[..made], job.site_before(made))
  }
}

// The profit, if none of the moves is refused, nothing more falls, and they finish the job.
spec fn safe_profit(start: Site, moves: [Move]) -> Int? {
  if moves.size == 0 {
    return if start.is_finished() { start.ledger.balance() } else { none }
  }

  next = job.site_after(start, moves[0]) else return none
  if next.falls == start.falls { safe_profit(next, moves[1..]) } else { none }
}

// He looks for a way where he took over, and keeps to it. So he keeps his word whatever the search
// does, and needs nothing saved but whose moves were whose.
fn moves_in_mind(contract: Contract, job: Job) -> List<Move>? {
  claim result == in_mind_at(contract, job, job.moves.size)

  var took_over = job.moves.size
  while took_over > 0 and job.by_foreman.has(took_over - 1) {
    invariant every position in took_over..job.moves.size { job.maker_of(position) is :foreman }

    took_over -= 1
  }

  var rest = look(contract, job.moves[..took_over], job.site_at(took_over))
  for position in took_over..job.moves.size {
    invariant rest == in_mind_at(contract, job, position)

    // A move that he wouldn't make now was saved by another version of the game.
    rest = if rest is some(moves) and moves.first() == job.moves[position] {
      copy moves[1..]
    } else {
      look(contract, job.moves[..position + 1], job.site_at(position + 1))
    }
  }

  rest
}

fn look(contract: Contract, made: [Move], current: Site) -> List<Move>? {
  var search = Search.new(contract)
  rest_of_plan(contract, made) else search.finish(current)
}

// Returns none unless every move so far has been his plan's.
fn rest_of_plan(contract: Contract, made: [Move]) -> List<Move>? {
  plan = contract.foremans_moves()
  if plan.first_items(made.size) == made { copy plan[made.size..] } else { none }
}

fn profit_after(start: Site, moves: [Move]) -> Int? {
  claim result == safe_profit(start, moves)

  var current = copy start
  for done, move in moves {
    invariant safe_profit(current, moves[done..]) == safe_profit(start, moves)

    next = job.site_after(current, move) else return none
    if next.falls != current.falls { return none }
    current = next
  }

  if current.is_finished() { current.ledger.profit() } else { none }
}

// Returns the latest morning from which he has a way. He always has his plan for the first.
fn latest_morning(contract: Contract, job: Job) -> Morning uses nothing {
  claim job.has_morning_at(result.moves_made)

  var search = Search.new(contract)
  for position, move in reverse job.moves {
    if move is not :end_day { continue }
    (morning, moves_made) = (job.left_by(position), position + 1)
    if (rest_of_plan(contract, job.moves[..moves_made]) else search.finish(morning)) is not none {
      return Morning { day: morning.day, moves_made }
    }
  }

  Morning { day: 1, moves_made: 0 }
}
