// What the foreman answers when he's asked to finish a job. Nothing here uses a port, so the same
// job always gets the same answer.
import ./contract { Contract }
import ./job { Job }
import ./search { Search }
import ./site { Move, Site }

// `profit` is what the account will show once the moves are made.
pub data Way { moves: List<Move>, profit: Int }

// The start of a day, before any of that day's moves.
pub data Morning { day: Int, moves_made: Size }

// Returns his way to finish the job, if he sees one.
pub fn way_for(contract: Contract, job: Job) -> Way? uses nothing {
  var search = Search.new(contract)
  moves = try (rest_of_plan(contract, job.moves) else search.finish(job.site))
  profit = profit_after(job.site, moves) else panic("the foreman's way finishes the job safely")
  Way { moves, profit }
}

// Returns none unless every move so far has been his plan's.
fn rest_of_plan(contract: Contract, made: [Move]) -> List<Move>? {
  plan = contract.foremans_moves()
  if plan.first_items(made.size) == made { copy plan[made.size..] } else { none }
}

// Returns none if a move is refused, if anything more falls, or if the job isn't finished.
fn profit_after(start: Site, moves: [Move]) -> Int? {
  var current = copy start
  for move in moves {
    current = current.after(move) catch _ { return none }
    if current.falls != start.falls { return none }
  }

  if current.is_finished() { current.ledger.profit() } else { none }
}

// Returns the latest morning from which he has a way. He always has his plan for the first.
pub fn latest_morning(contract: Contract, job: Job) -> Morning uses nothing {
  var search = Search.new(contract)
  for position, move in reverse job.moves {
    if move is not :end_day { continue }
    (morning, moves_made) = (job.left_by(position), position + 1)
    if (rest_of_plan(contract, job.moves[..moves_made]) else search.finish(morning)) is not none {
      return Morning { day: morning.day, moves_made }
    }
  }

  Morning { day: 1, moves_made: 0 }
}
