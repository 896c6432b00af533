import ./piece { fixture, member }
import ./street { Neighbor }

// The carpenter's weight on the weathercock breaks the arm under it.
fn gibbet() -> Terms {
  Terms {
    tower: [
      member(:stone, (6, 0), (6, 1)),
      member(:timber, (6, 1), (12, 1)),
      fixture(:weathercock, (12, 1)),
    ],
    neighbors: [Neighbor { building: :bakery, left: 14 }],
    budget: 50,
    toll: 1,
    for_hire: [:carpenter],
  }
}

test "undoing a collapse puts back the tower, the money and the neighbors" {
  before = Job.replayed(gibbet(), [:hire(:carpenter), :order(2, :carpenter)])
  var job = copy before
  job.play(:end_day)
  expect job.site.ledger.damages > 0 and job.site.pieces_left() == 1
  expect job.undo() == :end_day and job == before
}

test "undo goes back to the start, and no further" {
  var job = Job.replayed(gibbet(), [:hire(:carpenter), :end_day])
  expect job.undo() == :end_day and job.undo() == :hire(:carpenter) and job.undo() is none
  expect job == Job.new(gibbet())
}

test "a refused move leaves nothing to undo" {
  var job = Job.new(gibbet())
  expect job.play(:hire(:giant)) fails :nobody_for_hire
  expect job == Job.new(gibbet())
}

test "a move of the foreman's that's undone no longer counts, and made by hand it's the player's" {
  var job = Job.new(gibbet())
  job.play(:hire(:carpenter), :foreman)
  job.play(:order(2, :carpenter))
  job.play(:cancel(2), :foreman)
  expect job.by_foreman == [0, 2] and job == Job.replayed(gibbet(), job.moves, [0, 2])
  expect job.undo() == :cancel(2) and job.by_foreman == [0]
  job.play(:cancel(2))
  expect job.undo() == :cancel(2) and job.by_foreman == [0]
}

test "redo puts back each move as whoever made it, and then no more" {
  moves: List<Move> = [:hire(:carpenter), :order(2, :carpenter), :end_day]
  later = Job.replayed(gibbet(), moves, [1])
  var job = Job.new(gibbet())
  expect job.redo(later) == moves[0] and job == Job.replayed(gibbet(), moves[..1])
  expect job.redo(later) == moves[1] and job == Job.replayed(gibbet(), moves[..2], [1])
  expect job.redo(later) == moves[2] and job == later and job.site.ledger.damages > 0
  expect job.redo(later) is none and job == later
}
