// Why a search that spreads from piece to piece finds just the pieces that a path leads to.
part of strain

proof fn neighbor_is_linked(pieces: [Piece], starts: [Bool], i: Int, j: Int) {
  require 0 <= i < pieces.size, 0 <= j < pieces.size, starts.size == pieces.size
  require is_linked(pieces, starts, j), hangs_on(pieces[i], pieces[j])
  claim is_linked(pieces, starts, i)

  prove every hops: Hops {
    if is_within(pieces, starts, j, hops.count) { is_linked(pieces, starts, i) }
  } by {
    more = Hops { count: max(hops.count, 0) + 1 }
    prove is_within(pieces, starts, j, more.count - 1)
    prove is_within(pieces, starts, i, more.count)
  }
}

// Whether every piece that hangs on this one is marked.
spec fn has_spread(pieces: [Piece], marked: [Bool], j: Int) -> Bool {
  0 <= j < pieces.size and marked.size == pieces.size and every i in 0..pieces.size {
    if hangs_on(pieces[i], pieces[j]) { marked[i] }
  }
}

// No path leads out of marks that can't spread any further.
proof fn paths_stay_marked(pieces: [Piece], starts: [Bool], marked: [Bool], hops: Int) {
  require starts.size == pieces.size, marked.size == pieces.size
  require every i in 0..pieces.size {
    if starts[i] { marked[i] }
  }

  require every j in 0..pieces.size {
    if marked[j] { has_spread(pieces, marked, j) }
  }

  claim every i in 0..pieces.size {
    if is_within(pieces, starts, i, hops) { marked[i] }
  }

  decreases max(hops, 0)

  if hops > 0 { paths_stay_marked(pieces, starts, marked, hops - 1) }
}

proof fn all_linked_are_marked(pieces: [Piece], starts: [Bool], marked: [Bool]) {
  require starts.size == pieces.size, marked.size == pieces.size
  require every i in 0..pieces.size {
    if starts[i] { marked[i] }
  }

  require every j in 0..pieces.size {
    if marked[j] { has_spread(pieces, marked, j) }
  }

  claim every i in 0..pieces.size {
    if is_linked(pieces, starts, i) { marked[i] }
  }

  prove every hops: Hops {
    every i in 0..pieces.size {
      if is_within(pieces, starts, i, hops.count) { marked[i] }
    }
  } by {
    paths_stay_marked(pieces, starts, marked, hops.count)
  }
}

// Nothing that's joined to a loose piece has a path to the ground, or that piece would have one.
pub proof fn group_is_loose(pieces: [Piece], first: Int) {
  require 0 <= first < pieces.size, is_loose(pieces, first)
  claim is_in_group(pieces, first, first)
  claim every i in 0..pieces.size {
    if is_in_group(pieces, first, i) { is_loose(pieces, i) }
  }

  footings = pieces.map(piece => is_footing(piece))
  starts = range_list(0, pieces.size).map(i => i == first)
  loose = range_list(0, pieces.size).map(i => is_loose(pieces, i))
  prove every j in 0..pieces.size {
    if loose[j] { has_spread(pieces, loose, j) }
  } by {
    prove every i in 0..pieces.size {
      if hangs_on(pieces[i], pieces[j]) { loose[i] }
    } by {
      if has_path_to_ground(pieces, i) { neighbor_is_linked(pieces, footings, j, i) }
    }
  }

  all_linked_are_marked(pieces, starts, loose)
}
