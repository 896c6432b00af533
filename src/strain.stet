// The loads and strengths that the player sees. They're whole numbers, and they alone decide what
// buckles.
part proofs/strain

import ./piece { Member, Piece }
import ./statics { Bar, Forces, Load }

pub type Strength = Int where 1 <= it <= 1000
pub type Force = push | pull | bend

pub data Gauge { force: Force, load: u32, strength: Strength }

// A member's three gauges.
pub data Reading { push: Gauge, pull: Gauge, bend: Gauge }

// Rounds up, so that 100% always holds and anything more always buckles.
pub fn Gauge.percent(self) -> Int {
  claim result >= 0
  claim (result > 100) == (@load > @strength)

  (Int(@load) * 100).ceil_div(@strength)
}

pub fn Reading.gauges(self) -> [Gauge; 3] { [@push, @pull, @bend] }

// Returns the gauge that's nearest to failing.
pub fn Reading.worst(self) -> Gauge {
  claim result == @push or result == @pull or result == @bend
  claim result.percent() == max(@push.percent(), max(@pull.percent(), @bend.percent()))

  axial = if @pull.percent() > @push.percent() { @pull } else { @push }
  if @bend.percent() > axial.percent() { @bend } else { axial }
}

// Returns the percentage that colors a piece, which is 0 if it has no gauges.
pub fn percent(reading: Reading?) -> Int {
  claim (result > 100) == is_overloaded(reading)

  if reading is some(gauges) { gauges.worst().percent() } else { 0 }
}

pub spec fn is_overloaded(reading: Reading?) -> Bool {
  reading is some(gauges)
    and (gauges.push.load > gauges.push.strength
      or gauges.pull.load > gauges.pull.strength
      or gauges.bend.load > gauges.bend.strength)
}

// Returns the piece that buckles next: the most strained one, or in a tie the lowest numbered.
pub fn first_to_buckle(readings: [Reading?]) -> Size? {
  claim (result is none) == every reading in readings { not is_overloaded(reading) }
  claim if result is some(first) {
    first < readings.size
      and is_overloaded(readings[first])
      and every i in 0..readings.size { percent(readings[i]) <= percent(readings[first]) }
      and every i in 0..first { percent(readings[i]) < percent(readings[first]) }
  }

  var first: Size? = none, highest = 100
  for i, reading in readings {
    invariant every earlier in 0..i { percent(readings[earlier]) <= highest }
    invariant if first is some(at) {
      at < i
        and highest > 100
        and highest == percent(readings[at])
        and every earlier in 0..at { percent(readings[earlier]) < highest }
    } else {
      highest == 100
    }

    if percent(reading) > highest { (first, highest) = (i, percent(reading)) }
  }

  first
}

// Whether a piece is standing, and so is each one in some chain of joined pieces that leads from it
// to the ground.
pub spec fn has_path_to_ground(pieces: [Piece], i: Int) -> Bool {
  is_linked(pieces, pieces.map(piece => is_footing(piece)), i)
}

pub spec fn is_loose(pieces: [Piece], i: Int) -> Bool {
  0 <= i < pieces.size and pieces[i].fate is :standing and not has_path_to_ground(pieces, i)
}

// Whether piece `i` is `first`, or is joined to it, directly or not.
pub spec fn is_in_group(pieces: [Piece], first: Int, i: Int) -> Bool {
  is_linked(pieces, range_list(0, pieces.size).map(j => j == first), i)
}

pub spec fn is_footing(piece: Piece) -> Bool {
  (from, to) = piece.ends()
  piece.fate is :standing and min(from.level, to.level) == 0
}

pub spec fn hangs_on(piece: Piece, other: Piece) -> Bool {
  ((a, b), (c, d)) = (piece.ends(), other.ends())
  piece.fate is :standing and (a == c or a == d or b == c or b == d)
}

spec data Hops { count: Int }

// Whether a chain of any length leads from piece `i` to one of the `starts`.
pub spec fn is_linked(pieces: [Piece], starts: [Bool], i: Int) -> Bool {
  opaque
  any hops: Hops { is_within(pieces, starts, i, hops.count) }
}

spec fn is_within(pieces: [Piece], starts: [Bool], i: Int, hops: Int) -> Bool {
  if not (0 <= i < pieces.size and starts.size == pieces.size) { return false }
  if starts[i] { return true }
  hops > 0 and any j in 0..pieces.size {
    hangs_on(pieces[i], pieces[j]) and is_within(pieces, starts, j, hops - 1)
  }
}

// Returns whether each piece is standing and has a path to the ground.
pub fn grounded(pieces: [Piece]) -> List<Bool> {
  claim result.size == pieces.size
  claim every i in 0..pieces.size { result[i] == has_path_to_ground(pieces, i) }

  footings = pieces.map(piece => {
    (from, to) = piece.ends()
    piece.is_standing() and min(from.level, to.level) == 0
  })

  connected(pieces, footings)
}

pub fn is_all_grounded(pieces: [Piece]) -> Bool {
  claim result == every i in 0..pieces.size { not is_loose(pieces, i) }

  is_grounded = grounded(pieces)
  every i, piece in pieces { is_grounded[i] or not piece.is_standing() }
}

// Marks every standing piece that's joined, directly or not, to one that's marked already.
pub fn connected(pieces: [Piece], take marked: List<Bool>) -> List<Bool> {
  require marked.size == pieces.size
  claim result.size == pieces.size
  claim every i in 0..pieces.size { result[i] == is_linked(pieces, old marked, i) }

  spec starts = marked
  var pending = List<Int>()
  for i, is_marked in marked {
    invariant every j in pending { 0 <= j < pieces.size and marked[j] }
    invariant every j in 0..i {
      if marked[j] { pending.has(j) }
    }

    if is_marked { pending.push(i) }
  }

  while pending.pop() is some(next) {
    // Each mark has a path behind it.
    invariant every j in 0..pieces.size {
      if marked[j] { is_linked(pieces, starts, j) }
    }

    // It's either pending, or has spread to all that it touches.
    invariant every j in 0..pieces.size {
      if marked[j] { pending.has(j) or has_spread(pieces, marked, j) }
    }

    (from, to) = pieces[next].ends()
    for i, piece in pieces {
      invariant marked.size == pieces.size and marked[next]
      invariant every j in pending { 0 <= j < pieces.size and marked[j] }

      invariant every j in 0..pieces.size {
        if marked[j] { j == next or pending.has(j) or has_spread(pieces, marked, j) }
      }

      if not marked[i] and piece.is_standing() and (piece.touches(from) or piece.touches(to)) {
        proof neighbor_is_linked(pieces, starts, i, next)
        marked[i] = true
        pending.push(i)
      }
    }
  }

  proof all_linked_are_marked(pieces, starts, marked)
  marked
}

// Returns a reading for each piece. Only a member that has a path to the ground has one.
pub fn survey(pieces: [Piece]) -> List<Reading?> {
  claim result.size == pieces.size
  claim every i in 0..pieces.size {
    (result[i] is not none) == (has_path_to_ground(pieces, i) and pieces[i].shape is :member(_))
  }

  is_grounded = grounded(pieces)
  var members = List<(Int, Member)>(), bars = List<Bar>(), loads = List<Load>()
  for i, piece in pieces {
    invariant bars.size == members.size
    invariant every entry in members {
      0 <= entry.0 < i and is_grounded[entry.0] and pieces[entry.0].shape is :member(_)
    }

    invariant every j in 0..i {
      if is_grounded[j] and pieces[j].shape is :member(_) {
        any entry in members { entry.0 == j }
      }
    }

    if not is_grounded[i] { continue }
    match piece.shape {
      :member(member) => {
        members.push((i, member))
        bars.push(bar_for(member, piece.total_weight()))
      }
      :fixture(_, at) => loads.push(Load { at, weight: piece.total_weight() })
    }
  }

  var readings = List.filled<Reading?>(pieces.size, none)
  for bar, forces in statics.solve(bars, loads) {
    invariant every earlier in 0..bar { readings[members[earlier].0] is not none }
    invariant every j in 0..pieces.size {
      if readings[j] is not none { is_grounded[j] and pieces[j].shape is :member(_) }
    }

    (i, member) = members[bar]
    readings[i] = reading_for(member, forces)
  }

  readings
}

fn bar_for(member: Member, weight: Int) -> Bar {
  share = if member.is_worn { 0.5 } else { 1.0 }
  Bar {
    from: member.from,
    to: member.to,
    axial_stiffness: member.material.axial * share,
    bending_stiffness: member.material.flexural * share,
    weight,
  }
}

fn reading_for(member: Member, forces: Forces) -> Reading {
  (material, wear) = (member.material, if member.is_worn { 3 } else { 1 })
  Reading {
    push: Gauge { force: :push, load: rounded(forces.push), strength: material.push / wear },
    pull: Gauge { force: :pull, load: rounded(forces.pull), strength: material.pull / wear },
    bend: Gauge { force: :bend, load: rounded(forces.bend), strength: material.bend / wear },
  }
}

// Loads often come to an exact half. The nudge rounds all of those up, so that the solver's last
// digits can't make the two sides of a symmetrical tower read differently.
fn rounded(force: F64) -> u32 {
  whole = (force + 0.000001).round().to_int() else panic("a grounded frame's forces are finite")
  u32(whole)
}
