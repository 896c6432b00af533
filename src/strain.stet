// The loads and strengths that the player sees. They're whole numbers, and they alone decide what
// buckles.
import ./piece { Member, Piece }
import ./statics { Bar, Forces, Load }

pub type Strength = Int where 1 <= it <= 1000
pub type Force = push | pull | bend

pub data Gauge { force: Force, load: u32, strength: Strength }

// A member's three gauges.
pub data Reading { push: Gauge, pull: Gauge, bend: Gauge }

// Rounds up, so that 100% always holds and anything more always buckles.
pub fn Gauge.percent(self) -> Int {
  claim result >= 0
  claim (result > 100) == (@load > @strength)

  (Int(@load) * 100).ceil_div(@strength)
}

pub fn Reading.gauges(self) -> [Gauge; 3] { [@push, @pull, @bend] }

// Returns the gauge that's nearest to failing.
pub fn Reading.worst(self) -> Gauge {
  claim result == @push or result == @pull or result == @bend
  claim result.percent() == max(@push.percent(), max(@pull.percent(), @bend.percent()))

  axial = if @pull.percent() > @push.percent() { @pull } else { @push }
  if @bend.percent() > axial.percent() { @bend } else { axial }
}

// Returns the percentage that colors a piece, which is 0 if it has no gauges.
pub fn percent(reading: Reading?) -> Int {
  claim (result > 100) == is_overloaded(reading)

  if reading is some(gauges) { gauges.worst().percent() } else { 0 }
}

pub spec fn is_overloaded(reading: Reading?) -> Bool {
  reading is some(gauges)
    and (gauges.push.load > gauges.push.strength
      or gauges.pull.load > gauges.pull.strength
      or gauges.bend.load > gauges.bend.strength)
}

// Returns the piece that buckles next: the most strained one, or in a tie the lowest numbered.
pub fn first_to_buckle(readings: [Reading?]) -> Size? {
  claim (result is none) == every reading in readings { not is_overloaded(reading) }
  claim if result is some(first) {
    first < readings.size
      and is_overloaded(readings[first])
      and every i in 0..readings.size { percent(readings[i]) <= percent(readings[first]) }
      and every i in 0..first { percent(readings[i]) < percent(readings[first]) }
  }

  var first: Size? = none, highest = 100
  for i, reading in readings {
    invariant every earlier in 0..i { percent(readings[earlier]) <= highest }
    invariant if first is some(at) {
      at < i
        and highest > 100
        and highest == percent(readings[at])
        and every earlier in 0..at { percent(readings[earlier]) < highest }
    } else {
      highest == 100
    }

    if percent(reading) > highest { (first, highest) = (i, percent(reading)) }
  }

  first
}

// Returns whether each piece is standing and has a path to the ground.
pub fn grounded(pieces: [Piece]) -> List<Bool> {
  connected(pieces, pieces.map(piece => {
    (from, to) = piece.ends()
    piece.is_standing() and min(from.level, to.level) == 0
  }))
}

// Marks every standing piece that's joined, directly or not, to one that's marked already.
pub fn connected(pieces: [Piece], take marked: List<Bool>) -> List<Bool> {
  var pending = List<Int>()
  for i, is_marked in marked {
    if is_marked { pending.push(i) }
  }

  while pending.pop() is some(next) {
    (from, to) = pieces[next].ends()
    for i, piece in pieces {
      if not marked[i] and piece.is_standing() and (piece.touches(from) or piece.touches(to)) {
        marked[i] = true
        pending.push(i)
      }
    }
  }

  marked
}

// Returns a reading for each piece. Only a member that has a path to the ground has one.
pub fn survey(pieces: [Piece]) -> List<Reading?> {
  claim result.size == pieces.size

  is_grounded = grounded(pieces)
  var members = List<(Int, Member)>(), bars = List<Bar>(), loads = List<Load>()
  for i, piece in pieces {
    if not is_grounded[i] { continue }
    match piece.shape {
      :member(member) => {
        members.push((i, member))
        bars.push(bar_for(member, piece.total_weight()))
      }
      :fixture(_, at) => loads.push(Load { at, weight: piece.total_weight() })
    }
  }

  var readings = List.filled<Reading?>(pieces.size, none)
  for bar, forces in statics.solve(bars, loads) {
    (i, member) = members[bar]
    readings[i] = reading_for(member, forces)
  }

  readings
}

fn bar_for(member: Member, weight: Int) -> Bar {
  share = if member.is_worn { 0.5 } else { 1.0 }
  Bar {
    from: member.from,
    to: member.to,
    axial_stiffness: member.material.axial * share,
    bending_stiffness: member.material.flexural * share,
    weight,
  }
}

fn reading_for(member: Member, forces: Forces) -> Reading {
  (material, wear) = (member.material, if member.is_worn { 3 } else { 1 })
  Reading {
    push: Gauge { force: :push, load: rounded(forces.push), strength: material.push / wear },
    pull: Gauge { force: :pull, load: rounded(forces.pull), strength: material.pull / wear },
    bend: Gauge { force: :bend, load: rounded(forces.bend), strength: material.bend / wear },
  }
}

// Loads often come to an exact half. The nudge rounds all of those up, so that the solver's last
// digits can't make the two sides of a symmetrical tower read differently.
fn rounded(force: F64) -> u32 {
  whole = (force + 0.000001).round().to_int() else panic("a grounded frame's forces are finite")
  u32(whole)
}
