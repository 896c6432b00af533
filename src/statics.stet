// Works out how weight reaches the ground through a frame of bars, by the stiffness method that
// engineers use. Bars are elastic and rigidly joined, so the stiffer paths take more of the weight.
//
// The arithmetic is only + - * / and sqrt in a fixed order, which IEEE 754 defines exactly. Keep it
// that way, since a saved job is replayed from its moves, perhaps on another machine.

// Lengths are in ells.
pub const storey_height = 6

// `x` is in ells from the left of the street. Level 0 is the ground, which holds a joint fast.
pub data Joint { x: Int, level: Int }

pub data Bar {
  from: Joint,
  to: Joint,
  axial_stiffness: F64,
  bending_stiffness: F64,
  // This is spread evenly along the bar.
  weight: Int,
}

// A negative weight lifts its joint.
pub data Load { at: Joint, weight: Int }

// The greatest force of each kind anywhere along a bar. None is negative.
pub data Forces { push: F64, pull: F64, bend: F64 }

// What a bar's joints do to it: the tension at its middle, and the anticlockwise moment on each
// end.
data Ends { tension: F64, from_moment: F64, to_moment: F64 }

// One of the three ways that a bar can deform. `shape` says how much it does so for each movement
// of its ends: right, up and turning at `from`, and then the same at `to`.
data Mode { stiffness: F64, shape: [F64; 6] }

pub fn distance(a: Joint, b: Joint) -> F64 {
  (across, up) = (b.x - a.x, (b.level - a.level) * storey_height)
  F64(across * across + up * up).sqrt()
}

fn Bar.length(self) -> F64 { distance(@from, @to) }
fn Bar.run(self) -> F64 { F64(@to.x - @from.x) }
fn Bar.rise(self) -> F64 { F64((@to.level - @from.level) * storey_height) }

// The moment with which a bar's own weight turns each end, if that end is held still.
fn Bar.fixed_end_moment(self) -> F64 { F64(@weight) * @run() / 12.0 }

// Stretching, bending into an S, and bending into a bow.
fn Bar.modes(self) -> [Mode; 3] {
  length = @length()
  (cos, sin) = (@run() / length, @rise() / length)
  (sway_x, sway_y) = (2.0 * sin / length, 2.0 * cos / length)
  bending = @bending_stiffness / length
  [
    Mode { stiffness: @axial_stiffness / length, shape: [-cos, -sin, 0.0, cos, sin, 0.0] },
    Mode { stiffness: 3.0 * bending, shape: [-sway_x, sway_y, 1.0, sway_x, -sway_y, 1.0] },
    Mode { stiffness: bending, shape: [0.0, 0.0, 1.0, 0.0, 0.0, -1.0] },
  ]
}

// Returns the forces in each bar. Every bar and load has to be connected to the ground.
pub fn solve(bars: [Bar], loads: [Load]) -> List<Forces> {
  claim result.size == bars.size

  ends = solve_ends(bars, loads)
  List.filled_by(bars.size, i => greatest_forces(bars[i], ends[i]))
}

fn solve_ends(bars: [Bar], loads: [Load]) -> List<Ends> {
  joints = free_joints(bars)
  size = joints.size * 3
  var stiffness = List.filled(size, List.filled(size, 0.0)), applied = List.filled(size, 0.0)
  for load in loads {
    if joints.find(load.at) is some(joint) { applied[joint * 3 + 1] -= F64(load.weight) }
  }

  for bar in bars {
    unknowns = unknowns_of(bar, joints)
    modes = bar.modes()
    (half, moment) = (F64(bar.weight) / 2.0, bar.fixed_end_moment())
    own_weight = [0.0, -half, -moment, 0.0, -half, moment]
    for i in 0..6 {
      row = unknowns[i] else continue
      applied[row] += own_weight[i]
      for j in 0..6 {
        column = unknowns[j] else continue
        for mode in modes {
          stiffness[row][column] += mode.stiffness * mode.shape[i] * mode.shape[j]
        }
      }
    }
  }

  movements = solve_symmetric(stiffness, applied)
  bars.map(bar => {
    unknowns = unknowns_of(bar, joints)
    [stretch, s_bend, bow] = bar.modes()
    same = s_bend.force(unknowns, movements)
    opposite = bow.force(unknowns, movements) + bar.fixed_end_moment()
    tension = stretch.force(unknowns, movements)
    Ends { tension, from_moment: same + opposite, to_moment: same - opposite }
  })
}

fn Mode.force(self, unknowns: [Int?; 6], movements: [F64]) -> F64 {
  var deformation = 0.0
  for i in 0..6 {
    if unknowns[i] is some(unknown) { deformation += @shape[i] * movements[unknown] }
  }

  @stiffness * deformation
}

// Returns the joints that are above the ground, from the bottom up.
fn free_joints(bars: [Bar]) -> List<Joint> {
  var joints = List<Joint>()
  for bar in bars {
    for joint in [bar.from, bar.to] {
      if joint.level > 0 { joints.push_unique(joint) }
    }
  }

  joints.sorted_by(joint => (joint.level, joint.x))
}

// Returns where each movement of a bar's ends is among the unknowns, or none for a grounded end.
fn unknowns_of(bar: Bar, joints: [Joint]) -> [Int?; 6] {
  var unknowns: [Int?; 6] = [none; 6]
  for end, joint in [bar.from, bar.to] {
    position = joints.find(joint) else continue
    for i in 0..3 { unknowns[end * 3 + i] = position * 3 + i }
  }

  unknowns
}

// Gaussian elimination. A grounded frame's matrix is positive definite, so it needs no pivoting.
fn solve_symmetric(take matrix: List<List<F64>>, take values: List<F64>) -> List<F64> {
  size = values.size
  for pivot in 0..size {
    for row in pivot + 1..size {
      factor = matrix[pivot][row] / matrix[pivot][pivot]
      if factor == 0.0 { continue }
      for column in row..size { matrix[row][column] -= factor * matrix[pivot][column] }
      values[row] -= factor * values[pivot]
    }
  }

  for row in reverse 0..size {
    for column in row + 1..size { values[row] -= matrix[row][column] * values[column] }
    values[row] /= matrix[row][row]
  }

  values
}

fn greatest_forces(bar: Bar, ends: Ends) -> Forces {
  // A bar's own weight squeezes its lower end and stretches its upper end.
  spread = (F64(bar.weight) * bar.rise() / bar.length() / 2.0).abs()

  // It also sags the bar, so the greatest moment may be between the ends.
  var bend = max(ends.from_moment.abs(), ends.to_moment.abs())
  sag = F64(bar.weight) * bar.run()
  if sag != 0.0 {
    at = (0.5 + (ends.from_moment + ends.to_moment) / sag).clamp(0.0, 1.0)
    moment = ends.to_moment * at - ends.from_moment * (1.0 - at) + sag * at * (1.0 - at) / 2.0
    bend = max(bend, moment.abs())
  }

  Forces { push: max(spread - ends.tension, 0.0), pull: max(spread + ends.tension, 0.0), bend }
}
