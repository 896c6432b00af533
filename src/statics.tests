// The expected numbers come from textbook formulas and from the balance of forces.

fn bar(from: (Int, Int), to: (Int, Int), weight: Int, stiffness: F64 = 1.0) -> Bar {
  Bar {
    from: Joint { x: from.0, level: from.1 },
    to: Joint { x: to.0, level: to.1 },
    axial_stiffness: 1000.0 * stiffness,
    bending_stiffness: 300.0 * stiffness,
    weight,
  }
}

fn load(x: Int, level: Int, weight: Int) -> Load { Load { at: Joint { x, level }, weight } }
fn is_near(a: F64, b: F64) -> Bool { (a - b).abs() < 0.0001 }

fn Forces.are(self, push: F64, pull: F64, bend: F64) -> Bool {
  is_near(@push, push) and is_near(@pull, pull) and is_near(@bend, bend)
}

test "a post carries all that's above it" {
  forces = solve([bar((0, 0), (0, 1), 8), bar((0, 1), (0, 2), 2)], [load(0, 2, 5)])
  expect forces[0].are(15.0, 0.0, 0.0) and forces[1].are(7.0, 0.0, 0.0)
}

test "a lift stretches the post under it" {
  expect solve([bar((0, 0), (0, 1), 8)], [load(0, 1, -20)])[0].are(0.0, 20.0, 0.0)
}

test "an overhang is bent by each weight times its reach, whichever way it's drawn" {
  arm = each(bar((0, 1), (6, 1), 2), bar((6, 1), (0, 1), 2))
  forces = solve([bar((0, 0), (0, 1), 0), arm], [load(6, 1, 5)])
  expect forces[0].are(7.0, 0.0, 36.0) and forces[1].are(0.0, 0.0, 36.0)
}

test "a counterweight takes the bending out of the post" {
  bars = [bar((6, 0), (6, 1), 0), bar((0, 1), (6, 1), 0), bar((6, 1), (18, 1), 0)]
  expect solve(bars, [load(0, 1, 10), load(18, 1, 5)])[0].are(15.0, 0.0, 0.0)
}

test "a beam is bent by WL/12 between stiff posts, and by WL/8 between limp ones" {
  (stiffness, expected) = each((1.0e8, 12.0), (1.0e-8, 18.0))
  posts = [bar((0, 0), (0, 1), 0, stiffness), bar((12, 0), (12, 1), 0, stiffness)]
  expect is_near(solve([bar((0, 1), (12, 1), 12), posts[0], posts[1]], [])[0].bend, expected)
}

test "posts side by side share a load by their stiffness" {
  forces = solve([bar((0, 0), (0, 1), 0, 3.0), bar((0, 0), (0, 1), 0)], [load(0, 1, 20)])
  expect forces[0].are(15.0, 0.0, 0.0) and forces[1].are(5.0, 0.0, 0.0)
}

type Reach = Int where -6 <= it <= 6
type Stiffness = Int where 1 <= it <= 40

// Adds a bar from a joint that's there already, either to a new joint or to another old one.
data Growth { from: u8, to: u8?, across: Reach, climbs: Bool, weight: u8, stiffness: Stiffness }

fn grown(growths: [Growth]) -> List<Bar> {
  var joints: List<(Int, Int)> = [(0, 0), (6, 0)], bars = List<Bar>()
  for growth in growths.first_items(30) {
    from = joints[growth.from % joints.size]
    to = match growth.to {
      some(choice) => joints[choice % joints.size]
      none => (from.0 + growth.across, from.1 + if growth.climbs { 1 } else { 0 })
    }

    if from == to { continue }
    joints.push_unique(to)
    bars.push(bar(from, to, growth.weight, F64(growth.stiffness) / 4.0))
  }

  bars
}

// Returns how hard the bars press on the chosen joints: rightward, downward and turning.
fn pressure(bars: [Bar], ends: [Ends], is_chosen: fn(Joint) -> Bool) -> (F64, F64, F64) {
  var right = 0.0, down = 0.0, turning = 0.0
  for i, member in bars {
    (cos, sin) = (member.run() / member.length(), member.rise() / member.length())
    shear = (ends[i].from_moment + ends[i].to_moment) / member.length()
    sides = [(member.from, 1.0, ends[i].from_moment), (member.to, -1.0, ends[i].to_moment)]
    for (joint, sign, moment) in sides {
      if not is_chosen(joint) { continue }
      right += sign * (ends[i].tension * cos + shear * sin)
      down += sign * (shear * cos - ends[i].tension * sin) + F64(member.weight) / 2.0
      turning += moment
    }
  }

  (right, down, turning)
}

test "every joint is in balance, and all the weight reaches the ground" (
  growths: List<Growth>,
  hung: i8,
) {
  bars = grown(growths)
  top = free_joints(bars).last() else return
  ends = solve_ends(bars, [Load { at: top, weight: hung }])
  for joint in free_joints(bars) {
    (right, down, turning) = pressure(bars, ends, other => other == joint)
    expect is_near(right, 0.0) and is_near(turning, 0.0)
    expect is_near(down, if joint == top { -F64(hung) } else { 0.0 })
  }

  (right, down, _) = pressure(bars, ends, joint => joint.level == 0)
  expect is_near(right, 0.0) and is_near(down, F64(bars.sum(member => member.weight) + hung))
}
