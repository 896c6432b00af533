import ./piece { fixture, member }

const bakery = [Neighbor { building: :bakery, left: 14 }]

fn settled(take pieces: List<Piece>) -> List<Step> { settle(edit pieces, bakery) }
fn causes(steps: [Step]) -> List<Cause> { steps.map(step => step.cause) }
fn landings(step: Step) -> List<Landing> { step.falls.map(fall => fall.landing) }

// Each storey is two stone posts and then a timber floor.
fn storeys(count: Int) -> List<Piece> {
  var pieces = List<Piece>()
  for level in 1..=count {
    for x in [0, 12] { pieces.push(member(:stone, (x, level - 1), (x, level))) }
    pieces.push(member(:timber, (0, level), (12, level)))
  }

  pieces
}

test "a sound tower stays as it is" { expect settled(storeys(3)).is_empty() }

test "rubble brings down floor after floor" {
  var tower = storeys(3)
  tower[8].rubble = 30
  steps = settled(tower)
  expect causes(steps) == [:buckled(8), :buckled(5), :buckled(2)]
  expect steps.map(step => step.falls[0].weight) == [34, 38, 42]
  expect steps.flat_map(step => landings(step)) == [:floor(5), :floor(2), :street(none)]
}

test "a floor that's strong enough catches what falls, and keeps the weight" {
  var tower = storeys(1) + [fixture(:gargoyle, (6, 3))]
  steps = settle(edit tower, bakery)
  expect causes(steps) == [:came_loose] and tower[2].rubble == 9 and tower[2].is_standing()
}

test "a crew's weight breaks an overhang, which hurts the crew and the bakery" {
  arm = Piece { ..member(:stone, (12, 1), (18, 1)), worker: :mason }
  [step] = settled(storeys(1) + [arm]) else panic("one piece falls")
  damage = Damage { neighbor: 0, cost: 16 }
  expect step.falls == [Fall { piece: 3, weight: 8, landing: :street(damage), hurt: :mason }]
}

test "a floating stone tears a stone post, and carries off what's light enough" {
  turret = [member(:stone, (0, 0), (0, 1)), member(:iron, (0, 1), (0, 2))]
  steps = settled(turret + [fixture(:floating_stone, (0, 2))])
  expect causes(steps) == [:buckled(0), :floated_off] and landings(steps[1]) == [:sky, :sky]
}

test "a floating stone leaves behind what's too heavy" {
  beam = Piece { ..member(:iron, (0, 2), (6, 2)), rubble: 100 }
  steps = settled([beam, fixture(:floating_stone, (0, 2))])
  expect causes(steps) == [:came_loose] and landings(steps[0]) == [:street(none), :sky]
}

type Spot = Int where 0 <= it < 12
data Addition { material: piece.Material, from: Spot, to: Spot, kind: piece.Fixture, is_worn: Bool }

// The spots make a grid of three by four. A member with no length stands for a fixture.
fn Addition.piece(self) -> Piece {
  from = (@from % 3 * 6, @from / 3)
  to = (@to % 3 * 6, @to / 3)
  if from == to { fixture(@kind, from) } else { member(@material, from, to, @is_worn) }
}

fn standing_weight(pieces: [Piece]) -> Int {
  pieces.sum(it => if it.is_standing() { it.total_weight() } else { 0 })
}

test "any tower comes to rest, with all of its weight accounted for" (additions: List<Addition>) {
  start = additions.first_items(20).map(addition => addition.piece())
  var tower = copy start
  steps = settle(edit tower, bakery)
  expect strain.grounded(tower) == tower.map(it => it.is_standing())

  falls = steps.flat_map(step => step.falls)
  gone = falls.sum(fall => if fall.landing is :floor(_) { 0 } else { fall.weight })
  expect standing_weight(start) == standing_weight(tower) + gone

  // Each step shows exactly the pieces that are left, and only loose pieces fall unbuckled.
  var is_up = List.filled(start.size, true)
  for step in steps {
    expect step.before.map(it => it.is_standing()) == is_up
    for fall in step.falls {
      expect is_up[fall.piece]
      expect strain.grounded(step.before)[fall.piece] == (step.cause is :buckled(_))
      is_up[fall.piece] = false
    }
  }

  expect tower.map(it => it.is_standing()) == is_up
}

test "a lone post under any tower reads all the weight that stands on it" (
  additions: List<Addition>,
  rubble: u8,
  worker: Trade?,
) {
  above = additions.first_items(20).filter(it => min(it.from, it.to) >= 3)
  post = member(:iron, (6, 0), (6, 1))
  tower = [post] + above.map(it => Piece { ..it.piece(), rubble, worker })
  var weight = 0
  for i, is_grounded in strain.grounded(tower) {
    if is_grounded {
      weight += tower[i].own_weight() + tower[i].rubble + (tower[i].worker?.weight else 0)
    }
  }

  reading = strain.survey(tower)[0] else panic("the post is on the ground")
  expect reading.push.load == max(weight, 0)
  expect reading.pull.load == max(post.own_weight() - weight, 0)
}
