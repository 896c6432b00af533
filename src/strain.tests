import ./piece { fixture, member }

fn pushed(load: u32, strength: Strength) -> Reading? {
  Reading {
    push: Gauge { force: :push, load, strength },
    pull: Gauge { force: :pull, load: 0, strength: 1 },
    bend: Gauge { force: :bend, load: 0, strength: 1 },
  }
}

fn worst_of(pieces: [Piece], index: Int) -> Gauge? { survey(pieces)[index].map(it => it.worst()) }

test "a piece holds exactly its strength, and no more" {
  expect first_to_buckle([]) is none
  expect first_to_buckle([none, pushed(1000, 1000)]) is none
  expect first_to_buckle([none, pushed(1001, 1000)]) == 1
}

test "the most strained piece goes first, and the lower number in a tie" {
  expect first_to_buckle([pushed(110, 100), pushed(3, 2), pushed(30, 20)]) == 1
}

test "a rotten post has a third of the strength, and bears the crew above it" {
  post = member(:timber, (0, 0), (0, 1), is_worn: true)
  tower = [post, Piece { ..fixture(:gargoyle, (0, 1)), worker: :mason }]
  expect worst_of(tower, 0) == Gauge { force: :push, load: 18, strength: 14 }
  expect worst_of(tower, 1) is none
}

test "the weight finds a new path when a post goes" {
  var tower = [
    member(:timber, (0, 0), (0, 1)),
    member(:timber, (12, 0), (12, 1)),
    member(:timber, (0, 1), (12, 1)),
  ]
  expect survey(tower)[0]?.push.load == 4
  tower[1].fate = :salvaged
  expect survey(tower)[0]?.push.load == 6 and survey(tower)[1] is none
  expect worst_of(tower, 0) == Gauge { force: :bend, load: 24, strength: 27 }
}

test "a piece with no path to the ground loads nothing" {
  tower = [member(:stone, (0, 0), (0, 1)), member(:stone, (0, 2), (0, 3)), fixture(:bell, (0, 3))]
  expect grounded(tower) == [true, false, false]
  expect worst_of(tower, 0)?.load == 8 and worst_of(tower, 1) is none
}

test "a path may go up, across and down, but not through a piece that's gone" {
  var arch = [
    fixture(:egg, (12, 1)),
    member(:iron, (12, 1), (12, 2)),
    member(:iron, (0, 2), (12, 2)),
    member(:iron, (0, 1), (0, 2)),
    member(:iron, (0, 0), (0, 1)),
  ]
  expect grounded(arch) == [true, true, true, true, true]
  arch[2].fate = each(piece.Fate.salvaged, piece.Fate.fallen, piece.Fate.flown)
  expect grounded(arch) == [false, false, false, true, true]
}

test "members that only cross don't hold each other up" {
  expect grounded([member(:iron, (0, 0), (12, 2)), member(:iron, (0, 1), (12, 1))]) == [true, false]
}

test "each gauge has its own limit, and a worn member has a third of each" {
  (material, is_worn) = (each(piece.Material.all), each(false, true))
  reading = survey([member(material, (0, 0), (0, 1), is_worn)])[0] else panic("it's on the ground")
  limits =
    [material.push, material.pull, material.bend].map(it => if is_worn { it / 3 } else { it })
  expect reading.gauges().map(gauge => Int(gauge.strength)) == limits
  expect reading.gauges().map(gauge => gauge.force) == Force.all
}
