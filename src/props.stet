// Where a prop can stand, and when it's no longer needed.
import ./piece { Member, Piece }
import ./statics { Joint }
import ./street { Neighbor }

pub const price = 3

// How far a raking prop's foot can be to the side of its head, in ells.
const max_rake = 7

// A prop is one storey tall.
pub data Place { foot: Joint, head: Joint }

// Each end is an x and a level.
pub fn place(foot: (Int, Int), head: (Int, Int)) -> Place {
  Place { foot: piece.joint(foot), head: piece.joint(head) }
}

pub fn Place.prop(self) -> Piece {
  Piece { shape: :member(Member { material: :prop, from: @foot, to: @head }) }
}

// A prop's head goes under a standing joint. Its foot goes on another joint, or on open ground. It
// can stand alongside a member of the tower, but not alongside another prop.
pub fn places(pieces: [Piece], neighbors: [Neighbor]) -> List<Place> {
  standing = pieces.filter(it => it.is_standing())
  var joints = List<Joint>()
  for piece in standing {
    (from, to) = piece.ends()
    joints.push_unique(from)
    joints.push_unique(to)
  }

  var found = List<Place>()
  for head in joints {
    for foot in feet_for(head, joints, neighbors) {
      spot = Place { foot, head }
      if not standing.any(it => it.shape == spot.prop().shape) { found.push(spot) }
    }
  }

  found
}

fn feet_for(head: Joint, joints: [Joint], neighbors: [Neighbor]) -> List<Joint> {
  var feet = joints.filter(it => it.level == head.level - 1 and (it.x - head.x).abs() <= max_rake)
  if head.level != 1 { return feet }
  for x in [head.x, head.x - statics.storey_height, head.x + statics.storey_height] {
    is_open = x >= 0 and neighbors.all(neighbor => neighbor.distance(x) > 0)
    if is_open and not feet.any(foot => (foot.x - x).abs() <= 2) {
      feet.push(Joint { x, level: 0 })
    }
  }

  feet
}

// Whether it's a prop that joins the same two joints as a standing member of the tower.
pub fn is_alongside(piece: Piece, pieces: [Piece]) -> Bool {
  (foot, head) = piece.ends()
  piece.is_prop()
    and pieces.any(
      it => it.is_standing() and not it.is_prop() and it.touches(foot) and it.touches(head)
    )
}

// Takes back each prop that has a bare end, and all of them once the tower has gone.
pub fn gather_idle(edit pieces: List<Piece>) {
  claim lost_only_props(old pieces, pieces)

  while pieces.find_where(piece => is_idle(piece, pieces)) is some(idle) {
    pieces[idle] = pieces[idle].gone(:salvaged)
  }
}

pub spec fn lost_only_props(before: [Piece], after: [Piece]) -> Bool {
  after.size == before.size and every i, piece in before {
    after[i] == piece or (piece.is_prop() and after[i] == piece.gone(:salvaged))
  }
}

fn is_idle(piece: Piece, pieces: [Piece]) -> Bool {
  if not (piece.is_prop() and piece.is_standing()) { return false }
  (foot, head) = piece.ends()
  is_bare(foot, pieces)
    or is_bare(head, pieces)
    or pieces.all(it => it.is_prop() or not it.is_standing())
}

fn is_bare(end: Joint, pieces: [Piece]) -> Bool {
  end.level > 0 and pieces.count(it => it.is_standing() and it.touches(end)) == 1
}

test "a prop stands on the ground or on a joint, but not on a neighbor" {
  tower = [piece.member(:stone, (6, 0), (7, 1)), piece.member(:stone, (7, 1), (13, 2))]
  found = places(tower, [Neighbor { building: :cottage, left: 12 }])
  expect found.map(it => (it.foot.x, it.head.x)) == [(6, 7), (1, 7), (7, 13)]
  expect not places(tower + [found[0].prop()], []).has(found[0])
}

test "a stack of props that holds nothing is gathered, and one that holds something stays" {
  var pieces: List<Piece> = [
    piece.member(:prop, (0, 0), (0, 1)),
    piece.member(:prop, (0, 1), (0, 2)),
    piece.member(:prop, (6, 0), (6, 1)),
    piece.fixture(:egg, (6, 1)),
  ]
  gather_idle(edit pieces)
  expect pieces.map(it => it.is_standing()) == [false, false, true, true]
}
