// Lets an unsound tower fail, one step at a time, and records each step so that it can be replayed.
import ./crew { Trade }
import ./piece { Piece }
import ./strain
import ./street { Damage, Neighbor }

pub type Cause =
  | buckled(Size)
  // A group of pieces has no path to the ground.
  | came_loose
  // The same, but a floating stone among them lifts more than they weigh.
  | floated_off

pub type Landing = floor(Size) | street(Damage?) | sky

// `weight` includes the rubble that was on the piece, and `hurt` is the crew that was on it.
pub data Fall { piece: Size, weight: Int, landing: Landing, hurt: Trade? }

// `before` is the tower at the moment that it gave way.
pub data Step { before: List<Piece>, cause: Cause, falls: List<Fall> }

pub fn Fall.damage(self) -> Damage? {
  if @landing is :street(damage) { damage } else { none }
}

pub fn Fall.injury_cost(self) -> Int {
  if @hurt is none { 0 } else { crew.injury_pay }
}

// Applies steps until the tower is at rest, and returns them. Each one brings down a piece.
pub fn settle(edit pieces: List<Piece>, neighbors: [Neighbor]) -> List<Step> {
  claim is_sound(pieces)
  claim is_collapse(old pieces, result, pieces)
  claim result.is_empty() == is_sound(old pieces)

  var steps = List<Step>()
  while next_step(pieces, neighbors) is some(step) {
    // The steps so far lead from the tower that we were given to the one that's left.
    invariant is_collapse(old pieces, steps, pieces)

    apply(step, edit pieces)
    steps.push(step)
  }

  steps
}

// Whether `settle` would leave the tower as it is.
pub fn stands(pieces: [Piece]) -> Bool {
  claim result == is_sound(pieces)

  strain.is_all_grounded(pieces) and strain.first_to_buckle(strain.survey(pieces)) is none
}

// Whether the steps lead from `start` to `end`, each from just what the one before it left.
pub spec fn is_collapse(start: [Piece], steps: [Step], end: [Piece]) -> Bool {
  tower_at(steps, 0, end) == start and every i, step in steps {
    follows_from_gauges(step) and leaves(step, tower_at(steps, i + 1, end))
  }
}

spec fn tower_at(steps: [Step], position: Int, end: [Piece]) -> [Piece] {
  if 0 <= position < steps.size { steps[position].before } else { end }
}

// What falls is gone, a beam gains the weight of what lands on it, and nothing else changes.
spec fn leaves(step: Step, after: [Piece]) -> Bool {
  opaque
  lands_whole(step) and is_after(step.before, step.falls, after)
}

spec fn is_after(before: [Piece], falls: [Fall], after: [Piece]) -> Bool {
  after.size == before.size and every i, piece in before {
    if any fall in falls { fall.piece == i } {
      after[i].shape == piece.shape
        and after[i].fate is :fallen | :flown
        and after[i].worker is none
    } else {
      after[i] == Piece { ..piece, rubble: after[i].rubble }
        and after[i].rubble
          == piece.rubble
            + falls.sum(fall => if fall.landing == :floor(i) { fall.weight } else { 0 })
    }
  }
}

// Each piece falls with all of its weight and rubble, and only a beam that stays up catches one.
spec fn lands_whole(step: Step) -> Bool {
  every fall in step.falls {
    fall.piece < step.before.size
      and is_weight_of(step.before[fall.piece], fall.weight)
      and if fall.landing is :floor(floor) {
        can_catch(step.before, floor) and every other in step.falls { other.piece != floor }
      }
  }
}

spec fn is_weight_of(piece: Piece, weight: Int) -> Bool {
  if piece.own_weight() returns own { weight == own + piece.rubble }
}

spec fn can_catch(pieces: [Piece], floor: Size) -> Bool {
  floor < pieces.size
    and strain.has_path_to_ground(pieces, floor)
    and pieces[floor].shape is :member(beam)
    and beam.is_level()
}

// Nothing is loose, and no load is over its limit.
pub spec fn is_sound(pieces: [Piece]) -> Bool {
  all_have_paths(pieces)
    and every reading in strain.survey(pieces) { not strain.is_overloaded(reading) }
}

spec fn all_have_paths(pieces: [Piece]) -> Bool {
  every i in 0..pieces.size { not strain.is_loose(pieces, i) }
}

// Either the worst overloaded member falls alone, once nothing is loose, or a loose group falls.
pub spec fn follows_from_gauges(step: Step) -> Bool {
  falling = step.falls.map(fall => fall.piece)
  match step.cause {
    :buckled(first) => all_have_paths(step.before)
      and strain.first_to_buckle(strain.survey(step.before)) == first
      and falling == [first]
    :came_loose | :floated_off => is_loose_group(step.before, falling)
  }
}

// Whether these pieces have no path to the ground, and are all that's joined to one of them.
spec fn is_loose_group(pieces: [Piece], group: [Size]) -> Bool {
  every i in group { strain.is_loose(pieces, i) }
    and every a in 0..group.size {
      every b in 0..a { group[b] < group[a] }
    }
    and any first in group {
      every i in 0..pieces.size { group.has(i) == strain.is_in_group(pieces, first, i) }
    }
}

fn next_step(pieces: [Piece], neighbors: [Neighbor]) -> Step? {
  claim if result is some(step) {
    step.before == pieces
      and follows_from_gauges(step)
      and lands_whole(step)
      and not is_sound(pieces)
  } else {
    is_sound(pieces)
  }

  is_grounded = strain.grounded(pieces)
  if loose_group(pieces, is_grounded) is some(group) {
    rises = group.sum(i => pieces[i].total_weight()) < 0
    falls = group.map(i => fall_of(i, pieces, is_grounded, neighbors, rises))
    return Step { before: pieces, cause: if rises { :floated_off } else { :came_loose }, falls }
  }

  first = try strain.first_to_buckle(strain.survey(pieces))
  fall = fall_of(first, pieces, is_grounded, neighbors, rises: false)
  Step { before: pieces, cause: :buckled(first), falls: [fall] }
}

// Returns the first piece that has no path to the ground, with all that's joined to it.
fn loose_group(pieces: [Piece], is_grounded: [Bool]) -> List<Size>? {
  proved require is_grounded == strain.grounded(pieces)
  claim if result is some(group) { is_loose_group(pieces, group) } else { all_have_paths(pieces) }

  positions = List.filled_by(pieces.size, i => Size(i))
  first = try positions.find_where(i => pieces[i].is_standing() and not is_grounded[i])
  proof strain.group_is_loose(pieces, first)
  prove positions.map(i => i == first) == range_list(0, pieces.size).map(i => i == first)
  is_in_group = strain.connected(pieces, positions.map(i => i == first))
  positions.filter(i => is_in_group[i])
}

fn fall_of(
  index: Size,
  pieces: [Piece],
  is_grounded: [Bool],
  neighbors: [Neighbor],
  rises: Bool,
) -> Fall {
  claim result.piece == index and index < pieces.size
  claim is_weight_of(pieces[index], result.weight)
  claim if result.landing is :floor(floor) {
    is_floor_for(pieces[index], pieces, is_grounded, floor)
  }

  piece = pieces[index]
  weight = piece.own_weight() + piece.rubble
  (doubled_x, doubled_level) = piece.doubled_middle()

  // A floating stone breaks free of a group that's too heavy for it.
  landing: Landing = if rises or weight < 0 {
    :sky
  } else if floor_under(piece, pieces, is_grounded) is some(floor) {
    :floor(floor)
  } else {
    :street(street.damage_from(neighbors, doubled_x / 2, doubled_level.ceil_div(2), weight))
  }

  hurt = if piece.worker is :giant { none } else { piece.worker }
  Fall { piece: index, weight, landing, hurt }
}

// Returns the highest beam that's below the middle of `falling`.
fn floor_under(falling: Piece, pieces: [Piece], is_grounded: [Bool]) -> Size? {
  claim if result is some(floor) { is_floor_for(falling, pieces, is_grounded, floor) }

  (doubled_x, doubled_level) = falling.doubled_middle()
  var highest: Size? = none, highest_level = 0
  for i, piece in pieces {
    :member(beam) = piece.shape else continue
    (left, right) = (min(beam.from.x, beam.to.x), max(beam.from.x, beam.to.x))
    is_below = 2 * left <= doubled_x <= 2 * right and 2 * beam.from.level < doubled_level
    if is_grounded[i] and beam.is_level() and is_below and beam.from.level > highest_level {
      (highest, highest_level) = (i, beam.from.level)
    }
  }

  highest
}

spec fn is_floor_for(falling: Piece, pieces: [Piece], is_grounded: [Bool], floor: Size) -> Bool {
  (from, to) = falling.ends()
  floor < min(pieces.size, is_grounded.size)
    and is_grounded[floor]
    and pieces[floor].shape is :member(beam)
    and beam.is_level()
    and 2 * beam.from.level < from.level + to.level
}

fn apply(step: Step, edit pieces: List<Piece>) {
  proved require pieces == step.before and lands_whole(step)
  claim leaves(step, pieces)

  for fall in step.falls {
    pieces[fall.piece] =
      pieces[fall.piece].gone(if fall.landing is :sky { :flown } else { :fallen })
    if fall.landing is :floor(floor) { pieces[floor].rubble += fall.weight }
  }
}
