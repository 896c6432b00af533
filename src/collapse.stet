// Lets an unsound tower fail, one step at a time, and records each step so that it can be replayed.
import ./crew { Trade }
import ./piece { Piece }
import ./strain
import ./street { Damage, Neighbor }

pub type Cause =
  | buckled(Size)
  // A group of pieces has no path to the ground.
  | came_loose
  // The same, but a floating stone among them lifts more than they weigh.
  | floated_off

pub type Landing = floor(Size) | street(Damage?) | sky

// `weight` includes the rubble that was on the piece, and `hurt` is the crew that was on it.
pub data Fall { piece: Size, weight: Int, landing: Landing, hurt: Trade? }

// `before` is the tower at the moment that it gave way.
pub data Step { before: List<Piece>, cause: Cause, falls: List<Fall> }

pub fn Fall.damage(self) -> Damage? {
  if @landing is :street(damage) { damage } else { none }
}

// Applies steps until the tower is at rest, and returns them. Each one brings down a piece.
pub fn settle(edit pieces: List<Piece>, neighbors: [Neighbor]) -> List<Step> {
  claim is_sound(pieces)
  claim every step in result { follows_from_gauges(step) }
  claim if result.is_empty() { pieces == old pieces } else { result[0].before == old pieces }

  var steps = List<Step>()
  while next_step(pieces, neighbors) is some(step) {
    for fall in step.falls { apply(fall, edit pieces) }
    steps.push(step)
  }

  steps
}

pub spec fn is_sound(pieces: [Piece]) -> Bool {
  every reading in strain.survey(pieces) { not strain.is_overloaded(reading) }
}

pub spec fn follows_from_gauges(step: Step) -> Bool {
  if step.cause is :buckled(first) {
    strain.first_to_buckle(strain.survey(step.before)) == first
      and step.falls.size == 1
      and step.falls[0].piece == first
  } else {
    true
  }
}

fn next_step(pieces: [Piece], neighbors: [Neighbor]) -> Step? {
  claim if result is some(step) {
    step.before == pieces and follows_from_gauges(step)
  } else {
    is_sound(pieces)
  }

  is_grounded = strain.grounded(pieces)
  if loose_group(pieces, is_grounded) is some(group) {
    rises = group.sum(i => pieces[i].total_weight()) < 0
    falls = group.map(i => fall_of(i, pieces, is_grounded, neighbors, rises))
    return Step { before: pieces, cause: if rises { :floated_off } else { :came_loose }, falls }
  }

  first = try strain.first_to_buckle(strain.survey(pieces))
  fall = fall_of(first, pieces, is_grounded, neighbors, rises: false)
  Step { before: pieces, cause: :buckled(first), falls: [fall] }
}

// Returns the first piece that has no path to the ground, with all that's joined to it.
fn loose_group(pieces: [Piece], is_grounded: [Bool]) -> List<Size>? {
  positions = List.filled_by(pieces.size, i => Size(i))
  first = try positions.find_where(i => pieces[i].is_standing() and not is_grounded[i])
  is_in_group = strain.connected(pieces, positions.map(i => i == first))
  positions.filter(i => is_in_group[i])
}

fn fall_of(
  index: Size,
  pieces: [Piece],
  is_grounded: [Bool],
  neighbors: [Neighbor],
  rises: Bool,
) -> Fall {
  claim result.piece == index

  piece = pieces[index]
  weight = piece.own_weight() + piece.rubble
  (doubled_x, doubled_level) = piece.doubled_middle()

  // A floating stone breaks free of a group that's too heavy for it.
  landing: Landing = if rises or weight < 0 {
    :sky
  } else if floor_under(piece, pieces, is_grounded) is some(floor) {
    :floor(floor)
  } else {
    :street(street.damage_from(neighbors, doubled_x / 2, doubled_level.ceil_div(2), weight))
  }

  hurt = if piece.worker is :giant { none } else { piece.worker }
  Fall { piece: index, weight, landing, hurt }
}

// Returns the highest beam that's below the middle of `falling`.
fn floor_under(falling: Piece, pieces: [Piece], is_grounded: [Bool]) -> Size? {
  (doubled_x, doubled_level) = falling.doubled_middle()
  var highest: Size? = none, highest_level = 0
  for i, piece in pieces {
    :member(beam) = piece.shape else continue
    (left, right) = (min(beam.from.x, beam.to.x), max(beam.from.x, beam.to.x))
    is_below = 2 * left <= doubled_x <= 2 * right and 2 * beam.from.level < doubled_level
    if is_grounded[i] and beam.is_level() and is_below and beam.from.level > highest_level {
      (highest, highest_level) = (i, beam.from.level)
    }
  }

  highest
}

fn apply(fall: Fall, edit pieces: List<Piece>) {
  pieces[fall.piece] = pieces[fall.piece].gone(if fall.landing is :sky { :flown } else { :fallen })
  if fall.landing is :floor(floor) { pieces[floor].rubble += fall.weight }
}
