// A place in the record of a collapse, and the words for what happens there.
import ./collapse { Fall, Step }
import ./piece
import ./site { Site }
import ./strain

// While a replay plays, each step is held still for a moment, and then its pieces fall.
pub const tick = 70ms
const still_ticks = 9
pub const falling_ticks = 7

// `inspected` is the piece whose loads are in the panel.
pub type Replay {
  pub readonly position: Size = 0,
  pub readonly inspected: Size,
  pub readonly is_playing: Bool = false,
  ticks: Int = 0,
}

pub fn Replay.at(steps: [Step], position: Size, is_playing: Bool = false) -> Replay {
  Replay { position, inspected: steps[position].falls[0].piece, is_playing }
}

// Stops playing, and moves by that many steps unless there are no more.
pub fn Replay.move_by(edit self, steps: [Step], count: Int) {
  self = Replay.at(steps, (@position + count).clamp(0, steps.size - 1))
}

pub fn Replay.toggle_playing(edit self, steps: [Step]) {
  self = Replay.at(steps, @position, not @is_playing)
}

// After the last step, it comes to rest on what failed first.
pub fn Replay.advance(edit self, steps: [Step]) {
  @ticks += 1
  if @ticks <= still_ticks + falling_ticks { return }
  has_more = @position + 1 < steps.size
  self = Replay.at(steps, if has_more { @position + 1 } else { 0 }, is_playing: has_more)
}

// Returns how many ticks the step's pieces have been falling for.
pub fn Replay.fallen_ticks(self) -> Int { max(@ticks - still_ticks, 0) }

pub fn Replay.inspect_next(edit self, steps: [Step]) {
  pieces = steps[@position].before
  @inspected = (@inspected + 1) % pieces.size
  while not pieces[@inspected].is_standing() { @inspected = (@inspected + 1) % pieces.size }
}

// Returns all that had fallen in the job before this step.
pub fn Replay.earlier_falls(self, site: Site) -> [Fall] {
  site.falls[..site.falls.size - site.collapse[@position..].sum(step => step.falls.size)]
}

table verb(force: strain.Force) -> Str {
  :push => "is crushed"
  :pull => "tears apart"
  :bend => "snaps"
}

pub fn narration(step: Step, site: Site) -> Text {
  name = piece.name_of(step.falls[0].piece, step.before)
  others = step.falls.size - 1
  group = if others == 0 { name } else { "{name}, with {others} more," }
  cause = match step.cause {
    :buckled(i) => {
      reading = strain.survey(step.before)[i] else panic("a piece that buckles has gauges")
      gauge = reading.worst()
      "{name} {verb(gauge.force)}: {gauge.force.name} {gauge.load} on a limit of {gauge.strength}."
    }
    :came_loose => "{group} has no path to the ground."
    :floated_off => "{group} is no longer held down."
  }

  // A carpenter may be on two pieces, and nothing says which, so there's no count of people.
  cost = step.falls.sum(fall => fall.injury_cost())
  injuries = if cost == 0 { "" } else { " Injuries cost {cost}." }
  "{cause} It {landings(step, site).join(", and ")}.{injuries}"
}

fn landings(step: Step, site: Site) -> List<Text> {
  var phrases = List<Text>()
  floors = step.falls.filter_map(fall => if fall.landing is :floor(i) { i + 1 } else { none })
  if not floors.is_empty() {
    var numbers = floors.sorted().map(number => "#{number}")
    numbers.dedup()
    phrases.push("lands on {numbers.join(", ")}")
  }

  damages = step.falls.filter_map(fall => fall.damage())
  for i, neighbor in site.terms.neighbors {
    cost = damages.filter(damage => damage.neighbor == i).sum(damage => damage.cost)
    if cost > 0 {
      phrases.push("hits the {neighbor.building.title} for {cost}")
    }
  }

  if step.falls.any(fall => fall.landing is :sky) { phrases.push("is lost to the sky") }
  if phrases.is_empty() { ["falls in the street"] } else { phrases }
}
