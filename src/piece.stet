// The pieces that a tower is made of. Weights are in hundredweight, and money is in crowns.
import ./crew { Trade }
import ./statics { Joint }

// `weight` and `value` are for a bar that's one storey long. `push`, `pull` and `bend` are the most
// that a sound bar can bear. `axial` and `flexural` are its stiffnesses.
pub table Material | weight: Int | value: Int | push: Int | pull: Int | bend: Int | axial: F64
    | flexural: F64 | trade: Trade {
  timber | 2 | 4  | 42  | 24 | 27 | 1000.0 | 400.0  | :carpenter
  stone  | 8 | 7  | 150 | 12 | 42 | 4000.0 | 2400.0 | :mason
  iron   | 4 | 11 | 60  | 75 | 60 | 3000.0 | 800.0  | :mason
  prop   | 1 | 0  | 36  | 6  | 9  | 1500.0 | 40.0   | :carpenter
}

// Something heavy that sits on a joint. It bears nothing, so it never buckles.
pub table Fixture | title: Str       | weight: Int | value: Int | trade: Trade {
  weathercock     | "weathercock"    | 2           | 8          | :carpenter
  beacon          | "beacon"         | 5           | 14         | :carpenter
  gargoyle        | "gargoyle"       | 9           | 18         | :mason
  cauldron        | "cauldron"       | 12          | 25         | :mason
  ballast         | "lead ballast"   | 16          | 20         | :mason
  egg             | "dragon's egg"   | 8           | 45         | :mason
  bell            | "great bell"     | 40          | 120        | :giant
  floating_stone  | "floating stone" | -60         | 90         | :mason
}

// A worn bar has a third of the strength, half the stiffness and a quarter of the value.
pub data Member { material: Material, from: Joint, to: Joint, is_worn: Bool = false }

pub type Shape = member(Member) | fixture(Fixture, Joint)
pub type Fate = standing | salvaged | fallen | flown

pub data Piece {
  shape: Shape,
  fate: Fate = :standing,
  // The weight of what has fallen onto it.
  rubble: Int = 0,
  // Who has been ordered to take it down today.
  worker: Trade? = none,
}

pub fn Piece.is_standing(self) -> Bool { @fate is :standing }
pub fn Piece.is_prop(self) -> Bool { @shape is :member(member) and member.material is :prop }

// Its rubble and its crew go with it.
pub fn Piece.gone(self, fate: Fate) -> Piece { Piece { shape: @shape, fate } }

// Both ends of a fixture are the same joint.
pub fn Piece.ends(self) -> (Joint, Joint) {
  match @shape {
    :member(member) => (member.from, member.to)
    :fixture(_, at) => (at, at)
  }
}

pub fn Piece.touches(self, joint: Joint) -> Bool {
  (from, to) = @ends()
  joint == from or joint == to
}

pub fn Piece.top_level(self) -> Int {
  (from, to) = @ends()
  max(from.level, to.level)
}

// Returns twice the x and twice the level of its middle, which are whole numbers.
pub fn Piece.doubled_middle(self) -> (Int, Int) {
  (from, to) = @ends()
  (from.x + to.x, from.level + to.level)
}

pub fn Piece.own_weight(self) -> Int {
  match @shape {
    :member(member) => member.times_length(member.material.weight)
    :fixture(fixture, _) => fixture.weight
  }
}

// Returns its weight with all that's on it.
pub fn Piece.total_weight(self) -> Int { @own_weight() + @rubble + (@worker?.weight else 0) }

pub fn Piece.value(self) -> Int {
  match @shape {
    :member(member) => member.times_length(member.material.value)
      / if member.is_worn { 4 } else { 1 }
    :fixture(fixture, _) => fixture.value
  }
}

// Returns the trade that usually takes it down.
pub fn Piece.trade(self) -> Trade {
  match @shape {
    :member(member) => member.material.trade
    :fixture(fixture, _) => fixture.trade
  }
}

pub fn Piece.title(self) -> Text {
  match @shape {
    :member(member) => member.title()
    :fixture(fixture, _) => fixture.title
  }
}

// Pieces are numbered from 1 for the player.
pub fn name_of(index: Size, pieces: [Piece]) -> Text { "#{index + 1} {pieces[index].title()}" }

fn Member.times_length(self, per_storey: Int) -> Int {
  amount = F64(per_storey) * statics.distance(@from, @to) / F64(statics.storey_height)
  amount.round().to_int() else panic("a member's length is finite")
}

pub fn Member.is_level(self) -> Bool { @from.level == @to.level }
pub fn Member.is_upright(self) -> Bool { not @is_level() and (@to.x - @from.x).abs() <= 2 }

table wear_word(material: Material) -> Str {
  :timber or :prop => "rotten"
  :stone           => "cracked"
  :iron            => "rusted"
}

fn Member.title(self) -> Text {
  if @material is :prop {
    return if @is_upright() { "prop" } else { "raking prop" }
  }

  role = if @is_level() { "beam" } else if @is_upright() { "post" } else { "strut" }
  if @is_worn {
    "{wear_word(@material)} {@material.name} {role}"
  } else {
    "{@material.name} {role}"
  }
}

// Each end is an x and a level.
pub fn member(
  material: Material,
  from: (Int, Int),
  to: (Int, Int),
  is_worn: Bool = false,
) -> Piece {
  Piece { shape: :member(Member { material, from: joint(from), to: joint(to), is_worn }) }
}

pub fn fixture(kind: Fixture, at: (Int, Int)) -> Piece {
  Piece { shape: :fixture(kind, joint(at)) }
}

pub fn joint(at: (Int, Int)) -> Joint { Joint { x: at.0, level: at.1 } }

test "weight and value go by length, and wear spoils the value" {
  expect member(:stone, (0, 1), (12, 1)).own_weight() == 16
  expect member(:stone, (0, 0), (6, 1)).own_weight() == 11
  expect member(:iron, (0, 1), (12, 1)).value() == 22
  expect member(:iron, (0, 1), (12, 1), is_worn: true).value() == 5
}

test "a piece carries its rubble and its crew, but not the giant" {
  beam = member(:stone, (0, 1), (6, 1))
  expect Piece { ..beam, rubble: 3, worker: :mason }.total_weight() == 18
  expect Piece { ..beam, worker: :giant }.total_weight() == 8
}

test "a member is named for what it does" {
  expect member(:timber, (0, 0), (1, 1), is_worn: true).title() == "rotten timber post"
  expect member(:iron, (0, 1), (6, 1)).title() == "iron beam"
  expect member(:stone, (0, 0), (6, 1)).title() == "stone strut"
}
