// Draws the cutaway: the street, and the tower with each member colored by its strain.
import extra/tui { Frame, Style }
import ./collapse { Fall, Step }
import ./palette
import ./piece { Fixture, Material, Member, Piece }
import ./props
import ./site { Site, Terms }
import ./statics { Joint }
import ./strain { Reading }
import ./street { Building }

// At the smallest size, an ell is one column and a storey is this many rows.
const min_storey_rows = 3
const max_storey_rows = 6

// How many columns a label may be moved, to keep it clear of the others.
const max_label_shift = 8

// Where the street is on the frame. `left` is the column of x = 0.
pub data Camera { left: Int, ground: Int, storey_rows: Int }

pub fn Camera.column(self, x: Int) -> Int { @left + x * @storey_rows / min_storey_rows }

pub fn Camera.cell(self, joint: Joint) -> (Int, Int) {
  (@column(joint.x), @ground - joint.level * @storey_rows)
}

pub fn Camera.middle(self, piece: Piece) -> (Int, Int) {
  (from, to) = piece.ends()
  (a, b) = (@cell(from), @cell(to))
  ((a.0 + b.0) / 2, (a.1 + b.1) / 2)
}

// Fits the whole contract on the frame, with room for raking props, so the view never shifts.
pub fn camera_for(terms: Terms, frame: Frame) -> Camera {
  var xs = List<Int>()
  for piece in terms.tower {
    (from, to) = piece.ends()
    for end in [from, to] {
      margin = if end.level == 1 { statics.storey_height } else { 2 }
      xs.extend([max(end.x - margin, 0), end.x + margin])
    }
  }

  for neighbor in terms.neighbors {
    xs.extend([neighbor.left, neighbor.left + neighbor.building.width - 1])
  }

  (low, high) = (xs.min() else 0, xs.max() else 0)
  levels = terms.tower.map(it => it.top_level()).max() else 1
  ground = frame.rows - 2
  fitting = min(ground / levels, frame.columns * min_storey_rows / (high - low + 1))
  storey_rows = fitting.clamp(min_storey_rows, max_storey_rows)
  Camera {
    left: frame.columns / 2 - (low + high) * storey_rows / min_storey_rows / 2,
    ground,
    storey_rows,
  }
}

// Each picture has a column for every ell of its building's width.
table art(building: Building) -> List<Text> {
  :bakery     => ["        s   ", " _______||_ ", "/__________\\", "|~~ BREAD ~|", "|[__] /\\ []|"]
  :cottage    => ["   ___   ", " /'''''\\ ", "/'''''''\\", "|[] _ []|", "|  | |  |"]
  :glassworks => ["    /\\/\\    ", "  /\\/\\/\\/\\  ", "/\\/\\/\\/\\/\\/\\", "|_|_|__|_|_|", "|_|_|  |_|_|"]
  :apiary     => [" . ° . ", "(≡) (≡)"]
}

table sprite(fixture: Fixture) -> Str {
  :weathercock    => "»†>"
  :beacon         => "(*)"
  :gargoyle       => "^ö^"
  :cauldron       => "\\≈/"
  :ballast        => "[#]"
  :egg            => "(0)"
  :bell           => "/Ω\\"
  :floating_stone => "<◆>"
}

// The glyphs for a member that's level, upright, rising to the right and falling to the right.
table glyphs(material: Material, is_worn: Bool) -> [Str; 4] {
  :timber | false => ["═", "║", "/", "\\"]
  :timber | true  => ["≈", "§", "≈", "≈"]
  :stone  | false => ["▓", "▓▓", "▓", "▓"]
  :stone  | true  => ["░", "░░", "░", "░"]
  :iron   | false => ["━", "┃", "▞", "▚"]
  :iron   | true  => ["╍", "╏", "▞", "▚"]
  :prop   | _     => ["·", "┊", "·", "·"]
}

// `falls` are those that have happened so far, which leave heaps and damage.
pub fn draw_street(edit frame: Frame, camera: Camera, site: Site, falls: [Fall]) {
  // The stars follow an arbitrary pattern, and keep to the edges so that they don't look like
  // props.
  for row in 0..camera.ground - 8 by 2 {
    inset = row * 5 % 7 + 1
    frame.put(
      if row % 4 == 0 { inset } else { frame.columns - 1 - inset },
      row,
      "+",
      palette.ink(240),
    )
  }

  frame.put(0, camera.ground, "▀".repeat(frame.columns), palette.ink(94))
  for i, neighbor in site.terms.neighbors {
    damage =
      falls.filter_map(fall => fall.damage()).sum(it => if it.neighbor == i { it.cost } else { 0 })
    building = neighbor.building
    middle = camera.column(neighbor.left + building.width / 2)
    style = if damage > 0 { palette.warning } else { palette.ink(180) }
    rows = art(building)
    for row, line in rows {
      frame.put(middle - building.width / 2, camera.ground - rows.size + row, line, style)
    }

    caption = if damage > 0 { "{building.title} -{damage}" } else { "{building.title}" }
    frame.put(max(middle - caption.size / 2, 0), camera.ground + 1, caption, style)
  }

  for fall in falls {
    if fall.landing is not :street(_) { continue }
    (column, _) = camera.middle(site.pieces[fall.piece])
    frame.put(column - 1, camera.ground - 1, "▗▄▖", palette.faint)
  }
}

fn style_of(reading: Reading?, is_grounded: Bool) -> Style {
  if not is_grounded { return palette.warning }
  if reading is none { palette.fixture } else { palette.for_strain(strain.percent(reading)) }
}

pub fn draw_tower(
  edit frame: Frame,
  camera: Camera,
  pieces: [Piece],
  selected: Size?,
  shows_numbers: Bool,
) {
  readings = strain.survey(pieces)
  is_grounded = strain.grounded(pieces)
  standing = List.filled_by(pieces.size, i => i).filter(i => pieces[i].is_standing())

  // Later pieces cover earlier ones.
  for i in standing.sorted_by(i => (pieces[i].shape is :fixture(_, _), selected == i)) {
    style = style_of(readings[i], is_grounded[i])
    shown = if selected == i { palette.selected(style) } else { style }
    draw_piece(edit frame, beside(camera, pieces[i], pieces), pieces[i], shown)
  }

  for i in standing.filter(i => pieces[i].rubble > 0) {
    (column, row) = camera.middle(pieces[i])
    frame.put(column - 2, row - 1, ".:▄:.", palette.faint)
  }

  // The selected piece goes first, so that its marker and its label stay together.
  var taken = Set<(Int, Int)>()
  for i in standing.sorted_by(i => selected != i) {
    (column, row) = beside(camera, pieces[i], pieces).middle(pieces[i])

    // This marks the selection in a way that doesn't need color.
    if selected == i {
      frame.put(column - 2, row, "▶", palette.bold(palette.plain))
      taken.add((column - 2, row))
    }

    label = if is_grounded[i] { label_for(pieces[i], readings[i], shows_numbers) } else { "!" }
    if label.is_empty() { continue }
    is_fixture = pieces[i].shape is :fixture(_, _)
    start = if is_fixture { column + 2 } else { column - (label.size - 1) / 2 }
    is_level = pieces[i].shape is :member(member) and member.is_level()
    spot = free_spot(frame, taken, (start, row), label.size, is_level) else continue
    frame.put(spot.0, spot.1, label, palette.reversed(style_of(readings[i], is_grounded[i])))

    // Two numbers that touched would read as one.
    for x in spot.0 - 1..=spot.0 + label.size { taken.add((x, spot.1)) }
  }
}

// Returns the nearest place to `wanted` where a label fits, and prefers one that's along its piece.
fn free_spot(
  frame: Frame,
  taken: Set<(Int, Int)>,
  wanted: (Int, Int),
  width: Size,
  is_level: Bool,
) -> (Int, Int)? {
  row_cost = if is_level { 4 } else { 1 }
  var nearest: (Int, Int)? = none, least = Int.max_value()
  for down in [0, 1, -1, 2, -2] {
    for across in -max_label_shift..=max_label_shift {
      cost = across.abs() + down.abs() * row_cost
      (left, row) = (wanted.0 + across, wanted.1 + down)
      is_inside = 0 <= left <= frame.columns - width and 0 <= row < frame.rows
      if cost < least and is_inside and every x in left..left + width { not taken.has((x, row)) } {
        (nearest, least) = ((left, row), cost)
      }
    }
  }

  nearest
}

// Draws a step of a collapse when `elapsed` of its `duration` has gone by.
pub fn draw_falling(edit frame: Frame, camera: Camera, step: Step, elapsed: Int, duration: Int) {
  var left = copy step.before
  for fall in step.falls { left[fall.piece] = left[fall.piece].gone(:fallen) }
  draw_tower(edit frame, camera, left, none, shows_numbers: false)

  for fall in step.falls {
    piece = step.before[fall.piece]
    (_, start) = camera.middle(piece)
    end = match fall.landing {
      :floor(floor) => camera.middle(step.before[floor]).1 - 1
      :street(_) => camera.ground - 1
      :sky => start - frame.rows
    }

    drop = (end - start) * elapsed * elapsed / (duration * duration)
    draw_piece(edit frame, Camera { ..camera, ground: camera.ground + drop }, piece, palette.plain)
  }
}

// A prop that's alongside a member is drawn to its right.
fn beside(camera: Camera, piece: Piece, pieces: [Piece]) -> Camera {
  if props.is_alongside(piece, pieces) {
    Camera { ..camera, left: camera.left + 2 }
  } else {
    camera
  }
}

// Returns the initial of the crew that's on a piece, and its strain if that's wanted or fatal.
fn label_for(piece: Piece, reading: Reading?, shows_numbers: Bool) -> Text {
  initial = if piece.worker is some(trade) { trade.name[..1].upper_ascii() } else { "" }
  percent = strain.percent(reading)
  if reading is not none and (shows_numbers or percent > 100) {
    "{initial}{percent}"
  } else {
    initial
  }
}

fn draw_piece(edit frame: Frame, camera: Camera, piece: Piece, style: Style) {
  match piece.shape {
    :member(member) => draw_member(edit frame, camera, member, style)
    :fixture(fixture, at) => {
      (column, row) = camera.cell(at)
      frame.put(column - 1, row, sprite(fixture), style)
    }
  }
}

fn draw_member(edit frame: Frame, camera: Camera, member: Member, style: Style) {
  [level, upright, rising, falling] = glyphs(member.material, member.is_worn)
  [low, high] = [camera.cell(member.from), camera.cell(member.to)].sorted_by(it => (-it.1, it.0))
    else panic("a member has two ends")
  (across, up) = (high.0 - low.0, low.1 - high.1)
  if up == 0 { frame.put(low.0 + 1, low.1, level.repeat(across - 1), style) }

  slope = if across > 0 { rising } else { falling }
  for step in 1..up {
    column = low.0 + (2 * across * step + up).floor_div(2 * up)
    width = max(across.abs().ceil_div(up), if member.material is :stone { 2 } else { 1 })
    text = if member.is_upright() {
      "{upright}"
    } else if member.material is :iron and not member.is_worn {
      unbroken(slope, width, rises: across > 0)
    } else {
      slope.repeat(width)
    }

    frame.put(column - (text.char_count() - 1) / 2, low.1 - step, text, style)
  }

  if member.material is :prop { return }
  for end in [low, high] { frame.put(end.0, end.1, "■", palette.faint) }
}

// Returns one row of a line that meets the rows above and below, if it moves over by `width`
// columns a row. Each half of the row gets as many half columns as that.
fn unbroken(middle: Str, width: Int, rises: Bool) -> Text {
  (left, right) = if rises { ("▄", "▀") } else { ("▀", "▄") }
  row = left.repeat((width - 1) / 2) + middle + right.repeat((width - 1) / 2)
  if width % 2 == 1 { row } else if rises { "▗{row}▘" } else { "▝{row}▖" }
}
