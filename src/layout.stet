// The parts that every screen has: a title, a body, a message and a row of keys.
import extra/tui { Frame, Run, Style }
import ./campaign { Stars }
import ./collapse { Fall }
import ./palette
import ./panel
import ./scene { Camera }
import ./site { Site }

pub const min_columns = 80
pub const min_rows = 24

const message_rows = 2

// The rows that the title, the message and the keys take.
const margin_rows = message_rows + 2

fn blank(columns: Int, rows: Int) -> Frame {
  var frame = Frame.new((columns, rows))
  palette.clear(edit frame)
  frame
}

// Splits the body into a picture and the panel to its right, for `draw` to fill.
fn beside_panel(edit frame: Frame, draw: fn(edit Frame, edit Frame)) {
  rows = frame.rows - margin_rows
  var picture = blank(frame.columns - panel.width - 1, rows), side = blank(panel.width, rows)
  draw(edit picture, edit side)
  frame.put_frame(0, 1, picture)
  frame.put_frame(picture.columns + 1, 1, side)
}

// The same, with the site's street already in the picture, as those falls have left it. `draw` also
// gets the camera, to put a tower there.
pub fn street_and_panel(
  edit frame: Frame,
  current: Site,
  falls: [Fall],
  draw: fn(edit Frame, Camera, edit Frame),
) {
  beside_panel(edit frame, (edit picture, edit side) => {
    camera = scene.camera_for(current.terms, picture)
    scene.draw_street(edit picture, camera, current, falls)
    draw(edit picture, camera, edit side)
  })
}

pub fn title(edit frame: Frame, left: Str, right: Str) {
  style = palette.reversed(palette.heading)
  frame.put(0, 0, " {left}".pad_end(frame.columns), style)
  frame.put(frame.columns - right.char_count() - 1, 0, right, style)
}

pub fn star_row(stars: Stars) -> Text { "★".repeat(stars) + "☆".repeat(3 - stars) }

// The text's own line breaks don't count.
fn wrapped(text: Str, columns: Size, style: Style) -> List<List<Run>> {
  tui.wrap([Run { text: text.replace("\n", " "), style }], columns)
}

// Returns the row after its last.
pub fn paragraph(edit frame: Frame, at: (Int, Int), columns: Size, text: Str, style: Style) -> Int {
  rows = wrapped(text, columns, style)
  for i, runs in rows { frame.put_row(at.0, at.1 + i, runs) }
  at.1 + rows.size
}

// One that needs more than its own rows covers the foot of the body.
pub fn message(edit frame: Frame, text: Str, style: Style) {
  rows = max(wrapped(text, frame.columns, style).size, message_rows)
  var area = blank(frame.columns, rows)
  _ = paragraph(edit area, (0, 0), area.columns, text, style)
  frame.put_frame(0, frame.rows - 1 - rows, area)
}

// Each pair is a key and what it does.
pub fn keys(edit frame: Frame, pairs: [(Str, Str)]) {
  var runs = List<Run>()
  for (key, action) in pairs {
    runs.push(Run { text: key, style: palette.key })
    runs.push(Run { text: " {action}  ", style: palette.faint })
  }

  frame.put_row(0, frame.rows - 1, runs)
}
