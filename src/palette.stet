// The game's colors. It paints its own night sky, so they read the same on any terminal theme.
import extra/tui { Color, Style }

const night: Color = :numbered(233)

pub fn ink(color: u8) -> Style { Style { color: :numbered(color), background: night } }
pub fn bold(style: Style) -> Style { Style { ..style, bold: true } }
pub fn reversed(style: Style) -> Style { Style { ..style, reverse: true } }
pub fn selected(style: Style) -> Style { Style { ..style, background: :numbered(25), bold: true } }

pub const plain = ink(252)
pub const faint = ink(245)
pub const heading = bold(ink(222))
pub const key = bold(ink(117))
pub const warning = bold(ink(203))
pub const fixture = bold(ink(183))

// Only a piece that's going to buckle is magenta.
pub fn for_strain(percent: Int) -> Style {
  match percent {
    0..=49 => ink(71)
    50..=74 => ink(184)
    75..=89 => ink(208)
    90..=100 => ink(196)
    else => bold(ink(201))
  }
}

pub fn clear(edit frame: tui.Frame) {
  for row in 0..frame.rows { frame.put(0, row, " ".repeat(frame.columns), plain) }
}
