// The panel beside the cutaway: the selected piece's loads, the crews and the money.
import extra/tui { Frame, Run, Style }
import ./collapse { Step }
import ./crew { Trade }
import ./palette
import ./piece { Piece, name_of }
import ./replay { Replay }
import ./site { Site }
import ./strain { Gauge, Reading }
import ./props

pub const width = 31

type Line = List<Run>

fn line(text: Str, style: Style = palette.plain) -> Line { [Run { text, style }] }
fn number(value: Int, columns: Size) -> Text { "{value}".pad_start(columns) }

// The rows that the selected piece takes, at the top.
const inspection_rows = 8

// How many steps of a collapse are listed at once.
const timeline_rows = 7

pub fn draw(edit frame: Frame, site_now: Site, pieces: [Piece], selected: Size) {
  top = inspection(pieces, selected, site.tonight(pieces))
  put_lines(edit frame, top, crews(site_now) + money(site_now))
}

pub fn draw_replay(edit frame: Frame, steps: [Step], shown: Replay) {
  top = inspection(steps[shown.position].before, shown.inspected, none)
  put_lines(edit frame, top, timeline(steps, shown.position))
}

fn put_lines(edit frame: Frame, take top: List<Line>, middle: List<Line>) {
  top.grow_to(inspection_rows, [])
  for row, runs in top + middle + legend() { frame.put_row(0, row, runs) }
}

fn timeline(steps: [Step], position: Size) -> List<Line> {
  var lines: List<Line> = [line("The order of the collapse", palette.heading)]
  first = min(position - timeline_rows / 2, steps.size - timeline_rows).clamp(0, position)
  for i in first..min(first + timeline_rows, steps.size) {
    step = steps[i]
    pieces = step.falls.size.with_noun("piece", "pieces")
    event = match step.cause {
      :buckled(index) => name_of(index, step.before)
      :came_loose => "{pieces} left loose"
      :floated_off => "{pieces} carried off"
    }

    style = if i == position { palette.selected(palette.plain) } else { palette.faint }
    lines.push(line("{if i == position { "▶" } else { " " }}{number(i + 1, 2)}: {event}", style))
  }

  lines.grow_to(timeline_rows + 2, [])
  lines
}

// `tonight` is none where there's nothing to forecast, as in a replay.
fn inspection(pieces: [Piece], selected: Size, tonight: [Piece]?) -> List<Line> {
  piece = pieces[selected]
  if not piece.is_standing() { return [line("Nothing is left standing.")] }

  burden = piece.total_weight() - piece.own_weight()
  weight = if burden > 0 { "{piece.own_weight()}+{burden}" } else { "{piece.own_weight()}" }
  var lines: List<Line> = [
    line(name_of(selected, pieces), palette.heading),
    line("weight {weight}, salvage {piece.value()}"),
    match piece.worker {
      some(trade) => line("{trade.name} on it, to earn {site.salvage_from(piece)}", palette.key)
      none => line("work for a {piece.trade().name}", palette.faint)
    },
  ]

  if strain.survey(pieces)[selected] is some(reading) {
    later = if tonight is some(left) { strain.survey(left)[selected] } else { none }
    titles = if tonight is none { "" } else { "tonight" }
    lines.push(line("     load/limit        {titles}", palette.faint))
    for i, gauge in reading.gauges() {
      forecast = if tonight is some(left) { forecast_for(i, left[selected], later) } else { [] }
      lines.push(gauge_line(gauge) + forecast)
    }
  } else if not strain.grounded(pieces)[selected] {
    lines.push(line("It has no path to the ground.", palette.warning))
  } else {
    lift = -piece.own_weight()
    role = if lift > 0 { "It lifts its joint by {lift}." } else { "It's dead weight on its joint." }
    lines.push(line(role, palette.faint))
    if tonight is some(left)
        and left[selected].is_standing()
        and not strain.grounded(left)[selected] {
      lines.push(line("It will be loose tonight.", palette.warning))
    }
  }

  lines
}

fn gauge_line(gauge: Gauge) -> Line {
  reading = "{gauge.force.name} {number(gauge.load, 4)}/{"{gauge.strength}".pad_end(4)}"
  line("{reading} {number(gauge.percent(), 4)}%", palette.for_strain(gauge.percent()))
}

fn forecast_for(position: Int, piece: Piece, reading: Reading?) -> Line {
  if not piece.is_standing() { return line("gone".pad_start(10), palette.faint) }
  gauges = reading else return line("loose".pad_start(10), palette.warning)
  gauge = gauges.gauges()[position]
  line(number(gauge.load, 10), palette.for_strain(gauge.percent()))
}

fn crews(site_now: Site) -> List<Line> {
  var lines: List<Line> = [line("Crews       hired free fee wage", palette.heading)]
  for trade in Trade.all {
    hired = "{site_now.hired(trade)}/{site_now.in_town(trade)}".pad_start(6)
    figures =
      "{hired}{number(site_now.free_hands(trade), 5)}{number(trade.fee, 4)}{number(trade.wage, 5)}"
    lines.push(
      if site_now.in_town(trade) == 0 {
        line("  {trade.name.pad_end(10)}  none in town", palette.faint)
      } else {
        line(trade.name[..1], palette.key) + line(" {trade.name.pad_end(9)}{figures}")
      }
    )
  }

  stock = "{site_now.props_in_yard()} in the yard, at {props.price}"
  lines + [line("p", palette.key) + line(" props: {stock}"), []]
}

fn money(site_now: Site) -> List<Line> {
  ledger = site_now.ledger
  harm = if ledger.damages > 0 { palette.warning } else { palette.plain }
  [
    line("Purse  {number(ledger.purse(), 5)}", palette.heading)
      + line("   Day's pay {number(site_now.daily_cost(), 6)}"),
    line("Salvage{number(ledger.salvage, 5)}")
      + line("   Damages {number(ledger.damages, 8)}", harm),
    [],
  ]
}

fn legend() -> List<Line> {
  bands = [("<50% ", 0), ("<75% ", 50), ("<90% ", 75), ("≤100% ", 90), ("buckles", 101)]
  [
    line("═ timber ▓ stone ▞━ iron ┊ prop", palette.faint),
    line("≈§ rotten ░ cracked ! loose", palette.faint),
    bands.map(((text, percent)) => Run { text, style: palette.for_strain(percent) }),
  ]
}
