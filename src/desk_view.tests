// These tests read the screen as a player would, and hold the game to what it showed.
import extra/tui { Style }
import ./crew
import ./job { Job }
import ./piece { Piece }
import ./sample_jobs { careless_job }
import ./site { Move }
import ./statics
import ./towers { Id }

// The picture or the panel, at the smallest size, where there's the least room for them.
fn part_of(desk: Desk, left: Int, columns: Size) -> Frame {
  var whole = Frame.new((layout.min_columns, layout.min_rows)), part = Frame.new((columns, 20))
  draw(edit whole, desk)
  for row, runs in whole.runs()[1..21] { part.put_row(-left, row, runs) }
  part
}

fn picture_of(desk: Desk) -> Frame { part_of(desk, 0, 48) }
fn panel_of(desk: Desk) -> Frame { part_of(desk, 49, 31) }

// A row of the panel, such as "push   15/14    108%        11". `tonight` may be a word.
data Row { load: Int, limit: Int, percent: Int, tonight: Text }

fn number_in(text: Str) -> Int { text.to_int() else panic("that's a number") }

fn row_in(line: Str) -> Row? {
  ["push" | "pull" | "bend", ratio, percent, ..] = line.words().list() else return none
  (load, limit) = ratio.cut('/')
  Row {
    load: number_in(load),
    limit: number_in(try limit),
    percent: number_in(percent.trim_suffix("%")),
    tonight: line.words().get(3) else "",
  }
}

fn rows_in(side: Frame) -> List<Row> { side.text().lines().filter_map(line => row_in(line)) }

// Returns the style that the panel's legend gives to a percentage.
fn legend_style(side: Frame, percent: Int) -> Style {
  bands = [(49, "<50%"), (74, "<75%"), (89, "<90%"), (100, "≤100%")]
  word = bands.first_where(band => percent <= band.0)?.1 else "buckles"
  entry = side.runs()[19].first_where(run => run.text.trim() == word)
  entry?.style else panic("the legend has that band")
}

// Tabs through the standing pieces, and returns the panel for each, in order of their numbers.
fn inspect_all(take desk: Desk, pieces: [Piece]) -> List<(Size, Frame)> {
  var panels = List<(Size, Frame)>()
  for _ in 0..pieces.count(it => it.is_standing()) {
    side = panel_of(desk)
    (name, _) = side.text().cut(' ')
    panels.push((number_in(name.trim_prefix("#")) - 1, side))
    press(edit desk, :tab)
  }

  panels.sorted_by(entry => entry.0)
}

// Returns the first member with the highest percentage over 100, given each one's percentages.
fn worst_of(panels: [(Size, Frame)], percent_in: fn(Row) -> Int) -> Size? {
  var worst: Size? = none, highest = 100
  for (index, side) in panels {
    for row in rows_in(side) {
      if percent_in(row) > highest { (worst, highest) = (index, percent_in(row)) }
    }
  }

  worst
}

fn percent_tonight(row: Row) -> Int { ((row.tonight.to_int() else 0) * 100).ceil_div(row.limit) }

// Returns the desk just before each day of a job was worked.
fn mornings(id: Id, moves: [Move]) -> List<Desk> {
  var job = Job.new(id.contract().terms), desks = List<Desk>()
  for move in moves {
    if move is :end_day { desks.push(Desk.new(id.contract(), job)) }
    job.play(move)
  }

  desks
}

fn last_mornings(id: Id, seed: u64) -> List<Desk> {
  copy mornings(id, careless_job(id, seed).moves).last_items(2)
}

fn worked(take desk: Desk) -> Desk {
  press(edit desk, :enter)
  desk
}

test "the panel has each member's gauges now and tonight, in the legend's colors" (
  id: Id,
  seed: u64,
  views_tonight: Bool,
) {
  for morning in last_mornings(id, seed) {
    var desk = copy morning
    if views_tonight { press(edit desk, :char('v')) }
    left = site.tonight(desk.pieces())
    (now, later) = (strain.survey(desk.pieces()), strain.survey(left))
    for (index, side) in inspect_all(desk, desk.pieces()) {
      rows = rows_in(side)
      expect rows.size == if now[index] is none { 0 } else { 3 }
      reading = now[index] else continue
      for i, gauge in reading.gauges() {
        (row, runs) = (rows[i], side.runs()[4 + i])
        expect row.load == gauge.load and row.limit == gauge.strength
        expect row.percent == (row.load * 100).ceil_div(row.limit)
        expect runs[0].text.starts_with(gauge.force.name)
        expect runs[0].style == legend_style(side, row.percent)
        if later[index] is some(forecast) {
          expect row.tonight == "{forecast.gauges()[i].load}"
          expect runs.last()?.style == legend_style(side, percent_tonight(row))
        } else {
          expect row.tonight == if left[index].is_standing() { "loose" } else { "gone" }
        }
      }
    }
  }
}

// The legend, further down, has the word too.
fn warns_of_loose(side: Frame) -> Bool {
  side.text().lines()[..8].any(line => line.contains("loose"))
}

// Returns a job in which all the other pieces that touch this one are on order.
fn cut_around(id: Id, index: Size) -> Job {
  terms = id.contract().terms
  for_hire = crew.Trade.all.flat_map(trade => List.filled(10, trade))
  var job = Job.new(site.Terms { ..terms, budget: 1000, for_hire })
  (from, to) = terms.tower[index].ends()
  for i, piece in terms.tower {
    if i == index or not (piece.touches(from) or piece.touches(to)) { continue }
    job.play(:hire(piece.trade()))
    job.play(:order(i, piece.trade()))
  }

  job
}

test "a piece of any kind is called loose just if tonight leaves it with no path to the ground" {
  id = each(Id.all)
  for cut_off in 0..id.contract().terms.tower.size {
    desk = Desk.new(id.contract(), cut_around(id, cut_off))
    left = site.tonight(desk.pieces())
    is_grounded = strain.grounded(left)
    for (index, side) in inspect_all(desk, desk.pieces()) {
      expect warns_of_loose(side) == (left[index].is_standing() and not is_grounded[index])
    }
  }
}

// Says from the screen alone what will fail first, and then works the day.
fn check_forecast(desk: Desk) {
  var viewing = copy desk
  press(edit viewing, :char('v'))
  panels = inspect_all(desk, desk.pieces())
  after = worked(desk).job.site
  cause = if after.collapse_day == desk.job.site.day { after.collapse[0].cause } else { none }

  has_loose = panels.any(entry => warns_of_loose(entry.1))
  expect has_loose == picture_of(viewing).text().contains("!")
  if worst_of(panels, row => row.percent) is some(first) {
    expect cause == :buckled(first)
  } else if has_loose {
    expect cause is some(:came_loose | :floated_off)
  } else if worst_of(panels, row => percent_tonight(row)) is some(first) {
    expect cause == :buckled(first)
  } else {
    expect after.day == desk.job.site.day + 1 and after.falls == desk.job.site.falls
  }
}

test "the screen foretells what fails first, and a day that looks safe drops nothing" (
  id: Id,
  seed: u64,
) {
  for desk in last_mornings(id, seed) { check_forecast(desk) }
}

test "each step of a replay shows the loads that picked what buckles" (id: Id, seed: u64) {
  var desk = Desk.new(id.contract(), careless_job(id, seed))
  steps = copy desk.job.site.collapse
  press(edit desk, :char('r'))
  for step in steps.first_items(4) {
    if step.cause is :buckled(first) {
      expect worst_of(inspect_all(desk, step.before), row => row.percent) == first
    } else {
      expect picture_of(desk).text().contains("!")
    }

    press(edit desk, :right)
  }
}

test "a prop's preview has the loads that setting it gives" (id: Id, seed: u64, choice: u8) {
  for morning in last_mornings(id, seed) {
    var desk = copy morning
    for _ in 0..choice % 16 { press(edit desk, :tab) }
    press(edit desk, :char('p'))
    for _ in 0..choice / 64 { press(edit desk, :right) }
    (preview, count) = (rows_in(panel_of(desk)), desk.pieces().size)
    if desk.mode is :propping(_) { press(edit desk, :enter) }
    if desk.pieces().size > count { expect rows_in(panel_of(desk)) == preview }
  }
}

// Returns the picture's labels, which are the text that's in reverse. Two that touch read as one.
fn labels_in(picture: Frame) -> List<(Text, Style)> {
  var labels = List<(Text, Style)>()
  for runs in picture.runs() {
    for touching in runs.split_where(run => not run.style.reverse) {
      first = touching.first() else continue
      labels.push((touching.map(run => run.text).join(""), Style { ..first.style, reverse: false }))
    }
  }

  labels
}

// Expects a whole label in the right color for each piece that's loose, overloaded or on order, and
// for every member if the numbers are on, and no others.
fn check_labels(desk: Desk, pieces: [Piece]) {
  (side, readings, is_grounded) = (panel_of(desk), strain.survey(pieces), strain.grounded(pieces))
  var labels = labels_in(picture_of(desk))
  for i, piece in pieces {
    percent = strain.percent(readings[i])
    initial = (piece.worker?.name else "").first_bytes(1).upper_ascii()
    number = if desk.shows_numbers or percent > 100 { "{percent}" } else { "" }
    expected = if not is_grounded[i] {
      ("!", palette.warning)
    } else if readings[i] is none {
      (initial, palette.fixture)
    } else {
      ("{initial}{number}", legend_style(side, percent))
    }

    if not piece.is_standing() or expected.0.is_empty() { continue }
    expect labels.has(expected)
    if labels.find(expected) is some(position) { _ = labels.remove(position) }
  }

  expect labels.is_empty()
}

test "every label can be read, now, tonight and with a prop on trial" (
  id: Id,
  seed: u64,
  tabs: u8,
  shows_numbers: Bool,
) {
  for morning in last_mornings(id, seed) {
    var desk = copy morning
    if shows_numbers { press(edit desk, :char('i')) }
    for _ in 0..tabs % 24 { press(edit desk, :tab) }
    check_labels(desk, desk.pieces())
    press(edit desk, :char('v'))
    check_labels(desk, site.tonight(desk.pieces()))
    press(edit desk, :char('p'))
    if desk.mode is :propping(trial) { check_labels(desk, desk.pieces() + [trial.place().prop()]) }
  }
}

test "a post and the prop alongside it each have a label of their own" {
  contract = Id.watchpost.contract()
  var desk = Desk.new(contract, Job.replayed(contract.terms, contract.foremans_moves()[..3]))
  press(edit desk, :char('i'))
  for _ in desk.pieces() {
    press(edit desk, :tab)
    check_labels(desk, desk.pieces())
  }
}

test "each member is drawn in the color of the worst percentage in its panel" (id: Id, seed: u64) {
  var desk = copy last_mornings(id, seed).last() else return
  for _ in desk.pieces() {
    press(edit desk, :tab)
    side = panel_of(desk)
    worst = rows_in(side).map(row => row.percent).max() else continue
    expected = palette.selected(legend_style(side, worst))
    for run in picture_of(desk).runs().flat_map(runs => runs) {
      if run.style.background == expected.background { expect run.style == expected }
    }
  }
}

test "whenever the game says to hire someone, the key works once they're hired" {
  (id, key) = (each(Id.all), each(Key.char('x'), Key.char('X'), Key.char('p')))
  var start = Desk.new(id.contract(), Job.new(id.contract().terms))
  for _ in id.contract().terms.tower {
    press(edit start, :tab)
    var desk = copy start
    press(edit desk, key)
    advice = desk.notice?.text else ""
    trade = crew.Trade.all.first_where(it => advice.contains("You need a {it.name}")) else continue
    desk.play(:hire(trade))
    press(edit desk, key)
    expect desk.mode is :propping(_) or desk.job.moves.last() == :order(start.selected, trade)
  }
}

const arrow_keys: List<Key> = [:left, :right, :up, :down]

// Tabs to each standing piece, and returns the piece that each of `arrow_keys` picks from there.
fn arrows_in(take desk: Desk) -> Map<Size, List<Size>> {
  var landings = Map<Size, List<Size>>()
  for _ in 0..desk.pieces().count(it => it.is_standing()) {
    landings[desk.selected] = arrow_keys.map(key => {
      var moved = copy desk
      press(edit moved, key)
      moved.selected
    })

    press(edit desk, :tab)
  }

  landings
}

fn check_arrows_reach_all(desk: Desk) {
  pieces = desk.pieces()
  standing = Set.of(List.filled_by(pieces.size, i => Size(i)).filter(i => pieces[i].is_standing()))
  landings = arrows_in(desk)
  for start in standing {
    var reached: List<Size> = [start], done = 0
    while done < reached.size {
      for next in landings[reached[done]] { reached.push_unique(next) }
      done += 1
    }

    expect Set.of(reached) == standing
  }
}

// Returns the desk after each move that leaves the job unfinished with a piece more or fewer.
fn stages_of(id: Id, moves: [Move]) -> List<Desk> {
  var job = Job.new(id.contract().terms), stages = List<Desk>()
  for move in moves {
    job.play(move)
    if move is :prop(_) | :end_day and job.is_under_way() {
      stages.push(Desk.new(id.contract(), job))
    }
  }

  stages
}

test "the arrows lead from anything that's standing to all the rest, throughout the foreman's plans" {
  id = each(Id.all)
  for stage in stages_of(id, id.contract().foremans_moves()) { check_arrows_reach_all(stage) }
}

test "the arrows lead from anything that's standing to all the rest, throughout any job" (
  id: Id,
  seed: u64,
) {
  var stages = stages_of(id, careless_job(id, seed).moves)
  for edit stage in stages {
    stage.shows_tonight = seed % 2 == 1
    check_arrows_reach_all(stage)
  }
}

// Returns the column and the row of the mark on the piece that's picked. Tonight's view leaves
// out one that's on order.
fn mark_in(desk: Desk, size: (Size, Size)) -> (Int, Int)? {
  var frame = Frame.new(size)
  draw(edit frame, desk)
  for row, line in frame.text().lines() {
    if line.char_list().find('▶') is some(column) { return (column, row) }
  }

  expect desk.shows_tonight
  none
}

test "the right arrow doesn't go to a raking prop that's drawn to the left" {
  contract = Id.perch.contract()
  moves: List<Move> = [:hire(:carpenter), :prop(props.place((26, 0), (20, 1)))]
  var desk = Desk.new(contract, Job.replayed(contract.terms, moves))
  while desk.selected != 4 { press(edit desk, :tab) }
  (before, _) = mark_in(desk, (80, 24)) else panic("it's marked")
  press(edit desk, :right)
  expect mark_in(desk, (80, 24)) is some((after, _)) and after >= before
}

fn check_arrows_go_their_way(take desk: Desk, size: (Size, Size)) {
  landings = arrows_in(desk)
  var marks = Map<Size, (Int, Int)>()
  for _ in 0..landings.size {
    if mark_in(desk, size) is some(mark) { marks[desk.selected] = mark }
    press(edit desk, :tab)
  }

  for from, ends in landings {
    (column, row) = marks.get(from) else continue
    [left, right, up, down] =
      ends.map(end => marks.get(end) else (column, row)) else panic("there are four arrows")
    expect left.0 <= column <= right.0 and up.1 <= row <= down.1
  }
}

test "no arrow moves the mark the opposite way, in either view and at any scale" (
  id: Id,
  seed: u64,
  extra_rows: u8,
  shows_tonight: Bool,
) {
  job = careless_job(id, seed)
  if job.site.is_finished() { return }
  var desk = Desk.new(id.contract(), job)
  desk.shows_tonight = shows_tonight
  check_arrows_go_their_way(desk, (140, 24 + extra_rows % 24))
}

// Returns how far right and up it is from one piece's middle to another's, in half ells.
fn offset(from: Piece, to: Piece) -> (Int, Int) {
  (a, b) = (from.doubled_middle(), to.doubled_middle())
  (b.0 - a.0, (b.1 - a.1) * statics.storey_height)
}

fn length_of(way: (Int, Int)) -> Int { (way.0 * way.0 + way.1 * way.1).isqrt() }

// An arrow prefers what's in line, which can be nearly twice as far as what's off to the side.
test "an arrow goes at most twice as far as the nearest piece that way, and a storey more" (
  id: Id,
  seed: u64,
) {
  storey = 2 * statics.storey_height
  for stage in stages_of(id, careless_job(id, seed).moves) {
    pieces = stage.pieces()
    for from, ends in arrows_in(stage) {
      ways = pieces.filter(it => it.is_standing()).map(it => offset(pieces[from], it))
      for arrow, end in ends {
        // A prop may be drawn up to two ells to the side, so left and right begin beyond that.
        that_way = ways.filter(((x, y)) => [x < -4, x > 4, y > 0, y < 0][arrow])
        nearest = that_way.map(way => length_of(way)).min() else continue
        expect length_of(offset(pieces[from], pieces[end])) <= 2 * nearest + storey
      }
    }
  }
}
