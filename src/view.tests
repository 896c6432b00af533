// A Session runs the view with no terminal.
import ./towers { Id }
import ./desk
import ./props
import ./replay

const up = "\x1b[A"
const down = "\x1b[B"
const right = "\x1b[C"
const left = "\x1b[D"

type Player { app: App, session: ui.Session }

fn Player.new(id: Id, size: (Int, Int) = (80, 24)) -> Player {
  Player { app: App.new(id), session: ui.Session.new(size) }
}

// Returns the text on the screen after these keys are typed.
fn Player.types(edit self, keys: Str) -> Text {
  @session.send_keys(keys, uses_alt: false)
  @session.render((edit provider) => with ui.View = edit provider { show(edit @app) }).text()
}

fn screen_after(id: Id, keys: Str) -> Text {
  var player = Player(id)
  player.types(keys)
}

test "a job opens on its top piece, with all of its advice" {
  id = each(Id.all)
  screen = screen_after(id, "")
  expect id.contract().advice.words().all(word => screen.contains(word))
  expect screen_after(:dovecote, "").contains("#9 weathercock")
}

test "hiring, ordering and working a day" {
  var player = Player(:dovecote)
  expect player.types("x").contains("Press c to hire one")
  expect player.types("cx").contains("carpenter on it, to earn 8")
  screen = player.types("\r")
  expect screen.contains("salvage brought in 8, and wages and toll took 9")
  expect screen.contains("Day 2, 8 left") and not screen.contains("»†>")
  expect player.types("u").contains("»†>")
}

test "the panel shows each load against its strength, now and tonight" {
  expect screen_after(:watchpost, "\t\t").contains("push   13/14     93%        13")
  expect screen_after(:watchpost, "cx\t\t").contains("push   15/14    108%        11")
}

test "tonight's view marks what will be left with no path to the ground" {
  screen = screen_after(:dovecote, "cc\tx\txv\t")
  expect screen.contains("TONIGHT") and screen.contains("loose") and screen.contains("═!═")
}

test "the arrows reach every piece" {
  var start = Player(each(Id.all))
  var reached = Set.of([start.app.desk.selected]), pending = [start.app.desk].map(it => it)
  while pending.pop() is some(from) {
    for direction in desk.Direction.all {
      var moved = copy from
      moved.move_cursor(direction)
      if reached.has(moved.selected) { continue }
      reached.add(moved.selected)
      pending.push(moved)
    }
  }

  expect reached.size == start.app.desk.pieces().size
}

test "the arrows and hjkl go the way that they point" {
  keys = each([down, down, left, up, right], ["j", "j", "h", "k", "l"])
  var player = Player(:dovecote)
  for i, number in [6, 3, 1, 4, 3] { expect player.types(keys[i]).contains("#{number} timber") }
}

test "a small terminal gets a request for more room" {
  var player = Player(:dovecote, each((79, 24), (80, 23)))
  expect player.types("").contains("at least 80 by 24")
}

test "a prop is previewed, and then set alongside the rotten post" {
  var player = Player(:watchpost)
  expect player.types("p").contains("Press c to hire one")
  expect player.types("c\t\t").contains("push   13/14")
  preview = player.types("p")
  expect preview.contains("§ ┊") and preview.contains("push    4/14")
  expect player.app.desk.job.moves.size == 1

  expect player.types("\r").contains("1 in the yard")
  expect player.app.desk.job.moves.last() == :prop(props.place((26, 0), (26, 1)))
}

test "the places for a prop go round, and Esc sets none" {
  var player = Player(:watchpost)
  expect player.types("c\t\tp{right}").contains("Place 2 of 2")
  expect player.types("p").contains("Place 1 of 2")
  player.session.send_event(:key(:escape, :plain))
  expect player.types("").contains("2 in the yard") and player.app.desk.mode is :ordering
  expect screen_after(:dovecote, "cp").contains("no props left")
}

test "the foreman finishes any job, one move at a time" {
  id = each(Id.all)
  var player = Player(id)
  _ = player.types("f".repeat(id.contract().foremans_moves().size))
  expect player.app.desk.job.site.is_finished() and player.app.desk.job.site.falls.is_empty()
}

test "the foreman says how far back his plan was left" {
  var player = Player(:dovecote)
  expect player.types("fC\rf").contains("Undo 2 moves")
  expect player.types("uuf").contains("The foreman hired a carpenter")
}

test "a collapse can be stepped through, from the gauge that failed first" {
  var player = Player(:watchpost)
  first = player.types("cx\r")
  expect first.contains("WHAT FAILED FIRST") and first.contains("push   15/14    108%")
  expect first.contains("#2 rotten timber post is crushed: push 15 on a limit of 14.")
  expect not first.contains("cottage -")

  steps = player.app.desk.job.site.collapse.size
  expect steps > 2 and player.types(right).contains("step 2 of {steps}")
  last = player.types(right.repeat(steps))
  expect last.contains("step {steps} of {steps}") and last.contains("cottage -")
  expect player.types(left.repeat(steps)).contains("step 1 of")
  expect player.types("\t").contains("#3 timber beam")
}

test "a collapse plays by itself, and comes to rest on what failed first" {
  var player = Player(:watchpost), screens = Set<Text>()
  screens.add(player.types("cx\r"))
  steps = player.app.desk.job.site.collapse.size
  for _ in 0..steps * 20 {
    player.session.advance(replay.tick)
    screens.add(player.types(""))
  }

  expect screens.any(screen => screen.contains("step {steps} of")) and screens.size > steps * 2
  expect player.types("").contains("WHAT FAILED FIRST") and player.session.next_timeout() is none
}

test "a collapse is undone completely, at once or days later" {
  var player = Player(:tollgate)
  _ = player.types("m")
  while player.app.desk.selected != 7 { _ = player.types("\t") }
  _ = player.types("x")
  before = copy player.app.desk.job
  expect player.types("\r").contains("#7 iron beam snaps")
  expect player.types(each("u", "\rM\rru")).contains("The collapse is undone")
  expect player.app.desk.job == before
  expect player.types("r").contains("Nothing has fallen")
}
