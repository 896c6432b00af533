// Finishing, leaving and restarting jobs, and what the board then shows.
import ../towers { Id }
import ./player { Player, down, escape, foremans_keys, quick_wreck, slow_wreck, up }
import ./screen { Screen }

test "the campaign can be played from the first contract to the last" {
  has_help = each(false, true)
  var player = Player.starting_out()
  expect not player.types(down).shows("Watchpost")
  for id in Id.all {
    board = player.types("")
    expect board.shows("▶ {id.contract().title}")
    expect id.contract().story.words().all(word => board.shows(word))
    _ = player.types("\r")
    account = if has_help { player.types(foremans_keys(id)) } else { player.copies_plan() }
    expect account.shows("The site is clear {if has_help { "★★☆" } else { "★★★" }}")
    expect account.shows("The foreman made") == has_help
    _ = player.types("\r")
  }

  expect player.types("").shows("Every tower is down")
}

test "a wasted day costs the third star, and a dropped piece the second" {
  var slow = Player(:dovecote), careless = Player(:dovecote)
  _ = slow.types("cc")
  expect slow.works([[9], [], [8, 7, 6, 5], [4, 3, 2, 1]]).shows("clear ★★☆")
  _ = careless.types("cc")
  expect careless.works([[8, 7], [6, 5, 4, 3], [2, 1]]).shows("clear ★☆☆")
}

test "an account with one star says how to earn a second" {
  var player = Player(:dovecote)
  _ = player.types("cc")
  account = player.works([[8, 7], [6, 5, 4, 3], [2, 1]])
  expect account.shows_all(["clear ★☆☆", "Profit 35", "Done in 3 days"])
  expect account.ends_message_with("Let nothing fall, and you'll earn a second star.")
}

test "an account with two stars says how to earn a third" {
  var player = Player(:dovecote)
  _ = player.types("c")
  account = player.works([[9, 8], [7, 6], [5, 4], [3, 2], [1]])
  expect account.shows_all(["clear ★★☆", "Profit 43", "Done in 5 days"])
  expect account.shows("Not a splinter dropped. Match the foreman's profit for a third star.")
}

test "an account with three stars has the foreman's respect" {
  var player = Player(:dovecote)
  _ = player.types("cc")
  _ = player.works([[9, 8, 7, 6], [5, 4, 3, 2]])
  _ = player.types("C")
  account = player.works([[1]])
  expect account.shows_all(["clear ★★★", "Profit 49"])
  expect account.ends_message_with("The foreman takes off his hat.")
}

test "the first job in README.md leads to the account that it shows" {
  var player = Player.starting_out()
  account = player.types("\rcc" + "xjx\tx\tx\r" + "x\tx\t\tx\tx\r" + "Cx\r")
  expect account.shows_all([
    "Done in 3 days",
    "The site is clear ★★★",
    "Budget 40",
    "Salvage 52",
    "Wages, tolls and props -43",
    "Damages 0",
    "Profit 49",
    "The foreman's profit 49",
  ])
  expect player.types("\r").shows("▶ The Rotten Watchpost")
}

test "an account ignores the keys that give orders" {
  var player = Player(:dovecote)
  _ = player.types("{quick_wreck}\r")
  before = copy player.app
  _ = player.types(each("x", "c", "p", "v", "f", "F", "U", "y", "\t", down))
  expect player.app == before
}

test "knocking a tower over loses money, and opens no contract" {
  var player = Player(:watchpost)
  expect player.types("c\tx\tx\r\r").shows("you've lost money")
  expect player.types("\r").shows("▶ The Rotten") and not player.app.campaign.is_won(:watchpost)
}

test "a job that's left is taken up where it was, with its undo" {
  var player = Player(:dovecote)
  expect player.types("cx\r{escape}").shows("carry on")
  expect player.types("\r").shows("Day 2, 8 left") and player.types("u").shows("Day 1, 9 left")
}

test "a job starts again only after y" {
  var player = Player(:dovecote)
  expect player.types("cx\rRn").shows("Day 2")
  expect player.types("Ry").shows("Day 1") and player.app.campaign.moves.is_empty()
}

test "R on an account asks first, and any answer but y returns to the account" {
  var player = Player(:dovecote)
  account = player.types("{slow_wreck}\r")
  expect account.shows("R start again")
  question = player.types("R")
  expect question.shows_all(["Start this job again?", "The site is clear"])
  expect player.types(each("n", "\r", escape, "u", "r", "R", "x", down)) == account

  fresh = player.types("Ry")
  expect fresh.shows_all(["Day 1, 9 left", "Purse 40"])
  expect player.desk().job.site.crews.is_empty()
  expect player.types("r").shows("Nothing has fallen on this job.")
  board = player.types(escape)
  expect board.shows_all(["1 of 24 stars", "Your best made 6"])
}

// Returns the rows between the title and the message, without the panel.
fn picture_in(screen: Screen) -> List<List<Char>> {
  screen.text.lines()[1..21].map(line => copy line.pad_end(48).char_list()[..48])
}

test "the board pictures a finished job's tower whole, and its neighbors unharmed" {
  var player = Player(:dovecote)
  fresh = player.types(escape)
  expect picture_in(player.types("\r{quick_wreck}\r\r")) == picture_in(fresh)
}

test "the game opens on a finished job only once its last day is undone" {
  var player = Player(:dovecote)
  _ = player.types(foremans_keys(:dovecote))
  expect player.relaunches().shows("▶ The Rotten Watchpost")
  _ = player.types("{up}\ru")
  board = player.relaunches()
  expect board.shows_all(["▶ The Dovecote", "Enter carry on"])
}

test "a wreck can be replayed and undone after its account is closed" {
  var player = Player(:dovecote)
  board = player.types("{quick_wreck}\r\r")
  expect board.shows("Your best made -25")
  expect player.types("\r").shows("Damages -56")
  expect board.shows("Enter see the account")

  replayed = player.types("r")
  expect replayed.shows("Day 1 WHAT FAILED FIRST")
  expect replayed.shows("#2 timber post snaps: bend 120 on a limit of 27.")
  expect player.types("u").shows("Day 1, 9 left")
  morning = player.desk().job.site
  expect morning.ledger.purse() == 36 and morning.ledger.damages == 0
  expect morning.pieces[0].worker == :carpenter
}

test "a wreck that was left and counted can be replayed and undone in the next game" {
  var player = Player(:dovecote)
  expect player.types("{slow_wreck}\r\r").shows("1 of 24 stars")
  expect player.relaunches().shows("▶ The Rotten Watchpost")
  expect player.types("{up}\r").shows("Profit 6")
  second = player.types("r")
  expect second.shows_all(["Day 2 WHAT FAILED FIRST", "▶ 1: #1 timber post"])
  first = player.types("r")
  expect first.shows_all(["Day 1 WHAT FAILED FIRST", "▶ 1: #4 timber post"])
  morning = player.types("u")
  expect morning.shows_all(["Day 1, 9 left", "Purse 36"])

  board = player.types(escape)
  expect board.shows_all(["1 of 24 stars", "Your best made 6"])
  expect board.shows("The Rotten Watchpost")
}

test "a wreck that's undone on its account leaves no best, in this game or the next" {
  var player = Player(:dovecote)
  expect player.types("{quick_wreck}\r").shows("Profit -25")
  board = player.types("u{escape}")
  expect board.shows("▶ The Dovecote") and not board.shows("Your best made")
  expect player.relaunches() == board
}

test "a wreck that's undone in its replay earns no star, and opens no contract" {
  var player = Player(:dovecote)
  morning = player.types("{slow_wreck}ru")
  expect morning.shows_all(["Day 1, 9 left", "Purse 36"])
  board = player.types(escape)
  expect board.shows("0 of 24 stars") and not board.shows("Your best made")
  expect not board.shows("The Rotten Watchpost")
}

test "neither the help nor a no to starting again leaves a wreck" {
  var player = Player(:dovecote)
  expect player.types("{slow_wreck}\r").shows("The site is clear ★☆☆")
  for key in each(["?", escape], ["R", "n"], ["R", escape], ["r", escape]) { _ = player.types(key) }
  expect player.types("u{escape}").shows("0 of 24 stars")
}

test "a worse try leaves the best result, however the job is left" {
  var player = Player(:dovecote)
  _ = player.copies_plan()
  _ = player.types("\r")
  best = copy player.app.campaign.best
  expect player.types("{up}\rRyc\tx\tx\r\r").shows("you've lost money")
  _ = player.types(each("\r", "u", "uRy{escape}", "ru{escape}"))
  expect player.app.campaign.best == best and best.get(:dovecote)?.stars == 3
}

test "a safe job's result outlasts its undo, and a wreck that takes its place" {
  var player = Player(:dovecote)
  expect player.copies_plan().shows("Profit 49")
  undone = player.types("u")
  expect undone.shows_all(["Day 3, 1 left", "Purse 54"])
  for keys in ["{escape}", "\rRy{quick_wreck}\r\r"] {
    board = player.types(keys)
    expect board.shows_all(["3 of 24 stars", "Your best made 49"])
  }

  expect player.types("\r").shows("Profit -25")
}
