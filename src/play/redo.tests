// Undo and redo, and what forgets the moves that could be redone.
import ./player {
  Player, down, escape, foremans_keys, foremans_price, lost_dovecote, screen_after, slow_wreck,
}

const nothing_to_redo = "There's nothing to redo."

// Leaves the Dovecote on day 2, after seven moves.
fn after_first_day() -> Player {
  var player = Player(:dovecote)
  _ = player.types("cc")
  expect player.works([[9, 8, 7, 6]]).shows_all(["Day 2, 5 left", "Purse 47"])
  player
}

test "undo says whose move it was" {
  var player = Player(:dovecote)
  expect player.types("fcu").shows("Undone: you had hired a carpenter")
  expect player.types("u").shows("Undone: the foreman had hired a carpenter")
}

test "U puts back the moves that were undone, one at a time" {
  expect screen_after(:dovecote, "U").shows(nothing_to_redo)
  var player = after_first_day()
  expect player.types("u".repeat(each(7, 8))).shows_all(["Day 1, 9 left", "Purse 40"])
  expect player.types("U").shows_all(["Redone: you hired a carpenter", "Purse 36"])
  expect player.types("UUU").shows("Redone: you ordered a carpenter to take down #8")
  expect player.desk().pieces()[6..].map(it => it.worker is not none) == [false, true, true]
  expect player.desk().selected == 7
  day = "Redone: you ended the day. Day 1: salvage"
  expect player.types("UUU").shows_all([day, "Day 2, 5 left", "Purse 47"])
  expect player.types("U").shows_all([nothing_to_redo, "Day 2, 5 left", "Purse 47"])
}

test "redoing an order, or its calling off, picks its piece" {
  var player = Player(:dovecote)
  expect player.types("cxxuu\tU").shows("carpenter on it") and player.desk().selected == 8
  expect player.types("\tU").shows("Redone: you called off the work on #9 weathercock.")
  expect player.desk().selected == 8
}

test "redoing the last day leads to the account, where U does nothing" {
  var player = after_first_day()
  _ = player.works([[5, 4, 3, 2]])
  _ = player.types("C")
  account = player.works([[1]])
  expect account.shows_all(["Profit 49", "★★★"])
  expect player.types("u".repeat(15)).shows_all(["Day 1, 9 left", "Purse 40"])
  expect player.types("U".repeat(15)) == account
  finished = copy player.app
  expect player.types("U".repeat(5)) == account and player.app == finished
}

test "holding U stops at the replay of a collapse, and the work since can still be redone" {
  var player = Player(:dovecote)
  _ = player.types("c")
  _ = player.works([[5], [3, 2]])
  expect player.types("ru").shows_all(["Day 1, 9 left", "Purse 36", "Damages 0"])
  expect player.types("UUUUU").shows("Day 1 WHAT FAILED FIRST")
  report = "Redone: you ended the day."
  expect player.types("\r").shows_all([report, "owe 14", "Day 2, 3 left", "Purse 31", "Damages 14"])
  expect player.types("UUU").shows_all(["Day 3, 1 left", "Purse 34", "Damages 14"])
}

test "a wreck that's redone is replayed before its account, and counts only if it's left" {
  var player = Player(:dovecote)
  account = player.types("{slow_wreck}\r")
  expect player.types("uU").shows("Day 2 WHAT FAILED FIRST") and player.types("\r") == account
  (keys, stars) = each(("u", 0), ("", 1))
  expect player.types("{keys}{escape}").shows("{stars} of 24 stars")
}

test "going back to a morning can be redone" {
  var player = lost_dovecote()
  expect player.types("Fy").shows("Day 1, 9 left")
  expect player.types("U".repeat(7)).shows_all(["Day 2, 5 left", "Purse 43"])
}

test "a move of the foreman's that's redone is his again, at his price" {
  var player = Player(:dovecote)
  account = player.types(foremans_keys(:dovecote))
  expect player.types("{"u".repeat(15)}U")
    .shows_all(["Redone: the foreman hired a carpenter", foremans_price])
  expect not player.types("U").shows(foremans_price)
  expect player.types("U".repeat(13)) == account and account.shows("The foreman made 15 moves.")
  expect player.relaunches().shows("2 of 24 stars")
}

test "after a redo, the foreman quotes for the job as it now stands" {
  var player = lost_dovecote()
  expect player.types("FyF").shows("for a profit of 49.")
  expect player.types("{"U".repeat(7)}F").shows("sees no way")
}

test "U does nothing while a prop is tried, and afterwards sets the undone one where it was" {
  var player = Player(:watchpost)
  expect player.types("cc\t\tp\r").shows_all(["Purse 29", "1 in the yard"])
  propped = player.desk().job
  expect player.types("u").shows_all(["Purse 32", "2 in the yard"])
  expect player.types("pp").shows("Place 2 of 2")
  trying = copy player.app
  _ = player.types("U")
  expect player.app == trying
  _ = player.types(each(escape, "u"))
  expect player.types("U").shows_all(["Redone: you set a prop.", "Purse 29", "1 in the yard"])
  expect player.desk().job == propped
}

test "at a question U counts as no" {
  var player = lost_dovecote()
  _ = player.types("Cu")
  before = player.declines_offer()
  (key, question) = each(("R", "Start this job again?"), ("F", "Go back there?"))
  expect player.types(key).shows(question)
  _ = player.types("U")
  expect player.app == before and player.types("U").shows("Redone: you sent a carpenter home.")
}

test "a redo outlasts a refusal and looking around, but not the same move made by hand" {
  var player = after_first_day()
  expect player.types("uc").shows("no more of that trade")
  expect player.types("{down}iv?  F").shows("for a profit of")
  redone = player.types("RnU")
  expect redone.shows_all(["Day 2, 5 left", "Purse 47"]) and not redone.shows("TONIGHT")
  _ = player.types("uu")
  player.orders([6])
  expect player.types("U").shows_all([nothing_to_redo, "Day 1, 9 left", "Purse 32"])
}

test "every kind of new move forgets what could be redone" {
  var player = Player(:watchpost)
  _ = player.types("ccu\t\t{each("c", "C", "x", "p\r", "\r", "f")}")
  expect player.types("U").shows(nothing_to_redo) and player.desk().job.moves.size == 2
}

test "going to the board forgets what could be redone" {
  var player = after_first_day()
  _ = player.types("u{escape}")
  expect player.types("\rU").shows_all([nothing_to_redo, "Day 1, 9 left", "Purse 32"])
  expect player.desk().pieces().count(it => it.worker is not none) == 4
}

test "starting again forgets what could be redone" {
  var player = after_first_day()
  expect player.types("uRyU").shows_all([nothing_to_redo, "Day 1, 9 left", "Purse 40"])
}
