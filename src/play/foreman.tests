// The foreman, from the keyboard: his quote, the morning that he offers, and his price.
import random
import ../job { Job }
import ../site { Move }
import ../towers { Id }
import ./player { Player, down, escape, foremans_price, lost_dovecote, screen_after }
import ./screen { Screen }

test "the foreman finishes any job, one move at a time" {
  id = each(Id.all)
  var player = Player(id)
  _ = player.types("f".repeat(id.contract().foremans_moves().size))
  expect player.desk().job.site.is_finished() and player.desk().job.site.falls.is_empty()
}

test "F quotes a profit, and makes no move" {
  var player = Player(:dovecote)
  screen = player.types("F")
  expect screen.shows_all(["for a profit of 49.", "Day 1, 9 left"])
  expect screen.shows("Purse 40") and player.types("u").shows("nothing to undo")
}

test "the foreman says that he worked the day, and what it brought in" {
  expect screen_after(:dovecote, "f".repeat(7)).shows("The foreman ended the day. Day 1: salvage")
}

test "the foreman takes over from a job that has left his plan, and goes on after a quit" {
  var player = Player(:dovecote)
  _ = player.types("c")
  screen = player.works([[9, 3], [7, 8]])
  expect screen.shows_all(["Day 3, 5 left", "Purse 46"])
  expect player.types("F").shows("for a profit of 44.")
  _ = player.types("f")
  _ = player.relaunches()
  expect player.types("\rF").shows("for a profit of 44.")
  account = player.hands_over()
  expect account.shows_all(["Profit 44", "clear ★★☆"])
  expect player.desk().job.site.falls.is_empty() and account.shows("His help cost no star.")
}

fn quote_in(screen: Screen) -> Int {
  (_, some(rest)) = screen.unwrapped().cut_text("for a profit of ") else panic("there's a quote")
  rest.cut('.').0.to_int() else panic("it's a number")
}

test "the foreman goes on with his plan, after changing today's crews and orders" {
  (id, hires, number, least) = each((Id.wizard, "cm", 1, 99), (Id.twins, "mmc", 20, 64))
  var player = Player(id)
  _ = player.types(hires)
  player.orders([number])
  profit = quote_in(player.types("F"))
  expect profit >= least
  expect player.hands_over().shows("Profit {profit}")
  expect player.desk().job.site.falls.is_empty()
}

test "whatever I do in between, the foreman's last quote is what f alone earns" (seed: u64) {
  id = Id.all[Int(seed % 4)]
  var player = Player(id), rng = random.new(seed)
  keys = "f f f f f F u U x c C m p \t \t \r y".split(' ').list()
  for _ in 0..rng.below(40) { player.session.send_keys(keys[rng.below(keys.size)]) }

  _ = player.types("n")
  while player.app.desk is none or player.desk().mode is not :ordering { _ = player.types("\r") }
  if player.desk().shows_account() { return }
  if player.types("F").shows("sees no way") { _ = player.types("yF") }

  (profit, falls) = (quote_in(player.types("")), player.desk().job.site.falls)
  _ = player.types("f")
  if rng.below(2) == 0 and not player.desk().shows_account() {
    _ = player.relaunches()
    expect quote_in(player.types("\rF")) == profit
  }

  account = player.hands_over()
  expect account.shows("Profit {profit}") and not account.shows("★★★")
  expect player.desk().job.site.falls == falls
}

test "the foreman finishes a wreck, which counts only if it's left finished" {
  var player = Player(:dovecote)
  _ = player.types("c")
  screen = player.works([[5]])
  expect screen.shows_all(["3 left", "Purse 31"])
  expect player.types("F").shows("for a profit of 16.")
  account = player.hands_over()
  expect account.shows("Damages -14")
  expect account.shows_all(["Profit 16", "clear ★☆☆"])
  expect account.shows("His help cost no star.")
  expect player.types("u{escape}").shows("0 of 24 stars")
}

test "the foreman calls off orders that are no good, and keeps any that do as well as his own" {
  first_day = copy Id.dovecote.contract().foremans_moves()[..7]
  (ordered, first_move) = each(
    ([0, 1, 3, 4], "called off the work on #"),
    ([0, 2, 3, 4], "ended the day"),
    ([1, 2, 3, 4], "ended the day"),
  )
  var player = Player(:dovecote, moves: first_day + ordered.map(i => Move.order(i, :carpenter)))
  expect player.types("f").shows("The foreman {first_move}")
  expect player.hands_over().shows("Profit 49")
}

test "when the foreman sees no way, f and F offer to go back to a morning" {
  var player = lost_dovecote()
  offer = player.types("F")
  expect offer.shows("sees no way to finish from here, though there may be one.")
  expect offer.shows("the morning of day 1, which is 7 moves back.")
  expect player.types("n").shows("Day 2, 5 left") and player.types("f") == offer

  morning = player.types("y")
  expect morning.shows_all(["Day 1, 9 left", "Purse 40"])
  expect player.desk().job == Job.new(Id.dovecote.contract().terms)
  expect player.types("F").shows("for a profit of 49.")
}

test "a job that can't be paid for points to F, which offers the last morning that could" {
  var player = Player(:dovecote)
  screen = player.types("{"f".repeat(7)}CC{"\r".repeat(9)}")
  expect screen.shows_all(["Day 11, 5 left", "Purse 2"])
  refusal = player.types("\r")
  expect refusal.shows_all(["This job can't be paid for", "Press F"])
  expect not refusal.shows("Send someone home")
  expect player.types("F").shows("the morning of day 8, which is 3 moves back.")
  expect player.types("y").shows("Purse 17")
  expect player.types("F").shows("for a profit of 10.")
  expect player.hands_over().shows("Profit 10")
}

test "the morning on offer may be today's" {
  var player = Player(:dovecote)
  _ = player.types("{"f".repeat(7)}CC{"\r".repeat(6)}cCcC")
  expect player.types("f").shows("the morning of day 8, which is 4 moves back.")
}

test "f and F leave the foreman's offer showing, and change nothing" {
  var player = lost_dovecote()
  offer = player.types(each("f", "F"))
  before = copy player.app
  for key in ["f", "F", "F", "f"] { expect player.types(key) == offer and player.app == before }
  expect player.types("y").shows("Day 1, 9 left")
}

test "any answer but y, f or F closes the foreman's offer, and changes nothing" {
  var player = lost_dovecote()
  before = player.declines_offer()
  _ = player.types("F{each("n", "\r", escape, "u", "i", "v", "x", "R", "Y", down)}")
  expect player.app == before
}

test "an offer that was turned down is made afresh once the job has changed" {
  var player = lost_dovecote()
  _ = player.declines_offer()
  expect player.types("uF").shows("for a profit of 49.")
  expect player.types("UF").shows("which is 7 moves back.")
  expect player.types("nCF").shows("which is 8 moves back.")
}

test "the foreman names his price with his first move, whatever it is, and again if that's undone" {
  plan = Id.dovecote.contract().foremans_moves()
  var player = Player(:dovecote, moves: plan[..each(0..plan.size)])
  expect player.types("f").shows(foremans_price)
  expect player.types("uf").shows(foremans_price)
  if player.desk().job.moves.size < plan.size - 1 {
    expect not player.types("f").shows(foremans_price)
  }
}

test "one move of the foreman's costs the third star, wherever it comes" {
  plan = Id.dovecote.contract().foremans_moves()
  his = each(0..plan.size)
  var player = Player(:dovecote, moves: plan[..his])
  _ = player.types("f")
  for move in plan[his + 1..] { player.app.change_desk((edit it) => it.play(move)) }
  account = player.types("")
  expect account.shows_all(["clear ★★☆", "The foreman made 1 move."])
  expect account.shows("His help cost a star.")
  expect player.relaunches().shows("2 of 24 stars")
}

test "a move of the foreman's that's undone costs nothing" {
  var player = Player(:dovecote)
  _ = player.types("Ffucc")
  _ = player.works([[9, 8, 7, 6], [5, 4, 3, 2]])
  _ = player.types("C")
  account = player.works([[1]])
  expect account.shows_all(["Profit 49", "clear ★★★"])
}

test "starting again forgets the foreman's moves" {
  var player = Player(:dovecote)
  _ = player.types("fffRy")
  expect player.copies_plan().shows("clear ★★★")
}
