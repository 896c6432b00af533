// Giving orders: the panel, the arrows, the crews and the props.
import ../arrows { Direction }
import ../desk { Desk }
import ../props
import ../towers { Id }
import ./player { Player, down, escape, left, right, screen_after, up }

test "a job opens on its top piece, with all of its advice" {
  id = each(Id.all)
  screen = screen_after(id, "")
  expect id.contract().advice.words().all(word => screen.shows(word))
  expect screen_after(:dovecote, "").shows("#9 weathercock")
}

test "the advice comes back when the cursor moves" {
  expect not screen_after(:watchpost, "c").shows("Pick the rotten post")
  expect screen_after(:watchpost, "c{each(down, "\t")}").shows("Pick the rotten post")
}

test "hiring, ordering and working a day" {
  var player = Player(:dovecote)
  expect player.types("x").shows("Press c to hire one")
  expect player.types("cx").shows("carpenter on it, to earn 8")
  screen = player.types("\r")
  expect screen.shows("salvage brought in 8, and wages and toll took 9")
  expect screen.shows("Day 2, 8 left") and not screen.shows("»†>")
  expect player.types("u").shows("»†>")
}

test "an order is refused if its trade isn't in town, or has its hands full" {
  var player = Player(:dovecote)
  expect player.types("").shows_all(["mason none in town", "giant none in town"])
  expect player.types("X").shows("There's no giant in town for this job.")
  _ = player.types("c")
  player.orders([9, 8])
  player.picks(7)
  refusal = "That trade has its hands full today. Hire more, or end the day."
  expect player.types("x").shows_all([refusal, "Purse 36"])
}

test "nobody is told to hire the giant for a piece that's out of his reach" {
  expect screen_after(:belfry, "X").shows("The giant can't reach that high.")
}

test "the panel shows each load against its strength, now and tonight" {
  expect screen_after(:watchpost, "\t\t").shows("push 13/14 93% 13")
  expect screen_after(:watchpost, "cx\t\t").shows("push 15/14 108% 11")
}

test "the panel says whether a fixture weighs on its joint, or lifts it" {
  expect screen_after(:dovecote, "").shows_all(["#9 weathercock", "It's dead weight on its joint."])
  var player = Player(:turret)
  player.picks(14)
  expect player.types("").shows_all(["weight -60, salvage 90", "It lifts its joint by 60."])
}

test "tonight's view marks what will be left with no path to the ground" {
  screen = screen_after(:dovecote, "cc\tx\txv\t")
  expect screen.shows("TONIGHT") and screen.shows("loose") and screen.shows("═!═")
}

test "i switches the numbers on any screen of a job but the foreman's offer and the account" {
  (id, keys, switches) = each(
    (Id.watchpost, "", true),
    (Id.watchpost, "c\t\tp", true),
    (Id.watchpost, "cx\r", true),
    (Id.watchpost, "R", true),
    (Id.dovecote, "{"\r".repeat(8)}F", false),
    (Id.dovecote, "f".repeat(15), false),
  )
  var player = Player(id)
  _ = player.types("{keys}i")
  expect player.desk().shows_numbers == switches
}

test "the panel warns that the weathercock will be loose tonight, without its rafters" {
  var player = Player(:dovecote)
  screen = player.types("cc{"\t".repeat(7)}x\tx\t")
  expect screen.shows_all(["#9 weathercock", "It will be loose tonight."])
}

test "the arrows and hjkl go the way that they point" {
  keys = each([down, down, left, up, right], ["j", "j", "h", "k", "l"])
  var player = Player(:dovecote)
  for i, number in [6, 3, 1, 4, 3] { expect player.types(keys[i]).shows("#{number} timber") }
}

// Returns each piece that the arrows alone lead to, from the one that's picked.
fn reached_by_arrows(start: Desk) -> Set<Size> {
  var reached = Set.of([start.selected]), pending: List<Desk> = [start]
  while pending.pop() is some(from) {
    for direction in Direction.all {
      var moved = copy from
      moved.move_cursor(direction)
      if reached.has(moved.selected) { continue }
      reached.add(moved.selected)
      pending.push(moved)
    }
  }

  reached
}

test "the arrows reach every piece" {
  start = Player(each(Id.all)).desk()
  expect reached_by_arrows(start).size == start.pieces().size
}

test "the arrows lead from each piece of the perch to each other, once it has a prop" {
  var player = Player(:perch)
  expect player.types("fffff").shows("The foreman set a prop.")
  for _ in 0..18 {
    expect reached_by_arrows(player.desk()).size == 18
    _ = player.types("\t")
  }
}

test "a prop is previewed, and then set alongside the rotten post" {
  var player = Player(:watchpost)
  expect player.types("p").shows("Press c to hire one")
  expect player.types("c\t\t").shows("push 13/14")
  preview = player.types("p")
  expect preview.shows_all(["§ ┊", "push 4/14"])
  expect player.desk().job.moves.size == 1

  expect player.types("\r").shows("1 in the yard")
  expect player.desk().job.moves.last() == :prop(props.place((26, 0), (26, 1)))
}

test "a prop on trial gives its strain and its price, and is still on trial after the help" {
  var player = Player(:watchpost)
  _ = player.types("c")
  player.picks(2)
  offer = "where it's at 28% of its strength. It costs 3, and half of a carpenter's day."
  expect player.types("p").ends_message_with(offer)
  expect player.types("?").shows("How to take down a tower")
  expect player.types(escape).shows_all(["Place 1 of 2", "Purse 36"])
}

test "no prop is offered under a piece that has no footing below it" {
  var player = Player(:perch)
  player.picks(17)
  expect player.types("p").shows("There's no footing for a prop under that piece.")
}

test "the places for a prop go round, and Esc sets none" {
  var player = Player(:watchpost)
  expect player.types("c\t\tp{right}").shows("Place 2 of 2")
  expect player.types("p").shows("Place 1 of 2")
  expect player.types(escape).shows("2 in the yard") and player.desk().mode is :ordering
  expect screen_after(:dovecote, "cp").shows("no props left")
}

test "the yard replaces a prop that's lost" {
  var player = Player(:tollgate)
  _ = player.types("cmm")
  player.picks(8)
  expect player.types("p\r").shows("1 in the yard")
  expect player.works([[7, 5]]).shows("2 in the yard")
  expect player.desk().pieces().last()?.fate == :fallen
}

test "a carpenter who has set a prop isn't said to have work that can be called off" {
  advice = "He has set a prop today. Undo it, or send him home tomorrow."
  var player = Player(:watchpost)
  expect player.types("c\t\tp\rC").shows_all([advice, "Purse 33"])
  player.orders([9])
  expect player.types("C").shows_all([advice, "Purse 33"])
  expect player.types("uuC").shows("You sent a carpenter home.")
}

test "with a prop set, a second carpenter goes home once an order is called off" {
  var player = Player(:watchpost)
  _ = player.types("cc\t\tp\r")
  player.orders([9, 8])
  expect player.types("C").shows("They have work today. Call it off first.")
  expect player.types("xC").shows("You sent a carpenter home.")
}
