// Watching a collapse, and undoing it.
import ../job { Job }
import ../replay
import ../sample_jobs { careless_job }
import ../site { Move }
import ../towers { Id }
import ./player { Player, left, quick_wreck, right, screen_after }
import ./screen { Screen }

test "a collapse can be stepped through, from the gauge that failed first" {
  var player = Player(:watchpost)
  first = player.types("cx\r")
  expect first.shows_all(["WHAT FAILED FIRST", "push 15/14 108%"])
  expect first.shows("#2 rotten timber post is crushed: push 15 on a limit of 14.")
  expect first.shows("▶ 1: #2 rotten timber post") and not first.shows("cottage -")

  steps = player.desk().job.site.collapse.size
  expect steps > 2 and player.types(right).shows("step 2 of {steps}")
  last = player.types(right.repeat(steps))
  expect last.shows_all(["step {steps} of {steps}", "cottage -"])
  expect player.types(left.repeat(steps)).shows("step 1 of")
  expect player.types("\t").shows("#3 timber beam")
}

test "a replay says where a piece lands, and then the day's report says what it cost" {
  var player = Player(:dovecote)
  _ = player.types("c")
  player.orders([8, 7])
  expect player.types("\r").shows("#9 weathercock has no path to the ground. It lands on #6.")
  takings = "Day 1: salvage brought in 12, and wages and toll took 9."
  losses = "You lost 1 piece, and owe 2 in damages. Press r to replay it."
  expect player.types("\r").shows("{takings} {losses}")
}

test "a collapse plays by itself, and comes to rest on what failed first" {
  var player = Player(:watchpost), screens = Set<Screen>()
  screens.add(player.types("cx\r"))
  steps = player.desk().job.site.collapse.size
  for _ in 0..steps * 20 {
    player.session.advance(replay.tick)
    screens.add(player.types(""))
  }

  expect screens.any(screen => screen.shows("step {steps} of")) and screens.size > steps * 2
  expect player.types("").shows("WHAT FAILED FIRST") and player.session.next_timeout() is none
}

test "Space pauses a replay, and plays it again" {
  var player = Player(:watchpost)
  expect player.types("cx\r ").shows("Space play") and player.session.next_timeout() is none
  expect player.types(" ").shows("Space pause") and player.session.next_timeout() is not none
}

test "the replay's list sets a step's number apart from its count of pieces" {
  expect screen_after(:dovecote, quick_wreck).shows("2: 7 pieces left loose")
}

// Returns the numbers in the panel's list of steps.
fn steps_listed(screen: Screen) -> List<Int> {
  screen.text.lines().filter_map(line => {
    entry = line.pad_end(80).char_list()[50..53].map(it => "{it}").join("")
    (try entry.strip_suffix(":")).trim().to_int()
  })
}

test "the list of a long collapse has seven steps at a time, around the one that's showing" {
  var player = Player(:wizard)
  _ = player.types("m")
  player.orders([16])
  expect player.types("\r").shows("step 1 of 9")
  first_listed = [1, 1, 1, 1, 2, 3, 3, 3, 3]
  for i, step in player.watches(9) {
    expect steps_listed(step) == List.filled_by(7, row => first_listed[i] + row)
  }

  expect player.types("\r").shows_all(["Done in 1 day", "Damages -366"])
}

test "a replay counts what's carried off, and names each neighbor that a step hits" {
  var player = Player(:turret)
  _ = player.types("c")
  player.orders([8])
  expect player.types("\r").shows("step 1 of 5")
  steps = player.watches(5)
  expect steps[2].shows("▶ 3: 6 pieces carried off")
  expect steps[4].ends_message_with("It hits the glassworks for 54, and hits the bakery for 36.")
  expect player.types("\r").shows_all(["The site is clear", "Damages -236"])
}

test "a long step of a replay is told to its end" {
  var player = Player(:turret, moves: [:hire(:mason), :order(11, :mason), :end_day])
  screen = player.types("r{right}")
  expect screen.shows("#2 cracked stone post, with 12 more")
  expect screen.shows("Injuries cost 40.")
}

test "the first of two collapses can be replayed, without undoing the second" {
  rafters: List<Move> = [:hire(:carpenter), :order(6, :carpenter), :order(7, :carpenter), :end_day]
  posts: List<Move> = [:order(3, :carpenter), :order(4, :carpenter), :end_day]
  var player = Player(:dovecote, moves: rafters + posts)
  second = player.types("r")
  expect second.shows_all(["#6 timber beam has no path to the ground.", "Day 2"])
  expect second.shows("r earlier u undo it Enter carry on")
  first = player.types("r")
  expect first.shows_all(["#9 weathercock has no path to the ground.", "Day 1"])
  expect not first.shows("r earlier") and player.types("r") == second
  expect player.desk().job.moves == rafters + posts
}

test "a collapse is undone completely, at once or days later" {
  var player = Player(:tollgate)
  _ = player.types("m")
  player.orders([8])
  before = copy player.desk().job
  expect player.types("\r").shows("#7 iron beam snaps")
  expect player.types(each("u", "\rM\rru")).shows("The collapse is undone")
  expect player.desk().job == before
  expect player.types("r").shows("Nothing has fallen")
}

test "every collapse of any job can be undone from its replay, latest first" (id: Id, seed: u64) {
  moves = careless_job(id, seed).moves
  var job = Job.new(id.contract().terms), mornings = List<Job>()
  for move in moves {
    before = copy job
    job.play(move)
    if job.site.falls.size > before.site.falls.size { mornings.push(before) }
  }

  var player = Player(id, moves: moves)
  while mornings.pop() is some(morning) {
    expect player.types("ru").shows("It's the morning of day {morning.site.day} again")
    expect player.desk().job == morning and player.desk().mode is :ordering
    expect player.app.campaign.moves.get(id) == morning.moves
  }

  expect player.desk().job.site.falls.is_empty() and player.desk().job.site.ledger.damages == 0
}

// Returns the positions of the moves that dropped anything.
fn collapse_days(played: Job) -> List<Size> {
  var job = Job.new(played.site.terms.value), positions = List<Size>()
  for position, move in played.moves {
    fallen = job.site.falls.size
    job.play(move)
    if job.site.falls.size > fallen { positions.push(position) }
  }

  positions
}

test "any collapse replays as it did on its day, and can be undone, whatever has fallen since" {
  id = each(Id.all)
  jobs = List.filled_by(120, seed => careless_job(id, u64(seed)))
  latest = jobs.max_by(job => collapse_days(job).size) else panic("there are jobs")
  days = collapse_days(latest)
  expect days.size >= 2

  for age, position in days.reversed() {
    var then = Player(id, moves: latest.moves[..position + 1])
    var now = Player(id, moves: latest.moves)
    steps = then.desk().job.site.collapse.size
    _ = then.types("r")
    _ = now.types("r".repeat(age + 1))
    expect now.watches(steps) == then.watches(steps) and now.desk().job == latest

    _ = now.types("u")
    expect now.desk().job == Job.replayed(id.contract().terms, latest.moves[..position])
    expect now.app.campaign.moves.get(id) == latest.moves[..position]
  }
}

test "a replay gives the cost of a step's injuries, and counts no workers" {
  (hires, numbers, injuries, damages) =
    each(("c", [9, 8], 80, 150), ("c", [9], 40, 110), ("cc", [9, 8, 7, 6], 160, 230))
  var player = Player(:watchpost)
  _ = player.types(hires)
  player.orders(numbers)
  _ = player.types("\r")
  steps = player.watches(3)
  expect steps[..2].all(step => not step.shows("Injuries") and not step.shows("hurt"))
  expect steps[2].shows("Injuries cost {injuries}. ←→ step") and not steps[2].shows("hurt")
  expect player.types("\r").shows("Damages -{damages}")
}

// Returns what a step of a replay says that its injuries cost. Those have to be its last words.
fn injuries_in(screen: Screen) -> Int? {
  (_, rest) = screen.unwrapped().cut_text("Injuries cost ")
  (cost, some(_)) = (try rest).cut_text(". ←→ step") else panic("the key row comes next")
  cost.to_int() else panic("it's a number")
}

test "the injuries that a replay names add up to what's charged for them, in any job" {
  var named = List<Int>()
  for seed in 0..400 {
    id = Id.all[seed % Id.all.size]
    played = careless_job(id, u64(seed))
    for position in collapse_days(played) {
      (morning, night) = (played.site_at(position), played.left_by(position))
      var player = Player(id, moves: played.moves[..position + 1])
      _ = player.types("r")
      costs = player.watches(night.collapse.size).map(screen => injuries_in(screen))

      // The rest of the day's damages are for clearing up, and for the neighbors.
      rest = night.falls[morning.falls.size..].sum(fall => {
        morning.pieces[fall.piece].own_weight().abs() + (fall.damage()?.cost else 0)
      })

      expect costs.sum(cost => cost else 0) == night.ledger.damages - morning.ledger.damages - rest
      for i, step in night.collapse {
        crews = step.falls.filter_map(fall => step.before[fall.piece].worker)
        expect (costs[i] is none) == crews.all(trade => trade is :giant)
      }

      named += costs.filter_map(cost => cost)
    }
  }

  expect named.size >= 10 and Set.of(named).size >= 2
}
