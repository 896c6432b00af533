import random
import ./arrows { Direction }
import ./campaign { Campaign, Outcome }
import ./desk { Desk }
import ./job { Job }
import ./play/player { Player, down, escape, foremans_price, left, right, screen_after, up }
import ./props
import ./replay
import ./sample_jobs { careless_job }
import ./site { Move }

test "a job opens on its top piece, with all of its advice" {
  id = each(Id.all)
  screen = screen_after(id, "")
  expect id.contract().advice.words().all(word => screen.shows(word))
  expect screen_after(:dovecote, "").shows("#9 weathercock")
}

test "the advice comes back when the cursor moves" {
  expect not screen_after(:watchpost, "c").shows("Pick the rotten post")
  expect screen_after(:watchpost, "c{each(down, "\t")}").shows("Pick the rotten post")
}

test "hiring, ordering and working a day" {
  var player = Player(:dovecote)
  expect player.types("x").shows("Press c to hire one")
  expect player.types("cx").shows("carpenter on it, to earn 8")
  screen = player.types("\r")
  expect screen.shows("salvage brought in 8, and wages and toll took 9")
  expect screen.shows("Day 2, 8 left") and not screen.shows("»†>")
  expect player.types("u").shows("»†>")
}

test "nobody is told to hire the giant for a piece that's out of his reach" {
  expect screen_after(:belfry, "X").shows("The giant can't reach that high.")
}

test "the panel shows each load against its strength, now and tonight" {
  expect screen_after(:watchpost, "\t\t").shows("push 13/14 93% 13")
  expect screen_after(:watchpost, "cx\t\t").shows("push 15/14 108% 11")
}

test "tonight's view marks what will be left with no path to the ground" {
  screen = screen_after(:dovecote, "cc\tx\txv\t")
  expect screen.shows("TONIGHT") and screen.shows("loose") and screen.shows("═!═")
}

test "the panel warns that the weathercock will be loose tonight, without its rafters" {
  var player = Player(:dovecote)
  screen = player.types("cc{"\t".repeat(7)}x\tx\t")
  expect screen.shows_all(["#9 weathercock", "It will be loose tonight."])
}

// Returns each piece that the arrows alone lead to, from the one that's picked.
fn reached_by_arrows(start: Desk) -> Set<Size> {
  var reached = Set.of([start.selected]), pending: List<Desk> = [start]
  while pending.pop() is some(from) {
    for direction in Direction.all {
      var moved = copy from
      moved.move_cursor(direction)
      if reached.has(moved.selected) { continue }
      reached.add(moved.selected)
      pending.push(moved)
    }
  }

  reached
}

test "the arrows reach every piece" {
  start = Player(each(Id.all)).desk()
  expect reached_by_arrows(start).size == start.pieces().size
}

test "the arrows lead from each piece of the perch to each other, once it has a prop" {
  var player = Player(:perch)
  expect player.types("fffff").shows("The foreman set a prop.")
  for _ in 0..18 {
    expect reached_by_arrows(player.desk()).size == 18
    _ = player.types("\t")
  }
}

test "the arrows and hjkl go the way that they point" {
  keys = each([down, down, left, up, right], ["j", "j", "h", "k", "l"])
  var player = Player(:dovecote)
  for i, number in [6, 3, 1, 4, 3] { expect player.types(keys[i]).shows("#{number} timber") }
}

test "a small terminal gets a request for more room" {
  var player = Player(:dovecote, each((79, 24), (80, 23)))
  expect player.types("").shows("at least 80 by 24")
}

test "Enter at the request for more room doesn't work a day" {
  var player = Player(:dovecote, (70, 20))
  expect player.types("\r\r\r").shows("at least 80 by 24")
  player.session.resize((80, 24))
  expect player.types("").shows("Day 1, 9 left")
}

test "a prop is previewed, and then set alongside the rotten post" {
  var player = Player(:watchpost)
  expect player.types("p").shows("Press c to hire one")
  expect player.types("c\t\t").shows("push 13/14")
  preview = player.types("p")
  expect preview.shows_all(["§ ┊", "push 4/14"])
  expect player.desk().job.moves.size == 1

  expect player.types("\r").shows("1 in the yard")
  expect player.desk().job.moves.last() == :prop(props.place((26, 0), (26, 1)))
}

test "the places for a prop go round, and Esc sets none" {
  var player = Player(:watchpost)
  expect player.types("c\t\tp{right}").shows("Place 2 of 2")
  expect player.types("p").shows("Place 1 of 2")
  expect player.types(escape).shows("2 in the yard") and player.desk().mode is :ordering
  expect screen_after(:dovecote, "cp").shows("no props left")
}

test "the yard replaces a prop that's lost" {
  var player = Player(:tollgate)
  _ = player.types("cmm")
  player.picks(8)
  expect player.types("p\r").shows("1 in the yard")
  expect player.works([[7, 5]]).shows("2 in the yard")
  expect player.desk().pieces().last()?.fate == :fallen
}

test "a carpenter who has set a prop isn't said to have work that can be called off" {
  advice = "He has set a prop today. Undo it, or send him home tomorrow."
  var player = Player(:watchpost)
  expect player.types("c\t\tp\rC").shows_all([advice, "Purse 33"])
  player.orders([9])
  expect player.types("C").shows_all([advice, "Purse 33"])
  expect player.types("uuC").shows("You sent a carpenter home.")
}

test "with a prop set, a second carpenter goes home once an order is called off" {
  var player = Player(:watchpost)
  _ = player.types("cc\t\tp\r")
  player.orders([9, 8])
  expect player.types("C").shows("They have work today. Call it off first.")
  expect player.types("xC").shows("You sent a carpenter home.")
}

// Returns any of the game's keys but q.
fn any_key(edit rng: random.Rng) -> Text {
  keys = "x X c m g C M G p f F u U r R y ? i v \t \r \r h j k l {escape}".split(' ').list() + [" "]
  keys[rng.below(keys.size)]
}

test "while the terminal is too small for the game, nothing changes in it, and q quits" (
  id: Id,
  seed: u64,
) {
  var player = Player(id, moves: careless_job(id, seed).moves), rng = random.new(seed)
  for _ in 0..rng.below(8) { _ = player.types(any_key(edit rng)) }
  (screen, before) = (player.types(""), copy player.app)

  player.session.resize([(79, 24), (80, 23), (200, 10), (1, 1)][rng.below(4)])
  for _ in 0..10 {
    _ = player.types(any_key(edit rng))
    player.session.advance(replay.tick)
    expect player.app == before
  }

  player.session.resize((80, 24))
  expect player.types("") == screen
  player.session.resize((40, 10))
  _ = player.types("q")
  expect player.session.has_quit()
}

test "no keys can crash the game, at any size" (
  id: Id,
  seed: u64,
  columns: u8,
  rows: u8,
  is_under_way: Bool,
) {
  moves = if is_under_way { careless_job(id, seed).moves } else { [] }
  var player = Player(id, moves: moves), rng = random.new(seed)
  for round in 0..15 {
    // A terminal that's too small takes no keys, so some rounds are at a size that does.
    player.session.resize(if round % 3 == 2 { (80, 24) } else { (70 + columns / 2, 20 + rows / 6) })
    for _ in 0..4 { player.session.send_keys(any_key(edit rng)) }

    player.session.advance(replay.tick)
    expect not player.types("").text.is_blank()
  }
}

test "both pages of help fit on the screen, and the keys don't reach the job" {
  var player = Player(:dovecote)
  expect player.types("?").shows("q quits.")
  expect player.types("c").shows("paid 40 for each piece that they fall with.")
  expect player.types("c").shows("The Dovecote") and player.desk().job.moves.is_empty()
}

test "the key row has U, f and F at the smallest size, and the help has them, the price, i and v" {
  var player = Player(:dovecote)
  row = player.types("").text.lines()[23].trim()
  expect row == "←↑↓→ pick  x remove  p prop  Enter work  u undo  U redo  f/F foreman  ? help"
  page = player.types("?")
  expect page.shows_all(["F Ask the foreman", "f Let him make the next move"])
  expect page.shows_all([
    foremans_price,
    "U Redo an undone move",
    "i Show each member's",
    "v View the tower",
  ])
}

// `finish` plays the open job to its end, and `relaunch` ends the game and starts the next.
type Act = key(Key) | finish | relaunch

// One carpenter takes these pieces down on each day. They're numbered from 1.
fn carpenters_moves(days: List<List<Int>>) -> List<Move> {
  var moves: List<Move> = [:hire(:carpenter)]
  for day in days {
    moves += day.map(number => Move.order(number - 1, :carpenter)) + [:end_day]
  }

  moves
}

// Returns some ways to finish a contract. In the Dovecote's last, only the first day drops
// anything.
fn endings(id: Id) -> List<List<Move>> {
  plan = id.contract().foremans_moves()
  if id is not :dovecote { return [plan] }
  [
    plan,
    carpenters_moves([[9, 8], [7, 6], [5, 4], [3, 2], [1]]),
    carpenters_moves([[1]]),
    carpenters_moves([[5], [2]]),
    carpenters_moves([[8, 7], [6, 5], [4, 3], [2, 1]]),
  ]
}

// Finishes, leaves, undoes and restarts the jobs of a new campaign at random. `check` is given the
// game before each act, the act, and the game after it.
fn wander(seed: u64, check: fn(App, Act, App)) {
  keys: List<Key> =
    [:enter, :enter, :escape, :up, :up, :down] + "uUrRRyyn?c".char_list().map(it => Key.char(it))
  acts = keys.map(key => Act.key(key)) + [:finish, :finish, :finish, :finish, :relaunch]
  var app = App.new(Campaign.new()), rng = random.new(seed)
  for _ in 0..100 {
    (before, act) = (copy app, acts[rng.below(acts.size)])
    match act {
      :key(key) => press(edit app, key)
      :finish => app.change_desk((edit it) => {
        made = copy it.job.moves
        ways = endings(before.chosen).filter(way => way.first_items(made.size) == made)
        if rng.choice(ways) is some(way) {
          for move in way[made.size..] { it.play(move) }
        }
      })
      :relaunch => app = App.new(app.campaign)
    }

    check(before, act, app)
  }
}

test "a job opens just as it was left, finished or not, until it's started again" (seed: u64) {
  var left_as = Map<Id, Job>()
  wander(seed, (before, _, after) => {
    open = after.desk else return
    if before.desk is none {
      expect open.job == (left_as.get(after.chosen) else Job.new(open.contract.terms))
    }

    left_as[after.chosen] = open.job
  })
}

// Returns the result of the open job, if it's finished.
fn result_in(app: App) -> Outcome? {
  open = try app.desk
  if open.job.site.is_finished() { campaign.outcome(open.contract, open.job) } else { none }
}

test "the record is the best of the safe jobs, and of the wrecks that were left finished" (
  seed: u64,
) {
  var counted = List<(Id, Outcome)>()
  wander(seed, (before, act, after) => {
    starts_again =
      act == :key(:char('y')) and before.help is none and before.desk?.mode == :confirming_restart
    if (after.desk is none or starts_again) and result_in(before) is some(left_with) {
      counted.push((before.chosen, left_with))
    }

    if after.desk is some(open)
        and open.job.site.falls.is_empty()
        and result_in(after) is some(safe) {
      counted.push((after.chosen, safe))
    }

    for id in Id.all {
      results = counted.filter(it => it.0 == id).map(it => it.1)
      expect after.campaign.best.get(id) == results.max_by(it => (it.stars, it.profit))
    }
  })
}

test "undo and redo, in any mix, go through just the jobs that were played" (id: Id, seed: u64) {
  moves = careless_job(id, seed).moves
  var player = Player(id), rng = random.new(seed)
  var jobs: List<Job> = [player.desk().job]
  for move in moves {
    maker: job.Maker = if rng.below(3) == 0 { :foreman } else { :player }
    player.app.change_desk((edit it) => it.play(move, maker))
    jobs.push(player.desk().job)
  }

  var made = moves.size
  for round in 0..5 {
    goal = if round == 4 { moves.size } else { rng.below(moves.size + 1) }
    while made != goal {
      if player.desk().mode is :replaying(_, _) { press(edit player.app, :enter) }
      is_redo = made < goal
      press(edit player.app, :char(if is_redo { 'U' } else { 'u' }))
      made += if is_redo { 1 } else { -1 }
      expect player.desk().job == jobs[made]
      expect player.app.campaign.place_in(id) == jobs[made].moves
      expect player.app.campaign.help_in(id) == jobs[made].by_foreman

      has_dropped = is_redo and jobs[made].site.falls != jobs[made - 1].site.falls
      expect (player.desk().mode is :replaying(_, _)) == has_dropped
    }
  }
}
