// The help, the terminal's size, and the whole game under random keys. The tests of each part of
// the game are in play/.
import random
import ./campaign { Campaign, Outcome }
import ./job { Job }
import ./play/player { Player, escape, foremans_price }
import ./replay
import ./sample_jobs { careless_job }
import ./site { Move }

test "a small terminal gets a request for more room" {
  var player = Player(:dovecote, each((79, 24), (80, 23)))
  expect player.types("").shows("at least 80 by 24")
}

test "Enter at the request for more room doesn't work a day" {
  var player = Player(:dovecote, (70, 20))
  expect player.types("\r\r\r").shows("at least 80 by 24")
  player.session.resize((80, 24))
  expect player.types("").shows("Day 1, 9 left")
}

// Returns any of the game's keys but q.
fn any_key(edit rng: random.Rng) -> Text {
  keys = "x X c m g C M G p f F u U r R y ? i v \t \r \r h j k l {escape}".split(' ').list() + [" "]
  keys[rng.below(keys.size)]
}

test "while the terminal is too small for the game, nothing changes in it, and q quits" (
  id: Id,
  seed: u64,
) {
  var player = Player(id, moves: careless_job(id, seed).moves), rng = random.new(seed)
  for _ in 0..rng.below(8) { _ = player.types(any_key(edit rng)) }
  (screen, before) = (player.types(""), copy player.app)

  player.session.resize([(79, 24), (80, 23), (200, 10), (1, 1)][rng.below(4)])
  for _ in 0..10 {
    _ = player.types(any_key(edit rng))
    player.session.advance(replay.tick)
    expect player.app == before
  }

  player.session.resize((80, 24))
  expect player.types("") == screen
  player.session.resize((40, 10))
  _ = player.types("q")
  expect player.session.has_quit()
}

test "no keys can crash the game, at any size" (
  id: Id,
  seed: u64,
  columns: u8,
  rows: u8,
  is_under_way: Bool,
) {
  moves = if is_under_way { careless_job(id, seed).moves } else { [] }
  var player = Player(id, moves: moves), rng = random.new(seed)
  for round in 0..15 {
    // A terminal that's too small takes no keys, so some rounds are at a size that does.
    player.session.resize(if round % 3 == 2 { (80, 24) } else { (70 + columns / 2, 20 + rows / 6) })
    for _ in 0..4 { player.session.send_keys(any_key(edit rng)) }

    player.session.advance(replay.tick)
    expect not player.types("").text.is_blank()
  }
}

test "both pages of help fit on the screen, and the keys don't reach the job" {
  var player = Player(:dovecote)
  expect player.types("?").shows("q quits.")
  expect player.types("c").shows("paid 40 for each piece that they fall with.")
  expect player.types("c").shows("The Dovecote") and player.desk().job.moves.is_empty()
}

test "the key row has U, f and F at the smallest size, and the help has them, the price, i and v" {
  var player = Player(:dovecote)
  row = player.types("").text.lines()[23].trim()
  expect row == "←↑↓→ pick  x remove  p prop  Enter work  u undo  U redo  f/F foreman  ? help"
  page = player.types("?")
  expect page.shows_all(["F Ask the foreman", "f Let him make the next move"])
  expect page.shows_all([
    foremans_price,
    "U Redo an undone move",
    "i Show each member's",
    "v View the tower",
  ])
}

// `finish` plays the open job to its end, and `relaunch` ends the game and starts the next.
type Act = key(Key) | finish | relaunch

// One carpenter takes these pieces down on each day. They're numbered from 1.
fn carpenters_moves(days: List<List<Int>>) -> List<Move> {
  var moves: List<Move> = [:hire(:carpenter)]
  for day in days {
    moves += day.map(number => Move.order(number - 1, :carpenter)) + [:end_day]
  }

  moves
}

// Returns some ways to finish a contract. In the Dovecote's last, only the first day drops
// anything.
fn endings(id: Id) -> List<List<Move>> {
  plan = id.contract().foremans_moves()
  if id is not :dovecote { return [plan] }
  [
    plan,
    carpenters_moves([[9, 8], [7, 6], [5, 4], [3, 2], [1]]),
    carpenters_moves([[1]]),
    carpenters_moves([[5], [2]]),
    carpenters_moves([[8, 7], [6, 5], [4, 3], [2, 1]]),
  ]
}

// Finishes, leaves, undoes and restarts the jobs of a new campaign at random. `check` is given the
// game before each act, the act, and the game after it.
fn wander(seed: u64, check: fn(App, Act, App)) {
  keys: List<Key> =
    [:enter, :enter, :escape, :up, :up, :down] + "uUrRRyyn?c".char_list().map(it => Key.char(it))
  acts = keys.map(key => Act.key(key)) + [:finish, :finish, :finish, :finish, :relaunch]
  var app = App.new(Campaign.new()), rng = random.new(seed)
  for _ in 0..100 {
    (before, act) = (copy app, acts[rng.below(acts.size)])
    match act {
      :key(key) => press(edit app, key)
      :finish => app.change_desk((edit it) => {
        made = copy it.job.moves
        ways = endings(before.chosen).filter(way => way.first_items(made.size) == made)
        if rng.choice(ways) is some(way) {
          for move in way[made.size..] { it.play(move) }
        }
      })
      :relaunch => app = App.new(app.campaign)
    }

    check(before, act, app)
  }
}

test "a job opens just as it was left, finished or not, until it's started again" (seed: u64) {
  var left_as = Map<Id, Job>()
  wander(seed, (before, _, after) => {
    open = after.desk else return
    if before.desk is none {
      expect open.job == (left_as.get(after.chosen) else Job.new(open.contract.terms))
    }

    left_as[after.chosen] = open.job
  })
}

// Returns the result of the open job, if it's finished.
fn result_in(app: App) -> Outcome? {
  open = try app.desk
  if open.job.site.is_finished() { campaign.outcome(open.contract, open.job) } else { none }
}

test "the record is the best of the safe jobs, and of the wrecks that were left finished" (
  seed: u64,
) {
  var counted = List<(Id, Outcome)>()
  wander(seed, (before, act, after) => {
    starts_again =
      act == :key(:char('y')) and before.help is none and before.desk?.mode == :confirming_restart
    if (after.desk is none or starts_again) and result_in(before) is some(left_with) {
      counted.push((before.chosen, left_with))
    }

    if after.desk is some(open)
        and open.job.site.falls.is_empty()
        and result_in(after) is some(safe) {
      counted.push((after.chosen, safe))
    }

    for id in Id.all {
      results = counted.filter(it => it.0 == id).map(it => it.1)
      expect after.campaign.best.get(id) == results.max_by(it => (it.stars, it.profit))
    }
  })
}

test "undo and redo, in any mix, go through just the jobs that were played" (id: Id, seed: u64) {
  moves = careless_job(id, seed).moves
  var player = Player(id), rng = random.new(seed)
  var jobs: List<Job> = [player.desk().job]
  for move in moves {
    maker: job.Maker = if rng.below(3) == 0 { :foreman } else { :player }
    player.app.change_desk((edit it) => it.play(move, maker))
    jobs.push(player.desk().job)
  }

  var made = moves.size
  for round in 0..5 {
    goal = if round == 4 { moves.size } else { rng.below(moves.size + 1) }
    while made != goal {
      if player.desk().mode is :replaying(_, _) { press(edit player.app, :enter) }
      is_redo = made < goal
      press(edit player.app, :char(if is_redo { 'U' } else { 'u' }))
      made += if is_redo { 1 } else { -1 }
      expect player.desk().job == jobs[made]
      expect player.app.campaign.moves_in(id) == jobs[made].moves
      expect player.app.campaign.by_foreman_in(id) == jobs[made].by_foreman

      has_dropped = is_redo and jobs[made].site.falls != jobs[made - 1].site.falls
      expect (player.desk().mode is :replaying(_, _)) == has_dropped
    }
  }
}
