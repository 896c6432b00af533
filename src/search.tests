import ./job { Job }
import ./sample_jobs { careless_job, strayed_on_day }
import ./towers { Id }

// Returns the profit of the search's finish, once it has been played with nothing more falling.
fn profit_found(id: Id, start: Site) -> Int? {
  contract = id.contract()
  var search = Search.new(contract), current = copy start
  for move in try search.finish(start) { current = current.after(move) }
  expect current.is_finished() and current.falls == start.falls
  current.ledger.profit()
}

// A slow model, which knows only the rules of a day. It tries every move but a prop, from
// everywhere that it gets to with nothing more falling, and returns the best profit.
fn richest_without_props(start: Site) -> Int? {
  var moves: List<Move> = [:end_day]
  for trade in Trade.all { moves += [Move.hire(trade), Move.dismiss(trade)] }
  for i, piece in start.pieces {
    if piece.is_standing() {
      moves += Trade.all.map(trade => Move.order(i, trade)) + [:cancel(i)]
    }
  }

  var purses = Map<(List<Piece>, List<Int>, Int), Int>(), pending = Deque<Site>()
  var profits = List<Int>()
  pending.push_back(start)
  while pending.pop_front() is some(current) {
    for move in moves {
      next = current.after(move) catch _ { continue }
      if next.falls.size > start.falls.size { continue }
      standing = next.pieces.filter(it => it.is_standing())
      key = (standing, Trade.all.map(trade => next.hired(trade)), next.props_set_today)
      if purses.get(key) is some(purse) and purse >= next.ledger.purse() { continue }
      purses[key] = next.ledger.purse()
      if next.is_finished() { profits.push(next.ledger.profit()) } else { pending.push_back(next) }
    }
  }

  profits.max()
}

// Returns sites from careless jobs, each from just after it came down to six pieces or later.
fn endgames(id: Id, count: Size) -> List<Site> {
  var found = List<Site>(), seed = 0
  while found.size < count {
    job = careless_job(id, u64(seed))
    sites = List
      .filled_by(job.moves.size, i => copy job.left_by(i))
      .filter(it => not it.is_finished() and it.pieces.count(piece => piece.is_standing()) <= 6)
    if not sites.is_empty() { found.push(sites[seed % min(sites.size, 8)]) }
    seed += 1
  }

  found
}

test "with six pieces or fewer, he does as well as any finish that sets no new prop" {
  set_time_limit(120s)
  id = each(Id.all)
  var finishes = 0
  for start in endgames(id, 20) {
    found = profit_found(id, start)
    richest = richest_without_props(start) else continue
    expect found is some(profit) and profit >= richest
    finishes += 1
  }

  expect finishes >= 5
}

// A slow model of going on with the plan from one of its days. Each day, it calls off any orders,
// gets the crews that the plan has, sets those of its props that are missing and gives its orders.
// Returns none if a move is refused or anything falls.
fn profit_by_plan(contract: Contract, first_day: Size, start: Site) -> Int? {
  var current = copy start, planned = Site.new(contract.terms), today = List<Move>()
  for move in contract.foremans_moves() {
    planned = planned.after(move)
    if move is :order(_, _) or (move is :prop(place) and not current.pieces.has(place.prop())) {
      today.push(move)
    }

    if move is not :end_day { continue }
    var moves = List<Move>()
    for i, piece in current.pieces {
      if piece.worker is not none { moves.push(:cancel(i)) }
    }

    for trade in Trade.all {
      for _ in planned.hired(trade)..current.hired(trade) { moves.push(:dismiss(trade)) }
      for _ in current.hired(trade)..planned.hired(trade) { moves.push(:hire(trade)) }
    }

    moves += replace(edit today, []) + [:end_day]
    if planned.day - 2 < first_day { continue }
    for next in moves {
      current = current.after(next) catch _ { return none }
    }
  }

  if current.falls == start.falls { current.ledger.profit() } else { none }
}

test "he does as well as going on with his plan, from any time on any of its days" {
  set_time_limit(120s)
  id = each(Id.all)
  contract = id.contract()
  var possible = 0
  for day in 0..contract.plan.size {
    for seed in 0..8 {
      start = strayed_on_day(id, day, u64(seed + 8 * day)).site
      least = profit_by_plan(contract, day, start) else continue
      expect profit_found(id, start) is some(profit) and profit >= least
      possible += 1
    }
  }

  expect possible >= 3 * contract.plan.size
}

test "when no day is safe, he finds a prop that isn't in his plan" {
  given = each(Id.watchpost, Id.tollgate).contract()
  bare = Contract { ..given, plan: given.plan.map(day => contract.Day { ..day, props: [] }) }
  var search = Search.new(bare)
  moves = search.finish(Site.new(bare.terms)) else []
  expect moves.any(move => move is :prop(_))
  expect Job.replayed(bare.terms, moves).site.is_finished_safely()
}

test "he waits a day if props have used up the carpenters' time" {
  given = Id.watchpost.contract()
  alongside = given.plan[0].props + [props.place((14, 0), (14, 1))]
  short_handed = Contract { ..given, terms: site.Terms { ..given.terms, for_hire: [:carpenter] } }
  moves = [Move.hire(:carpenter)] + alongside.map(place => Move.prop(place))
  var search = Search.new(short_handed)
  found = search.finish(Job.replayed(short_handed.terms, moves).site)
  expect found is some(way) and way[0] == :end_day
}
