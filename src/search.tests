import ./sample_jobs { careless_job }
import ./towers { Id }

// Returns the profit of the search's finish, once it has been played with nothing more falling.
fn profit_found(id: Id, start: Site) -> Int? {
  contract = id.contract()
  var search = Search.new(contract), current = copy start
  for move in try search.finish(start) { current = current.after(move) }
  expect current.is_finished() and current.falls == start.falls
  current.ledger.profit()
}

// A slow model, which knows only the rules of a day. It tries every move but a prop, from
// everywhere that it gets to with nothing more falling, and returns the best profit.
fn richest_without_props(start: Site) -> Int? {
  var moves: List<Move> = [:end_day]
  for trade in Trade.all { moves += [Move.hire(trade), Move.dismiss(trade)] }
  for i, piece in start.pieces {
    if piece.is_standing() {
      moves += Trade.all.map(trade => Move.order(i, trade)) + [:cancel(i)]
    }
  }

  var purses = Map<(List<Piece>, List<Int>, Int), Int>(), pending = Deque<Site>()
  var profits = List<Int>()
  pending.push_back(start)
  while pending.pop_front() is some(current) {
    for move in moves {
      next = current.after(move) catch _ { continue }
      if next.falls.size > start.falls.size { continue }
      standing = next.pieces.filter(it => it.is_standing())
      key = (standing, Trade.all.map(trade => next.hired(trade)), next.props_set_today)
      if purses.get(key) is some(purse) and purse >= next.ledger.purse() { continue }
      purses[key] = next.ledger.purse()
      if next.is_finished() { profits.push(next.ledger.profit()) } else { pending.push_back(next) }
    }
  }

  profits.max()
}

// Returns sites from careless jobs, each from just after it came down to six pieces or later.
fn endgames(id: Id, count: Size) -> List<Site> {
  var found = List<Site>(), seed = 0
  while found.size < count {
    job = careless_job(id, u64(seed))
    sites = List
      .filled_by(job.moves.size, i => copy job.left_by(i))
      .filter(it => not it.is_finished() and it.pieces.count(piece => piece.is_standing()) <= 6)
    if not sites.is_empty() { found.push(sites[seed % min(sites.size, 8)]) }
    seed += 1
  }

  found
}

test "with six pieces or fewer, he does as well as any finish that sets no new prop" {
  set_time_limit(120s)
  id = each(Id.all)
  var finishes = 0
  for start in endgames(id, 20) {
    found = profit_found(id, start)
    richest = richest_without_props(start) else continue
    expect found is some(profit) and profit >= richest
    finishes += 1
  }

  expect finishes >= 5
}
