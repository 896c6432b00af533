// Finds the richest finish that the foreman's choices allow, and the crews to hire for it.
//
// It's never cut short, by a clock or by a count, or a job's answer could change with the machine
// or in the middle of a way. What keeps it quick is that he has few choices.
import ./choices { Choice, TowerWithOrders }
import ./contract { Contract }
import ./crew { Trade }
import ./piece { Piece }
import ./props { Place }
import ./site { Move, Site }

// A number for each trade, in the order of `Trade.all`.
type ByTrade = [Int; 3]

fn by_trade(count: fn(Trade) -> Int) -> ByTrade {
  [count(:carpenter), count(:mason), count(:giant)]
}

// One of a tower's choices, and the number of the tower that it leaves.
data Link { choice: Choice, next: Size }

// All that the rest of a job depends on, apart from the purse.
data Stage { tower: Size, crews: ByTrade, props_set_today: Int = 0 }

// A way to reach a stage, by one `link` more than the `previous` route. `kept` counts the player's
// orders that its first day carries out, which settles a tie.
data Route { stage: Stage, purse: Int, kept: Int? = none, previous: Size? = none, link: Size = 0 }

fn Route.beats(self, other: Route) -> Bool {
  (@purse, @kept else 0) > (other.purse, other.kept else 0)
}

// The towers that have been met, and their choices. Working those out is the slow part, so several
// searches of one contract can share them. That changes no answer.
pub type Search {
  contract: read Contract,
  towers: List<List<Piece>> = [],
  numbers: Map<List<Piece>, Size> = Map(),
  links: Map<Size, List<Link>> = Map(),
}

pub fn Search.new(contract: Contract) -> Search { Search { contract } }

// Returns the moves of the richest finish, if there's any.
pub fn Search.finish(edit self, start: Site) -> List<Move>? {
  first = Stage {
    tower: @number_of(start.pieces),
    crews: by_trade(trade => start.hired(trade)),
    props_set_today: start.props_set_today,
  }

  var routes: List<Route> = [Route { stage: first, purse: start.ledger.purse() }]
  var best = Map.of_pairs([(first, Size(0))]), richest: Size? = none, pending = Deque<Size>()
  pending.push_back(0)
  while pending.pop_front() is some(at) {
    // More money never closes a choice, so only the best route to each stage is followed.
    route = routes[at]
    if best[route.stage] != at { continue }
    if @towers[route.stage.tower].all(it => it.is_prop()) {
      if richest is some(rival) and not route.beats(routes[rival]) { continue }
      richest = at
      continue
    }

    @explore(route.stage.tower)
    for next in @routes_from(route, at, start) {
      if best.get(next.stage) is some(rival) and not next.beats(routes[rival]) { continue }
      best[next.stage] = routes.size
      pending.push_back(routes.size)
      routes.push(next)
    }
  }

  @moves_to(try richest, routes, start)
}

fn Search.number_of(edit self, pieces: [Piece]) -> Size {
  tower = pieces.filter(it => it.is_standing()).map(it => Piece { ..it, worker: none })
  number = @numbers.get_or_insert(tower, @towers.size)
  if number == @towers.size { @towers.push(tower) }
  number
}

fn Search.explore(edit self, tower: Size) {
  if @links.has(tower) { return }
  var links = List<Link>()
  for choice in choices.for_tower(@contract, @towers[tower]) {
    left = match choice {
      :set(place) => @towers[tower] + [place.prop()]
      :work(ordered) => site.tonight(ordered)
    }

    links.push(Link { choice, next: @number_of(left) })
  }

  @links[tower] = links
}

// Returns each route that's one link longer than the one `at` that position, and can be paid for.
fn Search.routes_from(self, route: Route, at: Size, start: Site) -> List<Route> {
  var routes = List<Route>()
  for position, link in @links[route.stage.tower] {
    longer = Route { ..route, previous: at, link: position }
    match link.choice {
      // The carpenter for a prop is counted with the rest of that day's crews.
      :set(_) => if props.price <= route.purse {
        props_set_today = route.stage.props_set_today + 1
        stage = Stage { ..route.stage, tower: link.next, props_set_today }
        routes.push(Route { ..longer, stage, purse: route.purse - props.price })
      }
      :work(ordered) => for crews in crews_for(ordered, route.stage, start) {
        cost = start.terms.toll + pay_for(crews, route.stage.crews)
        if cost > route.purse { continue }
        routes.push(Route {
          ..longer,
          stage: Stage { tower: link.next, crews },
          purse: route.purse - cost + ordered.sum(piece => site.salvage_from(piece)),
          kept: route.kept else orders_kept(ordered, start),
        })
      }
    }
  }

  routes
}

// Returns a day's wages, with the fees of the crews that weren't there before.
fn pay_for(crews: ByTrade, before: ByTrade) -> Int {
  Trade.all.sum(trade => {
    count = crews[Int(trade)]
    count * trade.wage + max(count - before[Int(trade)], 0) * trade.fee
  })
}

fn orders_kept(ordered: TowerWithOrders, start: Site) -> Int {
  ordered.count(piece => piece.worker is not none and start.pieces.has(piece))
}

// Returns the crews that are worth trying for a day: the fewest that can do it, and those along
// with any idle ones that cost less to keep than to hire again.
fn crews_for(ordered: TowerWithOrders, stage: Stage, start: Site) -> List<ByTrade> {
  fewest = by_trade(trade => {
    propping = if trade is :carpenter { stage.props_set_today } else { 0 }
    (ordered.count(it => it.worker == trade) + propping).ceil_div(trade.jobs)
  })

  if Trade.all.any(trade => fewest[Int(trade)] > start.in_town(trade)) { return [] }
  var options: List<ByTrade> = [fewest]
  for i, trade in Trade.all {
    if trade.wage >= trade.fee { continue }
    for option in copy options {
      for count in fewest[i] + 1..=stage.crews[i] {
        options.push(by_trade(it => if it == trade { count } else { option[Int(it)] }))
      }
    }
  }

  options
}

// Returns the moves that follow the route at `end`, from the start.
fn Search.moves_to(self, end: Size, routes: [Route], start: Site) -> List<Move> {
  var steps = List<(Link, ByTrade)>(), route = routes[end]
  while route.previous is some(at) {
    steps.push((@links[routes[at].stage.tower][route.link], route.stage.crews))
    route = routes[at]
  }

  var moves = List<Move>(), current = copy start, places = List<Place>()
  for (link, crews) in steps.reversed() {
    match link.choice {
      :set(place) => places.push(place)
      :work(ordered) => for move in moves_for(ordered, crews, replace(edit places, []), current) {
        current = current.after(move) catch e { panic("the foreman's way is refused: {e.message}") }
        moves.push(move)
      }
    }
  }

  moves
}

// Returns the moves that give a site the day's crews, props and orders, and then work it.
fn moves_for(
  ordered: TowerWithOrders,
  crews: ByTrade,
  places: [Place],
  current: Site,
) -> List<Move> {
  var cancels = List<Move>(), orders = List<Move>()
  for i, piece in reverse current.pieces + places.map(place => place.prop()) {
    wanted = ordered.first_where(it => piece.is_standing() and it.shape == piece.shape)?.worker
    if wanted == piece.worker { continue }
    if piece.worker is not none { cancels.push(:cancel(i)) }
    if wanted is some(trade) { orders.push(:order(i, trade)) }
  }

  var staffing = List<Move>()
  for i, trade in Trade.all {
    for _ in crews[i]..current.hired(trade) { staffing.push(:dismiss(trade)) }
    for _ in current.hired(trade)..crews[i] { staffing.push(:hire(trade)) }
  }

  cancels + staffing + places.map(place => Move.prop(place)) + orders + [:end_day]
}
