// What the foreman thinks of doing next with a tower. A tower here is just what's standing, with no
// orders on it.
//
// The choices depend on nothing but the contract and the tower: not on the purse, the crews or how
// it got that way. So whoever makes a move of his best way, the rest of it is still his best.
import ./collapse
import ./contract { Contract }
import ./crew { Trade }
import ./piece { Piece }
import ./props { Place }
import ./site { Terms }
import ./strain

// With this many pieces standing or fewer, props included, he thinks of every day's work.
const few_pieces = 6

// A day's work is given as the tower with that day's orders on it.
pub type TowerWithOrders = List<Piece>
pub type Choice = set(Place) | work(TowerWithOrders)

// `piece` is a position in the tower.
data Order { piece: Size, trade: Trade }

// No day among them drops anything, or has more orders than the town's crews could carry out.
pub fn for_tower(contract: Contract, tower: [Piece]) -> List<Choice> {
  terms = contract.terms
  tried = if tower.size <= few_pieces {
    every_day(terms, tower)
  } else {
    plan_days(contract, tower)
  }

  days = tried.filter(ordered => is_safe(ordered))
  var places = plan_props(contract, tower)
  is_stuck = not days.any(ordered => ordered.any(it => it.worker is not none and not it.is_prop()))
  if is_stuck and best_prop(contract, tower) is some(place) { places.push_unique(place) }
  days.map(ordered => Choice.work(ordered)) + places.map(place => Choice.set(place))
}

fn is_safe(ordered: TowerWithOrders) -> Bool {
  collapse.stands(site.tonight(ordered)) and collapse.stands(ordered)
}

// Includes the day with no orders, on which a bare prop goes back to the yard.
fn every_day(terms: Terms, tower: [Piece]) -> List<TowerWithOrders> {
  var all: List<TowerWithOrders> = [tower]
  for piece in 0..tower.size {
    orders = Trade.all.map(trade => Order { piece, trade })
    all += all.flat_map(ordered => orders.filter_map(order => with_order(terms, ordered, order)))
  }

  all
}

// Returns the days that take the next few pieces of his plan. One of them is the plan's own day,
// and one takes nothing, for when props have used up the carpenters' time. The rest are tried again
// with orders for any props that aren't his plan's, which may be in its way.
fn plan_days(contract: Contract, tower: [Piece]) -> List<TowerWithOrders> {
  planned = contract.plan.flat_map(day => day.props).map(place => place.prop().shape)
  strays = positions_in(tower)
    .filter(i => tower[i].is_prop() and not planned.has(tower[i].shape))
    .map(piece => Order { piece, trade: :carpenter })
  orders = plan_orders(contract, tower)
  days = [copy tower] + first_few(contract.terms, tower, orders)
  if strays.is_empty() { days } else { days + first_few(contract.terms, tower, strays + orders) }
}

fn positions_in(tower: [Piece]) -> List<Size> { List.filled_by(tower.size, i => Size(i)) }

// Returns the orders of his plan, in turn, without those whose pieces have gone.
fn plan_orders(contract: Contract, tower: [Piece]) -> List<Order> {
  contract.foremans_moves().filter_map(move => {
    :order(index, trade) = move else return none
    Order {
      piece: try tower.find_where(it => it.shape == contract.terms.tower[index].shape),
      trade,
    }
  })
}

// Returns a day with the first order, one with the first two, and so on while there are hands.
fn first_few(terms: Terms, tower: [Piece], orders: [Order]) -> List<TowerWithOrders> {
  var days = List<TowerWithOrders>()
  for order in orders {
    days.push(with_order(terms, days.last() else tower, order) else break)
  }

  days
}

// Returns none if that trade can't take the piece, or all of its crews in town would be busy.
fn with_order(terms: Terms, ordered: [Piece], order: Order) -> TowerWithOrders? {
  trade = order.trade
  hands = terms.for_hire.count(it => it == trade) * trade.jobs
  if site.unsuited(trade, ordered[order.piece]) is not none { return none }
  if ordered.count(it => it.worker == trade) == hands { return none }
  var next = copy ordered
  next[order.piece].worker = trade
  next
}

// Returns the next prop of each day of his plan, among those that could be set now.
fn plan_props(contract: Contract, tower: [Piece]) -> List<Place> {
  places = open_places(contract.terms, tower)
  contract.plan.filter_map(day => day.props.first_where(place => places.has(place)))
}

// Returns the prop that most eases the shortest day of his plan that leaves nothing loose.
fn best_prop(contract: Contract, tower: [Piece]) -> Place? {
  days = first_few(contract.terms, tower, plan_orders(contract, tower))
  ordered = try days.first_where(it => strain.is_all_grounded(site.tonight(it)))
  var best: Place? = none, least = worst_strain(ordered)
  for place in open_places(contract.terms, tower) {
    eased = worst_strain(copy ordered + [place.prop()])
    if eased < least { (best, least) = (place, eased) }
  }

  best
}

// Returns the highest percentage, with the crews on the tower or tonight.
fn worst_strain(ordered: TowerWithOrders) -> Int {
  readings = strain.survey(ordered) + strain.survey(site.tonight(ordered))
  readings.map(it => strain.percent(it)).max() else 0
}

fn open_places(terms: Terms, tower: [Piece]) -> List<Place> {
  if tower.count(it => it.is_prop()) < terms.props {
    props.places(tower, terms.neighbors)
  } else {
    []
  }
}
