// The rules of a day's work. Nothing here uses a port, so the same moves always give the same site.
import ./collapse { Fall, Step }
import ./crew { Trade }
import ./ledger { Ledger }
import ./piece { Piece }
import ./props { Place }
import ./street { Neighbor }

// What a contract provides. `toll` is paid each day for closing the street, and `for_hire` has an
// entry for each crew in town. `props` is how many can be standing at once.
pub data Terms {
  tower: List<Piece>,
  neighbors: List<Neighbor>,
  budget: u16,
  toll: Int,
  for_hire: List<Trade>,
  props: Int = 0,
}

// A piece is named by its position in the site's list, which never changes.
pub type Move =
  | hire(Trade)
  | dismiss(Trade)
  | order(piece: Size, Trade)
  | cancel(piece: Size)
  | prop(Place)
  | end_day

pub table Refusal  | message: Str {
  finished         | "The job is finished."
  nobody_for_hire  | "There's no more of that trade for hire on this job."
  not_hired        | "You haven't hired that trade."
  crew_is_working  | "They have work today. Call it off first."
  crew_set_a_prop  | "He has set a prop today. Undo it, or send him home tomorrow."
  crew_is_busy     | "That trade has its hands full today. Hire more, or end the day."
  wrong_trade      | "That's not their trade."
  too_heavy        | "That's too heavy for a hoist. Only a giant can lift it."
  out_of_reach     | "The giant can't reach that high."
  not_standing     | "That piece isn't standing."
  already_ordered  | "That piece is coming down already."
  not_ordered      | "Nobody is working on that piece."
  no_props         | "There are no props left in the yard."
  no_footing       | "A prop can't stand there."
  cannot_afford    | "There isn't enough in the purse."
  cannot_pay_wages | "The purse can't meet today's wages and toll. Send someone home, or undo."
  cannot_pay_toll  | "This job can't be paid for: the purse can't meet even the toll. Press F to ask the foreman."
}

// `collapse` has the steps of the most recent one, which was on `collapse_day`.
pub type Site {
  pub readonly terms: Frozen<Terms>,
  pub readonly pieces: List<Piece>,
  pub readonly ledger: Ledger,
  pub readonly crews: List<Trade> = [],
  pub readonly day: Int = 1,
  pub readonly props_set_today: Int = 0,
  pub readonly falls: List<Fall> = [],
  pub readonly collapse: List<Step> = [],
  pub readonly collapse_day: Int? = none,
}
  claim if @collapse_day is some(day) {
    day < @day and not @collapse.is_empty()
  } else {
    @collapse.is_empty()
  }

pub fn Site.new(take terms: Terms) -> Site {
  Site { pieces: terms.tower, ledger: Ledger.new(terms.budget), terms: Frozen.of(terms) }
}

pub spec fn Site.is_fresh(self) -> Bool { self == Site.new(@terms.value) }

pub fn Site.pieces_left(self) -> Int { @pieces.count(it => it.is_standing() and not it.is_prop()) }
pub fn Site.is_finished(self) -> Bool { @pieces_left() == 0 }
pub fn Site.is_finished_safely(self) -> Bool { @is_finished() and @falls.is_empty() }
pub fn Site.hired(self, trade: Trade) -> Int { @crews.count(it => it == trade) }
pub fn Site.in_town(self, trade: Trade) -> Int { @terms.for_hire.count(it => it == trade) }
pub fn Site.daily_cost(self) -> Int { @terms.toll + @crews.sum(trade => trade.wage) }

// Returns how many more jobs a trade can take on today.
pub fn Site.free_hands(self, trade: Trade) -> Int {
  @hands_for_orders(trade) - @pieces.count(it => it.worker == trade)
}

// The same, if every order were called off. The time that went on props can't be had back.
fn Site.hands_for_orders(self, trade: Trade) -> Int {
  propping = if trade is :carpenter { @props_set_today } else { 0 }
  @hired(trade) * trade.jobs - propping
}

pub fn Site.props_in_yard(self) -> Int {
  @terms.props - @pieces.count(it => it.is_standing() and it.is_prop())
}

// Returns the site after a move, or fails with a Refusal.
pub fn Site.after(self, move: Move) -> Site uses nothing {
  // Nothing loose or overloaded is left standing overnight.
  claim if succeeds and move is :end_day { collapse.is_sound(result.pieces) }
  claim if succeeds { result.comes_from(self, move) }

  // Each move is paid for in full, from what was in the purse before it.
  claim if succeeds {
    result.ledger.costs == @ledger.costs + @price_of(move)
      and @price_of(move) <= @ledger.purse()
      and result.ledger.budget == @ledger.budget
  }

  // Only a day's work earns anything.
  claim if succeeds and move is not :end_day { result.ledger.salvage == @ledger.salvage }

  // A day that looks safe, now and tonight, drops nothing and ends just as it was shown.
  claim if succeeds and move is :end_day and tonight(@pieces) returns shown {
    if collapse.is_sound(@pieces) and collapse.is_sound(shown) {
      result.pieces == shown and result.has_same_losses(self)
    }
  }

  if @is_finished() { fail Refusal.finished }
  var next = copy self
  match move {
    :hire(trade) => next.hire(trade)
    :dismiss(trade) => next.dismiss(trade)
    :order(index, trade) => next.order(index, trade)
    :cancel(index) => next.cancel(index)
    :prop(place) => next.set_prop(place)
    :end_day => next.end_day()
  }

  next
}

spec fn Site.price_of(self, move: Move) -> Int {
  match move {
    :hire(trade) => trade.fee
    :prop(_) => props.price
    :end_day => @terms.toll + @crews.sum(trade => trade.wage)
    :dismiss(_) | :order(_, _) | :cancel(_) => 0
  }
}

pub spec fn Site.comes_from(self, earlier: Site, move: Move) -> Bool {
  if move is :end_day { @is_day_after(earlier) } else { @is_later_today(earlier) }
}

spec fn Site.has_same_losses(self, earlier: Site) -> Bool {
  @falls == earlier.falls
    and @collapse == earlier.collapse
    and @collapse_day == earlier.collapse_day
    and @ledger.damages == earlier.ledger.damages
}

// Until the day is worked, the tower only gains props and orders.
spec fn Site.is_later_today(self, earlier: Site) -> Bool {
  @day == earlier.day
    and @has_same_losses(earlier)
    and @pieces.size >= earlier.pieces.size
    and every i, piece in earlier.pieces { Piece { ..@pieces[i], worker: piece.worker } == piece }
    and every i in earlier.pieces.size..@pieces.size { @pieces[i].is_prop() }
}

// What's kept for the replay is the day's steps, if it had any, and the list of falls gains theirs.
spec fn Site.is_day_after(self, earlier: Site) -> Bool {
  @day == earlier.day + 1
    and if @collapse_day == earlier.day {
      is_days_work(earlier.pieces, @collapse, @pieces)
        and @falls == earlier.falls + @collapse.flat_map(step => step.falls)
    } else {
      is_cleared(earlier.pieces, @pieces) and @has_same_losses(earlier)
    }
}

// Whether the steps are a collapse under the crews, and then one without the pieces that they took.
spec fn is_days_work(start: [Piece], steps: [Step], end: [Piece]) -> Bool {
  opaque
  any split: Split {
    steps == split.early + split.late
      and collapse.is_collapse(start, split.early, split.noon)
      and is_cleared(split.noon, split.dusk)
      and collapse.is_collapse(split.dusk, split.late, end)
  }
}

spec data Split { early: List<Step>, noon: List<Piece>, dusk: List<Piece>, late: List<Step> }

// What was ordered down is salvaged, a prop may be, and nothing else changes.
spec fn is_cleared(before: [Piece], after: [Piece]) -> Bool {
  after.size == before.size and every i, piece in before {
    taken = Piece { shape: piece.shape, fate: :salvaged }
    if piece.worker is none {
      after[i] == piece or (piece.is_prop() and after[i] == taken)
    } else {
      after[i] == taken
    }
  }
}

fn Site.hire(edit self, trade: Trade) {
  if @hired(trade) >= @in_town(trade) { fail Refusal.nobody_for_hire }
  if not @ledger.pay(trade.fee) { fail Refusal.cannot_afford }
  @crews.push(trade)
}

fn Site.dismiss(edit self, trade: Trade) {
  position = @crews.find(trade) else fail Refusal.not_hired
  if @hands_for_orders(trade) < trade.jobs { fail Refusal.crew_set_a_prop }
  if @free_hands(trade) < trade.jobs { fail Refusal.crew_is_working }
  _ = @crews.remove(position)
}

// Returns why a trade could never take this piece down as it is, or none if it could.
pub fn unsuited(trade: Trade, piece: Piece) -> Refusal? {
  if trade is :giant {
    return if piece.top_level() > crew.giant_reach { :out_of_reach } else { none }
  }

  if piece.own_weight() > crew.hoist_limit { return :too_heavy }
  if trade != piece.trade() { :wrong_trade } else { none }
}

fn Site.need_hands(self, trade: Trade) {
  if @hired(trade) == 0 { fail Refusal.not_hired }
  if @free_hands(trade) == 0 { fail Refusal.crew_is_busy }
}

fn Site.order(edit self, index: Size, trade: Trade) {
  if index >= @pieces.size or not @pieces[index].is_standing() { fail Refusal.not_standing }
  if @pieces[index].worker is not none { fail Refusal.already_ordered }
  if unsuited(trade, @pieces[index]) is some(reason) { fail reason }
  @need_hands(trade)
  @pieces[index].worker = trade
}

fn Site.cancel(edit self, index: Size) {
  if @pieces.get(index)?.worker is none { fail Refusal.not_ordered }
  @pieces[index].worker = none
}

fn Site.set_prop(edit self, place: Place) {
  if not props.places(@pieces, @terms.neighbors).has(place) { fail Refusal.no_footing }
  if @props_in_yard() == 0 { fail Refusal.no_props }
  @need_hands(:carpenter)
  if not @ledger.pay(props.price) { fail Refusal.cannot_afford }
  @pieces.push(place.prop())
  @props_set_today += 1
}

// The tower has to stand twice: with the crews on it, and then without the pieces that they took.
fn Site.end_day(edit self) {
  claim if succeeds { collapse.is_sound(@pieces) and @is_day_after(old self) }
  claim if succeeds and tonight(old @pieces) returns shown {
    if collapse.is_sound(old @pieces) and collapse.is_sound(shown) {
      @pieces == shown and @has_same_losses(old self)
    }
  }

  if @ledger.purse() < @terms.toll { fail Refusal.cannot_pay_toll }
  if not @ledger.pay(@daily_cost()) { fail Refusal.cannot_pay_wages }
  var steps = collapse.settle(edit @pieces, @terms.neighbors)
  for piece in @pieces { @ledger.sell(salvage_from(piece)) }
  spec noon = @pieces
  @pieces = tonight(@pieces)
  spec dusk = @pieces
  late = collapse.settle(edit @pieces, @terms.neighbors)
  spec split = Split { early: steps, noon, dusk, late }
  steps.append(late)
  prove is_days_work(old @pieces, steps, @pieces) by { prove steps == split.early + split.late }

  for done, step in steps {
    invariant @falls == old @falls + steps[..done].flat_map(earlier => earlier.falls)
    invariant done > 0 or @ledger.damages == old @ledger.damages

    for fall in step.falls {
      @ledger.owe(cost_of(fall, step.before[fall.piece]))
      @falls.push(fall)
    }
  }

  if not steps.is_empty() { (@collapse, @collapse_day) = (steps, @day) }
  @props_set_today = 0
  @day += 1
}

// Returns what a piece will sell for tonight, which is nothing unless it's been ordered down.
pub fn salvage_from(piece: Piece) -> Int {
  trade = piece.worker else return 0
  piece.value() * trade.salvage_percent / 100
}

// Clearing a lost piece away, or fetching it back, costs a crown for each hundredweight.
pub fn cost_of(fall: Fall, piece: Piece) -> Int {
  piece.own_weight().abs() + (fall.damage()?.cost else 0) + fall.injury_cost()
}

// Returns the tower as it will be tonight, if nothing gives way first.
pub fn tonight(pieces: [Piece]) -> List<Piece> {
  claim is_cleared(pieces, result)

  var left = pieces.map(it => if it.worker is none { it } else { it.gone(:salvaged) })
  props.gather_idle(edit left)
  left
}
