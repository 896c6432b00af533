import random
import ./crew { Trade }
import ./job { Job }
import ./site { Move, Site }
import ./strain

fn is_at_rest(pieces: [piece.Piece]) -> Bool {
  strain.grounded(pieces) == pieces.map(it => it.is_standing())
    and strain.first_to_buckle(strain.survey(pieces)) is none
}

// Pieces are numbered from 1.
fn first_day(id: Id, crews: [Trade], down: [Int]) -> Site {
  contract = Contract { ..id.contract(), plan: [Day { hire: crews, down }] }
  Job.replayed(contract.terms, contract.foremans_moves()).site
}

test "every tower stands until someone touches it" {
  expect is_at_rest(each(Id.all).contract().terms.tower)
}

test "every contract has a safe solution within its budget" {
  contract = each(Id.all).contract()
  var current = Site.new(contract.terms)
  for move in contract.foremans_moves() {
    current = current.after(move)
    expect is_at_rest(current.pieces) and current.ledger.purse() >= 0
  }

  expect current.pieces.all(it => it.fate is :salvaged) and current.ledger.damages == 0
  expect current.ledger.profit() == contract.foremans_profit() and current.ledger.profit() > 0

  // The salvage has to pay for some of the work.
  expect current.ledger.costs > contract.terms.budget
}

// Tries every way to share the pieces among days, with any number of carpenters and masons.
fn can_clear_without_props(take pieces: List<piece.Piece>, edit tried: Set<List<Bool>>) -> Bool {
  standing = List.filled_by(pieces.size, i => i).filter(i => pieces[i].is_standing())
  if standing.is_empty() { return true }
  for subset in 1..1 << standing.size {
    var ordered = copy pieces
    for bit, i in standing {
      if ((subset >> bit) & 1) == 1 { ordered[i].worker = ordered[i].trade() }
    }

    left = site.tonight(ordered)
    key = left.map(it => it.is_standing())
    if tried.has(key) or not is_at_rest(left) or not is_at_rest(ordered) { continue }
    tried.add(key)
    if can_clear_without_props(left, edit tried) { return true }
  }

  false
}

test "the first job needs no props, and the next two can't be done safely without them" {
  id = each(Id.dovecote, Id.watchpost, Id.tollgate)
  var tried = Set<List<Bool>>()
  expect can_clear_without_props(id.contract().terms.tower, edit tried) == (id is :dovecote)
}

test "the watchpost's rotten leg fails first under a carpenter" {
  expect first_day(:watchpost, [:carpenter], [9]).collapse[0].cause == :buckled(1)
}

// Turns a number into a move that's likely to be allowed.
fn move_for(choice: u16, current: Site) -> Move {
  rest = Int(choice / 8)
  index = rest % current.pieces.size
  places = props.places(current.pieces, current.terms.neighbors)
  match choice % 8 {
    0 => :hire(Trade.all[rest % 3])
    1 => if rest % 2 == 0 { :dismiss(Trade.all[rest % 3]) } else { :cancel(index) }
    2 if not places.is_empty() => :prop(places[rest % places.size])
    3 => :order(index, :giant)
    4 | 5 => :order(index, current.pieces[index].trade())
    else => :end_day
  }
}

test "any moves can be replayed exactly and undone exactly" (id: Id, seed: u64) {
  terms = Terms { ..id.contract().terms, budget: 400 }
  var job = Job.new(terms), history = List<Site>(), rng = random.new(seed)
  for _ in 0..60 {
    before = copy job.site
    move = move_for(u16(rng.below(65536)), job.site)
    job.play(move) catch _ { continue }
    history.push(before)

    expect Trade.all.all(trade => job.site.free_hands(trade) >= 0) and job.site.props_in_yard() >= 0
    if move is :end_day { expect is_at_rest(job.site.pieces) }
    expect job.site.falls.size == job.site.pieces.count(it => it.fate is :fallen | :flown)
  }

  expect Job.replayed(terms, job.moves) == job
  while history.pop() is some(earlier) { expect job.undo() is not none and job.site == earlier }
}
