import random
import ./crew { Trade }
import ./job { Job }
import ./sample_jobs { careless_job, random_move }
import ./site { Site }
import ./strain
import ./collapse

fn is_at_rest(pieces: [piece.Piece]) -> Bool {
  strain.grounded(pieces) == pieces.map(it => it.is_standing())
    and strain.first_to_buckle(strain.survey(pieces)) is none
}

// Pieces are numbered from 1.
fn first_day(id: Id, crews: [Trade], down: [Int]) -> Site {
  contract = Contract { ..id.contract(), plan: [Day { hire: crews, down }] }
  Job.replayed(contract.terms, contract.foremans_moves()).site
}

test "every tower stands until someone touches it" {
  expect is_at_rest(each(Id.all).contract().terms.tower)
}

test "every contract has a safe solution within its budget" {
  contract = each(Id.all).contract()
  var current = Site.new(contract.terms)
  for move in contract.foremans_moves() {
    // The crews all climb together, so a day's orders have to balance only once they're complete.
    if move is :end_day { expect is_at_rest(current.pieces) }
    current = current.after(move)
    if move is :end_day { expect is_at_rest(current.pieces) }
    expect current.ledger.purse() >= 0
  }

  expect current.pieces.all(it => it.fate is :salvaged) and current.ledger.damages == 0
  expect current.ledger.profit() == contract.foremans_profit() and current.ledger.profit() > 0

  // The salvage has to pay for some of the work.
  expect current.ledger.costs > contract.terms.budget
}

// Tries every way to share the pieces among days, with any number of carpenters and masons.
fn can_clear_without_props(take pieces: List<piece.Piece>, edit tried: Set<List<Bool>>) -> Bool {
  standing = List.filled_by(pieces.size, i => i).filter(i => pieces[i].is_standing())
  if standing.is_empty() { return true }
  for subset in 1..1 << standing.size {
    var ordered = copy pieces
    for bit, i in standing {
      if ((subset >> bit) & 1) == 1 { ordered[i].worker = ordered[i].trade() }
    }

    left = site.tonight(ordered)
    key = left.map(it => it.is_standing())
    if tried.has(key) or not is_at_rest(left) or not is_at_rest(ordered) { continue }
    tried.add(key)
    if can_clear_without_props(left, edit tried) { return true }
  }

  false
}

test "the first job needs no props, and the next two can't be done safely without them" {
  id = each(Id.dovecote, Id.watchpost, Id.tollgate)
  var tried = Set<List<Bool>>()
  expect can_clear_without_props(id.contract().terms.tower, edit tried) == (id is :dovecote)
}

test "the watchpost's rotten leg fails first under a carpenter" {
  expect first_day(:watchpost, [:carpenter], [9]).collapse[0].cause == :buckled(1)
}

test "any moves can be replayed exactly and undone exactly" (id: Id, seed: u64) {
  terms = Terms { ..id.contract().terms, budget: 400 }
  var job = Job.new(terms), history = List<Site>(), rng = random.new(seed)
  for _ in 0..60 {
    before = copy job.site
    move = random_move(edit rng, job.site)
    job.play(move) catch _ { continue }
    history.push(before)

    expect Trade.all.all(trade => job.site.free_hands(trade) >= 0) and job.site.props_in_yard() >= 0
    if move is :end_day { expect is_at_rest(job.site.pieces) }
    expect job.site.falls.size == job.site.pieces.count(it => it.fate is :fallen | :flown)
  }

  expect Job.replayed(terms, job.moves) == job
  while history.pop() is some(earlier) { expect job.undo() is not none and job.site == earlier }
}

test "a day earns the value of just the ordered pieces that didn't fall, or half by the giant" {
  (id, seed) = (each(Id.all), each(0..40))
  var current = Site.new(id.contract().terms)
  for move in careless_job(id, u64(seed)).moves {
    next = current.after(move)
    var earned = 0
    for i, piece in current.pieces {
      if piece.worker is none or next.pieces[i].fate is not :salvaged { continue }
      earned += if piece.worker is :giant { piece.value() / 2 } else { piece.value() }
    }

    expect next.ledger.salvage == current.ledger.salvage + earned
    current = next
  }
}

// Returns the percentages of a tower without these pieces, which are numbered from 1.
fn strains_without(id: Id, gone: [Int]) -> List<Int> {
  var pieces = copy id.contract().terms.tower
  for number in gone { pieces[number - 1].fate = :salvaged }
  strain.survey(pieces).map(reading => strain.percent(reading))
}

test "the wizard's tower leans its weight on the bakery's side, and falls on the bakery" {
  loads = strain.survey(Id.wizard.contract().terms.tower).map(it => it?.push.load else 0)
  expect loads[..2] == [38, 74]

  fallen = first_day(:wizard, [:mason], [16])
  expect fallen.collapse[0].cause == :buckled(5)
  expect fallen.falls.any(fall => fall.damage()?.neighbor == 1)
}

test "the belfry's budget doesn't cover the giant until there's salvage" {
  expect first_day(:belfry, [:giant], []) fails :cannot_pay_wages
}

test "the perch's mast bears both weights or neither, but not one" {
  expect strains_without(:perch, [16, 17]).all(percent => percent <= 100)
  expect strains_without(:perch, [each(16, 17)]).any(percent => percent > 100)
}

test "the twins hold each other up" {
  parted = strains_without(:twins, [19])
  expect parted[..9].any(percent => percent > 100) and parted[9..18].any(percent => percent > 100)
}

test "the turret is torn away if it's lightened, and crushes its stalk without the stone" {
  var light = copy Id.turret.contract().terms.tower
  for number in [8, 12, 13] { light[number - 1].fate = :salvaged }
  expect collapse.settle(edit light, []).any(step => step.cause is :floated_off)
  expect strains_without(:turret, [14])[0] > 100
}

test "no tower can be felled at a profit by knocking out its feet" {
  contract = each(Id.all).contract()
  var current = Site.new(Terms {
    ..contract.terms,
    for_hire: [:carpenter, :mason, :mason, :mason, :mason, :mason],
    budget: 1000,
  })

  for i, piece in contract.terms.tower {
    if piece.ends().0.level > 0 { continue }
    if current.free_hands(piece.trade()) == 0 { current = current.after(:hire(piece.trade())) }
    current = current.after(:order(i, piece.trade()))
  }

  current = current.after(:end_day)
  expect current.is_finished() and current.ledger.profit() - 1000 + contract.terms.budget < 0
}
