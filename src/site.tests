import random
import ./piece { fixture, member }
import ./sample_jobs { random_move }
import ./towers { Id }

// Two stone posts and a timber floor, with a gargoyle on an arm over the bakery.
fn terms(budget: u16 = 100) -> Terms {
  Terms {
    tower: [
      member(:stone, (6, 0), (6, 1)),
      member(:stone, (18, 0), (18, 1)),
      member(:timber, (6, 1), (18, 1)),
      member(:timber, (18, 1), (24, 1)),
      fixture(:weathercock, (24, 1)),
    ],
    neighbors: [Neighbor { building: :bakery, left: 26 }],
    budget,
    toll: 3,
    for_hire: [:carpenter, :mason, :mason, :giant],
    props: 1,
  }
}

fn played(moves: [Move], take given: Terms = terms()) -> Site {
  var site = Site.new(given)
  for move in moves { site = site.after(move) }
  site
}

fn with_piece(extra: Piece) -> Terms { Terms { ..terms(), tower: terms().tower + [extra] } }

test "a day's work pays the wages and sells the salvage" {
  site = played([:hire(:carpenter), :order(2, :carpenter), :end_day])
  expect site.pieces[2].fate is :salvaged and site.day == 2 and site.falls.is_empty()
  expect site.ledger.costs == 4 + 4 + 3 and site.ledger.salvage == 8 and site.ledger.profit() == 97
}

test "the giant weighs nothing on the tower, but breaks half of what he takes" {
  site = played([:hire(:giant), :order(4, :giant), :order(3, :giant), :end_day])
  expect site.falls.is_empty() and site.ledger.salvage == 4 + 2
}

test "a carpenter on the tip breaks the arm, and it all has to be paid for" {
  site = played([:hire(:carpenter), :order(4, :carpenter), :end_day])
  expect site.collapse.map(step => step.cause) == [:buckled(3), :came_loose]
  expect site.collapse_day == 1 and site.ledger.salvage == 0

  // Four hundredweight are cleared away, two of them hit the bakery, and the crew is hurt.
  expect site.ledger.damages == 4 + 2 * 2 + 40
}

test "injury pay is for each piece that falls with a crew on it, and never for the giant" {
  (trade, injuries) = each((Trade.carpenter, 2 * 40), (Trade.giant, 0))
  overloaded = with_piece(fixture(:cauldron, (24, 1)))
  site = played([:hire(trade), :order(3, trade), :order(4, trade), :end_day], overloaded)
  expect site.falls.map(fall => fall.piece) == [3, 4, 5]

  // Sixteen hundredweight are cleared away, and fourteen of them hit the bakery.
  expect site.ledger.damages == 16 + 14 * 2 + injuries
}

test "what a piece held up comes down when it's taken" {
  site = played([:hire(:giant), :order(3, :giant), :end_day])
  expect site.pieces[3].fate is :salvaged and site.pieces[4].fate is :fallen
}

test "hiring is limited by the town and the purse" {
  expect played([:hire(:carpenter), :hire(:carpenter)]) fails :nobody_for_hire
  expect played([:hire(:giant)], terms(24)) fails :cannot_afford
  expect played([:hire(:giant), :end_day], terms(47)) fails :cannot_pay_wages
  expect played([:hire(:giant), :end_day], terms(48)).ledger.purse() == 0
}

test "a purse that can't meet even the toll isn't blamed on the crews" {
  expect played([:end_day], terms(2)) fails :cannot_pay_toll
  expect played([:hire(:carpenter), :end_day], terms(6)) fails :cannot_pay_toll
  expect played([:hire(:carpenter), :end_day], terms(7)) fails :cannot_pay_wages
  expect played([:end_day], terms(3)).ledger.purse() == 0
}

test "a crew can't be sent home with work to do" {
  expect played([:dismiss(:mason)]) fails :not_hired
  expect played([:hire(:mason), :order(0, :mason), :dismiss(:mason)]) fails :crew_is_working
  expect played([:hire(:mason), :order(0, :mason), :cancel(0), :dismiss(:mason)]).daily_cost() == 3
}

test "an order needs the right trade, with hands free" {
  expect played([:order(0, :mason)]) fails :not_hired
  expect played([:hire(:mason), :order(2, :mason)]) fails :wrong_trade
  expect played([:hire(:mason), :order(0, :mason), :order(1, :mason)]) fails :crew_is_busy
  expect played([:hire(:mason), :order(0, :mason), :order(0, :mason)]) fails :already_ordered
  expect played([:hire(:mason), :order(5, :mason)]) fails :not_standing
  expect played([:cancel(each(0, 5))]) fails :not_ordered
}

test "only the giant lifts the bell, and he can't reach the fifth level" {
  expect played([:order(5, :mason)], with_piece(fixture(:bell, (6, 1)))) fails :too_heavy
  expect unsuited(:giant, fixture(:bell, (6, 4))) is none
  expect unsuited(:giant, member(:iron, (6, 4), (6, 5))) == :out_of_reach
}

test "a cleared site takes no more moves" {
  first_day: List<Move> = [:hire(:giant), :order(2, :giant), :order(3, :giant), :order(4, :giant)]
  site = played(first_day + [:end_day, :order(0, :giant), :order(1, :giant), :end_day])
  expect site.is_finished() and site.falls.is_empty()
  expect site.after(:end_day) fails :finished
}

fn prop(foot: (Int, Int), head: (Int, Int)) -> Move { :prop(props.place(foot, head)) }

test "a prop under the tip saves the arm, and goes back to the yard afterward" {
  propped = played([:hire(:carpenter), prop((24, 0), (24, 1)), :order(4, :carpenter), :end_day])
  expect propped.falls.is_empty() and propped.props_in_yard() == 0
  expect propped.ledger.costs == 4 + props.price + 4 + 3
  expect propped.after(:order(3, :carpenter)).after(:end_day).props_in_yard() == 1
}

test "a prop needs a footing, a carpenter's time, stock and money" {
  under_tip = prop((24, 0), (24, 1))
  expect played([:hire(:carpenter), prop((30, 0), (24, 1))]) fails :no_footing
  expect played([:hire(:carpenter), prop((Int.min_value(), 0), (24, 1))]) fails :no_footing
  expect played([under_tip]) fails :not_hired
  expect played([:hire(:carpenter), under_tip, prop((18, 0), (24, 1))]) fails :no_props
  expect played([:hire(:carpenter), under_tip], terms(4)) fails :cannot_afford

  busy = played([:hire(:carpenter), under_tip, :order(4, :carpenter)])
  expect busy.after(:order(3, :carpenter)) fails :crew_is_busy
  expect played([:hire(:carpenter), under_tip, :dismiss(:carpenter)]) fails :crew_set_a_prop
}

// Returns why one of that trade can't be sent home, if they can't.
fn dismissal_refusal(current: Site, trade: Trade) -> Refusal? {
  _ = current.after(:dismiss(trade)) catch refusal { return refusal }
  none
}

fn without_orders(take current: Site) -> Site {
  for i in 0..current.pieces.size {
    if current.pieces[i].worker is not none { current = current.after(:cancel(i)) }
  }

  current
}

test "whoever is refused a dismissal can follow the advice, on any morning's work" {
  var rng = random.new(1), advised = Set<(Bool, Int)>()
  for round in 0..200 {
    var current = Site.new(Id.all[round % Id.all.size].contract().terms)
    for _ in 0..60 {
      move = random_move(edit rng, current)
      if move is :end_day { continue }
      current = current.after(move) catch _ { continue }
      for trade in Trade.all {
        if current.hired(trade) == 0 { continue }
        advice = dismissal_refusal(current, trade)?.message else continue
        calling_off_helps = dismissal_refusal(without_orders(current), trade) is none
        expect advice
          == if calling_off_helps {
            "They have work today. Call it off first."
          } else {
            "He has set a prop today. Undo it, or send him home tomorrow."
          }

        if trade is :carpenter and current.props_set_today > 0 {
          advised.add((calling_off_helps, current.hired(trade)))
        }
      }
    }
  }

  // Props have kept one carpenter and two, and two have been freed in spite of a prop.
  expect advised == Set.of([(false, 1), (false, 2), (true, 2)])
}
