import ./towers { Id }

test "on his plan, the foreman's way is the rest of it" {
  contract = each(Id.all).contract()
  plan = contract.foremans_moves()
  for made in 0..plan.size {
    way = way_for(contract, Job.replayed(contract.terms, plan[..made]))
    expect way == Way { moves: plan[made..], profit: contract.foremans_profit() }
  }
}

test "a way is no good if it's refused, stops short or drops anything" {
  contract = Id.dovecote.contract()
  (start, plan) = (Site.new(contract.terms), contract.foremans_moves())
  expect profit_after(start, plan) == 49
  expect profit_after(start, plan[1..]) is none and profit_after(start, plan[..14]) is none
  expect profit_after(start, [:hire(:carpenter), :order(0, :carpenter), :end_day]) is none
}
