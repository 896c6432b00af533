import ./sample_jobs { careless_job, strayed_job }
import ./towers { Id }

test "on his plan, the foreman's way is the rest of it" {
  contract = each(Id.all).contract()
  plan = contract.foremans_moves()
  for made in 0..plan.size {
    way = way_for(contract, Job.replayed(contract.terms, plan[..made]))
    expect way == Way { moves: plan[made..], profit: contract.foremans_profit() }
  }
}

test "a way is no good if it's refused, stops short or drops anything" {
  contract = Id.dovecote.contract()
  (start, plan) = (Site.new(contract.terms), contract.foremans_moves())
  expect profit_after(start, plan) == 49
  expect profit_after(start, plan[1..]) is none and profit_after(start, plan[..14]) is none
  expect profit_after(start, [:hire(:carpenter), :order(0, :carpenter), :end_day]) is none
}

fn unfinished_jobs(id: Id, count: Size) -> List<Job> {
  jobs = List.filled_by(count, i => if i % 2 == 0 {
    strayed_job(id, u64(i))
  } else {
    careless_job(id, u64(i))
  })

  jobs.filter(it => not it.site.is_finished())
}

test "his quote holds at every move of his way, whether he makes it or I do" {
  set_time_limit(120s)
  (id, maker) = (each(Id.all), each(job.Maker.all))
  contract = id.contract()
  var quotes = 0
  for start in unfinished_jobs(id, 60) {
    if quotes == 4 { break }
    quoted = way_for(contract, start) else continue
    var current = copy start
    for _ in 0..200 {
      way = way_for(contract, current) else panic("he still has a way")
      expect way.profit == quoted.profit
      current.play(way.moves.first() else break, maker)
    }

    expect current.site.is_finished() and current.site.ledger.profit() == quoted.profit
    expect current.site.falls == start.site.falls
    quotes += 1
  }

  expect quotes == 4
}

test "he has a way from the morning that he offers, and from no later one" {
  set_time_limit(120s)
  id = each(Id.all)
  contract = id.contract()
  var offers = 0
  for lost in unfinished_jobs(id, 60) {
    if way_for(contract, lost) is not none { continue }
    offered = latest_morning(contract, lost)
    var earlier = copy lost
    while earlier.moves.size > offered.moves_made {
      if earlier.moves.last() is :end_day { expect way_for(contract, earlier) is none }
      _ = earlier.undo()
    }

    expect earlier.moves.last() is none | some(:end_day) and earlier.site.day == offered.day
    expect way_for(contract, earlier) is not none
    offers += 1
  }

  expect offers >= 2
}

test "he looks again after a saved move of his that he wouldn't make now" {
  contract = Id.dovecote.contract()
  moves: List<Move> = [:hire(:carpenter), :order(0, :carpenter)]
  expect way_for(contract, Job.replayed(contract.terms, moves, [0, 1]))?.profit == 49
}
