// The whole program's state. This module knows nothing about the screen.
import ./campaign { Campaign }
import ./desk { Desk }
import ./help
import ./job { Job }
import ./towers { Id }

// With no desk, the player is at the board of contracts. `chosen` is always one that's on offer.
pub type App {
  pub readonly campaign: Campaign,
  pub readonly chosen: Id,
  // That contract's job, while there's no desk. The board draws it at each key, and a long one is
  // too slow to replay that often.
  pub readonly chosen_job: Frozen<Job>,
  pub readonly desk: Desk? = none,
  pub help: help.Page? = none,
}
  // The campaign always has the open job's moves, so a save at any moment keeps all of them.
  claim if @desk is some(open) { @campaign.holds(@chosen, open.job) }
  claim if @desk is none { @campaign.holds(@chosen, @chosen_job.value) }
  claim every method {
    @campaign.keeps_progress_of(old @campaign, open_id(old @chosen, old @desk))
  }

pub spec fn open_id(chosen: Id, desk: Desk?) -> Id? {
  if desk is none { none } else { chosen }
}

// Returns a contract's job as the player left it.
fn job_in(progress: Campaign, id: Id) -> Job {
  Job.replayed(id.contract().terms, progress.moves_in(id), progress.by_foreman_in(id)) catch e {
    panic("moves that were allowed once are allowed again: {e.message}")
  }
}

// The campaign's jobs have to be playable. One that's finished was left that way, however the last
// game ended, so it counts now if it hasn't yet.
pub fn App.new(take progress: Campaign) -> App {
  claim result.campaign.keeps_progress_of(old progress, none)
  claim every id in Id.all { has_counted_job(result.campaign, id) }
  claim every id: Id {
    if result.campaign.gained_third_star(old progress, id) {
      (old progress).by_foreman_in(id).is_empty()
    }
  }

  var under_way = List<Id>()
  for done, id in Id.all {
    invariant progress.keeps_progress_of(old progress, none)
    invariant every other: Id {
      if progress.gained_third_star(old progress, other) {
        (old progress).by_foreman_in(other).is_empty()
      }
    }

    invariant every earlier in Id.all[..done] { has_counted_job(progress, earlier) }

    job = job_in(progress, id)
    progress.count_if_finished(id, id.contract(), job)
    if job.is_under_way() { under_way.push(id) }
  }

  offers = progress.offers()
  chosen = offers.last_where(id => under_way.has(id)) else offers[offers.size - 1]
  App { chosen_job: Frozen.of(job_in(progress, chosen)), campaign: progress, chosen }
}

// Whether the job that the campaign holds for that contract has counted, if it's finished.
spec fn has_counted_job(progress: Campaign, id: Id) -> Bool {
  every played: Job {
    if played.terms() == id.contract().terms
        and progress.holds(id, played)
        and played.site.is_finished() {
      progress.has_matched(id, campaign.outcome(id.contract(), played))
    }
  }
}

pub fn App.choose(edit self, step: Int) {
  proved require @desk is none

  offers = @campaign.offers()
  next = offers[(Int(@chosen) + step).clamp(0, offers.size - 1)]
  if next != @chosen {
    (@chosen, @chosen_job) = (next, Frozen.of(job_in(@campaign, next)))
  }
}

pub fn App.open_job(edit self) {
  proved require @desk is none

  @desk = Desk.new(@chosen.contract(), @chosen_job.value)
}

// After a job that earned a star, the board goes on to the next contract.
pub fn App.close_job(edit self) {
  // Leaving a job loses no moves, and if it isn't finished, changes nothing at all.
  claim identical(@campaign.moves, old @campaign.moves)
  claim if old @desk is some(open) and not open.job.site.is_finished() {
    identical(@campaign, old @campaign)
  }

  closed = @desk.take() else return
  @campaign.count_if_finished(@chosen, closed.contract, closed.job)
  @chosen_job = Frozen.of(closed.job)
  if closed.job.site.is_finished() and campaign.outcome(closed.contract, closed.job).stars > 0 {
    @choose(1)
  }
}

pub fn App.restart_job(edit self) {
  closed = @desk.take() else return
  @campaign.count_if_finished(@chosen, closed.contract, closed.job)
  @campaign.keep_moves(@chosen, [], [])
  @chosen_job = Frozen.of(Job.new(closed.contract.terms))
  @open_job()
}

// Every change to the open job goes through here, so that the campaign keeps up with it.
pub fn App.change_desk(edit self, change: fn(edit Desk)) {
  // A job in which nothing fell counts as soon as it's finished.
  claim if @desk is some(open) and open.job.site.is_finished_safely() {
    @campaign.has_matched(@chosen, campaign.outcome(open.contract, open.job))
  }

  // Any other earns nothing while it's open, since it may yet be undone.
  claim if @desk is some(open) and not open.job.site.is_finished_safely() {
    identical(@campaign.best, old @campaign.best)
  }

  edit open = @desk else return
  change(edit open)
  if open.job.site.is_finished_safely() {
    @campaign.record(@chosen, campaign.outcome(open.contract, open.job))
  }

  @campaign.keep_moves(@chosen, open.job.moves, open.job.by_foreman)
}
