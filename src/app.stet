// The whole program's state. This module knows nothing about the screen.
import ./campaign { Campaign }
import ./desk { Desk }
import ./help
import ./job { Job }
import ./towers { Id }

// With no desk, the player is at the board of contracts. `chosen` is always one that's on offer.
pub type App {
  pub readonly campaign: Campaign,
  pub readonly chosen: Id,
  pub readonly desk: Desk? = none,
  pub help: help.Page? = none,
  // Why the last save failed.
  pub save_problem: Text? = none,
}
  // The campaign always has the open job's moves, so a save at any moment keeps the player's place.
  claim if @desk is some(open) { @campaign.place_in(@chosen) == open.job.moves }
  claim every method {
    @campaign.keeps_progress_of(old @campaign, open_id(old @chosen, old @desk))
  }

pub spec fn open_id(chosen: Id, desk: Desk?) -> Id? {
  if desk is none { none } else { chosen }
}

// Returns a contract's job as the player left it.
fn job_in(progress: Campaign, id: Id) -> Job {
  Job.replayed(id.contract().terms, progress.place_in(id)) catch e {
    panic("moves that were allowed once are allowed again: {e.message}")
  }
}

// The campaign's jobs have to be playable.
pub fn App.new(take campaign: Campaign) -> App {
  offers = campaign.offers()
  chosen = offers.last_where(id => job_in(campaign, id).is_under_way()) else offers[offers.size - 1]
  App { campaign, chosen }
}

pub fn App.choose(edit self, step: Int) {
  proved require @desk is none

  offers = @campaign.offers()
  @chosen = offers[(Int(@chosen) + step).clamp(0, offers.size - 1)]
}

pub fn App.chosen_job(self) -> Job { job_in(@campaign, @chosen) }
pub fn App.open_job(edit self) { @desk = Desk.new(@chosen.contract(), @chosen_job()) }

// After a job that earned a star, the board goes on to the next contract.
pub fn App.close_job(edit self) {
  // Leaving a job loses nothing.
  claim identical(@campaign, old @campaign)

  closed = @desk.take() else return
  if closed.job.site.is_finished()
      and campaign.outcome(closed.contract, closed.job.site).stars > 0 {
    @choose(1)
  }
}

// Every change to the open job goes through here, so that the campaign keeps up with it.
pub fn App.change_desk(edit self, change: fn(edit Desk)) {
  // A job's result counts as soon as it's finished.
  claim if @desk is some(open) and open.job.site.is_finished() {
    @campaign.has_matched(@chosen, campaign.outcome(open.contract, open.job.site))
  }

  // Until then, it earns no stars.
  claim if @desk is some(open) and not open.job.site.is_finished() {
    identical(@campaign.best, old @campaign.best)
  }

  edit open = @desk else return
  change(edit open)
  if open.job.site.is_finished() {
    @campaign.record(@chosen, campaign.outcome(open.contract, open.job.site))
  }

  @campaign.keep_place(@chosen, open.job.moves)
}
