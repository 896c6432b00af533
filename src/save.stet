// Keeps the campaign in a file. A job is saved as its moves, so its undo history comes back too.
import io
import json
import system
import ./campaign { Campaign }
import ./job { Job }

// Why a campaign can't be loaded.
pub data Unusable { reason: LogLine }

fn unusable(reason: Str) -> Unusable { Unusable { reason: system.unquoted_line(reason) } }

// Why a save failed. With `changed`, the file holds something that this game didn't load or write.
pub type Problem = changed | disk(io.Error)

// Says it briefly, without the file's name.
pub fn Problem.reason(self) -> LogLine {
  match self {
    :changed => "the campaign has changed on disk"
    :disk(error) => "{error.reason}"
  }
}

pub Problem is Shown {
  fn text(self) -> LogLine {
    if self is :disk(error) { "{error}" } else { @reason() }
  }
}

// How long a save waits for another game's. No key is taken meanwhile.
const wait_for_turn = 1s

// A save that failed may have replaced the file all the same. `attempted` is the last campaign that
// got far enough for that.
data FailedSave { problem: Problem, attempted: Campaign? }

// What a game knows of its file: the campaign that it last loaded or wrote, and any failure since.
pub type SaveFile { saved: Campaign, failed: FailedSave? = none }

pub fn SaveFile.new(take loaded: Campaign) -> SaveFile { SaveFile { saved: loaded } }

// Returns why the last save failed, if it did.
pub fn SaveFile.problem(self) -> Problem? { @failed?.problem }

// After a failure there's no telling what the file holds, so a save is owed even after an undo.
pub fn SaveFile.is_behind(self, progress: Campaign) -> Bool {
  progress != @saved or @failed is not none
}

// Whether `progress` has every best result that this game may have left in the file.
pub spec fn SaveFile.is_matched_by(self, progress: Campaign) -> Bool {
  progress.keeps_bests_of(@saved)
    and if @failed?.attempted is some(attempted) { progress.keeps_bests_of(attempted) }
}

fn file_in(folder: Path) -> Path { "{folder}/campaign.json" }

// Only a missing file starts a new campaign, since the next save would erase a damaged one.
pub fn load(folder: Path) -> Campaign {
  contents = io.read(file_in(folder)) catch e {
    if e.reason is :missing { return Campaign.new() }
    fail Unusable { reason: "{e}" }
  }

  saved = json.decode_saved<Campaign>(contents) catch e { fail unusable("{e}") }
  for id, moves in saved.moves {
    _ = Job.replayed(id.contract().terms, moves) catch _ {
      fail unusable("its moves for {id.contract().title} aren't allowed")
    }
  }

  for id, positions in saved.by_foreman {
    if not job.are_positions(positions, saved.moves_in(id).size) {
      fail unusable("the foreman's moves for {id.contract().title} aren't in the job")
    }
  }

  saved
}

// Fails with a Problem, and remembers it. The file is left as it is, unless it's missing or is this
// game's own.
pub fn SaveFile.store(edit self, folder: Path, progress: Campaign) {
  claim if succeeds { @saved == progress and @failed is none } else { @failed is not none }
  claim if (old self).is_matched_by(progress) { @is_matched_by(progress) }

  var attempted = copy @failed?.attempted
  io.update(file_in(folder), wait: wait_for_turn, contents => {
    if contents is some(bytes) {
      found = json.decode_saved<Campaign>(bytes) catch _ { fail Problem.changed }
      if attempted is some(earlier) and found == earlier { @saved = earlier }
      if found != @saved { fail Problem.changed }
    }

    attempted = progress
    json.encode(progress).into_bytes()
  }) catch e {
    problem = match e {
      Problem(problem) => problem
      io.Error(error) => Problem.disk(error)
    }

    @failed = FailedSave { problem, attempted }
    fail problem
  }

  (@saved, @failed) = (progress, none)
}
