// Keeps the campaign in a file. A job is saved as its moves, so its undo history comes back too.
import io
import json
import ./campaign { Campaign }
import ./job { Job }

pub data Unusable { reason: Text }

// The file holds something that this game didn't load or write.
pub data Changed {}

// How long a save waits for another game's. No key is taken meanwhile.
const wait_for_turn = 1s

// What a game knows of its file. `saved` is the campaign that it last loaded or wrote. A save that
// failed may have replaced the file all the same, so the file may hold `attempted` instead.
pub type SaveFile { pub readonly saved: Campaign, pub readonly attempted: Campaign? = none }

pub fn SaveFile.new(take loaded: Campaign) -> SaveFile { SaveFile { saved: loaded } }

// Whether `progress` has every best result that this game may have left in the file.
pub spec fn SaveFile.is_matched_by(self, progress: Campaign) -> Bool {
  progress.keeps_bests_of(@saved)
    and if @attempted is some(attempted) { progress.keeps_bests_of(attempted) }
}

fn file_in(folder: Path) -> Path { "{folder}/campaign.json" }

// Only a missing file starts a new campaign, since the next save would erase a damaged one.
pub fn load(folder: Path) -> Campaign {
  contents = io.read(file_in(folder)) catch io.Error { reason: :missing, .. } {
    return Campaign.new()
  }

  saved = json.decode_saved<Campaign>(contents) catch e { fail Unusable { reason: "{e}" } }
  for id, moves in saved.moves {
    _ = Job.replayed(id.contract().terms, moves) catch _ {
      fail Unusable { reason: "its moves for {id.contract().title} aren't allowed" }
    }
  }

  for id, positions in saved.by_foreman {
    if not job.are_positions(positions, saved.moves_in(id).size) {
      fail Unusable { reason: "the foreman's moves for {id.contract().title} aren't in the job" }
    }
  }

  saved
}

// Fails with Changed, and leaves the file as it is, unless that's missing or is this game's own.
pub fn SaveFile.store(edit self, folder: Path, progress: Campaign) {
  claim if succeeds { @saved == progress and @attempted is none }
  claim if (old self).is_matched_by(progress) { @is_matched_by(progress) }

  io.update(file_in(folder), wait: wait_for_turn, contents => {
    if contents is some(bytes) {
      found = json.decode_saved<Campaign>(bytes) catch _ { fail Changed {} }
      if @attempted is some(attempted) and found == attempted { @saved = attempted }
      if found != @saved { fail Changed {} }
    }

    @attempted = progress
    json.encode(progress).into_bytes()
  })

  (@saved, @attempted) = (progress, none)
}
