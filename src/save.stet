// Keeps the campaign in a file. A job is saved as its moves, so its undo history comes back too.
import io
import json
import ./campaign { Campaign }
import ./job { Job }

pub data Unusable { reason: Text }

fn file_in(folder: Path) -> Path { "{folder}/campaign.json" }

// Only a missing file starts a new campaign, since the next save would erase a damaged one.
pub fn load(folder: Path) -> Campaign {
  contents = io.read(file_in(folder)) catch io.Error { reason: :missing, .. } {
    return Campaign.new()
  }

  saved = json.decode_saved<Campaign>(contents) catch e { fail Unusable { reason: "{e}" } }
  for id, moves in saved.moves {
    _ = Job.replayed(id.contract().terms, moves) catch _ {
      fail Unusable { reason: "its moves for {id.contract().title} aren't allowed" }
    }
  }

  for id, positions in saved.by_foreman {
    if not job.are_positions(positions, saved.place_in(id).size) {
      fail Unusable { reason: "the foreman's moves for {id.contract().title} aren't in the job" }
    }
  }

  saved
}

pub fn store(folder: Path, progress: Campaign) { io.save(file_in(folder), json.encode(progress)) }
