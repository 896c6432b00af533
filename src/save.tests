import system { FakeDisk }
import ./app { App }
import ./campaign { Outcome }
import ./job { Maker }
import ./sample_jobs { campaign_at, careless_job }
import ./site { Site }
import ./strain
import ./towers { Id }

with Fs, Disk, FileInfo, FileControl = FakeDisk.new()

test "any job comes back from the file as it was, with its history and whose moves were whose" (
  id: Id,
  seed: u64,
  makers: List<Maker>,
) {
  var job = Job.new(id.contract().terms)
  for i, move in careless_job(id, seed).moves { job.play(move, makers.get(i) else :player) }
  progress = campaign_at(id, job.moves, job.by_foreman)
  var file = SaveFile.new(Campaign.new())
  file.store(".", progress)
  loaded = load(".")
  var game = App.new(loaded)
  game.choose(Int(id) - Int(game.chosen))
  expect loaded == progress and game.chosen_job.value == job
}

// A player's file, which later versions have to read the same way. Never write it again: if a test
// of it fails, the change has altered or spoiled the jobs that players have saved.
const kept_save: [u8] = embed "kept_saves/2027-01.json"

fn load_kept_save() -> Campaign {
  io.save("campaign.json", kept_save)
  load(".")
}

// Returns the money, the tower and the last collapse. A standing piece is its percentage and any
// rubble on it, and another is the start of its fate. A step is the numbers of the pieces that
// fell.
fn summary(current: Site) -> List<Text> {
  readings = strain.survey(current.pieces)
  tower = List.filled_by(readings.size, i => {
    piece = current.pieces[i]
    rubble = if piece.rubble > 0 { "+{piece.rubble}" } else { "" }
    if piece.is_standing() {
      "{strain.percent(readings[i])}{rubble}"
    } else {
      "{piece.fate.name[..2]}"
    }
  })

  falls = current.collapse.map(step => step.falls.map(fall => "{fall.piece + 1}").join("&"))
  ledger = current.ledger
  [
    "day {current.day}, purse {ledger.purse()}, salvage {ledger.salvage}, damages {ledger.damages}",
    tower.join(" "),
    falls.join(" "),
  ]
}

fn kept_summary(id: Id) -> List<Text> {
  match id {
    :dovecote => ["day 4, purse 11, salvage 14, damages 47", "34 34 34+7 fa 5 sa fa sa fa", "4 7&9"]
    :watchpost => [
      "day 2, purse 24, salvage 7, damages 8",
      "29 sa 15 34 34 34+8 fa sa fa 31",
      "7 9",
    ]
    :tollgate => [
      "day 2, purse 14, salvage 7, damages 106",
      "74 93 93+22 sa fa fa fa fa fa fa 12 12",
      "10 6 9 5 7&8",
    ]
    :wizard => [
      "day 3, purse 2, salvage 31, damages 162",
      "38 103 23 54+26 48 fa 24 fa fa sa fa fa fa fa sa fa 0 sa sa fa 12 9 12",
      "9 11&12&13&14&16&20 6 8",
    ]
    :belfry => [
      "day 4, purse 1, salvage 33, damages 14",
      "32 36 56 72 70 67+14 40 57 0 15 sa fa sa fa fa sa sa sa fa sa 37 48",
      "12 19 14&15",
    ]
    :perch => [
      "day 4, purse 15, salvage 73, damages 428",
      "17 15 34+13 17 17 fa fa fa fa fa sa fa sa fa fa sa sa fa fa 34 sa 14 20",
      "6 18 7&8&9&10&12&14&15&19",
    ]
    :twins => [
      "day 3, purse 0, salvage 8, damages 806",
      "15 31 23+9 fa sa fa fa fa fa 41 48 41+10 fa fa fa fa fa fa fa fa fa fa fa 17 fa fa sa",
      "9 13 14 25 15&16&17&18&19&20&21&22&23&26 4 6&7&8",
    ]
    :turret => [
      "day 2, purse 62, salvage 44, damages 120",
      "25 fa fl fl fl fl fl sa fl fl fl sa sa fl 6",
      "2 3&4&5&6&7&9&10&11&14",
    ]
  }
}

test "a kept save gives the same towers, money and collapses" {
  id = each(Id.all)
  job = Job.replayed(id.contract().terms, load_kept_save().moves_in(id))
  expect summary(job.site) == kept_summary(id)
}

test "a kept save gives the same results" {
  best = load_kept_save().best
  expect Id.all.filter_map(id => best.get(id)?.stars) == [1, 2, 3, 1, 2, 3, 1]
  expect best.get(:twins) == Outcome { stars: 1, profit: 16 } and not best.has(:turret)
}

test "the moves in a kept save are all the player's" {
  expect load_kept_save().by_foreman_in(each(Id.all)).is_empty()
}
