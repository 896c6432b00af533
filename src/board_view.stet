// The board of contracts, and its keys.
import extra/tui { Frame, Key }
import ./app { App }
import ./layout
import ./palette
import ./panel
import ./scene
import ./site { Site }
import ./towers { Id }

pub fn press(edit app: App, key: Key) {
  proved require app.desk is none

  match key {
    :up | :left | :char('k') => app.choose(-1)
    :down | :right | :char('j') => app.choose(1)
    :enter => app.open_job()
    else => {}
  }
}

pub fn draw(edit frame: Frame, app: App) {
  job = app.chosen_job.value
  is_finished = job.site.is_finished()
  current = if is_finished { Site.new(job.site.terms.value) } else { job.site }
  layout.street_and_panel(edit frame, current, current.falls, (edit picture, camera, edit side) => {
    scene.draw_tower(edit picture, camera, current.pieces, none, shows_numbers: false)
    draw_list(edit side, app)
  })

  stars = app.campaign.best.values().sum(best => best.stars)
  layout.title(edit frame, "TAKE DOWN THE TOWER", "{stars} of {Id.all.size * 3} stars")
  layout.message(edit frame, app.chosen.contract().story, palette.plain)
  opening = if is_finished {
    "see the account"
  } else if job.is_under_way() {
    "carry on"
  } else {
    "take the job"
  }

  layout.keys(edit frame, [("↑↓", "choose"), ("Enter", opening), ("?", "help"), ("q", "quit")])
}

fn draw_list(edit side: Frame, app: App) {
  side.put(0, 1, "Contracts", palette.heading)
  for row, id in Id.all {
    if not app.campaign.offers().has(id) {
      side.put(2, 3 + row, "· · ·", palette.faint)
      continue
    }

    stars = layout.star_row(app.campaign.best.get(id)?.stars else 0)
    entry = "{id.contract().title.pad_end(25)}{stars}"
    if id == app.chosen {
      side.put(0, 3 + row, "▶ {entry}", palette.selected(palette.plain))
    } else {
      side.put(2, 3 + row, entry, palette.plain)
    }
  }

  contract = app.chosen.contract()
  var facts: List<Text> = [
    "Budget {contract.terms.budget}, toll {contract.terms.toll} a day",
    "The foreman would make {contract.foremans_profit()}",
  ]
  if app.campaign.best.get(app.chosen) is some(best) { facts.push("Your best made {best.profit}") }
  for row, fact in facts { side.put(0, 4 + Id.all.size + row, fact, palette.plain) }

  if Id.all.all(id => app.campaign.is_won(id)) {
    ending = "Every tower is down. The town has never had so much sky."
    _ = layout.paragraph(edit side, (0, 8 + Id.all.size), panel.width, ending, palette.heading)
  }
}
