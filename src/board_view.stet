// The board of contracts, and the account of a finished job.
import extra/tui { Frame, Key }
import ./app { App }
import ./campaign { Stars }
import ./desk { Desk }
import ./desk_view
import ./layout
import ./palette
import ./panel
import ./scene
import ./site { Site }
import ./towers { Id }

pub fn press(edit app: App, key: Key) {
  proved require app.desk is none

  match key {
    :up | :left | :char('k') => app.choose(-1)
    :down | :right | :char('j') => app.choose(1)
    :enter => app.open_job()
    else => {}
  }
}

fn star_row(stars: Stars) -> Text { "★".repeat(stars) + "☆".repeat(3 - stars) }

pub fn draw(edit frame: Frame, app: App) {
  job = app.chosen_job.value
  is_finished = job.site.is_finished()
  layout.beside_panel(edit frame, (edit picture, edit side) => {
    current = if is_finished { Site.new(job.site.terms.value) } else { job.site }
    camera = scene.camera_for(current.terms, picture)
    scene.draw_street(edit picture, camera, current, current.falls)
    scene.draw_tower(edit picture, camera, current.pieces, none, shows_numbers: false)
    draw_list(edit side, app)
  })

  stars = app.campaign.best.values().sum(best => best.stars)
  layout.title(edit frame, "TAKE DOWN THE TOWER", "{stars} of {Id.all.size * 3} stars")
  layout.message(edit frame, app.chosen.contract().story, palette.plain)
  opening = if is_finished {
    "see the account"
  } else if job.is_under_way() {
    "carry on"
  } else {
    "take the job"
  }

  layout.keys(edit frame, [("↑↓", "choose"), ("Enter", opening), ("?", "help"), ("q", "quit")])
}

fn draw_list(edit side: Frame, app: App) {
  side.put(0, 1, "Contracts", palette.heading)
  for row, id in Id.all {
    if not app.campaign.offers().has(id) {
      side.put(2, 3 + row, "· · ·", palette.faint)
      continue
    }

    entry = "{id.contract().title.pad_end(25)}{star_row(app.campaign.best.get(id)?.stars else 0)}"
    if id == app.chosen {
      side.put(0, 3 + row, "▶ {entry}", palette.selected(palette.plain))
    } else {
      side.put(2, 3 + row, entry, palette.plain)
    }
  }

  contract = app.chosen.contract()
  var facts: List<Text> = [
    "Budget {contract.terms.budget}, toll {contract.terms.toll} a day",
    "The foreman would make {contract.foremans_profit()}",
  ]
  if app.campaign.best.get(app.chosen) is some(best) { facts.push("Your best made {best.profit}") }
  for row, fact in facts { side.put(0, 4 + Id.all.size + row, fact, palette.plain) }

  if Id.all.all(id => app.campaign.is_won(id)) {
    ending = "Every tower is down. The town has never had so much sky."
    _ = layout.paragraph(edit side, (0, 8 + Id.all.size), panel.width, ending, palette.heading)
  }
}

table verdict(stars: Stars, had_help: Bool) -> Str {
  0 | _     => "The tower is down, but you've lost money, and nobody will offer you more work for that. Undo, or try again."
  1 | _     => "The tower is down, and you're not out of pocket. Let nothing fall, and you'll earn a second star."
  2 | false => "Not a splinter dropped. Match the foreman's profit for a third star."
  2 | true  => "Not a splinter dropped. With the foreman's help a job earns two stars at most. Match his profit by yourself for a third."
  3 | _     => "Not a splinter dropped, and not a crown wasted. The foreman takes off his hat."
}

pub fn draw_account(edit frame: Frame, desk: Desk) {
  finished = desk.job.site
  ledger = finished.ledger
  outcome = campaign.outcome(desk.contract, desk.job)
  helped = desk.job.by_foreman.size
  entries = [
    ("Budget", ledger.budget),
    ("Salvage", ledger.salvage),
    ("Wages, tolls and props", -ledger.costs),
    ("Damages", -ledger.damages),
    ("Profit", outcome.profit),
    ("The foreman's profit", desk.contract.foremans_profit()),
  ]

  layout.beside_panel(edit frame, (edit picture, edit side) => {
    scene.draw_street(
      edit picture,
      scene.camera_for(finished.terms, picture),
      finished,
      finished.falls,
    )
    side.put(0, 1, "The site is clear   {star_row(outcome.stars)}", palette.heading)
    for row, (name, amount) in entries {
      style = if name == "Profit" { palette.heading } else { palette.plain }
      side.put(0, 3 + row * 2, name.pad_end(23) + "{amount}".pad_start(7), style)
    }

    if helped > 0 {
      cost = if outcome.stars < campaign.unaided_stars(desk.contract, finished) {
        "a"
      } else {
        "no"
      }

      row = 4 + entries.size * 2
      side.put(0, row, "The foreman made {helped.with_noun("move", "moves")}.", palette.plain)
      side.put(0, row + 1, "His help cost {cost} star.", palette.plain)
    }
  })

  layout.title(
    edit frame,
    desk.contract.title,
    "Done in {(finished.day - 1).with_noun("day", "days")}",
  )
  if desk.mode is :confirming_restart { return desk_view.draw_restart_question(edit frame) }
  layout.message(edit frame, verdict(outcome.stars, helped > 0), palette.plain)
  layout.keys(edit frame, [
    ("Enter", "contracts"),
    ("u", "undo"),
    ("r", "replay"),
    ("R", "start again"),
    ("q", "quit"),
  ])
}
