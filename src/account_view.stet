// The account of a finished job, and its keys.
import extra/tui { Frame, Key }
import ./app { App }
import ./campaign { Outcome, Stars }
import ./desk { Desk }
import ./desk_view
import ./layout
import ./palette
import ./questions

pub fn press(edit app: App, key: Key) {
  match key {
    :enter | :escape => app.close_job()
    // These undo, replay and ask to start again, just as they do in the job.
    :char('u' | 'r' | 'R') => app.change_desk((edit it) => desk_view.press(edit it, key))
    else => {}
  }
}

table verdict(stars: Stars, had_help: Bool) -> Str {
  0 | _     => "The tower is down, but you've lost money, and nobody will offer you more work for that. Undo, or try again."
  1 | _     => "The tower is down, and you're not out of pocket. Let nothing fall, and you'll earn a second star."
  2 | false => "Not a splinter dropped. Match the foreman's profit for a third star."
  2 | true  => "Not a splinter dropped. With the foreman's help a job earns two stars at most. Match his profit by yourself for a third."
  3 | _     => "Not a splinter dropped, and not a crown wasted. The foreman takes off his hat."
}

pub fn draw(edit frame: Frame, desk: Desk) {
  finished = desk.job.site
  outcome = campaign.outcome(desk.contract, desk.job)
  layout.street_and_panel(edit frame, finished, finished.falls, (edit _, _, edit side) => {
    draw_figures(edit side, desk, outcome)
  })

  layout.title(
    edit frame,
    desk.contract.title,
    "Done in {(finished.day - 1).with_noun("day", "days")}",
  )
  if desk.mode is :confirming_restart { return questions.draw_restart(edit frame) }
  layout.message(
    edit frame,
    verdict(outcome.stars, not desk.job.by_foreman.is_empty()),
    palette.plain,
  )
  layout.keys(edit frame, [
    ("Enter", "contracts"),
    ("u", "undo"),
    ("r", "replay"),
    ("R", "start again"),
    ("q", "quit"),
  ])
}

fn draw_figures(edit side: Frame, desk: Desk, outcome: Outcome) {
  ledger = desk.job.site.ledger
  entries = [
    ("Budget", ledger.budget),
    ("Salvage", ledger.salvage),
    ("Wages, tolls and props", -ledger.costs),
    ("Damages", -ledger.damages),
    ("Profit", outcome.profit),
    ("The foreman's profit", desk.contract.foremans_profit()),
  ]

  side.put(0, 1, "The site is clear   {layout.star_row(outcome.stars)}", palette.heading)
  for row, (name, amount) in entries {
    style = if name == "Profit" { palette.heading } else { palette.plain }
    side.put(0, 3 + row * 2, name.pad_end(23) + "{amount}".pad_start(7), style)
  }

  helped = desk.job.by_foreman.size
  if helped == 0 { return }
  unaided = campaign.unaided_stars(desk.contract, desk.job.site)
  cost = if outcome.stars < unaided { "a" } else { "no" }
  row = 4 + entries.size * 2
  side.put(0, row, "The foreman made {helped.with_noun("move", "moves")}.", palette.plain)
  side.put(0, row + 1, "His help cost {cost} star.", palette.plain)
}
