// The pages that ? shows.
import extra/tui { Frame }
import ./crew { Trade, giant_reach, hoist_limit, injury_pay }
import ./layout
import ./palette

pub type Page = keys | rules

// Each entry is a heading and its text.
fn entries(page: Page) -> List<(Text, Text)> {
  match page {
    :keys => [
      ("←↑↓→ hjkl", "Pick a piece, and inspect its loads. Tab picks the next by number."),
      ("x", "Order it down, or call that off. X gives it to the giant."),
      ("p", "Try a prop under it. Enter sets the prop."),
      ("c", "Hire a carpenter: {talent(:carpenter)}. Takes timber, and sets props."),
      ("m", "Hire a mason: {talent(:mason)}. Takes stone, iron and statuary."),
      (
        "g",
        "Hire the giant: {talent(:giant)}. Takes anything up to level {giant_reach}, even over {hoist_limit} in weight, but breaks half of its value.",
      ),
      ("C M G", "Send one home. Crews are paid every day until you do."),
      ("Enter", "Work the day."),
      ("i", "Show each member's load as a percentage of its strength."),
      ("v", "View the tower as it will be tonight, without the pieces on order."),
      ("r", "Replay the last collapse, and then each one before it."),
      ("u", "Undo a move, as far back as you like. R starts the job again."),
      ("U", "Redo an undone move, until you make a new one or leave the job."),
      (
        "F",
        "Ask the foreman what profit he'd make from here. If he sees no way to finish, he offers to go back to a morning. Both are free.",
      ),
      (
        "f",
        "Let him make the next move of his way. A job with any move of his in it earns two stars at most, unless you undo that move.",
      ),
      ("Esc", "Go back to the contracts. q quits."),
    ]
    :rules => [
      (
        "Loads",
        "Weight flows through the members to the ground, and stiffer paths take more of it. Each member is pushed, pulled and bent, and has a limit for each. Bending grows with weight times reach.",
      ),
      (
        "Materials",
        "Stone bears a great push and almost no pull. Iron is good at everything. A prop bears a push, and little else. Rot and cracks leave a third of the strength.",
      ),
      (
        "A day",
        "Wages are paid from the purse. The tower has to stand with the crews on it, which is what the picture shows, and then again without the pieces that they take. Those are sold for salvage.",
      ),
      (
        "Collapse",
        "A member buckles if a load is over its limit, and the highest percentage goes first. It lands on the beam below, whose load it adds to, or in the street. Then the weight finds new paths.",
      ),
      (
        "Damages",
        "What falls earns nothing, and costs its weight to clear. The further it drops, the wider it scatters and the harder it hits a neighbor. A carpenter or a mason is paid {injury_pay} for each piece that they fall with.",
      ),
    ]
  }
}

fn talent(trade: Trade) -> Text {
  "{trade.jobs.with_noun("job", "jobs")} a day, weighs {trade.weight}"
}

pub fn Page.next(self) -> Page? { Page.all.get(Int(self) + 1) }

pub fn draw(edit frame: Frame, page: Page) {
  layout.title(
    edit frame,
    "How to take down a tower: the {page.name}",
    "{Int(page) + 1} of {Page.all.size}",
  )
  var row = 2
  for (heading, text) in entries(page) {
    frame.put(1, row, heading, palette.key)
    row = layout.paragraph(edit frame, (12, row), layout.min_columns - 12, text, palette.plain)
    if page is :rules { row += 1 }
  }

  layout.keys(edit frame, [
    ("Any key", if page.next() is none { "back" } else { "more" }),
    ("Esc", "back"),
  ])
}
