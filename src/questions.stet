// The questions that take the place of a screen's message and its row of keys.
import extra/tui { Frame }
import ./foreman { Morning }
import ./job { Job }
import ./layout
import ./palette

fn ask(edit frame: Frame, question: Str, yes: Str, no: Str) {
  layout.message(edit frame, question, palette.warning)
  layout.keys(edit frame, [("y", yes), ("n", no)])
}

pub fn draw_restart(edit frame: Frame) {
  ask(edit frame, "Start this job again? That can't be undone.", "start again", "carry on")
}

pub fn draw_offer(edit frame: Frame, current: Job, morning: Morning) {
  back = (current.moves.size - morning.moves_made).with_noun("move", "moves")
  no_way = "The foreman sees no way to finish from here, though there may be one."
  offer = "He has one from the morning of day {morning.day}, which is {back} back. Go back there?"
  ask(edit frame, "{no_way} {offer}", "go back", "stay here")
}
