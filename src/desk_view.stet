// The screen for a job, and its keys.
import extra/tui { Frame, Key }
import ./arrows { Direction }
import ./desk { Desk, Propping }
import ./layout
import ./palette
import ./panel
import ./questions
import ./replay { Replay }
import ./scene
import ./site
import ./props
import ./strain

table direction_of(key: Key) -> Direction? {
  :left or :char('h')  => :left
  :right or :char('l') => :right
  :up or :char('k')    => :up
  :down or :char('j')  => :down
  else                 => none
}

pub fn press(edit desk: Desk, key: Key) {
  // In a replay, u undoes that collapse, and no other key changes the job.
  claim if (old desk).mode is :replaying(move, _) {
    if key == :char('u') {
      desk.job.is_before_collapse_in((old desk).job, move)
    } else {
      desk.job == (old desk).job
    }
  }

  // When the foreman offers a morning, y goes back to it, f and F change nothing, and any other key
  // only closes the offer.
  claim if (old desk).mode is :offering(morning) {
    if key == :char('y') {
      desk.job.leads_to((old desk).job) and desk.job.moves.size == morning.moves_made
    } else if key is :char('f' | 'F') {
      identical(desk, old desk)
    } else {
      desk.job == (old desk).job and desk.mode is :ordering
    }
  }

  // While orders are being given, U puts back the move that's waiting, as whoever made it. That's
  // never refused. At any other time it leaves the job alone.
  claim if redone_by(old desk, key) is some(move) {
    desk.job.follows(
      (old desk).job,
      move,
      (old desk).all_redone().maker_of((old desk).job.moves.size),
    )
  } else {
    key != :char('U') or desk.job == (old desk).job
  }

  // A new move forgets what could be redone, and nothing else does. So no undo loses a move.
  claim if key != :char('U') and desk.job.moves.size > (old desk).job.moves.size {
    desk.all_redone() == desk.job
  } else {
    desk.all_redone() == (old desk).all_redone()
  }

  // A move that f makes is the foreman's, and no other new one is. It's his until it's taken back.
  claim takes_back(old desk, key)
    or redone_by(old desk, key) is not none
    or if key == :char('f') and desk.job.moves != (old desk).job.moves {
      desk.job.moves.last() is some(move) and desk.job.follows((old desk).job, move, :foreman)
    } else {
      desk.job.by_foreman == (old desk).job.by_foreman
    }

  // Asking is free.
  claim key != :char('F') or desk.job == (old desk).job

  // Only u, and y to an offer, take any move back.
  claim takes_back(old desk, key) or (old desk).job.moves.is_prefix_of(desk.job.moves)

  match desk.mode {
    :ordering => press_for_orders(edit desk, key)
    :propping(propping) => press_for_prop(edit desk, propping.place(), key)
    :replaying(_, _) => press_for_replay(edit desk, key)
    :confirming_restart => press_for_restart(edit desk, key)
    :offering(_) => press_for_offer(edit desk, key)
  }
}

pub spec fn takes_back(desk: Desk, key: Key) -> Bool {
  key == :char('u') or (key == :char('y') and desk.mode is :offering(_))
}

spec fn redone_by(desk: Desk, key: Key) -> site.Move? {
  if key != :char('U') or desk.mode is not :ordering { return none }
  desk.all_redone().moves.get(desk.job.moves.size)
}

// A yes never gets here, since it may change the campaign's results. Every other key means no, and
// i switches the numbers as well.
fn press_for_restart(edit desk: Desk, key: Key) {
  if key == :char('i') { desk.toggle_numbers() }
  desk.return_to_orders()
}

fn press_for_offer(edit desk: Desk, key: Key) {
  match key {
    :char('y') => desk.go_back()
    // The key that brought the offer may still be held.
    :char('f' | 'F') => {}
    // Turning the offer down changes nothing else, whatever the key usually does.
    else => desk.return_to_orders()
  }
}

fn press_for_replay(edit desk: Desk, key: Key) {
  if direction_of(key) is some(direction) {
    return desk.change_replay((edit it, steps) => it.move_by(steps, direction.dx - direction.dy))
  }

  match key {
    :char(' ') => desk.change_replay((edit it, steps) => it.toggle_playing(steps))
    :tab => desk.change_replay((edit it, steps) => it.inspect_next(steps))
    :char('i') => desk.toggle_numbers()
    :char('r') => desk.replay_earlier()
    :char('u') => desk.undo_collapse()
    :enter | :escape => desk.return_to_orders()
    else => {}
  }
}

fn press_for_prop(edit desk: Desk, place: props.Place, key: Key) {
  if direction_of(key) is some(direction) {
    return desk.try_another_place(direction.dx - direction.dy)
  }

  match key {
    :tab | :char('p') => desk.try_another_place(1)
    :char('i') => desk.toggle_numbers()
    :enter => desk.play(:prop(place))
    :escape | :char('u') => desk.return_to_orders()
    else => {}
  }
}

fn press_for_orders(edit desk: Desk, key: Key) {
  if direction_of(key) is some(direction) { return desk.move_cursor(direction) }
  match key {
    :tab => desk.select_next()
    :char('x') => desk.toggle_order()
    :char('X') => desk.toggle_order(:giant)
    :char('c') => desk.play(:hire(:carpenter))
    :char('m') => desk.play(:hire(:mason))
    :char('g') => desk.play(:hire(:giant))
    :char('C') => desk.play(:dismiss(:carpenter))
    :char('M') => desk.play(:dismiss(:mason))
    :char('G') => desk.play(:dismiss(:giant))
    :enter => desk.play(:end_day)
    :char('u') => desk.undo()
    :char('U') => desk.redo()
    :char('R') => desk.ask_to_restart()
    :char('r') => desk.start_replay()
    :char('p') => desk.start_propping()
    :char('f') => desk.hand_over()
    :char('F') => desk.ask_foreman()
    :char('i') => desk.toggle_numbers()
    :char('v') => desk.shows_tonight = not desk.shows_tonight
    else => {}
  }
}

pub fn draw(edit frame: Frame, desk: Desk) {
  match desk.mode {
    :ordering | :confirming_restart | :offering(_) => draw_orders(edit frame, desk)
    :propping(propping) => draw_propping(edit frame, desk, propping)
    :replaying(move, shown) => draw_replay(edit frame, desk, move, shown)
  }
}

fn draw_orders(edit frame: Frame, desk: Desk) {
  current = desk.job.site
  layout.street_and_panel(edit frame, current, current.falls, (edit picture, camera, edit side) => {
    scene.draw_tower(edit picture, camera, desk.shown_pieces(), desk.selected, desk.shows_numbers)
    panel.draw(edit side, current, current.pieces, desk.selected)
  })

  lens = if desk.shows_tonight { "AS IT WILL BE TONIGHT   " } else { "" }
  layout.title(
    edit frame,
    desk.contract.title,
    "{lens}Day {current.day}, {current.pieces_left()} left",
  )
  if desk.mode is :confirming_restart { return questions.draw_restart(edit frame) }
  if desk.mode is :offering(morning) { return questions.draw_offer(edit frame, desk.job, morning) }

  match desk.notice {
    some(notice) => layout.message(
      edit frame,
      notice.text,
      if notice.is_warning { palette.warning } else { palette.plain },
    )
    none => layout.message(edit frame, desk.contract.advice, palette.plain)
  }

  layout.keys(edit frame, [
    ("←↑↓→", "pick"),
    ("x", "remove"),
    ("p", "prop"),
    ("Enter", "work"),
    ("u", "undo"),
    ("U", "redo"),
    ("f/F", "foreman"),
    ("?", "help"),
  ])
}

// Shows the tower with the prop in place, so that the player sees what it would do.
fn draw_propping(edit frame: Frame, desk: Desk, propping: Propping) {
  current = desk.job.site
  pieces = current.pieces + [propping.place().prop()]
  layout.street_and_panel(edit frame, current, current.falls, (edit picture, camera, edit side) => {
    scene.draw_tower(edit picture, camera, pieces, pieces.size - 1, desk.shows_numbers)
    panel.draw(edit side, current, pieces, desk.selected)
  })

  layout.title(
    edit frame,
    desk.contract.title,
    "Place {propping.choice + 1} of {propping.places.size}",
  )
  strained = strain.percent(strain.survey(pieces)[pieces.size - 1])
  offer = "The loads are shown with the prop in place, where it's at {strained}% of its strength."
  layout.message(
    edit frame,
    "{offer} It costs {props.price}, and half of a carpenter's day.",
    palette.plain,
  )
  layout.keys(edit frame, [
    ("←→", "another place"),
    ("Enter", "set it"),
    ("i", "loads"),
    ("Esc", "back"),
  ])
}

fn draw_replay(edit frame: Frame, desk: Desk, move: Size, shown: Replay) {
  aftermath = desk.job.left_by(move)
  step = aftermath.collapse[shown.position]
  fallen = shown.earlier_falls(aftermath)
  layout.street_and_panel(edit frame, aftermath, fallen, (edit picture, camera, edit side) => {
    if shown.fallen_ticks() == 0 {
      scene.draw_tower(edit picture, camera, step.before, shown.inspected, desk.shows_numbers)
    } else {
      scene.draw_falling(edit picture, camera, step, shown.fallen_ticks(), replay.falling_ticks)
    }

    panel.draw_replay(edit side, aftermath.collapse, shown)
  })

  heading = if shown.position == 0 { "WHAT FAILED FIRST" } else { "COLLAPSE" }
  layout.title(
    edit frame,
    desk.contract.title,
    "Day {aftermath.day - 1}   {heading}: step {shown.position + 1} of {aftermath.collapse.size}",
  )
  layout.message(edit frame, replay.narration(step, aftermath), palette.warning)
  var keys: List<(Str, Str)> = [
    ("←→", "step"),
    ("Space", if shown.is_playing { "pause" } else { "play" }),
    ("Tab", "inspect"),
    ("i", "loads"),
    ("u", "undo it"),
    ("Enter", "carry on"),
  ]
  if desk.job.last_collapse_before(move) is not none { keys.insert(4, ("r", "earlier")) }
  layout.keys(edit frame, keys)
}
