// The screen for a job, and its keys.
import extra/tui { Frame, Key }
import ./desk { Desk, Direction }
import ./layout
import ./palette
import ./panel
import ./scene
import ./site

table direction_of(key: Key) -> Direction? {
  :left or :char('h')  => :left
  :right or :char('l') => :right
  :up or :char('k')    => :up
  :down or :char('j')  => :down
  else                 => none
}

pub fn press(edit desk: Desk, key: Key) {
  if direction_of(key) is some(direction) { return desk.move_cursor(direction) }
  match key {
    :tab => desk.select_next()
    :char('x') => desk.toggle_order()
    :char('X') => desk.toggle_order(:giant)
    :char('c') => desk.play(:hire(:carpenter))
    :char('m') => desk.play(:hire(:mason))
    :char('g') => desk.play(:hire(:giant))
    :char('C') => desk.play(:dismiss(:carpenter))
    :char('M') => desk.play(:dismiss(:mason))
    :char('G') => desk.play(:dismiss(:giant))
    :enter => desk.play(:end_day)
    :char('u') => desk.undo()
    :char('i') => desk.shows_numbers = not desk.shows_numbers
    :char('v') => desk.shows_tonight = not desk.shows_tonight
    else => {}
  }
}

pub fn draw(edit frame: Frame, desk: Desk) {
  rows = layout.body_rows(frame)
  var picture = layout.blank(frame.columns - panel.width - 1, rows)
  var side = layout.blank(panel.width, rows)
  draw_orders(edit frame, edit picture, edit side, desk)
  frame.put_frame(0, 1, picture)
  frame.put_frame(picture.columns + 1, 1, side)
}

fn draw_orders(edit frame: Frame, edit picture: Frame, edit side: Frame, desk: Desk) {
  current = desk.job.site
  tonight = site.tonight(current.pieces)
  camera = scene.camera_for(current.terms, picture)
  scene.draw_street(edit picture, camera, current, current.falls)
  shown = if desk.shows_tonight { tonight[..] } else { current.pieces[..] }
  scene.draw_tower(edit picture, camera, shown, desk.selected, desk.shows_numbers)
  panel.draw(edit side, current, current.pieces, desk.selected, tonight)

  lens = if desk.shows_tonight { "AS IT WILL BE TONIGHT   " } else { "" }
  layout.title(
    edit frame,
    desk.contract.title,
    "{lens}Day {current.day}, {current.pieces_left()} left",
  )
  match desk.notice {
    some(notice) => layout.message(
      edit frame,
      notice.text,
      if notice.is_warning { palette.warning } else { palette.plain },
    )
    none => layout.message(edit frame, desk.contract.advice, palette.plain)
  }

  layout.keys(edit frame, [
    ("←↑↓→", "pick"),
    ("x", "remove"),
    ("Enter", "work"),
    ("u", "undo"),
    ("i", "loads"),
    ("v", "tonight"),
  ])
}
