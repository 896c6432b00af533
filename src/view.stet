// Sends each key to the screen that's showing, and draws that screen.
import extra/term_ui as ui
import extra/tui { Frame, Key }
import ./app { App }
import ./desk_view
import ./layout
import ./palette

pub fn show(edit app: App) {
  ui.intercept_keys(event => {
    :key(key, :plain) = event else return false
    press(edit app, key)
    true
  })

  desk_view.animate(edit app.desk)
  ui.canvas((edit frame) => draw(edit frame, app))
}

fn press(edit app: App, key: Key) {
  if key == :char('q') { return ui.quit() }
  desk_view.press(edit app.desk, key)
}

fn draw(edit frame: Frame, app: App) {
  palette.clear(edit frame)
  if frame.columns < layout.min_columns or frame.rows < layout.min_rows {
    request =
      "Please make the terminal at least {layout.min_columns} by {layout.min_rows}, or press q."
    _ = layout.paragraph(edit frame, (0, 0), frame.columns, request, palette.plain)
    return
  }

  desk_view.draw(edit frame, app.desk)
}
