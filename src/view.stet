// Which screen is shown, and what each key does.
import extra/term_ui as ui
import extra/tui { Frame }
import ./app { App }
import ./board

// This runs again after every key or timer, so it changes the state only inside a handler.
pub fn show(edit app: App) {
  ui.with_size((columns, rows) => {
    // The clock stands still while the player can't see the gauges.
    if columns < board.width or rows < board.height {
      ui.text("This needs a terminal of {board.width} by {board.height}. Enlarge it, or press q.")
    } else {
      watch(edit app)
    }
  })

  if is_letter('q') { ui.quit() }
}

// Caps Lock makes no difference.
fn is_letter(letter: Char) -> Bool {
  ui.is_pressed(:char(letter)) or ui.is_pressed(:char(letter.upper_ascii()))
}

fn center(picture: Frame) {
  ui.canvas((edit frame) => {
    left = max(frame.columns - picture.columns, 0) / 2
    frame.put_frame(left, max(frame.rows - picture.rows, 0) / 2, picture)
  })
}

fn watch(edit app: App) {
  if ui.is_pressed(:char('1')) { app.select(0) }
  if ui.is_pressed(:char('2')) { app.select(1) }
  if ui.is_pressed(:char('3')) { app.select(2) }
  if ui.is_pressed(:up) { app.move_selection(-1) }
  if ui.is_pressed(:down) { app.move_selection(1) }
  if is_letter('c') { app.send(:go_on) }
  if is_letter('l') { app.send(:leave) }
  if is_letter('f') { app.toggle_fast() }
  if ui.is_pressed(:char(' ')) { app.toggle_pause() }
  if app.is_running() and ui.every("minute", app.minute_length()) { app.tick() }
  center(board.draw(app))
}
