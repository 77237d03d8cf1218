// Which screen is shown, and what each key does.
import extra/term_ui as ui
import extra/tui { Frame }
import ./app { App }
import ./board
import ./cards
import ./guide
import ./page

const beat_length = 200ms

// This runs again after every key or timer, so it changes the state only inside a handler.
pub fn show(edit app: App) {
  ui.with_size((columns, rows) => {
    // The clock stands still while the player can't see the gauges.
    if columns < page.width or rows < page.height {
      ui.text("This needs a terminal of {page.width} by {page.height}. Enlarge it, or press q.")
    } else {
      handle_keys(edit app)
      center(draw(app))
    }
  })

  // This gets a q only if handle_keys didn't take it.
  if is_letter('q') { ui.quit() }
}

// Caps Lock makes no difference.
fn is_letter(letter: Char) -> Bool {
  ui.is_pressed(:char(letter)) or ui.is_pressed(:char(letter.upper_ascii()))
}

fn center(picture: Frame) {
  ui.canvas((edit frame) => {
    left = max(frame.columns - picture.columns, 0) / 2
    frame.put_frame(left, max(frame.rows - picture.rows, 0) / 2, picture)
  })
}

// Returns a count for the scenery to move by, and has the view run again when it changes.
fn beat() -> Int {
  _ = ui.every("scenery", beat_length)
  ui.elapsed().ms() / beat_length.ms()
}

fn draw(app: App) -> Frame {
  var frame = draw_screen(app)
  if app.is_asked_to_quit { draw_quit_question(edit frame) }
  frame
}

// The question takes the place of any screen's last row.
fn draw_quit_question(edit frame: Frame) {
  frame.put(0, page.height - 1, " ".repeat(page.width), page.faint)
  page.put_keys(edit frame, [("Quit, and give up this week?", ""), ("y", "quit"), ("n", "play on")])
}

fn draw_screen(app: App) -> Frame {
  if app.is_reading_guide { return guide.draw() }
  match app.screen {
    :title => cards.title(beat())
    :morning => cards.morning(app.week, beat())
    :watching => board.watching(app)
    :evening => board.evening(app)
    :results => cards.results(app.week, app.debriefs, beat())
  }
}

fn handle_keys(edit app: App) {
  if app.is_asked_to_quit {
    if is_letter('y') { ui.quit() }
    if is_letter('n') or is_letter('q') or ui.is_pressed(:escape) { app.toggle_quit_question() }
    return
  }

  if app.is_week_at_stake() and is_letter('q') { return app.toggle_quit_question() }
  if app.screen != :title and ui.is_pressed(:char('?')) { app.toggle_guide() }
  if app.is_reading_guide {
    if ui.is_pressed(:enter) or ui.is_pressed(:escape) { app.toggle_guide() }
    return
  }

  if app.screen == :watching { return watch(edit app) }
  if app.screen == :evening { replay(edit app) }
  if ui.is_pressed(:enter) { app.proceed() }
  if app.screen == :results and is_letter('p') { app.play_again() }
}

fn watch(edit app: App) {
  proved require app.shows_gauges()

  if ui.is_pressed(:char('1')) { app.select(0) }
  if ui.is_pressed(:char('2')) { app.select(1) }
  if ui.is_pressed(:char('3')) { app.select(2) }
  if ui.is_pressed(:up) { app.move_selection(-1) }
  if ui.is_pressed(:down) { app.move_selection(1) }
  if is_letter('c') { app.send(:go_on) }
  if is_letter('l') { app.send(:leave) }
  if is_letter('h') { app.send(:hold) }
  if is_letter('u') { app.take_back() }
  if is_letter('f') { app.toggle_fast() }
  if ui.is_pressed(:char(' ')) { app.toggle_pause() }

  // Each minute has a timer of its own, since one that's running can't be made longer.
  timer = "minute {app.week.today.now}"
  if not app.is_paused and ui.every(timer, app.minute_length()) { app.tick() }
}

fn replay(edit app: App) {
  if ui.is_pressed(:left) { app.wind_replay(-2) }
  if ui.is_pressed(:right) { app.wind_replay(2) }
}
