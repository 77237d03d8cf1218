// Types into the built program, PROGRAM, on a terminal of its own, and checks what it draws.
import exec
import net
import settings
import tasks
import extra/tui

// Plays the program's output on `screen`, which is a terminal emulator, until that shows `text`.
fn wait_for(terminal: net.Conn, edit screen: tui.Pane, text: Str) {
  while not screen.frame(0).text().contains(text) {
    output = tasks.limit_waits(10s, () => terminal.next()) catch _ { none }
    _ = screen.push(output else panic("it didn't show {text}, but {screen.frame(0).text()}"))
  }
}

// Presses a key, whose effect has to be on show within a second.
fn press_for(terminal: net.Conn, edit screen: tui.Pane, key: Str, text: Str) {
  start = Clock.monotonic()
  terminal.add(key.bytes)
  wait_for(terminal, edit screen, text)
  taken = Clock.monotonic() - start
  if taken >= 1s { panic("it took {taken} to show {text}") }
}

fn main() {
  program = settings.program("PROGRAM") else panic("PROGRAM isn't set")
  options = exec.Start {
    input: :terminal,
    output: :terminal,
    rows: 24,
    columns: 80,
    input_permit: exec.any_input(),
  }

  :started(child) = exec.start(program, options) else panic("it didn't start")
  terminal = Exec.stream(child, :input) else panic("it has no terminal")
  var screen = tui.Pane.new(80, 24, 0)
  wait_for(terminal, edit screen, "R A I N")
  terminal.add("\r\r".bytes)
  wait_for(terminal, edit screen, "Monday")
  terminal.add("\r".bytes)
  wait_for(terminal, edit screen, "Fern Gorge")

  // Whatever the weather, groups that are called out at once reach their first exits. The first
  // is called out by the LEAVE that u brings back.
  terminal.add(" 1lhu".bytes)
  wait_for(terminal, edit screen, "HOLD taken back")
  terminal.add(" f2l3l".bytes)
  wait_for(terminal, edit screen, "Today 22 of a possible")
  for day in 2..=5 {
    press_for(terminal, edit screen, "\r", "Day {day} of 5    Score {22 * (day - 1)}")

    // On Friday, every group holds until it's lifted out.
    (keys, points) = if day == 5 { ("\r1h2h3h", -150) } else { ("\r1l2l3l", 22) }
    terminal.add(keys.bytes)
    wait_for(terminal, edit screen, "Today {points} of a possible")
    press_for(terminal, edit screen, "\x1b[D", "REPLAY")
  }

  press_for(terminal, edit screen, "\r", "You scored -62 of a possible")
  terminal.add("\rp\rq".bytes)
  wait_for(terminal, edit screen, "Quit, and give up this week?")
  terminal.add("y".bytes)

  // Read to the end, since it can't end while the terminal's buffer is full.
  while tasks.limit_waits(10s, () => terminal.next()) is not none {}
  if not exec.wait_for_end(child) is :exited(0) { panic("it didn't end cleanly") }
}
