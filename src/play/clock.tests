// How fast the clock runs, and what stops it.
import random
import ./player { Player }

test "the clock runs, goes faster and pauses" {
  var player = Player.new()
  player.wait(800ms)
  expect player.screen().contains("08:02")
  player.press("f")
  player.wait(300ms)
  expect player.screen().contains("08:05")
  player.press(" ")
  player.wait(2s)
  expect player.screen().contains("08:05") and player.screen().contains("PAUSED")
}

test "the clock slows while a group waits for an answer" {
  var player = Player.new()
  player.press("f")
  player.wait_for("ON THE RADIO")
  expect player.app.minute_length() == 900ms and player.screen().contains("The water's")
  player.press("c")
  expect player.app.minute_length() == 100ms
}

test "the first minute of a call is as slow as the rest" {
  var player = Player.new()
  player.press(each("f", ""))
  player.wait_for("ON THE RADIO")
  player.wait(800ms)
  expect player.screen().contains("Monday 08:06")
  player.wait(100ms)
  expect player.screen().contains("Monday 08:07")
}

// Returns how long a minute should last, going by what's on the screen.
fn length_shown(screen: Str) -> Duration {
  lines = screen.lines()
  for row, line in lines {
    if line.contains("ON THE RADIO") and not lines[row + 1].contains("sent") { return 900ms }
  }

  if screen.contains("»»") { 100ms } else { 400ms }
}

test "each minute lasts as long as the screen calls for, whatever came before it" (seed: Int) {
  set_time_limit(120s)
  changes = ["f", "1c", "2c", "3c", "2l", "1h", "3h"]
  breaks = ["  ", "??", "qn"]
  var player = Player.new(), rng = random.new(seed)
  for _ in 0..60 {
    if player.screen().contains("Still send") { player.press(" ") }
    before = length_shown(player.screen())
    if rng.below(4) == 0 { player.press(changes[rng.below(changes.size)]) }
    if rng.below(8) == 0 { player.press(breaks[rng.below(breaks.size)]) }

    // A minute in which a key changes the speed may run at either.
    after = length_shown(player.screen())
    expect [before, after].has(player.time_minute())
  }
}

test "while the guide is open, the clock stops and no message is sent" {
  var player = Player.new()
  untouched = player.app.week
  player.press("?l")
  player.wait(2s)
  expect player.screen().contains("Radio contact") and player.app.week == untouched
  player.press(each("?", "\r", "\x1b"))
  player.wait(400ms)
  expect player.screen().contains("08:01")
}

test "on a terminal that's too small, the game says so and waits" {
  var player = Player.new()
  player.session.resize(each((79, 24), (80, 23)))
  expect player.screen().contains("80 by 24")
  player.wait(2s)
  player.session.resize((120, 40))
  expect player.screen().contains("08:00")
}
