// When q asks first, and when it quits at once.
import ../app { App }
import ./player { Player, left }

const question = "Quit, and give up this week?"

test "while groups are in the canyons, q stops the clock and asks first" {
  var player = Player.new()
  player.press("q")
  player.wait(2s)
  expect player.screen().contains("give up this week?") and player.screen().contains("08:00")
  player.press(each("n", "q", "\x1b"))
  player.wait(400ms)
  expect player.screen().contains("08:01") and not player.session.has_quit()
}

test "q asks first in the guide, in a replay, on Tuesday morning and on Friday evening" {
  (screens, keys, sign) = each(
    (0, "?", "Radio contact"),
    (1, left, "REPLAY"),
    (2, "", "Day 2 of 5"),
    (13, "", "Friday 08:"),
  )
  var player = Player.new()
  player.go_on(screens)
  player.press(keys)
  before = player.screen()
  expect before.contains(sign)
  player.press("q")
  asked = player.screen()
  expect not player.session.has_quit() and asked.contains(question)
  player.press("\r")
  expect player.screen() == asked
  player.press("n")
  expect player.screen() == before
  player.press("qy")
  expect player.session.has_quit()
}

test "q quits at once on the results, and on the next Monday morning" {
  (screens, sign) = each((14, "You scored"), (15, "Day 1 of 5"))
  var player = Player.new()
  player.go_on(screens)
  expect player.screen().contains(sign)
  player.press("q")
  expect player.session.has_quit()
}

test "q quits at once on a terminal that's too small, even if the question had been asked" {
  var player = Player.new()
  player.press(each("", "q"))
  player.session.resize((79, 24))
  expect player.screen().contains("80 by 24")
  player.press("q")
  expect player.session.has_quit()
}

test "a screen of any size can be drawn, and quit" (columns: u8, rows: u8) {
  var player = Player.new()
  player.session.resize((Int(columns), Int(rows)))
  player.press("qy")
  expect player.session.has_quit()
}

type Presses = List<u8> where it.size <= 20

test "no keys lose a week without asking, and playing on changes nothing" (presses: Presses) {
  set_time_limit(120s)
  var app = copy Player.new().app
  for _ in 0..=16 {
    check_quitting(app, presses)
    if app.screen == :watching {
      while app.screen == :watching { app.tick() }
    } else if app.screen == :results {
      app.play_again()
    } else {
      app.proceed()
    }
  }
}

// Presses keys from one screen of the week, and judges what's at stake by what the player has seen.
fn check_quitting(app: App, presses: [u8]) {
  keys = ["q", "?", "\r", "n", "\x1b", "q", left, " ", "l", "2", "f", "y", "p"]
  var player = Player.of(app)
  var is_at_stake = true, asked_from: App? = none
  for press in presses {
    screen = player.screen()
    if screen.contains("You scored") or screen.contains("Day 1 of 5") { is_at_stake = false }
    if screen.contains("Monday 08:00") { is_at_stake = true }

    key = keys[press % keys.size]
    before = player.app
    player.press(key)
    quits = if asked_from is none { key == "q" and not is_at_stake } else { key == "y" }
    expect player.session.has_quit() == quits
    if quits { return }

    if asked_from is none {
      if key == "q" { asked_from = before }
    } else if key is "n" | "q" | "\x1b" {
      expect player.app == asked_from
      asked_from = none
    } else {
      player.wait(400ms)
      expect player.app == before
    }

    expect player.screen().contains(question) == (asked_from is not none)
  }
}
