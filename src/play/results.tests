// A whole week, its results, and playing another.
import extra/tui { Frame }
import ../app { App }
import ../pictures { shows_warning_above }
import ../week
import ./player { Player }

test "a week runs from Monday morning to the results, and then another can begin" {
  var player = Player.new()
  for weekday in week.Weekday.all {
    expect player.screen().contains("{weekday.title} 08:00")
    player.press("1l2l3l\r")
    player.finish_day()
    expect player.screen().contains("Today 22 of a possible")
    player.press("\r")
    if weekday != :friday {
      expect player.screen().contains("Day {Int(weekday) + 2} of 5")
      player.press("\r")
    }
  }

  expect player.screen().count("called out") == 15
  expect player.screen().contains("You scored {5 * (5 + 8 + 9)} of a possible")
  expect player.screen().contains("their money back")
  player.press("p")
  expect player.screen().contains("Day 1 of 5    Score 0") and player.app.week.seed == 2
}

// Returns the keys with which to answer each call that's on the screen, by its colors alone.
fn careful_answers(frame: Frame) -> Text {
  lines = frame.text().lines()
  var keys = ""
  for row, line in lines {
    if not line.contains("ON THE RADIO") { continue }
    number = lines[row - 4].words().get(1) else panic("a lane's title has its number")
    keys.add(if shows_warning_above(frame, row) { "{number}l" } else { "{number}c" })
  }

  keys
}

// Any seeds would do, if careful play has both full trips and exits.
test "a week that's played by the colors on the screen strands nobody, and has full trips" {
  set_time_limit(120s)
  var player = Player.of(App.new(each(1, 42)))
  while player.app.screen != :results {
    player.press(
      if player.app.screen == :watching { careful_answers(player.frame()) } else { "\r" }
    )
    player.session.advance(1s)
  }

  results = player.screen()
  expect results.count("completed") + results.count("called out") == 15
  expect results.contains("completed") and results.contains("called out")
}

test "a second Enter on Friday evening leaves the results on show, and p plays another week" {
  var player = Player.new(42)
  player.go_on(13)
  player.press("\r\r")
  expect player.screen().contains("You scored 110 of a possible 1349.")
  expect player.screen().lines()[23].words().list().join(" ")
    == "p play another week q quit --seed 42"
  player.press(each("p", "P"))
  expect player.screen().contains("Day 1 of 5    Score 0") and player.app.week == App.new(43).week
}

test "p does nothing on another screen, or behind the guide" {
  (screens, keys) = each((0, ""), (1, ""), (2, ""), (13, ""), (14, "?"))
  var player = Player.new()
  player.go_on(screens)
  player.press(keys)
  untouched = player.app
  player.press("p")
  expect player.app == untouched
}

// Plays a week to its results. Each day's keys are pressed at 08:00, and no others.
fn results_of(seed: Int, keys: [Str; 5]) -> Text {
  var player = Player.new(seed)
  for days_keys in keys {
    player.press(days_keys)
    player.finish_day()
    player.press("\r\r")
  }

  player.screen()
}

test "a week with no messages ends below zero" {
  results = results_of(2, ["", "", "", "", ""])
  expect results.contains("You scored -300 of a possible 1375.")
  expect results.contains("The rescue helicopter knows your groups by name.")
}

test "a week with four well-chosen calls earns the guides' trust" {
  results = results_of(1, ["1l", "", "1l", "", "1l2l"])
  expect results.contains("You scored 1123 of a possible 1356.")
  expect results.contains("The guides trust your voice on the radio.")
}

// Returns the sign of the clock's speed, and the number of the group whose title line is heavy.
fn speed_and_group(screen: Str) -> (Text, Text) {
  lines = screen.lines()
  chosen = lines.first_where(line => line.starts_with("━")) else panic("no group is chosen")
  (lines[0].words().list()[2], chosen.words().list()[1])
}

test "the speed and the chosen group last for a week, and the highest seed leads to the lowest" {
  var player = Player.new(9223372036854775807)
  for (best, seed) in [(1314, "9223372036854775807"), (1182, "-9223372036854775808")] {
    expect player.screen().contains("Monday 08:00")
    expect speed_and_group(player.screen()) == ("»", "1")
    player.press("f")
    for weekday in week.Weekday.all[1..] {
      player.go_on(3)
      expect player.screen().contains("{weekday.title} 08:00")
      expect speed_and_group(player.screen()) == ("»»", "3")
    }

    player.go_on(2)
    expect player.screen().contains("You scored 110 of a possible {best}.")
    expect player.screen().contains("--seed {seed}")
    player.press("p\r")
  }
}
