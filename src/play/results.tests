// A whole week, its results, and playing another.
import extra/tui { Frame }
import ../app { App }
import ../pictures { shows_warning_above }
import ../week
import ./player { Player }

test "a week runs from Monday morning to the results, and then another can begin" {
  var player = Player.new()
  for weekday in week.Weekday.all {
    expect player.screen().contains("{weekday.title} 08:00")
    player.press("1l2l3l\r")
    player.finish_day()
    expect player.screen().contains("Today 22 of a possible")
    player.press("\r")
    if weekday != :friday {
      expect player.screen().contains("Day {Int(weekday) + 2} of 5")
      player.press("\r")
    }
  }

  expect player.screen().count("called out") == 15
  expect player.screen().contains("You scored {5 * (5 + 8 + 9)} of a possible")
  expect player.screen().contains("their money back")
  player.press("p")
  expect player.screen().contains("Day 1 of 5    Score 0") and player.app.week.seed == 2
}

// Returns the keys with which to answer each call that's on the screen, by its colors alone.
fn careful_answers(frame: Frame) -> Text {
  lines = frame.text().lines()
  var keys = ""
  for row, line in lines {
    if not line.contains("ON THE RADIO") { continue }
    number = lines[row - 4].words().get(1) else panic("a lane's title has its number")
    keys.add(if shows_warning_above(frame, row) { "{number}l" } else { "{number}c" })
  }

  keys
}

// Any seeds would do, if careful play has both full trips and exits.
test "a week that's played by the colors on the screen strands nobody, and has full trips" {
  set_time_limit(120s)
  var player = Player.of(App.new(each(1, 42)))
  while player.app.screen != :results {
    player.press(
      if player.app.screen == :watching { careful_answers(player.frame()) } else { "\r" }
    )
    player.session.advance(1s)
  }

  results = player.screen()
  expect results.count("completed") + results.count("called out") == 15
  expect results.contains("completed") and results.contains("called out")
}

test "a second Enter on Friday evening leaves the results on show, and p plays another week" {
  var player = Player.new(42)
  player.go_on(13)
  player.press("\r\r")
  expect player.screen().contains("You scored 110 of a possible 1349.")
  expect player.screen().lines()[23].words().list().join(" ")
    == "p play another week q quit --seed 42"
  player.press(each("p", "P"))
  expect player.screen().contains("Day 1 of 5    Score 0") and player.app.week == App.new(43).week
}

test "p does nothing on another screen, or behind the guide" {
  (screens, keys) = each((0, ""), (1, ""), (2, ""), (13, ""), (14, "?"))
  var player = Player.new()
  player.go_on(screens)
  player.press(keys)
  untouched = player.app
  player.press("p")
  expect player.app == untouched
}
