// Getting from screen to screen, choosing a group, and the replay.
import extra/tui { Frame }
import ../app { App }
import ./player { Player, down, left, right, up }

test "the title leads to the guide, and then to Monday's forecast" {
  var player = Player.of(App.new(1))
  title = player.screen()
  player.wait(200ms)
  expect title.contains("R A I N") and player.screen() != title
  player.press("\r")
  expect player.screen().contains("Radio contact")
  player.press("\r")
  expect player.screen().contains("A dry week")
}

test "a number or an arrow chooses the group that a message is for" {
  var player = Player.new()
  player.press("2l{up}C{up}{down}{up}")
  expect player.app.week.today.descents.map(descent => descent.trip.outbox)
    == [:go_on, :leave, none]
  expect player.app.selected == 2
}

test "the evening's replay winds through the day, and changes nothing" {
  var player = Player.new()
  player.finish_day()
  played = player.app.week
  player.press(right)
  expect player.screen().contains("DAY OVER")
  player.press(left.repeat(120))
  expect player.screen().contains("08:01   REPLAY")
  player.press("{right}lc")
  expect player.screen().contains("08:03") and player.app.week == played
}

// Each choice is a key and up to 15 minutes of play, so this many can span several days.
type Choices = List<u8> where it.size <= 120

test "no keys break the game" (choices: Choices) {
  set_time_limit(120s)
  var player = Player.new()
  for choice in choices {
    events = player.session.active_events()
    player.session.send_event(events[choice % events.size])
    player.wait_minutes(choice / 16)
    expect (player.app.screen is :evening | :results) == player.app.week.today.is_over()
  }
}

test "the replay keeps the evening's figures on show, and Enter goes on from it" {
  var player = Player.new(42)
  player.go_on(1)
  evening = player.screen().lines()[20..].join("\n")
  expect player.screen().contains("Monday 08:40   DAY OVER")
  expect evening.contains("Today 22 of a possible 300")
  expect evening.count("  Safe, but") + evening.count("  A good call") == 3

  player.press(left.repeat(3))
  replay = player.screen()
  expect replay.contains("Monday 08:34   REPLAY") and replay.contains("Score 22")
  expect replay.lines()[8].contains("Black Slot")
  expect replay.lines()[12].contains("Making for the exit, 6 min away")
  expect replay.lines()[20..].join("\n") == evening
  player.press("\r")
  expect player.screen().contains("Day 2 of 5    Score 22")
}

test "on a larger terminal, the game is drawn in the middle" {
  (size, margin, top) = each(((100, 30), 10, 3), ((81, 25), 0, 0))
  var player = Player.new(), expected = Frame.new(size)
  expected.put_frame(margin, top, player.frame())
  player.session.resize(size)
  expect player.frame().runs() == expected.runs()
}
