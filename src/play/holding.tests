// The h key.
import ../island
import ./player { Player }

test "h holds a group, which doesn't slow the clock, and the key line has room for it" {
  var player = Player.new()
  player.press("1h2H3h ")
  expect player.screen().count("HOLD sent, not heard yet") == 3
  expect player.screen().lines()[23].trim_end()
    == " 1-3 group c continue l leave h hold u undo space resume f faster ? help q quit"
  player.press(" f")
  for _ in 0..60 { expect player.time_minute() == 100ms }
  expect player.screen().count("Holding on high ground") == 3
}

test "past the last H, h says so until the next message, and a waiting one stays on show" {
  var player = Player.new()
  lane = player.app.week.today.descents.find_where(
    descent => descent.left_alone(60).0.stage == :completed
  ) else panic("only one group is stranded on a Monday")
  while player.app.week.today.descents[lane].trip.may_be_sent(:hold, island.canyons[lane]) {
    player.wait(400ms)
  }

  player.press("{lane + 1}l")
  (before, untouched) = (player.screen(), player.app.week)
  player.press("h")
  expect player.app.week == untouched
  expect player.screen().lines()[2 + 6 * lane].contains("━ No high ground ahead ━")
  expect player.screen().replace(" No high ground ahead ", "━".repeat(22)) == before

  player.wait(2s)
  expect player.screen().contains("No high ground ahead")
  if each(true, false) { player.press("c") } else { player.go_on(3) }
  expect player.app.screen == :watching and not player.screen().contains("No high ground ahead")
}

test "a week of holding has every group lifted out, in the evenings and in the results" {
  set_time_limit(120s)
  var player = Player.new()
  while player.app.screen != :results {
    player.press("\r1h2h3h")
    player.finish_day()
    evening = player.screen()
    expect evening.count("-50  Lifted out at") == 3 and evening.contains("Today -150 of a possible")
    player.press("\r")
  }

  results = player.screen()
  expect results.count("lifted out") == 15 and results.contains("You scored -750 of a possible")
}
