// The u key, for a message that hasn't been heard, and what u says.
import ../app { App }
import ../fixtures { at }
import ./player { Player, dry_day }

test "u takes back a LEAVE, and the group calls and finishes as usual" {
  var player = Player.new(dry_day)
  player.press_at(at(8, 1), "l")
  expect player.lane().contains("LEAVE sent, not heard yet")
  player.press_at(at(8, 3), each("u", "U"))
  expect player.title().contains("LEAVE taken back") and not player.lane().contains("sent")
  player.play_until(at(8, 6))
  expect player.lane().contains("ON THE RADIO") and player.title().contains("LEAVE taken back")
  expect player.ending_if_answered() == ("09:48", 100)
}

test "once a CONTINUE that was sent ahead is taken back, the group calls and waits" {
  var player = Player.new(dry_day)
  player.press_at(at(8, 6), "c")
  player.press_at(at(8, 15), "c")
  player.press_at(at(8, 30), "u")
  expect player.fern_gorge().trip.cell == 10
  player.play_until(at(8, 33))
  expect player.lane().contains("ON THE RADIO") and player.time_minute() == 900ms
  player.play_until(at(8, 43))
  expect player.fern_gorge().trip.cell == 11
  player.play_until(at(8, 44))
  expect player.fern_gorge().trip.cell == 12
}

test "a group holds on if its CONTINUE is taken back during a pause" {
  var player = Player.new(dry_day)
  player.press_at(at(8, 6), "h")
  player.press_at(at(8, 27), " cu ")
  expect player.title().contains("CONTINUE taken back")
  player.play_until(at(8, 28))
  expect player.lane().contains("Holding on high ground, 68 min left")
}

test "u takes back a message that can't reach its group" {
  var player = Player.new(dry_day)
  player.answer_calls_until(at(9, 30))
  player.press("h")
  expect player.fern_gorge().trip.cell == 30 and player.title().contains("No high ground ahead")
  expect not player.lane().contains("can't reach them")
  player.press("l")
  expect player.lane().contains("LEAVE can't reach them")
  player.press("u")
  expect player.title().contains("LEAVE taken back") and not player.lane().contains("can't reach")
  expect player.ending_if_answered() == ("09:48", 100)
}

test "u brings back the message that was replaced, and goes back only one step" {
  var player = Player.new(dry_day)
  player.press_at(at(8, 1), "h")
  player.press_at(at(8, 2), "l")
  player.press_at(at(8, 3), "u")
  expect player.title().contains("LEAVE taken back")
  expect player.lane().contains("HOLD sent, not heard yet")
  player.play_until(at(8, 4))
  untouched = player.app.week
  player.press("u")
  expect player.title().contains("Nothing to take back") and player.app.week == untouched
  player.play_until(at(8, 7))
  expect player.lane().contains("Holding on high ground, 89 min left")
}

test "a HOLD that was refused isn't a message, so u takes back the one before it" {
  var player = Player.new(dry_day)
  player.answer_calls_until(at(9, 0))
  player.press("lh")
  expect player.fern_gorge().trip.cell == 20 and player.title().contains("No high ground ahead")
  player.press("u")
  expect player.title().contains("━ LEAVE taken back ━") and not player.title().contains("ahead")
  player.play_until(at(9, 18))
  expect player.lane().contains("ON THE RADIO") and player.ending_if_answered() == ("09:48", 100)
}

test "u takes back a message whose key was pressed twice" {
  var player = Player.new()
  player.press("llu")
  expect player.title().contains("LEAVE taken back") and not player.lane().contains("sent")
  for minute in at(8, 5)..=at(8, 17) {
    player.play_until(minute)
    expect player.lane().contains("ON THE RADIO") == (at(8, 6) <= minute < at(8, 17))
  }
}

test "u brings back what a message replaced, even if its key was pressed twice" {
  var player = Player.new()
  player.press("hllu")
  expect player.lane().contains("HOLD sent, not heard yet")
}

test "repeating the message that's waiting clears the notice, and does nothing else" {
  var player = Player.new()
  player.press("hlu")
  untouched = player.app.week
  player.press("h")
  expect not player.title().contains("taken back") and player.app.week == untouched
  player.press("u")
  expect player.title().contains("Nothing to take back") and player.app.week == untouched
}

test "u is for the chosen group alone, and for today alone" {
  var player = Player.new(dry_day)
  player.press_at(at(8, 1), "1l2l1u")
  expect player.screen().count("taken back") == 1 and player.ending_if_answered() == ("09:48", 100)
  expect player.screen().contains("Climbed out safely. +8")
  player.finish_day()
  player.press("\r\r")
  expect player.screen().contains("Tuesday 08:00") and not player.screen().contains(" back ")
  player.press("1u2u")
  expect player.screen().count("Nothing to take back") == 2
}

test "a notice about u stays until the next key for that group, or the end of its trip" {
  (keys, notice) = each(("u", "Nothing to take back"), ("lu", "LEAVE taken back"))
  var player = Player.new(dry_day)
  player.answer_calls_until(at(9, 30))
  player.press("cu{keys}2c3u1 f ??")
  player.play_until(at(9, 47))
  expect player.title().contains(notice)
  match each("c", "l", "h", "") {
    "" => player.play_until(at(9, 48))
    key => player.press(key)
  }

  expect not player.title().contains(" back ")
}

test "u does nothing behind the guide or the question, after a trip, or on another screen" {
  var player = Player.new(dry_day)
  player.press("l")
  match each("?", "q", "ended", "evening", "morning", "results", "title") {
    "ended" => expect player.ending() == ("08:15", 5)
    "evening" => player.go_on(1)
    "morning" => player.go_on(2)
    "results" => player.go_on(14)
    "title" => player.app = App.new(dry_day)
    key => player.press(key)
  }

  untouched = player.app
  player.press("u")
  expect player.app == untouched
}
