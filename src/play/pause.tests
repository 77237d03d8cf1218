// The pause before a group hears a careless message that was sent ahead.
import ../fixtures { at }
import ./player { Player, usual_day }

// On this seed's Monday, Fern Gorge's WARNING first shows at 08:08, just as its group reaches the
// first H. If it goes on at once, it's stranded at 08:39.
const warned_on_arrival = 96

// Here Fern Gorge has no WARNING at its first H or its first R, but has one at its second H at
// 08:57.
const warned_at_second_h = 13

// Here the first group and the third can both reach a contact point at 08:35, each with a WARNING.
const two_warned_at_once = 105

test "the game pauses before a CONTINUE that was sent ahead is heard during a warning" {
  var player = Player.new(warned_on_arrival)
  player.press("cf")
  player.wait(3s)
  expect player.screen().contains("08:08   PAUSED")
  expect player.title().contains("Still send CONTINUE?") and player.title().contains("WARNING")
  if each(true, false) {
    player.press("h ")
    player.wait(100ms)
    expect player.screen().contains("Monday 08:09")
    expect player.lane().contains("Holding on high ground, 89 min left")
  } else {
    player.press(" ")
    expect not player.screen().contains("Still send")
    for _ in at(8, 8)..at(8, 39) { expect player.time_minute() <= 900ms }
    expect player.ending() == ("08:39", -200)
  }
}

test "a HOLD that was sent ahead pauses the game at an R with a warning, and a LEAVE doesn't" {
  (key, pause) = each(("h", "08:33"), ("l", "never"))
  var player = Player.new(usual_day)
  player.press("c")
  expect player.pause_by(at(8, 14)) is none
  player.press(key)
  expect (player.pause_by(at(8, 45)) else "never") == pause
  expect player.title().contains("Still send HOLD?") == (key == "h")
}

test "a HOLD or a LEAVE that was sent ahead to an H doesn't pause the game" {
  var player = Player.new(warned_on_arrival)
  player.press(each("h", "l"))
  expect player.pause_by(at(9, 0)) is none
}

test "a LEAVE pauses the game if the group arrives at an H under HOLD, with a warning" {
  var player = Player.new(warned_at_second_h)
  player.press_at(at(8, 6), "c")
  player.press_at(at(8, 15), "h")
  player.press_at(at(8, 40), "l")
  expect player.pause_by(at(9, 0)) == "08:57" and player.title().contains("Still send LEAVE?")
}

test "each group that the game paused for is asked about, until its own key or Space" {
  var player = Player.new(two_warned_at_once)
  player.press("3c1")
  player.press_at(at(8, 10), "c")
  player.press_at(at(8, 15), "h2")
  expect player.pause_by(at(8, 35)) == "08:35" and player.app.selected == 1
  player.press("cuf??qn1")
  expect player.title().contains("Still send HOLD?")
  player.press(each("c", "l", "h", "u"))
  player.wait(1s)
  expect player.pause_by(at(8, 35)) == "08:35" and not player.title().contains("Still send")
  expect player.screen().lines()[14].contains("Still send CONTINUE?")
  player.press(" ")
  expect not player.screen().contains("Still send") and player.pause_by(at(8, 40)) is none
  expect player.screen().lines()[8].contains("CONTINUE taken back")
}

test "the game pauses if u brings back a careless message as its group arrives, but only once" {
  var player = Player.new(warned_on_arrival)
  player.press("ch")
  player.play_until(at(8, 8))
  expect not player.app.is_paused
  player.press("u")
  expect player.pause_by(at(8, 8)) == "08:08" and player.title().contains("Still send CONTINUE?")
  player.press(" hu")
  expect player.pause_by(at(8, 38)) is none and player.ending() == ("08:39", -200)
}

test "a careless message to a group that's in contact doesn't pause the game" {
  var player = Player.new(warned_on_arrival)
  player.press_at(at(8, 8), each("c", "chu"))
  expect player.pause_by(at(8, 38)) is none and player.ending() == ("08:39", -200)
}

test "the question replaces a notice about u, which doesn't return when the game resumes" {
  var player = Player.new(warned_on_arrival)
  player.press("chu")
  expect player.title().contains("HOLD taken back")
  expect player.pause_by(at(8, 8)) == "08:08" and player.title().contains("Still send CONTINUE?")
  expect not player.screen().contains("taken back")
  player.press(" ")
  expect not player.screen().contains("taken back") and not player.screen().contains("Still send")
  player.play_until(at(8, 9))
  expect player.lane().contains("On the radio, about to move")
  expect player.lane().contains("CONTINUE heard")
}
