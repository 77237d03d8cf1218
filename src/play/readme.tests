// What README.md tells a newcomer to try. Keep the two in step.
import ../app { App }
import ../fixtures { at }
import ./player { Player }

test "the first day goes as shown" {
  var player = Player.of(App.new(96))
  player.press("\r\r\r")
  player.wait(each(0s, 3s))
  player.press("c")
  player.wait_for("PAUSED")
  expect player.screen().lines()[..8] == [
    " Monday 08:08   PAUSED           Storms drift ↓                         Score 0",
    " slope     mm/h  wet  runoff: ▄ light ▄ heavy ▄ flooding  R radio H high E exit",
    "━ 1 Fern Gorge  Maya's students (steady) ━━━━━━ Still send CONTINUE? ━ WARNING ━",
    " Mossback    11  36%  · · · · · · ▲▂▂▂▂▂▂▂▂▂▃▃▃▃▃▃▃▃▃▃▂▂▂▂▂▂▂▂▁▁▁▁▁▁▁▁",
    " Cloud Pass  39  43%  ·  ▲▄▅▄▄▅▅▅▅▅▅▅▅▄▄▄▄▄▃▃▃▃▂▂▂▂▂▂▁▁▁▁▁▁▁▁    │",
    " The Piton   45  46%  ▲▅▅▅▅▄▄▄▄▄▃▃▃▃▃▂▂▂▂▂▂▂▁▁▁▁▁▁▁▁▁▁▁          │",
    "  ON THE RADIO, going on in 12 min         ╘═@══E═══╧═R══E════H═E╧═══R══E══════⚑",
    " CONTINUE sent, not heard yet                  +5       +14    +21     +29  +100",
  ]

  player.press("l ")
  expect player.ending() == ("08:20", 5) and player.lane().contains("Climbed out safely. +5")
  player.finish_day()
  expect player.screen().contains(
    each(
      "Monday 11:24",
      "Today 205 of a possible 296",
      "Maya    5  Safe, but with a hold, they could have finished.",
    )
  )
}

// On this seed's Monday, Fern Gorge has a WARNING for longer than a group may hold.
const lasting_warning = 20

test "a warning can outlast a hold" {
  var player = Player.new(lasting_warning)
  player.press("h")
  for minute in at(8, 11)..at(9, 40) {
    player.play_until(minute)
    expect player.title().contains("WARNING") and player.lane().contains("Holding")
  }

  expect player.ending() == ("09:40", -50)
}
