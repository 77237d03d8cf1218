// The three rows of the log.
import ../fixtures { at }
import ./player { Player }

// On this seed's Friday, a gauge fails at 08:32, when all three groups can have news too.
const crowded_friday = 5291

test "when a minute brings four lines, the log shows the last in the next minute" {
  lines: List<Text> = [
    " 08:32 Teva: A flood's going by below us. We're all safe up here.",
    " 08:32 Maya's group has climbed out of Black Slot.",
    " 08:32 Guava Hill's gauge is dead. Its hut will call every 10 min.",
    " 08:32 Ines: We can't wait any longer. Going on.",
  ]
  var player = Player.new(crowded_friday)
  player.go_on(12)
  player.press("1h2l")
  player.play_until(at(8, 32))
  expect player.screen().lines()[20..23].join("\n") == lines[..3].join("\n")
  player.play_until(at(8, 33))
  expect player.screen().lines()[20..23].join("\n") == lines[1..].join("\n")
}

test "a line of the log is bright for ten minutes after its own, and then dim" {
  words = "Ines: Sun's right in the gorge. The water's clear."
  var player = Player.new()
  for minute in at(8, 6)..=at(8, 18) {
    player.play_until(minute)
    expect player.screen().contains(" 08:06 {words}")
    runs = player.frame().runs().flat_map(row => row.filter(run => run.text.contains(words)))
    expect runs.map(run => run.style.dim) == [minute >= at(8, 17)]
  }
}
