// The u key, once its message has been heard: the group waits again, or it's too late.
import ../fixtures { at }
import ./player { Player, dry_day }

// On this seed's Monday, Fern Gorge's group has a WARNING when it first calls, at 08:06.
const warned_at_first_call = 35

// Here a flood is passing below Fern Gorge's first H at 08:32.
const flood_below_first_h = 23

test "a group that's still where an answer ended its wait goes back to waiting, as if untold" {
  (call, sent, key) = each(
    (at(8, 6), at(8, 1), "c"),
    (at(8, 6), at(8, 6), "c"),
    (at(8, 33), at(8, 15), "c"),
    (at(8, 33), at(8, 33), "h"),
  )
  pressed = call + each(1, 2)
  var player = Player.new(dry_day), silent = Player.new(dry_day)
  player.answer_calls_until(sent)
  player.press(key)
  player.press_at(pressed, "u")
  expect player.title().contains("taken back") and player.lane().contains("ON THE RADIO")
  silent.answer_calls_until(call)
  silent.play_until(pressed)
  expect player.fern_gorge().trip == silent.fern_gorge().trip
}

test "a group waits again without the LEAVE that its answer replaced, until it has moved on" {
  var player = Player.new()
  player.press_at(at(8, 6), "lc")
  if each(true, false) {
    player.press_at(at(8, 7), "u")
    expect player.title().contains("CONTINUE taken back")
    expect player.lane().contains("ON THE RADIO, going on in 10 min")
  } else {
    player.press_at(at(8, 10), "u")
    expect player.title().contains("Too late to take back")
    player.play_until(at(8, 33))
    expect player.lane().contains("ON THE RADIO, going on in 11 min")
  }

  expect player.fern_gorge().needs_answer()
}

test "taking a second answer back leaves the first one heard" {
  var player = Player.new(dry_day)
  player.press_at(at(8, 6), "c")
  player.press_at(at(8, 7), "c")
  player.press_at(each(at(8, 7), at(8, 8)), "u")
  expect player.lane().contains("CONTINUE heard") and player.ending_if_answered() == ("09:48", 100)
}

test "it's too late for a CONTINUE that the group has acted on" {
  var player = Player.new(dry_day)
  player.press_at(at(8, 6), "c")
  player.play_until(each(at(8, 9), at(8, 33)))
  untouched = player.app.week
  player.press("u")
  expect player.title().contains("Too late to take back") and player.app.week == untouched
}

test "it's too late for a LEAVE that was heard, once the group is out of contact" {
  var player = Player.new(dry_day)
  player.press_at(at(8, 1), "l")
  player.play_until(each(at(8, 9), at(8, 14)))
  untouched = player.app.week
  player.press("u")
  expect player.title().contains("Too late to take back") and player.app.week == untouched
  player.press("u")
  expect player.title().contains("Nothing to take back") and player.ending() == ("08:15", 5)
}

test "it's too late for a LEAVE that was heard, even while the group is in contact" {
  var player = Player.new(each(dry_day, warned_at_first_call))
  player.press_at(at(8, 6), "l")
  player.press_at(each(at(8, 7), at(8, 8)), "u")
  expect player.title().contains("Too late to take back")
  expect player.lane().contains("LEAVE heard") and player.fern_gorge().trip.outbox is none
  expect player.ending() == ("08:15", 5)
}

test "it's too late for a HOLD that has a group making for high ground, or holding there" {
  (sent, pressed) = each((at(8, 6), at(8, 7)), (at(8, 33), at(8, 36)), (at(8, 33), at(8, 57)))
  var player = Player.new(dry_day)
  player.answer_calls_until(sent)
  player.press("h")
  player.play_until(pressed)
  untouched = player.app.week
  player.press("u")
  expect player.title().contains("Too late to take back") and player.app.week == untouched
}

test "it's too late for a message that has brought a group down, though h still holds it again" {
  var player = Player.new(dry_day)
  player.press_at(at(8, 6), "h")
  player.press_at(at(8, 27), each("c", "l"))
  player.play_until(at(8, 28))
  untouched = player.app.week
  player.press("u")
  expect player.title().contains("Too late to take back") and player.app.week == untouched
  player.press("h")
  player.play_until(at(8, 29))
  expect player.lane().contains("Holding on high ground, 68 min left")
}

test "a message that was replaced doesn't return once the later one has been heard" {
  (keys, pressed, notice) = each(
    ("hl", at(8, 7), "Too late to take back"),
    ("hc", at(8, 7), "CONTINUE taken back"),
    ("hc", at(8, 20), "Too late to take back"),
  )
  var player = Player.new(dry_day)
  player.press(keys)
  player.press_at(pressed, "u")
  expect player.title().contains(notice) and player.fern_gorge().trip.outbox is none
}

test "once the group has left the last H, u is too late to bring back a HOLD" {
  var player = Player.new(dry_day)
  player.answer_calls_until(at(8, 57))
  player.press("hc")
  player.play_until(at(9, 0))
  untouched = player.app.week
  player.press("u")
  expect player.title().contains("Too late to take back") and player.app.week == untouched
}

test "u doesn't bring a holding group down by a LEAVE that was mended long before" {
  var player = Player.new(flood_below_first_h)
  player.press_at(at(8, 1), "h")
  player.press_at(at(8, 20), "lh")
  player.press_at(at(8, 31), "u")
  pressed = player.lane()
  player.play_until(at(8, 32))
  expect player.lane().contains("Holding on high ground, 68 min left")
  expect pressed.contains("Too late to take back") and pressed.contains("HOLD heard")
}
