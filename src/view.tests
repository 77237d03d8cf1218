import random
import ./fixtures { at }
import ./island
import ./pictures { shows_warning_above }
import ./play/player { Player, down, left, right, up }
import ./week

test "a number or an arrow chooses the group that a message is for" {
  var player = Player.new()
  player.press("2l{up}C{up}{down}{up}")
  expect player.app.week.today.descents.map(descent => descent.trip.outbox)
    == [:go_on, :leave, none]
  expect player.app.selected == 2
}

test "the clock runs, goes faster and pauses" {
  var player = Player.new()
  player.wait(800ms)
  expect player.screen().contains("08:02")
  player.press("f")
  player.wait(300ms)
  expect player.screen().contains("08:05")
  player.press(" ")
  player.wait(2s)
  expect player.screen().contains("08:05") and player.screen().contains("PAUSED")
}

test "the clock slows while a group waits for an answer" {
  var player = Player.new()
  player.press("f")
  player.wait_for("ON THE RADIO")
  expect player.app.minute_length() == 900ms and player.screen().contains("The water's")
  player.press("c")
  expect player.app.minute_length() == 100ms
}

test "on a terminal that's too small, the game says so and waits" {
  var player = Player.new()
  player.session.resize(each((79, 24), (80, 23)))
  expect player.screen().contains("80 by 24")
  player.wait(2s)
  player.session.resize((120, 40))
  expect player.screen().contains("08:00")
}

test "a screen of any size can be drawn, and quit" (columns: u8, rows: u8) {
  var player = Player.new()
  player.session.resize((Int(columns), Int(rows)))
  player.press("qy")
  expect player.session.has_quit()
}

test "a week runs from Monday morning to the results, and then another can begin" {
  var player = Player.new()
  for weekday in week.Weekday.all {
    expect player.screen().contains("{weekday.title} 08:00")
    player.press("1l2l3l\r")
    player.finish_day()
    expect player.screen().contains("Today 22 of a possible")
    player.press("\r")
    if weekday != :friday {
      expect player.screen().contains("Day {Int(weekday) + 2} of 5")
      player.press("\r")
    }
  }

  expect player.screen().count("called out") == 15
  expect player.screen().contains("You scored {5 * (5 + 8 + 9)} of a possible")
  expect player.screen().contains("their money back")
  player.press("p")
  expect player.screen().contains("Day 1 of 5    Score 0") and player.app.week.seed == 2
}

// Returns the keys with which to answer each call that's on the screen, by its colors alone.
fn careful_answers(frame: Frame) -> Text {
  lines = frame.text().lines()
  var keys = ""
  for row, line in lines {
    if not line.contains("ON THE RADIO") { continue }
    number = lines[row - 4].words().get(1) else panic("a lane's title has its number")
    keys.add(if shows_warning_above(frame, row) { "{number}l" } else { "{number}c" })
  }

  keys
}

test "a week that's played by the colors on the screen strands nobody, and has full trips" {
  set_time_limit(120s)
  var player = Player.of(App.new(each(1, 42)))
  while player.app.screen != :results {
    player.press(
      if player.app.screen == :watching { careful_answers(player.frame()) } else { "\r" }
    )
    player.session.advance(1s)
  }

  results = player.screen()
  expect results.count("completed") + results.count("called out") == 15
  expect results.contains("completed") and results.contains("called out")
}

test "the evening's replay winds through the day, and changes nothing" {
  var player = Player.new()
  player.finish_day()
  played = player.app.week
  player.press(right)
  expect player.screen().contains("DAY OVER")
  player.press(left.repeat(120))
  expect player.screen().contains("08:01   REPLAY")
  player.press("{right}lc")
  expect player.screen().contains("08:03") and player.app.week == played
}

test "the title leads to the guide, and then to Monday's forecast" {
  var player = Player.of(App.new(1))
  title = player.screen()
  player.wait(200ms)
  expect title.contains("R A I N") and player.screen() != title
  player.press("\r")
  expect player.screen().contains("Radio contact")
  player.press("\r")
  expect player.screen().contains("A dry week")
}

test "while the guide is open, the clock stops and no message is sent" {
  var player = Player.new()
  untouched = player.app.week
  player.press("?l")
  player.wait(2s)
  expect player.screen().contains("Radio contact") and player.app.week == untouched
  player.press(each("?", "\r", "\x1b"))
  player.wait(400ms)
  expect player.screen().contains("08:01")
}

// Each choice is a key and up to 15 minutes of play, so this many can span several days.
type Choices = List<u8> where it.size <= 120

test "no keys break the game" (choices: Choices) {
  set_time_limit(120s)
  var player = Player.new()
  for choice in choices {
    events = player.session.active_events()
    player.session.send_event(events[choice % events.size])
    player.wait_minutes(choice / 16)
    expect (player.app.screen is :evening | :results) == player.app.week.today.is_over()
  }
}

test "while groups are in the canyons, q stops the clock and asks first" {
  var player = Player.new()
  player.press("q")
  player.wait(2s)
  expect player.screen().contains("give up this week?") and player.screen().contains("08:00")
  player.press(each("n", "q", "\x1b"))
  player.wait(400ms)
  expect player.screen().contains("08:01") and not player.session.has_quit()
}

const question = "Quit, and give up this week?"

test "q asks first in the guide, in a replay, on Tuesday morning and on Friday evening" {
  (screens, keys, sign) = each(
    (0, "?", "Radio contact"),
    (1, left, "REPLAY"),
    (2, "", "Day 2 of 5"),
    (13, "", "Friday 08:"),
  )
  var player = Player.new()
  player.go_on(screens)
  player.press(keys)
  before = player.screen()
  expect before.contains(sign)
  player.press("q")
  asked = player.screen()
  expect not player.session.has_quit() and asked.contains(question)
  player.press("\r")
  expect player.screen() == asked
  player.press("n")
  expect player.screen() == before
  player.press("qy")
  expect player.session.has_quit()
}

test "q quits at once on the results, and on the next Monday morning" {
  (screens, sign) = each((14, "You scored"), (15, "Day 1 of 5"))
  var player = Player.new()
  player.go_on(screens)
  expect player.screen().contains(sign)
  player.press("q")
  expect player.session.has_quit()
}

test "q quits at once on a terminal that's too small, even if the question had been asked" {
  var player = Player.new()
  player.press(each("", "q"))
  player.session.resize((79, 24))
  expect player.screen().contains("80 by 24")
  player.press("q")
  expect player.session.has_quit()
}

type Presses = List<u8> where it.size <= 20

test "no keys lose a week without asking, and playing on changes nothing" (presses: Presses) {
  set_time_limit(120s)
  var app = copy Player.new().app
  for _ in 0..=16 {
    check_quitting(app, presses)
    if app.screen == :watching {
      while app.screen == :watching { app.tick() }
    } else if app.screen == :results {
      app.play_again()
    } else {
      app.proceed()
    }
  }
}

// Presses keys from one screen of the week, and judges what's at stake by what the player has seen.
fn check_quitting(app: App, presses: [u8]) {
  keys = ["q", "?", "\r", "n", "\x1b", "q", left, " ", "l", "2", "f", "y", "p"]
  var player = Player.of(app)
  var is_at_stake = true, asked_from: App? = none
  for press in presses {
    screen = player.screen()
    if screen.contains("You scored") or screen.contains("Day 1 of 5") { is_at_stake = false }
    if screen.contains("Monday 08:00") { is_at_stake = true }

    key = keys[press % keys.size]
    before = player.app
    player.press(key)
    quits = if asked_from is none { key == "q" and not is_at_stake } else { key == "y" }
    expect player.session.has_quit() == quits
    if quits { return }

    if asked_from is none {
      if key == "q" { asked_from = before }
    } else if key is "n" | "q" | "\x1b" {
      expect player.app == asked_from
      asked_from = none
    } else {
      player.wait(400ms)
      expect player.app == before
    }

    expect player.screen().contains(question) == (asked_from is not none)
  }
}

test "the first minute of a call is as slow as the rest" {
  var player = Player.new()
  player.press(each("f", ""))
  player.wait_for("ON THE RADIO")
  player.wait(800ms)
  expect player.screen().contains("Monday 08:06")
  player.wait(100ms)
  expect player.screen().contains("Monday 08:07")
}

// Returns how long a minute should last, going by what's on the screen.
fn length_shown(screen: Str) -> Duration {
  lines = screen.lines()
  for row, line in lines {
    if line.contains("ON THE RADIO") and not lines[row + 1].contains("sent") { return 900ms }
  }

  if screen.contains("»»") { 100ms } else { 400ms }
}

test "each minute lasts as long as the screen calls for, whatever came before it" (seed: Int) {
  set_time_limit(120s)
  changes = ["f", "1c", "2c", "3c", "2l", "1h", "3h"]
  breaks = ["  ", "??", "qn"]
  var player = Player.new(), rng = random.new(seed)
  for _ in 0..60 {
    if player.screen().contains("Still send") { player.press(" ") }
    before = length_shown(player.screen())
    if rng.below(4) == 0 { player.press(changes[rng.below(changes.size)]) }
    if rng.below(8) == 0 { player.press(breaks[rng.below(breaks.size)]) }

    // A minute in which a key changes the speed may run at either.
    after = length_shown(player.screen())
    expect [before, after].has(player.time_minute())
  }
}

test "h holds a group, which doesn't slow the clock, and the key line has room for it" {
  var player = Player.new()
  player.press("1h2H3h ")
  expect player.screen().count("HOLD sent, not heard yet") == 3
  expect player.screen().lines()[23].trim_end()
    == " 1-3 group c continue l leave h hold u undo space resume f faster ? help q quit"
  player.press(" f")
  for _ in 0..60 { expect player.time_minute() == 100ms }
  expect player.screen().count("Holding on high ground") == 3
}

test "past the last H, h says so until the next message, and a waiting one stays on show" {
  var player = Player.new()
  lane = player.app.week.today.descents.find_where(
    descent => descent.left_alone(60).0.stage == :completed
  ) else panic("only one group is stranded on a Monday")
  while player.app.week.today.descents[lane].trip.may_be_sent(:hold, island.canyons[lane]) {
    player.wait(400ms)
  }

  player.press("{lane + 1}l")
  (before, untouched) = (player.screen(), player.app.week)
  player.press("h")
  expect player.app.week == untouched
  expect player.screen().lines()[2 + 6 * lane].contains("━ No high ground ahead ━")
  expect player.screen().replace(" No high ground ahead ", "━".repeat(22)) == before

  player.wait(2s)
  expect player.screen().contains("No high ground ahead")
  if each(true, false) { player.press("c") } else { player.go_on(3) }
  expect player.app.screen == :watching and not player.screen().contains("No high ground ahead")
}

test "a week of holding has every group lifted out, in the evenings and in the results" {
  set_time_limit(120s)
  var player = Player.new()
  while player.app.screen != :results {
    player.press("\r1h2h3h")
    player.finish_day()
    evening = player.screen()
    expect evening.count("-50  Lifted out at") == 3 and evening.contains("Today -150 of a possible")
    player.press("\r")
  }

  results = player.screen()
  expect results.count("lifted out") == 15 and results.contains("You scored -750 of a possible")
}

// On this seed's Monday, the quick group is in Fern Gorge, which stays dry.
const dry_day = 5

test "u takes back a LEAVE, and the group calls and finishes as usual" {
  var player = Player.new(dry_day)
  player.press_at(at(8, 1), "l")
  expect player.lane().contains("LEAVE sent, not heard yet")
  player.press_at(at(8, 3), each("u", "U"))
  expect player.title().contains("LEAVE taken back") and not player.lane().contains("sent")
  player.play_until(at(8, 6))
  expect player.lane().contains("ON THE RADIO") and player.title().contains("LEAVE taken back")
  expect player.ending_if_answered() == ("09:48", 100)
}

test "once a CONTINUE that was sent ahead is taken back, the group calls and waits" {
  var player = Player.new(dry_day)
  player.press_at(at(8, 6), "c")
  player.press_at(at(8, 15), "c")
  player.press_at(at(8, 30), "u")
  expect player.fern_gorge().trip.cell == 10
  player.play_until(at(8, 33))
  expect player.lane().contains("ON THE RADIO") and player.time_minute() == 900ms
  player.play_until(at(8, 43))
  expect player.fern_gorge().trip.cell == 11
  player.play_until(at(8, 44))
  expect player.fern_gorge().trip.cell == 12
}

test "u brings back the message that was replaced, and goes back only one step" {
  var player = Player.new(dry_day)
  player.press_at(at(8, 1), "h")
  player.press_at(at(8, 2), "l")
  player.press_at(at(8, 3), "u")
  expect player.title().contains("LEAVE taken back")
  expect player.lane().contains("HOLD sent, not heard yet")
  player.play_until(at(8, 4))
  untouched = player.app.week
  player.press("u")
  expect player.title().contains("Nothing to take back") and player.app.week == untouched
  player.play_until(at(8, 7))
  expect player.lane().contains("Holding on high ground, 89 min left")
}

test "a group holds on if its CONTINUE is taken back during a pause" {
  var player = Player.new(dry_day)
  player.press_at(at(8, 6), "h")
  player.press_at(at(8, 27), " cu ")
  expect player.title().contains("CONTINUE taken back")
  player.play_until(at(8, 28))
  expect player.lane().contains("Holding on high ground, 68 min left")
}

test "a HOLD that was refused isn't a message, so u takes back the one before it" {
  var player = Player.new(dry_day)
  player.answer_calls_until(at(9, 0))
  player.press("lh")
  expect player.fern_gorge().trip.cell == 20 and player.title().contains("No high ground ahead")
  player.press("u")
  expect player.title().contains("━ LEAVE taken back ━") and not player.title().contains("ahead")
  player.play_until(at(9, 18))
  expect player.lane().contains("ON THE RADIO") and player.ending_if_answered() == ("09:48", 100)
}

test "u is for the chosen group alone, and for today alone" {
  var player = Player.new(dry_day)
  player.press_at(at(8, 1), "1l2l1u")
  expect player.screen().count("taken back") == 1 and player.ending_if_answered() == ("09:48", 100)
  expect player.screen().contains("Climbed out safely. +8")
  player.finish_day()
  player.press("\r\r")
  expect player.screen().contains("Tuesday 08:00") and not player.screen().contains(" back ")
  player.press("1u2u")
  expect player.screen().count("Nothing to take back") == 2
}

test "u takes back a message that can't reach its group" {
  var player = Player.new(dry_day)
  player.answer_calls_until(at(9, 30))
  player.press("h")
  expect player.fern_gorge().trip.cell == 30 and player.title().contains("No high ground ahead")
  expect not player.lane().contains("can't reach them")
  player.press("l")
  expect player.lane().contains("LEAVE can't reach them")
  player.press("u")
  expect player.title().contains("LEAVE taken back") and not player.lane().contains("can't reach")
  expect player.ending_if_answered() == ("09:48", 100)
}

test "a notice about u stays until the next key for that group, or the end of its trip" {
  (keys, notice) = each(("u", "Nothing to take back"), ("lu", "LEAVE taken back"))
  var player = Player.new(dry_day)
  player.answer_calls_until(at(9, 30))
  player.press("cu{keys}2c3u1 f ??")
  player.play_until(at(9, 47))
  expect player.title().contains(notice)
  match each("c", "l", "h", "") {
    "" => player.play_until(at(9, 48))
    key => player.press(key)
  }

  expect not player.title().contains(" back ")
}

test "u does nothing behind the guide or the question, after a trip, or on another screen" {
  var player = Player.new(dry_day)
  player.press("l")
  match each("?", "q", "ended", "evening", "morning", "results", "title") {
    "ended" => expect player.ending() == ("08:15", 5)
    "evening" => player.go_on(1)
    "morning" => player.go_on(2)
    "results" => player.go_on(14)
    "title" => player.app = App.new(5)
    key => player.press(key)
  }

  untouched = player.app
  player.press("u")
  expect player.app == untouched
}

test "it's too late for a LEAVE that was heard, once the group is out of contact" {
  var player = Player.new(dry_day)
  player.press_at(at(8, 1), "l")
  player.play_until(each(at(8, 9), at(8, 14)))
  untouched = player.app.week
  player.press("u")
  expect player.title().contains("Too late to take back") and player.app.week == untouched
  player.press("u")
  expect player.title().contains("Nothing to take back") and player.ending() == ("08:15", 5)
}

test "it's too late for a LEAVE that was heard, even while the group is in contact" {
  var player = Player.new(each(5, 35))
  player.press_at(at(8, 6), "l")
  player.press_at(each(at(8, 7), at(8, 8)), "u")
  expect player.title().contains("Too late to take back")
  expect player.lane().contains("LEAVE heard") and player.fern_gorge().trip.outbox is none
  expect player.ending() == ("08:15", 5)
}

test "it's too late for a message that has brought a group down, though h still holds it again" {
  var player = Player.new(dry_day)
  player.press_at(at(8, 6), "h")
  player.press_at(at(8, 27), each("c", "l"))
  player.play_until(at(8, 28))
  untouched = player.app.week
  player.press("u")
  expect player.title().contains("Too late to take back") and player.app.week == untouched
  player.press("h")
  player.play_until(at(8, 29))
  expect player.lane().contains("Holding on high ground, 68 min left")
}

test "it's too late for a HOLD that has a group making for high ground, or holding there" {
  (sent, pressed) = each((at(8, 6), at(8, 7)), (at(8, 33), at(8, 36)), (at(8, 33), at(8, 57)))
  var player = Player.new(dry_day)
  player.answer_calls_until(sent)
  player.press("h")
  player.play_until(pressed)
  untouched = player.app.week
  player.press("u")
  expect player.title().contains("Too late to take back") and player.app.week == untouched
}

test "a message that was replaced doesn't return once the later one has been heard" {
  (keys, pressed, notice) = each(
    ("hl", at(8, 7), "Too late to take back"),
    ("hc", at(8, 7), "CONTINUE taken back"),
    ("hc", at(8, 20), "Too late to take back"),
  )
  var player = Player.new(dry_day)
  player.press(keys)
  player.press_at(pressed, "u")
  expect player.title().contains(notice) and player.fern_gorge().trip.outbox is none
}

test "a group waits again without the LEAVE that its answer replaced, until it has moved on" {
  var player = Player.new(1)
  player.press_at(at(8, 6), "lc")
  if each(true, false) {
    player.press_at(at(8, 7), "u")
    expect player.title().contains("CONTINUE taken back")
    expect player.lane().contains("ON THE RADIO, going on in 10 min")
  } else {
    player.press_at(at(8, 10), "u")
    expect player.title().contains("Too late to take back")
    player.play_until(at(8, 33))
    expect player.lane().contains("ON THE RADIO, going on in 11 min")
  }

  expect player.fern_gorge().needs_answer()
}

test "once the group has left the last H, u is too late to bring back a HOLD" {
  var player = Player.new(dry_day)
  player.answer_calls_until(at(8, 57))
  player.press("hc")
  player.play_until(at(9, 0))
  untouched = player.app.week
  player.press("u")
  expect player.title().contains("Too late to take back") and player.app.week == untouched
}

test "a group that's still where an answer ended its wait goes back to waiting, as if untold" {
  (call, sent, key) = each(
    (at(8, 6), at(8, 1), "c"),
    (at(8, 6), at(8, 6), "c"),
    (at(8, 33), at(8, 15), "c"),
    (at(8, 33), at(8, 33), "h"),
  )
  pressed = call + each(1, 2)
  var player = Player.new(dry_day), silent = Player.new(dry_day)
  player.answer_calls_until(sent)
  player.press(key)
  player.press_at(pressed, "u")
  expect player.title().contains("taken back") and player.lane().contains("ON THE RADIO")
  silent.answer_calls_until(call)
  silent.play_until(pressed)
  expect player.fern_gorge().trip == silent.fern_gorge().trip
}

test "taking a second answer back leaves the first one heard" {
  var player = Player.new(dry_day)
  player.press_at(at(8, 6), "c")
  player.press_at(at(8, 7), "c")
  player.press_at(each(at(8, 7), at(8, 8)), "u")
  expect player.lane().contains("CONTINUE heard") and player.ending_if_answered() == ("09:48", 100)
}

test "it's too late for a CONTINUE that the group has acted on" {
  var player = Player.new(dry_day)
  player.press_at(at(8, 6), "c")
  player.play_until(each(at(8, 9), at(8, 33)))
  untouched = player.app.week
  player.press("u")
  expect player.title().contains("Too late to take back") and player.app.week == untouched
}

test "u doesn't bring a holding group down by a LEAVE that was mended long before" {
  var player = Player.new(23)
  player.press_at(at(8, 1), "h")
  player.press_at(at(8, 20), "lh")
  player.press_at(at(8, 31), "u")
  pressed = player.lane()
  player.play_until(at(8, 32))
  expect player.lane().contains("Holding on high ground, 68 min left")
  expect pressed.contains("Too late to take back") and pressed.contains("HOLD heard")
}

test "the game pauses before a CONTINUE that was sent ahead is heard during a warning" {
  var player = Player.new(96)
  player.press("cf")
  player.wait(3s)
  expect player.screen().contains("08:08   PAUSED")
  expect player.title().contains("Still send CONTINUE?") and player.title().contains("WARNING")
  if each(true, false) {
    player.press("h ")
    player.wait(100ms)
    expect player.screen().contains("Monday 08:09")
    expect player.lane().contains("Holding on high ground, 89 min left")
  } else {
    player.press(" ")
    expect not player.screen().contains("Still send")
    for _ in at(8, 8)..at(8, 39) { expect player.time_minute() <= 900ms }
    expect player.ending() == ("08:39", -200)
  }
}

test "a HOLD that was sent ahead pauses the game at an R with a warning, and a LEAVE doesn't" {
  (key, pause) = each(("h", "08:33"), ("l", "never"))
  var player = Player.new(1)
  player.press("c")
  expect player.pause_by(at(8, 14)) is none
  player.press(key)
  expect (player.pause_by(at(8, 45)) else "never") == pause
  expect player.title().contains("Still send HOLD?") == (key == "h")
}

test "a HOLD or a LEAVE that was sent ahead to an H doesn't pause the game" {
  var player = Player.new(96)
  player.press(each("h", "l"))
  expect player.pause_by(at(9, 0)) is none
}

test "a LEAVE pauses the game if the group arrives at an H under HOLD, with a warning" {
  var player = Player.new(13)
  player.press_at(at(8, 6), "c")
  player.press_at(at(8, 15), "h")
  player.press_at(at(8, 40), "l")
  expect player.pause_by(at(9, 0)) == "08:57" and player.title().contains("Still send LEAVE?")
}

test "each group that the game paused for is asked about, until its own key or Space" {
  var player = Player.new(105)
  player.press("3c1")
  player.press_at(at(8, 10), "c")
  player.press_at(at(8, 15), "h2")
  expect player.pause_by(at(8, 35)) == "08:35" and player.app.selected == 1
  player.press("cuf??qn1")
  expect player.title().contains("Still send HOLD?")
  player.press(each("c", "l", "h", "u"))
  player.wait(1s)
  expect player.pause_by(at(8, 35)) == "08:35" and not player.title().contains("Still send")
  expect player.screen().lines()[14].contains("Still send CONTINUE?")
  player.press(" ")
  expect not player.screen().contains("Still send") and player.pause_by(at(8, 40)) is none
  expect player.screen().lines()[8].contains("CONTINUE taken back")
}

test "the game pauses if u brings back a careless message as its group arrives, but only once" {
  var player = Player.new(96)
  player.press("ch")
  player.play_until(at(8, 8))
  expect not player.app.is_paused
  player.press("u")
  expect player.pause_by(at(8, 8)) == "08:08" and player.title().contains("Still send CONTINUE?")
  player.press(" hu")
  expect player.pause_by(at(8, 38)) is none and player.ending() == ("08:39", -200)
}

test "a careless message to a group that's in contact doesn't pause the game" {
  var player = Player.new(96)
  player.press_at(at(8, 8), each("c", "chu"))
  expect player.pause_by(at(8, 38)) is none and player.ending() == ("08:39", -200)
}

test "u takes back a message whose key was pressed twice" {
  var player = Player.new(1)
  player.press("llu")
  expect player.title().contains("LEAVE taken back") and not player.lane().contains("sent")
  for minute in at(8, 5)..=at(8, 17) {
    player.play_until(minute)
    expect player.lane().contains("ON THE RADIO") == (at(8, 6) <= minute < at(8, 17))
  }
}

test "u brings back what a message replaced, even if its key was pressed twice" {
  var player = Player.new(1)
  player.press("hllu")
  expect player.lane().contains("HOLD sent, not heard yet")
}

test "repeating the message that's waiting clears the notice, and does nothing else" {
  var player = Player.new(1)
  player.press("hlu")
  untouched = player.app.week
  player.press("h")
  expect not player.title().contains("taken back") and player.app.week == untouched
  player.press("u")
  expect player.title().contains("Nothing to take back") and player.app.week == untouched
}

test "a second Enter on Friday evening leaves the results on show, and p plays another week" {
  var player = Player.new(42)
  player.go_on(13)
  player.press("\r\r")
  expect player.screen().contains("You scored 110 of a possible 1349.")
  expect player.screen().lines()[23].words().list().join(" ")
    == "p play another week q quit --seed 42"
  player.press(each("p", "P"))
  expect player.screen().contains("Day 1 of 5    Score 0") and player.app.week == App.new(43).week
}

test "p does nothing on another screen, or behind the guide" {
  (screens, keys) = each((0, ""), (1, ""), (2, ""), (13, ""), (14, "?"))
  var player = Player.new()
  player.go_on(screens)
  player.press(keys)
  untouched = player.app
  player.press("p")
  expect player.app == untouched
}

test "when a minute brings four lines, the log shows the last in the next minute" {
  lines: List<Text> = [
    " 08:32 Teva: A flood's going by below us. We're all safe up here.",
    " 08:32 Maya's group has climbed out of Black Slot.",
    " 08:32 Guava Hill's gauge is dead. Its hut will call every 10 min.",
    " 08:32 Ines: We can't wait any longer. Going on.",
  ]
  var player = Player.new(5291)
  player.go_on(12)
  player.press("1h2l")
  player.play_until(at(8, 32))
  expect player.screen().lines()[20..23].join("\n") == lines[..3].join("\n")
  player.play_until(at(8, 33))
  expect player.screen().lines()[20..23].join("\n") == lines[1..].join("\n")
}
