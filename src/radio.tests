import ./day { clock_time }
import ./fixtures {
  Burst, Script, at, calm_weather, day_with, dealt, early_flood, finish, leaving_seven_falls,
  morning_flood, run_until,
}
import ./slope { Sample }
import ./week { Weekday }

// Plays the rest of the day, and returns the log's lines that name a guide.
fn lines_about(guide: Str, take day: Day) -> List<Text> {
  finish(edit day)
  log(day)
    .filter(entry => entry.text.contains(guide))
    .map(entry => "{clock_time(entry.minute)} {entry.text}")
}

test "the log follows a group that's called out" {
  var day = day_with([])
  day.send(0, :leave)
  expect lines_about("Maya", day) == [
    "08:08 Maya: It's hot, and they want to swim. The water's clear.",
    "08:09 Maya: Copy, we'll take the next exit.",
    "08:20 Maya's group has climbed out of Fern Gorge.",
  ]
}

test "the log follows a group that hears nothing, under a clear sky, until the flood" {
  expect lines_about("Maya", day_with(morning_flood)) == [
    "08:08 Maya: It's hot, and they want to swim. The water's clear.",
    "08:20 Maya: We can't wait any longer. Going on.",
    "08:52 Maya: Blue sky above us. The water's clear.",
    "09:04 Maya: We can't wait any longer. Going on.",
    "09:19 Flood in Fern Gorge! Maya's group is stuck on a ledge.",
  ]
}

test "a message that's heard in the last minute is still acknowledged" {
  var day = day_with([])
  run_until(edit day, at(8, 19))
  day.send(0, each(:go_on, :leave))
  expect lines_about("Maya", day)[1].starts_with("08:20 Maya: Copy")
}

test "a guide who calls describes the water that's passing in that very minute" {
  (rain, words) = each((4, "clear."), (5, "up a little."), (19, "up a little."), (20, "and loud."))

  // Maya calls at 08:08, from 22 minutes below The Piton.
  day = day_with([Burst { slope: 2, from: at(7, 46), until: at(7, 47), rain }])
  expect lines_about("Maya", day)[0].ends_with(words)
}

test "a gauge's failure is logged when it happens" {
  var weather = calm_weather()
  weather.rivers[0].catchments[0].gauge_fails_at = at(8, 1)
  var day = Day.new(weather, [:students, :club, :family])
  expect log(day).is_empty()
  day.advance()
  expect log(day).map(entry => entry.text)
    == ["Mossback's gauge is dead. Its hut will call every 10 min."]
}

test "a group that's making for an exit makes no call on the way" {
  expect lines_about("Maya", leaving_seven_falls(at(9, 4))).last_items(2) == [
    "09:05 Maya: Copy, we'll take the next exit.",
    "09:32 Maya's group has climbed out of Seven Falls.",
  ]
}

test "CONTINUE overrules a LEAVE while the group crosses a later contact point" {
  (sent, heard) = each((at(9, 15), "09:25"), (at(9, 27), "09:28"))
  var day = leaving_seven_falls(sent)
  day.send(2, :go_on)
  expect lines_about("Maya", day).last_items(5) == [
    "09:05 Maya: Copy, we'll take the next exit.",
    "{heard} Maya: Copy, pressing on.",
    "09:52 Maya: Blue sky above us. The water's clear.",
    "10:04 Maya: We can't wait any longer. Going on.",
    "10:32 Maya's group is out of Seven Falls, grinning.",
  ]
}

test "once the group has crossed that contact point, CONTINUE isn't heard" {
  var day = leaving_seven_falls(at(9, 28))
  day.send(2, :go_on)
  expect lines_about("Maya", day).last_items(2) == [
    "09:05 Maya: Copy, we'll take the next exit.",
    "09:32 Maya's group has climbed out of Seven Falls.",
  ]
}

test "the log gives away nothing that's yet to happen" (seed: Int, weekday: Weekday, minutes: u8) {
  set_time_limit(120s)
  var day = dealt(seed, weekday), weather = calm_weather()
  now = day.now + minutes / 2
  for lane, descent in day.descents {
    weather.rivers[lane] = descent.river
    for edit catchment in weather.rivers[lane].catchments {
      for edit sample in catchment.samples[now + 1..] { sample = Sample { rain: 99, wetness: 100 } }
      if not gauges.has_failed(catchment, now) { catchment.gauge_fails_at = now + 1 }
    }
  }

  [first, second, third] = day.descents
  var changed = Day.new(weather, [first.group, second.group, third.group])
  run_until(edit day, now)
  run_until(edit changed, now)
  expect log(changed) == log(day)
}

test "the log follows a group that holds, and its guide reports a flood once" {
  script = Script { messages: [(at(8, 6), :hold), (at(8, 20), :leave)], bursts: [early_flood] }
  expect lines_about("Ines", script.played())[1..] == [
    "08:07 Ines: Copy, holding on high ground.",
    "08:07 Ines: A flood's going by below us. We're all safe up here.",
    "08:21 Ines: Copy, we'll take the next exit.",
    "08:29 Ines's group has climbed out of Fern Gorge.",
  ]
}

test "the log follows a group to high ground, where it makes no call, until it's lifted out" {
  expect lines_about("Ines", Script { messages: [(at(8, 33), :hold)] }.played()).last_items(3) == [
    "08:34 Ines: Copy, making for high ground.",
    "08:57 Ines: We're on high ground, and holding.",
    "10:27 Ines's group has held too long, and is lifted out of Fern Gorge.",
  ]
}

// Returns when floods are reported, if one passes the first H for a minute at each of these times.
fn flood_reports(take messages: List<(Minute, Message)>, floods: [Minute]) -> List<Minute> {
  bursts = floods.map(minute => Burst { slope: 2, from: minute - 22, until: minute - 21, rain: 40 })
  log(Script { messages, bursts }.played())
    .filter(entry => entry.text.contains("A flood's"))
    .map(entry => entry.minute)
}

test "just the first flood of each hold is reported, and a repeated HOLD isn't a new one" {
  floods = [at(8, 10), at(8, 14), at(8, 25), at(8, 30)]
  expect flood_reports(
    [(at(8, 6), :hold), (at(8, 12), :hold), (at(8, 20), :go_on), (at(8, 21), :hold)],
    floods,
  ) == [at(8, 10), at(8, 25)]
}

test "a flood is reported in a hold's last minute, and not after the group is lifted out" {
  expect flood_reports([(at(8, 6), :hold)], [at(9, 36)]) == [at(9, 36)]
  expect flood_reports([(at(8, 6), :hold)], [at(9, 37)]).is_empty()
}
