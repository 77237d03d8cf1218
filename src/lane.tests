import ./day { Day, Group }
import ./fixtures {
  Burst, Script, at, calm_weather, cloudburst, day_with, dealt, finish, leaving_seven_falls,
  morning_flood, run_until, slowest_trip,
}
import ./pictures { cells, shows_warning_above }
import ./week { Weekday }

fn fern_gorge(day: Day) -> Text { draw(day.descents[0], 1, day.now, true).text() }

fn row_of(frame: Frame, row: Int) -> Text { frame.text().lines()[row] }

test "a lane shows the readings, the rain on its way, the marked points and the group" {
  var day = day_with([
    Burst { slope: 2, from: 60, until: 70, rain: 35 },
    Burst { slope: 0, from: 75, until: 90, rain: 70 },
  ])
  run_until(edit day, 85)
  expect fern_gorge(day).lines()[1..] == [
    " Mossback    70 100%  · · · · · · ▲███████████───────────────────╮",
    " Cloud Pass   0  50%  ·  ▲──────────────────────────╮            │",
    " The Piton    0  50%  ▲────────────────▄▄▄▄▄▄▄▄▄▄   │            │",
    " Out of contact, next radio in 27 min      ╘═H═@E═══╧═R══E════H═E╧═══R══E══════⚑",
    "                                               +5       +14    +21     +29  +100",
  ]
}

test "every stream's gauge is drawn, clear of the readings" {
  descent = day_with([]).descents[each(0..3)]
  expect descent.river.catchments.all(catchment => source_column(catchment) - 1 > table_width)
}

test "rain is drawn right above the cell that its water is passing" {
  slope = each(0..3)
  var day = day_with([Burst { slope, from: 70, until: 71, rain: 99 }])
  cell = each(22, 30, 36)
  while not day.descents[0].river.is_flooded(cell, day.now) { day.advance() }
  expect fern_gorge(day).lines()[1 + slope].char_list().find('█') == canyon_left + cell
}

// Returns the bar that a minute's weather should have, as the guide explains it.
fn bar_for(sample: Sample) -> (Char, Color)? {
  if sample.rain == 0 { return none }
  color: Color = match sample.rain * sample.wetness / 100 {
    0..=19 => :cyan
    20..=39 => :yellow
    else => :red
  }

  ("▁▂▃▄▅▆▇███".char_list()[sample.rain / 10], color)
}

test "in every canyon and any weather, each bar stands where its water is" (
  seed: Int,
  weekday: Weekday,
  minutes: u8,
) {
  set_time_limit(120s)
  day = dealt(seed, weekday)
  now = day.now + (Int(minutes) + seed.floor_mod(7) * 30) % 220
  for descent in day.descents {
    rows = draw(descent, 1, now, false).runs().map(runs => cells(runs))

    // The group hasn't moved, so it marks the top of the canyon.
    top = rows[4].find_where(((char, _)) => char == '@') else panic("the group isn't drawn")
    for index, catchment in descent.river.catchments {
      row = rows[1 + index]
      source = top + catchment.stream.joins_at - catchment.stream.length
      died_at = catchment.gauge_fails_at else (now + 1)
      expect row[source - 1].0 == if died_at <= now { '✕' } else { '▲' }
      for age, drawn in row[source..] {
        is_unreported = now - age >= died_at and age < now % 10
        bar: (Char, Color)? = if drawn.0 is '▁'..='█' { drawn } else { none }
        expect (drawn.0 == '?') == is_unreported
        expect bar == if is_unreported { none } else { bar_for(catchment.samples[now - age]) }
      }
    }
  }
}

test "a slope's numbers are those of its latest report" {
  var descent = copy day_with([]).descents[0]
  edit piton = descent.river.catchments[2]
  piton.gauge_fails_at = 75
  for minute in 60..90 {
    piton.samples[minute] = Sample { rain: minute, wetness: minute - 50 }
  }

  (now, latest) = each((74, 74), (75, 74), (79, 74), (80, 80), (89, 80))
  expect row_of(draw(descent, 1, now, true), 3).starts_with(" The Piton   {latest}  {latest - 50}%")
}

test "the real water is drawn red just where it's a flood" {
  (flow, drawn) = each(
    (19, ('~', Color.cyan)),
    (20, ('≈', Color.yellow)),
    (39, ('≈', Color.yellow)),
    (40, ('≈', Color.red)),
  )

  // These two meet at cell 10 in minute 100.
  day = day_with([
    Burst { slope: 2, from: 70, until: 71, rain: 10 },
    Burst { slope: 1, from: 73, until: 74, rain: flow - 10 },
  ])
  frame = draw(day.descents[0], 1, 100, true, shows_water: true)
  expect cells(frame.runs()[canyon_row])[canyon_left + 10] == drawn
}

test "a group is drawn on an R or an H just where it can hear, and on an E just at an exit" {
  lane = each(0..3)
  var day = day_with([])
  map = row_of(draw(day.descents[lane], 1, day.now, true), canyon_row).char_list()
  while day.descents[lane].trip.stage == :descending {
    row = row_of(draw(day.descents[lane], 1, day.now, true), canyon_row).char_list()
    mark = map[row.find('@') else panic("the group isn't drawn")]
    expect (mark == 'E') == day.descents[lane].canyon.exits.has(day.descents[lane].trip.cell)
    day.send(lane, :go_on)
    day.advance()
    expect (mark is 'R' | 'H') == (day.descents[lane].trip.outbox is none)
  }
}

test "rain that hasn't been reported isn't drawn" {
  var descent = copy day_with([Burst { slope: 2, from: 72, until: 90, rain: 99 }]).descents[0]
  descent.river.catchments[2].gauge_fails_at = 65
  expect row_of(draw(descent, 1, 74, true), 3).starts_with(" The Piton    0  50%  ✕????──")
  expect row_of(draw(descent, 1, 80, true), 3).starts_with(" The Piton   99 100%  ✕█████████──")
}

test "a lane follows a message from the base to the exit" {
  var day = day_with([])
  day.send(0, :leave)
  expect fern_gorge(day).contains("LEAVE sent, not heard yet")
  expect fern_gorge(day).contains("next radio in 8 min")
  run_until(edit day, 68)
  expect fern_gorge(day).contains("ON THE RADIO")
  run_until(edit day, 72)
  expect fern_gorge(day).contains("LEAVE heard") and fern_gorge(day).contains("exit, 8 min away")
  run_until(edit day, 80)
  expect fern_gorge(day).contains("Climbed out safely. +5")
}

test "a lane says when a message can't arrive, and when a group is stranded" {
  var calm = day_with([]), flooded = day_with(morning_flood)
  run_until(edit calm, 200)
  calm.send(0, :leave)
  expect fern_gorge(calm).contains("LEAVE can't reach them")
  expect fern_gorge(calm).contains("36 min to the finish")
  run_until(edit flooded, 140)
  expect fern_gorge(flooded).contains("STRANDED on a ledge. -200")
}

test "the water in the canyon is drawn only when it's asked for" {
  var day = day_with(morning_flood)
  run_until(edit day, 131)
  expect not fern_gorge(day).contains("≈")
  expect row_of(draw(day.descents[0], 1, day.now, true, shows_water: true), 4)
    .contains(" ≈≈H≈≈E≈≈═╧═R═@E═")
}

test "a lane gives away nothing about rain that's yet to fall" (seed: Int, minutes: u8) {
  set_time_limit(120s)
  var day = copy week.Week.new(seed).today
  run_until(edit day, day.now + minutes / 2)
  for descent in day.descents {
    var changed = copy descent
    for edit catchment in changed.river.catchments {
      for edit sample in catchment.samples[day.now + 1..] {
        sample = Sample { rain: 99, wetness: 100 }
      }
    }

    expect draw(changed, 1, day.now, true).runs() == draw(descent, 1, day.now, true).runs()
  }
}

test "the points below the exits don't run together" {
  descent = day_with([]).descents[each(0..3)]
  labels = row_of(draw(descent, 1, 60, true), 5)
  expect labels.words().count() == descent.canyon.exits.size + 1
}

fn seven_falls(day: Day) -> Text { draw(day.descents[2], 3, day.now, true).text() }

test "the countdown to an exit runs on through a contact point, and is right" {
  var day = leaving_seven_falls(at(9, 8))
  expect seven_falls(day).contains("Making for the exit, 24 min away")
  run_until(edit day, at(9, 24))
  expect seven_falls(day).contains("Making for the exit, 8 min away")
  expect not day.descents[2].needs_answer()
  run_until(edit day, at(9, 31))
  expect seven_falls(day).contains("Making for the exit, 1 min away")
  run_until(edit day, at(9, 32))
  expect seven_falls(day).contains("Climbed out safely. +23")
}

test "the countdown stays on show when LEAVE is heard again" {
  var day = leaving_seven_falls(at(9, 24))
  day.send(2, :leave)
  day.advance()
  expect seven_falls(day).contains("Making for the exit, 7 min away")
}

// Returns the minutes that a lane shows until its group climbs out.
fn countdown(descent: Descent, now: Minute) -> Int? {
  row = row_of(draw(descent, 1, now, true), canyon_row)
  rest = try row.strip_prefix(" Making for the exit, ")
  rest.cut(' ').0.to_int()
}

test "wherever and whenever a group is called out, it climbs out in the minutes shown" {
  lane = each(0..3)
  group = each(Group.all)
  var day = Day.new(calm_weather(), [group, group, group])
  point = each(day.descents[lane].canyon.contact_points)
  while day.descents[lane].trip.cell < point { day.advance() }
  run_until(edit day, day.now + each(0, group.pace, group.pace + 7))
  day.send(lane, :leave)
  day.advance()

  is_repeated = each(false, true)
  var promised = List<Minute?>()
  while day.descents[lane].trip.stage == :descending {
    promised.push_unique(countdown(day.descents[lane], day.now).map(minutes => day.now + minutes))
    expect not day.descents[lane].needs_answer()
    if is_repeated { day.send(lane, :leave) }
    day.advance()
  }

  expect day.descents[lane].trip.stage == :climbed_out and promised == [day.now]
}

test "the minutes shown to the next radio, to the end of a wait and to the finish are right" {
  lane = each(0..3)
  group = each(Group.all)
  var day = Day.new(calm_weather(), [group, group, group]), shown = List<(Text, Int)>()
  while day.descents[lane].trip.stage == :descending {
    words = status.of_group(day.descents[lane]).0.words().map(word => "{word}")
    shown.push((words[0], words.filter_map(word => word.to_int())[0]))
    day.advance()
  }

  for stretch in shown.chunks_by(line => line.0) {
    for index, (_, minutes) in stretch { expect minutes == stretch.size - index }
  }
}

test "a lane says that CONTINUE can't reach a group that will have climbed out first" {
  (sent, line) =
    each((at(9, 27), "CONTINUE sent, not heard yet"), (at(9, 28), "CONTINUE can't reach them"))
  var day = leaving_seven_falls(sent)
  day.send(2, :go_on)
  expect seven_falls(day).contains(line)
}

test "whenever a message is sent, it's shown as on its way just if it will be heard" {
  lane = each(0..3)
  message = each(trip.Message.all)
  var day = day_with([])
  called_out_from = each(day.descents[lane].canyon.contact_points + [canyon_length])
  while day.descents[lane].trip.stage == :descending {
    var descent = copy day.descents[lane]
    descent.trip.send(message)
    expected = if descent.left_alone(day.now).0.outbox is none {
      "sent, not heard yet"
    } else if message == :leave and descent.trip.orders == :leave {
      "heard"  // A second LEAVE mustn't make it look as if the first was lost.
    } else {
      "can't reach them"
    }

    expect status.of_message(descent).0 == "{message.word} {expected}"
    if descent.trip.cell == called_out_from { day.send(lane, :leave) }
    day.advance()
  }
}

test "the title says WARNING just when a yellow or red bar is above the group or to its left" (
  seed: Int,
  weekday: Weekday,
  lane: day.Lane,
) {
  set_time_limit(120s)
  var day = dealt(seed, weekday)
  while not day.is_over() {
    day.advance()
    descent = day.descents[lane]
    frame = draw(descent, 1, day.now, true)
    expect row_of(frame, 0).contains("WARNING")
      == (descent.trip.stage == :descending and shows_warning_above(frame, canyon_row))
  }
}

test "a holding group shows the minutes that it has left, and the flag what it can still earn" {
  script = Script { messages: [(at(8, 6), :hold)] }
  expect fern_gorge(script.day_at(at(8, 27))).lines()[4..] == [
    " Holding on high ground, 69 min left       ╘═@══E═══╧═R══E════H═E╧═══R══E══════⚑",
    " HOLD heard                                    +5       +14    +21     +29   +90",
  ]
  expect fern_gorge(script.day_at(at(9, 35))).contains("1 min left")
  expect fern_gorge(script.day_at(at(9, 36)))
    .contains(" Lifted out. -50                           ╘═↑══E")
}

test "a group that's making for high ground has a countdown all the way" {
  var day = Script { messages: [(at(8, 33), :hold)] }.day_at(at(8, 34))
  for minutes in reverse 1..24 {
    expect fern_gorge(day).contains("Making for high ground, {minutes} min away")
    expect fern_gorge(day).contains("HOLD heard")
    day.advance()
  }

  expect day.now == at(8, 57) and fern_gorge(day).contains("Holding on high ground, 90 min left")
}

test "a holding group has a WARNING from the first heavy rain until its water has gone by" {
  var day = Script { messages: [(at(8, 6), :hold)], bursts: cloudburst }.day_at(at(8, 7))
  while day.now < at(9, 0) {
    expect fern_gorge(day).lines()[0].contains("WARNING") == (at(8, 8) <= day.now <= at(8, 45))
    day.advance()
  }
}

test "the gauges and the replay work to the end of the slowest trip" {
  day = slowest_trip.played()
  river = dealt(42, :thursday).descents[0].river
  for minute in at(12, 0)..=at(13, 1) {
    descent = Descent { ..day.as_of(minute).descents[0], river }
    drawn = draw(descent, 1, minute, false, shows_water: true).text()
    expect drawn.count("%") == 3 and drawn.contains("completed. +56") == (minute == at(13, 1))
  }
}

test "a group that has left its last H for an exit has no high ground ahead, and that's all" {
  var day = leaving_seven_falls(at(9, 28))
  day.send(2, :hold)
  shown = draw(day.descents[2], 3, day.now, true, notice: :no_high_ground).text()
  expect shown.contains("No high ground ahead") and shown.contains("LEAVE heard")
  expect not shown.contains("can't reach them") and day == leaving_seven_falls(at(9, 28))
}

test "every notice fits on a title line, between the group's name and WARNING" {
  notice = each(
    Notice.no_high_ground,
    :taken_back(:go_on),
    :nothing_to_take_back,
    :too_late,
    :still_send(:go_on),
  )
  script = Script { messages: [], lane: each(0..3), group: each(Group.all), bursts: cloudburst }
  title = row_of(draw(script.descent_at(at(8, 9)), 1, at(8, 9), true, notice: notice), 0)
  expect title.contains(script.group.guests) and title.contains("━ {status.of_notice(notice)} ")
  expect title.ends_with(" WARNING ━")
}
