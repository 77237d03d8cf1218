import ./fixtures { at, calm_weather, started_game }

// Seed 42's Monday, on which only the second group is called out.
fn played_until(minute: Minute) -> App {
  var app = started_game(42)
  app.select(1)
  app.send(:leave)
  while app.screen == :watching and app.week.today.now < minute { app.tick() }
  app
}

fn lane_on(frame: Frame, index: Int) -> Text {
  frame.text().lines()[2 + 6 * index..8 + 6 * index].join("\n")
}

test "the wall shows each canyon as it is now, and its water only once the trip has ended" {
  var app = played_until(at(8, 0)), seen = Set<Bool>()
  while app.screen == :watching {
    frame = watching(app)
    day = app.week.today
    expect frame.text().lines()[0].trim_end().ends_with("Score {day.points()}")
    for index, descent in day.descents {
      has_ended = descent.trip.stage != :descending
      hidden = lane.draw(descent, index + 1, day.now, index == 1).text().lines().join("\n")
      shown = lane.draw(descent, index + 1, day.now, index == 1, shows_water: true)
        .text()
        .lines()
        .join("\n")
      expect lane_on(frame, index) == if has_ended { shown } else { hidden }
      if shown != hidden { seen.add(has_ended) }
    }

    app.tick()
  }

  // There was water both to hide and to show.
  expect seen.size == 2
}

test "the replay shows each group where it was, with the water of that minute" {
  minute = each(at(8, 1), at(8, 20), at(9, 30))
  var app = played_until(at(12, 0))
  app.wind_replay(minute - app.replayed)
  for index, descent in played_until(minute).week.today.descents {
    expect lane_on(evening(app), index)
      == lane.draw(descent, index + 1, minute, false, shows_water: true).text().lines().join("\n")
  }
}

test "the evening puts each trip's points and whole verdict beside its guide" {
  app = played_until(at(12, 0))
  descents = app.week.today.descents
  expect descents.map(descent => descent.trip.points()).sorted() == [-200, 8, 100]
  for index, descent in descents {
    line = evening(app).text().lines()[20 + index]
    expect line.words().list().join(" ")
      == "{descent.group.guide} {descent.trip.points()} {debrief.verdict(descent) else ""}"
  }
}

test "the legend names every mark, and fits" {
  expect watching(played_until(at(8, 0))).text().lines()[1].ends_with("R radio H high E exit")
}

test "a HOLD that wasn't sent doesn't later hide that a LEAVE was heard" {
  var app = played_until(at(9, 25))
  app.select(0)
  app.send(:leave)
  app.send(:hold)
  while app.week.today.descents[0].trip.cell < 28 { app.tick() }
  shown = lane_on(watching(app), 0)
  expect shown.contains("No high ground ahead") and shown.contains("LEAVE heard")
}

type Delay = Int where 1 <= it <= 8

test "the log draws every line in order, as soon as there's room" (failures: [Delay; 9]) {
  // All nine gauges fail within a few minutes, around the time of the first call.
  var weather = calm_weather()
  for index, delay in failures {
    weather.rivers[index / 3].catchments[index % 3].gauge_fails_at = at(8, delay)
  }

  var day = Day.new(weather, [:club, :students, :family]), seen = List<Text>()
  day.send(0, :leave)
  while day.now < at(8, 20) {
    day.advance()
    for entry in radio.log(day)[seen.size..].first_items(3) {
      seen.push(" {clock_time(entry.minute)} {entry.text}")
    }

    var frame = page.blank()
    draw_log(edit frame, day)
    expect frame.text().lines().filter(line => not line.is_blank()).join("\n")
      == seen.last_items(3).join("\n")
  }

  expect seen.size == radio.log(day).size
}
