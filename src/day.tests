import ./fixtures { calm_weather, day_with, morning_flood }

fn Day.finish(edit self) {
  while not @is_over() { @advance() }
}

expect clock_time(setting_off) == "08:00"
expect clock_time(245) == "11:05"

test "a day's points are those of its three trips" {
  var day = day_with(morning_flood)
  day.send(1, :leave)
  expect day.points() == 0
  day.finish()
  expect day.descents.map(descent => descent.trip.stage) == [:stranded, :climbed_out, :completed]
  expect day.points() == -200 + 8 + 100
}

test "a trip that has ended isn't counted again, and can't be changed" {
  var day = day_with(morning_flood)
  day.finish()
  ended = day.descents.map(descent => descent.trip)
  day.send(each(0..3), :leave)
  day.advance()
  expect day.descents.map(descent => descent.trip) == ended and day.points() == -200 + 100 + 100
}

test "the weather's record outlasts the slowest trip" {
  var day = Day.new(calm_weather(), [:family, :family, :family])
  day.finish()
  expect day.now < weather.day_length and day.points() == 300
}

test "a day can be wound back to just how it stood" {
  var day = day_with(morning_flood)
  day.send(1, :leave)
  for _ in 0..each(1, 30, 100) { day.advance() }
  earlier = day
  day.finish()
  expect day.as_of(earlier.now) == earlier
}
