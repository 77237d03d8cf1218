import ./fixtures { finish_day }

test "a day can't be skipped" {
  var week = Week.new(1)
  expect not week.start_next_day() and week.weekday == :monday
}

test "a week has five days, and its score counts each trip once" (seed: Int) {
  set_time_limit(120s)
  var week = Week.new(seed), expected = 0
  for weekday in Weekday.all {
    expect week.weekday == weekday and week.score() == expected
    finish_day(edit week)
    stranded = week.today.descents.count(descent => descent.trip.stage == :stranded)
    expect floods(weekday).0 <= stranded <= floods(weekday).1
    expected += 100 * (3 - stranded) - 200 * stranded
    expect week.start_next_day() == (weekday != :friday)
  }

  expect week.score() == expected
}

test "a seed gives the same week however it's played" {
  var bold = Week.new(7), timid = Week.new(7)
  for lane in 0..3 { timid.send(lane, :leave) }
  finish_day(edit bold)
  finish_day(edit timid)
  expect bold.start_next_day() and timid.start_next_day()
  expect bold.today == timid.today
}

test "every kind of day is likely enough to be dealt quickly" {
  set_time_limit(120s)
  weekday = each(Weekday.all)
  count = each(floods(weekday).0..=floods(weekday).1)

  // These two are the rarest. Even so, 200 tries take the built game only some tens of
  // milliseconds.
  tries = if (weekday, count) is (:thursday, 0) | (:friday, 3) { 1000 } else { 500 }
  var rng = random.new(1), found = 0
  for _ in 0..tries {
    day = Day.new(weather.generate(edit rng, outlook(weekday)), [:family, :students, :club])
    if dealer.strandings_if_silent(day) == count and dealer.is_fair(day) { found += 1 }
    if found == 5 { break }
  }

  expect found == 5
}
