fn Week.finish_day(edit self) {
  while not @today.is_over() { @advance() }
}

test "a day can't be skipped" {
  var week = Week.new(1)
  expect not week.start_next_day() and week.weekday == :monday
}

test "a week has five days, and its score counts each trip once" (seed: Int) {
  set_time_limit(120s)
  var week = Week.new(seed), expected = 0
  for weekday in Weekday.all {
    expect week.weekday == weekday and week.score() == expected
    week.finish_day()
    stranded = week.today.descents.count(descent => descent.trip.stage == :stranded)
    expect floods(weekday).0 <= stranded <= floods(weekday).1
    expected += 100 * (3 - stranded) - 200 * stranded
    expect week.start_next_day() == (weekday != :friday)
  }

  expect week.score() == expected
}

test "a seed gives the same week however it's played" {
  var bold = Week.new(7), timid = Week.new(7)
  for lane in 0..3 { timid.send(lane, :leave) }
  bold.finish_day()
  timid.finish_day()
  expect bold.start_next_day() and timid.start_next_day()
  expect bold.today == timid.today
}

test "every kind of day is likely enough to be dealt quickly" {
  set_time_limit(120s)
  weekday = each(Weekday.all)
  var rng = random.new(1), found = Map<Int, Int>()
  for _ in 0..500 {
    day = Day.new(weather.generate(edit rng, outlook(weekday)), [:family, :students, :club])
    if dealer.is_fair(day) { found.increment(dealer.strandings_if_silent(day)) }
  }

  for count in floods(weekday).0..=floods(weekday).1 { expect (found.get(count) else 0) >= 5 }
}
