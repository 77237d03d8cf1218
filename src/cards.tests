import ./fixtures { finish_day }

test "the results show how each trip ended, and add up all five days" {
  var week = Week.new(42), rows = List<Text>(), score = 0, best = 0
  for weekday in Weekday.all {
    week.send(Int(weekday) % 3, :leave)
    finish_day(edit week)
    words = week.today.descents.map(descent => match descent.trip.points() {
      100 => "completed"
      -200 => "STRANDED"
      else => "called out"
    })

    rows.push("{weekday.title} {words.join(" ")} {week.today.points()}")
    score += week.today.points()
    best += hindsight.best_possible(week.today)
    _ = week.start_next_day()
  }

  screen = results(week, 0).text()
  expect ["completed", "STRANDED", "called out"].all(word => screen.contains(word))
  expect screen.lines()[14..19].map(line => line.words().list().join(" ")) == rows
  expect screen.contains("You scored {score} of a possible {best}.")
}
