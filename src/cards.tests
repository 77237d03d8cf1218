import ./fixtures { finish_day }
import ./hindsight

test "the results show how each trip ended, and add up all five days" {
  var week = Week.new(42), rows = List<Text>(), score = 0, best = 0
  for weekday in Weekday.all {
    week.send(Int(weekday) % 3, :leave)
    finish_day(edit week)
    words = week.today.descents.map(descent => match descent.trip.points() {
      100 => "completed"
      -200 => "STRANDED"
      else => "called out"
    })

    rows.push("{weekday.title} {words.join(" ")} {week.today.points()}")
    score += week.today.points()
    best += hindsight.best_possible(week.today)
    _ = week.start_next_day()
  }

  debriefs = (week.past + [week.today]).map(day => Debrief.of(day))
  screen = results(week, debriefs, 0).text()
  expect ["completed", "STRANDED", "called out"].all(word => screen.contains(word))
  expect screen.lines()[14..19].map(line => line.words().list().join(" ")) == rows
  expect screen.contains("You scored {score} of a possible {best}.")
}

test "the last word on a week goes by its share of the possible score" {
  (scores, line) = each(
    ([-1000, -1], "The rescue helicopter knows your groups by name."),
    ([0, 349], "The guests have been asking for their money back."),
    ([350, 649], "The company stays in business, just."),
    ([650, 899], "The guides trust your voice on the radio."),
    ([900, 1000], "The guides say that you can smell rain through rock."),
  )
  expect scores.all(score => reputation(score, 1000) == line)
}
