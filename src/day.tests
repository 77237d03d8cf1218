import ./fixtures {
  Burst, Script, at, calm_weather, day_with, early_flood, finish, morning_flood, slowest_trip,
}
import ./trip { Stage }

expect clock_time(setting_off) == "08:00"
expect clock_time(245) == "11:05"

test "a day's points are those of its three trips" {
  var day = day_with(morning_flood)
  day.send(1, :leave)
  expect day.points() == 0
  finish(edit day)
  expect day.descents.map(descent => descent.trip.stage) == [:stranded, :climbed_out, :completed]
  expect day.points() == -200 + 8 + 100
}

test "a trip that has ended isn't counted again, and can't be changed" {
  var day = day_with(morning_flood)
  finish(edit day)
  ended = day.descents.map(descent => descent.trip)
  day.send(each(0..3), :leave)
  day.advance()
  expect day.descents.map(descent => descent.trip) == ended and day.points() == -200 + 100 + 100
}

test "the weather's record outlasts the slowest trip" {
  var day = Day.new(calm_weather(), [:family, :family, :family])
  finish(edit day)
  expect day.now < weather.day_length and day.points() == 300
  expect slowest_trip.played().now == day.now + trip.hold_limit - 1 < weather.day_length
}

test "a day can be wound back to just how it stood" {
  var day = day_with(morning_flood)
  day.send(1, :leave)
  for _ in 0..each(1, 30, 100) { day.advance() }
  earlier = day
  finish(edit day)
  expect day.as_of(earlier.now) == earlier
}

// Returns how and when a script's trip ends, and its points.
fn ending(script: Script) -> (Stage, Text, Int) {
  descent = script.played().descents[script.lane]
  minutes = descent.steps.count(step => step.before.stage == :descending)
  (descent.trip.stage, clock_time(setting_off + minutes), descent.trip.points())
}

test "a hold delays a group by its length, and costs a point for every two whole minutes" {
  script = Script { messages: [(at(8, 6), :hold), (at(8, 27), :go_on)] }
  expect [at(8, 29), at(8, 30)].map(now => script.descent_at(now).trip.cell) == [2, 3]
  expect ending(script) == (:completed, "10:09", 90)
}

test "a holding group is safe at once, and comes down when it's told to, even into a flood" {
  (message, stage) = each((Message.go_on, Stage.completed), (Message.leave, Stage.climbed_out))
  early = Script { messages: [(at(8, 6), :hold), (at(8, 19), message)], bursts: [early_flood] }
  expect ending(early) == (:stranded, "08:20", -200)
  expect ending(Script { ..early, messages: [(at(8, 6), :hold), (at(8, 20), message)] }).0 == stage
}

test "a group that hears HOLD at an R passes an exit, and holds at the next H without a call" {
  script = Script { messages: [(at(8, 33), :hold), (at(9, 7), :go_on)] }
  for now in at(8, 34)..=at(9, 10) {
    descent = script.descent_at(now)
    expect descent.trip.is_holding(descent.canyon) == (at(8, 57) <= now <= at(9, 7))
    expect not descent.needs_answer()
  }

  expect ending(script) == (:completed, "09:58", 95)
}

test "a group that's making for high ground is safe from its arrival, and no sooner" {
  // Rain on The Piton at 08:18 is in cell 18 at 08:56, and rain at 08:19 stays a cell behind it.
  (from, expected) = each(
    (at(8, 18), (Stage.stranded, "08:56", -200)),
    (at(8, 19), (Stage.lifted_out, "10:27", -50)),
  )
  flood = Burst { slope: 2, from, until: at(11, 0), rain: 99 }
  expect ending(Script { messages: [(at(8, 33), :hold)], bursts: [flood] }) == expected
}

test "a group is lifted out when its holds total 90 minutes" {
  var script = Script { messages: [(at(8, 6), :hold), (at(8, 56), :go_on), (at(9, 47), :hold)] }
  expect ending(script) == (:lifted_out, "10:27", -50)
  script.messages.push((at(10, 26), :go_on))
  expect ending(script) == (:completed, "11:17", 56)
}

test "a group that has come down may hold again in the same cell" {
  script = Script {
    messages: [(at(8, 6), :hold), (at(8, 9), :go_on), (at(8, 11), :hold), (at(8, 14), :go_on)],
  }

  expect ending(script) == (:completed, "09:54", 97)
}

test "past the last H, HOLD isn't sent, and a waiting message is left alone" {
  var day = Script { messages: [] }.day_at(at(9, 0))
  day.send(0, :leave)
  day.send(0, :hold)
  while day.descents[0].trip.stage == :descending { day.advance() }
  expect day.now == at(9, 27) and day.descents[0].trip.points() == 29
}

test "HOLD overrules a LEAVE, and another LEAVE brings the group down" {
  script = Script {
    group: :students,
    lane: 2,
    messages: [(at(9, 4), :leave), (at(9, 10), :hold), (at(9, 44), :leave)],
  }

  expect script.descent_at(at(9, 44)).trip.minutes_held == 20
  expect ending(script) == (:climbed_out, "09:52", 23)
}

test "a wait for an answer counts toward the pace, but coming down takes a minute" {
  expect [at(9, 51), at(9, 52)].map(now => slowest_trip.descent_at(now).trip.cell) == [2, 3]
  expect ending(slowest_trip) == (:completed, "13:01", 56)
}
