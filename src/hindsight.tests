import random
import ./fixtures { Burst, at, day_with, morning_flood }
import ./trip { Message }
import ./week

fn played(bursts: [Burst], to_maya: Message?) -> Day {
  var day = day_with(bursts)
  if to_maya is some(message) { day.send(0, message) }
  while not day.is_over() { day.advance() }
  day
}

fn on_maya(bursts: [Burst], to_maya: Message?) -> Text? {
  verdict(played(bursts, to_maya).descents[0])
}

expect verdict(day_with([]).descents[0]) is none
expect on_maya([], none) == "A full trip, in quiet water."

expect on_maya([Burst { slope: 2, from: 104, until: 130, rain: 30 }], none)
  == "A full trip, though the water rose to 75% of a flood."

expect on_maya([], :leave) == "Safe, but if you'd said to continue, they'd have finished."
expect on_maya(morning_flood, :leave) == "A good call. A flood would have caught them at 09:25."
expect on_maya(morning_flood, none) == "Caught at 09:19, mainly by rain on The Piton at 08:44."

test "calling a group out isn't praised if prompt answers would have outrun the flood" {
  expect on_maya([Burst { slope: 2, from: at(9, 35), until: at(9, 51), rain: 60 }], :leave)
    == "Safe, but if you'd said to continue, they'd have finished."
}

test "calling a group out isn't praised if waiting would have let the flood go by" {
  expect on_maya([Burst { slope: 0, from: at(8, 50), until: at(9, 1), rain: 60 }], :leave)
    == "Safe, but with the right waits, they could have finished."
}

test "the best score takes the furthest exit that hurrying can reach" {
  expect best_possible(day_with([])) == 300
  expect best_possible(played(morning_flood, none)) == 21 + 200
}

test "no messages beat the best score" (seed: Int) {
  set_time_limit(120s)
  var rng = random.new(seed)
  var day = copy week.Week.new(seed).today
  while not day.is_over() {
    if rng.below(4) == 0 {
      day.send(rng.below(3), if rng.below(8) == 0 { :leave } else { :go_on })
    }

    day.advance()
  }

  expect day.points() <= best_possible(day)
  expect day.descents.all(descent => verdict(descent) is some(line) and line.size <= 64)
}
