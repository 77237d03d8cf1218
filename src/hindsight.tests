import random { Rng }
import ./day { Group }
import ./fixtures { Burst, at, calm_weather, day_with, morning_flood, river_with }
import ./island { canyon_length, canyons }
import ./radio
import ./trip { Message }
import ./week

fn played(bursts: [Burst], to_maya: Message?) -> Day {
  var day = day_with(bursts)
  if to_maya is some(message) { day.send(0, message) }
  while not day.is_over() { day.advance() }
  day
}

fn on_maya(bursts: [Burst], to_maya: Message?) -> Text? {
  verdict(played(bursts, to_maya).descents[0])
}

expect verdict(day_with([]).descents[0]) is none
expect on_maya([], none) == "A full trip, in quiet water."

expect on_maya([Burst { slope: 2, from: 104, until: 130, rain: 30 }], none)
  == "A full trip, though the water rose to 75% of a flood."

expect on_maya([], :leave) == "Safe, but if you'd said to continue, they'd have finished."
expect on_maya(morning_flood, :leave) == "A good call. A flood would have caught them at 09:25."
expect on_maya(morning_flood, none) == "Caught at 09:19, mainly by rain on The Piton at 08:44."

test "calling a group out isn't praised if prompt answers would have outrun the flood" {
  expect on_maya([Burst { slope: 2, from: at(9, 35), until: at(9, 51), rain: 60 }], :leave)
    == "Safe, but if you'd said to continue, they'd have finished."
}

test "calling a group out isn't praised if waiting would have let the flood go by" {
  expect on_maya([Burst { slope: 0, from: at(8, 50), until: at(9, 1), rain: 60 }], :leave)
    == "Safe, but with the right waits, they could have finished."
}

test "a call is judged from the first LEAVE since the last CONTINUE" {
  // Only a wait at the first contact point lets this flood go by, and any message ends that wait.
  var day = day_with([Burst { slope: 1, from: at(8, 10), until: at(8, 16), rain: 60 }])
  while day.now < at(8, 8) { day.advance() }
  (second, expected) = each(
    (Message.leave, "Safe, but with the right waits, they could have finished."),
    (Message.go_on, "A good call. A flood would have caught them at 08:36."),
  )
  for message in [Message.leave, second, :leave] {
    day.send(0, message)
    day.advance()
  }

  while not day.is_over() { day.advance() }
  expect verdict(day.descents[0]) == expected
}

test "the best score takes the furthest exit that hurrying can reach" {
  expect best_possible(day_with([])) == 300
  expect best_possible(played(morning_flood, none)) == 21 + 200
}

test "no messages beat the best score" (seed: Int) {
  set_time_limit(120s)
  var rng = random.new(seed)
  var day = copy week.Week.new(seed).today
  while not day.is_over() {
    if rng.below(4) == 0 {
      day.send(rng.below(3), if rng.below(8) == 0 { :leave } else { :go_on })
    }

    day.advance()
  }

  expect day.points() <= best_possible(day)
  expect day.descents.all(descent => verdict(descent) is some(line) and line.size <= 64)
}

// Reads from the log when a group heard the LEAVE that it obeyed.
fn called_out_at(day: Day, guide: Str) -> Minute {
  var heard: Minute? = none
  for entry in radio.log(day) {
    if entry.text == "{guide}: Copy, pressing on." { heard = none }
    if entry.text == "{guide}: Copy, we'll take the next exit." { heard = heard else entry.minute }
  }

  heard else panic("it wasn't called out")
}

// A model that works by timetables, and doesn't play the trip. Returns none if the group could have
// finished from `heard` on, waiting up to `patience` minutes at each contact point. Otherwise it
// returns when the last timetable that it tried meets a flood.
fn caught_at(descent: Descent, heard: Minute, patience: Int) -> Minute? {
  start = descent.step_at(heard).before
  var arrivals: List<Minute> = [heard - 1 - start.minutes_in_cell], caught: Minute? = none
  for cell in start.cell..canyon_length {
    is_answered = cell == start.cell and start.has_heard
    longest = if descent.canyon.contact_points.has(cell) and not is_answered { patience } else { 0 }
    for arrival in replace(edit arrivals, []) {
      for wait in 0..=longest {
        departure = max(arrival + start.pace + wait, heard)
        var minute = max(arrival, heard)
        while minute < departure and not descent.river.is_flooded(cell, minute) { minute += 1 }
        if minute < departure { caught = minute } else { arrivals.push_unique(departure) }
      }
    }
  }

  if arrivals.is_empty() { caught } else { none }
}

// A flood this short can often be outrun, or waited out.
fn short_flood(edit rng: Rng) -> Burst {
  from = rng.between(60, 200)
  Burst { slope: rng.below(3), from, until: from + rng.between(1, 15), rain: 60 }
}

test "whatever the floods and the messages, a call is judged by what was still possible" (
  seed: Int,
) {
  var rng = random.new(seed), weather = calm_weather()
  for lane, canyon in canyons {
    weather.rivers[lane] = river_with(canyon, [short_flood(edit rng)])
  }

  var groups: [Group; 3] = [:club, :students, :family]
  rng.shuffle(edit groups)
  var day = Day.new(weather, groups)
  quietness = rng.between(1, 12)
  while not day.is_over() {
    for lane in 0..3 {
      if rng.below(quietness) == 0 { day.send(lane, Message.all[rng.below(2)]) }
    }

    day.advance()
  }

  for descent in day.descents {
    if descent.trip.stage != :climbed_out { continue }
    heard = called_out_at(day, descent.group.guide)
    line = verdict(descent)
    match (caught_at(descent, heard, patience: 0), caught_at(descent, heard, patience: 8)) {
      (none, _) => {
        expect line == "Safe, but if you'd said to continue, they'd have finished."
      }
      (_, none) => {
        expect line == "Safe, but with the right waits, they could have finished."
      }
      (some(minute), _) => {
        expect line == "A good call. A flood would have caught them at {clock_time(minute)}."
      }
    }
  }
}
