import random { Rng }
import ./day { Group, clock_time }
import ./debrief { verdict }
import ./fixtures {
  Burst, Script, at, calm_weather, cloudburst, day_with, early_flood, finish, lasting_flood,
  river_with,
}
import ./island { Cell, canyon_length, canyons }
import ./radio
import ./week

test "the best score counts a hold at its price, and can be earned" {
  day = Script { messages: [(at(8, 16), :hold), (at(8, 46), :go_on)], bursts: cloudburst }.played()
  expect best_possible(day) == day.points() == 85 + 200
}

test "the best score takes the furthest exit that hurrying can reach" {
  expect best_possible(day_with([])) == 300
  var day = day_with(lasting_flood)
  finish(edit day)
  expect best_possible(day) == 21 + 200
}

test "no messages beat the best score" (seed: Int) {
  set_time_limit(120s)
  var rng = random.new(seed)
  var day = copy week.Week.new(seed).today
  while not day.is_over() {
    if rng.below(4) == 0 {
      day.send(rng.below(3), match rng.below(8) {
        0 => :leave
        1 => :hold
        else => :go_on
      })
    }

    day.advance()
  }

  expect day.points() <= best_possible(day)
  expect day.descents.all(descent => verdict(descent) is some(line) and line.size <= 64)
}

// Reads from the log when a group heard the LEAVE that it obeyed.
fn called_out_at(day: Day, guide: Str) -> Minute {
  var heard: Minute? = none
  for entry in radio.log(day) {
    if entry.text == "{guide}: Copy, we'll take the next exit." {
      heard = heard else entry.minute
    } else if entry.text.starts_with("{guide}: Copy") {
      heard = none
    }
  }

  heard else panic("it wasn't called out")
}

// Returns whether the group could no longer wait where it was just before `heard`. A single answer
// can be taken back, if the group came there meaning to go on and hasn't held.
fn is_wait_over(descent: Descent, heard: Minute) -> Bool {
  start = descent.step_at(heard).before
  if not start.has_heard { return start.orders == :hold }

  here = descent.steps[..heard - setting_off - 1]
    .map(step => step.before)
    .filter(trip => trip.cell == start.cell)
  here.count(trip => trip.outbox is not none) > 1
    or here[0].orders != :go_on
    or here[0].minutes_held != start.minutes_held
}

// A model that works by timetables, and doesn't play the trip. Returns none if the group could have
// finished from `heard` on, waiting up to `patience` minutes at each contact point. Otherwise it
// returns when the last timetable that it tried meets a flood.
fn caught_at(descent: Descent, heard: Minute, patience: Int) -> Minute? {
  start = descent.step_at(heard).before
  var arrivals: List<Minute> = [heard - 1 - start.minutes_in_cell], caught: Minute? = none
  for cell in start.cell..canyon_length {
    is_answered = cell == start.cell and is_wait_over(descent, heard)
    longest = if descent.canyon.contact_points.has(cell) and not is_answered { patience } else { 0 }
    for arrival in replace(edit arrivals, []) {
      for wait in 0..=longest {
        departure = max(arrival + start.pace + wait, heard)
        var minute = max(arrival, heard)
        while minute < departure and not descent.river.is_flooded(cell, minute) { minute += 1 }
        if minute < departure { caught = minute } else { arrivals.push_unique(departure) }
      }
    }
  }

  if arrivals.is_empty() { caught } else { none }
}

// Returns each minute in which a group could move on from a cell, with how long it has to hold for
// that. Between `arrival` and then, it spends from `fewest` to `most` minutes down in the canyon.
// Any beyond the fewest are a wait for an answer, so they can't come after a hold.
fn departures(
  descent: Descent,
  cell: Cell,
  arrival: Minute,
  fewest: Int,
  most: Int,
) -> List<(Minute, Int)> {
  longest_hold = if descent.canyon.high_ground().has(cell) { 89 } else { 0 }
  var found = List<(Minute, Int)>(), dry = 0, dry_from_arrival = 0
  for stay in 0..=most + longest_hold {
    if stay > 0 and not descent.river.is_flooded(cell, arrival + stay) { dry += 1 }
    if dry == stay { dry_from_arrival = dry }
    held = stay - dry_from_arrival.clamp(fewest, most)
    if dry >= fewest and held <= longest_hold { found.push((arrival + stay + 1, held)) }
  }

  found
}

// Another model that works by timetables, with holds. Returns the most points from `heard` on.
fn best_by_timetable(descent: Descent, heard: Minute) -> Int {
  start = descent.step_at(heard).before
  var held_by_arrival = Map.of_pairs([(heard - 1, Int(start.minutes_held))]), best = -200
  for cell in start.cell..canyon_length {
    is_answered = cell == start.cell and is_wait_over(descent, heard)
    wait = if descent.canyon.contact_points.has(cell) and not is_answered { 8 } else { 0 }
    left = start.pace - 1 - if cell == start.cell { start.minutes_in_cell } else { 0 }
    for arrival, held in replace(edit held_by_arrival, Map()) {
      if descent.canyon.exits.has(cell) { best = cell }
      if cell > start.cell and descent.river.is_flooded(cell, arrival) { continue }
      if descent.canyon.high_ground().has(cell) { best = max(best, -50) }
      for (departure, more) in departures(
        descent,
        cell,
        arrival,
        max(left, 0),
        max(left + wait, 0),
      ) {
        if held + more < (held_by_arrival.get(departure) else 90) {
          held_by_arrival[departure] = held + more
        }
      }
    }
  }

  held_by_arrival.values().min().map(held => 100 - held / 2) else best
}

fn random_flood(edit rng: Rng, longest: Int) -> Burst {
  from = rng.between(60, 200)
  Burst { slope: rng.below(3), from, until: from + rng.between(1, longest), rain: 60 }
}

test "whatever the floods, the best score is that of the best timetable" (seed: Int) {
  set_time_limit(120s)
  var rng = random.new(seed)
  floods = List.filled_by(rng.between(1, 4), _ => random_flood(edit rng, longest: 70))
  day = Script {
    messages: [],
    group: Group.all[rng.below(3)],
    lane: rng.below(3),
    bursts: floods,
  }.played()

  expect best_possible(day) == day.descents.sum(descent => best_by_timetable(descent, at(8, 1)))
}

test "being lifted out is the best score if no exit can be reached" {
  flood = Burst { ..early_flood, until: 300 }
  expect best_possible(Script { messages: [], bursts: [flood] }.played()) == -50 + 200
}

test "whatever the floods and the messages, a call is judged by what was still possible" (
  seed: Int,
) {
  set_time_limit(120s)
  var rng = random.new(seed), weather = calm_weather()
  for lane, canyon in canyons {
    // A short flood can often be outrun or waited out, and a long one can outlast a hold.
    longest = if rng.below(3) == 0 { 160 } else { 15 }
    weather.rivers[lane] = river_with(canyon, [random_flood(edit rng, longest)])
  }

  var groups: [Group; 3] = [:club, :students, :family]
  rng.shuffle(edit groups)
  var day = Day.new(weather, groups)
  quietness = rng.between(1, 12)
  while not day.is_over() {
    for lane in 0..3 {
      if rng.below(quietness) == 0 { day.send(lane, Message.all[rng.below(3)]) }
    }

    day.advance()
  }

  for descent in day.descents {
    if descent.trip.stage != :climbed_out { continue }
    heard = called_out_at(day, descent.group.guide)
    line = verdict(descent)
    match (caught_at(descent, heard, patience: 0), caught_at(descent, heard, patience: 8)) {
      (none, _) => {
        expect line == "Safe, but if you'd said to continue, they'd have finished."
      }
      (_, none) => {
        expect line == "Safe, but with the right waits, they could have finished."
      }
      _ if best_by_timetable(descent, heard) > canyon_length => {
        expect line == "Safe, but with a hold, they could have finished."
      }
      (some(minute), _) => {
        expect line == "A good call. A flood would have caught them at {clock_time(minute)}."
      }
    }
  }
}
