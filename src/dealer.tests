import ./fixtures { Burst, day_with, dealt, finish, seven_falls_lane }
import ./lane
import ./pictures { shows_warning_above }
import ./trip { Message }
import ./week { Weekday }

const showers = Outlook { storms: 5, heaviest_rain: 80, ground: (20, 55), failing_gauges: 3 }

test "a calm day is fair" { expect is_fair(day_with([])) }

test "a flood that starts from a clear sky is unfair, and one that builds up is fair" {
  sudden = Burst { slope: 2, from: 110, until: 130, rain: 60 }
  expect not is_fair(day_with([sudden]))
  expect is_fair(day_with([Burst { slope: 2, from: 70, until: 110, rain: 20 }, sudden]))
}

test "a warning that comes too late for the exit is unfair" {
  expect not is_fair(day_with([Burst { slope: 2, from: 50, until: 130, rain: 60 }]))
}

test "a day is unfair if a LEAVE that's overruled with no warning on show strands the group" {
  // The shower has Maya called out at cell 16, and has gone by when she crosses cell 21.
  shower = Burst { slope: 0, from: 124, until: 130, rain: 20 }
  flood = Burst { slope: 0, from: 164, until: 190, rain: 60 }
  expect not is_fair(day_with([shower, flood], seven_falls_lane))
  expect is_fair(day_with([Burst { ..shower, until: 164 }, flood], seven_falls_lane))
}

test "a day is unfair if only a group that has held for long enough can meet a sudden flood" {
  // Maya may leave cell 11 at minute 124, and be in cell 20, which is 40 minutes below The Piton,
  // until 167. Holding makes that up to 89 minutes later.
  from = each(128, 216, 217)
  expect is_fair(day_with([Burst { slope: 2, from, until: 300, rain: 60 }]))
    == (from + 40 > 167 + 89)
}

fn looks_dangerous(descent: Descent, now: Minute) -> Bool {
  shows_warning_above(lane.draw(descent, 1, now, false), 4)
}

test "a player who heeds the colors strands nobody, however they dawdle" (seed: Int, delay: u8) {
  set_time_limit(120s)
  var rng = random.new(seed)
  var day = deal(edit rng, showers, floods: 2)
  while not day.is_over() {
    for lane_index in 0..3 {
      descent = day.descents[lane_index]
      if not descent.needs_answer() { continue }
      is_last_chance = descent.trip.minutes_left_in_cell(descent.canyon) == 1
      if is_last_chance or rng.below(1 + delay % 12) == 0 {
        day.send(lane_index, if looks_dangerous(descent, day.now) { :leave } else { :go_on })
      }
    }

    day.advance()
  }

  expect day.descents.all(descent => descent.trip.stage != :stranded)
}

test "a player who goes by WARNING alone strands nobody, however they hold" (
  seed: Int,
  weekday: Weekday,
) {
  set_time_limit(120s)
  var rng = random.new(seed), day = dealt(seed, weekday)
  patience = rng.between(1, 40)
  while not day.is_over() {
    for lane_index in 0..3 {
      descent = day.descents[lane_index]
      if not descent.trip.is_in_contact(descent.canyon) { continue }
      ways: List<Message?> = if lane.draw(descent, 1, day.now, false).text().contains("WARNING") {
        ways_to_heed(descent)
      } else {
        [none, :go_on, :hold]
      }

      if not descent.needs_answer() and rng.below(patience) > 0 { continue }
      if ways[rng.below(ways.size)] is some(message) { day.send(lane_index, message) }
    }

    day.advance()
  }

  expect day.descents.all(descent => descent.trip.stage != :stranded)
}

// Returns whether any way of heeding the colors strands the group. The player may do anything in a
// minute of contact, except let the group go on or come down while it looks dangerous. Unlike the
// dealer, this follows every message and every length of hold.
fn can_strand(descent: Descent, start: Minute) -> Bool {
  var trips = Set.of([descent.trip]), now = start, drawn = copy descent
  while not trips.is_empty() {
    var dangers = Map<Int, Bool>()
    for trip in replace(edit trips, Set()) {
      drawn.trip = trip
      var options: List<Message?> = [none]
      if trip.is_in_contact(descent.canyon) {
        is_dangerous = dangers.get_or_insert_by(trip.cell, () => looks_dangerous(drawn, now))
        options = if is_dangerous { ways_to_heed(drawn) } else { [none, :go_on, :leave, :hold] }
      }

      for option in options {
        var next = copy trip
        if option is some(message) and trip.may_be_sent(message, descent.canyon) {
          next.send(message)
        }

        next.advance(descent.canyon, descent.river, now + 1)
        if next.stage == :stranded { return true }
        if next.stage == :descending { trips.add(next) }
      }
    }

    now += 1
  }

  false
}

fn ways_to_heed(descent: Descent) -> List<Message?> {
  Descent { trip, canyon, .. } = descent
  if trip.is_holding(canyon) { return [none, :hold] }

  var ways: List<Message?> = [:leave]
  if canyon.high_ground().has(trip.cell) { ways.push(:hold) }
  if not descent.needs_answer() or trip.minutes_left_in_cell(canyon) > 1 { ways.push(none) }
  ways
}

test "a day is fair just if heeding the colors is safe, with any changes of mind" (seed: Int) {
  set_time_limit(120s)

  // A shower that may have Maya called out, and then a flood that may catch her if she goes on.
  var rng = random.new(seed)
  start = rng.between(100, 130)
  shower = Burst { slope: rng.below(3), from: start, until: start + rng.between(1, 30), rain: 20 }
  flood = Burst { slope: rng.below(3), from: rng.between(150, 190), until: 220, rain: 60 }
  day = day_with([shower, flood], seven_falls_lane)
  expect is_fair(day) == not can_strand(day.descents[2], day.now)
}

test "on every day of the week, no way of heeding the colors strands a group" (
  seed: Int,
  weekday: Weekday,
  lane_index: day.Lane,
) {
  set_time_limit(120s)
  day = dealt(seed, weekday)
  expect not can_strand(day.descents[lane_index], day.now)
}

test "a player who says nothing strands as many groups as the dealer meant" {
  floods = each(0..3)
  var rng = random.new(each(0..5))
  var day = deal(edit rng, showers, floods)
  finish(edit day)
  expect day.descents.count(descent => descent.trip.stage == :stranded) == floods
}
