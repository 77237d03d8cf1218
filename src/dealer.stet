// Deals the days that the player gets. The weather is random, so the dealer plays each day first,
// and throws it away unless it's fair.
import random { Rng }
import ./care
import ./day { Day, Descent, Group }
import ./island { Cell }
import ./search { outcome, thinned }
import ./slope { Minute }
import ./trip { Trip }
import ./warning { shows_warning }
import ./weather { Outlook }

// Returns the trip after each thing that a careful player might do this minute, given the contact
// points that have a warning on show.
fn careful_outcomes(descent: Descent, trip: Trip, now: Minute, warned: [Cell]) -> List<Trip> {
  proved require trip.stage == :descending
  proved require every point in descent.canyon.contact_points {
    warned.has(point) == care.is_warned(descent, point, now)
  }

  claim care.can_strand(descent, trip, now)
    == any next in result { care.can_strand(descent, next, now + 1) }

  canyon = descent.canyon
  silent = outcome(descent, trip, none, now)
  if not trip.is_in_contact(canyon) { return [silent] }

  held = outcome(descent, trip, :hold, now)
  called_out = outcome(descent, trip, :leave, now)
  if not warned.has(trip.cell) {
    // LEAVE is careful too. It isn't followed, since CONTINUE runs all of its risks.
    sent_on = outcome(descent, trip, :go_on, now)
    prove if care.can_strand(descent, called_out, now + 1) {
      care.can_strand(descent, sent_on, now + 1)
    } by {
      if called_out.stage == :descending {
        care.leaving_adds_no_danger(descent, called_out, sent_on, now + 1)
      }
    }

    return [silent, sent_on, held]
  }

  var outcomes = List<Trip>()
  is_last_chance = trip.is_waiting_for_word(canyon) and trip.minutes_left_in_cell(canyon) == 1
  if not is_last_chance { outcomes.push(silent) }
  if not trip.is_holding(canyon) { outcomes.push(called_out) }
  if canyon.high_ground().has(trip.cell) { outcomes.push(held) }
  outcomes
}

// Returns the ways that these trips could stand a careful minute later, without those that add no
// danger.
fn after_careful_minute(descent: Descent, trips: [Trip], now: Minute) -> List<Trip> {
  proved require every trip in trips { trip.stage == :descending }
  claim (any trip in trips { care.can_strand(descent, trip, now) })
    == any next in result { care.can_strand(descent, next, now + 1) }

  warned = descent.canyon.contact_points.filter(point => shows_warning(descent.river, point, now))
  outcomes = trips.flat_map(trip => careful_outcomes(descent, trip, now, warned))

  prove (any trip in trips { care.can_strand(descent, trip, now) })
    == any next in outcomes { care.can_strand(descent, next, now + 1) }
  prove every less: Trip {
    every more: Trip {
      if less.covers(more) and care.can_strand(descent, more, now + 1) {
        care.can_strand(descent, less, now + 1)
      }
    }
  } by {
    care.holding_adds_no_danger(descent, less, more, now + 1)
  }

  thinned(outcomes)
}

// Follows every way that a careful player could handle the descent.
fn is_safe_with_care(descent: Descent, start: Minute) -> Bool {
  proved require descent.trip.stage == :descending
  claim result == not care.can_strand(descent, descent.trip, start)

  spec is_unsafe = care.can_strand(descent, descent.trip, start)
  var trips: List<Trip> = [descent.trip], now = start
  while not trips.is_empty() {
    invariant is_unsafe == any trip in trips { care.can_strand(descent, trip, now) }

    trips = after_careful_minute(descent, trips, now)
    now += 1
    if trips.any(trip => trip.stage == :stranded) { return false }
    trips.retain(trip => trip.stage == :descending)
  }

  true
}

pub fn is_fair(day: Day) -> Bool {
  proved require day.is_at_start()
  claim result
    == every descent in day.descents { not care.can_strand(descent, descent.trip, day.now) }

  day.descents.all(descent => is_safe_with_care(descent, day.now))
}

pub fn strandings_if_silent(day: Day) -> Int {
  day.descents.count(descent => descent.left_alone(day.now).0.stage == :stranded)
}

// Returns a fair day on which `floods` groups would be stranded if the base said nothing. The
// outlook has to make such a day likely enough, since this goes on until it finds one.
pub fn deal(edit rng: Rng, outlook: Outlook, floods: Int) -> Day {
  claim result.is_at_start() and is_fair(result) and result.points() == 0
  claim care.is_enough(result)

  var groups: [Group; 3] = [:club, :students, :family]
  rng.shuffle(edit groups)
  loop {
    day = Day.new(weather.generate(edit rng, outlook), groups)
    if strandings_if_silent(day) == floods and is_fair(day) { return day }
  }
}
