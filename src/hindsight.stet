// Searches for what else the base could have done, now that the whole day's water is known.
import ./day { Day, Descent }
import ./search { outcome, thinned }
import ./slope { Minute }
import ./trip { Message, Trip, least_completion_points, stranding_penalty }
import ./weather { setting_off }

// Returns the most points that a trip can still earn, whatever is sent or not in each minute.
spec fn most_points(descent: Descent, trip: Trip, now: Int) -> Int {
  decreases trip.most_minutes_left()
  claim -200 <= result <= 100
  claim result <= trip.points_at_finish()

  if trip.stage != :descending { return trip.points() }
  silent = most_points(descent, descent.next(trip, none, now), now + 1)
  sent_on = most_points(descent, descent.next(trip, :go_on, now), now + 1)
  called_out = most_points(descent, descent.next(trip, :leave, now), now + 1)
  held = most_points(descent, descent.next(trip, :hold, now), now + 1)
  best = max(silent, max(sent_on, called_out))
  if trip.may_be_sent(:hold, descent.canyon) { max(best, held) } else { best }
}

spec fn most_of(descent: Descent, trips: [Trip], now: Int) -> Int {
  claim result >= -200 and every trip in trips { most_points(descent, trip, now) <= result }
  claim result == -200 or any trip in trips { most_points(descent, trip, now) == result }

  last = trips.last() else return -200
  max(most_of(descent, trips[..trips.size - 1], now), most_points(descent, last, now))
}

// A holding group can always wait to be lifted out.
proof fn holding_limits_the_loss(descent: Descent, trip: Trip, now: Int) {
  require trip.is_holding(descent.canyon) or trip.stage == :lifted_out
  decreases trip.most_minutes_left()
  claim most_points(descent, trip, now) >= -50

  if trip.stage == :descending {
    holding_limits_the_loss(descent, descent.next(trip, none, now), now + 1)
  }
}

// This is why the search need only follow the trip that has held for least.
proof fn less_held_earns_no_less(descent: Descent, less: Trip, more: Trip, now: Int) {
  require less.covers(more)
  decreases more.most_minutes_left()
  claim most_points(descent, less, now) >= most_points(descent, more, now)

  if more.stage != :descending { return }
  prove every message: Message? {
    most_points(descent, descent.next(less, message, now), now + 1)
      >= most_points(descent, descent.next(more, message, now), now + 1)
  } by {
    (next_less, next_more) = (descent.next(less, message, now), descent.next(more, message, now))
    if next_more.stage == :lifted_out {
      holding_limits_the_loss(descent, next_less, now + 1)
    } else {
      less_held_earns_no_less(descent, next_less, next_more, now + 1)
    }
  }
}

// Returns the most points that any messages could have earned, from how a trip stood at a minute.
fn best_points(descent: Descent, from: Trip, minute: Minute) -> Int {
  claim result == most_points(descent, from, minute)

  var trips: List<Trip> = [from], now = minute
  var best = -stranding_penalty
  while not trips.is_empty() {
    invariant best >= -200
    invariant max(best, most_of(descent, trips, now)) == most_points(descent, from, minute)

    for done, trip in trips {
      invariant max(best, most_of(descent, trips, now)) == most_points(descent, from, minute)
      invariant every ended in trips[..done] {
        ended.stage == :descending or ended.points() <= best
      }

      if trip.stage != :descending { best = max(best, trip.points()) }
    }

    trips.retain(trip => trip.stage == :descending and trip.points_at_finish() > best)
    trips = after_any_minute(descent, trips, now)
    now += 1
  }

  best
}

// Returns the ways that these trips could stand a minute later, without those that can earn no more
// than another.
fn after_any_minute(descent: Descent, trips: [Trip], now: Minute) -> List<Trip> {
  proved require every trip in trips { trip.stage == :descending }
  claim most_of(descent, result, now + 1) == most_of(descent, trips, now)

  found = trips.flat_map(trip => outcomes(descent, trip, now))

  prove most_of(descent, found, now + 1) == most_of(descent, trips, now)
  prove every less: Trip {
    every more: Trip {
      if less.covers(more) {
        most_points(descent, less, now + 1) >= most_points(descent, more, now + 1)
      }
    }
  } by {
    less_held_earns_no_less(descent, less, more, now + 1)
  }

  thinned(found)
}

// Returns the trip after each thing that the base could do this minute.
fn outcomes(descent: Descent, trip: Trip, now: Minute) -> List<Trip> {
  proved require trip.stage == :descending
  claim most_of(descent, result, now + 1) == most_points(descent, trip, now)

  var found: List<Trip> = [outcome(descent, trip, none, now)]
  if not trip.is_in_contact(descent.canyon) { return found }

  found.push(outcome(descent, trip, :go_on, now))
  found.push(outcome(descent, trip, :leave, now))
  if trip.may_be_sent(:hold, descent.canyon) { found.push(outcome(descent, trip, :hold, now)) }
  found
}

// Returns whether some messages complete a trip with no more holding.
fn can_finish_by_waits(descent: Descent, from: Trip, minute: Minute) -> Bool {
  require from.stage == :descending

  var trips: List<Trip> = [from], now = minute
  while not trips.is_empty() {
    trips = after_any_minute(descent, trips, now)
    now += 1
    if trips.any(trip => trip.stage == :completed) { return true }
    trips.retain(trip => trip.stage == :descending and not trip.is_holding(descent.canyon))
  }

  false
}

pub fn best_possible(day: Day) -> Int {
  claim result
    == day.descents.sum(descent => most_points(descent, Trip.new(descent.trip.pace), setting_off))

  day.descents.sum(descent => best_points(descent, Trip.new(descent.trip.pace), setting_off))
}

// Returns the trip as it stood before a step. If taking back its last answer would have had the
// group waiting again, it's returned as waiting, since that leaves every choice open.
fn open_to_choice(descent: Descent, index: Int) -> Trip {
  trip = descent.steps[index].before
  then = Descent { ..descent, trip, steps: copy descent.steps[..index] }
  if then.can_wait_again() { trip.unanswered() } else { trip.without_message() }
}

// Says that some messages would have completed the trip, from the last minute that the group began
// without orders to leave. Only a completed trip earns 56 or more, and every one does.
pub spec fn could_have_finished(descent: Descent) -> Bool {
  index = descent.steps.find_last_where(step => step.before.orders != :leave) else return false
  most_points(descent, open_to_choice(descent, index), setting_off + index) >= 56
}

// What would have become of a group that climbed out, had it not been called out.
pub type Alternative =
  | finished_by_continuing
  | finished_by_waits
  | finished_by_hold
  | caught_at(Minute)  // Nothing would have helped. This is when it's caught if it never waits.

pub fn had_they_gone_on(descent: Descent) -> Alternative {
  claim (result is :caught_at(_)) == not could_have_finished(descent)

  // This is the step in which the group first heard the LEAVE that it obeyed.
  index = descent.steps.find_last_where(step => step.before.orders != :leave)
    else panic("every trip starts with orders to go on")
  undecided = open_to_choice(descent, index)
  start = setting_off + index

  var hurried = copy undecided, now = start
  while hurried.stage == :descending {
    invariant most_points(descent, hurried.without_message(), now)
      <= most_points(descent, undecided, start)

    hurried.send(:go_on)
    now += 1
    hurried.advance(descent.canyon, descent.river, now)
  }

  if hurried.stage == :completed {
    :finished_by_continuing
  } else if best_points(descent, undecided, start) < least_completion_points {
    :caught_at(now)
  } else if can_finish_by_waits(descent, undecided, start) {
    :finished_by_waits
  } else {
    :finished_by_hold
  }
}
