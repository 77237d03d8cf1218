// What it means to watch with care. These terms are for claims, and never run.
import ./day { Day, Descent }
import ./gauges
import ./river { Catchment }
import ./trip { Message, Trip }
import ./weather { setting_off }

// Says that the gauges have reported half a flood or more of runoff for a minute.
pub spec fn is_known_heavy(catchment: Catchment, minute: Int, now: Int) -> Bool {
  gauges.reported(catchment, minute, now) is some(sample)
    and sample.rain * sample.wetness >= 20 * 100
}

// Says that some of that water hasn't gone by a cell yet.
pub spec fn warns(catchment: Catchment, cell: Int, now: Int) -> Bool {
  any age in 0..=catchment.stream.length + cell - catchment.stream.joins_at {
    is_known_heavy(catchment, now - age, now)
  }
}

pub spec fn is_warned(descent: Descent, cell: Int, now: Int) -> Bool {
  any catchment in descent.river.catchments { warns(catchment, cell, now) }
}

// Only four things are careless, and each needs a warning while the group is in contact: to let it
// hear CONTINUE, to let its wait for an answer run out, to let it hear HOLD where there's no high
// ground, and to bring it down from a hold.
pub spec fn is_careful(descent: Descent, trip: Trip, message: Message?, now: Int) -> Bool {
  if not descent.canyon.contact_points.has(trip.cell) { return true }
  if not is_warned(descent, trip.cell, now) { return true }
  is_high = descent.canyon.high_ground().has(trip.cell)
  match message {
    some(:go_on) => false
    some(:leave) => not (trip.orders == :hold and is_high)
    some(:hold) => is_high
    none => trip.has_heard or trip.orders != :go_on or trip.minutes_in_cell + 1 < trip.pace + 8
  }
}

// Says that the group is about to hear a message that's careless.
pub spec fn has_careless_message(descent: Descent, now: Int) -> Bool {
  descent.trip.stage == :descending
    and descent.trip.outbox is not none
    and not is_careful(descent, descent.trip, descent.trip.outbox, now)
}

// Care never asks the impossible. HOLD is careful on high ground, and so is leaving a group to hold
// there. For any other group, LEAVE is.
pub proof fn care_is_always_possible(descent: Descent, trip: Trip, now: Int) {
  require trip.stage == :descending
  claim if descent.canyon.high_ground().has(trip.cell) { is_careful(descent, trip, :hold, now) }
  claim is_careful(descent, trip, if trip.is_holding(descent.canyon) { none } else { :leave }, now)
}

// Says that the group could end up stranded, though every minute from `now` is played with care.
pub spec fn can_strand(descent: Descent, trip: Trip, now: Int) -> Bool {
  decreases trip.most_minutes_left()

  if trip.stage != :descending { return trip.stage == :stranded }
  (is_careful(descent, trip, none, now)
      and can_strand(descent, descent.next(trip, none, now), now + 1))
    or (is_careful(descent, trip, :go_on, now)
      and can_strand(descent, descent.next(trip, :go_on, now), now + 1))
    or (is_careful(descent, trip, :leave, now)
      and can_strand(descent, descent.next(trip, :leave, now), now + 1))
    or (is_careful(descent, trip, :hold, now)
      and can_strand(descent, descent.next(trip, :hold, now), now + 1))
}

// Says that every minute so far was played with care.
pub spec fn was_careful(descent: Descent) -> Bool {
  every index, step in descent.steps {
    step.before.stage != :descending
      or is_careful(descent, step.before, step.before.outbox, setting_off + index)
  }
}

// Says that each group that has been handled with care so far will get out, if that goes on.
// That includes one that goes back to waiting, because its answer is taken back.
pub spec fn is_enough(day: Day) -> Bool {
  every descent in day.descents {
    if was_careful(descent) {
      not can_strand(descent, descent.trip, day.now)
        and not (descent.can_wait_again()
          and can_strand(descent, descent.trip.unanswered(), day.now))
    }
  }
}

// A group that's making for an exit meets no flood that another in its place couldn't meet. So the
// dealer needn't try a LEAVE that's sent without a warning.
pub proof fn leaving_adds_no_danger(descent: Descent, leaving: Trip, other: Trip, now: Int) {
  require leaving.stage == :descending, other.stage == :descending, leaving.orders == :leave
  require leaving.pace == other.pace, leaving.cell == other.cell
  require leaving.minutes_in_cell == other.minutes_in_cell
  require leaving.minutes_held == other.minutes_held, other.orders != :hold
  decreases leaving.most_minutes_left()
  claim if can_strand(descent, leaving, now) { can_strand(descent, other, now) }

  followed = descent.next(other, :leave, now)
  unanswered = descent.next(leaving, none, now)
  reminded = descent.next(leaving, :leave, now)
  if unanswered.stage == :descending {
    leaving_adds_no_danger(descent, unanswered, followed, now + 1)
    leaving_adds_no_danger(descent, reminded, followed, now + 1)
  }
}

// A group that has held for longer meets no flood that another in its place couldn't meet. So the
// dealer need only follow the one that has held for least.
pub proof fn holding_adds_no_danger(descent: Descent, less: Trip, more: Trip, now: Int) {
  require less.covers(more)
  decreases more.most_minutes_left()
  claim if can_strand(descent, more, now) { can_strand(descent, less, now) }

  if more.stage != :descending { return }
  prove every message: Message? {
    if can_strand(descent, descent.next(more, message, now), now + 1) {
      can_strand(descent, descent.next(less, message, now), now + 1)
    }
  } by {
    holding_adds_no_danger(
      descent,
      descent.next(less, message, now),
      descent.next(more, message, now),
      now + 1,
    )
  }
}

// A group's fate depends on its canyon and its river, and not on the record or on the outbox.
proof fn same_canyon_same_danger(one: Descent, other: Descent, trip: Trip, same: Trip, now: Int) {
  require one.canyon == other.canyon, one.river == other.river
  require trip.without_message() == same.without_message()
  decreases trip.most_minutes_left()
  claim can_strand(one, trip, now) == can_strand(other, same, now)

  if trip.stage != :descending { return }
  prove every message: Message? {
    can_strand(one, one.next(trip, message, now), now + 1)
      == can_strand(other, other.next(same, message, now), now + 1)
  } by {
    same_canyon_same_danger(
      one,
      other,
      one.next(trip, message, now),
      other.next(same, message, now),
      now + 1,
    )
  }
}

pub proof fn is_enough_after_minute(earlier: Day, day: Day) {
  require is_enough(earlier), day.is_minute_after(earlier)
  claim is_enough(day)

  prove every lane in 0..3 {
    if was_careful(day.descents[lane]) {
      not can_strand(day.descents[lane], day.descents[lane].trip, day.now)
    }
  } by {
    (before, after) = (earlier.descents[lane], day.descents[lane])
    played = before.next(before.trip, before.trip.outbox, earlier.now)
    prove was_careful(before)
    prove after.steps[before.steps.size].before == before.trip
    prove not can_strand(before, played, day.now)
    same_canyon_same_danger(before, after, played, after.trip, day.now)
  }

  // A group that can wait again was either waiting a minute ago, or could wait again then. Either
  // way, silence was careful.
  prove every lane in 0..3 {
    if was_careful(day.descents[lane]) and day.descents[lane].can_wait_again() {
      not can_strand(day.descents[lane], day.descents[lane].trip.unanswered(), day.now)
    }
  } by {
    (before, after) = (earlier.descents[lane], day.descents[lane])
    prove was_careful(before)
    prove after.steps[before.steps.size].after == after.trip
    waited = before.next(before.trip.unanswered(), none, earlier.now)
    prove before.trip.without_message() == before.trip.unanswered() or before.can_wait_again()
    same_canyon_same_danger(before, before, before.trip, before.trip.without_message(), earlier.now)
    prove not can_strand(before, waited, day.now)
    same_canyon_same_danger(before, after, waited, after.trip.unanswered(), day.now)
  }
}
