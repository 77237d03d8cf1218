// A day's three descents, which share one clock.
import ./island { Canyon, Cell, canyons }
import ./river { River }
import ./slope { Minute }
import ./trip { Message, Pace, Trip }
import ./weather { Weather, Wind, setting_off }

pub table Group | guide: Str | guests: Str             | pace: Pace {
  club          | "Ines"     | "climbing club (quick)" | 3
  students      | "Maya"     | "students (steady)"     | 4
  family        | "Teva"     | "family party (slow)"   | 5
}

// Which canyon, from north to south.
pub type Lane = Int where 0 <= it < 3

// A trip at the start of a minute, with whatever had been sent to it, and at the end.
pub data Step { before: Trip, after: Trip }

pub data Descent { canyon: Canyon, river: River, group: Group, trip: Trip, steps: List<Step> = [] }

fn Descent.new(canyon: Canyon, river: River, group: Group) -> Descent {
  Descent { canyon, river, group, trip: Trip.new(group.pace) }
}

// Returns the step that ended at this minute, which has to have been played.
pub fn Descent.step_at(self, minute: Minute) -> Step { @steps[minute - setting_off - 1] }

// Returns whether the group is waiting on the radio, and the base has nothing on its way to it.
pub fn Descent.needs_answer(self) -> Bool {
  claim if @trip.orders == :hold { not result }

  @trip.is_waiting_for_word(@canyon) and @trip.outbox is none
}

// Returns whether the group goes back to waiting, if the last message that it heard is taken back.
// It does if that was a CONTINUE, or a HOLD at an R, that ended a wait just where it still stands.
pub fn Descent.can_wait_again(self) -> Bool {
  last = @steps.last_where(step => step.before.outbox is not none) else return false
  ended_wait = last.before.is_waiting_for_word(@canyon)
  is_still_there = @trip.is_in_contact(@canyon) and @trip.has_heard

  // Only another message turns a group from its exit, or brings it down.
  is_committed = @trip.orders == :leave or @trip.is_holding(@canyon)
  ended_wait and is_still_there and not is_committed
}

// Takes back the latest message, which took the place of `replaced`. Returns false, and does
// nothing, if it's too late.
fn Descent.take_back(edit self, replaced: Message?) -> Bool {
  // It moves no group. Nor does it change the orders of one that's out of contact, making for an
  // exit or holding.
  spec was = old @trip
  claim (@trip.stage, @trip.cell, @trip.minutes_in_cell, @trip.minutes_held)
    == (was.stage, was.cell, was.minutes_in_cell, was.minutes_held)
  claim if not @canyon.contact_points.has(was.cell)
      or was.orders == :leave
      or was.is_holding(@canyon) {
    @trip.without_message() == was.without_message()
  }

  // A message that's still waiting can always be taken back, and the one that it replaced returns.
  claim if was.outbox is not none {
    result and @trip.outbox == replaced and @trip.without_message() == was.without_message()
  }

  if @trip.outbox is not none {
    @trip.set_outbox(replaced)
  } else if @can_wait_again() {
    @trip = @trip.unanswered()
  } else {
    return false
  }

  true
}

// Returns a trip in this canyon a minute after `now`, if `message` is what the base is sending.
pub spec fn Descent.next(self, trip: Trip, message: Message?, now: Int) -> Trip {
  trip.after_minute(message, @canyon, @river, now + 1)
}

// Returns how and when the trip would end, if nothing were sent after `start`.
pub fn Descent.left_alone(self, start: Minute) -> (Trip, Minute) {
  claim terminates

  // A group that isn't called out or held, and whose canyon doesn't flood, completes its trip.
  spec is_going_on =
    @trip.stage == :descending and @trip.orders == :go_on and (@trip.outbox else :go_on) == :go_on
  spec is_calm = every cell: Cell {
    every minute: Minute { not @river.has_flood(cell, minute) }
  }

  claim if is_going_on and is_calm { result.0.stage == :completed }

  var trip = @trip, now = start
  while trip.stage == :descending {
    decreases trip.most_minutes_left()
    invariant if is_going_on and is_calm {
      trip.stage is :descending | :completed
        and trip.orders == :go_on
        and (trip.outbox else :go_on) == :go_on
    }

    now += 1
    trip.advance(@canyon, @river, now)
  }

  (trip, now)
}

pub type Day {
  pub readonly wind: Wind,
  pub readonly now: Minute,
  pub readonly descents: [Descent; 3],
}
  // Each minute that has been played is on record once.
  claim every descent in @descents { descent.steps.size == @now - setting_off }

// Says that it's 08:00, and that each group is at the top of its canyon.
pub spec fn Day.is_at_start(self) -> Bool {
  @now == setting_off
    and every descent in @descents { descent.trip == Trip.new(descent.group.pace) }
}

pub fn Day.new(weather: Weather, groups: [Group; 3]) -> Day {
  descents = [
    Descent.new(canyons[0], weather.rivers[0], groups[0]),
    Descent.new(canyons[1], weather.rivers[1], groups[1]),
    Descent.new(canyons[2], weather.rivers[2], groups[2]),
  ]
  Day { wind: weather.wind, now: setting_off, descents }
}

// Says that this is `earlier` with a message sent to one group, if it may be, and no other change.
pub spec fn Day.is_after_sending(self, earlier: Day, lane: Lane, message: Message) -> Bool {
  @wind == earlier.wind and @now == earlier.now and every other in 0..3 {
    before = earlier.descents[other]
    is_sent = other == lane and before.trip.may_be_sent(message, before.canyon)
    trip = if is_sent { before.trip.after_sending(message) } else { before.trip }
    @descents[other] == Descent { ..before, trip }
  }
}

pub fn Day.send(edit self, lane: Lane, message: Message) {
  claim @is_after_sending(old self, lane, message)

  edit descent = @descents[lane]
  if descent.trip.may_be_sent(message, descent.canyon) { descent.trip.send(message) }
}

// Says that this is `earlier` with a message to one group taken back. That sends nothing, and in
// the canyon, at most has a group that can wait again do so.
pub spec fn Day.is_after_taking_back(self, earlier: Day, lane: Lane) -> Bool {
  @wind == earlier.wind and @now == earlier.now and every other in 0..3 {
    (before, trip) = (earlier.descents[other], @descents[other].trip)
    @descents[other] == if other == lane { Descent { ..before, trip } } else { before }
      and (trip.outbox is none or before.trip.outbox is not none)
      and (trip.without_message() == before.trip.without_message()
        or (before.can_wait_again() and trip == before.trip.unanswered()))
  }
}

pub fn Day.take_back(edit self, lane: Lane, replaced: Message?) -> Bool {
  claim @is_after_taking_back(old self, lane)
  claim result or self == old self

  @descents[lane].take_back(replaced)
}

spec fn trip_after(descent: Descent, minute: Minute) -> Trip {
  var trip = descent.trip
  trip.advance(descent.canyon, descent.river, minute)
  trip
}

// Says that each trip has moved on from `earlier` by one minute, in its own canyon, that this is on
// record, and that the weather hasn't been touched.
pub spec fn Day.is_minute_after(self, earlier: Day) -> Bool {
  @wind == earlier.wind and @now == earlier.now + 1 and every lane in 0..3 {
    (before, after) = (earlier.descents[lane], @descents[lane])
    after == Descent { ..before, trip: trip_after(before, @now), steps: after.steps }
      and after.steps == before.steps + [Step { before: before.trip, after: after.trip }]
  }
}

pub fn Day.advance(edit self) {
  claim @is_minute_after(old self)

  @now += 1
  for edit descent in @descents {
    before = descent.trip
    descent.trip.advance(descent.canyon, descent.river, @now)
    descent.steps.push(Step { before, after: descent.trip })
  }
}

// Returns the day as it stood at a minute that has been played.
pub fn Day.as_of(self, minute: Minute) -> Day {
  require setting_off < minute <= @now

  var descents = @descents
  for edit descent in descents {
    descent.trip = descent.step_at(minute).after
    descent.steps.truncate(minute - setting_off)
  }

  Day { wind: @wind, now: minute, descents }
}

pub fn Day.is_over(self) -> Bool {
  claim result == every lane in 0..3 { @descents[lane].trip.stage != :descending }

  @descents.all(descent => descent.trip.stage != :descending)
}

pub fn Day.points(self) -> Int { @descents.sum(descent => descent.trip.points()) }

// Returns the points of the trips that were still under way in `earlier`.
pub spec fn Day.points_since(self, earlier: Day) -> Int {
  var points = 0
  for lane in 0..3 {
    if earlier.descents[lane].trip.stage == :descending { points += @descents[lane].trip.points() }
  }

  points
}

pub fn clock_time(minute: Minute) -> Text {
  "{(7 + minute / 60).zero_pad(2)}:{(minute % 60).zero_pad(2)}"
}
