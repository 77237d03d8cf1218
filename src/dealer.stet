// Deals the days that the player gets. The weather is random, so the dealer plays each day first,
// and throws it away unless it's fair.
import random { Rng }
import ./day { Day, Descent, Group }
import ./gauges
import ./river { River }
import ./slope { Minute }
import ./trip { Trip }
import ./weather { Outlook }
import ./island

// Returns whether the gauges show heavy runoff that hasn't gone by a cell yet. On the screen,
// that's a yellow or red bar above the cell or to its left.
fn shows_warning(river: River, cell: island.Cell, now: Minute) -> Bool {
  river.catchments.any(catchment => {
    for age in 0..=catchment.stream.length + cell - catchment.stream.joins_at {
      if gauges.reading(catchment, now - age, now) is some(sample) {
        if gauges.severity(sample) != :light { return true }
      }
    }

    false
  })
}

// Returns the trip after each thing that a careful player might do this minute. A careful player
// may answer a call or take a LEAVE back in any minute of contact, but never lets a group go on
// while the gauges show a warning.
fn careful_choices(descent: Descent, trip: Trip, now: Minute) -> List<Trip> {
  if not trip.is_in_contact(descent.canyon) { return [trip] }

  is_warned = shows_warning(descent.river, trip.cell, now)
  var answered = trip
  answered.send(if is_warned { :leave } else { :go_on })
  is_last_chance =
    trip.is_waiting_for_word(descent.canyon) and trip.minutes_left_in_cell(descent.canyon) == 1
  if is_warned and is_last_chance { [answered] } else { [answered, trip] }
}

// Follows every way that a careful player could handle the descent.
fn is_safe_with_care(descent: Descent, start: Minute) -> Bool {
  var trips: List<Trip> = [descent.trip], now = start
  while not trips.is_empty() {
    choices = trips.flat_map(trip => careful_choices(descent, trip, now))
    trips.clear()
    now += 1
    for choice in choices {
      var trip = choice
      trip.advance(descent.canyon, descent.river, now)
      if trip.stage == :stranded { return false }
      if trip.stage == :descending { trips.push_unique(trip) }
    }
  }

  true
}

pub fn is_fair(day: Day) -> Bool {
  day.descents.all(descent => is_safe_with_care(descent, day.now))
}

pub fn strandings_if_silent(day: Day) -> Int {
  day.descents.count(descent => descent.left_alone(day.now).0.stage == :stranded)
}

// Returns a fair day on which `floods` groups would be stranded if the base said nothing. The
// outlook has to make such a day likely enough, since this goes on until it finds one.
pub fn deal(edit rng: Rng, outlook: Outlook, floods: Int) -> Day {
  claim is_fair(result) and result.points() == 0 and result.is_at_start()

  var groups: [Group; 3] = [:club, :students, :family]
  rng.shuffle(edit groups)
  loop {
    day = Day.new(weather.generate(edit rng, outlook), groups)
    if strandings_if_silent(day) == floods and is_fair(day) { return day }
  }
}
