// What the dealer and hindsight share, as they follow every way to play a trip, minute by minute.
import ./day { Descent }
import ./slope { Minute }
import ./trip { Message, Trip, hold_limit, radio_wait, slowest_pace }

// Returns the trip a minute after `now`, if `message` is what the base is sending.
pub fn outcome(descent: Descent, trip: Trip, message: Message?, now: Minute) -> Trip {
  claim result == descent.next(trip, message, now)

  var next = trip.without_message()
  if message is some(sent) { next.send(sent) }
  next.advance(descent.canyon, descent.river, now + 1)
  next.without_message()
}

// Sorting by this puts trips that differ only in their holds together, with the least held first.
// Each field is a digit, whose base is the number of values that the field can have.
fn rank(trip: Trip) -> Int {
  var digits = Int(trip.cell)
  digits = digits * (slowest_pace + radio_wait) + trip.minutes_in_cell
  digits = digits * Message.all.size + Int(trip.orders)
  digits = digits * 2 + if trip.has_heard { 1 } else { 0 }
  digits * (hold_limit + 1) + trip.minutes_held
}

// Drops the trips that another covers. Without this, a search would follow each length of hold.
pub fn thinned(take trips: List<Trip>) -> List<Trip> {
  claim every kept in result { (old trips).has(kept) }
  claim every trip in old trips {
    any kept in result { kept.covers(trip) }
  }

  trips.sort_by_int(trip => rank(trip))
  var kept = List<Trip>()
  for trip in trips {
    if not (kept.last() is some(last) and last.covers(trip)) { kept.push(trip) }
  }

  kept
}
