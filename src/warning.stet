// The warning that the player is shown, and that the dealer expects a careful one to heed.
import ./care
import ./day { Descent }
import ./gauges
import ./island { Cell }
import ./river { Catchment, River }
import ./slope { Minute }
import ./trip { Message }

// Returns whether the gauges show heavy runoff that hasn't gone by a cell yet. On the screen,
// that's a yellow or red bar above the cell or to its left.
pub fn shows_warning(river: River, cell: Cell, now: Minute) -> Bool {
  claim result == any catchment in river.catchments { care.warns(catchment, cell, now) }

  river.catchments.any(catchment => slope_shows_warning(catchment, cell, now))
}

fn slope_shows_warning(catchment: Catchment, cell: Cell, now: Minute) -> Bool {
  claim result == care.warns(catchment, cell, now)

  for age in 0..=catchment.stream.length + cell - catchment.stream.joins_at {
    if gauges.reading(catchment, now - age, now) is some(sample) {
      if gauges.severity(sample) != :light { return true }
    }
  }

  false
}

// Returns the message that the group is about to hear, if a warning makes that careless.
pub fn careless_message(descent: Descent, now: Minute) -> Message? {
  claim result == if care.has_careless_message(descent, now) { descent.trip.outbox } else { none }

  Descent { trip, canyon, river, .. } = descent
  if not trip.is_in_contact(canyon) { return none }

  is_risky = match try trip.outbox {
    :go_on => true
    :leave => trip.is_holding(canyon)
    :hold => not canyon.high_ground().has(trip.cell)
  }

  if is_risky and shows_warning(river, trip.cell, now) { trip.outbox } else { none }
}
