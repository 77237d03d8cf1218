// The warning that the player is shown, and that the dealer expects a careful one to heed.
import ./care
import ./gauges
import ./island { Cell }
import ./river { Catchment, River }
import ./slope { Minute }

// Returns whether the gauges show heavy runoff that hasn't gone by a cell yet. On the screen,
// that's a yellow or red bar above the cell or to its left.
pub fn shows_warning(river: River, cell: Cell, now: Minute) -> Bool {
  claim result == any catchment in river.catchments { care.warns(catchment, cell, now) }

  river.catchments.any(catchment => slope_shows_warning(catchment, cell, now))
}

fn slope_shows_warning(catchment: Catchment, cell: Cell, now: Minute) -> Bool {
  claim result == care.warns(catchment, cell, now)

  for age in 0..=catchment.stream.length + cell - catchment.stream.joins_at {
    if gauges.reading(catchment, now - age, now) is some(sample) {
      if gauges.severity(sample) != :light { return true }
    }
  }

  false
}
