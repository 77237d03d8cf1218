// The water in one canyon over one day.
import ./island { Cell, Stream, min_travel }
import ./slope { Minute, Rain, Sample }

// A flow of this much is a flood. Flows are in the same unit as Rain.
pub const flood_level = 40

// A stream, and the day's weather on its slope.
pub data Catchment { stream: Stream, samples: List<Sample>, gauge_fails_at: Minute? = none }

pub data River { catchments: [Catchment; 3] }

// Returns none for a minute that's outside the day.
pub fn Catchment.sample(self, minute: Minute) -> Sample? { @samples.get(minute) }

// Returns this catchment's share of the water that's passing a cell.
pub fn Catchment.flow(self, cell: Cell, now: Minute) -> Rain {
  if not @stream.feeds(cell) { return 0 }
  @sample(now - @stream.travel_time(cell))?.runoff() else 0
}

pub fn River.flow(self, cell: Cell, now: Minute) -> Int {
  @catchments[0].flow(cell, now) + @catchments[1].flow(cell, now) + @catchments[2].flow(cell, now)
}

// Returns the rain that fell upstream of a cell, just long enough ago to be passing it now.
spec fn rain_behind(catchment: Catchment, cell: Int, now: Int) -> Int {
  below_junction = cell - catchment.stream.joins_at
  fell_at = now - catchment.stream.length - below_junction
  is_upstream = below_junction >= 0
  if is_upstream and fell_at <= now - min_travel and 0 <= fell_at < catchment.samples.size {
    catchment.samples[fell_at].rain
  } else {
    0
  }
}

pub fn River.is_flooded(self, cell: Cell, now: Minute) -> Bool {
  // A flood is made of rain that fell upstream, at least `min_travel` minutes ago.
  claim if result {
    rain_behind(@catchments[0], cell, now)
        + rain_behind(@catchments[1], cell, now)
        + rain_behind(@catchments[2], cell, now)
      >= flood_level
  }

  @flow(cell, now) >= flood_level
}
