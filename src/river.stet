// The water in one canyon over one day.
import ./island { Cell, Stream }
import ./slope { Minute, Rain, Sample }

// A flow of this much is a flood. Flows are in the same unit as Rain.
pub const flood_level = 40

// A stream, and the day's weather on its slope.
pub data Catchment { stream: Stream, samples: List<Sample>, gauge_fails_at: Minute? = none }

pub data River { catchments: [Catchment; 3] }

// Returns none for a minute that's outside the day.
pub fn Catchment.sample(self, minute: Minute) -> Sample? { @samples.get(minute) }

// Returns this catchment's share of the water that's passing a cell.
pub fn Catchment.flow(self, cell: Cell, now: Minute) -> Rain {
  if not @stream.feeds(cell) { return 0 }
  @sample(now - @stream.travel_time(cell))?.runoff() else 0
}

pub fn River.flow(self, cell: Cell, now: Minute) -> Int {
  @catchments[0].flow(cell, now) + @catchments[1].flow(cell, now) + @catchments[2].flow(cell, now)
}

// Returns the weather upstream of a cell, from just long enough ago for its water to be passing
// now. Rain that fell in the last 15 minutes doesn't count.
pub spec fn weather_behind(catchment: Catchment, cell: Int, now: Int) -> Sample {
  below_junction = cell - catchment.stream.joins_at
  fell_at = now - catchment.stream.length - below_junction
  is_upstream = below_junction >= 0
  if is_upstream and fell_at <= now - 15 and 0 <= fell_at < catchment.samples.size {
    catchment.samples[fell_at]
  } else {
    Sample { rain: 0, wetness: 0 }
  }
}

spec fn runoff_behind(catchment: Catchment, cell: Int, now: Int) -> Int {
  Sample { rain, wetness } = weather_behind(catchment, cell, now)
  rain * wetness / 100
}

// Says that 40 mm/h or more ran off the slopes upstream of a cell, in time to be passing it now.
pub spec fn River.has_flood(self, cell: Int, now: Int) -> Bool {
  [first, second, third] = @catchments
  runoff_behind(first, cell, now)
      + runoff_behind(second, cell, now)
      + runoff_behind(third, cell, now)
    >= 40
}

pub fn River.is_flooded(self, cell: Cell, now: Minute) -> Bool {
  claim result == @has_flood(cell, now)

  // A flood is made of rain that fell upstream, at least 15 minutes ago.
  claim if result {
    weather_behind(@catchments[0], cell, now).rain
        + weather_behind(@catchments[1], cell, now).rain
        + weather_behind(@catchments[2], cell, now).rain
      >= 40
  }

  // No downpour makes a flood from ground that's nearly dry.
  claim if result {
    any catchment in @catchments { weather_behind(catchment, cell, now).wetness >= 15 }
  }

  @flow(cell, now) >= flood_level
}
