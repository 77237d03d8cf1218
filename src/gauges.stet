// What the base knows about the rain.
//
// Each slope has two gauges. The automatic one reports every minute, and may fail. The other is at
// a warden's hut. It always works, but its tape is only phoned in now and then.
import ./island { Cell }
import ./river { Catchment, River }
import ./slope { Minute, Sample }

pub const hut_interval = 10

// The water that a minute's rain sends down. Two streams that are `heavy` make a flood together.
pub type Severity = light | heavy | flooding

pub fn severity_of(flow: Int) -> Severity {
  if flow >= river.flood_level { return :flooding }
  if flow >= river.flood_level / 2 { :heavy } else { :light }
}

pub fn severity(sample: Sample) -> Severity {
  // Half a flood or more is never called light, and only a whole one is called flooding.
  claim (result == :light) == (sample.rain * sample.wetness < 20 * 100)
  claim (result == :flooding) == (sample.rain * sample.wetness >= 40 * 100)

  severity_of(sample.runoff())
}

pub fn has_failed(catchment: Catchment, now: Minute) -> Bool {
  catchment.gauge_fails_at is some(failure) and failure <= now
}

// Returns the last minute that either gauge has reported.
pub fn reported_until(catchment: Catchment, now: Minute) -> Minute {
  match catchment.gauge_fails_at {
    some(failure) if failure <= now => max(failure - 1, now - now.floor_mod(hut_interval))
    else => now
  }
}

// A minute is known if the automatic gauge was working then, or the hut has called since.
pub spec fn reported(catchment: Catchment, minute: Int, now: Int) -> Sample? {
  was_dead = catchment.gauge_fails_at is some(failure) and failure <= minute
  is_known = minute <= if was_dead { now - now.floor_mod(10) } else { now }
  if is_known and 0 <= minute < catchment.samples.size { catchment.samples[minute] } else { none }
}

// Returns what the gauges say about a minute, or none if they haven't reported it by `now`.
pub fn reading(catchment: Catchment, minute: Minute, now: Minute) -> Sample? {
  claim result == reported(catchment, minute, now)

  // The gauges never lie, never foretell, and are never ten minutes behind.
  claim result is none or result == catchment.samples.get(minute)
  claim if minute > now { result is none }
  claim if minute <= now - 10 { result == catchment.samples.get(minute) }
  claim if catchment.gauge_fails_at is none and minute <= now {
    result == catchment.samples.get(minute)
  }

  if minute > reported_until(catchment, now) { return none }
  catchment.sample(minute)
}

// Returns the runoff behind the water that's passing a cell `now`, as the gauges had shown it
// five minutes earlier.
spec fn runoff_forewarned(catchment: Catchment, cell: Int, now: Int) -> Int {
  below_junction = cell - catchment.stream.joins_at
  if below_junction < 0 { return 0 }
  fell_at = now - catchment.stream.length - below_junction
  sample = reported(catchment, fell_at, now - 5) else return 0
  sample.rain * sample.wetness / 100
}

// Says that the gauges upstream of a cell showed a flood's worth of runoff, in time.
pub spec fn showed_flood(river: River, cell: Int, now: Int) -> Bool {
  [first, second, third] = river.catchments
  runoff_forewarned(first, cell, now)
      + runoff_forewarned(second, cell, now)
      + runoff_forewarned(third, cell, now)
    >= 40
}

// This goes both ways, so a flood that's shown does come.
pub proof fn every_flood_is_shown_first(river: River, cell: Cell, now: Minute) {
  claim river.has_flood(cell, now) == showed_flood(river, cell, now)
}
