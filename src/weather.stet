// Makes up a day's rain, from storms that build, drift along the mountain and die away.
import random { Rng }
import ./island { canyons }
import ./river { Catchment, River }
import ./slope { Minute, Rain, Wetness }

// The record begins at 07:00, an hour before the groups do, and outlasts the slowest trip.
pub const setting_off = 60
pub const day_length = 370

// Every storm has died away by this minute.
const storms_end = 300

// The slopes lie in a line from north to south, one unit apart.
const slope_count = 9

// How far a storm drifts in a minute.
const drift = 0.035

pub table Wind | southward: F64 | arrow: Str {
  north        | 1.0            | "↓"
  south        | -1.0           | "↑"
}

pub data Outlook {
  storms: Int,
  heaviest_rain: Rain,
  ground: (Wetness, Wetness),  // The driest and the wettest that a slope may be at dawn.
  failing_gauges: Size,
}

pub data Weather { wind: Wind, rivers: [River; 3] }

// A storm rains for `half_span` minutes on each side of its peak, when it is at `center`.
data Storm { peaks_at: Minute, half_span: F64, center: F64, radius: F64, peak_rain: F64 }

// Returns 1 at 0, falling smoothly to 0 at -1 and 1.
fn bump(x: F64) -> F64 { max(1.0 - x * x, 0.0).powi(2) }

fn Storm.rain(self, wind: Wind, position: Int, minute: Minute) -> F64 {
  age = F64(minute - @peaks_at)
  distance = F64(position) - (@center + wind.southward * drift * age)
  @peak_rain * bump(age / @half_span) * bump(distance / @radius)
}

fn random_storm(edit rng: Rng, outlook: Outlook) -> Storm {
  Storm {
    peaks_at: rng.between(setting_off - 10, setting_off + 140),
    half_span: 30.0 + 40.0 * rng.float(),
    center: F64(slope_count) * rng.float() - 0.5,
    radius: 1.0 + 1.4 * rng.float(),
    peak_rain: F64(outlook.heaviest_rain) * (0.4 + 0.6 * rng.float()),
  }
}

fn rainfall(edit rng: Rng, storms: [Storm], wind: Wind, position: Int) -> List<Rain> {
  var gust = 0.0, rains = List<Rain>()
  for minute in 0..storms_end {
    gust = 0.85 * gust + 0.16 * (rng.float() - 0.5)
    steady = storms.sum(storm => storm.rain(wind, position, minute))

    // Storms that overlap rain no harder than the top of Rain's range.
    rains.push((steady * (1.0 + gust)).to_int_clamped(0, 99))
  }

  rains.grow_to(day_length, 0)
  rains
}

pub fn generate(edit rng: Rng, outlook: Outlook) -> Weather {
  wind = Wind.all[rng.below(Wind.all.size)]
  storms = List.filled_by(outlook.storms, _ => random_storm(edit rng, outlook))
  failing = rng.sample(List.filled_by(slope_count, position => position), outlook.failing_gauges)

  slopes = List.filled_by(slope_count, position => {
    at_dawn = rng.between(outlook.ground.0, outlook.ground.1)
    Catchment {
      stream: canyons[position / 3].streams[position % 3],
      samples: slope.soak(at_dawn, rainfall(edit rng, storms, wind, position)),
      gauge_fails_at: if failing.has(position) { setting_off + rng.between(1, 90) } else { none },
    }
  })

  Weather {
    wind,
    rivers: [river_below(slopes[..3]), river_below(slopes[3..6]), river_below(slopes[6..])],
  }
}

fn river_below(slopes: [Catchment]) -> River {
  River { catchments: [slopes[0], slopes[1], slopes[2]] }
}
