// Made-up weather for the tests.
import arrays
import ./island { Canyon }
import ./river { Catchment, River }
import ./slope { Minute, Rain, Sample, Wetness }

// Steady rain on one of a canyon's three slopes, from a minute until just before another.
pub data Burst { slope: Int, from: Minute, until: Minute, rain: Rain, wetness: Wetness = 100 }

pub fn river_with(canyon: Canyon, bursts: [Burst]) -> River {
  var catchments = arrays.map(canyon.streams, stream => Catchment {
    stream,
    samples: List.filled(300, Sample { rain: 0, wetness: 50 }),
  })

  for burst in bursts {
    for minute in burst.from..burst.until {
      catchments[burst.slope].samples[minute] = Sample { rain: burst.rain, wetness: burst.wetness }
    }
  }

  River { catchments }
}
