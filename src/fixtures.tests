// Made-up weather for the tests.
import arrays
import ./day { Day }
import ./island { Canyon, canyons }
import ./river { Catchment, River }
import ./slope { Minute, Rain, Sample, Wetness }
import ./weather { Weather }

// Steady rain on one of a canyon's three slopes, from a minute until just before another.
pub data Burst { slope: Int, from: Minute, until: Minute, rain: Rain, wetness: Wetness = 100 }

pub fn river_with(canyon: Canyon, bursts: [Burst]) -> River {
  var catchments = arrays.map(canyon.streams, stream => Catchment {
    stream,
    samples: List.filled(300, Sample { rain: 0, wetness: 50 }),
  })

  for burst in bursts {
    for minute in burst.from..burst.until {
      catchments[burst.slope].samples[minute] = Sample { rain: burst.rain, wetness: burst.wetness }
    }
  }

  River { catchments }
}

// A day with Maya in Fern Gorge, Ines in Black Slot and Teva in Seven Falls. It rains only above
// Fern Gorge.
pub fn day_with(bursts: [Burst]) -> Day {
  rivers = [river_with(canyons[0], bursts), river_with(canyons[1], []), river_with(canyons[2], [])]
  Day.new(Weather { wind: :north, rivers }, [:students, :club, :family])
}

// This catches Maya's group in Fern Gorge at 09:19, unless it takes the first exit or the second.
pub const morning_flood = [Burst { slope: 2, from: 104, until: 130, rain: 60 }]
