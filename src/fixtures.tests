// Weather for the tests, most of it made up.
import ./day { Day }
import ./island { Canyon, Stream, canyons }
import ./river { Catchment, River }
import ./slope { Minute, Rain, Sample, Wetness }
import ./weather { Weather }
import ./week { Week, Weekday }

// Steady rain on one of a canyon's three slopes, from a minute until just before another.
pub data Burst { slope: Int, from: Minute, until: Minute, rain: Rain, wetness: Wetness = 100 }

fn dry(stream: Stream) -> Catchment {
  Catchment { stream, samples: List.filled(300, Sample { rain: 0, wetness: 50 }) }
}

pub fn river_with(canyon: Canyon, bursts: [Burst]) -> River {
  var catchments = [dry(canyon.streams[0]), dry(canyon.streams[1]), dry(canyon.streams[2])]
  for burst in bursts {
    for minute in burst.from..burst.until {
      catchments[burst.slope].samples[minute] = Sample { rain: burst.rain, wetness: burst.wetness }
    }
  }

  River { catchments }
}

pub fn calm_weather() -> Weather {
  Weather {
    wind: :north,
    rivers: [river_with(canyons[0], []), river_with(canyons[1], []), river_with(canyons[2], [])],
  }
}

// A day with Maya in Fern Gorge, Ines in Black Slot and Teva in Seven Falls. It rains only above
// Fern Gorge.
pub fn day_with(bursts: [Burst]) -> Day {
  var weather = calm_weather()
  weather.rivers[0] = river_with(canyons[0], bursts)
  Day.new(weather, [:students, :club, :family])
}

// This catches Maya's group in Fern Gorge at 09:19, unless it takes the first exit or the second.
pub const morning_flood = [Burst { slope: 2, from: 104, until: 130, rain: 60 }]

// A day with Maya in Seven Falls, which is the only canyon that it rains above. No exit lies
// between its contact points at 16 and 21.
pub fn seven_falls_with(bursts: [Burst]) -> Day {
  var weather = calm_weather()
  weather.rivers[2] = river_with(canyons[2], bursts)
  Day.new(weather, [:family, :club, :students])
}

// Returns a dry day at a minute from 09:04 on, which is when Maya is sent LEAVE at cell 16.
pub fn leaving_seven_falls(now: Minute) -> Day {
  var day = seven_falls_with([])
  day.send(2, :go_on)
  while day.now < at(9, 4) { day.advance() }
  day.send(2, :leave)
  while day.now < now { day.advance() }
  day
}

// Returns a day just as the game deals it.
pub fn dealt(seed: Int, weekday: Weekday) -> Day {
  var week = Week.new(seed)
  while week.weekday != weekday {
    if not week.start_next_day() { week.advance() }
  }

  week.today
}

pub fn at(hour: Int, minute: Int) -> Minute { (hour - 7) * 60 + minute }
