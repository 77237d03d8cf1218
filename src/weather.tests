const stormy = Outlook { storms: 6, heaviest_rain: 99, ground: (40, 70), failing_gauges: 4 }

fn weather_for(seed: Int, outlook: Outlook) -> Weather {
  var rng = random.new(seed)
  generate(edit rng, outlook)
}

fn catchments(weather: Weather) -> List<Catchment> {
  weather.rivers.flat_map(river => river.catchments.map(catchment => catchment))
}

test "a seed always gives the same weather, and another gives different weather" {
  expect weather_for(1, stormy) == weather_for(1, stormy)
  expect weather_for(1, stormy) != weather_for(2, stormy)
}

test "the weather follows the outlook" (seed: Int) {
  slopes = catchments(weather_for(seed, stormy))
  expect slopes.map(slope => slope.stream) == canyons.flat_map(canyon => canyon.streams.map(s => s))
  expect slopes.count(slope => slope.gauge_fails_at is not none) == 4
  expect slopes.all(slope => slope.samples.size == day_length)
  expect slopes.all(slope => 40 <= slope.samples[0].wetness <= 70)
}

test "with no storms, no water runs" {
  weather = weather_for(each(0..3), Outlook { ..stormy, storms: 0, ground: (100, 100) })
  for now in 0..day_length { expect weather.rivers.all(river => river.flow(36, now) == 0) }
}

test "a storm builds, peaks and dies away as it drifts downwind" {
  storm = Storm { peaks_at: 100, half_span: 40.0, center: 4.0, radius: 2.0, peak_rain: 80.0 }
  expect storm.rain(:north, 4, each(60, 140)) == 0.0
  expect storm.rain(:north, 4, 100) == 80.0
  expect storm.rain(:north, 5, 120) > storm.rain(:north, 3, 120)
  expect storm.rain(:south, 5, 120) < storm.rain(:south, 3, 120)
}

test "each slope's ground is soaked by its own rain" (seed: Int) {
  for catchment in catchments(weather_for(seed, stormy)) {
    rains = catchment.samples.map(sample => sample.rain)
    expect catchment.samples == slope.soak(catchment.samples[0].wetness, rains)
  }
}

// Returns how far down the screen the middle of the rain is, in slopes.
fn middle_of_rain(slopes: [Catchment], minutes: [Minute]) -> F64 {
  var total = 0, weighted = 0
  for row, catchment in slopes {
    rain = minutes.sum(minute => Int(catchment.samples[minute].rain))
    total += rain
    weighted += row * rain
  }

  F64(weighted) / F64(total)
}

test "the rain moves across the slopes in the way that the arrow points" (seed: Int) {
  weather = weather_for(seed, Outlook { ..stormy, storms: 1 })
  slopes = catchments(weather)
  rainy = List
    .filled_by(day_length, minute => minute)
    .filter(minute => slopes.any(catchment => catchment.samples[minute].rain > 0))
  half = rainy.size / 2
  moves_down = middle_of_rain(slopes, rainy[half..]) > middle_of_rain(slopes, rainy[..half])
  expect weather.wind.arrow == if moves_down { "↓" } else { "↑" }
}

test "a gauge that fails does so before the quickest group could finish" (seed: Int) {
  for failure in catchments(weather_for(seed, stormy)).filter_map(slope => slope.gauge_fails_at) {
    expect setting_off < failure < setting_off + 3 * island.canyon_length
  }
}
