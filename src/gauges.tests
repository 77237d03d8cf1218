import ./fixtures { Burst, river_with }

fn rainy_slope(gauge_fails_at: Minute?) -> Catchment {
  river = river_with(island.canyons[0], [Burst { slope: 0, from: 100, until: 200, rain: 30 }])
  Catchment { ..river.catchments[0], gauge_fails_at }
}

test "a working gauge shows rain in the minute that it falls, and no sooner" {
  expect reading(rainy_slope(none), 100, now: 99) is none
  expect reading(rainy_slope(none), 100, now: 100)?.rain == 30
}

test "once the automatic gauge fails, readings come from the hut every ten minutes" {
  catchment = rainy_slope(104)
  expect not has_failed(catchment, 103) and has_failed(catchment, 104)
  expect [103, 104, 109, 110, 119, 120].map(now => reported_until(catchment, now))
    == [103, 103, 103, 110, 110, 120]
  expect reading(catchment, 104, now: 109) is none
  expect reading(catchment, 104, now: 110)?.rain == 30
}

test "severity goes by the water that's shed, and not by the rain alone" {
  expect severity(Sample { rain: 99, wetness: 20 }) == :light
  expect severity(Sample { rain: 20, wetness: 100 }) == :heavy
  expect severity(Sample { rain: 39, wetness: 100 }) == :heavy
  expect severity(Sample { rain: 50, wetness: 80 }) == :flooding
}
