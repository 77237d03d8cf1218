import ./fixtures { Burst, day_with }

test "a warning lasts until its water has gone by" {
  river = day_with([Burst { slope: 1, from: 100, until: 101, rain: 20 }]).descents[0].river
  expect [99, 100, 128, 129].map(now => shows_warning(river, 11, now)) == [false, true, true, false]
}
