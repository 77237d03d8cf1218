expect Sample { rain: 60, wetness: 20 }.runoff() == 12
expect Sample { rain: 60, wetness: 90 }.runoff() == 54

test "steady rain soaks the ground, which then sheds more of it" {
  samples = soak(20, List.filled(60, Rain(50)))
  expect samples.map(sample => sample.runoff()).is_sorted()
  expect samples[0].runoff() == 10 and samples[59].runoff() > 30
}

test "the ground dries when the rain stops" {
  samples = soak(80, List.filled(101, Rain(0)))
  expect samples[0].wetness == 80 and samples[100].wetness == 68
}
