import ./fixtures { Burst, river_with }

// In Fern Gorge, slope 2 is 20 minutes from the top, and slope 1 is 26 minutes from cell 9.
fn fern_gorge(bursts: [Burst]) -> River { river_with(island.canyons[0], bursts) }

fn flooded_minutes(river: River, cell: Cell) -> List<Minute> {
  List.filled_by(300, minute => minute).filter(minute => river.is_flooded(cell, minute))
}

test "a flood travels down the canyon at a cell a minute" {
  river = fern_gorge([Burst { slope: 2, from: 100, until: 102, rain: 40 }])
  expect flooded_minutes(river, 0) == [120, 121]
  expect flooded_minutes(river, 36) == [156, 157]
}

test "a tributary floods only the canyon below its junction" {
  river = fern_gorge([Burst { slope: 1, from: 100, until: 101, rain: 99 }])
  expect flooded_minutes(river, 8).is_empty()
  expect flooded_minutes(river, 9) == [126]
}

test "two streams that are harmless alone flood where and when they meet" {
  river = fern_gorge([
    Burst { slope: 2, from: 100, until: 105, rain: 20 },
    Burst { slope: 1, from: 106, until: 120, rain: 20 },
  ])
  expect flooded_minutes(river, 8).is_empty()
  expect flooded_minutes(river, 9) == [132, 133]
}

test "dry ground soaks up a downpour that soaked ground turns into a flood" {
  downpour = Burst { slope: 2, from: 100, until: 101, rain: 80, wetness: 49 }
  expect flooded_minutes(fern_gorge([downpour]), 0).is_empty()
  expect flooded_minutes(fern_gorge([Burst { ..downpour, wetness: 50 }]), 0) == [120]
}

test "three light streams make a flood together" {
  river = fern_gorge([
    Burst { slope: 2, from: 100, until: 101, rain: 14 },
    Burst { slope: 1, from: 103, until: 104, rain: 13 },
    Burst { slope: 0, from: 112, until: 113, rain: 13 },
  ])
  expect flooded_minutes(river, 21).is_empty()
  expect flooded_minutes(river, 22) == [142]
}
