test "each canyon has water from its top, and tributaries that join lower down" {
  streams = canyons[each(0..3)].streams
  expect streams[0].joins_at > streams[1].joins_at > streams[2].joins_at == 0
}

test "a message to leave can be obeyed from every contact point" {
  canyon = canyons[each(0..3)]
  expect canyon.contact_points.is_sorted() and canyon.exits.is_sorted()
  for point in canyon.contact_points {
    expect canyon.exits.any(exit => point < exit < canyon_length)
  }
}

test "no two things on a canyon's map share a cell" {
  canyon = canyons[each(0..3)]
  var cells = canyon.contact_points + canyon.exits
  for stream in canyon.streams { cells.push(stream.joins_at) }
  expect Set.of(cells).size == cells.size
}

expect canyons.map(canyon => canyon.high_ground()) == [[2, 19], [4, 23], [7, 21]]
