import ./fixtures { Burst, river_with }

// Its contact points are at 2, 11, 19 and 26, and its exits at 5, 14, 21 and 29.
const fern_gorge = island.canyons[0]

// Plays a trip from minute 0 at four minutes a cell, and returns it with the minute that it ended.
// Each message is sent once its minute has been played.
fn play(messages: [(Minute, Message)], bursts: [Burst] = []) -> (Trip, Minute) {
  river = river_with(fern_gorge, bursts)
  var trip = Trip.new(4), now = 0
  while trip.stage == :descending {
    for (sent_at, message) in messages {
      if sent_at == now { trip.send(message) }
    }

    now += 1
    trip.advance(fern_gorge, river, now)
  }

  (trip, now)
}

test "left alone, a group waits at each contact point and completes its trip" {
  (trip, ended) = play([])
  expect trip.stage == :completed and trip.points() == 100
  expect ended == 36 * 4 + 4 * 8
}

test "a message to continue cuts the wait short" {
  expect play([(0, :go_on)]).1 == play([]).1 - 8
  expect play([(14, :go_on)]).1 == play([]).1 - 5
}

test "a message to leave is heard until the group's last minute at the contact point" {
  (trip, _) = play([(each(0, 8, 19), :leave)])
  expect trip.stage == :climbed_out and trip.cell == 5 and trip.points() == 5
}

test "a message that just misses a contact point waits for the next, and an exit goes by" {
  (trip, _) = play([(20, :leave)])
  expect trip.stage == :climbed_out and trip.cell == 14
}

test "after the last contact point, no message arrives" {
  (trip, _) = play([(140, :leave)])
  expect trip.stage == :completed and trip.outbox == :leave
}

test "CONTINUE overrules a LEAVE only until the group is out of contact" {
  expect play([(0, :leave), (each(1, 11), :go_on)]).0.stage == :completed
  expect play([(0, :leave), (12, :go_on)]).0.stage == :climbed_out
}

test "a flood strands a group where it catches up with them" {
  (trip, ended) = play([], [Burst { slope: 2, from: 20, until: 21, rain: 40 }])
  expect trip.stage == :stranded and trip.cell == 10 and ended == 50 and trip.points() == -200
}

test "a group that's told to leave can still be caught before the exit" {
  (trip, _) = play([(19, :leave)], [Burst { slope: 2, from: 0, until: 30, rain: 40 }])
  expect trip.stage == :stranded and trip.cell == 3 and trip.orders == :leave
}

test "a minute decides a race to the exit" {
  flood = [Burst { slope: 2, from: 0, until: 30, rain: 40 }]  // It reaches cell 4 at minute 24.
  expect play([(15, :leave)], flood).0.stage == :climbed_out
  expect play([(16, :leave)], flood).0.stage == :stranded
}

test "a tributary's flood that has run off ahead of the group is harmless" {
  expect play([], [Burst { slope: 0, from: 0, until: 30, rain: 99 }]).0.stage == :completed
}

test "whatever is sent, a trip ends in time" (messages: List<(u8, Message)>) {
  (trip, ended) = play(messages.map(((minute, message)) => (Int(minute), message)))
  expect ended <= 36 * 4 + 4 * 8 + trip.minutes_held and trip.minutes_held <= 90
}
