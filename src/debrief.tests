import ./fixtures {
  Burst, Script, at, cloudburst, day_with, early_flood, finish, lasting_flood, morning_flood,
  run_until,
}
import ./trip { Message }

// Returns the verdict on Maya's group, if it's sent this at 08:00 and nothing more.
fn on_maya(bursts: [Burst], to_maya: Message?) -> Text? {
  var day = day_with(bursts)
  if to_maya is some(message) { day.send(0, message) }
  finish(edit day)
  verdict(day.descents[0])
}

expect verdict(day_with([]).descents[0]) is none
expect on_maya([], none) == "A full trip, in quiet water."

expect on_maya([Burst { slope: 2, from: 104, until: 130, rain: 30 }], none)
  == "A full trip, though the water rose to 75% of a flood."

expect on_maya([], :leave) == "Safe, but if you'd said to continue, they'd have finished."
expect on_maya(morning_flood, :leave) == "Safe, but with a hold, they could have finished."
expect on_maya(lasting_flood, :leave) == "A good call. A flood would have caught them at 09:25."
expect on_maya(morning_flood, none) == "Caught at 09:19, mainly by rain on The Piton at 08:44."

test "calling a group out isn't praised if prompt answers would have outrun the flood" {
  expect on_maya([Burst { slope: 2, from: at(9, 35), until: at(9, 51), rain: 60 }], :leave)
    == "Safe, but if you'd said to continue, they'd have finished."
}

test "calling a group out isn't praised if waiting would have let the flood go by" {
  expect on_maya([Burst { slope: 0, from: at(8, 50), until: at(9, 1), rain: 60 }], :leave)
    == "Safe, but with the right waits, they could have finished."
}

test "a call is judged from the first LEAVE since the last CONTINUE" {
  // A wait at the first contact point lets this flood go by, and any message ends that wait.
  var day = day_with([Burst { slope: 1, from: at(8, 10), until: at(8, 16), rain: 60 }])
  run_until(edit day, at(8, 8))
  (second, expected) = each(
    (Message.leave, "Safe, but with the right waits, they could have finished."),
    (Message.go_on, "Safe, but with a hold, they could have finished."),
  )
  for message in [Message.leave, second, :leave] {
    day.send(0, message)
    day.advance()
  }

  finish(edit day)
  expect verdict(day.descents[0]) == expected
}

test "calling a group out isn't praised if taking back its answer would have let the flood go by" {
  // This passes the junction below Black Slot's second contact point at 08:55.
  bursts: List<Burst> = [Burst { slope: 0, from: at(8, 23), until: at(8, 24), rain: 40 }]
  var script = Script { lane: 1, messages: [(at(8, 42), :go_on)], bursts }
  var day = script.day_at(at(8, 43))
  expect day.take_back(1, replaced: none)
  expect day.descents[1].left_alone(day.now).0.stage == :completed

  script.messages.push((at(8, 43), :leave))
  expect on_script(script) == "Safe, but with the right waits, they could have finished."

  // After a second answer, u no longer brings the wait back.
  script.messages = [(at(8, 42), :go_on), (at(8, 43), :go_on), (at(8, 44), :leave)]
  expect on_script(script) == "A good call. A flood would have caught them at 08:58."
}

fn on_script(script: Script) -> Text? { verdict(script.played().descents[script.lane]) }

test "calling a group out isn't praised if a hold would have let the flood go by" {
  script = Script { messages: [(at(8, 6), :leave)], bursts: cloudburst }
  expect [at(8, 14), at(8, 15)].map(now => script.descent_at(now).trip.points()) == [0, 5]
  expect on_script(script) == "Safe, but with a hold, they could have finished."
}

test "a call is judged from the first LEAVE since a HOLD" {
  // From the first LEAVE, the group would have outrun this flood. After its hold, it can't.
  messages: List<(Minute, Message)> = [(at(9, 4), :leave), (at(9, 10), :hold), (at(9, 44), :leave)]
  (until, expected) = each(
    (at(10, 0), "Safe, but with a hold, they could have finished."),
    (at(11, 30), "A good call. A flood would have caught them at 10:31."),
  )
  bursts: List<Burst> = [Burst { slope: 2, from: at(9, 39), until, rain: 40 }]
  expect on_script(Script { group: :students, lane: 2, messages, bursts }) == expected
}

test "a verdict gives the minutes that a full trip held, or when a group was lifted out" {
  var script = Script { messages: [(at(8, 6), :hold)] }
  expect on_script(script) == "Lifted out at 09:36, after 90 minutes of holding."
  script.messages.push((at(8, 27), :go_on))
  expect on_script(script) == "A full trip, 21 min held, in quiet water."
  script.bursts.push(early_flood)
  expect on_script(script) == "A full trip, 21 min held. The water rose to 100% of a flood."
}
