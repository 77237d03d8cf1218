import ./fixtures { at, calm_weather, day_with, leaving_seven_falls, morning_flood }

fn about_maya(take day: Day) -> List<Text> {
  while not day.is_over() { day.advance() }
  log(day).filter(entry => entry.text.contains("Maya")).map(entry => "{entry.minute} {entry.text}")
}

test "the log follows a group that's called out" {
  var day = day_with([])
  day.send(0, :leave)
  expect about_maya(day) == [
    "68 Maya: It's hot, and they want to swim. The water's clear.",
    "69 Maya: Copy, we'll take the next exit.",
    "80 Maya's group has climbed out of Fern Gorge.",
  ]
}

test "the log follows a group that hears nothing, under a clear sky, until the flood" {
  expect about_maya(day_with(morning_flood)) == [
    "68 Maya: It's hot, and they want to swim. The water's clear.",
    "80 Maya: We can't wait any longer. Going on.",
    "112 Maya: Blue sky above us. The water's clear.",
    "124 Maya: We can't wait any longer. Going on.",
    "139 Flood in Fern Gorge! Maya's group is stuck on a ledge.",
  ]
}

test "a message that's heard in the last minute is still acknowledged" {
  var day = day_with([])
  while day.now < 79 { day.advance() }
  day.send(0, each(:go_on, :leave))
  expect about_maya(day)[1].starts_with("80 Maya: Copy")
}

test "a gauge's failure is logged when it happens" {
  var weather = calm_weather()
  weather.rivers[0].catchments[0].gauge_fails_at = 61
  var day = Day.new(weather, [:students, :club, :family])
  expect log(day).is_empty()
  day.advance()
  expect log(day).map(entry => entry.text)
    == ["Mossback's gauge is dead. Its hut will call every 10 min."]
}

test "a group that's making for an exit makes no call on the way" {
  expect about_maya(leaving_seven_falls(at(9, 4))).last_items(2) == [
    "{at(9, 5)} Maya: Copy, we'll take the next exit.",
    "{at(9, 32)} Maya's group has climbed out of Seven Falls.",
  ]
}

test "CONTINUE takes a LEAVE back while the group crosses a later contact point" {
  (sent, heard) = each((at(9, 15), at(9, 25)), (at(9, 27), at(9, 28)))
  var day = leaving_seven_falls(sent)
  day.send(2, :go_on)
  expect about_maya(day).last_items(5) == [
    "{at(9, 5)} Maya: Copy, we'll take the next exit.",
    "{heard} Maya: Copy, pressing on.",
    "{at(9, 52)} Maya: Blue sky above us. The water's clear.",
    "{at(10, 4)} Maya: We can't wait any longer. Going on.",
    "{at(10, 32)} Maya's group is out of Seven Falls, grinning.",
  ]
}

test "once the group has crossed that contact point, CONTINUE isn't heard" {
  var day = leaving_seven_falls(at(9, 28))
  day.send(2, :go_on)
  expect about_maya(day).last_items(2) == [
    "{at(9, 5)} Maya: Copy, we'll take the next exit.",
    "{at(9, 32)} Maya's group has climbed out of Seven Falls.",
  ]
}
