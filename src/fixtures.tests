// What the tests share: made-up weather, and ways to play a day.
import ./app { App }
import ./day { Day, Descent, Group, Lane }
import ./island { Canyon, Stream, canyons }
import ./river { Catchment, River }
import ./slope { Minute, Rain, Sample, Wetness }
import ./trip { Message }
import ./weather { Weather, day_length }
import ./week { Week, Weekday }

pub fn at(hour: Int, minute: Int) -> Minute { (hour - 7) * 60 + minute }

pub fn run_until(edit day: Day, minute: Minute) {
  while day.now < minute { day.advance() }
}

pub fn finish(edit day: Day) {
  while not day.is_over() { day.advance() }
}

pub fn finish_day(edit week: Week) {
  while not week.today.is_over() { week.advance() }
}

// Steady rain on one of a canyon's three slopes, from a minute until just before another.
pub data Burst { slope: Int, from: Minute, until: Minute, rain: Rain, wetness: Wetness = 100 }

fn dry(stream: Stream) -> Catchment {
  Catchment { stream, samples: List.filled(day_length, Sample { rain: 0, wetness: 50 }) }
}

pub fn river_with(canyon: Canyon, bursts: [Burst]) -> River {
  var catchments = [dry(canyon.streams[0]), dry(canyon.streams[1]), dry(canyon.streams[2])]
  for burst in bursts {
    for minute in burst.from..burst.until {
      catchments[burst.slope].samples[minute] = Sample { rain: burst.rain, wetness: burst.wetness }
    }
  }

  River { catchments }
}

pub fn calm_weather() -> Weather {
  Weather {
    wind: :north,
    rivers: [river_with(canyons[0], []), river_with(canyons[1], []), river_with(canyons[2], [])],
  }
}

// Returns a day on which it rains above just one canyon, which has this group. Unless that moves
// her, Maya is in Fern Gorge, with Ines in Black Slot and Teva in Seven Falls.
pub fn day_with(bursts: [Burst], lane: Lane = 0, group: Group = :students) -> Day {
  var weather = calm_weather(), groups: [Group; 3] = [:students, :club, :family]
  weather.rivers[lane] = river_with(canyons[lane], bursts)
  groups.swap(lane, groups.find(group) else panic("every group goes out"))
  Day.new(weather, groups)
}

// This catches Maya's group in Fern Gorge at 09:19, unless it takes the first exit or the second.
pub const morning_flood = [Burst { slope: 2, from: 104, until: 130, rain: 60 }]

// This starts as the morning flood does, but outlasts any hold.
pub const lasting_flood = [Burst { ..morning_flood[0], until: 300 }]

// No exit lies between this canyon's contact points at 16 and 21.
pub const seven_falls_lane: Lane = 2

// Returns a dry day at a minute from 09:04 on, which is when Maya is sent LEAVE at cell 16.
pub fn leaving_seven_falls(now: Minute) -> Day {
  var day = day_with([], seven_falls_lane)
  day.send(seven_falls_lane, :go_on)
  run_until(edit day, at(9, 4))
  day.send(seven_falls_lane, :leave)
  run_until(edit day, now)
  day
}

// Returns a day just as the game deals it.
pub fn dealt(seed: Int, weekday: Weekday) -> Day {
  var week = Week.new(seed)
  while week.weekday != weekday {
    finish_day(edit week)
    _ = week.start_next_day()
  }

  week.today
}

// Returns a game as Monday's groups set off.
pub fn started_game(seed: Int) -> App {
  var app = App.new(seed)
  app.proceed()
  app.toggle_guide()
  app.proceed()
  app
}

// What one group is sent, each message at the time on the clock. If `answers_calls` is true, each
// call gets CONTINUE at once, unless a message is due before its wait runs out.
pub data Script {
  messages: List<(Minute, Message)>,
  group: Group = :club,
  lane: Lane = 0,
  bursts: List<Burst> = [],
  answers_calls: Bool = true,
}

// Returns the day at a minute, or when it's over if that's sooner.
pub fn Script.day_at(self, minute: Minute) -> Day {
  var day = day_with(@bursts, @lane, @group)
  while day.now < minute and not day.is_over() {
    if @message_at(day.now, day.descents[@lane]) is some(message) { day.send(@lane, message) }
    day.advance()
  }

  day
}

fn Script.message_at(self, now: Minute, descent: Descent) -> Message? {
  next = @messages.first_where(((minute, _)) => minute >= now)
  if next is some((minute, message)) {
    if minute == now { return message }
    if minute < now + descent.trip.minutes_left_in_cell(descent.canyon) { return none }
  }

  if @answers_calls and descent.needs_answer() { :go_on } else { none }
}

pub fn Script.descent_at(self, minute: Minute) -> Descent { @day_at(minute).descents[@lane] }
pub fn Script.played(self) -> Day { @day_at(at(23, 59)) }

// This passes Fern Gorge's first high ground from 08:07 through 08:20.
pub const early_flood = Burst { slope: 2, from: at(7, 45), until: at(7, 59), rain: 40 }

// No trip can take longer than this one, which waits out every call and holds for 89 minutes.
pub const slowest_trip = Script {
  group: :family,
  messages: [(at(8, 22), :hold), (at(9, 51), :go_on)],
  answers_calls: false,
}

// This passes Fern Gorge's first H from 08:30 through 08:45, and the quick group can't outrun it.
pub const cloudburst = [Burst { slope: 2, from: at(8, 8), until: at(8, 24), rain: 40 }]
