// A game: five days, each with its own kind of weather.
import random
import ./care
import ./day { Day, Lane }
import ./dealer
import ./trip { Message }
import ./weather { Outlook }

pub table Weekday | title: Str {
  monday          | "Monday"
  tuesday         | "Tuesday"
  wednesday       | "Wednesday"
  thursday        | "Thursday"
  friday          | "Friday"
}

pub fn Weekday.forecast(self) -> [Str; 2] {
  match self {
    :monday => [
      "A dry week has left the ground thirsty, and it will drink",
      "most of a shower. But a cloudburst that lingers will fill it.",
    ]
    :tuesday => [
      "Showers are scattered along the range. Streams that are",
      "harmless alone can make a flood where they meet.",
    ]
    :wednesday => [
      "It rained all night on the tops, and the ground is soaked.",
      "Even a modest shower will run straight off.",
    ]
    :thursday => [
      "Lightning has been at the relay mast, and gauges will fail.",
      "The huts will phone in what they miss, but late.",
    ]
    :friday => [
      "A front is crossing the mountain, with storm after storm",
      "on wet ground. In the canyons, it's another perfect day.",
    ]
  }
}

table outlook(weekday: Weekday) -> Outlook {
  :monday    => Outlook { storms: 3, heaviest_rain: 99, ground: (15, 45), failing_gauges: 0 }
  :tuesday   => Outlook { storms: 5, heaviest_rain: 75, ground: (20, 55), failing_gauges: 0 }
  :wednesday => Outlook { storms: 5, heaviest_rain: 50, ground: (65, 95), failing_gauges: 1 }
  :thursday  => Outlook { storms: 5, heaviest_rain: 70, ground: (30, 70), failing_gauges: 5 }
  :friday    => Outlook { storms: 7, heaviest_rain: 65, ground: (45, 80), failing_gauges: 2 }
}

// The fewest and the most groups that a silent base would lose. It varies, so that one canyon's
// fate doesn't give away another's.
table floods(weekday: Weekday) -> (Int, Int) {
  :monday               => (1, 1)
  :tuesday or :thursday => (0, 2)
  :wednesday            => (1, 2)
  :friday               => (1, 3)
}

fn deal(seed: Int, weekday: Weekday) -> Day {
  claim result.is_at_start() and dealer.is_fair(result) and result.points() == 0
  claim care.is_enough(result)

  var rng = random.stream(seed, Int(weekday))
  (fewest, most) = floods(weekday)
  flood_count = rng.between(fewest, most)
  dealer.deal(edit rng, outlook(weekday), flood_count)
}

pub type Week {
  pub readonly seed: Int,
  pub readonly weekday: Weekday,
  pub readonly today: Day,
  pub readonly past: List<Day>,
}
  claim @past.size == Int(@weekday)
  claim care.is_enough(@today)

  // A group is never stranded unless the base was careless with it.
  claim every descent in @today.descents {
    if descent.trip.stage == :stranded { not care.was_careful(descent) }
  }

pub fn Week.new(seed: Int) -> Week {
  claim result.today.is_at_start() and dealer.is_fair(result.today)
  claim result.weekday == :monday and result.score() == 0

  Week { seed, weekday: :monday, today: deal(seed, :monday), past: [] }
}

pub fn Week.send(edit self, lane: Lane, message: Message) {
  claim @today.is_after_sending(old @today, lane, message)
  claim self == Week { ..old self, today: @today }
  claim @score() == (old self).score()

  @today.send(lane, message)
}

pub fn Week.take_back(edit self, lane: Lane, replaced: Message?) -> Bool {
  claim @today.is_after_taking_back(old @today, lane)
  claim self == Week { ..old self, today: @today }
  claim @score() == (old self).score()

  @today.take_back(lane, replaced)
}

pub fn Week.advance(edit self) {
  claim @today.is_minute_after(old @today)
  claim self == Week { ..old self, today: @today }

  // A trip counts once, in the minute that it ends.
  claim @score() == (old self).score() + @today.points_since(old @today)

  @today.advance()
  proof care.is_enough_after_minute(old @today, @today)
}

pub fn Week.score(self) -> Int { @past.sum(day => day.points()) + @today.points() }

// Returns false, and does nothing, if today isn't over or is the last day.
pub fn Week.start_next_day(edit self) -> Bool {
  claim result == ((old @today).is_over() and old @weekday != :friday)
  claim if result { @today.is_at_start() and dealer.is_fair(@today) } else { self == old self }

  // A day that's over is kept just as it ended, and only once.
  claim if result { @past == old @past + [old @today] }
  claim @score() == (old self).score()

  if not @today.is_over() { return false }
  next = Weekday.all.get(Int(@weekday) + 1) else return false
  @past.push(replace(edit @today, deal(@seed, next)))
  @weekday = next
  true
}
