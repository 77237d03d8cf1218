// Deals the days that the player gets. The weather is random, so the dealer plays each day first,
// and throws it away unless it's fair.
import random { Rng }
import ./care
import ./day { Day, Descent, Group }
import ./slope { Minute }
import ./trip { Trip }
import ./warning { shows_warning }
import ./weather { Outlook }

// Says that the trip is under way, and that no message will be left over after this minute.
spec fn is_heard_at_once(descent: Descent, choice: Trip) -> Bool {
  choice.stage == :descending
    and (choice.outbox is none or descent.canyon.contact_points.has(choice.cell))
}

spec fn can_lead_to_stranding(descent: Descent, choice: Trip, now: Int) -> Bool {
  care.can_strand(descent, descent.next(choice, choice.outbox, now), now + 1)
}

// Returns the trip after each thing that a careful player might do this minute. A careful player
// may answer a call or take a LEAVE back in any minute of contact, but never lets a group go on
// while the gauges show a warning.
fn careful_choices(descent: Descent, trip: Trip, now: Minute) -> List<Trip> {
  proved require trip.stage == :descending and trip.outbox is none
  claim every choice in result { is_heard_at_once(descent, choice) }
  claim care.can_strand(descent, trip, now)
    == any choice in result { can_lead_to_stranding(descent, choice, now) }

  // Without a warning, LEAVE is careful too. It isn't tried, since CONTINUE runs all of its risks.
  spec called_out = descent.next(trip, :leave, now)
  spec sent_on = descent.next(trip, :go_on, now)
  prove if care.can_strand(descent, called_out, now + 1) {
    care.can_strand(descent, sent_on, now + 1)
  } by {
    if called_out.stage == :descending and called_out.orders == :leave {
      care.leaving_adds_no_danger(descent, called_out, sent_on, now + 1)
    }
  }

  if not trip.is_in_contact(descent.canyon) { return [trip] }

  is_warned = shows_warning(descent.river, trip.cell, now)
  var answered = trip
  answered.send(if is_warned { :leave } else { :go_on })
  is_last_chance =
    trip.is_waiting_for_word(descent.canyon) and trip.minutes_left_in_cell(descent.canyon) == 1
  if is_warned and is_last_chance { [answered] } else { [answered, trip] }
}

// Follows every way that a careful player could handle the descent.
fn is_safe_with_care(descent: Descent, start: Minute) -> Bool {
  proved require descent.trip.stage == :descending and descent.trip.outbox is none
  claim result == not care.can_strand(descent, descent.trip, start)

  spec is_unsafe = care.can_strand(descent, descent.trip, start)
  var trips: List<Trip> = [descent.trip], now = start
  while not trips.is_empty() {
    invariant every trip in trips { trip.stage == :descending and trip.outbox is none }
    invariant is_unsafe == any trip in trips { care.can_strand(descent, trip, now) }

    choices = trips.flat_map(trip => careful_choices(descent, trip, now))
    prove every choice in choices { is_heard_at_once(descent, choice) }
    prove every trip in trips {
      every choice in careful_choices(descent, trip, now) { choices.has(choice) }
    }

    prove is_unsafe == any choice in choices { can_lead_to_stranding(descent, choice, now) }
    trips.clear()
    now += 1
    for tried, choice in choices {
      invariant (any trip in trips { care.can_strand(descent, trip, now) })
        == any index in 0..tried { can_lead_to_stranding(descent, choices[index], now - 1) }

      var trip = choice
      trip.advance(descent.canyon, descent.river, now)
      prove trip == descent.next(choice, choice.outbox, now - 1)
      if trip.stage == :stranded { return false }
      if trip.stage == :descending { trips.push_unique(trip) }
    }
  }

  true
}

pub fn is_fair(day: Day) -> Bool {
  proved require day.is_at_start()
  claim result
    == every descent in day.descents { not care.can_strand(descent, descent.trip, day.now) }

  day.descents.all(descent => is_safe_with_care(descent, day.now))
}

pub fn strandings_if_silent(day: Day) -> Int {
  day.descents.count(descent => descent.left_alone(day.now).0.stage == :stranded)
}

// Returns a fair day on which `floods` groups would be stranded if the base said nothing. The
// outlook has to make such a day likely enough, since this goes on until it finds one.
pub fn deal(edit rng: Rng, outlook: Outlook, floods: Int) -> Day {
  claim result.is_at_start() and is_fair(result) and result.points() == 0
  claim care.is_enough(result)

  var groups: [Group; 3] = [:club, :students, :family]
  rng.shuffle(edit groups)
  loop {
    day = Day.new(weather.generate(edit rng, outlook), groups)
    if strandings_if_silent(day) == floods and is_fair(day) { return day }
  }
}
