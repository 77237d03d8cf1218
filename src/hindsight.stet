// What the base can work out in the evening, when the whole day's water is known.
import ./day { Day, Descent, clock_time }
import ./river { flood_level }
import ./slope { Minute }
import ./trip { Trip, completion_points, stranding_penalty }
import ./weather { setting_off }

// Returns the most points that any messages could have earned, from how a trip stood at a minute.
fn best_points(descent: Descent, from: Trip, minute: Minute) -> Int {
  var trips: List<Trip> = [from], now = minute
  var best = -stranding_penalty
  while not trips.is_empty() {
    earlier = replace(edit trips, [])
    now += 1
    for start in earlier {
      for choice in choices(descent, start) {
        var trip = choice
        trip.advance(descent.canyon, descent.river, now)
        if trip.stage == :descending {
          trips.push_unique(trip)
        } else {
          best = max(best, trip.points())
        }
      }
    }
  }

  best
}

fn choices(descent: Descent, silent: Trip) -> List<Trip> {
  if not silent.is_in_contact(descent.canyon) { return [silent] }

  var sent_on = silent, called_out = silent
  sent_on.send(:go_on)
  called_out.send(:leave)
  [silent, sent_on, called_out]
}

pub fn best_possible(day: Day) -> Int {
  day.descents.sum(descent => best_points(descent, Trip.new(descent.trip.pace), setting_off))
}

// Returns a line on how a trip went, or none if it hasn't ended.
pub fn verdict(descent: Descent) -> Text? {
  match descent.trip.stage {
    :descending => none
    :completed => closest_call(descent)
    :climbed_out => had_they_gone_on(descent)
    :stranded => cause_of_stranding(descent)
  }
}

fn minute_of(step_index: Int) -> Minute { setting_off + step_index + 1 }

fn closest_call(descent: Descent) -> Text {
  var peak = 0
  for index, step in descent.steps {
    if step.after.stage != :descending { break }
    peak = max(peak, descent.river.flow(step.after.cell, minute_of(index)))
  }

  if peak < flood_level / 4 { return "A full trip, in quiet water." }
  "A full trip, though the water rose to {100 * peak / flood_level}% of a flood."
}

fn had_they_gone_on(descent: Descent) -> Text {
  // This is the step in which the group first heard the LEAVE that it obeyed.
  index = descent.steps.find_last_where(step => step.before.orders == :go_on)
    else panic("every trip starts with orders to go on")
  undecided = descent.steps[index].before.without_message()
  start = minute_of(index) - 1

  var hurried = copy undecided, now = start
  while hurried.stage == :descending {
    hurried.send(:go_on)
    now += 1
    hurried.advance(descent.canyon, descent.river, now)
  }

  if hurried.stage == :completed {
    "Safe, but if you'd said to continue, they'd have finished."
  } else if best_points(descent, undecided, start) == completion_points {
    "Safe, but with the right waits, they could have finished."
  } else {
    "A good call. A flood would have caught them at {clock_time(now)}."
  }
}

fn cause_of_stranding(descent: Descent) -> Text {
  index = descent.steps.find_where(step => step.after.stage == :stranded)
    else panic("a stranding is recorded")
  caught_at = minute_of(index)
  cell = descent.trip.cell
  source = descent.river.catchments.max_by(catchment => catchment.flow(cell, caught_at))
    else panic("a river has catchments")
  fell_at = caught_at - source.stream.travel_time(cell)
  "Caught at {clock_time(caught_at)}, mainly by rain on {source.stream.name} at {clock_time(fell_at)}."
}
