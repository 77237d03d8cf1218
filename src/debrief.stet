// What the evening says about a finished day.
import ./day { Day, Descent, clock_time }
import ./hindsight { could_have_finished }
import ./river { flood_level }
import ./slope { Minute }
import ./trip { hold_limit }
import ./weather { setting_off }

// A verdict on each trip, and the most that the day could have earned.
pub data Debrief { verdicts: List<Text>, possible: Int }

// This searches every way to have played the day, so it's too slow to call while drawing.
pub fn Debrief.of(day: Day) -> Debrief {
  claim result.possible == hindsight.best_possible(day)
  claim result.verdicts.size == 3
  claim every lane, descent in day.descents { result.verdicts[lane] == verdict(descent) }

  verdicts = day.descents.map(descent => verdict(descent) else panic("every trip has ended"))
  Debrief { verdicts, possible: hindsight.best_possible(day) }
}

// Returns a line on how a trip went, or none if it hasn't ended.
pub fn verdict(descent: Descent) -> Text? {
  claim (result is none) == (descent.trip.stage == :descending)
  claim if result is some(line) {
    line.starts_with("A good call")
      == (descent.trip.stage == :climbed_out and not could_have_finished(descent))
  }

  match descent.trip.stage {
    :descending => none
    :completed => closest_call(descent)
    :climbed_out => judge_call(descent)
    :lifted_out =>
      "Lifted out at {clock_time(ended_at(descent))}, after {hold_limit} minutes of holding."
    :stranded => cause_of_stranding(descent)
  }
}

fn minute_of(step_index: Int) -> Minute { setting_off + step_index + 1 }

fn ended_at(descent: Descent) -> Minute {
  index = descent.steps.find_where(step => step.after.stage != :descending)
    else panic("a trip's end is recorded")
  minute_of(index)
}

fn closest_call(descent: Descent) -> Text {
  var peak = 0
  for index, step in descent.steps {
    if step.after.stage != :descending { break }
    peak = max(peak, descent.river.flow(step.after.cell, minute_of(index)))
  }

  rise = "water rose to {100 * peak / flood_level}% of a flood."
  match (descent.trip.minutes_held, peak < flood_level / 4) {
    (0, true) => "A full trip, in quiet water."
    (0, false) => "A full trip, though the {rise}"
    (held, true) => "A full trip, {held} min held, in quiet water."
    (held, false) => "A full trip, {held} min held. The {rise}"
  }
}

fn judge_call(descent: Descent) -> Text {
  match hindsight.had_they_gone_on(descent) {
    :finished_by_continuing => "Safe, but if you'd said to continue, they'd have finished."
    :finished_by_waits => "Safe, but with the right waits, they could have finished."
    :finished_by_hold => "Safe, but with a hold, they could have finished."
    :caught_at(minute) => "A good call. A flood would have caught them at {clock_time(minute)}."
  }
}

fn cause_of_stranding(descent: Descent) -> Text {
  caught_at = ended_at(descent)
  cell = descent.trip.cell
  source = descent.river.catchments.max_by(catchment => catchment.flow(cell, caught_at))
    else panic("a river has catchments")
  fell_at = caught_at - source.stream.travel_time(cell)
  "Caught at {clock_time(caught_at)}, mainly by rain on {source.stream.name} at {clock_time(fell_at)}."
}
