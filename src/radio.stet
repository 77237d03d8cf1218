// The base's log, which is worked out from what has happened so far today.
import ./day { Day, Descent, Step }
import ./gauges
import ./slope { Minute }
import ./trip { Message }
import ./weather { setting_off }

pub type Tone = routine | good | bad
pub data Entry { minute: Minute, text: Text, tone: Tone = :routine }

const skies = [
  "Not a cloud down here",
  "Sun's right in the gorge",
  "Blue sky above us",
  "It's hot, and they want to swim",
  "Lovely day down here",
]

table water(flow: Int) -> Str {
  0..=4  => "The water's clear."
  5..=19 => "The water's up a little."
  else   => "The water's brown, and loud."
}

table acknowledgment(message: Message, is_holding: Bool) -> Str {
  :go_on | _     => "Copy, pressing on."
  :leave | _     => "Copy, we'll take the next exit."
  :hold  | true  => "Copy, holding on high ground."
  :hold  | false => "Copy, making for high ground."
}

// Returns what's worth logging about the step that ended at `minute`.
fn news(descent: Descent, step: Step, minute: Minute) -> Entry? {
  if step.before.stage != :descending { return none }

  guide = descent.group.guide
  canyon = descent.canyon
  (text, tone) = match step.after.stage {
    :completed => ("{guide}'s group is out of {canyon.name}, grinning.", Tone.good)
    :climbed_out => ("{guide}'s group has climbed out of {canyon.name}.", Tone.good)
    :lifted_out =>
      ("{guide}'s group has held too long, and is lifted out of {canyon.name}.", Tone.bad)
    :stranded => ("Flood in {canyon.name}! {guide}'s group is stuck on a ledge.", Tone.bad)
    :descending => ("{guide}: {try guide_says(descent, step, minute)}", Tone.routine)
  }

  Entry { minute, text, tone }
}

fn guide_says(descent: Descent, step: Step, minute: Minute) -> Text? {
  Step { before, after } = step
  has_moved = after.cell != before.cell
  if has_moved and after.is_waiting_for_word(descent.canyon) {
    sky = skies[minute.floor_mod(skies.size)]
    return "{sky}. {water(descent.river.flow(after.cell, minute))}"
  }

  if has_moved and after.is_holding(descent.canyon) { return "We're on high ground, and holding." }
  if not before.is_in_contact(descent.canyon) { return none }
  if before.outbox is some(message) {
    return acknowledgment(message, after.is_holding(descent.canyon))
  }

  has_given_up = has_moved and before.is_waiting_for_word(descent.canyon)
  if has_given_up { "We can't wait any longer. Going on." } else { none }
}

// Returns the guide's report, if the first flood of a hold is passing at `minute`.
fn flood_report(descent: Descent, minute: Minute) -> Entry? {
  cell = descent.step_at(minute).after.cell
  if not is_above_water(descent, minute) or not descent.river.is_flooded(cell, minute) {
    return none
  }

  for earlier in reverse setting_off + 1..minute {
    if not is_above_water(descent, earlier) { break }
    if descent.river.is_flooded(cell, earlier) { return none }
  }

  Entry {
    minute,
    text: "{descent.group.guide}: A flood's going by below us. We're all safe up here.",
  }
}

// The minute that ends with a group being lifted out is the last of its hold.
fn is_above_water(descent: Descent, minute: Minute) -> Bool {
  Step { before, after } = descent.step_at(minute)
  after.is_holding(descent.canyon) or after.minutes_held > before.minutes_held
}

// Returns the entries in order of time.
pub fn log(day: Day) -> List<Entry> {
  var entries = List<Entry>()
  for minute in setting_off + 1..=day.now {
    for descent in day.descents {
      for catchment in descent.river.catchments {
        if catchment.gauge_fails_at != minute { continue }
        text = "{catchment.stream.name}'s gauge is dead. Its hut will call every {gauges.hut_interval} min."
        entries.push(Entry { minute, text, tone: :bad })
      }

      step = descent.step_at(minute)
      if news(descent, step, minute) is some(entry) { entries.push(entry) }
      if flood_report(descent, minute) is some(entry) { entries.push(entry) }
    }
  }

  entries
}

// Returns the entries that a log of this many rows is showing. A minute brings in no more than fit,
// and the rest wait their turn.
pub fn on_show(day: Day, rows: Size) -> List<Entry> {
  entries = log(day)
  var shown = 0
  for minute in setting_off + 1..=day.now {
    shown += entries[shown..].first_items(rows).count(entry => entry.minute <= minute)
  }

  copy entries[..shown].last_items(rows)
}
