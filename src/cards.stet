// The screens between days.
import extra/tui { Frame, Style }
import ./debrief { Debrief }
import ./page { faint, put_centered, put_keys, strong }
import ./scenery
import ./trip { Stage }
import ./week { Week, Weekday }
import ./island

const text_top = 13

const premise = [
  "Three groups are descending three canyons, in bright sunshine.",
  "Only you can see the rain gauges on the mountain above them.",
  "",
  "Let them finish, or call them out before the water comes.",
]

fn backdrop(beat: Int) -> Frame {
  var frame = page.blank()
  scenery.draw(edit frame, beat)
  frame
}

pub fn title(beat: Int) -> Frame {
  var frame = backdrop(beat)
  put_centered(edit frame, text_top + 1, "R A I N   A B O V E   T H E   C A N Y O N", strong)
  for index, line in premise {
    put_centered(edit frame, text_top + 3 + index, line, Style {})
  }

  put_keys(edit frame, [("enter", "begin"), ("q", "quit")])
  frame
}

pub fn morning(week: Week, beat: Int) -> Frame {
  var frame = backdrop(beat)
  put_centered(edit frame, text_top, week.weekday.title, strong)
  progress = "Day {week.past.size + 1} of {Weekday.all.size}    Score {week.score()}"
  put_centered(edit frame, text_top + 1, progress, faint)
  for index, line in week.weekday.forecast() {
    put_centered(edit frame, text_top + 3 + index, line, Style {})
  }

  drift = "The wind is from the {week.today.wind.name}, so storms drift {week.today.wind.arrow}"
  put_centered(edit frame, text_top + 6, drift, Style { color: :cyan })
  put_keys(edit frame, [("enter", "send the groups in"), ("?", "help"), ("q", "quit")])
  frame
}

table outcome(stage: Stage) -> (Str, Style) {
  :descending  => ("descending", Style {})
  :completed   => ("completed", Style { color: :green })
  :climbed_out => ("called out", Style {})
  :lifted_out  => ("lifted out", Style { color: :yellow })
  :stranded    => ("STRANDED", Style { color: :red, bold: true })
}

fn reputation(score: Int, best: Int) -> Str {
  if score < 0 { return "The rescue helicopter knows your groups by name." }
  if 100 * score >= 90 * best {
    return "The guides say that you can smell rain through rock."
  }

  if 100 * score >= 65 * best { return "The guides trust your voice on the radio." }
  if 100 * score >= 35 * best { return "The company stays in business, just." }
  "The guests have been asking for their money back."
}

pub fn results(week: Week, debriefs: [Debrief], beat: Int) -> Frame {
  var frame = backdrop(beat)
  for lane, canyon in island.canyons { frame.put(25 + 13 * lane, text_top, canyon.name, faint) }
  days = week.past + [week.today]
  for index, day in days {
    row = text_top + 1 + index
    frame.put(13, row, Weekday.all[index].title, Style {})
    for lane, descent in day.descents {
      (word, style) = outcome(descent.trip.stage)
      frame.put(25 + 13 * lane, row, word, style)
    }

    frame.put(62, row, "{day.points()}".pad_start(5), Style {})
  }

  best = debriefs.sum(debrief => debrief.possible)
  put_centered(edit frame, text_top + 7, "You scored {week.score()} of a possible {best}.", strong)
  put_centered(edit frame, text_top + 8, reputation(week.score(), best), Style { color: :yellow })
  put_keys(edit frame, [("p", "play another week"), ("q", "quit")])
  seed = "--seed {week.seed}"
  frame.put(page.width - 1 - seed.size, page.height - 1, seed, faint)
  frame
}
