// Draws the base's wall: the clock, the three canyons and the keys.
import extra/tui { Frame, Style }
import ./app { App }
import ./day { Day, clock_time }
import ./debrief { Debrief }
import ./gauges { Severity }
import ./lane
import ./page { contact_style, exit_style, faint, put_keys, strong, width }
import ./radio { Tone }
import ./slope { Minute }
import ./week { Week }

const lanes_top = 2
const log_top = lanes_top + 3 * lane.height
const log_rows = 3

pub fn watching(app: App) -> Frame {
  day = app.week.today
  var frame = page.blank()
  draw_heading(edit frame, app.week, day.now)
  if app.is_paused {
    frame.append(" PAUSED ", Style { color: :yellow, bold: true, reverse: true })
  } else {
    frame.append(if app.is_fast { "»»" } else { "»" }, faint)
  }

  for index, descent in day.descents {
    // The river itself is hidden for as long as there's a decision to make about it.
    shows_water = descent.trip.stage != :descending
    notice = app.notices[index]
    drawn = lane.draw(descent, index + 1, day.now, index == app.selected, shows_water, notice)
    frame.put_frame(0, lanes_top + index * lane.height, drawn)
  }

  draw_log(edit frame, day)
  put_keys(
    edit frame,
    [
      ("1-3", "group"),
      ("c", "continue"),
      ("l", "leave"),
      ("h", "hold"),
      ("u", "undo"),
      ("space", if app.is_paused { "resume" } else { "pause" }),
      ("f", if app.is_fast { "slower" } else { "faster" }),
      ("?", "help"),
      ("q", "quit"),
    ],
    gap: " ",
  )
  frame
}

pub fn evening(app: App) -> Frame {
  var frame = page.blank()
  draw_heading(edit frame, app.week, app.replayed)
  label = if app.replayed == app.week.today.now { " DAY OVER " } else { " REPLAY " }
  frame.append(label, Style { color: :cyan, bold: true, reverse: true })
  for index, descent in app.week.today.as_of(app.replayed).descents {
    drawn = lane.draw(descent, index + 1, app.replayed, is_selected: false, shows_water: true)
    frame.put_frame(0, lanes_top + index * lane.height, drawn)
  }

  draw_debrief(edit frame, app.week.today, app.debriefs[Int(app.week.weekday)])
  put_keys(edit frame, [("enter", "go on"), ("← →", "replay the water"), ("q", "quit")])
  frame
}

// Draws the time last, so that the caller can append to it.
fn draw_heading(edit frame: Frame, week: Week, now: Minute) {
  draw_legend(edit frame)
  frame.put(33, 0, "Storms drift {week.today.wind.arrow}", Style {})
  score = "Score {week.score()}"
  frame.put(width - 1 - score.size, 0, score, strong)
  frame.put(1, 0, "{week.weekday.title} {clock_time(now)}  ", strong)
}

fn draw_legend(edit frame: Frame) {
  frame.put(1, 1, "slope     mm/h  wet  runoff: ", faint)
  for severity in Severity.all {
    frame.append("▄", Style { color: lane.severity_color(severity) })
    frame.append(" {severity.name} ", faint)
  }

  frame.append(" R", contact_style)
  frame.append(" radio ", faint)
  frame.append("H", contact_style)
  frame.append(" high ", faint)
  frame.append("E", exit_style)
  frame.append(" exit", faint)
}

table tone_color(tone: Tone) -> tui.Color {
  :routine => :usual
  :good    => :green
  :bad     => :red
}

fn draw_log(edit frame: Frame, day: Day) {
  for index, entry in radio.on_show(day, log_rows) {
    is_stale = day.now - entry.minute > 10
    frame.put(1, log_top + index, "{clock_time(entry.minute)} ", faint)
    frame.append(entry.text, Style { color: tone_color(entry.tone), dim: is_stale })
  }
}

fn draw_debrief(edit frame: Frame, day: Day, debrief: Debrief) {
  for index, descent in day.descents {
    points = descent.trip.points()
    frame.put(1, log_top + index, descent.group.guide, strong)
    frame.append("{points}  ".pad_start(7), Style { color: if points < 0 { :red } else { :green } })
    frame.append(debrief.verdicts[index], Style {})
  }

  total = "Today {day.points()} of a possible {debrief.possible}"
  frame.put(width - 1 - total.size, page.height - 1, total, strong)
}
