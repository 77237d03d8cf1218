// Draws the base's wall: the clock, the three canyons and the keys.
import extra/tui { Frame, Style }
import ./app { App }
import ./day { clock_time }
import ./gauges { Severity }
import ./lane { faint }

pub const width = lane.width
pub const height = 24

const lanes_top = 2

pub fn draw(app: App) -> Frame {
  var frame = Frame.new((width, height))
  draw_heading(edit frame, app)
  draw_legend(edit frame)
  for index, descent in app.day.descents {
    drawn = lane.draw(descent, index + 1, app.day.now, index == app.selected)
    frame.put_frame(0, lanes_top + index * lane.height, drawn)
  }

  draw_keys(edit frame, [
    ("1-3", "group"),
    ("c", "continue"),
    ("l", "leave"),
    ("space", if app.is_paused { "resume" } else { "pause" }),
    ("f", if app.is_fast { "slower" } else { "faster" }),
    ("q", "quit"),
  ])
  frame
}

fn draw_heading(edit frame: Frame, app: App) {
  frame.put(1, 0, clock_time(app.day.now), Style { bold: true })
  if app.is_paused {
    frame.put(8, 0, " PAUSED ", Style { color: :yellow, bold: true, reverse: true })
  } else {
    frame.put(8, 0, if app.is_fast { "»»" } else { "»" }, faint)
  }

  frame.put(22, 0, "Storms drift {if app.day.wind == :north { "↓" } else { "↑" }}", Style {})
  score = "Score {app.day.points()}"
  frame.put(width - 1 - score.size, 0, score, Style { bold: true })
}

fn draw_legend(edit frame: Frame) {
  frame.put(1, 1, "slope     mm/h  wet  runoff: ", faint)
  for severity in Severity.all {
    frame.append("▄", Style { color: lane.severity_color(severity) })
    frame.append(" {severity.name}  ", faint)
  }

  frame.append("   R", lane.contact_style)
  frame.append(" radio  ", faint)
  frame.append("E", lane.exit_style)
  frame.append(" exit", faint)
}

// Lists keys, each with what it does, on the last row.
pub fn draw_keys(edit frame: Frame, keys: [(Str, Str)]) {
  frame.put(0, height - 1, " ", faint)
  for (key, action) in keys {
    frame.append(key, Style { bold: true })
    frame.append(" {action}  ", faint)
  }
}
