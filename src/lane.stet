// Draws one canyon: its slopes, the rain that's sliding down from them, and its group.
//
// A column is a minute of the water's travel, so rain that's drawn in one column reaches the canyon
// together, and passes the cell that's drawn below it.
import extra/tui { Color, Frame, Style }
import ./app { Notice }
import ./care
import ./day { Descent }
import ./gauges { Severity }
import ./island { Canyon, canyon_length }
import ./page { contact_style, exit_style, faint, strong, warning_style, width }
import ./river { Catchment }
import ./slope { Minute, Sample }
import ./status
import ./trip { Trip, exit_points }
import ./warning { shows_warning }

pub const height = 6

const table_width = 21
const canyon_left = width - 1 - canyon_length
const canyon_row = 4

// A title line ends with WARNING, and has just room before that for the longest notice.
const warning_label = " WARNING "
const warning_left = width - 1 - warning_label.size
const notice_left = warning_left - " {status.of_notice(:too_late)} ".size

// Ground that's this wet sheds most of its rain, so its reading is in bold. No rule depends on it.
const soaked = 70

const bars = ["▁", "▂", "▃", "▄", "▅", "▆", "▇", "█"]

pub table severity_color(severity: Severity) -> Color {
  :light    => :cyan
  :heavy    => :yellow
  :flooding => :red
}

fn rain_style(sample: Sample) -> Style { Style { color: severity_color(gauges.severity(sample)) } }

pub fn draw(
  descent: Descent,
  number: Int,
  now: Minute,
  is_selected: Bool,
  shows_water: Bool = false,
  notice: Notice? = none,
) -> Frame {
  var frame = Frame.new((width, height))
  draw_title(edit frame, descent, number, is_selected)
  draw_notices(edit frame, descent, now, notice)
  draw_canyon(edit frame, descent.canyon, descent.trip)
  for index, catchment in descent.river.catchments {
    draw_stream(edit frame, catchment, 1 + index, now)
  }

  for index, catchment in descent.river.catchments {
    draw_readings(edit frame, catchment, 1 + index, now)
    draw_rain(edit frame, catchment, 1 + index, now)
  }

  if shows_water { draw_water(edit frame, descent, now) }
  draw_group(edit frame, descent.trip)
  (doing, doing_style) = status.of_group(descent)
  frame.put(1, canyon_row, doing, doing_style)
  (message, message_style) = status.of_message(descent)
  frame.put(1, canyon_row + 1, message, message_style)
  frame
}

fn draw_title(edit frame: Frame, descent: Descent, number: Int, is_selected: Bool) {
  rule = if is_selected { "━" } else { "─" }
  frame.put(0, 0, rule.repeat(width), Style { dim: not is_selected })
  frame.put(1, 0, " {number} {descent.canyon.name} ", Style { bold: true, reverse: is_selected })
  frame.append(" {descent.group.guide}'s {descent.group.guests} ", Style { dim: not is_selected })
}

fn draw_notices(edit frame: Frame, descent: Descent, now: Minute, notice: Notice?) {
  if descent.trip.stage != :descending { return }

  if notice is some(shown) {
    color: Color = if shown is :taken_back(_) { :green } else { :red }
    frame.put(notice_left, 0, " {status.of_notice(shown)} ", Style { color })
  }

  if shows_warning(descent.river, descent.trip.cell, now) {
    frame.put(warning_left, 0, warning_label, warning_style)
  }
}

fn draw_canyon(edit frame: Frame, canyon: Canyon, trip: Trip) {
  frame.put(canyon_left, canyon_row, "═".repeat(canyon_length), Style {})
  for point in canyon.contact_points {
    mark = if canyon.high_ground().has(point) { "H" } else { "R" }
    frame.put(canyon_left + point, canyon_row, mark, contact_style)
  }

  for exit in canyon.exits {
    frame.put(canyon_left + exit, canyon_row, "E", exit_style)
    frame.put(canyon_left + exit - 1, canyon_row + 1, "+{exit_points(exit)}", faint)
  }

  frame.put(width - 1, canyon_row, "⚑", exit_style)
  frame.put(width - 4, canyon_row + 1, "+{trip.points_at_finish()}".pad_start(4), faint)
}

// Returns the column in which this minute's rain is drawn.
fn source_column(catchment: Catchment) -> Int {
  canyon_left + catchment.stream.joins_at - catchment.stream.length
}

fn draw_stream(edit frame: Frame, catchment: Catchment, row: Int, now: Minute) {
  source = source_column(catchment)
  junction = canyon_left + catchment.stream.joins_at
  for column in table_width + 1..source - 2 by 2 { frame.put(column, row, "·", faint) }
  if gauges.has_failed(catchment, now) {
    frame.put(source - 1, row, "✕", Style { color: :red, bold: true })
  } else {
    frame.put(source - 1, row, "▲", Style { color: :green })
  }

  frame.put(source, row, "─".repeat(catchment.stream.length) + "╮", faint)
  for below in row + 1..canyon_row { frame.put(junction, below, "│", faint) }
  frame.put(junction, canyon_row, if junction == canyon_left { "╘" } else { "╧" }, Style {})
}

// Shows the latest report in numbers.
fn draw_readings(edit frame: Frame, catchment: Catchment, row: Int, now: Minute) {
  frame.put(1, row, catchment.stream.name, Style {})
  sample = gauges.reading(catchment, gauges.reported_until(catchment, now), now)
    else panic("the weather's record covers the whole day")
  frame.put(
    11,
    row,
    "{sample.rain}".pad_start(4),
    if sample.rain == 0 { faint } else { rain_style(sample) },
  )
  is_soaked = sample.wetness >= soaked
  frame.put(15, row, "{sample.wetness}%".pad_start(5), if is_soaked { strong } else { faint })
}

// Returns the report that a column's bar stands for.
fn reading_in_column(catchment: Catchment, column: Int, now: Minute) -> Sample? {
  // Above a cell that the stream feeds, that's the rain whose water is passing the cell.
  spec cell = column - canyon_left
  claim if catchment.stream.joins_at <= cell <= canyon_length {
    (result else Sample { rain: 0, wetness: 0 }) == river.weather_behind(catchment, cell, now)
  }

  gauges.reading(catchment, now - (column - source_column(catchment)), now)
}

fn draw_rain(edit frame: Frame, catchment: Catchment, row: Int, now: Minute) {
  for column in source_column(catchment)..width {
    match reading_in_column(catchment, column, now) {
      none => frame.put(column, row, "?", faint)
      some(sample) if sample.rain > 0 => {
        frame.put(column, row, bars[min(sample.rain / 10, bars.size - 1)], rain_style(sample))
      }
      else => {}
    }
  }
}

fn draw_water(edit frame: Frame, descent: Descent, now: Minute) {
  for cell in 0..canyon_length {
    is_marked = descent.canyon.contact_points.has(cell) or descent.canyon.exits.has(cell)
    flow = descent.river.flow(cell, now)
    if is_marked or flow == 0 { continue }
    severity = gauges.severity_of(flow)
    style = Style { color: severity_color(severity), reverse: severity == :flooding }
    frame.put(canyon_left + cell, canyon_row, if severity == :light { "~" } else { "≈" }, style)
  }
}

fn draw_group(edit frame: Frame, trip: Trip) {
  (mark, color) = match trip.stage {
    :descending => ("@", Color.usual)
    :completed | :climbed_out => ("✓", Color.green)
    :lifted_out => ("↑", Color.yellow)
    :stranded => ("!", Color.red)
  }

  frame.put(canyon_left + trip.cell, canyon_row, mark, Style { color, bold: true, reverse: true })
}
