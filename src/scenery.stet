// The picture at the top of the cards: rain on the mountain, and sun on the canyon.
import extra/tui { Frame, Style }

const clouds = [
  `         .--.   .-~~~-.  .--.`,
  `      .-(    '-(       )(    )-.`,
  `     (___.___________.______.___)`,
]

const sun = [` \ | /`, `-- O --`, ` / | \`]

const land_top = 4

const land = [
  `                   /\`,
  `            /\    /  \/\`,
  `         __/  \  /      \___`,
  `      __/      \/   ^       \_____      ___`,
  `   __/   ^               ^        \____/   \_______         _______`,
  `__/          ^    ^                   ^    ^       |       |   ^   \____`,
  `     ^                  ^     ^                 ^  |       |            \_`,
  `                                                    \_____/`,
]

// The stream, as the column and row of each step from the summit to the canyon.
const stream = [
  (20, 6),
  (21, 7),
  (22, 7),
  (23, 8),
  (26, 9),
  (27, 9),
  (28, 9),
  (31, 9),
  (32, 9),
  (33, 10),
  (34, 10),
  (35, 10),
  (38, 10),
  (39, 10),
  (40, 10),
  (41, 11),
  (42, 11),
  (43, 11),
  (46, 11),
  (47, 11),
  (48, 11),
  (49, 11),
]

fn put_lines(edit frame: Frame, column: Int, row: Int, lines: [Str], style: Style) {
  for index, line in lines { frame.put(column, row + index, line, style) }
}

// Rain falls a row with each beat, until it meets the land.
fn draw_rain(edit frame: Frame, beat: Int) {
  for column in 7..31 {
    ground = land.find_where(line => line.get(column) is some(byte) and byte != ' ')
      else panic("there's land under the clouds")
    for row in clouds.size..land_top + ground {
      if (column * column + row - beat).floor_mod(3) == 0 and column % 2 == 1 {
        frame.put(column, row, "'", Style { color: :cyan, bold: true })
      }
    }
  }
}

// `beat` counts up to move the water.
pub fn draw(edit frame: Frame, beat: Int) {
  put_lines(edit frame, 0, 0, clouds, Style {})
  put_lines(edit frame, 52, 1, sun, Style { color: :yellow, bold: true })
  put_lines(edit frame, 0, land_top, land, Style { color: :green })
  draw_rain(edit frame, beat)
  for step, (column, row) in stream {
    is_surge = (step - beat).floor_mod(stream.size) < 3
    frame.put(column, row, if is_surge { "≈" } else { "~" }, Style { color: :cyan, bold: is_surge })
  }

  frame.put(53, 10, "i i i", Style { color: :red, bold: true })
  frame.put(74, 10, if beat % 4 < 2 { "~ ~ ~ " } else { " ~ ~ ~" }, Style { color: :cyan })
}
