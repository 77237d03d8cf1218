// Reads what has been drawn, as a player would.
import extra/tui { Color, Frame, Run }

// Returns what's in each column of a row.
pub fn cells(runs: [Run]) -> List<(Char, Color)> {
  runs.flat_map(run => run.text.chars.map(char => (char, run.style.color)))
}

// Judges by the picture alone: is there a yellow or red bar above this row's group or to its left?
pub fn shows_warning_above(frame: Frame, row: Int) -> Bool {
  group = frame.text().lines()[row].char_list().find('@') else panic("the group isn't drawn")
  frame.runs()[row - 3..row].any(runs => {
    cells(runs)
      .first_items(group + 1)
      .any(((char, color)) => char is '▁'..='█' and color is :yellow | :red)
  })
}
