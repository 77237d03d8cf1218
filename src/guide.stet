// The page that explains how to play.
import extra/tui { Frame, Style }
import ./gauges { Severity, hut_interval }
import ./lane { contact_style, exit_style, severity_color }
import ./page { faint, put_keys, strong }
import ./river { flood_level }
import ./trip { completion_points, radio_wait, stranding_penalty }

// Writes a symbol in the margin, and lines of text beside it.
fn explain(edit frame: Frame, row: Int, symbol: Str, style: Style, lines: [Str]) {
  frame.put(7 - symbol.char_count(), row, symbol, style)
  for index, line in lines { frame.put(9, row + index, line, Style {}) }
}

fn bars(severity: Severity) -> Style { Style { color: severity_color(severity) } }

pub fn draw() -> Frame {
  var frame = page.blank()
  frame.put(1, 0, "The mountain", strong)
  explain(edit frame, 1, "▲", Style { color: :green }, [
    "A gauge. Its readings slide right at the water's speed. Bars in one",
    "column add up, once their streams have joined: the lowest row first.",
  ])
  explain(edit frame, 3, "▂▅▇", bars(:light), [
    "A bar's height is the rain. Its color is the runoff: the rain times",
    "the ground's wetness. This color is light, under {flood_level / 2}.",
  ])
  explain(edit frame, 5, "▂▅▇", bars(:heavy), [
    "Heavy. Two of these together make a flood, which is {flood_level} or more.",
  ])
  explain(edit frame, 6, "▂▅▇", bars(:flooding), ["A flood all by itself."])
  explain(edit frame, 7, "✕??", Style { color: :red }, [
    "A dead gauge. A hut phones in the missing readings every {hut_interval} minutes.",
  ])

  frame.put(1, 9, "The canyon", strong)
  explain(edit frame, 10, "@", Style { bold: true, reverse: true }, [
    "Your group. Water moves three to five times as fast as it does.",
  ])
  explain(edit frame, 11, "R", contact_style, [
    "Radio contact, the only place where a message arrives. A group waits",
    "here an extra {radio_wait} minutes for one. CONTINUE saves it that time.",
  ])
  explain(edit frame, 13, "E", exit_style, [
    "An exit, worth a few points. LEAVE sends a group nonstop to the next.",
  ])
  explain(edit frame, 14, "⚑", exit_style, [
    "A completed trip earns {completion_points}. A group that a flood strands costs {stranding_penalty}.",
  ])

  frame.put(1, 16, "The call", strong)
  explain(edit frame, 17, "", faint, [
    "At each R, ask whether they can reach the exit after the next R, or",
    "the finish. Rain that's still building will be worse by then.",
    "",
    "If no group ever goes on with a heavy or flooding bar above it or to",
    "its left, nobody will be stranded. But many of those bars are bluffs.",
  ])
  put_keys(edit frame, [("enter", "go on"), ("q", "quit")])
  frame
}
