// The page that explains how to play.
import extra/tui { Frame, Style }
import ./gauges { Severity, hut_interval }
import ./lane { severity_color }
import ./page { contact_style, exit_style, faint, put_keys, strong, warning_style }
import ./river { flood_level }
import ./trip { completion_points, hold_limit, lifting_penalty, radio_wait, stranding_penalty }

// Writes a symbol in the margin, and lines of text beside it.
fn explain(edit frame: Frame, row: Int, symbol: Str, style: Style, lines: [Str]) {
  frame.put(7 - symbol.char_count(), row, symbol, style)
  for index, line in lines { frame.put(9, row + index, line, Style {}) }
}

fn bars(severity: Severity) -> Style { Style { color: severity_color(severity) } }

pub fn draw() -> Frame {
  var frame = page.blank()
  frame.put(1, 0, "The mountain", strong)
  explain(edit frame, 1, "▲", Style { color: :green }, [
    "A gauge. Its readings slide right at the water's speed. Bars in one",
    "column add up, once their streams have joined: the lowest row first.",
  ])
  explain(edit frame, 3, "▂▅▇", bars(:light), [
    "A bar's height is the rain. Its color is the runoff: the rain times",
    "the ground's wetness. This color is light, under {flood_level / 2}.",
  ])
  explain(edit frame, 5, "▂▅▇", bars(:heavy), [
    "Heavy. Two of these together make a flood, which is {flood_level} or more.",
  ])
  explain(edit frame, 6, "▂▅▇", bars(:flooding), ["A flood all by itself."])
  explain(edit frame, 7, "✕??", Style { color: :red }, [
    "A dead gauge. A hut phones in the missing readings every {hut_interval} minutes.",
  ])

  frame.put(1, 8, "The canyon", strong)
  explain(edit frame, 9, "@", Style { bold: true, reverse: true }, [
    "Your group. Water moves three to five times as fast as it does.",
  ])
  explain(edit frame, 10, "R", contact_style, [
    "Radio contact. A message arrives only here or at an H. A group waits",
    "an extra {radio_wait} minutes for one. CONTINUE saves it that time.",
  ])
  explain(edit frame, 12, "H", contact_style, [
    "High ground. HOLD keeps a group safe here, or sends it nonstop to the",
    "next H. CONTINUE or LEAVE brings it down, even into a flood. When its",
    "holds total {hold_limit} minutes, it's lifted out, which costs {lifting_penalty}.",
  ])
  explain(edit frame, 15, "E", exit_style, [
    "An exit, worth a few points. LEAVE sends a group nonstop to the next.",
  ])
  explain(edit frame, 16, "⚑", exit_style, [
    "A full trip earns {completion_points}, less 1 per 2 min held. A stranding costs {stranding_penalty}.",
  ])

  frame.put(1, 17, "The call:", strong)
  frame.append(" Ask whether they can reach an H, the exit after the next R, or the", Style {})
  explain(edit frame, 18, "", faint, ["finish. Rain that's still building will be worse by then."])
  explain(edit frame, 19, "u", strong, [
    "Takes back your latest message. Once heard, it's usually too late.",
  ])
  explain(edit frame, 20, "WARNING", warning_style, [
    "A heavy or flooding bar is above the group or to its left. Many are",
    "bluffs. Nobody is stranded if, while it shows, no group gives up its",
    "wait, hears CONTINUE, hears HOLD at an R, or comes down from a hold.",
  ])
  put_keys(edit frame, [("enter", "go on"), ("q", "quit")])
  frame
}
