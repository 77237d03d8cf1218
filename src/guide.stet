// The page that explains how to play.
import extra/tui { Frame, Style }
import ./gauges { Severity, hut_interval }
import ./lane { severity_color }
import ./page { contact_style, exit_style, faint, put_keys, strong, warning_style }
import ./river { flood_level }
import ./trip { completion_points, hold_limit, lifting_penalty, radio_wait, stranding_penalty }

// Symbols end just before the first of these columns, and their text begins in the second.
const margin_width = 7
const text_left = 9

// A label, which begins in a column of its own, and the lines of text beside it.
data Entry { left: Int, label: Text, style: Style, lines: List<Text> }

fn heading(title: Str, take lines: List<Text> = []) -> Entry {
  Entry { left: 1, label: title, style: strong, lines }
}

fn symbol(mark: Str, style: Style, take lines: List<Text>) -> Entry {
  Entry { left: margin_width - mark.char_count(), label: mark, style, lines }
}

fn bars(severity: Severity) -> Style { Style { color: severity_color(severity) } }

const entries: List<Entry> = [
  heading("The mountain"),
  symbol("▲", Style { color: :green }, [
    "A gauge. Its readings slide right at the water's speed. Bars in one",
    "column add up, once their streams have joined: the lowest row first.",
  ]),
  symbol("▂▅▇", bars(:light), [
    "A bar's height is the rain. Its color is the runoff: the rain times",
    "the ground's wetness. This color is light, under {flood_level / 2}.",
  ]),
  symbol("▂▅▇", bars(:heavy), [
    "Heavy. Two of these together make a flood, which is {flood_level} or more.",
  ]),
  symbol("▂▅▇", bars(:flooding), ["A flood all by itself."]),
  symbol("✕??", Style { color: :red }, [
    "A dead gauge. A hut phones in the missing readings every {hut_interval} minutes.",
  ]),

  heading("The canyon"),
  symbol("@", Style { bold: true, reverse: true }, [
    "Your group. Water moves three to five times as fast as it does.",
  ]),
  symbol("R", contact_style, [
    "Radio contact. A message arrives only here or at an H. A group waits",
    "an extra {radio_wait} minutes for one. CONTINUE saves it that time.",
  ]),
  symbol("H", contact_style, [
    "High ground. HOLD keeps a group safe here, or sends it nonstop to the",
    "next H. CONTINUE or LEAVE brings it down, even into a flood. When its",
    "holds total {hold_limit} minutes, it's lifted out, which costs {lifting_penalty}.",
  ]),
  symbol("E", exit_style, [
    "An exit, worth a few points. LEAVE sends a group nonstop to the next.",
  ]),
  symbol("⚑", exit_style, [
    "A full trip earns {completion_points}, less 1 per 2 min held. A stranding costs {stranding_penalty}.",
  ]),

  heading("The call:", [
    "Ask whether they can reach an H, the exit after the next R, or the",
    "finish. Rain that's still building will be worse by then.",
  ]),
  symbol("u", strong, ["Takes back your latest message. Once heard, it's usually too late."]),
  symbol("WARNING", warning_style, [
    "A heavy or flooding bar is above the group or to its left. Many are",
    "bluffs. Nobody is stranded if, while it shows, no group gives up its",
    "wait, hears CONTINUE, hears HOLD at an R, or comes down from a hold.",
  ]),
]

// Returns the row below the entry. Its first line starts further right if the label needs the room.
fn put_entry(edit frame: Frame, row: Int, entry: Entry) -> Int {
  frame.put(entry.left, row, entry.label, entry.style)
  first_left = max(text_left, entry.left + entry.label.char_count() + 1)
  for index, line in entry.lines {
    frame.put(if index == 0 { first_left } else { text_left }, row + index, line, Style {})
  }

  row + max(entry.lines.size, 1)
}

pub fn draw() -> Frame {
  var frame = page.blank(), row = 0
  for entry in entries { row = put_entry(edit frame, row, entry) }
  put_keys(edit frame, [("enter", "go on"), ("q", "quit")])
  frame
}
