// The size of every screen, and what they all draw in the same way.
import extra/tui { Frame, Style }

pub const width = 80
pub const height = 24

pub const faint = Style { dim: true }
pub const strong = Style { bold: true }
pub const contact_style = Style { color: :magenta, bold: true }
pub const exit_style = Style { color: :green, bold: true }
pub const warning_style = Style { color: :yellow, bold: true, reverse: true }

pub fn blank() -> Frame { Frame.new((width, height)) }

pub fn put_centered(edit frame: Frame, row: Int, text: Str, style: Style) {
  frame.put((width - text.char_count()) / 2, row, text, style)
}

// Lists keys, each with what it does, on the last row.
pub fn put_keys(edit frame: Frame, keys: [(Str, Str)], gap: Str = "  ") {
  frame.put(0, height - 1, " ", faint)
  for (key, action) in keys {
    frame.append(key, strong)
    frame.append(" {action}{gap}", faint)
  }
}
