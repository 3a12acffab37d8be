// Lays out text that came from a service, so that a reader can tell just what it says.
import unicode { Align }

// A wider cell sticks out of its column, or one long id would be paid for again in every row.
const widest_column = 50

// Returns a line for each row, with its cells in columns. Those without an alignment go left.
pub fn columns(rows: [List<Text>], alignments: [Align]) -> Text {
  shown = rows.map(row => row.map(cell => legible(cell)))
  var widths = List<Int>()
  for row in shown {
    widths.grow_to(row.size, 0)
    for at, cell in row {
      width = unicode.display_width(cell)
      if width <= widest_column { widths[at] = max(widths[at], width) }
    }
  }

  var lines = ""
  for row in shown {
    padded = List.filled_by(row.size, at => match alignments.get(at) else Align.left {
      :left => unicode.pad_end(row[at], widths[at])
      :right => unicode.pad_start(row[at], widths[at])
    })

    lines.add("{padded.join("  ").trim_end()}\n")
  }

  lines
}

// Returns the text as it is, or as a JSON string if a reader could otherwise take it for another.
pub fn legible(text: Str) -> Text {
  // Two spaces would look like the end of a column.
  has_plain_spaces = text.trim() == text and not text.contains("  ")
  if has_plain_spaces and text.chars.all(c => is_visible(c)) and not text.starts_with(`"`) {
    return text
  }

  var quoted = `"`
  for c in text.chars {
    if c is '"' | '\\' {
      quoted.add("\\{c}")
    } else if is_visible(c) {
      quoted.push_char(c)
    } else {
      for unit in "{c}".to_utf16() { quoted.add("\\u{Int(unit).hex(4)}") }
    }
  }

  quoted + `"`
}

fn is_visible(c: Char) -> Bool {
  unicode.is_printable(c) and not unicode.is_default_ignorable(c)
}
