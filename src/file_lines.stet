// Holds the events file to one whole row on each line. CSV asks for less, so it can't tell a row
// that's cut off, or hidden inside a cell, from a good file.
import csv

const spaces = ascii_set(" \t")

// Each case holds the number of the line on which the damaged row begins.
pub type Damage = cut_off(Size) | line_break_in_cell(Size)

pub Damage is Shown {
  fn text(self) -> Text {
    match self {
      :cut_off(line) =>
        "the last row may be cut off, on line {line} (if it's whole, end it with a line break)"
      :line_break_in_cell(line) =>
        "a cell has a line break inside it, on line {line} (look for a stray quote)"
    }
  }
}

fn has_unpaired_quote(line: Str) -> Bool { line.count(`"`) % 2 == 1 }

// Returns the number of the last line, if it has no line break.
pub fn unfinished_line(text: Str) -> Size? {
  if text.ends_with("\n") { none } else { text.count("\n") + 1 }
}

// Only a line break shows that the last cell is whole. Whether an empty one needs it depends on the
// row's kind, so event_file decides that.
fn needs_line_break(line: Str) -> Bool {
  last_cell = (line.cut_last(',').1 else line).trim()
  has_unpaired_quote(line) or not (last_cell.is_empty() or last_cell == `""`)
}

fn refuse_line_break_in_cell(line: Str, number: Size) {
  if not has_unpaired_quote(line) and not line.has('\r') { return }

  // A quote is left open, or has a CR inside it, unless CSV finds some other fault first.
  _ = csv.rows(line, ',') catch e {
    if e.kind is not :unclosed_quote { fail csv.ParseError { line: number, kind: e.kind } }
  }

  fail Damage.line_break_in_cell(number)
}

// Fails at the first damaged line. Lines of only spaces or tabs come back empty, so that a CSV
// reader skips them and still counts them.
pub fn checked(text: Str) -> Text {
  unfinished = unfinished_line(text)
  var kept = ""
  for index, line in text.lines() {
    if index + 1 == unfinished and needs_line_break(line) { fail Damage.cut_off(index + 1) }
    refuse_line_break_in_cell(line, index + 1)
    if not line.trim_chars(spaces).is_empty() { kept.add(line) }
    kept.push('\n')
  }

  kept
}
