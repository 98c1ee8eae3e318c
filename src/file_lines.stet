// Holds the events file to one whole row on each line. CSV asks for less, so it can't tell a row
// that's cut off, or hidden inside a cell, from a good file.
import csv

const spaces = ascii_set(" \t")

// Each case holds the number of the line on which the damaged row begins.
type Damage = cut_off(Size) | line_break_in_cell(Size)

Damage is Shown {
  fn text(self) -> Text {
    match self {
      :cut_off(line) =>
        "the last row may be cut off, on line {line} (if it's whole, end it with a line break)"
      :line_break_in_cell(line) =>
        "a cell has a line break inside it, on line {line} (look for a stray quote)"
    }
  }
}

// Most lines have no quote, and looking for one is quicker than counting.
fn has_unpaired_quote(line: Str) -> Bool { line.has('"') and line.count(`"`) % 2 == 1 }

pub type Lines {
  // Lines of only spaces or tabs are empty here, so that a CSV reader skips them and still counts
  // them.
  pub readonly text: Text,
  unfinished: Size?,  // the number of the last line, if it has no line break
}

// Only a line break shows that a row's last cell is whole. So the unfinished line is refused if
// that cell has text in it, which could have gone on, or if it's optional, and could have had some.
fn Lines.refuse_cut_off_text(self, line: Str, number: Size) {
  if number != @unfinished { return }
  last_cell = (line.cut_last(',').1 else line).trim()
  if has_unpaired_quote(line) or not (last_cell.is_empty() or last_cell == `""`) {
    fail Damage.cut_off(number)
  }
}

// The second half has to wait until the row has been read, since it depends on the row's kind.
pub fn Lines.refuse_cut_off_cell(self, number: Size, is_optional: Bool) {
  if number == @unfinished and is_optional { fail Damage.cut_off(number) }
}

fn refuse_line_break_in_cell(line: Str, number: Size) {
  if not has_unpaired_quote(line) and not line.has('\r') { return }

  // A quote is left open, or has a CR inside it, unless CSV finds some other fault first.
  _ = csv.rows(line, ',') catch e {
    if e.kind is not :unclosed_quote { fail csv.ParseError { line: number, kind: e.kind } }
  }

  fail Damage.line_break_in_cell(number)
}

// Fails at the first damaged line.
pub fn Lines.of(file: Str) -> Lines {
  lines = file.lines()
  var checked = Lines { text: "", unfinished: if file.ends_with("\n") { none } else { lines.size } }
  checked.text.reserve(file.size + 1)
  for index, line in lines {
    checked.refuse_cut_off_text(line, index + 1)
    refuse_line_break_in_cell(line, index + 1)
    if not line.trim_chars(spaces).is_empty() { checked.text.add(line) }
    checked.text.push('\n')
  }

  checked
}
