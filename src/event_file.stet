// Reads the developer's CSV file of billing events. One bad row refuses the whole file, since
// skipping a row would silently give its customer the wrong verdict.
part event_entry, event_row

import cores
import csv
import error
import time
import ./days { Span }
import ./edition { Edition }
import ./file_lines { Lines }
import ./history { Event, Fact, Gift, Payment, Refund, Trial, Upgrade }
import ./parsed_file { ParsedFile }

pub const usual_header = "id,customer,date,kind,edition,through,months,refunds"

// Of a row's bad cells, the log names the leftmost of those with the lowest rank.
table log_rank(column: Column, fault: Fault) -> Int {
  :id      | _         => 0
  _        | :unwanted => 1
  :through | _         => 2
  _        | _         => 3
}

fn Row.refuse_bad_cells(self, line: Size) {
  claim if succeeds {
    every column: Column { @fault(column) is none }
  }

  bad_cells = Column.all.filter_map(column => (column, try @fault(column)))
  if bad_cells.min_by(cell => log_rank(cell.0, cell.1)) is some((column, fault)) {
    fail csv.RecordError { column: column.name, line, message: fault.message() }
  }
}

fn read_header(text: Str) -> csv.Reader {
  var reader = csv.named_reader(text, ',')
  reader.rename_columns(name => name.trim())
  for column in csv.column_names<Row>() {
    if not reader.names.has(column) {
      fail csv.RecordError { column, line: reader.line, message: "is missing from the header" }
    }
  }

  reader
}

// Returns the header's line, unless it names just the usual columns, in their usual order.
pub fn unusual_header_line(text: Str) -> Size? {
  lines = Lines.of(text)
  reader = read_header(lines.text)
  if reader.names.join(",") == usual_header { none } else { reader.line }
}

// A row may be repeated. But two different rows of one customer can't share an id, since only their
// order could say which to believe.
pub fn parse(text: Str) -> ParsedFile {
  lines = Lines.of(text)
  var reader = read_header(lines.text), events = ParsedFile()
  last_column = Column.from_name(reader.names.last() else panic("the header has its columns"))
  while reader.next() {
    if reader.row.all(cell => cell.is_blank()) { continue }
    line = reader.line
    row = reader.decode<Row>(csv.RecordOptions { trim_cells: true })
    row.refuse_bad_cells(line)
    is_optional = last_column is some(column) and row.kind.need(column) is :optional
    lines.refuse_cut_off_cell(line, is_optional)

    event = row.event()
    if events.add(row.id, event, line) is some(first_line) {
      fail csv.RecordError {
        column: "id",
        line,
        message: "was used for a different event (line {first_line})",
      }
    }
  }

  events
}

// Lets other tasks run meanwhile. Returns none if it's canceled.
pub fn parse_on_another_thread(text: Str) -> Frozen<ParsedFile>? {
  cores.compute(() => Frozen.of(parse(text)))
}
