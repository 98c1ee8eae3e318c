// Reads one event from cells that the backend sent, by the events file's rules.
part of event_file

// A column that's left out is an empty cell.
pub type Cells = Map<Column, List<u8>>

// An event that's fit to record. `row` is its line in the journal, without the line break.
pub type Entry { pub readonly id: Text, pub readonly event: Event, pub readonly row: Text }

pub type BadEntry = bad_id | bad_customer | bad_cell(customer: u64, id: Text, column: Column)

data Cell<T> { value: T }

Cell<T: csv.Csv> is csv.Csv

// Goes through CSV, so that a value can be spelled in just the ways that it can in the file.
fn optional<T: csv.Csv + Owned + Copy>(cells: Cells, column: Column) -> T? fails Column {
  bytes = try cells.get(column)
  if bytes.is_empty() { return none }
  if not bytes.all(byte => byte is '!'..='~') { fail column }

  var file = "value\n"
  csv.add_exact_row(edit file, [bytes.utf8_lossy()], ',')
  decoded = csv.decode<Cell<T>>(file, ',') catch _ { fail column }
  (decoded.first() else fail column).value
}

fn required<T: csv.Csv + Owned + Copy>(cells: Cells, column: Column) -> T fails Column {
  optional<T>(cells, column) else fail column
}

// Fails with the first column whose cell is missing, invalid or unwanted. So each is checked before
// the next is read.
fn row_of(id: Str, customer: u64, cells: Cells) -> Row fails Column {
  claim if succeeds {
    every column: Column { result.fault(column) is none }
  }

  date = required<time.Date>(cells, :date)
  kind = required<Kind>(cells, :kind)
  var row = Row {
    id,
    customer,
    date,
    kind,
    edition: none,
    through: none,
    months: none,
    refunds: none,
  }

  for column in Column.all {
    match column {
      :id | :customer | :date | :kind => {}
      :edition => row.edition = optional<Edition>(cells, column)
      :through => row.through = optional<time.Date>(cells, column)
      :months => row.months = optional<Int>(cells, column)
      :refunds => row.refunds = optional<Text>(cells, column)
    }

    if row.fault(column) is not none { fail column }
  }

  row
}

fn Row.line(self) -> Text {
  var writer = csv.Writer.for_programs(',', line_ending: :lf)
  writer.use_header(csv.column_names<Row>())
  writer.write_record(self) catch _ { panic("a row has a cell for each of its columns") }
  writer.take_text().trim_suffix("\n")
}

pub fn Entry.of(cells: Cells) -> Entry fails BadEntry {
  id = required<Text>(cells, :id) catch _ { fail :bad_id }
  customer = required<u64>(cells, :customer) catch _ { fail :bad_customer }
  row = row_of(id, customer, cells) catch column { fail :bad_cell(customer, id, column) }
  Entry { id, event: row.event(), row: row.line() }
}
