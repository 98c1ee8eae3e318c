// Reads the developer's CSV file of billing events. One bad row refuses the whole file, since
// skipping a row would silently give its customer the wrong verdict.
part event_entry

import csv
import error
import time
import ./book { Book }
import ./days { Span }
import ./edition { Edition }
import ./file_lines
import ./history { Event, Fact, Gift, Payment, Refund, Trial, Upgrade }

// Which of the optional columns each kind of event has. A refund's `through` may be left empty.
table Kind       | has_edition: Bool | has_through: Bool {
  trial          | true              | true
  payment        | true              | true
  upgrade        | true              | false
  gift           | true              | false
  refund         | false             | true
  failed_payment | false             | false
  cancel         | false             | false
}

data Row {
  id: Text,
  customer: u64,
  date: time.Date,
  kind: Kind,
  edition: Edition?,
  through: time.Date?,
  months: Int?,
  refunds: Text?,
}

Row is csv.Csv

pub const usual_header = "id,customer,date,kind,edition,through,months,refunds"

data BadCell { column: Text, message: error.Sentence }

fn missing(column: Str) -> BadCell { BadCell { column, message: "can't be empty" } }

fn unwanted(column: Str) -> BadCell {
  BadCell { column, message: "must be empty for this kind of event" }
}

fn Row.required_edition(self) -> Edition { @edition else fail missing("edition") }

fn Row.period(self) -> Span {
  first = @date.day_number()
  last = (@through else fail missing("through")).day_number()
  if last < first {
    fail BadCell { column: "through", message: "can't be before the date" }
  }

  Span { first, last }
}

// A gift's months are counted on the calendar from its date, whenever its days come to be used.
fn Row.gifted_days(self) -> Size {
  months = @months else fail missing("months")
  if months < 1 {
    fail BadCell { column: "months", message: "must be at least 1" }
  }

  end = @date.plus_months(months)
    else fail BadCell { column: "months", message: "runs past the year 9999" }
  time.days_between(@date, end)
}

// A cell that would be ignored is probably a mistake, such as an upgrade meant to end early.
fn Row.refuse_unwanted_cells(self) {
  if @edition is not none and not @kind.has_edition { fail unwanted("edition") }
  if @through is not none and not @kind.has_through { fail unwanted("through") }
  if @months is not none and @kind is not :gift { fail unwanted("months") }
  if @refunds is not none and @kind is not :refund { fail unwanted("refunds") }
}

fn Row.fact(self) -> Fact {
  if @id.is_empty() { fail missing("id") }
  @refuse_unwanted_cells()
  date = @date.day_number()
  match @kind {
    :trial => :trial(Trial { days: @period(), edition: @required_edition() })
    :payment => :payment(Payment { days: @period(), edition: @required_edition(), id: @id })
    :upgrade => :upgrade(Upgrade { date, edition: @required_edition(), id: @id })
    :gift => :gift(Gift { date, edition: @required_edition(), day_count: @gifted_days(), id: @id })
    :refund => :refund(Refund {
      date,
      through: @through?.day_number() else history.keeps_nothing,
      charge: @refunds else fail missing("refunds"),
    })
    :failed_payment => :failed_payment(date)
    :cancel => :cancel(date)
  }
}

// Whether the row would still be good, and mean something else, with text in this empty cell.
fn Row.may_have_lost(self, column: Str) -> Bool {
  column == "through" and @kind is :refund and @through is none
}

fn read_header(text: Str) -> csv.Reader {
  var reader = csv.named_reader(text, ',')
  reader.rename_columns(name => name.trim())
  for column in csv.column_names<Row>() {
    if not reader.names.has(column) {
      fail csv.RecordError { column, line: reader.line, message: "is missing from the header" }
    }
  }

  reader
}

// Returns the header's line, unless it names just the usual columns, in their usual order.
pub fn unusual_header_line(text: Str) -> Size? {
  checked = file_lines.checked(text)
  reader = read_header(checked)
  if reader.names.join(",") == usual_header { none } else { reader.line }
}

// A row may be repeated. But two different rows of one customer can't share an id, since only their
// order could say which to believe.
pub fn parse(text: Str) -> Book {
  checked = file_lines.checked(text)
  unfinished_line = file_lines.unfinished_line(text)
  var reader = read_header(checked), events = Book()
  while reader.next() {
    if reader.row.all(cell => cell.is_blank()) { continue }
    line = reader.line
    row = reader.decode<Row>(csv.RecordOptions { trim_cells: true })
    fact = row.fact() catch cell {
      fail csv.RecordError { column: cell.column, line, message: cell.message }
    }

    if line == unfinished_line and reader.names.last() is some(last) and row.may_have_lost(last) {
      fail file_lines.Damage.cut_off(line)
    }

    if events.add(row.id, Event { customer: row.customer, fact }, line) is some(first_line) {
      fail csv.RecordError {
        column: "id",
        line,
        message: "was used for a different event (line {first_line})",
      }
    }
  }

  events
}
