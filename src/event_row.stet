// A row's cells and their rules, which are the same in a file and in a record.
part of event_file

pub type Column = id | customer | date | kind | edition | through | months | refunds

type Need = required | optional | unwanted

// A cell that would be ignored is unwanted, since it's probably a mistake, such as an upgrade meant
// to end early.
table Kind       | edition: Need | through: Need | months: Need | refunds: Need {
  trial          | :required     | :required     | :unwanted    | :unwanted
  payment        | :required     | :required     | :unwanted    | :unwanted
  upgrade        | :required     | :unwanted     | :unwanted    | :unwanted
  gift           | :required     | :unwanted     | :required    | :unwanted
  refund         | :unwanted     | :optional     | :unwanted    | :required
  failed_payment | :unwanted     | :unwanted     | :unwanted    | :unwanted
  cancel         | :unwanted     | :unwanted     | :unwanted    | :unwanted
}

fn Kind.need(self, column: Column) -> Need {
  match column {
    :id | :customer | :date | :kind => :required
    :edition => @edition
    :through => @through
    :months => @months
    :refunds => @refunds
  }
}

type Fault = missing | unwanted | before_date | under_a_month | past_calendar

fn Fault.message(self) -> error.Sentence {
  match self {
    :missing => "can't be empty"
    :unwanted => "must be empty for this kind of event"
    :before_date => "can't be before the date"
    :under_a_month => "must be at least 1"
    :past_calendar => "runs past the year 9999"
  }
}

data Row {
  id: Text,
  customer: u64,
  date: time.Date,
  kind: Kind,
  edition: Edition?,
  through: time.Date?,
  months: Int?,
  refunds: Text?,
}

Row is csv.Csv

fn Row.is_filled(self, column: Column) -> Bool {
  match column {
    :id => not @id.is_empty()
    :customer | :date | :kind => true
    :edition => @edition is not none
    :through => @through is not none
    :months => @months is not none
    :refunds => @refunds is not none
  }
}

// This goes only by the cell itself, the date and the kind, so it can be asked of a row whose later
// cells haven't been read yet. It's inline because loading asks it of every cell.
inline fn Row.fault(self, column: Column) -> Fault? {
  need = @kind.need(column)
  if not @is_filled(column) {
    return if need is :required { :missing } else { none }
  }

  if need is :unwanted { return :unwanted }

  // A refund's `through` is the last day that's kept, which may be any day.
  if column is :through and @kind is not :refund and @through is some(last) {
    if last < @date { return :before_date }
  }

  if column is :months and @months is some(months) {
    if months < 1 { return :under_a_month }
    if @date.plus_months(months) is none { return :past_calendar }
  }

  none
}

fn required_cell<T: Copy>(cell: T?) -> T { cell else panic("the row has no fault") }

fn Row.period(self) -> Span {
  Span { first: @date.day_number(), last: required_cell(@through).day_number() }
}

// A gift's months are counted on the calendar from its date, whenever its days come to be used.
fn Row.gifted_days(self) -> Size {
  time.days_between(@date, required_cell(@date.plus_months(required_cell(@months))))
}

fn Row.event(self) -> Event {
  proved require every column: Column { @fault(column) is none }

  claim never panics

  date = @date.day_number()
  fact: Fact = match @kind {
    :trial => :trial(Trial { days: @period(), edition: required_cell(@edition) })
    :payment => :payment(Payment { days: @period(), edition: required_cell(@edition), id: @id })
    :upgrade => :upgrade(Upgrade { date, edition: required_cell(@edition), id: @id })
    :gift =>
      :gift(Gift { date, edition: required_cell(@edition), day_count: @gifted_days(), id: @id })
    :refund => :refund(Refund {
      date,
      through: @through?.day_number() else history.keeps_nothing,
      charge: required_cell(@refunds),
    })
    :failed_payment => :failed_payment(date)
    :cancel => :cancel(date)
  }

  Event { customer: @customer, fact }
}
