// Days and runs of days. A day is a number, so that the rules can add and compare them.
import time

pub type Day = time.DayNumber

pub const end_of_calendar: Day = 2_932_896  // 9999-12-31

// A run of days, which includes both of its ends.
pub data Span { first: Day, last: Day } where first <= last

Span is Ordered

pub fn Span.has(self, day: Int) -> Bool { @first <= day <= @last }

// Returns the same days as unbroken runs, in order and with a gap after each.
pub fn merge(spans: [Span]) -> List<Span> {
  var runs = List<Span>()
  for span in spans.sorted() {
    if runs.last() is some(run) and span.first <= run.last + 1 {
      runs[runs.size - 1] = Span { first: run.first, last: max(run.last, span.last) }
    } else {
      runs.push(span)
    }
  }

  runs
}
