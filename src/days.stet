// Days and runs of days. A day is a number, so that the rules can add and compare them.
import time

pub type Day = time.DayNumber

pub const start_of_calendar: Day = -719_528  // 0000-01-01
pub const end_of_calendar: Day = 2_932_896   // 9999-12-31

// A run of days, which includes both of its ends.
pub data Span { first: Day, last: Day } where first <= last

Span is Ordered

pub fn Span.has(self, day: Int) -> Bool { @first <= day <= @last }

pub fn Span.size(self) -> Size { @last - @first + 1 }

// Returns the same days as unbroken runs, in order and with a gap after each.
pub fn merge(spans: [Span]) -> List<Span> {
  var runs = List<Span>()
  for span in spans.sorted() {
    if runs.last() is some(run) and span.first <= run.last + 1 {
      runs[runs.size - 1] = Span { first: run.first, last: max(run.last, span.last) }
    } else {
      runs.push(span)
    }
  }

  runs
}

// Returns the first `wanted` days, starting at `from`, that aren't taken. There are fewer only if
// the calendar runs out.
pub fn first_free(wanted: Size, from: Day, taken: [Span]) -> List<Span> {
  var free = List<Span>(), next: Int = from, left: Int = wanted
  for run in merge(taken) {
    if next < run.first and left > 0 {
      gap = Span { first: next, last: min(next + left, run.first) - 1 }
      free.push(gap)
      left -= gap.size()
    }

    next = max(next, run.last + 1)
  }

  if next <= end_of_calendar and left > 0 {
    free.push(Span { first: next, last: min(next + left - 1, end_of_calendar) })
  }

  free
}

// Returns the spans without any of their days that come after `last`.
pub fn through(spans: [Span], last: Day) -> List<Span> {
  spans
    .filter(span => span.first <= last)
    .map(span => Span { first: span.first, last: min(span.last, last) })
}

// A day that's in several spans counts once.
pub fn count(spans: [Span]) -> Int { merge(spans).sum(run => run.size()) }
