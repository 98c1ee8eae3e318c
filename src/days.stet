// Days and runs of days. A day is a number, so that the rules can add and compare them.
import time

pub type Day = time.DayNumber

pub const start_of_calendar: Day = -719_528  // 0000-01-01
pub const end_of_calendar: Day = 2_932_896   // 9999-12-31

// A run of days, which includes both of its ends.
pub data Span { first: Day, last: Day } where first <= last

Span is Ordered

pub fn Span.has(self, day: Int) -> Bool { @first <= day <= @last }

pub fn Span.size(self) -> Size { @last - @first + 1 }

pub spec fn covers(spans: [Span], day: Int) -> Bool {
  any span in spans { span.first <= day <= span.last }
}

pub spec fn are_apart(runs: [Span]) -> Bool {
  every j in 0..runs.size {
    every i in 0..j { runs[i].last + 1 < runs[j].first }
  }
}

// How many days the spans cover, up to and including `last`.
pub spec fn days_covered(spans: [Span], last: Int) -> Int {
  claim 0 <= result <= max(last - start_of_calendar + 1, 0)
  decreases last - start_of_calendar + 1

  if last < start_of_calendar { return 0 }
  days_covered(spans, last - 1) + (if covers(spans, last) { 1 } else { 0 })
}

// How many of the days from `first` through `last` the spans leave free.
pub spec fn days_free(spans: [Span], first: Int, last: Int) -> Int {
  claim result >= 0
  decreases last - first + 1

  if last < first { return 0 }
  days_free(spans, first, last - 1) + (if covers(spans, last) { 0 } else { 1 })
}

// Returns the same days as unbroken runs, in order and with a gap after each.
pub fn merge(spans: [Span]) -> List<Span> {
  claim every day: Int { covers(result, day) == covers(spans, day) }
  claim are_apart(result)

  sorted = spans.sorted()
  var runs = List<Span>()
  for at, span in sorted {
    invariant every day: Int { covers(runs, day) == covers(sorted[..at], day) }
    invariant every run in runs {
      every later in sorted[at..] { run.first <= later.first }
    }

    if runs.last() is some(run) and span.first <= run.last + 1 {
      runs[runs.size - 1] = Span { first: run.first, last: max(run.last, span.last) }
    } else {
      runs.push(span)
    }
  }

  runs
}

// Whether the runs cover each of the span's days.
pub fn Span.is_within(self, runs: [Span]) -> Bool {
  proved require are_apart(runs)

  claim result == every day in @first..=@last { covers(runs, day) }

  runs.first_where(run => run.has(@first)) is some(run) and @last <= run.last
}

pub spec fn is_among_first_free(wanted: Int, from: Int, taken: [Span], day: Int) -> Bool {
  from <= day <= end_of_calendar
    and not covers(taken, day)
    and days_free(taken, from, day) <= wanted
}

// Returns the first `wanted` days, starting at `from`, that aren't taken. There are fewer only if
// the calendar runs out.
pub fn first_free(wanted: Size, from: Day, taken: [Span]) -> List<Span> {
  claim every span in result { span.first >= from }
  claim result.sum(span => span.size()) <= wanted
  claim every day: Int {
    covers(result, day) == is_among_first_free(wanted, from, taken, day)
  }

  runs = merge(taken)
  var free = List<Span>(), next: Int = from, left: Int = wanted
  for at, run in runs {
    invariant next >= from, left >= 0, free.sum(span => span.size()) + left == wanted
    invariant next == if at == 0 { from } else { max(from, runs[at - 1].last + 1) }
    invariant left == max(wanted - days_free(taken, from, next - 1), 0)
    invariant every day: Int {
      covers(free, day) == (day < next and is_among_first_free(wanted, from, taken, day))
    }

    prove every day in next..run.first { not covers(runs, day) }
    prove every day in run.first..=run.last { covers(runs, day) }
    proof free_stretch(taken, from, next, run.first - 1)
    proof taken_stretch(taken, from, max(next, run.first), run.last)
    if next < run.first and left > 0 {
      gap = Span { first: next, last: min(next + left, run.first) - 1 }
      free.push(gap)
      left -= gap.size()
    }

    next = max(next, run.last + 1)
  }

  prove every day in next..=end_of_calendar { not covers(runs, day) }
  proof free_stretch(taken, from, next, end_of_calendar)
  if next <= end_of_calendar and left > 0 {
    free.push(Span { first: next, last: min(next + left - 1, end_of_calendar) })
  }

  free
}

// Returns the spans without any of their days that come after `last`.
pub fn through(spans: [Span], last: Day) -> List<Span> {
  claim every day: Int { covers(result, day) == (covers(spans, day) and day <= last) }

  spans
    .filter(span => span.first <= last)
    .map(span => Span { first: span.first, last: min(span.last, last) })
}

pub fn last_day(spans: [Span]) -> Day? {
  claim if result is some(last) { covers(spans, last) }
  claim every day: Int {
    if covers(spans, day) { result is some(last) and day <= last }
  }

  spans.map(span => span.last).max()
}

// A day that's in several spans counts once.
pub fn count(spans: [Span]) -> Int {
  claim result == days_covered(spans, end_of_calendar)

  runs = merge(spans)
  proof runs_add_up(runs, end_of_calendar)
  runs.sum(run => run.size())
}

// A run that comes after all the others adds just its own days.
proof fn last_run_adds(runs: [Span], run: Span, last: Int) {
  require every earlier in runs { earlier.last < run.first }

  claim days_covered(runs + [run], last)
    == days_covered(runs, last) + max(min(run.last, last) - run.first + 1, 0)
  decreases last - start_of_calendar + 1

  if last >= start_of_calendar { last_run_adds(runs, run, last - 1) }
}

proof fn runs_add_up(runs: [Span], last: Int) {
  require are_apart(runs), every run in runs { run.last <= last }

  claim days_covered(runs, last) == runs.sum(run => run.size())

  if runs.last() is some(run) {
    earlier = runs[..runs.size - 1]
    runs_add_up(earlier, last)
    last_run_adds(earlier, run, last)
  }
}

proof fn free_stretch(taken: [Span], from: Int, first: Int, last: Int) {
  require from <= first, every day in first..=last { not covers(taken, day) }

  claim every day in first..=last {
    days_free(taken, from, day) == days_free(taken, from, first - 1) + day - first + 1
  }

  decreases last - first + 1

  if first <= last { free_stretch(taken, from, first, last - 1) }
}

proof fn taken_stretch(taken: [Span], from: Int, first: Int, last: Int) {
  require from <= first, every day in first..=last { covers(taken, day) }

  claim if first <= last {
    days_free(taken, from, last) == days_free(taken, from, first - 1)
  }

  decreases last - first + 1

  if first <= last { taken_stretch(taken, from, first, last - 1) }
}
