// Days and runs of days. A day is a number, so that the rules can add and compare them.
import time

pub type Day = time.DayNumber

// A run of days, which includes both of its ends.
pub data Span { first: Day, last: Day } where first <= last

pub fn Span.has(self, day: Int) -> Bool { @first <= day <= @last }
