// The last day on which something that's true today is still true. With none, it always will be.
import time { Date }

pub spec fn is_within(day: Int, last_day: Date?) -> Bool {
  if last_day is some(last) { day <= last.day_number() }
}

// Whether it holds on each day after today, up to the last, and doesn't on the next one.
pub spec fn is_last_day(last_day: Date?, today: Int, holds: fn(Int) -> Bool) -> Bool {
  lasts = every day: Int {
    if day > today and is_within(day, last_day) { holds(day) }
  }

  lasts
    and is_within(today, last_day)
    and if last_day is some(last) { not holds(last.day_number() + 1) }
}

pub fn earlier(a: Date?, b: Date?) -> Date? {
  claim result == a or result == b
  claim every day: Int {
    is_within(day, result) == (is_within(day, a) and is_within(day, b))
  }

  first = a else return b
  second = b else return a
  if first.day_number() <= second.day_number() { a } else { b }
}
