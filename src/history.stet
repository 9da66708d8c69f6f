// A product's shelf prices over time, and the price that a saving is measured against.
import time { Date, DayNumber }
import ./last_days { is_last_day }
import ./money { Price }

// A price holds from its date until the next change. A history may be in any order.
pub data PriceChange { from: Date, price: Price }

// Whether `change` set the shelf price on the day with this number.
spec fn is_in_force(history: [PriceChange], change: PriceChange, day: Int) -> Bool {
  change.from.day_number() <= day and every other in history {
    not (change.from.day_number() < other.from.day_number() <= day)
  }
}

// Whether this was the shelf price on that day.
pub spec fn was_price_on(history: [PriceChange], price: Price, day: Int) -> Bool {
  any change in history { change.price == price and is_in_force(history, change, day) }
}

// Whether the price is the lowest that the shelf had from `first_day` to `last_day`: it was the
// price on one of those days, and none of them had a lower one.
pub spec fn is_lowest_price(
  history: [PriceChange],
  price: Price,
  first_day: Int,
  last_day: Int,
) -> Bool {
  was_charged = any day in first_day..=last_day { was_price_on(history, price, day) }
  was_charged and every change in history {
    every day in first_day..=last_day {
      if is_in_force(history, change, day) { price <= change.price }
    }
  }
}

// Returns the change that set the price on that day, or none if the history starts later.
fn change_on(history: [PriceChange], day: Int) -> PriceChange? {
  claim match result {
    some(change) => history.has(change) and is_in_force(history, change, day)
    none => every change in history { change.from.day_number() > day }
  }

  history
    .filter(change => change.from.day_number() <= day)
    .max_by(change => change.from.day_number())
}

pub fn price_on(history: [PriceChange], date: Date) -> Price? {
  claim match result {
    some(price) => was_price_on(history, price, date.day_number())
    none => every change in history { change.from.day_number() > date.day_number() }
  }

  change_on(history, date.day_number())?.price
}

// Returns the lowest shelf price from `first_day` to `last_day`, or none if it had none on any day.
pub fn lowest_price(history: [PriceChange], first_day: Int, last_day: Int) -> Price? {
  claim if result is some(price) { is_lowest_price(history, price, first_day, last_day) }
  claim (result is none)
    == (first_day > last_day or history.all(change => change.from.day_number() > last_day))

  if first_day > last_day { return none }

  since = change_on(history, first_day)?.from.day_number() else first_day
  lowest = try history
    .filter(change => since <= change.from.day_number() <= last_day)
    .min_by(change => change.price)

  // It was the price on the day that it began, or else on the window's first day.
  prove was_price_on(history, lowest.price, max(lowest.from.day_number(), first_day))
  lowest.price
}

// Returns the day before today's shelf price rises or falls, or none if it never does.
pub fn last_day_before_new_price(history: [PriceChange], price: Price, today: DayNumber) -> Date? {
  proved require was_price_on(history, price, today)
  proved require history.all_distinct(change => change.from)
  claim is_last_day(result, today, day => was_price_on(history, price, day))

  next = history
    .filter(change => change.from.day_number() > today and change.price != price)
    .min_by(change => change.from.day_number())
  prove every day: Int {
    if today < day < (next?.from.day_number() else day + 1) { was_price_on(history, price, day) }
  } by {
    prove if today < day < (next?.from.day_number() else day + 1) {
      change_on(history, day) is some(change) and change.price == price
    }
  }

  next.map(change => Date.from_day_number(change.from.day_number() - 1))
}
