// A product's shelf prices over time, and the price that a saving is measured against.
import time { Date }
import ./money { Price }

// A price holds from its date until the next change. A history may be in any order.
pub data PriceChange { from: Date, price: Price }

// Whether `change` set the shelf price on the day with this number.
spec fn is_in_force(history: [PriceChange], change: PriceChange, day: Int) -> Bool {
  change.from.day_number() <= day and every other in history {
    not (change.from.day_number() < other.from.day_number() <= day)
  }
}

// Returns the change that set the price on that day, or none if the history starts later.
fn change_on(history: [PriceChange], day: Int) -> PriceChange? {
  claim match result {
    some(change) => history.has(change) and is_in_force(history, change, day)
    none => every change in history { change.from.day_number() > day }
  }

  history
    .filter(change => change.from.day_number() <= day)
    .max_by(change => change.from.day_number())
}

pub fn price_on(history: [PriceChange], date: Date) -> Price? {
  change_on(history, date.day_number())?.price
}

// Returns the lowest shelf price from `lookback_days` before an offer began up to `today`, or none
// if the product has no price yet.
pub fn reference_price(
  history: [PriceChange],
  offer_began: Date,
  lookback_days: Size,
  today: Date,
) -> Price? {
  spec opens = offer_began.day_number() - lookback_days

  // No day in the window had a lower price, and it's a price that the product really had.
  claim if result is some(reference) {
    every change in history {
      every day in opens..=today.day_number() {
        if is_in_force(history, change, day) { reference <= change.price }
      }
    }
  }

  claim if result is some(reference) { history.any(change => change.price == reference) }
  claim if offer_began.day_number() <= today.day_number() {
    (result is none) == history.all(change => change.from.day_number() > today.day_number())
  }

  first_day = offer_began.day_number() - lookback_days
  since = change_on(history, first_day)?.from.day_number() else first_day
  history
    .filter(change => since <= change.from.day_number() <= today.day_number())
    .min_by(change => change.price)?.price
}
