fn date(text: Str) -> Date { Date.read(text) else panic("not a date") }
fn change(from: Str, price: Price) -> PriceChange { PriceChange { from: date(from), price } }

// For an offer that began on 1 January, seen on the 7th. Its window opens on 2 December.
fn reference(history: [PriceChange]) -> Price? {
  lowest_price(history, date("2026-12-02").day_number(), date("2027-01-07").day_number())
}

test "a price holds from its date until the next change, in a history of any order" {
  history = [change("2027-01-05", 120), change("2099-01-01", 1), change("2026-06-01", 100)]
  expect price_on(history, date("2026-05-31")) is none
  expect price_on(history, date("2027-01-04")) == 100
  expect price_on(history, date("2027-01-05")) == 120
}

test "a rise counts only if it held for the whole window" {
  expect reference([change("2026-06-01", 100), change("2026-12-03", 120)]) == 100
  expect reference([change("2026-06-01", 100), change("2026-12-02", 120)]) == 120
}

test "a dip of one day counts, and so does a cut during the offer" {
  before = change("2026-06-01", 100)
  expect reference([before, change("2026-12-10", 70), change("2026-12-11", 100)]) == 70
  expect reference([before, change("2027-01-07", 90)]) == 90
  expect reference([before, change("2027-01-08", 90)]) == 100
}

test "a short history is used as far as it goes" {
  expect reference([change("2027-01-03", 100)]) == 100
  expect reference([change("2027-01-08", 100)]) is none
  expect reference([]) is none
}

type Offset = Int where 0 <= it <= 60

test "it's the lowest of the prices on each day of the window" (changes: Map<Offset, Price>) {
  start = date("2026-11-20")
  history = changes.map((offset, price) => {
    PriceChange { from: start.plus_days(offset) else panic("a near date"), price }
  })

  days = date("2026-12-02").through(date("2027-01-07"))
  expect reference(history) == days.filter_map(day => price_on(history, day)).min()
}
