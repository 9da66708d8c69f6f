import ./catalog { soaps }
import ./deals { Percent }
import ./drafts { CatalogDraft, offer }
import ./shorthand { fixed_price, percent_off }

// A's last day, if it has this offer as well as its 30% off, which now runs until 15 January.
fn last_day_with(from: Str, until: Text?, percent: Percent = 30) -> Text? {
  var draft = soaps()
  draft.offers[0].until = "2027-01-15"
  products = draft.with_offer(offer(["A"], percent_off(percent), from, until)).read_products()
  products[0].pack.pricing.unchanged_until?.text()
}

test "a renewal moves the last day on, and an earlier one doesn't move it back" {
  expect last_day_with("2027-01-16", "2027-01-16") == "2027-01-16"
  expect last_day_with("2027-01-16", "9999-12-31") == "9999-12-31"
  expect last_day_with("2026-12-01", "2026-12-31") == "2027-01-15"
}

test "a renewal with no end leaves no last day" { expect last_day_with("2027-01-16", none) is none }

test "an offer after a gap, or with other terms, doesn't change the last day" {
  (from, percent) = each(("2027-01-17", 30), ("2027-01-16", 31))
  expect last_day_with(from, "2027-01-31", percent) == "2027-01-15"
  expect last_day_with(from, none, percent) == "2027-01-15"
}

test "the last day comes before two offers run at once, even with the same terms" {
  (from, last_day) = each(("2027-01-08", "2027-01-07"), ("2027-01-10", "2027-01-09"))

  percent = each(30, 31)
  expect last_day_with(from, each("2027-01-12", "2027-01-31"), percent) == last_day
  expect last_day_with(from, none, percent) == last_day
  expect last_day_with("2027-01-15", "2027-01-31", percent) == "2027-01-14"
}

test "a product has no last day if neither its price nor its offer will change" {
  next_day = CatalogDraft { ..soaps(), date: "2027-01-08" }
  expect next_day.read_products().all(product => product.pack.pricing.unchanged_until is none)
}

test "a product with no offer changes when one begins" {
  expect soaps().read_products()[1].pack.pricing.unchanged_until == Date.of(2027, 1, 7)
}

test "a clash is found up to the calendar's last day" {
  draft = soaps().with_offer(offer(["B"], fixed_price(1), "9999-12-31"))
  expect draft.read_products().map(product => product.clash_on) == [none, Date.of(9999, 12, 31)]
}
