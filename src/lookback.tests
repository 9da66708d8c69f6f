import time { Date }
import ./catalog { mixing_creams, soaps }
import ./checkout { Checkout }
import ./drafts { CatalogDraft, offer }
import ./shorthand { percent_off, second_item }

test "a running offer is measured against the lowest recent price" {
  expect soaps().read_products()[0].pack.pricing == Pricing {
    sku: "A",
    checkout: Checkout {},
    shelf_price: 25,
    reference_price: 20,
    offer: percent_off(30),
    unchanged_until: Date.of(2027, 1, 7),
  }

  shorter = CatalogDraft { ..soaps(), lookback_days: 4 }
  expect shorter.read_products()[0].pack.pricing.reference_price == 25
}

test "the window opens before the offer's first day, and not before the labels' date" {
  // The offer began on 1 January, so 2 December is the first day that counts.
  (rise, reference) = each(("2026-12-02", Price(25)), ("2026-12-03", Price(20)))
  var draft = soaps()
  draft.products[0].prices[1].from = rise
  expect draft.read_products()[0].pack.pricing.reference_price == reference
}

test "a history that starts inside the window is flagged" {
  (start, is_short) = each(("2026-12-02", false), ("2026-12-03", true))
  var draft = soaps()
  draft.products[0].prices[0].from = start
  expect draft.read_products()[0].has_short_history == is_short
}

test "a renewed offer needs a history from before its first day" {
  (until, is_short) = each(("2026-12-30", false), ("2026-12-31", true), ("2027-01-03", true))
  renewed = soaps().with_offer(offer(["A"], percent_off(30), "2026-06-15", until))
  expect renewed.read_products()[0].has_short_history == is_short
}

test "a range knows if another mixing offer counts toward any product's before totals" {
  // The window opens on 3 December, and B has had a price since the 10th.
  (sku, from, until, percent, mix, counts) = each(
    ("A", "2026-11-01", "2026-12-03", 5, true, true),
    ("A", "2026-11-01", "2026-12-03", 5, false, false),
    ("A", "2026-11-01", "2026-12-02", 5, true, false),
    ("A", "2027-01-03", "2027-01-06", 5, true, true),
    ("A", "2027-01-08", "2027-01-09", 5, true, false),
    ("A", "2026-12-20", "2026-12-31", 50, true, true),
    ("A", "2026-12-20", "2027-01-01", 50, true, false),  // a renewal
    ("B", "2026-12-10", "2027-01-01", 50, true, false),  // a launch, which counts against itself
    ("B", "2026-12-01", "2026-12-09", 5, true, false),
    ("B", "2026-12-01", "2026-12-10", 5, true, true),
    ("C", "2026-12-20", "2026-12-21", 5, true, false),
  )

  draft = mixing_creams().with_offer(offer([sku], second_item(percent), from, until, mix))
  expect draft.read().groups[0].range?.had_other_offer == counts
}
