// What a customer can rely on if a product is priced as the catalog says.
part of listings

// The "before" total is never more than the same packs would have cost at the shelf price on a day
// in the window, or under any offer on one of those days before this offer began.
pub proof fn before_is_never_inflated(
  pricing: Pricing,
  entry: ProductEntry,
  file: CatalogFile,
  offer: Offer,
  began: Int,
  date: Date,
  price: Price,
  packs: Packs,
) {
  spec lookback = lookback_of(entry, offer.terms, file)
  spec day = date.day_number()

  require is_pricing_of(pricing, entry, file)
  require file.offers.has(offer), applies_to(offer, entry.sku, file.date), lookback.began_on(began)
  require began - file.lookback_days <= day <= file.date.day_number()
  require was_price_on(entry.prices, price, day)

  // A renewal never shortens the window.
  claim began <= offer.from.day_number() by { prove lookback.runs.has(offer.run()) }
  claim pricing.basket(packs).before <= file.checkout.total(price, none, packs) by {
    before_is_lowest(lookback, pricing, began, day, price, none, packs)
  }

  claim every earlier in file.offers {
    if day < began and applies_to(earlier, entry.sku, date) {
      pricing.basket(packs).before <= file.checkout.total(price, earlier.terms, packs)
    }
  } by {
    prove lookback.runs.has(earlier.run())
    before_is_lowest(lookback, pricing, began, day, price, earlier.terms, packs)
  }
}

// A last day hasn't passed, and a customer who comes on any day up to it finds today's shelf price,
// and today's terms or none.
pub proof fn nothing_changes_until_last_day(
  pricing: Pricing,
  entry: ProductEntry,
  file: CatalogFile,
  visit: Date,
) {
  spec today = file.date.day_number()
  spec day = visit.day_number()

  require is_pricing_of(pricing, entry, file)

  claim is_within(today, pricing.unchanged_until)
  claim if today <= day and is_within(day, pricing.unchanged_until) {
    was_price_on(entry.prices, pricing.shelf_price, day)
      and (pricing.offer is none
        or any offer in file.offers { applies_to(offer, entry.sku, visit) })
      and every offer in file.offers {
        if applies_to(offer, entry.sku, visit) { pricing.offer == offer.terms }
      }
  }

  prove every run in runs_on(entry.sku, file.offers) {
    any offer in file.offers { offer.skus.has(entry.sku) and offer.run() == run }
  }

  prove every offer in file.offers {
    if offer.skus.has(entry.sku) { runs_on(entry.sku, file.offers).has(offer.run()) }
  }
}

// So if the catalog is read again on that day, every basket has the same total and "before" total.
pub proof fn totals_last_until_last_day(
  pricing: Pricing,
  later: Pricing,
  entry: ProductEntry,
  file: CatalogFile,
  visit: Date,
  packs: Packs,
) {
  spec today = file.date.day_number()
  spec day = visit.day_number()

  require is_pricing_of(pricing, entry, file), today <= day, is_within(day, pricing.unchanged_until)
  require is_pricing_of(later, entry, CatalogFile { ..file, date: visit })

  claim later.basket(packs) == pricing.basket(packs)

  nothing_changes_until_last_day(pricing, entry, file, visit)
  prove later.shelf_price == pricing.shelf_price and later.offer == pricing.offer
  if pricing.offer is some(terms) {
    before_lasts(lookback_of(entry, terms, file), pricing, later, visit.day_number(), packs)
  }
}
