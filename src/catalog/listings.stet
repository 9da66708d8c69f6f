// Prices each product on the catalog's date.
part guarantees

import time { Date }
import ../deals { Deal }
import ../history { price_on, was_price_on }
import ../last_days { is_last_day, is_within }
import ../lookback { Lookback, Run, before_is_lowest }
import ../money { Packs, Price }
import ../names { name_key }
import ../outlook { before_lasts, first_clash, is_first_clash, is_sold_on, last_unchanged_day }
import ../packs { Pack }
import ../savings { Pricing }
import ./format { CatalogFile, Offer, ProductEntry, applies_to }
import ./offers { are_running_offers, is_offer_on, runs_by_sku, runs_on }

// A product as it's sold today, before any claims about it.
pub data Listing {
  pack: Pack,
  category_key: Text,
  has_short_history: Bool,
  clash_on: Date?,
  mixing: Mixing?,
}

// A product's running offer, if it mixes. Offers with the same terms differ in their positions.
pub data Mixing { offer_at: Size, had_other_offer: Bool }

pub spec fn lookback_of(entry: ProductEntry, terms: Deal, file: CatalogFile) -> Lookback {
  Lookback {
    prices: entry.prices,
    runs: runs_on(entry.sku, file.offers),
    terms,
    days: file.lookback_days,
    today: file.date.day_number(),
  }
}

// Whether it has one price a day, and its last day is the one before it changes.
spec fn has_its_last_day(pricing: Pricing, entry: ProductEntry, file: CatalogFile) -> Bool {
  opaque
  runs = runs_on(entry.sku, file.offers)
  entry.prices.all_distinct(change => change.from)
    and is_last_day(pricing.unchanged_until, file.date.day_number(), day => {
      is_sold_on(day, entry.prices, runs, pricing.shelf_price, pricing.offer)
    })
}

// Whether the product is priced as the file says, on the file's date. A saving is measured against
// the lowest total from `lookback_days` before its offer began.
pub spec fn is_pricing_of(pricing: Pricing, entry: ProductEntry, file: CatalogFile) -> Bool {
  opaque
  today = file.date.day_number()
  has_its_offer = every offer in file.offers {
    if applies_to(offer, entry.sku, file.date) {
      pricing.offer == offer.terms and lookback_of(entry, offer.terms, file).measures(pricing)
    }
  }

  has_no_other_offer = file.offers.any(offer => applies_to(offer, entry.sku, file.date))
    or (pricing.offer is none
      and pricing.reference_price == pricing.shelf_price
      and pricing.past_offers.is_empty())

  pricing.sku == entry.sku
    and pricing.checkout == file.checkout
    and was_price_on(entry.prices, pricing.shelf_price, today)
    and has_its_offer
    and has_no_other_offer
    and has_its_last_day(pricing, entry, file)
}

pub spec fn is_pack_of(pack: Pack, entry: ProductEntry, file: CatalogFile) -> Bool {
  pack.name == entry.name
    and pack.parts == entry.contents.parts()
    and is_pricing_of(pack.pricing, entry, file)
}

spec fn is_mixing_of(mixing: Mixing?, entry: ProductEntry, file: CatalogFile) -> Bool {
  opaque
  is_found = every at, offer in file.offers {
    (offer.mix and applies_to(offer, entry.sku, file.date)) == (mixing?.offer_at == at)
  }

  is_found
    and if mixing is some(found) {
      found.offer_at < file.offers.size
        and found.had_other_offer
          == lookback_of(entry, file.offers[found.offer_at].terms, file).counts_other_mixing()
    }
}

spec fn is_listing_of(listing: Listing, entry: ProductEntry, file: CatalogFile) -> Bool {
  is_pack_of(listing.pack, entry, file)
    and listing.category_key == name_key(entry.category)
    and is_first_clash(listing.clash_on, runs_on(entry.sku, file.offers), file.date.day_number())
    and is_mixing_of(listing.mixing, entry, file)
}

// Whether its pack fits, and it has one price a day, from that date or earlier.
pub spec fn can_be_priced(entry: ProductEntry, date: Date) -> Bool {
  entry.contents.parts() is not none
    and entry.prices.all_distinct(change => change.from)
    and entry.prices.any(change => change.from.day_number() <= date.day_number())
}

fn listing_of(entry: ProductEntry, offer_at: Size?, runs: [Run], file: CatalogFile) -> Listing {
  proved require is_offer_on(offer_at, entry.sku, file.offers, file.date)
  proved require runs == runs_on(entry.sku, file.offers)
  proved require can_be_priced(entry, file.date)
  claim is_listing_of(result, entry, file)

  parts = entry.contents.parts() else never
  shelf_price = price_on(entry.prices, file.date) else never
  today = file.date.day_number()
  terms = offer_at.map(at => file.offers[at].terms)
  var pricing = Pricing {
    sku: entry.sku,
    checkout: file.checkout,
    shelf_price,
    reference_price: shelf_price,
    offer: none,
    unchanged_until: last_unchanged_day(today, entry.prices, runs, shelf_price, terms),
  }

  var has_short_history = false
  var mixing: Mixing? = none
  if offer_at is some(at) {
    running = file.offers[at]
    lookback = Lookback {
      prices: entry.prices,
      runs,
      terms: running.terms,
      days: file.lookback_days,
      today,
    }

    pricing = lookback.put_on_offer(pricing)
    has_short_history = lookback.has_short_history()
    if running.mix {
      mixing = Mixing { offer_at: at, had_other_offer: lookback.had_other_mixing_offer() }
    }
  }

  Listing {
    pack: Pack { name: entry.name, parts, pricing },
    category_key: name_key(entry.category),
    has_short_history,
    clash_on: first_clash(runs, today),
    mixing,
  }
}

// Whether these are the file's products by SKU, and no others.
pub spec fn are_listings_of(listings: Map<Text, Listing>, file: CatalogFile) -> Bool {
  has_every_entry = every entry in file.products {
    listings.get(entry.sku) is some(listing) and is_listing_of(listing, entry, file)
  }

  has_every_entry and every sku, listing in listings {
    any entry in file.products { entry.sku == sku and is_listing_of(listing, entry, file) }
  }
}

pub fn listings_of(file: CatalogFile, running: Map<Text, Size>) -> Map<Text, Listing> {
  proved require are_running_offers(running, file)
  proved require file.products.all_distinct(entry => entry.sku)
  proved require file.products.all(entry => can_be_priced(entry, file.date))
  claim are_listings_of(result, file)

  runs = runs_by_sku(file)
  var listings = Map<Text, Listing>()
  for at, entry in file.products {
    // These two make the proof quick.
    invariant every done in file.products[..at] {
      listings.get(done.sku) is some(listing) and is_listing_of(listing, done, file)
    }

    invariant every sku, _ in listings { file.products[..at].any(done => done.sku == sku) }

    listings[entry.sku] =
      listing_of(entry, running.get(entry.sku), runs.get(entry.sku) else [], file)
  }

  listings
}
