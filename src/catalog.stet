// Reads the digital team's catalog, checks that it makes sense, and works out what's in force on
// its date.
import json { Json }
import time { Date }
import unicode
import ./checkout { Checkout, lower_price_costs_no_more }
import ./contents { Contents, Measure }
import ./deals { Deal, Percent }
import ./history { PriceChange, is_lowest_price, price_on, reference_price, was_price_on }
import ./money { Packs, Price }
import ./packs { Pack, PackClaim }
import ./savings { Pricing }

pub type Name = Text where is_printable(it), "can't be blank or have control characters"

fn is_printable(text: Str) -> Bool {
  not unicode.trim(text).is_empty() and not text.chars.any(char => char.is_unsafe_to_print())
}

data CatalogFile {
  date: Date,
  lookback_days: Days = 30,
  checkout: Checkout = Checkout {},
  products: List<ProductEntry>,
  offers: List<Offer> = [],
  groups: List<GroupEntry> = [],
}

CatalogFile is Json

type Days = Size where it >= 1

data ProductEntry {
  sku: Name,
  name: Name,
  category: Name,
  contents: Contents,
  prices: List<PriceChange>,
  claims: List<Deal> = [],
  better_value_than: List<Comparison> = [],
}

data Comparison { sku: Name, percent: Percent? = none }

data GroupEntry { name: Name, skus: List<Name>, claims: List<Deal> = [] }
  where not skus.is_empty(), "a group needs at least one SKU"

// An offer runs on both of its dates.
data Offer { skus: List<Name>, from: Date, until: Date? = none, terms: Deal }
  where from <= (until else from), "until is before from"

fn Offer.is_running(self, date: Date) -> Bool { @from <= date <= (@until else date) }

pub data Product {
  pack: Pack,
  has_short_history: Bool,  // Its prices don't go back as far as its offer's window.
  claims: List<Deal>,
  pack_claims: List<PackClaim>,
}

// Products whose unit prices are compared.
pub data Category { name: Text, measure: Measure, products: List<Product> }

// Products that share a headline. They may be from any categories.
pub data Group { name: Text, products: List<Pricing>, claims: List<Deal> }

pub data Catalog { date: Date, categories: List<Category>, groups: List<Group> }

pub table Problem | message: LogLine {
  repeated_sku    | "two products have this SKU"
  unknown_sku     | "no product has this SKU"
  no_price        | "it has no price on the catalog's date"
  repeated_date   | "it has two prices from the same date"
  pack_too_large  | "its pack holds more than 100,000 times the basis of its unit price"
  other_measure   | "its unit can't be compared with the others in its category"
  other_category  | "it's compared with a product in another category"
  two_offers      | "two offers are running on it at once"
  offer_too_big   | "its offer needs more packs than the checkout's max_packs"
}

pub data Invalid { sku: Text, problem: Problem }

// An offer without its list of SKUs, which may be long.
data RunningOffer { from: Date, terms: Deal }

spec fn applies_to(offer: Offer, sku: Name, date: Date) -> Bool {
  offer.skus.has(sku)
    and offer.from.day_number() <= date.day_number()
    and if offer.until is some(last) { date.day_number() <= last.day_number() }
}

// Whether this is the one offer that's running on a product, or none if there isn't one.
spec fn is_offer_on(running: RunningOffer?, sku: Name, offers: [Offer], date: Date) -> Bool {
  (running is not none) == offers.any(offer => applies_to(offer, sku, date))
    and every offer in offers {
      if applies_to(offer, sku, date) {
        running is some(found) and found.from == offer.from and found.terms == offer.terms
      }
    }
}

fn running_offers(file: CatalogFile) -> Map<Text, RunningOffer> {
  claim if succeeds { file.products.all_distinct(entry => entry.sku) }
  claim if succeeds {
    every sku: Name { is_offer_on(result.get(sku), sku, file.offers, file.date) }
  }

  var skus = Set<Text>()
  for entry in file.products {
    if skus.has(entry.sku) { fail Invalid { sku: entry.sku, problem: :repeated_sku } }
    skus.add(entry.sku)
  }

  var running = Map<Text, RunningOffer>()
  for at, offer in file.offers {
    invariant every sku: Name {
      is_offer_on(running.get(sku), sku, file.offers[..at], file.date)
    }

    if not offer.is_running(file.date) { continue }
    spec earlier = running
    offered = Set.of(offer.skus)
    for sku in offered {
      invariant every other: Name {
        if offer.skus.has(other) and not _rest.has(other) {
          not earlier.has(other)
            and running.get(other) == RunningOffer { from: offer.from, terms: offer.terms }
        } else {
          running.get(other) == earlier.get(other)
        }
      }

      if not skus.has(sku) { fail Invalid { sku, problem: :unknown_sku } }
      if running.has(sku) { fail Invalid { sku, problem: :two_offers } }
      running[sku] = RunningOffer { from: offer.from, terms: offer.terms }
    }
  }

  running
}

// A product as it's sold today, before any claims about it.
data Listing { pack: Pack, category_key: Text, has_short_history: Bool }

// Whether the product is priced as the file says, on the file's date. A saving is measured against
// the lowest shelf price from `lookback_days` before its offer began.
spec fn is_pricing_of(pricing: Pricing, entry: ProductEntry, file: CatalogFile) -> Bool {
  today = file.date.day_number()
  has_its_offer = every offer in file.offers {
    if applies_to(offer, entry.sku, file.date) {
      opens = offer.from.day_number() - file.lookback_days
      pricing.offer == offer.terms
        and is_lowest_price(entry.prices, pricing.reference_price, opens, today)
    }
  }

  has_no_other_offer = file.offers.any(offer => applies_to(offer, entry.sku, file.date))
    or (pricing.offer is none and pricing.reference_price == pricing.shelf_price)

  pricing.sku == entry.sku
    and pricing.checkout == file.checkout
    and was_price_on(entry.prices, pricing.shelf_price, today)
    and has_its_offer
    and has_no_other_offer
}

// The "before" total is never more than the same packs would have cost on a day in the window.
pub proof fn before_is_never_inflated(
  pricing: Pricing,
  entry: ProductEntry,
  file: CatalogFile,
  offer: Offer,
  day: Int,
  price: Price,
  packs: Packs,
) {
  require is_pricing_of(pricing, entry, file)
  require file.offers.has(offer), applies_to(offer, entry.sku, file.date)
  require offer.from.day_number() - file.lookback_days <= day <= file.date.day_number()
  require was_price_on(entry.prices, price, day)
  claim pricing.basket(packs).before <= file.checkout.total(price, none, packs)

  lower_price_costs_no_more(file.checkout, pricing.reference_price, price, packs)
}

fn listing_of(entry: ProductEntry, offer: RunningOffer?, file: CatalogFile) -> Listing {
  proved require is_offer_on(offer, entry.sku, file.offers, file.date)
  claim if succeeds { is_pricing_of(result.pack.pricing, entry, file) }

  sku = entry.sku
  if Set.of(entry.prices.map(change => change.from)).size < entry.prices.size {
    fail Invalid { sku, problem: :repeated_date }
  }

  parts = entry.contents.parts() else fail Invalid { sku, problem: :pack_too_large }
  shelf_price = price_on(entry.prices, file.date) else fail Invalid { sku, problem: :no_price }
  var pricing = Pricing {
    sku,
    checkout: file.checkout,
    shelf_price,
    reference_price: shelf_price,
    offer: none,
  }

  var has_short_history = false
  if offer is some(running) {
    if running.terms.packs() > file.checkout.max_packs {
      fail Invalid { sku, problem: :offer_too_big }
    }

    pricing.offer = running.terms
    pricing.reference_price = reference_price(
      entry.prices, running.from, file.lookback_days, file.date,
    ) else panic("a product that has a price has a reference price")
    has_short_history =
      entry.prices.all(change => time.days_between(change.from, running.from) < file.lookback_days)
  }

  Listing {
    pack: Pack { name: entry.name, parts, pricing },
    category_key: unicode.name_key(entry.category),
    has_short_history,
  }
}

fn product_of(entry: ProductEntry, listing: Listing, listings: Map<Text, Listing>) -> Product {
  pack_claims = entry.better_value_than.map(comparison => {
    other = listings.get(comparison.sku)
      else fail Invalid { sku: comparison.sku, problem: :unknown_sku }
    if other.category_key != listing.category_key {
      fail Invalid { sku: entry.sku, problem: :other_category }
    }

    PackClaim { smaller: other.pack, percent: comparison.percent }
  })

  Product {
    pack: listing.pack,
    has_short_history: listing.has_short_history,
    claims: entry.claims,
    pack_claims,
  }
}

fn categories_of(entries: [ProductEntry], listings: Map<Text, Listing>) -> List<Category> {
  var categories = Map<Text, Category>()
  for entry in entries {
    listing = listings.get(entry.sku) else panic("every entry is listed")
    measure = entry.contents.unit.measure
    edit category = categories.get_or_insert(listing.category_key, Category {
      name: entry.category,
      measure,
      products: [],
    })

    if category.measure != measure { fail Invalid { sku: entry.sku, problem: :other_measure } }
    category.products.push(product_of(entry, listing, listings))
  }

  categories.values()
}

fn group_of(entry: GroupEntry, listings: Map<Text, Listing>) -> Group {
  products = Set.of(entry.skus).map(sku => {
    listing = listings.get(sku) else fail Invalid { sku, problem: :unknown_sku }
    listing.pack.pricing
  })

  Group { name: entry.name, products, claims: entry.claims }
}

pub fn read(source: [u8]) -> Catalog {
  file = json.decode_strict<CatalogFile>(source)
  offers = running_offers(file)
  var listings = Map<Text, Listing>()
  for entry in file.products {
    listings[entry.sku] = listing_of(entry, offers.get(entry.sku), file)
  }

  Catalog {
    date: file.date,
    categories: categories_of(file.products, listings),
    groups: file.groups.map(entry => group_of(entry, listings)),
  }
}
