// The mistakes that get a catalog refused once it's been decoded, in the order that they're
// looked for.
import ../contents { Measure }
import ../deals { Deal }
import ../names { Name, name_key }
import ./categories { compares_within_category, measures_agree }
import ./format { CatalogFile, Offer, ProductEntry, applies_to }
import ./listings { Listing, can_be_priced }
import ./offers { are_running_offers, run_one_at_a_time }

pub type Problem =
  | mistyped_sku(meant: Text)
  | repeated_sku
  | unknown_sku
  | two_offers
  | repeated_date
  | pack_too_large
  | no_price
  | offer_too_big
  | other_measure
  | other_category

fn Problem.message(self) -> LogLine {
  match self {
    :mistyped_sku(meant) => "no product has this SKU, but one has {meant}"
    :repeated_sku => "two products have this SKU"
    :unknown_sku => "no product has this SKU"
    :two_offers => "two offers are running on it at once"
    :repeated_date => "it has two prices from the same date"
    :pack_too_large => "its pack holds more than 100,000 times the basis of its unit price"
    :no_price => "it has no price on the catalog's date"
    :offer_too_big => "its offer needs more packs than the checkout's max_packs"
    :other_measure => "its unit can't be compared with the others in its category"
    :other_category => "it's compared with a product in another category"
  }
}

pub data Refusal { sku: Text, problem: Problem }

pub fn Refusal.message(self) -> LogLine { "{@sku}: {@problem.message()}" }

// Whether no offer is lost to a product by the way that it spells the SKU.
pub spec fn spells_skus_exactly(offer: Offer, products: [ProductEntry]) -> Bool {
  every sku in offer.skus {
    products.any(entry => entry.sku == sku)
      or products.all(entry => name_key(entry.sku) != name_key(sku))
  }
}

// An offer that isn't running may name a product that's gone, but a slip there could inflate
// "antes".
fn refuse_mistyped_skus(file: CatalogFile, skus: Set<Name>) {
  proved require every sku: Name {
    skus.has(sku) == file.products.any(entry => entry.sku == sku)
  }

  claim succeeds == every offer in file.offers { spells_skus_exactly(offer, file.products) }

  unknown = Set.of(file.offers.flat_map(offer => offer.skus.filter(sku => not skus.has(sku))))
  prove every sku: Name {
    unknown.has(sku) == (not skus.has(sku) and file.offers.any(offer => offer.skus.has(sku)))
  }

  if unknown.is_empty() { return }

  var skus_by_key = Map<Text, Text>()
  for at, entry in file.products {
    invariant every key: Text {
      skus_by_key.has(key) == file.products[..at].any(done => name_key(done.sku) == key)
    }

    _ = skus_by_key.get_or_insert(name_key(entry.sku), entry.sku)
  }

  for sku in unknown {
    invariant every done in unknown { _rest.has(done) or not skus_by_key.has(name_key(done)) }

    if skus_by_key.get(name_key(sku)) is some(meant) {
      fail Refusal { sku, problem: :mistyped_sku(meant) }
    }
  }

  prove every sku in unknown { not skus_by_key.has(name_key(sku)) }
  prove every entry in file.products { skus_by_key.has(name_key(entry.sku)) }
}

fn refuse_repeated_skus(products: [ProductEntry]) {
  claim if succeeds { products.all_distinct(entry => entry.sku) }

  var seen = Set<Text>()
  for entry in products {
    if not seen.add(entry.sku) { fail Refusal { sku: entry.sku, problem: :repeated_sku } }
  }
}

fn refuse_bad_running_offers(file: CatalogFile, skus: Set<Name>) {
  claim if succeeds { run_one_at_a_time(file.offers, file.date) }

  var on_offer = Set<Text>()
  for at, offer in file.offers {
    invariant every sku: Name {
      on_offer.has(sku) == file.offers[..at].any(done => applies_to(done, sku, file.date))
    }

    if not offer.is_running(file.date) { continue }
    spec earlier = on_offer
    offered = Set.of(offer.skus)
    for sku in offered {
      invariant every other: Name {
        if offer.skus.has(other) and not _rest.has(other) {
          on_offer.has(other) and not earlier.has(other)
        } else {
          on_offer.has(other) == earlier.has(other)
        }
      }

      if not skus.has(sku) { fail Refusal { sku, problem: :unknown_sku } }
      if not on_offer.add(sku) { fail Refusal { sku, problem: :two_offers } }
    }
  }
}

pub fn refuse_bad_skus(file: CatalogFile) {
  claim if succeeds {
    file.products.all_distinct(entry => entry.sku)
      and run_one_at_a_time(file.offers, file.date)
      and every offer in file.offers { spells_skus_exactly(offer, file.products) }
  }

  skus = Set.of(file.products.map(entry => entry.sku))
  refuse_mistyped_skus(file, skus)
  if skus.size < file.products.size { refuse_repeated_skus(file.products) }
  refuse_bad_running_offers(file, skus)
}

// Returns what keeps a product from being priced, under the terms of its running offer or none.
fn pricing_problem(entry: ProductEntry, terms: Deal?, file: CatalogFile) -> Problem? {
  claim if result is none { can_be_priced(entry, file.date) }

  dates = Set.of(entry.prices.map(change => change.from))
  if dates.size < entry.prices.size { return :repeated_date }
  if entry.contents.parts() is none { return :pack_too_large }
  if entry.prices.all(change => change.from > file.date) { return :no_price }
  if terms is some(deal) and deal.packs() > file.checkout.max_packs { return :offer_too_big }
  none
}

pub fn refuse_bad_products(file: CatalogFile, running: Map<Text, Size>) {
  proved require are_running_offers(running, file)
  claim if succeeds { file.products.all(entry => can_be_priced(entry, file.date)) }

  for entry in file.products {
    terms = running.get(entry.sku).map(at => file.offers[at].terms)
    problem = pricing_problem(entry, terms, file) else continue
    fail Refusal { sku: entry.sku, problem }
  }
}

// Looks up a product that a comparison or a group names. Groups are checked by this as they're
// gathered, since a pass of their own would look up every member twice.
pub fn listing_or_refuse(listings: Map<Text, Listing>, sku: Name) -> read Listing {
  listings.get(sku) else fail Refusal { sku, problem: :unknown_sku }
}

pub fn refuse_bad_categories(products: [ProductEntry], listings: Map<Text, Listing>) {
  proved require every entry in products {
    listings.get(entry.sku)?.category_key == name_key(entry.category)
  }

  claim if succeeds {
    products.all(entry => compares_within_category(entry, listings))
  }

  claim if succeeds { measures_agree(products) }

  var measures = Map<Text, Measure>()
  for at, entry in products {
    invariant every done in products[..at] {
      listings.get(done.sku) is some(listing)
        and measures.get(listing.category_key) == done.contents.unit.measure
    }

    listing = listings.get(entry.sku) else never
    measure = entry.contents.unit.measure
    if measures.get_or_insert(listing.category_key, measure) != measure {
      fail Refusal { sku: entry.sku, problem: :other_measure }
    }

    for comparison in entry.better_value_than {
      other = listing_or_refuse(listings, comparison.sku)
      if other.category_key != listing.category_key {
        fail Refusal { sku: entry.sku, problem: :other_category }
      }
    }
  }
}
