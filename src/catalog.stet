// Reads the digital team's catalog, checks that it makes sense, and works out what's in force on
// its date.
import json
import time { Date }
import ./catalog/format { CatalogFile, GroupEntry, Offer, ProductEntry, applies_to }
import ./catalog/listings {
  Listing, are_listings_of, is_pack_of, is_pricing_of, listings_of, lookback_of,
}
import ./catalog/offers { runs_on }
import ./catalog/refusals { Invalid, refuse_mistyped_skus, spells_skus_exactly }
import ./contents { Measure }
import ./deals { Deal }
import ./last_days { is_last_day }
import ./names { Name, name_key, repeated_keys }
import ./outlook { is_covered, is_first_clash, last_day_of }
import ./packs { Pack, PackClaim }
import ./ranges { Range }
import ./savings { Pricing }

pub data Product {
  pack: Pack,
  has_short_history: Bool,  // Its prices don't go back as far as its offer's window.
  clash_on: Date? = none,   // the first later day with two offers running on it
  claims: List<Deal>,
  pack_claims: List<PackClaim>,
}

// Products whose unit prices are compared.
pub data Category { name: Text, measure: Measure, products: List<Product> }

// Products that share a headline. They may be from any categories.
pub data Group {
  name: Text,
  products: List<Pricing>,
  claims: List<Deal>,
  mixed_claims: List<Deal>,
  range: Range?,  // none if it can't mix
}

pub data Catalog { date: Date, categories: List<Category>, groups: List<Group> }

// Whether the product has the entry's pack and all of its claims, each against the pack it names.
spec fn is_product_of(product: Product, entry: ProductEntry, file: CatalogFile) -> Bool {
  is_pack_of(product.pack, entry, file)
    and is_first_clash(product.clash_on, runs_on(entry.sku, file.offers), file.date.day_number())
    and product.claims == entry.claims
    and product.pack_claims.size == entry.better_value_than.size
    and every at, comparison in entry.better_value_than {
      product.pack_claims[at].percent == comparison.percent and any other in file.products {
        other.sku == comparison.sku
          and name_key(other.category) == name_key(entry.category)
          and is_pack_of(product.pack_claims[at].smaller, other, file)
      }
    }
}

fn product_of(
  entry: ProductEntry,
  listing: Listing,
  listings: Map<Text, Listing>,
  shared_names: Set<Text>,
) -> Product {
  pack_claims = entry.better_value_than.map(comparison => {
    other = listings.get(comparison.sku)
      else fail Invalid { sku: comparison.sku, problem: :unknown_sku }
    if other.category_key != listing.category_key {
      fail Invalid { sku: entry.sku, problem: :other_category }
    }

    is_name_shared = shared_names.has(name_key(other.pack.name))
    PackClaim { smaller: other.pack, is_name_shared, percent: comparison.percent }
  })

  Product {
    pack: listing.pack,
    has_short_history: listing.has_short_history,
    clash_on: listing.clash_on,
    claims: entry.claims,
    pack_claims,
  }
}

spec fn is_filed_in(category: Category, entry: ProductEntry, file: CatalogFile) -> Bool {
  name_key(category.name) == name_key(entry.category)
    and category.measure == entry.contents.unit.measure
    and any product in category.products { is_product_of(product, entry, file) }
}

// Whether each product is in the one category with its name, and nothing else is in any.
spec fn are_categories_of(categories: [Category], file: CatalogFile) -> Bool {
  categories.sum(category => category.products.size) == file.products.size
    and categories.all_distinct(category => name_key(category.name))
    and every entry in file.products {
      any category in categories { is_filed_in(category, entry, file) }
    }
}

fn categories_of(file: CatalogFile, listings: Map<Text, Listing>) -> List<Category> {
  proved require are_listings_of(listings, file)
  claim if succeeds { are_categories_of(result, file) }

  shared_names = repeated_keys(file.products.map(entry => entry.name))
  var categories = Map<Text, Category>()
  for at, entry in file.products {
    invariant categories.values().sum(category => category.products.size) == at
    invariant every key, category in categories { key == name_key(category.name) }
    invariant every done in file.products[..at] {
      categories.get(name_key(done.category)) is some(category)
        and is_filed_in(category, done, file)
    }

    listing = listings.get(entry.sku) else panic("every entry is listed")
    measure = entry.contents.unit.measure
    edit category = categories.get_or_insert(listing.category_key, Category {
      name: entry.category,
      measure,
      products: [],
    })

    if category.measure != measure { fail Invalid { sku: entry.sku, problem: :other_measure } }
    product = product_of(entry, listing, listings, shared_names)
    prove is_product_of(product, entry, file)
    category.products.push(product)
  }

  categories.values()
}

// Whether the group has two or more products, and this is a mixing offer that runs on them all.
spec fn mixes_group(offer: Offer, entry: GroupEntry, date: Date) -> Bool {
  offer.mix
    and entry.skus.any(sku => sku != entry.skus[0])
    and entry.skus.all(sku => applies_to(offer, sku, date))
}

// Whether one mixing offer has all of the group's products on the day with this number.
spec fn mixes_on(day: Int, entry: GroupEntry, offers: [Offer]) -> Bool {
  any offer in offers {
    offer.mix and offer.run().covers(day) and entry.skus.all(sku => offer.skus.has(sku))
  }
}

spec fn is_last_mixing_day(last_day: Date?, entry: GroupEntry, file: CatalogFile) -> Bool {
  opaque
  is_last_day(last_day, file.date.day_number(), day => mixes_on(day, entry, file.offers))
}

fn has_position(positions: Map<Text, Set<Size>>, sku: Name, at: Size) -> Bool {
  positions.get(sku) is some(found) and found.has(at)
}

// Whether these are the positions of the offers that will mix, for each SKU.
spec fn are_mixing_offers(positions: Map<Text, Set<Size>>, offers: [Offer], date: Date) -> Bool {
  every sku: Name, at: Size {
    has_position(positions, sku, at)
      == (at < offers.size and offers[at].will_mix(date) and offers[at].skus.has(sku))
  }
}

fn mixing_offers_by_sku(offers: [Offer], date: Date) -> Map<Text, Set<Size>> {
  claim are_mixing_offers(result, offers, date)

  var positions = Map<Text, Set<Size>>()
  for at, offer in offers {
    invariant are_mixing_offers(positions, offers[..at], date)

    if not offer.will_mix(date) { continue }
    spec earlier = positions
    for done, sku in offer.skus {
      invariant every other: Name, position: Size {
        has_position(positions, other, position)
          == (has_position(earlier, other, position)
            or (position == at and offer.skus[..done].has(other)))
      }

      positions.get_or_insert(sku, Set()).add(at)
    }
  }

  positions
}

// Returns the day before the group can no longer mix, or none if it always can.
fn last_mixing_day(
  entry: GroupEntry,
  file: CatalogFile,
  mixing_offers: Map<Text, Set<Size>>,
) -> Date? {
  proved require are_mixing_offers(mixing_offers, file.offers, file.date)
  claim is_last_mixing_day(result, entry, file)

  shared = (mixing_offers.get(entry.skus[0]) else Set()).keys()
    .filter(at => entry.skus.all(sku => has_position(mixing_offers, sku, at)))
  prove every at: Size {
    shared.has(at)
      == (at < file.offers.size
        and file.offers[at].will_mix(file.date)
        and entry.skus.all(sku => file.offers[at].skus.has(sku)))
  }

  runs = shared.map(at => file.offers[at].run())
  prove every day: Int {
    if day > file.date.day_number() { is_covered(runs, day) == mixes_on(day, entry, file.offers) }
  }

  last_day_of(runs, file.date.day_number())
}

spec fn is_range_of(range: Range?, entry: GroupEntry, file: CatalogFile) -> Bool {
  opaque
  found = range else return not file.offers.any(offer => mixes_group(offer, entry, file.date))
  had_other_offer = any listed in file.products {
    entry.skus.has(listed.sku) and lookback_of(listed, found.terms, file).counts_other_mixing()
  }

  found.checkout == file.checkout
    and found.had_other_offer == had_other_offer
    and is_last_mixing_day(found.last_day, entry, file)
    and any offer in file.offers {
      mixes_group(offer, entry, file.date) and offer.terms == found.terms
    }
}

// Returns none if the group can't mix.
fn range_of(
  entry: GroupEntry,
  products: [Pricing],
  file: CatalogFile,
  listings: Map<Text, Listing>,
  mixing_offers: Map<Text, Set<Size>>,
) -> Range? {
  proved require are_mixing_offers(mixing_offers, file.offers, file.date)
  proved require are_listings_of(listings, file) and entry.skus.all(sku => listings.has(sku))
  claim is_range_of(result, entry, file)
  claim if result is some(range) { range.products == products }

  // This keeps the proof quick.
  prove every sku in entry.skus {
    listings.get(sku) is some(listing) and every at, offer in file.offers {
      (offer.mix and applies_to(offer, sku, file.date)) == (listing.mixing?.offer_at == at)
    }
  }

  first = entry.skus[0]
  at = try listings.get(first)?.mixing?.offer_at
  is_shared = entry.skus.all(sku => listings.get(sku)?.mixing?.offer_at == at)
  if not is_shared or entry.skus.all(sku => sku == first) { return none }

  had_other_offer = entry.skus.any(sku => listings.get(sku)?.mixing?.had_other_offer == true)
  prove had_other_offer == any listed in file.products {
    entry.skus.has(listed.sku)
      and lookback_of(listed, file.offers[at].terms, file).counts_other_mixing()
  }

  Range {
    checkout: file.checkout,
    terms: file.offers[at].terms,
    products,
    had_other_offer,
    last_day: last_mixing_day(entry, file, mixing_offers),
  }
}

// Whether the group has all of the entry's claims, and just the products that it names.
spec fn is_group_of(group: Group, entry: GroupEntry, file: CatalogFile) -> Bool {
  has_every_sku = every sku in entry.skus { group.products.any(product => product.sku == sku) }
  has_no_others = every product in group.products {
    any listed in file.products {
      entry.skus.has(listed.sku) and is_pricing_of(product, listed, file)
    }
  }

  has_its_range = is_range_of(group.range, entry, file)
    and if group.range is some(range) { range.products == group.products }

  group.name == entry.name
    and group.claims == entry.claims
    and group.mixed_claims == entry.mixed_claims
    and has_every_sku
    and has_no_others
    and has_its_range
}

spec fn are_groups_of(groups: [Group], file: CatalogFile) -> Bool {
  groups.size == file.groups.size
    and every at, group in groups { is_group_of(group, file.groups[at], file) }
}

fn groups_of(file: CatalogFile, listings: Map<Text, Listing>) -> List<Group> {
  proved require are_listings_of(listings, file)
  claim if succeeds { are_groups_of(result, file) }

  mixing_offers = mixing_offers_by_sku(file.offers, file.date)
  var groups = List<Group>()
  for entry in file.groups {
    // This keeps the proof quick.
    invariant every at, group in groups { is_group_of(group, file.groups[at], file) }

    products = Set.of(entry.skus).map(sku => {
      listing = listings.get(sku) else fail Invalid { sku, problem: :unknown_sku }
      listing.pack.pricing
    })

    range = range_of(entry, products, file, listings, mixing_offers)
    group = Group {
      name: entry.name,
      products,
      claims: entry.claims,
      mixed_claims: entry.mixed_claims,
      range,
    }

    prove is_group_of(group, entry, file)
    groups.push(group)
  }

  groups
}

pub fn read(source: [u8]) -> Catalog {
  claim if succeeds {
    given = json.decode_strict<CatalogFile>(source)
    every offer in given.offers { spells_skus_exactly(offer, given.products) }
  }

  claim if succeeds {
    given = json.decode_strict<CatalogFile>(source)
    given.products.all_distinct(entry => entry.sku)
      and result.date == given.date
      and are_categories_of(result.categories, given)
      and are_groups_of(result.groups, given)
  }

  file = json.decode_strict<CatalogFile>(source)
  refuse_mistyped_skus(file)
  listings = listings_of(file)
  Catalog {
    date: file.date,
    categories: categories_of(file, listings),
    groups: groups_of(file, listings),
  }
}
