// Reads the digital team's catalog, checks that it makes sense, and works out what's in force on
// its date.
import json
import time { Date }
import ./catalog/format { CatalogFile, GroupEntry, Offer, ProductEntry, applies_to }
import ./catalog/refusals { Invalid, refuse_mistyped_skus, spells_skus_exactly }
import ./contents { Measure }
import ./deals { Deal }
import ./history { price_on, was_price_on }
import ./last_days { is_last_day, is_within }
import ./lookback { Lookback, Run, before_is_lowest }
import ./money { Packs, Price }
import ./names { Name, name_key, repeated_keys }
import ./outlook {
  before_lasts, first_clash, is_covered, is_first_clash, is_sold_on, last_day_of,
  last_unchanged_day,
}
import ./packs { Pack, PackClaim }
import ./ranges { Range }
import ./savings { Pricing }

pub data Product {
  pack: Pack,
  has_short_history: Bool,  // Its prices don't go back as far as its offer's window.
  clash_on: Date? = none,   // the first later day with two offers running on it
  claims: List<Deal>,
  pack_claims: List<PackClaim>,
}

// Products whose unit prices are compared.
pub data Category { name: Text, measure: Measure, products: List<Product> }

// Products that share a headline. They may be from any categories.
pub data Group {
  name: Text,
  products: List<Pricing>,
  claims: List<Deal>,
  mixed_claims: List<Deal>,
  range: Range?,  // none if it can't mix
}

pub data Catalog { date: Date, categories: List<Category>, groups: List<Group> }

// Whether this is the position of the one offer that's running on a product, or none if none is.
spec fn is_offer_on(running: Size?, sku: Name, offers: [Offer], date: Date) -> Bool {
  (if running is some(at) { at < offers.size })
    and every at, offer in offers { applies_to(offer, sku, date) == (running == at) }
}

fn running_offers(file: CatalogFile) -> Map<Text, Size> {
  claim if succeeds { file.products.all_distinct(entry => entry.sku) }
  claim if succeeds {
    every sku: Name { is_offer_on(result.get(sku), sku, file.offers, file.date) }
  }

  var skus = Set<Text>()
  for entry in file.products {
    if skus.has(entry.sku) { fail Invalid { sku: entry.sku, problem: :repeated_sku } }
    skus.add(entry.sku)
  }

  var running = Map<Text, Size>()
  for at, offer in file.offers {
    invariant every sku: Name {
      is_offer_on(running.get(sku), sku, file.offers[..at], file.date)
    }

    if not offer.is_running(file.date) { continue }
    spec earlier = running
    offered = Set.of(offer.skus)
    for sku in offered {
      invariant every other: Name {
        if offer.skus.has(other) and not _rest.has(other) {
          not earlier.has(other) and running.get(other) == at
        } else {
          running.get(other) == earlier.get(other)
        }
      }

      if not skus.has(sku) { fail Invalid { sku, problem: :unknown_sku } }
      if running.has(sku) { fail Invalid { sku, problem: :two_offers } }
      running[sku] = at
    }
  }

  running
}

spec fn runs_on(sku: Name, offers: [Offer]) -> [Run] {
  offers.filter(offer => offer.skus.has(sku)).map(offer => offer.run())
}

fn runs_by_sku(file: CatalogFile) -> Map<Text, List<Run>> {
  claim every sku: Name { (result.get(sku) else []) == runs_on(sku, file.offers) }

  var runs = Map<Text, List<Run>>()
  for at, offer in file.offers {
    invariant every sku: Name { (runs.get(sku) else []) == runs_on(sku, file.offers[..at]) }

    spec earlier = runs
    run = offer.run()
    offered = Set.of(offer.skus)
    for sku in offered {
      invariant every other: Name {
        if offer.skus.has(other) and not _rest.has(other) {
          (runs.get(other) else []) == (earlier.get(other) else []) + [run]
        } else {
          runs.get(other) == earlier.get(other)
        }
      }

      runs.get_or_insert(sku, []).push(run)
    }
  }

  runs
}

// A product as it's sold today, before any claims about it.
data Listing {
  pack: Pack,
  category_key: Text,
  has_short_history: Bool,
  clash_on: Date?,
  mixing: Mixing?,
}

// A product's running offer, if it mixes. Offers with the same terms differ in their positions.
data Mixing { offer_at: Size, had_other_offer: Bool }

spec fn lookback_of(entry: ProductEntry, terms: Deal, file: CatalogFile) -> Lookback {
  Lookback {
    prices: entry.prices,
    runs: runs_on(entry.sku, file.offers),
    terms,
    days: file.lookback_days,
    today: file.date.day_number(),
  }
}

// Whether it has one price a day, and its last day is the one before it changes.
spec fn has_its_last_day(pricing: Pricing, entry: ProductEntry, file: CatalogFile) -> Bool {
  opaque
  runs = runs_on(entry.sku, file.offers)
  entry.prices.all_distinct(change => change.from)
    and is_last_day(pricing.last_day, file.date.day_number(), day => {
      is_sold_on(day, entry.prices, runs, pricing.shelf_price, pricing.offer)
    })
}

// Whether the product is priced as the file says, on the file's date. A saving is measured against
// the lowest total from `lookback_days` before its offer began.
spec fn is_pricing_of(pricing: Pricing, entry: ProductEntry, file: CatalogFile) -> Bool {
  today = file.date.day_number()
  has_its_offer = every offer in file.offers {
    if applies_to(offer, entry.sku, file.date) {
      pricing.offer == offer.terms and lookback_of(entry, offer.terms, file).measures(pricing)
    }
  }

  has_no_other_offer = file.offers.any(offer => applies_to(offer, entry.sku, file.date))
    or (pricing.offer is none
      and pricing.reference_price == pricing.shelf_price
      and pricing.past_offers.is_empty())

  pricing.sku == entry.sku
    and pricing.checkout == file.checkout
    and was_price_on(entry.prices, pricing.shelf_price, today)
    and has_its_offer
    and has_no_other_offer
    and has_its_last_day(pricing, entry, file)
}

// The "before" total is never more than the same packs would have cost at the shelf price on a day
// in the window, or under any offer on one of those days before this offer began.
pub proof fn before_is_never_inflated(
  pricing: Pricing,
  entry: ProductEntry,
  file: CatalogFile,
  offer: Offer,
  began: Int,
  date: Date,
  price: Price,
  packs: Packs,
) {
  spec lookback = lookback_of(entry, offer.terms, file)
  spec day = date.day_number()

  require is_pricing_of(pricing, entry, file)
  require file.offers.has(offer), applies_to(offer, entry.sku, file.date), lookback.began_on(began)
  require began - file.lookback_days <= day <= file.date.day_number()
  require was_price_on(entry.prices, price, day)

  // A renewal never shortens the window.
  claim began <= offer.from.day_number() by { prove lookback.runs.has(offer.run()) }
  claim pricing.basket(packs).before <= file.checkout.total(price, none, packs) by {
    before_is_lowest(lookback, pricing, began, day, price, none, packs)
  }

  claim every earlier in file.offers {
    if day < began and applies_to(earlier, entry.sku, date) {
      pricing.basket(packs).before <= file.checkout.total(price, earlier.terms, packs)
    }
  } by {
    prove lookback.runs.has(earlier.run())
    before_is_lowest(lookback, pricing, began, day, price, earlier.terms, packs)
  }
}

// A last day hasn't passed, and a customer who comes on any day up to it finds today's shelf price,
// and today's terms or none.
pub proof fn nothing_changes_until_last_day(
  pricing: Pricing,
  entry: ProductEntry,
  file: CatalogFile,
  visit: Date,
) {
  spec today = file.date.day_number()
  spec day = visit.day_number()

  require is_pricing_of(pricing, entry, file)

  claim is_within(today, pricing.last_day)
  claim if today <= day and is_within(day, pricing.last_day) {
    was_price_on(entry.prices, pricing.shelf_price, day)
      and (pricing.offer is none
        or any offer in file.offers { applies_to(offer, entry.sku, visit) })
      and every offer in file.offers {
        if applies_to(offer, entry.sku, visit) { pricing.offer == offer.terms }
      }
  }

  prove every run in runs_on(entry.sku, file.offers) {
    any offer in file.offers { offer.skus.has(entry.sku) and offer.run() == run }
  }

  prove every offer in file.offers {
    if offer.skus.has(entry.sku) { runs_on(entry.sku, file.offers).has(offer.run()) }
  }
}

// So if the catalog is read again on that day, every basket has the same total and "before" total.
pub proof fn totals_last_until_last_day(
  pricing: Pricing,
  later: Pricing,
  entry: ProductEntry,
  file: CatalogFile,
  visit: Date,
  packs: Packs,
) {
  spec today = file.date.day_number()
  spec day = visit.day_number()

  require is_pricing_of(pricing, entry, file), today <= day, is_within(day, pricing.last_day)
  require is_pricing_of(later, entry, CatalogFile { ..file, date: visit })

  claim later.basket(packs) == pricing.basket(packs)

  nothing_changes_until_last_day(pricing, entry, file, visit)
  prove later.shelf_price == pricing.shelf_price and later.offer == pricing.offer
  if pricing.offer is some(terms) {
    before_lasts(lookback_of(entry, terms, file), pricing, later, visit.day_number(), packs)
  }
}

spec fn is_pack_of(pack: Pack, entry: ProductEntry, file: CatalogFile) -> Bool {
  pack.name == entry.name
    and pack.parts == entry.contents.parts()
    and is_pricing_of(pack.pricing, entry, file)
}

spec fn is_mixing_of(mixing: Mixing?, entry: ProductEntry, file: CatalogFile) -> Bool {
  opaque
  is_found = every at, offer in file.offers {
    (offer.mix and applies_to(offer, entry.sku, file.date)) == (mixing?.offer_at == at)
  }

  is_found
    and if mixing is some(found) {
      found.offer_at < file.offers.size
        and found.had_other_offer
          == lookback_of(entry, file.offers[found.offer_at].terms, file).counts_other_mixing()
    }
}

spec fn is_listing_of(listing: Listing, entry: ProductEntry, file: CatalogFile) -> Bool {
  is_pack_of(listing.pack, entry, file)
    and listing.category_key == name_key(entry.category)
    and is_first_clash(listing.clash_on, runs_on(entry.sku, file.offers), file.date.day_number())
    and is_mixing_of(listing.mixing, entry, file)
}

fn listing_of(entry: ProductEntry, offer_at: Size?, runs: [Run], file: CatalogFile) -> Listing {
  proved require is_offer_on(offer_at, entry.sku, file.offers, file.date)
  proved require runs == runs_on(entry.sku, file.offers)
  claim if succeeds { is_listing_of(result, entry, file) }

  sku = entry.sku
  if Set.of(entry.prices.map(change => change.from)).size < entry.prices.size {
    fail Invalid { sku, problem: :repeated_date }
  }

  parts = entry.contents.parts() else fail Invalid { sku, problem: :pack_too_large }
  shelf_price = price_on(entry.prices, file.date) else fail Invalid { sku, problem: :no_price }
  today = file.date.day_number()
  terms = offer_at.map(at => file.offers[at].terms)
  var pricing = Pricing {
    sku,
    checkout: file.checkout,
    shelf_price,
    reference_price: shelf_price,
    offer: none,
    last_day: last_unchanged_day(today, entry.prices, runs, shelf_price, terms),
  }

  var has_short_history = false
  var mixing: Mixing? = none
  if offer_at is some(at) {
    running = file.offers[at]
    if running.terms.packs() > file.checkout.max_packs {
      fail Invalid { sku, problem: :offer_too_big }
    }

    lookback = Lookback {
      prices: entry.prices,
      runs,
      terms: running.terms,
      days: file.lookback_days,
      today,
    }

    pricing = lookback.put_on_offer(pricing)
    has_short_history = lookback.has_short_history()
    if running.mix {
      mixing = Mixing { offer_at: at, had_other_offer: lookback.had_other_mixing_offer() }
    }
  }

  Listing {
    pack: Pack { name: entry.name, parts, pricing },
    category_key: name_key(entry.category),
    has_short_history,
    clash_on: first_clash(runs, today),
    mixing,
  }
}

// Whether these are the file's products by SKU, and no others.
spec fn are_listings_of(listings: Map<Text, Listing>, file: CatalogFile) -> Bool {
  has_every_entry = every entry in file.products {
    listings.get(entry.sku) is some(listing) and is_listing_of(listing, entry, file)
  }

  has_every_entry and every sku, listing in listings {
    any entry in file.products { entry.sku == sku and is_listing_of(listing, entry, file) }
  }
}

fn listings_of(file: CatalogFile) -> Map<Text, Listing> {
  claim if succeeds { file.products.all_distinct(entry => entry.sku) }
  claim if succeeds { are_listings_of(result, file) }

  offers = running_offers(file)
  runs = runs_by_sku(file)
  var listings = Map<Text, Listing>()
  for at, entry in file.products {
    // These two make the proof quick.
    invariant every done in file.products[..at] {
      listings.get(done.sku) is some(listing) and is_listing_of(listing, done, file)
    }

    invariant every sku, _ in listings { file.products[..at].any(done => done.sku == sku) }

    listings[entry.sku] =
      listing_of(entry, offers.get(entry.sku), runs.get(entry.sku) else [], file)
  }

  listings
}

// Whether the product has the entry's pack and all of its claims, each against the pack it names.
spec fn is_product_of(product: Product, entry: ProductEntry, file: CatalogFile) -> Bool {
  is_pack_of(product.pack, entry, file)
    and is_first_clash(product.clash_on, runs_on(entry.sku, file.offers), file.date.day_number())
    and product.claims == entry.claims
    and product.pack_claims.size == entry.better_value_than.size
    and every at, comparison in entry.better_value_than {
      product.pack_claims[at].percent == comparison.percent and any other in file.products {
        other.sku == comparison.sku
          and name_key(other.category) == name_key(entry.category)
          and is_pack_of(product.pack_claims[at].smaller, other, file)
      }
    }
}

fn product_of(
  entry: ProductEntry,
  listing: Listing,
  listings: Map<Text, Listing>,
  shared_names: Set<Text>,
) -> Product {
  pack_claims = entry.better_value_than.map(comparison => {
    other = listings.get(comparison.sku)
      else fail Invalid { sku: comparison.sku, problem: :unknown_sku }
    if other.category_key != listing.category_key {
      fail Invalid { sku: entry.sku, problem: :other_category }
    }

    is_name_shared = shared_names.has(name_key(other.pack.name))
    PackClaim { smaller: other.pack, is_name_shared, percent: comparison.percent }
  })

  Product {
    pack: listing.pack,
    has_short_history: listing.has_short_history,
    clash_on: listing.clash_on,
    claims: entry.claims,
    pack_claims,
  }
}

spec fn is_filed_in(category: Category, entry: ProductEntry, file: CatalogFile) -> Bool {
  name_key(category.name) == name_key(entry.category)
    and category.measure == entry.contents.unit.measure
    and any product in category.products { is_product_of(product, entry, file) }
}

// Whether each product is in the one category with its name, and nothing else is in any.
spec fn are_categories_of(categories: [Category], file: CatalogFile) -> Bool {
  categories.sum(category => category.products.size) == file.products.size
    and categories.all_distinct(category => name_key(category.name))
    and every entry in file.products {
      any category in categories { is_filed_in(category, entry, file) }
    }
}

fn categories_of(file: CatalogFile, listings: Map<Text, Listing>) -> List<Category> {
  proved require are_listings_of(listings, file)
  claim if succeeds { are_categories_of(result, file) }

  shared_names = repeated_keys(file.products.map(entry => entry.name))
  var categories = Map<Text, Category>()
  for at, entry in file.products {
    invariant categories.values().sum(category => category.products.size) == at
    invariant every key, category in categories { key == name_key(category.name) }
    invariant every done in file.products[..at] {
      categories.get(name_key(done.category)) is some(category)
        and is_filed_in(category, done, file)
    }

    listing = listings.get(entry.sku) else panic("every entry is listed")
    measure = entry.contents.unit.measure
    edit category = categories.get_or_insert(listing.category_key, Category {
      name: entry.category,
      measure,
      products: [],
    })

    if category.measure != measure { fail Invalid { sku: entry.sku, problem: :other_measure } }
    product = product_of(entry, listing, listings, shared_names)
    prove is_product_of(product, entry, file)
    category.products.push(product)
  }

  categories.values()
}

// Whether the group has two or more products, and this is a mixing offer that runs on them all.
spec fn mixes_group(offer: Offer, entry: GroupEntry, date: Date) -> Bool {
  offer.mix
    and entry.skus.any(sku => sku != entry.skus[0])
    and entry.skus.all(sku => applies_to(offer, sku, date))
}

// Whether one mixing offer has all of the group's products on the day with this number.
spec fn mixes_on(day: Int, entry: GroupEntry, offers: [Offer]) -> Bool {
  any offer in offers {
    offer.mix and offer.run().covers(day) and entry.skus.all(sku => offer.skus.has(sku))
  }
}

spec fn is_last_mixing_day(last_day: Date?, entry: GroupEntry, file: CatalogFile) -> Bool {
  opaque
  is_last_day(last_day, file.date.day_number(), day => mixes_on(day, entry, file.offers))
}

fn has_position(positions: Map<Text, Set<Size>>, sku: Name, at: Size) -> Bool {
  positions.get(sku) is some(found) and found.has(at)
}

// Whether these are the positions of the offers that will mix, for each SKU.
spec fn are_mixing_offers(positions: Map<Text, Set<Size>>, offers: [Offer], date: Date) -> Bool {
  every sku: Name, at: Size {
    has_position(positions, sku, at)
      == (at < offers.size and offers[at].will_mix(date) and offers[at].skus.has(sku))
  }
}

fn mixing_offers_by_sku(offers: [Offer], date: Date) -> Map<Text, Set<Size>> {
  claim are_mixing_offers(result, offers, date)

  var positions = Map<Text, Set<Size>>()
  for at, offer in offers {
    invariant are_mixing_offers(positions, offers[..at], date)

    if not offer.will_mix(date) { continue }
    spec earlier = positions
    for done, sku in offer.skus {
      invariant every other: Name, position: Size {
        has_position(positions, other, position)
          == (has_position(earlier, other, position)
            or (position == at and offer.skus[..done].has(other)))
      }

      positions.get_or_insert(sku, Set()).add(at)
    }
  }

  positions
}

// Returns the day before the group can no longer mix, or none if it always can.
fn last_mixing_day(
  entry: GroupEntry,
  file: CatalogFile,
  mixing_offers: Map<Text, Set<Size>>,
) -> Date? {
  proved require are_mixing_offers(mixing_offers, file.offers, file.date)
  claim is_last_mixing_day(result, entry, file)

  shared = (mixing_offers.get(entry.skus[0]) else Set()).keys()
    .filter(at => entry.skus.all(sku => has_position(mixing_offers, sku, at)))
  prove every at: Size {
    shared.has(at)
      == (at < file.offers.size
        and file.offers[at].will_mix(file.date)
        and entry.skus.all(sku => file.offers[at].skus.has(sku)))
  }

  runs = shared.map(at => file.offers[at].run())
  prove every day: Int {
    if day > file.date.day_number() { is_covered(runs, day) == mixes_on(day, entry, file.offers) }
  }

  last_day_of(runs, file.date.day_number())
}

spec fn is_range_of(range: Range?, entry: GroupEntry, file: CatalogFile) -> Bool {
  opaque
  found = range else return not file.offers.any(offer => mixes_group(offer, entry, file.date))
  had_other_offer = any listed in file.products {
    entry.skus.has(listed.sku) and lookback_of(listed, found.terms, file).counts_other_mixing()
  }

  found.checkout == file.checkout
    and found.had_other_offer == had_other_offer
    and is_last_mixing_day(found.last_day, entry, file)
    and any offer in file.offers {
      mixes_group(offer, entry, file.date) and offer.terms == found.terms
    }
}

// Returns none if the group can't mix.
fn range_of(
  entry: GroupEntry,
  products: [Pricing],
  file: CatalogFile,
  listings: Map<Text, Listing>,
  mixing_offers: Map<Text, Set<Size>>,
) -> Range? {
  proved require are_mixing_offers(mixing_offers, file.offers, file.date)
  proved require are_listings_of(listings, file) and entry.skus.all(sku => listings.has(sku))
  claim is_range_of(result, entry, file)
  claim if result is some(range) { range.products == products }

  // This keeps the proof quick.
  prove every sku in entry.skus {
    listings.get(sku) is some(listing) and every at, offer in file.offers {
      (offer.mix and applies_to(offer, sku, file.date)) == (listing.mixing?.offer_at == at)
    }
  }

  first = entry.skus[0]
  at = try listings.get(first)?.mixing?.offer_at
  is_shared = entry.skus.all(sku => listings.get(sku)?.mixing?.offer_at == at)
  if not is_shared or entry.skus.all(sku => sku == first) { return none }

  had_other_offer = entry.skus.any(sku => listings.get(sku)?.mixing?.had_other_offer == true)
  prove had_other_offer == any listed in file.products {
    entry.skus.has(listed.sku)
      and lookback_of(listed, file.offers[at].terms, file).counts_other_mixing()
  }

  Range {
    checkout: file.checkout,
    terms: file.offers[at].terms,
    products,
    had_other_offer,
    last_day: last_mixing_day(entry, file, mixing_offers),
  }
}

// Whether the group has all of the entry's claims, and just the products that it names.
spec fn is_group_of(group: Group, entry: GroupEntry, file: CatalogFile) -> Bool {
  has_every_sku = every sku in entry.skus { group.products.any(product => product.sku == sku) }
  has_no_others = every product in group.products {
    any listed in file.products {
      entry.skus.has(listed.sku) and is_pricing_of(product, listed, file)
    }
  }

  has_its_range = is_range_of(group.range, entry, file)
    and if group.range is some(range) { range.products == group.products }

  group.name == entry.name
    and group.claims == entry.claims
    and group.mixed_claims == entry.mixed_claims
    and has_every_sku
    and has_no_others
    and has_its_range
}

spec fn are_groups_of(groups: [Group], file: CatalogFile) -> Bool {
  groups.size == file.groups.size
    and every at, group in groups { is_group_of(group, file.groups[at], file) }
}

fn groups_of(file: CatalogFile, listings: Map<Text, Listing>) -> List<Group> {
  proved require are_listings_of(listings, file)
  claim if succeeds { are_groups_of(result, file) }

  mixing_offers = mixing_offers_by_sku(file.offers, file.date)
  var groups = List<Group>()
  for entry in file.groups {
    // This keeps the proof quick.
    invariant every at, group in groups { is_group_of(group, file.groups[at], file) }

    products = Set.of(entry.skus).map(sku => {
      listing = listings.get(sku) else fail Invalid { sku, problem: :unknown_sku }
      listing.pack.pricing
    })

    range = range_of(entry, products, file, listings, mixing_offers)
    group = Group {
      name: entry.name,
      products,
      claims: entry.claims,
      mixed_claims: entry.mixed_claims,
      range,
    }

    prove is_group_of(group, entry, file)
    groups.push(group)
  }

  groups
}

pub fn read(source: [u8]) -> Catalog {
  claim if succeeds {
    given = json.decode_strict<CatalogFile>(source)
    every offer in given.offers { spells_skus_exactly(offer, given.products) }
  }

  claim if succeeds {
    given = json.decode_strict<CatalogFile>(source)
    given.products.all_distinct(entry => entry.sku)
      and result.date == given.date
      and are_categories_of(result.categories, given)
      and are_groups_of(result.groups, given)
  }

  file = json.decode_strict<CatalogFile>(source)
  refuse_mistyped_skus(file)
  listings = listings_of(file)
  Catalog {
    date: file.date,
    categories: categories_of(file, listings),
    groups: groups_of(file, listings),
  }
}
