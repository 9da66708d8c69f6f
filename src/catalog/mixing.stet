// Works out whether a group's products can be mixed, and until when.
import time { Date }
import ../last_days { is_last_day }
import ../names { Name }
import ../outlook { is_covered, last_day_before_gap }
import ../ranges { Range }
import ../savings { Pricing }
import ./format { CatalogFile, GroupEntry, Offer, applies_to }
import ./listings { Listing, are_listings_of, lookback_of }

// Whether the group has two or more products, and this is a mixing offer that runs on them all.
spec fn mixes_group(offer: Offer, entry: GroupEntry, date: Date) -> Bool {
  offer.mix
    and entry.skus.any(sku => sku != entry.skus[0])
    and entry.skus.all(sku => applies_to(offer, sku, date))
}

// Whether one mixing offer has all of the group's products on the day with this number.
spec fn mixes_on(day: Int, entry: GroupEntry, offers: [Offer]) -> Bool {
  any offer in offers {
    offer.mix and offer.run().covers(day) and entry.skus.all(sku => offer.skus.has(sku))
  }
}

spec fn is_last_mixing_day(last_day: Date?, entry: GroupEntry, file: CatalogFile) -> Bool {
  opaque
  is_last_day(last_day, file.date.day_number(), day => mixes_on(day, entry, file.offers))
}

fn has_position(positions: Map<Text, Set<Size>>, sku: Name, at: Size) -> Bool {
  positions.get(sku) is some(found) and found.has(at)
}

// Whether these are the positions of the offers that will mix, for each SKU.
pub spec fn are_mixing_offers(
  positions: Map<Text, Set<Size>>,
  offers: [Offer],
  date: Date,
) -> Bool {
  every sku: Name, at: Size {
    has_position(positions, sku, at)
      == (at < offers.size and offers[at].will_mix(date) and offers[at].skus.has(sku))
  }
}

pub fn mixing_offers_by_sku(offers: [Offer], date: Date) -> Map<Text, Set<Size>> {
  claim are_mixing_offers(result, offers, date)

  var positions = Map<Text, Set<Size>>()
  for at, offer in offers {
    invariant are_mixing_offers(positions, offers[..at], date)

    if not offer.will_mix(date) { continue }
    spec earlier = positions
    for done, sku in offer.skus {
      invariant every other: Name, position: Size {
        has_position(positions, other, position)
          == (has_position(earlier, other, position)
            or (position == at and offer.skus[..done].has(other)))
      }

      positions.get_or_insert(sku, Set()).add(at)
    }
  }

  positions
}

// Returns the day before the group can no longer mix, or none if it always can.
fn last_mixing_day(
  entry: GroupEntry,
  file: CatalogFile,
  mixing_offers: Map<Text, Set<Size>>,
) -> Date? {
  proved require are_mixing_offers(mixing_offers, file.offers, file.date)
  claim is_last_mixing_day(result, entry, file)

  shared = (mixing_offers.get(entry.skus[0]) else Set()).keys()
    .filter(at => entry.skus.all(sku => has_position(mixing_offers, sku, at)))
  prove every at: Size {
    shared.has(at)
      == (at < file.offers.size
        and file.offers[at].will_mix(file.date)
        and entry.skus.all(sku => file.offers[at].skus.has(sku)))
  }

  runs = shared.map(at => file.offers[at].run())
  prove every day: Int {
    if day > file.date.day_number() { is_covered(runs, day) == mixes_on(day, entry, file.offers) }
  }

  last_day_before_gap(runs, file.date.day_number())
}

pub spec fn is_range_of(range: Range?, entry: GroupEntry, file: CatalogFile) -> Bool {
  opaque
  found = range else return not file.offers.any(offer => mixes_group(offer, entry, file.date))
  had_other_offer = any listed in file.products {
    entry.skus.has(listed.sku) and lookback_of(listed, found.terms, file).counts_other_mixing()
  }

  found.checkout == file.checkout
    and found.had_other_offer == had_other_offer
    and is_last_mixing_day(found.mixes_until, entry, file)
    and any offer in file.offers {
      mixes_group(offer, entry, file.date) and offer.terms == found.terms
    }
}

// Returns none if the group can't mix.
pub fn range_of(
  entry: GroupEntry,
  products: [Pricing],
  file: CatalogFile,
  listings: Map<Text, Listing>,
  mixing_offers: Map<Text, Set<Size>>,
) -> Range? {
  proved require are_mixing_offers(mixing_offers, file.offers, file.date)
  proved require are_listings_of(listings, file) and entry.skus.all(sku => listings.has(sku))
  claim is_range_of(result, entry, file)
  claim if result is some(range) { range.products == products }

  // This keeps the proof quick.
  prove every sku in entry.skus {
    listings.get(sku) is some(listing) and every at, offer in file.offers {
      (offer.mix and applies_to(offer, sku, file.date)) == (listing.mixing?.offer_at == at)
    }
  }

  first = entry.skus[0]
  at = try listings.get(first)?.mixing?.offer_at
  is_shared = entry.skus.all(sku => listings.get(sku)?.mixing?.offer_at == at)
  if not is_shared or entry.skus.all(sku => sku == first) { return none }

  had_other_offer = entry.skus.any(sku => listings.get(sku)?.mixing?.had_other_offer == true)
  prove had_other_offer == any listed in file.products {
    entry.skus.has(listed.sku)
      and lookback_of(listed, file.offers[at].terms, file).counts_other_mixing()
  }

  Range {
    checkout: file.checkout,
    terms: file.offers[at].terms,
    products,
    had_other_offer,
    mixes_until: last_mixing_day(entry, file, mixing_offers),
  }
}
