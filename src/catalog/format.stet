// The catalog's file, as the digital team writes it. README.md describes each field.
import json { Json }
import time { Date }
import ../checkout { Checkout }
import ../contents { Contents }
import ../deals { Deal, Percent }
import ../history { PriceChange }
import ../lookback { Run }
import ../names { Name }

pub data CatalogFile {
  date: Date,
  lookback_days: Days = 30,
  checkout: Checkout = Checkout {},
  products: List<ProductEntry>,
  offers: List<Offer> = [],
  groups: List<GroupEntry> = [],
}

pub CatalogFile is Json

type Days = Size where it >= 1

pub data ProductEntry {
  sku: Name,
  name: Name,
  category: Name,
  contents: Contents,
  prices: List<PriceChange>,
  claims: List<Deal> = [],
  better_value_than: List<Comparison> = [],
}

pub data Comparison { sku: Name, percent: Percent? = none }

pub data GroupEntry {
  name: Name,
  skus: List<Name>,
  claims: List<Deal> = [],
  mixed_claims: List<Deal> = [],
}
  where not skus.is_empty(), "a group needs at least one SKU",
    mixed_claims.all(deal => deal.packs() > 1), "a mixed claim needs more than one pack"

// An offer runs on both of its dates.
pub data Offer { skus: List<Name>, from: Date, until: Date? = none, terms: Deal, mix: Bool = false }
  where from <= (until else from), "until is before from",
    not mix or terms.packs() > 1, "an offer of one pack can't mix"

pub fn Offer.is_running(self, date: Date) -> Bool { @from <= date <= (@until else date) }

// Whether it mixes, and hasn't ended.
pub fn Offer.will_mix(self, date: Date) -> Bool { @mix and date <= (@until else date) }

pub fn Offer.run(self) -> Run {
  claim result.terms == @terms and result.mix == @mix
  claim every day: Int {
    result.covers(day)
      == (@from.day_number() <= day and if @until is some(last) { day <= last.day_number() })
  }

  Run { first_day: @from.day_number(), last_day: @until?.day_number(), terms: @terms, mix: @mix }
}

pub spec fn applies_to(offer: Offer, sku: Name, date: Date) -> Bool {
  offer.skus.has(sku)
    and offer.from.day_number() <= date.day_number()
    and if offer.until is some(last) { date.day_number() <= last.day_number() }
}
