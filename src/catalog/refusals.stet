// The mistakes that get a catalog refused once it's been decoded.
import ../names { Name, name_key }
import ./format { CatalogFile, Offer, ProductEntry }

pub type Problem =
  | mistyped_sku(meant: Text)
  | repeated_sku
  | unknown_sku
  | two_offers
  | repeated_date
  | pack_too_large
  | no_price
  | offer_too_big
  | other_measure
  | other_category

fn Problem.message(self) -> LogLine {
  match self {
    :mistyped_sku(meant) => "no product has this SKU, but one has {meant}"
    :repeated_sku => "two products have this SKU"
    :unknown_sku => "no product has this SKU"
    :two_offers => "two offers are running on it at once"
    :repeated_date => "it has two prices from the same date"
    :pack_too_large => "its pack holds more than 100,000 times the basis of its unit price"
    :no_price => "it has no price on the catalog's date"
    :offer_too_big => "its offer needs more packs than the checkout's max_packs"
    :other_measure => "its unit can't be compared with the others in its category"
    :other_category => "it's compared with a product in another category"
  }
}

pub data Refusal { sku: Text, problem: Problem }

pub fn Refusal.message(self) -> LogLine { "{@sku}: {@problem.message()}" }

// Whether no offer is lost to a product by the way that it spells the SKU.
pub spec fn spells_skus_exactly(offer: Offer, products: [ProductEntry]) -> Bool {
  every sku in offer.skus {
    products.any(entry => entry.sku == sku)
      or products.all(entry => name_key(entry.sku) != name_key(sku))
  }
}

// An offer that isn't running may name a product that's gone, but a slip there could inflate
// "antes".
pub fn refuse_mistyped_skus(file: CatalogFile) {
  claim succeeds == every offer in file.offers { spells_skus_exactly(offer, file.products) }

  skus = Set.of(file.products.map(entry => entry.sku))
  unknown = Set.of(file.offers.flat_map(offer => offer.skus.filter(sku => not skus.has(sku))))
  prove every sku: Name {
    unknown.has(sku) == (not skus.has(sku) and file.offers.any(offer => offer.skus.has(sku)))
  }

  if unknown.is_empty() { return }

  var skus_by_key = Map<Text, Text>()
  for at, entry in file.products {
    invariant every key: Text {
      skus_by_key.has(key) == file.products[..at].any(done => name_key(done.sku) == key)
    }

    _ = skus_by_key.get_or_insert(name_key(entry.sku), entry.sku)
  }

  for sku in unknown {
    invariant every done in unknown { _rest.has(done) or not skus_by_key.has(name_key(done)) }

    if skus_by_key.get(name_key(sku)) is some(meant) {
      fail Refusal { sku, problem: :mistyped_sku(meant) }
    }
  }

  prove every sku in unknown { not skus_by_key.has(name_key(sku)) }
  prove every entry in file.products { skus_by_key.has(name_key(entry.sku)) }
}
