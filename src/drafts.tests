// Catalogs for tests to give the program. These types are kept apart from the program's own, so
// that a draft can hold a mistake, and so that a change to the file's format fails a test. A field
// that's none is left out of the JSON.
import json { Json }
import ./catalog { Catalog }
import ./catalog/categories { Product }
import ./contents { Thousandths }
import ./deals { Deal }
import ./money { Price }

pub data CatalogDraft {
  date: Text = "2027-01-07",
  lookback_days: Int? = none,
  checkout: CheckoutDraft? = none,
  products: List<ProductDraft>,
  offers: List<OfferDraft> = [],
  groups: List<GroupDraft> = [],
}

CatalogDraft is Json

pub fn CatalogDraft.json(self) -> Text { json.encode(self) }
pub fn CatalogDraft.read(self) -> Catalog { catalog.read(@json()) }

pub fn CatalogDraft.read_products(self) -> List<Product> {
  @read().categories.flat_map(category => category.products)
}

pub fn CatalogDraft.with_offer(self, added: OfferDraft) -> CatalogDraft {
  CatalogDraft { ..self, offers: [added] + @offers }
}

pub data CheckoutDraft { round_to: Price? = none, rounding: Text? = none, max_packs: Int? = none }

pub data ProductDraft {
  sku: Text,
  name: Text,
  category: Text,
  contents: ContentsDraft,
  prices: List<PriceDraft>,
  claims: List<Deal>,
  better_value_than: List<ComparisonDraft>,
}

pub data ContentsDraft { amount: Thousandths, unit: Text, count: Int? = none }
pub data PriceDraft { from: Text, price: Price }
pub data ComparisonDraft { sku: Text, percent: Int? }
pub data OfferDraft { skus: List<Text>, terms: Deal, from: Text, until: Text?, mix: Bool? }
pub data GroupDraft { name: Text, skus: List<Text>, claims: List<Deal>, mixed_claims: List<Deal> }

// A product of 100 ml. Each of the `changes` is a later price, after the date that it begins.
pub fn cream(
  sku: Str,
  price: Price = 100,
  claims: List<Deal> = [],
  since: Str = "2026-01-01",
  changes: [(Str, Price)] = [],
) -> ProductDraft {
  ProductDraft {
    sku,
    name: "Crema {sku}",
    category: "Cremas",
    contents: ContentsDraft { amount: 100, unit: "ml" },
    prices: [PriceDraft { from: since, price }]
      + changes.map(((from, later)) => PriceDraft { from, price: later }),
    claims,
    better_value_than: [],
  }
}

pub fn ProductDraft.named(self, name: Str, category: Str) -> ProductDraft {
  ProductDraft { ..self, name, category }
}

pub fn ProductDraft.holding(
  self,
  amount: Thousandths,
  unit: Str,
  count: Int? = none,
) -> ProductDraft {
  ProductDraft { ..self, contents: ContentsDraft { amount, unit, count } }
}

// Advertises it as better value than the product with that SKU.
pub fn ProductDraft.beating(self, sku: Str, percent: Int? = none) -> ProductDraft {
  ProductDraft { ..self, better_value_than: [ComparisonDraft { sku, percent }] }
}

pub fn offer(
  skus: List<Text>,
  terms: Deal,
  from: Str = "2027-01-02",
  until: Text? = none,
  mix: Bool? = none,
) -> OfferDraft {
  OfferDraft { skus, terms, from, until, mix }
}

pub fn group(
  name: Str,
  skus: List<Text>,
  claims: List<Deal> = [],
  mixed_claims: List<Deal> = [],
) -> GroupDraft {
  GroupDraft { name, skus, claims, mixed_claims }
}
