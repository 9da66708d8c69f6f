// Reads the digital team's catalog, checks that it makes sense, and works out what's in force on
// its date.
import json
import time { Date }
import ./catalog/categories { Category, are_categories_of, categories_of }
import ./catalog/format { CatalogFile }
import ./catalog/groups { Group, are_groups_of, groups_of }
import ./catalog/listings { listings_of }
import ./catalog/offers { running_offers }
import ./catalog/refusals {
  refuse_bad_categories, refuse_bad_products, refuse_bad_skus, spells_skus_exactly,
}

pub data Catalog { date: Date, categories: List<Category>, groups: List<Group> }

// Only the first mistake is reported, so a user would notice a change in the order of these steps.
pub fn read(source: [u8]) -> Catalog {
  claim if succeeds {
    given = json.decode_strict<CatalogFile>(source)
    every offer in given.offers { spells_skus_exactly(offer, given.products) }
  }

  claim if succeeds {
    given = json.decode_strict<CatalogFile>(source)
    given.products.all_distinct(entry => entry.sku)
      and result.date == given.date
      and are_categories_of(result.categories, given)
      and are_groups_of(result.groups, given)
  }

  file = json.decode_strict<CatalogFile>(source)
  refuse_bad_skus(file)
  running = running_offers(file)
  refuse_bad_products(file, running)
  listings = listings_of(file, running)
  refuse_bad_categories(file.products, listings)
  Catalog {
    date: file.date,
    categories: categories_of(file, listings),
    groups: groups_of(file, listings),
  }
}
