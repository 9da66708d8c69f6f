// Files each product in its category, with the claims that are advertised for it.
import time { Date }
import ../contents { Measure }
import ../deals { Deal }
import ../names { name_key, repeated_keys }
import ../outlook { is_first_clash }
import ../packs { Pack, PackClaim }
import ./format { CatalogFile, ProductEntry }
import ./listings { Listing, are_listings_of, is_pack_of }
import ./offers { runs_on }
import ./refusals { Refusal }

pub data Product {
  pack: Pack,
  has_short_history: Bool,  // Its prices don't go back as far as its offer's window.
  clash_on: Date? = none,   // the first later day with two offers running on it
  claims: List<Deal>,
  pack_claims: List<PackClaim>,
}

// Products whose unit prices are compared.
pub data Category { name: Text, measure: Measure, products: List<Product> }

// Whether the product has the entry's pack and all of its claims, each against the pack it names.
spec fn is_product_of(product: Product, entry: ProductEntry, file: CatalogFile) -> Bool {
  is_pack_of(product.pack, entry, file)
    and is_first_clash(product.clash_on, runs_on(entry.sku, file.offers), file.date.day_number())
    and product.claims == entry.claims
    and product.pack_claims.size == entry.better_value_than.size
    and every at, comparison in entry.better_value_than {
      product.pack_claims[at].percent == comparison.percent and any other in file.products {
        other.sku == comparison.sku
          and name_key(other.category) == name_key(entry.category)
          and is_pack_of(product.pack_claims[at].smaller, other, file)
      }
    }
}

fn product_of(
  entry: ProductEntry,
  listing: Listing,
  listings: Map<Text, Listing>,
  shared_names: Set<Text>,
) -> Product {
  pack_claims = entry.better_value_than.map(comparison => {
    other = listings.get(comparison.sku)
      else fail Refusal { sku: comparison.sku, problem: :unknown_sku }
    if other.category_key != listing.category_key {
      fail Refusal { sku: entry.sku, problem: :other_category }
    }

    is_name_shared = shared_names.has(name_key(other.pack.name))
    PackClaim { smaller: other.pack, is_name_shared, percent: comparison.percent }
  })

  Product {
    pack: listing.pack,
    has_short_history: listing.has_short_history,
    clash_on: listing.clash_on,
    claims: entry.claims,
    pack_claims,
  }
}

spec fn is_filed_in(category: Category, entry: ProductEntry, file: CatalogFile) -> Bool {
  name_key(category.name) == name_key(entry.category)
    and category.measure == entry.contents.unit.measure
    and any product in category.products { is_product_of(product, entry, file) }
}

// Whether each product is in the one category with its name, and nothing else is in any.
pub spec fn are_categories_of(categories: [Category], file: CatalogFile) -> Bool {
  categories.sum(category => category.products.size) == file.products.size
    and categories.all_distinct(category => name_key(category.name))
    and every entry in file.products {
      any category in categories { is_filed_in(category, entry, file) }
    }
}

pub fn categories_of(file: CatalogFile, listings: Map<Text, Listing>) -> List<Category> {
  proved require are_listings_of(listings, file)
  claim if succeeds { are_categories_of(result, file) }

  shared_names = repeated_keys(file.products.map(entry => entry.name))
  var categories = Map<Text, Category>()
  for at, entry in file.products {
    invariant categories.values().sum(category => category.products.size) == at
    invariant every key, category in categories { key == name_key(category.name) }
    invariant every done in file.products[..at] {
      categories.get(name_key(done.category)) is some(category)
        and is_filed_in(category, done, file)
    }

    listing = listings.get(entry.sku) else panic("every entry is listed")
    measure = entry.contents.unit.measure
    edit category = categories.get_or_insert(listing.category_key, Category {
      name: entry.category,
      measure,
      products: [],
    })

    if category.measure != measure { fail Refusal { sku: entry.sku, problem: :other_measure } }
    product = product_of(entry, listing, listings, shared_names)
    prove is_product_of(product, entry, file)
    category.products.push(product)
  }

  categories.values()
}
