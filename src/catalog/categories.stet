// Files each product in its category, with the claims that are advertised for it.
import time { Date }
import ../contents { Measure }
import ../deals { Deal }
import ../names { name_key, repeated_keys }
import ../outlook { is_first_clash }
import ../packs { Pack, PackClaim }
import ./format { CatalogFile, ProductEntry }
import ./listings { Listing, are_listings_of, is_pack_of }
import ./offers { runs_on }

pub data Product {
  pack: Pack,
  has_short_history: Bool,  // Its prices don't go back as far as its offer's window.
  clash_on: Date? = none,   // the first later day with two offers running on it
  claims: List<Deal>,
  pack_claims: List<PackClaim>,
}

// Products whose unit prices are compared.
pub data Category { name: Text, measure: Measure, products: List<Product> }

// Whether the product has the entry's pack and all of its claims, each against the pack it names.
spec fn is_product_of(product: Product, entry: ProductEntry, file: CatalogFile) -> Bool {
  is_pack_of(product.pack, entry, file)
    and is_first_clash(product.clash_on, runs_on(entry.sku, file.offers), file.date.day_number())
    and product.claims == entry.claims
    and product.pack_claims.size == entry.better_value_than.size
    and every at, comparison in entry.better_value_than {
      product.pack_claims[at].percent == comparison.percent and any other in file.products {
        other.sku == comparison.sku
          and name_key(other.category) == name_key(entry.category)
          and is_pack_of(product.pack_claims[at].smaller, other, file)
      }
    }
}

// Whether each pack that the product is compared with is listed, in the product's own category.
pub spec fn compares_within_category(entry: ProductEntry, listings: Map<Text, Listing>) -> Bool {
  every comparison in entry.better_value_than {
    listings.get(entry.sku) is some(listing)
      and listings.get(comparison.sku) is some(other)
      and other.category_key == listing.category_key
  }
}

fn product_of(
  entry: ProductEntry,
  listing: Listing,
  listings: Map<Text, Listing>,
  shared_names: Set<Text>,
) -> Product {
  proved require listings.get(entry.sku) == listing and compares_within_category(entry, listings)
  claim every file: CatalogFile {
    if are_listings_of(listings, file) and file.products.has(entry) {
      is_product_of(result, entry, file)
    }
  }

  pack_claims = entry.better_value_than.map(comparison => {
    other = listings.get(comparison.sku) else never
    is_name_shared = shared_names.has(name_key(other.pack.name))
    PackClaim { smaller: other.pack, is_name_shared, percent: comparison.percent }
  })

  Product {
    pack: listing.pack,
    has_short_history: listing.has_short_history,
    clash_on: listing.clash_on,
    claims: entry.claims,
    pack_claims,
  }
}

spec fn is_filed_in(category: Category, entry: ProductEntry, file: CatalogFile) -> Bool {
  name_key(category.name) == name_key(entry.category)
    and category.measure == entry.contents.unit.measure
    and any product in category.products { is_product_of(product, entry, file) }
}

// Whether each product is in the one category with its name, and nothing else is in any.
pub spec fn are_categories_of(categories: [Category], file: CatalogFile) -> Bool {
  categories.sum(category => category.products.size) == file.products.size
    and categories.all_distinct(category => name_key(category.name))
    and every entry in file.products {
      any category in categories { is_filed_in(category, entry, file) }
    }
}

// Whether the products in each category are all measured in the same way.
pub spec fn measures_agree(products: [ProductEntry]) -> Bool {
  every a in products {
    every b in products {
      if name_key(a.category) == name_key(b.category) {
        a.contents.unit.measure == b.contents.unit.measure
      }
    }
  }
}

pub fn categories_of(file: CatalogFile, listings: Map<Text, Listing>) -> List<Category> {
  proved require are_listings_of(listings, file)
  proved require file.products.all(entry => compares_within_category(entry, listings))
  proved require measures_agree(file.products)
  claim are_categories_of(result, file)

  shared_names = repeated_keys(file.products.map(entry => entry.name))
  var categories = Map<Text, Category>()
  for at, entry in file.products {
    invariant categories.values().sum(category => category.products.size) == at
    invariant every key, category in categories { key == name_key(category.name) }
    invariant every listed in file.products {
      if categories.get(name_key(listed.category)) is some(category) {
        category.measure == listed.contents.unit.measure
      }
    }

    invariant every done in file.products[..at] {
      categories.get(name_key(done.category)) is some(category)
        and is_filed_in(category, done, file)
    }

    listing = listings.get(entry.sku) else never
    edit category = categories.get_or_insert_by(listing.category_key, () => {
      Category { name: entry.category, measure: entry.contents.unit.measure, products: [] }
    })

    product = product_of(entry, listing, listings, shared_names)
    prove is_product_of(product, entry, file)
    category.products.push(product)
  }

  categories.values()
}
