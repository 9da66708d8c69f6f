// Gathers the products that each group names.
import ../deals { Deal }
import ../ranges { Range }
import ../savings { Pricing }
import ./format { CatalogFile, GroupEntry }
import ./listings { Listing, are_listings_of, is_pricing_of }
import ./mixing { are_mixing_offers, is_range_of, mixing_offers_by_sku, range_of }
import ./refusals { listing_or_refuse }

// Products that share a headline. They may be from any categories.
pub data Group {
  name: Text,
  products: List<Pricing>,
  claims: List<Deal>,
  mixed_claims: List<Deal>,
  range: Range?,  // none if it can't mix
}

// Whether the group has all of the entry's claims, and just the products that it names.
spec fn is_group_of(group: Group, entry: GroupEntry, file: CatalogFile) -> Bool {
  opaque
  has_every_sku = every sku in entry.skus { group.products.any(product => product.sku == sku) }
  has_no_others = every product in group.products {
    any listed in file.products {
      entry.skus.has(listed.sku) and is_pricing_of(product, listed, file)
    }
  }

  has_its_range = is_range_of(group.range, entry, file)
    and if group.range is some(range) { range.products == group.products }

  group.name == entry.name
    and group.claims == entry.claims
    and group.mixed_claims == entry.mixed_claims
    and has_every_sku
    and has_no_others
    and has_its_range
}

pub spec fn are_groups_of(groups: [Group], file: CatalogFile) -> Bool {
  groups.size == file.groups.size
    and every at, group in groups { is_group_of(group, file.groups[at], file) }
}

// Returns each of the group's products once, even if it's named twice.
fn members_of(entry: GroupEntry, listings: Map<Text, Listing>) -> List<Pricing> {
  claim if succeeds {
    every sku in entry.skus {
      listings.get(sku) is some(listing) and result.has(listing.pack.pricing)
    }
  }

  claim if succeeds {
    every product in result {
      any sku in entry.skus { listings.get(sku)?.pack.pricing == product }
    }
  }

  Set.of(entry.skus).map(sku => listing_or_refuse(listings, sku).pack.pricing)
}

fn group_of(
  entry: GroupEntry,
  file: CatalogFile,
  listings: Map<Text, Listing>,
  mixing_offers: Map<Text, Set<Size>>,
) -> Group {
  proved require are_mixing_offers(mixing_offers, file.offers, file.date)
  proved require are_listings_of(listings, file)
  claim if succeeds { is_group_of(result, entry, file) }

  // This keeps the proof quick.
  prove every sku, listing in listings {
    listing.pack.pricing.sku == sku and any listed in file.products {
      listed.sku == sku and is_pricing_of(listing.pack.pricing, listed, file)
    }
  }

  products = members_of(entry, listings)
  range = range_of(entry, products, file, listings, mixing_offers)
  Group {
    name: entry.name,
    products,
    claims: entry.claims,
    mixed_claims: entry.mixed_claims,
    range,
  }
}

pub fn groups_of(file: CatalogFile, listings: Map<Text, Listing>) -> List<Group> {
  proved require are_listings_of(listings, file)
  claim if succeeds { are_groups_of(result, file) }

  mixing_offers = mixing_offers_by_sku(file.offers, file.date)
  file.groups.map(entry => group_of(entry, file, listings, mixing_offers))
}
