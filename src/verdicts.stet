// What becomes of the claims that were advertised for a product or a group.
import ./corrections { are_alike, corrected, figure }
import ./deals { Deal, FixedPrice }
import ./savings { Pricing, Shortfall, find_shortfall, is_true_of_all }

// A true claim has no shortfall. A false one is corrected, or isn't printed at all.
pub data Verdict { advertised: Deal, shortfall: Shortfall?, printed: Deal? }

// Whether the deal names a price that's a whole step or more above one that holds for its packs.
pub spec fn is_stale(deal: Deal, products: [Pricing]) -> Bool {
  deal is :price(named) and any lower: FixedPrice {
    lower.packs == named.packs
      and is_true_of_all(:price(lower), products)
      and any product in products {
        named.price.units >= lower.price.units + product.checkout.round_to.units
      }
  }
}

// Whether `printed` is true, and promises the most of all the true deals that are like `deal`.
spec fn is_boldest_like(printed: Deal, deal: Deal, products: [Pricing]) -> Bool {
  are_alike(printed, deal) and is_true_of_all(printed, products) and every other: Deal {
    if are_alike(other, deal) and is_true_of_all(other, products) {
      figure(other) <= figure(printed)
    }
  }
}

// Returns the lowest price that holds for the deal's packs, if the deal names one that's stale.
fn fresh_price(deal: Deal, products: [Pricing]) -> Deal? {
  claim (result is not none) == is_stale(deal, products)
  claim if result is some(fresh) { is_boldest_like(fresh, deal, products) }

  :price(named) = deal else return none
  boldest = Deal.price(FixedPrice { ..named, price: 0.01 })
  some(:price(lowest)) = corrected(boldest, products) else return none
  excess = named.price - lowest.price
  if products.any(product => excess >= product.checkout.round_to) { :price(lowest) } else { none }
}

pub fn judge(advertised: Deal, products: [Pricing]) -> Verdict {
  claim result.advertised == advertised
  claim (result.shortfall is none)
    == (is_true_of_all(advertised, products) and not is_stale(advertised, products))
  claim if is_stale(advertised, products) {
    result.printed is some(deal) and is_boldest_like(deal, advertised, products)
  } else {
    result.printed == corrected(advertised, products)
  }

  claim if result.printed is some(deal) { is_true_of_all(deal, products) }
  claim if result.printed is some(deal) { not is_stale(deal, products) }

  if fresh_price(advertised, products) is some(fresh) {
    return Verdict { advertised, shortfall: :stale_price, printed: fresh }
  }

  Verdict {
    advertised,
    shortfall: find_shortfall(advertised, products),
    printed: corrected(advertised, products),
  }
}
