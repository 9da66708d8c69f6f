// What becomes of the claims that were advertised for a product or a group.
import ./corrections { are_alike, boldest_like, corrected, figure }
import ./deals { Deal, FixedPrice }
import ./savings { Pricing, Shortfall, find_shortfall, is_true_of_all }

// A true claim has no shortfall. A false one is corrected, or isn't printed at all.
pub data Verdict { advertised: Deal, shortfall: Shortfall?, printed: Deal? }

pub fn withdrawn(advertised: Deal, shortfall: Shortfall) -> Verdict {
  Verdict { advertised, shortfall, printed: none }
}

// Whether the deal names a price that's a whole step or more above one that holds for its packs.
pub spec fn is_stale(deal: Deal, products: [Pricing]) -> Bool {
  deal is :price(named) and any lower: FixedPrice {
    lower.packs == named.packs
      and is_true_of_all(:price(lower), products)
      and any product in products {
        named.price.units >= lower.price.units + product.checkout.round_to.units
      }
  }
}

// Whether `printed` is true, and promises the most of all the true deals that are like `deal`.
spec fn is_strongest_like(printed: Deal, deal: Deal, products: [Pricing]) -> Bool {
  are_alike(printed, deal) and is_true_of_all(printed, products) and every other: Deal {
    if are_alike(other, deal) and is_true_of_all(other, products) {
      figure(other) <= figure(printed)
    }
  }
}

// Returns the lowest price that holds for the deal's packs, if the deal names one that's stale.
fn fresh_price(deal: Deal, products: [Pricing]) -> Deal? {
  claim (result is not none) == is_stale(deal, products)
  claim if result is some(fresh) { is_strongest_like(fresh, deal, products) }

  :price(named) = deal else return none
  some(:price(lowest)) = corrected(boldest_like(deal), products) else return none
  excess = named.price - lowest.price
  if products.any(product => excess >= product.checkout.round_to) { :price(lowest) } else { none }
}

fn judge(advertised: Deal, products: [Pricing]) -> Verdict {
  claim result.advertised == advertised
  claim (result.shortfall is none)
    == (is_true_of_all(advertised, products) and not is_stale(advertised, products))
  claim if is_stale(advertised, products) {
    result.printed is some(deal) and is_strongest_like(deal, advertised, products)
  } else {
    result.printed == corrected(advertised, products)
  }

  claim if result.printed is some(deal) { is_true_of_all(deal, products) }
  claim if result.printed is some(deal) { not is_stale(deal, products) }

  if fresh_price(advertised, products) is some(fresh) {
    return Verdict { advertised, shortfall: :stale_price, printed: fresh }
  }

  Verdict {
    advertised,
    shortfall: find_shortfall(advertised, products),
    printed: corrected(advertised, products),
  }
}

// Under a price that's already discounted, a deal for several packs reads as a further saving.
pub spec fn suits_label(deal: Deal, product: Pricing) -> Bool {
  if product.offer is some(terms) and terms.packs() == 1 { deal.packs() == 1 or deal is :price(_) }
}

pub fn judge_for_label(advertised: Deal, product: Pricing) -> Verdict {
  claim result
    == if suits_label(advertised, product) {
      judge(advertised, [product])
    } else {
      Verdict { advertised, shortfall: :one_pack_offer(product.sku), printed: none }
    }

  claim if result.printed is some(deal) { suits_label(deal, product) }

  if product.has_one_pack_offer() and advertised.packs() > 1 and advertised is not :price(_) {
    return withdrawn(advertised, :one_pack_offer(product.sku))
  }

  judge(advertised, [product])
}

// A banner prints no price for one pack, so it only loses the deals that imply a full-price one.
spec fn suits_banner(deal: Deal, products: [Pricing]) -> Bool {
  if deal is :second_item(_) | :buy_pay(_) {
    every product in products {
      if product.offer is some(terms) { terms.packs() > 1 }
    }
  }
}

pub fn judge_for_group(advertised: Deal, products: [Pricing]) -> Verdict {
  claim result.advertised == advertised
  claim if suits_banner(advertised, products) {
    result == judge(advertised, products)
  } else {
    result.shortfall is some(:one_pack_offer(_)) and result.printed is none
  }

  claim if result.printed is some(deal) { suits_banner(deal, products) }

  if advertised is :second_item(_) | :buy_pay(_)
      and products.first_where(product => product.has_one_pack_offer()) is some(discounted) {
    return withdrawn(advertised, :one_pack_offer(discounted.sku))
  }

  judge(advertised, products)
}
