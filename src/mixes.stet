// Prices a mix, which is one set of an offer with different products in it.
part proofs/mixes

import ./checkout { Checkout, Exact, is_rounding_of, rounded }
import ./deals { Deal }
import ./money { Packs, Price, Total }
import ./savings { Basket, Pricing }

// The packs of one product that a customer picks for a mix.
pub data Pick {
  at: Size,  // the product's position in its group
  packs: Packs,
  shelf_price: Price,
  one_before: Total,  // the "before" total of one pack
  before: Exact,      // that of all of them, before rounding
} where before <= packs * 100_000_000_000

pub fn pick_of(product: Pricing, at: Size, packs: Packs) -> Pick {
  claim result.at == at and result.packs == packs and result.shelf_price == product.shelf_price
  claim result.one_before == product.basket(1).before
  claim result.before == product.exact_before(packs)

  Pick {
    at,
    packs,
    shelf_price: product.shelf_price,
    one_before: product.basket(1).before,
    before: product.exact_before(packs),
  }
}

pub spec fn packs_in(mix: [Pick]) -> Int { mix.sum(pick => pick.packs) }

// The checkout ranks a mix's packs by their shelf prices, and a promise by what they cost before.
pub type Ranking = shelf_price | one_before

fn Pick.centavos(self, ranking: Ranking) -> Int {
  match ranking {
    :shelf_price => @shelf_price.units
    :one_before => @one_before.units
  }
}

// The price of each pack, in centavos.
spec fn prices_in(mix: [Pick], ranking: Ranking) -> [Int] {
  claim result.size == packs_in(mix)
  claim every price in result { price >= 0 }

  last = mix.last() else return []
  prices_in(mix[..mix.size - 1], ranking)
    + range_list(0, last.packs).map(_ => last.centavos(ranking))
}

// What this many of the cheapest packs come to, in centavos.
pub spec fn lowest_sum(mix: [Pick], ranking: Ranking, count: Packs) -> Int {
  opaque

  require packs_in(mix) <= 100

  claim 0 <= result <= prices_in(mix, ranking).sum() by { first_prices_fit(mix, ranking, count) }

  prices_in(mix, ranking).sorted().first_items(count).sum()
}

// This runs for every mix, so it doesn't sort. It finds the price of the dearest pack that counts,
// and takes off what the others are cheaper by.
pub fn sum_of_cheapest(mix: [Pick], ranking: Ranking, count: Packs) -> Int {
  proved require count <= packs_in(mix) <= 100
  claim result == lowest_sum(mix, ranking, count)

  for pick in mix {
    limit = pick.centavos(ranking)
    below = mix.sum(other => if other.centavos(ranking) < limit { other.packs } else { 0 })
    up_to = mix.sum(other => if other.centavos(ranking) <= limit { other.packs } else { 0 })
    if below <= count <= up_to {
      proof lowest_sum_at(mix, ranking, count, limit)
      return count * limit - mix.sum(other => other.packs * max(limit - other.centavos(ranking), 0))
    }
  }

  panic("one of the packs is the last that counts")
}

// What a mix costs before rounding, in hundredths of a centavo.
spec fn exact_mix_total(mix: [Pick], terms: Deal) -> Int {
  require packs_in(mix) == terms.packs()

  full = 100 * prices_in(mix, :shelf_price).sum()
  full - match terms {
    :percent_off(off) => full / 100 * off.percent
    :amount_off(off) => min(100 * off.amount.units, full)
    :second_item(off) => lowest_sum(mix, :shelf_price, 1) * off.percent
    :buy_pay(multi) => 100 * lowest_sum(mix, :shelf_price, multi.buy - multi.pay)
    :price(fixed) => full - 100 * fixed.price.units
  }
}

fn cost_of_mix(mix: [Pick], terms: Deal) -> Exact {
  proved require packs_in(mix) == terms.packs()
  claim result == exact_mix_total(mix, terms)

  prove mix.size <= packs_in(mix)
  proof totals_fit(mix)
  shelf = mix.sum(pick => pick.packs * pick.centavos(:shelf_price))
  proof sum_over_packs(mix, :shelf_price, price => price)
  prove shelf == prices_in(mix, :shelf_price).sum()
  prove 0 <= shelf <= 100_000_000_000
  match terms {
    :percent_off(off) => shelf * (100 - off.percent)
    :amount_off(off) => 100 * max(shelf - off.amount.units, 0)
    :second_item(off) => 100 * shelf - sum_of_cheapest(mix, :shelf_price, 1) * off.percent
    :buy_pay(multi) => 100 * (shelf - sum_of_cheapest(mix, :shelf_price, multi.buy - multi.pay))
    :price(fixed) => 100 * fixed.price.units
  }
}

// What the checkout charges for a mix, in centavos.
pub spec fn mix_paid(mix: [Pick], terms: Deal, checkout: Checkout) -> Int {
  opaque

  require packs_in(mix) == terms.packs()

  rounded(exact_mix_total(mix, terms), checkout)
}

// A mix's "before" total, in centavos.
pub spec fn mix_before(mix: [Pick], checkout: Checkout) -> Int {
  opaque
  rounded(mix.sum(pick => pick.before), checkout)
}

pub fn mixed_basket(mix: [Pick], terms: Deal, checkout: Checkout) -> Basket {
  proved require packs_in(mix) == terms.packs()
  claim result.packs == terms.packs()
  claim result.paid.units == mix_paid(mix, terms, checkout)
  claim result.before.units == mix_before(mix, checkout)
  claim is_rounding_of(result.paid, exact_mix_total(mix, terms), checkout)
  claim is_rounding_of(result.before, mix.sum(pick => pick.before), checkout)

  prove mix.size <= packs_in(mix)
  proof totals_fit(mix)
  Basket {
    packs: terms.packs(),
    before: checkout.round(mix.sum(pick => pick.before)),
    paid: checkout.round(cost_of_mix(mix, terms)),
  }
}
