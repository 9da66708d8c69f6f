// Weakens a false claim just enough to make it true, and keeps its kind and its number of packs.
import ./deals { AmountOff, BuyPay, Deal, FixedPrice, Percent, PercentOff, SecondItem }
import ./money { Packs, Pesos, Price, max_price }
import ./savings { Basket, Pricing, is_delivered, is_true_of, is_true_of_all }

// The number that a correction changes. Of two deals that are alike, the one with the higher figure
// promises more, so a fixed price counts as negative.
pub fn figure(deal: Deal) -> Int {
  match deal {
    :percent_off(off) => off.percent
    :amount_off(off) => off.amount.units
    :second_item(off) => off.percent
    :buy_pay(multi) => multi.buy - multi.pay
    :price(fixed) => -fixed.price.units
  }
}

// Whether two deals differ in nothing but their figures.
pub fn are_alike(a: Deal, b: Deal) -> Bool {
  a.packs() == b.packs() and match a {
    :percent_off(_) => b is :percent_off(_)
    :amount_off(_) => b is :amount_off(_)
    :second_item(_) => b is :second_item(_)
    :buy_pay(_) => b is :buy_pay(_)
    :price(_) => b is :price(_)
  }
}

// The boldest deal of a kind promises the most that one can. Correcting it gives the strongest
// that's true.
pub fn boldest_percentage(packs: Packs) -> Deal { :percent_off(PercentOff { percent: 100, packs }) }
pub fn boldest_amount(packs: Packs) -> Deal { :amount_off(AmountOff { amount: max_price, packs }) }

pub fn boldest_like(deal: Deal) -> Deal {
  claim are_alike(result, deal)
  claim every other: Deal {
    if are_alike(other, deal) { figure(other) <= figure(result) }
  }

  match deal {
    :percent_off(off) => boldest_percentage(off.packs)
    :amount_off(off) => boldest_amount(off.packs)
    :second_item(_) => :second_item(SecondItem { percent: 100 })
    :buy_pay(multi) => :buy_pay(BuyPay { ..multi, pay: 1 })
    :price(fixed) => :price(FixedPrice { ..fixed, price: 0.01 })
  }
}

pub type Figure = Int where -1_000_000_000_000_000 <= it <= 1_000_000_000_000_000

// Returns none if no deal has that figure, such as 0% off.
pub fn with_figure(deal: Deal, wanted: Figure) -> Deal? {
  claim if result is some(changed) { are_alike(changed, deal) and figure(changed) == wanted }
  claim every other: Deal {
    if are_alike(other, deal) and figure(other) <= wanted <= figure(deal) { result is not none }
  }

  match deal {
    :percent_off(off) => :percent_off(PercentOff { ..off, percent: try Percent.of(wanted) })
    :amount_off(off) => :amount_off(AmountOff { ..off, amount: try Price.of(Pesos.units(wanted)) })
    :second_item(_) => :second_item(SecondItem { percent: try Percent.of(wanted) })
    :buy_pay(multi) => {
      if wanted < 1 { return none }
      :buy_pay(BuyPay { ..multi, pay: try Packs.of(multi.buy - wanted) })
    }
    :price(fixed) => :price(FixedPrice { ..fixed, price: try Price.of(Pesos.units(-wanted)) })
  }
}

// Returns the highest figure that this basket delivers, or none if it saves nothing. Each division
// rounds toward the smaller promise.
pub fn basket_figure(deal: Deal, basket: Basket) -> Figure? {
  require basket.packs >= deal.packs()
  claim every other: Deal {
    if are_alike(other, deal) {
      is_delivered(other, basket) == (result is some(highest) and figure(other) <= highest)
    }
  }

  saving = basket.saving().units
  if saving <= 0 { return none }

  sets = basket.packs / deal.packs()
  match deal {
    :percent_off(_) => 100 * saving / basket.before.units
    :amount_off(_) => saving / sets
    :second_item(_) => 200 * saving / basket.before.units
    :buy_pay(multi) => multi.buy * saving / basket.before.units
    :price(_) => -basket.paid.units.ceil_div(sets)
  }
}

// Returns the highest figure, up to the deal's own, that all of a product's baskets deliver.
fn product_figure(deal: Deal, product: Pricing) -> Figure? {
  claim if result is some(highest) { highest <= figure(deal) }
  claim every other: Deal {
    if are_alike(other, deal) and figure(other) <= figure(deal) {
      is_true_of(other, product) == (result is some(highest) and figure(other) <= highest)
    }
  }

  if deal.packs() > product.checkout.max_packs { return none }

  var lowest: Figure = figure(deal)
  for packs in 1..product.checkout.max_packs + 1 {
    invariant every other: Deal {
      if are_alike(other, deal) and figure(other) <= figure(deal) {
        (figure(other) <= lowest) == every earlier in 1..packs {
          if earlier % deal.packs() == 0 { is_delivered(other, product.basket(earlier)) }
        }
      }
    }

    if packs % deal.packs() != 0 { continue }
    lowest = min(lowest, try basket_figure(deal, product.basket(packs)))
  }

  lowest
}

// Returns what may be printed in place of an advertised deal, or none if nothing like it is true.
pub fn corrected(deal: Deal, products: [Pricing]) -> Deal? {
  claim if result is some(printed) { is_true_of_all(printed, products) }
  claim if result is some(printed) { are_alike(printed, deal) and figure(printed) <= figure(deal) }
  claim if is_true_of_all(deal, products) { result == deal }

  // It's weakened no more than it has to be.
  claim every other: Deal {
    if are_alike(other, deal)
        and figure(other) <= figure(deal)
        and is_true_of_all(other, products) {
      result is some(printed) and figure(other) <= figure(printed)
    }
  }

  var lowest: Figure = figure(deal)
  for at, product in products {
    invariant every other: Deal {
      if are_alike(other, deal) and figure(other) <= figure(deal) {
        (figure(other) <= lowest) == is_true_of_all(other, products[..at])
      }
    }

    lowest = min(lowest, try product_figure(deal, product))
  }

  with_figure(deal, lowest)
}
