// Prices a basket as the checkout does: exactly, and then with one rounding of the total.
import json { Json }
import ./deals { Deal }
import ./money { Packs, Pesos, Price, Total }

pub type Step = Pesos where 0.01 <= it <= 1
pub type Rounding = nearest | up | down

pub data Checkout {
  round_to: Step = 0.01,
  rounding: Rounding = :nearest,
  max_packs: Packs = 10,  // the most packs of one product that it sells at once
}

pub Checkout is Json

// An amount before rounding, in hundredths of a centavo, which a whole percentage never splits.
pub type Exact = Int where 0 <= it <= 10_000_000_000_000

// What a basket costs before rounding, in hundredths of a centavo: the shelf price of every pack,
// less what the offer takes off each complete set. The code adds up the sets instead, and shares
// no helper with this, so that a slip in either one shows.
pub spec fn exact_total(price: Price, offer: Deal?, packs: Int) -> Int {
  one = price.units * 100
  terms = offer else return packs * one
  packs * one - match terms {
    :percent_off(off) => packs / off.packs * (off.packs * price.units * off.percent)
    :amount_off(off) => packs / off.packs * min(off.amount.units * 100, off.packs * one)
    :second_item(off) => packs / 2 * (price.units * off.percent)
    :buy_pay(multi) => packs / multi.buy * ((multi.buy - multi.pay) * one)
    :price(fixed) => packs / fixed.packs * (fixed.packs * one - fixed.price.units * 100)
  }
}

// Whether the total is that exact amount, rounded to the checkout's step and in its direction.
pub spec fn is_rounding_of(total: Total, amount: Int, checkout: Checkout) -> Bool {
  step = checkout.round_to.units * 100
  added = total.units * 100 - amount
  total.units % checkout.round_to.units == 0 and match checkout.rounding {
    :nearest => -step < 2 * added <= step
    :up => 0 <= added < step
    :down => -step < added <= 0
  }
}

// That total, in centavos.
pub spec fn rounded(amount: Int, checkout: Checkout) -> Int {
  step = checkout.round_to.units * 100
  checkout.round_to.units * match checkout.rounding {
    :nearest => (amount + step / 2) / step
    :up => amount.ceil_div(step)
    :down => amount / step
  }
}

fn exact(amount: Price) -> Int { amount.units * 100 }

fn cost_of_set(price: Price, terms: Deal) -> Int {
  claim 0 <= result <= terms.packs() * 100_000_000_000

  match terms {
    :percent_off(deal) => price.units * deal.packs * (100 - deal.percent)
    // The checkout never pays the customer.
    :amount_off(deal) => max(exact(price) * deal.packs - exact(deal.amount), 0)
    :second_item(deal) => price.units * (200 - deal.percent)
    :buy_pay(deal) => exact(price) * deal.pay
    :price(deal) => exact(deal.price)
  }
}

// Packs that don't complete a set cost the shelf price.
pub fn unrounded_total(price: Price, offer: Deal?, packs: Packs) -> Exact {
  claim result == exact_total(price, offer, packs)

  terms = offer else return exact(price) * packs
  packs / terms.packs() * cost_of_set(price, terms) + packs % terms.packs() * exact(price)
}

pub fn Checkout.round(self, amount: Exact) -> Total {
  claim is_rounding_of(result, amount, self)

  step = @round_to.units * 100
  steps = match @rounding {
    :nearest => (amount + step / 2) / step
    :up => amount.ceil_div(step)
    :down => amount / step
  }

  Pesos.units(steps * @round_to.units)
}

pub fn Checkout.total(self, price: Price, offer: Deal?, packs: Packs) -> Total {
  claim is_rounding_of(result, exact_total(price, offer, packs), self)

  @round(unrounded_total(price, offer, packs))
}

// Whatever the offer and the rounding, a lower shelf price never makes a basket dearer.
pub proof fn lower_price_costs_no_more(
  checkout: Checkout,
  low: Price,
  high: Price,
  offer: Deal?,
  packs: Packs,
) {
  claim if low <= high {
    checkout.total(low, offer, packs) <= checkout.total(high, offer, packs)
  } by {
    lower_price_is_exactly_no_more(low, high, offer, packs)
  }
}

// The same goes for its total before rounding.
pub proof fn lower_price_is_exactly_no_more(low: Price, high: Price, offer: Deal?, packs: Packs) {
  claim if low <= high {
    exact_total(low, offer, packs) <= exact_total(high, offer, packs)
  } by {
    if offer is some(terms) {
      sets = packs / terms.packs()
      prove sets * cost_of_set(low, terms) <= sets * cost_of_set(high, terms)
      prove packs % terms.packs() * exact(low) <= packs % terms.packs() * exact(high)
    }

    prove unrounded_total(low, offer, packs) <= unrounded_total(high, offer, packs) by {
      unfold unrounded_total
    }
  }
}

// Only a fixed price, which may be above the shelf price, can leave a customer worse off.
pub proof fn a_discount_costs_no_more(checkout: Checkout, price: Price, terms: Deal, packs: Packs) {
  claim terms is :price(_)
    or checkout.total(price, terms, packs) <= checkout.total(price, none, packs)
}
