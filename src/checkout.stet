// Prices a basket as the checkout does: exactly, and then with one rounding of the total.
import json { Json }
import ./deals { Deal }
import ./money { Packs, Pesos, Price, Total }

pub type Step = Pesos where 0.01 <= it <= 1
pub type Rounding = nearest | up | down

pub data Checkout {
  round_to: Step = 0.01,
  rounding: Rounding = :nearest,
  max_packs: Packs = 10,  // the most packs of one product that it sells at once
}

pub Checkout is Json

// An amount before rounding, in hundredths of a centavo, which a whole percentage never splits.
type Exact = Int where 0 <= it <= 10_000_000_000_000

fn exact(amount: Price) -> Int { amount.units * 100 }

fn cost_of_set(price: Price, terms: Deal) -> Int {
  claim 0 <= result <= terms.packs() * 100_000_000_000

  match terms {
    :percent_off(deal) => price.units * deal.packs * (100 - deal.percent)
    // The checkout never pays the customer.
    :amount_off(deal) => max(exact(price) * deal.packs - exact(deal.amount), 0)
    :second_item(deal) => price.units * (200 - deal.percent)
    :buy_pay(deal) => exact(price) * deal.pay
    :price(deal) => exact(deal.price)
  }
}

// Packs that don't complete a set cost the shelf price.
fn unrounded_total(price: Price, offer: Deal?, packs: Packs) -> Exact {
  terms = offer else return exact(price) * packs
  packs / terms.packs() * cost_of_set(price, terms) + packs % terms.packs() * exact(price)
}

fn Checkout.round(self, amount: Exact) -> Total {
  spec unit = @round_to.units * 100
  claim result.units % @round_to.units == 0
  claim match @rounding {
    :nearest => -unit < 2 * (result.units * 100 - amount) <= unit
    :up => 0 <= result.units * 100 - amount < unit
    :down => 0 <= amount - result.units * 100 < unit
  }

  step = @round_to.units * 100
  steps = match @rounding {
    :nearest => (amount + step / 2) / step
    :up => amount.ceil_div(step)
    :down => amount / step
  }

  Pesos.units(steps * @round_to.units)
}

pub fn Checkout.total(self, price: Price, offer: Deal?, packs: Packs) -> Total {
  @round(unrounded_total(price, offer, packs))
}
