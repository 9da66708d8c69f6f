// Tests a claimed saving against the checkout's rounded totals.
import time { Date }
import ./checkout { Checkout, Exact, exact_total, is_rounding_of, unrounded_total }
import ./deals { Deal }
import ./money { Packs, Pesos, Price, Total }

// An offer that a saving is measured against, and the lowest shelf price that it was applied to.
pub data PastOffer { shelf_price: Price, terms: Deal }

// All that decides what one product costs today, and how long that lasts.
pub data Pricing {
  sku: Text,
  checkout: Checkout,
  shelf_price: Price,
  reference_price: Price,
  offer: Deal?,
  unchanged_until: Date? = none,  // the day before its shelf price or its offer changes
  past_offers: List<PastOffer> = [],
} where reference_price <= shelf_price

pub fn Pricing.has_one_pack_offer(self) -> Bool { @offer?.packs() == 1 }

// Some packs of one product, or a mix. `before` is the least that they cost at the reference price,
// or under any past offer.
pub data Basket { packs: Packs, before: Total, paid: Total }

// What a basket's "before" total comes to before rounding.
pub fn Pricing.exact_before(self, packs: Packs) -> Exact {
  claim result <= exact_total(@reference_price, none, packs)
  claim every past in @past_offers { result <= exact_total(past.shelf_price, past.terms, packs) }
  claim result == exact_total(@reference_price, none, packs)
    or any past in @past_offers { result == exact_total(past.shelf_price, past.terms, packs) }

  var before = unrounded_total(@reference_price, none, packs)
  for past in @past_offers {
    before = min(before, unrounded_total(past.shelf_price, past.terms, packs))
  }

  before
}

pub fn Pricing.basket(self, packs: Packs) -> Basket {
  claim result.packs == packs
  claim result.before <= @checkout.total(@reference_price, none, packs)
  claim every past in @past_offers {
    result.before <= @checkout.total(past.shelf_price, past.terms, packs)
  }

  claim result.before == @checkout.total(@reference_price, none, packs)
    or any past in @past_offers {
      result.before == @checkout.total(past.shelf_price, past.terms, packs)
    }

  claim is_rounding_of(result.paid, exact_total(@shelf_price, @offer, packs), @checkout)

  before = @checkout.round(@exact_before(packs))
  Basket { packs, before, paid: @checkout.total(@shelf_price, @offer, packs) }
}

// This is negative if the basket costs more than it did before.
pub fn Basket.saving(self) -> Pesos { @before - @paid }

pub fn Pricing.saves_nothing(self) -> Bool {
  claim result
    == every packs in 1..=@checkout.max_packs { @basket(packs).paid >= @basket(packs).before }
  claim every deal: Deal {
    if result { not is_true_of(deal, self) }
  } by {
    prove if result and deal.packs() <= @checkout.max_packs {
      not is_delivered(deal, @basket(deal.packs()))
    }
  }

  for packs in 1..=@checkout.max_packs {
    if @basket(packs).saving() > 0 { return false }
  }

  true
}

// Whether a customer who buys this basket gets all that the deal promises. Every deal promises to
// save something, even one that only names a price.
pub spec fn is_delivered(deal: Deal, basket: Basket) -> Bool {
  before = basket.before.units
  paid = basket.paid.units
  paid < before and match deal {
    :percent_off(off) => 100 * paid <= (100 - off.percent) * before
    :amount_off(off) => paid + basket.packs / off.packs * off.amount.units <= before
    :second_item(off) => 200 * paid <= (200 - off.percent) * before
    :buy_pay(multi) => multi.buy * paid <= multi.pay * before
    :price(fixed) => paid <= basket.packs / fixed.packs * fixed.price.units
  }
}

// Whether the deal's packs can be bought, and every whole multiple of them delivers it.
pub spec fn is_true_of(deal: Deal, product: Pricing) -> Bool {
  deal.packs() <= product.checkout.max_packs and every packs in 1..=product.checkout.max_packs {
    if packs % deal.packs() == 0 { is_delivered(deal, product.basket(packs)) }
  }
}

pub spec fn is_true_of_all(deal: Deal, products: [Pricing]) -> Bool {
  every product in products { is_true_of(deal, product) }
}

// Whether the deal offers a cheaper or free pack, though the first is already off its shelf price.
// A customer would take both discounts, and the checkout gives just one.
pub spec fn counts_twice(deal: Deal, product: Pricing) -> Bool {
  deal is :second_item(_) | :buy_pay(_)
    and product.basket(1).paid < product.checkout.total(product.shelf_price, none, 1)
}

fn Basket.delivers(self, deal: Deal) -> Bool {
  claim result == is_delivered(deal, self)

  saving = @saving()
  sets = @packs / deal.packs()
  saving > 0 and match deal {
    :percent_off(off) => saving * 100 >= @before * off.percent
    :amount_off(off) => saving >= off.amount * sets
    :second_item(off) => saving * 200 >= @before * off.percent
    :buy_pay(multi) => saving * multi.buy >= @before * (multi.buy - multi.pay)
    :price(fixed) => @paid <= fixed.price * sets
  }
}

// Why a group that can mix has no mixed deal.
pub table Obstacle | reason: Str {
  other_offer      | "another mixing offer ran in the lookback"
  too_many_mixes   | "there are too many mixes to test"
  no_saving        | "no saving holds for every mix"
}

// Why a claim is false, or can't be shown to be true.
pub type Shortfall =
  | too_many_packs
  | stale_price
  | one_pack_offer(sku: Text)
  | basket(sku: Text, basket: Basket)
  | not_mixed(packs: Packs)
  | ruled_out(Obstacle)
  | mix(contents: List<(Packs, Text)>, basket: Basket)

fn Pricing.shortfall(self, deal: Deal) -> Shortfall? {
  claim (result is none) == is_true_of(deal, self)

  if deal.packs() > @checkout.max_packs { return :too_many_packs }
  for packs in 1..=@checkout.max_packs {
    if packs % deal.packs() != 0 { continue }
    basket = @basket(packs)
    if not basket.delivers(deal) { return :basket(@sku, basket) }
  }

  none
}

// Returns the first basket that doesn't deliver the deal, or none if they all do.
pub fn find_shortfall(deal: Deal, products: [Pricing]) -> Shortfall? {
  claim (result is none) == is_true_of_all(deal, products)

  for product in products {
    if product.shortfall(deal) is some(shortfall) { return shortfall }
  }

  none
}

pub fn holds(deal: Deal, products: [Pricing]) -> Bool {
  claim result == is_true_of_all(deal, products)

  find_shortfall(deal, products) is none
}
