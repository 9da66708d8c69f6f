// Chooses the strongest claim that's true of every one of some products.
import ./corrections { are_alike, corrected }
import ./deals { AmountOff, BuyPay, Deal, Percent, PercentOff, SecondItem }
import ./money { Packs, max_price }
import ./savings { Pricing, is_true_of_all }

// The most packs that a headline may ask for: the fewest that complete a set of every offer, or
// else as many as the checkout sells. Without this limit, "15% off when you buy 10" would often
// beat "14% off", only because ten packs need no rounding.
fn most_packs(products: [Pricing]) -> Packs {
  limit = products.map(product => product.checkout.max_packs).min() else return 1
  for packs in 1..limit {
    if products.all(product => packs % (product.offer?.packs() else 1) == 0) { return packs }
  }

  limit
}

// Whether the deal promises at least this percentage of the total.
fn promises_percent(deal: Deal, percent: Percent) -> Bool {
  match deal {
    :percent_off(off) => off.percent >= percent
    :second_item(off) => off.percent >= 2 * percent
    :buy_pay(multi) => 100 * (multi.buy - multi.pay) >= multi.buy * percent
    :amount_off(_) | :price(_) => false
  }
}

// A tie goes to the fewest packs.
fn highest_percentage(products: [Pricing], most: Packs) -> PercentOff? {
  claim if result is some(best) { is_true_of_all(:percent_off(best), products) }
  claim every other: PercentOff {
    if other.packs <= most and is_true_of_all(:percent_off(other), products) {
      result is some(best) and best.percent >= other.percent
    }
  }

  var best: PercentOff? = none
  for packs in 1..most + 1 {
    boldest = Deal.percent_off(PercentOff { percent: 100, packs })
    some(:percent_off(off)) = corrected(boldest, products) else continue
    if off.percent > (best?.percent else 0) { best = off }
  }

  best
}

// If every product has a second-item offer, or the same N of an "N for M", returns the strongest
// true claim in those words.
fn in_shared_words(products: [Pricing]) -> Deal? {
  claim if result is some(deal) { is_true_of_all(deal, products) }

  boldest: Deal = match try products.first()?.offer {
    :second_item(_) => :second_item(SecondItem { percent: 100 })
    :buy_pay(multi) => :buy_pay(BuyPay { ..multi, pay: 1 })
    :percent_off(_) | :amount_off(_) | :price(_) => return none
  }

  is_shared = products.all(product => product.offer is some(terms) and are_alike(terms, boldest))
  if is_shared { corrected(boldest, products) } else { none }
}

// For a saving of under 1%, which can still be given in pesos.
fn amount_saved(products: [Pricing], most: Packs) -> Deal? {
  claim if result is some(deal) { is_true_of_all(deal, products) }

  for packs in 1..=most {
    boldest = Deal.amount_off(AmountOff { amount: max_price, packs })
    if corrected(boldest, products) is some(deal) { return deal }
  }

  none
}

// Returns none if the products have no saving in common.
pub fn strongest(products: [Pricing]) -> Deal? {
  claim if result is some(headline) { is_true_of_all(headline, products) }

  // No true percentage is higher.
  claim every other: PercentOff {
    if other.packs <= most_packs(products) and is_true_of_all(:percent_off(other), products) {
      result is some(headline) and promises_percent(headline, other.percent)
    }
  }

  most = most_packs(products)
  named = in_shared_words(products)
  best = highest_percentage(products, most) else return named else amount_saved(products, most)
  if named is some(deal) and promises_percent(deal, best.percent) {
    deal
  } else {
    :percent_off(best)
  }
}
