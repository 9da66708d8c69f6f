// Chooses the strongest claim that's true of every one of some products.
import ./checkout { lower_price_costs_no_more }
import ./corrections {
  are_alike, boldest_amount, boldest_like, boldest_percentage, corrected, figure,
}
import ./deals { AmountOff, Deal, Percent, PercentOff }
import ./money { Packs }
import ./savings { Pricing, holds, is_delivered, is_true_of_all }

fn centavo_off(packs: Packs) -> Deal { :amount_off(AmountOff { amount: 0.01, packs }) }

// Whether this many packs complete a set of every offer, and still save something after rounding.
spec fn are_enough(packs: Packs, products: [Pricing]) -> Bool {
  is_true_of_all(centavo_off(packs), products) and every product in products {
    if product.offer is some(terms) { packs % terms.packs() == 0 }
  }
}

// Whether a headline may ask for this many packs: the checkout sells that many, and no fewer would
// be enough.
pub spec fn may_ask_for(packs: Packs, products: [Pricing]) -> Bool {
  products.all(product => packs <= product.checkout.max_packs)
    and every fewer in 1..packs { not are_enough(fewer, products) }
}

// The share of the total that a deal promises, in whole percent. An amount of pesos promises none.
spec fn percent_promised(deal: Deal) -> Int {
  match deal {
    :percent_off(off) => off.percent
    :second_item(off) => off.percent / 2
    :buy_pay(multi) => 100 - (100 * multi.pay).ceil_div(multi.buy)
    :amount_off(_) | :price(_) => 0
  }
}

// The most packs that a headline may ask for: the fewest that are enough, or else as many as the
// checkout sells. Without this limit, "15% off when you buy 10" would often beat "14% off", only
// because ten packs need no rounding.
fn most_packs(products: [Pricing]) -> Packs {
  claim every packs: Packs { may_ask_for(packs, products) == (packs <= result) }

  limit = products.map(product => product.checkout.max_packs).min() else return 1
  for packs in 1..limit {
    completes_sets = products.all(product => packs % (product.offer?.packs() else 1) == 0)
    if completes_sets and holds(centavo_off(packs), products) { return packs }
  }

  limit
}

// Whether the percentage of those packs' "before" total is more than the amount, on any product.
spec fn is_worth_more(percent: Percent, pesos: AmountOff, products: [Pricing]) -> Bool {
  any product in products {
    percent * product.basket(pesos.packs).before.units > 100 * pesos.amount.units
  }
}

// Whether the deal promises at least this percentage of the total, on every product.
fn promises_percent(deal: Deal, percent: Percent, products: [Pricing]) -> Bool {
  claim result
    == if deal is :amount_off(pesos) {
      not is_worth_more(percent, pesos, products)
    } else {
      percent_promised(deal) >= percent
    }

  match deal {
    :percent_off(off) => off.percent >= percent
    :second_item(off) => off.percent >= 2 * percent
    :buy_pay(multi) => 100 * (multi.buy - multi.pay) >= multi.buy * percent
    :amount_off(off) =>
      products.all(product => off.amount * 100 >= product.basket(off.packs).before * percent)
    :price(_) => false
  }
}

fn highest_percentage(products: [Pricing], most: Packs) -> PercentOff? {
  claim if result is some(best) {
    best.packs <= most and is_true_of_all(:percent_off(best), products)
  }

  // A tie goes to the fewest packs.
  claim every other: PercentOff {
    if other.packs <= most and is_true_of_all(:percent_off(other), products) {
      result is some(best)
        and (best.percent > other.percent
          or (best.percent == other.percent and best.packs <= other.packs))
    }
  }

  var best: PercentOff? = none
  for packs in 1..most + 1 {
    some(:percent_off(off)) = corrected(boldest_percentage(packs), products) else continue
    if off.percent > (best?.percent else 0) { best = off }
  }

  best
}

spec fn is_shared_by(deal: Deal, products: [Pricing]) -> Bool {
  every product in products { product.offer is some(terms) and are_alike(terms, deal) }
}

// If every product has a second-item offer, the same N of an "N for M", or an amount off the same
// number of packs, returns the strongest true claim in those words.
fn in_shared_words(products: [Pricing]) -> Deal? {
  claim if result is some(deal) { is_true_of_all(deal, products) }
  claim if result is some(deal) {
    deal is :second_item(_) | :buy_pay(_) | :amount_off(_) and is_shared_by(deal, products)
  }

  claim if result is some(deal) { may_ask_for(deal.packs(), products) }

  claim every other: Deal {
    if result is some(deal) and are_alike(other, deal) and is_true_of_all(other, products) {
      figure(other) <= figure(deal)
    }
  }

  claim every other: AmountOff {
    if not products.is_empty()
        and is_shared_by(:amount_off(other), products)
        and is_true_of_all(:amount_off(other), products) {
      result is some(:amount_off(best))
        and best.packs == other.packs
        and best.amount >= other.amount
    }
  }

  shared = try products.first()?.offer
  if shared is :percent_off(_) | :price(_) { return none }

  is_shared = products.all(product => product.offer is some(terms) and are_alike(terms, shared))
  if is_shared { corrected(boldest_like(shared), products) } else { none }
}

// For a saving of under 1%, which can still be given in pesos.
fn amount_saved(products: [Pricing], most: Packs) -> Deal? {
  claim if result is some(deal) {
    deal is :amount_off(_) and deal.packs() <= most and is_true_of_all(deal, products)
  }

  claim every other: AmountOff {
    if other.packs <= most and is_true_of_all(:amount_off(other), products) {
      result is some(:amount_off(best))
        and (best.packs < other.packs
          or (best.packs == other.packs and best.amount >= other.amount))
    }
  }

  for packs in 1..=most {
    if corrected(boldest_amount(packs), products) is some(deal) { return deal }
  }

  none
}

// Returns the strongest true deal that asks for at most `most` packs. That's the highest
// percentage, or the offers' shared words if they promise as much, or pesos if no percentage is
// true. Shared words aren't held to the limit here, so it has to allow a set of those offers.
fn strongest_up_to(products: [Pricing], most: Packs) -> Deal? {
  best = highest_percentage(products, most) else return amount_saved(products, most)
  if in_shared_words(products) is some(deal) and promises_percent(deal, best.percent, products) {
    deal
  } else {
    :percent_off(best)
  }
}

// A deal's largest basket saves at least a centavo, and the checkout sells no multiple of it.
proof fn a_true_deal_saves_a_centavo(deal: Deal, products: [Pricing], limit: Packs) {
  claim if deal.packs() <= limit
      and products.all(product => product.checkout.max_packs == limit)
      and is_true_of_all(deal, products) {
    is_true_of_all(centavo_off(limit - limit % deal.packs()), products)
  }
}

// Packs that don't complete a set cost the shelf price, so they save nothing.
proof fn a_true_deal_needs_a_set(products: [Pricing]) {
  claim every terms: Deal, deal: Deal {
    if not products.is_empty()
        and is_shared_by(terms, products)
        and is_true_of_all(deal, products) {
      terms.packs() <= deal.packs()
    }
  } by {
    product = products[0]
    packs = deal.packs()
    prove is_delivered(deal, product.basket(packs))
    lower_price_costs_no_more(
      product.checkout, product.reference_price, product.shelf_price, none, packs,
    )
    prove if packs < terms.packs() {
      product.basket(packs).paid == product.checkout.total(product.shelf_price, none, packs)
    }
  }
}

// Returns none if the products have no saving in common.
pub fn strongest(products: [Pricing]) -> Deal? {
  claim if result is some(headline) { is_true_of_all(headline, products) }
  claim if result is some(headline) { may_ask_for(headline.packs(), products) }

  // At one checkout, there's a headline if any deal at all is true, however many packs it needs.
  claim every other: Deal {
    if products.all(product => product.checkout == products[0].checkout)
        and is_true_of_all(other, products) {
      result is not none
    }
  } by {
    a_true_deal_saves_a_centavo(other, products, products.first()?.checkout.max_packs else 100)
  }

  // It only says "3x2" or "2.ª pieza" if every offer does, and it never just names a price.
  claim if result is some(headline) {
    match headline {
      :second_item(_) | :buy_pay(_) => is_shared_by(headline, products)
      :percent_off(_) | :amount_off(_) => true
      :price(_) => false
    }
  }

  // A saving of under 1% is given in pesos.
  claim if result is some(headline) {
    percent_promised(headline) >= 1 or headline is :amount_off(_)
  }

  // No true percentage is higher, and a tie between percentages goes to the fewest packs. Pesos
  // only take a percentage's place if every offer is like them, and it doesn't come to more.
  claim every other: PercentOff {
    if may_ask_for(other.packs, products) and is_true_of_all(:percent_off(other), products) {
      result is some(headline)
        and if headline is :amount_off(pesos) {
          is_shared_by(headline, products) and not is_worth_more(other.percent, pesos, products)
        } else {
          percent_promised(headline) >= other.percent
            and if headline is :percent_off(best) and best.percent == other.percent {
              best.packs <= other.packs
            }
        }
    }
  }

  // If every offer is an amount off the same packs, no headline hides pesos that hold for those.
  claim every other: AmountOff {
    if not products.is_empty()
        and is_shared_by(:amount_off(other), products)
        and is_true_of_all(:amount_off(other), products) {
      match result {
        some(:amount_off(best)) => best.packs == other.packs and best.amount >= other.amount
        some(:percent_off(best)) => is_worth_more(best.percent, other, products)
        else => false
      }
    }
  }

  // Nothing true in the same words promises more.
  claim every other: Deal {
    if result is some(headline) and are_alike(other, headline) and is_true_of_all(other, products) {
      figure(other) <= figure(headline)
    }
  }

  // Even a centavo a set gets a headline. In pesos, it's the most that the fewest packs save.
  claim every other: AmountOff {
    if may_ask_for(other.packs, products) and is_true_of_all(:amount_off(other), products) {
      result is some(headline)
        and if headline is :amount_off(best) {
          best.packs < other.packs or (best.packs == other.packs and best.amount >= other.amount)
        }
    }
  }

  // Most products have no offer, and this saves trying every deal on them.
  if products.any(product => product.saves_nothing()) { return none }

  proof a_true_deal_needs_a_set(products)
  strongest_up_to(products, most_packs(products))
}

// Returns the deal for a label that has no advertised one left.
pub fn strongest_for_label(product: Pricing) -> Deal? {
  spec is_for_one = product.offer is some(terms) and terms.packs() == 1

  claim if result is some(deal) { is_true_of_all(deal, [product]) }
  claim if not is_for_one { result == strongest([product]) }
  claim if is_for_one and result is some(deal) {
    deal.packs() == 1 and deal is :percent_off(_) | :amount_off(_)
  }

  // No true deal for one pack promises more in the same words, and no true percentage comes to
  // more.
  claim every other: Deal {
    if is_for_one
        and other.packs() == 1
        and other is not :price(_)
        and is_true_of_all(other, [product]) {
      result is some(deal)
        and (if are_alike(other, deal) { figure(other) <= figure(deal) })
        and if other is :percent_off(off) { promises_percent(deal, off.percent, [product]) }
    }
  }

  if product.has_one_pack_offer() { strongest_up_to([product], 1) } else { strongest([product]) }
}
