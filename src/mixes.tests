import ./savings { PastOffer }
import ./shorthand { amount_off, buy_pay, fixed_price, percent_off, product, second_item }

fn mix_of(choices: [(Pricing, Packs)]) -> List<Pick> {
  List.filled_by(choices.size, at => pick_of(choices[at].0, at, choices[at].1))
}

test "each kind of offer, on a $120 shampoo and a $40 rinse" {
  (terms, paid) = each(
    (percent_off(10, packs: 2), Total(144)),
    (amount_off(50, packs: 2), Total(110)),
    (amount_off(161, packs: 2), Total(0)),
    (second_item(50), Total(140)),
    (buy_pay(2, 1), Total(120)),
    (fixed_price(199, packs: 2), Total(199)),
  )

  mix = mix_of([(product(120), 1), (product(40), 1)])
  expect mixed_basket(mix, terms, Checkout {}) == Basket { packs: 2, before: 160, paid }
}

test "the free packs are those with the lowest shelf prices, whatever they cost before" {
  raised = Pricing { ..product(90), reference_price: 10 }
  mix = mix_of([(product(60), 2), (raised, 2), (product(30), 1)])
  expect mixed_basket(mix, buy_pay(5, 3), Checkout {})
    == Basket { packs: 5, before: 170, paid: 240 }
}

test "both totals are rounded once, and not for each product" {
  checkout = Checkout { round_to: 1, rounding: :up }
  mix = mix_of([(product(10.20, none, checkout), 1), (product(20.20, none, checkout), 1)])
  expect mixed_basket(mix, percent_off(50, packs: 2), checkout)
    == Basket { packs: 2, before: 31, paid: 16 }
}

test "an earlier offer counts for just the packs of its product that are in the mix" {
  was_2x1 = Pricing {
    ..product(50),
    past_offers: [PastOffer { shelf_price: 50, terms: buy_pay(2, 1) }],
  }

  (packs, before) = each((Packs(1), Total(110)), (Packs(2), Total(80)))
  mix = mix_of([(was_2x1, packs), (product(30), 3 - packs)])
  expect mixed_basket(mix, buy_pay(3, 2), Checkout {}).before == before
}

type Few = Int where 1 <= it <= 4
type Choices = List<(Few, Few)> where 1 <= it.size <= 6

test "the cheapest packs are the first in sorted order, ties included" (choices: Choices) {
  mix = mix_of(choices.map(((pesos, packs)) => (product(Price(pesos)), Packs(packs))))
  prices = choices.flat_map(((pesos, packs)) => List.filled(packs, 100 * Int(pesos))).sorted()
  for count in 1..=prices.size {
    expect sum_of_cheapest(mix, :shelf_price, count) == prices[..count].sum()
  }
}
