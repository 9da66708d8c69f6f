import ./checkout { Checkout }
import ./savings { Basket }
import ./shorthand { amount_off, buy_pay, fixed_price, percent_off, range_of, second_item }

test "an offer that needs no rounding is its own mixed headline" {
  terms = each(
    percent_off(20, packs: 3),
    amount_off(30, packs: 2),
    second_item(2),
    buy_pay(4, 2),
    fixed_price(70, packs: 2),
  )

  expect mixed_headline(range_of(terms, [120, 40, 75])) == :deal(terms)
}

test "a percentage takes the place of free packs that aren't delivered" {
  var range = range_of(buy_pay(3, 2), [90, 60, 30])
  range.products[1].reference_price = 58
  expect mixed_headline(range) == :deal(percent_off(14, packs: 3))
}

test "a saving of under 1% is given in pesos" {
  expect mixed_headline(range_of(second_item(1), [120, 40])) == :deal(amount_off(0.40, packs: 2))
}

test "there's no mixed headline if rounding wipes out the saving on one mix" {
  // Two of either save $1, but one of each costs $21 both before and after.
  checkout = Checkout { round_to: 1, max_packs: 2 }
  range = range_of(amount_off(0.20, packs: 2), [10.30, 10.80], checkout)
  expect mixed_headline(range) == :ruled_out(:no_saving)
}

test "another mixing offer is the first reason, and too many mixes the second" {
  range = range_of(fixed_price(500, packs: 40), [10; 8], Checkout { max_packs: 40 })
  expect mixed_headline(range) == :ruled_out(:too_many_mixes)
  expect mixed_headline(Range { ..range, had_other_offer: true }) == :ruled_out(:other_offer)
}

test has_too_many_mixes {
  10_000, 2          => false  // 49,995,000 mixes, of 50,005,000 sets
  10_001, 2          => true
  668, 3             => false
  669, 3             => true
  8, 38              => false
  8, 39              => true
  5, 100             => false
  6, 100             => true
  1_000_000_000, 100 => true
}

test "a price that's too high is withdrawn, and isn't stale, if some mix saves nothing" {
  range =
    range_of(amount_off(0.20, packs: 2), [10.30, 10.80], Checkout { round_to: 1, max_packs: 2 })
  verdict = judge_mixed(fixed_price(30, packs: 2), range)
  expect verdict.printed is none
  expect verdict.shortfall == :mix([(1, "A"), (1, "A")], Basket { packs: 2, before: 21, paid: 21 })
}

test "a mixed price is only stale if it's a whole step too high" {
  range = range_of(fixed_price(99, packs: 2), [80, 60], Checkout { round_to: 0.50 })
  expect judge_mixed(fixed_price(99.49, packs: 2), range).shortfall is none
  expect judge_mixed(fixed_price(99.50, packs: 2), range).printed == fixed_price(99, packs: 2)
}

test "a corrected mixed claim keeps its kind, which needn't be the offer's" {
  range = range_of(buy_pay(4, 3), [90, 60])
  expect judge_mixed(buy_pay(4, 1), range).printed == buy_pay(4, 3)
  expect judge_mixed(buy_pay(2, 1), range_of(second_item(100), [90, 60])).shortfall is none
  expect judge_mixed(second_item(50), range_of(second_item(1), [120, 40])).printed == second_item(1)
}

test "the wrong packs are the first reason, even above the checkout's limit" {
  range = Range { ..range_of(buy_pay(3, 2), [90, 60]), had_other_offer: true }
  packs = each(Packs(2), Packs(6), Packs(11))
  expect judge_mixed(percent_off(1, packs), range).shortfall == :not_mixed(packs)
}
