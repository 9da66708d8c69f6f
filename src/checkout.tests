import ./shorthand { amount_off, buy_pay, fixed_price, percent_off, second_item }

const standard = Checkout {}

test "each kind of offer" {
  expect standard.total(89.90, none, 3) == 269.70
  expect standard.total(89.90, percent_off(20), 1) == 71.92
  expect standard.total(89.90, amount_off(30, packs: 2), 2) == 149.80
  expect standard.total(89.90, second_item(50), 2) == 134.85
  expect standard.total(89.90, buy_pay(3, 2), 6) == 359.60
  expect standard.total(89.90, fixed_price(150, packs: 2), 2) == 150
}

test "packs that don't complete a set cost the shelf price" {
  expect standard.total(10, buy_pay(3, 2), 2) == 20
  expect standard.total(10, second_item(50), 3) == 25
}

test "the total is rounded once, and not for each pack" {
  expect standard.total(10.03, percent_off(25), 1) == 7.52
  expect standard.total(10.03, percent_off(25), 2) == 15.05
}

test "the step and the direction of rounding" {
  expect Checkout { round_to: 0.50 }.total(9.74, none, 1) == 9.50
  expect Checkout { round_to: 0.50 }.total(9.75, none, 1) == 10
  expect Checkout { round_to: 0.10, rounding: :up }.total(9.71, none, 1) == 9.80
  expect Checkout { round_to: 1, rounding: :down }.total(9.99, none, 1) == 9
}

test "an amount off that's above the price makes the product free" {
  expect standard.total(30, amount_off(50), 1) == 0
}

test "the dearest basket fits, however it's rounded" (checkout: Checkout) {
  expect checkout.total(10_000_000, fixed_price(10_000_000), 100) > 999_999_999
}
