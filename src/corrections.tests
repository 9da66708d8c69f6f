import ./checkout { Checkout }
import ./shorthand { amount_off, buy_pay, fixed_price, percent_off, product, second_item }

test "a true claim is kept, even if it's modest" {
  expect corrected(percent_off(10), [product(100, percent_off(20))]) == percent_off(10)
}

test "each kind of claim is rounded toward the smaller promise" {
  // Two cost 134.99 and not 179.98, which saves 24.997%.
  products = [product(89.99, second_item(50))]
  expect corrected(second_item(50), products) == second_item(49)
  expect corrected(percent_off(50, packs: 2), products) == percent_off(24, packs: 2)
  expect corrected(amount_off(45, packs: 2), products) == amount_off(44.99, packs: 2)
  expect corrected(fixed_price(134.98, packs: 2), products) == fixed_price(134.99, packs: 2)
  expect corrected(buy_pay(3, 1), [product(10, buy_pay(3, 2))]) == buy_pay(3, 2)
}

test "rounding the total to 50 centavos eats into a saving" {
  checkout = Checkout { round_to: 0.50, max_packs: 1 }
  expect corrected(percent_off(10), [product(22, percent_off(10), checkout)]) == percent_off(9)
}

test "a claim is withdrawn if nothing like it is true" {
  expect corrected(percent_off(20), [product(100)]) is none
  expect corrected(percent_off(25), [product(100, second_item(50))]) is none
  expect corrected(percent_off(1), [product(100, amount_off(0.99))]) is none
  expect corrected(buy_pay(2, 1), [product(100, second_item(50))]) is none
}

test "the weakest product sets the figure" {
  products = [product(100, percent_off(50)), product(100, percent_off(10))]
  expect corrected(percent_off(50), products) == percent_off(10)
}
