import ./shorthand { amount_off, buy_pay, fixed_price, percent_off, product, second_item }

test "an offer that needs no rounding delivers its own terms, and no more" {
  (terms, more) = each(
    (percent_off(20), percent_off(21)),
    (amount_off(30, packs: 2), amount_off(30.01, packs: 2)),
    (second_item(50), second_item(51)),
    (buy_pay(3, 2), buy_pay(3, 1)),
    (fixed_price(150, packs: 2), fixed_price(149.99, packs: 2)),
  )

  expect holds(terms, [product(100, terms)])
  expect not holds(more, [product(100, terms)])
}

test "half a centavo of rounding makes a claim false" {
  expect find_shortfall(second_item(50), [product(89.99, second_item(50))])
    == :basket("A", Basket { packs: 2, before: 179.98, paid: 134.99 })
}

test "a claim that's true of one pack can be false of two" {
  expect find_shortfall(percent_off(25), [product(10.03, percent_off(25))])
    == :basket("A", Basket { packs: 2, before: 20.06, paid: 15.05 })
  expect holds(percent_off(25), [product(10.03, percent_off(25), Checkout { max_packs: 1 })])
}

test "a second item at half price is 25% off, and only in pairs" {
  products = [product(100, second_item(50))]
  expect holds(percent_off(25, packs: 2), products)
  expect not holds(percent_off(50, packs: 2), products)
  expect not holds(percent_off(25), products)
}

test "a price that was raised for the offer gives no saving" {
  raised = Pricing { ..product(125, percent_off(20)), reference_price: 100 }
  expect not holds(amount_off(0.01), [raised])
  expect not holds(fixed_price(100), [raised])
}

test "nothing is saved on a total that rounds to zero anyway" {
  checkout = Checkout { round_to: 1, max_packs: 1 }
  expect not holds(percent_off(50), [product(0.40, percent_off(50), checkout)])
}

test "a claim needs a basket that can be bought" {
  expect find_shortfall(percent_off(1, packs: 11), [product(100, percent_off(50))])
    == :too_many_packs
}
