import ./shorthand { fixed_price, percent_off, product, second_item }

test "a stale price is corrected to one that every basket delivers" {
  // One costs $7.52, but two cost $15.05.
  products = [product(10.03, percent_off(25))]
  expect judge(fixed_price(7.54), products).printed == fixed_price(7.53)
  expect judge(fixed_price(7.53), products).shortfall is none
}

test "a stale price keeps its number of packs" {
  expect judge(fixed_price(400, packs: 4), [product(100, second_item(50))]).printed
    == fixed_price(300, packs: 4)
}

test "a price that's too high is still withdrawn if nothing is saved" {
  expect judge(fixed_price(150), [product(100)]).printed is none
}

test "a free product's stale price becomes the lowest that a deal can name" {
  expect judge(fixed_price(150), [product(100, percent_off(100))]).printed == fixed_price(0.01)
}
