import ./checkout { Checkout }
import ./money { Price }
import ./shorthand { amount_off, buy_pay, fixed_price, percent_off, product, second_item }

fn headline(offers: [Deal?]) -> Deal? { strongest(offers.map(offer => product(100, offer))) }

test "a headline gives the smallest saving in the group, whatever the kinds of offer" {
  expect headline([percent_off(50), amount_off(15), fixed_price(70)]) == percent_off(15)
}

test "one product with no saving leaves the group with no headline" {
  expect headline([percent_off(50), none]) is none
  expect headline([percent_off(50), fixed_price(120)]) is none
}

test "a headline asks for enough packs to qualify for every offer" {
  expect headline([percent_off(30), second_item(50)]) == percent_off(25, packs: 2)
  expect headline([buy_pay(3, 2), second_item(60)]) == percent_off(30, packs: 6)

  // Four packs on a 3x2 cost three, which is already 25% off.
  expect headline([buy_pay(3, 2), second_item(50)]) == percent_off(25, packs: 4)
}

test "it asks for no more packs than it needs, or than the checkout sells" {
  expect headline([buy_pay(3, 2), buy_pay(2, 1)]) == percent_off(33, packs: 3)
  expect strongest([product(89.90, percent_off(15))]) == percent_off(14)

  checkout = Checkout { max_packs: 5 }
  products = [product(100, buy_pay(3, 2), checkout), product(100, second_item(60), checkout)]
  expect strongest(products) == percent_off(25, packs: 4)
}

test "products that share a kind of offer keep its words" {
  expect headline([second_item(70), second_item(50)]) == second_item(50)
  expect headline([buy_pay(3, 2), buy_pay(3, 1)]) == buy_pay(3, 2)
}

test "a percentage replaces those words if it says more" {
  raised = Pricing { ..product(110, buy_pay(3, 2)), reference_price: 100 }
  expect strongest([raised]) == percent_off(26, packs: 3)
}

test "a saving of under 1% is given in pesos" {
  expect headline([amount_off(0.50), percent_off(10)]) == amount_off(0.50)
}

test "a saving of under 1% asks for the fewest packs that get it" {
  expect headline([amount_off(0.50), amount_off(0.70, packs: 3)]) == amount_off(0.70, packs: 3)
  expect headline([amount_off(0.01)]) == amount_off(0.01)
}

test "a second item that saves under 1% of the pair is given in pesos too" {
  expect headline([second_item(1)]) == amount_off(1, packs: 2)
  expect headline([second_item(2)]) == second_item(2)
}

test "it asks for more packs if rounding wipes out the saving on one set" {
  // One of the cheaper product rounds from $1.80 back up to $2.00, but two cost $3.50.
  checkout = Checkout { round_to: 0.50 }
  products = [product(100, percent_off(10), checkout), product(2, percent_off(10), checkout)]
  expect strongest(products) == percent_off(8, packs: 2)
}

test "a saving of under a centavo a pack is given for several packs" {
  expect strongest([product(0.60, percent_off(1))]) == amount_off(0.01, packs: 2)
}

test "an amount off several packs is given in pesos too, if it's off the same number" {
  expect headline([amount_off(31, packs: 2), amount_off(45, packs: 2)]) == amount_off(31, packs: 2)
  expect headline([amount_off(31, packs: 2), amount_off(45)]) == percent_off(15, packs: 2)
}

test "a percentage wins if it comes to even a fraction of a centavo more" {
  (price, expected) = each((Price(100), amount_off(10)), (Price(100.01), percent_off(10)))
  expect strongest([product(100, amount_off(10)), product(price, amount_off(20))]) == expected
}

test "an amount off that saves nothing on its own packs can still get a headline" {
  checkout = Checkout { round_to: 0.50 }
  expect strongest([product(2, amount_off(0.20), checkout)]) == percent_off(8, packs: 2)
}
