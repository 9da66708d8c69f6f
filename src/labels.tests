import ./checkout { Checkout }
import ./contents { parts_per_basis }
import ./shorthand { amount_off, buy_pay, fixed_price, percent_off, product, second_item }

fn box(pieces: Int, pricing: Pricing, claims: List<Deal> = []) -> Product {
  pack = Pack { name: "Caja", parts: pieces * parts_per_basis, pricing }
  Product { pack, has_short_history: false, claims, pack_claims: [] }
}

fn labels(products: [Product]) -> List<Label> {
  shelf_for(Category { name: "Cajas", measure: :pieces, products }).labels
}

fn claims(pricing: Pricing, advertised: [Deal]) -> List<Deal> {
  labels([box(1, pricing, advertised)])[0].claims
}

test "an offer's unit price is compared with the other products' too" {
  shelf = labels([box(10, product(37.40, buy_pay(3, 2))), box(10, product(25))])
  expect shelf.map(label => label.lines.map(line => line.unit_price.text()).join(" "))
    == ["$3.740 $2.494", "$2.500"]
}

test "true claims stay, false ones are corrected, and none is printed twice" {
  advertised = [amount_off(5), percent_off(30), percent_off(40), buy_pay(2, 1)]
  expect claims(product(100, percent_off(20)), advertised) == [amount_off(5), percent_off(20)]
}

test "a label with no claim left gets the strongest true one" {
  expect claims(product(100, second_item(50)), []) == [second_item(50)]
  expect claims(product(100, second_item(50)), [percent_off(50)]) == [second_item(50)]
  expect claims(product(100), [percent_off(50)]) == []
}

test "a corrected claim keeps its kind even if it saves under 1%" {
  expect claims(product(100, second_item(1)), [second_item(50)]) == [second_item(1)]
  expect claims(product(100, second_item(1)), []) == [amount_off(1, packs: 2)]
}

test "an offer for one pack keeps a price for several, corrected if need be" {
  advertised = [fixed_price(each(150, 160, 170), packs: 2), second_item(40)]
  expect claims(product(100, percent_off(20)), advertised) == [fixed_price(160, packs: 2)]
}

test "an offer for one pack gets a deal for one, or none, though several would save more" {
  // One pack rounds from $1.80 back up to $2.00, but two cost $3.50.
  expect claims(product(2, percent_off(10), Checkout { round_to: 0.50 }), []) == []

  // Three packs save only two centavos, but that's still 1%.
  expect claims(product(0.60, percent_off(1), Checkout { rounding: :down }), []) == [percent_off(1)]
}
