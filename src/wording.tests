import ./money { Pesos }
import ./shorthand { amount_off, buy_pay, fixed_price, percent_off, second_item }

expect headline_text("Solares", percent_off(15)) == "Solares: 15% de descuento en cada producto"

test "a headline that needs several packs never offers a mixed basket" {
  (deal, words) = each(
    (second_item(50), "2.ª pieza a mitad de precio"),
    (buy_pay(3, 2), "3x2"),
    (percent_off(33, packs: 3), "33% de descuento llevando de 3 en 3"),
    (amount_off(0.50, packs: 100), "Ahorra $0.50 por cada 100"),
  )

  expect headline_text("Solares", deal) == "Solares: {words}, en piezas del mismo producto"
}

test "a mixed deal names its packs once, and says which of them is discounted" {
  (deal, words) = each(
    (percent_off(12, packs: 2), "12% de descuento al combinar 2 piezas"),
    (amount_off(20, packs: 3), "Ahorra $20.00 al combinar 3 piezas"),
    (fixed_price(99, packs: 2), "2 por $99.00 al combinar 2 piezas"),
    (second_item(100), "2.ª pieza gratis al combinar 2 piezas; se descuenta lo de menor precio"),
    (buy_pay(3, 2), "3x2 al combinar 3 piezas; se descuenta lo de menor precio"),
  )

  expect mixed_text("Cabello", deal) == "Cabello: {words}"
}

test "each deal names its figure, and its packs if it needs several" {
  expect deal_text(percent_off(20)) == "20% de descuento"
  expect deal_text(percent_off(25, packs: 2)) == "25% de descuento llevando de 2 en 2"
  expect deal_text(amount_off(1500)) == "Ahorra $1,500.00"
  expect deal_text(amount_off(9.99, packs: 3)) == "Ahorra $9.99 por cada 3"
  expect deal_text(second_item(100)) == "2.ª pieza gratis"
  expect deal_text(second_item(50)) == "2.ª pieza a mitad de precio"
  expect deal_text(second_item(49)) == "2.ª pieza con 49% de descuento"
  expect deal_text(buy_pay(3, 2)) == "3x2"
  expect deal_text(fixed_price(79.90)) == "A solo $79.90"
  expect deal_text(fixed_price(100, packs: 3)) == "3 por $100.00"
}

// The numbers in a text as a customer reads them, without the ordinal in "2.ª".
fn numbers_in(text: Str) -> List<Pesos> {
  text.replace("x", " ")
    .words()
    .filter_map(word => Pesos.read(word.trim_chars(ascii_set("$%")).replace(",", "")))
}

test "any deal's words have its figure and its packs, and no other number" (deal: Deal) {
  packs: List<Pesos> = if deal.packs() == 1 { [] } else { [Pesos(deal.packs())] }
  expected: List<Pesos> = match deal {
    :percent_off(off) => [Pesos(off.percent)] + packs + packs
    :amount_off(off) => [off.amount] + packs
    :second_item(off) => if off.percent is 50 | 100 { [] } else { [Pesos(off.percent)] }
    :buy_pay(multi) => packs + [Pesos(multi.pay)]
    :price(fixed) => packs + [fixed.price]
  }

  expect numbers_in(deal_text(deal)) == expected
}

test "a last day is its day, month and year, with the digits that the JSON gives" (date: Date) {
  expect valid_until_text(date)
    == "Vigencia hasta el " + date.text().split('-').list().reversed().join("/")
}

expect valid_until_text(Date { year: 987, month: 2, day: 3 }) == "Vigencia hasta el 03/02/0987"
