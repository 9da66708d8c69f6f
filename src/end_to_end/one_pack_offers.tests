// An offer for one pack already shows in its price, and mustn't be promised again.
import server/scenarios { CommandResult }
import ../drafts { CatalogDraft, cream, group, offer }
import ../main { run_tool }
import ../shorthand { amount_off, buy_pay, fixed_price, percent_off, second_item }

with scenarios

test "a label whose offer is for one pack has no deal for several, but a price" {
  products = [
    cream("A", claims: [buy_pay(2, 1)]),
    cream("B", claims: [second_item(50), percent_off(20, packs: 2), amount_off(40, packs: 2)]),
    cream("C", claims: [fixed_price(160, packs: 2), buy_pay(12, 11)]),
    cream("D"),
    cream("E", claims: [buy_pay(2, 1), percent_off(50, packs: 4)]),
  ]

  offers = [
    offer(["A"], fixed_price(50)),
    offer(["B", "C"], percent_off(20)),
    offer(["D"], buy_pay(3, 2), "2026-12-01", "2026-12-31"),
    offer(["D"], percent_off(30)),
    offer(["E"], percent_off(50, packs: 2)),
  ]

  input = CatalogDraft { products, offers }.json()
  stdout = `
    Labels for 2027-01-07

    == Cremas ==

    A  Crema A
      | $50.00 (antes $100.00) · $50.00 por 100 ml
      | 50% de descuento
      withdrawn: "2x1"
        the offer on A is for one pack

    B  Crema B
      | $80.00 (antes $100.00) · $80.00 por 100 ml
      | 20% de descuento
      withdrawn: "2.ª pieza a mitad de precio"
        the offer on B is for one pack
      withdrawn: "20% de descuento llevando de 2 en 2"
        the offer on B is for one pack
      withdrawn: "Ahorra $40.00 por cada 2"
        the offer on B is for one pack

    C  Crema C
      | $80.00 (antes $100.00) · $80.00 por 100 ml
      | 2 por $160.00
      holds: "2 por $160.00"
      withdrawn: "12x11"
        the offer on C is for one pack

    D  Crema D
      | $70.00 (antes $100.00) · $70.00 por 100 ml

    E  Crema E
      | $100.00 · $100.00 por 100 ml
      | 2 por $100.00 (antes $200.00) · $50.00 por 100 ml
      | 2x1
      | 50% de descuento llevando de 4 en 4
      holds: "2x1"
      holds: "50% de descuento llevando de 4 en 4"

    False claims: 5 of 8

    `

  expect run_tool("-", input) == CommandResult { exit_code: 1, stdout }
}

test "a group has no 2x1 or second item if an offer in it is for one pack" {
  products = [cream("A", 100), cream("B", 80), cream("C", 60)]
  offers = [
    offer(["A"], buy_pay(2, 1)),
    offer(["B"], percent_off(50)),
    offer(["C"], amount_off(30)),
  ]

  claims = [buy_pay(2, 1), second_item(50), percent_off(50, packs: 2)]
  groups = [
    group("Piel", ["A", "C", "B"], claims: claims, mixed_claims: [buy_pay(2, 1)]),
    group("Manos", ["A"], claims: [buy_pay(2, 1)]),
  ]

  input = CatalogDraft { products, offers, groups }.json()
  stdout = `
    Labels for 2027-01-07

    == Cremas ==

    A  Crema A
      | $100.00 · $100.00 por 100 ml
      | 2 por $100.00 (antes $200.00) · $50.00 por 100 ml
      | 2x1

    B  Crema B
      | $40.00 (antes $80.00) · $40.00 por 100 ml
      | 50% de descuento

    C  Crema C
      | $30.00 (antes $60.00) · $30.00 por 100 ml
      | Ahorra $30.00

    == Headlines ==

    Piel
      | Piel: 50% de descuento llevando de 2 en 2, en piezas del mismo producto
      withdrawn: "Piel: 2x1, en piezas del mismo producto"
        the offer on C is for one pack
      withdrawn: "Piel: 2.ª pieza a mitad de precio, en piezas del mismo producto"
        the offer on C is for one pack
      holds: "Piel: 50% de descuento llevando de 2 en 2, en piezas del mismo producto"
      withdrawn: "Piel: 2x1 al combinar 2 piezas; se descuenta lo de menor precio"
        no offer mixes these products in sets of 2

    Manos
      | Manos: 2x1, en piezas del mismo producto
      holds: "Manos: 2x1, en piezas del mismo producto"

    False claims: 3 of 5

    `

  expect run_tool("-", input) == CommandResult { exit_code: 1, stdout }
}
