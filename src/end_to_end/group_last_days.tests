// The "Vigencia" under a group's headlines.
import server/scenarios { CommandResult }
import ../drafts { CatalogDraft, CheckoutDraft, cream, group, offer }
import ../main { run_tool }
import ../shorthand { buy_pay, percent_off, second_item }

with scenarios

test "a group gets the earliest last day of those products that have one" {
  products = [cream("A", 100), cream("B", 200), cream("C", 50), cream("D", 70)]
  offers = [
    offer(["A"], percent_off(20), until: "2027-02-03"),
    offer(["B"], percent_off(30), until: "2027-01-20"),
    offer(["C", "D"], percent_off(10)),
  ]

  groups = [
    group("Todo", ["A", "B", "C"], claims: [percent_off(20)]),
    group("Manos", ["C", "A"]),
    group("Pies", ["C", "D"]),
  ]

  input = CatalogDraft { products, offers, groups }.json()
  stdout = `
    Labels for 2027-01-07

    == Cremas ==

    A  Crema A
      | $80.00 (antes $100.00) · $80.00 por 100 ml
      | 20% de descuento
      | Vigencia hasta el 03/02/2027

    B  Crema B
      | $140.00 (antes $200.00) · $140.00 por 100 ml
      | 30% de descuento
      | Vigencia hasta el 20/01/2027

    C  Crema C
      | $45.00 (antes $50.00) · $45.00 por 100 ml
      | 10% de descuento

    D  Crema D
      | $63.00 (antes $70.00) · $63.00 por 100 ml
      | 10% de descuento

    == Headlines ==

    Todo
      | Todo: 10% de descuento en cada producto
      | Vigencia hasta el 20/01/2027
      corrected: "Todo: 20% de descuento en cada producto" becomes "Todo: 10% de descuento en cada producto"
        1 × C costs $45.00 against $50.00 before, which saves $5.00 (10.00%)

    Manos
      | Manos: 10% de descuento en cada producto
      | Vigencia hasta el 03/02/2027

    Pies
      | Pies: 10% de descuento en cada producto

    False claims: 1 of 1

    `

  expect run_tool("-", input) == CommandResult { exit_code: 1, stdout }
}

test "a group's last day comes before it stops mixing" {
  products = [cream("A", 100), cream("B", 60), cream("C", 40), cream("D", 20)]
  offers = [
    offer(["A", "B", "C", "D"], buy_pay(2, 1), until: "2027-01-14", mix: true),
    offer(["A", "B"], buy_pay(2, 1), "2027-01-15", "2027-01-24", mix: true),
    offer(["C", "D"], buy_pay(2, 1), "2027-01-15", "2027-01-31", mix: true),
    offer(["A", "B"], buy_pay(2, 1), "2027-01-25", "2027-01-31"),
  ]

  groups = [group("Manos", ["A", "B"]), group("Pies", ["C", "D"]), group("Piel", ["B", "C"])]

  input = CatalogDraft { products, offers, groups }.json()
  stdout = `
    Labels for 2027-01-07

    == Cremas ==

    A  Crema A
      | $100.00 · $100.00 por 100 ml
      | 2 por $100.00 (antes $200.00) · $50.00 por 100 ml
      | 2x1
      | Vigencia hasta el 31/01/2027

    B  Crema B
      | $60.00 · $60.00 por 100 ml
      | 2 por $60.00 (antes $120.00) · $30.00 por 100 ml
      | 2x1
      | Vigencia hasta el 31/01/2027

    C  Crema C
      | $40.00 · $40.00 por 100 ml
      | 2 por $40.00 (antes $80.00) · $20.00 por 100 ml
      | 2x1
      | Vigencia hasta el 31/01/2027

    D  Crema D
      | $20.00 · $20.00 por 100 ml
      | 2 por $20.00 (antes $40.00) · $10.00 por 100 ml
      | 2x1
      | Vigencia hasta el 31/01/2027

    == Headlines ==

    Manos
      | Manos: 2x1, en piezas del mismo producto
      | Manos: 2x1 al combinar 2 piezas; se descuenta lo de menor precio
      | Vigencia hasta el 24/01/2027

    Pies
      | Pies: 2x1, en piezas del mismo producto
      | Pies: 2x1 al combinar 2 piezas; se descuenta lo de menor precio
      | Vigencia hasta el 31/01/2027

    Piel
      | Piel: 2x1, en piezas del mismo producto
      | Piel: 2x1 al combinar 2 piezas; se descuenta lo de menor precio
      | Vigencia hasta el 14/01/2027

    False claims: 0 of 0

    `

  expect run_tool("-", input) == CommandResult { stdout }
}

test "a group's last day comes once, between its mixed headline and its findings" {
  offers = [offer(["A", "B"], second_item(50), until: "2027-01-31", mix: true)]
  groups = [group("Cremas", ["A", "B"], mixed_claims: [second_item(50)])]
  products = [cream("A", 120), cream("B", 40)]
  input = CatalogDraft { products, offers, groups }.json()
  stdout = `
    Labels for 2027-01-07

    == Cremas ==

    A  Crema A
      | $120.00 · $120.00 por 100 ml
      | 2 por $180.00 (antes $240.00) · $90.00 por 100 ml
      | 2.ª pieza a mitad de precio
      | Vigencia hasta el 31/01/2027

    B  Crema B
      | $40.00 · $40.00 por 100 ml
      | 2 por $60.00 (antes $80.00) · $30.00 por 100 ml
      | 2.ª pieza a mitad de precio
      | Vigencia hasta el 31/01/2027

    == Headlines ==

    Cremas
      | Cremas: 2.ª pieza a mitad de precio, en piezas del mismo producto
      | Cremas: 2.ª pieza a mitad de precio al combinar 2 piezas; se descuenta lo de menor precio
      | Vigencia hasta el 31/01/2027
      holds: "Cremas: 2.ª pieza a mitad de precio al combinar 2 piezas; se descuenta lo de menor precio"

    False claims: 0 of 1

    `

  expect run_tool("-", input) == CommandResult { stdout }
}

test "a group's last day follows the reason that it has no mixed headline" {
  offers = [
    offer(["A", "B"], buy_pay(3, 2), until: "2028-02-29", mix: true),
    offer(["A", "B"], percent_off(5, packs: 4), "2026-12-10", "2026-12-20", mix: true),
  ]

  checkout = CheckoutDraft { max_packs: 3 }
  groups = [group("Cremas", ["A", "B"])]
  products = [cream("A", 120), cream("B", 40)]
  input = CatalogDraft { checkout, products, offers, groups }.json()
  stdout = `
    Labels for 2027-01-07

    == Cremas ==

    A  Crema A
      | $120.00 · $120.00 por 100 ml
      | 3 por $240.00 (antes $360.00) · $80.00 por 100 ml
      | 3x2
      | Vigencia hasta el 29/02/2028

    B  Crema B
      | $40.00 · $40.00 por 100 ml
      | 3 por $80.00 (antes $120.00) · $26.67 por 100 ml
      | 3x2
      | Vigencia hasta el 29/02/2028

    == Headlines ==

    Cremas
      | Cremas: 3x2, en piezas del mismo producto
      no mixed headline: another mixing offer ran in the lookback
      | Vigencia hasta el 29/02/2028

    False claims: 0 of 0

    `

  expect run_tool("-", input) == CommandResult { stdout }
}
