// Advertised prices that are above what the checkout charges.
import server/scenarios { CommandResult }
import ../drafts { CatalogDraft, CheckoutDraft, cream, group, offer }
import ../main { run_tool }
import ../shorthand { amount_off, fixed_price, percent_off, second_item }

with scenarios

test "a stale price is corrected, for a product or a group" {
  products = [
    cream("A", claims: [fixed_price(150)]),
    cream("B", 50, claims: [fixed_price(40), percent_off(10)]),
  ]

  groups = [group("Piel", ["A", "B"], claims: [fixed_price(80), fixed_price(80.01)])]
  offers = [offer(["A", "B"], percent_off(20))]
  input = CatalogDraft { products, offers, groups }.json()
  stdout = `
    Labels for 2027-01-07

    == Cremas ==

    A  Crema A
      | $80.00 (antes $100.00) · $80.00 por 100 ml
      | A solo $80.00
      corrected: "A solo $150.00" becomes "A solo $80.00"
        the checkout charges less than that

    B  Crema B
      | $40.00 (antes $50.00) · $40.00 por 100 ml
      | A solo $40.00
      | 10% de descuento
      holds: "A solo $40.00"
      holds: "10% de descuento"

    == Headlines ==

    Piel
      | Piel: 20% de descuento en cada producto
      holds: "Piel: A solo $80.00 en cada producto"
      corrected: "Piel: A solo $80.01 en cada producto" becomes "Piel: A solo $80.00 en cada producto"
        the checkout charges less than that

    False claims: 2 of 5

    `

  expect run_tool("-", input) == CommandResult { exit_code: 1, stdout }
}

test "a price is only stale if it's a whole step too high" {
  products = [cream("A", claims: [fixed_price(79.20)]), cream("B", claims: [fixed_price(79.50)])]
  checkout = CheckoutDraft { round_to: 0.5, rounding: "down", max_packs: 2 }
  offers = [offer(["A", "B"], fixed_price(79.20))]
  input = CatalogDraft { checkout, products, offers }.json()
  stdout = `
    Labels for 2027-01-07

    == Cremas ==

    A  Crema A
      | $79.00 (antes $100.00) · $79.00 por 100 ml
      | A solo $79.20
      holds: "A solo $79.20"

    B  Crema B
      | $79.00 (antes $100.00) · $79.00 por 100 ml
      | A solo $79.00
      corrected: "A solo $79.50" becomes "A solo $79.00"
        the checkout charges less than that

    False claims: 1 of 2

    `

  expect run_tool("-", input) == CommandResult { exit_code: 1, stdout }
}

test "an offer that makes a basket free or dearer gets no warning" {
  products = [
    cream("A", 40, claims: [fixed_price(10)]),
    cream("B", 60, claims: [fixed_price(150, packs: 2)]),
    cream("C", 70),
  ]

  offers = [
    offer(["A"], amount_off(50)),
    offer(["B"], fixed_price(150, packs: 2)),
    offer(["C"], second_item(100)),
  ]

  input = CatalogDraft { products, offers }.json()
  stdout = `
    Labels for 2027-01-07

    == Cremas ==

    A  Crema A
      | $0.00 (antes $40.00) · $0.00 por 100 ml
      | A solo $0.01
      corrected: "A solo $10.00" becomes "A solo $0.01"
        the checkout charges less than that

    B  Crema B
      | $60.00 · $60.00 por 100 ml
      | 2 por $150.00 · $75.00 por 100 ml
      withdrawn: "2 por $150.00"
        2 × B costs $150.00 against $120.00 before, which saves nothing

    C  Crema C
      | $70.00 · $70.00 por 100 ml
      | 2 por $70.00 (antes $140.00) · $35.00 por 100 ml
      | 2.ª pieza gratis

    False claims: 2 of 2

    `

  expect run_tool("-", input) == CommandResult { exit_code: 1, stdout }
}
