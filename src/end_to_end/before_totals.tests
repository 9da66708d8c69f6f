// What a saving is measured against.
import server/scenarios { CommandResult }
import ../drafts { CatalogDraft, CheckoutDraft, cream, offer }
import ../main { run_tool }
import ../money { Price }
import ../shorthand { amount_off, buy_pay, percent_off, second_item }

with scenarios

test "an earlier offer in the window lowers the before total" {
  products = [
    cream("A", claims: [percent_off(10)]),
    cream("B", claims: [percent_off(20)]),
    cream("C", claims: [percent_off(10)]),
    cream("D", claims: [percent_off(10)]),
    cream("E"),
  ]

  // The window opens on 3 December.
  offers = [
    offer(["A", "E", "GONE"], percent_off(30), "2026-10-01", "2027-01-01"),
    offer(["B"], percent_off(10), "2026-12-10", "2026-12-20"),
    offer(["C"], percent_off(30), "2026-11-13", "2026-12-03"),
    offer(["D"], percent_off(30), "2026-11-13", "2026-12-02"),
    offer(["A", "C", "D"], percent_off(10)),
    offer(["B"], percent_off(20)),
  ]

  stdout = `
    Labels for 2027-01-07

    == Cremas ==

    A  Crema A
      | $90.00 · $90.00 por 100 ml
      withdrawn: "10% de descuento"
        1 × A costs $90.00 against $70.00 before, which saves nothing

    B  Crema B
      | $80.00 (antes $90.00) · $80.00 por 100 ml
      | 11% de descuento
      corrected: "20% de descuento" becomes "11% de descuento"
        1 × B costs $80.00 against $90.00 before, which saves $10.00 (11.11%)

    C  Crema C
      | $90.00 · $90.00 por 100 ml
      withdrawn: "10% de descuento"
        1 × C costs $90.00 against $70.00 before, which saves nothing

    D  Crema D
      | $90.00 (antes $100.00) · $90.00 por 100 ml
      | 10% de descuento
      holds: "10% de descuento"

    E  Crema E
      | $100.00 · $100.00 por 100 ml

    False claims: 3 of 4

    `

  input = CatalogDraft { products, offers }.json()
  expect run_tool("-", input) == CommandResult { exit_code: 1, stdout }
}

test "a renewed offer began on its first day, and doesn't count against itself" {
  products = [
    cream("A", claims: [percent_off(20)]),
    cream("B", claims: [percent_off(20)]),
    cream("C", 90, claims: [percent_off(20)], changes: [("2026-10-15", 100)]),
  ]

  offers = [
    offer(["A", "B", "C"], percent_off(20)),
    offer(["A", "C"], percent_off(20), "2026-12-01", "2027-01-01"),
    offer(["B"], percent_off(20), "2026-12-01", "2026-12-31"),
    offer(["C"], percent_off(20), "2026-11-01", "2026-11-30"),
  ]

  stdout = `
    Labels for 2027-01-07

    == Cremas ==

    A  Crema A
      | $80.00 (antes $100.00) · $80.00 por 100 ml
      | 20% de descuento
      holds: "20% de descuento"

    B  Crema B
      | $80.00 · $80.00 por 100 ml
      withdrawn: "20% de descuento"
        1 × B costs $80.00 against $80.00 before, which saves nothing

    C  Crema C
      | $80.00 (antes $90.00) · $80.00 por 100 ml
      | 11% de descuento
      corrected: "20% de descuento" becomes "11% de descuento"
        1 × C costs $80.00 against $90.00 before, which saves $10.00 (11.11%)

    False claims: 2 of 3

    `

  input = CatalogDraft { products, offers }.json()
  expect run_tool("-", input) == CommandResult { exit_code: 1, stdout }
}

test "each offer is tried alone, on the same packs and on that day's price" {
  raised: [(Str, Price)] = [("2026-12-10", 120), ("2026-12-21", 100)]
  products = [
    cream("A", claims: [percent_off(40)]),
    cream("B", claims: [percent_off(20)], changes: raised),
    cream("C", claims: [percent_off(10)], since: "2027-01-02"),  // It was launched on offer.
  ]

  offers = [
    offer(["A"], second_item(50), "2026-12-10", "2026-12-20"),
    offer(["A"], percent_off(40)),
    offer(["B"], percent_off(25), "2026-12-10", "2026-12-20"),
    offer(["B"], amount_off(10), "2026-12-15", "2026-12-20"),
    offer(["B"], percent_off(20)),
    offer(["C"], percent_off(10)),
  ]

  stdout = `
    Labels for 2027-01-07

    == Cremas ==

    A  Crema A
      | $60.00 (antes $100.00) · $60.00 por 100 ml
      | 20% de descuento
      corrected: "40% de descuento" becomes "20% de descuento"
        2 × A costs $120.00 against $150.00 before, which saves $30.00 (20.00%)

    B  Crema B
      | $80.00 (antes $90.00) · $80.00 por 100 ml
      | 11% de descuento
      corrected: "20% de descuento" becomes "11% de descuento"
        1 × B costs $80.00 against $90.00 before, which saves $10.00 (11.11%)

    C  Crema C
      | $90.00 · $90.00 por 100 ml
      withdrawn: "10% de descuento"
        1 × C costs $90.00 against $90.00 before, which saves nothing
      warning: its price history doesn't cover all the days before the offer

    False claims: 3 of 3

    `

  input = CatalogDraft { products, offers }.json()
  expect run_tool("-", input) == CommandResult { exit_code: 1, stdout }
}

test "a catalog can set its own lookback and checkout" {
  products = [
    cream("A", 80, claims: [percent_off(20)], changes: [("2026-12-26", 100)]),
    cream("B", 90, claims: [percent_off(20)], changes: [("2026-12-27", 100)]),
    cream("C", 50.10, claims: [percent_off(10)]),
    cream("D", claims: [buy_pay(5, 4)]),
  ]

  offers = [
    offer(["A", "B"], percent_off(20)),
    offer(["C"], percent_off(10)),
    offer(["D"], buy_pay(2, 1)),
  ]

  checkout = CheckoutDraft { round_to: 0.10, rounding: "up", max_packs: 4 }
  input = CatalogDraft { lookback_days: 7, checkout, products, offers }.json()
  stdout = `
    Labels for 2027-01-07

    == Cremas ==

    A  Crema A
      | $80.00 (antes $100.00) · $80.00 por 100 ml
      | 20% de descuento
      holds: "20% de descuento"

    B  Crema B
      | $80.00 (antes $90.00) · $80.00 por 100 ml
      | 11% de descuento
      corrected: "20% de descuento" becomes "11% de descuento"
        1 × B costs $80.00 against $90.00 before, which saves $10.00 (11.11%)

    C  Crema C
      | $45.10 (antes $50.10) · $45.10 por 100 ml
      | 9% de descuento
      corrected: "10% de descuento" becomes "9% de descuento"
        1 × C costs $45.10 against $50.10 before, which saves $5.00 (9.98%)

    D  Crema D
      | $100.00 · $100.00 por 100 ml
      | 2 por $100.00 (antes $200.00) · $50.00 por 100 ml
      | 2x1
      withdrawn: "5x4"
        the checkout doesn't sell that many packs at once

    False claims: 3 of 4

    `

  expect run_tool("-", input) == CommandResult { exit_code: 1, stdout }
}
