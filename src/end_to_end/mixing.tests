// Mixed headlines and mixed claims.
import server/scenarios { CommandResult }
import ../drafts { CatalogDraft, CheckoutDraft, cream, group, offer }
import ../main { run_tool }
import ../shorthand { amount_off, buy_pay, fixed_price, percent_off, second_item }

with scenarios

test "a group that can mix gets a mixed headline, or the reason why not" {
  offers = [
    offer(["A", "B", "C"], second_item(50), mix: true),
    offer(["C"], second_item(10), "2026-12-10", "2026-12-11", mix: true),
  ]

  groups = [group("AB", ["A", "B"]), group("AC", ["A", "C"])]
  products = [cream("A"), cream("B"), cream("C")]
  input = CatalogDraft { products, offers, groups }.json()
  headlines = `
    AB
      | AB: 2.ª pieza a mitad de precio, en piezas del mismo producto
      | AB: 2.ª pieza a mitad de precio al combinar 2 piezas; se descuenta lo de menor precio

    AC
      | AC: 2.ª pieza con 42% de descuento, en piezas del mismo producto
      no mixed headline: another mixing offer ran in the lookback

    `

  expect run_tool("-", input).stdout.contains(headlines)

  report = run_tool("--json -", input).stdout
  expect report.count(`"mixed_deal"`) == 1 and report.count(`"no_mixed_headline"`) == 1
  expect report.contains(`"no_mixed_headline": "another mixing offer ran in the lookback"`)
}

test "a mixed claim counts in the tally and the exit code" {
  (deal, exit_code) = each((buy_pay(3, 2), u8(0)), (buy_pay(3, 1), u8(1)))
  groups = [group("AB", ["A", "B"], mixed_claims: [deal])]
  products = [cream("A"), cream("B")]
  offers = [offer(["A", "B"], buy_pay(3, 2), mix: true)]
  input = CatalogDraft { products, offers, groups }.json()
  run = run_tool("-", input)
  expect run.exit_code == exit_code and run.stdout.ends_with("False claims: {exit_code} of 1\n")
}

test "a second item at half price isn't 25% off a mix" {
  products = [
    cream("SH", 120).named("Shampoo", "Cabello").holding(400, "ml"),
    cream("EN", 40).named("Enjuague", "Cabello").holding(400, "ml"),
  ]

  mixed = [second_item(50), percent_off(25, packs: 2), amount_off(40, packs: 2), buy_pay(3, 2)]
  groups = [group("Cabello", ["SH", "EN"], claims: [second_item(50)], mixed_claims: mixed)]
  offers = [offer(["SH", "EN"], second_item(50), mix: true)]
  input = CatalogDraft { products, offers, groups }.json()
  stdout = `
    Labels for 2027-01-07

    == Cabello ==

    SH  Shampoo
      | $120.00 · $30.00 por 100 ml
      | 2 por $180.00 (antes $240.00) · $22.50 por 100 ml
      | 2.ª pieza a mitad de precio

    EN  Enjuague
      | $40.00 · $10.00 por 100 ml
      | 2 por $60.00 (antes $80.00) · $7.50 por 100 ml
      | 2.ª pieza a mitad de precio

    == Headlines ==

    Cabello
      | Cabello: 2.ª pieza a mitad de precio, en piezas del mismo producto
      | Cabello: 2.ª pieza a mitad de precio al combinar 2 piezas; se descuenta lo de menor precio
      holds: "Cabello: 2.ª pieza a mitad de precio, en piezas del mismo producto"
      holds: "Cabello: 2.ª pieza a mitad de precio al combinar 2 piezas; se descuenta lo de menor precio"
      corrected: "Cabello: 25% de descuento al combinar 2 piezas" becomes "Cabello: 12% de descuento al combinar 2 piezas"
        1 × SH + 1 × EN costs $140.00 against $160.00 before, which saves $20.00 (12.50%)
      corrected: "Cabello: Ahorra $40.00 al combinar 2 piezas" becomes "Cabello: Ahorra $20.00 al combinar 2 piezas"
        2 × EN costs $60.00 against $80.00 before, which saves $20.00 (25.00%)
      withdrawn: "Cabello: 3x2 al combinar 3 piezas; se descuenta lo de menor precio"
        no offer mixes these products in sets of 3

    False claims: 3 of 5

    `

  expect run_tool("-", input) == CommandResult { exit_code: 1, stdout }
}

test "rounding can make a mix fall short where each product alone doesn't" {
  terms = percent_off(10, packs: 2)
  checkout = CheckoutDraft { round_to: 0.5, max_packs: 4 }
  groups = [group("Cremas", ["A", "B"], claims: [terms], mixed_claims: [terms])]
  products = [cream("A", 50), cream("B", 60.90)]
  offers = [offer(["A", "B"], terms, mix: true)]
  input = CatalogDraft { checkout, products, offers, groups }.json()
  stdout = `
    Labels for 2027-01-07

    == Cremas ==

    A  Crema A
      | $50.00 · $50.00 por 100 ml
      | 2 por $90.00 (antes $100.00) · $45.00 por 100 ml
      | 10% de descuento llevando de 2 en 2

    B  Crema B
      | $61.00 · $61.00 por 100 ml
      | 2 por $109.50 (antes $122.00) · $54.75 por 100 ml
      | 10% de descuento llevando de 2 en 2

    == Headlines ==

    Cremas
      | Cremas: 10% de descuento llevando de 2 en 2, en piezas del mismo producto
      | Cremas: 9% de descuento al combinar 2 piezas
      holds: "Cremas: 10% de descuento llevando de 2 en 2, en piezas del mismo producto"
      corrected: "Cremas: 10% de descuento al combinar 2 piezas" becomes "Cremas: 9% de descuento al combinar 2 piezas"
        1 × A + 1 × B costs $100.00 against $111.00 before, which saves $11.00 (9.90%)

    False claims: 1 of 2

    `

  expect run_tool("-", input) == CommandResult { exit_code: 1, stdout }
}

test "a reason names one product before any mix, and mixes go in the group's order" {
  products = [cream("A", 90), cream("B", 58, changes: [("2026-12-26", 60)]), cream("C", 30)]

  mixed = [buy_pay(3, 2), percent_off(25, packs: 3)]
  groups = [
    group("Todas", ["A", "B", "C"], mixed_claims: mixed),
    group("Dos", ["C", "A"], mixed_claims: mixed),
  ]
  offers = [offer(["A", "B", "C"], buy_pay(3, 2), mix: true)]
  input = CatalogDraft { products, offers, groups }.json()
  stdout = `
    Labels for 2027-01-07

    == Cremas ==

    A  Crema A
      | $90.00 · $90.00 por 100 ml
      | 3 por $180.00 (antes $270.00) · $60.00 por 100 ml
      | 3x2

    B  Crema B
      | $60.00 · $60.00 por 100 ml
      | 3 por $120.00 (antes $174.00) · $40.00 por 100 ml
      | 31% de descuento llevando de 3 en 3

    C  Crema C
      | $30.00 · $30.00 por 100 ml
      | 3 por $60.00 (antes $90.00) · $20.00 por 100 ml
      | 3x2

    == Headlines ==

    Todas
      | Todas: 31% de descuento llevando de 3 en 3, en piezas del mismo producto
      | Todas: 14% de descuento al combinar 3 piezas
      withdrawn: "Todas: 3x2 al combinar 3 piezas; se descuenta lo de menor precio"
        3 × B costs $120.00 against $174.00 before, which saves $54.00 (31.03%)
      corrected: "Todas: 25% de descuento al combinar 3 piezas" becomes "Todas: 14% de descuento al combinar 3 piezas"
        2 × A + 1 × B costs $180.00 against $238.00 before, which saves $58.00 (24.36%)

    Dos
      | Dos: 3x2, en piezas del mismo producto
      | Dos: 3x2 al combinar 3 piezas; se descuenta lo de menor precio
      holds: "Dos: 3x2 al combinar 3 piezas; se descuenta lo de menor precio"
      corrected: "Dos: 25% de descuento al combinar 3 piezas" becomes "Dos: 14% de descuento al combinar 3 piezas"
        2 × C + 1 × A costs $120.00 against $150.00 before, which saves $30.00 (20.00%)

    False claims: 3 of 4

    `

  expect run_tool("-", input) == CommandResult { exit_code: 1, stdout }
}

test "a mixed price may be stale or too low, and two offers don't mix" {
  terms = fixed_price(99, packs: 2)
  products = [cream("A", 80), cream("B", 60), cream("C", 45), cream("D", 70)]
  offers = [offer(["A", "B", "C"], terms, mix: true), offer(["D"], terms, mix: true)]
  groups = [
    group("AB", ["A", "B"], mixed_claims: [fixed_price(110, packs: 2), fixed_price(90, packs: 2)]),
    group("ABC", ["A", "B", "C"], mixed_claims: [terms]),
    group("AD", ["A", "D"], mixed_claims: [terms]),
  ]

  input = CatalogDraft { products, offers, groups }.json()
  stdout = `
    Labels for 2027-01-07

    == Cremas ==

    A  Crema A
      | $80.00 · $80.00 por 100 ml
      | 2 por $99.00 (antes $160.00) · $49.50 por 100 ml
      | 38% de descuento llevando de 2 en 2

    B  Crema B
      | $60.00 · $60.00 por 100 ml
      | 2 por $99.00 (antes $120.00) · $49.50 por 100 ml
      | 17% de descuento llevando de 2 en 2

    C  Crema C
      | $45.00 · $45.00 por 100 ml
      | 2 por $99.00 · $49.50 por 100 ml

    D  Crema D
      | $70.00 · $70.00 por 100 ml
      | 2 por $99.00 (antes $140.00) · $49.50 por 100 ml
      | 29% de descuento llevando de 2 en 2

    == Headlines ==

    AB
      | AB: 17% de descuento llevando de 2 en 2, en piezas del mismo producto
      | AB: 2 por $99.00 al combinar 2 piezas
      corrected: "AB: 2 por $110.00 al combinar 2 piezas" becomes "AB: 2 por $99.00 al combinar 2 piezas"
        the checkout charges less than that
      corrected: "AB: 2 por $90.00 al combinar 2 piezas" becomes "AB: 2 por $99.00 al combinar 2 piezas"
        2 × A costs $99.00 against $160.00 before, which saves $61.00 (38.12%)

    ABC
      no headline: nothing is saved on C
      no mixed headline: no saving holds for every mix
      withdrawn: "ABC: 2 por $99.00 al combinar 2 piezas"
        2 × C costs $99.00 against $90.00 before, which saves nothing

    AD
      | AD: 29% de descuento llevando de 2 en 2, en piezas del mismo producto
      withdrawn: "AD: 2 por $99.00 al combinar 2 piezas"
        no offer mixes these products in sets of 2

    False claims: 4 of 4

    `

  expect run_tool("-", input) == CommandResult { exit_code: 1, stdout }
}

test "an earlier mixing offer rules out mixed deals, unless it was renewed" {
  offers = [
    offer(["A", "B", "C"], second_item(50), mix: true),
    offer(["A"], second_item(50), "2026-12-01", "2027-01-01", mix: true),
    offer(["B"], percent_off(10), "2026-12-10", "2026-12-15"),
    offer(["C"], amount_off(5, packs: 2), "2026-12-01", "2026-12-03", mix: true),
  ]

  groups = [
    group("AB", ["A", "B"], mixed_claims: [second_item(50), percent_off(15, packs: 2)]),
    group("AC", ["A", "C"], mixed_claims: [second_item(40)]),
  ]

  products = [cream("A", 100), cream("B", 80), cream("C", 60)]
  input = CatalogDraft { products, offers, groups }.json()
  stdout = `
    Labels for 2027-01-07

    == Cremas ==

    A  Crema A
      | $100.00 · $100.00 por 100 ml
      | 2 por $150.00 (antes $200.00) · $75.00 por 100 ml
      | 2.ª pieza a mitad de precio

    B  Crema B
      | $80.00 · $80.00 por 100 ml
      | 2 por $120.00 (antes $144.00) · $60.00 por 100 ml
      | 2.ª pieza con 33% de descuento

    C  Crema C
      | $60.00 · $60.00 por 100 ml
      | 2 por $90.00 (antes $115.00) · $45.00 por 100 ml
      | 2.ª pieza con 43% de descuento

    == Headlines ==

    AB
      | AB: 2.ª pieza con 33% de descuento, en piezas del mismo producto
      | AB: 2.ª pieza con 33% de descuento al combinar 2 piezas; se descuenta lo de menor precio
      corrected: "AB: 2.ª pieza a mitad de precio al combinar 2 piezas; se descuenta lo de menor precio" becomes "AB: 2.ª pieza con 33% de descuento al combinar 2 piezas; se descuenta lo de menor precio"
        2 × B costs $120.00 against $144.00 before, which saves $24.00 (16.66%)
      holds: "AB: 15% de descuento al combinar 2 piezas"

    AC
      | AC: 2.ª pieza con 43% de descuento, en piezas del mismo producto
      no mixed headline: another mixing offer ran in the lookback
      withdrawn: "AC: 2.ª pieza con 40% de descuento al combinar 2 piezas; se descuenta lo de menor precio"
        another mixing offer ran in the lookback

    False claims: 2 of 3

    `

  expect run_tool("-", input) == CommandResult { exit_code: 1, stdout }
}

test "a group with too many mixes gets no mixed deal, though part of it may" {
  skus: List<Text> = ["A", "B", "C", "D", "E", "F", "G", "H"]
  terms = fixed_price(300, packs: 40)
  checkout = CheckoutDraft { max_packs: 40 }
  groups = [
    group("Todos", skus, mixed_claims: [terms]),
    group("Dos", ["A", "B"], mixed_claims: [terms]),
  ]
  products = skus.map(sku => cream(sku, 10).named("Sobre {sku}", "Sobres").holding(1, "piece"))
  offers = [offer(skus, terms, mix: true)]
  input = CatalogDraft { checkout, products, offers, groups }.json()
  label = `
    SKU  Sobre SKU
      | $10.00 · $10.00 por pieza
      | 40 por $300.00 (antes $400.00) · $7.50 por pieza
      | 25% de descuento llevando de 40 en 40

    `

  headlines = `
    == Headlines ==

    Todos
      | Todos: 25% de descuento llevando de 40 en 40, en piezas del mismo producto
      no mixed headline: there are too many mixes to test
      withdrawn: "Todos: 40 por $300.00 al combinar 40 piezas"
        there are too many mixes to test

    Dos
      | Dos: 25% de descuento llevando de 40 en 40, en piezas del mismo producto
      | Dos: 40 por $300.00 al combinar 40 piezas
      holds: "Dos: 40 por $300.00 al combinar 40 piezas"

    False claims: 1 of 2

    `

  labels = skus.map(sku => label.replace("SKU", sku)).join("\n")
  stdout = "Labels for 2027-01-07\n\n== Sobres ==\n\n{labels}\n{headlines}"

  expect run_tool("-", input) == CommandResult { exit_code: 1, stdout }
}
