// The deal that's chosen for a group, and why it may have none.
import server/scenarios { CommandResult }
import ../drafts { CatalogDraft, CheckoutDraft, cream, group, offer }
import ../main { run_tool, shampoo }
import ../shorthand { amount_off, percent_off, second_item }

with scenarios

test "an amount off is given in pesos, unless a percentage comes to more" {
  products = [cream("A"), cream("B", 4000), cream("C", 400), cream("D")]

  offers = [
    offer(["A", "B"], amount_off(50)),
    offer(["C"], amount_off(100)),
    offer(["D"], second_item(1)),
  ]

  groups = [group("Piel", ["A", "B"]), group("Manos", ["A", "C"])]
  input = CatalogDraft { products, offers, groups }.json()
  stdout = `
    Labels for 2027-01-07

    == Cremas ==

    A  Crema A
      | $50.00 (antes $100.00) · $50.00 por 100 ml
      | Ahorra $50.00

    B  Crema B
      | $3,950.00 (antes $4,000.00) · $3,950.00 por 100 ml
      | Ahorra $50.00

    C  Crema C
      | $300.00 (antes $400.00) · $300.00 por 100 ml
      | Ahorra $100.00

    D  Crema D
      | $100.00 · $100.00 por 100 ml
      | 2 por $199.00 (antes $200.00) · $99.50 por 100 ml
      | Ahorra $1.00 por cada 2

    == Headlines ==

    Piel
      | Piel: Ahorra $50.00 en cada producto

    Manos
      | Manos: 25% de descuento en cada producto

    False claims: 0 of 0

    `

  expect run_tool("-", input) == CommandResult { stdout }
}

test "a group's claims, true or corrected, don't offer a mixed basket" {
  percent = each(10, 20)
  input = shampoo.replace(`"percent": 20`, "\"percent\": {percent}")
  ending = `10% de descuento llevando de 2 en 2, en piezas del mismo producto"`
  expect run_tool("-", input).stdout.contains(ending)

  stdout = run_tool("--json -", input).stdout
  expect stdout.lines().any(line => line.contains(`"printed"`) and line.contains(ending))
}

test "a group with no headline names the products that prevent one" {
  input = shampoo.replace(`"price": 180`, `"price": 200`)
  expect run_tool("-", input).stdout.contains("  no headline: nothing is saved on L\n")
}

test "a product whose label shows a saving isn't said to save nothing" {
  // One pack rounds to a peso less, but two round to $179 either way.
  input = `
    {
      "date": "2027-01-07", "checkout": {"max_packs": 2, "round_to": 1},
      "products": [
        {"sku": "G", "name": "Gasa", "category": "Gasas", "contents": {"amount": 5, "unit": "m"},
         "prices": [{"from": "2026-06-01", "price": 89.50}]}
      ],
      "offers": [{"skus": ["G"], "from": "2027-01-01",
                  "terms": {"type": "amount_off", "amount": 0.10}}],
      "groups": [{"name": "Curación", "skus": ["G"]}]
    }
    `

  stdout = run_tool("-", input).stdout
  expect stdout.contains("  | $89.00 (antes $90.00)")
  expect stdout.contains("  no headline: no saving holds for every product\n")
}

test "products that each save something may have no saving in common" {
  // L only saves in threes. A pair of S saves a peso, but three round to $269 either way.
  input = shampoo
    .replace(`"products"`, `"checkout": {"max_packs": 3, "round_to": 1}, "products"`)
    .replace("89.99", "89.75")
    .replace(`"second_item", "percent": 50`, `"amount_off", "amount": 0.10, "packs": 2`)
    .replace(`"price": 180`, `"price": 500, "packs": 3`)
  stdout = run_tool("-", input).stdout
  expect stdout.contains("  no headline: no saving holds for every product\n")
}

test "rounding can leave a group with no headline, and a group's name is printed untested" {
  checkout = CheckoutDraft { round_to: 1, max_packs: 2 }
  products = [cream("A", 89.50), cream("B")]
  offers = [offer(["A"], amount_off(0.10)), offer(["B"], percent_off(10))]
  groups = [group("Piel", ["A", "B"]), group("Mitad de precio", ["B", "B"])]
  input = CatalogDraft { checkout, products, offers, groups }.json()
  stdout = `
    Labels for 2027-01-07

    == Cremas ==

    A  Crema A
      | $89.00 (antes $90.00) · $89.00 por 100 ml

    B  Crema B
      | $90.00 (antes $100.00) · $90.00 por 100 ml
      | 10% de descuento

    == Headlines ==

    Piel
      no headline: no saving holds for every product

    Mitad de precio
      | Mitad de precio: 10% de descuento en cada producto

    False claims: 0 of 0

    `

  expect run_tool("-", input) == CommandResult { stdout }
}
