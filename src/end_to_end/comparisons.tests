// Claims that a bigger pack is better value.
import server/scenarios { CommandResult }
import ../drafts { CatalogDraft, cream }
import ../main { run_tool, shampoo }

with scenarios

test "a bigger pack's label gives the saving that it really has" {
  input = shampoo.replace(`"price": 180`, `"price": 150`).replace(`"S"}`, `"S", "percent": 33}`)
  stdout = run_tool("-", input).stdout
  expect stdout.contains("  | Cuesta 11% menos por 100 ml que Chico\n")
  expect stdout.contains("1 × L for $150.00 is 11% cheaper per unit than 4 × S for $269.97\n")
}

test "a bigger pack that saves under 1% loses its figure" {
  input = shampoo.replace(`"price": 180`, `"price": 168`).replace(`"S"}`, `"S", "percent": 33}`)
  stdout = run_tool("-", input).stdout
  expect stdout.contains("  | Cuesta menos por 100 ml que Chico\n")
  expect stdout.contains("1 × L for $168.00 is under 1% cheaper per unit than 4 × S for $269.97\n")
}

test "a comparison says which pack it means if two have the same name" {
  // L beats S, but M is cheaper than both.
  input = `
    {
      "date": "2027-01-07",
      "products": [
        {"sku": "S", "name": "Gasa", "category": "C", "contents": {"amount": 1, "unit": "m"},
         "prices": [{"from": "2026-06-01", "price": 10}]},
        {"sku": "M", "name": "GASA", "category": "C", "contents": {"amount": 2, "unit": "m"},
         "prices": [{"from": "2026-06-01", "price": 12}]},
        {"sku": "L", "name": "Rollo", "category": "C", "contents": {"amount": 4, "unit": "m"},
         "prices": [{"from": "2026-06-01", "price": 32}], "better_value_than": [{"sku": "S"}]}
      ]
    }
    `

  stdout = run_tool("-", input).stdout
  expect stdout.contains("  | Cuesta menos por metro que Gasa (SKU S)\n")
}

test "a false comparison is rounded down, loses its figure or is withdrawn" {
  products = [
    cream("A").named("Crema", "Cremas"),
    cream("B", 160.01).named("CREMA", "Cremas").holding(200, "ml").beating("A", percent: 20),
    cream("C", 199).holding(200, "ml").beating("A", percent: 5),
    cream("D", 150).holding(200, "ml").beating("C"),
  ]

  input = CatalogDraft { products }.json()
  stdout = `
    Labels for 2027-01-07

    == Cremas ==

    A  Crema
      | $100.00 · $100.00 por 100 ml

    B  CREMA
      | $160.01 · $80.01 por 100 ml
      | Cuesta 19% menos por 100 ml que Crema (SKU A)
      corrected: "Cuesta 20% menos por 100 ml que Crema (SKU A)" becomes "Cuesta 19% menos por 100 ml que Crema (SKU A)"
        1 × B for $160.01 is 19% cheaper per unit than 1 × A for $100.00

    C  Crema C
      | $199.00 · $99.50 por 100 ml
      | Cuesta menos por 100 ml que Crema (SKU A)
      corrected: "Cuesta 5% menos por 100 ml que Crema (SKU A)" becomes "Cuesta menos por 100 ml que Crema (SKU A)"
        1 × C for $199.00 is under 1% cheaper per unit than 1 × A for $100.00

    D  Crema D
      | $150.00 · $75.00 por 100 ml
      withdrawn: "Cuesta menos por 100 ml que Crema C"
        D holds no more than C

    False claims: 3 of 3

    `

  expect run_tool("-", input) == CommandResult { exit_code: 1, stdout }
}
