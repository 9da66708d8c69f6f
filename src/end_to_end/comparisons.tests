// Claims that a bigger pack is better value.
import server/scenarios
import ../main { run_tool, shampoo }

with scenarios

test "a bigger pack's label gives the saving that it really has" {
  input = shampoo.replace(`"price": 180`, `"price": 150`).replace(`"S"}`, `"S", "percent": 33}`)
  stdout = run_tool("-", input).stdout
  expect stdout.contains("  | Cuesta 11% menos por 100 ml que Chico\n")
  expect stdout.contains("1 × L for $150.00 is 11% cheaper per unit than 4 × S for $269.97\n")
}

test "a bigger pack that saves under 1% loses its figure" {
  input = shampoo.replace(`"price": 180`, `"price": 168`).replace(`"S"}`, `"S", "percent": 33}`)
  stdout = run_tool("-", input).stdout
  expect stdout.contains("  | Cuesta menos por 100 ml que Chico\n")
  expect stdout.contains("1 × L for $168.00 is under 1% cheaper per unit than 4 × S for $269.97\n")
}

test "a comparison says which pack it means if two have the same name" {
  // L beats S, but M is cheaper than both.
  input = `
    {
      "date": "2027-01-07",
      "products": [
        {"sku": "S", "name": "Gasa", "category": "C", "contents": {"amount": 1, "unit": "m"},
         "prices": [{"from": "2026-06-01", "price": 10}]},
        {"sku": "M", "name": "GASA", "category": "C", "contents": {"amount": 2, "unit": "m"},
         "prices": [{"from": "2026-06-01", "price": 12}]},
        {"sku": "L", "name": "Rollo", "category": "C", "contents": {"amount": 4, "unit": "m"},
         "prices": [{"from": "2026-06-01", "price": 32}], "better_value_than": [{"sku": "S"}]}
      ]
    }
    `

  stdout = run_tool("-", input).stdout
  expect stdout.contains("  | Cuesta menos por metro que Gasa (SKU S)\n")
}
