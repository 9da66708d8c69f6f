// Categories, and the unit prices that are printed in them.
import server/scenarios { CommandResult }
import ../drafts { CatalogDraft, cream }
import ../main { run_tool }

with scenarios

test "every category is reported, and a false claim in the last one counts" {
  input = `
    {
      "date": "2027-01-07",
      "products": [
        {"sku": "J1", "name": "Barra", "category": "Jabón", "contents": {"amount": 90, "unit": "g"},
         "prices": [{"from": "2026-06-01", "price": 18}]},
        {"sku": "G", "name": "Gasa", "category": "Gasas", "contents": {"amount": 5, "unit": "m"},
         "prices": [{"from": "2026-06-01", "price": 30}],
         "claims": [{"type": "percent_off", "percent": 10}]},
        {"sku": "J2", "name": "Caja", "category": "jabón", "contents": {"amount": 1, "unit": "kg"},
         "prices": [{"from": "2026-06-01", "price": 150}]}
      ],
      "offers": [{"skus": ["G"], "from": "2027-01-01", "until": "2027-01-06",
                  "terms": {"type": "percent_off", "percent": 10}}]
    }
    `

  stdout = `
    Labels for 2027-01-07

    == Jabón ==

    J1  Barra
      | $18.00 · $20.00 por 100 g

    J2  Caja
      | $150.00 · $15.00 por 100 g

    == Gasas ==

    G  Gasa
      | $30.00 · $6.00 por metro
      withdrawn: "10% de descuento"
        1 × G costs $30.00 against $30.00 before, which saves nothing

    False claims: 1 of 1

    `

  expect run_tool("-", input) == CommandResult { exit_code: 1, stdout }
}

test "a unit price and a comparison name the basis that they were worked out for" {
  (unit, unit_price, basis) = each(
    ("g", "20.00", "100 g"),
    ("kg", "0.02", "100 g"),
    ("ml", "20.00", "100 ml"),
    ("l", "0.02", "100 ml"),
    ("m", "0.20", "metro"),
    ("piece", "0.20", "pieza"),
    ("dose", "0.20", "dosis"),
  )

  input = `
    {
      "date": "2027-01-07",
      "products": [
        {"sku": "S", "name": "Chico", "category": "C", "contents": {"amount": 100, "unit": "UNIT"},
         "prices": [{"from": "2026-06-01", "price": 50}]},
        {"sku": "L", "name": "Grande", "category": "C", "contents": {"amount": 500, "unit": "UNIT"},
         "prices": [{"from": "2026-06-01", "price": 100}], "better_value_than": [{"sku": "S"}]}
      ]
    }
    `

  label = "  | $100.00 · ${unit_price} por {basis}\n  | Cuesta menos por {basis} que Chico\n"
  expect run_tool("-", input.replace("UNIT", unit)).stdout.contains(label)
}

test "a no-break space in a category's name doesn't reverse its unit prices" {
  input = `
    {
      "date": "2027-01-07",
      "products": [
        {"sku": "S", "name": "Chico", "category": "Paracetamol 500\u00a0mg",
         "contents": {"amount": 100, "unit": "piece"},
         "prices": [{"from": "2026-06-01", "price": 249.10}]},
        {"sku": "M", "name": "Mediano", "category": "Paracetamol 500 mg",
         "contents": {"amount": 200, "unit": "piece"},
         "prices": [{"from": "2026-06-01", "price": 499}]},
        {"sku": "L", "name": "Grande", "category": "Paracetamol 500 mg",
         "contents": {"amount": 300, "unit": "piece"},
         "prices": [{"from": "2026-06-01", "price": 750}]}
      ]
    }
    `

  stdout = run_tool("-", input).stdout
  expect stdout.contains("$249.10 · $2.491 por pieza")
  expect stdout.contains("$499.00 · $2.495 por pieza")
}

test "an accent in a category's name doesn't reverse its unit prices" {
  input = `
    {
      "date": "2027-01-07",
      "products": [
        {"sku": "A", "name": "Jabón Azul", "category": "Jabón",
         "contents": {"amount": 10, "unit": "piece"},
         "prices": [{"from": "2026-01-01", "price": 24.91}]},
        {"sku": "B", "name": "Jabón Verde", "category": "JABON",
         "contents": {"amount": 20, "unit": "piece"},
         "prices": [{"from": "2026-01-01", "price": 49.90}]},
        {"sku": "C", "name": "Lima", "category": "Uñas", "contents": {"amount": 1, "unit": "piece"},
         "prices": [{"from": "2026-01-01", "price": 20}]},
        {"sku": "D", "name": "Crema D", "category": "Unas",
         "contents": {"amount": 100, "unit": "ml"},
         "prices": [{"from": "2026-01-01", "price": 30}]}
      ]
    }
    `

  stdout = `
    Labels for 2027-01-07

    == Jabón ==

    A  Jabón Azul
      | $24.91 · $2.491 por pieza

    B  Jabón Verde
      | $49.90 · $2.495 por pieza

    == Uñas ==

    C  Lima
      | $20.00 · $20.00 por pieza

    == Unas ==

    D  Crema D
      | $30.00 · $30.00 por 100 ml

    False claims: 0 of 0

    `

  expect run_tool("-", input) == CommandResult { stdout }
}

test "a multipack, and a pack in another unit, are priced on their category's basis" {
  products = [
    cream("J1", 18).named("Barra", "Jabón").holding(90, "g"),
    cream("J3", 51).named("Tres barras", "Jabón").holding(90, "g", count: 3).beating("J1"),
    cream("JK", 240).named("Caja", "Jabón").holding(1.5, "kg").beating("J1", percent: 20),
    cream("SU", 30).named("Suero", "Sueros").holding(0.625, "l"),
    cream("GA", 10).named("Gasa", "Gasas").holding(3, "m"),
    cream("IN", 150).named("Inhalador", "Inhaladores").holding(200, "dose"),
  ]

  input = CatalogDraft { products }.json()
  stdout = `
    Labels for 2027-01-07

    == Jabón ==

    J1  Barra
      | $18.00 · $20.00 por 100 g

    J3  Tres barras
      | $51.00 · $18.89 por 100 g
      | Cuesta menos por 100 g que Barra
      holds: "Cuesta menos por 100 g que Barra"

    JK  Caja
      | $240.00 · $16.00 por 100 g
      | Cuesta 20% menos por 100 g que Barra
      holds: "Cuesta 20% menos por 100 g que Barra"

    == Sueros ==

    SU  Suero
      | $30.00 · $4.80 por 100 ml

    == Gasas ==

    GA  Gasa
      | $10.00 · $3.34 por metro

    == Inhaladores ==

    IN  Inhalador
      | $150.00 · $0.75 por dosis

    False claims: 0 of 2

    `

  expect run_tool("-", input) == CommandResult { stdout }
}
