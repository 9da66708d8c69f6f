import server/scenarios { CommandResult, run_command }

with scenarios

pub const shampoo = `
  {
    "date": "2027-01-07",
    "products": [
      {"sku": "S", "name": "Chico", "category": "Shampoo", "contents": {"amount": 400, "unit": "ml"},
       "prices": [{"from": "2026-06-01", "price": 89.99}],
       "claims": [{"type": "second_item", "percent": 50}, {"type": "percent_off", "percent": 25},
                  {"type": "amount_off", "amount": 40, "packs": 2}]},
      {"sku": "L", "name": "Grande", "category": "Shampoo", "contents": {"amount": 1, "unit": "l"},
       "prices": [{"from": "2026-12-20", "price": 200}], "better_value_than": [{"sku": "S"}]}
    ],
    "offers": [
      {"skus": ["S"], "from": "2027-01-01", "terms": {"type": "second_item", "percent": 50}},
      {"skus": ["L"], "from": "2027-01-01", "terms": {"type": "price", "price": 180}}
    ],
    "groups": [
      {"name": "Cabello", "skus": ["S", "L"],
       "claims": [{"type": "percent_off", "percent": 20, "packs": 2}]}
    ]
  }
  `

// Runs the real main on a simulated machine, which has the file shampoo.json.
pub fn run_tool(arguments: Str, input: Str = "") -> CommandResult {
  files: [(Str, [u8])] = [("shampoo.json", shampoo)]
  var result: CommandResult? = none
  scenarios.run(main, autostart: false, files: files, () => result = run_command(arguments, input))
  result else panic("the scene has run")
}

test "it prints the labels and what became of each claim" {
  stdout = `
    Labels for 2027-01-07

    == Shampoo ==

    S  Chico
      | $89.99 · $22.50 por 100 ml
      | 2 por $134.99 (antes $179.98) · $16.88 por 100 ml
      | 2.ª pieza con 49% de descuento
      | Ahorra $40.00 por cada 2
      corrected: "2.ª pieza a mitad de precio" becomes "2.ª pieza con 49% de descuento"
        2 × S costs $134.99 against $179.98 before, which saves $44.99 (24.99%)
      withdrawn: "25% de descuento"
        1 × S costs $89.99 against $89.99 before, which saves nothing
      holds: "Ahorra $40.00 por cada 2"

    L  Grande
      | $180.00 (antes $200.00) · $18.00 por 100 ml
      | 10% de descuento
      withdrawn: "Cuesta menos por 100 ml que Chico"
        1 × L for $180.00 is no cheaper per unit than 4 × S for $269.97
      warning: its price history doesn't cover all the days before the offer

    == Headlines ==

    Cabello
      | Cabello: 10% de descuento llevando de 2 en 2, en piezas del mismo producto
      corrected: "Cabello: 20% de descuento llevando de 2 en 2, en piezas del mismo producto" becomes "Cabello: 10% de descuento llevando de 2 en 2, en piezas del mismo producto"
        2 × L costs $360.00 against $400.00 before, which saves $40.00 (10.00%)

    False claims: 4 of 5

    `

  expect run_tool("shampoo.json") == CommandResult { exit_code: 1, stdout }
  expect run_tool("-", shampoo) == CommandResult { exit_code: 1, stdout }
}

test "it exits with 0 if no claim is false" {
  expect run_tool("-", `{"date": "2027-01-07", "products": []}`)
    == CommandResult { stdout: "Labels for 2027-01-07\n\nFalse claims: 0 of 0\n" }
}
