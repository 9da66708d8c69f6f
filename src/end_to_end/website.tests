// The report that --json prints.
import json
import server/scenarios { CommandResult }
import ../drafts { CatalogDraft, CheckoutDraft, cream, group, offer }
import ../main { run_tool }
import ../money { Pesos }
import ../shorthand { buy_pay, percent_off }

with scenarios

// Lays out compact JSON as the program prints it.
fn indented(report: Str) -> Text { json.pretty(report.replace("\n", "")) + "\n" }

test "--json gives the same labels, with their figures" {
  run = run_tool("--json shampoo.json")
  expect run.exit_code == 1

  report = json.parse(run.stdout)
  expect report.at("false_claims").int() == 4
  expect report.at("groups").item(0).at("deal").at("percent").int() == 10

  small = report.at("categories").item(0).at("products").item(0)
  expect small.at("label").item(0).text() == "$89.99 · $22.50 por 100 ml"
  expect small.at("prices").item(1).at("unit_price").text() == "16.88"
  expect small.at("prices").item(0).at("before").opt_float() is none
  expect small.at("prices").item(1).at("packs").int() == 2
  expect small.at("prices").item(1).at("total").decode<Pesos>() == 134.99
  expect small.at("prices").item(1).at("before").decode<Pesos>() == 179.98
  expect small.at("claims").item(0).at("percent").int() == 49
  expect small.at("findings").item(1).at("outcome").text() == "withdrawn"
}

test "--json gives the mixed headline and its deal after the plain ones" {
  groups = [group("Cremas", ["A", "B"], mixed_claims: [buy_pay(2, 1)])]
  products = [cream("A", 100), cream("B", 20)]
  offers = [offer(["A", "B"], buy_pay(2, 1), mix: true)]
  input = CatalogDraft { products, offers, groups }.json()
  report = `
    {"date":"2027-01-07","categories":[{"name":"Cremas","basis":"100 ml","decimals":2,"products":[
    {"sku":"A","name":"Crema A",
    "label":["$100.00 · $100.00 por 100 ml",
    "2 por $100.00 (antes $200.00) · $50.00 por 100 ml","2x1"],
    "prices":[{"packs":1,"total":100.00,"unit_price":"100.00"},
    {"packs":2,"total":100.00,"before":200.00,"unit_price":"50.00"}],
    "claims":[{"type":"buy_pay","buy":2,"pay":1}],"findings":[],"short_history":false},
    {"sku":"B","name":"Crema B",
    "label":["$20.00 · $20.00 por 100 ml",
    "2 por $20.00 (antes $40.00) · $10.00 por 100 ml","2x1"],
    "prices":[{"packs":1,"total":20.00,"unit_price":"20.00"},
    {"packs":2,"total":20.00,"before":40.00,"unit_price":"10.00"}],
    "claims":[{"type":"buy_pay","buy":2,"pay":1}],"findings":[],"short_history":false}]}],
    "groups":[{"name":"Cremas",
    "headline":"Cremas: 2x1, en piezas del mismo producto",
    "deal":{"type":"buy_pay","buy":2,"pay":1},
    "mixed_headline":"Cremas: 2x1 al combinar 2 piezas; se descuenta lo de menor precio",
    "mixed_deal":{"type":"buy_pay","buy":2,"pay":1},
    "without_saving":[],
    "findings":[{"advertised":"Cremas: 2x1 al combinar 2 piezas; se descuenta lo de menor precio",
    "outcome":"holds",
    "printed":"Cremas: 2x1 al combinar 2 piezas; se descuenta lo de menor precio"}]}],
    "advertised_claims":1,"false_claims":0}
    `

  expect run_tool("--json -", input) == CommandResult { stdout: indented(report) }
}

test "--json ends a product or a group with valid_until, if it prints a day" {
  offers = [offer(["A"], percent_off(20), until: "2027-01-31"), offer(["B"], percent_off(10))]
  groups = [group("Todo", ["A", "B"]), group("Pies", ["B"])]
  products = [cream("A", 100), cream("B", 50)]
  input = CatalogDraft { products, offers, groups }.json()
  report = `
    {"date":"2027-01-07","categories":[{"name":"Cremas","basis":"100 ml","decimals":2,"products":[
    {"sku":"A","name":"Crema A",
    "label":["$80.00 (antes $100.00) · $80.00 por 100 ml","20% de descuento",
    "Vigencia hasta el 31/01/2027"],
    "prices":[{"packs":1,"total":80.00,"before":100.00,"unit_price":"80.00"}],
    "claims":[{"type":"percent_off","percent":20,"packs":1}],
    "findings":[],"short_history":false,"valid_until":"2027-01-31"},
    {"sku":"B","name":"Crema B",
    "label":["$45.00 (antes $50.00) · $45.00 por 100 ml","10% de descuento"],
    "prices":[{"packs":1,"total":45.00,"before":50.00,"unit_price":"45.00"}],
    "claims":[{"type":"percent_off","percent":10,"packs":1}],
    "findings":[],"short_history":false}]}],
    "groups":[{"name":"Todo","headline":"Todo: 10% de descuento en cada producto",
    "deal":{"type":"percent_off","percent":10,"packs":1},
    "without_saving":[],"findings":[],"valid_until":"2027-01-31"},
    {"name":"Pies","headline":"Pies: 10% de descuento en cada producto",
    "deal":{"type":"percent_off","percent":10,"packs":1},
    "without_saving":[],"findings":[]}],
    "advertised_claims":0,"false_claims":0}
    `

  expect run_tool("--json -", input) == CommandResult { stdout: indented(report) }
}

test "--json gives clash_on between short_history and valid_until" {
  offers = [
    offer(["A"], percent_off(50), until: "2027-01-31"),
    offer(["A"], percent_off(5), "2027-01-11"),
  ]

  products = [cream("A", claims: [buy_pay(2, 1)])]
  input = CatalogDraft { products, offers }.json()
  report = `
    {"date":"2027-01-07","categories":[{"name":"Cremas","basis":"100 ml","decimals":2,"products":[
    {"sku":"A","name":"Crema A",
    "label":["$50.00 (antes $100.00) · $50.00 por 100 ml","50% de descuento",
    "Vigencia hasta el 10/01/2027"],
    "prices":[{"packs":1,"total":50.00,"before":100.00,"unit_price":"50.00"}],
    "claims":[{"type":"percent_off","percent":50,"packs":1}],
    "findings":[{"advertised":"2x1","outcome":"withdrawn",
    "reason":"the offer on A is for one pack"}],
    "short_history":false,"clash_on":"2027-01-11","valid_until":"2027-01-10"}]}],
    "groups":[],"advertised_claims":1,"false_claims":1}
    `

  expect run_tool("--json -", input) == CommandResult { exit_code: 1, stdout: indented(report) }
}

test "--json gives a correction, a short history, and why a group has no headline" {
  products = [
    cream("A", claims: [percent_off(60, packs: 2)], since: "2026-12-20"),
    cream("B", 50),
    cream("C", 30),
  ]

  offers = [
    offer(["A", "B"], buy_pay(2, 1), mix: true),
    offer(["B"], percent_off(5, packs: 3), "2026-12-10", "2026-12-20", mix: true),
  ]

  groups = [group("Manos", ["A", "B"]), group("Pies", ["B", "C"])]
  input = CatalogDraft { checkout: CheckoutDraft { max_packs: 2 }, products, offers, groups }.json()
  report = `
    {"date":"2027-01-07","categories":[{"name":"Cremas","basis":"100 ml","decimals":2,"products":[
    {"sku":"A","name":"Crema A",
    "label":["$100.00 · $100.00 por 100 ml","2 por $100.00 (antes $200.00) · $50.00 por 100 ml",
    "50% de descuento llevando de 2 en 2"],
    "prices":[{"packs":1,"total":100.00,"unit_price":"100.00"},
    {"packs":2,"total":100.00,"before":200.00,"unit_price":"50.00"}],
    "claims":[{"type":"percent_off","percent":50,"packs":2}],
    "findings":[{"advertised":"60% de descuento llevando de 2 en 2","outcome":"corrected",
    "printed":"50% de descuento llevando de 2 en 2",
    "reason":"2 × A costs $100.00 against $200.00 before, which saves $100.00 (50.00%)"}],
    "short_history":true},
    {"sku":"B","name":"Crema B",
    "label":["$50.00 · $50.00 por 100 ml",
    "2 por $50.00 (antes $100.00) · $25.00 por 100 ml","2x1"],
    "prices":[{"packs":1,"total":50.00,"unit_price":"50.00"},
    {"packs":2,"total":50.00,"before":100.00,"unit_price":"25.00"}],
    "claims":[{"type":"buy_pay","buy":2,"pay":1}],"findings":[],"short_history":false},
    {"sku":"C","name":"Crema C","label":["$30.00 · $30.00 por 100 ml"],
    "prices":[{"packs":1,"total":30.00,"unit_price":"30.00"}],
    "claims":[],"findings":[],"short_history":false}]}],
    "groups":[{"name":"Manos","headline":"Manos: 2x1, en piezas del mismo producto",
    "deal":{"type":"buy_pay","buy":2,"pay":1},
    "no_mixed_headline":"another mixing offer ran in the lookback",
    "without_saving":[],"findings":[]},
    {"name":"Pies","without_saving":["C"],"findings":[]}],
    "advertised_claims":1,"false_claims":1}
    `

  expect run_tool("--json -", input) == CommandResult { exit_code: 1, stdout: indented(report) }
}
