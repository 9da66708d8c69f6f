// What the command says of input that it refuses.
import server/scenarios { CommandResult }
import ../drafts { CatalogDraft, cream, group, offer }
import ../main { run_tool, shampoo }
import ../shorthand { buy_pay, percent_off }

with scenarios

fn refusal(message: Str) -> CommandResult {
  CommandResult { exit_code: 2, stderr: "honest-labels: {message}\n" }
}

test "bad input prints no labels, and says where the mistake is" {
  expect run_tool("none") == refusal(`"none": no such file or folder`)
  expect run_tool("-", shampoo.replace(`["L"]`, `["X"]`)) == refusal(`"X": no product has this SKU`)
  expect run_tool("-", shampoo.replace("89.99", "-1"))
    == refusal(`"products[0].prices[0].price": must be 0.01 to 10000000`)
  expect run_tool("").exit_code == 2
}

test "a mixing offer of one pack is refused, even if it isn't running" {
  from = each("2027-01-02", "2027-02-01")
  products = [cream("A"), cream("B")]
  offers = [offer(["A", "B"], percent_off(10), from, mix: true)]
  input = CatalogDraft { products, offers }.json()
  expect run_tool("-", input) == refusal(`"offers[0]": an offer of one pack can't mix`)
}

test "a mixed claim of one pack is refused" {
  groups = [group("AB", ["A", "B"], mixed_claims: [percent_off(10)])]
  products = [cream("A"), cream("B")]
  input = CatalogDraft { products, groups }.json()
  expect run_tool("-", input) == refusal(`"groups[0]": a mixed claim needs more than one pack`)
}

test "a mistyped SKU in an ended offer is refused, so it can't inflate antes" {
  offers = [
    offer(["sh-400"], percent_off(30), "2026-12-10", "2026-12-20"),
    offer(["SH-400"], percent_off(20)),
  ]

  products = [cream("SH-400")]
  input = CatalogDraft { products, offers }.json()
  expect run_tool("-", input) == refusal(`"sh-400": no product has this SKU, but one has SH-400`)
}

test "a coming offer of too many packs gets no warning, and is refused on its first day" {
  offers = [
    offer(["A"], percent_off(20), until: "2027-01-31"),
    offer(["A"], buy_pay(12, 10), "2027-02-01"),
  ]

  draft = CatalogDraft { products: [cream("A")], offers }
  stdout = `
    Labels for 2027-01-07

    == Cremas ==

    A  Crema A
      | $80.00 (antes $100.00) · $80.00 por 100 ml
      | 20% de descuento
      | Vigencia hasta el 31/01/2027

    False claims: 0 of 0

    `

  expect run_tool("-", draft.json()) == CommandResult { stdout }
  expect run_tool("-", CatalogDraft { ..draft, date: "2027-02-01" }.json())
    == refusal(`"A": its offer needs more packs than the checkout's max_packs`)
}
