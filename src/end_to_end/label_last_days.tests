// The "Vigencia" on a label, and the warning that two offers will clash.
import server/scenarios { CommandResult }
import ../drafts { CatalogDraft, CheckoutDraft, cream, group, offer }
import ../main { run_tool }
import ../shorthand { amount_off, buy_pay, fixed_price, percent_off }

with scenarios

test "a label with a deal says when its offer ends, even if that's today" {
  products = [
    cream("A", claims: [percent_off(20)]),
    cream("B", 50),
    cream("C", 80, claims: [amount_off(10)]),
    cream("D", 60),
  ]

  offers = [
    offer(["A"], percent_off(20), until: "2027-01-31"),
    offer(["B"], buy_pay(3, 2), until: "2027-01-07"),
    offer(["C"], amount_off(10)),
  ]

  input = CatalogDraft { products, offers }.json()
  stdout = `
    Labels for 2027-01-07

    == Cremas ==

    A  Crema A
      | $80.00 (antes $100.00) · $80.00 por 100 ml
      | 20% de descuento
      | Vigencia hasta el 31/01/2027
      holds: "20% de descuento"

    B  Crema B
      | $50.00 · $50.00 por 100 ml
      | 3 por $100.00 (antes $150.00) · $33.34 por 100 ml
      | 3x2
      | Vigencia hasta el 07/01/2027

    C  Crema C
      | $70.00 (antes $80.00) · $70.00 por 100 ml
      | Ahorra $10.00
      holds: "Ahorra $10.00"

    D  Crema D
      | $60.00 · $60.00 por 100 ml

    False claims: 0 of 2

    `

  expect run_tool("-", input) == CommandResult { stdout }
}

test "a label's last day is that of its offer's last renewal" {
  products = [cream("A", 100), cream("B", 110), cream("C", 120), cream("D", 130)]
  offers = [
    offer(["A"], percent_off(20), "2027-02-01", "2027-02-05"),
    offer(["A", "B", "C", "D"], percent_off(20), until: "2027-01-15"),
    offer(["A"], percent_off(20), "2027-01-16", "2027-01-31"),
    offer(["B"], percent_off(20), "2027-01-17", "2027-01-31"),
    offer(["C"], percent_off(10), "2027-01-16", "2027-01-31"),
    offer(["D"], percent_off(20), "2027-01-16"),
  ]

  input = CatalogDraft { products, offers }.json()
  stdout = `
    Labels for 2027-01-07

    == Cremas ==

    A  Crema A
      | $80.00 (antes $100.00) · $80.00 por 100 ml
      | 20% de descuento
      | Vigencia hasta el 05/02/2027

    B  Crema B
      | $88.00 (antes $110.00) · $88.00 por 100 ml
      | 20% de descuento
      | Vigencia hasta el 15/01/2027

    C  Crema C
      | $96.00 (antes $120.00) · $96.00 por 100 ml
      | 20% de descuento
      | Vigencia hasta el 15/01/2027

    D  Crema D
      | $104.00 (antes $130.00) · $104.00 por 100 ml
      | 20% de descuento

    False claims: 0 of 0

    `

  expect run_tool("-", input) == CommandResult { stdout }
}

test "a last day comes before the shelf price rises or falls" {
  products = [
    cream("A", 100, changes: [("2027-01-15", 130)]),
    cream("B", 100, changes: [("2027-01-20", 90)]),
    cream("C", 100, changes: [("2027-01-10", 100), ("2027-02-10", 120)]),
    cream("D", 100, changes: [("2027-01-08", 70)]),
    cream("E"),
  ]

  offers = [
    offer(["A", "C"], percent_off(20), until: "2027-01-31"),
    offer(["B", "E"], percent_off(20)),
    offer(["D"], fixed_price(80), until: "2027-01-31"),
  ]

  groups = [group("Manos", ["C", "B"]), group("Pies", ["E", "C"])]
  input = CatalogDraft { products, offers, groups }.json()
  stdout = `
    Labels for 2027-01-07

    == Cremas ==

    A  Crema A
      | $80.00 (antes $100.00) · $80.00 por 100 ml
      | 20% de descuento
      | Vigencia hasta el 14/01/2027

    B  Crema B
      | $80.00 (antes $100.00) · $80.00 por 100 ml
      | 20% de descuento
      | Vigencia hasta el 19/01/2027

    C  Crema C
      | $80.00 (antes $100.00) · $80.00 por 100 ml
      | 20% de descuento
      | Vigencia hasta el 31/01/2027

    D  Crema D
      | $80.00 (antes $100.00) · $80.00 por 100 ml
      | 20% de descuento
      | Vigencia hasta el 07/01/2027

    E  Crema E
      | $80.00 (antes $100.00) · $80.00 por 100 ml
      | 20% de descuento

    == Headlines ==

    Manos
      | Manos: 20% de descuento en cada producto
      | Vigencia hasta el 19/01/2027

    Pies
      | Pies: 20% de descuento en cada producto
      | Vigencia hasta el 31/01/2027

    False claims: 0 of 0

    `

  expect run_tool("-", input) == CommandResult { stdout }
}

test "a label's last day comes before a printed comparison's pack changes" {
  products = [
    cream("A").holding(200, "ml").beating("S", percent: 30),
    cream("B", 200).holding(200, "ml").beating("S"),
    cream("C").holding(200, "ml").beating("S"),
    cream("S", 60),
  ]

  offers = [
    offer(["A", "B"], percent_off(20), until: "2027-01-31"),
    offer(["S"], percent_off(50), "2027-01-15", "2027-01-31"),
  ]

  groups = [group("Grandes", ["A", "B"])]
  input = CatalogDraft { products, offers, groups }.json()
  stdout = `
    Labels for 2027-01-07

    == Cremas ==

    A  Crema A
      | $80.00 (antes $100.00) · $40.00 por 100 ml
      | 20% de descuento
      | Cuesta 30% menos por 100 ml que Crema S
      | Vigencia hasta el 14/01/2027
      holds: "Cuesta 30% menos por 100 ml que Crema S"

    B  Crema B
      | $160.00 (antes $200.00) · $80.00 por 100 ml
      | 20% de descuento
      | Vigencia hasta el 31/01/2027
      withdrawn: "Cuesta menos por 100 ml que Crema S"
        1 × B for $160.00 is no cheaper per unit than 1 × S for $60.00

    C  Crema C
      | $100.00 · $50.00 por 100 ml
      | Cuesta menos por 100 ml que Crema S
      holds: "Cuesta menos por 100 ml que Crema S"

    S  Crema S
      | $60.00 · $60.00 por 100 ml

    == Headlines ==

    Grandes
      | Grandes: 20% de descuento en cada producto
      | Vigencia hasta el 31/01/2027

    False claims: 1 of 3

    `

  expect run_tool("-", input) == CommandResult { exit_code: 1, stdout }
}

test "an antes or a comparison isn't a deal, so it gets no last day" {
  // One pack of L rounds to a peso less, but two round to $179 either way.
  bigger = cream("L", 89.50).holding(200, "ml").beating("S")
  offers = [offer(["L"], amount_off(0.10), until: "2027-01-31")]
  products = [cream("S"), bigger]
  checkout = CheckoutDraft { max_packs: 2, round_to: 1 }
  input = CatalogDraft { checkout, products, offers }.json()
  stdout = run_tool(each("-", "--json -"), input).stdout
  expect stdout.contains("(antes $90.00)") and stdout.contains("holds")
  expect not stdout.contains("Vigencia") and not stdout.contains("valid_until")
}

test "the last day follows comparisons, and needs a deal or a headline" {
  bigger = cream("B", claims: [percent_off(25)]).holding(200, "ml").beating("A")
  raised = cream("C", 80, claims: [percent_off(20)], changes: [("2026-12-28", 100)])
  offers = [offer(["B", "C"], percent_off(20), until: "2027-03-01")]
  groups = [group("Cremas", ["B", "C"])]
  products = [cream("A", 60), bigger, raised]
  input = CatalogDraft { products, offers, groups }.json()
  stdout = `
    Labels for 2027-01-07

    == Cremas ==

    A  Crema A
      | $60.00 · $60.00 por 100 ml

    B  Crema B
      | $80.00 (antes $100.00) · $40.00 por 100 ml
      | 20% de descuento
      | Cuesta menos por 100 ml que Crema A
      | Vigencia hasta el 01/03/2027
      corrected: "25% de descuento" becomes "20% de descuento"
        1 × B costs $80.00 against $100.00 before, which saves $20.00 (20.00%)
      holds: "Cuesta menos por 100 ml que Crema A"

    C  Crema C
      | $80.00 · $80.00 por 100 ml
      withdrawn: "20% de descuento"
        1 × C costs $80.00 against $80.00 before, which saves nothing

    == Headlines ==

    Cremas
      no headline: nothing is saved on C

    False claims: 2 of 3

    `

  expect run_tool("-", input) == CommandResult { exit_code: 1, stdout }
}

test "a product that will have two offers running ends with a warning" {
  products = [cream("A"), cream("B"), cream("C"), cream("D", since: "2026-12-20"), cream("E")]
  offers = [
    offer(["A", "D"], percent_off(20), until: "2027-01-31"),
    offer(["A"], percent_off(5), "2027-01-11", "2027-01-12"),
    offer(["A"], percent_off(5), "2027-01-20", "2027-01-21"),
    offer(["B"], percent_off(20), until: "2027-01-15"),
    offer(["B"], percent_off(20), "2027-01-15", "2027-01-31"),
    offer(["C", "D"], percent_off(10), "2027-02-01", "2027-02-10"),
    offer(["C", "D"], buy_pay(3, 2), "2027-02-05"),
    offer(["E", "E", "NEW"], percent_off(10), "2027-02-01"),
    offer(["GONE"], percent_off(10), "2026-12-01", "2026-12-20"),
  ]

  input = CatalogDraft { products, offers }.json()
  stdout = `
    Labels for 2027-01-07

    == Cremas ==

    A  Crema A
      | $80.00 (antes $100.00) · $80.00 por 100 ml
      | 20% de descuento
      | Vigencia hasta el 10/01/2027
      warning: two offers will be running on it on 2027-01-11

    B  Crema B
      | $80.00 (antes $100.00) · $80.00 por 100 ml
      | 20% de descuento
      | Vigencia hasta el 14/01/2027
      warning: two offers will be running on it on 2027-01-15

    C  Crema C
      | $100.00 · $100.00 por 100 ml
      warning: two offers will be running on it on 2027-02-05

    D  Crema D
      | $80.00 (antes $100.00) · $80.00 por 100 ml
      | 20% de descuento
      | Vigencia hasta el 31/01/2027
      warning: its price history doesn't cover all the days before the offer
      warning: two offers will be running on it on 2027-02-05

    E  Crema E
      | $100.00 · $100.00 por 100 ml

    False claims: 0 of 0

    `

  expect run_tool("-", input) == CommandResult { stdout }
}
