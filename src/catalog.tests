import ./drafts { CatalogDraft, cream, group, offer }
import ./shorthand { buy_pay, percent_off, second_item }

// A's offer ends today, and B's begins tomorrow.
pub fn soaps() -> CatalogDraft {
  bar = cream("A", 20, since: "2026-06-01", changes: [("2026-12-28", 25)])
  box = cream("B", 150, since: "2026-12-03")
  CatalogDraft {
    products: [
      bar.named("Jabón", "Jabón").holding(90, "g"),
      box.named("Caja", " JABÓN").holding(1, "kg").beating("A", percent: 5),
    ],
    offers: [
      offer(["A"], percent_off(30), "2027-01-01", "2027-01-07"),
      offer(["B"], buy_pay(3, 2), "2027-01-08"),
    ],
    groups: [group("Baño", ["B", "A", "B"])],
  }
}

// The group's products mix with each other, and not with C, though its offer has the same terms.
pub fn mixing_creams() -> CatalogDraft {
  CatalogDraft {
    products: [cream("A", 20), cream("B", 30, since: "2026-12-10"), cream("C", 40)],
    offers: [
      offer(["A", "B"], second_item(50), mix: true),
      offer(["C"], second_item(50), mix: true),
    ],
    groups: [group("G", ["B", "A"])],
  }
}

// What pasted text may have around its words.
pub table Gap | text: Str {
  space       | " "
  no_break    | "\u{a0}"
  narrow      | "\u{202f}"
  zero_width  | "\u{200b}"
  soft_break  | "\u{ad}"
  order_mark  | "\u{feff}"
}

test "a catalog that doesn't describe its checkout gets the one in README.md" {
  expect soaps().read_products()[0].pack.pricing.checkout
    == Checkout { round_to: 0.01, rounding: :nearest, max_packs: 10 }
}

test "a value that's misspelled or out of range is refused" {
  (old_text, new_text) = each(
    (`"until"`, `"untill"`),
    (`"until":"2027-01-07"`, `"until":"2026-12-31"`),
    ("25.00", "25.001"),
    ("25.00", "0"),
    ("25.00", "10000000.01"),
    (`"percent":30`, `"percent":101`),
    (`"percent":30`, `"percent":30,"pack":2`),
    (`"pay":2`, `"pay":3`),
    (`"amount":90`, `"amount":0`),
    (`["B","A","B"]`, "[]"),
    (`"Caja"`, `" "`),
    (`"Caja"`, `"\u00a0\u200b"`),
    (`"Caja"`, `"Ca\u001bja"`),
  )

  expect read(soaps().json().replace(old_text, new_text)) fails json.Error { .. }
}

test "an offer runs from its first day to its last" {
  (date, are_on_offer) = each(("2027-01-07", [true, false]), ("2027-01-08", [false, true]))
  products = CatalogDraft { ..soaps(), date }.read_products()
  expect products.map(product => product.pack.pricing.offer is not none) == are_on_offer
}

test "two products may have SKUs that read alike, and each has its own offers" {
  offers = [offer(["A"], percent_off(30)), offer(["a"], buy_pay(3, 2), "2027-01-08")]
  products = CatalogDraft { products: [cream("A"), cream("a")], offers }.read_products()
  expect products.map(product => product.pack.pricing.offer is not none) == [true, false]
}

test "a category's name is matched whatever its case and spaces" {
  categories = soaps().read().categories
  expect categories.map(category => category.name) == ["Jabón"]
  expect categories[0].products.map(product => product.pack.parts) == [90_000, 1_000_000]
}

test "a category is known by the words that a reader sees" (before: List<Gap>, inside: List<Gap>) {
  (start, gap) = (before.map(each => each.text).join(""), inside.map(each => each.text).join(""))
  var draft = soaps()
  draft.products[0].category = "Jabón neutro"
  draft.products[1].category = "{start}JABO\u{301}N{gap} {gap}neutro{start}"
  expect draft.read().categories.map(category => category.name) == ["Jabón neutro"]

  draft.products[0].category = each("Jabónneutro", "Jabóñ neutro", "Jabón")
  expect draft.read() fails Invalid { problem: :other_category, .. }
}

test "a bigger pack is compared with the smaller one as it's sold today" {
  products = soaps().read_products()
  expect products[1].pack_claims
    == [PackClaim { smaller: products[0].pack, is_name_shared: false, percent: 5 }]
}

test "a group has each of its products once" {
  expect soaps().read().groups[0].products.map(product => product.sku) == ["B", "A"]
}

test "a group can mix if it has two different products, and one offer mixes them all" {
  var draft = mixing_creams()
  expect draft.read().groups[0].range?.terms == second_item(50)

  draft.groups = [each(group("G", ["B", "B"]), group("G", ["B", "A", "C"]))]
  expect draft.read().groups[0].range is none
}

test "a group can't mix under an offer that lacks a product, doesn't mix or hasn't begun" {
  var draft = mixing_creams()
  draft.offers[0] = each(
    offer(["B"], second_item(50), mix: true),
    offer(["A", "B"], second_item(50), mix: false),
    offer(["A", "B"], second_item(50), "2027-01-08", mix: true),
  )

  expect draft.read().groups[0].range is none
}

// These are in the order that they're reported, each with the SKU that its message names.
table Mistake           | sku: Str | problem: Problem {
  repeated_sku          | "A"      | :repeated_sku
  unknown_in_offer      | "C"      | :unknown_sku
  two_offers            | "A"      | :two_offers
  repeated_date         | "A"      | :repeated_date
  offer_too_big         | "A"      | :offer_too_big
  pack_too_large        | "B"      | :pack_too_large
  no_price              | "B"      | :no_price
  other_measure         | "B"      | :other_measure
  unknown_in_comparison | "D"      | :unknown_sku
  other_category        | "E"      | :other_category
  unknown_in_group      | "F"      | :unknown_sku
}

fn soaps_with(mistakes: [Mistake]) -> CatalogDraft {
  var draft = soaps()
  for mistake in mistakes {
    match mistake {
      :repeated_sku => draft.products[1].sku = "A"
      :unknown_in_offer => draft.offers[0].skus.push("C")
      :two_offers => draft.offers.push(offer(["A"], buy_pay(3, 2), "2027-01-07"))
      :repeated_date => draft.products[0].prices[1].from = "2026-06-01"
      :offer_too_big => draft.offers[0].terms = percent_off(30, packs: 11)
      :pack_too_large => draft.products[1].contents.amount = 10_000.001
      :no_price => draft.products[1].prices[0].from = "2027-01-08"
      :other_measure => draft.products[1].contents.unit = "l"
      :unknown_in_comparison => draft.products[1].better_value_than[0].sku = "D"
      :other_category => draft.products.push(cream("E").beating("A"))
      :unknown_in_group => draft.groups[0].skus.push("F")
    }
  }

  draft
}

test "a catalog that makes no sense is refused" {
  mistake = each(Mistake.all)
  expect soaps_with([mistake]).read() fails Invalid { sku: mistake.sku, problem: mistake.problem }
}

test "of two mistakes, the first is reported" {
  first = each(Mistake.all)
  for second in Mistake.all[Int(first) + 1..] {
    expect soaps_with([first, second]).read() fails Invalid {
      sku: first.sku,
      problem: first.problem,
    }
  }
}

test "an offer's SKU that only reads like a product's is refused" (gaps: List<Gap>) {
  gap = gaps.map(each => each.text).join("")
  sku = "{gap}{each("JABÓN", "jabón", "JABON", "JABO\u{301}N")} {gap}1{gap}"
  (from, until) = each(
    ("2020-01-01", "2020-01-31"),
    ("2026-12-10", "2026-12-20"),
    ("2027-01-07", "2027-01-07"),
    ("2027-02-01", "2027-02-10"),
  )

  var draft = soaps().with_offer(offer([sku], percent_off(5), from, until))
  draft.products.push(cream("JABÓN 1"))
  if sku == "JABÓN 1" {
    _ = draft.read()
  } else {
    expect draft.read() fails Mistyped { sku, meant: "JABÓN 1" }
  }
}

test "an offer that isn't running may name any other SKU" {
  offers = [offer([each("JABÓN1", "JABÓÑ 1", "JABÓN 2")], buy_pay(3, 2), "2027-01-08")]
  products = CatalogDraft { products: [cream("JABÓN 1")], offers }.read_products()
  expect products[0].pack.pricing.last_day is none
}
