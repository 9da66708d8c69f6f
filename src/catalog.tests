import ./drafts { CatalogDraft, cream, group, offer }
import ./shorthand { buy_pay, percent_off, second_item }

// A's offer ends today, and B's begins tomorrow.
pub fn soaps() -> CatalogDraft {
  bar = cream("A", 20, since: "2026-06-01", changes: [("2026-12-28", 25)])
  box = cream("B", 150, since: "2026-12-03")
  CatalogDraft {
    products: [
      bar.named("Jabón", "Jabón").holding(90, "g"),
      box.named("Caja", " JABÓN").holding(1, "kg").beating("A", percent: 5),
    ],
    offers: [
      offer(["A"], percent_off(30), "2027-01-01", "2027-01-07"),
      offer(["B"], buy_pay(3, 2), "2027-01-08"),
    ],
    groups: [group("Baño", ["B", "A", "B"])],
  }
}

// The group's products mix with each other, and not with C, though its offer has the same terms.
pub fn mixing_creams() -> CatalogDraft {
  CatalogDraft {
    products: [cream("A", 20), cream("B", 30, since: "2026-12-10"), cream("C", 40)],
    offers: [
      offer(["A", "B"], second_item(50), mix: true),
      offer(["C"], second_item(50), mix: true),
    ],
    groups: [group("G", ["B", "A"])],
  }
}

// What pasted text may have around its words.
pub table Gap | text: Str {
  space       | " "
  no_break    | "\u{a0}"
  narrow      | "\u{202f}"
  zero_width  | "\u{200b}"
  soft_break  | "\u{ad}"
  order_mark  | "\u{feff}"
}

test "a category's name is matched whatever its case and spaces" {
  categories = soaps().read().categories
  expect categories.map(category => category.name) == ["Jabón"]
  expect categories[0].products.map(product => product.pack.parts) == [90_000, 1_000_000]
}

test "a category is known by the words that a reader sees" (before: List<Gap>, inside: List<Gap>) {
  (start, gap) = (before.map(each => each.text).join(""), inside.map(each => each.text).join(""))
  var draft = soaps()
  draft.products[0].category = "Jabón neutro"
  draft.products[1].category = "{start}JABO\u{301}N{gap} {gap}neutro{start}"
  expect draft.read().categories.map(category => category.name) == ["Jabón neutro"]

  draft.products[0].category = each("Jabónneutro", "Jabóñ neutro", "Jabón")
  expect draft.read() fails Invalid { problem: :other_category, .. }
}

test "a bigger pack is compared with the smaller one as it's sold today" {
  products = soaps().read_products()
  expect products[1].pack_claims
    == [PackClaim { smaller: products[0].pack, is_name_shared: false, percent: 5 }]
}

test "a group has each of its products once" {
  expect soaps().read().groups[0].products.map(product => product.sku) == ["B", "A"]
}

test "a group can mix if it has two different products, and one offer mixes them all" {
  var draft = mixing_creams()
  expect draft.read().groups[0].range?.terms == second_item(50)

  draft.groups = [each(group("G", ["B", "B"]), group("G", ["B", "A", "C"]))]
  expect draft.read().groups[0].range is none
}

test "a group can't mix under an offer that lacks a product, doesn't mix or hasn't begun" {
  var draft = mixing_creams()
  draft.offers[0] = each(
    offer(["B"], second_item(50), mix: true),
    offer(["A", "B"], second_item(50), mix: false),
    offer(["A", "B"], second_item(50), "2027-01-08", mix: true),
  )

  expect draft.read().groups[0].range is none
}
