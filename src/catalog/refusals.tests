import ../catalog { Gap, soaps }
import ../drafts { CatalogDraft, cream, offer }
import ../shorthand { buy_pay, percent_off }

// These are in the order that they're reported, each with the SKU that its message names.
table Mistake           | sku: Str | problem: Problem {
  mistyped_sku          | "b"      | :mistyped_sku("B")
  repeated_sku          | "A"      | :repeated_sku
  unknown_in_offer      | "C"      | :unknown_sku
  two_offers            | "A"      | :two_offers
  repeated_date         | "A"      | :repeated_date
  offer_too_big         | "A"      | :offer_too_big
  pack_too_large        | "B"      | :pack_too_large
  no_price              | "B"      | :no_price
  other_measure         | "B"      | :other_measure
  unknown_in_comparison | "D"      | :unknown_sku
  other_category        | "E"      | :other_category
  unknown_in_group      | "F"      | :unknown_sku
}

fn soaps_with(mistakes: [Mistake]) -> CatalogDraft {
  var draft = soaps()
  for mistake in mistakes {
    match mistake {
      :mistyped_sku => draft.offers[1].skus.push("b")
      :repeated_sku => draft.products.push(cream("A"))
      :unknown_in_offer => draft.offers[0].skus.push("C")
      :two_offers => draft.offers.push(offer(["A"], buy_pay(3, 2), "2027-01-07"))
      :repeated_date => draft.products[0].prices[1].from = "2026-06-01"
      :offer_too_big => draft.offers[0].terms = percent_off(30, packs: 11)
      :pack_too_large => draft.products[1].contents.amount = 10_000.001
      :no_price => draft.products[1].prices[0].from = "2027-01-08"
      :other_measure => draft.products[1].contents.unit = "l"
      :unknown_in_comparison => draft.products[1].better_value_than[0].sku = "D"
      :other_category => draft.products.push(cream("E").beating("A"))
      :unknown_in_group => draft.groups[0].skus.push("F")
    }
  }

  draft
}

test "a catalog that makes no sense is refused" {
  mistake = each(Mistake.all)
  expect soaps_with([mistake]).read() fails Refusal { sku: mistake.sku, problem: mistake.problem }
}

test "of two mistakes, the first is reported" {
  first = each(Mistake.all)
  for second in Mistake.all[Int(first) + 1..] {
    expect soaps_with([first, second]).read() fails Refusal {
      sku: first.sku,
      problem: first.problem,
    }
  }
}

test "an offer's SKU that only reads like a product's is refused" (gaps: List<Gap>) {
  gap = gaps.map(each => each.text).join("")
  sku = "{gap}{each("JABÓN", "jabón", "JABON", "JABO\u{301}N")} {gap}1{gap}"
  (from, until) = each(
    ("2020-01-01", "2020-01-31"),
    ("2026-12-10", "2026-12-20"),
    ("2027-01-07", "2027-01-07"),
    ("2027-02-01", "2027-02-10"),
  )

  var draft = soaps().with_offer(offer([sku], percent_off(5), from, until))
  draft.products.push(cream("JABÓN 1"))
  if sku == "JABÓN 1" {
    _ = draft.read()
  } else {
    expect draft.read() fails Refusal { sku, problem: :mistyped_sku("JABÓN 1") }
  }
}

test "an offer that isn't running may name any other SKU" {
  offers = [offer([each("JABÓN1", "JABÓÑ 1", "JABÓN 2")], buy_pay(3, 2), "2027-01-08")]
  products = CatalogDraft { products: [cream("JABÓN 1")], offers }.read_products()
  expect products[0].pack.pricing.unchanged_until is none
}
