import ../catalog { Gap, soaps }
import ./refusals { Refusal }

test "a category's name is matched whatever its case and spaces" {
  categories = soaps().read().categories
  expect categories.map(category => category.name) == ["Jabón"]
  expect categories[0].products.map(product => product.pack.parts) == [90_000, 1_000_000]
}

test "a category is known by the words that a reader sees" (before: List<Gap>, inside: List<Gap>) {
  (start, gap) = (before.map(each => each.text).join(""), inside.map(each => each.text).join(""))
  var draft = soaps()
  draft.products[0].category = "Jabón neutro"
  draft.products[1].category = "{start}JABO\u{301}N{gap} {gap}neutro{start}"
  expect draft.read().categories.map(category => category.name) == ["Jabón neutro"]

  draft.products[0].category = each("Jabónneutro", "Jabóñ neutro", "Jabón")
  expect draft.read() fails Refusal { problem: :other_category, .. }
}

test "a bigger pack is compared with the smaller one as it's sold today" {
  products = soaps().read_products()
  expect products[1].pack_claims
    == [PackClaim { smaller: products[0].pack, is_name_shared: false, percent: 5 }]
}
