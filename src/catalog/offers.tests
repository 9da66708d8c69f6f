import ../catalog { soaps }
import ../drafts { CatalogDraft, cream, offer }
import ../shorthand { buy_pay, percent_off }

test "an offer runs from its first day to its last" {
  (date, are_on_offer) = each(("2027-01-07", [true, false]), ("2027-01-08", [false, true]))
  products = CatalogDraft { ..soaps(), date }.read_products()
  expect products.map(product => product.pack.pricing.offer is not none) == are_on_offer
}

test "two products may have SKUs that read alike, and each has its own offers" {
  offers = [offer(["A"], percent_off(30)), offer(["a"], buy_pay(3, 2), "2027-01-08")]
  products = CatalogDraft { products: [cream("A"), cream("a")], offers }.read_products()
  expect products.map(product => product.pack.pricing.offer is not none) == [true, false]
}
