fn pieces(paid: Total, count: Int) -> Rate {
  Rate { paid, packs: 1, pack_parts: count * parts_per_basis }
}

fn printed(rates: [Rate]) -> Text {
  decimals = fewest_decimals(rates)
  rates.map(rate => rate.rounded_up(decimals).text()).join(" ")
}

test "a unit price is rounded up, to at least two decimals" {
  expect printed([pieces(10, 3)]) == "$3.34"
  expect printed([pieces(0.01, 500), pieces(0, 1), pieces(12_000, 2)]) == "$0.01 $0.00 $6,000.00"
  expect printed([]) == ""
}

test "close prices get more decimals, and so do the others beside them" {
  expect printed([pieces(25, 10), pieces(49.90, 20), pieces(9, 3)]) == "$2.500 $2.495 $3.000"
}

test "equal prices need no more decimals" {
  expect printed([pieces(10, 3), pieces(20, 6), Rate { ..pieces(20, 3), packs: 2 }])
    == "$3.34 $3.34 $3.34"
}

test "the closest and the dearest prices that the limits allow" {
  rates = [
    Rate { paid: 0.01, packs: 100, pack_parts: 10_000_000_000 },
    Rate { paid: 0.01, packs: 100, pack_parts: 9_999_999_999 },
    Rate { paid: 1_000_000_001, packs: 1, pack_parts: 1 },
  ]

  expect printed(rates.first_items(2)) == "$0.000000001 $0.000000002"
  expect rates[2].rounded_up(most_decimals).text() == "$100,000,000,100,000.{"0".repeat(21)}"
}

test "the printed text is the number" (rate: Rate, decimals: Decimals) {
  price = rate.rounded_up(decimals)
  (whole, fraction) = price.text().trim_prefix("$").replace(",", "").cut('.')
  expect fraction?.size == decimals
  expect i128.parse("{whole}{fraction else ""}") == price.digits
}
