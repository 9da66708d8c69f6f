import ../catalog { soaps }

test "a catalog that doesn't describe its checkout gets the one in README.md" {
  expect soaps().read_products()[0].pack.pricing.checkout
    == Checkout { round_to: 0.01, rounding: :nearest, max_packs: 10 }
}

test "a value that's misspelled or out of range is refused" {
  (old_text, new_text) = each(
    (`"until"`, `"untill"`),
    (`"until":"2027-01-07"`, `"until":"2026-12-31"`),
    ("25.00", "25.001"),
    ("25.00", "0"),
    ("25.00", "10000000.01"),
    (`"percent":30`, `"percent":101`),
    (`"percent":30`, `"percent":30,"pack":2`),
    (`"pay":2`, `"pay":3`),
    (`"amount":90`, `"amount":0`),
    (`["B","A","B"]`, "[]"),
    (`"Caja"`, `" "`),
    (`"Caja"`, `"\u00a0\u200b"`),
    (`"Caja"`, `"Ca\u001bja"`),
  )

  expect catalog.read(soaps().json().replace(old_text, new_text)) fails json.Error { .. }
}
