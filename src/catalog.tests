import ./shorthand { percent_off, second_item }

const sample = `
  {
    "date": "2027-01-07",
    "products": [
      {"sku": "A", "name": "Jabón", "category": "Jabón", "contents": {"amount": 90, "unit": "g"},
       "prices": [{"from": "2026-06-01", "price": 20}, {"from": "2026-12-28", "price": 25.00}]},
      {"sku": "B", "name": "Caja", "category": " JABÓN", "contents": {"amount": 1, "unit": "kg"},
       "prices": [{"from": "2026-12-03", "price": 150}],
       "better_value_than": [{"sku": "A", "percent": 5}]}
    ],
    "offers": [
      {"skus": ["A"], "from": "2027-01-01", "until": "2027-01-07",
       "terms": {"type": "percent_off", "percent": 30}},
      {"skus": ["B"], "from": "2027-01-08", "terms": {"type": "buy_pay", "buy": 3, "pay": 2}}
    ],
    "groups": [{"name": "Baño", "skus": ["B", "A", "B"]}]
  }
  `

// Reads the sample with one piece of its text changed.
fn read_with(old_text: Str, new_text: Str) -> Catalog {
  expect sample.contains(old_text)
  read(sample.replace(old_text, new_text))
}

fn products(catalog: Catalog) -> List<Product> { catalog.categories[0].products }

test "a category's name is matched whatever its case and spaces" {
  categories = read(sample).categories
  expect categories.map(category => category.name) == ["Jabón"]
  expect categories[0].products.map(product => product.pack.parts) == [90_000, 1_000_000]
}

table Gap    | text: Str {
  space      | " "
  no_break   | "\u{a0}"
  narrow     | "\u{202f}"
  zero_width | "\u{200b}"
  soft_break | "\u{ad}"
  order_mark | "\u{feff}"
}

test "a category is known by the words that a reader sees" (before: List<Gap>, inside: List<Gap>) {
  (start, gap) = (before.map(each => each.text).join(""), inside.map(each => each.text).join(""))
  source = sample
    .replace(`"category": "Jabón"`, `"category": "Jabón neutro"`)
    .replace(" JABÓN", "{start}JABO\u{301}N{gap} {gap}neutro{start}")
  expect read(source).categories.map(category => category.name) == ["Jabón neutro"]

  other = each("Jabónneutro", "Jabóñ neutro", "Jabón")
  expect read(source.replace("Jabón neutro", other)) fails Invalid { problem: :other_category, .. }
}

test "a catalog that doesn't describe its checkout gets the one in README.md" {
  expect products(read(sample))[0].pack.pricing.checkout
    == Checkout { round_to: 0.01, rounding: :nearest, max_packs: 10 }
}

test "a running offer is measured against the lowest recent price" {
  expect products(read(sample))[0].pack.pricing == Pricing {
    sku: "A",
    checkout: Checkout {},
    shelf_price: 25,
    reference_price: 20,
    offer: percent_off(30),
    last_day: Date.of(2027, 1, 7),
  }

  shorter = read_with(`"products"`, `"lookback_days": 4, "products"`)
  expect products(shorter)[0].pack.pricing.reference_price == 25
}

test "the window opens before the offer's first day, and not before the labels' date" {
  // The offer began on 1 January, so 2 December is the first day that counts.
  (rise, reference) = each(("2026-12-02", Price(25)), ("2026-12-03", Price(20)))
  expect products(read_with("2026-12-28", rise))[0].pack.pricing.reference_price == reference
}

test "an offer runs from its first day to its last" {
  expect products(read(sample)).map(product => product.pack.pricing.offer is not none)
    == [true, false]

  next_day = products(read_with(`"date": "2027-01-07"`, `"date": "2027-01-08"`))
  expect next_day.map(product => product.pack.pricing.offer is not none) == [false, true]
}

test "a bigger pack is compared with the smaller one as it's sold today" {
  listed = products(read(sample))
  expect listed[1].pack_claims
    == [PackClaim { smaller: listed[0].pack, is_name_shared: false, percent: 5 }]
}

test "a group has each of its products once" {
  expect read(sample).groups[0].products.map(product => product.sku) == ["B", "A"]
}

test "a history that starts inside the window is flagged" {
  expect not products(read_with("2026-06-01", "2026-12-02"))[0].has_short_history
  expect products(read_with("2026-06-01", "2026-12-03"))[0].has_short_history
}

test "a renewed offer needs a history from before its first day" {
  (until, is_short) = each(("2026-12-30", false), ("2026-12-31", true), ("2027-01-03", true))
  earlier = `
    "offers": [{"skus": ["A"], "from": "2026-06-15", "until": "UNTIL",
                "terms": {"type": "percent_off", "percent": 30, "packs": 1}},
    `

  renewed = read_with(`"offers": [`, earlier.replace("UNTIL", until))
  expect products(renewed)[0].has_short_history == is_short
}

// A's last day, if it has this offer as well as its 30% off, which now runs until 15 January.
fn last_day_with(from: Str, until: Text?, percent: Percent = 30) -> Text? {
  other = """
    "offers": [\{"skus": ["A"], "from": "{from}", "until": {json.encode(until)},
                "terms": {json.encode(percent_off(percent))}},
    """

  source = sample.replace(`"until": "2027-01-07"`, `"until": "2027-01-15"`)
  products(read(source.replace(`"offers": [`, other)))[0].pack.pricing.last_day?.text()
}

test "a renewal moves the last day on, and an earlier one doesn't move it back" {
  expect last_day_with("2027-01-16", "2027-01-16") == "2027-01-16"
  expect last_day_with("2027-01-16", "9999-12-31") == "9999-12-31"
  expect last_day_with("2026-12-01", "2026-12-31") == "2027-01-15"
}

test "a renewal with no end leaves no last day" { expect last_day_with("2027-01-16", none) is none }

test "an offer after a gap, or with other terms, doesn't change the last day" {
  (from, percent) = each(("2027-01-17", 30), ("2027-01-16", 31))
  expect last_day_with(from, "2027-01-31", percent) == "2027-01-15"
  expect last_day_with(from, none, percent) == "2027-01-15"
}

test "the last day comes before two offers run at once, even with the same terms" {
  (from, last_day) = each(("2027-01-08", "2027-01-07"), ("2027-01-10", "2027-01-09"))

  percent = each(30, 31)
  expect last_day_with(from, each("2027-01-12", "2027-01-31"), percent) == last_day
  expect last_day_with(from, none, percent) == last_day
  expect last_day_with("2027-01-15", "2027-01-31", percent) == "2027-01-14"
}

test "a product has no last day if its offer has no end, or is over" {
  next_day = products(read_with(`"date": "2027-01-07"`, `"date": "2027-01-08"`))
  expect next_day.all(product => product.pack.pricing.last_day is none)
}

test "a product with no offer changes when one begins" {
  expect products(read(sample))[1].pack.pricing.last_day == Date.of(2027, 1, 7)
}

test "a catalog that makes no sense is refused" {
  (old_text, new_text, sku, problem) = each(
    (`"sku": "A", "percent"`, `"sku": "C", "percent"`, "C", Problem.unknown_sku),
    (`["B", "A", "B"]`, `["B", "C"]`, "C", Problem.unknown_sku),
    (`" JABÓN"`, `"Jabón líquido"`, "B", Problem.other_category),
    (`"sku": "B"`, `"sku": "A"`, "A", Problem.repeated_sku),
    (`["A"]`, `["C"]`, "C", Problem.unknown_sku),
    ("2026-12-03", "2027-01-08", "B", Problem.no_price),
    ("2026-12-28", "2026-06-01", "A", Problem.repeated_date),
    (`"amount": 1,`, `"amount": 10000.001,`, "B", Problem.pack_too_large),
    (`"kg"`, `"l"`, "B", Problem.other_measure),
    (`["B"], "from": "2027-01-08"`, `["A"], "from": "2027-01-07"`, "A", Problem.two_offers),
    (`"percent": 30`, `"percent": 30, "packs": 11`, "A", Problem.offer_too_big),
  )

  expect read_with(old_text, new_text) fails Invalid { sku, problem }
}

test "a value that's misspelled or out of range is refused" {
  (old_text, new_text) = each(
    (`"until"`, `"untill"`),
    (`"until": "2027-01-07"`, `"until": "2026-12-31"`),
    ("25.00", "25.001"),
    ("25.00", "0"),
    ("25.00", "10000000.01"),
    (`"percent": 30`, `"percent": 101`),
    (`"percent": 30`, `"percent": 30, "pack": 2`),
    (`"pay": 2`, `"pay": 3`),
    (`"amount": 90`, `"amount": 0`),
    (`["B", "A", "B"]`, "[]"),
    (`"Caja"`, `" "`),
    (`"Caja"`, `"\u00a0\u200b"`),
    (`"Caja"`, `"Ca\u001bja"`),
  )

  expect read_with(old_text, new_text) fails json.Error { .. }
}

const mixing = `
  {
    "date": "2027-01-07",
    "products": [
      {"sku": "A", "name": "A", "category": "C", "contents": {"amount": 1, "unit": "g"},
       "prices": [{"from": "2026-06-01", "price": 20}]},
      {"sku": "B", "name": "B", "category": "C", "contents": {"amount": 1, "unit": "g"},
       "prices": [{"from": "2026-12-10", "price": 30}]},
      {"sku": "C", "name": "C", "category": "C", "contents": {"amount": 1, "unit": "g"},
       "prices": [{"from": "2026-06-01", "price": 40}]}
    ],
    "offers": [
      {"skus": ["A", "B"], "from": "2027-01-02", "mix": true,
       "terms": {"type": "second_item", "percent": 50}},
      {"skus": ["C"], "from": "2027-01-02", "mix": true,
       "terms": {"type": "second_item", "percent": 50}}
    ],
    "groups": [{"name": "G", "skus": ["B", "A"]}]
  }
  `

test "a group can mix if it has two different products, and one offer mixes them all" {
  expect read(mixing).groups[0].range?.terms == second_item(50)

  (old_text, new_text) = each(
    (`["B", "A"]`, `["B", "B"]`),
    (`["B", "A"]`, `["B", "A", "C"]`),
    (`["A", "B"]`, `["B"]`),
    ("true", "false"),
    ("2027-01-02", "2027-01-08"),
  )

  expect read(mixing.replace(old_text, new_text)).groups[0].range is none
}

test "a range knows if another mixing offer counts toward any product's before totals" {
  // The window opens on 3 December, and B has had a price since the 10th.
  (sku, from, until, percent, mix, counts) = each(
    ("A", "2026-11-01", "2026-12-03", 5, true, true),
    ("A", "2026-11-01", "2026-12-03", 5, false, false),
    ("A", "2026-11-01", "2026-12-02", 5, true, false),
    ("A", "2027-01-03", "2027-01-06", 5, true, true),
    ("A", "2027-01-08", "2027-01-09", 5, true, false),
    ("A", "2026-12-20", "2026-12-31", 50, true, true),
    ("A", "2026-12-20", "2027-01-01", 50, true, false),  // a renewal
    ("B", "2026-12-10", "2027-01-01", 50, true, false),  // a launch, which counts against itself
    ("B", "2026-12-01", "2026-12-09", 5, true, false),
    ("B", "2026-12-01", "2026-12-10", 5, true, true),
    ("C", "2026-12-20", "2026-12-21", 5, true, false),
  )

  other = """
    "offers": [\{"skus": ["{sku}"], "from": "{from}", "until": "{until}", "mix": {mix},
                "terms": \{"type": "second_item", "percent": {percent}}},
    """

  expect read(mixing.replace(`"offers": [`, other)).groups[0].range?.had_other_offer == counts
}

// Reads a catalog of two soaps, with an offer on this SKU that's over, running or yet to begin.
fn read_with_offer_on(sku: Str) -> Catalog {
  (from, until) = each(
    ("2020-01-01", "2020-01-31"),
    ("2026-12-10", "2026-12-20"),
    ("2027-01-07", "2027-01-07"),
    ("2027-02-01", "2027-02-10"),
  )

  other = """
    "offers": [\{"skus": ["{sku}"], "from": "{from}", "until": "{until}",
                "terms": {json.encode(percent_off(5))}},
    """

  read(sample.replace(`"B"`, `"JABÓN 1"`).replace(`"offers": [`, other))
}

test "an offer's SKU that only reads like a product's is refused" (gaps: List<Gap>) {
  gap = gaps.map(each => each.text).join("")
  sku = "{gap}{each("JABÓN", "jabón", "JABON", "JABO\u{301}N")} {gap}1{gap}"
  if sku == "JABÓN 1" {
    _ = read_with_offer_on(sku)
  } else {
    expect read_with_offer_on(sku) fails Mistyped { sku, meant: "JABÓN 1" }
  }
}

test "an offer that isn't running may name any other SKU" {
  sku = each("JABÓN1", "JABÓÑ 1", "JABÓN 2")
  source = sample.replace(`["B"]`, "[\"{sku}\"]").replace(`"B"`, `"JABÓN 1"`)
  expect products(read(source))[1].pack.pricing.last_day is none
}

test "two products may have SKUs that read alike, and each has its own offers" {
  expect products(read_with(`"B"`, `"a"`)).map(product => product.pack.pricing.offer is not none)
    == [true, false]
}

test "a clash is found up to the calendar's last day" {
  twice = `
    "offers": [{"skus": ["B"], "from": "9999-12-31", "terms": {"type": "price", "price": 1}},
    `

  expect products(read_with(`"offers": [`, twice)).map(product => product.clash_on)
    == [none, Date.of(9999, 12, 31)]
}
