# Reviews

## 2027-01-08, of d2fec68
**No bug found.**

### What I tried
- 3,000 random catalogs against a day-by-day model of my own, with renewals, gaps, open ends, price
  changes and mixing, over a year's end and a leap day. Totals, "antes" and last days agreed, the
  text and the JSON gave the same days, and every deal on a label or in a headline was delivered.
- Dates in the years 1 to 9999, free baskets, huge unit prices and odd characters in names. Repeated
  or misspelled fields, and input that's cut short, doubled, not UTF-8 or the program's own report,
  were all refused. Links and pipes are read, and a full disk exits with 2.
- 50,000 products with a year of weekly offers (4 s), 2,000 with 1,460 renewals each (1 s), and 1,000
  with two years of daily prices and offers (12 s). Near the limit on mixes, each mixed deal takes
  3 to 6 s, so 20 mixed claims on one such group took 66 s.

### For the owner to decide
Each follows the tickets or NOTES.md, but could hurt someone. The labels' date is 8 January 2027.

1. **"Vigencia" can outlast the saving.** A $100 product is 20% off until 31 January, and a shelf
   price of $130 is already entered from the 11th. The label says "$80.00 (antes $100.00)", "20% de
   descuento" and "Vigencia hasta el 31/01/2027". From the 11th it costs $104, and the program itself
   prints no deal. A comparison above that line can lapse too, when the smaller pack's offer begins.
   Should the day stop before such a change, or the report warn of it?
2. **"Vigencia" can outlast the mixing.** A mixing 3x2 on A ($100) and B ($60) ends on 10 January,
   and is renewed without `mix` until the 31st. "3x2 al combinar 3 piezas…" is directly followed by
   "Vigencia hasta el 31/01/2027", but from the 11th, 2 × A + 1 × B saves nothing, and not $60.
   Should the group's day stop when its mixing does?
3. **A mistyped SKU in an ended offer inflates "antes", with no warning.** A ($100) was 30% off from
   10 to 20 December, and is 20% off from 1 January, so its label has no deal. If the old offer says
   "a" or "A ", it prints "$80.00 (antes $100.00)" and "20% de descuento", though customers paid $70.
   A mistyped SKU in a coming renewal is ignored too. Should an unknown SKU in those get a warning?
4. **Categories that read alike can still reverse unit prices.** Ten pieces for $24.91 in
   "Paracetamol 500 mg" print $2.50 a piece. Ten for $24.95 and $24.99 in "Paracetamol 500mg" print
   $2.495 and $2.499. The same goes for "Anti-caspa" with a plain and a non-breaking hyphen, and
   "L'Oréal" is split by a curly apostrophe. Should these match, or get a warning?
5. **A clash that's already entered isn't reported until its day.** With 20% off until 31 January and
   5% off on the 11th and 12th, the label says "Vigencia hasta el 31/01/2027". On the 11th the whole
   catalog is refused, so no product gets a label. That also happens when a renewal starts on the day
   that the old offer ends. Should the report warn ahead?
6. **A true mixed claim can count as false.** A real mixing 3x2 holds across 668 products. Across 669
   there are too many mixes, so it's withdrawn, counts in "False claims", and the exit code is 1.
   Should claims that weren't tested be counted apart?
7. **A comparison ignores mixes.** 200 ml at $80 "Cuesta menos por 100 ml" than 100 ml at $100 that's
   in a mixing 2x1, though the small pack is free with a $300 cream. Is that wanted?

## 2027-01-08, a second review, of a5d9360
**One bug found.**

### Bug: a label offers a free or cheaper second pack, though it costs the same as the first
A $100 cream is 50% off, and is advertised as a 2x1:

    {"date": "2027-01-08",
     "products": [{"sku": "A", "name": "Crema", "category": "Cremas",
       "contents": {"amount": 100, "unit": "ml"},
       "prices": [{"from": "2026-01-01", "price": 100}],
       "claims": [{"type": "buy_pay", "buy": 2, "pay": 1}]}],
     "offers": [{"skus": ["A"], "from": "2027-01-01",
       "terms": {"type": "percent_off", "percent": 50}}]}

**What it did.** It says that the claim holds, exits with 0, and prints this label, in JSON too:

    | $50.00 (antes $100.00) · $50.00 por 100 ml
    | 2x1

That offers two for $50, and the checkout charges $100. A markdown with `price` terms does the same.
The program also writes such a promise itself. With 20% off $100, it "corrects" an advertised "2.ª
pieza a mitad de precio" to this, though the second pack costs $80, just as the first does:

    | $80.00 (antes $100.00) · $80.00 por 100 ml
    | 2.ª pieza con 40% de descuento

With 25% off, "25% de descuento" and "2.ª pieza a mitad de precio" both hold, and are both printed
under "$75.00". The second pack costs $75, which is half of neither price.

**The right answer** is a label that doesn't offer two packs for less than the checkout charges, as
"$50.00 (antes $100.00)" with "50% de descuento" doesn't. SPEC.md says that "no label promises more
than the checkout delivers". Each line alone is true against the "before" total, so it meets the
proofs and the rule that a corrected claim keeps its kind. But the deal only adds up if the first
pack costs $100, and the label says that it costs less, so that pack's discount is promised twice.

### What I tried
- About 100 odd values for the decoder: float noise, exponents, numbers that overflow, numbers in
  strings, nulls, other date formats, misplaced fields, a byte-order mark and UTF-16. Each was read
  exactly or refused.
- 3,000 random catalogs with prices and contents at their limits, odd rounding steps, sets of up to
  100 and repeated SKUs in a group. The first basket or mix to fall short, its figures, and the unit
  prices' digits and order agreed with a model of my own. Shuffling a catalog changed no customer's
  line, and each label's deals and each headline held when fed back as claims.
- Deals of another kind than the offer, earlier offers with other set sizes, names that look like
  deals, and an empty catalog. The owner's 36 cases, from examples.jsonl and three tickets, still pass.
- With 50,000 products: 650,000 separate offers, as JSON (3 s), 500 mixing groups (5 s), and 5,000
  groups of 200 with a year of offers and baskets of 100 (35 s). Also 124,750 comparisons (under 1 s),
  and a mixing 15x7 across 14 products (8 s).

### For the owner to decide
These go on from the list above. The labels' date is 8 January 2027.

8. **A deal can be measured against a total that isn't printed.** A $100 product had a 3x2 in
   December, and is 30% off from 1 January. Its label says "$70.00 (antes $100.00)" and "6% de
   descuento llevando de 4 en 4". That reads as a further 6% off, but four cost $280, which is
   4 × $70. The 6% is against December's $300. Should a label price the basket that its deal names?
9. **A claim in a group's name isn't tested.** A group named "50% de descuento en cabello", with 10%
   off, prints "50% de descuento en cabello: 10% de descuento en cada producto", and exits with 0.
   Should a name that looks like a deal get a warning?
10. **One day's price is enough for "antes".** A product first priced at $200 on 31 December, and 50%
    off the next day, gets "$100.00 (antes $200.00)", and the exit code is 0. The product has a
    warning, but its group's "50% de descuento" has none, in either report. Should the group have one?
11. **A price rise during an offer still reads as a saving.** A $100 product has been 30% off since
    March, and its shelf price goes to $120 today. It prints "$84.00 (antes $100.00)" and "16% de
    descuento", though customers paid $70 for ten months. Should a rise restart the lookback?
12. **An offer that's probably a mistake gets no warning.** If the shelf price falls to $60 during "2
    for $150", the label prints "$60.00" and "2 por $150.00". And $50 off a $40 product prints "$0.00
    (antes $40.00)". Both exit with 0. Should they be reported?
13. **A price holds only up to `max_packs`, and the label doesn't say so.** With 10% off $10.10 and
    totals rounded down to the peso, "A solo $9.00" holds under the default of 10. If the checkout
    really sells 12, they cost $109, and not $108. Should a catalog have to give its limit?
