# Reviews

## 2027-01-08, of d2fec68
**No bug found.**

### What I tried
- 3,000 random catalogs against a day-by-day model of my own, with renewals, gaps, open ends, price
  changes and mixing, over a year's end and a leap day. Totals, "antes" and last days agreed, the
  text and the JSON gave the same days, and every deal on a label or in a headline was delivered.
- Dates in the years 1 to 9999, free baskets, huge unit prices and odd characters in names. Repeated
  or misspelled fields, and input that's cut short, doubled, not UTF-8 or the program's own report,
  were all refused. Links and pipes are read, and a full disk exits with 2.
- 50,000 products with a year of weekly offers (4 s), 2,000 with 1,460 renewals each (1 s), and 1,000
  with two years of daily prices and offers (12 s). Near the limit on mixes, each mixed deal takes
  3 to 6 s, so 20 mixed claims on one such group took 66 s.

### For the owner to decide
Each follows the tickets or NOTES.md, but could hurt someone. The labels' date is 8 January 2027.

1. **"Vigencia" can outlast the saving.** A $100 product is 20% off until 31 January, and a shelf
   price of $130 is already entered from the 11th. The label says "$80.00 (antes $100.00)", "20% de
   descuento" and "Vigencia hasta el 31/01/2027". From the 11th it costs $104, and the program itself
   prints no deal. A comparison above that line can lapse too, when the smaller pack's offer begins.
   Should the day stop before such a change, or the report warn of it?
2. **"Vigencia" can outlast the mixing.** A mixing 3x2 on A ($100) and B ($60) ends on 10 January,
   and is renewed without `mix` until the 31st. "3x2 al combinar 3 piezas…" is directly followed by
   "Vigencia hasta el 31/01/2027", but from the 11th, 2 × A + 1 × B saves nothing, and not $60.
   Should the group's day stop when its mixing does?
3. **A mistyped SKU in an ended offer inflates "antes", with no warning.** A ($100) was 30% off from
   10 to 20 December, and is 20% off from 1 January, so its label has no deal. If the old offer says
   "a" or "A ", it prints "$80.00 (antes $100.00)" and "20% de descuento", though customers paid $70.
   A mistyped SKU in a coming renewal is ignored too. Should an unknown SKU in those get a warning?
4. **Categories that read alike can still reverse unit prices.** Ten pieces for $24.91 in
   "Paracetamol 500 mg" print $2.50 a piece. Ten for $24.95 and $24.99 in "Paracetamol 500mg" print
   $2.495 and $2.499. The same goes for "Anti-caspa" with a plain and a non-breaking hyphen, and
   "L'Oréal" is split by a curly apostrophe. Should these match, or get a warning?
5. **A clash that's already entered isn't reported until its day.** With 20% off until 31 January and
   5% off on the 11th and 12th, the label says "Vigencia hasta el 31/01/2027". On the 11th the whole
   catalog is refused, so no product gets a label. That also happens when a renewal starts on the day
   that the old offer ends. Should the report warn ahead?
6. **A true mixed claim can count as false.** A real mixing 3x2 holds across 668 products. Across 669
   there are too many mixes, so it's withdrawn, counts in "False claims", and the exit code is 1.
   Should claims that weren't tested be counted apart?
7. **A comparison ignores mixes.** 200 ml at $80 "Cuesta menos por 100 ml" than 100 ml at $100 that's
   in a mixing 2x1, though the small pack is free with a $300 cream. Is that wanted?
