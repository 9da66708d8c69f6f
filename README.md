# Honest Discount Labels

This command checks the savings that a Mexican pharmacy advertises against what its checkout really
charges. The pharmacy's digital team gives it a catalog of products, prices, offers and advertised
claims. It prints a corrected label with a unit price for each product, and the strongest true
headline for each group of products. What customers read is in Spanish, and what the team reads is
in English.

## Running it

Build it with `stet build`, and then give it a catalog in JSON:

```sh
tmp/main - <<'END'
{
  "date": "2027-01-07",
  "products": [
    {"sku": "SH-400", "name": "Shampoo chico", "category": "Shampoo",
     "contents": {"amount": 400, "unit": "ml"},
     "prices": [{"from": "2026-06-01", "price": 100}],
     "claims": [{"type": "percent_off", "percent": 25}]},
    {"sku": "SH-1000", "name": "Shampoo grande", "category": "Shampoo",
     "contents": {"amount": 1, "unit": "l"},
     "prices": [{"from": "2026-06-01", "price": 200}, {"from": "2026-12-26", "price": 240}],
     "claims": [{"type": "percent_off", "percent": 25}]}
  ],
  "offers": [
    {"skus": ["SH-400", "SH-1000"], "from": "2027-01-02", "until": "2027-01-31",
     "terms": {"type": "percent_off", "percent": 25}}
  ],
  "groups": [{"name": "Cabello", "skus": ["SH-400", "SH-1000"]}]
}
END
```

It prints this report, in which customers see the lines after `|`:

```text
Labels for 2027-01-07

== Shampoo ==

SH-400  Shampoo chico
  | $75.00 (antes $100.00) · $18.75 por 100 ml
  | 25% de descuento
  | Vigencia hasta el 31/01/2027
  holds: "25% de descuento"

SH-1000  Shampoo grande
  | $180.00 (antes $200.00) · $18.00 por 100 ml
  | 10% de descuento
  | Vigencia hasta el 31/01/2027
  corrected: "25% de descuento" becomes "10% de descuento"
    1 × SH-1000 costs $180.00 against $200.00 before, which saves $20.00 (10.00%)

== Headlines ==

Cabello
  | Cabello: 10% de descuento en cada producto
  | Vigencia hasta el 31/01/2027

False claims: 1 of 2
```

Both shampoos are 25% off at the checkout, but the big one went up from $200 to $240 a week before
the offer began. A customer really saves 10% on it, so its claim is corrected, and 10% is all that
the group's headline can promise. A false claim is withdrawn if nothing like it is true.

The `-` stands for standard input. You can name a file instead, and `--json` prints the same report
for the website:

    tmp/main examples/enero.json
    tmp/main --json examples/enero.json

The command exits with 0 if every advertised claim is true, and with 1 if any is false, as it is
above. It exits with 2 if it refuses the catalog or can't write the report.

## Reading a label

**"Antes" means "before", and every saving is measured against it.** It's the lowest total that the
same packs cost during the *lookback*, at that day's shelf price or under another offer. The
lookback runs up to the catalog's date, and by default opens 30 days before the current offer began.
Renewing an offer on the same terms, with no gap, doesn't change when it began.

A *deal* is a promise such as "25% de descuento", "2.ª pieza a mitad de precio" (the second pack at
half price) or "3x2" (three for the price of two). An *offer* is a deal that the checkout applies,
and a *claim* is one that's advertised. A *set* is the packs that a deal needs, such as three for a
3x2, and a *basket* is the packs that a customer buys at once. A claim is true only if every whole
number of its sets delivers it, after the checkout has rounded the total.

An advertised price can also be *stale*, which means that it's a whole rounding step or more above
the lowest price that holds for those packs. "A solo $150.00" is stale if the checkout charges $80.
It's corrected to the lower price, and counts as false.

**"Vigencia" gives the last day of a label that has a deal.** That's the day before its product
changes, by a new shelf price or by an offer that ends, begins or overlaps another. A renewal that
starts the day after an offer ends isn't a change. The label stops sooner if it prints a comparison
with a smaller pack, and that pack changes. A group with a headline gives the last day before any of
its products changes. If the catalog has no such change, there's no line. In JSON, the day is also
`valid_until`.

### Mixing products

An offer may let customers make up a set from different products, such as two shampoos and a rinse
in a 3x2. Such a set is a *mix*. If one offer mixes all of a group's products, the program tests every
mix of them, and gives the group a second, mixed headline if one holds:

    Cabello
      | Cabello: 3x2, en piezas del mismo producto
      | Cabello: 3x2 al combinar 3 piezas; se descuenta lo de menor precio

A mixed deal is for one set, so mixed baskets of several sets aren't offered or tested. A mixed claim
that can't be tested counts as false. The group's "Vigencia" also ends when it stops mixing. In JSON,
such a group has `mixed_headline` and `mixed_deal`, or else `no_mixed_headline` with the reason.

### Offers for one pack

A product whose offer is for one pack, such as 25% off, already shows that discount in its price. A
deal for several packs would read as a further saving. So its label has no such deal, other than a
price, and its groups have no "2.ª pieza" or "3x2". Those claims are withdrawn, and count as false.

### Two offers at once

On a day when two offers run on one product, the whole catalog is refused. Until then, that product
ends with a warning of the first such day, which is `clash_on` in JSON:

    warning: two offers will be running on it on 2027-01-11

## The catalog

A catalog is one JSON object, as in [examples/enero.json](examples/enero.json). A field with `?` is
optional, and an unknown field is an error. Amounts are pesos with tax (IVA) included, from 0.01 to
10,000,000. Percentages are whole numbers.

| Field | What it holds |
|-|-|
| `date` | The day that the labels are for, as `2027-01-07` |
| `lookback_days?` | How many days before an offer count toward its "before" price. The default is 30 |
| `checkout?` | `round_to?`, from 0.01 (the default) to 1.00; `rounding?`, which is `nearest` (the default, with halves going up), `up` or `down`; and `max_packs?`, the most of one product that it sells at once, from 1 to 100, by default 10 |
| `products` | Each has `sku`, `name`, `category`, `contents`, `prices`, `claims?` and `better_value_than?` |
| … `category` | Products with the same category have their unit prices compared |
| … `contents` | `amount`, `unit` (`g`, `kg`, `ml`, `l`, `m`, `piece` or `dose`) and a multipack's `count?`. At most 10,000 kg or l, or 100,000 of the last three |
| … `prices` | Its shelf prices, each with `from` and `price`, in any order |
| … `claims` | The deals that are advertised for it |
| … `better_value_than` | The smaller packs that it's said to beat, each with `sku` and `percent?` |
| `offers?` | What the checkout applies. Each has `skus`, `from`, `until?` (its last day), a deal as its `terms`, and `mix?`, which is `true` if a set may hold different products |
| `groups?` | Each has `name`, `skus`, `claims?`, the deals that are advertised for all of them, and `mixed_claims?`, those advertised for mixing them |

SKUs are matched exactly. The catalog is refused if any offer, past or future, has an unknown SKU that
differs from a product's only in case, accents, spacing or invisible marks, as `sh-400` does from
`SH-400`. An offer that isn't running may have other unknown SKUs, such as those of products that are
gone. **So other slips there, like `SH400` or `SH-040`, aren't caught,** and can make an "antes" too
high or a "Vigencia" wrong.

A deal is one of these. `packs` is how many make a set, and is 1 if it's left out. A mixing offer
or a mixed claim needs at least 2.

    {"type": "percent_off", "percent": 20, "packs": 1}
    {"type": "amount_off", "amount": 30.00, "packs": 2}
    {"type": "second_item", "percent": 50}
    {"type": "buy_pay", "buy": 3, "pay": 2}
    {"type": "price", "price": 100.00, "packs": 3}

## Limits

- "500 mg" and "500mg" make different categories, so their unit prices aren't compared.
- A group's name is printed untested, even if it reads like a deal.
- Claims are tested only up to `max_packs`, and comparisons between packs ignore mixes.
- An offer keeps its "antes" through a price rise. A short price history gets a warning only on the
  product, and not on its groups.
- An offer that makes a basket dearer, or free, gets no warning.
- An offer yet to begin that has an unknown SKU, or needs more than `max_packs`, gets no warning, and
  the catalog is refused on its first day. Running with that `date` shows it ahead.

## What's proved

`stet prove` proves these rules for every catalog that the program accepts. They're about the figures
that it works out. Reading the catalog and putting those figures into words are only tested. Unless
a rule says otherwise, it's about the catalog's date, and baskets of one product up to `max_packs`.

**No label promises more than the checkout delivers.**
- A basket costs the shelf price in force, less what the running offer takes off each complete set,
  rounded once.
- With an offer running, its "antes" is the lowest that the same packs cost on any day of the
  lookback. If the product had no price before its offer began, nothing counts as saved.
- Every deal on a label is delivered on any whole number of its sets, and no printed price is stale.
- No label, and no unmixed deal for a group, says "2.ª pieza" or "3x2" of a product if one pack of
  it is already discounted.
- A true claim that isn't mixed is kept, unless it's stale or an offer for one pack rules it out. A
  claim that has to be weakened keeps its kind and its packs, and loses no more than it must.
- A printed claim that a bigger pack is better value holds for any basket of it against any basket
  of the smaller pack, offers included.

**Unit prices keep their true order.**
- Within a category, printed unit prices compare just as the true ones do, ties included.
- Each is the true unit price rounded up, to the fewest decimals, from two, that keep that order.

**A headline holds for every product in its group.**
- A group's headline and printed claims are true of each of its products.
- If any deal is true of them all, there's a headline. No true deal of the same kind and number of
  packs promises more, though one of another kind, or for more packs, may.
- A mixed headline or printed mixed claim is also delivered by every mix of one set. A mix's "antes"
  adds up the lowest that each product's packs cost in its own lookback. If another mixing offer
  counts toward that, no mixed deal is printed.

**A label's totals last through its "Vigencia".**
- The last day of a label or a group is the one described above, and is never in the past.
- If the catalog is read again on any day up to then, each basket of those products has the same
  total and the same "antes".
- A product's `clash_on` is the first later day with two offers on it, if there is one.

**Nothing is left out.**
- Every product gets a label, every group has just the products that it names, and every advertised
  claim is judged.
- The exit code for a report is 0 only if no claim is false. It's 2 if the catalog is refused or the
  report can't be written.
- The totals, deals and days that `--json` encodes are the ones that these rules are about.

The program's own arithmetic and indexes can't fail, apart from its two counts of claims. Those, and
two lookups that can't miss, are checked at run time. `stet prove --list-claims` gives each claim
exactly, along with finer ones, such as how a headline is chosen.

## What's only tested

`stet test --scripts` checks the rest by examples and random catalogs:

- Decoding the catalog and its defaults, and which catalogs are accepted or refused.
- Which names count as the same: for a category, for the pack that a comparison names, and for a
  mistyped SKU.
- Writing figures as Spanish, as the text report and as JSON. That includes a unit price's digits
  and the basis that's printed beside it, and that the "Vigencia" line is in its place and gives the
  same day as `valid_until`.
- That a headline keeps "3x2" or "2.ª pieza" when no percentage says more.
- The outcome and the reason that are given for each claim, including which mix is the first to fall
  short, and the warning about a short history.
- That the text report warns of a clash, with the same day as `clash_on`.
- That a mixed "2.ª pieza" or "3x2" never counts a discount that one pack already gets.
- That a group's mixed deals stay true through its "Vigencia".
- Whether a group has over 50,000,000 mixes, which is the most that are tested.
- That a catalog without mixing has nothing about mixes in its text report.

test/model.py reads both reports for 800 random catalogs, and checks them against a separate model
in exact fractions. The catalogs have up to three categories, offers that are shared, renewed, over or
yet to begin, and baskets of up to 10 packs. In 300 of them, up to five products share an offer that
usually mixes. Each label and headline is also priced and tested again on the later days that it
promises.

test/size.sh runs 50,000 products, which takes about a second, or a few with a year of monthly offers
on each. It also runs the largest groups that can mix. Each mixed deal is tried on every mix, which
takes about a second for a 3x2 across 500 products, and 6 to 12 s for 45,000,000 mixes of 38 packs.
