# Honest Discount Labels

Tests a pharmacy's advertised savings against what its checkout charges, and prints corrected labels,
unit prices and the strongest true headline for each group. Labels are in Spanish, and the findings
for the digital team are in English.

    stet build
    tmp/main examples/enero.json          # a report to read
    tmp/main --json examples/enero.json   # the same for the website
    tmp/main - < examples/enero.json

It exits with 0 if every advertised claim is true, 1 if any is false (as in this example), and 2 if
the input is wrong or the output can't be written. A mixed claim that can't be tested counts as
false. In the report, customers see the lines after `|`:

    SH-1000  Shampoo Herbal 1 l
      | $171.75 (antes $199.00) · $17.18 por 100 ml
      | 13% de descuento
      | Vigencia hasta el 31/01/2027
      corrected: "25% de descuento" becomes "13% de descuento"
        1 × SH-1000 costs $171.75 against $199.00 before, which saves $27.25 (13.69%)
      withdrawn: "Cuesta menos por 100 ml que Shampoo Herbal 400 ml"
        1 × SH-1000 for $171.75 is no cheaper per unit than 4 × SH-400 for $269.97

A label with a deal gives the last day before its product changes, by a new shelf price or by an
offer that ends, begins or overlaps another. It stops sooner if a pack that it's compared with
changes. A group with a headline gives the last day before any of its products changes, or it stops
mixing. If the catalog has no such change, there's no line. In JSON, that day is also `valid_until`.

On a day when two offers run on one product, the whole catalog is refused. Until then, that product
ends with a warning of the first such day, which is `clash_on` in JSON:

    warning: two offers will be running on it on 2027-01-11

A product whose offer is for one pack already shows that discount in its price. So its label has no
deal for several packs, other than a price, and its groups have no "2.ª pieza" or "3x2". Such claims
are withdrawn, and count as false.

If one offer lets customers mix a group's products, the group also gets a mixed headline:

    Cabello
      | Cabello: 3x2, en piezas del mismo producto
      | Cabello: 3x2 al combinar 3 piezas; se descuenta lo de menor precio

A mixed deal is for one set. **Mixed baskets of several sets aren't offered or tested.** In JSON,
such a group has `mixed_headline` and `mixed_deal`, or else `no_mixed_headline` with the reason.

NOTES.md says what it assumes about the checkout, and what a saving is measured against.

## The catalog

One JSON object, as in [examples/enero.json](examples/enero.json). A field with `?` is optional, and
an unknown field is an error. Amounts are pesos with IVA, from 0.01 to 10,000,000. Percentages are
whole numbers.

| Field | What it holds |
|-|-|
| `date` | The day that the labels are for, as `2027-01-07` |
| `lookback_days?` | How many days before an offer count toward its "before" price. The default is 30 |
| `checkout?` | `round_to?`, from 0.01 (the default) to 1.00; `rounding?`, which is `nearest` (the default, with halves going up), `up` or `down`; and `max_packs?`, the most of one product that it sells at once, from 1 to 100, by default 10 |
| `products` | Each has `sku`, `name`, `category`, `contents`, `prices`, `claims?` and `better_value_than?` |
| … `category` | Products with the same category have their unit prices compared |
| … `contents` | `amount`, `unit` (`g`, `kg`, `ml`, `l`, `m`, `piece` or `dose`) and a multipack's `count?`. At most 10,000 kg or l, or 100,000 of the last three |
| … `prices` | Its shelf prices, each with `from` and `price`, in any order |
| … `claims` | The deals that are advertised for it |
| … `better_value_than` | The smaller packs that it's said to beat, each with `sku` and `percent?` |
| `offers?` | What the checkout applies. Each has `skus`, `from`, `until?` (its last day), a deal as its `terms`, and `mix?`, which is `true` if a set may hold different products |
| `groups?` | Each has `name`, `skus`, `claims?`, the deals that are advertised for all of them, and `mixed_claims?`, those advertised for mixing them |

SKUs are matched exactly. The catalog is refused if any offer, past or future, has an unknown SKU that
differs from a product's only in case, accents, spacing or invisible marks, as `sh-400` does from
`SH-400`. An offer that isn't running may have other unknown SKUs, such as those of products that are
gone. **So other slips there, like `SH400` or `SH-040`, aren't caught,** and can make an "antes" too
high or a "Vigencia" wrong.

A deal is one of these. `packs` is how many make a set, and is 1 if it's left out. A mixing offer
or a mixed claim needs at least 2.

    {"type": "percent_off", "percent": 20, "packs": 1}
    {"type": "amount_off", "amount": 30.00, "packs": 2}
    {"type": "second_item", "percent": 50}
    {"type": "buy_pay", "buy": 3, "pay": 2}
    {"type": "price", "price": 100.00, "packs": 3}

## Limits

- "500 mg" and "500mg" make different categories, so their unit prices aren't compared.
- A group's name is printed untested, even if it reads like a deal.
- Claims are tested only up to `max_packs`, and comparisons between packs ignore mixes.
- An offer keeps its "antes" through a price rise. A short price history gets a warning only on the
  product, and not on its groups.
- An offer that makes a basket dearer, or free, gets no warning.
- An offer yet to begin that has an unknown SKU, or needs more than `max_packs`, gets no warning, and
  the catalog is refused on its first day. Running with that `date` shows it ahead.

## What's proved

The proofs start from a catalog that's been decoded and accepted. They cover the figures that are
worked out from it, and the exit code. Turning those figures into printed lines is only tested, apart
from the wording under "The website's figures".

Except under "Last days", figures are proved for the catalog's date. Except under "Mixing", a basket
holds one product, and at most `max_packs` of it.

**Nothing is left out**
- Every product gets a label, in the one category with its name, and every group has just the
  products that it names. Each advertised claim is judged. The exit code is 0 only if all are true,
  and is 2 if the catalog is refused or the report can't be written.
- A label prices one pack, and one set if its offer needs several. It has just the deals that
  survived, or else the strongest true one, which is for one pack if its offer is.
- No offer in an accepted catalog has an unknown SKU that matches a product's as names do.

**Totals**
- A product has the shelf price, and the offer if any, that are in force on the catalog's date.
- A basket costs the shelf price of its packs, less what its kind of offer takes off each complete
  set. That's rounded once, to the checkout's step and in its direction. No offer but a fixed price
  can make a basket dearer.
- With an offer running, a "before" total is the lowest that the same packs cost on any day of the
  lookback, at that day's shelf price or under another offer. The lookback runs from `lookback_days`
  before the offer began up to the catalog's date. Renewing an offer doesn't change when it began.
- If a product had no price before its offer began, its total with that offer counts as a "before"
  total too, so nothing is saved.

**Claims, other than mixed ones**
- Every deal on a label is delivered by the rounded total of any whole number of its sets, such as 3,
  6 or 9 packs for a 3x2. So are a group's headline and printed claims, for every product in it.
- No label or group prints a stale price, which is a whole `round_to` step or more above the lowest
  that holds for its packs. It counts as false, and is corrected to that price, at least $0.01.
- No label or group says "2.ª pieza" or "3x2" of a product if one pack of it costs less than its
  rounded shelf price.
- If a product's offer is for one pack, its label's claims for several packs, other than prices, are
  withdrawn and count as false. So are its groups' "2.ª pieza" and "3x2" claims. A deal that the
  program chooses for that label is for one pack, and no true one of its kind, nor any true
  percentage off one pack, promises more. There's none only if no percentage or amount off one pack
  is true.
- Any other claim is called false only if it is. A true one is kept, and a false one is weakened no
  more than it has to be, keeping its kind and its number of packs. Failing that, it's withdrawn.
- A bigger pack's printed claim holds for any basket of it against any basket of the smaller pack,
  offers included. What either pack would cost in a mix isn't compared.

**Unit prices**
- A pack's contents are converted exactly to the basis of its category.
- Within a category, printed unit prices compare just as the true ones do, ties included. Each is
  its basket's true unit price rounded up, and fewer decimals (down to two) wouldn't keep the order.

**Headlines, other than mixed ones**
- If any deal is true of every product, there's a headline. If there's none, the products that are
  named are just those that save nothing on any basket.
- A headline has a limit on packs. It asks for no more than the checkout sells, or than it takes to
  complete a set of every offer and save a centavo a set.
- No true deal of its kind and number of packs promises more, though one of another kind may.
- If every offer is an amount off the same number of packs, the headline is the most pesos that hold
  for those packs, if any do. A true percentage within the limit wins only if it comes to more on
  some product.
- Otherwise no true percentage within the limit beats the headline, and a tie between percentages
  goes to the fewest packs.
- A saving of under 1% is given in pesos. A headline in pesos asks for the fewest packs that it can.
- It says "3x2" or "2.ª pieza" only if every offer is of that kind.

**Mixing**
- A group can mix just if it has two or more products and one running mixing offer has them all.
- A mix costs its shelf prices, less what the offer takes off their sum or off the cheapest packs,
  rounded once.
- A mix's "before" total adds up the lowest that each product's packs cost in that product's own
  lookback, earlier offers included, and is rounded once.
- If another mixing offer counts toward any product's "before" totals, no mixed deal is printed.
- A mixed headline or printed mixed claim is true of each product alone, is delivered by the rounded
  total of every mix of one set, and is never a stale price. On a mix, "2.ª pieza" and "3x2" promise
  their discount on the packs with the lowest "before" prices.
- Unless another mixing offer or the number of mixes rules it out, a group that can mix has its
  mixes tested. Its mixed headline is then the strongest true deal of the offer's kind, other than
  "2.ª pieza con 1%", or else the highest percentage, or else the most pesos. There's none only if
  none of those is true.
- In such a group, a mixed claim for the offer's packs is kept if it's true and isn't stale, and is
  otherwise corrected or withdrawn as other claims are. Any other mixed claim is withdrawn and counts
  as false, even if the checkout would deliver it.

**Last days**
- A product's last day is never before the catalog's date. On every day up to it, the catalog gives
  the product today's shelf price, and just one offer with today's terms, or none if it has none
  today. On the day after, it doesn't. A product has no last day only if that day never comes.
- If the catalog is read again on any of those days, each basket of that product has the same total
  and the same "before" total. Its deals and comparisons are tested on just those figures.
- A label with a deal has the earliest last day of its product and the smaller packs in its printed
  comparisons.
- A group with a headline has the earliest of its products' last days and, if it can mix, the last
  day on which one mixing offer still has them all. That its mixed deals stay true until then is
  only tested.
- No other label or group has one.

**Clashes**
- A product's `clash_on` is the first later day on which two offers run on it. It has none only if
  there's no such day.

**The website's figures**
- What `--json` encodes has every product and group. Its totals, "before" totals, label deals,
  headline deals, and `valid_until` and `clash_on` days are the ones above.
- There, a group's true or corrected claim is worded as a headline is, and a mixed one as a mixed
  headline is. If a headline needs several packs and isn't mixed, it ends with ", en piezas del mismo
  producto".

The program's own arithmetic and indexes can't fail, apart from its two counts of claims. Those, and
two lookups that can't miss, are checked at run time.

## What's only tested

- Decoding the catalog and its defaults, and which catalogs are accepted or refused.
- Which names count as the same: for a category, for the pack that a comparison names, and for a
  mistyped SKU.
- Writing figures as Spanish, as the text report and as JSON. That includes a unit price's digits
  and the basis that's printed beside it, and that the "Vigencia" line is in its place and gives the
  same day as `valid_until`.
- That a headline keeps "3x2" or "2.ª pieza" when no percentage says more.
- The outcome and the reason in each finding, including which mix is the first to fall short, and
  the warning about a short history.
- That the text report warns of a clash, with the same day as `clash_on`.
- That a mixed "2.ª pieza" or "3x2" never counts a discount that one pack already gets.
- Whether a group has over 50,000,000 mixes.
- That a catalog without mixing has nothing about mixes in its text report.

test/model.py reads both reports for 800 random catalogs, and checks them against a separate model
in exact fractions. The catalogs have up to three categories, offers that are shared, renewed, over or
yet to begin, and baskets of up to 10 packs. In 300 of them, up to five products share an offer that
usually mixes. Each label and banner is also priced and tested again on the later days that it
promises.

test/size.sh runs 50,000 products, which takes about a second, or a few with a year of monthly offers
on each. It also runs the largest groups that can mix. Each mixed deal is tried on every mix, which
takes about a second for a 3x2 across 500 products, and about 6 s for 45,000,000 mixes of 38 packs.
