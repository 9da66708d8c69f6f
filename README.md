# Honest Discount Labels

Tests a pharmacy's advertised savings against what its checkout charges, and prints corrected labels,
unit prices and the strongest true headline for each group. Labels are in Spanish, and the findings
for the digital team are in English.

    stet build
    tmp/main examples/enero.json          # a report to read
    tmp/main --json examples/enero.json   # the same for the website
    tmp/main - < examples/enero.json

It exits with 0 if every advertised claim is true, 1 if any is false (as in this example), and 2 if
the input is wrong or the output can't be written. In the report, customers see the lines after `|`:

    SH-1000  Shampoo Herbal 1 l
      | $171.75 (antes $199.00) · $17.18 por 100 ml
      | 13% de descuento
      corrected: "25% de descuento" becomes "13% de descuento"
        1 × SH-1000 costs $171.75 against $199.00 before, which saves $27.25 (13.69%)
      withdrawn: "Cuesta menos por 100 ml que Shampoo Herbal 400 ml"
        1 × SH-1000 for $171.75 is no cheaper per unit than 4 × SH-400 for $269.97

NOTES.md says what it assumes about the checkout, and what a saving is measured against.

## The catalog

One JSON object, as in [examples/enero.json](examples/enero.json). A field with `?` is optional, and
an unknown field is an error. Amounts are pesos with IVA, from 0.01 to 10,000,000. Percentages are
whole numbers.

| Field | What it holds |
|-|-|
| `date` | The day that the labels are for, as `2027-01-07` |
| `lookback_days?` | How many days before an offer count toward its "before" price. The default is 30 |
| `checkout?` | `round_to?`, from 0.01 (the default) to 1.00; `rounding?`, which is `nearest` (the default, with halves going up), `up` or `down`; and `max_packs?`, the most of one product that it sells at once, from 1 to 100, by default 10 |
| `products` | Each has `sku`, `name`, `category`, `contents`, `prices`, `claims?` and `better_value_than?` |
| … `category` | Products with the same category have their unit prices compared |
| … `contents` | `amount`, `unit` (`g`, `kg`, `ml`, `l`, `m`, `piece` or `dose`) and a multipack's `count?`. At most 10,000 kg or l, or 100,000 of the last three |
| … `prices` | Its shelf prices, each with `from` and `price`, in any order |
| … `claims` | The deals that are advertised for it |
| … `better_value_than` | The smaller packs that it's said to beat, each with `sku` and `percent?` |
| `offers?` | What the checkout applies. Each has `skus`, `from`, `until?` (its last day) and a deal as its `terms` |
| `groups?` | Each has `name`, `skus` and `claims?`, the deals that are advertised for all of them |

A deal is one of these. `packs` is how many make a set, and is 1 if it's left out.

    {"type": "percent_off", "percent": 20, "packs": 1}
    {"type": "amount_off", "amount": 30.00, "packs": 2}
    {"type": "second_item", "percent": 50}
    {"type": "buy_pay", "buy": 3, "pay": 2}
    {"type": "price", "price": 100.00, "packs": 3}

## What's proved

These are about the figures, given each product's price, offer and pack size.

- Every deal on a label is delivered by the rounded total of every qualifying basket, and a group's
  headline and corrected claims are delivered for every product in it.
- A claim is called false only if it is. A true one is kept, and a false one is weakened no more
  than it has to be, keeping its kind and its number of packs. If that can't be done, it's withdrawn.
- Within a category, printed unit prices compare just as the true ones do, ties included. Each is
  its basket's true unit price rounded up, and fewer decimals (down to two) wouldn't keep the order.
- A bigger pack's printed claim holds however many of either pack are bought, offers included.
- No true percentage beats the headline, among those that ask for no more packs than a headline
  may. Working out that number of packs is only tested.
- A total is rounded to the checkout's step, in the checkout's direction.
- The price that a saving is measured against is one from the history, and no day in the window had
  a lower one. That the catalog's dates reach this rule correctly is only tested.
- The program's own arithmetic and indexes can't fail. Four lookups that can't miss are checked at
  run time.

## What's only tested

Applying an offer's terms before rounding, reading the catalog, converting units, choosing a
headline's wording, and turning the figures into text and JSON. test/model.py reads the printed
Spanish for 500 random catalogs, and checks it against a separate model in exact fractions.
test/size.sh runs 50,000 products, which takes about a second.
