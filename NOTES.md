# Notes

## Open questions about the spec
SPEC.md is a short brief. Each question has the answer that the program uses for now.

- **How does the real checkout round?** It's taken to work out a basket exactly, with IVA already in
  the prices, and to round the total once. The catalog gives the step and the direction. A checkout
  that rounds each line or each discount would need a change to the program.
- **What is a saving measured against?** The same basket, rounded the same way, at the lowest shelf
  price from 30 days before the offer began up to the labels' date. So raising a price just before
  an offer gains nothing. The catalog can set another number of days.
- **Which baskets qualify?** Every whole multiple of the packs that a claim names, up to the most
  that the checkout sells at once. A claim has to hold for all of them, since each rounds
  differently.
- **Can a basket mix products, or offers?** No. A second item is a second pack of the same product,
  and a catalog that has two offers running on one product is refused.
- **Which headline is strongest?** The one that promises the largest share of the total. "Up to 50%"
  is never offered, since that figure doesn't hold for every product.

## Rules that must always hold
1. I save at least what the label says, on the rounded total that I pay.
2. The "before" price is never above a price that the product had just before the offer.
3. If one product really costs less per unit than a similar one, its printed unit price is lower.
   If they cost the same, they print the same.
4. A printed unit price is never less than what I really pay per unit.
5. A bigger pack that says it saves money costs less per unit than the smaller one, even when the
   smaller one is on offer.
6. A group's headline is true of whichever product I pick from the group.
7. A true claim is left as it is, and a false one is weakened no more than it has to be.
