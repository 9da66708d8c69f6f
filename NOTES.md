# Notes

## Rules that must always hold
1. I save at least what a label or a group says, on the rounded total that I pay. That goes for
   whichever product I pick from the group, and under a mixed deal, whichever set I put together.
2. No saving, on one product or on a mix, is measured against more than I'd have paid for the same
   packs on any day of the lookback before the offer began, offers included.
3. If one product really costs less per unit than a similar one, its printed unit price is lower.
   If they cost the same, they print the same.
4. A printed unit price is never less than what I really pay per unit for the packs beside it.
5. A bigger pack that says it saves money costs less per unit than the smaller one, even when the
   smaller one is on offer.
6. If any deal is true of all of a group's products, the group has a headline.
7. A stale price is never printed, and the checkout never charges me more than the corrected one.
8. Any other true claim is left as it is, and a false one is weakened no more than it has to be,
   unless it's withdrawn because an offer is for one pack.
9. A printed "2.ª pieza" or "NxM" never counts a discount that one pack already gets.
10. A printed last day is the same in both reports, and is never before the labels' date. Every
    total, deal and comparison above it stays true through that day, as far as the catalog knows.

## Other rules
- A lower shelf price isn't an offer. To advertise a markdown, keep the usual price in the history
  and add an offer with `price` terms.
- Except in a mixed deal, a basket holds one product, and a second item is a second pack of it. "10%
  de descuento en cada producto" is true of each product bought alone, and a mixed basket may fall
  short by a rounding.
- Half a centavo makes a claim false, so 15% off $89.90, which rounds up to $76.42, is printed as
  14%. If totals round to 50 centavos, a real 2x1 at $49.75 is withdrawn, since $50.00 is more than
  half of $99.50.
- In the lookback, each earlier offer is tried alone, on that day's shelf price, and a day with no
  shelf price doesn't count. A product with no offer running is measured against today.
- A renewal has the same type and figures as the offer before it, whether or not either mixes. The
  offer keeps its "antes" however long it has run.
- An offer counts against itself if the product had no price before it began, so nothing is saved.
- Ended offers may overlap.
- Every deal has to save something, even one that only names a price.
- A free product's stale price becomes "A solo $0.01", the lowest price that a deal can name.
- A label prices one pack, and one set if the offer needs several. Those totals, their "before"
  totals and their unit prices are for just those baskets, as the checkout rounds them.
- Unit prices are per 100 g, 100 ml, metre, piece or dose. A category shares one number of decimals.
- Packs that don't complete a set cost the shelf price. An amount off never takes a set below zero,
  and a fixed price is charged even if it's above the shelf price.
- A label with no advertised deal left gets the strongest true one. A bigger-pack claim is only
  printed if it was advertised. It gives the smaller pack's SKU if another product has its name.
- The strongest headline names the largest share of the total, and never says "up to". But when
  every offer is an amount off the same number of packs, it's the most pesos that hold for those
  packs, unless that share of their "before" total comes to more on any product, by any fraction.
- A headline asks for no more packs than it takes to complete a set of every offer in the group and
  still save something after rounding, and a tie goes to the fewest. It says "3x2" or "2.ª pieza"
  only if every offer is of that kind and no percentage says more.
- A group with no headline names just the products that save nothing on any basket.
- When the program chooses the deal, a saving of under 1% is given in pesos, for the fewest packs
  that get it. A corrected claim may still say "2.ª pieza con 1% de descuento".
- A history that starts inside the lookback is used as far as it goes, with a warning.
- Two offers on one product clash even if they have the same terms. A product is warned of a coming
  clash whether or not it's on offer today.
- No warning changes the count of false claims or the exit code.
- An "antes" or a comparison isn't a deal, so a label with only those has no "Vigencia".
- A group's "Vigencia" comes once, after its headlines and before its findings. The end of its mixing
  counts even if it has no mixed headline.
- In JSON, `clash_on` comes directly after `short_history`, and `valid_until` is the last field.
- Names are matched by their words, whatever their case, spacing and invisible marks. The letters
  á, é, í, ó, ú and ü match the plain vowel, whether typed as one character or two, but ñ isn't n.
  A category prints as its first product spells it.
- A catalog is refused whole, at its first mistake. Mistakes are looked for in this order:
  1. a field that can't be read, or a mixed claim or mixing offer of one pack, running or not;
  2. an offer's SKU that only reads like a product's, where the error also names the first such
     product's;
  3. a repeated SKU;
  4. an unknown SKU in a running offer, or two offers running on one product;
  5. a product with a repeated price date, a pack that's too large, no price yet, or a running offer
     that needs more than `max_packs`;
  6. a category that mixes measures, or a comparison with an unknown SKU or across categories;
  7. an unknown SKU in a group.

### Offers for one pack
- With no advertised deal left, such a product's label gets the strongest true percentage or amount
  off one pack, or none. The program never chooses a deal that's just a price for a label.
- Its groups' headlines, mixed claims, and claims other than "2.ª pieza" and "NxM" may still be for
  several packs.
- A claim is withdrawn for this even if the offer saves nothing. The reason is "the offer on A is for
  one pack", with the first such SKU in the group's order, and it comes before any other.

### Mixing
- On a mix, the checkout takes a second item's discount, or the free packs, from the lowest shelf
  prices. Other terms apply to the set's sum, never going below zero.
- A mix's total and its "antes" are each rounded once, and not for each product.
- A group can mix if it has two or more different products, all in one running mixing offer. Two
  offers with the same terms don't mix with each other.
- A mixed deal is true if it's true of each product alone, and every mix delivers it. On a mix, "2.ª
  pieza" promises its percentage of the lowest one-pack "before" total, as rounded, and "NxM" the
  N−M lowest. Other deals promise what they do on one product, and all have to save something.
- A mixed deal reads "GROUP: DEAL al combinar N piezas", without "llevando de N en N" or "por cada
  N". "2.ª pieza" and "NxM" add "; se descuenta lo de menor precio".
- A group that can mix gets a mixed headline: the strongest true mixed deal of the offer's kind and
  packs, but never "2.ª pieza con 1%". Failing that, it's the highest percentage for those packs,
  and then the most pesos.
- A group gets no mixed headline, and its mixed claims are withdrawn, if another mixing offer counts
  toward any of its products' "antes", even without lowering it, or else if it has over 50,000,000
  mixes. The running offer and its renewals are never "another", even for a new product.
- A mixed claim is withdrawn if the group can't mix, or its packs aren't the offer's, and that reason
  comes first. Otherwise it's judged as other claims are, but as a mixed deal. So if some mix saves
  nothing, a price that's too high is withdrawn, and isn't called stale.
- A false mixed claim's reason is a basket of one product if any falls short, and otherwise the first
  such mix, in dictionary order of the group's SKUs as listed: AAB, AAC, ABB, ABC.
