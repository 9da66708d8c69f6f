// Makes the labels for a category of comparable products.
import time { Date }
import ./catalog/categories { Category, Product }
import ./contents { Measure }
import ./deals { Deal }
import ./headlines { strongest_for_label }
import ./last_days { earlier, is_within }
import ./money { Packs, Pesos }
import ./packs { Pack, PackVerdict, is_better_value, judge_pack }
import ./savings { Basket, Pricing, counts_twice, is_true_of_all }
import ./unit_prices { Decimals, Rate, UnitPrice, fewest_decimals, is_cheaper, is_rounded_up }
import ./verdicts { Verdict, is_stale, judge_for_label, suits_label }

pub data PriceLine { basket: Basket, rate: Rate, unit_price: UnitPrice }

// A "before" price is only shown if it's higher.
pub fn PriceLine.before(self) -> Pesos? {
  if @basket.saving() > 0 { @basket.before } else { none }
}

pub data Label {
  product: Product,
  lines: List<PriceLine>,
  verdicts: List<Verdict>,
  claims: List<Deal>,  // the savings that it prints
  pack_verdicts: List<PackVerdict>,
}

// Whether neither its product nor the smaller pack in a printed comparison changes by that day.
spec fn Label.is_unchanged_on(self, day: Int) -> Bool {
  is_within(day, @product.pack.pricing.unchanged_until) and every verdict in @pack_verdicts {
    if verdict.printed is some(printed) { is_within(day, printed.smaller.pricing.unchanged_until) }
  }
}

// The last day that it prints. A label with no deal has none, even if an offer is running.
pub fn Label.valid_until(self) -> Date? {
  claim every day: Int {
    is_within(day, result) == (@claims.is_empty() or @is_unchanged_on(day))
  }

  if @claims.is_empty() { return none }

  compared = @pack_verdicts.filter_map(verdict => verdict.printed?.smaller.pricing.unchanged_until)
  earlier(@product.pack.pricing.unchanged_until, compared.min())
}

pub data Shelf { name: Text, measure: Measure, decimals: Decimals, labels: List<Label> }

// A label prices one pack, and also one set if its offer needs more than that.
fn rates_shown(pack: Pack) -> List<Rate> {
  claim result.has(pack.rate(1)) and every rate in result { rate == pack.rate(rate.packs) }
  claim result.map(rate => rate.packs) == match pack.pricing.offer {
    some(terms) if terms.packs() > 1 => [1, terms.packs()]
    else => [1]
  }

  set_packs: Packs = pack.pricing.offer?.packs() else 1
  if set_packs == 1 { [pack.rate(1)] } else { [pack.rate(1), pack.rate(set_packs)] }
}

spec fn may_print(deal: Deal, pricing: Pricing) -> Bool {
  opaque
  is_true_of_all(deal, [pricing])
    and not is_stale(deal, [pricing])
    and not counts_twice(deal, pricing)
    and suits_label(deal, pricing)
}

// Whether a label has just the claims that survived, or if none did, the strongest true one.
spec fn are_claims_for(claims: [Deal], verdicts: [Verdict], pricing: Pricing) -> Bool {
  if verdicts.any(verdict => verdict.printed is not none) {
    every deal: Deal {
      claims.has(deal) == verdicts.any(verdict => verdict.printed == deal)
    }
  } else {
    claims.size <= 1 and claims.first() == strongest_for_label(pricing)
  }
}

// The advertised claims as corrected. If none is left, the strongest true one takes their place.
fn claims_shown(verdicts: [Verdict], pricing: Pricing) -> List<Deal> {
  proved require every verdict in verdicts {
    if verdict.printed is some(deal) { may_print(deal, pricing) }
  }

  claim every deal in result { may_print(deal, pricing) }
  claim are_claims_for(result, verdicts, pricing)

  var claims = List<Deal>()
  for verdict in verdicts {
    if verdict.printed is some(deal) { claims.push_unique(deal) }
  }

  if claims.is_empty() and strongest_for_label(pricing) is some(deal) { claims.push(deal) }

  claims
}

spec fn is_honest(label: Label) -> Bool {
  pack = label.product.pack
  has_true_prices = every line in label.lines {
    line.basket == pack.pricing.basket(line.rate.packs)
      and line.rate.paid == line.basket.paid
      and line.rate.pack_parts == pack.parts
      and is_rounded_up(line.unit_price, line.rate)
  }

  has_true_savings = every deal in label.claims { may_print(deal, pack.pricing) }
  has_true_comparisons = every verdict in label.pack_verdicts {
    if verdict.printed is some(printed) {
      is_better_value(pack, printed.smaller, printed.percent else 0)
    }
  }

  has_true_prices and has_true_savings and has_true_comparisons
}

// An empty label would be honest too, so this says what it has to show.
spec fn is_complete(label: Label) -> Bool {
  product = label.product
  are_claims_for(label.claims, label.verdicts, product.pack.pricing)
    and label.lines.map(line => line.rate) == rates_shown(product.pack)
    and label.verdicts == product.claims.map(deal => judge_for_label(deal, product.pack.pricing))
    and label.pack_verdicts == product.pack_claims.map(other => judge_pack(product.pack, other))
}

fn label_for(product: Product, decimals: Decimals) -> Label {
  claim result.product == product and is_honest(result) and is_complete(result)
  claim every line in result.lines {
    rates_shown(product.pack).has(line.rate) and line.unit_price == line.rate.rounded_up(decimals)
  }

  pack = product.pack
  lines = rates_shown(pack).map(rate => {
    PriceLine {
      basket: pack.pricing.basket(rate.packs),
      rate,
      unit_price: rate.rounded_up(decimals),
    }
  })

  verdicts = product.claims.map(deal => judge_for_label(deal, pack.pricing))
  pack_verdicts = product.pack_claims.map(advertised => judge_pack(pack, advertised))
  Label { product, lines, verdicts, claims: claims_shown(verdicts, pack.pricing), pack_verdicts }
}

spec fn compare_truly(a: Label, b: Label) -> Bool {
  every x in a.lines {
    every y in b.lines {
      x.unit_price.decimals == y.unit_price.decimals
        and is_cheaper(x.rate, y.rate) == (x.unit_price.digits < y.unit_price.digits)
    }
  }
}

fn all_rates(category: Category) -> List<Rate> {
  claim every product in category.products {
    every rate in rates_shown(product.pack) { result.has(rate) }
  }

  // A rate that isn't printed mustn't add decimals to those that are.
  claim every rate in result {
    any product in category.products { rates_shown(product.pack).has(rate) }
  }

  category.products.flat_map(product => rates_shown(product.pack))
}

pub fn shelf_for(category: Category) -> Shelf {
  claim result.name == category.name and result.measure == category.measure
  claim result.labels.size == category.products.size
  claim every at, label in result.labels { label.product == category.products[at] }
  claim every label in result.labels { is_honest(label) and is_complete(label) }
  claim result.decimals == fewest_decimals(all_rates(category))
  claim every label in result.labels {
    every line in label.lines { line.unit_price.decimals == result.decimals }
  }

  claim every a in result.labels {
    every b in result.labels { compare_truly(a, b) }
  }

  decimals = fewest_decimals(all_rates(category))
  labels = category.products.map(product => label_for(product, decimals))
  prove every label in labels {
    every line in label.lines { all_rates(category).has(line.rate) }
  }

  Shelf { name: category.name, measure: category.measure, decimals, labels }
}
