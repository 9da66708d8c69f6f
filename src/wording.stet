// The Spanish that customers read. Each figure is printed just as it was tested.
import time { Date }
import ./contents { Measure }
import ./deals { AmountOff, Deal, PercentOff }
import ./labels { Label, PriceLine }
import ./money { show }
import ./packs { PackClaim }

// A claim is only tested on whole sets, so this mustn't read as "2 or more".
fn in_sets_of(packs: Int) -> Text {
  if packs == 1 { "" } else { " llevando de {packs} en {packs}" }
}

pub fn deal_text(deal: Deal) -> Text {
  match deal {
    :percent_off(off) => "{off.percent}% de descuento{in_sets_of(off.packs)}"
    :amount_off(off) if off.packs == 1 => "Ahorra {show(off.amount)}"
    :amount_off(off) => "Ahorra {show(off.amount)} por cada {off.packs}"
    :second_item(off) if off.percent == 100 => "2.ª pieza gratis"
    :second_item(off) if off.percent == 50 => "2.ª pieza a mitad de precio"
    :second_item(off) => "2.ª pieza con {off.percent}% de descuento"
    :buy_pay(multi) => "{multi.buy}x{multi.pay}"
    :price(fixed) if fixed.packs == 1 => "A solo {show(fixed.price)}"
    :price(fixed) => "{fixed.packs} por {show(fixed.price)}"
  }
}

// These deals aren't tested on baskets that mix a group's products, so they don't offer them.
pub fn headline_text(group_name: Str, deal: Deal) -> Text {
  claim if deal.packs() > 1 { result.ends_with(", en piezas del mismo producto") }

  scope = if deal.packs() == 1 { " en cada producto" } else { ", en piezas del mismo producto" }
  "{group_name}: {deal_text(deal)}{scope}"
}

// Only one set is tested, so this mustn't read as "every 2".
pub fn mixed_text(group_name: Str, deal: Deal) -> Text {
  (words, condition) = match deal {
    :percent_off(off) => (deal_text(:percent_off(PercentOff { ..off, packs: 1 })), "")
    :amount_off(off) => (deal_text(:amount_off(AmountOff { ..off, packs: 1 })), "")
    :second_item(_) | :buy_pay(_) => (deal_text(deal), "; se descuenta lo de menor precio")
    :price(_) => (deal_text(deal), "")
  }

  "{group_name}: {words} al combinar {deal.packs()} piezas{condition}"
}

pub fn comparison_text(comparison: PackClaim, measure: Measure) -> Text {
  figure = if comparison.percent is some(percent) { "{percent}% " } else { "" }
  sku = if comparison.is_name_shared { " (SKU {comparison.smaller.pricing.sku})" } else { "" }
  "Cuesta {figure}menos por {measure.basis} que {comparison.smaller.name}{sku}"
}

pub fn valid_until_text(date: Date) -> Text {
  "Vigencia hasta el {date.day.zero_pad(2)}/{date.month.zero_pad(2)}/{date.year.zero_pad(4)}"
}

fn price_text(line: PriceLine, measure: Measure) -> Text {
  basket = line.basket
  quantity = if basket.packs == 1 { "" } else { "{basket.packs} por " }
  before = if line.before() is some(total) { " (antes {show(total)})" } else { "" }
  "{quantity}{show(basket.paid)}{before} · {line.unit_price.text()} por {measure.basis}"
}

// Every line that's printed on the label, below the product's name.
pub fn label_text(label: Label, measure: Measure) -> List<Text> {
  comparisons = label.pack_verdicts.filter_map(verdict => verdict.printed)
  var lines = label.lines.map(line => price_text(line, measure))
    + label.claims.map(deal => deal_text(deal))
    + comparisons.map(comparison => comparison_text(comparison, measure))
  if label.valid_until() is some(date) { lines.push(valid_until_text(date)) }

  lines
}
