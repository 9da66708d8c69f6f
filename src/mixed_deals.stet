// What a group may say about mixing its products: its mixed headline, and its mixed claims.
import ./corrections { are_alike, boldest_amount, boldest_like, boldest_percentage, figure }
import ./deals { Deal, FixedPrice, SecondItem }
import ./mixes { Pick, mixed_basket }
import ./money { Packs }
import ./ranges { Range }
import ./savings { Obstacle, Shortfall, find_shortfall }
import ./verdicts { Verdict, withdrawn }

const max_mixes = 50_000_000

fn has_too_many_mixes(products: Size, packs: Packs) -> Bool {
  // This counts the sets of each size in turn. One set for each product isn't a mix.
  var sets: i128 = 1
  for size in 1..=packs {
    sets = sets * (products + size - 1) / size
    if sets - products > max_mixes { return true }
  }

  false
}

// Returns what rules out any mixed deal, before one is tested.
fn obstacle_to(range: Range) -> Obstacle? {
  claim (result == :other_offer) == range.had_other_offer

  if range.had_other_offer { return :other_offer }
  if has_too_many_mixes(range.products.size, range.terms.packs()) { :too_many_mixes } else { none }
}

// Returns the true mixed deal that promises the most of all that are like this one.
fn strongest_like(deal: Deal, range: Range) -> Deal? {
  proved require deal.packs() == range.terms.packs()
  claim if result is some(best) { are_alike(best, deal) and range.makes_true(best) }
  claim every other: Deal {
    if are_alike(other, deal) and range.makes_true(other) {
      result is some(best) and figure(other) <= figure(best)
    }
  }

  range.trial(boldest_like(deal)).printed
}

pub type MixedHeadline = deal(Deal) | ruled_out(Obstacle)

// A headline takes the offer's kind if it can, then a percentage, and then pesos. The lowest of
// these numbers wins, and a deal with none is never a headline.
spec fn preference(deal: Deal, terms: Deal) -> Int? {
  match deal {
    :second_item(off) if off.percent == 1 => none
    _ if are_alike(deal, terms) => 0
    :percent_off(_) => 1
    :amount_off(_) => 2
    :second_item(_) | :buy_pay(_) | :price(_) => none
  }
}

pub fn mixed_headline(range: Range) -> MixedHeadline {
  claim if result is :deal(headline) { range.makes_true(headline) and not range.had_other_offer }
  claim match obstacle_to(range) {
    some(obstacle) => result == :ruled_out(obstacle)
    none => result is :deal(_) | :ruled_out(:no_saving)
  }

  claim if result is :deal(headline) { preference(headline, range.terms) is not none }

  // No true deal is of a better kind, or promises more in the same words.
  claim every other: Deal {
    if obstacle_to(range) is none
        and range.makes_true(other)
        and preference(other, range.terms) is some(its) {
      result is :deal(headline)
        and preference(headline, range.terms) is some(chosen)
        and (chosen < its or (chosen == its and figure(other) <= figure(headline)))
    }
  }

  if obstacle_to(range) is some(obstacle) { return :ruled_out(obstacle) }

  packs = range.terms.packs()
  if strongest_like(range.terms, range) is some(deal)
      and deal != :second_item(SecondItem { percent: 1 }) {
    return :deal(deal)
  }

  deal = strongest_like(boldest_percentage(packs), range)
    else strongest_like(boldest_amount(packs), range)
    else return :ruled_out(:no_saving)
  :deal(deal)
}

// Whether the deal names a price that's a whole step or more above one that holds as a mixed deal.
pub spec fn is_stale_mixed(deal: Deal, range: Range) -> Bool {
  deal is :price(named) and any lower: FixedPrice {
    lower.packs == named.packs
      and range.makes_true(:price(lower))
      and named.price.units >= lower.price.units + range.checkout.round_to.units
  }
}

// Returns the lowest price that holds as a mixed deal, if the deal names one that's stale.
fn fresh_price(deal: Deal, range: Range) -> Deal? {
  proved require deal.packs() == range.terms.packs()
  claim (result is not none) == is_stale_mixed(deal, range)
  claim if result is not none { result == strongest_like(deal, range) }

  :price(named) = deal else return none
  some(:price(lowest)) = strongest_like(deal, range) else return none
  if named.price - lowest.price >= range.checkout.round_to { :price(lowest) } else { none }
}

fn mix_shortfall(mix: [Pick], range: Range) -> Shortfall {
  proved require range.has_mix(mix)

  contents = mix.map(pick => (pick.packs, copy range.products[pick.at].sku))
  :mix(contents, mixed_basket(mix, range.terms, range.checkout))
}

// `mixable` is none if the group can't mix.
pub fn judge_mixed(advertised: Deal, mixable: Range?) -> Verdict {
  claim result.advertised == advertised
  claim if result.printed is some(deal) {
    mixable is some(range)
      and not range.had_other_offer
      and range.makes_true(deal)
      and not is_stale_mixed(deal, range)
  }

  claim if mixable is some(range)
      and advertised.packs() == range.terms.packs()
      and obstacle_to(range) is none {
    if is_stale_mixed(advertised, range) {
      result.shortfall == :stale_price and result.printed == strongest_like(advertised, range)
    } else {
      (result.shortfall is none) == range.makes_true(advertised)
        and result.printed == range.trial(advertised).printed
    }
  } else {
    result.shortfall is not none and result.printed is none
  }

  packs = advertised.packs()
  range = mixable else return withdrawn(advertised, :not_mixed(packs))
  if packs != range.terms.packs() { return withdrawn(advertised, :not_mixed(packs)) }
  if obstacle_to(range) is some(obstacle) { return withdrawn(advertised, :ruled_out(obstacle)) }
  if fresh_price(advertised, range) is some(fresh) {
    return Verdict { advertised, shortfall: :stale_price, printed: fresh }
  }

  trial = range.trial(advertised)
  shortfall = find_shortfall(advertised, range.products)
    else trial.first_short.map(mix => mix_shortfall(mix, range))
  Verdict { advertised, shortfall, printed: trial.printed }
}
