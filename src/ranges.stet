// Tests a deal on every mix of a range, which is a group that can mix.
part proofs/ranges

import time { Date }
import ./checkout { Checkout, exact_total, rounded }
import ./corrections { Figure, are_alike, basket_figure, corrected, figure, with_figure }
import ./deals { Deal }
import ./lookback { Lookback }
import ./mixes {
  Pick, lowest_sum, mix_before, mix_paid, mixed_basket, more_packs_come_to_more, packs_in, pick_of,
  sum_of_cheapest,
}
import ./money { Price }
import ./savings { Pricing, is_true_of_all }

pub data Range {
  checkout: Checkout,
  terms: Deal,
  products: List<Pricing>,
  had_other_offer: Bool,      // Another mixing offer counts toward some product's "before" totals.
  mixes_until: Date? = none,  // the day before the group can no longer mix
}

// Whether these picks are of the range's products, each at most once and in the group's order.
spec fn Range.has_picks(self, picks: [Pick]) -> Bool {
  opaque
  are_priced = every pick in picks {
    pick.at < @products.size and pick == pick_of(@products[pick.at], pick.at, pick.packs)
  }

  are_priced and every at in 1..picks.size { picks[at - 1].at < picks[at].at }
}

pub spec fn Range.has_mix(self, mix: [Pick]) -> Bool {
  @has_picks(mix) and mix.size >= 2 and packs_in(mix) == @terms.packs()
}

// Whether a customer who buys this mix gets all that the deal promises.
pub spec fn Range.delivers(self, deal: Deal, mix: [Pick]) -> Bool {
  opaque
  if packs_in(mix) != @terms.packs() { return false }

  before = mix_before(mix, @checkout)
  paid = mix_paid(mix, @terms, @checkout)
  saving = before - paid
  saving > 0 and match deal {
    :percent_off(off) => 100 * saving >= off.percent * before
    :amount_off(off) => saving >= off.amount.units
    :second_item(off) => 100 * saving >= off.percent * lowest_sum(mix, :one_before, 1)
    :buy_pay(multi) => saving >= lowest_sum(mix, :one_before, multi.buy - multi.pay)
    :price(fixed) => paid <= fixed.price.units
  }
}

spec fn Range.always_delivers(self, deal: Deal) -> Bool {
  opaque
  every mix: List<Pick> {
    if @has_mix(mix) { @delivers(deal, mix) }
  }
}

// Whether the deal is true as a mixed deal: of each product alone, and of every mix.
pub spec fn Range.makes_true(self, deal: Deal) -> Bool {
  deal.packs() == @terms.packs() and is_true_of_all(deal, @products) and @always_delivers(deal)
}

// A way that one product was sold: on a day of its lookback, at a shelf price, with an offer or
// none.
pub spec data Sale { lookback: Lookback, began: Int, day: Int, price: Price, offer: Deal? }

// A mix's "before" total is never more than its packs would have cost together, even if each
// product had been bought on its best day.
pub proof fn mixed_before_is_never_inflated(range: Range, mix: [Pick], sales: [Sale]) {
  spec would_pay = range_list(0, mix.size)
    .sum(at => { exact_total(sales[at].price, sales[at].offer, mix[at].packs) })

  require range.has_mix(mix), sales.size == mix.size
  require every at, sale in sales {
    mix[at].at < range.products.size
      and sale.lookback.measures(range.products[mix[at].at])
      and sale.lookback.began_on(sale.began)
      and sale.lookback.counts(sale.began, sale.day, sale.price, sale.offer)
  }

  claim mix_before(mix, range.checkout) <= rounded(would_pay, range.checkout)

  prove every at, sale in sales {
    mix[at].before <= exact_total(sale.price, sale.offer, mix[at].packs)
  }

  prove 0 <= mix.sum(pick => pick.before) <= would_pay
}

// Returns the highest figure, up to `most`, that the mix delivers, or none if it saves nothing.
fn Range.mix_figure(self, deal: Deal, most: Figure, mix: [Pick]) -> Figure? {
  proved require packs_in(mix) == @terms.packs() == deal.packs() and most <= figure(deal)
  claim if result is some(highest) { highest <= most }
  claim every other: Deal {
    if are_alike(other, deal) and figure(other) <= most {
      @delivers(other, mix) == (result is some(highest) and figure(other) <= highest)
    }
  }

  basket = mixed_basket(mix, @terms, @checkout)
  saving = basket.saving().units
  if saving <= 0 { return none }

  match deal {
    :second_item(_) => {
      lowest = sum_of_cheapest(mix, :one_before, 1)
      if lowest == 0 { most } else { min(most, 100 * saving / lowest) }
    }
    :buy_pay(_) => {
      var free = most
      while free > 0 and sum_of_cheapest(mix, :one_before, free) > saving { free -= 1 }

      proof more_packs_come_to_more(mix, :one_before)
      free
    }
    :percent_off(_) | :amount_off(_) | :price(_) => min(most, try basket_figure(deal, basket))
  }
}

// Returns the highest figure, up to `most`, that's delivered by every mix that begins with `chosen`
// and has `left` more packs. It goes in dictionary order, and notes the first mix that falls short.
fn Range.lowest_figure(
  self,
  deal: Deal,
  most: Figure,
  picks: [List<Pick>],
  edit chosen: List<Pick>,
  left: Int,
  edit first_short: List<Pick>?,
) -> Figure? {
  proved require deal.packs() == @terms.packs() and most <= figure(deal) and @is_table(picks)
  proved require @has_picks(chosen) and left == deal.packs() - packs_in(chosen) >= 0
  proved require if first_short is some(mix) { @has_mix(mix) }
  decreases left
  claim if result is some(highest) { highest <= most and chosen == old chosen }
  claim if result is some(highest) { @allows_all_after(deal, highest, old chosen) }
  claim if result is some(highest) { @is_needed(deal, most, highest) }
  claim if result is none { @is_needed(deal, most, none) }
  claim if first_short is some(mix) { @has_mix(mix) }
  claim (first_short is none) == (old first_short is none and result == most)

  if left == 0 {
    proof only_itself_follows(self, chosen)
    if chosen.size < 2 { return most }
    highest = @mix_figure(deal, most, chosen)
    if highest != most and first_short is none { first_short = copy chosen }
    return highest
  }

  var lowest = most
  next = if chosen.last() is some(last) { last.at + 1 } else { 0 }
  spec start = chosen
  for at in next..picks.size {
    // Each round puts `chosen` back, and lowers the figure only as far as some mix needs.
    invariant chosen == start and lowest <= most and @is_needed(deal, most, lowest)
    invariant if first_short is some(mix) { @has_mix(mix) }

    // Every mix that goes on with an earlier product has been tested.
    invariant @allows_up_to(deal, lowest, start, at, left + 1)

    // The last product has to complete the set.
    fewest = if at == picks.size - 1 { left } else { 1 }
    for packs in reverse fewest..left + 1 {
      invariant chosen == start and lowest <= most and @is_needed(deal, most, lowest)
      invariant @allows_up_to(deal, lowest, start, at, packs)

      spec earlier = lowest
      proof one_more_pick(self, start, picks[at][packs - 1])
      chosen.push(picks[at][packs - 1])
      lowest = try @lowest_figure(deal, lowest, picks, edit chosen, left - packs, edit first_short)
      _ = chosen.pop()
      proof pick_is_done(self, deal, earlier, lowest, start, picks[at][packs - 1])
    }

    proof product_is_done(self, deal, lowest, start, at, fewest)
  }

  // No product is left, so every mix that begins with these picks has been tested.
  proof all_are_done(self, deal, lowest, start)
  lowest
}

// What may be printed in place of a mixed deal, and the first mix that made it weaker.
pub data Trial { printed: Deal?, first_short: List<Pick>? }

// Weakens a deal just enough to make it true as a mixed deal.
pub fn Range.trial(self, deal: Deal) -> Trial {
  proved require deal.packs() == @terms.packs()
  claim if result.printed is some(printed) {
    @makes_true(printed) and are_alike(printed, deal) and figure(printed) <= figure(deal)
  }

  claim if @makes_true(deal) { result.printed == deal }
  claim if result.first_short is some(mix) { @has_mix(mix) }
  claim if is_true_of_all(deal, @products) { (result.first_short is none) == @makes_true(deal) }

  // It's weakened no more than it has to be.
  claim every other: Deal {
    if are_alike(other, deal) and figure(other) <= figure(deal) and @makes_true(other) {
      result.printed is some(printed) and figure(other) <= figure(printed)
    }
  }

  alone = corrected(deal, @products) else return Trial { printed: none, first_short: none }
  packs = @terms.packs()
  picks = List.filled_by(@products.size, at => {
    List.filled_by(packs, fewer => pick_of(@products[at], at, fewer + 1))
  })

  var chosen = List<Pick>()
  var first_short: List<Pick>? = none
  lowest = @lowest_figure(alone, figure(alone), picks, edit chosen, packs, edit first_short)
  prove if lowest is some(held) {
    every other: Deal {
      if are_alike(other, alone) and figure(other) <= held { @always_delivers(other) }
    }
  }

  Trial { printed: if lowest is some(held) { with_figure(alone, held) } else { none }, first_short }
}
