// Shows that the search in `Range.lowest_figure` leaves out no mix.
part of ranges

// Whether there's a row for each product, with its pick for each number of packs.
spec fn Range.is_table(self, picks: [List<Pick>]) -> Bool {
  picks.size == @products.size and every at, row in picks {
    row.size == @terms.packs() and every fewer, pick in row {
      pick.at == at and pick.packs == fewer + 1 and pick == pick_of(@products[at], at, pick.packs)
    }
  }
}

// Whether lowering the figure from `most` lost no deal that every mix delivers.
spec fn Range.is_needed(self, deal: Deal, most: Figure, lowest: Figure?) -> Bool {
  every other: Deal {
    if are_alike(other, deal) and figure(other) <= most and @always_delivers(other) {
      lowest is some(held) and figure(other) <= held
    }
  }
}

// Whether the mix delivers every deal like this one, up to that figure.
spec fn Range.allows(self, deal: Deal, most: Figure, mix: [Pick]) -> Bool {
  opaque
  every other: Deal {
    if are_alike(other, deal) and figure(other) <= most { @delivers(other, mix) }
  }
}

spec fn Range.allows_all_after(self, deal: Deal, most: Figure, chosen: [Pick]) -> Bool {
  opaque
  every mix: List<Pick> {
    if @has_mix(mix) and chosen.is_prefix_of(mix) { @allows(deal, most, mix) }
  }
}

// The same, of just the mixes whose next pick is of an earlier product than `at`, or is at least
// this many packs of that one.
spec fn Range.allows_up_to(
  self,
  deal: Deal,
  most: Figure,
  chosen: [Pick],
  at: Int,
  packs: Int,
) -> Bool {
  opaque
  every mix: List<Pick> {
    if @has_mix(mix) and chosen.is_prefix_of(mix) and chosen.size < mix.size {
      next = mix[chosen.size]
      if next.at < at or (next.at == at and next.packs >= packs) { @allows(deal, most, mix) }
    }
  }
}

spec fn position_after(chosen: [Pick]) -> Int {
  if chosen.last() is some(last) { last.at + 1 } else { 0 }
}

proof fn only_itself_follows(range: Range, chosen: [Pick]) {
  require packs_in(chosen) == range.terms.packs()
  claim every mix: List<Pick> {
    if range.has_mix(mix) and chosen.is_prefix_of(mix) { mix == chosen }
  }
}

proof fn one_more_pick(range: Range, chosen: [Pick], pick: Pick) {
  require range.has_picks(chosen), position_after(chosen) <= pick.at < range.products.size
  require pick == pick_of(range.products[pick.at], pick.at, pick.packs)
  claim range.has_picks(chosen + [pick])
  claim packs_in(chosen + [pick]) == packs_in(chosen) + pick.packs
}

proof fn pick_is_done(
  range: Range,
  deal: Deal,
  earlier: Figure,
  lowest: Figure,
  chosen: [Pick],
  pick: Pick,
) {
  require pick.at < range.products.size
  require pick == pick_of(range.products[pick.at], pick.at, pick.packs)
  require lowest <= earlier, range.allows_up_to(deal, earlier, chosen, pick.at, pick.packs + 1)
  require range.allows_all_after(deal, lowest, chosen + [pick])
  claim range.allows_up_to(deal, lowest, chosen, pick.at, pick.packs)
}

proof fn product_is_done(
  range: Range,
  deal: Deal,
  lowest: Figure,
  chosen: [Pick],
  at: Int,
  fewest: Int,
) {
  spec left = range.terms.packs() - packs_in(chosen)

  require fewest == 1 or (at == range.products.size - 1 and fewest == left)
  require range.allows_up_to(deal, lowest, chosen, at, fewest)

  claim range.allows_up_to(deal, lowest, chosen, at + 1, left + 1)
}

proof fn all_are_done(range: Range, deal: Deal, lowest: Figure, chosen: [Pick]) {
  spec left = range.terms.packs() - packs_in(chosen)
  spec end = max(range.products.size, position_after(chosen))

  require left > 0, range.allows_up_to(deal, lowest, chosen, end, left + 1)

  claim range.allows_all_after(deal, lowest, chosen)
}
