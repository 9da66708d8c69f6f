// Relates sums over a mix's picks to sums over its packs, one at a time and in sorted order.
part of mixes

proof fn sum_over_packs(mix: [Pick], ranking: Ranking, f: fn(Int) -> Int) {
  claim prices_in(mix, ranking).sum(f) == mix.sum(pick => pick.packs * f(pick.centavos(ranking)))

  if mix.last() is some(last) {
    rest = mix[..mix.size - 1]
    sum_over_packs(rest, ranking, f)
  }
}

proof fn totals_fit(mix: [Pick]) {
  claim 0
    <= mix.sum(pick => pick.packs * pick.centavos(:shelf_price))
    <= packs_in(mix) * 1_000_000_000
  claim 0 <= mix.sum(pick => pick.before) <= packs_in(mix) * 100_000_000_000

  if not mix.is_empty() { totals_fit(mix[..mix.size - 1]) }
}

proof fn first_prices_fit(mix: [Pick], ranking: Ranking, count: Packs) {
  spec prices = prices_in(mix, ranking)

  require packs_in(mix) <= 100

  claim 0 <= prices.sorted().first_items(count).sum() <= prices.sum()

  prove every price in prices { price >= 0 }
  prove every price in prices.sorted() { price >= 0 }
  permutation_sum(prices.sorted(), prices, price => price)
  prove prices.sorted().sum() == prices.sum()
}

// If the limit is the last price that counts, those before it are no higher, and the rest no lower.
proof fn sorted_sum_at(prices: [Int], count: Int, limit: Int) {
  require prices.is_sorted(), 1 <= count <= prices.size
  require prices.sum(price => if price < limit { 1 } else { 0 }) <= count
  require count <= prices.sum(price => if price <= limit { 1 } else { 0 })
  claim prices[..count].sum() == count * limit - prices.sum(price => max(limit - price, 0))

  prove prices[count - 1] <= limit by {
    if prices[count - 1] > limit {
      sum_bounds(prices[count - 1..], price => if price <= limit { 1 } else { 0 }, 0, 0)
    }
  }

  prove if count < prices.size { prices[count] >= limit } by {
    if prices[count] < limit {
      sum_bounds(prices[..count + 1], price => if price < limit { 1 } else { 0 }, 1, 1)
    }
  }

  sum_below(prices[..count], limit)
}

proof fn sum_below(prices: [Int], limit: Int) {
  require every price in prices { price <= limit }
  claim prices.sum() == prices.size * limit - prices.sum(price => max(limit - price, 0))

  if not prices.is_empty() { sum_below(prices[..prices.size - 1], limit) }
}

proof fn lowest_sum_at(mix: [Pick], ranking: Ranking, count: Packs, limit: Int) {
  require count <= packs_in(mix) <= 100
  require mix.sum(pick => if pick.centavos(ranking) < limit { pick.packs } else { 0 }) <= count
  require count <= mix.sum(pick => if pick.centavos(ranking) <= limit { pick.packs } else { 0 })
  claim lowest_sum(mix, ranking, count)
    == count * limit - mix.sum(pick => pick.packs * max(limit - pick.centavos(ranking), 0))

  prices = prices_in(mix, ranking)
  prove prices.size == packs_in(mix) by { sum_over_packs(mix, ranking, _ => 1) }
  prove prices.sorted().sum(price => if price < limit { 1 } else { 0 }) <= count by {
    sum_over_packs(mix, ranking, price => if price < limit { 1 } else { 0 })
    permutation_sum(prices.sorted(), prices, price => if price < limit { 1 } else { 0 })
  }

  prove count <= prices.sorted().sum(price => if price <= limit { 1 } else { 0 }) by {
    sum_over_packs(mix, ranking, price => if price <= limit { 1 } else { 0 })
    permutation_sum(prices.sorted(), prices, price => if price <= limit { 1 } else { 0 })
  }

  sorted_sum_at(prices.sorted(), count, limit)
  sum_over_packs(mix, ranking, price => max(limit - price, 0))
  permutation_sum(prices.sorted(), prices, price => max(limit - price, 0))
}

pub proof fn more_packs_come_to_more(mix: [Pick], ranking: Ranking) {
  require packs_in(mix) <= 100
  claim every fewer: Packs, more: Packs {
    if fewer <= more {
      lowest_sum(mix, ranking, fewer) <= lowest_sum(mix, ranking, more)
    }
  }

  prove every price in prices_in(mix, ranking).sorted() { price >= 0 }
}
