// Rounds the unit prices of comparable products up, to the fewest decimals that keep apart any two
// that really differ.
import ./contents { Parts, parts_per_basis }
import ./money { Packs, Total }

// An exact unit price: what a basket costs, and how much it holds.
pub data Rate { paid: Total, packs: Packs, pack_parts: Parts }

pub fn Rate.parts(self) -> Int { @packs * @pack_parts }

pub spec fn is_cheaper(a: Rate, b: Rate) -> Bool {
  a.paid.units * (b.packs * b.pack_parts) < b.paid.units * (a.packs * a.pack_parts)
}

// A basket holds at most 10^12 parts, so two rates that differ are at least 10^-24 centavos a part
// apart. That's 10^-21 pesos a basis, so 21 decimals are always enough.
const most_decimals = 21
pub type Decimals = Int where 2 <= it <= most_decimals

// The number of pesos for one basis is `digits`, with the last `decimals` of them after the point.
pub data UnitPrice { digits: i128, decimals: Decimals }

pub fn UnitPrice.number(self) -> Text {
  digits = @digits.text().pad_start(@decimals + 1, '0')
  point = digits.size - @decimals
  "{digits[..point]}.{digits[point..]}"
}

pub fn UnitPrice.text(self) -> Text { "${@number().with_commas()}" }

// The rate in pesos a basis, times 10^decimals, is this over the rate's parts.
spec fn numerator(rate: Rate, decimals: Int) -> Int {
  rate.paid.units * parts_per_basis * Int(10).power(decimals - 2)
}

// Whether the price isn't below the rate, and is less than one last digit above it.
pub spec fn is_rounded_up(price: UnitPrice, rate: Rate) -> Bool {
  parts = rate.packs * rate.pack_parts
  (price.digits - 1) * parts < numerator(rate, price.decimals) <= price.digits * parts
}

spec fn digits_of(rate: Rate, decimals: Int) -> Int {
  numerator(rate, decimals).ceil_div(rate.packs * rate.pack_parts)
}

pub fn Rate.rounded_up(self, decimals: Decimals) -> UnitPrice {
  claim result.decimals == decimals and result.digits == digits_of(self, decimals)
  claim is_rounded_up(result, self)

  var scaled = i128(@paid.units) * parts_per_basis
  for done in 2..decimals {
    invariant scaled == numerator(self, done)

    scaled *= 10
  }

  UnitPrice { digits: (scaled + @parts() - 1) / @parts(), decimals }
}

// Whether the printed prices compare just as the true ones do, ties included.
pub spec fn keeps_order(rates: [Rate], decimals: Int) -> Bool {
  every a in rates {
    every b in rates {
      is_cheaper(a, b) == (digits_of(a, decimals) < digits_of(b, decimals))
    }
  }
}

// If x/p is at most y/q, it's still at most that when both are rounded up.
proof fn ceilings_in_order(x: Int, p: Int, y: Int, q: Int) {
  require p >= 1, q >= 1
  claim if x * q <= y * p { x.ceil_div(p) <= y.ceil_div(q) }
  prove y * p <= y.ceil_div(q) * q * p
}

// If x/p is a whole 1 or more below y/q, it's still below when both are rounded up.
proof fn ceilings_apart(x: Int, p: Int, y: Int, q: Int) {
  require p >= 1, q >= 1
  claim if x * q + p * q <= y * p { x.ceil_div(p) < y.ceil_div(q) }

  ceilings_in_order(x + p, p, y, q)
}

proof fn rounding_never_reverses(a: Rate, b: Rate, decimals: Int) {
  claim if not is_cheaper(a, b) { digits_of(b, decimals) <= digits_of(a, decimals) }

  ceilings_in_order(numerator(b, decimals), b.parts(), numerator(a, decimals), a.parts())
}

proof fn most_decimals_are_enough(a: Rate, b: Rate) {
  claim is_cheaper(a, b) == (digits_of(a, most_decimals) < digits_of(b, most_decimals))

  rounding_never_reverses(a, b, most_decimals)

  // The scale is at least the product of the denominators, so the scaled rates are 1 or more apart.
  prove a.parts() * b.parts() <= parts_per_basis * Int(10).power(most_decimals - 2)
  ceilings_apart(numerator(a, most_decimals), a.parts(), numerator(b, most_decimals), b.parts())
}

// Keys compare just as the exact rates do.
fn Rate.sort_key(self) -> i128 { @rounded_up(most_decimals).digits }

fn Rate.is_cheaper_than(self, other: Rate) -> Bool {
  claim result == is_cheaper(self, other)

  i128(@paid.units) * other.parts() < i128(other.paid.units) * @parts()
}

// In a list that's sorted by price, it's enough to compare neighbors.
fn tells_apart(sorted: [Rate], decimals: Decimals) -> Bool {
  proved require every i in 0..sorted.size {
    every j in i..sorted.size { not is_cheaper(sorted[j], sorted[i]) }
  }

  claim result == keeps_order(sorted, decimals)

  prove every a in sorted {
    every b in sorted {
      if not is_cheaper(a, b) { digits_of(b, decimals) <= digits_of(a, decimals) }
    }
  } by {
    rounding_never_reverses(a, b, decimals)
  }

  prove every a in sorted {
    every b in sorted {
      is_cheaper(a, b) == (digits_of(a, most_decimals) < digits_of(b, most_decimals))
    }
  } by {
    most_decimals_are_enough(a, b)
  }

  for at in 1..sorted.size {
    (low, high) = (sorted[at - 1], sorted[at])
    prints_alike = low.rounded_up(decimals).digits == high.rounded_up(decimals).digits
    if prints_alike and low.is_cheaper_than(high) { return false }
  }

  true
}

pub fn fewest_decimals(rates: [Rate]) -> Decimals {
  claim keeps_order(rates, result)
  claim every fewer in 2..result { not keeps_order(rates, fewer) }

  prove every a in rates {
    every b in rates {
      is_cheaper(a, b) == (digits_of(a, most_decimals) < digits_of(b, most_decimals))
    }
  } by {
    most_decimals_are_enough(a, b)
  }

  sorted = rates.sorted_by(rate => rate.sort_key())
  for decimals in 2..most_decimals {
    if tells_apart(sorted, decimals) { return decimals }
  }

  most_decimals
}

pub fn cheapest_rate(rates: [Rate]) -> Rate {
  require not rates.is_empty()
  claim rates.has(result) and every rate in rates { not is_cheaper(rate, result) }

  best = rates.min_by(rate => rate.sort_key()) else panic("there is a rate")
  prove every rate in rates { not is_cheaper(rate, best) } by {
    most_decimals_are_enough(rate, best)
  }

  best
}

pub fn dearest_rate(rates: [Rate]) -> Rate {
  require not rates.is_empty()
  claim rates.has(result) and every rate in rates { not is_cheaper(result, rate) }

  worst = rates.max_by(rate => rate.sort_key()) else panic("there is a rate")
  prove every rate in rates { not is_cheaper(worst, rate) } by {
    most_decimals_are_enough(worst, rate)
  }

  worst
}
