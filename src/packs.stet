// Tests the claim that a bigger pack costs less per unit than a smaller one.
import ./contents { Parts }
import ./deals { Percent }
import ./money { Packs }
import ./savings { Pricing }
import ./unit_prices { Rate, cheapest_rate, dearest_rate, is_cheaper }

pub data Pack { name: Text, parts: Parts, pricing: Pricing }

pub fn Pack.rate(self, packs: Packs) -> Rate {
  // Every claim about a unit price relies on this being the rounded total, offer included.
  claim result.packs == packs and result.pack_parts == @parts
  claim result.paid == @pricing.checkout.total(@pricing.shelf_price, @pricing.offer, packs)

  Rate { paid: @pricing.basket(packs).paid, packs, pack_parts: @parts }
}

pub data PackClaim {
  smaller: Pack,
  is_name_shared: Bool,  // Another product has the smaller pack's name.
  percent: Percent?,     // With none, the claim is just that the bigger pack is cheaper.
}

// Whether a is cheaper than b, by at least this percentage of b.
spec fn undercuts(a: Rate, b: Rate, percent: Int) -> Bool {
  is_cheaper(a, b)
    and 100 * a.paid.units * (b.packs * b.pack_parts)
      <= (100 - percent) * b.paid.units * (a.packs * a.pack_parts)
}

// The claim has to hold however many of either pack the customer would buy, since an offer on the
// smaller one can make it the better buy.
pub spec fn is_better_value(bigger: Pack, smaller: Pack, percent: Int) -> Bool {
  bigger.parts > smaller.parts and every big in 1..=bigger.pricing.checkout.max_packs {
    every small in 1..=smaller.pricing.checkout.max_packs {
      undercuts(bigger.rate(big), smaller.rate(small), percent)
    }
  }
}

// Why a claim is false. The rates are the bigger pack's worst and the smaller one's best.
pub type PackShortfall = not_bigger | rates(bigger: Rate, smaller: Rate)

pub data PackVerdict { advertised: PackClaim, shortfall: PackShortfall?, printed: PackClaim? }

fn Pack.rates(self) -> List<Rate> {
  claim result.size == @pricing.checkout.max_packs
  claim every at, rate in result { rate == @rate(at + 1) }

  List.filled_by(@pricing.checkout.max_packs, at => @rate(at + 1))
}

// Returns the whole percentage by which a is cheaper than b, or none if it isn't cheaper.
pub fn percent_cheaper(a: Rate, b: Rate) -> Int? {
  claim (result is not none) == is_cheaper(a, b)
  claim if result is some(most) {
    0 <= most <= 100 and every percent in 0..=100 { undercuts(a, b, percent) == (percent <= most) }
  }

  low = i128(a.paid.units) * b.parts()
  high = i128(b.paid.units) * a.parts()
  if low < high { Int(100 * (high - low) / high) } else { none }
}

// If x/p <= y/q and y/q <= z/r then x/p <= z/r, and it's strictly so if either of those is.
proof fn fractions_chain(x: Int, p: Int, y: Int, q: Int, z: Int, r: Int) {
  require p >= 1, q >= 1, r >= 1
  claim if x * q <= y * p and y * r <= z * q { x * r <= z * p }
  claim if x * q <= y * p and y * r < z * q { x * r < z * p }
  claim if x * q < y * p and y * r <= z * q { x * r < z * p }
}

proof fn extremes_decide(a: Rate, worst: Rate, best: Rate, b: Rate, percent: Int) {
  require 0 <= percent <= 100
  claim if not is_cheaper(worst, a)
      and not is_cheaper(b, best)
      and undercuts(worst, best, percent) {
    undercuts(a, b, percent)
  }

  (pa, pw, pm, pb) = (a.paid.units, worst.paid.units, best.paid.units, b.paid.units)
  rest = 100 - percent
  fractions_chain(pa, a.parts(), pw, worst.parts(), pm, best.parts())
  fractions_chain(100 * pa, a.parts(), 100 * pw, worst.parts(), rest * pm, best.parts())
  fractions_chain(100 * pa, a.parts(), rest * pm, best.parts(), rest * pb, b.parts())
}

pub fn judge_pack(bigger: Pack, advertised: PackClaim) -> PackVerdict {
  spec smaller = advertised.smaller
  claim result.advertised == advertised
  claim (result.shortfall is none) == is_better_value(bigger, smaller, advertised.percent else 0)
  claim if result.shortfall is none { result.printed == advertised }
  claim if result.printed is some(printed) {
    printed.smaller == smaller and is_better_value(bigger, smaller, printed.percent else 0)
  }

  // It's weakened no more than it has to be.
  claim every percent in 0..=(advertised.percent else 0) {
    if is_better_value(bigger, smaller, percent) {
      result.printed is some(printed) and percent <= (printed.percent else 0)
    }
  }

  if bigger.parts <= advertised.smaller.parts {
    return PackVerdict { advertised, shortfall: :not_bigger, printed: none }
  }

  worst = dearest_rate(bigger.rates())
  best = cheapest_rate(advertised.smaller.rates())
  prove every percent in 0..=100 {
    every big in 1..=bigger.pricing.checkout.max_packs {
      every small in 1..=smaller.pricing.checkout.max_packs {
        if undercuts(worst, best, percent) {
          undercuts(bigger.rate(big), smaller.rate(small), percent)
        }
      }
    }
  } by {
    extremes_decide(bigger.rate(big), worst, best, smaller.rate(small), percent)
  }

  prove every percent in 0..=100 {
    is_better_value(bigger, smaller, percent) == undercuts(worst, best, percent)
  }

  shortfall = PackShortfall.rates(worst, best)
  most = percent_cheaper(worst, best)
    else return PackVerdict { advertised, shortfall, printed: none }
  if most >= (advertised.percent else 0) {
    return PackVerdict { advertised, shortfall: none, printed: advertised }
  }

  PackVerdict {
    advertised,
    shortfall,
    printed: PackClaim { ..advertised, percent: Percent.of(most) },
  }
}
