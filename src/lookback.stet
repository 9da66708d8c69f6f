// What a product has cost, offers included, on the days that its running offer is measured against.
import time { DayNumber }
import ./deals { Deal }
import ./history { PriceChange, was_price_on }
import ./money { Packs, Price }
import ./savings { Pricing }

// An offer on one product. It runs on both of these days.
pub data Run { first_day: DayNumber, last_day: DayNumber, terms: Deal }

pub data Lookback {
  prices: List<PriceChange>,
  runs: List<Run>,  // all of the product's offers, in any order
  terms: Deal,      // those of the offer that's running today
  days: Size,
  today: DayNumber,
}

pub spec fn Lookback.had_offer(self, terms: Deal, day: Int) -> Bool {
  any run in @runs { run.terms == terms and run.first_day <= day <= run.last_day }
}

// Whether today's terms have run on every day since this one, and didn't on the day before it.
pub spec fn Lookback.began_on(self, began: Int) -> Bool {
  began <= @today
    and not @had_offer(@terms, began - 1)
    and every day in began..@today { @had_offer(@terms, day) }
}

// Whether a saving is measured against this shelf price, under this offer or none, on that day. The
// running offer only counts against itself if the product had no price before it began.
pub spec fn Lookback.counts(self, began: Int, day: Int, price: Price, offer: Deal?) -> Bool {
  began - @days <= day <= @today
    and was_price_on(@prices, price, day)
    and if offer is some(terms) {
      is_itself = terms == @terms and day >= began
      @had_offer(terms, day)
        and (not is_itself or every change in @prices { change.from.day_number() >= began })
    }
}

// Whether each "before" total is the lowest of those that count: the same packs did cost that on
// one of the days, and never cost less.
pub spec fn Lookback.sets_totals_of(self, pricing: Pricing, began: Int) -> Bool {
  opaque
  every packs: Packs {
    before = pricing.basket(packs).before
    was_charged = any day: Int, price: Price, offer: Deal? {
      @counts(began, day, price, offer) and before == pricing.checkout.total(price, offer, packs)
    }

    was_charged and every day: Int, price: Price, offer: Deal? {
      if @counts(began, day, price, offer) { before <= pricing.checkout.total(price, offer, packs) }
    }
  }
}

pub spec fn Lookback.measures(self, pricing: Pricing) -> Bool {
  opaque
  any began: DayNumber { @began_on(began) and @sets_totals_of(pricing, began) }
}

// An offer began on just one day, so all that counts from that day limits its "before" totals.
pub proof fn before_is_lowest(
  lookback: Lookback,
  pricing: Pricing,
  began: Int,
  day: Int,
  price: Price,
  offer: Deal?,
  packs: Packs,
) {
  claim if lookback.measures(pricing)
      and lookback.began_on(began)
      and lookback.counts(began, day, price, offer) {
    pricing.basket(packs).before <= pricing.checkout.total(price, offer, packs)
  } by {
    prove every other: DayNumber {
      if lookback.began_on(other) { other == began }
    }

    prove lookback.sets_totals_of(pricing, began) by { unfold lookback.measures(pricing) }
    unfold lookback.sets_totals_of(pricing, began)
  }
}
