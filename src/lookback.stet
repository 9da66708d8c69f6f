// When a product's running offer began, and what the product has cost, offers included, on the days
// that the offer is measured against.
import time { DayNumber }
import ./checkout { exact_total, lower_price_is_exactly_no_more }
import ./deals { Deal }
import ./history { PriceChange, lowest_price, was_price_on }
import ./money { Packs, Price }
import ./savings { PastOffer, Pricing }

// An offer on one product. It runs on both of these days, and never ends if it has no last day.
pub data Run { first_day: DayNumber, last_day: DayNumber?, terms: Deal, mix: Bool }
  where first_day <= (last_day else first_day)

pub spec fn Run.covers(self, day: Int) -> Bool { @first_day <= day <= (@last_day else day) }

// Returns its last day, or the limit if that comes first.
fn Run.last_day_up_to(self, limit: Int) -> Int { min(@last_day else limit, limit) }

pub data Lookback {
  prices: List<PriceChange>,
  runs: List<Run>,  // all of the product's offers, in any order
  terms: Deal,      // those of the offer that's running today
  days: Size,
  today: DayNumber,
}

pub spec fn Lookback.had_offer(self, terms: Deal, day: Int) -> Bool {
  any run in @runs { run.terms == terms and run.covers(day) }
}

// Whether today's terms have run on every day since this one, and didn't on the day before it.
pub spec fn Lookback.began_on(self, began: Int) -> Bool {
  began <= @today
    and not @had_offer(@terms, began - 1)
    and every day in began..@today { @had_offer(@terms, day) }
}

// Whether a saving is measured against this shelf price, under this offer or none, on that day. The
// running offer only counts against itself if the product had no price before it began.
pub spec fn Lookback.counts(self, began: Int, day: Int, price: Price, offer: Deal?) -> Bool {
  began - @days <= day <= @today
    and was_price_on(@prices, price, day)
    and if offer is some(terms) {
      is_itself = terms == @terms and day >= began
      @had_offer(terms, day)
        and (not is_itself or every change in @prices { change.from.day_number() >= began })
    }
}

// Whether each "before" total is the lowest of those that count: the same packs did cost that on
// one of the days, and never cost less.
pub spec fn Lookback.sets_totals_of(self, pricing: Pricing, began: Int) -> Bool {
  opaque
  every packs: Packs {
    before = pricing.basket(packs).before
    was_charged = any day: Int, price: Price, offer: Deal? {
      @counts(began, day, price, offer) and before == pricing.checkout.total(price, offer, packs)
    }

    was_charged and every day: Int, price: Price, offer: Deal? {
      if @counts(began, day, price, offer) { before <= pricing.checkout.total(price, offer, packs) }
    }
  }
}

// The same, before rounding, which is how a mix adds them up.
pub spec fn Lookback.sets_exact_totals_of(self, pricing: Pricing, began: Int) -> Bool {
  opaque
  every packs: Packs {
    before = pricing.exact_before(packs)
    was_charged = any day: Int, price: Price, offer: Deal? {
      @counts(began, day, price, offer) and before == exact_total(price, offer, packs)
    }

    was_charged and every day: Int, price: Price, offer: Deal? {
      if @counts(began, day, price, offer) { before <= exact_total(price, offer, packs) }
    }
  }
}

// The lowest exact total is still the lowest once they're all rounded.
proof fn rounding_keeps_the_lowest(lookback: Lookback, pricing: Pricing, began: Int) {
  require lookback.sets_exact_totals_of(pricing, began)
  claim lookback.sets_totals_of(pricing, began)

  prove every packs: Packs, price: Price, offer: Deal? {
    (exact_before, exact) = (pricing.exact_before(packs), exact_total(price, offer, packs))
    (before, total) = (pricing.basket(packs).before, pricing.checkout.total(price, offer, packs))
    (if exact_before <= exact { before <= total }) and if exact_before == exact { before == total }
  }
}

// Whether the product's "before" totals are those that count from the day that its offer began.
pub spec fn Lookback.measures(self, pricing: Pricing) -> Bool {
  opaque
  any began: DayNumber {
    @began_on(began) and @sets_totals_of(pricing, began) and @sets_exact_totals_of(pricing, began)
  }
}

// An offer began on just one day, so all that counts from that day limits its "before" totals.
pub proof fn before_is_lowest(
  lookback: Lookback,
  pricing: Pricing,
  began: Int,
  day: Int,
  price: Price,
  offer: Deal?,
  packs: Packs,
) {
  claim if lookback.measures(pricing)
      and lookback.began_on(began)
      and lookback.counts(began, day, price, offer) {
    pricing.basket(packs).before <= pricing.checkout.total(price, offer, packs)
      and pricing.exact_before(packs) <= exact_total(price, offer, packs)
  }
}

// Returns the day that the running offer began, before any renewals.
fn Lookback.began(self) -> DayNumber {
  claim @began_on(result)

  latest_first = @runs.sorted_by(run => -run.first_day)
  var began = @today
  for at, run in latest_first {
    // There's no gap since `began`, and no run that's been seen could move it back.
    invariant began <= @today and every day in began..@today { @had_offer(@terms, day) }
    invariant every done in latest_first[..at] {
      not (done.terms == @terms and done.covers(began - 1))
    }

    if run.terms == @terms and run.first_day < began <= run.last_day_up_to(@today) + 1 {
      began = run.first_day
    }
  }

  began
}

// Returns the lowest shelf price that the run was applied to in the lookback, or none if it never
// was. Today's offer and its renewals are left out, unless `counts_itself` is true.
fn Lookback.lowest_price_under(self, run: Run, began: DayNumber, counts_itself: Bool) -> Price? {
  first_day = max(run.first_day, began - @days)
  limit = if run.terms == @terms and not counts_itself { began - 1 } else { @today }
  lowest_price(@prices, first_day, run.last_day_up_to(limit))
}

// Whether the run counts toward the "before" totals, and is neither today's offer nor a renewal.
spec fn Lookback.counts_other(self, run: Run, began: Int) -> Bool {
  any day in began - @days..=@today {
    run.covers(day)
      and not (run.terms == @terms and day >= began)
      and any change in @prices { change.from.day_number() <= day }
  }
}

pub spec fn Lookback.counts_other_mixing(self) -> Bool {
  opaque
  any began: DayNumber {
    @began_on(began) and any run in @runs { run.mix and @counts_other(run, began) }
  }
}

// A "before" total only prices one product, so it would miss what such an offer took off a mix.
pub fn Lookback.had_other_mixing_offer(self) -> Bool {
  claim result == @counts_other_mixing()

  began = @began()

  // Today's offer is never "another", even for a product that was launched with it.
  @runs.any(run => run.mix and @lowest_price_under(run, began, counts_itself: false) is not none)
}

// Returns each offer that counts, with the lowest shelf price that it was applied to.
fn Lookback.past_offers(self, began: DayNumber) -> List<PastOffer> {
  proved require began <= @today
  claim every past in result {
    any day: Int { @counts(began, day, past.shelf_price, past.terms) }
  }

  claim every day: Int, price: Price, terms: Deal {
    if @counts(began, day, price, terms) {
      any past in result { past.terms == terms and past.shelf_price <= price }
    }
  }

  // A product that was launched on offer never sold without it, so its offer counts against itself.
  is_launch = @prices.all(change => change.from.day_number() >= began)
  var offers = List<PastOffer>()
  for at, run in @runs {
    invariant every done in @runs[..at] {
      every day: Int, price: Price {
        if done.covers(day) and @counts(began, day, price, done.terms) {
          any past in offers { past.terms == done.terms and past.shelf_price <= price }
        }
      }
    }

    shelf_price = @lowest_price_under(run, began, counts_itself: is_launch) else continue
    offers.push(PastOffer { shelf_price, terms: run.terms })
  }

  offers
}

// Returns the product with its running offer, and with all that its saving is measured against.
pub fn Lookback.put_on_offer(self, take product: Pricing) -> Pricing {
  proved require was_price_on(@prices, product.shelf_price, @today)
  claim result.sku == product.sku and result.checkout == product.checkout
  claim result.shelf_price == product.shelf_price and result.offer == @terms
  claim result.unchanged_until == product.unchanged_until
  claim @measures(result)

  began = @began()
  reference_price = lowest_price(@prices, began - @days, @today)
    else panic("a product that has a price has a reference price")
  pricing = Pricing { ..product, reference_price, offer: @terms, past_offers: @past_offers(began) }

  prove every packs: Packs, day: Int, price: Price, offer: Deal? {
    if @counts(began, day, price, offer) {
      pricing.exact_before(packs) <= exact_total(price, offer, packs)
    }
  } by {
    prove every past in pricing.past_offers {
      if past.shelf_price <= price {
        exact_total(past.shelf_price, offer, packs) <= exact_total(price, offer, packs)
      }
    } by {
      lower_price_is_exactly_no_more(past.shelf_price, price, offer, packs)
    }
  }

  proof rounding_keeps_the_lowest(self, pricing, began)
  pricing
}

// Whether the product's prices don't go back as far as the lookback does.
pub fn Lookback.has_short_history(self) -> Bool {
  opens = @began() - @days
  @prices.all(change => change.from.day_number() > opens)
}
