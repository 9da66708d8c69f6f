// What the catalog already knows of the days after the labels' date.
import time { Date, DayNumber }
import ./deals { Deal }
import ./history { PriceChange, last_day_before_new_price, was_price_on }
import ./last_days { earlier, is_last_day }
import ./lookback { Lookback, Run }
import ./money { Packs, Price }
import ./savings { Pricing }

pub spec fn is_covered(runs: [Run], day: Int) -> Bool {
  any run in runs { run.covers(day) }
}

// Whether two of the offers run on that day.
pub spec fn has_clash(runs: [Run], day: Int) -> Bool { runs.count(run => run.covers(day)) > 1 }

// Returns the offers that run on some day after today, in the order that they begin.
fn still_to_run(runs: [Run], today: DayNumber) -> List<Run> {
  runs.filter(run => (run.last_day else today + 1) > today).sorted_by(run => run.first_day)
}

// Returns the last day before a gap in these offers, or none if they never stop.
pub fn last_day_before_gap(runs: [Run], today: DayNumber) -> Date? {
  claim is_last_day(result, today, day => is_covered(runs, day))

  earliest_first = runs.sorted_by(run => run.first_day)
  var last = today
  for at, run in earliest_first {
    // There's no gap up to `last`, and no run that's been seen could move it on.
    invariant last >= today and every day in today + 1..=last { is_covered(runs, day) }
    invariant every done in earliest_first[..at] { not done.covers(last + 1) }

    if run.first_day <= last + 1 { last = max(last, try run.last_day) }
  }

  Date.from_day_number(last)
}

// Returns the last day before any of these offers runs, or none if they're all over.
fn last_day_before_any_offer(runs: [Run], today: DayNumber) -> Date? {
  claim is_last_day(result, today, day => not is_covered(runs, day))

  next = try still_to_run(runs, today).first()
  Date.from_day_number(max(next.first_day - 1, today))
}

// Returns the last day before two of these offers run at once, or none if they never will.
fn last_day_before_clash(runs: [Run], today: DayNumber) -> Date? {
  claim is_last_day(result, today, day => not has_clash(runs, day))

  coming = still_to_run(runs, today)
  prove every day: Int {
    if day > today { has_clash(runs, day) == has_clash(coming, day) }
  }

  if coming.is_empty() { return none }
  for at in 1..coming.size {
    // Each of those that have been seen ends before the next begins.
    invariant every done in coming[..at - 1] {
      done.last_day is some(last) and last < coming[at - 1].first_day
    }

    invariant every day: Int {
      if day > today { not has_clash(coming[..at], day) }
    }

    begins = max(coming[at].first_day, today + 1)
    if begins <= (coming[at - 1].last_day else begins) { return Date.from_day_number(begins - 1) }
  }

  none
}

// Whether this is the first day after today with two of the offers running, or none if none is.
pub spec fn is_first_clash(clash: Date?, runs: [Run], today: Int) -> Bool {
  opaque
  is_real = if clash is some(date) {
    date.day_number() > today and has_clash(runs, date.day_number())
  }

  is_real and every day: DayNumber {
    if day > today and has_clash(runs, day) { clash is some(date) and date.day_number() <= day }
  }
}

pub fn first_clash(runs: [Run], today: DayNumber) -> Date? {
  claim is_first_clash(result, runs, today)

  eve = try last_day_before_clash(runs, today)
  eve.plus_days(1)
}

// Whether a product has this shelf price on that day, and one offer with these terms, or no offer.
pub spec fn is_sold_on(
  day: Int,
  prices: [PriceChange],
  runs: [Run],
  price: Price,
  offer: Deal?,
) -> Bool {
  was_price_on(prices, price, day)
    and not has_clash(runs, day)
    and is_covered(runs, day) == (offer is not none)
    and every run in runs {
      if run.covers(day) { offer == run.terms }
    }
}

// Returns the day before a product stops being sold as it is today, or none if it never does.
pub fn last_unchanged_day(
  today: DayNumber,
  prices: [PriceChange],
  runs: [Run],
  price: Price,
  offer: Deal?,
) -> Date? {
  proved require was_price_on(prices, price, today)
  proved require prices.all_distinct(change => change.from)
  claim is_last_day(result, today, day => is_sold_on(day, prices, runs, price, offer))

  same = runs.filter(run => offer == run.terms)
  others = runs.filter(run => offer != run.terms)
  offer_ends = if offer is none { none } else { last_day_before_gap(same, today) }
  earlier(
    earlier(last_day_before_new_price(prices, price, today), offer_ends),
    earlier(last_day_before_any_offer(others, today), last_day_before_clash(runs, today)),
  )
}

// Days on which nothing changes add nothing to the lookback, so they leave a "before" total alone.
pub proof fn before_lasts(
  lookback: Lookback,
  pricing: Pricing,
  later: Pricing,
  visit: DayNumber,
  packs: Packs,
) {
  spec then = Lookback { ..lookback, today: visit }

  require lookback.measures(pricing), then.measures(later), later.checkout == pricing.checkout
  require lookback.prices.all_distinct(change => change.from), lookback.today <= visit
  require was_price_on(lookback.prices, pricing.shelf_price, lookback.today)
  require lookback.had_offer(lookback.terms, lookback.today)
  require every day in lookback.today + 1..=visit {
    is_sold_on(day, lookback.prices, lookback.runs, pricing.shelf_price, lookback.terms)
  }

  claim later.basket(packs).before == pricing.basket(packs).before

  // The offer began on the same day, and what counts on a later day already counts today.
  prove every began: Int {
    lookback.began_on(began) == (then.began_on(began) and began <= lookback.today)
  }

  prove every began: Int, day: Int, price: Price, offer: Deal? {
    if lookback.began_on(began) and then.counts(began, day, price, offer) {
      lookback.counts(began, min(day, lookback.today), price, offer)
    }
  }

  prove every began: Int, day: Int, price: Price, offer: Deal? {
    if lookback.counts(began, day, price, offer) { then.counts(began, day, price, offer) }
  }

  prove every began: Int {
    if lookback.began_on(began) {
      lookback.sets_totals_of(pricing, began) and then.sets_totals_of(later, began)
    }
  }

  prove later.basket(packs).before <= pricing.basket(packs).before
  prove every began: Int, day: Int, price: Price, offer: Deal? {
    if lookback.began_on(began) and then.counts(began, day, price, offer) {
      pricing.basket(packs).before <= pricing.checkout.total(price, offer, packs)
    }
  }
}
