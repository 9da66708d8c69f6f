import ./deals { Percent }
import ./money { Price }
import ./savings { PastOffer }
import ./shorthand { amount_off, buy_pay, fixed_price, percent_off, product, range_of, second_item }

test "a second item at half price is only 12% off a $120 shampoo with a $40 rinse" {
  range = range_of(second_item(50), [120, 40])
  expect range.trial(second_item(50)) == Trial { printed: second_item(50), first_short: none }
  expect range.trial(percent_off(25, packs: 2)).printed == percent_off(12, packs: 2)
}

test "a mixed deal has to be true of each product alone too" {
  expect range_of(fixed_price(99, packs: 2), [80, 45]).trial(fixed_price(99, packs: 2))
    == Trial { printed: none, first_short: none }
}

test "the first mix that falls short is in dictionary order, and needn't be the worst" {
  (percent, short) = each(
    (Percent(33), "AAB"),  // It saves 25%.
    (Percent(25), "AAC"),  // It saves 14%.
  )

  trial = range_of(buy_pay(3, 2), [90, 60, 30]).trial(percent_off(percent, packs: 3))
  expect trial.printed == percent_off(14, packs: 3)
  expect trial.first_short.map(mix => spelling(mix)) == short
}

test "free packs are promised at what one pack cost before" {
  // The checkout gives away B's $60, but A was only $55, so A + B saves $25 of that.
  var range = range_of(buy_pay(2, 1), [90, 60])
  range.products[0].reference_price = 55
  expect range.mix_figure(second_item(100), 100, mix_of(range)) == 45
  expect range.mix_figure(buy_pay(2, 1), 1, mix_of(range)) == 0
}

test "a pack that was once free promises nothing, but the mix still has to save" {
  price = each(Price(99), Price(100))
  var range = range_of(fixed_price(price, packs: 2), [100, 60])
  range.products[1].past_offers = [PastOffer { shelf_price: 60, terms: percent_off(100) }]
  expect range.mix_figure(second_item(100), 100, mix_of(range))
    == if price < 100 { 100 } else { none }
}

fn spelling(mix: [Pick]) -> Text {
  mix.map(pick => ["A", "B", "C"][pick.at].repeat(pick.packs)).join("")
}

// One pack of each of the first two products.
fn mix_of(range: Range) -> List<Pick> {
  [pick_of(range.products[0], 0, 1), pick_of(range.products[1], 1, 1)]
}
