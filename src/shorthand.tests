// Short ways for tests to write a deal or a product.
import ./checkout { Checkout }
import ./deals { AmountOff, BuyPay, Deal, FixedPrice, Percent, PercentOff, SecondItem }
import ./money { Packs, Price }
import ./ranges { Range }
import ./savings { Pricing }

pub fn percent_off(percent: Percent, packs: Packs = 1) -> Deal {
  :percent_off(PercentOff { percent, packs })
}

pub fn amount_off(amount: Price, packs: Packs = 1) -> Deal {
  :amount_off(AmountOff { amount, packs })
}

pub fn second_item(percent: Percent) -> Deal { :second_item(SecondItem { percent }) }
pub fn buy_pay(buy: Packs, pay: Packs) -> Deal { :buy_pay(BuyPay { buy, pay }) }
pub fn fixed_price(price: Price, packs: Packs = 1) -> Deal { :price(FixedPrice { price, packs }) }

// A product whose price hasn't changed.
pub fn product(price: Price, offer: Deal? = none, checkout: Checkout = Checkout {}) -> Pricing {
  Pricing { sku: "A", checkout, shelf_price: price, reference_price: price, offer }
}

// Products with these prices, all in one mixing offer.
pub fn range_of(terms: Deal, prices: [Price], checkout: Checkout = Checkout {}) -> Range {
  products = prices.map(price => product(price, terms, checkout))
  Range { checkout, terms, products, had_other_offer: false }
}
