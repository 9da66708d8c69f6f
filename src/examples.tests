// Short ways for tests to write a deal.
import ./deals { AmountOff, BuyPay, Deal, FixedPrice, Percent, PercentOff, SecondItem }
import ./money { Packs, Price }

pub fn percent_off(percent: Percent, packs: Packs = 1) -> Deal {
  :percent_off(PercentOff { percent, packs })
}

pub fn amount_off(amount: Price, packs: Packs = 1) -> Deal {
  :amount_off(AmountOff { amount, packs })
}

pub fn second_item(percent: Percent) -> Deal { :second_item(SecondItem { percent }) }
pub fn buy_pay(buy: Packs, pay: Packs) -> Deal { :buy_pay(BuyPay { buy, pay }) }
pub fn fixed_price(price: Price, packs: Packs = 1) -> Deal { :price(FixedPrice { price, packs }) }
