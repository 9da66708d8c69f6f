// The kinds of deal. The same words serve for an offer's terms, which the checkout applies, and for
// an advertised claim, which is tested against what the checkout then charges.
import json { Json }
import ./money { Packs, Price }

pub type Percent = Int where 1 <= it <= 100

pub type Deal =
  | percent_off(PercentOff)
  | amount_off(AmountOff)
  | second_item(SecondItem)
  | buy_pay(BuyPay)
  | price(FixedPrice)

pub data PercentOff { percent: Percent, packs: Packs = 1 }
pub data AmountOff { amount: Price, packs: Packs = 1 }  // The amount comes off each set of packs.
pub data SecondItem { percent: Percent }
pub data BuyPay { buy: Packs, pay: Packs } where pay < buy, "pay must be less than buy"
pub data FixedPrice { price: Price, packs: Packs = 1 }

pub Deal is Json { tag = :member("type") }

// How many packs make one set, which is the smallest basket that qualifies.
pub fn Deal.packs(self) -> Packs {
  match self {
    :percent_off(deal) => deal.packs
    :amount_off(deal) => deal.packs
    :second_item(_) => 2
    :buy_pay(deal) => deal.buy
    :price(deal) => deal.packs
  }
}
