// Amounts of Mexican pesos. The upper limits are far above a pharmacy's, and are there so that no
// sum or product can overflow.

pub type Pesos = Decimal(2)
pub const max_price: Pesos = 10_000_000
pub type Price = Pesos where 0.01 <= it <= max_price

// How many packs of one product are in a basket.
pub type Packs = Int where 1 <= it <= 100

// What a basket costs: at most 100 packs at the highest price, rounded up by a peso.
pub type Total = Pesos where 0 <= it <= 1_000_000_001

pub fn show(amount: Pesos) -> Text { "${amount.text().with_commas()}" }

expect show(1234.5) == "$1,234.50"
expect show(0.05) == "$0.05"
expect show(1_000_000_001) == "$1,000,000,001.00"
