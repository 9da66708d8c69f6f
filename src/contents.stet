// What a pack holds, in a form that can be compared between packs.
import json { Json }

// Unit prices are given for one basis of a measure.
pub table Measure | basis: Str {
  weight          | "100 g"
  volume          | "100 ml"
  length          | "metro"
  pieces          | "pieza"
  doses           | "dosis"
}

// A part is a hundred-thousandth of a basis, so that every amount is a whole number of them.
pub const parts_per_basis = 100_000
pub type Parts = Int where 1 <= it <= 10_000_000_000

pub table Unit | measure: Measure | parts_per_thousandth: Int {
  g            | :weight          | 1
  kg           | :weight          | 1000
  ml           | :volume          | 1
  l            | :volume          | 1000
  m            | :length          | 100
  piece        | :pieces          | 100
  dose         | :doses           | 100
}

pub type Thousandths = Decimal(3)
pub type Amount = Thousandths where 0.001 <= it <= 1_000_000
pub type Count = Int where 1 <= it <= 1_000_000

// A multipack of three 90 g bars has a count of 3 and an amount of 90.
pub data Contents { count: Count = 1, amount: Amount, unit: Unit }
pub Contents is Json

// The words that a label has after "por", and how many thousandths of the unit they mean.
spec fn printed_basis(unit: Unit) -> (Str, Int) {
  match unit {
    :g => ("100 g", 100_000)
    :kg => ("100 g", 100)
    :ml => ("100 ml", 100_000)
    :l => ("100 ml", 100)
    :m => ("metro", 1000)
    :piece => ("pieza", 1000)
    :dose => ("dosis", 1000)
  }
}

claim every unit: Unit { unit.measure.basis == printed_basis(unit).0 }

// Returns none if the pack holds more than 100,000 times the basis.
pub fn Contents.parts(self) -> Parts? {
  spec per_basis = printed_basis(@unit).1
  claim match result {
    some(parts) => parts * per_basis == @count * @amount.units * parts_per_basis
    none => @count * @amount.units > 100_000 * per_basis
  }

  Parts.of(@count * @amount.units * @unit.parts_per_thousandth)
}

test "every unit is converted to parts of its basis" {
  (contents, bases) = each(
    (Contents { count: 4, amount: 50, unit: :g }, 2),
    (Contents { amount: 1.2, unit: :kg }, 12),
    (Contents { amount: 700, unit: :ml }, 7),
    (Contents { amount: 0.7, unit: :l }, 7),
    (Contents { count: 2, amount: 2.5, unit: :m }, 5),
    (Contents { amount: 30, unit: :piece }, 30),
    (Contents { amount: 200, unit: :dose }, 200),
  )

  expect contents.parts() == bases * parts_per_basis
}

expect Contents { count: 1_000_000, amount: 1_000_000, unit: :kg }.parts() is none
