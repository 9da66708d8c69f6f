import ./contents { parts_per_basis }
import ./shorthand { buy_pay, percent_off, product }

fn box(pieces: Int, pricing: Pricing) -> Pack {
  Pack { name: "Caja", parts: pieces * parts_per_basis, pricing }
}

// Returns whether the claim holds, and the percentage that's printed, which is 0 if it has none.
fn judged(bigger: Pack, smaller: Pack, percent: Percent?) -> (Bool, Int?) {
  verdict = judge_pack(bigger, PackClaim { smaller, is_name_shared: false, percent })
  (verdict.shortfall is none, verdict.printed.map(printed => printed.percent else 0))
}

test "a true claim is kept, and an inflated one is rounded down" {
  small = box(10, product(50))
  expect judged(box(20, product(80)), small, none) == (true, 0)
  expect judged(box(20, product(80)), small, 20) == (true, 20)
  expect judged(box(20, product(80.01)), small, 20) == (false, 19)
}

test "a saving of under 1% loses its figure, and a tie is no saving" {
  small = box(10, product(50))
  expect judged(box(20, product(99.99)), small, 5) == (false, 0)
  expect judged(box(20, product(100)), small, none) == (false, none)
}

test "offers on either pack count" {
  expect judged(box(20, product(80)), box(10, product(50, buy_pay(3, 2))), none) == (false, none)
  expect judged(box(20, product(100, percent_off(10))), box(10, product(50)), 10) == (true, 10)

  // Someone who buys just one gets no offer.
  expect judged(box(20, product(100, buy_pay(2, 1))), box(10, product(50)), none) == (false, none)
}

test "a pack has to be bigger" {
  expect judged(box(10, product(1)), box(10, product(50)), none) == (false, none)
}
