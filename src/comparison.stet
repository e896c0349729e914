// Separates the gap between two estimates into scope, quantity and price.
import json { Json }
import sql { Row }
import ./line { Exact }
import ./money { Usd }
import ./units { Measured }

// What the two sides ask for a task, a group or a whole claim, and why they differ. A difference is
// positive if the contractor's amount is the higher one.
pub type Comparison {
  pub readonly contractor: Usd,
  pub readonly insurer: Usd,
  pub readonly gap: Usd,
  pub readonly scope: Usd,
  pub readonly quantity: Usd,
  pub readonly price: Usd,
}
  claim @gap == @contractor - @insurer
  claim @scope + @quantity + @price == @gap

pub Comparison is Json
pub Comparison is Row

pub fn Comparison.zero() -> Comparison {
  Comparison { contractor: 0, insurer: 0, gap: 0, scope: 0, quantity: 0, price: 0 }
}

pub fn Comparison.plus(self, other: Comparison) -> Comparison {
  Comparison {
    contractor: @contractor + other.contractor,
    insurer: @insurer + other.insurer,
    gap: @gap + other.gap,
    scope: @scope + other.scope,
    quantity: @quantity + other.quantity,
    price: @price + other.price,
  }
}

pub fn total(parts: [Comparison]) -> Comparison {
  claim result.contractor == parts.sum(part => part.contractor)
  claim result.insurer == parts.sum(part => part.insurer)
  claim result.scope == parts.sum(part => part.scope)
  claim result.quantity == parts.sum(part => part.quantity)
  claim result.price == parts.sum(part => part.price)

  var sum = Comparison.zero()
  for part in parts { sum = sum.plus(part) }
  sum
}

// All that one side lists for one basic task in one group, which may cover a whole and its parts.
pub data Tally {
  quantity: Measured?,  // There's none if it's all lump sums.
  exact: Exact,         // What that quantity costs, before any rounding.
  amount: Usd,
  lump_sums: Usd = 0,  // The part of the amount that isn't measured.
}

// Compares one basic task. A side's tally is none if it doesn't list the task.
pub fn compare(contractor: Tally?, insurer: Tally?) -> Comparison {
  claim result.contractor == (contractor?.amount else 0)
  claim result.insurer == (insurer?.amount else 0)
  claim result.price.units == cents_of_price(contractor, insurer)

  // Work that only one side lists is all scope, and work that both list has none.
  claim if contractor is none or insurer is none {
    result.quantity == 0 and result.price == 0
  } else {
    result.scope == 0
  }

  // Equal measurements give no difference in quantity, so any cent from rounding is then price.
  // With unequal ones, equal unit prices leave only the lump sums to differ in price.
  claim if contractor is some(ours) and insurer is some(theirs) {
    if ours.quantity is some(a) and theirs.quantity is some(b) and a != b {
      if ours.exact.units * b.units == theirs.exact.units * a.units {
        result.price == ours.lump_sums - theirs.lump_sums
      }
    } else {
      result.quantity == 0
    }
  }

  // Otherwise the price is what the two average prices make of the quantity that both sides list,
  // to the nearest cent, and the difference in lump sums.
  claim if contractor is some(ours) and insurer is some(theirs) {
    if ours.quantity is some(a) and theirs.quantity is some(b) and a != b {
      is_price_difference(
        result.price.units - (ours.lump_sums.units - theirs.lump_sums.units),
        ours.exact.units,
        a.units,
        theirs.exact.units,
        b.units,
      )
    }
  }

  (asked, allowed) = (contractor?.amount else 0, insurer?.amount else 0)
  gap = asked - allowed
  unexplained = Comparison {
    contractor: asked,
    insurer: allowed,
    gap,
    scope: gap,
    quantity: 0,
    price: 0,
  }

  ours = contractor else return unexplained
  theirs = insurer else return unexplained
  price = price_difference(ours, theirs)
  Comparison { ..unexplained, scope: 0, quantity: gap - price, price }
}

// The difference in price for one basic task, for claims that add it up over a group.
pub spec fn cents_of_price(contractor: Tally?, insurer: Tally?) -> Int {
  ours = contractor else return 0
  theirs = insurer else return 0
  if ours.quantity is some(a) and theirs.quantity is some(b) and a != b {
    common = min(a.units, b.units)
    millionths = (ours.exact.units * common).floor_div(a.units)
      - (theirs.exact.units * common).floor_div(b.units)
    measured = if millionths < 0 {
      -((5000 - millionths) / 10_000)
    } else {
      (5000 + millionths) / 10_000
    }

    return measured + ours.lump_sums.units - theirs.lump_sums.units
  }

  ours.amount.units - theirs.amount.units
}

// Whether `cents` is `min(a, b) * (ours / a - theirs / b)`, to within half a cent and a millionth
// of a dollar. `ours` and `theirs` are in millionths, and both sides are multiplied by `a * b`.
spec fn is_price_difference(cents: Int, ours: Int, a: Int, theirs: Int, b: Int) -> Bool {
  error = cents * 10_000 * a * b - min(a, b) * (ours * b - theirs * a)
  -5001 * a * b < error < 5001 * a * b
}

// What the two unit prices make of the quantity that both sides list. That leaves the extra
// quantity to be valued at the price of the side that lists it. A lump sum has no measurement to
// dispute, so it differs only in price.
fn price_difference(contractor: Tally, insurer: Tally) -> Usd {
  claim result.units == cents_of_price(contractor, insurer)
  claim if contractor.quantity is some(a) and insurer.quantity is some(b) and a != b {
    is_price_difference(
      result.units - (contractor.lump_sums.units - insurer.lump_sums.units),
      contractor.exact.units,
      a.units,
      insurer.exact.units,
      b.units,
    )
  }

  if contractor.quantity is some(ours) and insurer.quantity is some(theirs) and ours != theirs {
    common = min(ours, theirs)
    exact = part_of(contractor.exact, common, ours) - part_of(insurer.exact, common, theirs)
    price = Usd.from_decimal(exact, :half_up) else panic("fewer places always fit")
    proof rounds_to_price(
      price,
      contractor.exact.units,
      ours.units,
      insurer.exact.units,
      theirs.units,
      part_of(contractor.exact, common, ours).units,
      part_of(insurer.exact, common, theirs).units,
    )
    return price + contractor.lump_sums - insurer.lump_sums
  }

  contractor.amount - insurer.amount
}

fn part_of(value: Exact, part: Measured, whole: Measured) -> Exact {
  require part <= whole
  claim result.units == (value.units * part.units).floor_div(whole.units)
  claim 0 <= value.units * part.units - result.units * whole.units < whole.units
  claim every exact: Int {
    if exact * whole.units == value.units * part.units { result.units == exact }
  }

  value.mul_div(part.units, whole.units, :floor) else panic("a part is no more than the whole")
}

// `x` and `y` are each side's amount for the common quantity, rounded down.
proof fn rounds_to_price(price: Usd, ours: Int, a: Int, theirs: Int, b: Int, x: Int, y: Int) {
  require a > 0 and b > 0
  require 0 <= ours * min(a, b) - x * a < a and 0 <= theirs * min(a, b) - y * b < b
  require -5000 <= price.units * 10_000 - (x - y) <= 5000
  claim is_price_difference(price.units, ours, a, theirs, b)
}
