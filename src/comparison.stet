// Separates the gap between two estimates into scope, quantity and price.
import json { Json }
import sql { Row }
import ./line { Exact }
import ./money { Usd }
import ./units { Measured }

// What the two sides ask for a task, a group or a whole claim, and why they differ. A difference is
// positive if the contractor's amount is the higher one.
pub type Comparison {
  pub readonly contractor: Usd,
  pub readonly insurer: Usd,
  pub readonly gap: Usd,
  pub readonly scope: Usd,
  pub readonly quantity: Usd,
  pub readonly price: Usd,
}
  claim @gap == @contractor - @insurer
  claim @scope + @quantity + @price == @gap

pub Comparison is Json
pub Comparison is Row

pub fn Comparison.zero() -> Comparison {
  Comparison { contractor: 0, insurer: 0, gap: 0, scope: 0, quantity: 0, price: 0 }
}

pub fn Comparison.plus(self, other: Comparison) -> Comparison {
  Comparison {
    contractor: @contractor + other.contractor,
    insurer: @insurer + other.insurer,
    gap: @gap + other.gap,
    scope: @scope + other.scope,
    quantity: @quantity + other.quantity,
    price: @price + other.price,
  }
}

pub fn total(parts: [Comparison]) -> Comparison {
  claim result.contractor == parts.sum(part => part.contractor)
  claim result.insurer == parts.sum(part => part.insurer)
  claim result.scope == parts.sum(part => part.scope)
  claim result.quantity == parts.sum(part => part.quantity)
  claim result.price == parts.sum(part => part.price)

  var sum = Comparison.zero()
  for part in parts { sum = sum.plus(part) }
  sum
}

// All that one side lists for one basic task in one area.
pub data Tally {
  quantity: Measured?,  // There's none if any of it is a lump sum.
  exact: Exact,
  amount: Usd,
}

// Compares one basic task. A side's tally is none if it doesn't list the task.
pub fn compare(contractor: Tally?, insurer: Tally?) -> Comparison {
  claim result.contractor == (contractor?.amount else 0)
  claim result.insurer == (insurer?.amount else 0)

  // Work that only one side lists is all scope, and work that both list has none.
  claim if contractor is none or insurer is none {
    result.quantity == 0 and result.price == 0
  } else {
    result.scope == 0
  }

  // Sides aren't told that they disagree on a measurement or on a unit price that they agree on.
  claim if contractor is some(ours) and insurer is some(theirs) {
    if ours.quantity is some(a) and theirs.quantity is some(b) and a != b {
      if ours.exact.units * b.units == theirs.exact.units * a.units { result.price == 0 }
    } else {
      result.quantity == 0
    }
  }

  (asked, allowed) = (contractor?.amount else 0, insurer?.amount else 0)
  gap = asked - allowed
  unexplained = Comparison {
    contractor: asked,
    insurer: allowed,
    gap,
    scope: gap,
    quantity: 0,
    price: 0,
  }

  ours = contractor else return unexplained
  theirs = insurer else return unexplained
  price = price_difference(ours, theirs)
  Comparison { ..unexplained, scope: 0, quantity: gap - price, price }
}

// What the two unit prices make of the quantity that both sides list. That leaves the extra
// quantity to be valued at the price of the side that lists it. A lump sum has no measurement to
// dispute, so it differs only in price.
fn price_difference(contractor: Tally, insurer: Tally) -> Usd {
  if contractor.quantity is some(ours) and insurer.quantity is some(theirs) and ours != theirs {
    common = min(ours, theirs)
    exact = part_of(contractor.exact, common, ours) - part_of(insurer.exact, common, theirs)
    return Usd.from_decimal(exact, :half_up) else panic("fewer places always fit")
  }

  contractor.amount - insurer.amount
}

fn part_of(value: Exact, part: Measured, whole: Measured) -> Exact {
  require part <= whole
  claim every exact: Int {
    if exact * whole.units == value.units * part.units { result.units == exact }
  }

  value.mul_div(part.units, whole.units, :floor) else panic("a part is no more than the whole")
}
