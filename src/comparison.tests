import ./units { Quantity }

type Hundredths = Int where 1 <= it <= 10_000_000
type Cents = Int where 0 <= it <= 100_000

fn tally(quantity: Hundredths, unit_price: Cents) -> Tally? {
  Tally {
    quantity: Quantity.units(quantity),
    exact: Exact.units(quantity * unit_price * 100),
    amount: Usd.units((quantity * unit_price + 50) / 100),
  }
}

fn Comparison.parts(self) -> Text { "{@scope} {@quantity} {@price}" }

test "work that only one side lists is a difference in scope" {
  expect compare(tally(100_00, 3_00), none).parts() == "300.00 0.00 0.00"
  expect compare(none, tally(100_00, 3_00)).parts() == "-300.00 0.00 0.00"
}

test "extra quantity is valued at the price of the side that lists it" {
  expect compare(tally(120_00, 3_00), tally(100_00, 2_50)).parts() == "0.00 60.00 50.00"
  expect compare(tally(100_00, 3_00), tally(120_00, 2_50)).parts() == "0.00 -50.00 50.00"
}

test "rounding a line doesn't show up as a difference in price" {
  expect compare(tally(1000_00, 1_49), tally(1, 1_49)).parts() == "0.00 1489.99 0.00"
}

test "a lump sum differs only in price" {
  lump_sum = Tally { quantity: none, exact: 0, amount: 400, lump_sums: 400 }
  expect compare(lump_sum, tally(100_00, 2_50)).parts() == "0.00 0.00 150.00"
}

test "the price difference is the textbook's, and favors neither side" (
  ours: Hundredths,
  our_price: Cents,
  theirs: Hundredths,
  their_price: Cents,
) {
  forward = compare(tally(ours, our_price), tally(theirs, their_price))
  backward = compare(tally(theirs, their_price), tally(ours, our_price))
  expect forward.price == -backward.price and forward.quantity == -backward.quantity

  // Equal quantities leave the rounding of both lines in the price.
  error = forward.price.units * 100 - min(ours, theirs) * (our_price - their_price)
  expect error.abs() <= if ours == theirs { 99 } else { 50 }
}
