import ./samples { priced }

test "a line is rounded to the nearest cent, and up from half a cent" {
  expect priced(:insurer, :shingles, 12.33, :sq, 287.45).amount() == 3544.26
  expect priced(:insurer, :shingles, 0.5, :sf, 0.01).amount() == 0.01
  expect priced(:insurer, :shingles, 0.49, :sf, 0.01).amount() == 0
  expect priced(:insurer, :shingles, 1_000_000, :sq, 100).amount() == 100_000_000
}

test "each part of a bundle has the whole measurement, and its share of the price" {
  shares = priced(:contractor, :roof, 12.5, :sq, 400.01).shares()
  expect shares.map(share => "{share.task} {share.amount}")
    == ["tear-off 1000.03", "underlayment 500.01", "shingles 3500.09"]
  expect shares.all(share => share.quantity == some(1250))
  expect shares[0].exact == 1000.025
}

test "quantities are converted to the base unit, and a lump sum has none" {
  expect priced(:insurer, :shingles, 10.01, :sy, 1).shares()[0].quantity == some(90.09)
  expect priced(:insurer, :shingles, 1, :ls, 5000).shares()[0].quantity is none
}

fn in_base_unit(quantity: LineQuantity, unit: Unit) -> Measured? {
  priced(:insurer, :shingles, quantity, unit, 1).shares()[0].quantity
}

test in_base_unit {
  2.5, :sf  => 2.5
  2.5, :sy  => 22.5
  2.5, :sq  => 250
  2.5, :lf  => 2.5
  2.5, :cf  => 2.5
  2.5, :cy  => 67.5
  2.5, :ea  => 2.5
  2.5, :hr  => 2.5
  2.5, :day => 60
  2.5, :ls  => none
}

fn roof_shares(price: LineAmount) -> List<Usd> {
  priced(:insurer, :roof, 1, :ls, price).shares().map(share => share.amount)
}

// The parts are 20, 10 and 70 percent.
test "a bundle's spare cents go to the parts that lost the most, or to the earlier of two" {
  expect roof_shares(0.01) == [0, 0, 0.01]
  expect roof_shares(0.03) == [0.01, 0, 0.02]
  expect roof_shares(0.05) == [0.01, 0.01, 0.03]
  expect roof_shares(0.09) == [0.02, 0.01, 0.06]
}
