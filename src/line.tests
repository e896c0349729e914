import ./samples { priced }

test "a line is rounded to the nearest cent, and up from half a cent" {
  expect priced(:insurer, :shingles, 12.33, :sq, 287.45).amount() == 3544.26
  expect priced(:insurer, :shingles, 0.5, :sf, 0.01).amount() == 0.01
  expect priced(:insurer, :shingles, 0.49, :sf, 0.01).amount() == 0
  expect priced(:insurer, :shingles, 1_000_000, :sq, 100).amount() == 100_000_000
}

test "each part of a bundle has the whole measurement, and its share of the price" {
  shares = priced(:contractor, :roof, 12.5, :sq, 400.01).shares()
  expect shares.map(share => "{share.task} {share.amount}")
    == ["tear-off 1000.03", "underlayment 500.01", "shingles 3500.09"]
  expect shares.all(share => share.quantity == some(1250))
  expect shares[0].exact == 1000.025
}

test "quantities are converted to the base unit, and a lump sum has none" {
  expect priced(:insurer, :shingles, 10.01, :sy, 1).shares()[0].quantity == some(90.09)
  expect priced(:insurer, :shingles, 1, :ls, 5000).shares()[0].quantity is none
}
