import ./samples { priced }

fn parts(lines: [Line]) -> Text {
  compared = compare_group(lines)
  "{compared.gap} = {compared.scope} + {compared.quantity} + {compared.price}"
}

test "lines are grouped by area and kind of work" {
  groups = group([
    priced(:contractor, :roof, 12, :sq, 500),
    priced(:contractor, :roof, 8, :sq, 500, "south"),
    priced(:contractor, :decking, 64, :sf, 3),
    priced(:insurer, :tear_off, 1100, :sf, 0.9),
  ])

  expect groups.map((key, found) => "{key.area} {key.work} {found.lines.size}")
    == ["north roofing 2", "south roofing 1", "north decking 1"]
}

test "a roof in one line matches the same roof in three lines and three units" {
  expect parts([
    priced(:contractor, :roof, 9, :sq, 500),
    priced(:insurer, :tear_off, 900, :sf, 1),
    priced(:insurer, :underlayment, 100, :sy, 4.5),
    priced(:insurer, :shingles, 9, :sq, 350),
  ]) == "0.00 = 0.00 + 0.00 + 0.00"
}

// The underlayment is 10% of 6,000. The extra square is 100 to tear off and 350 to shingle, and the
// other eleven cost 10 and 30 more.
test "one group can differ in all three ways" {
  expect parts([
    priced(:contractor, :roof, 12, :sq, 500),
    priced(:insurer, :tear_off, 1100, :sf, 0.9),
    priced(:insurer, :shingles, 11, :sq, 320),
  ]) == "1490.00 = 600.00 + 450.00 + 440.00"
}

test "a side's lines for one task are added together" {
  (first, theirs) =
    (priced(:contractor, :shingles, 4, :sq, 300), priced(:insurer, :shingles, 9, :sq, 300))
  expect parts([first, priced(:contractor, :shingles, 600, :sf, 3), theirs])
    == "300.00 = 0.00 + 300.00 + 0.00"
  expect parts([first, priced(:contractor, :shingles, 1, :ls, 1800), theirs])
    == "300.00 = 0.00 + 0.00 + 300.00"
}

expect parts([]) == "0.00 = 0.00 + 0.00 + 0.00"
