import ./line { Line }
import ./samples { priced }

fn shingles(lines: [Line]) -> List<Text> { explain(grouping.listings_of(lines)["shingles"], :sf) }

test "scope names the side that lists the task" {
  expect shingles([priced(:insurer, :shingles, 1, :sq, 1)]) == ["Scope: only the insurer lists it."]
  expect shingles([priced(:contractor, :roof, 1, :sq, 1)])
    == ["Scope: only the contractor lists it."]
}

test "quantities and prices are given in one unit" {
  expect shingles([
    priced(:contractor, :roof, 12, :sq, 500),
    priced(:insurer, :shingles, 10, :sq, 387.45),
  ])
    == [
      "Quantity: the contractor measures 1,200 sf and the insurer 1,000 sf, which puts the contractor $700.00 higher.",
      "Price: the contractor asks $3.50/sf and the insurer allows $3.8745/sf, which puts the contractor $374.50 lower.",
    ]
}

test "a lump sum is called that" {
  expect shingles([
    priced(:contractor, :shingles, 1, :ls, 4000),
    priced(:insurer, :shingles, 10, :sq, 300),
  ])
    == [
      "Price: the contractor asks a lump sum of $4,000.00 and the insurer allows $3.00/sf, which puts the contractor $1,000.00 higher.",
    ]
}

test "there's nothing to explain if the sides only differ in units" {
  expect shingles([
    priced(:contractor, :shingles, 9, :sq, 300),
    priced(:insurer, :shingles, 100, :sy, 27),
  ]).is_empty()
}

test "measured work isn't called a lump sum because it has one beside it" {
  expect shingles([
    priced(:contractor, :shingles, 20, :sq, 300),
    priced(:contractor, :shingles, 1, :ls, 50),
    priced(:insurer, :shingles, 10, :sq, 300),
  ])
    == [
      "Price: the contractor asks $6,050.00 (including a lump sum of $50.00) and the insurer allows $3.00/sf, which puts the contractor $3,050.00 higher.",
    ]
}

// Each of the insurer's lines is 1,753.445, which is rounded up.
test "a cent from rounding isn't blamed on two equal prices" {
  half = priced(:insurer, :shingles, 6.1, :sq, 287.45)
  expect shingles([priced(:contractor, :shingles, 12.2, :sq, 287.45), half, half]) == [
    "Price: the contractor asks $2.8745/sf and the insurer allows $2.8745/sf, but fractions of a cent put the contractor $0.01 lower.",
  ]
}
