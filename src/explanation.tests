import ./line { Line, LineQuantity }
import ./money { LineAmount }
import ./samples { Sample, priced }
import ./side { Side }

fn shingles(lines: [Line]) -> List<Text> { explain(grouping.listings_of(lines)["shingles"], :sf) }

test "scope names the side that lists the task" {
  expect shingles([priced(:insurer, :shingles, 1, :sq, 1)]) == ["Scope: only the insurer lists it."]
  expect shingles([priced(:contractor, :roof, 1, :sq, 1)])
    == ["Scope: only the contractor lists it."]
}

test "quantities and prices are given in one unit" {
  expect shingles([
    priced(:contractor, :roof, 12, :sq, 500),
    priced(:insurer, :shingles, 10, :sq, 387.45),
  ])
    == [
      "Quantity: the contractor measures 1,200 sf and the insurer 1,000 sf, which puts the contractor $700.00 higher.",
      "Price: the contractor asks $3.50/sf and the insurer allows $3.8745/sf, which puts the contractor $374.50 lower.",
    ]
}

test "a lump sum is called that" {
  expect shingles([
    priced(:contractor, :shingles, 1, :ls, 4000),
    priced(:insurer, :shingles, 10, :sq, 300),
  ])
    == [
      "Price: the contractor asks a lump sum of $4,000.00 and the insurer allows $3.00/sf, which puts the contractor $1,000.00 higher.",
    ]
}

test "there's nothing to explain if the sides only differ in units" {
  expect shingles([
    priced(:contractor, :shingles, 9, :sq, 300),
    priced(:insurer, :shingles, 100, :sy, 27),
  ]).is_empty()
}

test "measured work isn't called a lump sum because it has one beside it" {
  expect shingles([
    priced(:contractor, :shingles, 20, :sq, 300),
    priced(:contractor, :shingles, 1, :ls, 50),
    priced(:insurer, :shingles, 10, :sq, 300),
  ])
    == [
      "Quantity: the contractor measures 2,000 sf and the insurer 1,000 sf, which puts the contractor $3,000.00 higher.",
      "Price: the contractor asks a lump sum of $50.00 and the insurer allows no lump sum, which puts the contractor $50.00 higher.",
    ]
}

test "unit prices and lump sums are both given, even if they cancel out" {
  expect shingles([
    priced(:contractor, :shingles, 10, :sq, 310),
    priced(:contractor, :shingles, 1, :ls, 50),
    priced(:insurer, :shingles, 10, :sq, 300),
    priced(:insurer, :shingles, 1, :ls, 150),
  ])
    == [
      "Price: the contractor asks $3.10/sf and the insurer allows $3.00/sf, which puts the contractor $100.00 higher.",
      "Price: the contractor asks a lump sum of $50.00 and the insurer allows a lump sum of $150.00, which puts the contractor $100.00 lower.",
    ]
}

// Each of the insurer's lines is 1,753.445, which is rounded up.
test "a cent from rounding isn't blamed on two equal prices" {
  half = priced(:insurer, :shingles, 6.1, :sq, 287.45)
  expect shingles([priced(:contractor, :shingles, 12.2, :sq, 287.45), half, half]) == [
    "Price: the contractor asks $2.8745/sf and the insurer allows $2.8745/sf, but fractions of a cent put the contractor $0.01 lower.",
  ]
}

// There are few values, so that they often meet, and most leave a fraction of a cent.
type Choice = Int where 0 <= it <= 3
data Draft { is_bundle: Bool, quantity: Choice, unit: Choice, price: Choice }
type Drafts = List<Draft> where 1 <= it.size <= 3

fn Draft.line(self, side: Side) -> Line {
  quantities: [LineQuantity] = [0.01, 0.5, 6.1, 12.2]
  units: [Unit] = [:sq, :sq, :sf, :ls]
  prices: [LineAmount] = [287.45, 287.45, 410.64, 0.05]
  sample: Sample = if @is_bundle { :roof } else { :shingles }
  priced(side, sample, quantities[@quantity], units[@unit], prices[@price])
}

// The first number after some words, in ten-thousandths.
fn figure_after(words: Str, text: Str) -> Int? {
  word = try (try text.cut_text(words).1).words().first()
  (try Rate.read(word.cut('/').0.trim_chars(ascii_set("$),.")).replace(",", ""))).units
}

fn measured(lines: [Line]) -> List<Line> { lines.filter(line => line.unit is not :ls) }

// In ten-thousandths. Beside measured lines, lump sums that come to nothing aren't given.
fn lump_sums(lines: [Line]) -> Int? {
  lumps = lines.filter(line => line.unit is :ls).flat_map(line => line.shares())
  cents = lumps.filter(share => share.task == "shingles").sum(share => share.amount.units)
  if cents == 0 and not measured(lines).is_empty() { none } else { 100 * cents }
}

// Checks what a sentence says of a difference. `lead` is how far the first of its two figures is
// above the second, if they can be compared.
fn expect_effect(sentence: Str, difference: Usd, lead: Int?) {
  size = figure_after("put the contractor", sentence.replace("puts", "put"))
  expect size == some(100 * difference.abs().units)
  expect sentence.ends_with("lower.") == (difference < 0)
  is_due_to_figures =
    difference == 0 or (lead else difference.units).sign() == difference.units.sign()
  expect sentence.contains("which puts") == is_due_to_figures

  // Rounding gives at most a cent and a half on each of six lines, and a hundredth of a cent on
  // each of 3,660 square feet.
  expect is_due_to_figures or difference.abs() <= 0.46
}

fn lead(ours: Int?, theirs: Int?) -> Int? { (try ours) - (try theirs) }

fn expect_explained(ours: [Line], theirs: [Line]) {
  compared = grouping.listings_of(ours + theirs)["shingles"].compare()
  sentences = shingles(ours + theirs)

  if sentences.first_where(each => each.starts_with("Quantity:")) is some(said) {
    measures = lead(figure_after("measures", said), figure_after("the insurer", said))
    expect measures is not none
    expect_effect(said, compared.quantity, measures)
  } else {
    expect compared.quantity == 0
  }

  if sentences.first_where(each => each.starts_with("Price:")) is some(said) {
    expect_price(said, ours, theirs, compared.price)
  } else {
    expect compared.price == 0
  }
}

fn expect_price(said: Str, ours: [Line], theirs: [Line], difference: Usd) {
  [asks, allows] = said.split_text(" and ") else panic("it names both sides")
  expect figure_after("lump sum of", asks) == lump_sums(ours)
  expect figure_after("lump sum of", allows) == lump_sums(theirs)
  rates = lead(figure_after("asks", asks), figure_after("allows", allows))
  expect_effect(said, difference, if said.contains("lump sum") { none } else { rates })
}

test "each difference is explained, in words that are true of the lines" (
  our_drafts: Drafts,
  their_drafts: Drafts,
) {
  ours = our_drafts.map(draft => draft.line(:contractor))
  theirs = their_drafts.map(draft => draft.line(:insurer))
  if measured(ours).is_empty() or measured(theirs).is_empty() {
    return expect_explained(ours, theirs)
  }

  // Measured lines are explained as they would be alone, and then any difference in lump sums.
  expect_explained(measured(ours), measured(theirs))
  var sentences = shingles(ours + theirs)
  difference = Usd.units(((lump_sums(ours) else 0) - (lump_sums(theirs) else 0)) / 100)
  if difference != 0 {
    expect_price(sentences.pop() else "", ours, theirs, difference)
  }

  expect sentences == shingles(measured(ours + theirs))
}

const slopes: List<Text> = ["north", "south", "west"]

fn parts_named(lines: [Line]) -> List<Text> {
  name_parts(places_of(lines)["shingles"], "roof", slopes)
}

test "each side's own parts are named, even if the totals are equal" {
  expect parts_named([
    priced(:contractor, :roof, 6, :sq, 500, "west"),
    priced(:contractor, :shingles, 6, :sq, 350, "north"),
    priced(:insurer, :shingles, 12, :sq, 350, "south"),
    priced(:insurer, :tear_off, 12, :sq, 100, "roof"),
  ])
    == [
      "Parts: only the contractor lists it for north, west.",
      "Parts: only the insurer lists it for south.",
    ]
}

type Place = north | south | west | roof

test "a part is named exactly when both sides list the task, and only one of them for that part" (
  listed: List<(Side, Place, Sample)>,
) {
  lines = listed.map(((side, place, sample)) => priced(side, sample, 1, :sq, 1, place.name))
  with_task = listed.filter(each => each.2 is :roof | :shingles)
  if with_task.is_empty() { return }
  sentences = parts_named(lines)
  for side in Side.all {
    for slope in slopes {
      here = with_task.filter(each => each.1 is :roof or each.1.name == slope)
      is_alone = not here.is_empty() and here.all(each => each.0 == side)
      expect sentences.any(sentence => sentence.contains(side.name) and sentence.contains(slope))
        == (is_alone and with_task.any(each => each.0 != side))
    }
  }
}
