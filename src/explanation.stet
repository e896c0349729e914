// Says in words why two estimates differ on a basic task.
import ./comparison { Tally }
import ./grouping { Listing }
import ./line { Line }
import ./money { Usd }
import ./side { Side }
import ./units { Measured, Unit }

// Returns a sentence for each kind of difference that there is. `unit` is the task's base unit.
pub fn explain(listing: Listing, unit: Unit) -> List<Text> {
  ours = listing.contractor else return ["Scope: only the insurer lists it."]
  theirs = listing.insurer else return ["Scope: only the contractor lists it."]
  compared = listing.compare()
  if ours.quantity is some(a) and theirs.quantity is some(b) {
    var sentences = List<Text>()
    if a != b {
      measures = "the contractor measures {measure(a, unit)} and the insurer {measure(b, unit)}"
      sentences.push("Quantity: {measures}, {effect(compared.quantity, (a - b).units)}.")
    }

    lump_sums = ours.lump_sums - theirs.lump_sums
    from_rates = compared.price - lump_sums
    if from_rates != 0 {
      (asked, allowed) = (rate(ours, a), rate(theirs, b))
      lead = (asked - allowed).units
      sentences.push(prices(per_unit(asked, unit), per_unit(allowed, unit), from_rates, lead))
    }

    if lump_sums != 0 {
      sentences.push(prices(lump_sum(ours), lump_sum(theirs), lump_sums, lump_sums.units))
    }

    return sentences
  }

  if compared.price == 0 { return [] }
  [prices(whole_price(ours, unit), whole_price(theirs, unit), compared.price, compared.gap.units)]
}

// The areas in which each side lists one basic task.
pub data Places { contractor: Set<Text> = Set(), insurer: Set<Text> = Set() }

// Returns them by the code of each basic task.
pub fn places_of(lines: [Line]) -> Map<Text, Places> {
  var places = Map<Text, Places>()
  for line in lines {
    for part in line.task.parts {
      edit found = places.get_or_insert(part.task, Places {})
      match line.side {
        :contractor => found.contractor.add(line.area)
        :insurer => found.insurer.add(line.area)
      }
    }
  }

  places
}

// Names the parts of a whole that only one side lists a task for, if both sides list it at all. The
// totals hide those, since their money counts as quantity or price.
pub fn name_parts(places: Places, whole: Str, parts: [Text]) -> List<Text> {
  if places.contractor.is_empty() or places.insurer.is_empty() { return [] }
  only_by(:contractor, places.contractor, places.insurer, whole, parts)
    + only_by(:insurer, places.insurer, places.contractor, whole, parts)
}

// A line on the whole is for every part.
fn only_by(side: Side, own: Set<Text>, others: Set<Text>, whole: Str, parts: [Text]) -> List<Text> {
  if others.has(whole) { return [] }
  is_everywhere = own.has(whole)
  alone = parts.filter(part => (is_everywhere or own.has(part)) and not others.has(part))
  if alone.is_empty() { return [] }
  ["Parts: only the {side.name} lists it for {alone.join(", ")}."]
}

fn prices(asked: Str, allowed: Str, difference: Usd, lead: Int) -> Text {
  "Price: the contractor asks {asked} and the insurer allows {allowed}, {effect(difference, lead)}."
}

fn measure(quantity: Measured, unit: Unit) -> Text {
  "{quantity.text().without_trailing_zeros().with_commas()} {unit.name}"
}

// A price by the square has four places when it's by the square foot.
type Rate = Decimal(4)

fn rate(tally: Tally, quantity: Measured) -> Rate {
  Rate.units(tally.exact.div(quantity.units, :half_up).units)
}

fn per_unit(price: Rate, unit: Unit) -> Text {
  "${price.text().trim_suffix("00").with_commas()}/{unit.name}"
}

fn lump_sum(tally: Tally) -> Text {
  if tally.quantity is not none and tally.lump_sums == 0 { return "no lump sum" }
  "a lump sum of {dollars(tally.lump_sums)}"
}

// All that a side asks, for when one of them has no measurement.
fn whole_price(tally: Tally, unit: Unit) -> Text {
  if tally.quantity is some(quantity) and tally.lump_sums == 0 {
    per_unit(rate(tally, quantity), unit)
  } else if tally.lump_sums == tally.amount {
    lump_sum(tally)
  } else {
    "{dollars(tally.amount)} (including {lump_sum(tally)})"
  }
}

// `lead` is how far the contractor's figure in the sentence is above the insurer's. If the
// difference doesn't go the same way, it comes from rounding those figures or the lines' amounts.
fn effect(difference: Usd, lead: Int) -> Text {
  is_explained = difference == 0 or difference.units.sign() == lead.sign()
  cause = if is_explained { "which puts" } else { "but fractions of a cent put" }
  direction = if difference < 0 { "lower" } else { "higher" }
  "{cause} the contractor {dollars(difference.abs())} {direction}"
}

fn dollars(amount: Usd) -> Text { "${amount.text().with_commas()}" }
