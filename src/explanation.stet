// Says in words why two estimates differ on a basic task.
import ./comparison { Tally }
import ./grouping { Listing }
import ./money { Usd }
import ./units { Measured, Unit }

// Returns a sentence for each kind of difference that there is. `unit` is the task's base unit.
pub fn explain(listing: Listing, unit: Unit) -> List<Text> {
  ours = listing.contractor else return ["Scope: only the insurer lists it."]
  theirs = listing.insurer else return ["Scope: only the contractor lists it."]
  compared = listing.compare()
  var sentences = List<Text>()
  if ours.quantity is some(a) and theirs.quantity is some(b) and a != b {
    measures = "the contractor measures {measure(a, unit)} and the insurer {measure(b, unit)}"
    sentences.push("Quantity: {measures}, {effect(compared.quantity, (a - b).units)}.")
  }

  if compared.price != 0 {
    prices = "the contractor asks {price(ours, unit)} and the insurer allows {price(theirs, unit)}"
    lead = if rate(ours) is some(a) and rate(theirs) is some(b) {
      (a - b).units
    } else {
      compared.gap.units
    }

    sentences.push("Price: {prices}, {effect(compared.price, lead)}.")
  }

  sentences
}

fn measure(quantity: Measured, unit: Unit) -> Text {
  "{quantity.text().without_trailing_zeros().with_commas()} {unit.name}"
}

// A price by the square has four places when it's by the square foot.
type Rate = Decimal(4)

fn rate(tally: Tally) -> Rate? {
  Rate.units(tally.exact.div((try tally.quantity).units, :half_up).units)
}

fn price(tally: Tally, unit: Unit) -> Text {
  if rate(tally) is some(each) {
    return "${each.text().trim_suffix("00").with_commas()}/{unit.name}"
  }

  lump_sum = "a lump sum of {dollars(tally.lump_sums)}"
  if tally.lump_sums == tally.amount {
    lump_sum
  } else {
    "{dollars(tally.amount)} (including {lump_sum})"
  }
}

// `lead` is how far the contractor's figure in the sentence is above the insurer's. If the
// difference doesn't go the same way, it comes from rounding those figures or the lines' amounts.
fn effect(difference: Usd, lead: Int) -> Text {
  is_explained = difference == 0 or difference.units.sign() == lead.sign()
  cause = if is_explained { "which puts" } else { "but fractions of a cent put" }
  direction = if difference < 0 { "lower" } else { "higher" }
  "{cause} the contractor {dollars(difference.abs())} {direction}"
}

fn dollars(amount: Usd) -> Text { "${amount.text().with_commas()}" }
