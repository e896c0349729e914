// Says in words why two estimates differ on a basic task.
import ./comparison { Tally }
import ./grouping { Listing }
import ./money { Usd }
import ./units { Measured, Unit }

// Returns a sentence for each kind of difference that there is. `unit` is the task's base unit.
pub fn explain(listing: Listing, unit: Unit) -> List<Text> {
  ours = listing.contractor else return ["Scope: only the insurer lists it."]
  theirs = listing.insurer else return ["Scope: only the contractor lists it."]
  compared = listing.compare()
  var sentences = List<Text>()
  if ours.quantity is some(a) and theirs.quantity is some(b) and a != b {
    measures = "the contractor measures {measure(a, unit)} and the insurer {measure(b, unit)}"
    sentences.push("Quantity: {measures}, {effect(compared.quantity)}.")
  }

  if compared.price != 0 {
    prices = "the contractor asks {price(ours, unit)} and the insurer allows {price(theirs, unit)}"
    sentences.push("Price: {prices}, {effect(compared.price)}.")
  }

  sentences
}

fn measure(quantity: Measured, unit: Unit) -> Text {
  "{quantity.text().without_trailing_zeros().with_commas()} {unit.name}"
}

// A price by the square has four places when it's by the square foot.
type Rate = Decimal(4)

fn price(tally: Tally, unit: Unit) -> Text {
  quantity = tally.quantity else return "a lump sum of {dollars(tally.amount)}"
  rate = Rate.units(tally.exact.div(quantity.units, :half_up).units)
  "${rate.text().trim_suffix("00").with_commas()}/{unit.name}"
}

fn effect(difference: Usd) -> Text {
  direction = if difference < 0 { "lower" } else { "higher" }
  "which puts the contractor {dollars(difference.abs())} {direction}"
}

fn dollars(amount: Usd) -> Text { "${amount.text().with_commas()}" }
