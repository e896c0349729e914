// Runs generated steps on the server and on the plain model in plain_claim.tests, and compares all
// that the server shows after each. model_steps.tests has the steps, and model_checks.tests has the
// comparisons.
import keys
import server/scenarios
import ./model_checks { expect_comparison, expect_lines, expect_records }
import ./model_steps { Bills, Edit, Offer, Pair, Pick, Portion, RoofStep, Step, roof, side_of }
import ./plain_claim { Model }
import ./plain_lines { Draft, Who }
import ./scene { open_job, with_server }

with scenarios, keys.Keys, KeyChecks = scene.server_keys()

// One side has its estimate, and the other's comes when a step sends it.
fn begin(name: Str, first: Who) -> Pair {
  var pair = Pair { job: open_job(name), model: Model { number: name } }
  pair.submit(first, [:list(1, roof), :list(2, Draft { ..roof, slope: :south, task: :covering })])
  pair
}

// Takes the steps, and then the roof steps, for which the claim gains a whole roof.
fn compare_with_model(first: Who, steps: [Step], roof_steps: [RoofStep] = []) {
  with_server(() => {
    // The steps mustn't touch this other claim, which has the same areas and refs, and a row in
    // each report. Its excess mustn't hold up their invoices.
    var other = begin("bay", :contractor)
    other.take_step(:agree_on_all(:middle))
    other.take_step(:invoice(0, :all))
    other.take_step(:submit(:contractor, [fate_of_roof(:shrunk)]))

    var pair = begin("gulf", first)
    pair.take_steps(steps, [other.model])
    if not roof_steps.is_empty() { expect pair.job.add_area("roof north south").status() == 201 }
    pair.take_roof_steps(roof_steps, [other.model])

    for each in [other, pair] {
      expect_comparison(each.job, each.model)
      expect_records(each.job, each.model, each.invoice_ids)
      for deal in each.model.deals { expect_lines(each.job, each.model, deal) }
    }
  })
}

type Steps = List<Step> where it.size <= 24

test "the server agrees with a plain model" (first: Who, steps: Steps) {
  set_time_limit(5m)
  compare_with_model(first, steps)
}

// Short runs seldom get as far as a second agreement or a credit.
type ManySteps = List<Step> where 60 <= it.size <= 80

test "the server agrees with a plain model through a long negotiation" (
  first: Who,
  steps: ManySteps,
) {
  set_time_limit(10m)
  compare_with_model(first, steps)
}

// What becomes of the north slope's roof once 400.01 has been invoiced for it.
table fate_of_roof(fate: Fate) -> Edit {
  :moved     => :move(1)
  :withdrawn => :withdraw(1)
  :shrunk    => :list(1, Draft { ..roof, quantity: 0 })
  :grown     => :list(1, Draft { ..roof, quantity: 7 })
}

type Fate = moved | withdrawn | shrunk | grown

// Generated steps seldom change an invoiced group and then invoice another, so these begin that
// way.
test "the server agrees with a plain model when invoiced work changes" (
  fate: Fate,
  agreed_again: Offer?,
  portion: Portion,
  more: Bills,
) {
  set_time_limit(5m)
  var steps: List<Step> = [:agree_on_all(:middle), :invoice(0, :all)]
  steps.push(:submit(:contractor, [fate_of_roof(fate)]))
  if agreed_again is some(offer) { steps.push(:agree(0, offer)) }
  steps.append([
    :agree(1, :middle),
    :invoice(1, :cent_past_room),
    :invoice_several(1, portion, more),
    :invoice(1, :all_room),
  ])

  compare_with_model(:contractor, steps)
}

test "the server agrees with a plain model when a credit falls due" {
  compare_with_model(:contractor, [
    :agree_on_all(:high),
    :invoice_several(0, :all, [(1, :half)]),
    :list(:insurer, 1, Draft { ..roof, task: :removal, unit: 3 }),
    :invoice(0, :cent_backward),
    :agree(0, :low),
    :invoice(0, :cent_too_far),
    :invoice(0, :cent_backward),
    :invoice_several(0, :half, [(1, :all)]),
    :invoice_several(0, :half, [(1, :half)]),
    :submit(:contractor, [:withdraw(1)]),
    :agree(0, :nothing),
    :invoice(0, :all),
  ])
}

type FewSteps = List<Step> where it.size <= 6
type RoofSteps = List<RoofStep> where 20 <= it.size <= 40

test "the server agrees with a plain model as work is gathered and split" (
  first: Who,
  steps: FewSteps,
  roof_steps: RoofSteps,
) {
  set_time_limit(10m)
  compare_with_model(first, steps, roof_steps)
}

// Once it's invoiced, generated steps seldom get a whole's group back to zero, so these do that
// first.
test "the server agrees with a plain model after a whole is credited in full" (
  is_cleared_first: Bool,
  roof_steps: RoofSteps,
) {
  set_time_limit(10m)
  var begun: List<RoofStep> = [:swap_for_roof(:contractor, 1)]
  if is_cleared_first { begun.push(:swap_for_slopes(:contractor)) }
  begun.append([:agree_on_all(:nothing), :invoice_each(:all)])
  compare_with_model(:contractor, [:agree_on_all(:middle), :invoice(0, :all)], begun + roof_steps)
}

// Generated steps seldom leave both slopes overbilled, so these begin that way.
test "the server agrees with a plain model once a claim is overbilled" (
  fate: Fate,
  agreed_again: Offer?,
  roof_steps: RoofSteps,
) {
  set_time_limit(10m)
  var steps: List<Step> = [
    :agree_on_all(:high),
    :invoice_several(0, :half, [(1, :all)]),
    :invoice(0, :all),
    :submit(:contractor, [
      fate_of_roof(fate),
      :list(2, Draft { ..roof, slope: :south, task: :covering, quantity: 0 }),
    ]),
  ]
  if agreed_again is some(offer) { steps.push(:agree_on_all(offer)) }
  compare_with_model(:contractor, steps, roof_steps)
}

type EarlySteps = List<RoofStep> where it.size <= 12

// The model has always had both slopes in its roof, and the server has to give the same answers.
test "the server agrees with a plain model when a slope joins its roof late" (
  who: Who,
  is_roof_agreed: Bool,
  early_steps: EarlySteps,
  later_steps: RoofSteps,
) {
  set_time_limit(10m)
  with_server(() => {
    job = open_job("gulf", ["north", "porch", "roof north porch"])
    var pair = Pair { job, model: Model { number: "gulf" }, has_south: false }
    pair.submit(who, [:list(1, roof)])
    if is_roof_agreed {
      pair.take_roof_steps([:swap_for_roof(who, 1), :agree_on_all(:high)], [])
    }

    pair.take_roof_steps(early_steps, [])

    expect pair.job.add_part(side_of(who), "south").status() == 201
    pair.has_south = true
    expect_comparison(pair.job, pair.model)
    pair.take_steps([:list(who, 2, Draft { ..roof, slope: :south })], [])
    pair.take_roof_steps(later_steps, [])
    expect_records(pair.job, pair.model, pair.invoice_ids)
  })
}

type Picks = List<Pick> where 4 <= it.size <= 8

// Generated steps seldom void an invoice in work that has been credited, gathered and split. These
// do, before it's gathered again and after.
test "the server agrees with a plain model when invoices are voided after a split" (
  is_credited_first: Bool,
  offer: Offer,
  portion: Portion,
  picks: Picks,
  later_picks: Picks,
) {
  set_time_limit(10m)
  var steps: List<Step> = [:agree_on_all(:middle), :invoice_several(0, :all, [(1, :half)])]
  if is_credited_first {
    steps.append([
      :submit(:contractor, [fate_of_roof(:grown)]),
      :agree(0, offer),
      :invoice(0, :all),
    ])
  }

  var roof_steps: List<RoofStep> = [
    :swap_for_roof(:contractor, 1),
    :agree_on_all(:nothing),
    :invoice_each(:all),
    :swap_for_slopes(:contractor),
    :agree_on_all(:high),
    :invoice_each(portion),
    :invoice_each(:half),
  ]
  for pick in picks { roof_steps.push(:void(pick)) }
  roof_steps.append([:swap_for_roof(:contractor, 1), :agree_on_all(offer)])
  for pick in later_picks { roof_steps.push(:void(pick)) }
  compare_with_model(:contractor, steps, roof_steps)
}

type Offers = List<Offer> where 3 <= it.size <= 6

// The north slope is agreed at each offer in turn, and invoiced or credited to match. So its
// amounts cancel out whenever an offer comes again. Every invoice is then voided, from the oldest
// on.
test "the server agrees with a plain model whatever was invoiced before a split" (
  offers: Offers,
  portion: Portion,
) {
  set_time_limit(10m)
  var steps = List<Step>()
  for at, offer in offers {
    steps.append([
      :list(:contractor, 1, Draft { ..roof, quantity: at % 2 }),
      :agree_on_all(offer),
      :invoice(0, :all),
    ])
  }

  var roof_steps: List<RoofStep> = [
    :swap_for_roof(:contractor, 1),
    :agree_on_all(:nothing),
    :invoice_each(:all),
    :swap_for_slopes(:contractor),
    :agree_on_all(:high),
    :invoice_each(portion),
  ]
  for pick in reverse 0..=8 { roof_steps.push(:void(pick)) }
  compare_with_model(:contractor, steps, roof_steps)
}
