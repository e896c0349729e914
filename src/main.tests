// Runs generated steps on the server and on the plain model in plain_claim.tests, and compares all
// that the server shows after each.
import json { Json }
import keys
import server/scenarios { Reply, TestClient, kill, start }
import ./money { Usd }
import ./plain_claim { Agreement, Deal, Model, OpenDifference, Overbilled, Summary, Uninvoiced }
import ./plain_lines { Dollars, Draft, Few, Item, Who }
import ./scene { Job, offer_body, open_job, read, read_all, supervisor, with_server }
import ./side { Side }

with scenarios, keys.Keys, KeyChecks = scene.server_keys()

// A line is named by its ref, and a group by its position among those that there are.
type Pick = Int where 0 <= it <= 8
type Edit = list(Few, Draft) | restate(Few) | rename(Few, Few) | move(Few) | withdraw(Few)
type Edits = List<Edit> where it.size <= 3

table Offer | amount: Dollars {
  low       | 200
  middle    | 400.01
  high      | 599.99
  nothing   | 0
}

// How much of a group's balance is invoiced, or of the room that its claim has left. A credit is
// due if the balance is negative.
type Portion = all | half | cent_too_far | cent_backward | all_room | cent_past_room
type Bills = List<(Pick, Portion)> where it.size <= 2

type Step =
  | list(Who, Few, Draft)
  | submit(Who, Edits)  // It's the side's estimate if that has none yet, and else a supplement.
  | submit_out_of_turn(Who)
  | offer(Who, Pick, Offer, is_stale: Bool)
  | agree(Pick, Offer)
  | agree_on_all(Offer)
  | invoice(Pick, Portion)
  | invoice_several(Pick, Portion, Bills)
  | void(Pick)  // Invoices are picked from the newest back.
  | crash

// One claim, on the server and in the model.
data Pair { job: Job, model: Model, invoice_ids: List<Int> = [], has_south: Bool = true }

fn side_of(who: Who) -> Side {
  if who is :contractor { :contractor } else { :insurer }
}

fn words(item: Item) -> Text {
  amounts = "{Dollars.units(item.hundredths)} {item.unit} {Dollars.units(item.cents_each)}"
  "{item.ref} {item.area.name} {item.task.code} {amounts}"
}

fn outcome(reply: Reply) -> Text {
  match reply.status() {
    200 | 201 => "ok"
    400 => reply.text_at("field")
    409 => reply.text_at("code")
    else => reply.body
  }
}

fn Pair.submit(edit self, who: Who, edits: [Edit]) {
  var listed = List<Item>(), withdrawn = List<Text>()
  for each in edits {
    match each {
      :list(ref, draft) => listed.push(draft.item(who, "{ref}"))
      :restate(ref) => if @model.find(who, "{ref}") is some(item) { listed.push(item.restated()) }
      :rename(ref, new) => if @model.find(who, "{ref}") is some(item) {
        listed.push(Item { ..item, ref: "{new}" })
        withdrawn.push("{ref}")
      }
      :move(ref) => if @model.find(who, "{ref}") is some(item) {
        listed.push(Item { ..item, area: if item.area is :north { :south } else { :north } })
      }
      :withdraw(ref) => if @model.submissions[Int(who)] > 0 { withdrawn.push("{ref}") }
    }
  }

  @send(who, listed, withdrawn)
}

// The claim's total excess, as the server reports it.
fn Pair.excess(self) -> Dollars {
  read_all<Overbilled>(supervisor(), "/reports/overbilled")
    .filter(row => row.claim_number == @model.number)
    .sum(row => row.excess)
}

fn Pair.send(edit self, who: Who, listed: [Item], withdrawn: [Text]) {
  if not @has_south and listed.any(item => item.area is :south) { return }
  excess = @excess()
  (number, lines) = (@model.submissions[Int(who)], listed.map(item => words(item)))
  reply = if number == 0 {
    @job.estimate(side_of(who), lines.map(each => each[..]))
  } else {
    @job.supplement(
      side_of(who),
      number,
      lines.map(each => each[..]),
      withdrawn.map(ref => ref[..]),
    )
  }

  // Whatever the model says, no submission takes overbilling off the report.
  expect @excess() >= excess

  before = copy @model.deals
  expect outcome(reply) == @model.submit(who, listed, withdrawn)
  if reply.status() != 201 { return }
  for edit deal in @model.deals {
    if deal.id == 0 { deal.id = @job.group_id(deal.area.name, deal.work) }
  }

  changed = @model.deals.filter(
    deal => not before.any(was => was.id == deal.id and was.version == deal.version)
  )
  reopened =
    changed.filter(deal => before.any(was => was.id == deal.id and was.agreed() is not none))
  expect read<List<Int>>(reply, "changed_groups") == changed.map(deal => deal.id)
  expect read<List<Int>>(reply, "reopened_groups") == reopened.map(deal => deal.id)
  expect reply.json_at("totals") == json.encode(@model.totals())
  for deal in @model.deals { @expect_lines(deal) }
}

data Shown is Json { side: Who, ref: Text, amount: Dollars }

fn Pair.expect_lines(self, deal: Deal) {
  shown = read<List<Shown>>(@job.adjuster.get("{@job.path}/groups/{deal.id}"), "lines")
  expect shown.map(line => "{line.side} {line.ref} {line.amount.units}").sorted()
    == deal.own(@model.items).map(item => "{item.who} {item.ref} {item.cents()}").sorted()
}

fn Pair.submit_out_of_turn(self, who: Who) {
  (side, next) = (side_of(who), @model.submissions[Int(who)])
  expect outcome(@job.supplement(side, next + 1, []))
    == if next == 0 { "no_estimate" } else { "wrong_number" }
  if next > 0 { expect outcome(@job.estimate(side, [])) == "estimate_exists" }
}

fn Pair.offer(edit self, who: Who, pick: Int, amount: Dollars, is_stale: Bool = false) {
  at = pick % @model.deals.size
  (id, version) = (@model.deals[at].id, @model.deals[at].version - if is_stale { 1 } else { 0 })
  reply = @job.client(side_of(who))
    .post("{@job.path}/groups/{id}/offers", offer_body(version, Usd.units(amount.units)))
  expect outcome(reply) == @model.offer(who, at, version, amount)
  if reply.status() == 200 {
    expect reply.body == json.encode(@model.deals[at].standing())
  }
}

// A group that was reopened is tried at the balance that it last had.
fn amount_of(portion: Portion, deal: Deal, room: Dollars) -> Dollars {
  balance = ((deal.last_agreed else 200) - deal.invoiced).units
  cent = if balance < 0 { -1 } else { 1 }
  cents = match portion {
    :all => balance
    :half => balance / 2
    :cent_too_far => balance + cent
    :cent_backward => -cent
    :all_room => room.units
    :cent_past_room => room.units + 1
  }

  Dollars.units(if cents == 0 { cent } else { cents })
}

fn Pair.invoice(edit self, bills: [(Pick, Portion)]) {
  items = bills.map(((pick, portion)) => {
    at = pick % @model.deals.size
    (at, amount_of(portion, @model.deals[at], @model.room()))
  })

  billed = items.map(((at, amount)) => (@model.deals[at].id, Usd.units(amount.units)))
  reply = @job.invoice_by_id("{@invoice_ids.size}", billed)
  expect outcome(reply) == @model.invoice(items)
  if reply.status() != 201 { return }
  expect read<Dollars>(reply, "total") == items.sum(((_, amount)) => amount)
  @invoice_ids.push(reply.int_at("id"))
}

fn Pair.void(edit self, pick: Int) {
  if @invoice_ids.is_empty() { return }
  at = @invoice_ids.size - 1 - pick % @invoice_ids.size
  expect outcome(@job.void(@invoice_ids[at])) == @model.void(at)
}

fn Pair.take_step(edit self, step: Step) {
  match step {
    :list(who, ref, draft) => @submit(who, [:list(ref, draft)])
    :submit(who, edits) => @submit(who, edits)
    :submit_out_of_turn(who) => @submit_out_of_turn(who)
    :offer(who, pick, offer, is_stale) => @offer(who, pick, offer.amount, is_stale)
    :agree(pick, offer) => for who in Who.all { @offer(who, pick, offer.amount) }
    :agree_on_all(offer) => for at in 0..@model.deals.size {
      for who in Who.all { @offer(who, at, offer.amount) }
    }
    :invoice(pick, portion) => @invoice([(pick, portion)])
    :invoice_several(pick, portion, more) => @invoice([(pick, portion)] + more)
    :void(pick) => @void(pick)
    :crash => {
      kill()
      start([])
    }
  }
}

// What can be done once the claim has a whole roof.
type RoofStep =
  | usual(Step)
  | list_on_roof(Who, Few, Draft)
  | roof_on_top(Who, Few)
  | swap_for_roof(Who, Few)  // That line moves to the roof, and the side's others for its work go.
  | swap_for_slopes(Who)
  | clear_roof(Who)
  | agree_on_each(Offer)
  | invoice_each(Portion)
  | void(Pick)

fn Pair.take_roof_step(edit self, step: RoofStep) {
  match step {
    :usual(usual) => @take_step(usual)
    :list_on_roof(who, ref, draft) =>
      @send(who, [Item { ..draft.item(who, "{ref}"), area: :roof }], [])
    :roof_on_top(who, ref) => @send(who, [Item { ..roof.item(who, "{ref}"), area: :roof }], [])
    :swap_for_roof(who, ref) => {
      item = @model.find(who, "{ref}") else roof.item(who, "{ref}")
      others = @model.items.filter(
        each => each.who == who and each.task.work == item.task.work and each.ref != item.ref
      )
      @send(who, [Item { ..item, area: :roof }], others.map(each => each.ref))
    }
    :swap_for_slopes(who) => {
      halves = @on_roof(who).flat_map(item => halve(item))
      @send(who, halves, [])
    }
    :clear_roof(who) => @send(who, [], @on_roof(who).map(item => item.ref))
    :agree_on_each(offer) => @take_step(:agree_on_all(offer))
    :invoice_each(portion) => for at in 0..@model.deals.size { @invoice([(at, portion)]) }
    :void(pick) => @void(pick)
  }
}

// `others` are the server's other claims.
fn Pair.take_roof_steps(edit self, steps: [RoofStep], others: [Model]) {
  for step in steps {
    @take_roof_step(step)
    @expect_comparison()
    expect_reports(others + [@model])
  }
}

fn Pair.on_roof(self, who: Who) -> List<Item> {
  @model.items.filter(item => item.who == who and item.area is :roof)
}

// The two lines often come to the same totals as the one did.
fn halve(item: Item) -> List<Item> {
  half = Item { ..item, hundredths: (item.hundredths + 1) / 2 }
  [Item { ..half, area: :north }, Item { ..half, area: :south, ref: "{item.ref}s" }]
}

fn Pair.expect_comparison(self) {
  shown = @job.comparison()
  expect read<List<Summary>>(shown, "groups") == @model.deals.map(deal => @model.summary(deal))
  expect shown.json_at("totals") == json.encode(@model.totals())
  expect shown.json_at("progress") == json.encode(@model.progress())
}

data Issued is Json { id: Int, total: Dollars, void_reason: Text? }

fn Pair.expect_records(self) {
  issued = read_all<Issued>(@job.adjuster, "{@job.path}/invoices")
  expect issued.map(each => each.id) == @invoice_ids
  expect issued.map(each => each.void_reason is not none) == @model.is_void
  expect issued.filter(each => each.void_reason is none).sum(each => each.total)
    == read<Dollars>(@job.comparison(), "progress.invoiced")
  for deal in @model.deals {
    shown = @job.contractor.get("{@job.path}/groups/{deal.id}/agreements")
    expect read<List<Agreement>>(shown, "items") == deal.agreements
  }
}

fn expect_reports(claims: [Model]) {
  expect read_all<OpenDifference>(supervisor(), "/reports/open-differences")
    == plain_claim.open_differences(claims)
  expect read_all<Uninvoiced>(supervisor(), "/reports/uninvoiced") == plain_claim.uninvoiced(claims)
  expect read_all<Overbilled>(supervisor(), "/reports/overbilled") == plain_claim.overbilled(claims)
}

const roof = Draft { slope: :north, task: :roof, quantity: 3, unit: 0, price: 2 }

// One side has its estimate, and the other's comes when a step sends it.
fn begin(name: Str, first: Who) -> Pair {
  var pair = Pair { job: open_job(name), model: Model { number: name } }
  pair.submit(first, [:list(1, roof), :list(2, Draft { ..roof, slope: :south, task: :covering })])
  pair
}

fn compare_with_model(first: Who, steps: [Step], roof_steps: [RoofStep] = []) {
  with_server(() => {
    // The steps mustn't touch this other claim, which has the same areas and refs, and a row in
    // each report. Its excess mustn't hold up their invoices.
    var other = begin("bay", :contractor)
    other.take_step(:agree_on_all(:middle))
    other.take_step(:invoice(0, :all))
    other.take_step(:submit(:contractor, [fate_of_roof(:shrunk)]))

    var pair = begin("gulf", first)
    for step in steps {
      pair.take_step(step)
      pair.expect_comparison()
      expect_reports([other.model, pair.model])
    }

    if not roof_steps.is_empty() { expect pair.job.add_area("roof north south").status() == 201 }
    pair.take_roof_steps(roof_steps, [other.model])

    for each in [other, pair] {
      each.expect_comparison()
      each.expect_records()
      for deal in each.model.deals { each.expect_lines(deal) }
    }
  })
}

type Steps = List<Step> where it.size <= 24

test "the server agrees with a plain model" (first: Who, steps: Steps) {
  set_time_limit(5m)
  compare_with_model(first, steps)
}

// Short runs seldom get as far as a second agreement or a credit.
type ManySteps = List<Step> where 60 <= it.size <= 80

test "the server agrees with a plain model through a long negotiation" (
  first: Who,
  steps: ManySteps,
) {
  set_time_limit(10m)
  compare_with_model(first, steps)
}

// What becomes of the north slope's roof once 400.01 has been invoiced for it.
table fate_of_roof(fate: Fate) -> Edit {
  :moved     => :move(1)
  :withdrawn => :withdraw(1)
  :shrunk    => :list(1, Draft { ..roof, quantity: 0 })
  :grown     => :list(1, Draft { ..roof, quantity: 7 })
}

type Fate = moved | withdrawn | shrunk | grown

// Generated steps seldom change an invoiced group and then invoice another, so these begin that
// way.
test "the server agrees with a plain model when invoiced work changes" (
  fate: Fate,
  agreed_again: Offer?,
  portion: Portion,
  more: Bills,
) {
  set_time_limit(5m)
  var steps: List<Step> = [:agree_on_all(:middle), :invoice(0, :all)]
  steps.push(:submit(:contractor, [fate_of_roof(fate)]))
  if agreed_again is some(offer) { steps.push(:agree(0, offer)) }
  steps.append([
    :agree(1, :middle),
    :invoice(1, :cent_past_room),
    :invoice_several(1, portion, more),
    :invoice(1, :all_room),
  ])

  compare_with_model(:contractor, steps)
}

test "the server agrees with a plain model when a credit falls due" {
  compare_with_model(:contractor, [
    :agree_on_all(:high),
    :invoice_several(0, :all, [(1, :half)]),
    :list(:insurer, 1, Draft { ..roof, task: :removal, unit: 3 }),
    :invoice(0, :cent_backward),
    :agree(0, :low),
    :invoice(0, :cent_too_far),
    :invoice(0, :cent_backward),
    :invoice_several(0, :half, [(1, :all)]),
    :invoice_several(0, :half, [(1, :half)]),
    :submit(:contractor, [:withdraw(1)]),
    :agree(0, :nothing),
    :invoice(0, :all),
  ])
}

type FewSteps = List<Step> where it.size <= 6
type RoofSteps = List<RoofStep> where 20 <= it.size <= 40

test "the server agrees with a plain model as work is gathered and split" (
  first: Who,
  steps: FewSteps,
  roof_steps: RoofSteps,
) {
  set_time_limit(10m)
  compare_with_model(first, steps, roof_steps)
}

// Once it's invoiced, generated steps seldom get a whole's group back to zero, so these do that
// first.
test "the server agrees with a plain model after a whole is credited in full" (
  is_cleared_first: Bool,
  roof_steps: RoofSteps,
) {
  set_time_limit(10m)
  var begun: List<RoofStep> = [:swap_for_roof(:contractor, 1)]
  if is_cleared_first { begun.push(:swap_for_slopes(:contractor)) }
  begun.append([:agree_on_each(:nothing), :invoice_each(:all)])
  compare_with_model(:contractor, [:agree_on_all(:middle), :invoice(0, :all)], begun + roof_steps)
}

// Generated steps seldom leave both slopes overbilled, so these begin that way.
test "the server agrees with a plain model once a claim is overbilled" (
  fate: Fate,
  agreed_again: Offer?,
  roof_steps: RoofSteps,
) {
  set_time_limit(10m)
  var steps: List<Step> = [
    :agree_on_all(:high),
    :invoice_several(0, :half, [(1, :all)]),
    :invoice(0, :all),
    :submit(:contractor, [
      fate_of_roof(fate),
      :list(2, Draft { ..roof, slope: :south, task: :covering, quantity: 0 }),
    ]),
  ]
  if agreed_again is some(offer) { steps.push(:agree_on_all(offer)) }
  compare_with_model(:contractor, steps, roof_steps)
}

type EarlySteps = List<RoofStep> where it.size <= 12

// The model has always had both slopes in its roof, and the server has to give the same answers.
test "the server agrees with a plain model when a slope joins its roof late" (
  who: Who,
  is_roof_agreed: Bool,
  early_steps: EarlySteps,
  later_steps: RoofSteps,
) {
  set_time_limit(10m)
  with_server(() => {
    job = open_job("gulf", ["north", "porch", "roof north porch"])
    var pair = Pair { job, model: Model { number: "gulf" }, has_south: false }
    pair.submit(who, [:list(1, roof)])
    if is_roof_agreed {
      pair.take_roof_steps([:swap_for_roof(who, 1), :agree_on_each(:high)], [])
    }

    pair.take_roof_steps(early_steps, [])

    expect pair.job.add_part(side_of(who), "south").status() == 201
    pair.has_south = true
    pair.expect_comparison()
    pair.take_roof_steps([:usual(:list(who, 2, Draft { ..roof, slope: :south }))], [])
    pair.take_roof_steps(later_steps, [])
    pair.expect_records()
  })
}

type Picks = List<Pick> where 4 <= it.size <= 8

// Generated steps seldom void an invoice in work that has been credited, gathered and split. These
// do, before it's gathered again and after.
test "the server agrees with a plain model when invoices are voided after a split" (
  is_credited_first: Bool,
  offer: Offer,
  portion: Portion,
  picks: Picks,
  later_picks: Picks,
) {
  set_time_limit(10m)
  var steps: List<Step> = [:agree_on_all(:middle), :invoice_several(0, :all, [(1, :half)])]
  if is_credited_first {
    steps.append([
      :submit(:contractor, [fate_of_roof(:grown)]),
      :agree(0, offer),
      :invoice(0, :all),
    ])
  }

  var roof_steps: List<RoofStep> = [
    :swap_for_roof(:contractor, 1),
    :agree_on_each(:nothing),
    :invoice_each(:all),
    :swap_for_slopes(:contractor),
    :agree_on_each(:high),
    :invoice_each(portion),
    :invoice_each(:half),
  ]
  for pick in picks { roof_steps.push(:void(pick)) }
  roof_steps.append([:swap_for_roof(:contractor, 1), :agree_on_each(offer)])
  for pick in later_picks { roof_steps.push(:void(pick)) }
  compare_with_model(:contractor, steps, roof_steps)
}

type Offers = List<Offer> where 3 <= it.size <= 6

// The north slope is agreed at each offer in turn, and invoiced or credited to match. So its
// amounts cancel out whenever an offer comes again. Every invoice is then voided, from the oldest
// on.
test "the server agrees with a plain model whatever was invoiced before a split" (
  offers: Offers,
  portion: Portion,
) {
  set_time_limit(10m)
  var steps = List<Step>()
  for at, offer in offers {
    steps.append([
      :list(:contractor, 1, Draft { ..roof, quantity: at % 2 }),
      :agree_on_all(offer),
      :invoice(0, :all),
    ])
  }

  var roof_steps: List<RoofStep> = [
    :swap_for_roof(:contractor, 1),
    :agree_on_each(:nothing),
    :invoice_each(:all),
    :swap_for_slopes(:contractor),
    :agree_on_each(:high),
    :invoice_each(portion),
  ]
  for pick in reverse 0..=8 { roof_steps.push(:void(pick)) }
  compare_with_model(:contractor, steps, roof_steps)
}
