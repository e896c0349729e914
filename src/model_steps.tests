// The steps that main.tests generates, and the driver that takes each of them on both the server
// and the plain model in plain_claim.tests. It compares their replies, and model_checks.tests
// compares what they show afterward.
import json
import server/scenarios { Reply, kill, start }
import ./model_checks { expect_comparison, expect_lines, expect_reports, reported_excess }
import ./money { Usd }
import ./plain_claim { Deal, Model }
import ./plain_lines { Dollars, Draft, Few, Item, Who }
import ./scene { Job, offer_body, read }
import ./side { Side }

// ## Steps

// A line is named by its ref, and a group by its position among those that there are.
pub type Pick = Int where 0 <= it <= 8
pub type Edit = list(Few, Draft) | restate(Few) | rename(Few, Few) | move(Few) | withdraw(Few)
type Edits = List<Edit> where it.size <= 3

pub table Offer | amount: Dollars {
  low           | 200
  middle        | 400.01
  high          | 599.99
  nothing       | 0
}

// How much of a group's balance is invoiced, or of the room that its claim has left. A credit is
// due if the balance is negative.
pub type Portion = all | half | cent_too_far | cent_backward | all_room | cent_past_room
pub type Bills = List<(Pick, Portion)> where it.size <= 2

pub type Step =
  | list(Who, Few, Draft)
  | submit(Who, Edits)  // It's the side's estimate if that has none yet, and else a supplement.
  | submit_out_of_turn(Who)
  | offer(Who, Pick, Offer, is_stale: Bool)
  | agree(Pick, Offer)
  | agree_on_all(Offer)
  | invoice(Pick, Portion)
  | invoice_several(Pick, Portion, Bills)
  | void(Pick)  // Invoices are picked from the newest back.
  | crash

// What can be done once the claim has a whole roof. All of the usual steps share one case, so each
// is drawn seldom. `agree_on_all` and `void` have their own cases as well, so that they're drawn as
// often as a change to the roof, and a run gets as far as voiding invoices that have moved.
pub type RoofStep =
  | usual(Step)
  | list_on_roof(Who, Few, Draft)
  | roof_on_top(Who, Few)
  | swap_for_roof(Who, Few)  // That line moves to the roof, and the side's others for its work go.
  | swap_for_slopes(Who)
  | clear_roof(Who)
  | agree_on_all(Offer)
  | invoice_each(Portion)
  | void(Pick)

// A line for a new roof on the north slope, which the steps vary.
pub const roof = Draft { slope: :north, task: :roof, quantity: 3, unit: 0, price: 2 }

// ## Taking them

// One claim, on the server and in the model.
pub data Pair {
  job: Job,
  model: Model,
  invoice_ids: List<Int> = [],
  has_south: Bool = true,  // Whether the server's claim has the south slope yet.
}

// Compares all the groups and the reports after each step. `others` are the server's other claims.
pub fn Pair.take_steps(edit self, steps: [Step], others: [Model]) {
  @take_roof_steps(steps.map(step => RoofStep.usual(step)), others)
}

pub fn Pair.take_roof_steps(edit self, steps: [RoofStep], others: [Model]) {
  for step in steps {
    @take_roof_step(step)
    expect_comparison(@job, @model)
    expect_reports(others + [@model])
  }
}

pub fn Pair.take_step(edit self, step: Step) {
  match step {
    :list(who, ref, draft) => @submit(who, [:list(ref, draft)])
    :submit(who, edits) => @submit(who, edits)
    :submit_out_of_turn(who) => @submit_out_of_turn(who)
    :offer(who, pick, offer, is_stale) => @offer(who, pick, offer.amount, is_stale)
    :agree(pick, offer) => for who in Who.all { @offer(who, pick, offer.amount) }
    :agree_on_all(offer) => for at in 0..@model.deals.size {
      for who in Who.all { @offer(who, at, offer.amount) }
    }
    :invoice(pick, portion) => @invoice([(pick, portion)])
    :invoice_several(pick, portion, more) => @invoice([(pick, portion)] + more)
    :void(pick) => @void(pick)
    :crash => {
      kill()
      start([])
    }
  }
}

fn Pair.take_roof_step(edit self, step: RoofStep) {
  match step {
    :usual(usual) => @take_step(usual)
    :list_on_roof(who, ref, draft) =>
      @send(who, [Item { ..draft.item(who, "{ref}"), area: :roof }], [])
    :roof_on_top(who, ref) => @send(who, [Item { ..roof.item(who, "{ref}"), area: :roof }], [])
    :swap_for_roof(who, ref) => {
      item = @model.find(who, "{ref}") else roof.item(who, "{ref}")
      others = @model.items.filter(
        each => each.who == who and each.task.work == item.task.work and each.ref != item.ref
      )
      @send(who, [Item { ..item, area: :roof }], others.map(each => each.ref))
    }
    :swap_for_slopes(who) => {
      halves = @on_roof(who).flat_map(item => halve(item))
      @send(who, halves, [])
    }
    :clear_roof(who) => @send(who, [], @on_roof(who).map(item => item.ref))
    :agree_on_all(offer) => @take_step(:agree_on_all(offer))
    :invoice_each(portion) => for at in 0..@model.deals.size { @invoice([(at, portion)]) }
    :void(pick) => @take_step(:void(pick))
  }
}

fn Pair.on_roof(self, who: Who) -> List<Item> {
  @model.items.filter(item => item.who == who and item.area is :roof)
}

// The two lines often come to the same totals as the one did.
fn halve(item: Item) -> List<Item> {
  half = Item { ..item, hundredths: (item.hundredths + 1) / 2 }
  [Item { ..half, area: :north }, Item { ..half, area: :south, ref: "{item.ref}s" }]
}

// ## Requests

pub fn side_of(who: Who) -> Side {
  if who is :contractor { :contractor } else { :insurer }
}

fn words(item: Item) -> Text {
  amounts = "{Dollars.units(item.hundredths)} {item.unit} {Dollars.units(item.cents_each)}"
  "{item.ref} {item.area.name} {item.task.code} {amounts}"
}

fn outcome(reply: Reply) -> Text {
  match reply.status() {
    200 | 201 => "ok"
    400 => reply.text_at("field")
    409 => reply.text_at("code")
    else => reply.body
  }
}

pub fn Pair.submit(edit self, who: Who, edits: [Edit]) {
  var listed = List<Item>(), withdrawn = List<Text>()
  for each in edits {
    match each {
      :list(ref, draft) => listed.push(draft.item(who, "{ref}"))
      :restate(ref) => if @model.find(who, "{ref}") is some(item) { listed.push(item.restated()) }
      :rename(ref, new) => if @model.find(who, "{ref}") is some(item) {
        listed.push(Item { ..item, ref: "{new}" })
        withdrawn.push("{ref}")
      }
      :move(ref) => if @model.find(who, "{ref}") is some(item) {
        listed.push(Item { ..item, area: if item.area is :north { :south } else { :north } })
      }
      :withdraw(ref) => if @model.submissions[Int(who)] > 0 { withdrawn.push("{ref}") }
    }
  }

  @send(who, listed, withdrawn)
}

fn Pair.send(edit self, who: Who, listed: [Item], withdrawn: [Text]) {
  // The model always has the south slope, so it would take a line that the server must refuse.
  if not @has_south and listed.any(item => item.area is :south) { return }

  excess = reported_excess(@model)
  (number, lines) = (@model.submissions[Int(who)], listed.map(item => words(item)))
  reply = if number == 0 {
    @job.estimate(side_of(who), lines.map(each => each[..]))
  } else {
    @job.supplement(
      side_of(who),
      number,
      lines.map(each => each[..]),
      withdrawn.map(ref => ref[..]),
    )
  }

  // Whatever the model says, no submission takes overbilling off the report.
  expect reported_excess(@model) >= excess

  before = copy @model.deals
  expect outcome(reply) == @model.submit(who, listed, withdrawn)
  if reply.status() != 201 { return }
  for edit deal in @model.deals {
    if deal.id == 0 { deal.id = @job.group_id(deal.area.name, deal.work) }
  }

  changed = @model.deals.filter(
    deal => not before.any(was => was.id == deal.id and was.version == deal.version)
  )
  reopened =
    changed.filter(deal => before.any(was => was.id == deal.id and was.agreed() is not none))
  expect read<List<Int>>(reply, "changed_groups") == changed.map(deal => deal.id)
  expect read<List<Int>>(reply, "reopened_groups") == reopened.map(deal => deal.id)
  expect reply.json_at("totals") == json.encode(@model.totals())
  for deal in @model.deals { expect_lines(@job, @model, deal) }
}

fn Pair.submit_out_of_turn(self, who: Who) {
  (side, next) = (side_of(who), @model.submissions[Int(who)])
  expect outcome(@job.supplement(side, next + 1, []))
    == if next == 0 { "no_estimate" } else { "wrong_number" }
  if next > 0 { expect outcome(@job.estimate(side, [])) == "estimate_exists" }
}

fn Pair.offer(edit self, who: Who, pick: Int, amount: Dollars, is_stale: Bool = false) {
  at = pick % @model.deals.size
  (id, version) = (@model.deals[at].id, @model.deals[at].version - if is_stale { 1 } else { 0 })
  reply = @job.client(side_of(who))
    .post("{@job.path}/groups/{id}/offers", offer_body(version, Usd.units(amount.units)))
  expect outcome(reply) == @model.offer(who, at, version, amount)
  if reply.status() == 200 {
    expect reply.body == json.encode(@model.deals[at].standing())
  }
}

// A group that was reopened is tried at the balance that it last had.
fn amount_of(portion: Portion, deal: Deal, room: Dollars) -> Dollars {
  balance = ((deal.last_agreed else 200) - deal.invoiced).units
  cent = if balance < 0 { -1 } else { 1 }
  cents = match portion {
    :all => balance
    :half => balance / 2
    :cent_too_far => balance + cent
    :cent_backward => -cent
    :all_room => room.units
    :cent_past_room => room.units + 1
  }

  Dollars.units(if cents == 0 { cent } else { cents })
}

fn Pair.invoice(edit self, bills: [(Pick, Portion)]) {
  items = bills.map(((pick, portion)) => {
    at = pick % @model.deals.size
    (at, amount_of(portion, @model.deals[at], @model.room()))
  })

  billed = items.map(((at, amount)) => (@model.deals[at].id, Usd.units(amount.units)))
  reply = @job.invoice_by_id("{@invoice_ids.size}", billed)
  expect outcome(reply) == @model.invoice(items)
  if reply.status() != 201 { return }
  expect read<Dollars>(reply, "total") == items.sum(((_, amount)) => amount)
  @invoice_ids.push(reply.int_at("id"))
}

fn Pair.void(edit self, pick: Int) {
  if @invoice_ids.is_empty() { return }
  at = @invoice_ids.size - 1 - pick % @invoice_ids.size
  expect outcome(@job.void(@invoice_ids[at])) == @model.void(at)
}
