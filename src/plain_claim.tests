// A plain model of one claim, written from NOTES.md and README.md. It calls none of the program's
// code. Each action returns "ok", the code of a conflict, or the field at fault in a bad request.
import json { Json }
import ./plain_lines { Area, Dollars, Figures, Item, Who, asked, basic_tasks, figures, is_change }

pub data Deal {
  id: Int = 0,  // The server chooses this.
  area: Area,
  work: Text,
  version: Int = 1,
  offers: [Dollars?; 2] = [none, none],
  last_agreed: Dollars? = none,
  is_replaced: Bool = false,
  invoiced: Dollars = 0,
  unagreed_excess: Dollars = 0,
  agreements: List<Agreement> = [],
}

pub data Agreement is Json { version: Int, amount: Dollars }

pub fn Deal.agreed(self) -> Dollars? {
  if @offers[0] == @offers[1] { @offers[0] } else { none }
}

pub fn Deal.balance(self) -> Dollars? { (try @agreed()) - @invoiced }

pub fn Deal.own(self, items: [Item]) -> List<Item> {
  if @is_replaced { return [] }
  items.filter(item => (item.area == @area or @area is :roof) and item.task.work == @work)
}

fn Deal.begin_version(edit self) {
  @version += 1
  @offers = [none, none]
}

const slopes: [Area] = [:north, :south]

fn Deal.supports(self) -> Dollars { @agreed() else (@invoiced - @unagreed_excess) }
fn Deal.excess(self) -> Dollars { max(@invoiced - @supports(), 0) }

// One amount on an invoice, which is known by its position.
pub data Charge { invoice: Int, area: Area, work: Text, amount: Dollars, has_moved: Bool = false }

pub data Model {
  number: Text,
  items: List<Item> = [],
  deals: List<Deal> = [],  // By area, and then by work.
  submissions: [Int; 2] = [0, 0],
  gathered: List<Text> = [],  // The kinds of work that are compared on the whole roof.
  covered: Map<(Area, Text), List<Int>> = Map(),  // The agreed tasks, by slope and work.
  is_void: List<Bool> = [],  // For each invoice.
  charges: List<Charge> = [],  // Those that aren't void, oldest first.
}

pub fn Model.totals(self) -> Figures { plain_lines.total(@deals.map(deal => deal.own(@items))) }

pub fn Model.find(self, who: Who, ref: Str) -> Item? {
  @items.first_where(item => item.who == who and item.ref == ref)
}

pub fn Model.submit(edit self, who: Who, listed: [Item], withdrawn: [Text]) -> Text {
  refs = listed.map(item => item.ref)
  for at, ref in refs {
    if refs[..at].has(ref) { return "lines[{at}].ref" }
  }

  for at, ref in withdrawn {
    if @find(who, ref) is none or refs.has(ref) { return "withdraw[{at}]" }
  }

  after = @items.filter(item => item.who != who or not (refs + withdrawn).has(item.ref)) + listed
  for (slope, _), tasks in @covered {
    was_here = @items.filter(item => item.area == slope or item.area is :roof)
    now_here = after.filter(item => item.area == slope or item.area is :roof)
    for task in tasks {
      (was, now) = (asked(was_here, who, task), asked(now_here, who, task))
      if now.lines > 1 and now.lines > was.lines { return "repeats_agreed_work" }
    }
  }

  for edit deal in @deals { deal.unagreed_excess = deal.excess() }
  earlier = copy @deals
  for work in ["roofing", "cleanup", "drying"] {
    was_on_roof = @items.any(item => item.area is :roof and item.task.work == work)
    is_on_roof = after.any(item => item.area is :roof and item.task.work == work)
    if is_on_roof and not @gathered.has(work) { @gather(work) }
    if was_on_roof and not is_on_roof { @split(work) }
  }

  for item in after {
    area: Area = if @gathered.has(item.task.work) { :roof } else { item.area }
    @deals[@deal_at(area, item.task.work)].is_replaced = false
  }

  for at, was in earlier {
    edit deal = @deals[at]
    if deal.is_replaced != was.is_replaced or is_change(was.own(@items), deal.own(after)) {
      deal.begin_version()
    }
  }

  for edit deal in @deals {
    unasked = deal.invoiced - figures(deal.own(after)).contractor
    deal.unagreed_excess = max(deal.unagreed_excess, unasked)
  }

  @deals.sort_by(deal => (Int(deal.area), deal.work[..]))
  @items = after
  @submissions[Int(who)] += 1
  "ok"
}

// Returns the position of a group, which is added at the end if it's new.
fn Model.deal_at(edit self, area: Area, work: Str) -> Int {
  if @deals.find_where(deal => deal.area == area and deal.work == work) is some(at) { return at }
  @deals.push(Deal { area, work })
  @deals.size - 1
}

fn Model.gather(edit self, work: Str) {
  @gathered.push(work)
  var moved: Dollars = 0, excess: Dollars = 0
  for edit deal in @deals {
    if deal.work != work or deal.area is :roof { continue }
    deal.is_replaced = true
    moved += replace(edit deal.invoiced, 0)
    excess += replace(edit deal.unagreed_excess, 0)
  }

  at = @deal_at(:roof, work)
  @deals[at].invoiced += moved
  @deals[at].unagreed_excess += excess
  for edit charge in @charges {
    if charge.work == work and charge.area is not :roof { charge.has_moved = true }
  }
}

fn Model.split(edit self, work: Str) {
  at = @deal_at(:roof, work)
  if @deals[at].invoiced > 0 { return }
  @deals[at].is_replaced = true
  @gathered.retain(each => each != work)
}

pub fn Model.offer(edit self, who: Who, at: Int, version: Int, amount: Dollars) -> Text {
  own = @deals[at].own(@items)
  edit deal = @deals[at]
  if deal.is_replaced { return "group_replaced" }
  if version != deal.version { return "stale_version" }
  if deal.agreed() is some(agreed) and agreed != amount { return "already_agreed" }
  deal.offers[Int(who)] = amount
  if deal.agreed() is not none {
    deal.last_agreed = amount
    deal.agreements.push_unique(Agreement { version, amount })
    tasks = [0, 1, 2, 3, 4].filter(task => own.any(item => item.task.percents[task] > 0))
    for slope in slopes {
      if deal.area == slope or deal.area is :roof { @covered[(slope, deal.work)] = tasks }
    }
  }

  "ok"
}

// How much more the claim can be invoiced for. It's negative if that's already too much.
pub fn Model.room(self) -> Dollars {
  @deals.sum(deal => deal.supports()) - @deals.sum(deal => deal.invoiced)
}

// Each item is a position in `deals`, and an amount that isn't zero.
pub fn Model.invoice(edit self, items: [(Int, Dollars)]) -> Text {
  for index, (at, amount) in items {
    if items[..index].any(earlier => earlier.0 == at) { return "items[{index}].group_id" }
    if @deals[at].is_replaced { return "group_replaced" }
    agreed = @deals[at].agreed() else return "not_agreed"
    after = @deals[at].invoiced + amount
    if (amount > 0 and after > agreed) or (amount < 0 and after < agreed) {
      return "beyond_balance"
    }
  }

  total = items.sum(item => item.1)
  if total > 0 and total > @room() { return "claim_overbilled" }
  for (at, amount) in items {
    @deals[at].invoiced += amount
    @charges.push(Charge {
      invoice: @is_void.size,
      area: @deals[at].area,
      work: @deals[at].work,
      amount,
    })
  }

  @is_void.push(false)
  "ok"
}

// Adds up each group's charges afresh without the invoice, and sees whether that can stand.
pub fn Model.void(edit self, invoice: Int) -> Text {
  if @is_void[invoice] { return "already_void" }
  var after = copy self
  after.is_void[invoice] = true
  after.charges.retain(charge => charge.invoice != invoice)
  for at, was in @deals {
    invoiced = after.charges
      .filter(
        each => each.work == was.work and was.area == if each.has_moved { :roof } else { each.area }
      )
      .sum(each => each.amount)
    if was.is_replaced and invoiced != 0 { return "group_replaced" }
    if invoiced < 0 { return "already_credited" }
    if invoiced > was.invoiced {
      agreed = was.agreed() else return "not_agreed"
      if invoiced > agreed { return "beyond_balance" }
    }

    after.deals[at].invoiced = invoiced
    after.deals[at].unagreed_excess = max(was.excess() - (was.invoiced - invoiced), 0)
  }

  if after.progress().invoiced > @progress().invoiced and after.room() < 0 {
    return "claim_overbilled"
  }

  self = after
  "ok"
}

// ## What the server should show

pub data Standing is Json {
  status: Text,
  version: Int,
  contractor_offer: Dollars?,
  insurer_offer: Dollars?,
  agreed: Dollars?,
  last_agreed: Dollars?,
  invoiced: Dollars,
  balance: Dollars?,
}

pub fn Deal.standing(self) -> Standing {
  Standing {
    status: if @is_replaced {
      "replaced"
    } else if @agreed() is not none {
      "agreed"
    } else if @last_agreed is none {
      "open"
    } else {
      "reopened"
    },
    version: @version,
    contractor_offer: @offers[0],
    insurer_offer: @offers[1],
    agreed: @agreed(),
    last_agreed: @last_agreed,
    invoiced: @invoiced,
    balance: @balance(),
  }
}

pub data Summary is Json {
  id: Int,
  area: Text,
  work: Text,
  comparison: Figures,
  standing: Standing,
}

pub fn Model.summary(self, deal: Deal) -> Summary {
  Summary {
    id: deal.id,
    area: deal.area.name,
    work: deal.work,
    comparison: figures(deal.own(@items)),
    standing: deal.standing(),
  }
}

pub data Progress is Json {
  open_groups: Int = 0,
  agreed: Dollars = 0,
  invoiced: Dollars = 0,
  uninvoiced: Dollars = 0,
  credit_due: Dollars = 0,
}

pub fn Model.progress(self) -> Progress {
  var progress = Progress {}
  for deal in @deals {
    progress.invoiced += deal.invoiced
    if deal.agreed() is some(agreed) {
      progress.agreed += agreed
      progress.uninvoiced += max(agreed - deal.invoiced, 0)
      progress.credit_due += max(deal.invoiced - agreed, 0)
    } else if not deal.is_replaced {
      progress.open_groups += 1
    }
  }

  progress
}

pub data OpenDifference is Json {
  claim_number: Text,
  group_id: Int,
  area: Text,
  work: Text,
  gap_size: Dollars,
  comparison: Figures,
  contractor_offer: Dollars?,
  insurer_offer: Dollars?,
  last_agreed: Dollars?,
}

// Every group that's open or reopened, with the largest gap first, and then the newest.
pub fn open_differences(claims: [Model]) -> List<OpenDifference> {
  var rows = List<OpenDifference>()
  for model in claims {
    for deal in model.deals {
      if deal.agreed() is not none or deal.is_replaced { continue }
      comparison = figures(deal.own(model.items))
      rows.push(OpenDifference {
        claim_number: model.number,
        group_id: deal.id,
        area: deal.area.name,
        work: deal.work,
        gap_size: comparison.gap.abs(),
        comparison,
        contractor_offer: deal.offers[0],
        insurer_offer: deal.offers[1],
        last_agreed: deal.last_agreed,
      })
    }
  }

  rows.sorted_by(row => (-row.gap_size.units, -row.group_id))
}

pub data Uninvoiced is Json {
  claim_number: Text,
  group_id: Int,
  area: Text,
  work: Text,
  agreed: Dollars,
  invoiced: Dollars,
  balance: Dollars,
}

// Every agreed group that has something left to invoice, with the most first, and then the newest.
pub fn uninvoiced(claims: [Model]) -> List<Uninvoiced> {
  var rows = List<Uninvoiced>()
  for model in claims {
    for deal in model.deals {
      agreed = deal.agreed() else continue
      if agreed <= deal.invoiced { continue }
      rows.push(Uninvoiced {
        claim_number: model.number,
        group_id: deal.id,
        area: deal.area.name,
        work: deal.work,
        agreed,
        invoiced: deal.invoiced,
        balance: agreed - deal.invoiced,
      })
    }
  }

  rows.sorted_by(row => (-row.balance.units, -row.group_id))
}

pub data Overbilled is Json {
  claim_number: Text,
  group_id: Int,
  area: Text,
  work: Text,
  status: Text,
  invoiced: Dollars,
  excess: Dollars,
}

// Every group that's invoiced beyond what it supports, with the most first, and then the newest.
pub fn overbilled(claims: [Model]) -> List<Overbilled> {
  var rows = List<Overbilled>()
  for model in claims {
    for deal in model.deals {
      excess = deal.excess()
      if excess == 0 { continue }
      rows.push(Overbilled {
        claim_number: model.number,
        group_id: deal.id,
        area: deal.area.name,
        work: deal.work,
        status: deal.standing().status,
        invoiced: deal.invoiced,
        excess,
      })
    }
  }

  rows.sorted_by(row => (-row.excess.units, -row.group_id))
}
