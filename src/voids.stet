// The contractor voids an invoice that was sent by mistake, and its amounts no longer count.
import error
import json { Json }
import sql { Row }
import server/db { Tx }
import server/http
import server/verbs { Verbs }
import ./access { Contractor }
import ./areas
import ./billing { Overbilled, VoidRefusal, cents_excess, cents_invoiced, cents_supported }
import ./groups { GroupRow }
import ./invoices { InvoiceView, Item }
import ./layout { GroupKey }
import ./money { Usd }
import ./names { Reason }
import ./refusals
import ./wholes { Wholes }

pub fn add_routes(edit router: http.Router<Text>) {
  router.with(http.Options { cpu: 2s }, large => {
    large.change("POST /claims/:claim_id/invoices/:invoice_id/void", void_invoice)
  })
}

data NewVoid is Json { reason: Reason }
data VoidRow is Row { claim_id: Int, invoice_id: Int, reason: Text }

fn void_invoice(contractor: Contractor, edit tx: Tx, invoice_id: Int, new: NewVoid) -> InvoiceView {
  writer = contractor.party.lock(edit tx)
  viewer = writer.viewer
  sent = invoices.show_invoice(viewer, edit tx, invoice_id)
  if sent.invoice.value.voided_at is not none {
    fail error.conflict("the invoice is already void", code: "already_void")
  }

  stored = groups.load(edit tx, viewer)
  placed = place(stored, areas.load_wholes(edit tx, viewer), invoice_id, sent.items)
  voided = take_back(stored, placed) catch e {
    fail match e {
      Refused(group) => refusals.cannot_void(group.why, group.id)
      Overbilled(excess) => refusals.overbilled(excess.by)
    }
  }

  groups.save(edit tx, writer, stored, voided)
  tx.insert(contractor.voids(), VoidRow {
    claim_id: viewer.claim_id,
    invoice_id,
    reason: new.reason,
  })

  invoices.show_invoice(viewer, edit tx, invoice_id)
}

// An item, with the positions of the group that it was for and of the one that it now counts in.
data Placed { amount: Usd, listed_at: Int, counted_at: Int }

// A part's item counts in its whole's group if it was invoiced before the work was last gathered.
fn place(stored: [GroupRow], wholes: Wholes, invoice_id: Int, items: [Item]) -> List<Placed> {
  claim result.size == items.size and every at, item in items {
    result[at].amount == item.amount
      and 0 <= result[at].listed_at < stored.size
      and 0 <= result[at].counted_at < stored.size
      and stored[result[at].listed_at].id == item.group_id
      and counts_in(stored[result[at].counted_at], stored[result[at].listed_at], wholes, invoice_id)
  }

  by_id = groups.positions(stored, row => row.id)
  by_key = groups.positions(stored, row => row.key())
  items.map(item => {
    listed_at = by_id.get(item.group_id) else panic("an invoice is for its claim's groups")
    var key = stored[listed_at].key()
    if invoice_id <= stored[listed_at].billing.moved_through
        and wholes.whole_of.get(key.area) is some(area) {
      key = GroupKey { area, work: key.work }
    }

    counted_at = by_key.get(key) else panic("work that was gathered has a group")
    Placed { amount: item.amount, listed_at, counted_at }
  })
}

spec fn counts_in(row: GroupRow, listed: GroupRow, wholes: Wholes, invoice_id: Int) -> Bool {
  row.work == listed.work
    and if wholes.whole_of.get(listed.area) is some(whole)
        and invoice_id <= listed.billing.moved_through {
          row.area == whole
        } else {
          row.area == listed.area
        }
}

data Refused { id: Int, why: VoidRefusal }

// Returns what each of a claim's groups becomes, in the same order, once the items don't count.
fn take_back(stored: [GroupRow], items: [Placed]) -> List<GroupRow> {
  claim if succeeds {
    cents_invoiced(result) == cents_invoiced(stored) - cents_voided(items)
  }

  // Each group gives back what counts in it, and nothing else about it changes.
  claim if succeeds {
    result.size == stored.size and every at, row in stored { is_voided(result[at], row, items, at) }
  }

  // A group that isn't agreed loses as much excess as it gives back, down to zero.
  claim if succeeds {
    every at, row in stored {
      row.standing.agreed() is not none
        or cents_excess(result[at]) == max(cents_excess(row) - cents_counted(items, at), 0)
    }
  }

  // It's refused just if a group can't do that, or the claim would be overbilled by it.
  claim (fails Refused) == any at, row in stored {
    not row.billing.can_give_back(row.standing, cents_counted(items, at))
  }

  claim if fails Overbilled(e) {
    cents_voided(items) < 0
      and e.by > 0
      and e.by.units
        == cents_invoiced(stored) - cents_voided(items) - cents_supported_without(stored, items)
  }

  // No void raises the claim's total past what its groups then support.
  claim if succeeds and cents_invoiced(result) > cents_invoiced(stored) {
    cents_invoiced(result) <= cents_supported(result)
  }

  var listed = List.filled(stored.size, Usd(0)), counted = List.filled(stored.size, Usd(0))
  for done, item in items {
    invariant listed.size == stored.size and counted.size == stored.size
    invariant counted.sum(amount => amount.units) == cents_voided(items[..done])
    invariant every at in 0..stored.size {
      listed[at].units == cents_listed(items[..done], at)
        and counted[at].units == cents_counted(items[..done], at)
    }

    listed[item.listed_at] += item.amount
    counted[item.counted_at] += item.amount
  }

  var rows = copy stored
  for at, row in stored {
    invariant rows.size == stored.size
    invariant cents_invoiced(rows)
      == cents_invoiced(stored) - counted[..at].sum(amount => amount.units)
    invariant every later in at..stored.size { rows[later] == stored[later] }
    invariant every done in 0..at {
      is_voided(rows[done], stored[done], items, done)
        and stored[done].billing.can_give_back(stored[done].standing, cents_counted(items, done))
    }

    rows[at].billing.void(row.standing, listed[at], counted[at]) catch e {
      fail Refused { id: row.id, why: e }
    }
  }

  billing.refuse_overbilling(stored, rows)
  rows
}

spec fn cents_voided(items: [Placed]) -> Int { items.sum(item => item.amount.units) }

spec fn cents_listed(items: [Placed], at: Int) -> Int {
  items.sum(item => if item.listed_at == at { item.amount.units } else { 0 })
}

spec fn cents_counted(items: [Placed], at: Int) -> Int {
  items.sum(item => if item.counted_at == at { item.amount.units } else { 0 })
}

spec fn is_voided(now: GroupRow, row: GroupRow, items: [Placed], at: Int) -> Bool {
  now == GroupRow { ..row, billing: now.billing }
    and now.billing.has_given_back(
      row.billing,
      row.standing,
      cents_listed(items, at),
      cents_counted(items, at),
    )
}

spec fn cents_supported_without(stored: [GroupRow], items: [Placed]) -> Int {
  range_list(0, stored.size).sum(at => {
    row = stored[at]
    row.standing.agreed()?.units else min(
      row.billing.invoiced.units - max(cents_counted(items, at), row.billing.carried_excess.units),
      row.comparison.contractor.units,
    )
  })
}
