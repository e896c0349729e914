// The contractor voids an invoice that was sent by mistake, and its amounts no longer count.
import error
import json { Json }
import sql { Row }
import server/db { Tx }
import server/http
import server/verbs { Verbs }
import ./access { Contractor, Viewer }
import ./claims
import ./gathering
import ./groups { GroupRow }
import ./invoices { InvoiceView, Item }
import ./layout { GroupKey, Layout }
import ./money { Usd }
import ./names { Reason }
import ./refusals

pub fn add_routes(edit router: http.Router<Text>) {
  router.with(http.Options { cpu: 2s }, large => {
    large.change("POST /claims/:claim_id/invoices/:invoice_id/void", void_invoice)
  })
}

data NewVoid is Json { reason: Reason }
data VoidRow is Row { claim_id: Int, invoice_id: Int, reason: Text }

fn void_invoice(contractor: Contractor, edit tx: Tx, invoice_id: Int, new: NewVoid) -> InvoiceView {
  writer = contractor.party.lock(edit tx)
  viewer = writer.viewer
  sent = invoices.show_invoice(viewer, edit tx, invoice_id)
  if sent.invoice.value.voided_at is not none {
    fail error.conflict("the invoice is already void", code: "already_void")
  }

  stored = groups.load(edit tx, viewer)
  layout = gathering.stored_layout(stored, claims.load_wholes(edit tx, viewer))
  moved = moved_since(edit tx, viewer, invoice_id)
  voided = take_back(stored, place(stored, layout, moved, sent.items))
  for at, group in stored { tx.save(writer.groups(), group, voided[at]) }

  tx.insert(contractor.voids(), VoidRow {
    claim_id: viewer.claim_id,
    invoice_id,
    reason: new.reason,
  })

  invoices.show_invoice(viewer, edit tx, invoice_id)
}

// Gathering moves all that a part has, so what it has moved is the sum of its earliest items that
// aren't void. This returns the groups whose items from before an invoice never come to that sum.
// If such a group is a part's, that invoice's item is among those that moved.
fn moved_since(edit tx: Tx, viewer: Viewer, invoice_id: Int) -> Set<Int> {
  Set.of(tx.all<Int>("""
    select g.id from {viewer.groups()} g
    where g.moved <> 0 and -g.moved not in (
      select sum(i.amount) over (order by i.invoice_id) from {viewer.invoice_items()} i
      where i.group_id = g.id and i.invoice_id < {invoice_id}
        and not exists (select 1 from {viewer.voids()} v where v.invoice_id = i.invoice_id))
    """))
}

// An item, with the positions of the group that it was for and of the one that it now counts in.
data Placed { amount: Usd, listed_at: Int, counted_at: Int }

// A part's item counts in its whole's group while the work is gathered, and for good if it moved.
fn place(stored: [GroupRow], layout: Layout, moved: Set<Int>, items: [Item]) -> List<Placed> {
  by_id = Map.of_pairs(List.filled_by(stored.size, at => (stored[at].id, at)))
  by_key = Map.of_pairs(List.filled_by(stored.size, at => (stored[at].key(), at)))
  items.map(item => {
    listed_at = by_id.get(item.group_id) else panic("an invoice is for its claim's groups")
    var key = layout.group_for(stored[listed_at].key())
    if moved.has(item.group_id) and layout.wholes.whole_of.get(key.area) is some(area) {
      key = GroupKey { area, work: key.work }
    }

    counted_at = by_key.get(key) else panic("work that was gathered has a group")
    Placed { amount: item.amount, listed_at, counted_at }
  })
}

// Returns what each of a claim's groups becomes, in the same order, once the items don't count.
fn take_back(stored: [GroupRow], items: [Placed]) -> List<GroupRow> {
  var listed = List.filled(stored.size, Usd(0)), counted = List.filled(stored.size, Usd(0))
  for item in items {
    listed[item.listed_at] += item.amount
    counted[item.counted_at] += item.amount
  }

  var rows = copy stored
  for at, row in stored {
    rows[at].standing.void(listed[at], counted[at]) catch e { fail refusals.cannot_void(e, row.id) }
  }

  by = rows.sum(row => row.standing.invoiced) - rows.sum(row => row.supports())
  if by > 0 and items.sum(item => item.amount) < 0 { fail refusals.overbilled(by) }
  rows
}
