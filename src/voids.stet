// The contractor voids an invoice that was sent by mistake, and its amounts no longer count.
import error
import json { Json }
import sql { Row }
import server/db { Tx }
import server/http
import server/verbs { Verbs }
import ./access { Contractor }
import ./groups { GroupRow }
import ./invoices { InvoiceView, Item }
import ./money { Usd }
import ./names { Reason }
import ./refusals

pub fn add_routes(edit router: http.Router<Text>) {
  router.with(http.Options { cpu: 2s }, large => {
    large.change("POST /claims/:claim_id/invoices/:invoice_id/void", void_invoice)
  })
}

data NewVoid is Json { reason: Reason }
data VoidRow is Row { claim_id: Int, invoice_id: Int, reason: Text }

fn void_invoice(contractor: Contractor, edit tx: Tx, invoice_id: Int, new: NewVoid) -> InvoiceView {
  writer = contractor.party.lock(edit tx)
  viewer = writer.viewer
  sent = invoices.show_invoice(viewer, edit tx, invoice_id)
  if sent.invoice.value.voided_at is not none {
    fail error.conflict("the invoice is already void", code: "already_void")
  }

  stored = groups.load(edit tx, viewer)
  voided = take_back(stored, sent.items)
  for at, group in stored { tx.save(writer.groups(), group, voided[at]) }

  tx.insert(contractor.voids(), VoidRow {
    claim_id: viewer.claim_id,
    invoice_id,
    reason: new.reason,
  })

  invoices.show_invoice(viewer, edit tx, invoice_id)
}

// Returns what each of a claim's groups becomes, in the same order, once the items don't count.
fn take_back(stored: [GroupRow], items: [Item]) -> List<GroupRow> {
  var rows = copy stored
  positions = Map.of_pairs(List.filled_by(stored.size, at => (stored[at].id, at)))
  for item in items {
    at = positions.get(item.group_id) else panic("an invoice is for its claim's groups")
    rows[at].standing.void(item.amount) catch e { fail refusals.cannot_void(e, item.group_id) }
  }

  by = rows.sum(row => row.standing.invoiced) - rows.sum(row => row.supports())
  if by > 0 and items.sum(item => Usd(item.amount)) < 0 { fail refusals.overbilled(by) }
  rows
}
