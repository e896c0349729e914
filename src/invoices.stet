// The contractor invoices agreed groups, all at once or as the work goes on.
import error
import format { Flat }
import json { Json }
import sql { Row }
import server/db { Page, Tx }
import server/http { Created }
import server/owned
import server/row_ids
import server/verbs { Verbs }
import ./access { Contractor, Viewer }
import ./billing { Overbilled, cents_invoiced, cents_supported }
import ./groups { GroupRow, max_groups }
import ./money { Usd, max_group_amount }
import ./names { Ref }
import ./refusals { bad_field }

pub fn add_routes(edit router: http.Router<Text>) {
  router.with(http.Options { max_body: 1_000_000, cpu: 2s }, large => {
    large.change("POST /claims/:claim_id/invoices", add_invoice)
  })

  router.query("GET /claims/:claim_id/invoices", list_invoices)
  router.query("GET /claims/:claim_id/invoices/:invoice_id", show_invoice)
}

// A negative amount is a credit.
type ItemAmount = Usd where it != 0 and -max_group_amount <= it <= max_group_amount

pub data Item is Json, Row { group_id: Int, amount: ItemAmount }
data ItemRow is Row { claim_id: Int, invoice_id: Int, item: Item }

type Items = List<Item> where 1 <= it.size <= max_groups

// The number is the contractor's own, and keeps an invoice from being recorded twice.
data NewInvoice is Json { number: Ref, items: Items }
data Added is Json, Row { id: Int, total: Usd }

fn add_invoice(contractor: Contractor, edit tx: Tx, new: NewInvoice) -> Created<Added> {
  writer = contractor.party.lock(edit tx)
  claim_id = writer.viewer.claim_id
  added = tx.execute_one<Added>("""
    insert into {contractor.invoices()} (claim_id, number, total)
    values ({claim_id}, {new.number}, {new.items.sum(item => Usd(item.amount))})
    on conflict (claim_id, number) do nothing returning id, total
    """)
    else fail error.conflict(
      "the claim already has an invoice with that number",
      code: "invoice_exists",
    )

  stored = groups.load(edit tx, writer.viewer)
  billed = bill(stored, new.items) catch Overbilled(e) { fail refusals.overbilled(e.by) }
  groups.save(edit tx, writer, stored, billed)

  rows = new.items.map(item => ItemRow { claim_id, invoice_id: added.id, item })
  _ = tx.insert_all(contractor.invoice_items(), rows)
  Created(added)
}

// Returns what each of a claim's groups becomes, in the same order, once the items are invoiced.
fn bill(stored: [GroupRow], items: [Item]) -> List<GroupRow> {
  claim if succeeds {
    cents_invoiced(result) == cents_invoiced(stored) + cents_billed(items)
  }

  // No invoice raises the claim's total past what its groups support.
  claim if succeeds and cents_billed(items) > 0 {
    cents_invoiced(result) <= cents_supported(stored)
  }

  // Only one that would is refused for that, and it's told by how much.
  claim if fails Overbilled(e) {
    cents_billed(items) > 0
      and e.by > 0
      and e.by.units == cents_invoiced(stored) + cents_billed(items) - cents_supported(stored)
  }

  // Nobody is billed, over the whole claim, for work that's neither agreed nor in the estimate.
  claim if succeeds and cents_invoiced(result) > cents_invoiced(stored) {
    cents_invoiced(result)
      <= stored.sum(row => (row.standing.agreed() else row.comparison.contractor).units)
  }

  var rows = copy stored
  var unbilled = groups.positions(stored, row => row.id)
  for at, item in items {
    position = unbilled.swap_remove(item.group_id)
      else fail bad_field("items[{at}].group_id", "must be a group of the claim, listed once")
    rows[position].billing.invoice(stored[position].standing, item.amount) catch e {
      fail error.with_field(refusals.cannot_invoice(e), "items[{at}]")
    }
  }

  billing.refuse_overbilling(stored, rows)
  rows
}

spec fn cents_billed(items: [Item]) -> Int { items.sum(item => item.amount.units) }

// Returns the id of the claim's newest invoice, or 0 if it has none.
pub fn last_id(edit tx: Tx, viewer: Viewer) -> Int {
  tx.one<Int>("select id from {viewer.invoices()} order by id desc limit 1") else 0
}

// Only a void one has the last two.
pub data Invoice is Json, Row {
  id: Int,
  number: Text,
  total: Usd,
  issued_at: Moment,
  voided_at: Moment?,
  void_reason: Text?,
}

pub data InvoiceView is Json { invoice: Flat<Invoice>, items: List<Item> }

// An invoice is never deleted, so a retried void can always be shown its first reply.
pub InvoiceView is row_ids.Searchable { skip invoice }

fn with_voids(viewer: Viewer) -> sql.Rows<Invoice> {
  """
    select i.*, v.voided_at, v.reason as void_reason
    from {viewer.invoices()} i left join {viewer.voids()} v on v.invoice_id = i.id
    """
}

fn list_invoices(viewer: Viewer, edit tx: Tx, paging: owned.Wanted<100>) -> Page<Invoice> {
  tx.page<Invoice>(with_voids(viewer), "id", paging.page())
}

pub fn show_invoice(viewer: Viewer, edit tx: Tx, invoice_id: Int) -> InvoiceView {
  InvoiceView {
    invoice: Flat(error.found(tx.find<Invoice>(with_voids(viewer), invoice_id))),
    items: tx.all<Item>(
      "select * from {viewer.invoice_items()} where invoice_id = {invoice_id} order by group_id"
    ),
  }
}
