// The two sides agree on a group by offering the same amount for it.
import json { Json }
import sql { Row }
import server/db { Tx }
import server/http
import server/verbs { Verbs }
import ./access { Party, Viewer }
import ./areas
import ./groups { GroupRow }
import ./line { Line }
import ./line_rows
import ./money { GroupAmount, Usd }
import ./refusals
import ./side { Side }
import ./views { StandingView }

pub fn add_routes(edit router: http.Router<Text>) {
  router.with(http.Options { cpu: 2s }, large => {
    large.change("POST /claims/:claim_id/groups/:group_id/offers", make_offer)
  })

  router.query("GET /claims/:claim_id/groups/:group_id/agreements", list_agreements)
}

data Offer is Json { version: Int, amount: GroupAmount }
data NewAgreement is Row { claim_id: Int, group_id: Int, version: Int, amount: Usd }

fn make_offer(party: Party, edit tx: Tx, group_id: Int, offer: Offer) -> StandingView {
  writer = party.lock(edit tx)
  row = groups.find(edit tx, writer.viewer, group_id)
  parts = areas.load_parts(edit tx, writer.viewer, row.area)
  lines = line_rows.load_group(edit tx, writer.viewer, row, parts)
  offered = with_offer(row, writer.side, offer, lines) catch e { fail refusals.cannot_offer(e) }
  tx.save(writer.groups(), row, offered)

  if row.standing.agreed() is none and offered.standing.agreed() is some(amount) {
    claim_id = writer.viewer.claim_id
    tx.insert(writer.agreements(), NewAgreement {
      claim_id,
      group_id,
      version: offer.version,
      amount,
    })

    for part in groups.load_in(edit tx, writer.viewer, parts, row.work) {
      var superseded = part.standing
      superseded.supersede()
      tx.save(writer.groups(), part, GroupRow { ..part, standing: superseded })
    }
  }

  StandingView.of(offered)
}

// Returns what the group becomes. `lines` are its own.
fn with_offer(row: GroupRow, side: Side, offer: Offer, lines: [Line]) -> GroupRow {
  // No offer changes what's invoiced, and one side's alone clears no excess.
  claim if succeeds { result.comparison == row.comparison }
  claim if succeeds { result.billing.differs_by_its_excess(row.billing) }
  claim if succeeds and result.standing.agreed() is none { result.billing == row.billing }

  var next = copy row
  next.standing.offer(side, offer.version, offer.amount, lines)
  next.billing.drop_excess_if_agreed(next.standing)
  next
}

data Agreement is Json, Row { version: Int, amount: Usd, agreed_at: Moment }
data Agreements is Json { items: List<Agreement> }

// Each is for the whole group, and replaced the one before it. A version has at most one.
fn list_agreements(viewer: Viewer, edit tx: Tx, group_id: Int) -> Agreements {
  row = groups.find(edit tx, viewer, group_id)
  Agreements {
    items: tx.all<Agreement>(
      "select * from {viewer.agreements()} where group_id = {row.id} order by version"
    ),
  }
}
