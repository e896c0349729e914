// What a supervisor sees across all claims, largest first.
import json { Json }
import sql { Row }
import server/db { Page }
import server/http { Staff }
import server/owned
import server/verbs { Verbs }
import ./access
import ./comparison { Comparison }
import ./money { Usd }
import ./standing { Status }

pub fn add_routes(edit router: http.Router<Text>) {
  router.read("GET /reports/open-differences", open_differences)
  router.read("GET /reports/uninvoiced", uninvoiced)
  router.read("GET /reports/overbilled", overbilled)
}

type Paging = owned.Wanted<100>

data OpenDifference is Json, Row {
  claim_id: Int,
  claim_number: Text,
  group_id: Int,
  area: Text,
  work: Text,
  gap_size: Usd,  // The gap, whichever side is the higher.
  comparison: Comparison,
  contractor_offer: Usd?,
  insurer_offer: Usd?,
  last_agreed: Usd?,
}

fn open_differences(supervisor: Staff<Text>, paging: Paging) -> Page<OpenDifference> {
  rows: sql.Rows<OpenDifference> = """
    select g.*, g.id as group_id, c.number as claim_number
    from {access.all_groups(supervisor)} g join {access.all_claims(supervisor)} c on c.id = g.claim_id
    where g.agreed is null and not g.is_replaced
    """
  db.page<OpenDifference>(rows, "gap_size desc, group_id desc", paging.page())
}

data Uninvoiced is Json, Row {
  claim_id: Int,
  claim_number: Text,
  contractor_id: Int,
  group_id: Int,
  area: Text,
  work: Text,
  agreed: Usd,
  invoiced: Usd,
  balance: Usd,
}

fn uninvoiced(supervisor: Staff<Text>, paging: Paging) -> Page<Uninvoiced> {
  rows: sql.Rows<Uninvoiced> = """
    select g.*, g.id as group_id, c.number as claim_number, c.contractor_id
    from {access.all_groups(supervisor)} g join {access.all_claims(supervisor)} c on c.id = g.claim_id
    where g.agreed is not null and g.balance > 0
    """
  db.page<Uninvoiced>(rows, "balance desc, group_id desc", paging.page())
}

data Overbilled is Json, Row {
  claim_id: Int,
  claim_number: Text,
  contractor_id: Int,
  group_id: Int,
  area: Text,
  work: Text,
  status: Status,
  invoiced: Usd,
  excess: Usd,
}

// A whole's group can have an excess before it's ever agreed. The excess and the condition have to
// be written as they are in the index overbilled_by_carried_excess, or that isn't used.
fn overbilled(supervisor: Staff<Text>, paging: Paging) -> Page<Overbilled> {
  rows: sql.Rows<Overbilled> = """
    select g.*, g.id as group_id, c.number as claim_number, c.contractor_id,
      case when g.agreed is not null then 'agreed'
        when g.last_agreed is null then 'open' else 'reopened' end as status,
      g.invoiced - coalesce(g.agreed, least(g.invoiced - g.carried_excess, g.contractor)) as excess
    from {access.all_groups(supervisor)} g join {access.all_claims(supervisor)} c on c.id = g.claim_id
    where g.invoiced > coalesce(g.agreed, least(g.invoiced - g.carried_excess, g.contractor))
    """
  db.page<Overbilled>(rows, "excess desc, group_id desc", paging.page())
}
