// Shows a claim's comparison, and explains one of its groups.
import format { Flat }
import json { Json }
import server/db { Tx }
import server/http
import server/verbs { Verbs }
import ./access { Viewer }
import ./areas
import ./catalog
import ./comparison { Comparison }
import ./explanation
import ./grouping
import ./groups { GroupRow }
import ./line { Line }
import ./line_rows { SentLine }
import ./money { Usd }
import ./side { Side }
import ./standing { Status }
import ./units { Measured, Unit }

pub fn add_routes(edit router: http.Router<Text>) {
  router.query("GET /claims/:claim_id/comparison", show_comparison)

  // A whole's explanations can name hundreds of parts for each of thousands of tasks.
  router.with(http.Options { cpu: 2s, memory: 1 << 30 }, large => {
    large.query("GET /claims/:claim_id/groups/:group_id", show_group)
  })
}

pub data StandingView is Json {
  status: Status,
  version: Int,
  contractor_offer: Usd?,
  insurer_offer: Usd?,
  agreed: Usd?,
  last_agreed: Usd?,
  invoiced: Usd,
  balance: Usd?,
}

pub fn StandingView.of(row: GroupRow) -> StandingView {
  standing = row.standing
  StandingView {
    status: standing.status(),
    version: standing.version,
    contractor_offer: standing.contractor_offer,
    insurer_offer: standing.insurer_offer,
    agreed: standing.agreed(),
    last_agreed: standing.last_agreed,
    invoiced: row.billing.invoiced,
    balance: row.billing.balance(standing),
  }
}

data GroupSummary is Json {
  id: Int,
  area: Text,
  work: Text,
  comparison: Comparison,
  standing: StandingView,
}

fn summary(row: GroupRow) -> GroupSummary {
  GroupSummary {
    id: row.id,
    area: row.area,
    work: row.work,
    comparison: row.comparison,
    standing: StandingView.of(row),
  }
}

// A credit that's due on one group isn't set against what's uninvoiced on another.
data Progress is Json {
  open_groups: Int,
  agreed: Usd,
  invoiced: Usd,
  uninvoiced: Usd,
  credit_due: Usd,
}

fn progress(rows: [GroupRow]) -> Progress {
  balances = rows.filter_map(row => row.billing.balance(row.standing))
  Progress {
    open_groups: rows.count(row => row.standing.status() is :open | :reopened),
    agreed: rows.filter_map(row => row.standing.agreed()).sum(),
    invoiced: rows.sum(row => row.billing.invoiced),
    uninvoiced: balances.filter(balance => balance > 0).sum(),
    credit_due: -balances.filter(balance => balance < 0).sum(),
  }
}

data ComparisonView is Json { totals: Comparison, progress: Progress, groups: List<GroupSummary> }

fn show_comparison(viewer: Viewer, edit tx: Tx) -> ComparisonView {
  rows = groups.load(edit tx, viewer)
  ComparisonView {
    totals: groups.totals(rows),
    progress: progress(rows),
    groups: rows.map(row => summary(row)),
  }
}

data TaskView is Json {
  task: Text,
  unit: Unit,
  contractor_quantity: Measured?,
  insurer_quantity: Measured?,
  comparison: Comparison,
  explanation: List<Text>,
}

data LineView is Json { side: Side, sent: Flat<SentLine>, amount: Usd }
data GroupView is Json { summary: Flat<GroupSummary>, tasks: List<TaskView>, lines: List<LineView> }

fn show_group(viewer: Viewer, edit tx: Tx, group_id: Int) -> GroupView {
  row = groups.find(edit tx, viewer, group_id)
  parts = areas.load_parts(edit tx, viewer, row.area)
  lines = line_rows.load_group(edit tx, viewer, row, parts)
  GroupView {
    summary: Flat(summary(row)),
    tasks: explain_tasks(edit tx, lines, row.area, parts),
    lines: lines.map(shown => {
      LineView { side: shown.side, sent: Flat(SentLine.of(shown)), amount: shown.amount() }
    }),
  }
}

// `parts` are those of the group's area, if it's a whole.
fn explain_tasks(edit tx: Tx, lines: [Line], area: Str, parts: [Text]) -> List<TaskView> {
  listings = grouping.listings_of(lines)
  places = if parts.is_empty() { Map() } else { explanation.places_of(lines) }
  tasks = catalog.find(edit tx, listings.keys())
  listings.map((code, listing) => {
    task = tasks.get(code) else panic("a bundle's parts are in the catalog")
    unit = units.base_unit(task.dimension)
    var sentences = explanation.explain(listing, unit)
    if places.get(code) is some(found) {
      sentences.append(explanation.name_parts(found, area, parts))
    }

    TaskView {
      task: code,
      unit,
      contractor_quantity: listing.contractor?.quantity,
      insurer_quantity: listing.insurer?.quantity,
      comparison: listing.compare(),
      explanation: sentences,
    }
  })
}
