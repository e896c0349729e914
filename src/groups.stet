// A claim's comparison groups, as they're stored. Each keeps its comparison, so that a supervisor's
// reports needn't work it out again for every claim.
import error
import sql { Row }
import server/db { Tx }
import ./access { Party, Viewer }
import ./comparison { Comparison }
import ./grouping { GroupKey }
import ./line { Line }

const max_groups = 5000

pub data GroupRow is Row { id: Int, area: Text, work: Text, comparison: Comparison }
data NewGroup is Row { claim_id: Int, area: Text, work: Text, comparison: Comparison }

pub fn GroupRow.key(self) -> GroupKey { GroupKey { area: @area, work: @work } }

pub fn load(edit tx: Tx, viewer: Viewer) -> List<GroupRow> {
  tx.all<GroupRow>("select * from {viewer.groups()} order by area, work")
}

pub fn find(edit tx: Tx, viewer: Viewer, id: Int) -> GroupRow {
  error.found(tx.find<GroupRow>(viewer.groups(), id))
}

pub fn totals(rows: [GroupRow]) -> Comparison { comparison.total(rows.map(row => row.comparison)) }

// Brings the claim's groups up to date with its lines.
pub fn regroup(edit tx: Tx, party: Party, lines: [Line]) {
  stored = load(edit tx, party.viewer)
  var unsaved = grouping.group(lines)
  for row in stored {
    compared = unsaved.swap_remove(row.key())?.comparison else Comparison.zero()
    tx.save(party.groups(), row, GroupRow { ..row, comparison: compared })
  }

  if stored.size + unsaved.size > max_groups {
    fail error.conflict("a claim can have {max_groups} groups", code: "too_many_groups")
  }

  claim_id = party.viewer.claim_id
  _ = tx.insert_all(
    party.groups(),
    unsaved.map((key, new) => {
      NewGroup { claim_id, area: key.area, work: key.work, comparison: new.comparison }
    }),
  )
}
