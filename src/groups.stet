// A claim's comparison groups, as they're stored. Each keeps its comparison, so that a supervisor's
// reports needn't work it out again for every claim.
import error
import sql { Row }
import server/db { Tx }
import ./access { Viewer, Writer }
import ./comparison { Comparison }
import ./grouping { Group, GroupKey }
import ./line { Line }
import ./standing { Standing }

pub const max_groups = 5000

pub data GroupRow is Row {
  id: Int,
  area: Text,
  work: Text,
  comparison: Comparison,
  standing: Standing,
}

data NewGroup is Row {
  claim_id: Int,
  area: Text,
  work: Text,
  comparison: Comparison,
  standing: Standing,
}

pub fn GroupRow.key(self) -> GroupKey { GroupKey { area: @area, work: @work } }

pub fn load(edit tx: Tx, viewer: Viewer) -> List<GroupRow> {
  tx.all<GroupRow>("select * from {viewer.groups()} order by area, work")
}

pub fn find(edit tx: Tx, viewer: Viewer, id: Int) -> GroupRow {
  error.found(tx.find<GroupRow>(viewer.groups(), id))
}

pub fn totals(rows: [GroupRow]) -> Comparison { comparison.total(rows.map(row => row.comparison)) }

// The ids are in the order of `load`.
pub data Regrouped { totals: Comparison, changed: List<Int>, reopened: List<Int> }

// Brings the claim's groups up to date with a change to its lines.
pub fn regroup(edit tx: Tx, writer: Writer, before: [Line], after: [Line]) -> Regrouped {
  stored = load(edit tx, writer.viewer)
  earlier = grouping.group(before)
  var unsaved = grouping.group(after)
  var unchanged = Set<Int>(), reopened = List<Int>()
  for row in stored {
    now = unsaved.swap_remove(row.key()) else Group.empty()
    var standing = row.standing
    standing.revise(earlier.get(row.key())?.lines else [], now.lines)
    tx.save(writer.groups(), row, GroupRow { ..row, comparison: now.comparison, standing })
    if standing.version == row.standing.version {
      unchanged.add(row.id)
    } else if row.standing.agreed() is not none {
      reopened.push(row.id)
    }
  }

  if stored.size + unsaved.size > max_groups {
    fail error.conflict("a claim can have {max_groups} groups", code: "too_many_groups")
  }

  add(edit tx, writer, unsaved)
  saved = load(edit tx, writer.viewer)
  changed = saved.map(row => row.id).filter(id => not unchanged.has(id))
  Regrouped { totals: totals(saved), changed, reopened }
}

fn add(edit tx: Tx, writer: Writer, new: Map<GroupKey, Group>) {
  rows = new.map((key, group) => NewGroup {
    claim_id: writer.viewer.claim_id,
    area: key.area,
    work: key.work,
    comparison: group.comparison,
    standing: Standing.new(),
  })

  _ = tx.insert_all(writer.groups(), rows)
}
