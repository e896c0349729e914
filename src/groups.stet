// A claim's comparison groups, as they're stored. Each keeps its comparison, so that a supervisor's
// reports needn't work it out again for every claim.
import error
import sql { Row }
import server/db { Tx }
import ./access { Viewer, Writer }
import ./billing { Billing }
import ./comparison { Comparison }
import ./layout { GroupKey }
import ./standing { Standing }

pub const max_groups = 5000

pub data GroupRow is Row {
  id: Int,
  area: Text,
  work: Text,
  comparison: Comparison,
  standing: Standing,
  billing: Billing,
}

// The database gives a group its id. A new whole's group has to be inserted with the money that
// moves to it, so it needs a row before then. No stored group has the id 0, and `add` doesn't write
// it.
pub fn GroupRow.unsaved(key: GroupKey, comparison: Comparison) -> GroupRow {
  GroupRow {
    id: 0,
    area: key.area,
    work: key.work,
    comparison,
    standing: Standing.new(),
    billing: Billing.new(),
  }
}

pub fn GroupRow.key(self) -> GroupKey {
  // The claims in regrouping.stet find a row's lines by this, as the code does.
  claim result.area == @area and result.work == @work

  GroupKey { area: @area, work: @work }
}

pub fn totals(rows: [GroupRow]) -> Comparison { comparison.total(rows.map(row => row.comparison)) }

// Returns the position of each row in the list, by its id or its key.
pub fn positions<K: Key + Owned>(rows: [GroupRow], by: pure fn(GroupRow) -> K) -> Map<K, Int> {
  Map.of_pairs(List.filled_by(rows.size, at => (by(rows[at]), at)))
}

pub fn load(edit tx: Tx, viewer: Viewer) -> List<GroupRow> {
  tx.all<GroupRow>("select * from {viewer.groups()} order by area, work")
}

pub fn find(edit tx: Tx, viewer: Viewer, id: Int) -> GroupRow {
  error.found(tx.find<GroupRow>(viewer.groups(), id))
}

// Returns the groups that these areas have for a kind of work.
pub fn load_in(edit tx: Tx, viewer: Viewer, areas: [Text], work: Str) -> List<GroupRow> {
  if areas.is_empty() { return [] }
  tx.all<GroupRow>("select * from {viewer.groups()} where work = {work} and area = any({areas})")
}

// `next` has what each of the stored groups becomes, in the same order. Only the changes are
// written.
pub fn save(edit tx: Tx, writer: Writer, stored: [GroupRow], next: [GroupRow]) {
  for at, row in stored { tx.save(writer.groups(), row, next[at]) }
}

data NewGroup is Row {
  claim_id: Int,
  area: Text,
  work: Text,
  comparison: Comparison,
  standing: Standing,
  billing: Billing,
}

pub fn add(edit tx: Tx, writer: Writer, unsaved: [GroupRow]) {
  rows = unsaved.map(row => NewGroup {
    claim_id: writer.viewer.claim_id,
    area: row.area,
    work: row.work,
    comparison: row.comparison,
    standing: row.standing,
    billing: row.billing,
  })

  _ = tx.insert_all(writer.groups(), rows)
}
