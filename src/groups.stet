// A claim's comparison groups, as they're stored. Each keeps its comparison, so that a supervisor's
// reports needn't work it out again for every claim.
import error
import sql { Row }
import server/db { Tx }
import ./access { Viewer, Writer }
import ./comparison { Comparison }
import ./layout { GroupKey }
import ./money { Usd }
import ./standing { Standing }

pub const max_groups = 5000

pub data GroupRow is Row {
  id: Int,
  area: Text,
  work: Text,
  comparison: Comparison,
  standing: Standing,
}

pub fn GroupRow.key(self) -> GroupKey {
  // The claims in regrouping.stet find a row's lines by this, as the code does.
  claim result.area == @area and result.work == @work

  GroupKey { area: @area, work: @work }
}

// How much of its claim's invoices the group justifies. What's invoiced for one that isn't agreed
// still counts, but only as far as the contractor asks for it, and not if it was already an excess.
pub fn GroupRow.supports(self) -> Usd {
  @standing.agreed() else min(@standing.invoiced - @standing.carried_excess, @comparison.contractor)
}

// What's invoiced for the group beyond what it supports.
pub fn GroupRow.excess(self) -> Usd {
  claim result.units == @cents_excess()

  max(@standing.invoiced - @supports(), 0)
}

pub spec fn GroupRow.cents_excess(self) -> Int {
  if @standing.agreed() is not none { return @standing.cents_of_least_excess() }
  unasked = @standing.invoiced.units - @comparison.contractor.units
  max(@standing.carried_excess.units, max(unasked, 0))
}

// The excess that some groups have, whatever the contractor asks for them.
pub spec fn cents_of_least_excess(rows: [GroupRow]) -> Int {
  rows.sum(row => row.standing.cents_of_least_excess())
}

pub fn totals(rows: [GroupRow]) -> Comparison { comparison.total(rows.map(row => row.comparison)) }

// Returns the position of each row in the list, by its id or its key.
pub fn positions<K: Key + Owned>(rows: [GroupRow], by: pure fn(GroupRow) -> K) -> Map<K, Int> {
  Map.of_pairs(List.filled_by(rows.size, at => (by(rows[at]), at)))
}

pub fn load(edit tx: Tx, viewer: Viewer) -> List<GroupRow> {
  tx.all<GroupRow>("select * from {viewer.groups()} order by area, work")
}

pub fn find(edit tx: Tx, viewer: Viewer, id: Int) -> GroupRow {
  error.found(tx.find<GroupRow>(viewer.groups(), id))
}

// Returns the groups that these areas have for a kind of work.
pub fn load_in(edit tx: Tx, viewer: Viewer, areas: [Text], work: Str) -> List<GroupRow> {
  if areas.is_empty() { return [] }
  tx.all<GroupRow>("select * from {viewer.groups()} where work = {work} and area = any({areas})")
}

// `next` has what each of the stored groups becomes, in the same order. Only the changes are
// written.
pub fn save(edit tx: Tx, writer: Writer, stored: [GroupRow], next: [GroupRow]) {
  for at, row in stored { tx.save(writer.groups(), row, next[at]) }
}
