// What a submission does to a claim's groups. `regroup` loads and saves them, and `next_groups`
// lists the steps that decide what they become.
import error
import server/db { Tx }
import ./access { Writer }
import ./areas
import ./asked
import ./billing { cents_carried, cents_excess, excess_of }
import ./comparison { Comparison }
import ./gathering
import ./grouping { Group, compare_group, lines_in }
import ./groups { GroupRow, max_groups }
import ./invoices
import ./layout { GroupKey, Layout }
import ./line { Line }
import ./repeats { repeats_agreed_work }
import ./wholes { Wholes }

// The ids are in the order of `groups.load`.
pub data Regrouped { totals: Comparison, changed: List<Int>, reopened: List<Int> }

// Brings the claim's groups up to date. `before` and `after` are all the lines of both estimates.
pub fn regroup(edit tx: Tx, writer: Writer, before: [Line], after: [Line]) -> Regrouped {
  stored = groups.load(edit tx, writer.viewer)
  wholes = areas.load_wholes(edit tx, writer.viewer)
  next = next_groups(stored, wholes, before, after, invoices.last_id(edit tx, writer.viewer))
  if next.size > max_groups {
    fail error.conflict("a claim can have {max_groups} groups", code: "too_many_groups")
  }

  groups.save(edit tx, writer, stored, next[..stored.size])
  groups.add(edit tx, writer, next[stored.size..])

  // They're read again for the new groups' ids.
  saved = groups.load(edit tx, writer.viewer)
  unchanged = unchanged_ids(stored, next)
  Regrouped {
    totals: groups.totals(saved),
    changed: saved.map(row => row.id).filter(id => not unchanged.has(id)),
    reopened: reopened_ids(stored, next),
  }
}

// Returns all of the claim's groups after a submission: the stored ones, in the same order, and
// then the new ones. `last_invoice` is the id of the claim's newest invoice.
fn next_groups(
  stored: [GroupRow],
  wholes: Wholes,
  before: [Line],
  after: [Line],
  last_invoice: Int,
) -> List<GroupRow> {
  claim fails == repeats_agreed_work(stored, wholes, before, after)

  // The groups go from the layout that's stored to the one that the submission leaves.
  spec from = Grouped.of(before, gathering.stored_layout(stored, wholes))
  spec to = Grouped.of(after, gathering.next_layout(stored, wholes, before, after))
  spec updated = update_stored(stored, from, to, last_invoice) + new_groups(stored, to)
  claim if succeeds { result == gathering.move_invoiced(updated, to.layout) }

  // No line is lost in a group that's replaced.
  claim if succeeds {
    every row in result {
      every line in after {
        not row.standing.is_replaced or to.layout.group_of(line) != row.key()
      }
    }
  } by {
    prove not to.layout.replaces(to.layout.group_of(line))
    prove every each in updated {
      not each.standing.is_replaced or to.lines_in(each.key()).is_empty()
    }

    prove not row.standing.is_replaced or to.lines_in(row.key()).is_empty()
  }

  // Neither side can take overbilling off a claim by itself, whatever it lists or withdraws.
  claim if succeeds {
    result.sum(row => cents_excess(row)) >= stored.sum(row => cents_excess(row))
  } by {
    prove every row in result { cents_excess(row) >= cents_carried(row) }
    prove result.sum(row => cents_excess(row)) >= result.sum(row => cents_carried(row))
    prove updated.sum(row => cents_carried(row)) == stored.sum(row => cents_excess(row))
  }

  // Just the groups that change get a new version, which is what `regroup` reports them by.
  claim if succeeds {
    result.size >= stored.size and every at, row in stored {
      has_new_version(result[at], row) == is_changed(row, from, to)
    }
  }

  // 1. Refuse a line that adds agreed work again.
  repeats.refuse(stored, wholes, before, after)

  // 2. Decide which work is gathered or split, and so which group each line is in.
  was = Grouped.of(before, gathering.stored_layout(stored, wholes))
  now = Grouped.of(after, gathering.next_layout(stored, wholes, before, after))

  // 3. Bring each stored group up to date by itself, and add the groups that are missing.
  rows = update_stored(stored, was, now, last_invoice) + new_groups(stored, now)

  // 4. Move money from gathered parts to their wholes. This comes last because it needs step 3,
  // which adds the whole's group, ends a part's agreement and records the excess that the part had.
  gathering.move_invoiced(rows, now.layout)
}

// All the lines of both estimates, before a submission or after it, sorted into their groups.
type Grouped { lines: [Line], layout: Layout, groups: Map<GroupKey, Group> }
  claim every line in @lines { @groups.has(@layout.group_of(line)) }
  claim every key, group in @groups {
    identical(group.lines, lines_in(@lines, @layout, key))
      and not group.lines.is_empty()
      and group.comparison == compare_group(group.lines)
  }

fn Grouped.of(lines: [Line], layout: Layout) -> Grouped {
  Grouped { lines, layout, groups: grouping.group(lines, layout) }
}

// ## The stored groups

fn update_stored(
  stored: [GroupRow],
  before: Grouped,
  after: Grouped,
  last_invoice: Int,
) -> List<GroupRow> {
  claim result.size == stored.size
    and every at, row in stored { is_updated(result[at], row, before, after, last_invoice) }

  // The groups keep the excess that they had, whatever the contractor now asks for them.
  claim result.sum(row => cents_carried(row)) == stored.sum(row => cents_excess(row))

  stored.map(row => update_one(row, before, after, last_invoice))
}

// Gives a group the figures of the lines that it now has, and a new version if it has changed.
fn update_one(row: GroupRow, before: Grouped, after: Grouped, last_invoice: Int) -> GroupRow {
  claim is_updated(result, row, before, after, last_invoice)
  claim cents_carried(result) == cents_excess(row)

  key = row.key()
  now: read Group? = after.groups.get(key)
  var next = GroupRow { ..row, comparison: now?.comparison else compare_group([]) }
  if after.layout.replaces(key) {
    next.standing.set_replaced(true)
  } else if row.standing.is_replaced {
    next.standing.set_replaced(now is none)
  } else {
    next.standing.begin_version_if_changed(
      before.groups.get(key)?.lines else [],
      now?.lines else [],
    )
  }

  // Only this step can tell a part that's being gathered from one that already was.
  if not row.standing.is_replaced and after.layout.group_for(key) != key {
    next.billing.set_moved_through(last_invoice)
  }

  // The excess is the stored row's, from before its figures changed or its agreement ended.
  next.billing.carry_excess(next.standing, excess_of(row))
  next
}

spec fn Grouped.lines_in(self, key: GroupKey) -> [Line] { lines_in(@lines, @layout, key) }

// A replaced group stays so until it next gets lines.
spec fn ends_replaced(row: GroupRow, after: Grouped) -> Bool {
  after.layout.replaces(row.key())
    or (row.standing.is_replaced and after.lines_in(row.key()).is_empty())
}

spec fn is_changed(row: GroupRow, before: Grouped, after: Grouped) -> Bool {
  if row.standing.is_replaced or ends_replaced(row, after) {
    row.standing.is_replaced != ends_replaced(row, after)
  } else {
    asked.changes(before.lines_in(row.key()), after.lines_in(row.key()))
  }
}

// All that a part was invoiced before it's gathered counts as moved, and nothing else does.
spec fn moved_through(row: GroupRow, after: Grouped, last_invoice: Int) -> Int {
  is_gathered = not row.standing.is_replaced and after.layout.group_for(row.key()) != row.key()
  if is_gathered { last_invoice } else { row.billing.moved_through }
}

// Whether `now` is what a stored group has to become, before any money moves. Being replaced,
// coming back or a change to its own lines clears its offers. Unless it's still agreed it carries
// the excess that it had, and nothing else touches its standing.
spec fn is_updated(
  now: GroupRow,
  row: GroupRow,
  before: Grouped,
  after: Grouped,
  last_invoice: Int,
) -> Bool {
  now.id == row.id
    and now.area == row.area
    and now.work == row.work
    and now.comparison == compare_group(after.lines_in(row.key()))
    and now.standing.is_replaced == ends_replaced(row, after)
    and now.billing.invoiced == row.billing.invoiced
    and now.billing.moved == row.billing.moved
    and now.billing.moved_through == moved_through(row, after, last_invoice)
    and now.billing.carried_excess
      == if now.standing.agreed() is none { excess_of(row) } else { row.billing.carried_excess }
    and if is_changed(row, before, after) {
      now.standing.version > row.standing.version
        and now.standing.contractor_offer is none
        and now.standing.insurer_offer is none
        and now.standing.last_agreed == row.standing.last_agreed
        and now.standing.agreed_tasks == row.standing.agreed_tasks
        and now.standing.is_superseded == row.standing.is_superseded
    } else {
      now.standing == row.standing
    }
}

// ## The new groups

fn new_groups(stored: [GroupRow], after: Grouped) -> List<GroupRow> {
  // Each line's group is either stored or added, and never both. An added one has just its lines.
  claim every line in after.lines {
    result.any(row => row.key() == after.layout.group_of(line))
      != stored.any(row => row.key() == after.layout.group_of(line))
  }

  claim every row in result {
    not after.lines_in(row.key()).is_empty()
      and row.comparison == compare_group(after.lines_in(row.key()))
  }

  // It isn't replaced, and carries no excess until its parts' money moves to it.
  claim every row in result { not row.standing.is_replaced and cents_carried(row) == 0 }

  // None is added twice.
  claim every at, row in result {
    every earlier in result[..at] { earlier.key() != row.key() }
  }

  known = Set.of(stored.map(row => row.key()))
  missing = after.groups.keys().filter(key => not known.has(key))
  missing.map(key => GroupRow.unsaved(key, after.groups[key].comparison))
}

// ## What's reported

// In both of these, `next` begins with what each of the stored groups becomes.
fn unchanged_ids(stored: [GroupRow], next: [GroupRow]) -> Set<Int> {
  claim every id: Int {
    result.has(id) == any at, row in stored { row.id == id and not has_new_version(next[at], row) }
  }

  var ids = Set<Int>()
  for at, row in stored {
    if next[at].standing.version == row.standing.version { ids.add(row.id) }
  }

  ids
}

fn reopened_ids(stored: [GroupRow], next: [GroupRow]) -> List<Int> {
  claim result
    == range_list(0, stored.size)
      .filter(
        at => stored[at].standing.agreed() is not none and has_new_version(next[at], stored[at])
      )
      .map(at => stored[at].id)

  var ids = List<Int>()
  for at, row in stored {
    if row.standing.agreed() is none { continue }
    if next[at].standing.version != row.standing.version { ids.push(row.id) }
  }

  ids
}

spec fn has_new_version(now: GroupRow, row: GroupRow) -> Bool {
  now.standing.version != row.standing.version
}
