// What a submission does to a claim's stored groups. `settle` decides, and `regroup` saves that.
import error
import sql { Row }
import server/db { Tx }
import ./access { Writer }
import ./areas
import ./asked
import ./billing { Billing, cents_carried, cents_excess, excess_of }
import ./comparison { Comparison }
import ./gathering
import ./grouping { Group, compare_group, lines_in }
import ./groups { GroupRow, max_groups }
import ./invoices
import ./layout { GroupKey, Layout }
import ./line { Line }
import ./repeats { repeats_agreed_work }
import ./standing { Standing }
import ./wholes { Wholes }

// All the lines of both estimates, before a submission or after it, and which groups they're in.
data Grouped { lines: [Line], layout: Layout }

spec fn Grouped.lines_in(self, key: GroupKey) -> [Line] { lines_in(@lines, @layout, key) }

data Revision {
  rows: List<GroupRow>,         // What each stored group becomes, in the same order.
  added: Map<GroupKey, Group>,  // The groups that weren't stored.
  unchanged: Set<Int>,
  reopened: List<Int>,
}

// A replaced group stays so until it next gets lines.
spec fn ends_replaced(row: GroupRow, after: Grouped) -> Bool {
  after.layout.replaces(row.key())
    or (row.standing.is_replaced and after.lines_in(row.key()).is_empty())
}

spec fn is_changed(row: GroupRow, before: Grouped, after: Grouped) -> Bool {
  if row.standing.is_replaced or ends_replaced(row, after) {
    row.standing.is_replaced != ends_replaced(row, after)
  } else {
    asked.changes(before.lines_in(row.key()), after.lines_in(row.key()))
  }
}

// Whether `now` is what a stored group has to become. Being replaced, coming back or a change to
// its own lines clears its offers. Unless it's still agreed it carries the excess that it had, and
// nothing else touches its standing.
spec fn is_revised(now: GroupRow, row: GroupRow, before: Grouped, after: Grouped) -> Bool {
  now.id == row.id
    and now.area == row.area
    and now.work == row.work
    and now.comparison == compare_group(after.lines_in(row.key()))
    and now.standing.is_replaced == ends_replaced(row, after)
    and now.billing.carried_excess
      == if now.standing.agreed() is none { excess_of(row) } else { row.billing.carried_excess }
    and now.billing.invoiced == row.billing.invoiced
    and now.billing.moved == row.billing.moved
    and if is_changed(row, before, after) {
      now.standing.version > row.standing.version
        and now.standing.contractor_offer is none
        and now.standing.insurer_offer is none
        and now.standing.last_agreed == row.standing.last_agreed
        and now.standing.agreed_tasks == row.standing.agreed_tasks
        and now.standing.is_superseded == row.standing.is_superseded
    } else {
      now.standing == row.standing and now.billing.differs_by_its_excess(row.billing)
    }
}

spec fn moved_through(row: GroupRow, after: Grouped, last_invoice: Int) -> Int {
  is_gathered = not row.standing.is_replaced and after.layout.group_for(row.key()) != row.key()
  if is_gathered { last_invoice } else { row.billing.moved_through }
}

fn revise_groups(
  stored: [GroupRow],
  before: Grouped,
  after: Grouped,
  last_invoice: Int,
) -> Revision {
  claim result.rows.size == stored.size
    and every at, row in stored { is_revised(result.rows[at], row, before, after) }

  // The groups keep the excess that they had, whatever the contractor now asks for them.
  claim result.rows.sum(row => cents_carried(row)) == stored.sum(row => cents_excess(row))

  // All that a part was invoiced before it's gathered is marked as moved, and nothing else is.
  claim every at, row in stored {
    result.rows[at].billing.moved_through == moved_through(row, after, last_invoice)
  }

  // Each line's group is either stored or added, and never both. An added one has just its lines.
  claim every line in after.lines {
    result.added.has(after.layout.group_of(line))
      != stored.any(row => row.key() == after.layout.group_of(line))
  }

  claim every key, group in result.added {
    not after.lines_in(key).is_empty() and group.comparison == compare_group(after.lines_in(key))
  }

  // What's reported is what happened.
  claim every id: Int {
    result.unchanged.has(id)
      == stored.any(row => row.id == id and not is_changed(row, before, after))
  }

  claim result.reopened
    == stored
      .filter(row => row.standing.agreed() is not none and is_changed(row, before, after))
      .map(row => row.id)

  earlier = grouping.group(before.lines, before.layout)
  var later = grouping.group(after.lines, after.layout)
  var rows = List<GroupRow>(), unchanged = Set<Int>(), reopened = List<Int>()
  for at, row in stored {
    invariant rows.size == at
    invariant every done in 0..at { is_revised(rows[done], stored[done], before, after) }
    invariant every done in 0..at {
      rows[done].billing.moved_through == moved_through(stored[done], after, last_invoice)
    }

    invariant rows.sum(row => cents_carried(row)) == stored[..at].sum(done => cents_excess(done))
    invariant every id: Int {
      unchanged.has(id)
        == stored[..at].any(done => done.id == id and not is_changed(done, before, after))
    }

    invariant reopened
      == stored[..at]
        .filter(done => done.standing.agreed() is not none and is_changed(done, before, after))
        .map(done => done.id)

    now: read Group? = later.get(row.key())
    var standing = row.standing, billed = row.billing
    prove identical(earlier.get(row.key())?.lines else [], before.lines_in(row.key()))
    prove identical(now?.lines else [], after.lines_in(row.key()))
    if after.layout.group_for(row.key()) != row.key() {
      if not standing.is_replaced { billed.set_moved_through(last_invoice) }
      standing.set_replaced(true)
    } else if after.layout.replaces(row.key()) {
      standing.set_replaced(true)
    } else if standing.is_replaced {
      standing.set_replaced(now is none)
    } else {
      standing.revise(earlier.get(row.key())?.lines else [], now?.lines else [])
    }

    billed.carry_excess(standing, excess_of(row))
    if standing.version == row.standing.version {
      unchanged.add(row.id)
    } else if row.standing.agreed() is not none {
      reopened.push(row.id)
    }

    rows.push(GroupRow {
      ..row,
      comparison: now?.comparison else compare_group([]),
      standing,
      billing: billed,
    })
  }

  known = Set.of(stored.map(row => row.key()))
  later.retain((key, _) => not known.has(key))
  Revision { rows, added: later, unchanged, reopened }
}

// `before` and `after` are all the lines of both estimates.
fn revise(
  stored: [GroupRow],
  wholes: Wholes,
  before: [Line],
  after: [Line],
  last_invoice: Int,
) -> Revision {
  claim fails == repeats_agreed_work(stored, wholes, before, after)

  // The groups are revised from the layout that's stored to the one that the submission leaves.
  claim if succeeds {
    result == revise_groups(
      stored,
      Grouped { lines: before, layout: gathering.stored_layout(stored, wholes) },
      Grouped { lines: after, layout: gathering.next_layout(stored, wholes, before, after) },
      last_invoice,
    )
  }

  // No line is lost in a group that's replaced.
  claim if succeeds {
    every row in result.rows {
      every line in after {
        not row.standing.is_replaced
          or gathering.next_layout(stored, wholes, before, after).group_of(line) != row.key()
      }
    }
  }

  repeats.refuse(stored, wholes, before, after)
  revise_groups(
    stored,
    Grouped { lines: before, layout: gathering.stored_layout(stored, wholes) },
    Grouped { lines: after, layout: gathering.next_layout(stored, wholes, before, after) },
    last_invoice,
  )
}

// `rows` is all of the claim's groups. The stored ones come first, in the same order, and the rest
// have no id yet.
data Settled { rows: List<GroupRow>, unchanged: Set<Int>, reopened: List<Int> }

// Revises the groups, and has what's invoiced follow its work.
fn settle(
  stored: [GroupRow],
  wholes: Wholes,
  before: [Line],
  after: [Line],
  last_invoice: Int,
) -> Settled {
  // Neither side can take overbilling off a claim by itself, whatever it lists or withdraws.
  claim if succeeds {
    result.rows.sum(row => cents_excess(row)) >= stored.sum(row => cents_excess(row))
  }

  revision = revise(stored, wholes, before, after, last_invoice)
  rows = revision.rows + revision.added.map((key, group) => GroupRow {
    id: 0,
    area: key.area,
    work: key.work,
    comparison: group.comparison,
    standing: Standing.new(),
    billing: Billing.new(),
  })

  Settled {
    rows: gathering.move_invoiced(rows, gathering.stored_layout(rows, wholes)),
    unchanged: revision.unchanged,
    reopened: revision.reopened,
  }
}

// The ids are in the order of `groups.load`.
pub data Regrouped { totals: Comparison, changed: List<Int>, reopened: List<Int> }

// Brings the claim's groups up to date with a change to its lines.
pub fn regroup(edit tx: Tx, writer: Writer, before: [Line], after: [Line]) -> Regrouped {
  stored = groups.load(edit tx, writer.viewer)
  wholes = areas.load_wholes(edit tx, writer.viewer)
  settled = settle(stored, wholes, before, after, invoices.last_id(edit tx, writer.viewer))
  if settled.rows.size > max_groups {
    fail error.conflict("a claim can have {max_groups} groups", code: "too_many_groups")
  }

  groups.save(edit tx, writer, stored, settled.rows[..stored.size])
  add(edit tx, writer, settled.rows[stored.size..])

  saved = groups.load(edit tx, writer.viewer)
  changed = saved.map(row => row.id).filter(id => not settled.unchanged.has(id))
  Regrouped { totals: groups.totals(saved), changed, reopened: settled.reopened }
}

data NewGroup is Row {
  claim_id: Int,
  area: Text,
  work: Text,
  comparison: Comparison,
  standing: Standing,
  billing: Billing,
}

fn add(edit tx: Tx, writer: Writer, new: [GroupRow]) {
  rows = new.map(row => NewGroup {
    claim_id: writer.viewer.claim_id,
    area: row.area,
    work: row.work,
    comparison: row.comparison,
    standing: row.standing,
    billing: row.billing,
  })

  _ = tx.insert_all(writer.groups(), rows)
}
