// When a kind of work is gathered on a whole or split again, and what becomes of its invoices.
import ./billing { cents_carried, cents_invoiced }
import ./groups { GroupRow }
import ./layout { GroupKey, Layout, key_of }
import ./line { Line }
import ./wholes { Wholes }

// Work is gathered while its whole has a group that isn't replaced.
pub fn stored_layout(stored: [GroupRow], wholes: Wholes) -> Layout {
  claim result.wholes == wholes
  claim every key: GroupKey {
    result.gathered.has(key)
      == (wholes.is_whole(key.area)
        and stored.any(row => row.key() == key and not row.standing.is_replaced))
  }

  on_wholes(stored.filter(row => not row.standing.is_replaced).map(row => row.key()), wholes)
}

// A line on a whole gathers its work. Only removing the last one splits it, and not while anything
// is invoiced for it, since that couldn't be shared out among the parts.
pub fn next_layout(stored: [GroupRow], wholes: Wholes, before: [Line], after: [Line]) -> Layout {
  claim result.wholes == wholes
  claim every key: GroupKey {
    result.gathered.has(key)
      == (wholes.is_whole(key.area)
        and (has_line(after, key) or any row in stored {
          row.key() == key
            and not row.standing.is_replaced
            and (row.billing.invoiced > 0 or not has_line(before, key))
        }))
  }

  // No split takes away a group that has been invoiced, which would let its work be billed again.
  claim every row in stored {
    if row.billing.invoiced > 0 and not row.standing.is_replaced and result.replaces(row.key()) {
      result.group_for(row.key()) != row.key()
    }
  }

  had_line = Set.of(before.map(line => key_of(line)))
  staying = stored.filter(
    row => not row.standing.is_replaced
      and (row.billing.invoiced > 0 or not had_line.has(row.key()))
  )
  on_wholes(after.map(line => key_of(line)) + staying.map(row => row.key()), wholes)
}

spec fn has_line(lines: [Line], key: GroupKey) -> Bool {
  any line in lines { line.area == key.area and line.task.work == key.work }
}

fn on_wholes(keys: [GroupKey], wholes: Wholes) -> Layout {
  Layout { wholes, gathered: Set.of(keys.filter(key => wholes.is_whole(key.area))) }
}

// Returns what each of a claim's groups becomes, in the same order, once a whole's group has all
// that was invoiced for the work that it gathers, and the excess that its parts carry. `updated`
// has to have that group already, even if it isn't saved yet.
pub fn move_invoiced(updated: [GroupRow], layout: Layout) -> List<GroupRow> {
  claim cents_invoiced(result) == cents_invoiced(updated)

  // A whole's group and its parts' have as much between them as they had, and the parts' have none.
  claim every key: GroupKey {
    cents_under(result, layout, key) == cents_under(updated, layout, key)
  }

  claim every row in result {
    if layout.group_for(row.key()) != row.key() {
      row.billing.invoiced == 0 and row.billing.carried_excess == 0
    }
  }

  // The same goes for the excess that they carry, so the claim loses none.
  claim every key: GroupKey {
    cents_carried_under(result, layout, key) == cents_carried_under(updated, layout, key)
  }

  claim result.sum(row => cents_carried(row)) == updated.sum(row => cents_carried(row))

  claim result.size == updated.size
    and every at, row in updated { differs_by_a_move(result[at], row) }

  var rows = copy updated
  positions = groups.positions(updated, row => row.key())
  for at, row in updated {
    whole = layout.group_for(row.key())
    if whole == row.key() { continue }
    to = positions.get(whole) else panic("gathered work has a group")
    (amount, excess) = (rows[at].billing.invoiced, rows[at].billing.carried_excess)
    rows[at].billing.move(row.standing, -amount, -excess)
    rows[to].billing.move(updated[to].standing, amount, excess)
  }

  rows
}

spec fn cents_under(rows: [GroupRow], layout: Layout, key: GroupKey) -> Int {
  rows.sum(row => if layout.group_for(row.key()) == key { row.billing.invoiced.units } else { 0 })
}

spec fn cents_carried_under(rows: [GroupRow], layout: Layout, key: GroupKey) -> Int {
  rows.sum(row => if layout.group_for(row.key()) == key {
    row.billing.carried_excess.units
  } else {
    0
  })
}

spec fn differs_by_a_move(now: GroupRow, row: GroupRow) -> Bool {
  now == GroupRow { ..row, billing: now.billing } and now.billing.differs_by_a_move(row.billing)
}
