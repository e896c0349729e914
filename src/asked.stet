// What a side asks for one basic task, added up straight from its lines. Only claims use these
// terms. They share nothing with the program's own tallies, so one slip can't change both.
import ./line { Line, Share }
import ./side { Side }

pub spec fn is_for(share: Share, side: Side, task: Str) -> Bool {
  share.side == side and share.task == task
}

// What some shares add to a side's figures for a task. Each is counted in its last decimal place.
pub spec fn quantity_in(shares: [Share], side: Side, task: Str) -> Int {
  shares.sum(share => if is_for(share, side, task) { share.quantity?.units else 0 } else { 0 })
}

pub spec fn amount_in(shares: [Share], side: Side, task: Str) -> Int {
  shares.sum(share => if is_for(share, side, task) { share.amount.units } else { 0 })
}

pub spec fn exact_in(shares: [Share], side: Side, task: Str) -> Int {
  shares.sum(share => if is_for(share, side, task) { share.exact.units } else { 0 })
}

pub spec fn lump_sum_in(shares: [Share], side: Side, task: Str) -> Bool {
  shares.any(share => is_for(share, side, task) and share.quantity is none)
}

pub spec fn is_listed(lines: [Line], side: Side, task: Str) -> Bool {
  lines.any(line => line.shares().any(share => is_for(share, side, task)))
}

pub spec fn has_lump_sum(lines: [Line], side: Side, task: Str) -> Bool {
  lines.any(line => lump_sum_in(line.shares(), side, task))
}

// A task that has a lump sum has no quantity, so this is 0 for it.
pub spec fn quantity(lines: [Line], side: Side, task: Str) -> Int {
  if has_lump_sum(lines, side, task) { return 0 }
  lines.sum(line => quantity_in(line.shares(), side, task))
}

pub spec fn amount(lines: [Line], side: Side, task: Str) -> Int {
  lines.sum(line => amount_in(line.shares(), side, task))
}

pub spec fn exact(lines: [Line], side: Side, task: Str) -> Int {
  lines.sum(line => exact_in(line.shares(), side, task))
}

// A group changes when a side's quantity or amount for one of its basic tasks does. That includes
// gaining or losing a task, even one that's free.
pub spec fn changes(before: [Line], after: [Line]) -> Bool {
  any side: Side {
    any task: Text { changes_for(before, after, side, task) }
  }
}

pub spec fn changes_for(before: [Line], after: [Line], side: Side, task: Str) -> Bool {
  is_listed(before, side, task) != is_listed(after, side, task)
    or quantity(before, side, task) != quantity(after, side, task)
    or amount(before, side, task) != amount(after, side, task)
}
