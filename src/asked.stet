// What a side asks for one basic task, added up straight from its lines. Only claims use these
// terms. They share nothing with the program's own tallies, so one slip can't change both.
import ./line { Line, Share }
import ./side { Side }

pub spec fn is_for(share: Share, side: Side, task: Str) -> Bool {
  share.side == side and share.task == task
}

// What some shares add to a side's figures for a task. Each is counted in its last decimal place.
pub spec fn quantity_in(shares: [Share], side: Side, task: Str) -> Int {
  shares.sum(share => if is_for(share, side, task) { share.quantity?.units else 0 } else { 0 })
}

pub spec fn amount_in(shares: [Share], side: Side, task: Str) -> Int {
  shares.sum(share => if is_for(share, side, task) { share.amount.units } else { 0 })
}

// This is of the measured shares alone.
pub spec fn exact_in(shares: [Share], side: Side, task: Str) -> Int {
  shares.sum(share => if is_for(share, side, task) and share.quantity is not none {
    share.exact.units
  } else {
    0
  })
}

pub spec fn lump_sums_in(shares: [Share], side: Side, task: Str) -> Int {
  shares.sum(share => if is_for(share, side, task) and share.quantity is none {
    share.amount.units
  } else {
    0
  })
}

pub spec fn is_listed(lines: [Line], side: Side, task: Str) -> Bool {
  lines.any(line => line.shares().any(share => is_for(share, side, task)))
}

// It's 0 if the side has no measured line for the task.
pub spec fn quantity(lines: [Line], side: Side, task: Str) -> Int {
  lines.sum(line => quantity_in(line.shares(), side, task))
}

pub spec fn amount(lines: [Line], side: Side, task: Str) -> Int {
  lines.sum(line => amount_in(line.shares(), side, task))
}

pub spec fn exact(lines: [Line], side: Side, task: Str) -> Int {
  lines.sum(line => exact_in(line.shares(), side, task))
}

pub spec fn lump_sums(lines: [Line], side: Side, task: Str) -> Int {
  lines.sum(line => lump_sums_in(line.shares(), side, task))
}

spec fn measured_amount(lines: [Line], side: Side, task: Str) -> Int {
  amount(lines, side, task) - lump_sums(lines, side, task)
}

// A group changes when a side's measured quantity, measured amount or lump sums for one of its
// basic tasks do, or when a side gains or loses a task, even one that's free.
pub spec fn changes(before: [Line], after: [Line]) -> Bool {
  any side: Side {
    any task: Text { changes_for(before, after, side, task) }
  }
}

pub spec fn changes_for(before: [Line], after: [Line], side: Side, task: Str) -> Bool {
  is_listed(before, side, task) != is_listed(after, side, task)
    or quantity(before, side, task) != quantity(after, side, task)
    or measured_amount(before, side, task) != measured_amount(after, side, task)
    or lump_sums(before, side, task) != lump_sums(after, side, task)
}
