// Where the two sides' negotiation stands on one group. The fields can only change through the
// methods here. billing.stet has what's invoiced for it.
import json { Json }
import sql { Row }
import ./asked
import ./grouping { list_the_same }
import ./line { Line }
import ./money { Usd }
import ./side { Side }

pub type Standing {
  // It goes up whenever either side's estimate of the group changes, or it's replaced.
  pub readonly version: Int = 1,

  // A part's group gives way to its whole's when their work is gathered, and the whole's in a
  // split.
  pub readonly is_replaced: Bool = false,

  // Each side's latest offer for the whole group, at this version.
  pub readonly contractor_offer: Usd? = none,
  pub readonly insurer_offer: Usd? = none,

  // The basic tasks that either side listed when the group was last agreed.
  pub readonly agreed_tasks: List<Text> = [],
  pub readonly is_superseded: Bool = false,  // Whether its whole has been agreed since then.
  pub readonly last_agreed: Usd? = none,     // This stays when the group is reopened, as a record.
}

pub Standing is Row

pub fn Standing.new() -> Standing {
  claim result.contractor_offer is none and result.insurer_offer is none
  claim not result.is_replaced

  Standing {}
}

pub fn Standing.offer_of(self, side: Side) -> Usd? {
  // The other claims go through this, so they'd all still hold if it mixed the sides up.
  claim result == if side is :contractor { @contractor_offer } else { @insurer_offer }

  match side {
    :contractor => @contractor_offer
    :insurer => @insurer_offer
  }
}

pub fn Standing.agreed(self) -> Usd? {
  claim every amount: Usd {
    (result == some(amount))
      == (@contractor_offer == some(amount) and @insurer_offer == some(amount))
  }

  if @contractor_offer == @insurer_offer { @contractor_offer } else { none }
}

pub type Status = open | agreed | reopened | replaced
pub Status is Json
pub Status is Row

pub fn Standing.status(self) -> Status {
  claim (result is :replaced) == @is_replaced
  claim (result is :agreed)
    == (not @is_replaced and @contractor_offer is some(amount) and @insurer_offer == some(amount))
  claim (result is :reopened) == (result is not :agreed | :replaced and @last_agreed is not none)

  if @is_replaced { return :replaced }
  if @agreed() is not none { :agreed } else if @last_agreed is none { :open } else { :reopened }
}

pub type OfferRefusal = group_replaced | stale_version | already_agreed

// Records one side's offer. `version` is the one that the side was looking at, and `lines` are the
// group's.
pub fn Standing.offer(edit self, side: Side, version: Int, amount: Usd, lines: [Line]) {
  claim if old @is_replaced { fails OfferRefusal.group_replaced }
  claim succeeds
    == (not old @is_replaced
      and version == old @version
      and ((old self).agreed() else amount) == amount)
  claim if succeeds { @offer_of(side) == some(amount) } else { self == old self }
  claim @version == old @version and @is_replaced == old @is_replaced

  // Nobody makes an offer for the other side, or backs out of an agreement.
  claim every other: Side {
    other == side or @offer_of(other) == (old self).offer_of(other)
  }

  claim if (old self).agreed() is some(agreed) { @agreed() == some(agreed) }

  // An agreement covers every task in the group, and nothing else alters what's covered.
  claim if succeeds and @agreed() is not none {
    every line in lines {
      every part in line.task.parts { @agreed_tasks.has(part.task) }
    }
  } else {
    @agreed_tasks == old @agreed_tasks
  }

  // It covers no other task, whose lines would then be refused as repeats.
  claim if succeeds and @agreed() is not none {
    every task in @agreed_tasks { is_in(lines, task) }
  }

  claim @is_superseded == (old @is_superseded and not (succeeds and @agreed() is not none))
  claim @last_agreed
    == if succeeds and @agreed() is not none { some(amount) } else { old @last_agreed }

  if @is_replaced { fail OfferRefusal.group_replaced }
  if version != @version { fail OfferRefusal.stale_version }
  if @agreed() is some(agreed) and agreed != amount { fail OfferRefusal.already_agreed }
  match side {
    :contractor => @contractor_offer = amount
    :insurer => @insurer_offer = amount
  }

  if @agreed() is none { return }
  @last_agreed = amount
  @agreed_tasks = tasks_in(lines)
  @is_superseded = false
}

fn tasks_in(lines: [Line]) -> List<Text> {
  claim every line in lines {
    every part in line.task.parts { result.has(part.task) }
  }

  claim every task in result { is_in(lines, task) }

  Set.of(lines.flat_map(line => line.task.parts.map(part => Text(part.task)))).keys()
}

spec fn is_in(lines: [Line], task: Str) -> Bool {
  lines.any(line => line.task.parts.any(part => part.task == task))
}

// Takes account of an agreement on the group's whole, which covers its own tasks here instead.
pub fn Standing.supersede(edit self) {
  claim self == Standing { ..old self, is_superseded: true }

  @is_superseded = true
}

// Takes account of a submission, given the group's lines before it and after it. The group only
// changes if some task's quantity, amount or lump sums do, so rewording a line doesn't reopen it.
pub fn Standing.begin_version_if_changed(edit self, before: [Line], after: [Line]) {
  claim @agreed_tasks == old @agreed_tasks and @is_replaced == old @is_replaced
  claim @last_agreed == old @last_agreed and @is_superseded == old @is_superseded
  claim if not asked.changes(before, after) {
    self == old self
  } else {
    @version > old @version and @contractor_offer is none and @insurer_offer is none
  }

  // A group that a submission leaves alone stays agreed, and no offer outlasts a change in what
  // either side asks for the group.
  claim if identical(before, after) { self == old self }
  claim every side: Side {
    if grouping.cents_estimated(before, side) != grouping.cents_estimated(after, side) {
      @contractor_offer is none and @insurer_offer is none
    }
  }

  // Nobody is held to an agreement once a measurement has changed, whatever else is listed.
  claim every side: Side {
    every task: Text {
      if asked.quantity(before, side, task) != asked.quantity(after, side, task) {
        @agreed() is none
      }
    }
  }

  if not list_the_same(before, after) { @begin_version() }
}

// Replaces the group, or brings it back. Either is a change, whatever its lines are.
pub fn Standing.set_replaced(edit self, is_replaced: Bool) {
  if is_replaced == @is_replaced { return }
  @is_replaced = is_replaced
  @begin_version()
}

fn Standing.begin_version(edit self) {
  @version += 1
  @contractor_offer = none
  @insurer_offer = none
}
