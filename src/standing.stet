// Where the two sides stand on one group. The fields can only change through the methods here.
import json { Json }
import sql { Row }
import ./asked
import ./grouping { list_the_same }
import ./line { Line }
import ./money { Usd }
import ./side { Side }

pub type Standing {
  // It goes up whenever either side's estimate of the group changes, or it's replaced.
  pub readonly version: Int = 1,

  // A part's group gives way to its whole's when their work is gathered, and the whole's in a
  // split.
  pub readonly is_replaced: Bool = false,

  // Each side's latest offer for the whole group, at this version.
  pub readonly contractor_offer: Usd? = none,
  pub readonly insurer_offer: Usd? = none,

  // The basic tasks that either side listed when the group was last agreed.
  pub readonly agreed_tasks: List<Text> = [],
  pub readonly is_superseded: Bool = false,  // Whether its whole has been agreed since then.
  pub readonly last_agreed: Usd? = none,  // This stays when the group is reopened, as a record.
  pub readonly invoiced: Usd = 0,  // All that has been invoiced, at any version, less credits.

  // How much of that came from its parts' groups. It's negative for what went to its whole's.
  pub readonly moved: Usd = 0,

  // A part's items on the invoices up to this id count in its whole's group, for good. A claim's
  // invoices take turns, so their ids go up in the order that they're taken.
  pub readonly moved_through: Int = 0,

  // The least that its excess can be until it's agreed, whatever the contractor now asks. It's what
  // the group, or its parts, had before the claim's last submission, less what has been voided.
  pub readonly carried_excess: Usd = 0,
}

pub Standing is Row

pub fn Standing.new() -> Standing {
  claim result.contractor_offer is none and result.insurer_offer is none and result.invoiced == 0
  claim not result.is_replaced and result.carried_excess == 0

  Standing {}
}

pub type Refusal = group_replaced | stale_version | already_agreed | not_agreed | beyond_balance

pub fn Standing.offer_of(self, side: Side) -> Usd? {
  // The other claims go through this, so they'd all still hold if it mixed the sides up.
  claim result == if side is :contractor { @contractor_offer } else { @insurer_offer }

  match side {
    :contractor => @contractor_offer
    :insurer => @insurer_offer
  }
}

pub fn Standing.agreed(self) -> Usd? {
  claim every amount: Usd {
    (result == some(amount))
      == (@contractor_offer == some(amount) and @insurer_offer == some(amount))
  }

  if @contractor_offer == @insurer_offer { @contractor_offer } else { none }
}

pub type Status = open | agreed | reopened | replaced
pub Status is Json
pub Status is Row

pub fn Standing.status(self) -> Status {
  claim (result is :replaced) == @is_replaced
  claim (result is :agreed)
    == (not @is_replaced and @contractor_offer is some(amount) and @insurer_offer == some(amount))
  claim (result is :reopened) == (result is not :agreed | :replaced and @last_agreed is not none)

  if @is_replaced { return :replaced }
  if @agreed() is not none { :agreed } else if @last_agreed is none { :open } else { :reopened }
}

// Records one side's offer. `version` is the one that the side was looking at, and `lines` are the
// group's.
pub fn Standing.offer(edit self, side: Side, version: Int, amount: Usd, lines: [Line]) {
  claim if old @is_replaced { fails Refusal.group_replaced }
  claim succeeds
    == (not old @is_replaced
      and version == old @version
      and ((old self).agreed() else amount) == amount)
  claim if succeeds { @offer_of(side) == some(amount) } else { self == old self }
  claim @version == old @version and @invoiced == old @invoiced and @is_replaced == old @is_replaced
  claim @moved == old @moved and @moved_through == old @moved_through

  // Nobody makes an offer for the other side, or backs out of an agreement.
  claim every other: Side {
    other == side or @offer_of(other) == (old self).offer_of(other)
  }

  claim if (old self).agreed() is some(agreed) { @agreed() == some(agreed) }

  // An agreement covers every task in the group, and nothing else alters what's covered.
  claim if succeeds and @agreed() is not none {
    every line in lines {
      every part in line.task.parts { @agreed_tasks.has(part.task) }
    }
  } else {
    @agreed_tasks == old @agreed_tasks
  }

  // It covers no other task, whose lines would then be refused as repeats.
  claim if succeeds and @agreed() is not none {
    every task in @agreed_tasks { is_in(lines, task) }
  }

  claim @is_superseded == (old @is_superseded and not (succeeds and @agreed() is not none))
  claim @last_agreed
    == if succeeds and @agreed() is not none { some(amount) } else { old @last_agreed }

  // One side's offer clears no excess.
  claim if @agreed() is none { @carried_excess == old @carried_excess }

  if @is_replaced { fail Refusal.group_replaced }
  if version != @version { fail Refusal.stale_version }
  if @agreed() is some(agreed) and agreed != amount { fail Refusal.already_agreed }
  match side {
    :contractor => @contractor_offer = amount
    :insurer => @insurer_offer = amount
  }

  if @agreed() is none { return }
  @last_agreed = amount
  @agreed_tasks = tasks_in(lines)
  @is_superseded = false
  @carried_excess = 0
}

fn tasks_in(lines: [Line]) -> List<Text> {
  claim every line in lines {
    every part in line.task.parts { result.has(part.task) }
  }

  claim every task in result { is_in(lines, task) }

  Set.of(lines.flat_map(line => line.task.parts.map(part => Text(part.task)))).keys()
}

spec fn is_in(lines: [Line], task: Str) -> Bool {
  lines.any(line => line.task.parts.any(part => part.task == task))
}

// Takes account of an agreement on the group's whole, which covers its own tasks here instead.
pub fn Standing.supersede(edit self) {
  claim self == Standing { ..old self, is_superseded: true }

  @is_superseded = true
}

// Takes account of a submission, given the group's lines before it and after it. The group only
// changes if some task's quantity, amount or lump sums do, so rewording a line doesn't reopen it.
pub fn Standing.revise(edit self, before: [Line], after: [Line]) {
  claim @agreed_tasks == old @agreed_tasks and @invoiced == old @invoiced
  claim @last_agreed == old @last_agreed and @is_superseded == old @is_superseded
  claim @is_replaced == old @is_replaced and @moved_through == old @moved_through
  claim if not asked.changes(before, after) {
    self == old self
  } else {
    @version > old @version and @contractor_offer is none and @insurer_offer is none
  }

  // A group that a submission leaves alone stays agreed, and no offer outlasts a change in what
  // either side asks for the group.
  claim if identical(before, after) { self == old self }
  claim every side: Side {
    if grouping.cents_estimated(before, side) != grouping.cents_estimated(after, side) {
      @contractor_offer is none and @insurer_offer is none
    }
  }

  // Nobody is held to an agreement once a measurement has changed, whatever else is listed.
  claim every side: Side {
    every task: Text {
      if asked.quantity(before, side, task) != asked.quantity(after, side, task) {
        @agreed() is none
      }
    }
  }

  if not list_the_same(before, after) { @begin_version() }
}

// Replaces the group, or brings it back. Either is a change, whatever its lines are.
pub fn Standing.set_replaced(edit self, is_replaced: Bool) {
  if is_replaced == @is_replaced { return }
  @is_replaced = is_replaced
  @begin_version()
}

// Replaces a part's group by its whole's. `last_invoice` is the id of the claim's newest invoice.
pub fn Standing.gather(edit self, last_invoice: Int) {
  if not @is_replaced { @moved_through = last_invoice }
  @set_replaced(true)
}

fn Standing.begin_version(edit self) {
  @version += 1
  @contractor_offer = none
  @insurer_offer = none
}

// Keeps the excess that the group had before a submission. An agreed one goes by its agreement.
pub fn Standing.carry(edit self, excess: Usd) {
  if @agreed() is none { @carried_excess = excess }
}

pub spec fn Standing.cents_of_least_excess(self) -> Int {
  if @agreed() is some(agreed) {
    max(@invoiced.units - agreed.units, 0)
  } else {
    @carried_excess.units
  }
}

pub spec fn Standing.differs_by_its_excess(self, earlier: Standing) -> Bool {
  self == Standing { ..earlier, carried_excess: @carried_excess }
}

// Takes over an amount that was invoiced for another group, and the part of it that's an excess. It
// gives them up if they're negative.
pub fn Standing.move_invoiced(edit self, amount: Usd, excess: Usd) {
  require @agreed() is none or (amount == 0 and excess == 0)

  @invoiced += amount
  @moved += amount
  @carried_excess += excess
}

// Whether only what's invoiced and its excess differ, and the change in what's invoiced is all
// recorded as moved.
pub spec fn Standing.differs_by_a_move(self, earlier: Standing) -> Bool {
  self
      == Standing { ..earlier, invoiced: @invoiced, moved: @moved, carried_excess: @carried_excess }
    and @invoiced.units - earlier.invoiced.units == @moved.units - earlier.moved.units
}

// What's agreed and not yet invoiced. It's negative if a credit is due, because the group was
// agreed for less than had already been invoiced.
pub fn Standing.balance(self) -> Usd? { (try @agreed()) - @invoiced }

// Records an amount that's invoiced, or a credit if it's negative. Either has to move the balance
// toward zero, and not past it.
pub fn Standing.invoice(edit self, amount: Usd) {
  claim if old @is_replaced { fails Refusal.group_replaced }
  claim succeeds
    == (not old @is_replaced
      and (old self).agreed() is some(agreed)
      and min(agreed, old @invoiced) <= old @invoiced + amount <= max(agreed, old @invoiced))
  claim self
    == if succeeds { Standing { ..old self, invoiced: old @invoiced + amount } } else { old self }

  // Nobody is charged more than both sides have offered, counting every earlier invoice.
  claim if @invoiced > old @invoiced {
    every side: Side { @offer_of(side) is some(offered) and @invoiced <= offered }
  }

  if @is_replaced { fail Refusal.group_replaced }
  balance = @balance() else fail Refusal.not_agreed
  if amount < min(balance, 0) or amount > max(balance, 0) { fail Refusal.beyond_balance }
  @invoiced += amount
}

pub type VoidRefusal = group_replaced | already_credited | not_agreed | beyond_balance

// Takes back a void invoice. `listed` is its amount for this group, and `counted` is how much of it
// counts here. They differ by what has moved. Taking back a credit raises what's invoiced, so that
// needs an agreement with room for it, as an invoice does.
pub fn Standing.void(edit self, listed: Usd, counted: Usd) {
  claim succeeds == (old self).can_give_back(counted.units)
  claim if succeeds { @has_given_back(old self, listed.units, counted.units) }

  // Nobody is charged more than both sides have offered, or less than nothing.
  claim if @invoiced > old @invoiced {
    every side: Side { @offer_of(side) is some(offered) and @invoiced <= offered }
  }

  claim if @invoiced < old @invoiced { @invoiced >= 0 }

  if counted != 0 and @is_replaced { fail VoidRefusal.group_replaced }
  if counted > 0 and counted > @invoiced { fail VoidRefusal.already_credited }
  if counted < 0 {
    balance = @balance() else fail VoidRefusal.not_agreed
    if -counted > balance { fail VoidRefusal.beyond_balance }
  }

  @invoiced -= counted
  @moved -= counted - listed
  if @agreed() is none { @carried_excess = max(@carried_excess - counted, 0) }
}

pub spec fn Standing.can_give_back(self, cents: Int) -> Bool {
  if cents == 0 { return true }
  if @is_replaced { return false }
  if cents > 0 { return cents <= @invoiced.units }
  @contractor_offer is some(offer)
    and @insurer_offer == some(offer)
    and @invoiced.units - cents <= offer.units
}

// Whether only what's invoiced, what has moved and the excess differ, by a void's amounts in cents.
pub spec fn Standing.has_given_back(self, earlier: Standing, listed: Int, counted: Int) -> Bool {
  self
      == Standing { ..earlier, invoiced: @invoiced, moved: @moved, carried_excess: @carried_excess }
    and @invoiced.units == earlier.invoiced.units - counted
    and @moved.units == earlier.moved.units - (counted - listed)
    and @carried_excess.units
      == if earlier.agreed() is none {
        max(earlier.carried_excess.units - counted, 0)
      } else {
        earlier.carried_excess.units
      }
}
