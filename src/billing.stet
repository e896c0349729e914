// What's invoiced for a group, how much of its claim's invoices it supports, and its excess, which
// is what's invoiced beyond that. standing.stet has the negotiation that these depend on.
import sql { Row }
import ./groups { GroupRow }
import ./money { Usd }
import ./side { Side }
import ./standing { Standing }

// The fields can only change through the methods here, which take the same group's `standing`.
pub type Billing {
  // What counts as invoiced for the group now, at whatever version it was billed. That's its items,
  // less credits, on the invoices that aren't void, plus what has `moved`.
  pub readonly invoiced: Usd = 0,

  // What came from its parts' groups, on the invoices that aren't void. It's negative for what went
  // to its whole's.
  pub readonly moved: Usd = 0,

  // A part's items on the invoices up to this id count in its whole's group, for good. A claim's
  // invoices take turns, so their ids go up in the order that they're taken.
  pub readonly moved_through: Int = 0,

  // The excess that the group keeps until it's agreed, whatever the contractor now asks. It's what
  // the group, or its parts, had before the claim's last submission, less what has been voided.
  pub readonly carried_excess: Usd = 0,
}

pub Billing is Row

pub fn Billing.new() -> Billing {
  claim result.invoiced == 0 and result.carried_excess == 0

  Billing {}
}

// ## Support and excess

// How much of its claim's invoices the group justifies. What's invoiced for one that isn't agreed
// still counts, but only as far as the contractor asks for it, and not if it was already an excess.
fn support_of(row: GroupRow) -> Usd {
  row.standing.agreed()
    else min(row.billing.invoiced - row.billing.carried_excess, row.comparison.contractor)
}

pub fn excess_of(row: GroupRow) -> Usd {
  claim result.units == cents_excess(row)

  max(row.billing.invoiced - support_of(row), 0)
}

pub data Overbilled { by: Usd }

// Fails if an invoice or a void raises the claim's total past what its groups then support. It goes
// by the groups afterward, because a void can lower what one that isn't agreed supports. An invoice
// can't, since it only bills agreed groups.
pub fn refuse_overbilling(before: [GroupRow], after: [GroupRow]) {
  claim fails
    == (cents_invoiced(after) > cents_invoiced(before)
      and cents_invoiced(after) > cents_supported(after))
  claim if fails Overbilled(e) { e.by.units == cents_invoiced(after) - cents_supported(after) }

  total = after.sum(row => row.billing.invoiced)
  if total <= before.sum(row => row.billing.invoiced) { return }
  by = total - after.sum(row => support_of(row))
  if by > 0 { fail Overbilled { by } }
}

pub spec fn cents_invoiced(rows: [GroupRow]) -> Int { rows.sum(row => row.billing.invoiced.units) }

pub spec fn cents_supported(rows: [GroupRow]) -> Int {
  rows.sum(row => {
    if row.standing.contractor_offer is some(offer) and row.standing.insurer_offer == some(offer) {
      offer.units
    } else {
      min(
        row.billing.invoiced.units - row.billing.carried_excess.units,
        row.comparison.contractor.units,
      )
    }
  })
}

pub spec fn cents_excess(row: GroupRow) -> Int {
  if row.standing.agreed() is not none { return cents_carried(row) }
  unasked = row.billing.invoiced.units - row.comparison.contractor.units
  max(row.billing.carried_excess.units, max(unasked, 0))
}

// The excess that the group carries, whatever the contractor asks for it. An agreed one has no need
// of `carried_excess`, since its agreement says what that is.
pub spec fn cents_carried(row: GroupRow) -> Int {
  if row.standing.agreed() is some(agreed) {
    max(row.billing.invoiced.units - agreed.units, 0)
  } else {
    row.billing.carried_excess.units
  }
}

// Keeps the excess that the group had before a submission. An agreed one goes by its agreement.
pub fn Billing.carry_excess(edit self, standing: Standing, excess: Usd) {
  if standing.agreed() is none { @carried_excess = excess }
}

// An agreement takes the place of the excess that the group carried.
pub fn Billing.drop_excess_if_agreed(edit self, standing: Standing) {
  if standing.agreed() is not none { @carried_excess = 0 }
}

pub spec fn Billing.differs_by_its_excess(self, earlier: Billing) -> Bool {
  self == Billing { ..earlier, carried_excess: @carried_excess }
}

// ## Invoices

// What's agreed and not yet invoiced. It's negative if a credit is due, because the group was
// agreed for less than had already been invoiced.
pub fn Billing.balance(self, standing: Standing) -> Usd? { (try standing.agreed()) - @invoiced }

pub type ItemRefusal = group_replaced | not_agreed | beyond_balance

// Records an amount that's invoiced, or a credit if it's negative. Either has to move the balance
// toward zero, and not past it.
pub fn Billing.invoice(edit self, standing: Standing, amount: Usd) {
  claim if standing.is_replaced { fails ItemRefusal.group_replaced }
  claim succeeds
    == (not standing.is_replaced
      and standing.agreed() is some(agreed)
      and min(agreed, old @invoiced) <= old @invoiced + amount <= max(agreed, old @invoiced))
  claim self
    == if succeeds { Billing { ..old self, invoiced: old @invoiced + amount } } else { old self }

  // Nobody is charged more than both sides have offered, counting every earlier invoice.
  claim if @invoiced > old @invoiced {
    every side: Side {
      standing.offer_of(side) is some(offered) and @invoiced <= offered
    }
  }

  if standing.is_replaced { fail ItemRefusal.group_replaced }
  balance = @balance(standing) else fail ItemRefusal.not_agreed
  if amount < min(balance, 0) or amount > max(balance, 0) { fail ItemRefusal.beyond_balance }
  @invoiced += amount
}

// ## Gathering

// Records that all of a part's items so far count in its whole's group. `last_invoice` is the id of
// the claim's newest invoice.
pub fn Billing.set_moved_through(edit self, last_invoice: Int) { @moved_through = last_invoice }

// Takes over an amount that was invoiced for another group, and the part of it that's an excess. It
// gives them up if they're negative.
pub fn Billing.move(edit self, standing: Standing, amount: Usd, excess: Usd) {
  require standing.agreed() is none or (amount == 0 and excess == 0)

  @invoiced += amount
  @moved += amount
  @carried_excess += excess
}

// Whether only what's invoiced and its excess differ, and the change in what's invoiced is all
// recorded as moved.
pub spec fn Billing.differs_by_a_move(self, earlier: Billing) -> Bool {
  @moved_through == earlier.moved_through
    and @invoiced.units - earlier.invoiced.units == @moved.units - earlier.moved.units
}

// ## Voids

pub type VoidRefusal = group_replaced | already_credited | not_agreed | beyond_balance

// Takes back a void invoice. `listed` is its amount for this group, and `counted` is how much of it
// counts here. They differ by what has moved. Taking back a credit raises what's invoiced, so that
// needs an agreement with room for it, as an invoice does.
pub fn Billing.void(edit self, standing: Standing, listed: Usd, counted: Usd) {
  claim succeeds == (old self).can_give_back(standing, counted.units)
  claim if succeeds {
    @has_given_back(old self, standing, listed.units, counted.units)
  }

  // Nobody is charged more than both sides have offered, or less than nothing.
  claim if @invoiced > old @invoiced {
    every side: Side {
      standing.offer_of(side) is some(offered) and @invoiced <= offered
    }
  }

  claim if @invoiced < old @invoiced { @invoiced >= 0 }

  if counted != 0 and standing.is_replaced { fail VoidRefusal.group_replaced }
  if counted > 0 and counted > @invoiced { fail VoidRefusal.already_credited }
  if counted < 0 {
    balance = @balance(standing) else fail VoidRefusal.not_agreed
    if -counted > balance { fail VoidRefusal.beyond_balance }
  }

  @invoiced -= counted
  @moved -= counted - listed
  if standing.agreed() is none { @carried_excess = max(@carried_excess - counted, 0) }
}

pub spec fn Billing.can_give_back(self, standing: Standing, cents: Int) -> Bool {
  if cents == 0 { return true }
  if standing.is_replaced { return false }
  if cents > 0 { return cents <= @invoiced.units }
  standing.contractor_offer is some(offer)
    and standing.insurer_offer == some(offer)
    and @invoiced.units - cents <= offer.units
}

// Whether only what's invoiced, what has moved and the excess differ, by a void's amounts in cents.
pub spec fn Billing.has_given_back(
  self,
  earlier: Billing,
  standing: Standing,
  listed: Int,
  counted: Int,
) -> Bool {
  @moved_through == earlier.moved_through
    and @invoiced.units == earlier.invoiced.units - counted
    and @moved.units == earlier.moved.units - (counted - listed)
    and @carried_excess.units
      == if standing.agreed() is none {
        max(earlier.carried_excess.units - counted, 0)
      } else {
        earlier.carried_excess.units
      }
}
