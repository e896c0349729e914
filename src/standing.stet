// Where the two sides stand on one group. The fields can only change through the methods here.
import json { Json }
import sql { Row }
import ./grouping { list_the_same }
import ./line { Line }
import ./money { Usd }
import ./side { Side }

pub type Standing {
  // It goes up whenever either side's estimate of the group changes.
  pub readonly version: Int = 1,

  // Each side's latest offer for the whole group, at this version.
  pub readonly contractor_offer: Usd? = none,
  pub readonly insurer_offer: Usd? = none,

  pub readonly last_agreed: Usd? = none,  // This stays when the group is reopened, as a record.
}

pub Standing is Row

pub fn Standing.new() -> Standing {
  claim result.contractor_offer is none and result.insurer_offer is none

  Standing {}
}

pub type Refusal = stale_version | already_agreed

pub fn Standing.offer_of(self, side: Side) -> Usd? {
  match side {
    :contractor => @contractor_offer
    :insurer => @insurer_offer
  }
}

pub fn Standing.agreed(self) -> Usd? {
  claim every amount: Usd {
    (result == some(amount))
      == (@contractor_offer == some(amount) and @insurer_offer == some(amount))
  }

  if @contractor_offer == @insurer_offer { @contractor_offer } else { none }
}

pub type Status = open | agreed | reopened
pub Status is Json

pub fn Standing.status(self) -> Status {
  if @agreed() is not none { :agreed } else if @last_agreed is none { :open } else { :reopened }
}

// Records one side's offer. `version` is the one that the side was looking at.
pub fn Standing.offer(edit self, side: Side, version: Int, amount: Usd) {
  claim succeeds == (version == old @version and ((old self).agreed() else amount) == amount)
  claim if succeeds { @offer_of(side) == some(amount) } else { self == old self }
  claim @version == old @version

  // Nobody makes an offer for the other side, or backs out of an agreement.
  claim every other: Side {
    other == side or @offer_of(other) == (old self).offer_of(other)
  }

  claim if (old self).agreed() is some(agreed) { @agreed() == some(agreed) }

  if version != @version { fail Refusal.stale_version }
  if @agreed() is some(agreed) and agreed != amount { fail Refusal.already_agreed }
  match side {
    :contractor => @contractor_offer = amount
    :insurer => @insurer_offer = amount
  }

  if @agreed() is not none { @last_agreed = amount }
}

// Takes account of a submission, given the group's lines before it and after it. The group only
// changes if some task's quantity or amount does, so rewording a line doesn't reopen it.
pub fn Standing.revise(edit self, before: [Line], after: [Line]) {
  claim if list_the_same(before, after) {
    self == old self
  } else {
    @version > old @version and @contractor_offer is none and @insurer_offer is none
  }

  // A group that a submission leaves alone stays agreed, and no offer outlasts a change in what
  // either side asks for the group.
  claim if identical(before, after) { self == old self }
  claim every side: Side {
    if grouping.cents_estimated(before, side) != grouping.cents_estimated(after, side) {
      @contractor_offer is none and @insurer_offer is none
    }
  }

  if list_the_same(before, after) { return }
  @version += 1
  @contractor_offer = none
  @insurer_offer = none
}
