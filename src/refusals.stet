// The replies to requests that are refused.
import error
import ./billing { ItemRefusal, VoidRefusal }
import ./money { Usd }
import ./standing { OfferRefusal }

// A 400 that names the field at fault, as the library's own do.
pub fn bad_field(field: Str, take reason: error.Sentence) -> error.Error {
  error.with_field(error.bad_request(reason), field)
}

fn group_replaced() -> error.Error {
  error.conflict("the group is replaced, by its whole's or by its parts'", code: "group_replaced")
}

pub fn cannot_offer(refusal: OfferRefusal) -> error.Error {
  match refusal {
    :group_replaced => group_replaced()
    :stale_version =>
      error.conflict("that isn't the group's current version", code: "stale_version")
    :already_agreed =>
      error.conflict("the group is agreed, until a supplement changes it", code: "already_agreed")
  }
}

pub fn cannot_invoice(refusal: ItemRefusal) -> error.Error {
  match refusal {
    :group_replaced => group_replaced()
    :not_agreed => error.conflict("is for a group that isn't agreed", code: "not_agreed")
    :beyond_balance =>
      error.conflict("must be between zero and the group's balance", code: "beyond_balance")
  }
}

pub fn cannot_void(refusal: VoidRefusal, group_id: Int) -> error.Error {
  match refusal {
    :group_replaced => error.conflict(
      "it counts in group {group_id}, which is replaced and has nothing invoiced",
      code: "group_replaced",
    )
    :already_credited => error.conflict(
      "credits would leave group {group_id} invoiced for less than nothing",
      code: "already_credited",
    )
    :not_agreed =>
      error.conflict("it credits group {group_id}, which isn't agreed", code: "not_agreed")
    :beyond_balance => error.conflict(
      "without its credit, group {group_id} would be invoiced for more than is agreed",
      code: "beyond_balance",
    )
  }
}

pub fn overbilled(by: Usd) -> error.Error {
  error.conflict(
    "the claim's invoices would come to ${by} more than its groups support",
    code: "claim_overbilled",
  )
}

// `at` is the line's position in the request.
pub fn repeated_work(at: Int) -> error.Error {
  error.with_field(
    error.conflict(
      "repeats agreed work, so revise or withdraw the line that has it",
      code: "repeats_agreed_work",
    ),
    "lines[{at}]",
  )
}
