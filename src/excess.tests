import keys
import server/scenarios
import ./jobs { agreed_on, billed_for, roofed_areas }
import ./money { Usd }
import ./scene { Job, excesses, expect_refused, with_server }
import ./side { Side }

with scenarios, keys.Keys, KeyChecks = scene.server_keys()

fn Job.revise(self, side: Side, number: Int, line: Str) {
  expect @supplement(side, number, [line]).status() == 201
}

fn Job.credit_due(self) -> Text { @comparison().json_at("progress.credit_due") }

test "listing moved work on its old slope again doesn't let it be invoiced twice" {
  with_server(() => {
    job = billed_for(:shingles_6000, roofed_areas)
    for side in Side.all { job.revise(side, 1, "N south shingles 12 sq 500") }
    job.agree("south", 6000)
    job.revise(:contractor, 2, "M north shingles 12 sq 500")
    refusal = job.invoice("I-2", [("south", 6000)])
    expect_refused(refusal, "claim_overbilled")
    expect excesses() == ["north reopened 6000.00 6000.00"]

    job.agree("north", 6000)
    expect excesses().is_empty()
    expect job.invoice("I-2", [("south", 6000)]).status() == 201
  })
}

test "a credit that was due stays an excess when its group is reopened, and can only grow" {
  with_server(() => {
    job = billed_for(:shingles_6000, roofed_areas)
    job.revise(:insurer, 1, "N north shingles 6 sq 500")
    job.agree("north", 3000)
    job.revise(:contractor, 1, "T north tear-off 1 ls 0")
    expect excesses() == ["north reopened 6000.00 3000.00"] and job.credit_due() == "0.00"
    for (number, squares, excess) in [(2, 14, "3000.00"), (3, 4, "4000.00"), (4, 12, "4000.00")] {
      job.revise(:contractor, number, "N north shingles {squares} sq 500")
      expect excesses() == ["north reopened 6000.00 {excess}"]
    }

    job.agree("north", 3000)
    expect excesses() == ["north agreed 6000.00 3000.00"] and job.credit_due() == "3000.00"
    expect job.invoice("C-1", [("north", -3000)]).status() == 201
    expect excesses().is_empty()
  })
}

test "a slope's excess goes to the whole roof, until a void or an agreement lowers it" {
  with_server(() => {
    job = agreed_on(:shingles_6000, roofed_areas)
    _ = job.invoice("I-1", [("north", 1000)])
    _ = job.invoice("I-2", [("north", 5000)])
    job.revise(:insurer, 1, "N north shingles 6 sq 500")
    job.agree("north", 3000)
    job.revise(:contractor, 1, "N roof shingles 24 sq 500")
    expect excesses() == ["roof open 6000.00 3000.00"]
    expect job.void(1).status() == 200
    expect excesses() == ["roof open 5000.00 2000.00"]
    job.agree("roof", 11_000)
    expect excesses().is_empty()
    expect job.invoice("I-3", [("roof", 6000)]).status() == 201
  })
}

test "asking for more, and then for the whole roof, makes no excess" {
  with_server(() => {
    job = billed_for(:shingles_6000, roofed_areas)
    job.revise(:contractor, 1, "N north shingles 14 sq 500")
    expect excesses().is_empty()
    job.revise(:contractor, 2, "N roof shingles 24 sq 500")
    expect excesses().is_empty()
  })
}

test "each slope's excess goes to the whole roof, even if another has room for it" {
  south_agreed: Usd = each(1000, 9000)
  with_server(() => {
    job = billed_for(:shingles_6000, roofed_areas)
    job.revise(:contractor, 1, "S south shingles 12 sq 500")
    job.agree("south", 6000)
    _ = job.invoice("I-2", [("south", 1500)])
    _ = job.supplement(:contractor, 2, ["N north shingles 10 sq 500", "S south shingles 9 sq 500"])
    job.agree("south", south_agreed)
    _ = job.supplement(:contractor, 3, ["N roof shingles 40 sq 500"], withdraw: ["S"])
    expect excesses() == ["roof open 7500.00 {if south_agreed == 1000 { 1500 } else { 1000 }}.00"]
    expect job.void(1).status() == 200 and excesses().is_empty()
  })
}

test "a contractor who never stops listing one slope may invoice the other too" {
  with_server(() => {
    job = billed_for(:shingles_6000, roofed_areas)
    job.revise(:insurer, 1, "N south shingles 12 sq 500")
    job.revise(:contractor, 1, "S south shingles 12 sq 500")
    job.agree("south", 6000)
    expect job.invoice("I-2", [("south", 6000)]).status() == 201
    expect job.supplement(:contractor, 2, [], withdraw: ["N"]).status() == 201
    expect excesses() == ["north reopened 6000.00 6000.00"]
  })
}

test "an excess outlasts a corrected slip and one side's offer, but not an agreement" {
  with_server(() => {
    job = billed_for(:shingles_6000, roofed_areas)
    job.revise(:contractor, 1, "N north shingles 8 sq 500")
    job.revise(:contractor, 2, "N north shingles 12 sq 500")
    expect excesses() == ["north reopened 6000.00 2000.00"]
    expect job.offer(:contractor, "north", 6000).status() == 200
    expect excesses() == ["north reopened 6000.00 2000.00"]
    expect job.offer(:insurer, "north", 6000).status() == 200
    expect excesses().is_empty()

    job.revise(:contractor, 3, "N north shingles 14 sq 500")
    expect job.status("north") == "reopened" and job.invoiced("north") == "6000.00"
    expect excesses().is_empty()
  })
}
