import json
import keys
import server/scenarios
import ./jobs {
  agreed_on, billed_for, credited_job, extended_job, moved_job, roofed_areas, whole_line,
}
import ./money { Usd }
import ./scene {
  Job, excesses, expect_bad_field, expect_refused, open_job, report, supervisor, void_body,
  with_server,
}
import ./side { Side }

with scenarios, keys.Keys, KeyChecks = scene.server_keys()

// The north slope's roofing is agreed at $6,000, and its decking at $192.
fn decked_job() -> Job {
  job = open_job(areas: ["north", "south"])
  for side in Side.all {
    _ = job.estimate(side, ["N north roof-replacement 12 sq 500", "D north decking 64 sf 3"])
  }

  job.agree("north", 6000)
  job.agree("north", 192, "decking")
  job
}

test "a void invoice stays in the list, and its work can be invoiced again" {
  with_server(() => {
    job = decked_job()
    unbilled = job.group("north")
    _ = job.invoice("I-1", [("north", 5000)])
    voided = job.void(1, "Typed 5,000 for 500")
    expect voided.status() == 200 and voided.json_at("total") == "5000.00"
    item = json.object().put("group_id", unbilled.int_at("id")).put("amount", Usd(5000))
    expect voided.json_at("items") == "[{item.finish()}]"
    expect voided.text_at("void_reason") == "Typed 5,000 for 500"
    expect voided.text_at("voided_at") >= voided.text_at("issued_at")
    expect job.group("north").body == unbilled.body
    expect report("uninvoiced").json_at("items.0.balance") == "6000.00"
    expect job.comparison().json_at("progress")
      == `{"open_groups":0,"agreed":6192.00,"invoiced":0.00,"uninvoiced":6192.00,"credit_due":0.00}`

    expect_refused(job.invoice("I-1", [("north", 500)]), "invoice_exists")
    second = job.invoice("I-2", [("north", 6000)]).int_at("id")
    expect_refused(job.void(1, "Another reason"), "already_void")
    expect job.invoiced("north") == "6000.00"
    listed = job.adjuster.get("{job.path}/invoices")
    expect listed.int_at("items.size") == 2
    expect [0, 1].map(at => listed.text_at("items.{at}.number")) == ["I-1", "I-2"]
    expect listed.text_at("items.0.void_reason") == "Typed 5,000 for 500"
    expect listed.text_at("items.0.voided_at") == voided.text_at("voided_at")
    expect not listed.json_at("items.1").contains("void")
    expect job.adjuster.get("{job.path}/invoices/1").body == voided.body
    expect not job.adjuster.get("{job.path}/invoices/{second}").body.contains("void")
  })
}

test "all of an earlier invoice is voided, and a later one still counts" {
  with_server(() => {
    job = decked_job()
    _ = job.invoice("I-1", [("north", 2000), ("north decking", 192)])
    _ = job.invoice("I-2", [("north", 3000)])
    expect job.void(1).int_at("items.size") == 2
    expect job.invoiced("north") == "3000.00" and job.invoiced("north", "decking") == "0.00"
    expect job.group("north").json_at("standing.balance") == "3000.00"
    expect job.group("north", "decking").json_at("standing.balance") == "192.00"
    expect_refused(job.invoice("I-3", [("north", 3000.01)]), "beyond_balance")
    expect job.invoice("I-3", [("north", 3000)]).status() == 201
  })
}

test "voiding the invoice for a reopened group clears its excess" {
  with_server(() => {
    job = decked_job()
    _ = job.invoice("I-1", [("north", 6000)])
    for side in Side.all {
      _ = job.supplement(side, 1, ["N south roof-replacement 12 sq 500"])
    }

    job.agree("south", 6000)
    expect_refused(job.invoice("I-2", [("south", 6000)]), "claim_overbilled")
    expect job.void(1).status() == 200
    expect job.status("north") == "reopened" and job.invoiced("north") == "0.00"
    expect report("overbilled").int_at("items.size") == 0
    expect job.invoice("I-2", [("south", 6000)]).status() == 201
  })
}

test "a void clears a credit that was due" {
  with_server(() => {
    job = decked_job()
    _ = job.invoice("I-1", [("north", 5800)])
    _ = job.supplement(:contractor, 1, ["N north roof-replacement 11 sq 500"])
    job.agree("north", 5500)
    expect job.comparison().json_at("progress.credit_due") == "300.00"
    expect job.void(1).status() == 200
    expect job.comparison().json_at("progress.credit_due") == "0.00"
    expect job.group("north").json_at("standing.balance") == "5500.00"
  })
}

test "only a claim's contractor voids its invoice, with a reason of 1 to 500 characters" {
  with_server(() => {
    (job, other) = (decked_job(), open_job("bay"))
    _ = job.invoice("I-1", [("north", 500)])
    (path, body) = ("{job.path}/invoices/1/void", void_body("A mistake"))
    expect job.adjuster.post(path, body).status() == 403
    expect supervisor().post(path, body).status() == 403
    expect other.contractor.post(path, body).status() == 404
    contractor_id = job.adjuster.get(job.path).int_at("contractor_id")
    second = job.adjuster.post("/claims", scene.claim_body("cove", contractor_id)).int_at("id")
    expect job.contractor.post("/claims/{second}/invoices/1/void", body).status() == 404
    expect job.void(2).status() == 404

    for bad in [`{"reason":null}`, `{"reason":5}`, `{}`] {
      expect_bad_field(job.contractor.post(path, bad), "reason")
    }

    bad_reasons: List<Text> = ["", "a\0", "x".repeat(501)]
    for reason in bad_reasons { expect_bad_field(job.void(1, reason), "reason") }

    expect job.invoiced("north") == "500.00"
    expect job.void(1, "🌀".repeat(500)).text_at("void_reason") == "🌀".repeat(500)
  })
}

test "a void that's sent again after a crash or a lost reply gets the first reply" {
  set_time_limit(120s)
  with_server(() => {
    job = billed_for(:shingles_3000)
    (path, body) = ("{job.path}/invoices/1/void", void_body("A mistake"))
    retrying = job.contractor.with_header("idempotency-key", "first void")
    _ = simulate(() => retrying.post(path, body))
    again = retrying.post(path, body)
    expect again.status() == 200 and again.body == job.adjuster.get("{job.path}/invoices/1").body
    expect_refused(job.contractor.post(path, body), "already_void")
    expect job.invoiced("north") == "0.00"
  })
}

// ## Credits

fn Job.expect_stays(self, invoice_id: Int, code: Str) {
  shown = [@comparison().body, @adjuster.get("{@path}/invoices").body]
  expect_refused(@void(invoice_id), code)
  expect [@comparison().body, @adjuster.get("{@path}/invoices").body] == shown
}

test "a credit is only voided within an agreement, and only then can its invoice be" {
  with_server(() => {
    job = credited_job()
    job.expect_stays(1, "already_credited")
    job.expect_stays(2, "beyond_balance")
    _ = job.supplement(:contractor, 3, ["1 north shingles 11 sq 300"])
    job.agree("north", 2999.99)
    job.expect_stays(2, "beyond_balance")
    _ = job.supplement(:contractor, 4, ["1 north shingles 10 sq 300"])
    job.expect_stays(2, "not_agreed")
    job.agree("north", 3000)
    expect job.void(2).json_at("total") == "-300.00" and job.invoiced("north") == "3000.00"
    expect job.void(1).status() == 200 and job.invoiced("north") == "0.00"
  })
}

test "a credit isn't voided if the claim would then be overbilled" {
  with_server(() => {
    job = credited_job()
    _ = job.supplement(:contractor, 3, ["1 north shingles 10 sq 300"])
    job.agree("north", 3000)
    _ = job.invoice("I-2", [("south", 2000)])
    _ = job.supplement(:contractor, 4, ["2 south shingles 1 ls 1999.99"])
    job.expect_stays(2, "claim_overbilled")
    expect job.void(2).text_at("error").contains(" $0.01 ")
    _ = job.supplement(:contractor, 5, ["2 south shingles 1 ls 2000"])
    job.expect_stays(2, "claim_overbilled")
    job.agree("south", 2000)
    expect job.void(2).status() == 200
  })
}

test "an invoice with a credit on it is voided whole, or not at all" {
  with_server(() => {
    job = moved_job(Side.all)
    job.agree("north", 0)
    _ = job.invoice("I-2", [("south", 3000), ("north", -3000)])
    job.expect_stays(2, "beyond_balance")
    _ = job.supplement(:contractor, 2, ["1 north shingles 10 sq 300"])
    job.agree("north", 3000)
    expect job.void(2).status() == 200
    expect job.invoiced("north") == "3000.00" and job.invoiced("south") == "0.00"
  })
}

// Each reopened group supports only what's invoiced for it, so voiding that frees nothing.
test "a void's own items don't support the claim afterward" {
  with_server(() => {
    job = extended_job()
    _ = job.supplement(:contractor, 2, ["1 north shingles 9 sq 300", "3 kitchen shingles 1 ls 50"])
    job.agree("north", 2700)
    job.agree("kitchen", 50)
    _ = job.invoice("I-2", [("south", 100), ("north", -300)])
    _ = job.invoice("I-3", [("kitchen", 50)])
    revised: [Str] = ["1 north shingles 10 sq 300", "2 south shingles 11 sq 200"]
    _ = job.supplement(:contractor, 3, revised, withdraw: ["3"])
    job.agree("north", 3000)
    job.expect_stays(2, "claim_overbilled")
    expect job.void(3).status() == 200 and job.void(2).status() == 200
  })
}

// ## Wholes

// The north slope's invoice of $6,000 has moved to the whole roof.
fn gathered_job() -> Job {
  job = billed_for(:new_roof_6000, roofed_areas)
  expect job.supplement(:contractor, 1, [whole_line], withdraw: ["N"]).status() == 201
  job
}

test "a slope's invoice is taken back from the whole roof that it moved to" {
  is_agreed = each(true, false)
  with_server(() => {
    job = gathered_job()
    if is_agreed { job.agree("roof", 11_500) }
    (north, version) = (job.group("north"), job.group("roof").int_at("standing.version"))
    expect job.void(1).int_at("items.0.group_id") == north.int_at("id")
    expect job.group("north").body == north.body and job.invoiced("roof") == "0.00"
    expect job.group("roof").int_at("standing.version") == version
    job.agree("roof", 11_500)
    expect_refused(job.invoice("I-2", [("roof", 11_500.01)]), "beyond_balance")
    expect job.invoice("I-2", [("roof", 11_500)]).status() == 201
  })
}

test "a void splits nothing, and after a later split the slope's new invoice is its own" {
  with_server(() => {
    job = gathered_job()
    _ = job.supplement(:contractor, 2, [], withdraw: ["W"])
    expect job.void(1).status() == 200
    expect job.status("roof") == "open" and job.status("north") == "replaced"
    _ = job.supplement(:contractor, 3, [whole_line])
    _ = job.supplement(:contractor, 4, [], withdraw: ["W"])
    job.agree("north", 6000)
    _ = job.invoice("I-2", [("north", 6000)])
    expect job.void(2).status() == 200 and job.invoiced("north") == "0.00"
  })
}

test "an invoice that was credited on the whole isn't taken from its slope's later ones" {
  with_server(() => {
    job = gathered_job()
    job.agree("roof", 0)
    _ = job.invoice("C-1", [("roof", -6000)])
    job.expect_stays(1, "already_credited")
    _ = job.supplement(:contractor, 2, [], withdraw: ["W"])
    job.agree("north", 12_000)
    for number in ["I-2", "I-3"] { _ = job.invoice(number, [("north", 6000)]) }
    for id in [1, 2] { job.expect_stays(id, "group_replaced") }
    expect job.void(3).status() == 200 and job.invoiced("north") == "6000.00"

    // Once the work is gathered again, they all count in one group.
    _ = job.supplement(:contractor, 3, [whole_line])
    job.agree("roof", 12_000)
    for id in [2, 1, 4] { expect job.void(id).status() == 200 }
    expect job.comparison().json_at("progress.invoiced") == "0.00"
  })
}

test "a slope's amounts stay with the whole after a split, even those that cancel out" {
  with_server(() => {
    job = agreed_on(:shingles_6000, roofed_areas)
    for number in ["I-1", "I-2"] { _ = job.invoice(number, [("north", 3000)]) }
    _ = job.supplement(:contractor, 1, ["N north shingles 6 sq 500"])
    job.agree("north", 3000)
    _ = job.invoice("C-1", [("north", -3000)])
    _ = job.supplement(:contractor, 2, ["N roof shingles 24 sq 500"])
    job.agree("roof", 0)
    _ = job.invoice("C-2", [("roof", -3000)])
    _ = job.supplement(:contractor, 3, ["N north shingles 12 sq 500"])
    job.agree("north", 6000)
    expect job.invoice("I-3", [("north", 6000)]).int_at("id") == 5

    for id in 1..=4 { job.expect_stays(id, "group_replaced") }
    expect job.invoiced("north") == "6000.00"
    expect job.void(5).status() == 200 and job.invoiced("north") == "0.00"
    expect job.comparison().json_at("progress.invoiced") == "0.00"
  })
}

test "an invoice's amounts for two slopes are added up in their whole" {
  with_server(() => {
    job = moved_job(Side.all)
    job.agree("north", 0)
    _ = job.invoice("I-2", [("south", 3000), ("north", -3000)])
    _ = job.add_area("roof north south")
    _ = job.supplement(:contractor, 2, ["1 roof shingles 10 sq 300"])
    expect job.void(2).status() == 200 and job.invoiced("roof") == "3000.00"
    expect job.void(1).status() == 200 and job.invoiced("roof") == "0.00"
  })
}

test "a slope's credit isn't voided until the whole roof is agreed" {
  with_server(() => {
    job = credited_job()
    _ = job.add_area("roof north south")
    _ = job.supplement(:contractor, 3, ["1 roof shingles 10 sq 300"], withdraw: ["2"])
    job.expect_stays(2, "not_agreed")
    job.agree("roof", 3000)
    expect job.void(2).status() == 200 and job.invoiced("roof") == "3000.00"
  })
}

test "one invoice is taken back from the two wholes that it moved to" {
  with_server(() => {
    job = agreed_on(:shingles_6000, roofed_areas + ["front", "back", "garage front back"])
    _ = job.supplement(:contractor, 1, ["F front shingles 4 sq 500"])
    job.agree("front", 2000)
    expect job.invoice("I-1", [("north", 6000), ("front", 2000)]).status() == 201
    _ = job.supplement(:contractor, 2, ["N roof shingles 24 sq 500", "F garage shingles 3 sq 500"])
    for area in ["north", "front"] { expect job.status(area) == "replaced" }
    expect job.status("roof") == "open" and job.invoiced("roof") == "6000.00"
    expect job.status("garage") == "open" and job.invoiced("garage") == "2000.00"
    expect excesses() == ["garage open 2000.00 500.00"]

    expect job.void(1).status() == 200
    for area in ["roof", "garage"] { expect job.invoiced(area) == "0.00" }
    expect excesses().is_empty()
  })
}

test "an invoice that's voided before its slope is gathered stays void, and doesn't move" {
  with_server(() => {
    job = agreed_on(:shingles_6000, roofed_areas)
    _ = job.invoice("I-1", [("north", 2000)])
    _ = job.invoice("I-2", [("north", 3000)])
    expect job.void(1, "   ").text_at("void_reason") == "   "
    _ = job.supplement(:contractor, 1, ["N roof shingles 24 sq 500"])
    expect job.invoiced("roof") == "3000.00"
    job.expect_stays(1, "already_void")
    expect job.void(2).status() == 200
    expect job.status("roof") == "open" and job.invoiced("roof") == "0.00"
  })
}
