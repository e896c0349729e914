// Two writes at the same time. The replies and what's saved have to be those of one write and then
// the other.
import keys
import tasks
import server/scenarios { Reply, TestClient }
import ./jobs { billed_for, credited_job, extended_job, roofed_areas, slope_lines, whole_line }
import ./scene { Job, expect_refused, invoice_body, offer_body, open_job, parts, with_server }
import ./side { Side }

with scenarios, keys.Keys, KeyChecks = scene.server_keys()

// The simulation varies which write comes first, and how the two overlap.
fn race(first: concurrent fn() -> Reply, second: concurrent fn() -> Reply) -> List<Reply> {
  simulate(only: [], () => tasks.map_index(2, i => if i == 0 { first() } else { second() }))
}

// It has one group, at version 2, whose id is 1. The setup is short, so that many orders are tried.
fn small_job() -> Job {
  job = open_job()
  _ = job.estimate(:contractor, ["C1 north shingles 8 sq 300"])
  _ = job.estimate(:insurer, ["A1 north shingles 8 sq 280"])
  job
}

fn Job.offer_2400(self, side: Side) -> Reply {
  @client(side).post("{@path}/groups/1/offers", offer_body(2, 2400))
}

fn small_agreed_job() -> Job {
  job = small_job()
  for side in Side.all { expect job.offer_2400(side).status() == 200 }
  job
}

test "an invoice that races a supplement is taken before its group reopens, or not at all" {
  with_server(() => {
    job = small_agreed_job()
    [invoice, supplement] = race(
      () => job.invoice_by_id("1", [(1, 2400)]),
      () => job.supplement(:insurer, 1, ["A1 north shingles 7 sq 280"]),
    ) else panic("there are two replies")

    expect supplement.status() == 201 and supplement.json_at("reopened_groups") == "[1]"
    is_taken = invoice.status() == 201
    expect is_taken or (invoice.status() == 409 and invoice.text_at("code") == "not_agreed")
    shown = job.comparison()
    expect shown.text_at("groups.0.standing.status") == "reopened"
    expect shown.json_at("progress.invoiced") == if is_taken { "2400.00" } else { "0.00" }
    expect job.adjuster.get("{job.path}/invoices").int_at("items.size")
      == if is_taken { 1 } else { 0 }
  })
}

// The invoice is for group 2, and the supplement takes $50 off the invoiced group 1.
test "an invoice that races a supplement to another group is taken before it, or not at all" {
  with_server(() => {
    job = extended_job()
    [invoice, after_supplement] = race(
      () => job.invoice_by_id("I-2", [(2, 2000)]),
      () => {
        expect job.supplement(:contractor, 2, ["1 north shingles 10 sq 295"]).status() == 201
        job.comparison()
      },
    ) else panic("there are two replies")

    is_taken = invoice.status() == 201
    expect is_taken or (invoice.status() == 409 and invoice.text_at("code") == "claim_overbilled")
    for shown in [after_supplement, job.comparison()] {
      expect shown.json_at("progress.invoiced") == if is_taken { "5000.00" } else { "3000.00" }
    }
  })
}

test "when the two sides' supplements race, both count, and only the first reopens the group" {
  with_server(() => {
    job = small_agreed_job()
    replies = race(
      () => job.supplement(:contractor, 1, [
        "C1 north shingles 9 sq 300",
        "C2 north decking 64 sf 3",
      ]),
      () => job.supplement(:insurer, 1, ["A1 north shingles 8 sq 290", "A2 north decking 32 sf 3"]),
    )

    expect replies.all(
      reply => reply.status() == 201 and reply.json_at("changed_groups") == "[2,1]"
    )
    reopened = replies.map(reply => reply.json_at("reopened_groups"))
    totals = replies.map(reply => parts(reply, "totals"))
    both = "476.00 = 0.00 + 396.00 + 80.00"
    if reopened[0] == "[1]" {
      expect reopened[1] == "[]" and totals == ["652.00 = 192.00 + 300.00 + 160.00", both]
    } else {
      expect reopened == ["[]", "[1]"] and totals == [both, "-16.00 = -96.00 + 0.00 + 80.00"]
    }

    shown = job.comparison()
    expect parts(shown, "totals") == both
    expect [0, 1].map(at => shown.int_at("groups.{at}.standing.version")) == [2, 4]
  })
}

test "when the two sides' estimates race, their lines meet in one group" {
  with_server(() => {
    job = open_job()
    replies = race(
      () => job.estimate(:contractor, ["1 north shingles 9 sq 300"]),
      () => job.estimate(:insurer, ["1 north shingles 8 sq 280"]),
    )

    expect replies.all(reply => reply.status() == 201 and reply.json_at("changed_groups") == "[1]")
    shown = job.comparison()
    expect shown.int_at("groups.size") == 1 and shown.int_at("groups.0.standing.version") == 2
    expect parts(shown, "totals") == "460.00 = 0.00 + 300.00 + 160.00"
  })
}

test "a second line for a task can't slip in as that task is being agreed" {
  with_server(() => {
    job = small_job()
    _ = job.offer_2400(:contractor)
    [offer, supplement] = race(
      () => job.offer_2400(:insurer),
      () => job.supplement(:contractor, 1, ["C2 north shingles 8 sq 300"]),
    ) else panic("there are two replies")

    shown = job.adjuster.get("{job.path}/groups/1")
    if offer.status() == 200 {
      expect supplement.text_at("code") == "repeats_agreed_work"
      expect shown.text_at("standing.status") == "agreed" and shown.int_at("lines.size") == 2
    } else {
      expect offer.text_at("code") == "stale_version" and supplement.status() == 201
      expect shown.text_at("standing.status") == "open" and shown.int_at("lines.size") == 3
    }
  })
}

test "two invoices for different groups can't both use what the claim has left" {
  with_server(() => {
    job = extended_job()
    _ = job.supplement(:contractor, 2, ["1 kitchen shingles 10 sq 300"])
    job.agree("kitchen", 3000)
    replies = race(
      () => job.invoice("I-2", [("south", 2000)]),
      () => job.invoice("I-3", [("kitchen", 2000)]),
    )

    [taken, refused] =
      replies.sorted_by(reply => reply.status()) else panic("there are two replies")
    expect taken.status() == 201
    expect_refused(refused, "claim_overbilled")
    expect job.comparison().json_at("progress.invoiced") == "5000.00"
  })
}

test "an invoice for a slope that races its gathering counts for the whole roof, or isn't taken" {
  with_server(() => {
    job = small_agreed_job()
    _ = job.add_area("roof north south")
    [invoice, supplement] = race(
      () => job.invoice_by_id("1", [(1, 2400)]),
      () => job.supplement(:insurer, 1, ["A1 roof shingles 8 sq 280"]),
    ) else panic("there are two replies")

    expect supplement.status() == 201
    is_taken = invoice.status() == 201
    expect is_taken or (invoice.status() == 409 and invoice.text_at("code") == "group_replaced")
    job.agree("roof", 2400)
    expect job.invoice("2", [("roof", 2400)]).status() == if is_taken { 409 } else { 201 }
    expect job.comparison().json_at("progress.invoiced") == "2400.00"
  })
}

test "an invoice for a whole roof that races its split keeps it gathered, or isn't taken" {
  with_server(() => {
    job = open_job(areas: roofed_areas)
    _ = job.estimate(:contractor, [whole_line])
    job.agree("roof", 12_000)
    [invoice, supplement] = race(
      () => job.invoice_by_id("1", [(1, 2400)]),
      () => job.supplement(:contractor, 1, slope_lines, withdraw: ["W"]),
    ) else panic("there are two replies")

    expect supplement.status() == 201
    is_taken = invoice.status() == 201
    expect is_taken or (invoice.status() == 409 and invoice.text_at("code") == "group_replaced")
    expect job.status("roof") == if is_taken { "agreed" } else { "replaced" }
    expect job.comparison().json_at("progress.invoiced")
      == if is_taken { "2400.00" } else { "0.00" }
  })
}

test "a whole's line can't slip in on top of a slope as that's being agreed" {
  with_server(() => {
    job = small_job()
    _ = job.add_area("roof north south")
    _ = job.offer_2400(:contractor)
    [offer, supplement] = race(
      () => job.offer_2400(:insurer),
      () => job.supplement(:contractor, 1, [whole_line]),
    ) else panic("there are two replies")

    if offer.status() == 200 {
      expect supplement.text_at("code") == "repeats_agreed_work" and job.status("north") == "agreed"
    } else {
      expect offer.text_at("code") == "group_replaced" and supplement.status() == 201
    }
  })
}

test "two wholes can't both take one part" {
  with_server(() => {
    job = open_job()
    replies = race(() => job.add_area("roof north south"), () => job.add_area("back kitchen south"))
    [taken, refused] =
      replies.sorted_by(reply => reply.status()) else panic("there are two replies")
    expect taken.status() == 201 and refused.status() == 400
    expect job.adjuster.get(job.path).int_at("areas.size") == 4
  })
}

test "two slopes that join one roof at the same time both get a place in it" {
  with_server(() => {
    job = open_job(areas: roofed_areas)
    replies = race(() => job.add_part(:contractor, "east"), () => job.add_part(:insurer, "west"))
    expect replies.all(reply => reply.status() == 201)
    expect job.adjuster.get(job.path).json_at("areas.2.covers") is `["north","south","east","west"]`
      | `["north","south","west","east"]`
  })
}

test "of two voids of one invoice, only one is taken" {
  with_server(() => {
    job = small_agreed_job()
    for number in ["I-1", "I-2"] { _ = job.invoice(number, [("north", 1000)]) }
    replies = race(() => job.void(1, "Reason 0"), () => job.void(1, "Reason 1"))
    taken = replies.find_where(reply => reply.status() == 200) else panic("neither was taken")
    refused = replies[1 - taken]
    expect_refused(refused, "already_void")
    expect job.adjuster.get("{job.path}/invoices/1").text_at("void_reason") == "Reason {taken}"
    expect job.invoiced("north") == "1000.00"
  })
}

test "a void that races its slope's gathering is taken, and leaves nothing on the whole roof" {
  with_server(() => {
    job = billed_for(:new_roof_6000, roofed_areas)
    [void, supplement] = race(
      () => job.void(1),
      () => job.supplement(:contractor, 1, [whole_line], withdraw: ["N"]),
    ) else panic("there are two replies")

    expect void.status() == 200 and supplement.status() == 201
    expect job.comparison().json_at("progress.invoiced") == "0.00"
  })
}

test "an invoice and the void of a credit can't both use a group's balance" {
  with_server(() => {
    job = credited_job()
    _ = job.supplement(:contractor, 3, ["1 north shingles 10 sq 300"])
    job.agree("north", 3000)
    replies = race(() => job.void(2), () => job.invoice_by_id("I-2", [(1, 300)]))
    expect replies.map(reply => reply.status()) is [200, 409] | [409, 201]
    expect replies.any(reply => reply.status() == 409 and reply.text_at("code") == "beyond_balance")
    expect job.comparison().json_at("progress.invoiced") == "3000.00"
  })
}

// Sends a write that can only be made once. It's refused in the same words in a race as afterward.
fn race_with_itself(client: TestClient, path: Str, body: Str) {
  replies = race(() => client.post(path, body), () => client.post(path, body))
  [taken, refused] = replies.sorted_by(reply => reply.status()) else panic("there are two replies")
  expect taken.status() == 201 and refused.status() == 409
  expect refused.body == client.post(path, body).body
}

test "a task races with itself" {
  body = `{"code":"gutter","name":"Replace gutter","work":"gutters","dimension":"length"}`
  with_server(() => race_with_itself(scene.supervisor(), "/tasks", body))
}

test "a claim races with itself" {
  with_server(() => race_with_itself(open_job().adjuster, "/claims", scene.claim_body("bay", 2)))
}

test "an area races with itself" {
  body = `{"code":"attic","name":"Attic"}`
  with_server(() => race_with_itself(open_job().adjuster, "/claims/1/areas", body))
}

test "an estimate races with itself" {
  with_server(() => race_with_itself(open_job().adjuster, "/claims/1/estimate", `{"lines":[]}`))
}

test "a supplement races with itself" {
  with_server(() => race_with_itself(small_job().adjuster, "/claims/1/supplements", `{"number":1}`))
}

test "an invoice races with itself" {
  body = invoice_body("1", [(1, 1)])
  with_server(() => race_with_itself(small_agreed_job().contractor, "/claims/1/invoices", body))
}
