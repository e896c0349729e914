import keys
import tasks
import server/scenarios
import ./jobs { agreed_job, estimated_job }
import ./scene {
  expect_bad_field, expect_repeat, offer_body, open_job, parts, supervisor, with_server,
}

with scenarios, keys.Keys, KeyChecks = scene.server_keys()

test "each side submits one estimate, and is told the gap" {
  with_server(() => {
    job = open_job()
    first = job.estimate(:contractor, ["1 north roof-replacement 12 sq 500"])
    expect first.status() == 201 and parts(first, "totals") == "6000.00 = 6000.00 + 0.00 + 0.00"

    second = job.estimate(:insurer, ["1 north tear-off 1100 sf 0.90", "2 north shingles 11 sq 320"])
    expect parts(second, "totals") == "1490.00 = 600.00 + 450.00 + 440.00"
    expect job.estimate(:insurer, []).text_at("code") == "estimate_exists"
    expect supervisor().post("{job.path}/estimate", `{"lines":[]}`).status() == 403
  })
}

test "an estimate with a bad line is refused whole, and the field is named" {
  with_server(() => {
    job = open_job()
    for (words, field) in [
      ("1 south shingles 1 sq 1", "ref"),
      ("2 garage shingles 1 sq 1", "area"),
      ("2 north gold-leaf 1 sq 1", "task"),
      ("2 north shingles 1 lf 1", "unit"),
      ("2 north shingles 0 sq 1", "quantity"),
      ("2 north shingles 1.005 sq 1", "quantity"),
      ("2 north shingles 1 sq -1", "unit_price"),
      ("2 north shingles 1000000 sq 100.01", "unit_price"),
    ] {
      refusal = job.estimate(:contractor, ["1 north shingles 1 sq 1", words])
      expect_bad_field(refusal, "lines[1].{field}")
    }

    expect job.estimate(:contractor, []).json_at("totals.contractor") == "0.00"
  })
}

test "a supplement reopens only the groups that it changes" {
  with_server(() => {
    job = agreed_job()
    reply =
      job.supplement(:contractor, 1, ["C2 south shingles 9 sq 300", "C4 north decking 64 sf 3"])
    (south, decking) = (job.group("south").int_at("id"), job.group("north", "decking").int_at("id"))
    expect reply.json_at("changed_groups") == "[{decking},{south}]"
    expect reply.json_at("reopened_groups") == "[{south}]"
    expect parts(reply, "totals") == "2402.00 = 1292.00 + 750.00 + 360.00"
    expect job.status("north") == "agreed" and job.status("south") == "reopened"
    expect job.status("north", "decking") == "open"
    expect job.group("south").json_at("standing.last_agreed") == "2400.00"
  })
}

test "restating an estimate, even in other units or under other refs, changes nothing" {
  with_server(() => {
    job = agreed_job()
    before = job.comparison().body
    restated = ["C1 north roof-replacement 12 sq 500", "C9 south shingles 800 sf 3"]
    expect job.supplement(:contractor, 1, restated, withdraw: ["C2"]).json_at("changed_groups")
      == "[]"
    expect job.comparison().body == before
    expect job.group("south").text_at("lines.0.ref") == "C9"
  })
}

// Both lines are 25 square feet for 75.50, though the first is 75.4975 before it's rounded.
test "a restatement that differs by less than a cent changes nothing" {
  with_server(() => {
    job = open_job()
    _ = job.estimate(:contractor, ["1 north shingles 0.25 sq 301.99"])
    job.agree("north", 75.5)
    expect job.supplement(:contractor, 1, ["1 north shingles 25 sf 3.02"]).json_at("changed_groups")
      == "[]"
    expect job.status("north") == "agreed"
  })
}

test "a change that leaves the total as it was still reopens its group" {
  with_server(() => {
    job = agreed_job()
    _ = job.supplement(:contractor, 1, ["C2 south shingles 6 sq 400"])
    expect job.status("south") == "reopened"
  })
}

test "moving a line reopens the group that it leaves and the one that it joins" {
  with_server(() => {
    job = agreed_job()
    reply = job.supplement(:insurer, 1, ["A1 south tear-off 1100 sf 0.90"])
    expect reply.int_at("reopened_groups.size") == 2
    expect job.group("north").int_at("lines.size") == 2
      and job.group("south").int_at("lines.size") == 3
  })
}

test "a side withdraws only its own lines, and an emptied group stays" {
  with_server(() => {
    job = agreed_job()
    expect job.supplement(:insurer, 1, [], withdraw: ["C3"]).text_at("field") == "withdraw[0]"
    expect job.supplement(:contractor, 1, ["C3 kitchen paint 1 sf 1"], withdraw: ["C3"]).status()
      == 400
    expect job.supplement(:contractor, 1, [], withdraw: ["C3"]).status() == 201
    kitchen = job.group("kitchen", "painting")
    expect kitchen.int_at("lines.size") == 0 and kitchen.json_at("comparison.gap") == "0.00"
  })
}

test "supplements follow an estimate, in order, and each is taken once" {
  with_server(() => {
    job = open_job()
    expect job.supplement(:contractor, 1, []).text_at("code") == "no_estimate"
    _ = job.estimate(:contractor, [])
    expect job.supplement(:contractor, 2, []).text_at("code") == "wrong_number"
    statuses = tasks.map_index(
      3,
      i => job.supplement(:contractor, 1, ["{i} north shingles 1 sq 300"]).status(),
    )
    expect statuses.sorted() == [201, 409, 409]
    expect job.comparison().json_at("totals.contractor") == "300.00"
  })
}

test "an offer that races a supplement never agrees to the changed group" {
  with_server(() => {
    job = estimated_job()
    _ = job.offer(:contractor, "south", 2400)
    offers = "{job.group_path("south")}/offers"
    _ = simulate(only: [], () => tasks.map_index(2, i => {
      if i == 0 {
        return job.adjuster.post(offers, offer_body(2, 2400)).status()
      }

      job.supplement(:contractor, 1, ["C2 south shingles 9 sq 300"]).status()
    }))

    expect job.group("south").int_at("standing.version") == 3
    expect job.status("south") != "agreed"
  })
}

test "a supplement can't add agreed work again, under a new ref or inside a bundle" {
  with_server(() => {
    job = agreed_job()
    before = job.comparison().body
    for (side, words) in [
      (Side.contractor, "C9 south shingles 8 sq 300"),
      (:contractor, "C9 south roof-replacement 8 sq 500"),
      (:contractor, "C9 north underlayment 1 ls 600"),
      (:contractor, "C3 north tear-off 12 sq 100"),
      (:insurer, "A9 north roof-replacement 11 sq 450"),
    ] {
      expect_repeat(job.supplement(side, 1, ["N1 kitchen carpet 20 sy 40", words]), "lines[1]")
    }

    expect job.comparison().body == before
  })
}

test "reopening a group doesn't let its agreed work be added again" {
  with_server(() => {
    job = agreed_job()
    expect job.supplement(:contractor, 1, ["C4 south tear-off 8 sq 90"]).status() == 201
    expect job.supplement(:contractor, 2, ["C5 south shingles 8 sq 300"]).status() == 409
    expect job.supplement(:contractor, 2, ["C5 south tear-off 1 sq 90"]).status() == 201
  })
}

test "an agreed bundle can be itemized, and the other side can take up agreed work" {
  with_server(() => {
    job = agreed_job()
    itemized = [
      "T north tear-off 12 sq 100",
      "U north underlayment 12 sq 50",
      "S north shingles 12 sq 350",
    ]
    expect job.supplement(:contractor, 1, itemized, withdraw: ["C1"]).json_at("changed_groups")
      == "[]"
    expect job.supplement(:insurer, 1, ["A4 north underlayment 11 sq 50"]).status() == 201
  })
}

test "a new agreement replaces the last one, and isn't added to it" {
  with_server(() => {
    job = agreed_job()
    _ = job.supplement(:contractor, 1, ["C2 south shingles 9 sq 300"])
    job.agree("south", 2700)
    expect job.group("south").json_at("standing.agreed") == "2700.00"
    expect job.adjuster.get("{job.group_path("south")}/agreements").int_at("items.size") == 2
  })
}

test "a task is priced only in the units of its own dimension, or as a lump sum" {
  with_server(() => {
    job = open_job()
    _ = job.estimate(:contractor, [])
    var number = 1
    for (task, fitting) in [
      ("paint", "sf sy sq ls"),
      ("baseboard", "lf ls"),
      ("debris", "cf cy ls"),
      ("window", "ea ls"),
      ("dehumidifier", "hr day ls"),
    ] {
      for unit in "sf sy sq lf cf cy ea hr day ls".words() {
        reply = job.supplement(:contractor, number, ["1 kitchen {task} 1 {unit} 1"])
        if fitting.words().has(unit) {
          expect reply.status() == 201
          number += 1
        } else {
          expect_bad_field(reply, "lines[0].unit")
        }
      }
    }
  })
}

test "a lump sum beside a measured line hides neither its quantity nor a change to that" {
  with_server(() => {
    job = open_job()
    _ = job.estimate(:contractor, ["1 north shingles 20 sq 300", "2 north shingles 1 ls 50"])
    compared = job.estimate(:insurer, ["1 north shingles 10 sq 300"])
    job.agree("north", 4500)
    revised = job.supplement(:contractor, 1, ["1 north shingles 10 sq 600"])
    expect job.status("north") == "reopened"
    expect parts(compared, "totals") == "3050.00 = 0.00 + 3000.00 + 50.00"
    expect parts(revised, "totals") == "3050.00 = 0.00 + 0.00 + 3050.00"
  })
}

test "money that moves between a measured line and a lump sum reopens its group" {
  with_server(() => {
    job = open_job()
    _ = job.estimate(:contractor, ["1 north shingles 10 sq 300", "2 north shingles 1 ls 50"])
    job.agree("north", 3050)
    restated = ["1 north shingles 1000 sf 3", "2 north shingles 2 ls 25"]
    expect job.supplement(:contractor, 1, restated).json_at("changed_groups") == "[]"
    _ = job.supplement(:contractor, 2, ["1 north shingles 10 sq 290", "2 north shingles 1 ls 150"])
    expect job.status("north") == "reopened"
  })
}
