import json
import keys
import server/scenarios
import ./jobs { billed_for, by_slope, roofed_areas, slope_lines, whole_line }
import ./scene { Job, expect_refused, offer_body, open_job, parts, read, report, with_server }

with scenarios, keys.Keys, KeyChecks = scene.server_keys()

// The ids of the areas' groups for roofing, as a reply lists them.
fn Job.ids(self, areas: [Str]) -> Text { json.encode(areas.map(area => @group_id(area))) }

fn Job.expect_replaced(self, area: Str) {
  shown = @group(area)
  expect shown.text_at("standing.status") == "replaced"
  expect shown.int_at("lines.size") == 0 and shown.int_at("tasks.size") == 0
  expect parts(shown, "comparison") == "0.00 = 0.00 + 0.00 + 0.00"
  expect shown.json_at("standing.invoiced") == "0.00"
}

test "a whole roof is compared with its slopes, until it's swapped for them" {
  with_server(() => {
    job = open_job(areas: ["north", "south"])
    _ = job.estimate(:insurer, by_slope + ["D north decking 64 sf 3"])
    (slopes, decking) = (job.ids(["north", "south"]), job.group("north", "decking").body)
    expect job.add_area("roof north south").status() == 201
    gathering = job.estimate(:contractor, [whole_line])
    expect gathering.json_at("changed_groups") == job.ids(["north", "roof", "south"])
    roof = job.group("roof")
    expect roof.int_at("lines.size") == 7
    expect [0, 1, 6].map(at => roof.text_at("lines.{at}.area")) == ["roof", "north", "south"]
    expect parts(roof, "comparison") == "1305.00 = 0.00 + 500.00 + 805.00"
    for area in ["north", "south"] { job.expect_replaced(area) }
    expect job.group("north", "decking").body == decking
    expect job.comparison().int_at("progress.open_groups") == 2
    listed = report("open-differences")
    expect listed.int_at("items.size") == 2
    expect listed.text_at("items.0.area") == "roof" and listed.text_at("items.1.work") == "decking"
    for version in 1..=3 {
      offers = "{job.group_path("north")}/offers"
      expect_refused(job.adjuster.post(offers, offer_body(version, 5000)), "group_replaced")
    }

    job.agree("roof", 11_000)
    split = job.supplement(:contractor, 1, slope_lines, withdraw: ["W"])
    expect split.json_at("reopened_groups") == job.ids(["roof"])
    job.expect_replaced("roof")
    expect job.ids(["north", "south"]) == slopes
    for area in ["north", "south"] {
      expect job.status(area) == "open" and job.group(area).int_at("standing.version") == 3
      expect parts(job.group(area), "comparison") == "652.50 = 0.00 + 250.00 + 402.50"
    }

    more = job.supplement(:contractor, 2, ["X south shingles 1 sq 350"])
    expect_refused(more, "repeats_agreed_work")
  })
}

test "a lump sum for the roof differs only in price, and withdrawing it splits the group" {
  with_server(() => {
    job = open_job(areas: roofed_areas)
    _ = job.estimate(:insurer, by_slope)
    _ = job.estimate(:contractor, ["W roof roof-replacement 1 ls 12000"])
    expect parts(job.group("roof"), "comparison") == "1305.00 = 0.00 + 0.00 + 1305.00"
    expect job.supplement(:contractor, 1, [], withdraw: ["W"]).status() == 201
    job.expect_replaced("roof")
    for area in ["north", "south"] {
      expect parts(job.group(area), "comparison") == "-5347.50 = -5347.50 + 0.00 + 0.00"
    }
  })
}

test "the insurer can gather rooms, and a room outside the whole stays agreed" {
  with_server(() => {
    job = open_job(areas: ["downstairs kitchen hall", "kitchen", "hall", "den"])
    _ = job.estimate(:contractor, [
      "1 kitchen paint 400 sf 1.20",
      "2 hall paint 200 sf 1.20",
      "3 den paint 300 sf 1.20",
    ])
    job.agree("den", 360, "painting")
    _ = job.estimate(:insurer, ["1 downstairs paint 550 sf 1"])
    expect parts(job.group("downstairs", "painting"), "comparison")
      == "170.00 = 0.00 + 60.00 + 110.00"
    expect job.status("den", "painting") == "agreed"
  })
}

test "an empty group is replaced too, and comes back only with a line" {
  with_server(() => {
    job = open_job(areas: roofed_areas)
    _ = job.estimate(:contractor, [slope_lines[0]])
    _ = job.supplement(:contractor, 1, [], withdraw: ["N"])
    job.agree("north", 0)
    expect job.supplement(:contractor, 2, [whole_line]).json_at("reopened_groups")
      == job.ids(["north"])
    split = job.supplement(:contractor, 3, [], withdraw: ["W"])
    expect split.json_at("changed_groups") == job.ids(["roof"])
    for area in ["north", "roof"] { job.expect_replaced(area) }
    expect job.comparison().int_at("groups.size") == 2

    back = job.supplement(:contractor, 4, ["N north shingles 1 sq 0"])
    expect back.json_at("changed_groups") == job.ids(["north"])
      and back.json_at("reopened_groups") == "[]"
    expect job.status("north") == "reopened"
  })
}

test "work stays gathered while either side has a line on the whole" {
  with_server(() => {
    job = open_job(areas: roofed_areas)
    _ = job.estimate(:insurer, [whole_line])
    _ = job.estimate(:contractor, [whole_line])
    job.agree("roof", 12_000)
    swapped = job.supplement(:contractor, 1, slope_lines, withdraw: ["W"])
    expect swapped.json_at("changed_groups") == "[]" and job.status("roof") == "agreed"
  })
}

test "what's invoiced for a slope counts for the whole roof, which then stays gathered" {
  with_server(() => {
    job = billed_for(:new_roof_6000, roofed_areas)
    expect_refused(job.supplement(:contractor, 1, [whole_line]), "repeats_agreed_work")
    expect job.status("north") == "agreed"
    gathering = job.supplement(:contractor, 1, [whole_line], withdraw: ["N"])
    expect gathering.json_at("reopened_groups") == job.ids(["north"])
    job.expect_replaced("north")
    roof = job.group("roof")
    expect roof.text_at("standing.status") == "open"
      and roof.json_at("standing.invoiced") == "6000.00"
    expect parts(roof, "comparison") == "6000.00 = 0.00 + 6000.00 + 0.00"
    expect report("overbilled").int_at("items.size") == 0
    expect roof.int_at("tasks.size") == 3
    for at in 0..3 {
      expect roof.text_at("tasks.{at}.explanation.1")
        == "Parts: only the contractor lists it for south."
      expect not roof.json_at("tasks.{at}.explanation").contains("north")
    }

    job.agree("roof", 11_500)
    expect report("uninvoiced").json_at("items.0.balance") == "5500.00"
    expect_refused(job.invoice("I-2", [("roof", 5500.01)]), "beyond_balance")
    expect job.invoice("I-2", [("roof", 5500)]).status() == 201
    swapped = job.supplement(:contractor, 2, slope_lines, withdraw: ["W"])
    expect swapped.json_at("changed_groups") == "[]" and job.status("roof") == "agreed"
    expect job.invoiced("roof") == "11500.00"

    added = job.supplement(:insurer, 1, ["S south roof-replacement 11 sq 500"])
    expect added.json_at("reopened_groups") == job.ids(["roof"])
    expect parts(job.group("roof"), "comparison") == "500.00 = 0.00 + 500.00 + 0.00"
  })
}

test "a slope's excess is reported and credited on the whole roof" {
  with_server(() => {
    job = billed_for(:new_roof_6000, roofed_areas)
    agreements = job.adjuster.get("{job.group_path("north")}/agreements").body
    _ = job.supplement(:contractor, 1, ["W roof roof-replacement 10 sq 500"], withdraw: ["N"])
    shown = report("overbilled")
    expect shown.int_at("items.size") == 1 and shown.text_at("items.0.area") == "roof"
    expect shown.json_at("items.0.invoiced") == "6000.00"
      and shown.json_at("items.0.excess") == "1000.00"
    expect shown.text_at("items.0.status") == "open"

    job.agree("roof", 5000)
    expect_refused(job.invoice("C-1", [("north", -1000)]), "group_replaced")
    expect job.invoice("C-1", [("roof", -1000)]).status() == 201
    expect report("overbilled").int_at("items.size") == 0
    first = job.adjuster.get("{job.path}/invoices/1")
    expect first.int_at("items.0.group_id") == job.group("north").int_at("id")
    expect first.json_at("items.0.amount") == "6000.00"
    expect job.adjuster.get("{job.group_path("north")}/agreements").body == agreements
  })
}

test "a credit back to zero splits nothing, and a later split gives the slope nothing back" {
  with_server(() => {
    job = billed_for(:new_roof_6000, roofed_areas)
    _ = job.supplement(:contractor, 1, [whole_line], withdraw: ["N"])
    _ = job.supplement(:contractor, 2, [], withdraw: ["W"])
    job.agree("roof", 0)
    expect job.invoice("C-1", [("roof", -6000)]).status() == 201
    _ = job.supplement(:contractor, 3, ["D north decking 64 sf 3"])
    expect job.status("roof") == "agreed"

    _ = job.supplement(:contractor, 4, [whole_line])
    _ = job.supplement(:contractor, 5, [], withdraw: ["W"])
    job.expect_replaced("roof")
    expect job.status("north") == "reopened" and job.invoiced("north") == "0.00"

    // What's invoiced next moves too, when the roof's group comes back.
    job.agree("north", 500)
    expect job.invoice("I-2", [("north", 500)]).status() == 201
    _ = job.supplement(:contractor, 6, [whole_line])
    expect job.status("roof") == "reopened" and job.invoiced("roof") == "500.00"
    expect job.comparison().json_at("progress.invoiced") == "500.00"
  })
}

test "one supplement splits one kind of work and gathers another" {
  with_server(() => {
    job = open_job(areas: roofed_areas)
    _ = job.estimate(:contractor, ["S roof shingles 24 sq 500", "D north decking 100 sf 3"])
    job.agree("roof", 12_000)
    job.agree("north", 300, "decking")
    expect job.invoice("I-1", [("north decking", 300)]).status() == 201

    moved: [Str] = ["S north shingles 12 sq 500", "D roof decking 200 sf 3"]
    reply = job.supplement(:contractor, 1, moved)
    (north_decking, north_roofing) = (job.group_id("north", "decking"), job.group_id("north"))
    (roof_decking, roof_roofing) = (job.group_id("roof", "decking"), job.group_id("roof"))
    expect read<List<Int>>(reply, "changed_groups")
      == [north_decking, north_roofing, roof_decking, roof_roofing]
    expect read<List<Int>>(reply, "reopened_groups") == [north_decking, roof_roofing]
    expect job.status("north", "decking") == "replaced" and job.status("roof") == "replaced"
    expect job.status("north") == "open" and job.invoiced("north") == "0.00"
    expect job.status("roof", "decking") == "open" and job.invoiced("roof", "decking") == "300.00"
  })
}

test "slopes that join a gathered roof change no figure, and its explanation names them in order" {
  with_server(() => {
    job = open_job(areas: roofed_areas)
    _ = job.estimate(:contractor, ["W roof shingles 30 sq 500"])
    _ = job.estimate(:insurer, ["N north shingles 10 sq 500", "S south shingles 10 sq 500"])
    before = job.comparison()
    expect before.json_at("totals.quantity") == "5000.00"
    sentences = read<List<Text>>(job.group("roof"), "tasks.0.explanation")
    expect sentences.size == 1

    for code in ["west", "east"] { expect job.add_part(:insurer, code).status() == 201 }
    expect job.comparison().body == before.body
    expect read<List<Text>>(job.group("roof"), "tasks.0.explanation")
      == [sentences[0], "Parts: only the contractor lists it for west, east."]
  })
}
