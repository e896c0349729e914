import keys
import server/scenarios
import ./jobs { billed_for, roofed_areas, slope_lines, whole_line }
import ./scene { Job, expect_repeat, open_job, with_server }

with scenarios, keys.Keys, KeyChecks = scene.server_keys()

fn agreed_roof() -> Job {
  job = open_job(areas: roofed_areas)
  expect job.estimate(:contractor, [whole_line]).status() == 201
  job.agree("roof", 12_000)
  job
}

test "a whole roof can take an agreed slope's place, but can't go on top of it" {
  with_server(() => {
    job = billed_for(:new_roof_6000, roofed_areas)
    expect_repeat(job.supplement(:contractor, 1, [whole_line, "S south shingles 1 sq 1"]))
    expect job.status("north") == "agreed"
    expect job.supplement(:contractor, 1, [whole_line], withdraw: ["N"]).status() == 201
    expect_repeat(job.supplement(:contractor, 2, ["T north tear-off 12 sq 100"]))
  })
}

test "slopes can take an agreed roof's place, but can't go on top of it" {
  with_server(() => {
    job = agreed_roof()
    expect_repeat(
      job.supplement(:contractor, 1, ["D south decking 1 sf 3", slope_lines[1]]),
      "lines[1]",
    )
    expect job.supplement(:contractor, 1, slope_lines, withdraw: ["W"]).status() == 201
    expect_repeat(job.supplement(:contractor, 2, [whole_line]))
    expect_repeat(job.supplement(:contractor, 2, [whole_line], withdraw: ["N"]))
    expect_repeat(job.supplement(:contractor, 2, ["T south shingles 1 sq 350"]))
  })
}

test "a line that's moved to the whole is a repeat if another part has the work" {
  with_server(() => {
    job = open_job(areas: roofed_areas)
    _ = job.estimate(:contractor, slope_lines)
    job.agree("south", 6000)
    expect_repeat(job.supplement(:contractor, 1, ["N roof roof-replacement 24 sq 500"]))
  })
}

test "in each part, only the latest agreement says what's covered" {
  with_server(() => {
    job = open_job(areas: roofed_areas)
    _ = job.estimate(:contractor, ["1 north tear-off 12 sq 90"])
    job.agree("north", 1000)
    _ = job.supplement(:contractor, 1, ["1 roof shingles 24 sq 300"])
    job.agree("roof", 7000)

    // The roof's agreement has taken the place of the one on the tear-off.
    twice = ["1 north tear-off 6 sq 90", "2 north tear-off 6 sq 90", "3 south shingles 12 sq 300"]
    expect job.supplement(:contractor, 2, twice).status() == 201
    shingles = ["4 north shingles 6 sq 300", "5 north shingles 6 sq 300"]
    expect_repeat(job.supplement(:contractor, 3, shingles), "lines[1]")

    // The north slope's next one takes the roof's place there, and not on the south slope.
    job.agree("north", 1000)
    expect job.supplement(:contractor, 3, shingles).status() == 201
    expect_repeat(job.supplement(:contractor, 4, ["6 north tear-off 1 sq 90"]))
    expect_repeat(job.supplement(:contractor, 4, ["6 south shingles 1 sq 300"]))
  })
}

test "a slope that's found late is compared with its roof, and can't go on top of it" {
  with_server(() => {
    job = open_job(areas: roofed_areas)
    _ = job.estimate(:contractor, ["W roof shingles 30 sq 500"])
    expect job.add_part(:insurer, "east").status() == 201
    expect job.adjuster.get(job.path).json_at("areas.2.covers") == `["north","south","east"]`
    _ = job.estimate(:insurer, [
      "N north shingles 10 sq 500",
      "S south shingles 10 sq 500",
      "E east shingles 10 sq 500",
    ])
    job.expect_matching_roof("15000.00")
    job.agree("roof", 15_000)
    expect_repeat(job.supplement(:contractor, 1, ["E east shingles 10 sq 500"]))

    // This one is found after the roof is agreed.
    agreed = job.comparison().body
    expect job.add_part(:contractor, "porch").status() == 201
    expect job.comparison().body == agreed
    expect_repeat(job.supplement(:contractor, 1, ["P porch shingles 3 sq 500"]))
    expect job.supplement(:contractor, 1, ["W roof shingles 33 sq 500"]).status() == 201
    expect job.status("roof") == "reopened"
    expect job.supplement(:insurer, 1, ["P porch shingles 3 sq 500"]).status() == 201
    job.expect_matching_roof("16500.00")
  })
}

fn Job.expect_matching_roof(self, amount: Str) {
  shown = @comparison()
  expect shown.int_at("groups.size") == 1 and shown.text_at("groups.0.area") == "roof"
  for side in ["contractor", "insurer"] {
    expect shown.json_at("groups.0.comparison.{side}") == amount
  }

  expect scene.parts(shown, "groups.0.comparison") == "0.00 = 0.00 + 0.00 + 0.00"
}

test "a roof's agreement covers a slope that joins it after the work is split" {
  with_server(() => {
    job = open_job(areas: roofed_areas)
    _ = job.estimate(:contractor, ["1 roof shingles 24 sq 500"])
    job.agree("roof", 12_000)
    _ = job.supplement(:contractor, 1, ["1 north shingles 12 sq 500"])
    expect job.add_part(:insurer, "east").status() == 201

    twice: [Str] = ["2 east shingles 3 sq 500", "3 east shingles 3 sq 500"]
    expect_repeat(job.supplement(:contractor, 2, twice), "lines[1]")
    expect job.supplement(:contractor, 2, ["2 east shingles 6 sq 500"]).status() == 201
    expect ["east", "north", "roof"].map(area => job.status(area)) == ["open", "open", "replaced"]
  })
}
