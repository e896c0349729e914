import keys
import server/scenarios
import ./jobs { estimated_job }
import ./scene { open_job, parts, supervisor, with_server }

with scenarios, keys.Keys, KeyChecks = scene.server_keys()

test "a claim's comparison has a group for each area and kind of work" {
  with_server(() => {
    job = estimated_job()
    shown = job.comparison()
    expect shown.json_at("totals.contractor") == "8900.00"
    expect shown.json_at("totals.insurer") == "6990.00"
    expect parts(shown, "totals") == "1910.00 = 1100.00 + 450.00 + 360.00"
    expect shown.int_at("groups.size") == 3
    expect parts(shown, "groups.0.comparison") == "500.00 = 500.00 + 0.00 + 0.00"
    expect parts(shown, "groups.1.comparison") == "1490.00 = 600.00 + 450.00 + 440.00"
    expect parts(shown, "groups.2.comparison") == "-80.00 = 0.00 + 0.00 + -80.00"
    for client in [job.contractor, supervisor()] {
      expect client.get("{job.path}/comparison").body == shown.body
    }
  })
}

test "a group shows both sides' lines, and explains each task" {
  with_server(() => {
    north = estimated_job().group("north")
    expect [0, 1, 2].map(at => north.text_at("lines.{at}.ref")) == ["C1", "A1", "A2"]
    expect north.int_at("lines.size") == 3 and north.json_at("lines.1.amount") == "990.00"
    expect north.text_at("tasks.0.task") == "tear-off" and north.text_at("tasks.0.unit") == "sf"
    expect north.json_at("tasks.0.contractor_quantity") == "1200.00"
    expect north.json_at("tasks.0.insurer_quantity") == "1100.00"
    expect parts(north, "tasks.0.comparison") == "210.00 = 0.00 + 100.00 + 110.00"
    expect north.text_at("tasks.1.explanation.0") == "Scope: only the contractor lists it."
  })
}

test "a group can't be reached through another claim" {
  with_server(() => {
    (job, other) = (estimated_job("gulf"), open_job("bay"))
    north = job.group_path("north")
    expect other.adjuster.get(north).status() == 404
    expect other.adjuster.get(north.replace(job.path, other.path)).status() == 404
  })
}

test "volumes, times, lengths and counts are each compared in their base unit" {
  with_server(() => {
    job = open_job()
    _ = job.estimate(:contractor, [
      "1 kitchen debris 2 cy 54",
      "2 kitchen dehumidifier 3 day 48",
      "3 kitchen baseboard 30 lf 4",
      "4 kitchen window 2 ea 600",
    ])
    _ = job.estimate(:insurer, [
      "1 kitchen debris 50 cf 2",
      "2 kitchen dehumidifier 70 hr 2",
      "3 kitchen baseboard 28 lf 4",
      "4 kitchen window 1 ea 600",
    ])
    for (work, measures, difference) in [
      ("cleanup", "54 cf and the insurer 50 cf", "8.00"),
      ("drying", "72 hr and the insurer 70 hr", "4.00"),
      ("flooring", "30 lf and the insurer 28 lf", "8.00"),
      ("windows", "2 ea and the insurer 1 ea", "600.00"),
    ] {
      shown = job.group("kitchen", work)
      expect parts(shown, "comparison") == "{difference} = 0.00 + {difference} + 0.00"
      expect shown.text_at("tasks.0.explanation.0").contains(measures)
    }
  })
}

test "a bundle's lump sum counts in the price of its parts, whose measurements are still compared" {
  with_server(() => {
    job = open_job()
    _ = job.estimate(:contractor, [
      "1 north roof-replacement 12 sq 500",
      "2 north roof-replacement 1 ls 200",
    ])
    _ = job.estimate(:insurer, [
      "1 north tear-off 1100 sf 0.90",
      "2 north shingles 11 sq 320",
      "3 north shingles 1 ls 75",
    ])
    north = job.group("north")
    expect parts(north, "comparison") == "1615.00 = 620.00 + 450.00 + 545.00"
    expect [0, 2].map(at => north.text_at("tasks.{at}.task")) == ["tear-off", "shingles"]
    expect parts(north, "tasks.0.comparison") == "250.00 = 0.00 + 100.00 + 150.00"
    expect parts(north, "tasks.2.comparison") == "745.00 = 0.00 + 350.00 + 395.00"
    expect north.json_at("tasks.2.contractor_quantity") == "1200.00"
    expect north.json_at("tasks.2.insurer_quantity") == "1100.00"
  })
}

test "it's all price if a side has only lump sums for a task" {
  with_server(() => {
    job = open_job()
    _ = job.estimate(:contractor, ["1 north shingles 1 ls 6000"])
    _ = job.estimate(:insurer, ["1 north shingles 10 sq 300", "2 north shingles 1 ls 50"])
    north = job.group("north")
    expect parts(north, "comparison") == "2950.00 = 0.00 + 0.00 + 2950.00"
    expect north.text_at("tasks.0.explanation.0")
      == "Price: the contractor asks a lump sum of $6,000.00 and the insurer allows $3,050.00 (including a lump sum of $50.00), which puts the contractor $2,950.00 higher."
  })
}
