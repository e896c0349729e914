import keys
import server/scenarios
import ./jobs { agreed_job, agreed_on, roofed_areas }
import ./scene { parts, with_server }

with scenarios, keys.Keys, KeyChecks = scene.server_keys()

test "the history shows the gap after each submission, and the lines that it changed" {
  with_server(() => {
    job = agreed_job()
    lines = ["C1 north roof-replacement 12 sq 500", "C2 south shingles 9 sq 300"]
    _ = job.supplement(:contractor, 1, lines, withdraw: ["C3"])
    history = job.adjuster.get("{job.path}/submissions")
    expect [0, 1, 2].map(at => parts(history, "items.{at}.totals")) == [
      "8900.00 = 8900.00 + 0.00 + 0.00",
      "1910.00 = 1100.00 + 450.00 + 360.00",
      "1710.00 = 600.00 + 750.00 + 360.00",
    ]

    last = job.adjuster.get("{job.path}/submissions/{history.int_at("items.2.id")}")
    expect last.text_at("side") == "contractor" and last.int_at("number") == 1
    expect last.int_at("added.size") == 1 and last.json_at("added.0.amount") == "2700.00"
    expect last.int_at("removed.size") == 2 and last.json_at("removed.0.amount") == "2400.00"
    expect last.text_at("removed.1.ref") == "C3"
  })
}

test "a new description is in the history, though it changes no group" {
  with_server(() => {
    job = agreed_on(:shingles_6000, roofed_areas)
    before = job.comparison().body
    reply = job.supplement(:contractor, 1, ["N north shingles 12 sq 500 Architectural"])
    expect reply.json_at("changed_groups") == "[]" and job.comparison().body == before

    id = job.adjuster.get("{job.path}/submissions").int_at("items.2.id")
    shown = job.adjuster.get("{job.path}/submissions/{id}")
    for (list, description) in [("added", "Architectural"), ("removed", "")] {
      expect shown.int_at("{list}.size") == 1 and shown.text_at("{list}.0.ref") == "N"
      expect shown.text_at("{list}.0.description") == description
    }
  })
}
