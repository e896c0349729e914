import keys
import server/scenarios
import ./scene { open_job, parts, supervisor, with_server }

with scenarios, keys.Keys, KeyChecks = scene.server_keys()

test "each side submits one estimate, and is told the gap" {
  with_server(() => {
    job = open_job()
    first = job.estimate(:contractor, ["1 north roof-replacement 12 sq 500"])
    expect first.status() == 201 and parts(first, "totals") == "6000.00 = 6000.00 + 0.00 + 0.00"

    second = job.estimate(:insurer, ["1 north tear-off 1100 sf 0.90", "2 north shingles 11 sq 320"])
    expect parts(second, "totals") == "1490.00 = 600.00 + 450.00 + 440.00"
    expect job.estimate(:insurer, []).text_at("code") == "estimate_exists"
    expect supervisor().post("{job.path}/estimate", `{"lines":[]}`).status() == 403
  })
}

test "an estimate with a bad line is refused whole, and the field is named" {
  with_server(() => {
    job = open_job()
    for (words, field) in [
      ("1 south shingles 1 sq 1", "ref"),
      ("2 garage shingles 1 sq 1", "area"),
      ("2 north gold-leaf 1 sq 1", "task"),
      ("2 north shingles 1 lf 1", "unit"),
      ("2 north shingles 0 sq 1", "quantity"),
      ("2 north shingles 1.005 sq 1", "quantity"),
      ("2 north shingles 1 sq -1", "unit_price"),
      ("2 north shingles 1000000 sq 100.01", "unit_price"),
    ] {
      refusal = job.estimate(:contractor, ["1 north shingles 1 sq 1", words])
      expect refusal.status() == 400 and refusal.text_at("field") == "lines[1].{field}"
    }

    expect job.estimate(:contractor, []).json_at("totals.contractor") == "0.00"
  })
}
