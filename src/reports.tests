import keys
import server/scenarios
import ./scene { agreed_job, estimated_job, open_job, supervisor, with_server }

with scenarios, keys.Keys, KeyChecks = scene.server_keys()

// Reads a report two rows at a time, and returns each row's claim, area and amount.
fn report(name: Str, amount: Str) -> List<Text> {
  var rows = List<Text>(), after = ""
  loop {
    page = supervisor().get("/reports/{name}?limit=2&after={after}")
    for at in 0..page.int_at("items.size") {
      place = "{page.text_at("items.{at}.claim_number")} {page.text_at("items.{at}.area")}"
      rows.push("{place} {page.json_at("items.{at}.{amount}")}")
    }

    after = json.parse(page.body).at("next").opt_text() else return rows
  }
}

test "open differences are listed largest first, whichever side is higher" {
  with_server(() => {
    (job, other) = (estimated_job("gulf"), open_job("bay"))
    _ = other.estimate(:insurer, ["1 south shingles 3 sq 300", "2 kitchen paint 500 sf 1"])
    expect report("open-differences", "comparison.gap") == [
      "gulf north 1490.00",
      "bay south -900.00",
      "bay kitchen -500.00",
      "gulf kitchen 500.00",
      "gulf south -80.00",
    ]

    job.agree("north", 5500)
    expect report("open-differences", "comparison.gap")[0] == "bay south -900.00"
    _ = job.supplement(:contractor, 1, ["C1 north roof-replacement 13 sq 500"])
    expect report("open-differences", "comparison.gap")[0] == "gulf north 1990.00"
  })
}

test "agreed work is listed until it's invoiced or reopened" {
  with_server(() => {
    job = agreed_job()
    expect report("uninvoiced", "balance") == ["gulf north 5500.00", "gulf south 2400.00"]
    _ = job.invoice("I-1", [("north", 5000)])
    expect report("uninvoiced", "balance") == ["gulf south 2400.00", "gulf north 500.00"]
    _ = job.invoice("I-2", [("north", 500)])
    expect report("uninvoiced", "balance") == ["gulf south 2400.00"]
    _ = job.supplement(:contractor, 1, ["C2 south shingles 9 sq 300"])
    expect report("uninvoiced", "balance").is_empty()
  })
}

test "only a supervisor sees the reports" {
  with_server(() => {
    job = open_job()
    for client in [job.contractor, job.adjuster] {
      expect client.get("/reports/open-differences").status() == 403
      expect client.get("/reports/uninvoiced").status() == 403
    }
  })
}
