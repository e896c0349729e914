import keys
import server/scenarios
import ./jobs { agreed_job, billed_for, estimated_job, extended_job, moved_job }
import ./scene { excesses, open_job, pages, report, supervisor, with_server }
import ./side { Side }

with scenarios, keys.Keys, KeyChecks = scene.server_keys()

// Reads a report two rows at a time, and returns each row's claim, area and amount.
fn ranking(name: Str, amount: Str) -> List<Text> {
  pages(supervisor(), "/reports/{name}", size: 2).flat_map(page => {
    List.filled_by(page.int_at("items.size"), at => {
      place = "{page.text_at("items.{at}.claim_number")} {page.text_at("items.{at}.area")}"
      "{place} {page.json_at("items.{at}.{amount}")}"
    })
  })
}

test "open differences are listed largest first, whichever side is higher" {
  with_server(() => {
    (job, other) = (estimated_job("gulf"), open_job("bay"))
    _ = other.estimate(:insurer, ["1 south shingles 3 sq 300", "2 kitchen paint 500 sf 1"])
    expect ranking("open-differences", "comparison.gap") == [
      "gulf north 1490.00",
      "bay south -900.00",
      "bay kitchen -500.00",
      "gulf kitchen 500.00",
      "gulf south -80.00",
    ]

    job.agree("north", 5500)
    expect ranking("open-differences", "comparison.gap")[0] == "bay south -900.00"
    _ = job.supplement(:contractor, 1, ["C1 north roof-replacement 13 sq 500"])
    expect ranking("open-differences", "comparison.gap")[0] == "gulf north 1990.00"
  })
}

test "agreed work is listed until it's invoiced or reopened" {
  with_server(() => {
    job = agreed_job()
    expect ranking("uninvoiced", "balance") == ["gulf north 5500.00", "gulf south 2400.00"]
    _ = job.invoice("I-1", [("north", 5000)])
    expect ranking("uninvoiced", "balance") == ["gulf south 2400.00", "gulf north 500.00"]
    _ = job.invoice("I-2", [("north", 500)])
    expect ranking("uninvoiced", "balance") == ["gulf south 2400.00"]
    _ = job.supplement(:contractor, 1, ["C2 south shingles 9 sq 300"])
    expect ranking("uninvoiced", "balance").is_empty()
  })
}

test "invoiced work that has moved is listed as an excess until it's credited" {
  movers: List<Side> = if each(true, false) { [:contractor, :insurer] } else { [:contractor] }
  with_server(() => {
    job = moved_job(movers)
    expect report("overbilled").json_at("items")
      == `[{"claim_id":1,"claim_number":"gulf","contractor_id":2,"group_id":1,"area":"north","work":"roofing","status":"reopened","invoiced":3000.00,"excess":3000.00}]`
    job.agree("north", 0)
    expect excesses() == ["north agreed 3000.00 3000.00"]
    expect job.invoice("I-2", [("south", 3000), ("north", -3000)]).status() == 201
    expect excesses().is_empty()
  })
}

test "a reopened group has an excess once the contractor asks for less than was invoiced" {
  with_server(() => {
    job = extended_job()
    _ = job.supplement(:contractor, 2, ["1 north shingles 10 sq 295"])
    expect job.invoice("I-2", [("south", 1950)]).status() == 201
    expect excesses() == ["north reopened 3000.00 50.00"]
    _ = job.supplement(:contractor, 3, ["1 north shingles 11 sq 300"])
    _ = job.supplement(:insurer, 1, [], withdraw: ["1"])
    expect excesses() == ["north reopened 3000.00 50.00"]
    job.agree("north", 3000)
    expect job.invoice("I-3", [("south", 50)]).status() == 201
    expect excesses().is_empty()
  })
}

test "a credit that's due is listed as an excess, which falls as it's credited" {
  with_server(() => {
    job = billed_for(:shingles_3000)
    _ = job.supplement(:contractor, 1, ["1 north shingles 1 sq 300"])
    job.agree("north", 300)
    expect excesses() == ["north agreed 3000.00 2700.00"]
    expect job.invoice("I-2", [("north", -700)]).status() == 201
    expect excesses() == ["north agreed 2300.00 2000.00"]
  })
}

test "excesses are listed largest first, and then newest first" {
  with_server(() => {
    for (name, squares) in [("gulf", 8), ("bay", 9), ("cape", 1), ("dune", 8), ("reef", 10)] {
      _ = billed_for(:shingles_3000, name: name)
        .supplement(:contractor, 1, ["1 north shingles {squares} sq 300"])
    }

    expect ranking("overbilled", "excess")
      == ["cape north 2700.00", "dune north 600.00", "gulf north 600.00", "bay north 300.00"]
  })
}

test "only a supervisor sees the reports" {
  with_server(() => {
    job = open_job()
    for client in [job.contractor, job.adjuster] {
      expect client.get("/reports/open-differences").status() == 403
      expect client.get("/reports/uninvoiced").status() == 403
      expect client.get("/reports/overbilled").status() == 403
    }
  })
}
