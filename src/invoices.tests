import keys
import tasks
import server/scenarios
import ./jobs { agreed_job, estimated_job, extended_job, moved_job }
import ./scene { expect_overbilled, invoice_body, report, supervisor, with_server }
import ./side { Side }

with scenarios, keys.Keys, KeyChecks = scene.server_keys()

test "agreed work is invoiced in parts, up to what was agreed" {
  with_server(() => {
    job = agreed_job()
    first = job.invoice("I-1", [("north", 3000), ("south", 2400)])
    expect first.status() == 201 and first.json_at("total") == "5400.00"
    expect job.invoice("I-1", [("north", 1)]).text_at("code") == "invoice_exists"
    expect job.invoice("I-2", [("north", 2500.01)]).text_at("code") == "beyond_balance"
    expect job.invoice("I-2", [("north", -1)]).text_at("code") == "beyond_balance"
    expect job.comparison().json_at("progress")
      == `{"open_groups":1,"agreed":7900.00,"invoiced":5400.00,"uninvoiced":2500.00,"credit_due":0.00}`

    expect job.invoice("I-2", [("north", 2500)]).status() == 201
    expect job.adjuster.get("{job.path}/invoices").int_at("items.size") == 2
    shown = job.adjuster.get("{job.path}/invoices/{first.int_at("id")}")
    expect shown.text_at("number") == "I-1" and shown.int_at("items.size") == 2
  })
}

test "an invoice with a bad item is refused whole" {
  with_server(() => {
    job = estimated_job()
    job.agree("north", 5500)
    refusal = job.invoice("I-1", [("north", 100), ("south", 100)])
    expect refusal.text_at("code") == "not_agreed" and refusal.text_at("field") == "items[1]"
    expect job.invoice("I-1", [("north", 5500), ("north", 5500)]).status() == 400
    expect job.invoice("I-1", [("north", 0)]).status() == 400
    expect job.invoice("I-1", []).status() == 400
    expect job.invoice("I-1", [("north", 5500)]).status() == 201
  })
}

test "only a claim's contractor invoices, and only that claim's groups" {
  with_server(() => {
    (job, other) = (agreed_job(), estimated_job("bay"))
    body = invoice_body("1", [(job.group_id("north"), 1)])
    expect job.adjuster.post("{job.path}/invoices", body).status() == 403
    expect supervisor().post("{job.path}/invoices", body).status() == 403
    expect other.contractor.post("{job.path}/invoices", body).status() == 404
    expect other.contractor.post("{other.path}/invoices", body).status() == 400
  })
}

test "after a supplement, only the increase is left to invoice" {
  with_server(() => {
    job = agreed_job()
    _ = job.invoice("I-1", [("south", 2400)])
    _ = job.supplement(:contractor, 1, ["C2 south shingles 9 sq 300"])
    expect job.invoice("I-2", [("south", 300)]).text_at("code") == "not_agreed"
    job.agree("south", 2700)
    expect job.invoice("I-2", [("south", 2700)]).text_at("code") == "beyond_balance"
    expect job.invoice("I-2", [("south", 300)]).status() == 201
  })
}

test "agreeing on less than was invoiced leaves a credit due" {
  with_server(() => {
    job = agreed_job()
    _ = job.invoice("I-1", [("south", 2400)])
    _ = job.supplement(:insurer, 1, ["A3 south shingles 7 sq 300"])
    job.agree("south", 2100)
    expect job.comparison().json_at("progress.credit_due") == "300.00"
    expect job.comparison().json_at("progress.uninvoiced") == "5500.00"
    expect job.invoice("I-2", [("south", each(0.01, -300.01))]).text_at("code") == "beyond_balance"
    expect job.invoice("I-2", [("south", -300)]).status() == 201
    expect job.group("south").json_at("standing.balance") == "0.00"
  })
}

test "when three invoices for the same work race, only one is taken" {
  with_server(() => {
    job = agreed_job()
    statuses = tasks.map_index(3, i => job.invoice("I-{i}", [("north", 5500)]).status())
    expect statuses.sorted() == [201, 409, 409]
    expect job.comparison().json_at("progress.invoiced") == "5500.00"
  })
}

test "an invoice that's sent again after a crash or a lost reply is recorded once" {
  set_time_limit(120s)
  with_server(() => {
    job = agreed_job()
    body = invoice_body("1", [(job.group_id("north"), 100)])
    retrying = job.contractor.with_header("idempotency-key", "first invoice")
    _ = simulate(() => retrying.post("{job.path}/invoices", body))
    expect retrying.post("{job.path}/invoices", body).status() == 201
    expect job.comparison().json_at("progress.invoiced") == "100.00"
  })
}

test "invoiced work that's moved to another area isn't invoiced again" {
  movers: List<Side> = if each(true, false) { [:contractor, :insurer] } else { [:contractor] }
  with_server(() => {
    job = moved_job(movers)
    before = job.comparison().body
    expect_overbilled(job.invoice("I-2", [("south", 3000)]), "$3000.00")
    expect_overbilled(job.invoice("I-2", [("south", 0.01)]), "$0.01")
    expect job.comparison().body == before
    expect job.adjuster.get("{job.path}/invoices").int_at("items.size") == 1
  })
}

test "moved work is invoiced along with its credit, in either order" {
  items: List<(Str, Usd)> = [("south", 3000), ("north", -3000)]
  ordered = if each(true, false) { items } else { items.reversed() }
  with_server(() => {
    job = moved_job(Side.all)
    job.agree("north", 0)
    expect_overbilled(job.invoice("I-2", [("south", 3000)]), "$3000.00")
    taken = job.invoice("I-2", ordered)
    expect taken.status() == 201 and taken.json_at("total") == "0.00"
  })
}

test "a reopened group that now asks for less holds back that much of the claim" {
  with_server(() => {
    job = extended_job()
    expect job.supplement(:contractor, 2, ["1 north shingles 10 sq 295"]).status() == 201
    expect job.invoice("I-2", [("south", 2000.01)]).text_at("code") == "beyond_balance"
    expect_overbilled(job.invoice("I-2", [("south", 1950.01)]), "$0.01")
    expect job.invoice("I-2", [("south", 1950)]).status() == 201
  })
}

test "a reopened group that now asks for more holds nothing back" {
  with_server(() => {
    job = extended_job()
    expect job.supplement(:contractor, 2, ["1 north shingles 11 sq 300"]).status() == 201
    expect job.invoice("I-2", [("south", 2000)]).status() == 201
    expect report("overbilled").int_at("items.size") == 0
  })
}

test "an overbilled claim takes an invoice that doesn't raise its total, and no other" {
  with_server(() => {
    job = extended_job()
    expect job.supplement(:contractor, 2, [], withdraw: ["1"]).status() == 201
    job.agree("north", 0)
    expect job.invoice("I-1", [("south", 100)]).text_at("code") == "invoice_exists"
    expect job.invoice("I-2", [("south", 100), ("south", 100)]).status() == 400
    expect_overbilled(job.invoice("I-2", [("north", -100), ("south", 100.01)]), "$1000.01")
    expect job.invoice("I-2", [("north", -100), ("south", 100)]).status() == 201
    expect job.invoice("I-3", [("north", -100)]).status() == 201
  })
}
