// The server starts on rows that an earlier version stored.
import keys
import sql
import server/db { Schema }
import server/scenarios
import server/test_db
import ./database { Migrations }
import ./direct_sql { expect_broken, refusal }
import ./main
import ./scene { Job, excesses, open_job, parts, report, supervisor, with_server, with_token }

with scenarios, keys.Keys, KeyChecks = scene.server_keys()

// A step doesn't show its name, so it's found by some words of its SQL. One from db_rules has none.
fn steps_before(words: Str) -> Int {
  Migrations.steps.find_where(step => step.statement().with_placeholders().contains(words))
    else panic("no migration has those words")
}

// How many migrations each earlier version had.
const before_token_rule = steps_before("add constraint admin_has_no_stored_token")
const before_support_rule = before_token_rule + 1  // The next step is invoice_is_supported.
const before_voids = steps_before("create table invoice_void")
const before_carried_excess = steps_before("add carried_excess")

// Stores the rows as that version would have. The server then starts, and runs the other
// migrations.
fn with_upgraded_server(version: Int, rows: Sql, scene: fn()) {
  test_db.run(main.main, Migrations.steps[..version], inserts: [rows], scene)
}

// The claim in a test's rows, whose contractor is account 2 and whose adjuster is 3.
fn stored_job() -> Job {
  Job { path: "/claims/1", contractor: signed_in("cal", 2), adjuster: signed_in("ann", 3) }
}

fn signed_in(name: Str, id: Int) -> scenarios.TestClient {
  with_token(name, supervisor().post("/accounts/{id}/token", "").text_at("token"))
}

test "the database keeps no token for the first supervisor, even one from before that rule" {
  old_token: Sql = "update account set token_hash = sha256('an old token')"
  with_upgraded_server(before_token_rule, old_token, () => {
    expect with_token("admin", "an old token").get("/claims").status() == 401
    expect supervisor().get("/claims").status() == 200
    expect_broken(:admin_has_no_stored_token, [old_token])
  })
}

// The north slope's line has moved to the south one, and both were invoiced.
const billed_twice: Sql = """
  with accounts as (
    insert into account (id, name, role) values (2, 'Cal', 'contractor'), (3, 'Ann', 'adjuster')
  ), claims as (
    insert into claim (id, number, address, adjuster_id, contractor_id) values (1, 'HU-1', '', 3, 2)
  ), areas as (
    insert into area values (1, 'north', 'North'), (1, 'south', 'South')
  ), groups as (
    insert into comparison_group (id, claim_id, area, work, contractor, insurer, gap, scope,
      quantity, price, contractor_offer, insurer_offer, last_agreed, invoiced)
    values (1, 1, 'north', 'roofing', 0, 0, 0, 0, 0, 0, null, null, 3000, 3000),
      (2, 1, 'south', 'roofing', 3000, 0, 3000, 3000, 0, 0, 3000, 3000, 3000, 3000)
  ), submissions as (
    insert into submission values (default, 1, 'contractor', 0, now(), 3000, 0, 3000, 3000, 0, 0, array[2], array[1])
  ), lines as (
    insert into line values (default, 1, 'contractor', '1', 'south', 'roofing', 'shingles', 10, 'sq', 300, '', 3000, 0)
  ), invoices as (
    insert into invoice (id, claim_id, number, total) values (1, 1, 'I-1', 3000), (2, 1, 'I-2', 3000)
  )
  insert into invoice_item values (1, 1, 1, 3000), (1, 2, 2, 3000)
  """

test "a claim that was overbilled before that was refused still opens, and is reported" {
  with_upgraded_server(before_support_rule, billed_twice, () => {
    listed = report("overbilled")
    expect listed.int_at("items.size") == 1 and listed.text_at("items.0.area") == "north"
    expect listed.json_at("items.0.excess") == "3000.00"

    expect stored_job().supplement(:contractor, 1, ["2 north shingles 10 sq 300"]).status() == 201
    expect excesses() == ["north reopened 3000.00 3000.00"]
  })
}

test "a group that was stored as all price gets its split at the next submission, and stays agreed" {
  with_server(() => {
    job = open_job()
    _ = job.estimate(:contractor, ["1 north shingles 20 sq 300", "2 north shingles 1 ls 50"])
    _ = job.estimate(:insurer, ["1 north shingles 10 sq 300"])
    job.agree("north", 4500)
    expect refusal(["update comparison_group set quantity = 0, price = 3050"]) is none

    reply = job.supplement(:insurer, 1, ["2 kitchen paint 100 sf 1"])
    expect reply.json_at("changed_groups") == "[2]" and job.status("north") == "agreed"
    expect parts(job.group("north"), "comparison") == "3050.00 = 0.00 + 3000.00 + 50.00"
  })
}

// I-1 moved to the roof, where C-1 credited it. The work was split, and I-2 billed the slope again.
const billed_after_split: Sql = """
  with accounts as (
    insert into account values (2, 'Cal', 'contractor', null), (3, 'Ann', 'adjuster', null)
  ), claims as (
    insert into claim (id, number, address, adjuster_id, contractor_id) values (1, 'HU-1', '', 3, 2)
  ), areas as (
    insert into area values (1, 'north', 'North'), (1, 'south', 'South'), (1, 'roof', 'Roof')
  ), parts as (
    insert into area_part values (1, 'roof', 'north', 0), (1, 'roof', 'south', 1)
  ), groups as (
    insert into comparison_group (id, claim_id, area, work, contractor, insurer, gap, scope,
      quantity, price, contractor_offer, insurer_offer, last_agreed, invoiced, moved, is_replaced)
    values (1, 1, 'north', 'roofing', 0, 0, 0, 0, 0, 0, 3000, 3000, 3000, 3000, -3000, false),
      (2, 1, 'roof', 'roofing', 0, 0, 0, 0, 0, 0, null, null, 0, 0, 3000, true)
  ), invoices as (
    insert into invoice (id, claim_id, number, total)
    values (1, 1, 'I-1', 3000), (2, 1, 'C-1', -3000), (3, 1, 'I-2', 3000)
  )
  insert into invoice_item values (1, 1, 1, 3000), (1, 2, 2, -3000), (1, 3, 1, 3000)
  """

test "invoices from before there were voids are taken back from where they count" {
  with_upgraded_server(before_voids, billed_after_split, () => {
    job = stored_job()
    expect job.void(1).text_at("code") == "group_replaced"
    expect job.void(3).status() == 200
    expect job.comparison().json_at("progress.invoiced") == "0.00"
  })
}

// Each slope has invoices 1 and 2, and invoice 3 credits the second. Invoice 4 credits the rest on
// the roof. The work was then split, and invoice 5 billed the north slope, while the south one
// stayed replaced.
const cancelled_before_split: Sql = """
  with accounts as (
    insert into account values (2, 'Cal', 'contractor', null), (3, 'Ann', 'adjuster', null)
  ), claims as (
    insert into claim (id, number, address, adjuster_id, contractor_id) values (1, 'HU-1', '', 3, 2)
  ), areas as (
    insert into area values (1, 'north', 'North'), (1, 'south', 'South'), (1, 'roof', 'Roof')
  ), parts as (
    insert into area_part values (1, 'roof', 'north', 0), (1, 'roof', 'south', 1)
  ), groups as (
    insert into comparison_group (id, claim_id, area, work, contractor, insurer, gap, scope,
      quantity, price, contractor_offer, insurer_offer, last_agreed, invoiced, moved, is_replaced)
    values (1, 1, 'north', 'roofing', 0, 0, 0, 0, 0, 0, 600, 600, 600, 600, -300, false),
      (2, 1, 'south', 'roofing', 0, 0, 0, 0, 0, 0, null, null, 100, 0, -100, true),
      (3, 1, 'roof', 'roofing', 0, 0, 0, 0, 0, 0, null, null, 0, 0, 400, true)
  ), invoices as (
    insert into invoice (claim_id, number, total)
    values (1, 'I-1', 400), (1, 'I-2', 400), (1, 'C-1', -400), (1, 'C-2', -400), (1, 'I-3', 600)
  )
  insert into invoice_item values (1, 1, 1, 300), (1, 2, 1, 300), (1, 3, 1, -300),
    (1, 1, 2, 100), (1, 2, 2, 100), (1, 3, 2, -100), (1, 4, 3, -400), (1, 5, 1, 600)
  """

test "stored work that was gathered gets its moved_through, as far as its amounts show" {
  with_upgraded_server(before_carried_excess, cancelled_before_split, () => {
    filled = test_db.rows("select moved_through from comparison_group order by id")
    expect filled.map(row => row[0] else "null") == ["1", "3", "0"]
    job = stored_job()
    for id in [1, 2] { expect job.void(id).text_at("code") == "group_replaced" }

    // Gathering it again moves all the rest.
    _ = job.estimate(:contractor, ["W roof shingles 2 sq 500"])
    job.agree("roof", 1000)
    for id in [2, 3, 5, 4, 1] { expect job.void(id).status() == 200 }
    expect job.comparison().json_at("progress.invoiced") == "0.00"
  })
}
