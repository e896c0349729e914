// No route should be able to break these rules, so the statements go straight to the database.
// upgrades.tests has the tests of the migrations.
import keys
import server/scenarios
import server/test_db
import ./direct_sql { expect_broken, mentions, refusal }
import ./jobs { agreed_job, billed_for, credited_job, extended_job, roofed_areas, whole_line }
import ./money { Usd }
import ./scene { Job, open_job, with_server }

with scenarios, keys.Keys, KeyChecks = scene.server_keys()

// db_rules gives each rule a function. A name that Postgres chose begins with its table's or its
// domain's, and ends with its kind.
const rules_in_force: Sql = """
  select substr(proname, length('st_rule_') + 1) from pg_proc
  where starts_with(proname, 'st_rule_') and pronamespace = 'public'::regnamespace
  union all
  select conname from pg_constraint
  where contype in ('c', 'f', 'p', 'u', 'x') and connamespace = 'public'::regnamespace
    and conname !~ '_(check|fkey|pkey|key)[0-9]*$'
  """

test "the rules that are listed are just those in force" {
  with_server(() => {
    found = test_db.rows(rules_in_force).map(row => Text(row[0] else "null"))
    expect found.sorted() == Rule.all.map(rule => Text(rule.name)).sorted()
  })
}

test "the database refuses a write that would break a rule about groups" {
  with_server(() => {
    _ = agreed_job()
    expect_broken(:gap_adds_up, ["update comparison_group set price = price + 0.01"])
    expect_broken(:lines_match_one_group, ["update line set area = 'kitchen' where ref = 'C2'"])
    expect_broken(:lines_match_one_group, ["update line set area = 'north' where ref = 'C2'"])
    expect_broken(:lines_match_one_group, ["delete from line where ref = 'C3'"])
    expect_broken(:only_a_revision_reopens, ["update comparison_group set insurer_offer = null"])
    expect_broken(:only_a_revision_reopens, ["update comparison_group set version = version + 1"])
  })
}

const bill_north: Sql = "update comparison_group set invoiced = 100 where area = 'north'"

// These add a second invoice, for all that the north slope's `invoiced` has risen by.
const add_invoice: Sql = """
  insert into invoice (claim_id, number, total)
  select claim_id, 'I-2', invoiced - 50 from comparison_group where area = 'north'
  """

const add_item: Sql = """
  insert into invoice_item (claim_id, invoice_id, group_id, amount)
  select g.claim_id, i.id, g.id, g.invoiced - 50 from comparison_group g, invoice i
  where g.area = 'north' and i.number = 'I-2'
  """

test "the database refuses an invoice that doesn't add up, or goes past the agreement" {
  with_server(() => {
    _ = agreed_job().invoice("I-1", [("north", 50)])
    expect_broken(:invoiced_matches_its_items_and_mark, [bill_north])
    expect_broken(:invoice_adds_up, [
      "insert into invoice (claim_id, number, total) values (1, 'I-2', 1)",
    ])
    expect_broken(:only_agreed_work_is_invoiced_or_gathered, [
      "update comparison_group set invoiced = 5500.01 where area = 'north'",
      add_invoice,
      add_item,
    ])

    expect_broken(:only_agreed_work_is_invoiced_or_gathered, [
      "update comparison_group set version = 3, contractor_offer = null, insurer_offer = null where area = 'north'",
      bill_north,
      add_invoice,
      add_item,
    ])

    expect refusal([bill_north, add_invoice, add_item]) is none
  })
}

const bill_south: [Sql] = [
  "insert into invoice (id, claim_id, number, total) values (9, 1, 'I-2', 1950.01)",
  "insert into invoice_item (claim_id, invoice_id, group_id, amount) values (1, 9, 2, 1950.01)",
  "update comparison_group set invoiced = 1950.01 where id = 2",
]

test "the database refuses an invoice that takes a claim past what its groups support" {
  with_server(() => {
    job = extended_job()
    _ = job.supplement(:contractor, 2, ["1 north shingles 10 sq 295"])
    expect_broken(:invoice_is_supported_less_excess, bill_south)
    job.agree("north", 2950)
    expect_broken(:invoice_is_supported_less_excess, bill_south)
    _ = job.supplement(:contractor, 3, ["1 north shingles 1 ls 2950.01"])
    expect_broken(:invoice_is_supported_less_excess, bill_south)
    job.agree("north", 2950.01)
    expect refusal(bill_south) is none
  })
}

test "the database doesn't let a new version lower an excess, or one be more than is invoiced" {
  with_server(() => {
    job = billed_for(:shingles_3000)
    _ = job.supplement(:insurer, 1, ["1 north shingles 9 sq 300"])
    job.agree("north", 2700)
    reopen: Sql =
      "update comparison_group set version = 9, contractor_offer = null, insurer_offer = null"
    expect_broken(:no_revision_lowers_an_excess, [reopen])
    _ = job.supplement(:insurer, 2, ["1 north shingles 8 sq 300"])
    expect_broken(:no_revision_lowers_an_excess, [
      "update comparison_group set version = 9, carried_excess = 299.99",
    ])
    expect_broken(:excess_was_invoiced, ["update comparison_group set carried_excess = 3000.01"])
    expect refusal([reopen]) is none
  })
}

test "the database keeps invoices, agreements, groups, areas and tasks as they were" {
  with_server(() => {
    job = agreed_job()
    _ = job.invoice("I-1", [("north", 50)])
    _ = job.supplement(:contractor, 1, [], withdraw: ["C3"])
    _ = job.contractor.post("{job.path}/areas", `{"code":"attic","name":"Attic"}`)
    expect_broken(:invoice_is_final, ["update invoice set number = 'I-9'"])
    expect_broken(:invoice_is_kept, [
      "insert into invoice (claim_id, number, total) values (1, 'I-2', 0)",
      "delete from invoice where number = 'I-2'",
    ])

    expect_broken(:invoice_item_is_final, ["update invoice_item set amount = 100", bill_north])
    expect_broken(:invoice_item_is_kept, [
      "insert into invoice_item select 1, 1, id, 0 from comparison_group where area = 'south'",
      "delete from invoice_item where amount = 0",
    ])

    expect_broken(:agreement_is_final, ["update agreement set amount = 1"])
    expect_broken(:agreement_is_kept, ["delete from agreement"])
    expect_broken(:group_is_kept, [
      "delete from line where ref = 'C3'",
      "delete from comparison_group where area = 'kitchen'",
    ])

    expect_broken(:area_is_final, ["update area set name = 'Other'"])
    expect_broken(:area_is_kept, ["delete from area where code = 'attic'"])
    expect_broken(:task_is_final, ["update task set name = 'Other'"])
    expect_broken(:task_is_kept, ["delete from task where code = 'underlayment'"])
  })
}

test "the database keeps a void for good, and doesn't let its invoice count" {
  with_server(() => {
    _ = agreed_job().invoice("I-1", [("north", 50)])
    add_void: Sql = "insert into invoice_void (invoice_id, claim_id, reason) values (1, 1, 'Typo')"
    take_back: Sql = "update comparison_group set invoiced = 0"
    expect_broken(:invoiced_matches_its_items_and_mark, [add_void])
    expect_broken(:invoiced_matches_its_items_and_mark, [take_back])
    expect refusal([add_void, take_back]) is none
    expect_broken(:voided_once, [add_void])
    expect_broken(:void_is_final, ["update invoice_void set reason = 'Other'"])
    expect_broken(:void_is_kept, [
      "delete from invoice_void",
      "update comparison_group set invoiced = 50 where area = 'north'",
    ])
  })
}

test "the database refuses to void a credit past its group's agreement" {
  with_server(() => {
    job = credited_job()
    void_credit: [Sql] = [
      "insert into invoice_void (invoice_id, claim_id, reason) values (2, 1, 'Typo')",
      "update comparison_group set invoiced = 3000 where area = 'north'",
    ]

    _ = job.supplement(:contractor, 3, ["1 north shingles 10 sq 300"])
    expect_broken(:only_agreed_work_is_invoiced_or_gathered, void_credit)
    job.agree("north", 3000)
    expect refusal(void_credit) is none
  })
}

test "the database keeps each part in its one whole, and doesn't let it be a whole" {
  with_server(() => {
    _ = open_job(areas: ["north", "south", "roof north south", "shed"])
    expect_broken(:in_one_whole, ["insert into area_part values (1, 'shed', 'north', 0)"])
    expect_broken(:part_is_no_whole, ["insert into area_part values (1, 'shed', 'roof', 0)"])
    expect_broken(:part_is_no_whole, ["insert into area_part values (1, 'north', 'shed', 0)"])
    expect_broken(:part_is_final, ["update area_part set whole = 'shed'"])
    expect_broken(:part_is_kept, ["delete from area_part"])
  })
}

test "the database keeps a part's line in just one group, its own or its whole's" {
  with_server(() => {
    job = open_job(areas: roofed_areas)
    _ = job.estimate(:insurer, ["1 north shingles 1 sq 0"])
    _ = job.estimate(:contractor, ["1 roof shingles 2 sq 0", "2 south shingles 1 sq 0"])
    expect_broken(:lines_match_one_group, [
      "update comparison_group set is_replaced = false, version = 9",
    ])
    expect_broken(:lines_match_one_group, [
      "update comparison_group set is_replaced = true, version = 9",
    ])
    expect_broken(:in_an_area, ["update line set area = 'attic'"])
    expect_broken(:replaced_is_blank, ["update comparison_group set insurer_offer = 1"])
    expect_broken(:lines_match_one_group, [
      "update line set unit_price = 1, amount = 1 where area = 'south'",
    ])
  })
}

test "the database lets what's invoiced move, but not grow, shrink or stay with a replaced group" {
  with_server(() => {
    job = billed_for(:new_roof_6000, roofed_areas)
    _ = job.supplement(:contractor, 1, [whole_line], withdraw: ["N"])
    from_roof: Sql = "update comparison_group set invoiced = 5999, moved = 5999 where area = 'roof'"
    to_north: Sql = "update comparison_group set invoiced = 1, moved = -5999 where area = 'north'"
    expect_broken(:moves_add_up_in_each_whole, [from_roof])
    expect_broken(:invoiced_matches_its_items_and_mark, [from_roof, to_north])

    _ = job.add_area("shed")
    _ = job.supplement(:contractor, 2, ["S shed shingles 1 sq 300"])
    job.agree("shed", 0)
    expect_broken(:moves_add_up_in_each_whole, [
      from_roof,
      "update comparison_group set invoiced = 1, moved = 1 where area = 'shed'",
    ])

    // Only a void takes from an agreed group what had moved there.
    _ = job.supplement(:contractor, 3, ["S shed shingles 2 sq 300"])
    job.agree("roof", 6000)
    expect_broken(:moves_add_up_in_each_whole, [
      from_roof,
      "update comparison_group set invoiced = 1, moved = 1 where area = 'shed'",
    ])
  })
}

// Invoice 1 billed the north slope $3,000, 2 credited it $300, 3 billed the south one $500, and 4
// is void. They've moved to the roof. Invoice 5 billed $100 each for a shed and for a whole yard.
fn roof_with_a_void() -> Job {
  job = credited_job()
  for number in ["I-2", "I-3"] { _ = job.invoice(number, [("south", 500)]) }
  expect job.void(4).status() == 200
  for words in ["roof north south", "shed", "porch", "yard porch kitchen"] {
    _ = job.add_area(words)
  }

  lines = ["1 roof shingles 20 sq 300", "3 shed shingles 1 sq 300", "4 yard shingles 1 sq 300"]
  _ = job.supplement(:contractor, 3, lines, withdraw: ["2"])
  for area in ["shed", "yard"] { job.agree(area, 300) }
  expect job.invoice("I-4", [("shed", 100), ("yard", 100)]).status() == 201
  job
}

test "a claim's void doesn't let money move to or from an agreed group" {
  with_server(() => {
    roof_with_a_void().agree("roof", 6000)
    expect_broken(:moves_add_up_in_each_whole, [
      "update comparison_group set invoiced = 3199, moved = 3199 where area = 'roof'",
      "update comparison_group set invoiced = 101, moved = 1 where area = 'shed'",
    ])
  })
}

test "the database doesn't take a voided credit on a whole that isn't agreed for a move" {
  with_server(() => {
    job = roof_with_a_void()
    void_credit: [Sql] = [
      "insert into invoice_void (invoice_id, claim_id, reason) values (2, 1, 'Typo')",
      "update comparison_group set moved = -3000 where area = 'north'",
      "update comparison_group set invoiced = 3500, moved = 3500 where area = 'roof'",
    ]

    expect_broken(:only_agreed_work_is_invoiced_or_gathered, void_credit)
    job.agree("roof", 3500)
    expect refusal(void_credit) is none
  })
}

fn move_in(area: Str, amount: Usd) -> Sql {
  "update comparison_group set invoiced = invoiced + {amount}, moved = moved + {amount} where area = {area}"
}

// What a void of a slope's item writes, once that has moved to the roof.
fn void_moved(invoice_id: Int, slope: Str, amount: Usd) -> List<Sql> {
  [
    "insert into invoice_void (invoice_id, claim_id, reason) values ({invoice_id}, 1, 'Typo')",
    "update comparison_group set moved = moved + {amount} where area = {slope}",
    move_in("roof", -amount),
  ]
}

// The last is Postgres's name for the check that no group is invoiced for less than nothing.
const rules_on_moves: [Str] = [
  Rule.moves_add_up_in_each_whole.name,
  Rule.only_agreed_work_is_invoiced_or_gathered.name,
  Rule.invoiced_matches_its_items_and_mark.name,
  "comparison_group_invoiced_check",
]

test "with a void or without one, the database lets nothing else move" {
  (is_roof_agreed, are_others_agreed, voided) = (each(true, false), each(true, false), each(0..=3))
  with_server(() => {
    job = roof_with_a_void()
    if is_roof_agreed { job.agree("roof", 6000) }
    if not are_others_agreed {
      _ = job.supplement(:contractor, 4, ["3 shed shingles 2 sq 300", "4 yard shingles 2 sq 300"])
    }

    void: List<Sql> = match voided {
      1 => void_moved(1, "north", 3000)
      2 => void_moved(2, "north", -300)
      3 => void_moved(3, "south", 500)
      else => []
    }

    areas: [Str] = ["north", "south", "roof", "shed", "yard"]
    for from in areas {
      for to in areas.filter(area => area != from) {
        why = refusal(void + [move_in(from, -1), move_in(to, 1)]) else "it was accepted"
        expect rules_on_moves.any(rule => mentions(why, rule))
      }
    }

    // Only voiding the credit needs an agreement.
    expect (refusal(void) is none) == (voided != 2 or is_roof_agreed)
  })
}

test "the database only takes a void from where its items count" {
  with_server(() => {
    job = billed_for(:new_roof_6000, roofed_areas)
    _ = job.supplement(:contractor, 1, [whole_line], withdraw: ["N"])
    job.agree("roof", 0)
    _ = job.invoice("C-1", [("roof", -6000)])
    _ = job.supplement(:contractor, 2, [], withdraw: ["W"])
    job.agree("north", 6000)
    _ = job.invoice("I-2", [("north", 6000)])
    from_north: [Sql] = [
      "insert into invoice_void (invoice_id, claim_id, reason) values (1, 1, 'Typo')",
      "update comparison_group set invoiced = 0 where area = 'north'",
    ]

    expect_broken(:invoiced_matches_its_items_and_mark, from_north)
    expect_broken(:only_agreed_work_is_invoiced_or_gathered, [
      "update comparison_group set moved_through = 2 where area = 'north'",
    ])
  })
}

// Gathers the billed north slope, and moves `amount` of its $6,000 to the roof's new group.
fn gather_north(amount: Usd, moved_through: Int, agreed: Usd?) -> List<Sql> {
  [
    """
      update comparison_group set is_replaced = true, version = 9, contractor = 0, insurer = 0,
        contractor_offer = null, insurer_offer = null,
        invoiced = invoiced - {amount}, moved = {-amount}, moved_through = {moved_through}
      """,
    """
      insert into comparison_group (claim_id, area, work, contractor, insurer, gap, scope, quantity,
        price, contractor_offer, insurer_offer, invoiced, moved)
      values (1, 'roof', 'roofing', 6000, 6000, 0, 0, 0, 0, {agreed}, {agreed}, {amount}, {amount})
      """,
  ]
}

test "the database has a gathering set moved_through, and move it all to a group that isn't agreed" {
  with_server(() => {
    _ = billed_for(:new_roof_6000, roofed_areas)
    expect_broken(:moves_add_up_in_each_whole, gather_north(0, 0, none))
    expect_broken(:moves_add_up_in_each_whole, gather_north(6000, 0, none))
    expect_broken(:gathered_work_is_not_agreed, gather_north(6000, 1, 6000))
    expect refusal(gather_north(6000, 1, none)) is none
  })
}
