// The tables, and the rules that the database itself keeps. `Rule` lists the rules that are in
// force today, and `Migrations` is their history, which also has those that have been dropped.
import sql
import server/db
import server/db_rules
import server/idempotency_sql

// Each case is a rule's or a constraint's name, so search the migrations for it to see its SQL.
// database.tests checks that these are just the ones that a new database has, apart from the keys
// and checks that Postgres names itself.
pub type Rule =
  // ## Accounts and areas
  | admin_has_no_stored_token  // Only ADMIN_TOKEN signs in account 1, so changing that ends it.
  | in_one_whole               // A part has one whole.
  | part_is_no_whole           // Wholes aren't nested.

  // ## Lines and groups
  | in_an_area               // A line is in one of its claim's areas.
  | lines_match_one_group    // Each line has one group, whose totals are those of its lines.
  | gap_adds_up              // A group's scope, quantity and price add up to its gap.
  | replaced_is_blank        // A replaced group has no figures and no offers.
  | only_a_revision_reopens  // Only a new version changes a group's totals or its agreement.

  // ## Invoices and voids
  | invoice_adds_up                   // An invoice's total is the sum of its items.
  | invoice_is_supported_less_excess  // None raises its claim's total past what the groups support.
  | voided_once                       // An invoice has at most one void.

  // ## What's invoiced for a group
  // These four let money move between groups only by a gathering or a void.

  // It's the group's items that aren't void, plus what has `moved`. A part has moved just those up
  // to its `moved_through`, which is this name's "mark". The rule has one lock for all claims.
  | invoiced_matches_its_items_and_mark

  // A whole's group has just what its own parts moved, and a replaced group keeps nothing.
  | moves_add_up_in_each_whole

  // It only rises within an agreement, or by a move as the group is replaced or comes back. Only
  // then can `moved_through` change.
  | only_agreed_work_is_invoiced_or_gathered

  // A new group that money has moved to isn't agreed.
  | gathered_work_is_not_agreed

  // ## Excesses
  | no_revision_lowers_an_excess  // A new version keeps a group's excess, unless it's replaced.
  | excess_was_invoiced           // Unless it's agreed, a group carries no more than is invoiced.

  // ## Records
  // A row that's final can't be changed, and one that's kept can't be deleted.
  | task_is_final
  | task_is_kept
  | area_is_final
  | area_is_kept
  | part_is_final
  | part_is_kept
  | group_is_kept
  | agreement_is_final
  | agreement_is_kept
  | invoice_is_final
  | invoice_is_kept
  | invoice_item_is_final
  | invoice_item_is_kept
  | void_is_final
  | void_is_kept

const first_tasks: Sql = embed "first_tasks.sql"

pub type Migrations {}

// At startup the server runs any of these that it hasn't run before. To change a table, add a step
// at the end, and never edit one that has run. To change a rule, add another and drop it, and bring
// `Rule` up to date.
pub Migrations is db.Schema {
  steps = [
    // Another app has another id, so neither starts on the other's database. Only change it if you
    // copy this project to begin a new app.
    db.app_id("338a17a41aa9aed1"),
    idempotency_sql.create_table,
    db.step(
      "create_account",
      """
        create table account (
          id bigserial primary key,
          name text not null,
          role text not null check (role in ('contractor', 'adjuster', 'supervisor')),
          token_hash bytea unique);
        insert into account (name, role) values ('admin', 'supervisor')
        """,
    ),
    db.step(
      "create_task",
      """
        create table task (
          code text primary key,
          name text not null,
          work text not null,
          dimension text not null,
          parts jsonb not null,
          unique (work, code))
        """,
    ),
    db_rules.on_update("task_is_final", "task", "false"),
    db.step("add_first_tasks", first_tasks),
    db.step(
      "create_claim",
      """
        create table claim (
          id bigserial primary key,
          number text not null unique,
          address text not null,
          adjuster_id bigint not null references account,
          contractor_id bigint not null references account,
          opened_at timestamptz not null default now(),
          check (adjuster_id <> contractor_id));
        create index claim_by_adjuster on claim (adjuster_id, id);
        create index claim_by_contractor on claim (contractor_id, id);
        create table area (
          claim_id bigint not null references claim,
          code text not null,
          name text not null,
          primary key (claim_id, code))
        """,
    ),
    db.step(
      "create_estimates",
      """
        create domain usd as numeric(17, 2);
        create domain side as text check (value in ('contractor', 'insurer'));
        create table comparison_group (
          id bigserial primary key,
          claim_id bigint not null,
          area text not null,
          work text not null,
          contractor usd not null,
          insurer usd not null,
          gap usd not null,
          scope usd not null,
          quantity usd not null,
          price usd not null,
          unique (claim_id, area, work),
          foreign key (claim_id, area) references area,
          constraint gap_adds_up check (gap = contractor - insurer and gap = scope + quantity + price));
        create table submission (
          id bigserial primary key,
          claim_id bigint not null references claim,
          side side not null,
          number bigint not null,
          submitted_at timestamptz not null default now(),
          contractor usd not null,
          insurer usd not null,
          gap usd not null,
          scope usd not null,
          quantity usd not null,
          price usd not null,
          unique (claim_id, side, number));
        create table line (
          id bigserial primary key,
          claim_id bigint not null,
          side side not null,
          ref text not null,
          area text not null,
          work text not null,
          task text not null,
          quantity numeric(9, 2) not null,
          unit text not null,
          unit_price usd not null,
          description text not null,
          amount usd not null check (amount = round(quantity * unit_price, 2)),
          added_in bigint not null,
          constraint in_one_group foreign key (claim_id, area, work)
            references comparison_group (claim_id, area, work),
          foreign key (work, task) references task (work, code),
          foreign key (claim_id, side, added_in) references submission (claim_id, side, number));
        create unique index line_by_ref on line (claim_id, side, ref);
        create index line_by_group on line (claim_id, area, work)
        """,
    ),
    db.step(
      "add_offers",
      """
        alter table comparison_group
          add version bigint not null default 1,
          add contractor_offer usd,
          add insurer_offer usd,
          add last_agreed usd,
          add agreed usd generated always as
            (case when contractor_offer = insurer_offer then insurer_offer end) stored;
        create table agreement (
          claim_id bigint not null references claim,
          group_id bigint not null references comparison_group,
          version bigint not null,
          amount usd not null,
          agreed_at timestamptz not null default now(),
          primary key (group_id, version))
        """,
    ),
    db_rules.on_update(
      "only_a_revision_reopens",
      "comparison_group",
      """
        case when new.version = old.version
          then new.contractor = old.contractor and new.insurer = old.insurer
            and (old.agreed is null or new.agreed = old.agreed)
          else new.version > old.version and new.contractor_offer is null and new.insurer_offer is null
        end
        """,
    ),
    db.step(
      "add_supplements",
      """
        alter table submission
          add changed_groups bigint[] not null,
          add reopened_groups bigint[] not null;
        alter table line
          add removed_in bigint check (removed_in > added_in),
          add foreign key (claim_id, side, removed_in) references submission (claim_id, side, number);
        drop index line_by_ref, line_by_group;
        create unique index line_by_ref on line (claim_id, side, ref) where removed_in is null;
        create index line_by_group on line (claim_id, area, work) where removed_in is null
        """,
    ),

    // This is dropped below. Today lines_match_one_group does its job.
    db_rules.always(
      "group_matches_its_lines",
      "comparison_group",
      """
        exists (
          select 1 from line
          where line.claim_id = comparison_group.claim_id and line.area = comparison_group.area
            and line.work = comparison_group.work and line.removed_in is null
          having comparison_group.contractor = coalesce(sum(amount) filter (where side = 'contractor'), 0)
            and comparison_group.insurer = coalesce(sum(amount) filter (where side = 'insurer'), 0))
        """,
    ),

    db.step(
      "add_agreed_tasks",
      "alter table comparison_group add agreed_tasks text[] not null default array[]::text[]",
    ),
    db.step(
      "create_invoices",
      """
        alter table comparison_group add invoiced usd not null default 0 check (invoiced >= 0);
        create table invoice (
          id bigserial primary key,
          claim_id bigint not null references claim,
          number text not null,
          total numeric(18, 2) not null,
          issued_at timestamptz not null default now(),
          unique (claim_id, number));
        create table invoice_item (
          claim_id bigint not null references claim,
          invoice_id bigint not null references invoice,
          group_id bigint not null references comparison_group,
          amount usd not null,
          primary key (invoice_id, group_id));
        create index invoice_item_by_group on invoice_item (group_id)
        """,
    ),

    // This is dropped below. Today invoiced_matches_its_items_and_mark does its job.
    db_rules.always(
      "invoiced_matches_its_items",
      "comparison_group",
      "invoiced = (select coalesce(sum(amount), 0) from invoice_item where group_id = comparison_group.id)",
    ),

    // This is dropped below. Today only_agreed_work_is_invoiced_or_gathered does its job.
    db_rules.on_update(
      "only_agreed_work_is_invoiced",
      "comparison_group",
      "new.invoiced <= old.invoiced or new.invoiced <= new.agreed",
    ),

    db.step(
      "index_reports",
      """
        alter table comparison_group
          add gap_size usd not null generated always as (abs(gap)) stored,
          add balance usd generated always as
            (case when contractor_offer = insurer_offer then insurer_offer - invoiced end) stored;
        create index open_by_gap on comparison_group (gap_size, id) where agreed is null;
        create index uninvoiced_by_balance on comparison_group (balance, id) where balance > 0
        """,
    ),
    db.step(
      "index_history",
      """
        create index line_by_addition on line (claim_id, side, added_in);
        create index line_by_removal on line (claim_id, side, removed_in) where removed_in is not null
        """,
    ),

    // No route changes or deletes these rows, and one that's added later can't either.
    db_rules.on_update("invoice_is_final", "invoice", "false"),
    db_rules.on_delete("invoice_is_kept", "invoice", "false"),
    db_rules.on_update("invoice_item_is_final", "invoice_item", "false"),
    db_rules.on_delete("invoice_item_is_kept", "invoice_item", "false"),
    db_rules.on_update("agreement_is_final", "agreement", "false"),
    db_rules.on_delete("agreement_is_kept", "agreement", "false"),
    db_rules.on_update("area_is_final", "area", "false"),
    db_rules.on_delete("area_is_kept", "area", "false"),
    db_rules.on_delete("task_is_kept", "task", "false"),
    db_rules.on_delete("group_is_kept", "comparison_group", "false"),
    db_rules.always(
      "invoice_adds_up",
      "invoice",
      "total = (select coalesce(sum(amount), 0) from invoice_item where invoice_id = invoice.id)",
    ),

    // The first account's token is ADMIN_TOKEN. A stored one would outlast a change to that.
    db.step(
      "admin_has_no_stored_token",
      """
        update account set token_hash = null where id = 1;
        alter table account add constraint admin_has_no_stored_token check (id <> 1 or token_hash is null)
        """,
    ),

    // This is dropped below. Today invoice_is_supported_less_excess does its job.
    db_rules.on_insert(
      "invoice_is_supported",
      "invoice",
      """
        new.total <= 0 or (
          select sum(invoiced) <= sum(coalesce(agreed, least(invoiced, contractor)))
          from comparison_group where claim_id = new.claim_id)
        """,
    ),

    // This is dropped below. Today overbilled_by_carried_excess does its job.
    db.step(
      "index_excess",
      """
        create index concurrently if not exists overbilled_by_excess
        on comparison_group ((invoiced - coalesce(agreed, contractor)), id)
        where invoiced > coalesce(agreed, contractor)
        """,
    ),

    // An older build would take a whole for an area like any other, so it must not start.
    db.step(
      "create_area_part",
      """
        create table area_part (
          claim_id bigint not null,
          whole text not null,
          part text not null,
          position bigint not null,
          constraint in_one_whole primary key (claim_id, part),
          unique (claim_id, whole, position),
          foreign key (claim_id, whole) references area,
          foreign key (claim_id, part) references area)
        """,
    ).block_rollback(),
    db_rules.always(
      "part_is_no_whole",
      "area_part",
      """
        not exists (
          select 1 from area_part other
          where other.claim_id = area_part.claim_id and other.whole = area_part.part)
        """,
    ),
    db_rules.on_update("part_is_final", "area_part", "false"),
    db_rules.on_delete("part_is_kept", "area_part", "false"),
    db.step(
      "add_superseded",
      "alter table comparison_group add is_superseded boolean not null default false",
    ),
    db.step(
      "add_replaced",
      """
        alter table comparison_group
          add is_replaced boolean not null default false,
          add constraint replaced_is_blank check (not is_replaced or (
            contractor = 0 and insurer = 0 and scope = 0 and quantity = 0
              and contractor_offer is null and insurer_offer is null))
        """,
    ),

    // A line's group is its whole's, if that has one that isn't replaced, and otherwise its own
    // area's. A foreign key can't say that. This sets a claim's lines against its groups in one
    // pass, since each mention of a table in a rule slows every write to it.
    db_rules.always(
      "lines_match_one_group",
      "claim",
      """
        not exists (
          select 1 from (
            select e.is_group, e.work, e.contractor, e.insurer,
              case when bool_or(e.is_group and e.area = p.top) over (partition by p.top, e.work)
                then p.top else e.area end as home
            from (
              select true as is_group, g.area, g.work, g.contractor, g.insurer
              from comparison_group g where g.claim_id = claim.id and not g.is_replaced
              union all
              select false, line.area, line.work,
                case when line.side = 'contractor' then -line.amount else 0 end,
                case when line.side = 'insurer' then -line.amount else 0 end
              from line where line.claim_id = claim.id and line.removed_in is null
            ) e cross join lateral (
              select coalesce(max(a.whole), e.area) as top from area_part a
              where a.claim_id = claim.id and a.part = e.area) p) placed
          group by placed.home, placed.work
          having count(*) filter (where placed.is_group) <> 1
            or sum(placed.contractor) <> 0 or sum(placed.insurer) <> 0)
        """,
    ),
    db.step(
      "line_needs_only_its_area",
      """
        alter table line
          drop constraint in_one_group,
          add constraint in_an_area foreign key (claim_id, area) references area not valid
        """,
    ),
    db.step("validate_in_an_area", "alter table line validate constraint in_an_area"),
    db_rules.drop("group_matches_its_lines"),

    // What's invoiced for a part moves to its whole's group, and the invoices' items stay as they
    // are.
    db.step("add_moved", "alter table comparison_group add moved usd not null default 0"),

    // This is dropped below. Today moves_add_up_in_each_whole does its job.
    db_rules.always(
      "moves_add_up",
      "claim",
      """
        not exists (
          select 1 from comparison_group g where g.claim_id = claim.id
          group by g.work having sum(g.moved) <> 0 or bool_or(g.is_replaced and g.invoiced <> 0))
        """,
    ),

    // This is dropped below. Today invoiced_matches_its_items_and_mark does its job.
    db_rules.always(
      "invoiced_matches_its_items_and_moves",
      "comparison_group",
      "invoiced = moved + (select coalesce(sum(amount), 0) from invoice_item where group_id = comparison_group.id)",
    ),

    db_rules.drop("invoiced_matches_its_items"),

    // This is dropped below. Today only_agreed_work_is_invoiced_or_gathered does its job.
    db_rules.on_update(
      "only_agreed_work_is_invoiced_anew",
      "comparison_group",
      """
        case when new.moved = old.moved
          then new.invoiced <= old.invoiced or new.invoiced <= new.agreed
          else new.agreed is null and new.invoiced - old.invoiced = new.moved - old.moved
        end
        """,
    ),

    db_rules.drop("only_agreed_work_is_invoiced"),

    // A void is a row of its own, so the invoice stays as it was. An older build would show it as
    // still due, so it must not start.
    db.step(
      "create_invoice_void",
      """
        create table invoice_void (
          invoice_id bigint not null references invoice,
          claim_id bigint not null references claim,
          reason text not null,
          voided_at timestamptz not null default now(),
          constraint voided_once primary key (invoice_id));
        create index invoice_void_by_claim on invoice_void (claim_id)
        """,
    ).block_rollback(),
    db_rules.on_update("void_is_final", "invoice_void", "false"),
    db_rules.on_delete("void_is_kept", "invoice_void", "false"),

    // This is dropped below. Today invoiced_matches_its_items_and_mark does its job.
    db_rules.always(
      "invoiced_matches_its_items_not_void",
      "comparison_group",
      """
        invoiced = moved + (
          select coalesce(sum(i.amount), 0) from invoice_item i
          where i.group_id = comparison_group.id
            and not exists (select 1 from invoice_void v where v.invoice_id = i.invoice_id))
        """,
    ),

    db_rules.drop("invoiced_matches_its_items_and_moves"),

    // This is dropped below. Today only_agreed_work_is_invoiced_or_gathered does its job.
    db_rules.on_update(
      "only_agreed_work_is_invoiced_or_restored",
      "comparison_group",
      """
        case when new.moved <> old.moved and new.agreed is null
            and new.invoiced - old.invoiced = new.moved - old.moved then true
          else (new.invoiced <= old.invoiced or new.invoiced <= new.agreed)
            and (new.moved = old.moved or exists (select 1 from invoice_void where claim_id = new.claim_id))
        end
        """,
    ),

    db_rules.drop("only_agreed_work_is_invoiced_anew"),

    // A stored group carries nothing yet, so it has the excess that it had. An older build would
    // let a supplement clear one, so it must not start.
    db.step(
      "add_carried_excess",
      """
        alter table comparison_group
          add carried_excess usd not null default 0,
          add constraint excess_was_invoiced
            check (agreed is not null or carried_excess between 0 and invoiced)
        """,
    ).block_rollback(),
    db_rules.on_update(
      "no_revision_lowers_an_excess",
      "comparison_group",
      """
        new.version = old.version or new.is_replaced
          or greatest(new.carried_excess, new.invoiced - new.contractor)
            >= old.invoiced - coalesce(old.agreed, least(old.invoiced - old.carried_excess, old.contractor))
        """,
    ),

    // This is only asked of a new invoice, since a supplement or an offer may leave less support.
    db_rules.on_insert(
      "invoice_is_supported_less_excess",
      "invoice",
      """
        new.total <= 0 or (
          select sum(invoiced) <= sum(coalesce(agreed, least(invoiced - carried_excess, contractor)))
          from comparison_group where claim_id = new.claim_id)
        """,
    ),
    db_rules.drop("invoice_is_supported"),

    // A generated column would rewrite the table, which an older copy may still be using.
    db.step(
      "index_carried_excess",
      """
        create index concurrently if not exists overbilled_by_carried_excess
        on comparison_group ((invoiced - coalesce(agreed, least(invoiced - carried_excess, contractor))), id)
        where invoiced > coalesce(agreed, least(invoiced - carried_excess, contractor))
        """,
    ),
    db.step("drop_index_excess", "drop index concurrently if exists overbilled_by_excess"),

    // All of a replaced part's items have moved. For a part that has come back, nothing says when
    // it was gathered, so this takes the fewest of its earliest items that come to what it has
    // moved.
    db.step(
      "add_moved_through",
      "alter table comparison_group add moved_through bigint not null default 0",
    ).block_rollback(),
    db.step(
      "fill_moved_through",
      """
        update comparison_group g set moved_through = coalesce((
          select case when g.is_replaced then max(invoice_id)
            else min(invoice_id) filter (where so_far = -g.moved) end
          from (
            select i.invoice_id, sum(i.amount) over (order by i.invoice_id) as so_far
            from invoice_item i
            where i.group_id = g.id
              and not exists (select 1 from invoice_void v where v.invoice_id = i.invoice_id)) items), 0)
        where (g.is_replaced or g.moved <> 0)
          and (g.claim_id, g.area) in (select claim_id, part from area_part)
          and g.id in (select group_id from invoice_item)
        """,
    ),

    // From here on, money moves between groups only by a gathering or a void.
    db_rules.always(
      "invoiced_matches_its_items_and_mark",
      "comparison_group",
      """
        exists (
          select 1 from invoice_item i
          where i.group_id = comparison_group.id
            and not exists (select 1 from invoice_void v where v.invoice_id = i.invoice_id)
          having comparison_group.invoiced = comparison_group.moved + coalesce(sum(i.amount), 0)
            and (comparison_group.moved_through = 0 or comparison_group.invoiced
              = coalesce(sum(i.amount) filter (where i.invoice_id > comparison_group.moved_through), 0)))
        """,
    ),
    db_rules.drop("invoiced_matches_its_items_not_void"),
    db_rules.always(
      "moves_add_up_in_each_whole",
      "claim",
      """
        not exists (
          select 1 from comparison_group g cross join lateral (
            select max(a.whole) as whole from area_part a
            where a.claim_id = claim.id and a.part = g.area) p
          where g.claim_id = claim.id and (g.moved <> 0 or (g.is_replaced and g.invoiced <> 0))
          group by coalesce(p.whole, g.area), g.work
          having sum(g.moved) <> 0 or bool_or(g.is_replaced and g.invoiced <> 0)
            or bool_or(p.whole is not null and g.moved_through = 0))
        """,
    ),
    db_rules.drop("moves_add_up"),
    db_rules.on_update(
      "only_agreed_work_is_invoiced_or_gathered",
      "comparison_group",
      """
        case when new.is_replaced = old.is_replaced
          then new.moved_through = old.moved_through
            and (new.invoiced <= old.invoiced or new.invoiced <= new.agreed)
          else new.moved_through >= old.moved_through and new.agreed is null
            and new.invoiced - old.invoiced = new.moved - old.moved
        end
        """,
    ),
    db_rules.drop("only_agreed_work_is_invoiced_or_restored"),
    db_rules.on_insert(
      "gathered_work_is_not_agreed",
      "comparison_group",
      "new.moved = 0 or new.agreed is null",
    ),
  ]
}
