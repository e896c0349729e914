// The tables, and the rules that the database itself keeps.
import sql
import server/db
import server/db_rules
import server/idempotency_sql

const first_tasks: Sql = embed "first_tasks.sql"

pub type Migrations {}

// At startup the server runs any of these that it hasn't run before. To change a table, add a step
// at the end, and never edit one that has run.
pub Migrations is db.Schema {
  steps = [
    // Another app has another id, so neither starts on the other's database. Only change it if you
    // copy this project to begin a new app.
    db.app_id("338a17a41aa9aed1"),
    idempotency_sql.create_table,
    db.step(
      "create_account",
      """
        create table account (
          id bigserial primary key,
          name text not null,
          role text not null check (role in ('contractor', 'adjuster', 'supervisor')),
          token_hash bytea unique);
        insert into account (name, role) values ('admin', 'supervisor')
        """,
    ),
    db.step(
      "create_task",
      """
        create table task (
          code text primary key,
          name text not null,
          work text not null,
          dimension text not null,
          parts jsonb not null,
          unique (work, code))
        """,
    ),
    db_rules.on_update("task_is_final", "task", "false"),
    db.step("add_first_tasks", first_tasks),
    db.step(
      "create_claim",
      """
        create table claim (
          id bigserial primary key,
          number text not null unique,
          address text not null,
          adjuster_id bigint not null references account,
          contractor_id bigint not null references account,
          opened_at timestamptz not null default now(),
          check (adjuster_id <> contractor_id));
        create index claim_by_adjuster on claim (adjuster_id, id);
        create index claim_by_contractor on claim (contractor_id, id);
        create table area (
          claim_id bigint not null references claim,
          code text not null,
          name text not null,
          primary key (claim_id, code))
        """,
    ),
  ]
}
