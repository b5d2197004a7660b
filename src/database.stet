// The tables, and the rules that the database itself keeps.
import server/db
import server/idempotency_sql

pub type Migrations {}

// At startup the server runs any of these that it hasn't run before. To change a table, add a step
// at the end, and never edit one that has run.
pub Migrations is db.Schema {
  steps = [
    // Another app has another id, so neither starts on the other's database.
    db.app_id("98f96854a6e9f65a"),
    idempotency_sql.create_table,
    db.step(
      "create_account",
      """
        create table account (
          id bigserial primary key,
          name text not null,
          role text not null,
          token_hash bytea unique);
        insert into account (name, role) values ('admin', 'admin')
        """,
    ),
    db.step(
      "create_office",
      """
        create table turn (id bigint primary key);
        insert into turn values (1);
        create table office (
          id bigserial primary key,
          name text not null unique,
          mon text, tue text, wed text, thu text, fri text, sat text, sun text,
          handling_minutes bigint not null,
          has_storeroom boolean not null);
        alter table account
          add office_id bigint references office,
          add constraint only_clerks_have_offices check ((role = 'clerk') = (office_id is not null))
        """,
    ),
    // A stop also stands for the stretch of road from it to the next one.
    db.step(
      "create_departure",
      """
        create table departure (
          id bigserial primary key,
          bus text not null,
          allowance_grams bigint not null,
          status text not null default 'scheduled',
          withdrawn_at timestamptz,
          check ((status = 'scheduled') = (withdrawn_at is null)));
        create table stop (
          departure_id bigint not null references departure,
          position bigint not null,
          office_id bigint not null references office,
          arrives_at timestamptz not null,
          leaves_at timestamptz not null check (leaves_at >= arrives_at),
          primary key (departure_id, position));
        create index stop_by_time on stop (leaves_at)
        """,
    ),
  ]
}
