// The tables, and the rules that the database itself keeps.
import server/db
import server/db_rules
import server/idempotency_sql

pub type Migrations {}

// At startup the server runs any of these that it hasn't run before. To change a table, add a step
// at the end, and never edit one that has run.
pub Migrations is db.Schema {
  steps = [
    // Another app has another id, so neither starts on the other's database.
    db.app_id("98f96854a6e9f65a"),
    idempotency_sql.create_table,
    db.step(
      "create_account",
      """
        create table account (
          id bigserial primary key,
          name text not null,
          role text not null,
          token_hash bytea unique);
        insert into account (name, role) values ('admin', 'admin')
        """,
    ),
    db.step(
      "create_office",
      """
        create table turn (id bigint primary key);
        insert into turn values (1);
        create table office (
          id bigserial primary key,
          name text not null unique,
          mon text, tue text, wed text, thu text, fri text, sat text, sun text,
          handling_minutes bigint not null,
          has_storeroom boolean not null);
        alter table account
          add office_id bigint references office,
          add constraint only_clerks_have_offices check ((role = 'clerk') = (office_id is not null))
        """,
    ),
    // A stop also stands for the stretch of road from it to the next one.
    db.step(
      "create_departure",
      """
        create table departure (
          id bigserial primary key,
          bus text not null,
          allowance_grams bigint not null,
          status text not null default 'scheduled',
          withdrawn_at timestamptz,
          check ((status = 'scheduled') = (withdrawn_at is null)));
        create table stop (
          departure_id bigint not null references departure,
          position bigint not null,
          office_id bigint not null references office,
          arrives_at timestamptz not null,
          leaves_at timestamptz not null check (leaves_at >= arrives_at),
          primary key (departure_id, position));
        create index stop_by_time on stop (leaves_at)
        """,
    ),
    // A booking is the space that one parcel holds on one stretch. `step` orders a parcel's.
    db.step(
      "create_parcel",
      """
        create table parcel (
          id bigserial primary key,
          grams bigint not null check (grams > 0),
          origin_id bigint not null references office,
          destination_id bigint not null references office,
          status text not null,
          collect_at timestamptz,
          unique (id, grams));
        create index parcel_by_status on parcel (status, id);
        create index parcel_by_destination on parcel (destination_id, status, id);
        create table scan (
          id bigserial primary key,
          parcel_id bigint not null references parcel,
          kind text not null,
          office_id bigint not null references office,
          departure_id bigint references departure,
          account_id bigint not null references account,
          at timestamptz not null,
          check ((kind = 'loaded') = (departure_id is not null)));
        create index scan_by_parcel on scan (parcel_id, id);
        create table booking (
          parcel_id bigint not null,
          step bigint not null,
          departure_id bigint not null,
          position bigint not null,
          grams bigint not null,
          primary key (parcel_id, step),
          unique (departure_id, position, parcel_id),
          foreign key (parcel_id, grams) references parcel (id, grams),
          foreign key (departure_id, position) references stop)
        """,
    ),
    db_rules.always(
      "within_allowance",
      "stop",
      """
        (select allowance_grams from departure where id = stop.departure_id) >= (
          select coalesce(sum(grams), 0) from booking
          where departure_id = stop.departure_id and position = stop.position)
        """,
    ),
    db.step(
      "create_rebooking",
      """
        alter table parcel add is_provisional boolean not null default false;
        create table rebooking (
          id bigserial primary key,
          parcel_id bigint not null references parcel,
          destination_id bigint not null references office,
          last_scan_office_id bigint not null references office,
          was_collect_at timestamptz,
          collect_at timestamptz,
          is_provisional boolean not null,
          cause text not null,
          departure_id bigint references departure,
          at timestamptz not null);
        create index rebooking_by_departure on rebooking (departure_id, id);
        create index rebooking_by_destination on rebooking (destination_id, id)
        """,
    ),
    db_rules.always(
      "withdrawn_bus_is_empty",
      "departure",
      "status = 'scheduled' or not exists (select 1 from booking where departure_id = departure.id)",
    ),
    // The next rule needs this. A migration can't run the planner, so these wait for a replan.
    db.step(
      "strand_false_arrivals",
      """
        with astray as (
          select parcel.id, destination_id, latest.office_id, collect_at
          from parcel
          cross join lateral (
            select office_id from scan where parcel_id = parcel.id order by id desc limit 1
          ) latest
          where status = 'arrived' and latest.office_id <> destination_id
        ), stranded as (
          update parcel set status = 'stranded', collect_at = null
          where id in (select id from astray)
        )
        insert into rebooking
          (parcel_id, destination_id, last_scan_office_id, was_collect_at, is_provisional, cause, at)
        select id, destination_id, office_id, collect_at, false, 'scan', now() from astray order by id
        """,
    ),
    db_rules.always(
      "arrived_at_destination",
      "parcel",
      """
        status <> 'arrived' or (
          select kind = 'unloaded' and office_id = parcel.destination_id from scan
          where parcel_id = parcel.id order by id desc limit 1)
        """,
    ),
    // The first admin's token can't be revoked, so one that was issued gets an account of its own.
    db.step(
      "move_first_admins_token",
      """
        with cleared as (
          update account set token_hash = null from account was
          where account.id = 1 and was.id = 1 and was.token_hash is not null
          returning was.name, was.role, was.token_hash
        )
        insert into account (name, role, token_hash) select * from cleared
        """,
    ),
    db.step("add_left_at", "alter table stop add left_at timestamptz"),
    // Only a parcel that's in the hold has space from a stop that's left, and any that has space up
    // to that stop rides on. As an `always` rule, this would be checked for each of a bus's stops
    // whenever a booking is written, which takes minutes on the largest.
    db_rules.on_update(
      "left_stop_is_passed",
      "stop",
      """
        new.left_at is null or (
          not exists (
            select 1 from booking
            where departure_id = new.departure_id and position = new.position
              and departure_id is distinct from (
                select departure_id from scan
                where parcel_id = booking.parcel_id order by id desc limit 1))
          and not exists (
            select 1 from booking came
            where departure_id = new.departure_id and position + 1 = new.position
              and not exists (
                select 1 from booking
                where departure_id = new.departure_id and position = new.position
                  and parcel_id = came.parcel_id)))
        """,
    ),
    db_rules.on_update(
      "stop_stays_left",
      "stop",
      "old.left_at is null or new.left_at is not distinct from old.left_at",
    ),
    // The hours that an office had until each change. Its first are taken to have always applied.
    db.step(
      "create_past_hours",
      """
        create table past_hours (
          id bigserial primary key,
          office_id bigint not null references office,
          mon text, tue text, wed text, thu text, fri text, sat text, sun text,
          until timestamptz not null);
        create index past_hours_by_time on past_hours (until)
        """,
    ),
    // How far reports have moved a stop's `leaves_at` from the one that a dispatcher last gave it.
    db.step(
      "add_reported_delay",
      "alter table stop add reported_delay interval not null default '0'",
    ),
  ]
}
