// Runs random days of work, and every short series of scans, through the server. It checks the
// rules against the tables as it goes, with queries that share nothing with the planner.
import json
import keys
import random { Rng }
import sql
import server/scenarios { Reply, TestClient, wait }
import server/test_db
import ./hours { Opening, Week }
import ./monday { book_across_kenya }
import ./offices { OfficeDetails }
import ./stations {
  add_worker, admin, bus_json, correct, kisumu, report_left, scan_off, scan_on, send, wait_until,
  with_server,
}

with scenarios
with Keys, keys.KeyChecks = stations.test_keys()

// Each booked stretch, each parcel's last scan, and each stay at an office, in Kenyan time. A stay
// begins as a bus arrives, or else at the last scan. It's overnight if it ends after `last_day`. If
// a parcel was rebooked on a bus that was overdue, that's taken to have arrived at the rebooking.
// An `opening` goes by an office's present hours, and a `shift` by those that it had at the time.
const rides: Sql = """
  with seen as (
    select distinct on (parcel_id) scan.*, coalesce(bus.status = 'scheduled', false) as is_aboard,
      coalesce(withdrawn_at, scan.at) at time zone interval '3 hours' as since
    from scan left join departure bus on bus.id = departure_id order by parcel_id, scan.id desc
  ), ride as (
    select booking.*, parcel.status, destination_id, bus.status as bus_status, allowance_grams,
      collect_at at time zone interval '3 hours' as collect_at,
      here.left_at as from_left_at, next.left_at as to_left_at,
      here.office_id as from_id, here.leaves_at at time zone interval '3 hours' as leaves,
      next.office_id as to_id, greatest(next.arrives_at, (
        select max(rebooking.at) from rebooking join seen using (parcel_id)
        where parcel_id = parcel.id and seen.departure_id = bus.id and rebooking.at >= seen.at
      )) at time zone interval '3 hours' as arrives,
      sum(booking.grams) over (partition by booking.departure_id, booking.position) as load,
      step = min(step) over (partition by parcel_id) as is_first,
      step = max(step) over (partition by parcel_id) as is_last
    from booking
    join parcel on parcel.id = parcel_id
    join departure bus on bus.id = departure_id
    join stop here using (departure_id, position)
    join stop next on next.departure_id = bus.id and next.position = here.position + 1
  ), stay as (
    select a.parcel_id, a.to_id as office_id, b.from_id as next_id, a.arrives as came, b.leaves as goes,
      true as came_by_bus, true as goes_by_bus, a.arrives::date as last_day
    from ride a join ride b on b.parcel_id = a.parcel_id and b.step = a.step + 1
    where (b.departure_id, b.position) <> (a.departure_id, a.position + 1)
    union all
    select parcel_id, to_id, destination_id, arrives, collect_at, true, false, arrives::date
    from ride where is_last and status = 'booked'
    union all
    select parcel_id, office_id, from_id, since, leaves, false, true, (now() at time zone interval '3 hours')::date
    from ride join seen using (parcel_id) where is_first and not is_aboard
  ), era as (
    select *, lag(ends) over (partition by office_id order by ends, id) as begins from (
      select id, office_id, to_jsonb(past_hours) as week, until at time zone interval '3 hours' as ends
      from past_hours
      union all select null, id, to_jsonb(office), null from office) weeks
  ), era_day as (
    select office_id, begins, ends, day + left(hours, 5)::interval as opens, day + right(hours, 5)::interval as closes
    from era, generate_series(timestamp '2027-03-01', '2027-03-31', '1 day') day,
      lateral (select week ->> to_char(day, 'dy')) today (hours)
    where hours is not null
  ), opening as (
    select office_id, opens, closes from era_day where ends is null
  ), shift as (
    select office_id, greatest(opens, begins) as opens, least(closes, ends) as closes from era_day
    where greatest(opens, begins) < least(closes, ends)
  )
  """

fn broken_rules() -> List<List<Text?>> {
  test_db.rows("""
    {rides}
    select 'overloaded', parcel_id from ride where load > allowance_grams
    union select 'on a withdrawn bus', parcel_id from ride where bus_status <> 'scheduled'
    union select 'waiting for a bus that has left', parcel_id from ride join seen using (parcel_id)
      where from_left_at is not null and ride.departure_id is distinct from seen.departure_id
    union select 'to come off where its bus has left', parcel_id from ride
      where to_left_at is not null and not exists (
        select from ride next where (next.parcel_id, next.step, next.departure_id, next.position)
          = (ride.parcel_id, ride.step + 1, ride.departure_id, ride.position + 1))
    union select 'promised with no space', id from parcel
      where status = 'booked' and not is_provisional and id not in (select parcel_id from ride)
    union select 'not from its last scan', parcel_id from ride join seen using (parcel_id)
      where is_first and (from_id <> office_id or (is_aboard and ride.departure_id <> seen.departure_id))
    union select 'arrived, or not, against its last scan', parcel.id
      from parcel join seen on parcel_id = parcel.id
      where (status = 'arrived') <> (kind = 'unloaded' and office_id = destination_id)
    union select 'handed over in the wrong town', parcel.id
      from parcel join seen on parcel_id = parcel.id
      where status = 'collected' and office_id <> destination_id
    union select 'holds spare space', parcel_id from ride join seen using (parcel_id)
      where status <> 'booked'
        and not (status = 'stranded' and is_aboard and ride.departure_id = seen.departure_id)
    union select 'goes on from another office', parcel_id from stay where office_id <> next_id
    union select 'unloaded at a closed office', parcel_id from stay where came_by_bus and not exists (
      select from opening where office_id = stay.office_id and opens <= came and came < closes)
    union select 'handed on by a closed office', parcel_id from stay where goes_by_bus and not exists (
      select from opening where office_id = stay.office_id and opens <= goes and goes < closes)
    union select 'collected from a closed office', parcel_id from stay where not goes_by_bus and not exists (
      select from shift where office_id = stay.office_id and opens <= goes and goes < closes)
    union select 'rushed', parcel_id from stay join office on office.id = office_id
      where (goes < came or handling_minutes * interval '1 minute' > (
        select coalesce(sum(least(closes, goes) - greatest(opens, came)), '0') from shift
        where office_id = stay.office_id and opens < goes and came < closes))
    union select 'left out overnight', parcel_id from stay join office on office.id = office_id
      where not has_storeroom and goes::date > last_day
    """)
}

// Each parcel's collection date and time, and its newest rebooking's id and times, unless it was
// canceled.
fn promises() -> List<List<Text?>> {
  test_db.rows("""
    select distinct on (parcel.id) parcel.id, (parcel.collect_at at time zone interval '3 hours')::date,
      parcel.collect_at, rebooking.id, was_collect_at, rebooking.collect_at
    from parcel left join rebooking on parcel_id = parcel.id
    where status <> 'canceled' order by parcel.id, rebooking.id desc
    """)
}

fn expect_new_dates_listed(before: [List<Text?>]) {
  for row in promises() {
    earlier = before.first_where(other => other[0] == row[0]) else continue
    [_, date, at, entry, listed_was_at, listed_at] = row else panic("it has six columns")
    [_, was_date, was_at, was_entry, ..] = earlier else panic("it has six columns")
    if date != was_date {
      expect entry != was_entry and listed_was_at == was_at and listed_at == at
    }
  }
}

// It leaves this many hours after midnight on Monday, and takes two hours over each stretch.
data Bus { offices: List<Int>, hour: Int }

fn random_bus(edit rng: Rng) -> Bus {
  var offices: List<Int> = [1, 2, 3, 4]
  rng.shuffle(edit offices)
  offices.truncate(2 + rng.below(2))
  Bus { offices, hour: 13 + rng.below(30) }
}

fn Bus.json(self, allowance_grams: Int) -> Text {
  times = List.filled_by(@offices.size, i => {
    hour = @hour + 2 * i
    "{(1 + hour / 24).zero_pad(2)} {(hour % 24).zero_pad(2)}:00"
  })

  var stops = List<(Int, Str)>()
  for i, office in @offices { stops.push((office, times[i])) }
  bus_json(allowance_grams, stops)
}

// Its hours differ from day to day, and it's closed on some.
fn random_office(edit rng: Rng, id: Int) -> Text {
  choices = ["00:00-24:00", "00:00-24:00", "04:00-23:00", "04:00-23:00", "08:00-18:00", "closed"]
  days = List.filled_by(7, _ => Opening.read(choices[rng.below(choices.size)]))
  [mon, tue, wed, thu, fri, sat, sun] = days else panic("a week has seven days")
  json.encode(OfficeDetails {
    name: "Office {id}",
    hours: Week { mon, tue, wed, thu, fri, sat, sun },
    handling_minutes: [0, 30, 30, 150][rng.below(4)],
    has_storeroom: rng.below(3) > 0,
  })
}

// Reports a stop at either end of a booked stretch, from 30 minutes early to 12 hours late.
fn report_due_bus(edit rng: Rng, conductor: TestClient) -> Reply {
  due = test_db.rows("""
    select stop.departure_id, stop.position from booking join stop
      on stop.departure_id = booking.departure_id and stop.position - booking.position in (0, 1)
    where left_at is null and leaves_at - now() between interval '-12 hours' and interval '30 minutes'
    order by 1, 2
    """)
  [some(bus), some(stop)] =
    (rng.choice(due) else ["1", "0"]).map(text => text?.to_int()) else panic("it has two numbers")
  report_left(conductor, bus, stop)
}

test "whatever the staff do, the stored bookings keep every rule" {
  set_time_limit(5m)
  seed = each(0..14)
  (has_reports, has_corrections) = (seed >= 8, seed >= 12)
  with_server(() => {
    var rng = random.new(u64(seed)), parcels: List<Int> = [0]
    for id in 1..=4 {
      expect admin().post("/offices", random_office(edit rng, id)).status() == 201
    }

    conductor = add_worker("conductor")
    clerks = List.filled_by(4, i => add_worker("clerk", i + 1))
    var buses = List.filled_by(20, _ => random_bus(edit rng))
    for bus in buses {
      expect admin().post("/departures", bus.json(3000)).status() == 201
    }

    for _ in 0..100 {
      (parcel, office, bus) =
        (parcels[rng.below(parcels.size)], 1 + rng.below(4), 1 + rng.below(20))
      shown = admin().get("/parcels/{parcel}")
      has_leg = shown.status() == 200 and shown.int_at("legs.size") > 0
      before = promises()
      reply = match rng.below(if has_corrections { 27 } else if has_reports { 22 } else { 17 }) {
        0..=2 if has_leg => scan_on(
          conductor,
          parcel,
          shown.int_at("legs.0.departure_id"),
          shown.int_at("legs.0.from_id"),
        )
        3 if has_leg => scan_off(conductor, parcel, shown.int_at("legs.0.to_id"))
        4 => scan_off(conductor, parcel, office)
        5 => admin().post("/departures/{bus}/breakdown", "")
        6 | 7 => {
          buses[bus - 1].hour += rng.below(5) - 1
          admin().put("/departures/{bus}", buses[bus - 1].json(rng.below(4000)))
        }
        8 => admin().put("/offices/{office}", random_office(edit rng, office))
        9 => admin()
          .post(if rng.below(2) == 0 { "/stranded/replan" } else { "/parcels/{parcel}/replan" }, "")
        10 => clerks[office - 1].post("/parcels/{parcel}/cancel", "")
        11 => clerks[office - 1].post("/parcels/{parcel}/collect", "")
        17..=21 => report_due_bus(edit rng, conductor)
        22..=26 if parcel != 0 =>
          correct(clerks[shown.int_at("origin_id") - 1], parcel, 1 + rng.below(3500))
        else => send(clerks[office - 1], 1 + rng.below(1500), 1 + (office + rng.below(3)) % 4)
      }

      if reply.status() == 201 { parcels.push(reply.int_at("id")) }
      expect reply.status() < 500 and broken_rules() == []
      expect_new_dates_listed(before)

      // Buses leave until the next evening, and can only be reported as they do.
      wait(1m * rng.below(if has_reports { 40 } else { 20 }))
    }

    expect admin().get("/rebookings").int_at("items.size") > 0
    expect test_db.rows("select 1 from stop where left_at is not null").is_empty() != has_reports
    expect test_db.rows("select 1 from rebooking where cause = 'weight_change'").is_empty()
      != has_corrections
  })
}

// Scans a parcel in at an office. With none, it's loaded onto its next bus, if it has one.
fn scan(conductor: TestClient, parcel: Int, office: Int?) {
  shown = admin().get("/parcels/{parcel}")
  if office is some(office_id) {
    reply = scan_off(conductor, parcel, office_id)
    expect reply.status() == 200
    if reply.text_at("status") != "arrived"
        and reply.json_at("collect_at") != shown.json_at("collect_at") {
      listed = admin().get("/rebookings")
      expect listed.int_at("items.0.parcel_id") == parcel
      expect listed.json_at("items.0.was_collect_at") == shown.json_at("collect_at")
      expect listed.json_at("items.0.collect_at") == reply.json_at("collect_at")
    }
  } else if shown.int_at("legs.size") > 0 {
    (bus, from) = (shown.int_at("legs.0.departure_id"), shown.int_at("legs.0.from_id"))
    expect scan_on(conductor, parcel, bus, from).status() == 200
  }
}

test "after any three scans, a parcel is planned from the last, and only handed over at its destination" {
  set_time_limit(5m)
  choices: List<Int?> = [none, 1, 2, 3, 4]
  first = choices[each(0..5)]
  with_server(() => {
    _ = book_across_kenya()
    conductor = add_worker("conductor")
    clerks = List.filled_by(4, i => add_worker("clerk", i + 1))
    parcels = List.filled_by(25, _ => send(clerks[0], 10, kisumu).int_at("id"))

    // Each parcel gets a different second and third scan. Buses leave between the rounds.
    for round, at in ["01 12:15", "01 13:15", "01 15:45"] {
      wait_until(at)
      before = promises()
      for i, parcel in parcels {
        scan(conductor, parcel, [first, choices[i / 5], choices[i % 5]][round])
      }

      expect broken_rules() == []
      expect_new_dates_listed(before)
      expect admin().post("/stranded/replan", "").int_at("rebooked.size") == 0
    }

    for i, parcel in parcels {
      office = choices[i % 5] else continue
      expect clerks[office - 1].post("/parcels/{parcel}/collect", "").status()
        == if office == kisumu { 200 } else { 409 }
    }

    expect broken_rules() == []
  })
}
