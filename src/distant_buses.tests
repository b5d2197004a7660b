// Buses that are at the edge of a look-ahead, of the 14 days that can be booked, or of the year
// that can be entered.
import json
import keys
import server/db
import server/scenarios { move_clock, wait }
import server/test_db
import ./departures { NewStop, Schedule }
import ./hours
import ./kenyan_time { Stamp, Time }
import ./look_ahead { look_aheads }
import ./search_model { time_of }
import ./stations {
  add_bus, add_offices, add_worker, admin, break_down, bus_json, held, kisumu, mombasa, nairobi,
  office_json, scan_off, send, stamp, voi, wait_until, with_server,
}
import ./tuesday {
  add_tuesdays_buses, book_in_mombasa, kisumu_bus, late_kisumu_bus, load_in_mombasa,
}

with scenarios
with Keys, keys.KeyChecks = stations.test_keys()

test "a new parcel is only booked if it can be collected within 336 hours" {
  with_server(() => {
    add_offices()
    _ = add_bus(50_000, [(mombasa, "16 07:00"), (nairobi, "16 13:00")])
    clerk = add_worker("clerk", mombasa)
    wait_until("02 13:29")
    refused = send(clerk, 4500, nairobi)
    expect refused.status() == 409 and refused.text_at("code") == "no_route"

    wait_until("02 13:30")
    expect send(clerk, 4500, nairobi).text_at("collect_at") == stamp("16 13:30")
  })
}

// It's 13:30, and the parcel has been in Nairobi for half an hour, booked on the Kisumu bus.
fn wait_in_nairobi(late_bus_day: Str?) -> Int {
  add_tuesdays_buses(late_bus_day)
  parcel = book_in_mombasa(kisumu)
  wait_until("02 13:00")
  expect scan_off(add_worker("conductor"), parcel, nairobi).status() == 200
  wait_until("02 13:30")
  parcel
}

test "a breakdown strands a parcel until its next bus would have it ready within 336 hours" {
  with_server(() => {
    parcel = wait_in_nairobi(late_bus_day: "22")
    expect break_down(kisumu_bus).json_at("rebooked.0.collect_at") == "null"
    expect admin().get("/rebookings").json_at("items.0.collect_at") == "null"
    expect admin().get("/parcels/{parcel}").text_at("status") == "stranded"
    expect held(late_kisumu_bus) == [0]

    wait_until("08 21:29")
    expect admin().post("/stranded/replan", "").int_at("rebooked.size") == 0

    wait_until("08 21:30")
    expect admin().post("/stranded/replan", "").text_at("rebooked.0.collect_at")
      == stamp("22 21:30")
    expect held(late_kisumu_bus) == [4500]
  })
}

test "a parcel keeps its own route however late that becomes, until a dispatcher replans it" {
  with_server(() => {
    // A bus on the 18th is sooner, but too far off for a new route.
    parcel = wait_in_nairobi(late_bus_day: if each(false, true) { "18" } else { none })
    moved = bus_json(50_000, [(nairobi, "22 14:00"), (kisumu, "22 19:00")])
    expect admin().put("/departures/{kisumu_bus}", moved).status() == 200
    expect admin().get("/rebookings").text_at("items.0.collect_at") == stamp("22 19:30")
    expect held(kisumu_bus) == [4500]

    wait_until("02 13:35")
    expect admin().post("/parcels/{parcel}/replan", "").json_at("rebooked.0.collect_at") == "null"
    expect held(kisumu_bus) == [0]
  })
}

test "an arrived parcel's time has no limit" {
  with_server(() => {
    parcel = load_in_mombasa(nairobi)
    wait_until("02 13:00")
    path = "/offices/{nairobi}"
    expect admin().put(path, office_json("Nairobi", true, "06:00-06:02")).status() == 200
    expect scan_off(add_worker("conductor"), parcel, nairobi).text_at("collect_at")
      == stamp("18 06:00")

    moved = admin().put(path, office_json("Nairobi", true, "07:00-07:02"))
    expect moved.text_at("rebooked.0.collect_at") == stamp("18 07:00")
  })
}

// Reading too much changes no answer, and only shows as time on a national timetable. So this adds
// a bus for each day of a year, which arrives before it leaves. Planning panics if it reads one.
fn add_unreadable_buses(first_leaves: Str) {
  first = Moment.from_seconds(hours.march(first_leaves))
  with db.Pool = db.new_pool(), db.Db = test_db.of_scene() {
    db.transaction(tx => tx.execute("""
      with bus as (
        insert into departure (bus, allowance_grams)
        select 'KDA 123A', 50000 from generate_series(14, 365) returning id
      ), days as (select id, row_number() over () - 1 as later from bus)
      insert into stop (departure_id, position, office_id, arrives_at, leaves_at)
      select id, position, 1 + position, at, at from days, generate_series(0, 1) position,
        lateral (select {first}::timestamptz + (24 * later - position) * interval '1 hour') due (at)
      """))
  }
}

test "a breakdown with 300 parcels, and each other search in vain, reads no bus past 336 hours" {
  set_time_limit(5m)
  with_server(() => {
    add_offices()
    ferry = add_bus(50_000, [(mombasa, "02 13:00"), (kisumu, "02 19:00")])
    next_ferry = bus_json(50_000, [(mombasa, "01 07:00"), (kisumu, "01 11:00")])
    expect admin().post("/departures", next_ferry.replace("2027", "2028")).status() == 201
    clerk = add_worker("clerk", mombasa)
    for _ in 0..300 { expect send(clerk, 100, kisumu).status() == 201 }
    add_unreadable_buses("16 06:01")

    wait_until("02 06:00")
    expect break_down(ferry).int_at("rebooked.size") == 300
    expect test_db.rows("select distinct status from parcel") == [["stranded"]]
    expect admin().get("/departures/{ferry}").text_at("status") == "broken_down"
    expect send(clerk, 100, kisumu).text_at("code") == "no_route"
    expect admin().post("/stranded/replan", "").int_at("rebooked.size") == 0
    expect scan_off(add_worker("conductor"), 1, nairobi).text_at("status") == "stranded"
  })
}

fn direct_bus_json(leaves_at: Time, arrives_at: Time, to: Int = voi) -> Text {
  stops: List<NewStop> = [
    NewStop { office_id: mombasa, arrives_at: none, leaves_at: Stamp { time: leaves_at } },
    NewStop { office_id: to, arrives_at: Stamp { time: arrives_at }, leaves_at: none },
  ]

  json.encode(Schedule { bus: "KDA 123A", allowance_grams: 1, stops })
}

// The random runs count in hours, so they'd miss a read of the timetable that stops just short.
test "a bus that leaves in a look-ahead's last seconds beats one that arrives as it ends" {
  now = time_of(13)
  horizon = now + each(look_aheads[1], look_aheads[2], look_aheads[3])
  with_server(() => {
    for name in ["Mombasa", "Voi"] {
      office = office_json(name, true, "00:00-24:00", handling_minutes: 0)
      expect admin().post("/offices", office).status() == 201
    }

    for bus in [direct_bus_json(now + 60, horizon), direct_bus_json(horizon - 2, horizon - 1)] {
      expect admin().post("/departures", bus).status() == 201
    }

    clerk = add_worker("clerk", mombasa)
    wait(Moment.from_seconds(now) + 10ms - Clock.now())
    expect send(clerk, 1, voi).text_at("collect_at") == Stamp { time: horizon - 1 }.text()
    expect Clock.now().seconds() == now
  })
}

test "a bus can't be entered, or delayed, to over 366 days ahead" {
  with_server(() => {
    add_offices()
    now = time_of(13)
    wait(Moment.from_seconds(now) + 10ms - Clock.now())
    last = now + 366 * 86_400
    added = admin().post("/departures", direct_bus_json(last - 60, last))
    expect added.text_at("stops.1.leaves_at") == Stamp { time: last }.text()

    too_far = direct_bus_json(last - 60, last + 1)
    expect admin().post("/departures", too_far).status() == 400
    expect admin().put("/departures/{added.int_at("id")}", too_far).status() == 400
  })
}

test "a bus that's as far ahead as can be entered is only booked once it's within 14 days" {
  with_server(() => {
    add_offices()
    leaves = 24 * 366 + 10
    bus = direct_bus_json(time_of(leaves), time_of(leaves + 2), to: kisumu)
    expect admin().post("/departures", bus).status() == 201
    clerk = add_worker("clerk", mombasa)
    expect send(clerk, 1, kisumu).text_at("code") == "no_route"

    move_clock(24h * 353)
    expect send(clerk, 1, kisumu).text_at("collect_at") == "2028-03-01T12:30:00+03:00"
  })
}
