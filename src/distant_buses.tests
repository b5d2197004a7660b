// Parcels whose next bus is about 14 days away, or further.
import keys
import server/db
import server/scenarios
import server/test_db
import ./hours
import ./stations {
  add_bus, add_offices, add_worker, admin, break_down, bus_json, held, kisumu, mombasa, nairobi,
  office_json, scan_off, send, stamp, wait_until, with_server,
}
import ./tuesday {
  add_tuesdays_buses, book_in_mombasa, kisumu_bus, late_kisumu_bus, load_in_mombasa,
}

with scenarios
with Keys, keys.KeyChecks = stations.test_keys()

test "a new parcel is only booked if it can be collected within 336 hours" {
  with_server(() => {
    add_offices()
    _ = add_bus(50_000, [(mombasa, "16 07:00"), (nairobi, "16 13:00")])
    clerk = add_worker("clerk", mombasa)
    wait_until("02 13:29")
    refused = send(clerk, 4500, nairobi)
    expect refused.status() == 409 and refused.text_at("code") == "no_route"

    wait_until("02 13:30")
    expect send(clerk, 4500, nairobi).text_at("collect_at") == stamp("16 13:30")
  })
}

// It's 13:30, and the parcel has been in Nairobi for half an hour, booked on the Kisumu bus.
fn wait_in_nairobi(late_bus_day: Str?) -> Int {
  add_tuesdays_buses(late_bus_day)
  parcel = book_in_mombasa(kisumu)
  wait_until("02 13:00")
  expect scan_off(add_worker("conductor"), parcel, nairobi).status() == 200
  wait_until("02 13:30")
  parcel
}

test "a breakdown strands a parcel until its next bus would have it ready within 336 hours" {
  with_server(() => {
    parcel = wait_in_nairobi(late_bus_day: "22")
    expect break_down(kisumu_bus).json_at("rebooked.0.collect_at") == "null"
    expect admin().get("/rebookings").json_at("items.0.collect_at") == "null"
    expect admin().get("/parcels/{parcel}").text_at("status") == "stranded"
    expect held(late_kisumu_bus) == [0]

    wait_until("08 21:29")
    expect admin().post("/stranded/replan", "").int_at("rebooked.size") == 0

    wait_until("08 21:30")
    expect admin().post("/stranded/replan", "").text_at("rebooked.0.collect_at")
      == stamp("22 21:30")
    expect held(late_kisumu_bus) == [4500]
  })
}

test "a parcel keeps its own route however late that becomes, until a dispatcher replans it" {
  with_server(() => {
    // A bus on the 18th is sooner, but too far off for a new route.
    parcel = wait_in_nairobi(late_bus_day: if each(false, true) { "18" } else { none })
    moved = bus_json(50_000, [(nairobi, "22 14:00"), (kisumu, "22 19:00")])
    expect admin().put("/departures/{kisumu_bus}", moved).status() == 200
    expect admin().get("/rebookings").text_at("items.0.collect_at") == stamp("22 19:30")
    expect held(kisumu_bus) == [4500]

    wait_until("02 13:35")
    expect admin().post("/parcels/{parcel}/replan", "").json_at("rebooked.0.collect_at") == "null"
    expect held(kisumu_bus) == [0]
  })
}

test "an arrived parcel's time has no limit" {
  with_server(() => {
    parcel = load_in_mombasa(nairobi)
    wait_until("02 13:00")
    path = "/offices/{nairobi}"
    expect admin().put(path, office_json("Nairobi", true, "06:00-06:02")).status() == 200
    expect scan_off(add_worker("conductor"), parcel, nairobi).text_at("collect_at")
      == stamp("18 06:00")

    moved = admin().put(path, office_json("Nairobi", true, "07:00-07:02"))
    expect moved.text_at("rebooked.0.collect_at") == stamp("18 07:00")
  })
}

// Reading too much changes no answer, and only shows as time on a national timetable. So this adds
// a bus for each day of a year, which arrives before it leaves. Planning panics if it reads one.
fn add_unreadable_buses(first_leaves: Str) {
  first = Moment.from_seconds(hours.march(first_leaves))
  with db.Pool = db.new_pool(), db.Db = test_db.of_scene() {
    db.transaction(tx => tx.execute("""
      with bus as (
        insert into departure (bus, allowance_grams)
        select 'KDA 123A', 50000 from generate_series(14, 365) returning id
      ), days as (select id, row_number() over () - 1 as later from bus)
      insert into stop (departure_id, position, office_id, arrives_at, leaves_at)
      select id, position, 1 + position, at, at from days, generate_series(0, 1) position,
        lateral (select {first}::timestamptz + (24 * later - position) * interval '1 hour') due (at)
      """))
  }
}

test "a breakdown with 300 parcels, and each other search in vain, reads no bus past 336 hours" {
  set_time_limit(5m)
  with_server(() => {
    add_offices()
    ferry = add_bus(50_000, [(mombasa, "02 13:00"), (kisumu, "02 19:00")])
    next_ferry = bus_json(50_000, [(mombasa, "01 07:00"), (kisumu, "01 11:00")])
    expect admin().post("/departures", next_ferry.replace("2027", "2028")).status() == 201
    clerk = add_worker("clerk", mombasa)
    for _ in 0..300 { expect send(clerk, 100, kisumu).status() == 201 }
    add_unreadable_buses("16 06:01")

    wait_until("02 06:00")
    expect break_down(ferry).int_at("rebooked.size") == 300
    expect test_db.rows("select distinct status from parcel") == [["stranded"]]
    expect admin().get("/departures/{ferry}").text_at("status") == "broken_down"
    expect send(clerk, 100, kisumu).text_at("code") == "no_route"
    expect admin().post("/stranded/replan", "").int_at("rebooked.size") == 0
    expect scan_off(add_worker("conductor"), 1, nairobi).text_at("status") == "stranded"
  })
}
