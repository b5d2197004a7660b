import json
import keys
import sql
import tasks
import server/db { Schema }
import server/scenarios { Reply, wait }
import server/test_db
import ./database
import ./main as server
import ./stations {
  add_bus, add_offices, add_worker, admin, bus_json, correct, held, is_quiet, is_refused, kisumu,
  mombasa, nairobi, office_json, report_left, scan_off, scan_on, send, stamp, voi, wait_until,
  with_server,
}
import ./tuesday { add_direct_bus, at, book, buses_of, clock, listed, load, rebooked, wait_for }

with scenarios
with Keys, keys.KeyChecks = stations.test_keys()

// Bus 1, which calls at Voi. `extra` goes into each of its stops.
fn first_bus_json(times: [Str; 4], allowance_grams: Int = 50_000, extra: Str = "") -> Text {
  """
    \{"bus":"KDA 123A","allowance_grams":{allowance_grams},"stops":[
      \{{extra}"office_id":{mombasa},"leaves_at":"{at(times[0])}"},
      \{{extra}"office_id":{voi},"arrives_at":"{at(times[1])}","leaves_at":"{at(times[2])}"},
      \{{extra}"office_id":{nairobi},"arrives_at":"{at(times[3])}"}]}
    """
}

const on_time: [Str; 4] = ["07:00", "09:00", "09:10", "13:00"]
const an_hour_later: [Str; 4] = ["08:00", "10:00", "10:10", "14:00"]

// Adds four offices, all with storerooms, and buses 1 to 5. It's then 06:00.
fn set_up(has_bus_5: Bool = true) {
  add_offices(voi_has_storeroom: true)
  expect admin().post("/departures", first_bus_json(on_time)).int_at("id") == 1
  _ = add_direct_bus(nairobi, "14:00", kisumu, "19:00")
  _ = add_direct_bus(nairobi, "16:00", kisumu, "21:00")
  _ = add_direct_bus(mombasa, "09:00", nairobi, "15:00")
  if has_bus_5 { _ = add_direct_bus(nairobi, "15:00", voi, "19:00") }
  wait_for("06:00")
}

fn report(stop: Int, bus: Int = 1) -> Reply { report_left(add_worker("conductor"), bus, stop) }

// One of the times of each of bus 1's stops.
fn times(name: Str) -> List<Text> {
  shown = admin().get("/departures/1")
  List.filled_by(3, stop => clock(shown.json_at("stops.{stop}.{name}")))
}

test "a report marks its stop, and each earlier one that wasn't reported" {
  with_server(() => {
    set_up()
    expect times("left_at") == ["null", "null", "null"]
    is_first_reported = each(true, false)
    if is_first_reported {
      wait_for("07:10")
      expect is_quiet(report(0)) and times("left_at") == ["07:10", "null", "null"]
    }

    wait_for("09:10")
    expect is_quiet(report(1))
    expect times("left_at") == [if is_first_reported { "07:10" } else { "09:10" }, "09:10", "null"]
    expect admin().get("/departures").text_at("items.0.stops.1.left_at") == at("09:10")
    expect admin().get("/departures/2").json_at("stops.0.left_at") == "null"
  })
}

test "a report is checked for its stop, then the bus's status, then a repeat, and then its time" {
  with_server(() => {
    set_up()
    expect report_left(add_worker("clerk", mombasa), 1, 0).status() == 403
    expect report(0, bus: 9).status() == 404
    expect admin().post("/departures/1/left", "\{}").status() == 400
    for stop in [2, 3, -1, Int.max_value(), Int.min_value()] { expect report(stop).status() == 400 }

    expect admin().post("/departures/4/cancel", "").status() == 200
    expect report(1, bus: 4).status() == 400 and is_refused(report(0, bus: 4), "wrong_status")
    expect times("left_at") == ["null", "null", "null"]

    wait_for("07:00")
    expect is_quiet(report(0))
    wait_for("20:00")
    expect is_quiet(report(0)) and times("left_at") == ["07:00", "null", "null"]
    expect admin().post("/departures/1/breakdown", "").status() == 200
    expect is_refused(report(0), "wrong_status")
  })
}

test "a report is taken from 30 minutes before the stop's time until 12 hours after it" {
  with_server(() => {
    set_up()
    (time, seconds, is_taken) = each(
      ("06:29", 0, false),
      ("06:29", 59, false),
      ("06:30", 0, true),
      ("19:00", 0, true),
      ("19:00", 1, false),
      ("19:01", 0, false),
    )

    wait_for(time)
    wait(1s * seconds)
    expect if is_taken { is_quiet(report(0)) } else { is_refused(report(0), "wrong_time") }
    expect times("left_at") == [if is_taken { time } else { "null" }, "null", "null"]
  })
}

test "a report that's over 10 minutes late moves the bus's later times by the whole difference" {
  with_server(() => {
    set_up()
    (stop, time, arrives, leaves) = each(
      (0, "06:30", "07:00 09:00 13:00", "07:00 09:10 13:00"),
      (0, "07:10", "07:00 09:00 13:00", "07:00 09:10 13:00"),
      (0, "07:11", "07:00 09:11 13:11", "07:11 09:21 13:11"),
      (1, "09:21", "07:00 09:00 13:11", "07:00 09:21 13:11"),
    )

    wait_for(time)
    expect is_quiet(report(stop))
    expect times("arrives_at").join(" ") == arrives and times("leaves_at").join(" ") == leaves
    expect admin().get("/departures/4").text_at("stops.1.arrives_at") == at("15:00")
  })
}

test "a report delays a bus by as little as 601 seconds, and by as much as 12 hours" {
  with_server(() => {
    set_up()
    (seconds, due) = each((601, "2027-03-02T13:10:01+03:00"), (43_200, stamp("03 01:00")))
    wait_for("07:00")
    wait(1s * seconds)
    expect is_quiet(report(0))
    expect admin().get("/departures/1").text_at("stops.2.arrives_at") == due
  })
}

// The only bus was to leave Voi at 11:00, with one parcel. It has left Mombasa an hour late.
fn leave_an_hour_late() {
  add_offices()
  expect admin().post("/departures", first_bus_json(["07:00", "10:55", "11:00", "15:00"])).status()
    == 201
  wait_for("06:00")
  _ = book(from: voi, to: nairobi)
  wait_for("08:00")
  expect rebooked(report(0)) == ["1 departure_change 15:30 16:30"]
  expect times("leaves_at") == ["08:00", "12:00", "16:00"]
}

test "a bus that makes up time is reported from 30 minutes before the time that it was given" {
  with_server(() => {
    leave_an_hour_late()
    wait_for("10:29")
    expect is_refused(report(1), "wrong_time")

    wait_for(each("10:30", "11:15"))
    expect rebooked(report(1)) == ["1 missed_bus 16:30 null"]
    expect times("arrives_at") == ["07:00", "11:55", "16:00"]
    expect times("leaves_at") == ["08:00", "12:00", "16:00"]

    wait_for("11:20")
    expect is_refused(send(add_worker("clerk", voi), 4500, nairobi), "no_route")
  })
}

test "a dispatcher's new time for a stop replaces the one that it was given" {
  with_server(() => {
    leave_an_hour_late()
    wait_for("09:00")
    expect is_quiet(admin()
      .put("/departures/1", first_bus_json(["08:00", "11:55", "12:30", "16:00"])))
    wait_for("11:59")
    expect is_refused(report(1), "wrong_time")
    wait_for("12:00")
    expect report(1).status() == 200
  })
}

test "sending a stop's present time again doesn't give it that time" {
  with_server(() => {
    leave_an_hour_late()
    wait_for("09:00")
    stops = admin().get("/departures/1").json_at("stops")
    renamed = "\{\"bus\":\"KDB 456B\",\"allowance_grams\":50000,\"stops\":{stops}}"
    expect is_quiet(admin().put("/departures/1", renamed))
    wait_for("11:15")
    expect report(1).status() == 200
  })
}

test "two conductors' reports at once delay a bus once, and rebook a connection that it breaks" {
  with_server(() => {
    set_up()
    parcel = book()
    load(parcel)
    conductors = [add_worker("conductor"), add_worker("conductor")]
    late = each(30, 31)
    wait_for("07:{late}")
    replies = tasks.map_index(2, i => report_left(conductors[i], 1, 0))
    expect times("leaves_at") == ["07:{late}", "09:{late + 10}", "13:{late}"]
    expect times("arrives_at") == ["07:00", "09:{late}", "13:{late}"]

    entries = replies.flat_map(reply => rebooked(reply))
    expect admin().get("/rebookings").int_at("items.size") == entries.size
    if late == 30 {
      expect entries == [] and buses_of(parcel) == [1, 2]
    } else {
      expect entries == ["1 departure_change 19:30 21:30"]
      expect buses_of(parcel) == [1, 3] and held(2) == [0]
    }
  })
}

test "only a report that delays a bus replans a stranded parcel that's on it" {
  with_server(() => {
    set_up()
    load(book())
    for bus in [2, 3] {
      expect admin().post("/departures/{bus}/cancel", "").status() == 200
    }

    _ = add_direct_bus(nairobi, "17:00", kisumu, "20:00")

    (time, entries) = each(("07:10", List<Text>()), ("07:11", ["1 departure_change null 20:30"]))
    wait_for(time)
    expect rebooked(report(0)) == entries
  })
}

test "a change to a bus's times ignores left_at, and a new bus can't have one" {
  with_server(() => {
    set_up()
    wait_for("06:30")
    expect is_quiet(report(0))
    for value in ["null", json.quote(at("06:45")), `"soon"`] {
      body = first_bus_json(an_hour_later, extra: "\"left_at\":{value},")
      expect is_quiet(admin().put("/departures/1", body))
      expect times("left_at") == ["06:30", "null", "null"]
      expect times("leaves_at") == ["08:00", "10:10", "14:00"]
      expect admin().post("/departures", body).status() == if value == "null" { 201 } else { 400 }
    }
  })
}

test "a new parcel isn't booked onto a bus that has left early, even once its times are changed" {
  with_server(() => {
    set_up()
    wait_for("06:30")
    expect is_quiet(report(0))
    first = book(to: nairobi)
    expect buses_of(first) == [4]
    expect admin().get("/parcels/{first}").text_at("collect_at") == at("15:30")

    expect is_quiet(admin().put("/departures/1", first_bus_json(an_hour_later)))
    expect buses_of(book(to: nairobi)) == [4] and buses_of(book(from: voi, to: nairobi)) == [1]
  })
}

test "a parcel that's aboard isn't replanned to get off at a stop that its bus has left" {
  with_server(() => {
    set_up()
    parcel = book(to: nairobi)
    load(parcel)
    wait_for("08:45")
    is_reported = each(true, false)
    if is_reported { expect is_quiet(report(1)) }
    relief = add_direct_bus(voi, "09:30", nairobi, "12:00")

    wait_for("08:50")
    reply = admin().post("/parcels/{parcel}/replan", "")
    if is_reported {
      expect is_quiet(reply) and buses_of(parcel) == [1]
    } else {
      expect reply.text_at("rebooked.0.collect_at") == at("12:30")
      expect buses_of(parcel) == [1, relief]
    }
  })
}

test "a parcel that's scanned in where its bus has left early doesn't keep that bus" {
  with_server(() => {
    set_up()
    parcel = book(to: nairobi)
    load(parcel, "06:20")
    wait_for("06:30")
    expect is_quiet(report(0))
    expect scan_off(add_worker("conductor"), parcel, mombasa).text_at("collect_at") == at("15:30")
    expect held(1) == [0, 0]
  })
}

test "a parcel whose route calls twice at an office goes on by the bus that hasn't left" {
  with_server(() => {
    // With no storeroom, the parcel is booked to spend the night in a bus.
    add_offices()
    night_bus = add_bus(5000, [(voi, "01 15:00"), (nairobi, "01 23:00"), (voi, "02 07:00")])
    onward = add_direct_bus(voi, "09:00", kisumu, "15:00")
    parcel = book(from: voi)
    conductor = add_worker("conductor")
    expect scan_on(conductor, parcel, night_bus, voi).status() == 200
    wait_until("01 14:30")
    expect is_quiet(report(0, night_bus))

    // Once Voi has a storeroom, what's left of its plan stands, though another bus is sooner.
    expect is_quiet(admin().put("/offices/{voi}", office_json("Voi", true)))
    _ = add_direct_bus(voi, "08:00", kisumu, "14:00")
    expect scan_off(conductor, parcel, voi).status() == 200 and buses_of(parcel) == [onward]
  })
}

test "a parcel that wasn't loaded has missed its bus, and is rebooked just once" {
  with_server(() => {
    set_up()
    (loaded, behind) = (book(), book())
    load(loaded)
    wait_for("07:10")
    expect rebooked(report(0)) == ["2 missed_bus 19:30 21:30"]
    expect buses_of(loaded) == [1, 2] and buses_of(behind) == [4, 3]
    expect is_refused(scan_on(add_worker("conductor"), behind, 1, mombasa), "not_booked")

    for time in ["08:00", "20:00"] {
      wait_for(time)
      expect is_quiet(report(0)) and admin().get("/rebookings").int_at("items.size") == 1
      expect times("left_at") == ["07:10", "null", "null"]
      expect times("leaves_at") == ["07:00", "09:10", "13:00"]
      expect held(1) == [4500, 4500] and held(2) == [4500]
    }
  })
}

test "a parcel that's still on an earlier bus has missed its connection" {
  with_server(() => {
    set_up()
    parcel = book()
    load(parcel)
    wait_for("14:00")
    expect rebooked(report_left(add_worker("dispatcher"), 2, 0), bus: 2)
      == ["1 missed_bus 19:30 21:30"]
    expect buses_of(parcel) == [1, 3] and held(1) == [4500, 4500] and held(2) == [0]
  })
}

test "a parcel that has missed its connection may still use its own overdue bus" {
  with_server(() => {
    set_up()
    connection = add_direct_bus(voi, "09:30", kisumu, "12:00")
    parcel = book()
    expect buses_of(parcel) == [1, connection]
    wait_for("09:00")
    expect rebooked(report(0, connection), connection) == ["1 missed_bus 12:30 19:30"]
    expect buses_of(parcel) == [1, 2]
  })
}

test "a report moves the parcels at each stop that it covers, but none that's waiting further on" {
  with_server(() => {
    set_up()
    _ = (book(to: nairobi), book(from: voi, to: nairobi))
    (stop, time, entries, grams) = each(
      (0, "07:00", "1 missed_bus 13:30 15:30", 4500),
      (1, "09:10", "1 missed_bus 13:30 null, 2 missed_bus 13:30 null", 0),
    )

    wait_for(time)
    expect rebooked(report(stop)).join(", ") == entries and held(1) == [0, grams]
  })
}

test "a late report's parcels move in one rebooking, oldest first, whatever their causes" {
  with_server(() => {
    // The last bus to Kisumu only has room for one of them.
    set_up()
    small_bus = bus_json(4500, [(nairobi, "02 16:00"), (kisumu, "02 21:00")])
    expect is_quiet(admin().put("/departures/3", small_bus))
    _ = (book(), book())
    (aboard, entries) = each(
      (1, "1 departure_change 19:30 21:30, 2 missed_bus 19:30 null"),
      (2, "1 missed_bus 19:30 21:30, 2 departure_change 19:30 null"),
    )

    load(aboard)
    wait_for("08:00")
    expect rebooked(report(0)).join(", ") == entries
  })
}

test "of a scan onto a bus and a report at once, the parcel is either aboard or rebooked" {
  with_server(() => {
    set_up()
    (parcel, conductor) = (book(to: nairobi), add_worker("conductor"))
    wait_for("07:00")
    scan_turn = each(0..2)
    statuses = tasks.map_index(2, i => if i == scan_turn {
      scan_on(conductor, parcel, 1, mombasa).status()
    } else {
      report_left(conductor, 1, 0).status()
    })

    expect statuses[1 - scan_turn] == 200
    expect (
      statuses[scan_turn],
      buses_of(parcel)[0],
      admin().get("/rebookings").int_at("items.size"),
    ) is (200, 1, 0) | (409, 4, 1)
  })
}

// The parcels that bus 1's manifest has under this heading at each stop.
fn manifest(heading: Str) -> List<List<Int>> {
  shown = admin().get("/departures/1/manifest")
  List.filled_by(3, stop => {
    path = "stops.{stop}.{heading}"
    List.filled_by(shown.int_at("{path}.size"), i => shown.int_at("{path}.{i}.parcel_id"))
  })
}

test "a parcel that wasn't scanned off is carried on to the next stop, and replanned from there" {
  with_server(() => {
    has_bus_5 = each(true, false)
    set_up(has_bus_5)
    parcel = book(to: voi)
    load(parcel)
    wait_for("09:10")
    expect rebooked(report(1))
      == ["1 carried_past 09:30 {if has_bus_5 { "19:30" } else { "null" }}"]
    expect times("left_at") == ["09:10", "09:10", "null"]
    expect buses_of(parcel) == if has_bus_5 { [1, 5] } else { [1] }
    expect manifest("unload") == [[], [], [parcel]] and held(1) == [4500, 4500]

    // It had come off after all.
    expect scan_off(add_worker("clerk", voi), parcel, voi).text_at("status") == "arrived"
    expect held(1) == [0, 0]
  })
}

test "a report is refused if what's aboard wouldn't fit, until something is scanned off" {
  with_server(() => {
    set_up()
    parcel = book(to: voi)
    load(parcel)
    wait_for("08:00")
    load(book(45_501, from: voi, to: nairobi), "09:05", office: voi)

    // The second of these would also have delayed the bus.
    time = each("09:10", "09:30")
    wait_for(time)
    refused = report(1)
    expect is_refused(refused, "already_aboard")
      and refused.text_at("error").contains("scanned off")
    expect times("left_at") == ["null", "null", "null"] and held(1) == [4500, 45_501]
    expect times("leaves_at") == ["07:00", "09:10", "13:00"]
    expect admin().get("/rebookings").int_at("items.size") == 0

    expect scan_off(add_worker("conductor"), parcel, voi).status() == 200
    expect rebooked(report(1)).join("")
      == if time == "09:10" { "" } else { "2 departure_change 13:30 13:50" }
  })
}

test "an allowance, a correction and a report each say in their own words that too much is aboard" {
  with_server(() => {
    add_offices(voi_has_storeroom: true)
    expect admin().post("/departures", first_bus_json(on_time)).status() == 201
    wait_for("06:00")
    (first, second) = (book(30_000, to: voi), book(30_000, from: voi, to: nairobi))
    load(first)
    load(second, "09:05", office: voi)

    for (reply, words) in [
      (
        admin().put("/departures/1", first_bus_json(on_time, 29_999)),
        "More than that is already aboard.",
      ),
      (
        correct(add_worker("clerk", mombasa), first, 50_001),
        "At that weight, what's aboard its bus is over the allowance.",
      ),
      (report(1), "With the parcels that weren't scanned off, the bus is over its allowance."),
    ] {
      expect is_refused(reply, "already_aboard") and reply.text_at("error") == words
    }

    expect listed() == []
  })
}

test "a carried parcel may fill the hold, and one that missed the bus doesn't count" {
  with_server(() => {
    set_up()
    parcel = book(to: voi)
    load(parcel)
    wait_for("08:00")
    (grams, is_loaded) = each((45_500, true), (45_501, false))
    other = book(grams, from: voi, to: nairobi)
    if is_loaded { load(other, "09:05", office: voi) }

    wait_for("09:10")
    entries = rebooked(report(1))
    expect entries[0] == "1 carried_past 09:30 19:30" and buses_of(parcel) == [1, 5]
    if is_loaded {
      expect entries.size == 1 and held(1) == [4500, 50_000]
    } else {
      expect entries[1..] == ["2 missed_bus 13:30 null"] and held(1) == [4500, 4500]
    }
  })
}

test "a stranded parcel is carried past too, and isn't unloaded at a closed office" {
  with_server(() => {
    set_up(has_bus_5: false)
    parcel = book(to: voi)
    load(parcel)
    for (office, name) in [(voi, "Voi"), (nairobi, "Nairobi")] {
      expect admin().put("/offices/{office}", office_json(name, true, "14:00-22:00")).status()
        == 200
    }

    wait_for("09:10")
    expect rebooked(report(1)) == ["1 carried_past null null"] and held(1) == [4500, 4500]
    expect manifest("unload") == [[], [], []] and manifest("ask_dispatcher") == [[], [], [parcel]]
  })
}

test "a parcel that's carried to its destination is listed, even for the time that it had" {
  with_server(() => {
    set_up()
    shortcut = add_direct_bus(voi, "09:30", nairobi, "12:00")
    parcel = book(to: nairobi)
    load(parcel)
    expect buses_of(parcel) == [1, shortcut]
    sooner = first_bus_json(["07:00", "09:00", "09:10", "12:00"])
    expect is_quiet(admin().put("/departures/1", sooner))

    wait_for("08:45")
    expect rebooked(report(1)) == ["1 carried_past 12:30 12:30"]
    expect buses_of(parcel) == [1] and held(shortcut) == [0]
  })
}

test "a parcel that was to board the same bus again is carried past its first stop, and listed once" {
  with_server(() => {
    // The slow bus is full from Voi to Nairobi, so the parcel is booked to overtake it there.
    add_offices()
    stops = [(mombasa, "02 07:00"), (voi, "02 09:00"), (nairobi, "02 15:00"), (kisumu, "02 19:00")]
    slow = add_bus(5000, stops)
    wait_for("06:00")
    blocker = book(from: voi, to: nairobi)
    fast = add_direct_bus(voi, "10:00", nairobi, "14:00")
    parcel = book()
    expect buses_of(blocker) == [slow] and buses_of(parcel) == [slow, fast, slow]

    load(parcel)
    wait_for("15:30")
    expect rebooked(report(2)) == ["1 missed_bus 15:30 null", "2 carried_past 19:30 20:00"]
    expect held(slow) == [4500, 4500, 4500] and held(fast) == [0]
  })
}

test "whatever fails, a report is saved whole, and takes effect once" {
  set_time_limit(5m)
  with_server(() => {
    set_up()
    (carried, _) = (book(to: voi), book(to: nairobi))
    load(carried)
    conductor = add_worker("conductor")
    wait_for("09:30")
    _ = simulate(() => report_left(conductor, 1, 1))
    expect report_left(conductor, 1, 1).status() == 200

    shown = admin().get("/departures/1")
    expect shown.text_at("stops.1.leaves_at") == shown.text_at("stops.1.left_at")
    expect test_db.rows("select parcel_id, cause from rebooking order by id")
      == [["1", "carried_past"], ["2", "missed_bus"]]
    expect held(1) == [4500, 4500] and held(5) == [4500]
  })
}

fn mark_left(position: Int) {
  db.transaction(
    tx => tx.execute(
      "update stop set left_at = now() where departure_id = 1 and position = {position}"
    )
  )
}

test "the database itself refuses to have a stop left if a parcel is to get on or off there" {
  with_server(() => {
    set_up()
    parcel = book(to: voi)
    with db.Pool = db.new_pool(), db.Db = test_db.of_scene() {
      expect mark_left(0) fails _
      load(parcel)
      mark_left(0)
      expect mark_left(1) fails _

      // Nor can a report be changed or undone.
      wait_for("07:00")
      expect mark_left(0) fails _
      expect db.transaction(tx => tx.execute("update stop set left_at = null")) fails _
    }
  })
}

// A parcel for Nairobi that's waiting for its bus, as it was stored before there were reports.
const old_rows: Sql = """
  insert into office (name, tue, handling_minutes, has_storeroom)
  select name, '06:00-22:00', 30, true from unnest(array['Mombasa', 'Voi', 'Nairobi']) name;
  insert into departure (bus, allowance_grams) values ('KDA 123A', 50000);
  insert into stop select 1, position, position + 1, at, at from generate_series(0, 2) position,
    lateral (select timestamptz '2027-03-02 07:00+03' + position * interval '3 hours') due (at);
  insert into parcel (grams, origin_id, destination_id, status, collect_at)
  values (4500, 1, 3, 'booked', '2027-03-02 13:30+03');
  insert into scan (parcel_id, kind, office_id, account_id, at)
  values (1, 'accepted', 1, 1, '2027-03-01 10:30+03');
  insert into booking values (1, 0, 1, 0, 4500), (1, 1, 1, 1, 4500)
  """

test "a bus that's already stored has left no stop, and can be reported" {
  test_db.run(server.main, database.Migrations.steps[..12], inserts: [old_rows], () => {
    wait_for("07:05")
    expect times("left_at") == ["null", "null", "null"]
    expect scan_on(add_worker("conductor"), 1, 1, mombasa).text_at("collect_at") == at("13:30")
    expect is_quiet(report(0)) and times("left_at") == ["07:05", "null", "null"]
  })
}

test "a stop that's already stored was given the time that it has" {
  test_db.run(server.main, database.Migrations.steps[..12], inserts: [old_rows], () => {
    wait_for("08:00")
    expect report(0).status() == 200 and times("leaves_at") == ["08:00", "11:00", "14:00"]
    wait_for("09:29")
    expect is_refused(report(1), "wrong_time")
    wait_for("09:30")
    expect is_quiet(report(1))
  })
}
