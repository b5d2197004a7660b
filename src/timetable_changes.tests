import json
import keys
import server/scenarios { Reply, wait }
import ./monday { book_across_kenya, coast_bus, lake_bus, late_lake_bus }
import ./stations {
  add_bus, add_offices, add_worker, admin, bus_json, held, kisumu, mombasa, nairobi, office_json,
  scan_off, scan_on, send, stamp, voi, wait_until, with_server,
}
import ./tuesday { load_in_mombasa }

with scenarios
with Keys, keys.KeyChecks = stations.test_keys()

fn change_coast_bus(allowance_grams: Int, reaches_nairobi: Str) -> Reply {
  stops = [(mombasa, "01 13:00"), (voi, "01 14:00"), (nairobi, reaches_nairobi)]
  admin().put("/departures/{coast_bus}", bus_json(allowance_grams, stops))
}

fn change_lake_bus(leaves: Str, arrives: Str) -> Reply {
  admin().put("/departures/{lake_bus}", bus_json(5000, [(nairobi, leaves), (kisumu, arrives)]))
}

test "a delay rebooks a parcel only once it breaks the connection" {
  with_server(() => {
    _ = book_across_kenya()
    expect change_coast_bus(5000, "01 15:30").int_at("rebooked.size") == 0
    expect change_coast_bus(5000, "01 15:31").text_at("rebooked.0.collect_at") == stamp("01 21:30")
    expect held(lake_bus) == [0] and held(late_lake_bus) == [1000]
  })
}

test "a parcel stays with a delayed bus until another would be sooner" {
  with_server(() => {
    _ = book_across_kenya()
    expect change_lake_bus("01 17:00", "01 20:00").text_at("rebooked.0.collect_at")
      == stamp("01 20:30")
    expect held(lake_bus) == [1000]
    expect change_lake_bus("01 18:15", "01 21:15").text_at("rebooked.0.collect_at")
      == stamp("01 21:30")
    expect held(lake_bus) == [0]
  })
}

test "a parcel that's waiting for an overdue bus keeps it, when its plan has only become later" {
  with_server(() => {
    parcel = book_across_kenya()
    wait_until("01 13:05")
    reply = match each(0..3) {
      0 => change_lake_bus("01 16:00", "01 19:10")
      1 => admin().put("/offices/{kisumu}", office_json("Kisumu", true, handling_minutes: 40))
      else => {
        // A bus that's still to leave would be later yet.
        _ = add_bus(5000, [(mombasa, "02 07:00"), (kisumu, "02 19:00")])
        change_lake_bus("01 16:00", "01 19:10")
      }
    }

    expect reply.json_at("rebooked.0.collect_at") == json.quote(stamp("01 19:40"))
    expect held(coast_bus) == [1000, 1000] and held(lake_bus) == [1000]
    expect scan_on(add_worker("conductor"), parcel, coast_bus, mombasa).status() == 200
  })
}

test "a smaller allowance moves the newest parcels, but never one that's aboard" {
  with_server(() => {
    first = book_across_kenya()
    second = send(add_worker("clerk", mombasa), 1000, voi).int_at("id")
    reply = change_coast_bus(1999, "01 15:00")
    expect reply.int_at("rebooked.size") == 1 and reply.int_at("rebooked.0.parcel_id") == second

    _ = scan_on(add_worker("conductor"), first, coast_bus, mombasa)
    expect change_coast_bus(999, "01 15:00").text_at("code") == "already_aboard"
    expect admin().get("/departures/{coast_bus}").int_at("allowance_grams") == 1999
    expect held(coast_bus) == [1000, 1000]
  })
}

test "a departure keeps its offices, can't be moved into the past, and stays withdrawn" {
  with_server(() => {
    _ = book_across_kenya()
    elsewhere = bus_json(5000, [(nairobi, "01 16:00"), (voi, "01 19:00")])
    expect admin().put("/departures/{lake_bus}", elsewhere).text_at("code") == "other_stops"
    expect change_lake_bus("01 11:00", "01 19:00").status() == 400
    _ = admin().post("/departures/{lake_bus}/cancel", "")
    expect change_lake_bus("01 16:00", "01 19:00").text_at("code") == "wrong_status"
  })
}

test "new hours or a longer handling time rebook a transfer that they rule out" {
  with_server(() => {
    _ = book_across_kenya()
    path = "/offices/{nairobi}"
    expect admin().put(path, office_json("Nairobi", false)).int_at("rebooked.size") == 0
    slower = admin().put(path, office_json("Nairobi", true, handling_minutes: 61))
    expect slower.text_at("rebooked.0.collect_at") == stamp("01 21:30")
    shorter = admin().put(path, office_json("Nairobi", true, "06:00-17:00"))
    expect shorter.text_at("rebooked.0.collect_at") == stamp("01 19:30")
    closed = admin().put(path, office_json("Nairobi", true, "06:00-16:00"))
    expect closed.json_at("rebooked.0.collect_at") == "null" and held(coast_bus) == [0, 0]
    expect admin().put("/offices/9", office_json("Lamu", true)).status() == 404
  })
}

test "an office that loses its storeroom loses its overnight waits" {
  with_server(() => {
    add_offices()
    _ = add_bus(5000, [(mombasa, "01 13:00"), (nairobi, "01 20:00")])
    morning = add_bus(5000, [(mombasa, "02 06:00"), (nairobi, "02 11:00")])
    _ = add_bus(5000, [(nairobi, "02 12:00"), (kisumu, "02 18:00")])
    expect send(add_worker("clerk", mombasa), 1000, kisumu).status() == 201 and held(morning) == [0]
    _ = admin().put("/offices/{nairobi}", office_json("Nairobi", false))
    expect held(morning) == [1000]
  })
}

test "the destination's new hours move the collection time, even once the parcel has arrived" {
  with_server(() => {
    parcel = book_across_kenya()
    if each(true, false) {
      wait(7h)
      _ = scan_off(add_worker("conductor"), parcel, kisumu)
    }

    reply = admin().put("/offices/{kisumu}", office_json("Kisumu", true, "06:00-19:10"))
    expect reply.text_at("rebooked.0.collect_at").contains("02T06:20")
  })
}

fn change_kisumu(open: Str) -> Reply {
  admin().put("/offices/{kisumu}", office_json("Kisumu", true, open))
}

test "an arrived parcel's handling runs from its scan, and its time stays once it's ready" {
  with_server(() => {
    parcel = book_across_kenya()
    wait_until("01 19:00")
    _ = scan_off(add_worker("conductor"), parcel, kisumu)

    wait_until("01 19:20")
    expect change_kisumu("07:00-21:00").int_at("rebooked.size") == 0
    expect change_kisumu("19:10-21:00").int_at("rebooked.size") == 0
    expect admin().get("/parcels/{parcel}").text_at("collect_at") == stamp("01 19:30")
    expect change_kisumu("19:30-21:00").text_at("rebooked.0.collect_at") == stamp("01 19:40")

    wait_until("01 19:40")
    expect change_kisumu("06:00-18:00").int_at("rebooked.size") == 0
    expect admin().get("/parcels/{parcel}").text_at("collect_at") == stamp("01 19:40")
  })
}

test "a parcel loses its time if its destination closes for good, and gets one if that reopens" {
  with_server(() => {
    parcel = load_in_mombasa(nairobi)
    has_arrived = each(true, false)
    wait_until("02 13:00")
    if has_arrived { _ = scan_off(add_worker("conductor"), parcel, nairobi) }

    never_open = `{"name":"Nairobi","hours":{},"handling_minutes":30,"has_storeroom":true}`
    expect admin().put("/offices/{nairobi}", never_open).json_at("rebooked.0.collect_at") == "null"
    expect admin().get("/parcels/{parcel}").text_at("status")
      == if has_arrived { "arrived" } else { "stranded" }

    reopened = admin().put("/offices/{nairobi}", office_json("Nairobi", true))
    expect reopened.text_at("rebooked.0.collect_at") == stamp("02 13:30")
  })
}

test "new hours move the time of a parcel that was last seen passing through its destination" {
  with_server(() => {
    add_offices()
    bus = add_bus(5000, [
      (mombasa, "01 20:00"),
      (kisumu, "01 23:00"),
      (voi, "02 05:00"),
      (kisumu, "02 09:00"),
    ])
    parcel = send(add_worker("clerk", mombasa), 1000, kisumu).int_at("id")

    // Kisumu is closed the first time, so the parcel rides on. It then needs no bus, and holds
    // none.
    wait_until("01 23:00")
    expect scan_on(add_worker("conductor"), parcel, bus, kisumu).status() == 200
    expect admin().post("/departures/{bus}/breakdown", "").text_at("rebooked.0.collect_at")
      == stamp("02 06:30")

    reply = admin().put("/offices/{kisumu}", office_json("Kisumu", true, "08:00-22:00"))
    expect reply.int_at("rebooked.size") == 1
    expect admin().get("/parcels/{parcel}").text_at("collect_at") == stamp("02 08:30")
  })
}
