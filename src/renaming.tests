// Changes that have nothing to do with a parcel, and mustn't have it rechecked.
import keys
import server/scenarios
import ./stations {
  add_worker, admin, bus_json, is_quiet, kisumu, mombasa, nairobi, office_json, report_left,
  scan_on, stamp, wait_until, with_server,
}
import ./tuesday {
  add_tuesdays_buses, at, book_in_mombasa, kisumu_bus, listed, load, nairobi_bus, rebooked, summary,
}

with scenarios
with Keys, keys.KeyChecks = stations.test_keys()

// A parcel for Kisumu came to Nairobi at 13:00, but wasn't scanned off. It's now 13:35, so a
// recheck would take it to be too late for the 14:00, which is the only bus.
fn miss_scan_in_nairobi() -> Int {
  add_tuesdays_buses(late_bus_day: none)
  parcel = book_in_mombasa(kisumu)
  load(parcel)
  wait_until("02 13:35")
  parcel
}

test "new names, and new hours at an office that it has left, leave a parcel its connection" {
  with_server(() => {
    parcel = miss_scan_in_nairobi()
    bus = bus_json(50_000, [(mombasa, "02 07:00"), (nairobi, "02 13:00")])
    for (path, body) in [
      ("/offices/{mombasa}", office_json("Mombasa", true)),
      ("/offices/{nairobi}", office_json("Nairobi", true)),
      ("/departures/{nairobi_bus}", bus),
      ("/offices/{mombasa}", office_json("Mombasa Island", true)),
      ("/offices/{nairobi}", office_json("Nairobi Central", true)),
      ("/departures/{nairobi_bus}", bus.replace("KDA 123A", "KDB 456B")),
      ("/offices/{mombasa}", office_json("Mombasa Island", true, "07:00-20:00")),
    ] {
      expect is_quiet(admin().put(path, body))
    }

    expect admin().get("/offices").text_at("items.2.name") == "Nairobi Central"
    expect admin().get("/departures/{nairobi_bus}").text_at("bus") == "KDB 456B"
    wait_until("02 13:55")
    expect scan_on(add_worker("conductor"), parcel, kisumu_bus, nairobi).text_at("collect_at")
      == stamp("02 19:30")
  })
}

test "a new handling time where a parcel has yet to get off still rechecks it" {
  with_server(() => {
    _ = miss_scan_in_nairobi()
    slower = admin().put("/offices/{nairobi}", office_json("Nairobi", true, handling_minutes: 35))
    expect slower.json_at("rebooked.0.collect_at") == "null"
  })
}

test "an office that can't have its new name doesn't get its new hours either" {
  with_server(() => {
    add_tuesdays_buses(late_bus_day: none)
    (parcel, offices) = (book_in_mombasa(kisumu), admin().get("/offices"))
    expect admin().put("/offices/{nairobi}", office_json("Voi", true, "")).status() == 409
    expect admin().get("/offices").body == offices.body
    expect summary(parcel) == "4500 booked [1, 2] 19:30" and listed() == []
  })
}

test "renaming a bus that left late rechecks its parcels, if its first arrives_at is left out" {
  with_server(() => {
    add_tuesdays_buses(late_bus_day: none)
    load(book_in_mombasa(kisumu))
    wait_until("02 07:15")
    expect is_quiet(report_left(add_worker("conductor"), nairobi_bus, 0))

    wait_until("02 13:35")
    path = "/departures/{nairobi_bus}"
    stops = admin().get(path).json_at("stops")
    renamed = "\{\"bus\":\"KDB 456B\",\"allowance_grams\":50000,\"stops\":{stops}}"
    expect is_quiet(admin().put(path, renamed))

    without_arrival = renamed.replace("\"arrives_at\":\"{at("07:00")}\",", "")
    expect rebooked(admin().put(path, without_arrival)) == ["1 departure_change 19:30 null"]
    expect admin().get(path).text_at("stops.0.arrives_at") == at("07:15")
  })
}
