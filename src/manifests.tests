import keys
import server/scenarios
import ./stations {
  add_worker, admin, book_across_kenya, bus_json, coast_bus, kisumu, lake_bus, late_lake_bus,
  load_in_mombasa, mombasa, nairobi, office_json, send, stamp, voi, wait_until, with_server,
}

with scenarios
with Keys, keys.KeyChecks = stations.test_keys()

test "a manifest says what comes off and goes on at each stop" {
  with_server(() => {
    through = book_across_kenya()
    short = send(add_worker("clerk", mombasa), 200, voi).int_at("id")
    joining = send(add_worker("clerk", voi), 30, nairobi).int_at("id")

    reply = add_worker("conductor").get("/departures/{coast_bus}/manifest")
    stops = json.decode<Manifest>(reply.body).stops
    expect stops.map(stop => stop.booked_grams) == [1200, 1030, 0]
    expect stops.map(stop => stop.load.map(item => item.parcel_id))
      == [[through, short], [joining], []]
    expect stops.map(stop => stop.unload.map(item => item.parcel_id))
      == [[], [short], [through, joining]]
  })
}

// The coast bus's `unload` and `ask_dispatcher` in Nairobi, where it ends with one parcel aboard.
fn lists_in_nairobi() -> (Text, Text) {
  manifest = admin().get("/departures/{coast_bus}/manifest")
  expect manifest.int_at("stops.0.booked_grams") == 4500
  (manifest.json_at("stops.1.unload"), manifest.json_at("stops.1.ask_dispatcher"))
}

const the_parcel = `[{"parcel_id":1,"grams":4500}]`

fn delay_coast_bus(reaches_nairobi: Str) {
  stops = [(mombasa, "02 07:00"), (nairobi, reaches_nairobi)]
  expect admin().put("/departures/{coast_bus}", bus_json(50_000, stops)).status() == 200
}

test "a conductor is told to ask about a parcel whose bus is delayed until its office has closed" {
  with_server(() => {
    path = "/parcels/{load_in_mombasa(nairobi)}"
    wait_until("02 12:00")
    if each(true, false) {
      delay_coast_bus("02 22:00")
      expect admin().get(path).text_at("status") == "stranded"
      expect admin().get("/departures/{coast_bus}/manifest").int_at("stops.1.unload.size") == 0
      expect lists_in_nairobi() == ("[]", the_parcel)
    } else {
      delay_coast_bus("02 21:59")
      shown = admin().get(path)
      expect shown.text_at("status") == "booked"
        and shown.text_at("collect_at") == stamp("03 06:29")
      expect lists_in_nairobi() == (the_parcel, "[]")
    }
  })
}

test "a stranded parcel is unloaded at an open office, going by its hours as they now stand" {
  with_server(() => {
    parcel = load_in_mombasa(kisumu)
    wait_until("02 12:00")
    for bus in [lake_bus, late_lake_bus] { _ = admin().post("/departures/{bus}/breakdown", "") }
    expect admin().get("/parcels/{parcel}").text_at("status") == "stranded"
    expect lists_in_nairobi() == (the_parcel, "[]")

    _ = admin().put("/offices/{nairobi}", office_json("Nairobi", true, "06:00-13:00"))
    expect lists_in_nairobi() == ("[]", the_parcel)
  })
}

test "a parcel that's still booked is unloaded, if its office has opened since the bus was due" {
  with_server(() => {
    parcel = load_in_mombasa(nairobi)
    wait_until("02 13:30")
    _ = admin().put("/offices/{nairobi}", office_json("Nairobi", true, "13:15-22:00"))
    expect admin().get("/parcels/{parcel}").text_at("status") == "booked"
    expect lists_in_nairobi() == (the_parcel, "[]")
  })
}
