import keys
import server/scenarios { wait }
import ./stations {
  add_bus, add_offices, admin, bus_json, kisumu, mombasa, nairobi, voi, with_server,
}

with scenarios
with Keys, keys.KeyChecks = stations.test_keys()

test "a departure is listed at each office that it has still to leave" {
  with_server(() => {
    add_offices()
    id = add_bus(5000, [(mombasa, "01 13:00"), (voi, "01 15:00"), (nairobi, "01 20:00")])
    expect admin().get("/departures/{id}").text_at("stops.1.arrives_at")
      == "2027-03-01T15:00:00+03:00"

    wait(2h)
    for (office, count) in [(mombasa, 0), (voi, 1), (kisumu, 0)] {
      expect admin().get("/departures?office_id={office}").int_at("items.size") == count
    }

    earlier = admin().get("/departures?office_id={mombasa}&since=2027-03-01T00:00:00Z")
    expect earlier.int_at("items.0.id") == id
  })
}

test "a departure's stops have to be at known offices, and in order" {
  with_server(() => {
    add_offices()
    good = bus_json(5000, [(mombasa, "01 13:00"), (voi, "01 15:00")])
    for body in [
      bus_json(5000, [(mombasa, "01 13:00")]),
      bus_json(5000, [(mombasa, "01 13:00"), (voi, "01 13:00")]),
      bus_json(5000, [(mombasa, "01 13:00"), (mombasa, "01 15:00")]),
      bus_json(5000, [(mombasa, "01 13:00"), (9, "01 15:00")]),
      good.replace("5000", "-1"),
      good.replace("2027", "9999"),
      good.replace(`"leaves_at"`, `"arrives_at":"2027-03-01T14:00:00+03:00","leaves_at"`),
      good.replace(`"2027-03-01T15:00:00+03:00"`, "null"),
    ] {
      expect admin().post("/departures", body).status() == 400
    }

    expect admin().get("/departures").int_at("items.size") == 0
  })
}
