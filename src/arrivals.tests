// Which arrivals are listed as rebookings.
import keys
import server/scenarios { Reply }
import ./stations {
  add_worker, admin, break_down, bus_json, mombasa, nairobi, office_json, scan_off, stamp,
  wait_until, with_server,
}
import ./tuesday { load_in_mombasa, nairobi_bus }

with scenarios
with Keys, keys.KeyChecks = stations.test_keys()

fn arrive(parcel: Int, at: Str) -> Reply {
  wait_until(at)
  reply = scan_off(add_worker("conductor"), parcel, nairobi)
  expect reply.text_at("status") == "arrived"
  reply
}

fn delay_arrival(until: Str) -> Reply {
  admin()
    .put("/departures/{nairobi_bus}", bus_json(50_000, [(mombasa, "02 07:00"), (nairobi, until)]))
}

fn change_nairobi(open: Str) {
  expect admin().put("/offices/{nairobi}", office_json("Nairobi", true, open)).status() == 200
}

fn rebookings_page() -> Reply { admin().get("/rebookings") }

test "an arrival on the promised date isn't listed" {
  with_server(() => {
    expect arrive(load_in_mombasa(nairobi), "02 21:29").text_at("collect_at") == stamp("02 21:59")
    expect rebookings_page().int_at("items.size") == 0
  })
}

test "an arrival that can't be collected until the next day is listed, once" {
  with_server(() => {
    parcel = load_in_mombasa(nairobi)
    expect arrive(parcel, "02 21:30").text_at("collect_at") == stamp("03 06:00")
    list = rebookings_page()
    expect list.int_at("items.size") == 1 and list.int_at("items.0.parcel_id") == parcel
    expect list.text_at("items.0.cause") == "scan"
      and list.json_at("items.0.departure_id") == "null"
    expect list.int_at("items.0.last_scan_office_id") == nairobi
    expect list.text_at("items.0.was_collect_at") == stamp("02 13:30")
    expect list.text_at("items.0.collect_at") == stamp("03 06:00")

    _ = arrive(parcel, "04 08:00")
    expect rebookings_page().body == list.body
  })
}

test "an arrival's date changes at midnight in Kenya" {
  with_server(() => {
    parcel = load_in_mombasa(nairobi)
    change_nairobi("00:00-24:00")
    (at, count) = each(("02 23:29", 0), ("02 23:30", 1))
    _ = arrive(parcel, at)
    expect rebookings_page().int_at("items.size") == count
  })
}

test "an arrival a day early is listed" {
  with_server(() => {
    parcel = load_in_mombasa(nairobi)
    _ = delay_arrival(until: "03 08:00")
    _ = arrive(parcel, "02 21:00")
    expect rebookings_page().text_at("items.0.was_collect_at") == stamp("03 08:30")
    expect rebookings_page().text_at("items.0.collect_at") == stamp("02 21:30")
  })
}

test "a stranded parcel's arrival is listed, and isn't provisional" {
  with_server(() => {
    parcel = load_in_mombasa(nairobi)
    wait_until("02 12:00")
    upset = if each(true, false) {
      delay_arrival(until: "02 22:00")
    } else {
      break_down(nairobi_bus)
    }

    expect upset.json_at("rebooked.0.collect_at") == "null"

    _ = arrive(parcel, "02 21:00")
    expect rebookings_page().json_at("items.0.was_collect_at") == "null"
    expect rebookings_page().text_at("items.0.collect_at") == stamp("02 21:30")
    expect rebookings_page().json_at("items.0.is_provisional") == "false"
  })
}

test "an arrival isn't listed if it had no time, and still has none" {
  with_server(() => {
    parcel = load_in_mombasa(nairobi)
    change_nairobi("")
    before = rebookings_page()
    expect arrive(parcel, "02 13:00").json_at("collect_at") == "null"
    expect rebookings_page().body == before.body
  })
}
