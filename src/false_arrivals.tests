// Parcels that are scanned in at their destination, and then turn up somewhere else.
import keys
import server/scenarios { Reply }
import ./stations {
  add_worker, admin, held, kisumu, lake_bus, late_lake_bus, load_in_mombasa, nairobi, office_json,
  scan_off, scan_on, send, stamp, wait_until, with_server,
}

with scenarios
with Keys, keys.KeyChecks = stations.test_keys()

// The coast bus has reached Nairobi, where its conductor picks Kisumu on the scanner.
fn arrive_by_mistake() -> Int {
  parcel = load_in_mombasa(kisumu)
  wait_until("02 13:00")
  reply = scan_off(add_worker("conductor"), parcel, kisumu)
  expect reply.text_at("status") == "arrived" and reply.text_at("collect_at") == stamp("02 13:30")
  parcel
}

fn find_in_nairobi(parcel: Int, at: Str) -> Reply {
  wait_until(at)
  scan_off(add_worker("clerk", nairobi), parcel, nairobi)
}

test "an arrived parcel that's scanned in elsewhere is rebooked from there, and delivered" {
  with_server(() => {
    (parcel, conductor) = (arrive_by_mistake(), add_worker("conductor"))
    found = find_in_nairobi(parcel, "02 13:10")
    expect found.text_at("status") == "booked" and found.text_at("collect_at") == stamp("02 19:30")
    expect found.int_at("legs.0.departure_id") == lake_bus and held(lake_bus) == [4500]

    listed = admin().get("/rebookings")
    expect listed.int_at("items.size") == 1 and listed.text_at("items.0.cause") == "scan"
    expect listed.int_at("items.0.last_scan_office_id") == nairobi
    expect listed.text_at("items.0.was_collect_at") == stamp("02 13:30")
    expect listed.text_at("items.0.collect_at") == stamp("02 19:30")

    expect scan_on(conductor, parcel, lake_bus, nairobi).status() == 200
    wait_until("02 19:00")
    expect scan_off(conductor, parcel, kisumu).text_at("collect_at") == stamp("02 19:30")
    expect add_worker("clerk", kisumu).post("/parcels/{parcel}/collect", "").text_at("status")
      == "collected"
  })
}

test "after a false arrival, the handling time runs from the new scan" {
  with_server(() => {
    (at, bus, collect_at) =
      each(("02 13:30", lake_bus, "02 19:30"), ("02 13:31", late_lake_bus, "02 21:30"))
    found = find_in_nairobi(arrive_by_mistake(), at)
    expect found.text_at("status") == "booked" and found.text_at("collect_at") == stamp(collect_at)
    expect found.int_at("legs.0.departure_id") == bus
  })
}

test "after a false arrival, a parcel doesn't get back space that another has taken" {
  with_server(() => {
    parcel = arrive_by_mistake()
    wait_until("02 13:05")
    expect send(add_worker("clerk", nairobi), 46_000, kisumu).int_at("legs.0.departure_id")
      == lake_bus
    expect find_in_nairobi(parcel, "02 13:10").text_at("collect_at") == stamp("02 21:30")
    expect held(lake_bus) == [46_000] and held(late_lake_bus) == [4500]
  })
}

test "after a false arrival, a parcel with no bus left is stranded, and can't be collected" {
  with_server(() => {
    parcel = arrive_by_mistake()
    found = find_in_nairobi(parcel, "02 15:31")
    expect found.text_at("status") == "stranded" and found.json_at("collect_at") == "null"
    expect found.int_at("legs.size") == 0

    listed = admin().get("/rebookings")
    expect listed.text_at("items.0.was_collect_at") == stamp("02 13:30")
    expect listed.json_at("items.0.collect_at") == "null"

    clerk = add_worker("clerk", nairobi)
    refused = clerk.post("/parcels/{parcel}/collect", "")
    expect refused.status() == 409 and refused.text_at("code") == "wrong_status"
    expect admin().post("/parcels/{parcel}/replan", "").status() == 200
    expect clerk.post("/parcels/{parcel}/cancel", "").text_at("status") == "canceled"
    expect scan_off(clerk, parcel, nairobi).text_at("code") == "wrong_status"
  })
}

test "a false arrival is listed even if it had no collection time to withdraw" {
  with_server(() => {
    parcel = arrive_by_mistake()
    never_open = office_json("Kisumu", true, "")
    expect admin().put("/offices/{kisumu}", never_open).json_at("rebooked.0.collect_at") == "null"
    expect find_in_nairobi(parcel, "02 13:10").text_at("status") == "stranded"
    expect admin().get("/rebookings").text_at("items.0.cause") == "scan"
  })
}

test "a second scan at the destination changes nothing, and a collected parcel refuses scans" {
  with_server(() => {
    (parcel, clerk) = (arrive_by_mistake(), add_worker("clerk", kisumu))
    wait_until("02 13:10")
    again = scan_off(clerk, parcel, kisumu)
    expect again.text_at("status") == "arrived" and again.text_at("collect_at") == stamp("02 13:30")
    expect admin().get("/rebookings").int_at("items.size") == 0

    expect clerk.post("/parcels/{parcel}/collect", "").text_at("status") == "collected"
    refused = find_in_nairobi(parcel, "02 13:20")
    expect refused.status() == 409 and refused.text_at("code") == "wrong_status"
  })
}
