// Parcels that need a new route while they're waiting for a bus that should have left.
import keys
import server/scenarios { Reply }
import ./stations {
  add_bus, add_offices, add_worker, admin, break_down, held, kisumu, mombasa, nairobi, scan_off,
  scan_on, send, stamp, voi, wait_until, with_server,
}
import ./tuesday { add_tuesdays_buses, book_in_mombasa, kisumu_bus, late_kisumu_bus, nairobi_bus }

with scenarios
with Keys, keys.KeyChecks = stations.test_keys()

// The parcel is for Kisumu, and hasn't been loaded onto the Nairobi bus, which was due out at
// 07:00.
fn wait_in_mombasa(until: Str) -> Int {
  add_tuesdays_buses()
  parcel = book_in_mombasa(kisumu)
  wait_until(until)
  parcel
}

fn is_stranded(reply: Reply) -> Bool { reply.json_at("rebooked.0.collect_at") == "null" }

test "a new route may begin with the late bus that a parcel is waiting for, but no other parcel's" {
  with_server(() => {
    parcel = wait_in_mombasa(until: "02 07:05")
    expect not is_stranded(break_down(kisumu_bus))
    expect admin().get("/rebookings").text_at("items.0.collect_at") == stamp("02 21:30")
    expect held(nairobi_bus) == [4500] and held(late_kisumu_bus) == [4500]

    wait_until("02 07:10")
    refused = send(add_worker("clerk", mombasa), 4500, kisumu)
    expect refused.status() == 409 and refused.text_at("code") == "no_route"

    wait_until("02 07:20")
    expect scan_on(add_worker("conductor"), parcel, nairobi_bus, mombasa).status() == 200
  })
}

test "a late bus is kept until it's due at its next stop, but not in a dispatcher's replan" {
  with_server(() => {
    parcel = wait_in_mombasa(until: "02 13:00")
    expect break_down(kisumu_bus).json_at("rebooked.0.collect_at") == `"2027-03-02T21:30:00+03:00"`
    expect held(nairobi_bus) == [4500] and held(late_kisumu_bus) == [4500]
    expect is_stranded(admin().post("/parcels/{parcel}/replan", ""))
  })
}

test "a late bus is given up once it's overdue at its next stop" {
  with_server(() => {
    _ = wait_in_mombasa(until: "02 13:01")
    expect is_stranded(break_down(kisumu_bus)) and held(nairobi_bus) == [0]
  })
}

test "a parcel that's scanned in after its bus's time has missed it" {
  with_server(() => {
    parcel = wait_in_mombasa(until: "02 14:05")
    expect scan_off(add_worker("conductor"), parcel, nairobi).text_at("collect_at")
      == stamp("02 21:30")
  })
}

test "a route by a late bus is compared as any other, by its time and then its buses" {
  with_server(() => {
    _ = wait_in_mombasa(until: "02 07:05")
    (arrives, grams) = each(("02 21:00", 4500), ("02 21:01", 0))
    direct = add_bus(50_000, [(mombasa, "02 08:00"), (kisumu, arrives)])
    _ = break_down(kisumu_bus)
    expect held(direct) == [grams] and held(nairobi_bus) == [4500 - grams]
  })
}

test "a parcel whose first bus breaks down isn't waiting for its second, even from the same office" {
  with_server(() => {
    // Voi has no storeroom, so the parcel is booked to spend the night in a bus.
    add_offices()
    night_bus = add_bus(5000, [(voi, "01 15:00"), (nairobi, "01 23:00"), (voi, "02 07:00")])
    onward = add_bus(5000, [(voi, "02 09:00"), (kisumu, "02 15:00")])
    expect send(add_worker("clerk", voi), 1000, kisumu).int_at("legs.size") == 2

    wait_until("02 09:05")
    expect is_stranded(break_down(night_bus)) and held(onward) == [0]
  })
}
