import json
import keys
import random
import time
import server/scenarios { wait }
import ./departures { NewStop, Schedule }
import ./hours { march }
import ./kenyan_time { Stamp }
import ./monday { book_across_kenya, coast_bus, lake_bus, late_lake_bus }
import ./stations {
  add_bus, add_offices, add_worker, admin, held, is_refused, kisumu, mombasa, nairobi, report_left,
  scan_off, scan_on, send, stamp, voi, wait_until, with_server,
}
import ./tuesday { book, rebooked }

with scenarios
with Keys, keys.KeyChecks = stations.test_keys()

test "each scan along the planned route releases the space behind it" {
  with_server(() => {
    (parcel, conductor) = (book_across_kenya(), add_worker("conductor"))
    wait(1h)
    expect scan_on(conductor, parcel, coast_bus, mombasa).status() == 200
    expect held(coast_bus) == [1000, 1000]

    wait(1h)
    expect scan_on(conductor, parcel, coast_bus, voi).status() == 200
      and held(coast_bus) == [0, 1000]

    wait(1h)
    expect scan_off(conductor, parcel, nairobi).text_at("collect_at") == stamp("01 19:30")
    expect held(coast_bus) == [0, 0] and held(lake_bus) == [1000]

    wait(1h)
    expect scan_on(conductor, parcel, lake_bus, nairobi).status() == 200

    wait(2h)
    early = scan_off(conductor, parcel, kisumu)
    expect early.text_at("status") == "arrived" and early.text_at("collect_at").contains("01T18:30")
    expect held(lake_bus) == [0] and early.int_at("scans.size") == 6
  })
}

test "a parcel that comes too late to be handled is moved to the next bus" {
  with_server(() => {
    parcel = book_across_kenya()
    wait(3h + 31m)
    expect scan_off(add_worker("clerk", nairobi), parcel, nairobi).text_at("collect_at")
      == stamp("01 21:30")
    expect held(coast_bus) == [0, 0] and held(lake_bus) == [0] and held(late_lake_bus) == [1000]
  })
}

test "a parcel that's scanned onto a very late bus keeps its plan, until it's scanned off" {
  with_server(() => {
    (parcel, conductor) = (book_across_kenya(), add_worker("conductor"))
    wait_until("01 15:45")  // It can't make the lake bus, which leaves Nairobi at 16:00.
    expect scan_on(conductor, parcel, coast_bus, mombasa).text_at("collect_at") == stamp("01 19:30")
    expect held(lake_bus) == [1000] and admin().get("/rebookings").int_at("items.size") == 0

    wait_until("01 17:30")
    expect scan_off(conductor, parcel, nairobi).text_at("collect_at") == stamp("01 21:30")
  })
}

test "a repeated scan changes nothing" {
  with_server(() => {
    (parcel, conductor) = (book_across_kenya(), add_worker("conductor"))
    loaded = scan_on(conductor, parcel, coast_bus, mombasa)
    expect scan_on(conductor, parcel, coast_bus, mombasa).body == loaded.body

    wait(3h)
    unloaded = scan_off(conductor, parcel, nairobi)
    wait(45m)
    expect scan_off(conductor, parcel, nairobi).body == unloaded.body
  })
}

test "a parcel that's put off at the wrong office is replanned from there, but not overnight" {
  with_server(() => {
    parcel = book_across_kenya()
    (day, status, grams) = each(("01", "booked", 1000), ("02", "stranded", 0))
    direct = add_bus(5000, [(voi, "{day} 15:00"), (kisumu, "{day} 20:00")])
    wait(2h)
    expect scan_off(add_worker("conductor"), parcel, voi).text_at("status") == status
    expect held(coast_bus) == [0, 0] and held(lake_bus) == [0] and held(direct) == [grams]
  })
}

test "a parcel whose route passes an office twice keeps its plan, if it's scanned in the second time" {
  with_server(() => {
    // Voi has no storeroom, so the parcel spends the night in the bus.
    add_offices()
    night_bus = add_bus(5000, [
      (mombasa, "01 13:00"),
      (voi, "01 15:00"),
      (nairobi, "01 23:00"),
      (voi, "02 07:00"),
    ])
    onward = add_bus(5000, [(voi, "02 09:00"), (kisumu, "02 15:00")])
    parcel = send(add_worker("clerk", mombasa), 1000, kisumu).int_at("id")
    expect held(night_bus) == [1000, 1000, 1000]

    wait_until("02 07:00")
    expect scan_off(add_worker("conductor"), parcel, voi).text_at("collect_at") == stamp("02 15:30")
    expect held(night_bus) == [0, 0, 0] and held(onward) == [1000]
    expect admin().get("/rebookings").int_at("items.size") == 0
  })
}

test "a parcel whose route passes an office twice keeps its plan, if it's scanned in the first time" {
  with_server(() => {
    // It changes bus in Voi, and is sent on to Nairobi's storeroom for the night.
    add_offices()
    _ = add_bus(5000, [(mombasa, "01 13:00"), (voi, "01 15:00")])
    inland = add_bus(5000, [(voi, "01 16:00"), (nairobi, "01 20:00")])
    _ = add_bus(5000, [(nairobi, "02 07:00"), (voi, "02 10:00")])
    _ = add_bus(5000, [(voi, "02 11:00"), (kisumu, "02 18:00")])
    parcel = send(add_worker("clerk", mombasa), 1000, kisumu).int_at("id")

    // A new bus moves nothing by itself.
    if each(false, true) { _ = add_bus(5000, [(voi, "01 17:00"), (kisumu, "01 21:00")]) }
    wait_until("01 15:00")
    expect scan_off(add_worker("conductor"), parcel, voi).text_at("collect_at") == stamp("02 18:30")
    expect held(inland) == [1000] and admin().get("/rebookings").int_at("items.size") == 0
  })
}

test "a parcel is only loaded where it's booked, even if earlier scans were missed" {
  with_server(() => {
    (parcel, conductor) = (book_across_kenya(), add_worker("conductor"))
    expect scan_on(conductor, parcel, late_lake_bus, nairobi).text_at("code") == "not_booked"
    expect scan_on(conductor, parcel, coast_bus, nairobi).text_at("code") == "not_booked"
    expect scan_on(conductor, 9, coast_bus, mombasa).status() == 404
    expect scan_on(conductor, parcel, lake_bus, nairobi).status() == 200
    expect held(coast_bus) == [0, 0] and held(lake_bus) == [1000]
  })
}

// Adds the offices, and Tuesday's bus from Mombasa to Nairobi and back, which calls at Voi both
// ways. It's then 06:00.
fn add_return_bus() {
  add_offices()
  stops = [
    (mombasa, "07:00", "07:00"),
    (voi, "08:55", "09:00"),
    (nairobi, "13:00", "13:10"),
    (voi, "16:55", "17:00"),
    (mombasa, "19:00", "19:00"),
  ].map(((office_id, arrives, leaves)) => NewStop {
    office_id,
    arrives_at: Stamp { time: march("02 {arrives}") },
    leaves_at: Stamp { time: march("02 {leaves}") },
  })

  schedule = Schedule { bus: "KDA 123A", allowance_grams: 50_000, stops }
  expect admin().post("/departures", json.encode(schedule)).int_at("id") == 1
  wait_until("02 06:00")
}

// Returns a parcel that's booked from Voi on that bus's way back, and one on its way out.
fn book_on_return_bus() -> (Int, Int) {
  add_return_bus()
  aboard = send(add_worker("clerk", mombasa), 40_000, nairobi).int_at("id")
  clerk = add_worker("clerk", voi)
  (back, out) = (send(clerk, 40_000, mombasa), send(clerk, 4500, nairobi))
  expect back.text_at("legs.0.leaves_at") == stamp("02 17:00")
  expect out.text_at("legs.0.leaves_at") == stamp("02 09:00")

  wait_until("02 06:55")
  expect scan_on(add_worker("conductor"), aboard, 1, mombasa).status() == 200
  (back.int_at("id"), out.int_at("id"))
}

test "a parcel that's booked on a bus's second call isn't scanned on until halfway from its first" {
  with_server(() => {
    ((parcel, _), conductor) = (book_on_return_bus(), add_worker("conductor"))
    wait_until("02 08:58")
    refused = scan_on(conductor, parcel, 1, voi)
    expect refused.status() == 409 and refused.text_at("code") == "not_booked"

    wait_until("02 09:00")
    if each(false, true) { expect report_left(conductor, 1, 1).status() == 200 }
    wait_until("02 12:59")
    expect scan_on(conductor, parcel, 1, voi).text_at("code") == "not_booked"
    expect admin().get("/parcels/{parcel}").int_at("scans.size") == 1

    wait_until("02 13:00")
    expect scan_on(conductor, parcel, 1, voi).status() == 200
  })
}

test "a late report moves the halfway point between a bus's two calls" {
  with_server(() => {
    add_return_bus()
    (parcel, conductor) = (book(from: voi, to: mombasa), add_worker("conductor"))
    wait_until("02 09:00")
    expect rebooked(report_left(conductor, 1, 0)) == ["1 departure_change 19:30 21:30"]

    wait_until("02 14:59")
    expect is_refused(scan_on(conductor, parcel, 1, voi), "not_booked")
    wait_until("02 15:00")
    expect scan_on(conductor, parcel, 1, voi).status() == 200
  })
}

test "a parcel that's booked on a bus's first call may be scanned on however late" {
  with_server(() => {
    (_, parcel) = book_on_return_bus()
    wait_until("02 13:30")
    expect scan_on(add_worker("conductor"), parcel, 1, voi).status() == 200
  })
}

// A bus goes to and fro among three offices, and is sometimes reported late. At each call, its
// conductor scans off what the manifest says, and then tries every parcel that's in the office.
test "however often a bus calls at an office, its hold has just what its manifest shows" {
  var rng = random.new(u64(each(0..4)))
  with_server(() => {
    add_offices()
    var route: List<Int> = [mombasa]
    for i in 0..8 { route.push(1 + (route[i] + rng.below(2)) % 3) }
    times = List.filled_by(route.size, i => "02 {(7 + i).zero_pad(2)}:00")
    bus = add_bus(3000, List.filled_by(route.size, i => (route[i], times[i][..])))

    wait_until("02 06:00")
    (clerks, conductor) =
      (List.filled_by(3, i => add_worker("clerk", i + 1)), add_worker("conductor"))
    var waiting = Map<Int, Int>(), hold = Set<Int>(), refusals = 0
    for _ in 0..24 {
      office = 1 + rng.below(3)
      reply = send(clerks[office - 1], 1000, 1 + (office + rng.below(2)) % 3)
      if reply.status() == 201 { waiting[reply.int_at("id")] = office }
    }

    for stop, office in route[..route.size - 1] {
      leaves_at = admin().get("/departures/{bus}").text_at("stops.{stop}.leaves_at")
      wait(time.parse(leaves_at).map(at => at - Clock.now()) else panic("not a time"))
      work = admin().get("/departures/{bus}/manifest")
      for i in 0..work.int_at("stops.{stop}.unload.size") {
        parcel = work.int_at("stops.{stop}.unload.{i}.parcel_id")
        expect hold.swap_remove(parcel) and scan_off(conductor, parcel, office).status() == 200
        waiting[parcel] = office
      }

      for parcel in waiting.keys().filter(id => waiting[id] == office) {
        if scan_on(conductor, parcel, bus, office).status() == 200 {
          hold.add(parcel)
          _ = waiting.swap_remove(parcel)
        } else if admin().get("/parcels/{parcel}").int_at("legs.size") > 0 {
          refusals += 1
        }
      }

      expect 1000 * hold.size == work.int_at("stops.{stop}.booked_grams")
      wait(1m * [0, 0, 20, 90][rng.below(4)])
      expect report_left(conductor, bus, stop).status() == 200
    }

    expect refusals > 0
  })
}

test "a clerk only scans parcels in at their own office" {
  with_server(() => {
    parcel = book_across_kenya()
    expect scan_off(add_worker("clerk", voi), parcel, nairobi).status() == 403
    expect scan_off(add_worker("conductor"), parcel, 9).status() == 400
  })
}
