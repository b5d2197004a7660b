import keys
import tasks
import server/scenarios { Reply }
import server/test_db
import ./stations {
  add_bus, add_offices, add_worker, admin, break_down, held, is_refused, kisumu, mombasa, nairobi,
  office_json, send, stamp, voi, with_server,
}
import ./tuesday { add_direct_bus, book, buses_of, listed, load, summary, unload, wait_for }

with scenarios
with Keys, keys.KeyChecks = stations.test_keys()

// Adds the offices and buses 1 to 3, with these allowances. It's then 06:00.
fn set_up(bus_2: Int = 50_000, bus_3: Int = 50_000) {
  add_offices()
  _ = add_direct_bus(mombasa, "07:00", nairobi, "13:00")
  _ = add_direct_bus(nairobi, "14:00", kisumu, "19:00", bus_2)
  _ = add_direct_bus(nairobi, "16:00", kisumu, "21:00", bus_3)
  wait_for("06:00")
}

fn correct(parcel: Int, grams: Int, office: Int = mombasa) -> Reply {
  stations.correct(add_worker("clerk", office), parcel, grams)
}

// Makes a correction that has to be taken, and to leave the parcel's scans as they were.
fn expect_corrected(parcel: Int, grams: Int, office: Int = mombasa) {
  before = admin().get("/parcels/{parcel}")
  reply = correct(parcel, grams, office)
  expect reply.status() == 200 and reply.body == admin().get("/parcels/{parcel}").body
  expect reply.int_at("grams") == grams
  for name in ["id", "scans", "is_provisional"] {
    expect reply.json_at(name) == before.json_at(name)
  }
}

fn stored_rows() -> List<List<List<Text?>>> {
  [
    test_db.rows("select * from parcel order by id"),
    test_db.rows("select * from booking order by parcel_id, step"),
    test_db.rows("select * from scan order by id"),
    test_db.rows("select * from rebooking order by id"),
  ]
}

// Makes a correction that has to get a 409, and to change nothing.
fn expect_refused(parcel: Int, grams: Int, code: Str, office: Int = mombasa) {
  before = stored_rows()
  reply = correct(parcel, grams, office)
  expect is_refused(reply, code) and stored_rows() == before
}

test "a corrected parcel keeps its number and its plan, and has the new weight everywhere" {
  with_server(() => {
    set_up()
    parcel = book(450)
    expect summary(parcel) == "450 booked [1, 2] 19:30"
    wait_for("06:45")
    expect_corrected(parcel, 4500)
    expect summary(parcel) == "4500 booked [1, 2] 19:30" and listed() == []
    expect admin().get("/parcels/{parcel}").int_at("scans.size") == 1
    expect admin().get("/parcels").int_at("items.0.grams") == 4500
    for bus in [1, 2] {
      manifest = admin().get("/departures/{bus}/manifest")
      for path in ["stops.0.load.0.grams", "stops.0.booked_grams", "stops.1.unload.0.grams"] {
        expect manifest.int_at(path) == 4500
      }
    }

    before = stored_rows()
    expect_corrected(parcel, 4500)
    expect stored_rows() == before
  })
}

test "a retried correction gets its first reply, and doesn't undo a later one" {
  with_server(() => {
    set_up()
    (parcel, clerk) = (book(), add_worker("clerk", mombasa).with_header("idempotency-key", "k"))
    first = stations.correct(clerk, parcel, 5000)
    expect first.int_at("grams") == 5000
    expect_corrected(parcel, 6000)

    expect stations.correct(clerk, parcel, 5000).body == first.body
    expect summary(parcel) == "6000 booked [1, 2] 19:30" and held(1) == [6000] and held(2) == [6000]
  })
}

test "a lighter parcel frees its space for new ones" {
  with_server(() => {
    set_up()
    (parcel, clerk) = (book(45_000), add_worker("clerk", mombasa))
    wait_for("06:10")
    expect send(clerk, 10_000, nairobi).text_at("code") == "no_route"
    wait_for("06:15")
    expect_corrected(parcel, 4500)
    wait_for("06:20")
    expect send(clerk, 10_000, nairobi).text_at("collect_at") == stamp("02 13:30")
    expect held(1) == [14_500]
  })
}

test "a lighter parcel only gets a sooner bus by a dispatcher's replan" {
  with_server(() => {
    set_up(bus_2: 10_000)
    parcel = book(45_000)
    wait_for("06:15")
    expect_corrected(parcel, 4500)
    expect summary(parcel) == "4500 booked [1, 3] 21:30" and listed() == []

    wait_for("06:20")
    expect add_worker("dispatcher").post("/parcels/{parcel}/replan", "").status() == 200
    expect summary(parcel) == "4500 booked [1, 2] 19:30"
  })
}

test "a stranded parcel that now fits a bus still waits for a dispatcher's replan" {
  with_server(() => {
    set_up(bus_3: 10_000)
    parcel = book(45_000)
    wait_for("06:10")
    expect admin().post("/departures/2/cancel", "").status() == 200
    wait_for("06:15")
    expect_corrected(parcel, 4500)
    expect summary(parcel) == "4500 stranded [] null" and listed() == ["1 cancellation 19:30 null"]

    wait_for("06:20")
    expect add_worker("dispatcher").post("/parcels/{parcel}/replan", "").status() == 200
    expect summary(parcel) == "4500 booked [1, 3] 21:30"
  })
}

test "a parcel is corrected where it was handed in, or where it is, with no new handling time" {
  with_server(() => {
    set_up()
    parcel = book(4500)
    load(parcel)
    wait_for("08:00")
    for grams in [450, 4500] { expect_refused(parcel, grams, "not_here", nairobi) }
    expect_corrected(parcel, 450)
    expect held(1) == [450] and held(2) == [450]

    unload(parcel, "13:00", nairobi)
    wait_for("13:45")
    expect_refused(parcel, 500, "not_here", kisumu)
    expect_corrected(parcel, 500, nairobi)
    expect summary(parcel) == "500 booked [2] 19:30" and held(2) == [500]

    // Its last scan is still in Nairobi, but that one didn't take it in.
    load(parcel, "13:55", bus: 2, office: nairobi)
    expect_refused(parcel, 600, "not_here", nairobi)
    expect_corrected(parcel, 600)
    expect listed() == []
  })
}

test "an arrived parcel keeps its time, and can't be corrected once it's collected" {
  with_server(() => {
    set_up()
    parcel = book(4500)
    load(parcel)
    unload(parcel, "13:00", nairobi)
    load(parcel, "13:55", bus: 2, office: nairobi)
    unload(parcel, "19:00", kisumu)
    wait_for("19:10")
    expect_corrected(parcel, 4600, kisumu)
    expect summary(parcel) == "4600 arrived [] 19:30"

    // Nor does it move once it's ready, even if the office's hours have changed since.
    wait_for("20:00")
    expect admin().put("/offices/{kisumu}", office_json("Kisumu", true, "19:15-22:00")).status()
      == 200
    for grams in [100_000_000, 4600] { expect_corrected(parcel, grams) }
    expect summary(parcel) == "4600 arrived [] 19:30" and listed() == []

    expect add_worker("clerk", kisumu).post("/parcels/{parcel}/collect", "").status() == 200
    for office in [mombasa, nairobi, kisumu] {
      for grams in [4600, 4700] { expect_refused(parcel, grams, "wrong_status", office) }
    }

    expect summary(parcel) == "4600 collected [] 19:30"
  })
}

test "a correction needs a clerk, a weight, and a parcel that isn't canceled" {
  with_server(() => {
    set_up()
    (parcel, clerk) = (book(4500), add_worker("clerk", mombasa))
    before = stored_rows()
    for worker in [add_worker("conductor"), add_worker("dispatcher"), admin()] {
      for id in [parcel, 999] { expect stations.correct(worker, id, 450).status() == 403 }
    }

    for body in [`{"grams":0}`, `{"grams":4.5}`, `{"grams":100000001}`, `{}`, ""] {
      expect clerk.post("/parcels/{parcel}/weight", body).status() == 400
    }

    expect correct(999, 450).status() == 404 and stored_rows() == before

    expect clerk.post("/parcels/{parcel}/cancel", "").status() == 200
    for office in [mombasa, voi] { expect_refused(parcel, 450, "wrong_status", office) }
  })
}

test "a correction that fits doesn't recheck a connection that a late bus has cost" {
  with_server(() => {
    set_up()
    parcel = book(4500)
    load(parcel)
    wait_for("13:45")
    for grams in [1, 50_000] {
      expect_corrected(parcel, grams)
      expect summary(parcel) == "{grams} booked [1, 2] 19:30" and listed() == []
    }
  })
}

test "a parcel in a bus that has broken down is at no office, and its time stays provisional" {
  with_server(() => {
    set_up()
    parcel = book(4500)
    unload(parcel, "13:00", nairobi)
    load(parcel, "13:55", bus: 2, office: nairobi)
    expect break_down(2).json_at("rebooked.0.is_provisional") == "true"
    expect_refused(parcel, 450, "not_here", nairobi)
    expect_corrected(parcel, 450)
    expect summary(parcel) == "450 booked [3] 21:30" and held(3) == [450]
  })
}

test "a heavier parcel may fill a bus, and with a gram more it moves, and no newer one does" {
  with_server(() => {
    set_up()
    (parcel, newer) = (book(450), book(10_000, from: nairobi))
    expect_corrected(parcel, 40_000)
    expect held(2) == [50_000] and listed() == []

    if each(false, true) { load(parcel) }
    expect_corrected(parcel, 40_001)
    expect summary(parcel) == "40001 booked [1, 3] 21:30"
    expect summary(newer) == "10000 booked [2] 19:30"
    expect held(1) == [40_001] and held(2) == [10_000] and held(3) == [40_001]
    expect listed() == ["1 weight_change 19:30 21:30"]
    expect admin().get("/rebookings").json_at("items.0.departure_id") == "null"
  })
}

test "a parcel that's too heavy for any route is stranded, and keeps only the bus that it's in" {
  with_server(() => {
    set_up(bus_2: 10_000, bus_3: 10_000)
    (parcel, is_aboard) = (book(4500), each(false, true))
    if is_aboard { load(parcel) }
    (grams, buses) = if is_aboard { (50_000, "[1]") } else { (100_000_000, "[]") }
    expect_corrected(parcel, grams)
    expect summary(parcel) == "{grams} stranded {buses} null" and held(2) == [0]

    // Putting the weight back doesn't undo that.
    expect_corrected(parcel, 4500)
    expect summary(parcel) == "4500 stranded {buses} null"
    expect listed() == ["1 weight_change 19:30 null"]
  })
}

test "a heavier parcel that's waiting for an overdue bus may keep that in its new route" {
  with_server(() => {
    set_up(bus_2: 10_000)
    parcel = book(4500)
    wait_for("08:00")
    expect_corrected(parcel, 45_000)
    expect summary(parcel) == "45000 booked [1, 3] 21:30"
  })
}

test "a correction is refused if what's aboard wouldn't fit, until something is scanned off" {
  with_server(() => {
    set_up()
    (parcel, other, _) = (book(450), book(10_000), book(1000))
    load(parcel)
    load(other, "06:56")
    expect_refused(parcel, 40_001, "already_aboard")

    unload(other, "06:57", mombasa)
    expect_refused(parcel, 50_001, "already_aboard")
    expect_corrected(parcel, 40_001)
    expect held(1) == [41_001] and listed() == ["2 scan 19:30 null"]
  })
}

test "a heavier parcel in the hold takes the places of the newest that are waiting and don't fit" {
  with_server(() => {
    set_up()
    _ = add_direct_bus(mombasa, "09:00", nairobi, "15:00", 10_000)
    _ = (book(10_000), book(10_000), book(10_000), book(5000))
    parcel = book(3500)
    load(parcel)

    // Bus 2 is overbooked too, but only until those two have given it up.
    expect_corrected(parcel, 35_000)
    expect List.filled_by(5, i => summary(i + 1)) == [
      "10000 booked [1, 2] 19:30",
      "10000 booked [4, 3] 21:30",
      "10000 stranded [] null",
      "5000 booked [1, 2] 19:30",
      "35000 booked [1, 2] 19:30",
    ]

    expect listed() == ["2 weight_change 19:30 21:30", "3 weight_change 19:30 null"]
    expect held(1) == [50_000] and held(2) == [50_000]
  })
}

test "a parcel that keeps its place on the first bus doesn't lose the second to the heavier one" {
  with_server(() => {
    set_up(bus_2: 40_000)
    (parcel, kept, _) = (book(3500), book(10_000), book(10_000, to: nairobi))
    load(parcel)
    expect_corrected(parcel, 35_000)
    expect summary(parcel) == "35000 booked [1, 3] 21:30"
    expect summary(kept) == "10000 booked [1, 2] 19:30"
    expect listed() == ["1 weight_change 19:30 21:30", "3 weight_change 13:30 null"]
  })
}

test "a parcel that makes way on the first bus keeps the second, unless it can't get there" {
  with_server(() => {
    (has_bus_3, is_older) = (each(true, false), each(true, false))
    add_offices()
    _ = add_direct_bus(mombasa, "07:00", nairobi, "13:00")
    _ = add_direct_bus(nairobi, "14:00", kisumu, "19:00")
    if has_bus_3 { _ = add_direct_bus(mombasa, "07:30", nairobi, "13:15") }
    wait_for("06:00")
    (parcel, other) = if is_older { (1, 2) } else { (2, 1) }
    for id in 1..=2 {
      expect book(if id == parcel { 4500 } else { 10_000 }) == id
    }

    load(parcel, "06:45")
    wait_for("06:50")
    expect_corrected(parcel, 45_000)
    if has_bus_3 {
      expect summary(other) == "10000 booked [3, 2] 19:30"
      expect summary(parcel) == "45000 stranded [1] null"
      expect listed()
        == ["{parcel} weight_change 19:30 null", "{other} weight_change 19:30 19:30"].sorted()
    } else {
      expect summary(other) == "10000 stranded [] null"
      expect summary(parcel) == "45000 booked [1, 2] 19:30"
      expect listed() == ["{other} weight_change 19:30 null"]
    }
  })
}

test "a corrected parcel keeps a connection that another could only reach on its second search" {
  with_server(() => {
    add_offices(voi_has_storeroom: true)
    lamu = admin().post("/offices", office_json("Lamu", true)).int_at("id")
    malindi = admin().post("/offices", office_json("Malindi", true)).int_at("id")
    _ = add_bus(50_000, [(mombasa, "02 07:00"), (voi, "02 10:00"), (nairobi, "02 13:00")])
    _ = add_direct_bus(nairobi, "14:00", kisumu, "19:00")
    _ = add_bus(10_000, [(lamu, "02 06:30"), (mombasa, "02 07:30"), (voi, "02 09:00")])
    _ = add_direct_bus(nairobi, "14:00", malindi, "20:00")
    wait_for("06:00")
    (parcel, waiting, feeding) = (book(), book(10_000), book(10_000, from: lamu, to: malindi))
    expect buses_of(waiting) == [1, 2] and buses_of(feeding) == [3, 1, 4]

    load(feeding, "06:30", bus: 3, office: lamu)
    load(parcel, "06:45")
    _ = add_direct_bus(voi, "10:15", nairobi, "13:15")
    _ = add_direct_bus(mombasa, "08:30", malindi, "11:00")

    // Bus 3 is full from Mombasa until the newest parcel has had its turn.
    wait_for("06:50")
    expect_corrected(parcel, 45_000)
    expect summary(parcel) == "45000 booked [1, 2] 19:30"
    expect summary(waiting) == "10000 stranded [] null"
    expect summary(feeding) == "10000 booked [3, 6] 11:30"
    expect listed() == ["2 weight_change 19:30 null", "3 weight_change 20:30 11:30"]
  })
}

test "making room on a bus replans no stranded parcel that's in it, even the heavier one" {
  with_server(() => {
    set_up()
    (parcel, other, _) = (book(3500), book(10_000), book(10_000, to: nairobi))
    load(parcel)
    load(other, "06:56")
    for bus in [3, 2] {
      expect admin().post("/departures/{bus}/cancel", "").status() == 200
    }

    _ = add_direct_bus(nairobi, "17:00", kisumu, "20:00")

    expect_corrected(parcel, 40_000)
    expect summary(parcel) == "40000 stranded [1] null"
    expect summary(other) == "10000 stranded [1] null"
    expect listed()[2..] == ["3 weight_change 13:30 null"]
  })
}

test "a parcel that's to board its own bus again takes nobody's place on that second ride" {
  with_server(() => {
    // The slow bus is full from Voi to Nairobi, so the parcel is booked to overtake it there.
    add_offices()
    stops = [(mombasa, "02 07:00"), (voi, "02 09:00"), (nairobi, "02 15:00"), (kisumu, "02 19:00")]
    slow = add_bus(5000, stops)
    wait_for("06:00")
    _ = book(5000, from: voi, to: nairobi)
    _ = add_direct_bus(voi, "10:00", nairobi, "14:00")
    (parcel, _) = (book(450), book(1000, from: nairobi))
    expect summary(parcel) == "450 booked [1, 2, 1] 19:30"

    load(parcel)
    expect_corrected(parcel, 4500)
    expect listed() == ["2 weight_change 19:30 null"] and held(slow) == [4500, 5000, 1000]
  })
}

test "of two corrections and a booking at once, only one gets a bus's last space" {
  with_server(() => {
    set_up()
    parcels = [book(10_000, to: nairobi), book(10_000, to: nairobi)]
    for i, parcel in parcels { load(parcel, "06:5{i}") }
    (clerks, first) = (List.filled_by(3, _ => add_worker("clerk", mombasa)), each(0..3))
    statuses = tasks.map_index(3, turn => match (first + turn) % 3 {
      2 => send(clerks[2], 30_000, nairobi).status()
      i => stations.correct(clerks[i], parcels[i], 40_000).status()
    })

    // If the booking was first, a correction has crowded it out.
    expect (statuses.sorted(), listed().join(""))
      == if statuses.has(201) {
        ([200, 201, 409], "3 weight_change 13:30 null")
      } else {
        ([200, 409, 409], "")
      }

    expect held(1) == [50_000]
  })
}

test "whatever fails, a correction is saved whole, and moves a parcel once" {
  set_time_limit(5m)
  with_server(() => {
    set_up(bus_2: 10_000)
    (parcel, clerk) = (book(4500), add_worker("clerk", mombasa))
    _ = simulate(() => stations.correct(clerk, parcel, 45_000))
    expect stations.correct(clerk, parcel, 45_000).status() == 200
    expect summary(parcel) == "45000 booked [1, 3] 21:30" and held(2) == [0]
    expect listed() == ["1 weight_change 19:30 21:30"]
  })
}

test "the database itself refuses to give a parcel and its bookings different weights" {
  with_server(() => {
    set_up()
    _ = book(4500)
    with db.Pool = db.new_pool(), db.Db = test_db.of_scene() {
      expect db.transaction(tx => tx.execute("update parcel set grams = 450")) fails _
      expect db.transaction(tx => tx.execute("update booking set grams = 450")) fails _
    }
  })
}
