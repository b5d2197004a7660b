import keys
import tasks
import server/scenarios
import server/test_db
import ./monday { book_across_kenya, coast_bus, lake_bus }
import ./stations {
  add_bus, add_offices, add_worker, admin, held, kisumu, mombasa, nairobi, scan_off, scan_on, send,
  stamp, voi, with_server,
}

with scenarios
with Keys, keys.KeyChecks = stations.test_keys()

test "a parcel is booked across two buses, with a night in a storeroom" {
  with_server(() => {
    add_offices()
    first = add_bus(5000, [(mombasa, "01 13:00"), (voi, "01 15:00"), (nairobi, "01 20:00")])
    _ = add_bus(5000, [(voi, "02 06:00"), (kisumu, "02 12:00")])
    second = add_bus(5000, [(nairobi, "02 08:00"), (kisumu, "02 15:00")])

    parcel = send(add_worker("clerk", mombasa), 3000, kisumu)
    expect parcel.status() == 201 and parcel.text_at("status") == "booked"
    expect parcel.text_at("collect_at") == stamp("02 15:30") and parcel.int_at("legs.size") == 2
    expect parcel.int_at("legs.0.departure_id") == first
      and parcel.int_at("legs.0.to_id") == nairobi
    expect parcel.int_at("legs.1.departure_id") == second
    expect admin().get("/parcels/{parcel.int_at("id")}").body == parcel.body
  })
}

test "each stretch has its own room, which is filled to the gram" {
  with_server(() => {
    add_offices()
    bus = add_bus(5000, [(mombasa, "01 13:00"), (voi, "01 15:00"), (nairobi, "01 20:00")])
    (coast, inland) = (add_worker("clerk", mombasa), add_worker("clerk", voi))
    expect send(inland, 4000, nairobi).status() == 201
    expect send(coast, 1001, nairobi).text_at("code") == "no_route"
    expect send(coast, 1000, nairobi).status() == 201 and send(coast, 4000, voi).status() == 201
    expect held(bus) == [5000, 5000] and test_db.rows("select id from parcel").size == 3
  })
}

test "a parcel that waits for its own bus to come back is shown as getting off and on again" {
  with_server(() => {
    add_offices()
    bus = add_bus(1000, [
      (mombasa, "01 13:00"),
      (nairobi, "01 14:00"),
      (voi, "01 15:00"),
      (nairobi, "01 16:00"),
      (kisumu, "01 17:00"),
    ])
    expect send(add_worker("clerk", nairobi), 1000, voi).status() == 201

    parcel = send(add_worker("clerk", mombasa), 1000, kisumu)
    expect held(bus) == [1000, 1000, 0, 1000] and parcel.int_at("legs.size") == 2
    expect parcel.text_at("legs.0.arrives_at") == stamp("01 14:00")
    expect parcel.text_at("legs.1.leaves_at") == stamp("01 16:00")
  })
}

test "a bus is found up to 14 days ahead, and beats a slow one that leaves sooner" {
  with_server(() => {
    add_offices()
    _ = add_bus(1000, [(mombasa, "01 13:00"), (kisumu, "05 12:00")])
    _ = add_bus(1000, [(mombasa, "04 08:00"), (kisumu, "04 20:00")])
    _ = add_bus(1000, [(mombasa, "14 08:00"), (kisumu, "14 20:00")])
    clerk = add_worker("clerk", mombasa)
    for at in ["04 20:30", "05 12:30", "14 20:30"] {
      expect send(clerk, 1000, kisumu).text_at("collect_at") == stamp(at)
    }
  })
}

test "a parcel needs a weight, and another office to go to" {
  with_server(() => {
    add_offices()
    clerk = add_worker("clerk", mombasa)
    for (grams, office) in [(0, voi), (-5, voi), (Int.max_value(), voi), (5, mombasa), (5, 9)] {
      expect send(clerk, grams, office).status() == 400
    }
  })
}

test "clerks who book at once fill the first bus, and then the next" {
  with_server(() => {
    add_offices()
    first = add_bus(2000, [(mombasa, "01 13:00"), (voi, "01 15:00")])
    second = add_bus(2000, [(mombasa, "01 14:00"), (voi, "01 16:00")])
    clerks = [add_worker("clerk", mombasa), add_worker("clerk", mombasa)]
    statuses = tasks.map_index(5, i => send(clerks[i % 2], 1000, voi).status())
    expect statuses.sorted() == [201, 201, 201, 201, 409]
    expect held(first) == [2000] and held(second) == [2000]
  })
}

test "a retry doesn't book twice, even if a reply is lost" {
  with_server(() => {
    add_offices()
    bus = add_bus(2000, [(mombasa, "01 13:00"), (voi, "01 15:00")])
    clerk = add_worker("clerk", mombasa).with_header("idempotency-key", "k")
    _ = simulate(only: [:lost_reply], () => send(clerk, 1000, voi))
    expect send(clerk, 1000, voi).status() == 201 and held(bus) == [1000]
  })
}

test "the database itself refuses a write that would overload a bus" {
  with_server(() => {
    add_offices()
    _ = add_bus(1000, [(mombasa, "01 13:00"), (voi, "01 15:00")])
    _ = add_bus(999, [(mombasa, "01 14:00"), (voi, "01 16:00")])
    expect send(add_worker("clerk", mombasa), 1000, voi).status() == 201
    with db.Pool = db.new_pool(), db.Db = test_db.of_scene() {
      expect db.transaction(tx => tx.execute("update booking set departure_id = 2")) fails _
      expect db.transaction(tx => tx.execute("update departure set allowance_grams = 999")) fails _
      db.transaction(tx => tx.execute("update departure set allowance_grams = 1000"))
      db.transaction(tx => tx.execute("update booking set departure_id = 2"))
    }
  })
}

test "a parcel is collected once, at its destination, after it has arrived" {
  with_server(() => {
    parcel = book_across_kenya()
    (clerk, path) = (add_worker("clerk", kisumu), "/parcels/{parcel}/collect")
    on_shelf = "/parcels?status=arrived&destination_id={kisumu}"
    expect clerk.post(path, "").text_at("code") == "wrong_status"

    _ = scan_off(clerk, parcel, kisumu)
    expect clerk.get(on_shelf).int_at("items.0.id") == parcel
    expect clerk.get("/parcels?destination_id={voi}").int_at("items.size") == 0
    expect add_worker("clerk", voi).post(path, "").text_at("code") == "not_here"
    expect clerk.post(path, "").text_at("status") == "collected"

    expect clerk.get(on_shelf).int_at("items.size") == 0
    expect clerk.post(path, "").status() == 409 and scan_off(clerk, parcel, kisumu).status() == 409
  })
}

test "canceling a parcel releases its space, but not while it's in a bus" {
  with_server(() => {
    parcel = book_across_kenya()
    (clerk, path) = (add_worker("clerk", mombasa), "/parcels/{parcel}/cancel")
    _ = scan_on(add_worker("conductor"), parcel, coast_bus, mombasa)
    expect clerk.post(path, "").text_at("code") == "not_here"

    _ = scan_off(clerk, parcel, mombasa)
    expect clerk.post(path, "").text_at("status") == "canceled"
    expect held(coast_bus) == [0, 0] and held(lake_bus) == [0]
    expect admin().post("/parcels/{parcel}/replan", "").status() == 409
  })
}
