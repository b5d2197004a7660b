import json
import keys
import tasks
import server/scenarios { wait }
import ./monday { book_across_kenya, coast_bus, lake_bus, late_lake_bus }
import ./stations {
  add_bus, add_offices, add_worker, admin, break_down, held, is_quiet, kisumu, mombasa, nairobi,
  office_json, scan_off, scan_on, send, stamp, voi, with_server,
}
import ./tuesday { add_direct_bus, book, buses_of, rebooked }

with scenarios
with Keys, keys.KeyChecks = stations.test_keys()

test "a breakdown rebooks the oldest parcel first, strands what doesn't fit, and lists both" {
  with_server(() => {
    first = book_across_kenya()
    clerk = add_worker("clerk", mombasa)
    second = send(clerk, 1000, kisumu).int_at("id")
    expect send(clerk, 300, voi).status() == 201

    (action, cause) = each(("breakdown", "breakdown"), ("cancel", "cancellation"))
    reply = admin().post("/departures/{lake_bus}/{action}", "")
    expect reply.int_at("rebooked.size") == 2 and reply.int_at("rebooked.0.parcel_id") == first
    expect reply.text_at("rebooked.0.was_collect_at") == stamp("01 19:30")
    expect reply.text_at("rebooked.0.collect_at") == stamp("01 21:30")
    expect reply.json_at("rebooked.1.collect_at") == "null"
    expect reply.text_at("rebooked.1.cause") == cause
    expect admin().get("/parcels/{second}").text_at("status") == "stranded"
    expect held(coast_bus) == [1300, 1000]
      and held(lake_bus) == [0]
      and held(late_lake_bus) == [1000]

    listed = clerk.get("/rebookings?departure_id={lake_bus}&destination_id={kisumu}")
    expect listed.int_at("items.size") == 2
      and listed.json_at("items.1") == reply.json_at("rebooked.0")
    expect clerk.get("/rebookings?destination_id={voi}").int_at("items.size") == 0
    expect clerk.get("/rebookings?departure_id={coast_bus}").int_at("items.size") == 0
    expect send(clerk, 1000, kisumu).text_at("code") == "no_route"
    expect break_down(lake_bus).status() == 409 and break_down(9).status() == 404
  })
}

test "a parcel is rebooked from its last scan, and not from where it was handed in" {
  with_server(() => {
    parcel = book_across_kenya()
    from_origin = add_bus(5000, [(mombasa, "01 16:00"), (kisumu, "01 20:00")])
    wait(3h)
    _ = scan_off(add_worker("conductor"), parcel, nairobi)
    expect break_down(lake_bus).int_at("rebooked.0.last_scan_office_id") == nairobi
    expect held(from_origin) == [0] and held(late_lake_bus) == [1000]
  })
}

test "a parcel that's on the road keeps the space that it's in, even if it's stranded" {
  with_server(() => {
    parcel = book_across_kenya()
    _ = scan_on(add_worker("conductor"), parcel, coast_bus, mombasa)
    wait(90m)
    reply = break_down(lake_bus)
    expect reply.text_at("rebooked.0.collect_at") == stamp("01 21:30")
    expect reply.json_at("rebooked.0.is_provisional") == "false"
    expect break_down(late_lake_bus).json_at("rebooked.0.collect_at") == "null"
    expect held(coast_bus) == [1000, 1000]

    expect break_down(coast_bus).int_at("rebooked.0.parcel_id") == parcel
    expect held(coast_bus) == [0, 0]
  })
}

test "a parcel in the broken bus has a provisional plan, until it's scanned again" {
  with_server(() => {
    (parcel, conductor) = (book_across_kenya(), add_worker("conductor"))
    too_soon = add_bus(5000, [(mombasa, "01 13:45"), (kisumu, "01 18:00")])
    from_mombasa = add_bus(5000, [(mombasa, "01 15:00"), (nairobi, "01 17:00")])
    from_voi = add_bus(5000, [(voi, "01 14:30"), (nairobi, "01 15:30")])
    _ = scan_on(conductor, parcel, coast_bus, mombasa)
    wait(90m)

    reply = break_down(coast_bus)
    expect reply.text_at("rebooked.0.collect_at") == stamp("01 21:30")
    expect reply.json_at("rebooked.0.is_provisional") == "true"
    expect held(coast_bus) == [0, 0] and held(too_soon) == [0] and held(from_mombasa) == [1000]

    found = scan_off(conductor, parcel, voi)
    expect found.text_at("collect_at") == stamp("01 19:30")
      and found.json_at("is_provisional") == "false"
    expect held(from_mombasa) == [0] and held(from_voi) == [1000] and held(late_lake_bus) == [0]
  })
}

test "a booking, a scan and a breakdown at once leave nothing on the broken bus" {
  with_server(() => {
    parcel = book_across_kenya()
    (clerk, conductor) = (add_worker("clerk", nairobi), add_worker("conductor"))
    shift = each(0..3)
    statuses = tasks.map_index(3, i => match (i + shift) % 3 {
      0 => send(clerk, 500, kisumu).status()
      1 => scan_off(conductor, parcel, nairobi).status()
      else => break_down(lake_bus).status()
    })

    expect statuses.sorted() == [200, 200, 201]
    expect held(coast_bus) == [0, 0] and held(lake_bus) == [0] and held(late_lake_bus) == [1500]
  })
}

test "whatever fails, a breakdown is saved whole, and a retry gets its list" {
  set_time_limit(5m)
  with_server(() => {
    _ = book_across_kenya()
    (dispatcher, path) =
      (admin().with_header("idempotency-key", "k"), "/departures/{lake_bus}/breakdown")
    _ = simulate(() => dispatcher.post(path, ""))
    expect dispatcher.post(path, "").text_at("rebooked.0.collect_at") == stamp("01 21:30")
    expect held(lake_bus) == [0] and held(late_lake_bus) == [1000]
    expect admin().get("/rebookings").int_at("items.size") == 1
  })
}

test "stranded parcels are replanned onto a relief bus" {
  with_server(() => {
    parcel = book_across_kenya()
    _ = break_down(coast_bus)
    expect admin().post("/stranded/replan", "").int_at("rebooked.size") == 0

    relief = add_bus(5000, [(mombasa, "01 14:00"), (nairobi, "01 17:00")])
    expect admin().post("/stranded/replan", "").text_at("rebooked.0.collect_at")
      == stamp("01 21:30")
    expect admin().get("/parcels/{parcel}").text_at("status") == "booked" and held(relief) == [1000]
  })
}

test "a replan leaves the best plan alone, and moves a parcel that has missed its bus" {
  with_server(() => {
    parcel = book_across_kenya()
    wait(3h)
    _ = scan_off(add_worker("conductor"), parcel, nairobi)
    path = "/parcels/{parcel}/replan"
    expect admin().post(path, "").int_at("rebooked.size") == 0

    wait(90m)
    expect admin().post(path, "").text_at("rebooked.0.collect_at") == stamp("01 21:30")
    expect held(lake_bus) == [0] and held(late_lake_bus) == [1000]
  })
}

test "a parcel isn't stranded for want of space that the same breakdown frees" {
  with_server(() => {
    add_offices()
    broken = add_bus(5000, [(voi, "01 13:00"), (nairobi, "01 16:00"), (kisumu, "01 19:00")])
    older = send(add_worker("clerk", voi), 1000, nairobi).int_at("id")
    full = add_bus(1000, [(mombasa, "01 13:00"), (voi, "01 14:00"), (nairobi, "01 15:00")])
    newer = send(add_worker("clerk", mombasa), 1000, kisumu).int_at("id")
    expect scan_on(add_worker("conductor"), newer, full, mombasa).status() == 200
    relief = add_bus(1000, [(voi, "01 15:00"), (kisumu, "01 20:00")])

    // The newer parcel now gets off in Voi, which is where the older one needs to get on.
    reply = break_down(broken)
    expect reply.int_at("rebooked.0.parcel_id") == older
    expect reply.json_at("rebooked.0.collect_at") == json.quote(stamp("01 15:30"))
    expect reply.text_at("rebooked.1.collect_at") == stamp("01 20:30")
    expect held(full) == [1000, 1000] and held(relief) == [1000]
  })
}

test "a parcel that loses a bus holds the rest of its space until its turn, if that still connects" {
  with_server(() => {
    // Voi has no storeroom, so both parcels are booked to spend the night in a bus.
    add_offices()
    night_bus = add_bus(50_000, [(voi, "01 15:00"), (nairobi, "01 23:00"), (voi, "02 07:00")])
    slow = add_direct_bus(voi, "10:00", kisumu, "16:00")
    older = book(from: voi)
    fast = add_direct_bus(voi, "09:00", kisumu, "15:00", 4500)
    newer = book(from: voi)
    expect buses_of(older) == [night_bus, slow] and buses_of(newer) == [night_bus, fast]

    expect is_quiet(admin().put("/offices/{voi}", office_json("Voi", true)))
    expect rebooked(break_down(night_bus)) == ["1 breakdown 16:30 16:30", "2 breakdown 15:30 15:30"]
    expect buses_of(older) == [slow] and buses_of(newer) == [fast]
  })
}

// The ids on each of a list's two pages.
fn two_pages(path: Str, field: Str) -> List<List<Int>> {
  first = admin().get(path)
  second = admin().get("{path}&after={first.text_at("next").percent_encode()}")
  expect json.parse(second.body).at("next").opt_text() is none
  [first, second].map(page => {
    List.filled_by(page.int_at("items.size"), i => page.int_at("items.{i}.{field}"))
  })
}

test "the 101 parcels that a breakdown strands are listed on two pages" {
  set_time_limit(5m)
  with_server(() => {
    add_offices()
    bus = add_direct_bus(mombasa, "07:00", nairobi, "13:00")
    clerk = add_worker("clerk", mombasa)
    ids = List.filled_by(101, _ => send(clerk, 100, nairobi).int_at("id"))
    expect ids == List.filled_by(101, i => i + 1) and break_down(bus).status() == 200

    expect two_pages("/parcels?status=stranded", "id") == [ids[..100], [101]]
    expect two_pages("/rebookings?departure_id={bus}", "parcel_id") == [ids[1..].reversed(), [1]]
  })
}
