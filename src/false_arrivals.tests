// Parcels that are scanned in at their destination, and then turn up somewhere else.
import keys
import sql
import tasks
import server/db { Schema }
import server/scenarios { Reply }
import server/test_db
import ./database
import ./main as server
import ./stations {
  add_bus, add_worker, admin, held, kisumu, nairobi, office_json, scan_off, scan_on, send, stamp,
  wait_until, with_server,
}
import ./tuesday { kisumu_bus, late_kisumu_bus, load_in_mombasa }

with scenarios
with Keys, keys.KeyChecks = stations.test_keys()

// The Nairobi bus has reached Nairobi, where its conductor picks Kisumu on the scanner.
fn arrive_by_mistake() -> Int {
  parcel = load_in_mombasa(kisumu)
  wait_until("02 13:00")
  reply = scan_off(add_worker("conductor"), parcel, kisumu)
  expect reply.text_at("status") == "arrived" and reply.text_at("collect_at") == stamp("02 13:30")
  parcel
}

fn find_in_nairobi(parcel: Int, at: Str) -> Reply {
  wait_until(at)
  scan_off(add_worker("clerk", nairobi), parcel, nairobi)
}

test "an arrived parcel that's scanned in elsewhere is rebooked from there, and delivered" {
  with_server(() => {
    (parcel, conductor) = (arrive_by_mistake(), add_worker("conductor"))
    found = find_in_nairobi(parcel, "02 13:10")
    expect found.text_at("status") == "booked" and found.text_at("collect_at") == stamp("02 19:30")
    expect found.int_at("legs.0.departure_id") == kisumu_bus and held(kisumu_bus) == [4500]

    listed = admin().get("/rebookings")
    expect listed.int_at("items.size") == 1 and listed.text_at("items.0.cause") == "scan"
    expect listed.int_at("items.0.last_scan_office_id") == nairobi
    expect listed.text_at("items.0.was_collect_at") == stamp("02 13:30")
    expect listed.text_at("items.0.collect_at") == stamp("02 19:30")

    expect scan_on(conductor, parcel, kisumu_bus, nairobi).status() == 200
    wait_until("02 19:00")
    expect scan_off(conductor, parcel, kisumu).text_at("collect_at") == stamp("02 19:30")
    expect add_worker("clerk", kisumu).post("/parcels/{parcel}/collect", "").text_at("status")
      == "collected"
  })
}

test "after a false arrival, the handling time runs from the new scan" {
  with_server(() => {
    (at, bus, collect_at) =
      each(("02 13:30", kisumu_bus, "02 19:30"), ("02 13:31", late_kisumu_bus, "02 21:30"))
    found = find_in_nairobi(arrive_by_mistake(), at)
    expect found.text_at("status") == "booked" and found.text_at("collect_at") == stamp(collect_at)
    expect found.int_at("legs.0.departure_id") == bus
  })
}

test "after a false arrival, a parcel doesn't get back space that another has taken" {
  with_server(() => {
    parcel = arrive_by_mistake()
    wait_until("02 13:05")
    expect send(add_worker("clerk", nairobi), 46_000, kisumu).int_at("legs.0.departure_id")
      == kisumu_bus
    expect find_in_nairobi(parcel, "02 13:10").text_at("collect_at") == stamp("02 21:30")
    expect held(kisumu_bus) == [46_000] and held(late_kisumu_bus) == [4500]
  })
}

test "after a false arrival, a parcel with no bus left is stranded, and can't be collected" {
  with_server(() => {
    parcel = arrive_by_mistake()
    found = find_in_nairobi(parcel, "02 15:31")
    expect found.text_at("status") == "stranded" and found.json_at("collect_at") == "null"
    expect found.int_at("legs.size") == 0

    listed = admin().get("/rebookings")
    expect listed.text_at("items.0.was_collect_at") == stamp("02 13:30")
    expect listed.json_at("items.0.collect_at") == "null"

    clerk = add_worker("clerk", nairobi)
    refused = clerk.post("/parcels/{parcel}/collect", "")
    expect refused.status() == 409 and refused.text_at("code") == "wrong_status"
    expect admin().post("/parcels/{parcel}/replan", "").status() == 200
    expect clerk.post("/parcels/{parcel}/cancel", "").text_at("status") == "canceled"
    expect scan_off(clerk, parcel, nairobi).text_at("code") == "wrong_status"
  })
}

test "a false arrival is listed even if it had no collection time to withdraw" {
  with_server(() => {
    parcel = arrive_by_mistake()
    never_open = office_json("Kisumu", true, "")
    expect admin().put("/offices/{kisumu}", never_open).json_at("rebooked.0.collect_at") == "null"
    expect find_in_nairobi(parcel, "02 13:10").text_at("status") == "stranded"
    expect admin().get("/rebookings").text_at("items.0.cause") == "scan"
  })
}

test "a second scan at the destination changes nothing, and a collected parcel refuses scans" {
  with_server(() => {
    (parcel, clerk) = (arrive_by_mistake(), add_worker("clerk", kisumu))
    wait_until("02 13:10")
    again = scan_off(clerk, parcel, kisumu)
    expect again.text_at("status") == "arrived" and again.text_at("collect_at") == stamp("02 13:30")
    expect admin().get("/rebookings").int_at("items.size") == 0

    expect clerk.post("/parcels/{parcel}/collect", "").text_at("status") == "collected"
    refused = find_in_nairobi(parcel, "02 13:20")
    expect refused.status() == 409 and refused.text_at("code") == "wrong_status"
  })
}

test "a scan elsewhere and a handover at once don't both succeed" {
  with_server(() => {
    parcel = arrive_by_mistake()
    (lakeside, inland) = (add_worker("clerk", kisumu), add_worker("clerk", nairobi))
    scan_turn = each(0..2)
    statuses = tasks.map_index(2, i => if i == scan_turn {
      scan_off(inland, parcel, nairobi).status()
    } else {
      lakeside.post("/parcels/{parcel}/collect", "").status()
    })

    expect statuses.sorted() == [200, 409]
    expect (admin().get("/parcels/{parcel}").text_at("status"), held(kisumu_bus)[0])
      == if statuses[scan_turn] == 200 { ("booked", 4500) } else { ("collected", 0) }
  })
}

test "the database itself refuses an arrived parcel whose last scan isn't at its destination" {
  with_server(() => {
    parcel = arrive_by_mistake()
    with db.Pool = db.new_pool(), db.Db = test_db.of_scene() {
      expect db.transaction(tx => tx.execute("""
        insert into scan (parcel_id, kind, office_id, account_id, at)
        values ({parcel}, 'unloaded', {nairobi}, 1, now())
        """)) fails _
      _ = find_in_nairobi(parcel, "02 13:10")
      expect db.transaction(tx => tx.execute("update parcel set status = 'arrived'")) fails _
      db.transaction(tx => tx.execute("update parcel set status = 'canceled'"))
    }
  })
}

// Three parcels for Kisumu, as they could be stored before that rule. The first is in Nairobi, the
// second came back to Kisumu, and the third was handed over in Nairobi.
const old_rows: Sql = """
  insert into office (name, mon, handling_minutes, has_storeroom)
  select name, '06:00-22:00', 30, true from unnest(array['Mombasa', 'Voi', 'Nairobi', 'Kisumu']) name;
  insert into parcel (grams, origin_id, destination_id, status, collect_at)
  select 4500, 1, 4, status, '2027-03-01 11:00+03' from unnest(array['arrived', 'arrived', 'collected']) status;
  insert into scan (parcel_id, kind, office_id, account_id, at)
  select parcel_id, kind, office_id, 1, '2027-03-01 10:30+03' from (values
    (1, 'accepted', 1), (1, 'unloaded', 4), (1, 'unloaded', 3),
    (2, 'accepted', 1), (2, 'unloaded', 4), (2, 'unloaded', 3), (2, 'unloaded', 4),
    (3, 'accepted', 1), (3, 'unloaded', 4), (3, 'unloaded', 3), (3, 'collected', 3)
  ) scans (parcel_id, kind, office_id)
  """

test "a false arrival that's already stored is stranded and listed, and can be replanned" {
  test_db.run(server.main, database.Migrations.steps[..9], inserts: [old_rows], () => {
    expect test_db.rows("select status, collect_at is null from parcel order by id")
      == [["stranded", "t"], ["arrived", "f"], ["collected", "f"]]

    listed = admin().get("/rebookings")
    expect listed.int_at("items.size") == 1 and listed.int_at("items.0.parcel_id") == 1
    expect listed.text_at("items.0.cause") == "scan"
    expect listed.int_at("items.0.last_scan_office_id") == nairobi
    expect listed.text_at("items.0.was_collect_at") == stamp("01 11:00")
    expect listed.json_at("items.0.collect_at") == "null"

    _ = add_bus(50_000, [(nairobi, "01 14:00"), (kisumu, "01 19:00")])
    expect admin().post("/stranded/replan", "").text_at("rebooked.0.collect_at")
      == stamp("01 19:30")
  })
}
