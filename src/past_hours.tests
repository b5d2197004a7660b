// Parcels that are at an office while its hours change. The 8th is a Monday.
import json
import keys
import random
import sql
import server/db { Schema }
import server/scenarios { Reply, wait }
import server/test_db
import ./database
import ./hours { Week, daily }
import ./kenyan_time { Stamp }
import ./main as server
import ./offices { OfficeDetails }
import ./search_model { Station, random_station, time_of }
import ./stations {
  add_bus, add_offices, add_worker, admin, break_down, held, is_quiet, kisumu, mombasa, nairobi,
  scan_off, scan_on, send, stamp, wait_until, with_server,
}

with scenarios
with Keys, keys.KeyChecks = stations.test_keys()

fn change_office(id: Int, week: Week, handling_minutes: Int = 30) -> Reply {
  office = OfficeDetails { name: "Office {id}", hours: week, handling_minutes, has_storeroom: true }
  admin().put("/offices/{id}", json.encode(office))
}

fn due(parcel: Int) -> Text { admin().get("/parcels/{parcel}").text_at("collect_at") }

// Two parcels reach Nairobi five minutes before it shuts. The first is to go on by bus 3, since bus
// 2 leaves too soon, and the second has arrived.
fn come_at_closing_time() -> (Int, Int) {
  add_offices()
  expect is_quiet(change_office(nairobi, daily("08:00-17:00")))
  _ = add_bus(50_000, [(mombasa, "08 13:00"), (nairobi, "08 16:55")])
  _ = add_bus(50_000, [(nairobi, "09 08:05"), (kisumu, "09 13:00")])
  _ = add_bus(50_000, [(nairobi, "09 09:00"), (kisumu, "09 14:00")])

  wait_until("08 06:00")
  (clerk, conductor) = (add_worker("clerk", mombasa), add_worker("conductor"))
  parcels = [kisumu, nairobi].map(office => send(clerk, 4500, office).int_at("id"))
  wait_until("08 12:55")
  for parcel in parcels {
    expect scan_on(conductor, parcel, 1, mombasa).status() == 200
  }

  wait_until("08 16:55")
  for parcel in parcels { expect scan_off(conductor, parcel, nairobi).status() == 200 }

  expect held(3) == [4500] and due(parcels[1]) == stamp("09 08:25")
  (parcels[0], parcels[1])
}

test "a later closing time doesn't count last night as handling" {
  with_server(() => {
    (onward, _) = come_at_closing_time()
    wait_until("09 08:00")
    expect is_quiet(change_office(nairobi, daily("08:00-20:00")))
    expect break_down(3).json_at("rebooked.0.collect_at") == "null"
    expect admin().get("/parcels/{onward}").text_at("status") == "stranded" and held(2) == [0]
  })
}

test "each change of hours counts from when it's made, and a new handling time applies at once" {
  with_server(() => {
    (_, arrived) = come_at_closing_time()
    for (at, open, handling_minutes, collect_at) in [
      ("08 18:00", "08:00-20:00", 30, "08 18:25"),
      ("08 18:10", "08:00-17:00", 30, "09 08:15"),
      ("09 08:05", "08:00-17:00", 60, "09 08:45"),
    ] {
      wait_until(at)
      expect change_office(nairobi, daily(open), handling_minutes).int_at("rebooked.size") == 1
      expect due(arrived) == stamp(collect_at) and held(3) == [4500]
    }
  })
}

test "a parcel that was handled on Sunday keeps its bus when its office gives up Sundays" {
  with_server(() => {
    add_offices()
    bus = add_bus(50_000, [(mombasa, "08 06:15"), (nairobi, "08 13:00")])
    wait_until("07 10:00")
    parcel = send(add_worker("clerk", mombasa), 4500, nairobi).int_at("id")

    wait_until("08 06:05")
    expect is_quiet(change_office(mombasa, Week { ..daily("06:00-22:00"), sun: none }))
    expect is_quiet(admin().post("/parcels/{parcel}/replan", ""))
    expect scan_on(add_worker("conductor"), parcel, bus, mombasa).text_at("collect_at")
      == stamp("08 13:30")
  })
}

// A parcel that came to Nairobi on Sunday, ten minutes before it shut, as it was stored before past
// hours were kept.
const old_rows: Sql = """
  insert into office (name, sun, mon, handling_minutes, has_storeroom)
  select name, '08:00-17:00', '13:00-17:00', 30, true from unnest(array['Mombasa', 'Voi', 'Nairobi']) name;
  insert into parcel (grams, origin_id, destination_id, status, collect_at)
  values (4500, 1, 3, 'booked', '2027-03-01 13:20+03');
  insert into scan (parcel_id, kind, office_id, account_id, at)
  values (1, 'unloaded', 3, 1, '2027-02-28 16:50+03');
  update parcel set status = 'arrived'
  """

test "hours that are already stored have always applied" {
  test_db.run(server.main, database.Migrations.steps[..15], inserts: [old_rows], () => {
    wait_until("01 12:30")
    expect change_office(nairobi, daily("06:00-12:55")).text_at("rebooked.0.collect_at")
      == stamp("01 12:50")
  })
}

fn time_json(hour: Int?) -> Text { json.encode(hour.map(at => Stamp { time: time_of(at) })) }

// Nairobi's hours change every few hours for three days. Each hour until then, a bus leaves it for
// Kisumu, which never shuts. The model keeps a diary of when it was really open.
test "however the hours change, a parcel is ready once its office has been open for long enough" {
  set_time_limit(5m)
  var rng = random.new(u64(each(0..4)))
  with_server(() => {
    add_offices()
    for id in [nairobi, kisumu] { expect is_quiet(change_office(id, daily("00:00-24:00"), 0)) }
    _ = add_bus(50_000, [(mombasa, "01 13:00"), (nairobi, "01 14:00")])
    for hour in 14..86 {
      times = [hour, hour + 1].map(at => "0{1 + at / 24} {(at % 24).zero_pad(2)}")
      _ = add_bus(50_000, [(nairobi, "{times[0]}:30"), (kisumu, "{times[1]}:00")])
    }

    // The even parcels stop in Nairobi, and the odd ones go on.
    (clerk, conductor) = (add_worker("clerk", mombasa), add_worker("conductor"))
    for id in 1..=12 {
      expect send(clerk, 1, if id % 2 == 0 { nairobi } else { kisumu }).int_at("id") == id
    }

    var station = Station {
      open_hours: List.filled(7, (0, 24)),
      handling_hours: 0,
      has_storeroom: true,
    }

    var came = Map<Int, Int>(), now = 13
    for round in 0..24 {
      now += 1 + rng.below(4)
      wait(Moment.from_seconds(time_of(now)) + 10ms - Clock.now())
      if round % 2 == 0 {
        came[1 + round / 2] = now
        expect scan_off(conductor, 1 + round / 2, nairobi).status() == 200
      }

      // One that's ready keeps its time, so there's no more to check.
      came.retain((id, since) => {
        id % 2 == 1 or not (station.collection_hour(since, since) is some(at) and at <= now)
      })

      new = random_station(edit rng)
      station.change_to(Station { ..new, handling_hours: rng.below(16), has_storeroom: true }, now)
      office = station.office()
      expect change_office(nairobi, office.hours, office.handling_minutes).status() == 200
      expect Clock.now().seconds() == time_of(now)

      for id, since in came {
        var ready_at = station.collection_hour(since, since)
        if id % 2 == 1 {
          expect admin().post("/parcels/{id}/replan", "").status() == 200
          buses = List.filled_by(86, hour => Int(hour))
          ready_at = buses
            .first_where(hour => hour >= now and station.can_hand_on(since, now, hour))
            .map(leaves => leaves + 1)
        }

        expect admin().get("/parcels/{id}").json_at("collect_at") == time_json(ready_at)
      }
    }
  })
}
