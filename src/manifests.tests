import keys
import random { Rng }
import server/scenarios
import server/test_db
import ./departures { NewStop, Schedule }
import ./hours { Opening, Week, march }
import ./kenyan_time { Stamp, hour }
import ./monday { book_across_kenya, coast_bus }
import ./offices { OfficeDetails }
import ./stations {
  add_worker, admin, bus_json, kisumu, mombasa, nairobi, office_json, scan_on, send, stamp, voi,
  wait_until, with_server,
}
import ./tuesday { kisumu_bus, late_kisumu_bus, load_in_mombasa, nairobi_bus }

with scenarios
with Keys, keys.KeyChecks = stations.test_keys()

test "a manifest says what comes off and goes on at each stop" {
  with_server(() => {
    through = book_across_kenya()
    short = send(add_worker("clerk", mombasa), 200, voi).int_at("id")
    joining = send(add_worker("clerk", voi), 30, nairobi).int_at("id")

    reply = add_worker("conductor").get("/departures/{coast_bus}/manifest")
    stops = json.decode<Manifest>(reply.body).stops
    expect stops.map(stop => stop.booked_grams) == [1200, 1030, 0]
    expect stops.map(stop => stop.load.map(item => item.parcel_id))
      == [[through, short], [joining], []]
    expect stops.map(stop => stop.unload.map(item => item.parcel_id))
      == [[], [short], [through, joining]]
    expect stops.all(stop => stop.ask_dispatcher.is_empty())
  })
}

// The Nairobi bus's `unload` and `ask_dispatcher` in Nairobi, where it ends with one parcel aboard.
fn lists_in_nairobi() -> (Text, Text) {
  manifest = admin().get("/departures/{nairobi_bus}/manifest")
  expect manifest.int_at("stops.0.booked_grams") == 4500
  (manifest.json_at("stops.1.unload"), manifest.json_at("stops.1.ask_dispatcher"))
}

const the_parcel = `[{"parcel_id":1,"grams":4500}]`

fn delay_nairobi_bus(reaches_nairobi: Str) {
  stops = [(mombasa, "02 07:00"), (nairobi, reaches_nairobi)]
  expect admin().put("/departures/{nairobi_bus}", bus_json(50_000, stops)).status() == 200
}

test "a conductor is told to ask about a parcel whose bus is delayed until its office has closed" {
  with_server(() => {
    path = "/parcels/{load_in_mombasa(nairobi)}"
    wait_until("02 12:00")
    if each(true, false) {
      delay_nairobi_bus("02 22:00")
      expect admin().get(path).text_at("status") == "stranded"
      expect lists_in_nairobi() == ("[]", the_parcel)
    } else {
      delay_nairobi_bus("02 21:59")
      shown = admin().get(path)
      expect shown.text_at("status") == "booked"
        and shown.text_at("collect_at") == stamp("03 06:29")
      expect lists_in_nairobi() == (the_parcel, "[]")
    }
  })
}

test "a stranded parcel is unloaded at an open office, going by its hours as they now stand" {
  with_server(() => {
    parcel = load_in_mombasa(kisumu)
    wait_until("02 12:00")
    for bus in [kisumu_bus, late_kisumu_bus] { _ = admin().post("/departures/{bus}/breakdown", "") }
    expect admin().get("/parcels/{parcel}").text_at("status") == "stranded"
    expect lists_in_nairobi() == (the_parcel, "[]")

    _ = admin().put("/offices/{nairobi}", office_json("Nairobi", true, "06:00-13:00"))
    expect lists_in_nairobi() == ("[]", the_parcel)
  })
}

test "a parcel that's still booked is unloaded, if its office has opened since the bus was due" {
  with_server(() => {
    parcel = load_in_mombasa(nairobi)
    wait_until("02 13:30")
    _ = admin().put("/offices/{nairobi}", office_json("Nairobi", true, "13:15-22:00"))
    expect admin().get("/parcels/{parcel}").text_at("status") == "booked"
    expect lists_in_nairobi() == (the_parcel, "[]")
  })
}

// Each parcel that comes off the coast bus, as its stop's position, its list and its id. This goes
// by the tables and the database's calendar, and shares nothing with the manifest.
fn due_off() -> List<Text> {
  test_db.rows("""
    select concat_ws(' ', stop.position, list, parcel.id)
    from booking held
    join parcel on parcel.id = parcel_id
    join stop on stop.departure_id = held.departure_id and stop.position = held.position + 1
    join office on office.id = office_id,
    lateral (select arrives_at at time zone interval '3 hours') due (at),
    lateral (select to_jsonb(office) ->> to_char(at, 'dy'), to_char(at, 'HH24:MI')) day (opening, clock),
    lateral (select clock >= left(opening, 5) and clock < right(opening, 5)) door (is_open),
    lateral (
      select case when status = 'stranded' and is_open is not true then 'ask_dispatcher' else 'unload' end
    ) work (list)
    where held.departure_id = 1 and not exists (
      select from booking onward
      where (onward.parcel_id, onward.departure_id, onward.position) = (parcel.id, 1, stop.position))
    order by stop.position, list, parcel.id
    """)
    .map(row => row[0] else panic("concat_ws isn't null"))
}

// The same, as its manifest has them.
fn listed_off() -> List<Text> {
  reply = admin().get("/departures/{coast_bus}/manifest")
  var lines = List<Text>()
  for position, stop in json.decode<Manifest>(reply.body).stops {
    for item in stop.ask_dispatcher { lines.push("{position} ask_dispatcher {item.parcel_id}") }
    for item in stop.unload { lines.push("{position} unload {item.parcel_id}") }
  }

  lines
}

// These are on a grid of hours, so that a bus often comes just as an office opens or closes.
fn random_office(edit rng: Rng, name: Str) -> OfficeDetails {
  choices = ["00:00-24:00", "06:00-22:00", "02:00-16:00", "16:00-20:00", "closed"]
  days = List.filled_by(3, _ => Opening.read(choices[rng.below(choices.size)]))
  hours = Week { mon: days[0], tue: days[1], wed: days[2] }
  OfficeDetails { name, hours, handling_minutes: 30, has_storeroom: rng.below(3) > 0 }
}

fn random_coast_bus(edit rng: Rng) -> Schedule {
  var time = march("01 14:00")
  var stops: List<NewStop> = [
    NewStop { office_id: mombasa, arrives_at: none, leaves_at: Stamp { time } },
  ]
  for office_id in [voi, nairobi] {
    arrives_at = Stamp { time: time + (1 + rng.below(8)) * 2 * hour }
    time = arrives_at.time + rng.below(3) * 2 * hour
    stops.push(NewStop { office_id, arrives_at, leaves_at: Stamp { time } })
  }

  Schedule { bus: "KDA 123A", allowance_grams: 5000, stops }
}

test "whatever the times and hours, a stranded parcel is only unloaded at an open office" {
  set_time_limit(5m)
  var rng = random.new(u64(each(0..4)))
  with_server(() => {
    _ = book_across_kenya()  // This one is never loaded.
    (clerk, conductor) = (add_worker("clerk", mombasa), add_worker("conductor"))
    for destination in [nairobi, voi, kisumu, voi, nairobi] {
      parcel = send(clerk, 100, destination).int_at("id")
      expect scan_on(conductor, parcel, coast_bus, mombasa).status() == 200
    }

    var has_asked = false
    for _ in 0..30 {
      reply = match rng.below(3) {
        0 => admin().put("/offices/{voi}", json.encode(random_office(edit rng, "Voi")))
        1 => admin().put("/offices/{nairobi}", json.encode(random_office(edit rng, "Nairobi")))
        else => admin().put("/departures/{coast_bus}", json.encode(random_coast_bus(edit rng)))
      }

      expected = due_off()
      expect reply.status() == 200 and listed_off() == expected
      has_asked = has_asked or expected.any(line => line.contains("ask_dispatcher"))
    }

    expect has_asked
  })
}
