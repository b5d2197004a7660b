// Runs random weeks of work through the server. After each request, the stored plans are compared
// with a model that tries every route.
import json
import keys
import random { Rng }
import server/scenarios { TestClient, wait }
import server/test_db
import ./departures { NewStop, Schedule }
import ./kenyan_time { Stamp }
import ./network_model { Bus, Call, Network, Parcel, Plan, Ride }
import ./offices { OfficeDetails }
import ./search_model { Station, random_station, time_of }
import ./stations { add_offices, add_worker, admin, kisumu, mombasa, send, with_server }

with scenarios
with Keys, keys.KeyChecks = stations.test_keys()

fn office_json(id: Int, station: Station) -> Text {
  office = station.office()
  json.encode(OfficeDetails {
    name: "Office {id}",
    hours: office.hours,
    handling_minutes: office.handling_minutes,
    has_storeroom: office.has_storeroom,
  })
}

fn bus_json(bus: Bus) -> Text {
  stops = bus.calls.map(call => NewStop {
    office_id: call.office,
    arrives_at: Stamp { time: time_of(call.arrives) },
    leaves_at: Stamp { time: time_of(call.leaves) },
  })

  json.encode(Schedule { bus: "KDA 123A", allowance_grams: bus.allowance, stops })
}

// Half leave within 30 hours, and the rest around the ends of the server's look-aheads. Some are
// so slow that one which leaves days later overtakes them.
fn random_bus(edit rng: Rng, now: Int) -> Bus {
  var calls = List<Call>(), office: Int = 1 + rng.below(4)
  var arrives: Int = now + [0, 0, 0, 36, 100, 180][rng.below(6)] + rng.below(30)
  for _ in 0..2 + rng.below(3) {
    leaves = arrives + rng.below(2)
    calls.push(Call { office, arrives, leaves })
    office = 1 + (office + rng.below(3)) % 4
    arrives = leaves + 1 + rng.below(if rng.below(10) == 0 { 240 } else { 4 })
  }

  Bus { calls, allowance: 1 + rng.below(5) }
}

// The plan of each parcel that's booked or stranded, straight from the database.
fn stored_plans() -> Map<Int, Plan> {
  var plans = Map<Int, Plan>()
  for row in test_db.rows("""
    select id, extract(epoch from collect_at)::bigint, departure_id, position, status
    from parcel left join booking on parcel_id = id
    where status in ('booked', 'stranded') order by id, step
    """) {
    [some(id), time, bus, stop, _] = row.map(text => text?.to_int()) else panic("no id")
    collect_at = time.map(seconds => (seconds - time_of(0)) / 3600)
    expect collect_at.map(hour => time_of(hour)) == time
    expect row[4] == if time is none { "stranded" } else { "booked" }

    edit plan = plans.get_or_insert(id, Plan { collect_at })
    if (bus, stop) is (some(id_of_bus), some(position)) {
      plan.rides.push(Ride { bus: id_of_bus, stop: position })
    }
  }

  plans
}

// Each method sends one request, and does the same to the model. `seen` has the kinds of outcome so
// far, to show that a run reaches them.
type Run { rng: Rng, network: Network, clerks: List<TestClient>, seen: Set<Text> = Set() }

fn Run.new(seed: Int) -> Run {
  var rng = random.new(u64(seed)), network = Network { now: 13 }
  for id in 1..=4 {
    network.stations[id] = random_station(edit rng)
    expect admin().post("/offices", office_json(id, network.stations[id])).status() == 201
  }

  Run { rng, network, clerks: List.filled_by(4, i => add_worker("clerk", i + 1)) }
}

// The server counts in seconds, so an hour's requests all have to be made in its first second.
fn Run.next_hour(edit self) {
  @network.now += 1
  wait(Moment.from_seconds(time_of(@network.now)) - Clock.now())
}

fn Run.add_bus(edit self) {
  bus = random_bus(edit @rng, @network.now)
  @network.buses[admin().post("/departures", bus_json(bus)).int_at("id")] = bus
}

fn Run.book(edit self) {
  (office, grams) = (1 + @rng.below(4), 1 + @rng.below(2))
  destination = 1 + (office + @rng.below(3)) % 4
  parcel = Parcel { grams, destination, office, since: @network.now }
  possible = @network.possible_plans(parcel)

  reply = send(@clerks[office - 1], grams, destination)
  if possible.is_empty() {
    expect reply.status() == 409 and reply.text_at("code") == "no_route"
    @seen.add("refused")
    return
  }

  expect reply.status() == 201
  plan = stored_plans()[reply.int_at("id")]
  expect possible.has(plan)
  expect possible.map(other => @network.rank(other)).min() == @network.rank(plan)
  @network.parcels[reply.int_at("id")] = Parcel { ..parcel, plan }

  if @network.rank(plan).1 > 1 { @seen.add("changes bus") }
  if @network.start_of(plan.rides[0]).leaves > @network.now + 48 { @seen.add("leaves in days") }
}

test "a parcel gets the earliest route, and is only refused if there's none" {
  set_time_limit(5m)
  seed = each(0..6)
  with_server(() => {
    var run = Run(seed)
    for _ in 0..20 { run.add_bus() }
    for _ in 0..40 {
      run.next_hour()
      for _ in 0..2 {
        if run.rng.below(5) == 0 { run.add_bus() } else { run.book() }
        expect Clock.now().seconds() == time_of(run.network.now)
        expect stored_plans()
          == Map.of_pairs(run.network.parcels.map((id, parcel) => (id, parcel.plan)))
      }
    }

    for outcome in ["refused", "changes bus", "leaves in days"] { expect run.seen.has(outcome) }
  })
}

test "a bus that's as far ahead as can be entered is found" {
  with_server(() => {
    add_offices()
    leaves = 24 * 366 + 10
    calls: List<Call> = [
      Call { office: mombasa, arrives: leaves, leaves },
      Call { office: kisumu, arrives: leaves + 2, leaves: leaves + 2 },
    ]
    expect admin().post("/departures", bus_json(Bus { calls, allowance: 1 })).status() == 201
    expect send(add_worker("clerk", mombasa), 1, kisumu).text_at("collect_at")
      == "2028-03-01T12:30:00+03:00"
  })
}
