// Drives random work through the server and through the model in network_model.tests, and compares
// the two after each request.
import json
import random { Rng }
import server/scenarios { Reply, TestClient, move_clock, wait }
import server/test_db
import ./departures { NewStop, Schedule }
import ./kenyan_time { Stamp }
import ./network_model { Bus, Call, Network, Parcel, Plan, Ride }
import ./offices { OfficeDetails }
import ./search_model { Station, random_station, time_of }
import ./stations { add_worker, admin, report_left, scan_off, scan_on, send }
import ./tracking { Leg }

// ## The run

// Each method sends one request, and does the same to the model. `seen` has the kinds of outcome so
// far, to show that a run reaches them.
pub data Run {
  rng: Rng,
  network: Network,
  clerks: List<TestClient>,
  conductor: TestClient,
  seen: Set<Text> = Set(),
}

pub fn Run.new(seed: Int) -> Run {
  var rng = random.new(u64(seed)), network = Network { now: 13 }
  for id in 1..=4 {
    network.stations[id] = random_station(edit rng)
    expect admin().post("/offices", office_json(id, network.stations[id])).status() == 201
  }

  clerks = List.filled_by(4, i => add_worker("clerk", i + 1))
  Run { rng, network, clerks, conductor: add_worker("conductor") }
}

pub fn Run.open_all_hours(edit self, has_storeroom: fn(Int) -> Bool) {
  for id in 1..=4 {
    station = Station {
      open_hours: List.filled(7, (0, 24)),
      handling_hours: 1,
      has_storeroom: has_storeroom(id),
    }

    expect admin().put("/offices/{id}", office_json(id, station)).status() == 200
    @network.stations[id] = station
  }
}

// The server counts in seconds, so an hour's requests all have to be made in its first second.
pub fn Run.next_hour(edit self) {
  @network.now += 1
  wait(Moment.from_seconds(time_of(@network.now)) + 10ms - Clock.now())
}

pub fn Run.parcels_where(self, is_wanted: fn(Parcel) -> Bool) -> List<Int> {
  @network.parcels.keys().filter(id => is_wanted(@network.parcels[id])).sorted()
}

fn Run.parcels_on(self, bus: Int) -> List<Int> {
  @parcels_where(parcel => parcel.plan.rides.any(ride => ride.bus == bus))
}

// Every stretch of each bus that has a parcel booked.
fn Run.busy_rides(self) -> List<Ride> {
  buses = @network.buses.keys().filter(bus => not @parcels_on(bus).is_empty())
  buses.flat_map(bus => List.filled_by(@network.buses[bus].calls.size - 1, stop => Ride {
    bus,
    stop,
  }))
}

// ## Comparing the server with the model

// The plan of each parcel that's booked or stranded, straight from the database.
fn stored_plans() -> Map<Int, Plan> {
  var plans = Map<Int, Plan>()
  for row in test_db.rows("""
    select id, extract(epoch from collect_at)::bigint, departure_id, position, status
    from parcel left join booking on parcel_id = id
    where status in ('booked', 'stranded') order by id, step
    """) {
    [some(id), time, bus, stop, _] = row.map(text => text?.to_int()) else panic("no id")
    collect_at = time.map(seconds => (seconds - time_of(0)) / 3600)
    expect collect_at.map(hour => time_of(hour)) == time
    expect row[4] == if time is none { "stranded" } else { "booked" }

    edit plan = plans.get_or_insert(id, Plan { collect_at })
    if (bus, stop) is (some(id_of_bus), some(position)) {
      plan.rides.push(Ride { bus: id_of_bus, stop: position })
    }
  }

  plans
}

// This ends a step. It puts the clock back, so that the next has a whole second too.
pub fn Run.expect_same_plans(self) {
  expect Clock.now().seconds() == time_of(@network.now)
  move_clock(Moment.from_seconds(time_of(@network.now)) + 10ms - Clock.now())
  expect stored_plans() == Map.of_pairs(@network.parcels.map((id, parcel) => (id, parcel.plan)))
}

// Staff go by the legs that they're shown, so those have to be the plan's.
pub fn Run.expect_shown(self, reply: Reply, plan: Plan) {
  var legs = List<Leg>()
  for step, ride in plan.rides {
    (start, end) = (@network.start_of(ride), @network.end_of(ride))
    var leg = Leg {
      departure_id: ride.bus,
      from_id: start.office,
      leaves_at: Stamp { time: time_of(start.leaves) },
      to_id: end.office,
      arrives_at: Stamp { time: time_of(end.arrives) },
    }

    if plan.rides.get(step - 1) == Ride { ..ride, stop: ride.stop - 1 }
        and legs.pop() is some(last) {
      leg = Leg { ..last, to_id: leg.to_id, arrives_at: leg.arrives_at }
    }

    legs.push(leg)
  }

  expect reply.json_at("legs") == json.encode(legs)
  expect reply.json_at("collect_at")
    == json.encode(plan.collect_at.map(at => Stamp { time: time_of(at) }))
}

// Checks the new plans of the parcels that a change affects, and takes them into the model. With
// `afresh`, a dispatcher has asked for a search, so no plan stands.
pub fn Run.review(edit self, ids: [Int], afresh: Bool = false) {
  before = copy @network
  stored = stored_plans()
  for id in ids { @network.parcels[id].plan = stored[id] }

  var is_oldest_mover = true
  for id in ids {
    (parcel, plan) = (before.parcels[id], stored[id])
    expect plan.rides.all(ride => @network.free_grams(ride) >= 0)

    // On a bus that has shrunk, a plan that's otherwise good may or may not keep its place.
    var possible = @network.possible_plans(parcel, holds: plan.rides, afresh)
    if not afresh
        and before.present_plan(parcel) is some(present)
        and (present.collect_at, parcel.plan.collect_at) is (some(at), some(promised))
        and (plan == present or present.rides.all(ride => before.free_grams(ride) >= 0)) {
      if at <= promised {
        expect plan == present
        @seen.add("stands")
        continue
      }

      // It has only become later. If one of its buses is overdue, it may still be the earliest.
      if possible.all(other => @network.rank(present).0 < @network.rank(other).0) {
        possible.push(present)
      }
    }

    // Nothing earlier has room now that every parcel has moved.
    if possible.map(other => @network.rank(other)).min() is some(best) {
      expect possible.has(plan) and @network.rank(plan).0 == best.0
      if ids.size == 1 { expect @network.rank(plan) == best }
      @seen.add("rebooked")
      if parcel.bus is none
          and plan.rides != parcel.plan.rides
          and plan.rides.any(ride => @network.start_of(ride).leaves < @network.now) {
        @seen.add("rerouted by an overdue bus")
      }
    } else {
      expect plan == Plan { rides: parcel.rides_aboard() }
      @seen.add("stranded")
    }

    // No newer parcel has taken space that the oldest could have had.
    if is_oldest_mover {
      for other in before.possible_plans(parcel, holds: parcel.plan.rides, afresh) {
        expect plan.collect_at is not none and @network.rank(plan).0 <= @network.rank(other).0
      }
    }

    @expect_shown(admin().get("/parcels/{id}"), plan)
    if parcel.bus is not none { @seen.add("replanned aboard") }
    is_oldest_mover = false
  }
}

// The same for a dispatcher's change, whose reply has to list each plan that has changed.
fn Run.review_listed(edit self, reply: Reply, ids: [Int], afresh: Bool = false) {
  expect reply.status() == 200
  before = copy @network.parcels
  @review(ids, afresh)

  changed = ids.filter(id => @network.parcels[id].plan != before[id].plan)
  expect reply.int_at("rebooked.size") == changed.size
  for i, id in changed {
    expect reply.int_at("rebooked.{i}.parcel_id") == id
    expect reply.json_at("rebooked.{i}.collect_at")
      == json.encode(@network.parcels[id].plan.collect_at.map(at => Stamp { time: time_of(at) }))
  }
}

fn is_overloaded(parcels: [Parcel], bus: Int, allowance: Int) -> Bool {
  parcels.flat_map(parcel => parcel.rides_aboard()).any(ride => {
    aboard = parcels.filter(parcel => parcel.rides_aboard().has(ride))
    ride.bus == bus and aboard.sum(parcel => parcel.grams) > allowance
  })
}

// ## Adding buses

fn bus_json(bus: Bus) -> Text {
  stops = bus.calls.map(call => NewStop {
    office_id: call.office,
    arrives_at: Stamp { time: time_of(call.arrives) },
    leaves_at: Stamp { time: time_of(call.leaves) },
  })

  json.encode(Schedule { bus: "KDA 123A", allowance_grams: bus.allowance, stops })
}

// Half leave within 30 hours, and the rest around the ends of the server's look-aheads. Some are
// so slow that one which leaves days later overtakes them.
fn random_bus(edit rng: Rng, now: Int) -> Bus {
  var calls = List<Call>(), office: Int = 1 + rng.below(4)
  var arrives: Int = now + [0, 0, 0, 0, 36, 100, 180, 320][rng.below(8)] + rng.below(30)
  for _ in 0..2 + rng.below(3) {
    leaves = arrives + rng.below(2)
    calls.push(Call { office, arrives, leaves })
    office = 1 + (office + rng.below(3)) % 4
    arrives = leaves + 1 + rng.below(if rng.below(10) == 0 { 240 } else { 4 })
  }

  Bus { calls, allowance: 1 + rng.below(5) }
}

// It has three to five stops and a small hold, and leaves within hours.
pub fn random_stopping_bus(edit rng: Rng, now: Int) -> Bus {
  var calls = List<Call>(), office: Int = 1 + rng.below(4), arrives: Int = now + 1 + rng.below(5)
  for _ in 0..3 + rng.below(3) {
    leaves = arrives + rng.below(2)
    calls.push(Call { office, arrives, leaves })
    office = 1 + (office + rng.below(3)) % 4
    arrives = leaves + 1 + rng.below(2)
  }

  Bus { calls, allowance: 2 + rng.below(2) }
}

pub fn Run.add(edit self, bus: Bus) {
  @network.buses[admin().post("/departures", bus_json(bus)).int_at("id")] = bus
}

pub fn Run.add_bus(edit self) { @add(random_bus(edit @rng, @network.now)) }

// The times are in hours from now.
pub fn Run.add_direct_bus(
  edit self,
  from: Int,
  to: Int,
  leaves: Int,
  arrives: Int,
  allowance: Int,
) {
  (start, end) = (@network.now + leaves, @network.now + arrives)
  calls: List<Call> = [
    Call { office: from, arrives: start, leaves: start },
    Call { office: to, arrives: end, leaves: end },
  ]

  @add(Bus { calls, allowance })
}

// ## At the counter

pub fn Run.hand_in(edit self, office: Int, destination: Int, grams: Int) {
  parcel = Parcel { grams, destination, office, since: @network.now }
  possible = @network.possible_plans(parcel)
  reply = send(@clerks[office - 1], grams, destination)
  if possible.is_empty() {
    expect reply.status() == 409 and reply.text_at("code") == "no_route"
    @seen.add("refused")
    return
  }

  expect reply.status() == 201
  plan = stored_plans()[reply.int_at("id")]
  @expect_shown(reply, plan)
  expect possible.has(plan)
  expect possible.map(other => @network.rank(other)).min() == @network.rank(plan)
  @network.parcels[reply.int_at("id")] = Parcel { ..parcel, plan }

  if @network.rank(plan).1 > 1 { @seen.add("changes bus") }
  if @network.start_of(plan.rides[0]).leaves > @network.now + 48 { @seen.add("leaves in days") }
}

pub fn Run.book(edit self) {
  (office, grams) = (1 + @rng.below(4), 1 + @rng.below(2))
  destination = 1 + (office + @rng.below(3)) % 4

  // By chance alone, few buses would leave on the edge of a look-ahead and overtake a slow one.
  if @rng.below(4) == 0 {
    edge = [0, 48, 192, 334][@rng.below(4)] + @rng.below(2)
    @add_direct_bus(office, destination, leaves: edge, arrives: edge + 1, allowance: grams)
    leaves = @rng.below(12)
    @add_direct_bus(office, destination, leaves, arrives: edge + 13, allowance: grams)
  }

  @hand_in(office, destination, grams)
}

// Hands in a parcel for one stretch of a busy bus, where it may be in the way of one that's
// carried.
pub fn Run.book_short_hop(edit self) {
  ahead = @busy_rides().filter(ride => @network.start_of(ride).leaves > @network.now)
  ride = @rng.choice(ahead) else return @book()
  (office, destination) = (@network.start_of(ride).office, @network.end_of(ride).office)
  grams = if @rng.below(2) == 0 { 1 } else { max(@network.free_grams(ride), 1) }
  @hand_in(office, destination, grams)
}

// Otherwise stranded parcels pile up, until checking a replan of them all takes over a second.
pub fn Run.cancel_stranded(edit self) {
  for id in @parcels_where(parcel => parcel.plan.collect_at is none and not parcel.was_loaded) {
    expect @clerks[@network.parcels[id].office - 1].post("/parcels/{id}/cancel", "").status() == 200
    _ = @network.parcels.swap_remove(id)
  }
}

// ## Scans

// Scans it onto its next stretch, or onto the one after as if a scan had been missed.
pub fn Run.load(edit self) {
  id = @rng.choice(@parcels_where(parcel => not parcel.plan.rides.is_empty())) else return
  rides = copy @network.parcels[id].plan.rides
  @load_onto(id, rides[if rides.size > 1 and @rng.below(4) == 0 { 1 } else { 0 }])
}

pub fn Run.load_onto(edit self, id: Int, ride: Ride) {
  var parcel = copy @network.parcels[id]
  rides = copy parcel.plan.rides
  office = @network.start_of(ride).office
  reply = scan_on(@conductor, id, ride.bus, office)
  if @network.is_at_earlier_call(ride) {
    expect reply.status() == 409 and reply.text_at("code") == "not_booked"
    return
  }

  expect reply.status() == 200
  if parcel.bus == ride.bus and parcel.office == office { return }

  parcel.plan.rides.remove_range(0, rides.find(ride) else panic("it's one of them"))
  @network.parcels[id] = Parcel {
    ..parcel,
    office,
    since: @network.now,
    was_loaded: true,
    bus: ride.bus,
  }
}

// Scans it in at any office. One that reaches its destination is handed over.
pub fn Run.unload(edit self) {
  id = @rng.choice(@network.parcels.keys()) else return
  var parcel = copy @network.parcels[id]
  office = 1 + @rng.below(4)
  expect scan_off(@conductor, id, office).status() == 200
  if office == parcel.office and not parcel.was_loaded { return }
  if office == parcel.destination {
    expect @clerks[office - 1].post("/parcels/{id}/collect", "").status() == 200
    _ = @network.parcels.swap_remove(id)
    return
  }

  // What's left of its plan is the rides that it could still take from there.
  passed = parcel.plan.rides.find_where(ride => {
    start = @network.start_of(ride)
    start.office == office and start.leaves >= @network.now and not start.has_left
  })

  parcel.plan.rides.remove_range(0, passed else 0)
  @network.parcels[id] = Parcel {
    ..parcel,
    office,
    since: @network.now,
    was_loaded: false,
    bus: none,
  }

  @review([id])
}

// ## A dispatcher's changes

// Chooses a parcel to upset, and favors the few that are aboard. Half the time it gets a relief
// bus, which it may or may not catch.
fn Run.victim(edit self) -> Int? {
  aboard = @parcels_where(parcel => parcel.bus is not none)
  id = try @rng.choice(@parcels_where(parcel => not parcel.plan.rides.is_empty()) + aboard + aboard)
  parcel = copy @network.parcels[id]
  if @rng.below(2) == 0 and parcel.office != parcel.destination {
    leaves = @rng.below(4)
    arrives = leaves + 1 + @rng.below(8)
    @add_direct_bus(parcel.office, parcel.destination, leaves, arrives, allowance: parcel.grams)
  }

  id
}

fn Run.busy_bus(edit self) -> Int? {
  id = try @victim()
  @rng.choice(@network.parcels[id].plan.rides)?.bus
}

pub fn Run.break_down(edit self) {
  bus = @busy_bus() else return
  _ = @network.buses.swap_remove(bus)
  now = @network.now
  for _, edit parcel in @network.parcels {
    if parcel.bus == bus { parcel = Parcel { ..parcel, since: now, bus: none } }
  }

  @review_listed(admin().post("/departures/{bus}/breakdown", ""), @parcels_on(bus))
}

// Delays it from one of its stops on, and gives it a new allowance.
pub fn Run.change_bus(edit self) {
  id = @busy_bus() else return
  var bus = @network.buses[id]
  delay = @rng.below(4)
  for edit call in bus.calls[@rng.below(bus.calls.size)..] {
    call = Call { ..call, arrives: call.arrives + delay, leaves: call.leaves + delay }
    if delay > 0 { call.given = none }
  }

  bus.allowance = @rng.below(7)
  reply = admin().put("/departures/{id}", bus_json(bus))
  if is_overloaded(@network.parcels.values(), id, bus.allowance) {
    expect reply.text_at("code") == "already_aboard"
    return
  }

  is_same = bus == @network.buses[id]
  @network.buses[id] = bus
  @review_listed(reply, if is_same { [] } else { @parcels_on(id) })
}

pub fn Run.rename_bus(edit self) {
  id = @busy_bus() else return
  body = bus_json(@network.buses[id]).replace("123", "{@network.now}")
  @review_listed(admin().put("/departures/{id}", body), [])
}

fn office_json(id: Int, station: Station) -> Text {
  office = station.office()
  json.encode(OfficeDetails {
    name: "Office {id}",
    hours: office.hours,
    handling_minutes: office.handling_minutes,
    has_storeroom: office.has_storeroom,
  })
}

pub fn Run.change_office(edit self) {
  @change_station(1 + @rng.below(4), random_station(edit @rng))
}

// It's renamed too.
pub fn Run.change_station(edit self, id: Int, new: Station) {
  is_same = new == Station { ..@network.stations[id], diary: [] }
  @network.stations[id].change_to(new, @network.now)
  ids = @parcels_where(parcel => not is_same and @network.depends_on(parcel, id))
  body = office_json(id, new).replace("Office", "Depot {@network.now} at")
  @review_listed(admin().put("/offices/{id}", body), ids)
}

pub fn Run.replan(edit self) {
  if @rng.below(3) > 0 and @victim() is some(id) {
    @review_listed(admin().post("/parcels/{id}/replan", ""), [id], afresh: true)
  } else {
    ids = @parcels_where(parcel => parcel.plan.collect_at is none)
    @review_listed(admin().post("/stranded/replan", ""), ids, afresh: true)
  }
}

// ## Reports

// Most reports are for a stop that the bus could be leaving.
pub fn Run.report(edit self) {
  rides = @busy_rides()
  due = rides.filter(ride => {
    call = @network.start_of(ride)
    not call.has_left and call.first_hour() <= @network.now <= call.leaves + 2
  })

  Ride { bus: id, stop } =
    @rng.choice(if due.is_empty() or @rng.below(8) == 0 { rides } else { due }) else return
  @report_stop(id, stop)
}

pub fn Run.report_stop(edit self, id: Int, stop: Int) {
  calls = copy @network.buses[id].calls
  reply = report_left(@conductor, id, stop)
  if calls[stop].has_left {
    expect reply.json_at("rebooked") == "[]"
    return
  }

  if not (calls[stop].first_hour() <= @network.now <= calls[stop].leaves + 12) {
    expect reply.text_at("code") == "wrong_time"
    return
  }

  expect reply.status() == 200 or reply.text_at("code") != "wrong_time"
  if @network.now < calls[stop].leaves { @seen.add("made up time") }
  var network = copy @network
  causes = network.leave(id, stop)
  if is_overloaded(network.parcels.values(), id, network.buses[id].allowance) {
    expect reply.text_at("code") == "already_aboard"
    @seen.add("overloaded")
    return
  }

  (before, ids) = (copy @network.parcels, causes.keys().sorted())
  @network = network
  @review(ids)

  // One that missed the bus or was carried past is always listed.
  listed = ids.filter(parcel => {
    causes[parcel] != "departure_change" or @network.parcels[parcel].plan != before[parcel].plan
  })

  expect reply.int_at("rebooked.size") == listed.size
  for i, parcel in listed {
    expect reply.int_at("rebooked.{i}.parcel_id") == parcel
    expect reply.text_at("rebooked.{i}.cause") == causes[parcel]
    for (name, plan) in [
      ("was_collect_at", before[parcel].plan),
      ("collect_at", @network.parcels[parcel].plan),
    ] {
      expect reply.json_at("rebooked.{i}.{name}")
        == json.encode(plan.collect_at.map(at => Stamp { time: time_of(at) }))
    }

    @seen.add(causes[parcel])
  }
}
