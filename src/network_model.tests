// A model of the whole service, which tries every route. It's written from NOTES.md, shares nothing
// with the planner or its SQL, and counts in whole hours from midnight on Monday.
import ./search_model { Station }

pub data Call {
  office: Int,
  arrives: Int,
  leaves: Int,
  has_left: Bool = false,
  given: Int? = none,  // when a dispatcher said that it would leave, if there's been a report since
}

pub data Bus { calls: List<Call>, allowance: Int }

// The stretch from one of a bus's stops to the next.
pub data Ride { bus: Int, stop: Int }

pub data Plan { rides: List<Ride> = [], collect_at: Int? = none }

// It was last scanned at `office`, at the hour `since`, and is in the hold of `bus` if it has one.
// If it was loaded and has no bus, that was withdrawn at `since`.
pub data Parcel {
  grams: Int,
  destination: Int,
  office: Int,
  since: Int,
  was_loaded: Bool = false,
  bus: Int? = none,
  plan: Plan = Plan {},
}

// The keys are the server's ids. It has only running buses, and parcels that are still on their
// way.
pub data Network {
  now: Int,
  stations: Map<Int, Station> = Map(),
  buses: Map<Int, Bus> = Map(),
  parcels: Map<Int, Parcel> = Map(),
}

// Where a parcel is after some rides.
data Spot { rides: List<Ride>, office: Int, came: Int, now: Int }

pub fn Network.start_of(self, ride: Ride) -> Call { @buses[ride.bus].calls[ride.stop] }
pub fn Network.end_of(self, ride: Ride) -> Call { @buses[ride.bus].calls[ride.stop + 1] }

// The first hour at which it may be reported as left.
pub fn Call.first_hour(self) -> Int { @given else @leaves }

fn Ride.next(self) -> Ride { Ride { bus: @bus, stop: @stop + 1 } }

fn Network.spot_after(self, rides: [Ride]) -> Spot {
  Call { office, arrives, .. } = @end_of(rides[rides.size - 1])
  Spot { rides: copy rides, office, came: arrives, now: arrives }
}

// The rides that it has booked on the bus that it's in, up to where it next gets off.
pub fn Parcel.rides_aboard(self) -> List<Ride> {
  var rides = List<Ride>()
  for ride in @plan.rides {
    if ride.bus != @bus or (rides.last() is some(last) and last.next() != ride) { break }
    rides.push(ride)
  }

  rides
}

fn Network.first_spot(self, parcel: Parcel) -> Spot {
  var spot = Spot { rides: [], office: parcel.office, came: parcel.since, now: @now }
  for ride in parcel.rides_aboard() {
    spot = @spot_after(spot.rides + [ride])
    if spot.came >= @now and not @end_of(ride).has_left { return spot }
    spot = Spot { ..spot, came: @now, now: @now }  // The bus is overdue, if this is its last stop.
  }

  spot
}

fn Network.can_take_in(self, spot: Spot) -> Bool {
  ride = spot.rides.last() else return true
  @stations[spot.office].is_open_by_present_hours(spot.came) and not @end_of(ride).has_left
}

fn Network.can_hand_on(self, spot: Spot, hour: Int) -> Bool {
  @can_take_in(spot) and @stations[spot.office].can_hand_on(spot.came, spot.now, hour)
}

fn Network.can_board(self, spot: Spot, ride: Ride) -> Bool {
  Call { office, leaves, has_left, .. } = @start_of(ride)
  spot.rides.last()?.next() == ride
    or (office == spot.office and not has_left and @can_hand_on(spot, leaves))
}

fn Network.delivery(self, parcel: Parcel, spot: Spot) -> Plan? {
  if spot.office != parcel.destination or not @can_take_in(spot) { return none }
  hour = try @stations[spot.office].collection_hour(spot.came, spot.now)
  Plan { rides: spot.rides, collect_at: hour }
}

// A parcel's present rides with the time that they now give, or none if they break a rule. This
// takes no account of room, and a bus that should have left since the last scan counts as late.
pub fn Network.present_plan(self, parcel: Parcel) -> Plan? {
  var spot = @first_spot(parcel)
  for ride in parcel.plan.rides[spot.rides.size..] {
    if not (@buses.has(ride.bus) and @can_board(spot, ride)) { return none }
    spot = @spot_after(spot.rides + [ride])
  }

  @delivery(parcel, spot)
}

// The grams that are left if every parcel holds its plan.
pub fn Network.free_grams(self, ride: Ride) -> Int {
  riders = @parcels.values().filter(parcel => parcel.plan.rides.has(ride))
  @buses[ride.bus].allowance - riders.sum(parcel => parcel.grams)
}

// It's booked to leave its office by this ride, which isn't yet overdue at its other end.
fn Network.is_awaited(self, parcel: Parcel, ride: Ride) -> Bool {
  parcel.plan.collect_at is not none
    and parcel.bus is none
    and parcel.plan.rides.first() == ride
    and parcel.office == @start_of(ride).office
    and parcel.since <= @start_of(ride).leaves
    and @now <= @end_of(ride).arrives
}

// Every plan that a parcel could be given now, beside the network's parcels and the rides that it
// `holds` among those. With `afresh`, a dispatcher has asked for it.
pub fn Network.possible_plans(
  self,
  parcel: Parcel,
  holds: [Ride] = [],
  afresh: Bool = false,
) -> List<Plan> {
  var usable = List<Ride>()
  for id, bus in @buses {
    for stop in 0..bus.calls.size - 1 { usable.push(Ride { bus: id, stop }) }
  }

  usable.retain(
    ride => @start_of(ride).leaves >= @now or (not afresh and @is_awaited(parcel, ride))
  )
  usable.retain(ride => @free_grams(ride) >= if holds.has(ride) { 0 } else { parcel.grams })
  @plans_from(parcel, @first_spot(parcel), usable)
    .filter(plan => plan.collect_at is some(hour) and hour - @now <= 336)
}

fn Network.plans_from(self, parcel: Parcel, spot: Spot, usable: [Ride]) -> List<Plan> {
  if @delivery(parcel, spot) is some(plan) { return [plan] }
  usable
    .filter(ride => @can_board(spot, ride))
    .flat_map(ride => @plans_from(parcel, @spot_after(spot.rides + [ride]), usable))
}

// The hour of arrival, the buses and the stretches. The least is the best.
pub fn Network.rank(self, plan: Plan) -> (Int, Int, Int) {
  arrives = plan.rides.last().map(ride => @end_of(ride).arrives) else 0
  buses = plan.rides.count(ride => not plan.rides.has(ride.next()))
  (arrives, buses, plan.rides.size)
}

// The ride's bus is still nearer, by the timetable, to an earlier call at the same office.
pub fn Network.is_at_earlier_call(self, ride: Ride) -> Bool {
  booked = @start_of(ride)
  @buses[ride.bus].calls[..ride.stop].any(call => {
    call.office == booked.office and @now - call.leaves < booked.leaves - @now
  })
}

// A change to this office, other than of its name, rechecks the parcel.
pub fn Network.depends_on(self, parcel: Parcel, office: Int) -> Bool {
  rides = parcel.plan.rides
  if parcel.plan.collect_at is none {
    return rides.any(ride => @start_of(ride).office == office or @end_of(ride).office == office)
  }

  if parcel.bus is none and parcel.office == office { return true }
  for step, ride in rides {
    is_aboard = if step == 0 { parcel.bus is not none } else { rides[step - 1].next() == ride }
    if not is_aboard and @start_of(ride).office == office { return true }
    if rides.get(step + 1) != ride.next() and @end_of(ride).office == office { return true }
  }

  false
}

// Has a bus leave a stop now, and returns the cause for each parcel that this may move. A parcel
// that's carried past is left with just its longer ride.
pub fn Network.leave(edit self, bus: Int, stop: Int) -> Map<Int, Text> {
  late = max(@now - @buses[bus].calls[stop].leaves, 0)
  for position, edit call in @buses[bus].calls {
    call.given = call.first_hour()
    if position <= stop { call.has_left = true }
    if position >= stop { call.leaves += late }
    if position > stop { call.arrives += late }
  }

  var causes = Map<Int, Text>()
  for id, edit parcel in @parcels {
    booked = parcel.plan.rides.filter(ride => ride.bus == bus)
    var rides = parcel.rides_aboard()
    if parcel.bus != bus and booked.any(ride => ride.stop <= stop) {
      causes[id] = "missed_bus"
    } else if parcel.bus == bus and rides[rides.size - 1].stop + 1 <= stop {
      while rides[rides.size - 1].stop < stop { rides.push(rides[rides.size - 1].next()) }
      parcel.plan = Plan { rides }
      causes[id] = "carried_past"
    } else if late > 0 and not booked.is_empty() {
      causes[id] = "departure_change"
    }
  }

  causes
}

// Gives a parcel a new weight, and returns those that have to move, in the order that they do. It's
// none if what's aboard wouldn't fit. If it's aboard and has to move, it's left with just that
// ride.
pub fn Network.reweigh(edit self, id: Int, grams: Int) -> List<Int>? {
  @parcels[id].grams = grams
  var trial = copy self, crowded = List<Int>()
  for _, edit parcel in trial.parcels { parcel.plan.rides = parcel.rides_aboard() }
  if trial.is_overbooked(id) { return none }

  for next in @parcels.keys().filter(other => other != id).sorted() {
    trial.parcels[next] = copy @parcels[next]
    if trial.is_overbooked(next) {
      trial.parcels[next].plan.rides = @parcels[next].rides_aboard()
      crowded.push(next)
    }
  }

  aboard = @parcels[id].rides_aboard()
  if @parcels[id].plan.rides[aboard.size..].any(ride => @free_grams(ride) < 0) {
    if not aboard.is_empty() { @parcels[id].plan = Plan { rides: aboard } }
    crowded.push(id)
  }

  crowded
}

fn Network.is_overbooked(self, id: Int) -> Bool {
  @parcels[id].plan.rides.any(ride => @free_grams(ride) < 0)
}
