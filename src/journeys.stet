// Plans one parcel from its last scan.

import ./kenyan_time { Time }
import ./search
import ./timetable { Place, Route, Timetable, Trip }

// `is_aboard` means that it was scanned onto a bus that's still running.
pub data LastScan { office_id: Int, at: Time, is_aboard: Bool }

// The space that a parcel holds. With no `collect_at` it has no way to its destination, and holds
// only the space that it's riding in.
pub data Plan { route: Route, collect_at: Time? }

// If the parcel is aboard, its plan begins with the stretch that it was scanned onto.
pub data Journey { grams: Size, destination_id: Int, last_scan: LastScan, plan: Plan }

pub fn Plan.is_sooner_than(self, other: Plan) -> Bool {
  @collect_at is some(at) and not (other.collect_at is some(other_at) and other_at <= at)
}

// It has the same route, and is no later.
pub fn Plan.keeps_promise_of(self, earlier: Plan) -> Bool {
  @route == earlier.route
    and @collect_at is some(at)
    and earlier.collect_at is some(promised)
    and at <= promised
}

// The parcel's present route with its time worked out afresh, or none if that now breaks a rule. A
// bus that should have left since the last scan is taken to be late, and not missed.
pub fn Journey.confirmed(self, timetable: Timetable, room: [Int], now: Time) -> Plan? {
  claim if result is some(plan) { plan.route == @plan.route and fits(room, plan, @grams) }
  claim if result is some(plan) {
    @is_delivered_by(plan, timetable, room, @resume(timetable, now, @last_scan.at))
  }

  (ridden, trip) = @resume(timetable, now, not_before: @last_scan.at)
  if @plan.route[..ridden].any(index => room[index] < @grams) { return none }
  Plan {
    route: @plan.route,
    collect_at: try timetable.collection_time(room, trip, @plan.route[ridden..]),
  }
}

// The earliest way on from the last scan, by buses that haven't left.
pub fn Journey.replanned(self, timetable: Timetable, room: [Int], now: Time) -> Plan? {
  proved require fits(room, @plan, @grams)  // Its own space has been released.

  claim if result is some(plan) { fits(room, plan, @grams) }
  claim if result is some(plan) {
    @is_delivered_by(plan, timetable, room, @resume(timetable, now, now))
  }

  claim every rival: Route, at: Time {
    if timetable.delivers(room, @resume(timetable, now, now).1, rival, at) {
      result is some(plan) and plan.collect_at is some(collect_at) and collect_at <= at
    }
  }

  (ridden, trip) = @resume(timetable, now, not_before: now)
  found = try search.earliest(timetable, room, trip)
  Plan { route: @plan.route[..ridden] + found.route, collect_at: found.collect_at }
}

// Gives up everything but the bus that the parcel is on, as far as it's booked to ride that.
pub fn Journey.stranded(self, timetable: Timetable) -> Plan {
  claim if not @last_scan.is_aboard { result.route.is_empty() }
  claim every index in result.route { @plan.route.has(index) }

  Plan { route: @plan.route[..@stretches_aboard(timetable)], collect_at: none }
}

fn Journey.stretches_aboard(self, timetable: Timetable) -> Size {
  if not @last_scan.is_aboard { return 0 }
  route = @plan.route
  for step in 1..route.size {
    if timetable.stretches[route[step - 1]].to != timetable.stretches[route[step]].from {
      return step
    }
  }

  route.size
}

// How many stretches of its route the parcel is bound to ride, and the trip that's left after them.
// A parcel that's aboard can't get off before the next stop that its bus is due at. If the bus is
// overdue at the parcel's own stop, it's taken to arrive there now.
fn Journey.resume(self, timetable: Timetable, now: Time, not_before: Time) -> (Size, Trip) {
  claim result.1.destination_id == @destination_id
    and result.1.grams == @grams
    and result.1.not_before == not_before
  claim if @last_scan.is_aboard {
    1 <= result.0 <= @plan.route.size
      and result.1.start.bus == some(timetable.stretches[@plan.route[result.0 - 1]].to)
      and result.1.start.since >= now
  } else {
    result.0 == 0
      and result.1.start
        == Place { office_id: @last_scan.office_id, since: @last_scan.at, now, bus: none }
  }

  var ridden: Size = 0
  var start = Place { office_id: @last_scan.office_id, since: @last_scan.at, now, bus: none }
  if @last_scan.is_aboard {
    leg = @plan.route[..@stretches_aboard(timetable)]
    current =
      leg.find_where(index => timetable.stretches[index].to.arrives_at >= now) else (leg.size - 1)
    stop = timetable.stretches[leg[current]].to
    since = max(stop.arrives_at, now)
    ridden = current + 1
    start = Place { office_id: stop.office_id, since, now: since, bus: stop }
  }

  (ridden, Trip { start, destination_id: @destination_id, grams: @grams, not_before })
}

// ## The rules, as the claims state them

pub spec fn fits(room: [Int], plan: Plan, grams: Int) -> Bool {
  every index in plan.route { room.get(index) is some(free_grams) and grams <= free_grams }
}

// The plan keeps the stretches that the parcel is bound to ride, and breaks no rule from there on.
spec fn Journey.is_delivered_by(
  self,
  plan: Plan,
  timetable: Timetable,
  room: [Int],
  resumed: (Size, Trip),
) -> Bool {
  (ridden, trip) = resumed
  ridden <= min(plan.route.size, @plan.route.size)
    and plan.route[..ridden] == @plan.route[..ridden]
    and plan.collect_at is some(at)
    and timetable.delivers(room, trip, plan.route[ridden..], at)
}
