// Plans one parcel from its last scan.

import ./hours
import ./kenyan_time { Time, day }
import ./search
import ./standings { Standing }
import ./timetable { Place, Route, Stretch, Timetable, Trip, fits, room_is_separate }

// A new route has to have its parcel ready within this long of being planned.
pub const booking_window = 14 * day

// `is_aboard` means that it was scanned onto a bus that's still running.
pub data LastScan { office_id: Int, at: Time, is_aboard: Bool }

// The space that a parcel holds. With no `collect_at` it's stranded, and holds only the space
// that it's riding in.
pub data Plan { route: Route, collect_at: Time? }

// If the parcel is aboard, its plan begins with the stretch that it was scanned onto.
// Otherwise, `is_waiting` says whether it's booked, and the plan still has its first bus.
pub data Journey {
  grams: Size,
  destination_id: Int,
  last_scan: LastScan,
  plan: Plan,
  is_waiting: Bool,
  standing: Standing,
}

// The time that the parcel can count on. It's none if it's stranded, or needs a new route.
pub fn Journey.promise(self) -> Time? {
  claim result == @promised_at()

  if @standing.keeps_promise { @plan.collect_at } else { none }
}

pub fn Plan.is_sooner_than(self, other: Plan) -> Bool {
  @collect_at is some(at) and not (other.collect_at is some(other_at) and other_at <= at)
}

// It has the same route, and is no later.
pub fn Plan.keeps_promise_of(self, journey: Journey) -> Bool {
  @route == journey.plan.route
    and @collect_at is some(at)
    and journey.promise() is some(promised)
    and at <= promised
}

// The parcel's present route with its time worked out afresh, or none if that now breaks a rule. A
// bus that should have left since the last scan is taken to be late, and not missed.
pub fn Journey.confirmed(self, timetable: Timetable, room: [Int], now: Time) -> Plan? {
  claim if result is some(plan) {
    fits(room, plan.route, @grams) and @is_confirmed_by(plan, timetable, now)
  }

  claim every at: Time {
    if @can_take(timetable, now, @last_scan.at, @plan.route, at)
        and fits(room, @plan.route, @grams) {
      result is some(plan) and plan.is_ready_by(at)
    }
  }

  (ridden, trip) = @resume(timetable, now, not_before: @last_scan.at)
  if @plan.route[..ridden].any(index => room[index] < @grams) { return none }
  collect_at = try timetable.collection_time(room, trip, @plan.route[ridden..])
  Plan { route: @plan.route, collect_at }
}

// The earliest way on from the last scan, if it's soon enough to book. It uses buses that haven't
// left, and perhaps the one that the parcel is waiting for.
pub fn Journey.replanned(self, timetable: Timetable, room: [Int], now: Time) -> Plan? {
  // The space that it's bound to ride in has been released.
  proved require fits(room, @plan.route[..@bound_size(timetable, now)], @grams)

  claim if result is some(plan) {
    fits(room, plan.route, @grams)
      and plan.collect_at is some(at)
      and @can_book(timetable, now, plan.route, at)
  }

  claim every rival: Route, at: Time {
    if @can_book(timetable, now, rival, at) and fits(room, rival, @grams) {
      result is some(plan) and plan.is_ready_by(at)
    }
  } by {
    room_is_separate(
      timetable,
      room,
      @trip(timetable, now, now),
      rival[@bound_size(timetable, now)..],
      at,
    )
  }

  (ridden, trip) = @resume(timetable, now, not_before: now)
  found = try search.earliest(timetable, room, trip)
  if found.collect_at > now + booking_window { return none }
  Plan { route: @plan.route[..ridden] + found.route, collect_at: found.collect_at }
}

// Gives up everything but the bus that the parcel is on, as far as it's booked to ride that.
pub fn Journey.stranded(self, timetable: Timetable) -> Plan {
  claim @is_stranded_by(result, timetable)

  Plan { route: @plan.route[..@stretches_aboard(timetable)], collect_at: none }
}

pub fn Journey.stretches_aboard(self, timetable: Timetable) -> Size {
  claim result == @leg_size(timetable)

  if not @last_scan.is_aboard { return 0 }
  route = @plan.route
  for step in 1..route.size {
    invariant every done in 1..step { timetable.stays_aboard(route, done) }

    if timetable.stretches[route[step - 1]].to != timetable.stretches[route[step]].from {
      return step
    }
  }

  route.size
}

// How many stretches of its route the parcel is bound to ride, and the trip that's left after them.
// A parcel that's aboard can't get off before the next stop that its bus is due at. If the bus is
// overdue at the parcel's own stop, it's taken to arrive there now.
fn Journey.resume(self, timetable: Timetable, now: Time, not_before: Time) -> (Size, Trip) {
  claim result.0 == @bound_size(timetable, now) and result.1 == @trip(timetable, now, not_before)

  var ridden: Size = 0
  var start = Place { office_id: @last_scan.office_id, since: @last_scan.at, now, bus: none }
  if @last_scan.is_aboard {
    leg = @plan.route[..@stretches_aboard(timetable)]
    current =
      leg.find_where(index => timetable.stretches[index].to.arrives_at >= now) else (leg.size - 1)
    stop = timetable.stretches[leg[current]].to
    since = max(stop.arrives_at, now)
    ridden = current + 1
    start = Place { office_id: stop.office_id, since, now: since, bus: stop }
  }

  awaited = @awaited(timetable, now)
  (ridden, Trip { start, destination_id: @destination_id, grams: @grams, not_before, awaited })
}

// A new route may count on a late bus until that's due at its next stop.
fn Journey.awaited(self, timetable: Timetable, now: Time) -> Stretch? {
  if not (@is_waiting and @standing.may_await_bus) or @last_scan.is_aboard { return none }
  first = timetable.stretches[try @plan.route.first()]
  if now <= first.to.arrives_at { first } else { none }
}

// ## The rules, as the claims state them

// The latest collection time that a new route may have.
pub spec fn deadline(now: Time) -> Int { now + 336 * 3600 }

// Any other parcel's promise has been withdrawn.
pub spec fn Journey.promised_at(self) -> Time? {
  if @standing is :ordinary { @plan.collect_at } else { none }
}

// Its route still keeps the rules and its promise, if there's room.
pub spec fn Journey.is_on_time(self, timetable: Timetable, now: Time) -> Bool {
  @promised_at() is some(promised) and any at: Time {
    at <= promised and @can_take(timetable, now, @last_scan.at, @plan.route, at)
  }
}

// If it was promised a time, the plan is as soon as any that its old route would now give.
pub spec fn Journey.is_no_worse_off(self, plan: Plan, timetable: Timetable, now: Time) -> Bool {
  @promised_at() is none or every at: Time {
    if @can_take(timetable, now, @last_scan.at, @plan.route, at) { plan.is_ready_by(at) }
  }
}

// The plan is its old route, which keeps the rules and is no later than promised.
pub spec fn Journey.stands_by(self, plan: Plan, timetable: Timetable, now: Time) -> Bool {
  @is_confirmed_by(plan, timetable, now) and @is_promise_kept_by(plan)
}

pub spec fn Journey.is_promise_kept_by(self, plan: Plan) -> Bool {
  plan.route == @plan.route and @promised_at() is some(promised) and plan.is_ready_by(promised)
}

// The plan is its old route, however late, or else just the bus that it's in.
pub spec fn Journey.is_held_by(self, plan: Plan, timetable: Timetable, now: Time) -> Bool {
  @is_confirmed_by(plan, timetable, now) or @is_stranded_by(plan, timetable)
}

// The plan keeps the rules as a new route, or by the route that it was promised. Or else it's just
// the bus that it's in.
pub spec fn Journey.is_given(self, plan: Plan, timetable: Timetable, now: Time) -> Bool {
  (plan.collect_at is some(at)
      and (@can_book(timetable, now, plan.route, at) or @can_keep(timetable, now, plan.route, at)))
    or @is_stranded_by(plan, timetable)
}

pub spec fn Journey.is_confirmed_by(self, plan: Plan, timetable: Timetable, now: Time) -> Bool {
  plan.route == @plan.route
    and plan.collect_at is some(at)
    and @can_take(timetable, now, @last_scan.at, plan.route, at)
}

pub spec fn Journey.is_stranded_by(self, plan: Plan, timetable: Timetable) -> Bool {
  plan.route == @plan.route[..@leg_size(timetable)] and plan.collect_at is none
}

// In the plan's own space and what's free, no new route is sooner, and nor is the one that it was
// promised. If it's stranded, there's none.
pub spec fn Journey.has_none_sooner(
  self,
  plan: Plan,
  timetable: Timetable,
  room: [Int],
  now: Time,
) -> Bool {
  every rival: Route, at: Time {
    if (@can_book(timetable, now, rival, at) or @can_keep(timetable, now, rival, at))
        and @has_room(plan, room, rival) {
      plan.is_ready_by(at)
    }
  }
}

pub spec fn Journey.has_room(self, plan: Plan, room: [Int], route: [Size]) -> Bool {
  every index in route {
    plan.route.has(index) or (room.get(index) is some(free_grams) and @grams <= free_grams)
  }
}

// The parcel could be given this as a new route, if there were room.
pub spec fn Journey.can_book(
  self,
  timetable: Timetable,
  now: Time,
  route: [Size],
  at: Int,
) -> Bool {
  at <= deadline(now) and @can_take(timetable, now, now, route, at)
}

// This is the route that it was promised, which it could keep however late, if there were room.
spec fn Journey.can_keep(self, timetable: Timetable, now: Time, route: [Size], at: Int) -> Bool {
  @promised_at() is not none
    and route == @plan.route
    and @can_take(timetable, now, @last_scan.at, route, at)
}

// From its last scan, the parcel could go by this route and be collected at this time, if there
// were room. It boards no stretch that leaves earlier than `not_before`, except the awaited one.
pub spec fn Journey.can_take(
  self,
  timetable: Timetable,
  now: Time,
  not_before: Time,
  route: [Size],
  at: Int,
) -> Bool {
  bound = @bound_size(timetable, now)
  bound <= route.size
    and route[..bound] == @plan.route[..bound]
    and timetable.connects(@trip(timetable, now, not_before), route[bound..], at)
}

// It starts from the office of the last scan, or from the first stop at which it can get off.
pub spec fn Journey.trip(self, timetable: Timetable, now: Time, not_before: Time) -> Trip {
  start = if timetable.stretch_on(@plan.route, @bound_size(timetable, now) - 1) is some(stretch) {
    since = max(stretch.to.arrives_at, now)
    Place { office_id: stretch.to.office_id, since, now: since, bus: stretch.to }
  } else {
    Place { office_id: @last_scan.office_id, since: @last_scan.at, now, bus: none }
  }

  first = timetable.stretch_on(@plan.route, 0)
  is_awaited = @is_waiting
    and @standing is not :replan_asked
    and not @last_scan.is_aboard
    and first is some(Stretch { to, .. })
    and now <= to.arrives_at
  awaited = if is_awaited { first } else { none }
  Trip { start, destination_id: @destination_id, grams: @grams, not_before, awaited }
}

// How many stretches of its route are on the bus that it's in, as far as its booked stop.
pub spec fn Journey.leg_size(self, timetable: Timetable) -> Int {
  claim 0 <= result <= @plan.route.size

  if not @last_scan.is_aboard { return 0 }
  range_list(1, @plan.route.size).first_where(step => not timetable.stays_aboard(@plan.route, step))
    else @plan.route.size
}

// How many of those it has to ride: as far as the next stop that's due, or all if none is.
pub spec fn Journey.bound_size(self, timetable: Timetable, now: Time) -> Int {
  claim 0 <= result <= @leg_size(timetable)

  due = range_list(0, @leg_size(timetable)).first_where(step => {
    timetable.stretch_on(@plan.route, step) is some(stretch) and now <= stretch.to.arrives_at
  })

  if due is some(step) { step + 1 } else { @leg_size(timetable) }
}

pub spec fn Plan.is_ready_by(self, at: Int) -> Bool { @collect_at is some(ready) and ready <= at }

// What those rules are for. Whichever plan a parcel is given, it isn't taken out of the bus that
// it's in, isn't booked from where it isn't, and is only promised for its own town once it can be
// there.
pub proof fn plans_are_safe(journey: Journey, plan: Plan, timetable: Timetable, now: Time) {
  require journey.stands_by(plan, timetable, now) or journey.is_given(plan, timetable, now)

  claim if journey.last_scan.is_aboard {
    journey.plan.route.is_empty() or plan.route.first() == journey.plan.route.first()
  } else {
    plan.route.is_empty()
      or (plan.collect_at is not none
        and timetable.stretch_on(plan.route, 0) is some(Stretch { from, .. })
        and from.office_id == journey.last_scan.office_id
        and from.leaves_at >= journey.last_scan.at)
  }

  claim if plan.collect_at is some(at) {
    if timetable.stretch_on(plan.route, plan.route.size - 1) is some(Stretch { to, .. }) {
      to.office_id == journey.destination_id and to.arrives_at <= at
    } else {
      journey.last_scan.office_id == journey.destination_id
    }
  }
}

// Nor is it sent to a bus that has gone. If a new route has it board one that should have left,
// that's the first of its old route too, it was there in time, and it may still come.
pub proof fn only_its_own_bus_is_overdue(
  journey: Journey,
  plan: Plan,
  timetable: Timetable,
  now: Time,
  step: Int,
) {
  require journey.is_given(plan, timetable, now), plan.collect_at is not none
  require journey.promised_at() is none or plan.route != journey.plan.route
  require journey.bound_size(timetable, now) <= step

  claim if timetable.stretch_on(plan.route, step) is some(stretch)
      and stretch.from.leaves_at < now {
    step == 0
      and journey.is_waiting
      and journey.standing is not :replan_asked
      and timetable.stretch_on(journey.plan.route, 0) == some(stretch)
      and journey.last_scan.office_id == stretch.from.office_id
      and journey.last_scan.at <= stretch.from.leaves_at
      and now <= stretch.to.arrives_at
  }

  (bound, trip) = (journey.bound_size(timetable, now), journey.trip(timetable, now, now))
  if bound < step < plan.route.size {
    prove timetable.place_after(trip, plan.route[bound..], step - bound).since >= now
  }
}

// Nor is it left waiting for a bus that has gone, or to come off one that has passed. Whichever
// plan it's given, it's in the hold on both sides of each stop that's left. A stranded parcel only
// keeps the ride that it had, so that has to end at a stop that isn't.
pub proof fn left_stops_are_ridden_through(
  journey: Journey,
  plan: Plan,
  timetable: Timetable,
  now: Time,
  step: Int,
) {
  require journey.stands_by(plan, timetable, now) or journey.is_given(plan, timetable, now)

  claim if timetable.stretch_on(plan.route, step) is some(stretch) and stretch.from.has_left {
    (step == 0 and journey.last_scan.is_aboard) or timetable.stays_aboard(plan.route, step)
  }

  claim if timetable.stretch_on(plan.route, step) is some(stretch) and stretch.to.has_left {
    timetable.stays_aboard(plan.route, step + 1)
      or (plan.collect_at is none and step == journey.leg_size(timetable) - 1)
  }

  if plan.collect_at is some(at) {
    not_before = if journey.can_take(timetable, now, now, plan.route, at) {
      now
    } else {
      journey.last_scan.at
    }

    changes_only_where_not_left(journey, timetable, now, not_before, plan.route, at, step)
    changes_only_where_not_left(journey, timetable, now, not_before, plan.route, at, step + 1)
  } else {
    stays_on_its_leg(journey, timetable, plan.route, plan.route.size, step)
    stays_on_its_leg(journey, timetable, plan.route, plan.route.size, step + 1)
  }
}

// This is about the stop between a step and the one before it.
proof fn changes_only_where_not_left(
  journey: Journey,
  timetable: Timetable,
  now: Time,
  not_before: Time,
  route: [Size],
  at: Int,
  step: Int,
) {
  require journey.can_take(timetable, now, not_before, route, at)

  claim if timetable.stretch_on(route, step) is some(stretch) and stretch.from.has_left {
    (step == 0 and journey.last_scan.is_aboard) or timetable.stays_aboard(route, step)
  }

  claim if timetable.stretch_on(route, step - 1) is some(stretch) and stretch.to.has_left {
    timetable.stays_aboard(route, step)
  }

  (bound, trip) = (journey.bound_size(timetable, now), journey.trip(timetable, now, not_before))
  if step < bound {
    stays_on_its_leg(journey, timetable, route, bound, step)
  } else if step <= route.size {
    place = timetable.place_after(trip, route[bound..], step - bound)
    prove place.bus == timetable.stretch_on(route, step - 1)?.to
  }
}

proof fn stays_on_its_leg(
  journey: Journey,
  timetable: Timetable,
  route: [Size],
  size: Int,
  step: Int,
) {
  require 0 <= size <= min(journey.leg_size(timetable), route.size)
  require route[..size] == journey.plan.route[..size]

  claim if 1 <= step < size { timetable.stays_aboard(route, step) }

  if 1 <= step < size {
    prove range_list(1, journey.plan.route.size)[step - 1] == step
  }
}

// The planner goes by the time of collection, and the spec asks for the earliest arrival. They
// agree, for any parcel that's ready by the deadline and isn't at its destination already.
pub proof fn soonest_arrives_first(
  journey: Journey,
  plan: Plan,
  timetable: Timetable,
  room: [Int],
  now: Time,
) {
  require journey.trip(timetable, now, now).start.bus is not none
    or journey.last_scan.office_id != journey.destination_id
  require journey.is_given(plan, timetable, now),
    journey.has_none_sooner(plan, timetable, room, now)
  require plan.is_ready_by(deadline(now))

  // The destination's past hours are in the past.
  require if timetable.offices.get(journey.destination_id) is some(office) {
    every past in office.past { past.until <= now }
  }

  claim every rival: Route, at: Time {
    if journey.can_take(timetable, now, now, rival, at) and journey.has_room(plan, room, rival) {
      journey.end_of(plan.route, timetable, now).since
        <= journey.end_of(rival, timetable, now).since
    }
  } by {
    (mine, theirs) =
      (journey.end_of(plan.route, timetable, now), journey.end_of(rival, timetable, now))
    ends_by_bus(journey, rival, timetable, now, at)
    if theirs.since < mine.since
        and timetable.offices.get(journey.destination_id) is some(office)
        and plan.collect_at is some(collect_at) {
      hours.earlier_is_ready_sooner(office, theirs.since, mine.since, at, collect_at)
      prove every sooner: Time {
        if hours.may_collect(office, theirs.since, theirs.since, sooner) { collect_at <= sooner }
      }
    }
  }
}

proof fn ends_by_bus(journey: Journey, route: [Size], timetable: Timetable, now: Time, at: Int) {
  require journey.trip(timetable, now, now).start.bus is not none
    or journey.last_scan.office_id != journey.destination_id
  require journey.can_take(timetable, now, now, route, at)

  spec end = journey.end_of(route, timetable, now)
  claim end.office_id == journey.destination_id and end.bus is not none and end.now == end.since
  claim timetable.may_be_collected(end, at)
}

spec fn Journey.end_of(self, route: [Size], timetable: Timetable, now: Time) -> Place {
  onward = route[min(@bound_size(timetable, now), route.size)..]
  timetable.place_after(@trip(timetable, now, now), onward, onward.size)
}
