// Plans parcels from their last scans, and keeps count of the space that they take and give back.

import ./kenyan_time { Time }
import ./search
import ./timetable { Place, Room, Route, Timetable, Trip }

// `is_aboard` means that it was scanned onto a bus that's still running.
pub data LastScan { office_id: Int, at: Time, is_aboard: Bool }

// The space that a parcel holds. With no `collect_at` it has no way to its destination, and holds
// only the space that it's riding in.
pub data Plan { route: Route, collect_at: Time? }

// If the parcel is aboard, its plan begins with the stretch that it was scanned onto.
pub data Journey { grams: Size, destination_id: Int, last_scan: LastScan, plan: Plan }

// The parcels that are already aboard a bus weigh more than it's allowed.
pub data Overloaded {}

// Returns the journeys with their new plans. `room` is what's free while they hold their old ones.
//
// A plan stands if it still keeps the rules and its promise. Those are settled first, so that a
// parcel that has to move never takes the space of one that doesn't. The rest get the earliest
// route, in the order given.
pub fn rebook(
  timetable: Timetable,
  edit room: Room,
  before: [Journey],
  now: Time,
) -> List<Journey> {
  require room.size == timetable.stretches.size

  claim if succeeds { result.size == before.size and is_within_allowance(room) }

  // Every gram of the old plans is given back, and only the new plans' are taken.
  claim if succeeds { is_accounted_for(old room, before, room, result) }

  var after = copy before
  for i in 0..before.size {
    invariant is_accounted_for(old room, before, room, after)

    release(edit room, edit after, i)
    reserve(edit room, edit after, i, before[i].stranded(timetable))
  }

  if room.any(free_grams => free_grams < 0) { fail Overloaded {} }

  for i in 0..before.size {
    // From here on, a plan is only reserved if it fits, so no stretch goes back over its allowance.
    invariant is_accounted_for(old room, before, room, after) and is_within_allowance(room)

    held = copy after[i]
    release(edit room, edit after, i)
    plan = before[i].confirmed(timetable, room, now) else held.plan
    reserve(edit room, edit after, i, plan)
  }

  move_parcels(timetable, edit room, before, edit after, now)
  after
}

// Gives the earliest route to each parcel whose plan doesn't keep its promise. One that moves may
// free space that another had found full, and that one then searches again. From the second round
// on a parcel only moves to be collected sooner, so the rounds come to an end.
fn move_parcels(
  timetable: Timetable,
  edit room: Room,
  before: [Journey],
  edit after: List<Journey>,
  now: Time,
) {
  has_to_move = List.filled_by(before.size, i => not after[i].plan.keeps_promise_of(before[i].plan))
  var is_due = copy has_to_move, is_first_round = true
  while is_due.has(true) {
    for i, journey in before {
      if not is_due[i] { continue }
      held = copy after[i].plan
      release(edit room, edit after, i)
      found = journey.replanned(timetable, room, now) else journey.stranded(timetable)
      plan = if is_first_round or found.is_sooner_than(held) { found } else { held }
      reserve(edit room, edit after, i, plan)

      given_up = held.route.filter(index => not plan.route.has(index))
      if given_up.map(index => room[index] - journey.grams).min() is some(was_free) {
        for other in 0..before.size {
          if has_to_move[other] and before[other].grams > was_free { is_due[other] = true }
        }
      }

      is_due[i] = false
    }

    is_first_round = false
  }
}

fn Plan.is_sooner_than(self, other: Plan) -> Bool {
  @collect_at is some(at) and not (other.collect_at is some(other_at) and other_at <= at)
}

// It has the same route, and is no later.
pub fn Plan.keeps_promise_of(self, earlier: Plan) -> Bool {
  @route == earlier.route
    and @collect_at is some(at)
    and earlier.collect_at is some(promised)
    and at <= promised
}

// The parcel's present route with its time worked out afresh, or none if that now breaks a rule. A
// bus that should have left since the last scan is taken to be late, and not missed.
fn Journey.confirmed(self, timetable: Timetable, room: [Int], now: Time) -> Plan? {
  claim if result is some(plan) { plan.route == @plan.route and fits(room, plan, @grams) }
  claim if result is some(plan) {
    @is_delivered_by(plan, timetable, room, @resume(timetable, now, @last_scan.at))
  }

  (ridden, trip) = @resume(timetable, now, not_before: @last_scan.at)
  if @plan.route[..ridden].any(index => room[index] < @grams) { return none }
  Plan {
    route: @plan.route,
    collect_at: try timetable.collection_time(room, trip, @plan.route[ridden..]),
  }
}

// The earliest way on from the last scan, by buses that haven't left.
fn Journey.replanned(self, timetable: Timetable, room: [Int], now: Time) -> Plan? {
  proved require fits(room, @plan, @grams)  // Its own space has been released.

  claim if result is some(plan) { fits(room, plan, @grams) }
  claim if result is some(plan) {
    @is_delivered_by(plan, timetable, room, @resume(timetable, now, now))
  }

  claim every rival: Route, at: Time {
    if timetable.delivers(room, @resume(timetable, now, now).1, rival, at) {
      result is some(plan) and plan.collect_at is some(collect_at) and collect_at <= at
    }
  }

  (ridden, trip) = @resume(timetable, now, not_before: now)
  found = try search.earliest(timetable, room, trip)
  Plan { route: @plan.route[..ridden] + found.route, collect_at: found.collect_at }
}

// Gives up everything but the bus that the parcel is on, as far as it's booked to ride that.
fn Journey.stranded(self, timetable: Timetable) -> Plan {
  claim if not @last_scan.is_aboard { result.route.is_empty() }
  claim every index in result.route { @plan.route.has(index) }

  Plan { route: @plan.route[..@stretches_aboard(timetable)], collect_at: none }
}

fn Journey.stretches_aboard(self, timetable: Timetable) -> Size {
  if not @last_scan.is_aboard { return 0 }
  route = @plan.route
  for step in 1..route.size {
    if timetable.stretches[route[step - 1]].to != timetable.stretches[route[step]].from {
      return step
    }
  }

  route.size
}

// How many stretches of its route the parcel is bound to ride, and the trip that's left after them.
// A parcel that's aboard can't get off before the next stop that its bus is due at. If the bus is
// overdue at the parcel's own stop, it's taken to arrive there now.
fn Journey.resume(self, timetable: Timetable, now: Time, not_before: Time) -> (Size, Trip) {
  claim result.1.destination_id == @destination_id
    and result.1.grams == @grams
    and result.1.not_before == not_before
  claim if @last_scan.is_aboard {
    1 <= result.0 <= @plan.route.size
      and result.1.start.bus == some(timetable.stretches[@plan.route[result.0 - 1]].to)
      and result.1.start.since >= now
  } else {
    result.0 == 0
      and result.1.start
        == Place { office_id: @last_scan.office_id, since: @last_scan.at, now, bus: none }
  }

  var ridden: Size = 0
  var start = Place { office_id: @last_scan.office_id, since: @last_scan.at, now, bus: none }
  if @last_scan.is_aboard {
    leg = @plan.route[..@stretches_aboard(timetable)]
    current =
      leg.find_where(index => timetable.stretches[index].to.arrives_at >= now) else (leg.size - 1)
    stop = timetable.stretches[leg[current]].to
    since = max(stop.arrives_at, now)
    ridden = current + 1
    start = Place { office_id: stop.office_id, since, now: since, bus: stop }
  }

  (ridden, Trip { start, destination_id: @destination_id, grams: @grams, not_before })
}

// Gives back all the space that a journey holds.
fn release(edit room: Room, edit journeys: List<Journey>, i: Size) {
  claim is_accounted_for(old room, old journeys, room, journeys)
  claim journeys[i].plan.route.is_empty()
  claim if is_within_allowance(old room) {
    is_within_allowance(room) and fits(room, (old journeys)[i].plan, journeys[i].grams)
  }

  adjust(edit room, journeys[i].plan.route, journeys[i].grams)
  journeys[i].plan = Plan { route: [], collect_at: none }
}

fn reserve(edit room: Room, edit journeys: List<Journey>, i: Size, plan: Plan) {
  proved require i < journeys.size and journeys[i].plan.route.is_empty()

  claim is_accounted_for(old room, old journeys, room, journeys)
  claim journeys[i].plan == plan
  claim if is_within_allowance(old room) and fits(old room, plan, journeys[i].grams) {
    is_within_allowance(room)
  }

  adjust(edit room, plan.route, -journeys[i].grams)
  journeys[i].plan = plan
}

fn adjust(edit room: Room, route: [Size], grams: Int) {
  claim room.size == (old room).size and every index in route { index < room.size }
  claim every index in 0..room.size {
    room[index] == (old room)[index] + grams_on(index, route, grams)
  }

  for step, next in route {
    if not route[..step].has(next) { room[next] += grams }
  }
}

// ## The rules, as the claims state them

spec fn grams_on(index: Int, route: [Size], grams: Int) -> Int {
  if route.has(index) { grams } else { 0 }
}

spec fn is_within_allowance(room: [Int]) -> Bool {
  every free_grams in room { free_grams >= 0 }
}

spec fn fits(room: [Int], plan: Plan, grams: Int) -> Bool {
  every index in plan.route { room.get(index) is some(free_grams) and grams <= free_grams }
}

// The parcels weigh the same, and on each stretch, so does what they hold together with what's
// free.
spec fn is_accounted_for(
  old_room: [Int],
  before: [Journey],
  room: [Int],
  after: [Journey],
) -> Bool {
  room.size == old_room.size
    and after.size == before.size
    and (every i in 0..after.size { after[i].grams == before[i].grams })
    and every index in 0..room.size {
      room[index] + held_on(index, after) == old_room[index] + held_on(index, before)
    }
}

spec fn held_on(index: Int, journeys: [Journey]) -> Int {
  journeys.sum(journey => grams_on(index, journey.plan.route, journey.grams))
}

// The plan keeps the stretches that the parcel is bound to ride, and breaks no rule from there on.
spec fn Journey.is_delivered_by(
  self,
  plan: Plan,
  timetable: Timetable,
  room: [Int],
  resumed: (Size, Trip),
) -> Bool {
  (ridden, trip) = resumed
  ridden <= min(plan.route.size, @plan.route.size)
    and plan.route[..ridden] == @plan.route[..ridden]
    and plan.collect_at is some(at)
    and timetable.delivers(room, trip, plan.route[ridden..], at)
}
