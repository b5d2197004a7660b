// Decides how much of the timetable a rebooking has to read.

import ./journeys { Journey, booking_window, deadline }
import ./kenyan_time { Time, day }
import ./timetable { Route, Timetable, Trip }

// Most parcels keep their plans or arrive within days, so the timetable is read this far ahead, and
// only further if that doesn't settle them all. The last has every bus that a new route could use.
pub const look_aheads = [0, 2 * day, 8 * day, booking_window]

// Each plan either keeps its promise, or can't be beaten by a bus that leaves from the horizon on.
pub fn are_settled(before: [Journey], after: [Journey], horizon: Time) -> Bool {
  require before.size == after.size

  claim result == every i, journey in after {
    journey.plan.is_ready_by(horizon) or before[i].is_promise_kept_by(journey.plan)
  }

  for i, journey in after {
    is_within_horizon = journey.plan.collect_at is some(at) and at <= horizon
    if not (is_within_horizon or journey.plan.keeps_promise_of(before[i])) { return false }
  }

  true
}

// ## Why that's enough

// `part` is what was read of the `whole` timetable, and `places` has each stretch's index in it. If
// the plans that were made from the part are settled, or it reaches the deadline, each keeps its
// promise, or else no new route through the whole is sooner. `free` is the room that this parcel
// would have in the whole.
pub proof fn nothing_sooner_is_missed(
  whole: Timetable,
  free: [Int],
  part: Timetable,
  room: [Int],
  places: [Size],
  before: [Journey],
  after: [Journey],
  i: Size,
  now: Time,
  horizon: Time,
  rival: Route,
  at: Time,
) {
  require i < before.size, before.size == after.size
  require horizon == deadline(now) or are_settled(before, after, horizon)
  require before[i].plan.route.size + rival.size <= 1 << 48  // as many as a list can hold

  // This much is claimed of a rebooking.
  require before[i].stands_by(after[i].plan, part, now)
    or (before[i].is_given(after[i].plan, part, now)
      and before[i].has_none_sooner(after[i].plan, part, room, now))

  // Each stretch with room was read, if it leaves from now until the horizon, or is awaited.
  require identical(part.offices, whole.offices),
    places.size == whole.stretches.size,
    free.size == places.size
  require every index, stretch in whole.stretches {
    if (now <= stretch.from.leaves_at < horizon
          or before[i].trip(part, now, now).awaited == some(stretch))
        and before[i].grams <= free[index] {
      part.stretches.get(places[index]) == some(stretch)
        and before[i].has_room(after[i].plan, room, [places[index]])
    }
  }

  claim if whole.delivers(free, before[i].trip(part, now, now), rival, at) and at <= deadline(now) {
    before[i].is_promise_kept_by(after[i].plan) or after[i].plan.is_ready_by(at)
  }

  (journey, plan) = (before[i], after[i].plan)
  trip = journey.trip(part, now, now)
  if whole.delivers(free, trip, rival, at)
      and at <= min(horizon, deadline(now))
      and not journey.is_promise_kept_by(plan) {
    leaves_before_delivery(whole, free, trip, rival, at, 0)
    onward = rival.map(index => places.get(index) else 0)
    connects_alike(whole, free, part, trip, rival, onward, at)
    route = journey.plan.route[..journey.bound_size(part, now)] + onward
    prove journey.can_take(part, now, now, route, at)
    prove journey.has_room(plan, room, route)
  }
}

proof fn leaves_before_delivery(
  timetable: Timetable,
  room: [Int],
  trip: Trip,
  route: [Size],
  at: Int,
  first: Int,
) {
  require first >= 0, timetable.delivers(room, trip, route, at)

  claim every step in first..route.size {
    timetable.stretch_on(route, step) is some(stretch) and stretch.to.arrives_at <= at
  }

  decreases max(route.size - first, 0)

  if first < route.size {
    leaves_before_delivery(timetable, room, trip, route, at, first + 1)
  }
}

// A route keeps the rules in any timetable that has its stretches.
proof fn connects_alike(
  whole: Timetable,
  free: [Int],
  part: Timetable,
  trip: Trip,
  route: [Size],
  same: [Size],
  at: Int,
) {
  require identical(part.offices, whole.offices),
    whole.delivers(free, trip, route, at),
    same.size == route.size
  require every step in 0..route.size {
    part.stretch_on(same, step) == whole.stretch_on(route, step)
  }

  claim part.connects(trip, same, at)
}
