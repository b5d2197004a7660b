// Finds the route that gets a parcel to its destination first.
//
// It goes through the stretches in the order that they leave, and notes each place that the parcel
// could have reached. It can't keep just the first arrival at an office, as a passenger's planner
// would: where there's no storeroom, Monday's arrival is no good for Tuesday's bus.

import ./hours { Wait }
import ./kenyan_time { Time, day }
import ./timetable { Place, Room, Route, Stop, Timetable, Trip }

pub data Found { route: Route, buses: Int, collect_at: Time }

// Of routes that are equally early, it takes the one with the fewest buses, and then stretches.
pub fn earliest(timetable: Timetable, room: [Int], trip: Trip) -> Found? {
  require room.size == timetable.stretches.size

  claim if result is some(found) {
    timetable.delivers(room, trip, found.route, found.collect_at)
  }

  claim every rival: Route, at: Time {
    if timetable.delivers(room, trip, rival, at) {
      result is some(found) and found.collect_at <= at
    }
  } by {
    survives_narrowing(timetable, room, narrowed(timetable, room, trip), trip, rival, 0)
  }

  sweep(timetable, narrowed(timetable, room, trip), trip)
}

// Leaves too little room on each stretch from which no later buses lead to the destination. This is
// far quicker than the sweep, which would otherwise try all of Kenya for a town that's cut off.
fn narrowed(timetable: Timetable, room: [Int], trip: Trip) -> Room {
  claim is_narrowed_from(0, timetable, room, result, trip)

  var narrow = copy room, useful_offices = Set<Int>()
  for index, stretch in reverse timetable.stretches {
    invariant is_narrowed_from(index, timetable, room, narrow, trip)
    invariant every i in index..timetable.stretches.size {
      if has_room(narrow, i, trip) { useful_offices.has(timetable.stretches[i].from.office_id) }
    }

    if room[index] < trip.grams { continue }
    delivers = stretch.to.office_id == trip.destination_id
      and timetable.ready_minding_storeroom(Place.aboard(stretch.to)) is not none
    if delivers or useful_offices.has(stretch.to.office_id) {
      useful_offices.add(stretch.from.office_id)
    } else {
      narrow[index] = trip.grams - 1
    }
  }

  narrow
}

fn sweep(timetable: Timetable, room: [Int], trip: Trip) -> Found? {
  require room.size == timetable.stretches.size

  claim if result is some(found) {
    timetable.delivers(room, trip, found.route, found.collect_at)
  }

  claim every rival: Route, at: Time {
    if timetable.delivers(room, trip, rival, at) {
      result is some(found) and found.collect_at <= at
    }
  } by {
    ends_reachably(timetable, room, trip, rival, rival.size)
  }

  first = Trail { route: [], buses: 0, end: trip.start, wait: timetable.wait_at(trip.start) }
  var best = first.delivery(timetable, trip), reached = Reached {}
  reached.add(first)
  var cleared_at = timetable.stretches.first()?.from.leaves_at else trip.not_before

  for index, stretch in timetable.stretches {
    invariant every trail: Trail {
      if reached.holds(trail) { trail.is_sound(timetable, room, trip) }
    }

    invariant if best is some(found) {
      timetable.delivers(room, trip, found.route, found.collect_at)
    }

    invariant every later in index..timetable.stretches.size {
      cleared_at <= timetable.stretches[later].from.leaves_at
    }

    invariant accounts_for(timetable, trip, reached, cleared_at, best, trip.start)
    invariant every earlier in 0..index {
      if is_reachable(timetable, room, trip, earlier) {
        accounts_for(
          timetable,
          trip,
          reached,
          cleared_at,
          best,
          Place.aboard(timetable.stretches[earlier].to),
        )
      }
    }

    if best is some(found) and found.collect_at <= stretch.from.leaves_at { break }
    if room[index] < trip.grams or trip.has_missed(stretch) { continue }

    // Otherwise each day's trails would slow the search of every later day.
    if stretch.from.leaves_at - cleared_at >= day {
      cleared_at = stretch.from.leaves_at
      reached.forget_before(cleared_at)
    }

    before =
      reached.simplest_way_onto(stretch.from, timetable.can_load_at(stretch.from)) else continue

    end = Place.aboard(stretch.to)
    trail = Trail {
      route: before.route + [index],
      buses: before.cost_onto(stretch.from).0,
      end,
      wait: timetable.wait_at(end),
    }

    if trail.delivery(timetable, trip) is some(found)
        and not (best is some(other) and other.rank() <= found.rank()) {
      best = found
    }

    reached.add(trail)
  }

  best
}

fn Found.rank(self) -> (Time, Int, Int) { (@collect_at, @buses, @route.size) }

// A way to get from the trip's start to `end`, and when the office there could hand the parcel on.
data Trail { route: Route, buses: Int, end: Place, wait: Wait? }

fn Trail.delivery(self, timetable: Timetable, trip: Trip) -> Found? {
  if @end.office_id != trip.destination_id { return none }
  Found { route: @route, buses: @buses, collect_at: try timetable.ready_minding_storeroom(@end) }
}

// The buses and stretches that the parcel has used once it's on the bus at this stop.
fn Trail.cost_onto(self, stop: Stop) -> (Int, Int) {
  (if @end.bus == some(stop) { @buses } else { @buses + 1 }, @route.size)
}

fn Trail.waits_at(self, at: Time) -> Bool { @wait is some(wait) and wait.covers(at) }

// Of two trails to one office, this one is no less simple, and catches every bus that the other
// does.
fn Trail.is_as_good_as(self, other: Trail) -> Bool {
  (some(mine), some(theirs)) = (@wait, other.wait) else return false
  mine.handled_at <= theirs.handled_at
    and mine.until == theirs.until
    and (@buses, @route.size) <= (other.buses, other.route.size)
}

// The trails so far, by the hold that they end in, and by the office that could take the parcel.
type Reached { aboard: Map<Stop, Trail> = Map(), waiting: Map<Int, List<Trail>> = Map() }

fn Reached.add(edit self, trail: Trail) {
  proved require @is_filed()

  claim @is_filed()
  claim every other: Trail {
    if @holds(other) { other == trail or (old self).holds(other) }
  }

  claim every stop: Stop {
    @aboard.has(stop) == ((old @aboard).has(stop) or trail.end.bus == some(stop))
  }

  claim every office_id: Int, at: Time {
    if (old self).waits_at(office_id, at)
        or (trail.end.office_id == office_id and trail.waits_at(at)) {
      @waits_at(office_id, at)
    }
  }

  if trail.end.bus is some(stop) { @aboard[stop] = trail }
  if trail.wait is none { return }
  edit others = @waiting.get_or_insert(trail.end.office_id, [])
  if not others.any(other => other.is_as_good_as(trail)) { others.push(trail) }
}

// Drops the trails that can't catch any bus from this time on.
fn Reached.forget_before(edit self, from: Time) {
  proved require @is_filed()

  claim @is_filed()
  claim every trail: Trail {
    if @holds(trail) { (old self).holds(trail) }
  }

  claim every stop: Stop {
    if from <= stop.leaves_at and (old @aboard).has(stop) { @aboard.has(stop) }
  }

  claim every office_id: Int, at: Time {
    if from <= at and (old self).waits_at(office_id, at) { @waits_at(office_id, at) }
  }

  @aboard.retain((stop, _) => from <= stop.leaves_at)
  for _, edit trails in @waiting {
    trails.retain(trail => not (trail.wait?.until is some(end) and end <= from))
  }
}

fn Reached.simplest_way_onto(self, stop: Stop, can_load: Bool) -> read Trail? {
  proved require @is_filed()

  claim (result is not none)
    == (@aboard.has(stop) or (can_load and @waits_at(stop.office_id, stop.leaves_at)))
  claim if result is some(trail) {
    @holds(trail)
      and (trail.end.bus == some(stop)
        or (can_load and trail.end.office_id == stop.office_id and trail.waits_at(stop.leaves_at)))
  }

  var simplest: read Trail? = @aboard.get(stop)
  if not can_load { return simplest }
  trails = @waiting.get(stop.office_id) else return simplest
  for trail in trails {
    if not trail.waits_at(stop.leaves_at) { continue }
    if simplest is some(other) and other.cost_onto(stop) <= trail.cost_onto(stop) { continue }
    simplest = trail
  }

  simplest
}

// ## Why the search is right

spec fn Reached.is_filed(self) -> Bool {
  (every stop, trail in @aboard { trail.end.bus == some(stop) })
    and every office_id, trails in @waiting {
      every trail in trails { trail.end.office_id == office_id }
    }
}

spec fn Reached.holds(self, trail: Trail) -> Bool {
  (trail.end.bus is some(stop) and @aboard.get(stop) == some(trail))
    or (@waiting.get(trail.end.office_id) is some(trails) and trails.has(trail))
}

spec fn Reached.waits_at(self, office_id: Int, at: Time) -> Bool {
  @waiting.get(office_id) is some(trails) and any trail in trails { trail.waits_at(at) }
}

spec fn Trail.is_sound(self, timetable: Timetable, room: [Int], trip: Trip) -> Bool {
  timetable.allows(room, trip, @route)
    and @end == timetable.place_after(trip, @route, @route.size)
    and every at: Time {
      if timetable.open_by_present_hours(@end.office_id, at) and @waits_at(at) {
        timetable.may_leave(@end, at)
      }
    }
}

// The search knows of every bus from `from` on that a parcel at this place could go on by, and of
// its delivery.
spec fn accounts_for(
  timetable: Timetable,
  trip: Trip,
  reached: Reached,
  from: Time,
  best: Found?,
  place: Place,
) -> Bool {
  (if place.bus is some(stop) and from <= stop.leaves_at { reached.aboard.has(stop) })
    and (every at: Time {
      if from <= at and timetable.may_leave(place, at) { reached.waits_at(place.office_id, at) }
    })
    and every at: Time {
      if place.office_id == trip.destination_id and timetable.may_be_collected(place, at) {
        best is some(found) and found.collect_at <= at
      }
    }
}

spec fn is_reachable(timetable: Timetable, room: [Int], trip: Trip, index: Int) -> Bool {
  decreases max(index, 0)

  if index < 0 or index >= timetable.stretches.size { return false }
  timetable.may_ride(room, trip, trip.start, index) or any earlier in 0..index {
    is_reachable(timetable, room, trip, earlier)
      and timetable.may_ride(room, trip, Place.aboard(timetable.stretches[earlier].to), index)
  }
}

// Time only goes forward, so an allowed route takes its stretches in the order that they're
// searched.
proof fn ends_reachably(timetable: Timetable, room: [Int], trip: Trip, route: [Size], steps: Int) {
  claim if timetable.allows(room, trip, route) and 1 <= steps <= route.size {
    is_reachable(timetable, room, trip, route[steps - 1])
  }

  if steps > 1 { ends_reachably(timetable, room, trip, route, steps - 1) }
}

spec fn has_room(room: [Int], index: Int, trip: Trip) -> Bool {
  room.get(index) is some(free_grams) and trip.grams <= free_grams
}

spec fn ends_trip(timetable: Timetable, trip: Trip, place: Place) -> Bool {
  place.office_id == trip.destination_id and any at: Time { timetable.may_be_collected(place, at) }
}

// No room is added. From `first` on, a stretch keeps its room if it ends the trip, or ends
// where a later one that kept its room begins.
spec fn is_narrowed_from(
  first: Int,
  timetable: Timetable,
  room: [Int],
  narrow: [Int],
  trip: Trip,
) -> Bool {
  stretches = timetable.stretches
  narrow.size == room.size
    and (every i in 0..room.size { narrow[i] <= room[i] })
    and every i in max(first, 0)..stretches.size {
      if has_room(room, i, trip) and not has_room(narrow, i, trip) {
        not ends_trip(timetable, trip, Place.aboard(stretches[i].to))
          and every later in i + 1..stretches.size {
            if has_room(narrow, later, trip) {
              stretches[later].from.office_id != stretches[i].to.office_id
            }
          }
      }
    }
}

proof fn survives_narrowing(
  timetable: Timetable,
  room: [Int],
  narrow: [Int],
  trip: Trip,
  route: [Size],
  first: Int,
) {
  require first >= 0

  claim if is_narrowed_from(0, timetable, room, narrow, trip)
      and timetable.allows(room, trip, route)
      and ends_trip(timetable, trip, timetable.place_after(trip, route, route.size)) {
    every step in first..route.size { has_room(narrow, route[step], trip) }
  }

  decreases max(route.size - first, 0)

  if first < route.size {
    survives_narrowing(timetable, room, narrow, trip, route, first + 1)
  }
}
