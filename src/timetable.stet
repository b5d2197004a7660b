// The offices and buses as the planner sees them, and which routes a parcel may take through them.

import ./hours { Office, Wait, may_collect, may_hand_on, open_by_present_hours }
import ./kenyan_time { Time }

pub data Stop {
  departure_id: Int,
  position: Int,
  office_id: Int,
  arrives_at: Time,
  leaves_at: Time,
  has_left: Bool,  // Someone has reported that the bus has gone, whatever those times say.
} where arrives_at <= leaves_at

// A bus's way from one of its stops to the next.
pub data Stretch { from: Stop, to: Stop } where from.leaves_at < to.arrives_at

pub data Timetable { offices: Map<Int, Office>, stretches: List<Stretch> }
  where every i in 1..stretches.size {
    stretches[i - 1].from.leaves_at <= stretches[i].from.leaves_at
  }

// The stretches that a parcel rides, in order, as indexes into a timetable's.
pub type Route = List<Size>

// The grams that can still be booked on each of a timetable's stretches.
pub type Room = List<Int>

// A parcel reached this office at `since`, and is there at `now`. It's in the hold of `bus`, or
// else in the office itself.
pub data Place { office_id: Int, since: Time, now: Time, bus: Stop? }

pub fn Place.aboard(stop: Stop) -> Place {
  Place { office_id: stop.office_id, since: stop.arrives_at, now: stop.arrives_at, bus: stop }
}

// What a route is wanted for. It can't use a stretch that leaves earlier than `not_before`, except
// the one that's `awaited`.
pub data Trip {
  start: Place,
  destination_id: Int,
  grams: Int,
  not_before: Time,
  awaited: Stretch? = none,
}

pub fn Trip.has_missed(self, stretch: Stretch) -> Bool {
  stretch.from.leaves_at < @not_before and @awaited != some(stretch)
}

// The office that takes the parcel in. It's none if the bus has left, or if the office is closed as
// that arrives.
fn Timetable.receiver(self, place: Place) -> read Office? {
  office = try @offices.get(place.office_id)
  if place.bus is some(stop)
      and (stop.has_left or not office.is_open_by_present_hours(place.since)) {
    return none
  }

  office
}

// When the office could put the parcel on a bus. It's none if it can't take the parcel in, or would
// have to keep it overnight with no storeroom.
pub fn Timetable.wait_at(self, place: Place) -> Wait? {
  claim every at: Time {
    @may_leave(place, at)
      == (@open_by_present_hours(place.office_id, at) and result is some(wait) and wait.covers(at))
  }

  (try @receiver(place)).wait(place.since, place.now)
}

// When the parcel could first be collected there.
pub fn Timetable.ready_minding_storeroom(self, place: Place) -> Time? {
  claim if result is some(at) { @may_be_collected(place, at) }
  claim every at: Time {
    if @may_be_collected(place, at) { result is some(first) and first <= at }
  }

  (try @receiver(place)).ready_minding_storeroom(place.since, place.now)
}

pub fn Timetable.can_load_at(self, stop: Stop) -> Bool {
  claim result == (not stop.has_left and @open_by_present_hours(stop.office_id, stop.leaves_at))

  not stop.has_left
    and @offices.get(stop.office_id) is some(office)
    and office.is_open_by_present_hours(stop.leaves_at)
}

// When the parcel can be collected if it takes this route, or none if the route breaks a rule.
pub fn Timetable.collection_time(self, room: [Int], trip: Trip, route: [Size]) -> Time? {
  require room.size == @stretches.size

  claim if result is some(at) { @delivers(room, trip, route, at) }
  claim every at: Time {
    if @delivers(room, trip, route, at) { result is some(first) and first <= at }
  }

  var place = trip.start
  for step, index in route {
    invariant place == @place_after(trip, route, step)
    invariant every done in 0..step {
      @may_ride(room, trip, @place_after(trip, route, done), route[done])
    }

    Stretch { from, to } = @stretches[index]
    if room[index] < trip.grams or trip.has_missed(@stretches[index]) { return none }
    if place.bus != some(from) {
      if place.office_id != from.office_id or not @can_load_at(from) { return none }
      if not (try @wait_at(place)).covers(from.leaves_at) { return none }
    }

    place = Place.aboard(to)
  }

  if place.office_id != trip.destination_id { return none }
  @ready_minding_storeroom(place)
}

// ## The rules, as the claims state them

// The route breaks no rule, and the parcel could be collected at its destination at this time.
pub spec fn Timetable.delivers(self, room: [Int], trip: Trip, route: [Size], at: Int) -> Bool {
  end = @place_after(trip, route, route.size)
  @allows(room, trip, route) and end.office_id == trip.destination_id and @may_be_collected(end, at)
}

pub spec fn Timetable.allows(self, room: [Int], trip: Trip, route: [Size]) -> Bool {
  every step in 0..route.size {
    @may_ride(room, trip, @place_after(trip, route, step), route[step])
  }
}

pub spec fn Timetable.place_after(self, trip: Trip, route: [Size], steps: Int) -> Place {
  index = route.get(steps - 1) else return trip.start
  stretch = @stretches.get(index) else return trip.start
  Place.aboard(stretch.to)
}

pub spec fn Timetable.may_ride(self, room: [Int], trip: Trip, place: Place, index: Int) -> Bool {
  @stretches.get(index) is some(stretch)
    and room.get(index) is some(free_grams)
    and trip.grams <= free_grams
    and (trip.not_before <= stretch.from.leaves_at or trip.awaited == some(stretch))
    and @may_board(place, stretch.from)
}

// The parcel stays in the hold, or the office loads it before the bus has left.
pub spec fn Timetable.may_board(self, place: Place, stop: Stop) -> Bool {
  place.bus == some(stop)
    or (not stop.has_left
      and place.office_id == stop.office_id
      and @may_leave(place, stop.leaves_at))
}

// The office took the parcel in, and may put it on a bus at this time.
pub spec fn Timetable.may_leave(self, place: Place, at: Int) -> Bool {
  @offices.get(place.office_id) is some(office)
    and takes_in(office, place)
    and open_by_present_hours(office, at)
    and may_hand_on(office, place.since, place.now, at)
}

pub spec fn Timetable.may_be_collected(self, place: Place, at: Int) -> Bool {
  @offices.get(place.office_id) is some(office)
    and takes_in(office, place)
    and may_collect(office, place.since, place.now, at)
}

// If the parcel comes by bus, that hasn't left, and the office is open for it.
spec fn takes_in(office: Office, place: Place) -> Bool {
  if place.bus is some(stop) {
    not stop.has_left and open_by_present_hours(office, place.since)
  }
}

pub spec fn Timetable.open_by_present_hours(self, office_id: Int, at: Int) -> Bool {
  @offices.get(office_id) is some(office) and open_by_present_hours(office, at)
}

// The route would deliver the parcel at this time, if there were room on every stretch.
pub spec fn Timetable.connects(self, trip: Trip, route: [Size], at: Int) -> Bool {
  @delivers(@stretches.map(_ => trip.grams), trip, route, at)
}

pub spec fn fits(room: [Int], route: [Size], grams: Int) -> Bool {
  every index in route { room.get(index) is some(free_grams) and grams <= free_grams }
}

pub spec fn Timetable.stretch_on(self, route: [Size], step: Int) -> Stretch? {
  @stretches.get(try route.get(step))
}

// This step of the route goes on by the same bus as the one before it.
pub spec fn Timetable.stays_aboard(self, route: [Size], step: Int) -> Bool {
  @stretch_on(route, step - 1) is some(last)
    and @stretch_on(route, step) is some(next)
    and last.to == next.from
}

pub proof fn room_is_separate(
  timetable: Timetable,
  room: [Int],
  trip: Trip,
  route: [Size],
  at: Int,
) {
  claim timetable.delivers(room, trip, route, at)
    == (timetable.connects(trip, route, at) and fits(room, route, trip.grams))
}

// What those rules are for. Wherever an allowed route changes bus, the second bus leaves from the
// same office, someone is there for both, they aren't rushed, and nothing is left out for the
// night.
pub proof fn transfers_are_safe(
  timetable: Timetable,
  room: [Int],
  trip: Trip,
  route: [Size],
  step: Int,
) {
  require timetable.allows(room, trip, route), 1 <= step < route.size

  claim timetable.stretches.get(route[step - 1]) is some(Stretch { to: off, .. })
    and timetable.stretches.get(route[step]) is some(Stretch { from: on, .. })
    and (off == on
      or (off.office_id == on.office_id
        and timetable.offices.get(off.office_id) is some(office)
        and open_by_present_hours(office, off.arrives_at)
        and open_by_present_hours(office, on.leaves_at)
        and on.leaves_at - off.arrives_at >= office.handling_minutes * 60
        and (office.has_storeroom or hours.date(on.leaves_at) == hours.date(off.arrives_at))))
}
