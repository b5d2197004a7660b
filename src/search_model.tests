// Compares the search with a model that tries every route. The model is written from the spec's
// words, counts in whole hours from midnight on Monday, and goes by arrival and not by collection.
import random { Rng }
import ./hours { Office, Opening, Week, march }
import ./search
import ./timetable { Place, Stop, Stretch, Timetable, Trip }

pub data Station {
  open_hours: List<(Int, Int)>,
  handling_hours: Int,
  has_storeroom: Bool,
  diary: List<Bool> = [],  // whether it was open, for each hour before its last change
}

data Call {
  station: Int,
  arrives: Int,
  leaves: Int,
  has_room_to_next: Bool,
  has_left: Bool = false,
}

data World { stations: List<Station>, buses: List<List<Call>> }

const destination = 3

pub fn random_station(edit rng: Rng) -> Station {
  Station {
    open_hours: List.filled_by(7, _ => [(0, 24), (0, 24), (4, 22), (8, 18), (0, 0)][rng.below(5)]),
    handling_hours: rng.below(3),
    has_storeroom: rng.below(3) > 0,
  }
}

fn random_world(edit rng: Rng) -> World {
  stations = List.filled_by(4, _ => random_station(edit rng))
  World { stations, buses: List.filled_by(16, _ => random_bus(edit rng)) }
}

// It goes between neighbors along one road, so that most trips need a connection.
fn random_bus(edit rng: Rng) -> List<Call> {
  var calls = List<Call>(), station: Int = rng.below(3), arrives: Int = rng.below(60)
  for _ in 0..2 + rng.below(3) {
    leaves = arrives + rng.below(2)
    calls.push(Call { station, arrives, leaves, has_room_to_next: rng.below(8) > 0 })
    station += if station == 0 or (station < 3 and rng.below(4) > 0) { 1 } else { -1 }
    arrives = leaves + 1 + rng.below(3)
  }

  calls
}

pub fn Station.is_open_by_present_hours(self, hour: Int) -> Bool {
  (opens, closes) = @open_hours[hour / 24 % 7]
  opens <= hour % 24 < closes
}

fn Station.was_open_by_diary(self, hour: Int) -> Bool {
  @diary.get(hour) else @is_open_by_present_hours(hour)
}

pub fn Station.change_to(edit self, new: Station, now: Int) {
  self = Station { ..new, diary: List.filled_by(now, hour => @was_open_by_diary(hour)) }
}

// The parcel is here at `now`, so only the nights after that count.
fn Station.can_release(self, came: Int, now: Int, goes: Int) -> Bool {
  var worked = 0
  for hour in came..goes {
    if @was_open_by_diary(hour) { worked += 1 }
  }

  came <= goes and worked >= @handling_hours and (@has_storeroom or goes / 24 <= now / 24)
}

// A bus goes by the present hours, even if it's overdue.
pub fn Station.can_hand_on(self, came: Int, now: Int, goes: Int) -> Bool {
  @is_open_by_present_hours(goes) and @can_release(came, now, goes)
}

// The first hour at which the parcel can be collected, within 10 weeks.
pub fn Station.collection_hour(self, came: Int, now: Int) -> Int? {
  for hour in came..came + 24 * 70 {
    if not @has_storeroom and hour / 24 > now / 24 { break }
    if @was_open_by_diary(hour) and @can_release(came, now, hour) { return hour }
  }

  none
}

// The search doesn't rely on a bus leaving its stops in order, so any may be marked.
fn World.report_at_random(edit self, edit rng: Rng) {
  for edit calls in @buses {
    for edit call in calls { call.has_left = rng.below(8) == 0 }
  }
}

// The hour of arrival, and the buses and stretches, of every route from a station.
fn World.arrivals(
  self,
  at: Int,
  since: Int,
  buses: Int = 0,
  stretches: Int = 0,
) -> List<(Int, Int, Int)> {
  var found = List<(Int, Int, Int)>()
  if at == destination and @stations[at].collection_hour(since, since) is not none {
    found.push((since, buses, stretches))
  }

  for calls in @buses {
    for on, call in calls {
      if call.station != at or not @stations[at].can_hand_on(since, since, call.leaves) { continue }
      if call.has_left { continue }
      for off in on + 1..calls.size {
        if not calls[off - 1].has_room_to_next { break }
        Call { station, arrives, has_left, .. } = calls[off]
        if @stations[station].is_open_by_present_hours(arrives) and not has_left {
          found += @arrivals(station, arrives, buses + 1, stretches + off - on)
        }
      }
    }
  }

  found
}

pub fn time_of(hour: Int) -> Int { march("01 00:00") + hour * 3600 }

pub fn Station.office(self) -> Office {
  days = @open_hours.map(
    ((opens, closes)) => Opening.read("{opens.zero_pad(2)}:00-{closes.zero_pad(2)}:00")
  )
  [mon, tue, wed, thu, fri, sat, sun] = days else panic("a week has seven days")
  Office {
    hours: Week { mon, tue, wed, thu, fri, sat, sun },
    handling_minutes: @handling_hours * 60,
    has_storeroom: @has_storeroom,
  }
}

fn Call.stop(self, departure_id: Int, position: Int) -> Stop {
  Stop {
    departure_id,
    position,
    office_id: @station,
    arrives_at: time_of(@arrives),
    leaves_at: time_of(@leaves),
    has_left: @has_left,
  }
}

// A stretch has room for 1,000 grams, or for 999.
fn World.for_planner(self) -> (Timetable, List<Int>) {
  var all = List<(Stretch, Int)>()
  for id, calls in @buses {
    for i in 1..calls.size {
      stretch = Stretch { from: calls[i - 1].stop(id, i - 1), to: calls[i].stop(id, i) }
      all.push((stretch, if calls[i - 1].has_room_to_next { 1000 } else { 999 }))
    }
  }

  all.sort_by(pair => pair.0.from.leaves_at)
  offices = Map.of([0, 1, 2, 3], id => (id, @stations[id].office()))
  (Timetable { offices, stretches: all.map(pair => pair.0) }, all.map(pair => pair.1))
}

test "the search finds the earliest arrival, by the fewest buses and then stretches" {
  has_reports = each(false, true)
  var rng = random.new(1), connections = 0, refusals = 0
  for _ in 0..1000 {
    var world = random_world(edit rng)
    hour = rng.below(24)
    if has_reports { world.report_at_random(edit rng) }
    (buses, room) = world.for_planner()
    now = time_of(hour)
    start = Place { office_id: 0, since: now, now, bus: none }
    found = search.earliest(buses, room, Trip {
      start,
      destination_id: destination,
      grams: 1000,
      not_before: now,
    })

    summary = found.map(best => {
      arrives_at = buses.stretches[best.route[best.route.size - 1]].to.arrives_at
      ((arrives_at - time_of(0)) / 3600, best.buses, Int(best.route.size))
    })

    expect summary == world.arrivals(0, hour).min()
    if found is none { refusals += 1 }
    if found is some(best) and best.buses > 1 { connections += 1 }
  }

  expect connections > 100 and refusals > 100
}
