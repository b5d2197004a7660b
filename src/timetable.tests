import ./hours { daily, march }

// Offices 1 to 4 are open from 06:00 to 22:00, and need 30 minutes. Only 2 has no storeroom. Each
// bus is a list of offices and times, and its id is its place in `buses`.
pub fn with_buses(buses: [List<(Int, Str)>]) -> Timetable {
  var stretches = List<Stretch>()
  for departure_id, calls in buses {
    stops = List.filled_by(calls.size, position => {
      (office_id, at) = calls[position]
      time = march(at)
      Stop { departure_id, position, office_id, arrives_at: time, leaves_at: time, has_left: false }
    })

    for i in 1..stops.size { stretches.push(Stretch { from: stops[i - 1], to: stops[i] }) }
  }

  offices = Map.of([1, 2, 3, 4], id => {
    (id, Office { hours: daily("06:00-22:00"), handling_minutes: 30, has_storeroom: id != 2 })
  })

  Timetable { offices, stretches: stretches.sorted_by(stretch => stretch.from.leaves_at) }
}

// A kilogram that's handed in at office 1 at noon on Monday, for office 4.
pub fn noon_trip() -> Trip {
  noon = march("01 12:00")
  start = Place { office_id: 1, since: noon, now: noon, bus: none }
  Trip { start, destination_id: 4, grams: 1000, not_before: noon }
}

fn connects(office_id: Int, arrives: Str, leaves: Str) -> Bool {
  timetable =
    with_buses([[(1, "01 13:00"), (office_id, arrives)], [(office_id, leaves), (4, "03 12:00")]])
  timetable.collection_time([1000, 1000], noon_trip(), [0, 1]) == march("03 12:30")
}

test "a transfer needs the whole handling time" {
  expect connects(3, "01 15:00", "01 15:30") and not connects(3, "01 15:00", "01 15:29")
  expect connects(3, "01 21:50", "02 06:20") and not connects(3, "01 21:50", "02 06:19")
}

test "the office has to be open for both buses" {
  expect not connects(3, "01 22:00", "02 09:00") and not connects(3, "01 15:00", "01 22:00")
}

test "only a storeroom keeps a parcel overnight" {
  expect connects(3, "01 15:00", "02 09:00") and not connects(2, "01 15:00", "02 09:00")
  expect connects(2, "01 15:00", "01 21:59")
}

test "a parcel stays aboard past a closed office, if each stretch has room" {
  timetable = with_buses([[(1, "01 21:00"), (2, "02 01:00"), (4, "02 07:00")]])
  expect timetable.collection_time([1000, 1000], noon_trip(), [0, 1]) == march("02 07:30")
  expect timetable.collection_time([1000, 999], noon_trip(), [0, 1]) is none
  expect timetable.collection_time([1000, 1000], noon_trip(), [each(0, 1)]) is none
}
