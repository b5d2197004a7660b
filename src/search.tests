import ./timetable { noon_trip, with_buses }

// The bus of each stretch on the route from office 1 to office 4.
fn buses_taken(buses: [List<(Int, Str)>], full_bus: Int? = none) -> List<Int>? {
  buses_today = with_buses(buses)
  room = buses_today.stretches.map(stretch => if stretch.from.departure_id == full_bus {
    999
  } else {
    1000
  })

  found = try earliest(buses_today, room, noon_trip())
  found.route.map(index => buses_today.stretches[index].from.departure_id)
}

test "a connection beats a slower through bus, unless a leg of it is full" {
  buses: List<List<(Int, Str)>> = [
    [(1, "01 13:00"), (4, "01 20:00")],
    [(1, "01 14:00"), (2, "01 15:00")],
    [(2, "01 16:00"), (4, "01 19:00")],
  ]

  expect buses_taken(buses) == [1, 2]
  expect buses_taken(buses, full_bus: each(1, 2)) == [0]
}

test "a later bus is taken if the first would leave the parcel overnight with no storeroom" {
  expect buses_taken([
    [(1, "01 13:00"), (2, "01 15:00")],
    [(1, "02 07:00"), (2, "02 09:00")],
    [(2, "02 10:00"), (4, "02 12:00")],
  ]) == [1, 2]
}

test "of equally early routes, it takes the fewest buses and then the fewest stretches" {
  expect buses_taken([
    [(1, "01 13:00"), (2, "01 14:00")],
    [(1, "01 14:00"), (3, "01 15:00"), (2, "01 16:00"), (4, "01 19:00")],
  ]) == [1, 1, 1]

  expect buses_taken([
    [(1, "01 13:00"), (2, "01 14:00"), (3, "01 15:00")],
    [(3, "01 16:00"), (2, "01 17:00"), (4, "01 19:00")],
  ]) == [0, 1]
}

test "there's no route by a bus that leaves too soon, or arrives after closing" {
  expect buses_taken([]) is none
  expect buses_taken([[(1, "01 12:29"), (4, "01 20:00")], [(1, "01 13:00"), (4, "01 22:00")]])
    is none
}
