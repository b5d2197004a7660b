import ./hours { march }
import ./journeys { LastScan }
import ./standings { Standing }
import ./timetable { Route, with_buses }

// A kilogram for office 4, which was last scanned at office 1 at noon on Monday.
fn journey(route: Route, promised: Str?, is_aboard: Bool = false) -> Journey {
  Journey {
    grams: 1000,
    destination_id: 4,
    last_scan: LastScan { office_id: 1, at: march("01 12:00"), is_aboard },
    plan: plan(route, promised),
    is_waiting: promised is not none,
    standing: :ordinary,
  }
}

fn plan(route: Route, collect_at: Str?) -> Plan {
  Plan { route, collect_at: collect_at.map(at => march(at)) }
}

fn new_plans(buses: Timetable, edit room: Room, journeys: [Journey], now: Time) -> List<Plan> {
  rebook(buses, edit room, journeys, now).map(rebooked => copy rebooked.plan)
}

fn two_direct_buses() -> Timetable {
  with_buses([[(1, "01 13:00"), (4, "01 18:00")], [(1, "01 14:00"), (4, "01 19:00")]])
}

test "a parcel that has to move doesn't take the space of one that doesn't" {
  var room: Room = [0, 1000]
  plans = new_plans(
    two_direct_buses(),
    edit room,
    [journey([], none), journey([0], "01 18:30")],
    march("01 12:00"),
  )
  expect plans == [plan([1], "01 19:30"), plan([0], "01 18:30")] and room == [0, 0]
}

test "on a bus that has shrunk, the parcel that's aboard stays, though it was booked later" {
  var room: Room = [-1, 1000]
  journeys = [journey([0], "01 18:30"), journey([0], "01 18:30", is_aboard: true)]
  plans = new_plans(two_direct_buses(), edit room, journeys, march("01 12:00"))
  expect plans == [plan([1], "01 19:30"), plan([0], "01 18:30")] and room == [999, 0]
}

test "a bus can't shrink below what's aboard" {
  var room: Room = [-1, 1000]
  aboard = journey([0], "01 18:30", is_aboard: true)
  expect new_plans(two_direct_buses(), edit room, [aboard], march("01 12:00")) fails Overloaded {}
}

test "a promised bus may be late, but a parcel with no promise uses none that should have left" {
  var room: Room = [0, 1000]
  plans = new_plans(
    two_direct_buses(),
    edit room,
    [journey([0], "01 18:30"), journey([0], none)],
    march("01 13:10"),
  )
  expect plans == [plan([0], "01 18:30"), plan([1], "01 19:30")] and room == [1000, 0]
}

test "only an ordinary parcel keeps its promised bus when another is sooner" {
  standing = each(Standing.all)
  var room: Room = [1000, 0]
  promised = Journey { ..journey([1], "01 19:30"), standing }
  expect new_plans(two_direct_buses(), edit room, [promised], march("01 12:00"))
    == [if standing == :ordinary { plan([1], "01 19:30") } else { plan([0], "01 18:30") }]
}

test "only a heavier parcel's space is free for an older one that has to move" {
  standing = each(Standing.all)
  var room: Room = [0, 1000]
  journeys = [journey([], none), Journey { ..journey([0], "01 18:30"), standing }]
  plans = new_plans(two_direct_buses(), edit room, journeys, march("01 12:00"))
  expect plans[if standing == :heavier { 0 } else { 1 }] == plan([0], "01 18:30")
}

test "a parcel that's aboard gets off early only at a stop that's still ahead" {
  buses = with_buses([
    [(1, "01 13:00"), (2, "01 14:00"), (3, "01 15:00")],
    [(2, "01 16:00"), (4, "01 19:00")],
  ])
  aboard = journey([0, 1], none, is_aboard: true)
  (now, expected, left) = each(
    ("01 13:30", plan([0, 2], "01 19:30"), [0, 1000, 0]),
    ("01 14:30", plan([0, 1], none), [0, 0, 1000]),
  )

  var room: Room = [0, 0, 1000]
  expect new_plans(buses, edit room, [aboard], march(now)) == [expected] and room == left
}

test "a parcel on an overdue bus gets its handling time from now" {
  buses = with_buses([
    [(1, "01 13:00"), (3, "01 15:00")],
    [(3, "01 16:00"), (4, "01 19:00")],
    [(3, "01 17:00"), (4, "01 20:00")],
  ])

  var room: Room = [0, 0, 1000]
  aboard = journey([0, 1], "01 19:30", is_aboard: true)
  expect new_plans(buses, edit room, [aboard], march("01 15:45")) == [plan([0, 2], "01 20:30")]
}

test "space that a late parcel leaves goes to an older one that needed it, and so on" {
  buses = with_buses([
    [(1, "01 13:00"), (4, "01 18:00")],
    [(1, "01 14:00"), (4, "01 19:00")],
    [(1, "01 15:00"), (4, "01 20:00")],
  ])

  // Each was scanned too late for the buses that leave before the one that it ends up on.
  var journeys = [journey([], none), journey([2], "01 17:00"), journey([1], "01 17:00")]
  journeys[0].last_scan.at = march("01 14:00")
  journeys[1].last_scan.at = march("01 13:00")

  var room: Room = [1000, 0, 0]
  expect new_plans(buses, edit room, journeys, march("01 12:00"))
    == [plan([2], "01 20:30"), plan([1], "01 19:30"), plan([0], "01 18:30")]
  expect room == [0, 0, 0]
}

test "a newer parcel takes space that's freed after an older one has had its turn" {
  // The oldest was scanned too late for the first bus, and the second is full until its rider
  // moves.
  var journeys = [journey([], none), journey([1], "01 17:00"), journey([], none)]
  journeys[0].last_scan.at = march("01 13:00")

  var room: Room = [1000, 0]
  expect new_plans(two_direct_buses(), edit room, journeys, march("01 13:00"))
    == [plan([], none), plan([0], "01 18:30"), plan([1], "01 19:30")]
}

test "a parcel that's squeezed off its own distant bus has it back, if another leaves it" {
  buses = with_buses([[(1, "01 13:00"), (4, "01 19:00")], [(1, "21 13:00"), (4, "21 18:00")]])
  var room: Room = [1000, -1000]
  journeys = [journey([1], "01 18:30"), journey([1], "01 18:30")]
  expect new_plans(buses, edit room, journeys, march("01 12:00"))
    == [plan([0], "01 19:30"), plan([1], "21 18:30")]
}
