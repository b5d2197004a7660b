// Reads what the planner needs from the database, and saves the plans that it makes.

import sql { Row }
import server/db { Tx }
import ./access { Worker }
import ./bookings { Booking }
import ./hours { Office }
import ./journeys { Journey, LastScan, Plan }
import ./kenyan_time { Stamp, Time }
import ./parcels { Status }
import ./scans
import ./standings { Standing, Standings }
import ./timetable { Room, Stop, Stretch, Timetable }

// ## Parcels

pub data ParcelRow is Row {
  id: Int,
  grams: Size,
  destination_id: Int,
  status: Status,
  collect_at: Stamp?,
  is_provisional: Bool,
  scan_office_id: Int,
  scanned_at: Stamp,
  is_aboard: Bool,
  departure_ids: List<Int>,
  positions: List<Int>,
}

// The last scan decides. A parcel that has since been scanned in somewhere else needs a route
// again.
pub fn ParcelRow.has_arrived(self) -> Bool {
  @status == :arrived and @scan_office_id == @destination_id
}

// These come in the order of their turns.
pub fn load_parcels(edit tx: Tx, standings: Standings) -> List<ParcelRow> {
  var rows = tx.all<ParcelRow>("""
    select id, grams, destination_id, status, collect_at, is_provisional,
      scan_office_id, scanned_at, is_aboard,
      array(select departure_id from {access.bookings()} where parcel_id = seen.id order by step) as departure_ids,
      array(select position from {access.bookings()} where parcel_id = seen.id order by step) as positions
    from {scans.sightings()} seen
    where id = any({standings.keys()})
    """)
  rows.sort_by(row => (standings[row.id].goes_last, row.id))
  rows
}

// A bus that isn't running has no stretches in `indexes`, so it leaves a gap in the route. What's
// left may not begin with the bus that was awaited.
fn ParcelRow.journey(self, standing: Standing, indexes: Map<(Int, Int), Size>) -> Journey {
  held = List.filled_by(@positions.size, step => (@departure_ids[step], @positions[step]))
  route = held.filter_map(key => indexes.get(key))
  Journey {
    grams: @grams,
    destination_id: @destination_id,
    last_scan: LastScan { office_id: @scan_office_id, at: @scanned_at.time, is_aboard: @is_aboard },
    plan: Plan { route, collect_at: @collect_at?.time },
    is_waiting: @status == :booked and held.first() is some(first) and indexes.has(first),
    standing,
  }
}

// ## Buses

pub data StretchRow is Row {
  departure_id: Int,
  position: Int,
  from_id: Int,
  from_arrives_at: Moment,
  from_leaves_at: Moment,
  from_has_left: Bool,
  to_id: Int,
  to_arrives_at: Moment,
  to_leaves_at: Moment,
  to_has_left: Bool,
  free_grams: Int,
}

fn StretchRow.stretch(self) -> Stretch {
  Stretch {
    from: Stop {
      departure_id: @departure_id,
      position: @position,
      office_id: @from_id,
      arrives_at: @from_arrives_at.seconds(),
      leaves_at: @from_leaves_at.seconds(),
      has_left: @from_has_left,
    },
    to: Stop {
      departure_id: @departure_id,
      position: @position + 1,
      office_id: @to_id,
      arrives_at: @to_arrives_at.seconds(),
      leaves_at: @to_leaves_at.seconds(),
      has_left: @to_has_left,
    },
  }
}

// Each stretch's index, by its departure and position.
fn indexes_of(rows: [StretchRow]) -> Map<(Int, Int), Size> {
  var indexes = Map<(Int, Int), Size>()
  for index, row in rows { indexes[(row.departure_id, row.position)] = index }
  indexes
}

// The stretches of running buses that leave between these times, or that these parcels hold.
// Their loads come from a join, since Postgres may run a subquery as a full scan for each stretch.
pub fn load_stretches(edit tx: Tx, parcel_ids: [Int], from: Stamp, to: Stamp) -> List<StretchRow> {
  tx.all<StretchRow>("""
    select here.departure_id, here.position,
      here.office_id as from_id, here.arrives_at as from_arrives_at, here.leaves_at as from_leaves_at,
      next.office_id as to_id, next.arrives_at as to_arrives_at, next.leaves_at as to_leaves_at,
      here.left_at is not null as from_has_left, next.left_at is not null as to_has_left,
      bus.allowance_grams - held_grams as free_grams
    from (
      select departure_id, position, coalesce(sum(grams), 0)::bigint as held_grams
      from (
        select departure_id, position from {access.stops()} where leaves_at >= {from} and leaves_at < {to}
        union
        select departure_id, position from {access.bookings()} where parcel_id = any({parcel_ids})
      ) wanted
      left join {access.bookings()} using (departure_id, position)
      group by departure_id, position
    ) loads
    join {access.stops()} here using (departure_id, position)
    join {access.stops()} next on next.departure_id = here.departure_id and next.position = here.position + 1
    join {access.departures()} bus on bus.id = here.departure_id and bus.status = 'scheduled'
    order by here.leaves_at, here.departure_id
    """)
}

// ## What the planner is given, and what it returns

// `room` is what's free while each parcel holds the plan in its journey.
pub data Input { timetable: Timetable, room: Room, journeys: List<Journey> }

// It has the buses that leave from now until the horizon, and any that these parcels hold.
pub fn load_input(
  edit tx: Tx,
  offices: Map<Int, Office>,
  parcels: [ParcelRow],
  standings: Standings,
  now: Time,
  horizon: Time,
) -> Input {
  parcel_ids = parcels.map(parcel => parcel.id)
  rows = load_stretches(edit tx, parcel_ids, Stamp { time: now }, Stamp { time: horizon })
  indexes = indexes_of(rows)
  Input {
    timetable: Timetable { offices, stretches: rows.map(row => row.stretch()) },
    room: rows.map(row => row.free_grams),
    journeys: parcels.map(parcel => parcel.journey(standings[parcel.id], indexes)),
  }
}

// A parcel as it was before its plan changed, and its new time. With none, it's stranded.
pub data Change { parcel: ParcelRow, collect_at: Stamp? }

pub fn save(
  worker: Worker,
  edit tx: Tx,
  buses: Timetable,
  parcels: [ParcelRow],
  before: [Journey],
  after: [Journey],
) -> List<Change> {
  var changes = List<Change>(), held = List<Booking>()
  for i, parcel in parcels {
    plan = after[i].plan
    status: Status = if plan.collect_at is none { :stranded } else { :booked }
    is_same = plan == before[i].plan and status == parcel.status
    if is_same and not before[i].standing.is_always_listed { continue }

    collect_at = plan.collect_at.map(time => Stamp { time })
    bookings.set_status(worker, edit tx, parcel.id, status, collect_at)
    changes.push(Change { parcel, collect_at })

    for step, index in plan.route {
      Stop { departure_id, position, .. } = buses.stretches[index].from
      held.push(Booking { parcel_id: parcel.id, step, departure_id, position, grams: parcel.grams })
    }
  }

  changed_ids = changes.map(change => change.parcel.id)
  tx.execute("delete from {worker.bookings()} where parcel_id = any({changed_ids})")
  _ = tx.insert_all(worker.bookings(), held)
  changes
}
