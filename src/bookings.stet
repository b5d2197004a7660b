// Loads what the planner needs from the database, and saves the plans that it makes.

import error
import sql { Row }
import server/db { Tx }
import ./access { Bookings, Worker }
import ./hours { Office }
import ./journeys { Journey, LastScan, Plan, deadline }
import ./kenyan_time { Stamp, Time }
import ./look_ahead { are_settled, look_aheads }
import ./offices
import ./parcels { Status }
import ./replanning
import ./scans
import ./standings { Standing, Standings }
import ./timetable { Room, Stop, Stretch, Timetable }

// A parcel as it was before its plan changed, and its new time. With none, it's stranded.
pub data Change { parcel: ParcelRow, collect_at: Stamp? }

// Checks these parcels' plans, and replaces each that's missing, breaks a rule or has become later.
pub fn rebook(worker: Worker, edit tx: Tx, standings: Standings, now: Time) -> List<Change> {
  parcels = load_parcels(edit tx, standings)
  first_scan = parcels.map(parcel => parcel.scanned_at.time).min() else return []
  known = offices.all_with_hours_since(edit tx, Stamp { time: first_scan })
  traveling = parcels.filter(parcel => not parcel.has_arrived())
  var changes = reroute(worker, edit tx, known, traveling, standings, now)
  changes.sort_by(change => change.parcel.id)

  // A parcel that has arrived only has its handling left.
  for parcel in parcels.filter(parcel => parcel.has_arrived()) {
    ready_at = known[parcel.destination_id].ready_ignoring_storeroom(parcel.scanned_at.time)
    collect_at = ready_at.map(time => Stamp { time })
    if collect_at == parcel.collect_at { continue }
    set_status(worker, edit tx, parcel.id, :arrived, collect_at)
    changes.push(Change { parcel, collect_at })
  }

  changes
}

fn reroute(
  worker: Worker,
  edit tx: Tx,
  known: Map<Int, Office>,
  parcels: [ParcelRow],
  standings: Standings,
  now: Time,
) -> List<Change> {
  // However far ahead the timetable is entered, only 14 days of it are asked for.
  claim before load_stretches(_, _, from, to) { from.time == now and to.time <= deadline(now) }

  // What's saved is the planner's latest answer. It had either every bus up to the deadline, or
  // enough of them to settle those plans.
  claim before save(_, _, _, _, _, saved) {
    last replanning.rebook(_, _, given, planned_at) returned planned
      and planned == saved
      and planned_at == now
      and last load_stretches(_, _, from, to) returned _
      and from.time == now
      and (to.time == deadline(now)
        or (last are_settled(promised, checked, horizon) returned true
          and promised == given
          and checked == saved
          and horizon == to.time))
  }

  parcel_ids = parcels.map(parcel => parcel.id)
  for attempt, seconds in look_aheads {
    horizon = now + seconds
    rows = load_stretches(edit tx, parcel_ids, Stamp { time: now }, Stamp { time: horizon })
    buses = Timetable { offices: copy known, stretches: rows.map(row => row.stretch()) }
    var room: Room = rows.map(row => row.free_grams)
    indexes = indexes_of(rows)

    before = parcels.map(parcel => parcel.journey(standings[parcel.id], indexes))
    after = replanning.rebook(buses, edit room, before, now) catch replanning.Overloaded(_) {
      fail error.conflict("More than that is already aboard.", code: "already_aboard")
    }

    if attempt == look_aheads.size - 1 or are_settled(before, after, horizon) {
      return save(worker, edit tx, buses, parcels, before, after)
    }
  }

  panic("the last attempt is always saved")
}

pub fn parcels_on(edit tx: Tx, departure_id: Int) -> List<Int> {
  tx.all<Int>(
    "select distinct parcel_id from {access.bookings()} where departure_id = {departure_id}"
  )
}

// The last booking of each ride, after which its parcel is to come off the bus. It may have another
// ride on the same bus later.
pub fn ride_ends() -> sql.Rows<Bookings> {
  access.bookings().where("""
    not exists (
      select 1 from {access.bookings()} next
      where next.parcel_id = booking.parcel_id and next.step = booking.step + 1
        and next.departure_id = booking.departure_id and next.position = booking.position + 1)
    """)
}

// Gives back the space on the steps of its route that a parcel has got past.
pub fn release_before(worker: Worker, edit tx: Tx, parcel_id: Int, step: Int) {
  tx.execute("delete from {worker.bookings()} where parcel_id = {parcel_id} and step < {step}")
}

// Has a parcel's ride, whose last stretch this is, go on to a later stop of the same bus. The rest
// of its route is given back. This doesn't look for room, so a rebooking has to follow.
pub fn carry_on(worker: Worker, edit tx: Tx, last: Booking, to_position: Int) {
  tx.execute(
    "delete from {worker.bookings()} where parcel_id = {last.parcel_id} and step > {last.step}"
  )

  onward = List.filled_by(to_position - last.position - 1, i => {
    Booking { ..last, step: last.step + 1 + i, position: last.position + 1 + i }
  })

  _ = tx.insert_all(worker.bookings(), onward)
}

// A foreign key ties each booking's weight to its parcel's, so the bookings are taken out while
// that changes. This doesn't look for room, so whatever it has `crowded_out` has to be rebooked.
pub fn set_weight(worker: Worker, edit tx: Tx, parcel_id: Int, grams: Int) {
  held = tx.all<Booking>("select * from {access.bookings()} where parcel_id = {parcel_id}")
  tx.execute("delete from {worker.bookings()} where parcel_id = {parcel_id}")
  tx.must_change("update {worker.parcels()} set grams = {grams} where id = {parcel_id}")
  _ = tx.insert_all(worker.bookings(), held.map(booking => Booking { ..booking, grams }))
}

// The parcels that need new routes now that this one's weight has changed. It comes last, so it
// only takes another's place on the bus that it's in.
pub fn crowded_out(edit tx: Tx, parcel_id: Int, now: Time) -> Standings {
  ids = on_overbooked_stretches_of(edit tx, parcel_id)
  if ids.is_empty() { return Map() }

  var standings = Standing.ordinary.for_all(ids)
  standings[parcel_id] = :heavier
  parcels = load_parcels(edit tx, standings)
  rows = load_stretches(edit tx, ids, Stamp { time: now }, Stamp { time: now })
  buses = Timetable { offices: Map(), stretches: rows.map(row => row.stretch()) }
  var room: Room = rows.map(row => row.free_grams)
  indexes = indexes_of(rows)

  before = parcels.map(parcel => parcel.journey(standings[parcel.id], indexes))
  after = replanning.share_room(buses, edit room, before) catch replanning.Overloaded(_) {
    fail error.conflict(
      "At that weight, what's aboard its bus is over the allowance.",
      code: "already_aboard",
    )
  }

  var crowded: Standings = Map()
  for i, parcel in parcels {
    if after[i].plan != before[i].plan { crowded[parcel.id] = before[i].standing }
  }

  crowded
}

// Every parcel on those of this one's stretches that are over their allowance.
fn on_overbooked_stretches_of(edit tx: Tx, parcel_id: Int) -> List<Int> {
  tx.all<Int>("""
    select distinct unnest(array_agg(held.parcel_id)) from {access.bookings()} own
    join {access.bookings()} held using (departure_id, position)
    join {access.departures()} bus on bus.id = own.departure_id
    where own.parcel_id = {parcel_id}
    group by bus.id, position, bus.allowance_grams having sum(held.grams) > bus.allowance_grams
    """)
}

// Ends a parcel's travels, and gives back all of its space.
pub fn finish(worker: Worker, edit tx: Tx, parcel_id: Int, status: Status, collect_at: Stamp?) {
  tx.execute("delete from {worker.bookings()} where parcel_id = {parcel_id}")
  set_status(worker, edit tx, parcel_id, status, collect_at)
}

fn set_status(worker: Worker, edit tx: Tx, id: Int, status: Status, collect_at: Stamp?) {
  tx.must_change(
    "update {worker.parcels()} set status = {status}, collect_at = {collect_at} where id = {id}"
  )
}

data StretchRow is Row {
  departure_id: Int,
  position: Int,
  from_id: Int,
  from_arrives_at: Moment,
  from_leaves_at: Moment,
  from_has_left: Bool,
  to_id: Int,
  to_arrives_at: Moment,
  to_leaves_at: Moment,
  to_has_left: Bool,
  free_grams: Int,
}

fn StretchRow.stretch(self) -> Stretch {
  Stretch {
    from: Stop {
      departure_id: @departure_id,
      position: @position,
      office_id: @from_id,
      arrives_at: @from_arrives_at.seconds(),
      leaves_at: @from_leaves_at.seconds(),
      has_left: @from_has_left,
    },
    to: Stop {
      departure_id: @departure_id,
      position: @position + 1,
      office_id: @to_id,
      arrives_at: @to_arrives_at.seconds(),
      leaves_at: @to_leaves_at.seconds(),
      has_left: @to_has_left,
    },
  }
}

// Each stretch's index, by its departure and position.
fn indexes_of(rows: [StretchRow]) -> Map<(Int, Int), Size> {
  var indexes = Map<(Int, Int), Size>()
  for index, row in rows { indexes[(row.departure_id, row.position)] = index }
  indexes
}

// The stretches of running buses that leave between these times, or that these parcels hold.
// Their loads come from a join, since Postgres may run a subquery as a full scan for each stretch.
fn load_stretches(edit tx: Tx, parcel_ids: [Int], from: Stamp, to: Stamp) -> List<StretchRow> {
  tx.all<StretchRow>("""
    select here.departure_id, here.position,
      here.office_id as from_id, here.arrives_at as from_arrives_at, here.leaves_at as from_leaves_at,
      next.office_id as to_id, next.arrives_at as to_arrives_at, next.leaves_at as to_leaves_at,
      here.left_at is not null as from_has_left, next.left_at is not null as to_has_left,
      bus.allowance_grams - held_grams as free_grams
    from (
      select departure_id, position, coalesce(sum(grams), 0)::bigint as held_grams
      from (
        select departure_id, position from {access.stops()} where leaves_at >= {from} and leaves_at < {to}
        union
        select departure_id, position from {access.bookings()} where parcel_id = any({parcel_ids})
      ) wanted
      left join {access.bookings()} using (departure_id, position)
      group by departure_id, position
    ) loads
    join {access.stops()} here using (departure_id, position)
    join {access.stops()} next on next.departure_id = here.departure_id and next.position = here.position + 1
    join {access.departures()} bus on bus.id = here.departure_id and bus.status = 'scheduled'
    order by here.leaves_at, here.departure_id
    """)
}

pub data ParcelRow is Row {
  id: Int,
  grams: Size,
  destination_id: Int,
  status: Status,
  collect_at: Stamp?,
  is_provisional: Bool,
  scan_office_id: Int,
  scanned_at: Stamp,
  is_aboard: Bool,
  departure_ids: List<Int>,
  positions: List<Int>,
}

// The last scan decides. A parcel that has since been scanned in somewhere else needs a route
// again.
fn ParcelRow.has_arrived(self) -> Bool {
  @status == :arrived and @scan_office_id == @destination_id
}

// These come in the order of their turns.
fn load_parcels(edit tx: Tx, standings: Standings) -> List<ParcelRow> {
  var rows = tx.all<ParcelRow>("""
    select id, grams, destination_id, status, collect_at, is_provisional,
      scan_office_id, scanned_at, is_aboard,
      array(select departure_id from {access.bookings()} where parcel_id = seen.id order by step) as departure_ids,
      array(select position from {access.bookings()} where parcel_id = seen.id order by step) as positions
    from {scans.sightings()} seen
    where id = any({standings.keys()})
    """)
  rows.sort_by(row => (standings[row.id].goes_last, row.id))
  rows
}

// A bus that isn't running has no stretches in `indexes`, so it leaves a gap in the route. What's
// left may not begin with the bus that was awaited.
fn ParcelRow.journey(self, standing: Standing, indexes: Map<(Int, Int), Size>) -> Journey {
  held = List.filled_by(@positions.size, step => (@departure_ids[step], @positions[step]))
  route = held.filter_map(key => indexes.get(key))
  Journey {
    grams: @grams,
    destination_id: @destination_id,
    last_scan: LastScan { office_id: @scan_office_id, at: @scanned_at.time, is_aboard: @is_aboard },
    plan: Plan { route, collect_at: @collect_at?.time },
    is_waiting: @status == :booked and held.first() is some(first) and indexes.has(first),
    standing,
  }
}

pub data Booking is Row { parcel_id: Int, step: Int, departure_id: Int, position: Int, grams: Int }

fn save(
  worker: Worker,
  edit tx: Tx,
  buses: Timetable,
  parcels: [ParcelRow],
  before: [Journey],
  after: [Journey],
) -> List<Change> {
  var changes = List<Change>(), bookings = List<Booking>()
  for i, parcel in parcels {
    plan = after[i].plan
    status: Status = if plan.collect_at is none { :stranded } else { :booked }
    is_same = plan == before[i].plan and status == parcel.status
    if is_same and not before[i].standing.is_always_listed { continue }

    collect_at = plan.collect_at.map(time => Stamp { time })
    set_status(worker, edit tx, parcel.id, status, collect_at)
    changes.push(Change { parcel, collect_at })

    for step, index in plan.route {
      Stop { departure_id, position, .. } = buses.stretches[index].from
      bookings.push(Booking {
        parcel_id: parcel.id,
        step,
        departure_id,
        position,
        grams: parcel.grams,
      })
    }
  }

  changed_ids = changes.map(change => change.parcel.id)
  tx.execute("delete from {worker.bookings()} where parcel_id = any({changed_ids})")
  _ = tx.insert_all(worker.bookings(), bookings)
  changes
}
