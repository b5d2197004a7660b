// The route by which staff report that a bus has left a stop. It rebooks the parcels that this
// upsets in the same transaction.

import error
import json { Json }
import server/db { Tx }
import server/http
import server/row
import server/verbs { Verbs }
import ./access { Reporter, Worker }
import ./bookings { Booking }
import ./departures
import ./kenyan_time { Stamp, Time, hour, minute }
import ./rebookings { Rebooked }
import ./rerouting
import ./scans
import ./standings { Standing }

pub fn add_routes(edit router: http.Router<Text>) {
  router.change("POST /departures/:id/left", report_leaving)
}

// A report that's further out than these is probably for the wrong day's bus. A late bus can make
// up time, so the first is measured from the `leaves_at` that a dispatcher gave, and the second
// from the present one.
const most_early = 30 * minute
const most_late = 12 * hour

// A bus that leaves no later than this is on time.
const grace = 10 * minute

data Report is Json { stop: Int }

fn report_leaving(reporter: Reporter, edit tx: Tx, id: Int, report: Report) -> Rebooked {
  (position, now) = (report.stop, kenyan_time.now())
  stops = departures.view(edit tx, id).stops
  if position < 0 or position >= stops.size - 1 {
    fail error.bad_request("stop has to be one that the bus leaves, from 0 to {stops.size - 2}.")
  }

  departures.require_running(edit tx, id)
  if stops[position].left_at is not none { return Rebooked { rebooked: [] } }

  lateness = now - stops[position].leaves_at.time
  if now < given_time(edit tx, id, position) - most_early or lateness > most_late {
    fail error.conflict("The bus isn't due to leave that stop around now.", code: "wrong_time")
  }

  tx.execute("""
    update {reporter.stops()} set left_at = {Stamp { time: now }}
    where departure_id = {id} and position <= {position} and left_at is null
    """)

  var delayed = List<Int>()
  if lateness > grace {
    delay(reporter, edit tx, id, position, Duration.from_seconds(lateness))
    delayed = bookings.parcels_on(edit tx, id)
  }

  rebook_upset(reporter.worker, edit tx, id, position, delayed, now)
}

// The `leaves_at` that a dispatcher last gave a stop.
fn given_time(edit tx: Tx, id: Int, position: Int) -> Time {
  row.required(tx.one<Stamp>("""
    select leaves_at - reported_delay from {access.stops()}
    where departure_id = {id} and position = {position}
    """)).time
}

// Moves all of a report's parcels in one rebooking. `position` is the last stop that's now left.
fn rebook_upset(
  worker: Worker,
  edit tx: Tx,
  id: Int,
  position: Int,
  delayed: [Int],
  now: Time,
) -> Rebooked {
  (missed, rides) = (left_behind(edit tx, id, position), overrun_rides(edit tx, id, position))
  var standings = Standing.ordinary.for_all(missed + delayed)
  for last in rides {
    carry_on(worker, edit tx, last, position + 1)
    standings[last.parcel_id] = :carried_past
  }

  changes = rerouting.rebook(worker, edit tx, standings, now)
  rebookings.list_changes(worker, edit tx, changes, now, id, parcel_id => {
    if missed.has(parcel_id) { return :missed_bus }
    if standings[parcel_id] == :carried_past { :carried_past } else { :departure_change }
  })
}

// Moves the time that the bus leaves this stop, and all of its later times.
fn delay(reporter: Reporter, edit tx: Tx, id: Int, position: Int, by: Duration) {
  tx.execute("""
    update {reporter.stops()} set leaves_at = leaves_at + {by}, reported_delay = reported_delay + {by},
      arrives_at = case when position = {position} then arrives_at else arrives_at + {by} end
    where departure_id = {id} and position >= {position}
    """)
}

// The parcels that were to board by this stop, and weren't last scanned onto the bus. Their routes
// now break a rule, so the planner replaces each.
fn left_behind(edit tx: Tx, id: Int, position: Int) -> List<Int> {
  tx.all<Int>("""
    select parcel_id from (
      select distinct parcel_id from {access.bookings()} where departure_id = {id} and position <= {position}
    ) held
    where {id} is distinct from (select scan_departure_id from {scans.sightings()} seen where seen.id = held.parcel_id)
    """)
}

// The last stretch of each ride that was to end by this stop, if its parcel is still in the hold. A
// route may board the same bus again later, but the parcel is on its first ride.
fn overrun_rides(edit tx: Tx, id: Int, position: Int) -> List<Booking> {
  tx.all<Booking>("""
    select distinct on (parcel_id) * from {bookings.ride_ends()} last
    where departure_id = {id} and position < {position}
      and {id} = (select scan_departure_id from {scans.sightings()} seen where seen.id = last.parcel_id)
    order by parcel_id, step
    """)
}

// Has a parcel's ride, whose last stretch this is, go on to a later stop of the same bus. The rest
// of its route is given back. This doesn't look for room, so a rebooking has to follow.
fn carry_on(worker: Worker, edit tx: Tx, last: Booking, to_position: Int) {
  tx.execute(
    "delete from {worker.bookings()} where parcel_id = {last.parcel_id} and step > {last.step}"
  )

  onward = List.filled_by(to_position - last.position - 1, i => {
    Booking { ..last, step: last.step + 1 + i, position: last.position + 1 + i }
  })

  _ = tx.insert_all(worker.bookings(), onward)
}
