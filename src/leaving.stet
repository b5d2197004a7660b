// The route by which staff report that a bus has left a stop. It rebooks the parcels that this
// upsets in the same transaction.

import error
import json { Json }
import server/db { Tx }
import server/http
import server/verbs { Verbs }
import ./access { Reporter }
import ./bookings
import ./departures
import ./disruptions
import ./kenyan_time { Stamp, hour, minute }
import ./rebookings { Rebooked }

pub fn add_routes(edit router: http.Router<Text>) {
  router.change("POST /departures/:id/left", report_leaving)
}

// These are measured from the stop's `leaves_at`. A report that's further out is probably for the
// wrong day's bus.
const most_early = 30 * minute
const most_late = 12 * hour

// A bus that leaves no later than this is on time.
const grace = 10 * minute

data Report is Json { stop: Int }

fn report_leaving(reporter: Reporter, edit tx: Tx, id: Int, report: Report) -> Rebooked {
  (position, now) = (report.stop, kenyan_time.now())
  stops = departures.view(edit tx, id).stops
  if position < 0 or position >= stops.size - 1 {
    fail error.bad_request("stop has to be one that the bus leaves, from 0 to {stops.size - 2}.")
  }

  departures.require_running(edit tx, id)
  if stops[position].left_at is not none { return Rebooked { rebooked: [] } }

  lateness = now - stops[position].leaves_at.time
  if lateness < -most_early or lateness > most_late {
    fail error.conflict("The bus isn't due to leave that stop around now.", code: "wrong_time")
  }

  tx.execute("""
    update {reporter.stops()} set left_at = {Stamp { time: now }}
    where departure_id = {id} and position <= {position} and left_at is null
    """)

  var delayed = List<Int>()
  if lateness > grace {
    delay(reporter, edit tx, id, position, Duration.from_seconds(lateness))
    delayed = disruptions.parcels_on(edit tx, id)
  }

  missed = left_behind(edit tx, id, position)
  changes = bookings.rebook(reporter.worker, edit tx, missed + delayed, now)
  rebookings.list_changes(reporter.worker, edit tx, changes, now, id, parcel_id => {
    if missed.has(parcel_id) { :missed_bus } else { :departure_change }
  })
}

// Moves the time that the bus leaves this stop, and all of its later times.
fn delay(reporter: Reporter, edit tx: Tx, id: Int, position: Int, by: Duration) {
  tx.execute("""
    update {reporter.stops()} set leaves_at = leaves_at + {by},
      arrives_at = case when position = {position} then arrives_at else arrives_at + {by} end
    where departure_id = {id} and position >= {position}
    """)
}

// The parcels that were to board by this stop, and weren't last scanned onto the bus. Their routes
// now break a rule, so the planner replaces each.
fn left_behind(edit tx: Tx, id: Int, position: Int) -> List<Int> {
  tx.all<Int>("""
    select distinct parcel_id from {access.bookings()} held
    where departure_id = {id} and position <= {position} and {id} is distinct from (
      select scan.departure_id from {access.scans()}
      where scan.parcel_id = held.parcel_id order by scan.id desc limit 1)
    """)
}
