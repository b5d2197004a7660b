// The routes by which a dispatcher upsets parcels' plans. Each rebooks those parcels in the same
// transaction, and replies with their new collection times.

import server/db { Tx }
import server/http
import server/verbs { Verbs }
import ./access { Dispatcher }
import ./bookings
import ./departures
import ./kenyan_time { Stamp }
import ./offices
import ./parcels
import ./rebookings { Cause, Rebooked }
import ./scans
import ./standings { Standing }

pub fn add_routes(edit router: http.Router<Text>) {
  router.change("POST /departures/:id/breakdown", report_breakdown)
  router.change("POST /departures/:id/cancel", cancel_departure)
  router.change("PUT /departures/:id", change_departure)
  router.change("PUT /offices/:id", change_office)
  router.change("POST /parcels/:id/replan", replan)
  router.change("POST /stranded/replan", replan_stranded)
}

fn report_breakdown(dispatcher: Dispatcher, edit tx: Tx, id: Int) -> Rebooked {
  withdraw(dispatcher, edit tx, id, :broken_down, :breakdown)
}

fn cancel_departure(dispatcher: Dispatcher, edit tx: Tx, id: Int) -> Rebooked {
  withdraw(dispatcher, edit tx, id, :canceled, :cancellation)
}

fn withdraw(
  dispatcher: Dispatcher,
  edit tx: Tx,
  id: Int,
  status: departures.Status,
  cause: Cause,
) -> Rebooked {
  departures.require_running(edit tx, id)
  now = Stamp { time: kenyan_time.now() }
  tx.must_change(
    "update {dispatcher.departures()} set status = {status}, withdrawn_at = {now} where id = {id}"
  )

  // Nobody knows where the parcels in its hold will turn up, until they're scanned again.
  parcel_ids = bookings.parcels_on(edit tx, id)
  tx.execute("""
    update {dispatcher.worker.parcels()} set is_provisional = true
    where id in (
      select seen.id from {scans.sightings()} seen
      where seen.id = any({parcel_ids}) and seen.scan_departure_id = {id})
    """)

  standings = Standing.lost_bus.for_all(parcel_ids)
  rebookings.review(dispatcher.worker, edit tx, standings, now.time, cause, id)
}

fn change_departure(
  dispatcher: Dispatcher,
  edit tx: Tx,
  id: Int,
  new: departures.Schedule,
) -> Rebooked {
  now = kenyan_time.now()
  alteration = departures.reschedule(dispatcher, edit tx, id, new, now)
  if alteration == :name_at_most { return Rebooked { rebooked: [] } }
  standings = Standing.ordinary.for_all(bookings.parcels_on(edit tx, id))
  rebookings.review(dispatcher.worker, edit tx, standings, now, :departure_change, id)
}

fn change_office(
  dispatcher: Dispatcher,
  edit tx: Tx,
  id: Int,
  new: offices.OfficeDetails,
) -> Rebooked {
  now = Stamp { time: kenyan_time.now() }
  alteration = offices.update(dispatcher, edit tx, id, new, now)
  if alteration == :name_at_most { return Rebooked { rebooked: [] } }
  standings = Standing.ordinary.for_all(parcels_that_depend_on(edit tx, id, now))
  rebookings.review(dispatcher.worker, edit tx, standings, now.time, :office_change)
}

// A recheck can cost a parcel its plan just because time has passed, so this has only those that
// - are stranded, on a ride that calls at the office,
// - are booked to get off there, which includes any that change bus there,
// - are booked from a wait there, even if that's in a withdrawn bus, or
// - have arrived there, and aren't ready yet.
fn parcels_that_depend_on(edit tx: Tx, office_id: Int, now: Stamp) -> List<Int> {
  tx.all<Int>("""
    select held.parcel_id from {access.bookings()} held
    join {access.parcels()} on parcel.id = held.parcel_id
    join {access.stops()} on stop.departure_id = held.departure_id
      and stop.position in (held.position, held.position + 1)
    where stop.office_id = {office_id} and parcel.status = 'stranded'
    union
    select last.parcel_id from {bookings.ride_ends()} last
    join {access.stops()} on stop.departure_id = last.departure_id and stop.position = last.position + 1
    where stop.office_id = {office_id}
    union
    select id from {scans.sightings()} seen
    where status = 'booked' and scan_office_id = {office_id} and not is_aboard
    union
    select id from {access.parcels()}
    where destination_id = {office_id} and status = 'arrived' and (collect_at is null or collect_at > {now})
    """)
}

// For a parcel that has missed its bus, or that a new one could bring sooner.
fn replan(dispatcher: Dispatcher, edit tx: Tx, id: Int) -> Rebooked {
  _ = parcels.find_with_status(edit tx, id, [:booked, :stranded])
  replan_all(dispatcher, edit tx, [id])
}

fn replan_stranded(dispatcher: Dispatcher, edit tx: Tx) -> Rebooked {
  parcel_ids = tx.all<Int>("select id from {access.parcels()} where status = 'stranded'")
  replan_all(dispatcher, edit tx, parcel_ids)
}

fn replan_all(dispatcher: Dispatcher, edit tx: Tx, parcel_ids: [Int]) -> Rebooked {
  standings = Standing.replan_asked.for_all(parcel_ids)
  rebookings.review(dispatcher.worker, edit tx, standings, kenyan_time.now(), :request)
}
