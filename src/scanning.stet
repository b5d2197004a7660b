// The routes for scanning a parcel on and off buses. Each scan gives back the space behind it.

import error
import json { Json }
import server/db { Tx }
import server/http
import server/verbs { Verbs }
import ./access { Conductor, Unloader }
import ./bookings
import ./kenyan_time { Stamp, Time }
import ./offices
import ./parcels
import ./rebookings
import ./scans
import ./standings { Standing }
import ./tracking { HeldStretch, ParcelView }

pub fn add_routes(edit router: http.Router<Text>) {
  router.change("POST /parcels/:id/load", load)
  router.change("POST /parcels/:id/unload", unload)
}

data Loading is Json { departure_id: Int, office_id: Int }

// A conductor may scan a parcel again at each stop that it rides through.
fn load(conductor: Conductor, edit tx: Tx, id: Int, loading: Loading) -> ParcelView {
  Loading { departure_id, office_id } = loading
  now = kenyan_time.now()
  _ = parcels.find_in_care(edit tx, id)
  held = tracking.held_by(edit tx, id)
  boarded = held.first_where(
    next => next.leg.departure_id == departure_id and next.leg.from_id == office_id
  ) else fail error.conflict("It isn't booked on that bus from that office.", code: "not_booked")

  if is_at_earlier_call(edit tx, boarded, now) {
    fail error.conflict("It's booked for when that bus comes back.", code: "not_booked")
  }

  seen = scans.last_seen(edit tx, id)
  if seen.scan_departure_id != departure_id or seen.scan_office_id != office_id {
    scans.record(conductor.worker, edit tx, id, :loaded, office_id, now, departure_id)
    bookings.release_before(conductor.worker, edit tx, id, boarded.step)
  }

  tracking.view(edit tx, id)
}

// A scan doesn't say which of a bus's calls at an office it's made at, so this guesses from the
// timetable. The booked call begins halfway from the one before it.
fn is_at_earlier_call(edit tx: Tx, booked: HeldStretch, now: Time) -> Bool {
  leg = booked.leg
  previous = tx.one<Stamp>("""
    select leaves_at from {access.stops()}
    where departure_id = {leg.departure_id} and office_id = {leg.from_id} and position < {booked.position}
    order by position desc limit 1
    """)
    else return false
  now - previous.time < leg.leaves_at.time - now
}

data Unloading is Json { office_id: Int }

// This is accepted at any office, planned or not, since that's where the parcel is.
fn unload(unloader: Unloader, edit tx: Tx, id: Int, unloading: Unloading) -> ParcelView {
  (office_id, now) = (unloading.office_id, kenyan_time.now())
  worker = unloader.at(office_id)
  parcel = parcels.find_in_care(edit tx, id)
  offices.require_known(edit tx, [office_id])

  // A second scan at the same office doesn't start the handling time again.
  if scans.last_seen(edit tx, id).is_in_office(office_id) { return tracking.view(edit tx, id) }

  scans.record(worker, edit tx, id, :unloaded, office_id, now)
  if office_id == parcel.destination_id {
    office = offices.find_without_past_hours(edit tx, office_id)
    ready_at = office.ready_ignoring_storeroom(now).map(time => Stamp { time })
    bookings.finish(worker, edit tx, id, :arrived, ready_at)
    rebookings.review_arrival(worker, edit tx, parcel, ready_at, now)
  } else {
    // A route may pass this office twice, so the time says which call this is.
    held = tracking.held_by(edit tx, id)
    onward = held.first_where(next => {
      next.leg.from_id == office_id and next.leg.leaves_at.time >= now and not next.has_left
    })

    if onward is some(next) { bookings.release_before(worker, edit tx, id, next.step) }

    _ = rebookings.review(worker, edit tx, Standing.ordinary.for_all([id]), now, :scan)
  }

  tracking.view(edit tx, id)
}
