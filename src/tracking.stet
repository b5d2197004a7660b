// Shows where a parcel has been, and what's booked for it.

import format
import json { Json }
import sql { Row }
import server/db { Page, Tx }
import server/http { SignedIn }
import server/owned
import server/verbs { Verbs }
import ./access
import ./kenyan_time { Stamp }
import ./parcels { Parcel, Status }
import ./scans { Scan }

pub fn add_routes(edit router: http.Router<Text>) {
  router.read("GET /parcels", list_parcels)
  router.query("GET /parcels/:id", show_parcel)
}

// A ride on one bus, of one stretch or several.
pub data Leg is Json, Row {
  departure_id: Int,
  from_id: Int,
  leaves_at: Stamp,
  to_id: Int,
  arrives_at: Stamp,
}

pub data ParcelView is Json { parcel: format.Flat<Parcel>, legs: List<Leg>, scans: List<Scan> }

pub fn view(edit tx: Tx, id: Int) -> ParcelView {
  parcel = parcels.find(edit tx, id)
  scans = tx.all<Scan>("select * from {access.scans()} where parcel_id = {id} order by id")
  ParcelView { parcel: format.Flat(parcel), legs: join_legs(held_by(edit tx, id)), scans }
}

fn show_parcel(_: SignedIn<Text>, edit tx: Tx, id: Int) -> ParcelView { view(edit tx, id) }

data Filter is http.Query { status: Status? = none, destination_id: Int? = none }

fn list_parcels(_: SignedIn<Text>, filter: Filter, paging: owned.Wanted<100>) -> Page<Parcel> {
  var rows = access.parcels()
  if filter.status is some(status) { rows = rows.where("status = {status}") }
  if filter.destination_id is some(id) { rows = rows.where("destination_id = {id}") }
  db.page<Parcel>(rows, "id", paging.page())
}

pub data HeldStretch is Row { step: Int, position: Int, has_left: Bool, leg: Leg }

pub fn held_by(edit tx: Tx, parcel_id: Int) -> List<HeldStretch> {
  tx.all<HeldStretch>("""
    select held.step, held.position, here.left_at is not null as has_left, held.departure_id,
      here.office_id as from_id, here.leaves_at, next.office_id as to_id, next.arrives_at
    from {access.bookings()} held
    join {access.stops()} here using (departure_id, position)
    join {access.stops()} next on next.departure_id = held.departure_id and next.position = held.position + 1
    where held.parcel_id = {parcel_id}
    order by held.step
    """)
}

fn join_legs(stretches: [HeldStretch]) -> List<Leg> {
  // A parcel stays aboard for as long as its steps keep pace with one bus's stops.
  stretches.chunks_by(held => (held.leg.departure_id, held.position - held.step)).map(ride => {
    last = ride[ride.size - 1].leg
    Leg { ..ride[0].leg, to_id: last.to_id, arrives_at: last.arrives_at }
  })
}
