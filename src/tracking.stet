// Shows where a parcel has been, and what's booked for it.

import error
import format
import json { Json }
import sql { Row }
import server/db { Page, Tx }
import server/http { SignedIn }
import server/owned
import server/row
import server/row_ids { Id }
import server/verbs { Verbs }
import ./access { Parcels }
import ./bookings { Status }
import ./kenyan_time { Stamp }

pub fn add_routes(edit router: http.Router<Text>) {
  router.read("GET /parcels", list_parcels)
  router.query("GET /parcels/:id", show_parcel)
}

pub data Parcel is Row {
  id: Id<Parcels>,
  grams: Int,
  origin_id: Int,
  destination_id: Int,
  status: Status,
  collect_at: Stamp?,
  is_provisional: Bool,  // It was last scanned onto a bus that has since been withdrawn.
}

pub Parcel is Json { writes_null = true }

pub type ScanKind = accepted | loaded | unloaded | collected
pub ScanKind is Json
pub ScanKind is Row

pub data Scan is Json, Row {
  parcel_id: Int,
  kind: ScanKind,
  office_id: Int,
  departure_id: Int? = none,  // the bus that it was loaded onto
  account_id: Int,
  at: Stamp,
}

// A ride on one bus, of one stretch or several.
pub data Leg is Json, Row {
  departure_id: Int,
  from_id: Int,
  leaves_at: Stamp,
  to_id: Int,
  arrives_at: Stamp,
}

pub data ParcelView is Json { parcel: format.Flat<Parcel>, legs: List<Leg>, scans: List<Scan> }

fn find(edit tx: Tx, id: Int) -> Parcel { error.found(tx.find<Parcel>(access.parcels(), id)) }

pub fn find_with_status(edit tx: Tx, id: Int, allowed: [Status]) -> Parcel {
  parcel = find(edit tx, id)
  if not allowed.has(parcel.status) {
    fail error.conflict("The parcel's status is {parcel.status}.", code: "wrong_status")
  }

  parcel
}

// Every parcel has one, from when it was accepted.
pub fn last_scan(edit tx: Tx, id: Int) -> Scan {
  row.required(
    tx.one<Scan>("select * from {access.scans()} where parcel_id = {id} order by id desc limit 1")
  )
}

pub fn view(edit tx: Tx, id: Int) -> ParcelView {
  parcel = find(edit tx, id)
  scans = tx.all<Scan>("select * from {access.scans()} where parcel_id = {id} order by id")
  ParcelView { parcel: format.Flat(parcel), legs: join_legs(held_by(edit tx, id)), scans }
}

fn show_parcel(_: SignedIn<Text>, edit tx: Tx, id: Int) -> ParcelView { view(edit tx, id) }

data Filter is http.Query { status: Status? = none, destination_id: Int? = none }

fn list_parcels(_: SignedIn<Text>, filter: Filter, paging: owned.Wanted<100>) -> Page<Parcel> {
  var rows = access.parcels()
  if filter.status is some(status) { rows = rows.where("status = {status}") }
  if filter.destination_id is some(id) { rows = rows.where("destination_id = {id}") }
  db.page<Parcel>(rows, "id", paging.page())
}

pub data HeldStretch is Row { step: Int, position: Int, has_left: Bool, leg: Leg }

pub fn held_by(edit tx: Tx, parcel_id: Int) -> List<HeldStretch> {
  tx.all<HeldStretch>("""
    select held.step, held.position, here.left_at is not null as has_left, held.departure_id,
      here.office_id as from_id, here.leaves_at, next.office_id as to_id, next.arrives_at
    from {access.bookings()} held
    join {access.stops()} here using (departure_id, position)
    join {access.stops()} next on next.departure_id = held.departure_id and next.position = held.position + 1
    where held.parcel_id = {parcel_id}
    order by held.step
    """)
}

fn join_legs(stretches: [HeldStretch]) -> List<Leg> {
  // A parcel stays aboard for as long as its steps keep pace with one bus's stops.
  stretches.chunks_by(held => (held.leg.departure_id, held.position - held.step)).map(ride => {
    last = ride[ride.size - 1].leg
    Leg { ..ride[0].leg, to_id: last.to_id, arrives_at: last.arrives_at }
  })
}
