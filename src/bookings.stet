// The space that parcels hold on buses.

import sql { Row }
import server/db { Tx }
import ./access { Bookings, Worker }
import ./kenyan_time { Stamp }
import ./parcels { Status }

// The space that a parcel holds on the stretch from one stop to the next. `step` orders its route.
pub data Booking is Row { parcel_id: Int, step: Int, departure_id: Int, position: Int, grams: Int }

pub fn parcels_on(edit tx: Tx, departure_id: Int) -> List<Int> {
  tx.all<Int>(
    "select distinct parcel_id from {access.bookings()} where departure_id = {departure_id}"
  )
}

// The last booking of each ride, after which its parcel is to come off the bus. It may have another
// ride on the same bus later.
pub fn ride_ends() -> sql.Rows<Bookings> {
  access.bookings().where("""
    not exists (
      select 1 from {access.bookings()} next
      where next.parcel_id = booking.parcel_id and next.step = booking.step + 1
        and next.departure_id = booking.departure_id and next.position = booking.position + 1)
    """)
}

// Gives back the space on the steps of its route that a parcel has got past.
pub fn release_before(worker: Worker, edit tx: Tx, parcel_id: Int, step: Int) {
  tx.execute("delete from {worker.bookings()} where parcel_id = {parcel_id} and step < {step}")
}

// Ends a parcel's travels, and gives back all of its space.
pub fn finish(worker: Worker, edit tx: Tx, parcel_id: Int, status: Status, collect_at: Stamp?) {
  tx.execute("delete from {worker.bookings()} where parcel_id = {parcel_id}")
  set_status(worker, edit tx, parcel_id, status, collect_at)
}

pub fn set_status(worker: Worker, edit tx: Tx, id: Int, status: Status, collect_at: Stamp?) {
  tx.must_change(
    "update {worker.parcels()} set status = {status}, collect_at = {collect_at} where id = {id}"
  )
}
