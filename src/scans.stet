// The record of where each parcel has been. Its last scan says where it is.

import error
import json { Json }
import sql { Row }
import server/db { Tx }
import server/row
import ./access { Clerk, Worker }
import ./kenyan_time { Stamp, Time }

pub type ScanKind = accepted | loaded | unloaded | collected
pub ScanKind is Json
pub ScanKind is Row

pub data Scan is Json, Row {
  parcel_id: Int,
  kind: ScanKind,
  office_id: Int,
  departure_id: Int? = none,  // the bus that it was loaded onto
  account_id: Int,
  at: Stamp,
}

pub fn record(
  worker: Worker,
  edit tx: Tx,
  parcel_id: Int,
  kind: ScanKind,
  office_id: Int,
  now: Time,
  departure_id: Int? = none,
) {
  at = Stamp { time: now }
  scan = Scan { parcel_id, kind, office_id, departure_id, account_id: worker.id, at }
  tx.insert(worker.scans(), scan)
  tx.must_change("update {worker.parcels()} set is_provisional = false where id = {parcel_id}")
}

// Every parcel has one, from when it was accepted.
pub fn last_scan(edit tx: Tx, id: Int) -> Scan {
  row.required(
    tx.one<Scan>("select * from {access.scans()} where parcel_id = {id} order by id desc limit 1")
  )
}

pub fn require_at_counter(clerk: Clerk, edit tx: Tx, id: Int) {
  last = last_scan(edit tx, id)
  if last.kind == :loaded or last.office_id != clerk.office_id {
    fail error.conflict("The parcel isn't at your office.", code: "not_here")
  }
}
