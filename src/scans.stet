// The record of where each parcel has been. Its last scan says where it is.

import error
import json { Json }
import sql { Row }
import server/db { Tx }
import server/row
import ./access { Clerk, Worker }
import ./kenyan_time { Stamp, Time }
import ./parcels { Parcel }

pub type ScanKind = accepted | loaded | unloaded | collected
pub ScanKind is Json
pub ScanKind is Row

pub data Scan is Json, Row {
  parcel_id: Int,
  kind: ScanKind,
  office_id: Int,
  departure_id: Int? = none,  // the bus that it was loaded onto
  account_id: Int,
  at: Stamp,
}

pub fn record(
  worker: Worker,
  edit tx: Tx,
  parcel_id: Int,
  kind: ScanKind,
  office_id: Int,
  now: Time,
  departure_id: Int? = none,
) {
  at = Stamp { time: now }
  scan = Scan { parcel_id, kind, office_id, departure_id, account_id: worker.id, at }
  tx.insert(worker.scans(), scan)
  tx.must_change("update {worker.parcels()} set is_provisional = false where id = {parcel_id}")
}

// A parcel and its last scan. In a withdrawn bus, it's taken to be back where it was scanned onto
// that, as of the withdrawal.
pub data Sighting is Row {
  parcel: Parcel,
  scan_office_id: Int,
  scan_departure_id: Int?,  // the bus, if the scan was onto one
  scanned_at: Stamp,
  is_aboard: Bool,  // That bus is still running.
}

// Every parcel has one, from when it was accepted. Pick them out by id or status, since in a join
// Postgres may look up the last scan of every parcel that there has ever been.
pub fn sightings() -> sql.Rows<Sighting> {
  """
    select parcel.*, latest.office_id as scan_office_id, latest.departure_id as scan_departure_id,
      coalesce(bus.withdrawn_at, latest.at) as scanned_at,
      coalesce(bus.status = 'scheduled', false) as is_aboard
    from {access.parcels()}
    cross join lateral (
      select * from {access.scans()} where parcel_id = parcel.id order by id desc limit 1
    ) latest
    left join {access.departures()} bus on bus.id = latest.departure_id
    """
}

pub fn last_seen(edit tx: Tx, parcel_id: Int) -> Sighting {
  row.required(tx.one<Sighting>("select * from {sightings()} seen where id = {parcel_id}"))
}

// A parcel that was scanned onto a bus is in no office, even if that bus has been withdrawn.
pub fn Sighting.is_in_office(self, office_id: Int) -> Bool {
  @scan_departure_id is none and @scan_office_id == office_id
}

pub fn require_at_counter(clerk: Clerk, edit tx: Tx, id: Int) {
  if not last_seen(edit tx, id).is_in_office(clerk.office_id) {
    fail error.conflict("The parcel isn't at your office.", code: "not_here")
  }
}
