// The list of changes to parcels' plans, from which clerks tell people their new collection times.

import json { Json }
import sql { Row }
import server/db { Page, Tx }
import server/http { SignedIn }
import server/owned
import server/row_ids { Id }
import server/verbs { Verbs }
import ./access { Parcels, Worker }
import ./kenyan_time { Stamp, Time, day_of }
import ./parcels { Parcel }
import ./plan_store { Change }
import ./rerouting
import ./standings { Standings }

pub fn add_routes(edit router: http.Router<Text>) {
  router.read("GET /rebookings", list_rebookings)
}

pub type Cause =
  | breakdown
  | cancellation
  | departure_change
  | office_change
  | scan
  | request
  | missed_bus
  | carried_past
  | weight_change

pub Cause is Json
pub Cause is Row

pub data Rebooking is Row {
  parcel_id: Id<Parcels>,
  destination_id: Int,
  last_scan_office_id: Int,
  was_collect_at: Stamp?,
  collect_at: Stamp?,
  is_provisional: Bool,
  cause: Cause,
  departure_id: Int?,  // the bus that caused it
  at: Stamp,
}

pub Rebooking is Json { writes_null = true }

pub data Rebooked is Json { rebooked: List<Rebooking> }

// Rebooks those of these parcels that need it, and lists them.
pub fn review(
  worker: Worker,
  edit tx: Tx,
  standings: Standings,
  now: Time,
  cause: Cause,
  departure_id: Int? = none,
) -> Rebooked {
  changes = rerouting.rebook(worker, edit tx, standings, now)
  list_changes(worker, edit tx, changes, now, departure_id, _ => cause)
}

// `cause_for` is given each parcel's id.
pub fn list_changes(
  worker: Worker,
  edit tx: Tx,
  changes: [Change],
  now: Time,
  departure_id: Int?,
  cause_for: fn(Int) -> Cause,
) -> Rebooked {
  rebooked = changes.map(change => Rebooking {
    parcel_id: Id<Parcels>(change.parcel.id),
    destination_id: change.parcel.destination_id,
    last_scan_office_id: change.parcel.scan_office_id,
    was_collect_at: change.parcel.collect_at,
    collect_at: change.collect_at,
    is_provisional: change.parcel.is_provisional,
    cause: cause_for(change.parcel.id),
    departure_id,
    at: Stamp { time: now },
  })

  _ = tx.insert_all(worker.rebookings(), rebooked)
  Rebooked { rebooked }
}

// Lists a parcel that has just been scanned in at its destination, if that changes its date.
pub fn review_arrival(worker: Worker, edit tx: Tx, parcel: Parcel, collect_at: Stamp?, now: Time) {
  if collect_at.map(at => day_of(at.time)) == parcel.collect_at.map(at => day_of(at.time)) {
    return
  }

  tx.insert(worker.rebookings(), Rebooking {
    parcel_id: parcel.id,
    destination_id: parcel.destination_id,
    last_scan_office_id: parcel.destination_id,
    was_collect_at: parcel.collect_at,
    collect_at,
    is_provisional: false,
    cause: :scan,
    departure_id: none,
    at: Stamp { time: now },
  })
}

data Entry is Row { id: Int, rebooking: Rebooking }
data Filter is http.Query { departure_id: Int? = none, destination_id: Int? = none }

fn list_rebookings(
  _: SignedIn<Text>,
  filter: Filter,
  paging: owned.Wanted<100>,
) -> Page<Rebooking> {
  var rows = access.rebookings()
  if filter.departure_id is some(id) { rows = rows.where("departure_id = {id}") }
  if filter.destination_id is some(id) { rows = rows.where("destination_id = {id}") }
  page = db.page<Entry>(rows, "id desc", paging.page())
  Page { items: page.items.map(entry => entry.rebooking), next: page.next }
}
