// What a clerk does at an office's counter.

import error
import json { Json }
import server/db { Tx }
import server/http { Created }
import server/row
import server/verbs { Verbs }
import ./access { Clerk }
import ./bookings
import ./kenyan_time
import ./offices
import ./parcels { Grams }
import ./rerouting
import ./scans
import ./standings { Standing }
import ./tracking { ParcelView }

pub fn add_routes(edit router: http.Router<Text>) {
  router.change("POST /parcels", book)
  router.change("POST /parcels/:id/collect", collect)
  router.change("POST /parcels/:id/cancel", cancel)
}

data NewParcel is Json { grams: Grams, destination_id: Int }

// The parcel is scanned in at the clerk's office, and then planned as any other that has no route.
fn book(clerk: Clerk, edit tx: Tx, new: NewParcel) -> Created<ParcelView> {
  (worker, office_id, now) = (clerk.worker, clerk.office_id, kenyan_time.now())
  if new.destination_id == office_id {
    fail error.bad_request("The parcel is already at that office.", code: "same_office")
  }

  offices.require_known(edit tx, [new.destination_id])
  id = row.required(tx.execute_one<Int>("""
    insert into {worker.parcels()} (grams, origin_id, destination_id, status)
    values ({new.grams}, {office_id}, {new.destination_id}, 'stranded') returning id
    """))
  scans.record(worker, edit tx, id, :accepted, office_id, now)

  changes = rerouting.rebook(worker, edit tx, Standing.ordinary.for_all([id]), now)
  if not changes.any(change => change.collect_at is not none) {
    fail error.conflict("No buses with room can take it there.", code: "no_route")
  }

  Created(tracking.view(edit tx, id))
}

fn collect(clerk: Clerk, edit tx: Tx, id: Int) -> ParcelView {
  parcel = parcels.find_with_status(edit tx, id, [:arrived])
  scans.require_at_counter(clerk, edit tx, id)
  scans.record(clerk.worker, edit tx, id, :collected, clerk.office_id, kenyan_time.now())
  bookings.finish(clerk.worker, edit tx, id, :collected, parcel.collect_at)
  tracking.view(edit tx, id)
}

fn cancel(clerk: Clerk, edit tx: Tx, id: Int) -> ParcelView {
  _ = parcels.find_with_status(edit tx, id, [:booked, :stranded])
  scans.require_at_counter(clerk, edit tx, id)
  bookings.finish(clerk.worker, edit tx, id, :canceled, none)
  tracking.view(edit tx, id)
}
