// The route by which a clerk corrects a parcel's weight. If that no longer fits, parcels are
// rebooked in the same transaction.

import json { Json }
import server/db { Tx }
import server/http
import server/verbs { Verbs }
import ./access { Clerk }
import ./bookings
import ./kenyan_time
import ./parcels { Grams }
import ./rebookings
import ./scans
import ./tracking { ParcelView }

pub fn add_routes(edit router: http.Router<Text>) {
  router.change("POST /parcels/:id/weight", correct_weight)
}

data Correction is Json { grams: Grams }

fn correct_weight(clerk: Clerk, edit tx: Tx, id: Int, correction: Correction) -> ParcelView {
  // A correction isn't a scan, and this is the only way to write one.
  claim access.Worker.scans never called

  parcel = parcels.find_in_care(edit tx, id)

  // The office where it was handed in has the receipt book, wherever the parcel is now.
  if clerk.office_id != parcel.origin_id { scans.require_at_counter(clerk, edit tx, id) }

  if correction.grams != parcel.grams {
    (worker, now) = (clerk.worker, kenyan_time.now())
    bookings.set_weight(worker, edit tx, id, correction.grams)
    crowded = bookings.crowded_out(edit tx, id, now)
    if not crowded.is_empty() {
      _ = rebookings.review(worker, edit tx, crowded, now, :weight_change)
    }
  }

  tracking.view(edit tx, id)
}
