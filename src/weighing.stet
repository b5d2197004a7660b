// The route by which a clerk corrects a parcel's weight.

import json { Json }
import server/db { Tx }
import server/http
import server/verbs { Verbs }
import ./access { Clerk }
import ./bookings
import ./counter { Grams }
import ./scanning
import ./tracking { ParcelView }

pub fn add_routes(edit router: http.Router<Text>) {
  router.change("POST /parcels/:id/weight", correct_weight)
}

data Correction is Json { grams: Grams }

fn correct_weight(clerk: Clerk, edit tx: Tx, id: Int, correction: Correction) -> ParcelView {
  parcel = scanning.find_in_care(edit tx, id)

  // The office where it was handed in has the receipt book, wherever the parcel is now.
  if clerk.office_id != parcel.origin_id { counter.require_at_counter(clerk, edit tx, id) }

  if correction.grams != parcel.grams {
    bookings.set_weight(clerk.worker, edit tx, id, correction.grams)
  }

  tracking.view(edit tx, id)
}
