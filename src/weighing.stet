// The route by which a clerk corrects a parcel's weight. If that no longer fits, parcels are
// rebooked in the same transaction.

import json { Json }
import server/db { Tx }
import server/http
import server/verbs { Verbs }
import ./access { Clerk, Worker }
import ./bookings { Booking }
import ./kenyan_time { Time }
import ./parcels { Grams }
import ./plan_store
import ./rebookings
import ./replanning
import ./rerouting
import ./scans
import ./standings { Standing, Standings }
import ./tracking { ParcelView }

pub fn add_routes(edit router: http.Router<Text>) {
  router.change("POST /parcels/:id/weight", correct_weight)
}

data Correction is Json { grams: Grams }

fn correct_weight(clerk: Clerk, edit tx: Tx, id: Int, correction: Correction) -> ParcelView {
  // A correction isn't a scan, and this is the only way to write one.
  claim access.Worker.scans never called

  parcel = parcels.find_in_care(edit tx, id)

  // The office where it was handed in has the receipt book, wherever the parcel is now.
  if clerk.office_id != parcel.origin_id { scans.require_at_counter(clerk, edit tx, id) }

  if correction.grams != parcel.grams {
    (worker, now) = (clerk.worker, kenyan_time.now())
    set_weight(worker, edit tx, id, correction.grams)
    crowded = crowded_out(edit tx, id, now)
    if not crowded.is_empty() {
      _ = rebookings.review(worker, edit tx, crowded, now, :weight_change)
    }
  }

  tracking.view(edit tx, id)
}

// A foreign key ties each booking's weight to its parcel's, so the bookings are taken out while
// that changes. This doesn't look for room, so whatever it has `crowded_out` has to be rebooked.
fn set_weight(worker: Worker, edit tx: Tx, parcel_id: Int, grams: Int) {
  held = tx.all<Booking>("select * from {access.bookings()} where parcel_id = {parcel_id}")
  tx.execute("delete from {worker.bookings()} where parcel_id = {parcel_id}")
  tx.must_change("update {worker.parcels()} set grams = {grams} where id = {parcel_id}")
  _ = tx.insert_all(worker.bookings(), held.map(booking => Booking { ..booking, grams }))
}

// The parcels that need new routes now that this one's weight has changed. It only takes
// another's place on the bus that it's in.
fn crowded_out(edit tx: Tx, parcel_id: Int, now: Time) -> Standings {
  ids = on_overbooked_stretches_of(edit tx, parcel_id)
  if ids.is_empty() { return Map() }

  var standings = Standing.ordinary.for_all(ids)
  standings[parcel_id] = :heavier
  sharing = plan_store.load_parcels(edit tx, standings)

  // Sharing out room goes by weight alone, so it needs no offices and no other buses.
  var input = plan_store.load_input(edit tx, Map(), sharing, standings, now, horizon: now)
  after = replanning.share_room(
    input.timetable,
    edit input.room,
    input.journeys,
  ) catch replanning.Overloaded(_) {
    fail rerouting.already_aboard(standings)
  }

  var crowded: Standings = Map()
  for i, journey in input.journeys {
    if after[i].plan != journey.plan { crowded[sharing[i].id] = journey.standing }
  }

  crowded
}

// Every parcel on those of this one's stretches that are over their allowance.
fn on_overbooked_stretches_of(edit tx: Tx, parcel_id: Int) -> List<Int> {
  tx.all<Int>("""
    select distinct unnest(array_agg(held.parcel_id)) from {access.bookings()} own
    join {access.bookings()} held using (departure_id, position)
    join {access.departures()} bus on bus.id = own.departure_id
    where own.parcel_id = {parcel_id}
    group by bus.id, position, bus.allowance_grams having sum(held.grams) > bus.allowance_grams
    """)
}
