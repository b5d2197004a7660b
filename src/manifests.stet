// What a conductor has to unload and load at each of a bus's stops.

import json { Json }
import sql { Row }
import server/db { Tx }
import server/http { SignedIn }
import server/verbs { Verbs }
import ./access
import ./departures

pub fn add_routes(edit router: http.Router<Text>) {
  router.query("GET /departures/:id/manifest", show_manifest)
}

data Item is Json, Row { parcel_id: Int, grams: Int }
data Booking is Row { position: Int, item: Item }

// `booked_grams` is for the stretch from this stop to the next.
data StopWork is Json { office_id: Int, unload: List<Item>, load: List<Item>, booked_grams: Int }
data Manifest is Json { allowance_grams: Int, stops: List<StopWork> }

fn show_manifest(_: SignedIn<Text>, edit tx: Tx, id: Int) -> Manifest {
  departure = departures.view(edit tx, id)
  bookings = tx.all<Booking>(
    "select * from {access.bookings()} where departure_id = {id} order by parcel_id"
  )

  var stops = List<StopWork>(), arriving = List<Item>()
  for position, stop in departure.stops {
    leaving = bookings.filter(booking => booking.position == position).map(booking => booking.item)
    stops.push(StopWork {
      office_id: stop.office_id,
      unload: without(arriving, leaving),
      load: without(leaving, arriving),
      booked_grams: leaving.sum(item => item.grams),
    })

    arriving = leaving
  }

  Manifest { allowance_grams: departure.allowance_grams, stops }
}

fn without(items: [Item], others: [Item]) -> List<Item> {
  unwanted = Set.of(others)
  items.filter(item => not unwanted.has(item))
}
