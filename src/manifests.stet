// What a conductor has to unload and load at each of a bus's stops.

import json { Json }
import sql { Row }
import server/db { Tx }
import server/http { SignedIn }
import server/verbs { Verbs }
import ./access
import ./departures
import ./offices

pub fn add_routes(edit router: http.Router<Text>) {
  router.query("GET /departures/:id/manifest", show_manifest)
}

data Item is Json, Row { parcel_id: Int, grams: Int }
data Booking is Row { position: Int, item: Item, is_stranded: Bool }

data StopWork is Json {
  office_id: Int,
  unload: List<Item>,
  load: List<Item>,
  ask_dispatcher: List<Item>,  // stranded parcels whose space ends here, while the office is closed
  booked_grams: Int,           // on the stretch from this stop to the next
}

data Manifest is Json { allowance_grams: Int, stops: List<StopWork> }

fn show_manifest(_: SignedIn<Text>, edit tx: Tx, id: Int) -> Manifest {
  departure = departures.view(edit tx, id)
  held = tx.all<Booking>("""
    select position, parcel_id, booking.grams, parcel.status = 'stranded' as is_stranded
    from {access.bookings()} join {access.parcels()} on parcel.id = parcel_id
    where departure_id = {id} order by parcel_id
    """)
  stranded = Set.of(held.filter(booking => booking.is_stranded).map(booking => booking.item))

  var stops = List<StopWork>(), arriving = List<Item>()
  for position, stop in departure.stops {
    leaving = held.filter(booking => booking.position == position).map(booking => booking.item)
    ending = without(arriving, leaving)

    // Most stops have no stranded parcel, and their offices aren't read.
    var ask_dispatcher = ending.filter(item => stranded.has(item))
    if not ask_dispatcher.is_empty()
        and offices.find_without_past_hours(edit tx, stop.office_id)
          .is_open_by_present_hours(stop.arrives_at.time) {
      ask_dispatcher.clear()
    }

    stops.push(StopWork {
      office_id: stop.office_id,
      unload: without(ending, ask_dispatcher),
      load: without(leaving, arriving),
      ask_dispatcher,
      booked_grams: leaving.sum(item => item.grams),
    })

    arriving = leaving
  }

  Manifest { allowance_grams: departure.allowance_grams, stops }
}

fn without(items: [Item], others: [Item]) -> List<Item> {
  unwanted = Set.of(others)
  items.filter(item => not unwanted.has(item))
}
