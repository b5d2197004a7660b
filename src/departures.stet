// The routes for departures. A departure is one run of one bus, along a list of stops.

import error
import json { Json }
import sql { Row }
import server/db { Page, Tx }
import server/http { Created, SignedIn }
import server/owned
import server/row
import server/row_ids { Id }
import server/verbs { Verbs }
import ./access { Departures, Dispatcher }
import ./alteration { Alteration }
import ./kenyan_time { Stamp, Time, day }
import ./offices

pub fn add_routes(edit router: http.Router<Text>) {
  router.query("GET /departures", list_departures)
  router.query("GET /departures/:id", show_departure)
  router.change("POST /departures", add_departure)
}

// ## Reading

pub type Status = scheduled | broken_down | canceled
pub Status is Json
pub Status is Row

data Departure is Row { id: Id<Departures>, bus: Text, allowance_grams: Int, status: Status }

data StopRow is Row {
  departure_id: Int,
  position: Int,
  office_id: Int,
  arrives_at: Stamp,
  leaves_at: Stamp,
  left_at: Stamp? = none,
}

pub data StopView { office_id: Int, arrives_at: Stamp, leaves_at: Stamp, left_at: Stamp? }
pub StopView is Json { writes_null = true }

pub data DepartureView is Json {
  id: Id<Departures>,
  bus: Text,
  allowance_grams: Int,
  status: Status,
  stops: List<StopView>,
}

fn views(edit tx: Tx, departures: [Departure]) -> List<DepartureView> {
  ids = departures.map(departure => departure.id.value)
  stops = tx.all<StopRow>(
    "select * from {access.stops()} where departure_id = any({ids}) order by position"
  )

  departures.map(departure => DepartureView {
    id: departure.id,
    bus: departure.bus,
    allowance_grams: departure.allowance_grams,
    status: departure.status,
    stops: stops.filter(stop => stop.departure_id == departure.id.value).map(stop => StopView {
      office_id: stop.office_id,
      arrives_at: stop.arrives_at,
      leaves_at: stop.leaves_at,
      left_at: stop.left_at,
    }),
  })
}

fn find(edit tx: Tx, id: Int) -> Departure {
  error.found(tx.find<Departure>(access.departures(), id))
}

pub fn view(edit tx: Tx, id: Int) -> DepartureView {
  departure = find(edit tx, id)
  views(edit tx, [departure])[0]
}

fn show_departure(_: SignedIn<Text>, edit tx: Tx, id: Int) -> DepartureView { view(edit tx, id) }

data Filter is http.Query { office_id: Int? = none, since: Stamp? = none }

// Lists those that still have a stop to make, or that had at the time `since`.
fn list_departures(
  _: SignedIn<Text>,
  edit tx: Tx,
  filter: Filter,
  paging: owned.Wanted<100>,
) -> Page<DepartureView> {
  since = filter.since else Stamp { time: kenyan_time.now() }
  var stops = access.stops().where("leaves_at >= {since}")
  if filter.office_id is some(office_id) { stops = stops.where("office_id = {office_id}") }
  rows = access.departures().where("id in (select stop.departure_id from {stops})")
  page = tx.page<Departure>(rows, "id", paging.page())
  Page { items: views(edit tx, page.items), next: page.next }
}

// ## Changing

pub fn require_running(edit tx: Tx, id: Int) {
  status = find(edit tx, id).status
  if status != :scheduled {
    fail error.conflict("The departure's status is {status}.", code: "wrong_status")
  }
}

type BusName = Text where it.char_count() <= 100 and not it.is_blank()
type Allowance = Int where 0 <= it <= 100_000_000

// If only one of the times is given, the other is the same.
pub data NewStop is Json {
  office_id: Int,
  arrives_at: Stamp?,
  leaves_at: Stamp?,
  left_at: json.Tree = :null,  // This is never saved. It lets a stop be sent back as it was shown.
}

type NewStops = List<NewStop> where 2 <= it.size <= 100
pub data Schedule is Json { bus: BusName, allowance_grams: Allowance, stops: NewStops }

// This catches a mistyped year, which would otherwise hold parcels until then.
const furthest_ahead = 366 * day

fn Schedule.stop_rows(self, departure_id: Int, now: Time) -> List<StopRow> {
  var rows = List<StopRow>()
  for position, stop in @stops {
    arrives_at = (stop.arrives_at else stop.leaves_at)
      else fail error.bad_request("stops[{position}] needs arrives_at or leaves_at.")
    leaves_at = stop.leaves_at else arrives_at
    if leaves_at.time < arrives_at.time {
      fail error.bad_request("stops[{position}] leaves before it arrives.")
    }

    if arrives_at.time < now - furthest_ahead or leaves_at.time > now + furthest_ahead {
      fail error.bad_request("stops[{position}] is over a year from now.")
    }

    if rows.last() is some(previous)
        and (previous.office_id == stop.office_id or arrives_at.time <= previous.leaves_at.time) {
      fail error.bad_request("stops[{position}] has to be after the last stop, at another office.")
    }

    rows.push(StopRow { departure_id, position, office_id: stop.office_id, arrives_at, leaves_at })
  }

  rows
}

fn add_departure(dispatcher: Dispatcher, edit tx: Tx, new: Schedule) -> Created<DepartureView> {
  if new.stops.any(stop => stop.left_at is not :null) {
    fail error.bad_request("A new departure's stops can't have a left_at.")
  }

  offices.require_known(edit tx, new.stops.map(stop => stop.office_id))
  id = row.required(tx.execute_one<Int>("""
    insert into {dispatcher.departures()} (bus, allowance_grams)
    values ({new.bus}, {new.allowance_grams}) returning id
    """))
  _ = tx.insert_all(dispatcher.stops(), new.stop_rows(id, kenyan_time.now()))
  Created(view(edit tx, id))
}

// Bookings refer to a stop by its position, so the offices have to stay as they are.
pub fn reschedule(
  dispatcher: Dispatcher,
  edit tx: Tx,
  id: Int,
  new: Schedule,
  now: Time,
) -> Alteration {
  require_running(edit tx, id)
  stored = view(edit tx, id)
  (old_stops, new_stops) = (stored.stops, new.stop_rows(id, now))
  if old_stops.map(stop => stop.office_id) != new_stops.map(stop => stop.office_id) {
    fail error.conflict(
      "To change a bus's offices, cancel it and add another.",
      code: "other_stops",
    )
  }

  tx.must_change("""
    update {dispatcher.departures()} set bus = {new.bus}, allowance_grams = {new.allowance_grams}
    where id = {id}
    """)

  for position, stop in new_stops {
    // Its parcels would wait for a bus that has gone, since one that's overdue counts as late.
    if stop.leaves_at.time < min(now, old_stops[position].leaves_at.time) {
      fail error.bad_request(
        "stops[{position}] can't be brought forward to a time that has passed."
      )
    }

    // Sending a stop's present time again doesn't count as giving one.
    tx.must_change("""
      update {dispatcher.stops()} set arrives_at = {stop.arrives_at}, leaves_at = {stop.leaves_at},
        reported_delay = case when leaves_at = {stop.leaves_at} then reported_delay else '0' end
      where departure_id = {id} and position = {position}
      """)
  }

  has_same_times = new_stops.map(stop => (stop.arrives_at, stop.leaves_at))
    == old_stops.map(stop => (stop.arrives_at, stop.leaves_at))
  has_same_allowance = new.allowance_grams == stored.allowance_grams
  if has_same_times and has_same_allowance { :name_at_most } else { :more_than_name }
}
