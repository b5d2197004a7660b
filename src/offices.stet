// Offices and their hours: their routes, and how the rest of the program reads and changes them.

import error
import json { Json }
import sql { Row }
import server/db { Page, Tx }
import server/http { Created, SignedIn }
import server/owned
import server/row
import server/row_ids { Id }
import server/verbs { Verbs }
import ./access { Dispatcher, Offices }
import ./alteration { Alteration }
import ./hours { Minutes, Office, PastHours, Week }
import ./kenyan_time { Stamp }

pub fn add_routes(edit router: http.Router<Text>) {
  router.read("GET /offices", list_offices)
  router.change("POST /offices", add_office)
}

type Name = Text where it.char_count() <= 100 and not it.is_blank()

pub data OfficeDetails is Json, Row {
  name: Name,
  hours: Week,
  handling_minutes: Minutes,
  has_storeroom: Bool,
}

data OfficeView is Json, Row {
  id: Id<Offices>,
  name: Text,
  hours: Week,
  handling_minutes: Minutes,
  has_storeroom: Bool,
}

fn list_offices(_: SignedIn<Text>, paging: owned.Wanted<100>) -> Page<OfficeView> {
  db.page<OfficeView>(access.offices(), "id", paging.page())
}

fn add_office(dispatcher: Dispatcher, edit tx: Tx, details: OfficeDetails) -> Created<OfficeView> {
  offices = dispatcher.offices()
  tx.insert(offices, details)  // A name that's taken gets 409, from the unique key.
  Created(row.required(tx.one<OfficeView>("select * from {offices} where name = {details.name}")))
}

pub fn update(
  dispatcher: Dispatcher,
  edit tx: Tx,
  id: Int,
  details: OfficeDetails,
  now: Stamp,
) -> Alteration {
  stored = error.found(tx.find<Editable>(dispatcher.offices(), id))
  tx.save(dispatcher.offices(), stored, Editable { id, details })

  hours = stored.details.hours
  if details.hours != hours {
    tx.insert(dispatcher.past_hours(), PastHoursRow { office_id: id, hours, until: now })
  }

  renamed = OfficeDetails { ..stored.details, name: details.name }
  if details == renamed { :name_at_most } else { :more_than_name }
}

data PastHoursRow is Row { office_id: Int, hours: Week, until: Stamp }

data Editable is Row { id: Int, details: OfficeDetails }

// Fails with 400 unless each of these ids, which came in a request's body, is an office's.
pub fn require_known(edit tx: Tx, ids: [Int]) {
  known = tx.all<Int>("select id from {access.offices()} where id = any({ids})")
  if ids.first_where(id => not known.has(id)) is some(id) {
    fail error.bad_request("There's no office {id}.", code: "unknown_office")
  }
}

// ## As the planner sees them

data OfficeRow is Row { id: Int, office: Office }

// Every office, with the hours that it has had from this time on.
pub fn all_with_hours_since(edit tx: Tx, since: Stamp) -> Map<Int, Office> {
  var known = Map.of(
    tx.all<OfficeRow>("select * from {access.offices()}"),
    stored => (stored.id, stored.office),
  )
  for past in tx.all<PastHoursRow>(
    "select * from {access.past_hours()} where until > {since} order by id"
  ) {
    known[past.office_id].past.push(PastHours { hours: past.hours, until: past.until.time })
  }

  known
}

// This can't count handling that began before now.
pub fn find_without_past_hours(edit tx: Tx, id: Int) -> Office {
  error.found(tx.find<OfficeRow>(access.offices(), id)).office
}
