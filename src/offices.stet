// The routes for offices and their hours.

import error
import json { Json }
import sql { Row }
import server/db { Page, Tx }
import server/http { Created, SignedIn }
import server/owned
import server/row
import server/row_ids { Id }
import server/verbs { Verbs }
import ./access { Dispatcher, Offices }
import ./hours { Minutes, Week }
import ./kenyan_time { Stamp }

pub fn add_routes(edit router: http.Router<Text>) {
  router.read("GET /offices", list_offices)
  router.change("POST /offices", add_office)
}

type Name = Text where it.char_count() <= 100 and not it.is_blank()

pub data OfficeDetails is Json, Row {
  name: Name,
  hours: Week,
  handling_minutes: Minutes,
  has_storeroom: Bool,
}

data OfficeView is Json, Row {
  id: Id<Offices>,
  name: Text,
  hours: Week,
  handling_minutes: Minutes,
  has_storeroom: Bool,
}

fn list_offices(_: SignedIn<Text>, paging: owned.Wanted<100>) -> Page<OfficeView> {
  db.page<OfficeView>(access.offices(), "id", paging.page())
}

fn add_office(dispatcher: Dispatcher, edit tx: Tx, details: OfficeDetails) -> Created<OfficeView> {
  offices = dispatcher.offices()
  tx.insert(offices, details)  // A name that's taken gets 409, from the unique key.
  Created(row.required(tx.one<OfficeView>("select * from {offices} where name = {details.name}")))
}

// Returns whether this alters more than the name.
pub fn update(
  dispatcher: Dispatcher,
  edit tx: Tx,
  id: Int,
  details: OfficeDetails,
  now: Stamp,
) -> Bool {
  stored = error.found(tx.find<Editable>(dispatcher.offices(), id))
  tx.save(dispatcher.offices(), stored, Editable { id, details })

  hours = stored.details.hours
  if details.hours != hours {
    tx.insert(dispatcher.past_hours(), PastHoursRow { office_id: id, hours, until: now })
  }

  details != OfficeDetails { ..stored.details, name: details.name }
}

pub data PastHoursRow is Row { office_id: Int, hours: Week, until: Stamp }

data Editable is Row { id: Int, details: OfficeDetails }

// Fails with 400 unless each of these ids, which came in a request's body, is an office's.
pub fn require_known(edit tx: Tx, ids: [Int]) {
  known = tx.all<Int>("select id from {access.offices()} where id = any({ids})")
  if ids.first_where(id => not known.has(id)) is some(id) {
    fail error.bad_request("There's no office {id}.", code: "unknown_office")
  }
}
