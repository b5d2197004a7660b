// Who is calling, and which tables they may change. Everyone who is signed in works for the same
// service, so they may all read its offices, buses and parcels.

import error
import json { Json }
import keys
import sql { Row }
import server/auth
import server/db { Tx }
import server/http { SignedIn, Staff }
import server/row
import server/row_ids
import server/tables
import server/verbs

// ## Callers

// The library knows a role by its number, and takes the last for its `Staff`.
pub type Role = clerk | conductor | dispatcher | admin
pub Role is Json
pub Role is Row

// The first migration adds this account. Its only token is ADMIN_TOKEN.
pub const admin_id = 1

data TokenOwner is Row { id: Int, role: Role }

// The admin's token is a setting. Every other is stored, as its hash.
pub fn sign_in(request: http.SignInRequest, admin_token: keys.Key) -> auth.SignIn<Text> {
  proof = auth.verify_key("ADMIN_TOKEN", request.bearer(), admin_token) catch e {
    return auth.key_unavailable(e)
  }

  if proof is not none {
    return auth.by_proof_lookup(proof, _ => :found("{admin_id}", Int(Role.admin)))
  }

  auth.by_hash(request.bearer(), hash => {
    owner = Accounts.whole().find_by_token<TokenOwner>("token_hash", hash) else return :unknown
    :found("{owner.id}", Int(owner.role))
  })
}

// Someone who is making a change, and whose turn it is. Changes take turns across all copies of the
// server, so what one has read is still true when it commits. Apart from the accounts, a table can
// only be written by way of a Worker, so a handler can't leave out the lock.
pub check Worker { pub readonly id: Int, role: Role, office_id: Int? }

data Account is Row { id: Int, role: Role, office_id: Int? }

fn admit_and_lock(by: SignedIn<Text>, edit tx: Tx, roles: [Role]) -> Worker {
  if not roles.any(role => Int(role) == by.role) { fail error.forbidden() }
  _ = row.required(tx.one<Int>("select id from {Turn.rows()} for update"))
  id = by.id.to_int() else panic("sign_in gives an account's id")
  account = row.required(tx.find<Account>(Accounts.rows(), id))
  Worker { id, role: account.role, office_id: account.office_id }
}

// The admin may dispatch too.
pub check Dispatcher { pub readonly worker: Worker }

pub Dispatcher is verbs.Caller<Text> {
  checks = ["dispatcher"]
  fn admit(take by: SignedIn<Text>, _given: (), edit tx: Tx) -> Dispatcher {
    Dispatcher { worker: admit_and_lock(by, edit tx, [:dispatcher, :admin]) }
  }
}

pub check Clerk { pub readonly worker: Worker, pub readonly office_id: Int }

pub Clerk is verbs.Caller<Text> {
  checks = ["clerk"]
  fn admit(take by: SignedIn<Text>, _given: (), edit tx: Tx) -> Clerk {
    worker = admit_and_lock(by, edit tx, [:clerk])
    office_id = worker.office_id else panic("a constraint gives every clerk an office")
    Clerk { worker, office_id }
  }
}

pub check Conductor { pub readonly worker: Worker }

pub Conductor is verbs.Caller<Text> {
  checks = ["conductor"]
  fn admit(take by: SignedIn<Text>, _given: (), edit tx: Tx) -> Conductor {
    Conductor { worker: admit_and_lock(by, edit tx, [:conductor]) }
  }
}

pub check Unloader { worker: Worker }

pub Unloader is verbs.Caller<Text> {
  checks = ["clerk or conductor"]
  fn admit(take by: SignedIn<Text>, _given: (), edit tx: Tx) -> Unloader {
    Unloader { worker: admit_and_lock(by, edit tx, [:clerk, :conductor]) }
  }
}

// A conductor scans a parcel in at any office, and a clerk only at their own.
pub fn Unloader.at(self, office_id: Int) -> read Worker {
  if @worker.role != :conductor and @worker.office_id != office_id { fail error.forbidden() }
  @worker
}

// Someone who is reporting that a bus has left a stop.
pub check Reporter { pub readonly worker: Worker }

pub Reporter is verbs.Caller<Text> {
  checks = ["conductor or dispatcher"]
  fn admit(take by: SignedIn<Text>, _given: (), edit tx: Tx) -> Reporter {
    Reporter { worker: admit_and_lock(by, edit tx, [:conductor, :dispatcher, :admin]) }
  }
}

// ## Tables

pub type Writable<T> = sql.Writable<T, sql.Everyone>

// Its one row is the lock that changes take turns by.
type Turn {}
Turn is tables.Shared { name = "turn" }

pub type Accounts {}
Accounts is tables.Shared { name = "account" }

pub fn accounts(_: Staff<Text>) -> Writable<Accounts> { Accounts.rows() }

pub type Offices {}
Offices is tables.Shared { name = "office" }

pub Offices is row_ids.Table {
  Key = Int
  fn column() -> row_ids.Column { Offices.whole().ids_in("id") }
}

pub fn offices() -> sql.Rows<Offices> { Offices.rows().read_only() }
pub fn Dispatcher.offices(self) -> Writable<Offices> { Offices.rows() }

pub type PastHours {}
PastHours is tables.Shared { name = "past_hours" }

pub fn past_hours() -> sql.Rows<PastHours> { PastHours.rows().read_only() }
pub fn Dispatcher.past_hours(self) -> Writable<PastHours> { PastHours.rows() }

pub type Departures {}
Departures is tables.Shared { name = "departure" }

pub Departures is row_ids.Table {
  Key = Int
  fn column() -> row_ids.Column { Departures.whole().ids_in("id") }
}

pub fn departures() -> sql.Rows<Departures> { Departures.rows().read_only() }
pub fn Dispatcher.departures(self) -> Writable<Departures> { Departures.rows() }

pub type Stops {}
Stops is tables.Shared { name = "stop" }

pub fn stops() -> sql.Rows<Stops> { Stops.rows().read_only() }
pub fn Dispatcher.stops(self) -> Writable<Stops> { Stops.rows() }
pub fn Reporter.stops(self) -> Writable<Stops> { Stops.rows() }

pub type Parcels {}
Parcels is tables.Shared { name = "parcel" }

pub Parcels is row_ids.Table {
  Key = Int
  fn column() -> row_ids.Column { Parcels.whole().ids_in("id") }
}

pub fn parcels() -> sql.Rows<Parcels> { Parcels.rows().read_only() }
pub fn Worker.parcels(self) -> Writable<Parcels> { Parcels.rows() }

pub type Scans {}
Scans is tables.Shared { name = "scan" }

pub fn scans() -> sql.Rows<Scans> { Scans.rows().read_only() }
pub fn Worker.scans(self) -> Writable<Scans> { Scans.rows() }

pub type Bookings {}
Bookings is tables.Shared { name = "booking" }

pub fn bookings() -> sql.Rows<Bookings> { Bookings.rows().read_only() }
pub fn Worker.bookings(self) -> Writable<Bookings> { Bookings.rows() }

pub type Rebookings {}
Rebookings is tables.Shared { name = "rebooking" }

pub fn rebookings() -> sql.Rows<Rebookings> { Rebookings.rows().read_only() }
pub fn Worker.rebookings(self) -> Writable<Rebookings> { Rebookings.rows() }
