// Helpers for scenes that happen on Tuesday 2 March, whose times are written as "06:55".
import server/scenarios { Reply }
import ./stations {
  add_bus, add_offices, add_worker, admin, kisumu, mombasa, nairobi, scan_off, scan_on, send, stamp,
  wait_until,
}

pub fn at(time: Str) -> Text { stamp("02 {time}") }

pub fn wait_for(time: Str) { wait_until("02 {time}") }

// A time on Tuesday as its hours and minutes. Any other, or a null, stays as JSON.
pub fn clock(shown: Str) -> Text { shown.trim_prefix(`"2027-03-02T`).trim_suffix(`:00+03:00"`) }

pub fn add_direct_bus(
  from: Int,
  leaves: Str,
  to: Int,
  arrives: Str,
  allowance_grams: Int = 50_000,
) -> Int {
  add_bus(allowance_grams, [(from, "02 {leaves}"), (to, "02 {arrives}")])
}

pub fn book(grams: Int = 4500, from: Int = mombasa, to: Int = kisumu) -> Int {
  send(add_worker("clerk", from), grams, to).int_at("id")
}

pub fn load(parcel: Int, time: Str = "06:55", bus: Int = 1, office: Int = mombasa) {
  wait_for(time)
  expect scan_on(add_worker("conductor"), parcel, bus, office).status() == 200
}

pub fn unload(parcel: Int, time: Str, office: Int) {
  wait_for(time)
  expect scan_off(add_worker("conductor"), parcel, office).status() == 200
}

pub fn buses_of(parcel: Int) -> List<Int> { buses_in(admin().get("/parcels/{parcel}")) }

fn buses_in(shown: Reply) -> List<Int> {
  List.filled_by(shown.int_at("legs.size"), leg => shown.int_at("legs.{leg}.departure_id"))
}

// A parcel's weight, status, buses and collection time.
pub fn summary(parcel: Int) -> Text {
  shown = admin().get("/parcels/{parcel}")
  (grams, status) = (shown.int_at("grams"), shown.text_at("status"))
  "{grams} {status} {buses_in(shown)} {clock(shown.json_at("collect_at"))}"
}

// A rebooking's parcel, cause, and old and new times.
fn entry(reply: Reply, path: Str) -> Text {
  (parcel, cause) = (reply.int_at("{path}.parcel_id"), reply.text_at("{path}.cause"))
  was = clock(reply.json_at("{path}.was_collect_at"))
  "{parcel} {cause} {was} {clock(reply.json_at("{path}.collect_at"))}"
}

// Every rebooking so far, oldest first.
pub fn listed() -> List<Text> {
  shown = admin().get("/rebookings")
  List.filled_by(shown.int_at("items.size"), i => entry(shown, "items.{i}")).reversed()
}

// The rebookings in the reply to a change to a bus. They have to be the newest that are listed for
// that bus, too.
pub fn rebooked(reply: Reply, bus: Int = 1) -> List<Text> {
  expect reply.status() == 200
  (size, saved) = (reply.int_at("rebooked.size"), admin().get("/rebookings?departure_id={bus}"))
  List.filled_by(size, i => {
    expect reply.json_at("rebooked.{i}") == saved.json_at("items.{size - 1 - i}")
    entry(reply, "rebooked.{i}")
  })
}

// ## A scene to start from

pub const nairobi_bus = 1
pub const kisumu_bus = 2
pub const late_kisumu_bus = 3

// Adds the offices, a bus from Mombasa to Nairobi, and one from there to Kisumu. The late bus to
// Kisumu runs on this day of March, if on any.
pub fn add_tuesdays_buses(late_bus_day: Str? = "02") {
  add_offices()
  _ = add_direct_bus(mombasa, "07:00", nairobi, "13:00")
  _ = add_direct_bus(nairobi, "14:00", kisumu, "19:00")
  if late_bus_day is some(day) {
    _ = add_bus(50_000, [(nairobi, "{day} 16:00"), (kisumu, "{day} 21:00")])
  }
}

// Returns the id of a parcel of 4,500 grams that's booked at 06:00.
pub fn book_in_mombasa(destination_id: Int) -> Int {
  wait_for("06:00")
  book(to: destination_id)
}

// Adds the offices and the three buses, and returns the id of a parcel of 4,500 grams that has just
// been loaded onto the Nairobi bus. If it's for Kisumu, it's promised for 19:30.
pub fn load_in_mombasa(destination_id: Int) -> Int {
  add_tuesdays_buses()
  parcel = book_in_mombasa(destination_id)
  load(parcel)
  parcel
}
