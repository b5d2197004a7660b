// Helpers for the scenes, which run the real server beside an empty database, on a simulated
// network and clock. A scene starts on Monday 1 March 2027, just after noon in Kenya.
import json { Json }
import keys { FakeKeys }
import server/db { Schema }
import server/scenarios { Reply, TestClient, as_user, wait }
import server/test_db
import ./database
import ./hours
import ./main as server

const admin_token: Str = "the admin's token for tests"

// The test database accepts any client, so its password is empty.
pub fn test_keys() -> FakeKeys {
  FakeKeys.with_keys([("DATABASE_URL", "".bytes), ("ADMIN_TOKEN", admin_token.bytes)])
}

pub fn with_server(scene: fn()) { test_db.run(server.main, database.Migrations.steps, scene) }

fn with_token(name: Str, token: Str) -> TestClient {
  as_user(name).with_header("authorization", "Bearer {token}")
}

pub fn admin() -> TestClient { with_token("admin", admin_token) }

pub fn add_worker(role: Str, office_id: Int? = none) -> TestClient {
  body = json.object().put("name", role).put("role", role).put("office_id", office_id).finish()
  id = admin().post("/accounts", body).int_at("id")
  with_token("{role}{id}", admin().post("/accounts/{id}/token", "").text_at("token"))
}

pub fn office_json(
  name: Str,
  has_storeroom: Bool,
  open: Str = "06:00-22:00",
  handling_minutes: Int = 30,
) -> Text {
  json.object()
    .put("name", name)
    .put("hours", hours.daily(open))
    .put("handling_minutes", handling_minutes)
    .put("has_storeroom", has_storeroom)
    .finish()
}

pub const mombasa = 1
pub const voi = 2
pub const nairobi = 3
pub const kisumu = 4

// Each is open from 06:00 to 22:00, and needs 30 minutes. All but Voi have storerooms.
pub fn add_offices(voi_has_storeroom: Bool = false) {
  for name in ["Mombasa", "Voi", "Nairobi", "Kisumu"] {
    expect admin().post("/offices", office_json(name, name != "Voi" or voi_has_storeroom)).status()
      == 201
  }
}

// Writes out a day of March and a time, such as "01 14:30".
pub fn stamp(at: Str) -> Text { "2027-03-{at.replace(" ", "T")}:00+03:00" }

pub fn wait_until(at: Str) { wait(Moment.from_seconds(hours.march(at)) - Clock.now()) }

data Call is Json { office_id: Int, leaves_at: Text }

pub fn bus_json(allowance_grams: Int, stops: [(Int, Str)]) -> Text {
  json.object()
    .put("bus", "KDA 123A")
    .put("allowance_grams", allowance_grams)
    .put("stops", stops.map(((office_id, at)) => Call { office_id, leaves_at: stamp(at) }))
    .finish()
}

pub fn add_bus(allowance_grams: Int, stops: [(Int, Str)]) -> Int {
  admin().post("/departures", bus_json(allowance_grams, stops)).int_at("id")
}

pub fn send(clerk: TestClient, grams: Int, destination_id: Int) -> Reply {
  clerk.post(
    "/parcels",
    json.object().put("grams", grams).put("destination_id", destination_id).finish(),
  )
}

// The grams that are booked on each of a bus's stretches, straight from the database.
pub fn held(departure_id: Int) -> List<Int> {
  rows = test_db.rows("""
    select coalesce(sum(grams), 0) from stop left join booking using (departure_id, position)
    where departure_id = {departure_id} group by position order by position
    """)
  rows[..rows.size - 1].map(row => row[0]?.to_int() else panic("not a sum"))
}

pub fn scan_on(conductor: TestClient, parcel_id: Int, departure_id: Int, office_id: Int) -> Reply {
  body = json.object().put("departure_id", departure_id).put("office_id", office_id).finish()
  conductor.post("/parcels/{parcel_id}/load", body)
}

pub fn scan_off(worker: TestClient, parcel_id: Int, office_id: Int) -> Reply {
  worker.post("/parcels/{parcel_id}/unload", json.object().put("office_id", office_id).finish())
}

pub fn break_down(bus: Int) -> Reply { admin().post("/departures/{bus}/breakdown", "") }

pub fn report_left(worker: TestClient, bus: Int, stop: Int) -> Reply {
  worker.post("/departures/{bus}/left", json.object().put("stop", stop).finish())
}

pub fn correct(clerk: TestClient, parcel_id: Int, grams: Int) -> Reply {
  clerk.post("/parcels/{parcel_id}/weight", json.object().put("grams", grams).finish())
}

// The change was taken, and rebooked nothing.
pub fn is_quiet(reply: Reply) -> Bool {
  reply.status() == 200 and reply.json_at("rebooked") == "[]"
}

pub fn is_refused(reply: Reply, code: Str) -> Bool {
  reply.status() == 409 and reply.text_at("code") == code
}
