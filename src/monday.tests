// The scene that most tests start from, on the afternoon of Monday 1 March.
import ./stations { add_bus, add_offices, add_worker, kisumu, mombasa, nairobi, send, voi }

pub const coast_bus = 1
pub const lake_bus = 2
pub const late_lake_bus = 3

// Adds the offices and three buses, and returns the id of a parcel of 1,000 grams from Mombasa to
// Kisumu. It changes from the coast bus to the lake bus in Nairobi, and is promised for 19:30.
pub fn book_across_kenya() -> Int {
  add_offices()
  _ = add_bus(5000, [(mombasa, "01 13:00"), (voi, "01 14:00"), (nairobi, "01 15:00")])
  _ = add_bus(5000, [(nairobi, "01 16:00"), (kisumu, "01 19:00")])
  _ = add_bus(1500, [(nairobi, "01 18:00"), (kisumu, "01 21:00")])
  send(add_worker("clerk", mombasa), 1000, kisumu).int_at("id")
}
