// Why a parcel is in a rebooking, and how much of its old plan it can therefore count on.

// - `ordinary`: it's new, or has been scanned, or something that its plan relies on has changed.
// - `lost_bus`: one of its buses has been withdrawn, so its route has a gap.
// - `replan_asked`: a dispatcher wants a search, even if its plan would stand.
// - `carried_past`: its route is now just a longer ride on the bus that it wasn't scanned off.
// - `heavier`: its weight has been corrected, and others mustn't lose their places to that.
//
// Without `keeps_promise` it needs a new route, which only `may_await_bus` lets begin with an
// overdue bus. Until its turn, `holds_space` reserves its old route for it, if that still connects.
pub table Standing | keeps_promise: Bool | may_await_bus: Bool | holds_space: Bool | goes_last: Bool
    | is_always_listed: Bool {
  ordinary     | true  | true  | true  | false | false
  lost_bus     | false | true  | true  | false | true
  replan_asked | false | false | true  | false | false
  carried_past | false | true  | true  | false | true
  heavier      | false | true  | false | true  | false
}

// The parcels in one rebooking, by their ids.
pub type Standings = Map<Int, Standing>

pub fn Standing.for_all(self, parcel_ids: [Int]) -> Standings {
  Map.of(parcel_ids, id => (id, self))
}
