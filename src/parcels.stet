// A parcel's own record, which every route that handles one begins with.

import error
import json { Json }
import sql { Row }
import server/db { Tx }
import server/row_ids { Id }
import ./access { Parcels }
import ./kenyan_time { Stamp }

pub type Grams = Int where 1 <= it <= 100_000_000

pub type Status = booked | stranded | arrived | collected | canceled
pub Status is Json
pub Status is Row

pub data Parcel is Row {
  id: Id<Parcels>,
  grams: Int,
  origin_id: Int,
  destination_id: Int,
  status: Status,
  collect_at: Stamp?,
  is_provisional: Bool,  // It was last scanned onto a bus that has since been withdrawn.
}

pub Parcel is Json { writes_null = true }

pub fn find(edit tx: Tx, id: Int) -> Parcel { error.found(tx.find<Parcel>(access.parcels(), id)) }

pub fn find_with_status(edit tx: Tx, id: Int, allowed: [Status]) -> Parcel {
  parcel = find(edit tx, id)
  if not allowed.has(parcel.status) {
    fail error.conflict("The parcel's status is {parcel.status}.", code: "wrong_status")
  }

  parcel
}

// It hasn't been collected or canceled.
pub fn find_in_care(edit tx: Tx, id: Int) -> Parcel {
  find_with_status(edit tx, id, [:booked, :stranded, :arrived])
}
