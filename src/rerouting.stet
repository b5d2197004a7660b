// Runs the planner on stored parcels, with as little of the timetable as settles their plans.

import error
import server/db { Tx }
import ./access { Worker }
import ./bookings
import ./hours { Office }
import ./journeys { deadline }
import ./kenyan_time { Stamp, Time }
import ./look_ahead { are_settled, look_aheads }
import ./offices
import ./plan_store { Change, ParcelRow }
import ./replanning
import ./standings { Standings }

// Checks these parcels' plans, and replaces each that's missing, breaks a rule or has become later.
pub fn rebook(worker: Worker, edit tx: Tx, standings: Standings, now: Time) -> List<Change> {
  parcels = plan_store.load_parcels(edit tx, standings)
  first_scan = parcels.map(parcel => parcel.scanned_at.time).min() else return []
  known = offices.all_with_hours_since(edit tx, Stamp { time: first_scan })
  traveling = parcels.filter(parcel => not parcel.has_arrived())
  var changes = reroute(worker, edit tx, known, traveling, standings, now)
  changes.sort_by(change => change.parcel.id)

  // A parcel that has arrived only has its handling left.
  for parcel in parcels.filter(parcel => parcel.has_arrived()) {
    ready_at = known[parcel.destination_id].ready_ignoring_storeroom(parcel.scanned_at.time)
    collect_at = ready_at.map(time => Stamp { time })
    if collect_at == parcel.collect_at { continue }
    bookings.set_status(worker, edit tx, parcel.id, :arrived, collect_at)
    changes.push(Change { parcel, collect_at })
  }

  changes
}

fn reroute(
  worker: Worker,
  edit tx: Tx,
  known: Map<Int, Office>,
  parcels: [ParcelRow],
  standings: Standings,
  now: Time,
) -> List<Change> {
  // However far ahead the timetable is entered, only 14 days of it are asked for.
  claim before plan_store.load_stretches(_, _, from, to) {
    from.time == now and to.time <= deadline(now)
  }

  // What's saved is the planner's latest answer. It had either every bus up to the deadline, or
  // enough of them to settle those plans.
  claim before plan_store.save(_, _, _, _, _, saved) {
    last replanning.rebook(_, _, given, planned_at) returned planned
      and planned == saved
      and planned_at == now
      and last plan_store.load_stretches(_, _, from, to) returned _
      and from.time == now
      and (to.time == deadline(now)
        or (last are_settled(promised, checked, horizon) returned true
          and promised == given
          and checked == saved
          and horizon == to.time))
  }

  for attempt, seconds in look_aheads {
    horizon = now + seconds
    var input = plan_store.load_input(edit tx, known, parcels, standings, now, horizon)
    after = replanning.rebook(
      input.timetable,
      edit input.room,
      input.journeys,
      now,
    ) catch replanning.Overloaded(_) {
      fail already_aboard(standings)
    }

    if attempt == look_aheads.size - 1 or are_settled(input.journeys, after, horizon) {
      return plan_store.save(worker, edit tx, input.timetable, parcels, input.journeys, after)
    }
  }

  panic("the last attempt is always saved")
}

// What's aboard a bus fitted before this request. So a parcel in it has become heavier or been
// carried on, or else its allowance has been cut.
pub fn already_aboard(standings: Standings) -> error.Error {
  message: error.Sentence = if standings.values().has(:heavier) {
    "At that weight, what's aboard its bus is over the allowance."
  } else if standings.values().has(:carried_past) {
    "With the parcels that weren't scanned off, the bus is over its allowance."
  } else {
    "More than that is already aboard."
  }

  error.conflict(message, code: "already_aboard")
}
