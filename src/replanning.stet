// Replans several parcels at once, and keeps count of the space that they take and give back.

import ./journeys { Journey, Plan }
import ./kenyan_time { Time }
import ./timetable { Room, Timetable, fits }

// The parcels that are already aboard a bus weigh more than it's allowed.
pub data Overloaded {}

// Returns the journeys with their new plans. `room` is what's free while they hold their old ones.
//
// A plan stands if it still keeps the rules and its promise. Those are settled first, so that a
// parcel that has to move never takes the space of one that doesn't. The rest get the earliest
// route, in the order given.
pub fn rebook(
  timetable: Timetable,
  edit room: Room,
  before: [Journey],
  now: Time,
) -> List<Journey> {
  require room.size == timetable.stretches.size

  claim if succeeds { result.size == before.size and is_within_allowance(room) }

  // Every gram of the old plans is given back, and only the new plans' are taken.
  claim if succeeds { is_accounted_for(old room, before, room, result) }

  var after = copy before
  for i in 0..before.size {
    invariant is_accounted_for(old room, before, room, after)

    release(edit room, edit after, i)
    reserve(edit room, edit after, i, before[i].stranded(timetable))
  }

  if room.any(free_grams => free_grams < 0) { fail Overloaded {} }

  for i in 0..before.size {
    // From here on, a plan is only reserved if it fits, so no stretch goes back over its allowance.
    invariant is_accounted_for(old room, before, room, after) and is_within_allowance(room)

    held = copy after[i]
    release(edit room, edit after, i)
    plan = before[i].confirmed(timetable, room, now) else held.plan
    reserve(edit room, edit after, i, plan)
  }

  move_parcels(timetable, edit room, before, edit after, now)
  after
}

// Gives the earliest route to each parcel whose plan doesn't keep its promise. One that moves may
// free space that another had found full, and that one then searches again. From the second round
// on a parcel only moves to be collected sooner, so the rounds come to an end.
fn move_parcels(
  timetable: Timetable,
  edit room: Room,
  before: [Journey],
  edit after: List<Journey>,
  now: Time,
) {
  has_to_move = List.filled_by(before.size, i => not after[i].plan.keeps_promise_of(before[i].plan))
  var is_due = copy has_to_move, is_first_round = true
  while is_due.has(true) {
    for i, journey in before {
      if not is_due[i] { continue }
      held = copy after[i].plan
      release(edit room, edit after, i)
      found = journey.replanned(timetable, room, now) else journey.stranded(timetable)
      plan = if is_first_round or found.is_sooner_than(held) { found } else { held }
      reserve(edit room, edit after, i, plan)

      given_up = held.route.filter(index => not plan.route.has(index))
      if given_up.map(index => room[index] - journey.grams).min() is some(was_free) {
        for other in 0..before.size {
          if has_to_move[other] and before[other].grams > was_free { is_due[other] = true }
        }
      }

      is_due[i] = false
    }

    is_first_round = false
  }
}

// Gives back all the space that a journey holds.
fn release(edit room: Room, edit journeys: List<Journey>, i: Size) {
  claim is_accounted_for(old room, old journeys, room, journeys)
  claim journeys[i].plan.route.is_empty()
  claim if is_within_allowance(old room) {
    is_within_allowance(room) and fits(room, (old journeys)[i].plan.route, journeys[i].grams)
  }

  adjust(edit room, journeys[i].plan.route, journeys[i].grams)
  journeys[i].plan = Plan { route: [], collect_at: none }
}

fn reserve(edit room: Room, edit journeys: List<Journey>, i: Size, plan: Plan) {
  proved require i < journeys.size and journeys[i].plan.route.is_empty()

  claim is_accounted_for(old room, old journeys, room, journeys)
  claim journeys[i].plan == plan
  claim if is_within_allowance(old room) and fits(old room, plan.route, journeys[i].grams) {
    is_within_allowance(room)
  }

  adjust(edit room, plan.route, -journeys[i].grams)
  journeys[i].plan = plan
}

fn adjust(edit room: Room, route: [Size], grams: Int) {
  claim room.size == (old room).size and every index in route { index < room.size }
  claim every index in 0..room.size {
    room[index] == (old room)[index] + grams_on(index, route, grams)
  }

  for step, next in route {
    if not route[..step].has(next) { room[next] += grams }
  }
}

// ## The rules, as the claims state them

spec fn grams_on(index: Int, route: [Size], grams: Int) -> Int {
  if route.has(index) { grams } else { 0 }
}

spec fn is_within_allowance(room: [Int]) -> Bool {
  every free_grams in room { free_grams >= 0 }
}

// The parcels weigh the same, and on each stretch, so does what they hold together with what's
// free.
spec fn is_accounted_for(
  old_room: [Int],
  before: [Journey],
  room: [Int],
  after: [Journey],
) -> Bool {
  room.size == old_room.size
    and after.size == before.size
    and (every i in 0..after.size { after[i].grams == before[i].grams })
    and every index in 0..room.size {
      room[index] + held_on(index, after) == old_room[index] + held_on(index, before)
    }
}

spec fn held_on(index: Int, journeys: [Journey]) -> Int {
  journeys.sum(journey => grams_on(index, journey.plan.route, journey.grams))
}
