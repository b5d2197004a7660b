// Replans several parcels at once, and keeps count of the space that they take and give back.

import ./journeys { Journey, Plan, deadline }
import ./kenyan_time { Time }
import ./timetable { Room, Timetable, fits }

// The parcels that are already aboard a bus weigh more than it's allowed.
pub data Overloaded {}

// Returns the journeys with their new plans. `room` is what's free while they hold their old ones.
//
// A plan stands if it still keeps the rules and its promise. Those are settled first, so that a
// parcel that has to move never takes the space of one that doesn't. The rest get the earliest
// route, in the order given, which may be their old one at a later time.
pub fn rebook(
  timetable: Timetable,
  edit room: Room,
  before: [Journey],
  now: Time,
) -> List<Journey> {
  require room.size == timetable.stretches.size

  claim terminates
  claim if succeeds { result.size == before.size and is_within_allowance(room) }

  // Every gram of the old plans is given back, and only the new plans' are taken.
  claim if succeeds { is_accounted_for(old room, before, room, result) }

  // It's only refused if what's aboard doesn't fit.
  claim fails == any index in 0..(old room).size {
    (old room)[index] + held_on(index, before) < aboard_on(index, timetable, before)
  }

  // Each parcel keeps its own route and promise, or else has the earliest in the room that's left.
  claim if succeeds {
    every i, journey in before {
      journey.stands_by(result[i].plan, timetable, now)
        or (journey.is_given(result[i].plan, timetable, now)
          and journey.has_none_sooner(result[i].plan, timetable, room, now))
    }
  }

  // No parcel is promised for over 14 days ahead, except by the route that it was already promised.
  claim if succeeds {
    every i, journey in before {
      if result[i].plan.collect_at is some(at) and at > deadline(now) {
        journey.promised_at() is not none and result[i].plan.route == journey.plan.route
      }
    }
  }

  // No parcel is moved from a plan that's still good, unless one of its stretches is overbooked.
  claim if succeeds {
    every i, journey in before {
      if journey.is_on_time(timetable, now) and fits(old room, journey.plan.route, 0) {
        journey.stands_by(result[i].plan, timetable, now)
      }
    }
  }

  // Nor does any end up stranded, or later than if it had been left on its promised route.
  claim if succeeds {
    every i, journey in before {
      if fits(old room, journey.plan.route, 0) {
        journey.is_no_worse_off(result[i].plan, timetable, now)
      }
    }
  }

  var after = copy before
  keep_space_aboard(timetable, edit room, before, edit after)
  if room.any(free_grams => free_grams < 0) { fail Overloaded {} }
  confirm_plans(timetable, edit room, before, edit after, now, proof_only(old room))
  move_parcels(timetable, edit room, before, edit after, now)
  after
}

// Shares out the room on overbooked stretches. What's aboard stays, and then each parcel in turn
// keeps its plan if that still fits. This returns the journeys, with the others stranded. It goes
// by weight alone, so it neither rechecks a plan nor searches for one. The heavier parcel can't
// count on the room that others give up in making way for it.
pub fn share_room(timetable: Timetable, edit room: Room, before: [Journey]) -> List<Journey> {
  require room.size == timetable.stretches.size
  require before.last()?.standing == :heavier

  claim if succeeds {
    is_within_allowance(room) and is_accounted_for(old room, before, room, result)
  }

  // It's only refused if what's aboard doesn't fit.
  claim fails == any index in 0..(old room).size {
    (old room)[index] + held_on(index, before) < aboard_on(index, timetable, before)
  }

  // Each parcel keeps its whole plan, or else just the bus that it's in, since its route is full.
  claim if succeeds {
    every i, journey in before {
      result[i].plan == journey.plan
        or (journey.is_stranded_by(result[i].plan, timetable)
          and (not journey.has_room(result[i].plan, room, journey.plan.route)
            or (i == before.size - 1
              and not fits(old room, journey.plan.route[journey.leg_size(timetable)..], 0))))
    }
  }

  // No parcel loses its plan unless one of its own stretches is overbooked.
  claim if succeeds {
    every i, journey in before {
      if fits(old room, journey.plan.route, 0) { result[i].plan == journey.plan }
    }
  }

  // Nor does one lose it to the last parcel, except on the bus that that's in.
  claim if succeeds {
    every i in 0..before.size - 1 {
      if fits_ahead_of_last(timetable, old room, before, before[i].plan.route) {
        result[i].plan == before[i].plan
      }
    }
  }

  // The last parcel only keeps a bus that it has yet to board if it fits beside all that was there.
  claim if succeeds and before.last() is some(last) {
    every index in result[before.size - 1].plan.route[last.leg_size(timetable)..] {
      (old room)[index] >= 0
    }
  }

  is_last_in_the_way = before.last() is some(heavier)
    and heavier.plan.route[heavier.stretches_aboard(timetable)..].any(index => room[index] < 0)

  var after = copy before
  keep_space_aboard(timetable, edit room, before, edit after)
  if room.any(free_grams => free_grams < 0) { fail Overloaded {} }

  for i, journey in before {
    invariant is_accounted_for(old room, before, room, after) and is_within_allowance(room)
    invariant every k in i..before.size { before[k].is_stranded_by(after[k].plan, timetable) }
    invariant every k in 0..i {
      after[k].plan == before[k].plan
        or (before[k].is_stranded_by(after[k].plan, timetable)
          and (not before[k].has_room(after[k].plan, room, before[k].plan.route)
            or (k == before.size - 1 and is_last_in_the_way)))
    }

    invariant every k in 0..min(i, before.size - 1) {
      if fits_ahead_of_last(timetable, old room, before, before[k].plan.route) {
        after[k].plan == before[k].plan
      }
    }

    if i == before.size - 1 and is_last_in_the_way { break }
    held = copy after[i].plan
    release(edit room, edit after, i)
    proof own_space_is_free(old room, before, room, after, i)
    proof if i < before.size - 1 {
      last_has_made_way(timetable, old room, before, room, after, i)
    }

    has_room = journey.plan.route.all(index => journey.grams <= room[index])
    reserve(edit room, edit after, i, if has_room { journey.plan } else { held })
  }

  after
}

// Gives back all space but that which parcels are riding in.
fn keep_space_aboard(
  timetable: Timetable,
  edit room: Room,
  before: [Journey],
  edit after: List<Journey>,
) {
  proved require after == before

  claim is_accounted_for(old room, before, room, after)
  claim every i, journey in before { journey.is_stranded_by(after[i].plan, timetable) }
  claim every index in 0..room.size { held_on(index, after) == aboard_on(index, timetable, before) }

  for i, journey in before {
    invariant is_accounted_for(old room, before, room, after)
    invariant every done in 0..i { before[done].is_stranded_by(after[done].plan, timetable) }

    release(edit room, edit after, i)
    reserve(edit room, edit after, i, journey.stranded(timetable))
  }
}

// Puts each parcel that holds its space back on its old route, if that keeps the rules and has
// room. `first_room` is what was free before any space was given back.
fn confirm_plans(
  timetable: Timetable,
  edit room: Room,
  before: [Journey],
  edit after: List<Journey>,
  now: Time,
  first_room: ProofOnly<Room>,
) {
  proved require is_accounted_for(first_room, before, room, after) and is_within_allowance(room)
  proved require every i, journey in before { journey.is_stranded_by(after[i].plan, timetable) }

  claim is_accounted_for(first_room, before, room, after) and is_within_allowance(room)
  claim every i, journey in before { journey.is_held_by(after[i].plan, timetable, now) }

  // A heavier parcel holds none of its later buses while others make way for it.
  claim every i, journey in before {
    if journey.standing is :heavier { journey.is_stranded_by(after[i].plan, timetable) }
  }

  claim every i, journey in before {
    if journey.is_on_time(timetable, now) and fits(first_room, journey.plan.route, 0) {
      journey.stands_by(after[i].plan, timetable, now)
    }
  }

  claim every i, journey in before {
    if fits(first_room, journey.plan.route, 0) {
      journey.is_no_worse_off(after[i].plan, timetable, now)
    }
  }

  for i, journey in before {
    invariant is_accounted_for(first_room, before, room, after) and is_within_allowance(room)
    invariant every k in 0..before.size { before[k].is_held_by(after[k].plan, timetable, now) }

    invariant every k in 0..i {
      if fits(first_room, before[k].plan.route, 0) {
        before[k].is_no_worse_off(after[k].plan, timetable, now)
      }
    }

    if not journey.standing.holds_space { continue }
    held = copy after[i].plan
    release(edit room, edit after, i)
    proof own_space_is_free(first_room, before, room, after, i)
    reserve(edit room, edit after, i, journey.confirmed(timetable, room, now) else held)
  }
}

// Gives the earliest route to each parcel whose plan doesn't keep its promise. One that moves may
// free space that another had found full, and that one then searches again. From the second round
// on a parcel only moves to be collected sooner, so the rounds come to an end.
fn move_parcels(
  timetable: Timetable,
  edit room: Room,
  before: [Journey],
  edit after: List<Journey>,
  now: Time,
) {
  proved require is_within_allowance(room) and are_same_weights(before, after)
  proved require every i, journey in before { journey.is_held_by(after[i].plan, timetable, now) }

  claim is_accounted_for(old room, old after, room, after) and is_within_allowance(room)
  claim every i, journey in before {
    if journey.stands_by((old after)[i].plan, timetable, now) {
      after[i].plan == (old after)[i].plan
    } else {
      journey.is_given(after[i].plan, timetable, now)
        and journey.has_none_sooner(after[i].plan, timetable, room, now)
    }
  }

  claim are_no_later(before, old after, after)

  has_to_move = List.filled_by(before.size, i => not after[i].plan.keeps_promise_of(before[i]))
  var is_due = copy has_to_move, is_first_round = true
  while is_due.has(true) {
    invariant are_no_later(before, old after, after)

    // A parcel that has had a turn still has its earliest route, or else is due for another.
    invariant every k in 0..before.size {
      if is_first_round or not has_to_move[k] {
        after[k].plan == (old after)[k].plan and is_due[k] == has_to_move[k]
      } else {
        before[k].is_given(after[k].plan, timetable, now)
          and (is_due[k] or before[k].has_none_sooner(after[k].plan, timetable, room, now))
      }
    }

    decreases (
      if is_first_round { 1 } else { 0 },
      lateness(after),
      if is_due.has(true) { 1 } else { 0 },
    )

    spec was_late = lateness(after)
    for i, journey in before {
      invariant is_accounted_for(old room, old after, room, after) and is_within_allowance(room)
      invariant is_first_round
        or lateness(after) < was_late
        or (lateness(after) == was_late and every k in 0..i { not is_due[k] })
      invariant every k in 0..before.size {
        if (is_first_round and k >= i) or not has_to_move[k] {
          after[k].plan == (old after)[k].plan and is_due[k] == has_to_move[k]
        } else {
          before[k].is_given(after[k].plan, timetable, now)
            and (is_due[k] or before[k].has_none_sooner(after[k].plan, timetable, room, now))
        }
      }

      if not is_due[i] { continue }
      tightest = search_for_one(timetable, edit room, journey, edit after, i, now, is_first_round)

      if tightest is some(was_free) { mark_heavier(edit is_due, has_to_move, before, was_free) }
      is_due[i] = false
    }

    is_first_round = false
  }
}

// Gives another turn to each parcel that has to move and weighs more than this.
fn mark_heavier(edit is_due: List<Bool>, has_to_move: [Bool], journeys: [Journey], grams: Int) {
  proved require has_to_move.size == is_due.size and journeys.size == is_due.size

  claim is_due.size == (old is_due).size
  claim every i in 0..is_due.size {
    is_due[i] == ((old is_due)[i] or (has_to_move[i] and journeys[i].grams > grams))
  }

  for i, journey in journeys {
    if has_to_move[i] and journey.grams > grams { is_due[i] = true }
  }
}

// Searches for one parcel. If it gives up space, this returns the fewest grams that were free on
// any stretch of that.
fn search_for_one(
  timetable: Timetable,
  edit room: Room,
  journey: Journey,
  edit after: List<Journey>,
  i: Size,
  now: Time,
  is_first_round: Bool,
) -> Int? {
  proved require is_within_allowance(room) and i < after.size and after[i].grams == journey.grams
  proved require if is_first_round {
    journey.is_held_by(after[i].plan, timetable, now)
  } else {
    journey.is_given(after[i].plan, timetable, now)
  }

  claim is_accounted_for(old room, old after, room, after) and is_within_allowance(room)
  claim every k in 0..after.size { k == i or after[k].plan == (old after)[k].plan }
  claim journey.is_given(after[i].plan, timetable, now)
  claim journey.has_none_sooner(after[i].plan, timetable, room, now)
  claim journey.promised_at() is none or not (old after)[i].plan.is_sooner_than(after[i].plan)
  claim every index in 0..room.size {
    room[index] <= (old room)[index] or (result is some(was_free) and was_free <= (old room)[index])
  }

  claim is_first_round
    or lateness(after) < lateness(old after)
    or (after[i].plan == (old after)[i].plan and result is none)

  held = copy after[i].plan
  release(edit room, edit after, i)
  var found = journey.replanned(timetable, room, now) else journey.stranded(timetable)

  // The promised route may be too overdue, or too far off, for the search to find.
  if journey.promise() is not none
      and journey.confirmed(timetable, room, now) is some(own)
      and own.is_sooner_than(found) {
    found = own
  }

  plan = if is_first_round or found.is_sooner_than(held) { found } else { held }
  reserve(edit room, edit after, i, plan)

  given_up = held.route.filter(index => not plan.route.has(index))
  given_up.map(index => room[index] - journey.grams).min()
}

// Gives back all the space that a journey holds.
fn release(edit room: Room, edit journeys: List<Journey>, i: Size) {
  claim is_accounted_for(old room, old journeys, room, journeys)
  claim journeys[i].plan.route.is_empty()
  claim every k in 0..journeys.size { k == i or journeys[k].plan == (old journeys)[k].plan }
  claim every index in 0..room.size {
    room[index]
      == (old room)[index] + grams_on(index, (old journeys)[i].plan.route, journeys[i].grams)
  }

  claim if is_within_allowance(old room) {
    is_within_allowance(room) and fits(room, (old journeys)[i].plan.route, journeys[i].grams)
  }

  adjust(edit room, journeys[i].plan.route, journeys[i].grams)
  journeys[i].plan = Plan { route: [], collect_at: none }
}

fn reserve(edit room: Room, edit journeys: List<Journey>, i: Size, plan: Plan) {
  proved require i < journeys.size and journeys[i].plan.route.is_empty()

  claim is_accounted_for(old room, old journeys, room, journeys)
  claim journeys[i].plan == plan
  claim every k in 0..journeys.size { k == i or journeys[k].plan == (old journeys)[k].plan }
  claim every index in 0..room.size {
    room[index] == (old room)[index] - grams_on(index, plan.route, journeys[i].grams)
  }

  claim if is_within_allowance(old room) and fits(old room, plan.route, journeys[i].grams) {
    is_within_allowance(room)
  }

  adjust(edit room, plan.route, -journeys[i].grams)
  journeys[i].plan = plan
}

fn adjust(edit room: Room, route: [Size], grams: Int) {
  claim room.size == (old room).size and every index in route { index < room.size }
  claim every index in 0..room.size {
    room[index] == (old room)[index] + grams_on(index, route, grams)
  }

  for step, next in route {
    if not route[..step].has(next) { room[next] += grams }
  }
}

// ## The rules, as the claims state them

spec fn grams_on(index: Int, route: [Size], grams: Int) -> Int {
  if route.has(index) { grams } else { 0 }
}

spec fn is_within_allowance(room: [Int]) -> Bool {
  every free_grams in room { free_grams >= 0 }
}

// The parcels weigh the same, and on each stretch, so does what they hold together with what's
// free.
spec fn is_accounted_for(
  old_room: [Int],
  before: [Journey],
  room: [Int],
  after: [Journey],
) -> Bool {
  room.size == old_room.size and are_same_weights(before, after) and every index in 0..room.size {
    room[index] + held_on(index, after) == old_room[index] + held_on(index, before)
  }
}

spec fn held_on(index: Int, journeys: [Journey]) -> Int {
  journeys.sum(journey => grams_on(index, journey.plan.route, journey.grams))
}

spec fn are_same_weights(before: [Journey], after: [Journey]) -> Bool {
  after.size == before.size and every i in 0..after.size { after[i].grams == before[i].grams }
}

// No parcel that was promised a time has a later plan than it held.
spec fn are_no_later(promised: [Journey], held: [Journey], after: [Journey]) -> Bool {
  held.size == promised.size and after.size == promised.size and every i in 0..after.size {
    if promised[i].promised_at() is not none and held[i].plan.collect_at is some(at) {
      after[i].plan.is_ready_by(at)
    }
  }
}

spec fn aboard_on(index: Int, timetable: Timetable, journeys: [Journey]) -> Int {
  journeys.sum(
    journey => grams_on(index, journey.plan.route[..journey.leg_size(timetable)], journey.grams)
  )
}

// None of the route's stretches would be overbooked if the last parcel held only the bus that it's
// in.
spec fn fits_ahead_of_last(
  timetable: Timetable,
  room: [Int],
  journeys: [Journey],
  route: [Size],
) -> Bool {
  journeys.last() is some(last) and every index in route {
    room.get(index) is some(free_grams)
      and free_grams + grams_on(index, last.plan.route, last.grams)
        >= grams_on(index, last.plan.route[..last.leg_size(timetable)], last.grams)
  }
}

// This falls whenever a parcel can be collected sooner. A stranded one is later than any time.
spec fn lateness(journeys: [Journey]) -> Int {
  claim result >= 0

  journeys.sum(
    journey => (if journey.plan.collect_at is some(at) { at } else { Int.max_value() + 1 })
      - Int.min_value()
  )
}

// While no parcel holds more than it did, one that has released its space can have it back.
proof fn own_space_is_free(
  old_room: [Int],
  before: [Journey],
  room: [Int],
  after: [Journey],
  i: Int,
) {
  require is_accounted_for(old_room, before, room, after), 0 <= i < after.size
  require after[i].plan.route.is_empty()
  require every k in 0..after.size { after[k].plan.route.is_prefix_of(before[k].plan.route) }

  claim if fits(old_room, before[i].plan.route, 0) {
    fits(room, before[i].plan.route, before[i].grams)
  }
}

// Until the last parcel has had its turn, the space that it gave back is free for the others too.
proof fn last_has_made_way(
  timetable: Timetable,
  old_room: [Int],
  before: [Journey],
  room: [Int],
  after: [Journey],
  i: Int,
) {
  require is_accounted_for(old_room, before, room, after), 0 <= i < after.size - 1
  require after[i].plan.route.is_empty()
  require before[before.size - 1].is_stranded_by(after[before.size - 1].plan, timetable)
  require every k in 0..after.size { after[k].plan.route.is_prefix_of(before[k].plan.route) }

  claim if fits_ahead_of_last(timetable, old_room, before, before[i].plan.route) {
    fits(room, before[i].plan.route, before[i].grams)
  }
}
