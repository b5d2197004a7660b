// Random weeks of bookings, scans and changes, in which each route is compared with the model's.
import keys
import random { Rng }
import server/scenarios
import ./model_run { Run }
import ./network_model { Bus, Call, Plan, Ride }
import ./search_model { time_of }
import ./stations { admin, kisumu, mombasa, scan_off, scan_on, voi, with_server }

with scenarios
with Keys, keys.KeyChecks = stations.test_keys()

test "a parcel gets the earliest route, and is only refused if there's none" {
  set_time_limit(5m)
  seed = each(0..6)
  with_server(() => {
    var run = Run(seed)
    for _ in 0..20 { run.add_bus() }
    for _ in 0..40 {
      run.next_hour()
      for _ in 0..2 {
        if run.rng.below(5) == 0 { run.add_bus() } else { run.book() }
        run.expect_same_plans()
      }
    }

    for outcome in ["refused", "changes bus", "leaves in days"] { expect run.seen.has(outcome) }
  })
}

test "after any change, a plan stands or is the earliest, and a stranded parcel has no route" {
  set_time_limit(5m)
  seed = each(0..8)
  with_server(() => {
    var run = Run(seed)
    for _ in 0..20 { run.add_bus() }
    for _ in 0..60 {
      run.next_hour()
      for _ in 0..2 {
        match run.rng.below(20) {
          0 | 1 => run.add_bus()
          2..=7 => run.book()
          8..=10 => run.load()
          11 | 12 => run.unload()
          13 | 14 => run.break_down()
          15 | 16 => run.change_bus()
          17 => run.change_office()
          else => run.replan()
        }

        run.expect_same_plans()
      }
    }

    for outcome in ["stands", "rebooked", "stranded", "replanned aboard"] {
      expect run.seen.has(outcome)
    }
  })
}

test "whatever upsets parcels that are waiting for overdue buses, each may use only its own" {
  set_time_limit(5m)
  seed = each(0..4)
  with_server(() => {
    var run = Run(seed)
    run.open_all_hours(has_storeroom: id => id != mombasa or seed % 2 == 0)
    for _ in 0..10 {
      // Two slow buses go to Voi, and three go on to Kisumu. Nobody loads the parcels.
      for _ in 0..2 {
        (leaves, arrives) = (2 + run.rng.below(2), 5 + run.rng.below(3))
        run.add_direct_bus(mombasa, voi, leaves, arrives, allowance: 2)
      }

      for _ in 0..3 {
        (leaves, arrives) = (8 + run.rng.below(2), 10 + run.rng.below(3))
        run.add_direct_bus(voi, kisumu, leaves, arrives, allowance: 2)
      }

      run.next_hour()
      for _ in 0..3 { run.hand_in(mombasa, kisumu, grams: 1) }

      for _ in 0..8 {
        run.next_hour()
        match run.rng.below(12) {
          0..=2 => run.break_down()
          3..=5 => run.change_bus()
          6 => run.replan()
          7 => run.unload()
          else => {}
        }

        run.expect_same_plans()
      }

      for id, parcel in run.network.parcels {
        expect run.clerks[parcel.office - 1].post("/parcels/{id}/cancel", "").status() == 200
      }

      run.network.parcels.clear()
    }

    for outcome in ["rerouted by an overdue bus", "stranded"] { expect run.seen.has(outcome) }
  })
}

// It runs to and from Voi, where every route has to change. None goes to Kisumu until Wednesday.
fn random_shuttle(edit rng: Rng, leaves: Int) -> Bus {
  var calls = List<Call>(), arrives: Int = leaves, is_in_voi = rng.below(2) == 0
  for _ in 0..2 + rng.below(2) {
    office = if is_in_voi {
      voi
    } else {
      [1, 3, 4][rng.below(if leaves < 48 { 2 } else { 3 })]
    }

    calls.push(Call { office, arrives, leaves: arrives })
    arrives += 1 + rng.below(3)
    is_in_voi = not is_in_voi
  }

  Bus { calls, allowance: 100 }
}

// Makes each scan that a parcel's plan has at this hour. It has to keep just the rides that are
// ahead of it, and its time.
fn Run.follow_plan(edit self, id: Int) {
  plan = copy @network.parcels[id].plan
  for step, ride in plan.rides {
    (start, end) = (@network.start_of(ride), @network.end_of(ride))
    if start.leaves == @network.now {
      reply = scan_on(@conductor, id, ride.bus, start.office)
      @expect_shown(reply, Plan { ..plan, rides: plan.rides[step..] })
    }

    stays_aboard = plan.rides.get(step + 1) == Ride { ..ride, stop: ride.stop + 1 }
    if end.arrives == @network.now and not stays_aboard {
      onward = Plan { ..plan, rides: plan.rides[step + 1..] }
      @expect_shown(scan_off(@conductor, id, end.office), onward)
      if onward.rides.count(next => @network.start_of(next).office == end.office) > 1 {
        @seen.add("will be back")
      }
    }
  }
}

test "a parcel that's scanned on and off as planned is never rebooked, whatever its route" {
  set_time_limit(5m)
  seed = each(0..3)
  with_server(() => {
    // Mombasa and Voi have no storeroom, so some parcels are sent on just for the night.
    var run = Run(seed)
    run.open_all_hours(has_storeroom: id => id > voi)

    // Whatever the shuttles do, these four go from Mombasa to Kisumu, calling twice in Voi.
    for (office, destination, leaves) in [(1, 2, 7), (2, 3, 9), (3, 2, 51), (2, 4, 53)] {
      run.add_direct_bus(office, destination, leaves, arrives: leaves + 1, allowance: 100)
    }

    for day in 0..3 {
      for hour in 14..22 { run.add(random_shuttle(edit run.rng, 24 * day + hour)) }
    }

    for hour in 0..72 {
      run.next_hour()
      if hour is 0 | 5 {
        for (office, destination) in [(mombasa, kisumu), (voi, kisumu), (kisumu, mombasa)] {
          run.hand_in(office, destination, grams: 1)
        }
      }

      for id in run.network.parcels.keys() { run.follow_plan(id) }
      expect Clock.now().seconds() == time_of(run.network.now)
    }

    expect run.seen.has("will be back")
    expect admin().get("/rebookings").int_at("items.size") == 0
  })
}
