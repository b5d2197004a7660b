// Random reports that buses have left, whose effects are compared with the model's.
import keys
import server/scenarios
import ./model_run { Run, random_stopping_bus }
import ./network_model { Bus, Call, Ride }
import ./stations { mombasa, voi, with_server }

with scenarios
with Keys, keys.KeyChecks = stations.test_keys()

test "among any other changes, a report moves just the parcels that it should, to the earliest routes" {
  set_time_limit(5m)
  seed = each(0..6)
  with_server(() => {
    var run = Run(seed)
    run.open_all_hours(has_storeroom: id => id != voi or seed % 2 == 0)

    // By chance alone, few reports would overload a bus. This one leaves Voi with a full load
    // aboard for each of its two stretches.
    calls = List.filled_by(3, i => Call { office: 1 + i, arrives: 15 + 2 * i, leaves: 15 + 2 * i })
    run.add(Bus { calls, allowance: 2 })
    run.next_hour()
    for office in [mombasa, voi] {
      run.hand_in(office, office + 1, grams: 2)
      run.load_onto(office, Ride { bus: 1, stop: office - 1 })
    }

    for _ in 0..3 { run.next_hour() }
    run.report_stop(1, 1)

    for hour in 0..70 {
      run.next_hour()
      if run.rng.below(3) == 0 { run.add(random_stopping_bus(edit run.rng, run.network.now)) }
      for _ in 0..3 {
        match run.rng.below(24) {
          0 | 1 => run.book()
          2..=6 => run.book_short_hop()
          7..=14 => run.load()
          15..=18 => run.report()
          19 | 20 => run.unload()
          21 => run.change_bus()
          22 => run.replan()
          else => run.break_down()
        }

        run.expect_same_plans()
      }

      if hour % 8 == 0 { run.cancel_stranded() }
    }

    for outcome in ["missed_bus", "carried_past", "departure_change", "overloaded"] {
      expect run.seen.has(outcome)
    }
  })
}

// Each slow bus first leaves hours late. Its stops are then reported at random, between changes to
// its times.
test "whatever reports and dispatchers have done to a bus's times, it's reported by those last given" {
  set_time_limit(5m)
  seed = each(0..3)
  with_server(() => {
    var run = Run(seed)
    run.open_all_hours(has_storeroom: _ => true)
    for _ in 0..5 {
      start = run.network.now + 3
      calls = List.filled_by(5, i => {
        Call { office: 1 + i % 4, arrives: start + 2 * i, leaves: start + 2 * i }
      })

      run.add(Bus { calls, allowance: 4 })
      bus = run.network.buses.keys().max() else panic("one was just added")
      run.next_hour()
      for office in 1..=3 {
        run.hand_in(office, 4, grams: 1)
        run.expect_same_plans()
      }

      run.load()
      for _ in 0..4 + run.rng.below(3) { run.next_hour() }
      run.report_stop(bus, 0)
      run.expect_same_plans()
      for _ in 0..6 {
        run.next_hour()
        if run.rng.below(3) == 0 { run.change_bus() }
        run.expect_same_plans()
        run.report_stop(bus, 1 + run.rng.below(3))
        run.expect_same_plans()
      }
    }

    expect run.seen.has("made up time")
  })
}
