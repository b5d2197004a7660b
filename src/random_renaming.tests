// Random changes to names and offices, which may only recheck the parcels that the model does.
import keys
import server/scenarios
import ./model_run { Run, random_stopping_bus }
import ./search_model { Station }
import ./stations { with_server }

with scenarios
with Keys, keys.KeyChecks = stations.test_keys()

// Nothing is scanned off, so parcels are soon overdue, and would move if they were rechecked.
test "a new name rechecks no parcel, and a change to an office only those that depend on it" {
  set_time_limit(5m)
  seed = each(0..3)
  with_server(() => {
    var run = Run(seed)
    run.open_all_hours(has_storeroom: _ => true)
    for _ in 0..40 {
      run.next_hour()
      if run.rng.below(2) == 0 { run.add(random_stopping_bus(edit run.rng, run.network.now)) }
      for _ in 0..3 {
        match run.rng.below(10) {
          0..=2 => run.book()
          3..=5 => run.load()
          6 => run.rename_bus()
          else => run.change_station(1 + run.rng.below(4), Station {
            open_hours: List.filled(7, (0, 24)),
            handling_hours: run.rng.below(2),
            has_storeroom: true,
          })
        }

        run.expect_same_plans()
      }
    }

    for outcome in ["stands", "replanned aboard"] { expect run.seen.has(outcome) }
  })
}
