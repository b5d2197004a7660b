// Random corrections of weight, whose effects are compared with the model's.
import keys
import server/scenarios
import server/test_db
import ./model_run { Run, random_stopping_bus }
import ./network_model { Bus, Parcel, Ride }
import ./stations { admin, correct, kisumu, mombasa, scan_off, voi, with_server }

with scenarios
with Keys, keys.KeyChecks = stations.test_keys()

// Hands in a parcel that's likely to share a bus with one that's aboard.
fn Run.book_companion(edit self) {
  id = @rng.choice(@parcels_where(parcel => parcel.bus is not none)) else return @book()
  Parcel { office, destination, .. } = @network.parcels[id]
  if office == destination { return }
  @hand_in(office, destination, grams: 1)
}

fn listed_causes() -> List<Text> {
  rows = test_db.rows("select parcel_id || ' ' || cause from rebooking order by id")
  rows.map(row => copy (row[0] else panic("neither is null")))
}

// It's in a bus that another parcel has yet to board.
fn Run.has_follower(self, parcel: Parcel) -> Bool {
  rides = parcel.rides_aboard()
  @network.parcels.any((_, other) => {
    other.bus != parcel.bus and other.plan.rides.any(ride => rides.has(ride))
  })
}

// A clerk where it was handed in corrects a parcel. By chance alone, few would crowd out another.
fn Run.correct(edit self) {
  followed = @parcels_where(parcel => @has_follower(parcel))
  ids = if followed.is_empty() or @rng.below(3) == 0 { @network.parcels.keys() } else { followed }
  id = @rng.choice(ids) else return
  @correct_to(id, 1 + @rng.below(5))
}

fn Run.correct_to(edit self, id: Int, grams: Int) {
  (shown, was_listed) = (admin().get("/parcels/{id}"), listed_causes())
  reply = correct(@clerks[shown.int_at("origin_id") - 1], id, grams)

  var network = copy @network
  crowded = network.reweigh(id, grams) else {
    expect reply.text_at("code") == "already_aboard"
    expect admin().get("/parcels/{id}").body == shown.body
    @seen.add("overloaded")
    return
  }

  expect reply.int_at("grams") == grams and reply.json_at("scans") == shown.json_at("scans")
  before = copy @network.parcels
  @network = network
  @review(crowded)
  @expect_shown(reply, @network.parcels[id].plan)

  // No other parcel would be sooner if this one had only the bus that it's in.
  var spared = copy @network
  spared.parcels[id].plan.rides = before[id].rides_aboard()
  for other in crowded.filter(parcel => parcel != id) {
    plan = @network.parcels[other].plan
    for rival in spared.possible_plans(before[other], holds: plan.rides) {
      expect plan.collect_at is not none and spared.rank(plan).0 <= spared.rank(rival).0
    }

    if crowded.has(id) and plan.rides.last() == before[id].plan.rides.last() {
      @seen.add("another keeps its connection")
    }
  }

  moved = crowded.sorted().filter(parcel => @network.parcels[parcel].plan != before[parcel].plan)
  expect listed_causes() == was_listed + moved.map(parcel => "{parcel} weight_change")
  for parcel in moved {
    @seen.add(if parcel == id { "moves itself" } else { "moves another" })
  }
}

test "among any other changes, a correction moves just the parcels that it should, to the earliest routes" {
  set_time_limit(5m)
  seed = each(0..4)
  with_server(() => {
    var run = Run(seed)
    run.open_all_hours(has_storeroom: id => id != voi or seed % 2 == 0)

    // Whatever else happens, a parcel in the hold crowds out one that's waiting.
    run.next_hour()
    run.add_direct_bus(mombasa, voi, leaves: 2, arrives: 3, allowance: 2)
    for _ in 0..2 { run.hand_in(mombasa, voi, grams: 1) }
    run.load_onto(1, Ride { bus: 1, stop: 0 })
    run.correct_to(1, 2)
    run.expect_same_plans()

    for hour in 0..50 {
      run.next_hour()
      if run.rng.below(2) == 0 {
        run.add(Bus { ..random_stopping_bus(edit run.rng, run.network.now), allowance: 4 })
      }

      for _ in 0..3 {
        match run.rng.below(24) {
          0 | 1 => run.book()
          2..=4 => run.book_short_hop()
          5..=7 => run.book_companion()
          8..=11 => run.load()
          12..=18 => run.correct()
          19 => run.report()
          20 => run.unload()
          21 => run.change_bus()
          22 => run.replan()
          else => run.break_down()
        }

        run.expect_same_plans()
      }

      if hour % 8 == 0 { run.cancel_stranded() }
    }

    for outcome in ["moves itself", "moves another", "rebooked", "stranded", "overloaded"] {
      expect run.seen.has(outcome)
    }
  })
}

test "on crowded connections, a heavier parcel only gets the room that the others leave" {
  set_time_limit(5m)
  seed = each(0..3)
  with_server(() => {
    var run = Run(seed)
    run.open_all_hours(has_storeroom: _ => true)
    for _ in 0..12 {
      // Two buses go to Voi, and two go on to Kisumu.
      for _ in 0..9 { run.next_hour() }
      for (office, destination, hour) in [(mombasa, voi, 2), (voi, kisumu, 6)] {
        for later in 0..2 {
          (allowance, leaves) = (3 + run.rng.below(3), hour + run.rng.below(2))
          run.add_direct_bus(office, destination, leaves, arrives: hour + 2 + later, allowance)
        }
      }

      for _ in 0..4 {
        office = if run.rng.below(4) == 0 { voi } else { mombasa }
        run.hand_in(office, kisumu, grams: 1)
        run.expect_same_plans()
      }

      ids = run.network.parcels.keys()
      id = ids[run.rng.below(ids.size)]
      run.load_onto(id, run.network.parcels[id].plan.rides[0])
      run.correct_to(id, 2 + run.rng.below(4))
      run.expect_same_plans()

      for parcel in ids {
        expect scan_off(run.conductor, parcel, kisumu).status() == 200
      }

      run.network.parcels.clear()
    }

    expect run.seen.has("another keeps its connection")
  })
}
