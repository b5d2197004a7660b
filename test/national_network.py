#!/usr/bin/env python3
"""Runs two copies of the built server on one database, with a national timetable.

It races clerks for one bus, breaks down a full bus, and sends the largest departure. It prints how
long each part took. Set DAYS for a longer timetable, of 500 departures a day.
"""
import os
import random
from concurrent.futures import ThreadPoolExecutor

from harness import (
    add_bus, add_clerk, add_office, add_towns, booked_grams, call, main, ok, random_offices,
    schedule, timed,
)

DAYS = int(os.environ.get("DAYS", 3))
LAST_HOUR = min(24 * DAYS, 330)  # A bus that leaves then is still soon enough to book.


def add_timetable():
    rng = random.Random(1)
    add_towns()
    for _ in range(500 * DAYS):
        add_bus(random_offices(rng), rng.uniform(1, 24 * DAYS), 50_000)


def scene():
    with timed(f"{500 * DAYS} departures"):
        add_timetable()
    with timed("the largest departure"):
        assert booked_grams(add_bus(range(1, 101), 1, 100_000_000)) == [0] * 99

    outpost, island = add_office("Outpost", True), add_office("Island", True)
    clerk = add_clerk(outpost)
    feeder = add_bus([outpost, 1], 1, 300_000)

    def send(number):
        parcel = {"grams": 1000, "destination_id": 2 + number % 50 * 2}
        return call("POST", "/parcels", parcel, clerk, copy=number % 2)[0]

    with timed("320 bookings, 16 at a time, for 300 places"), ThreadPoolExecutor(16) as pool:
        statuses = sorted(pool.map(send, range(320)))
    assert statuses == [201] * 300 + [409] * 20, statuses
    assert booked_grams(feeder) == [300_000]

    relief = add_bus([outpost, 2], 3, 250_000)
    with timed("a search that finds nothing"):
        assert call("POST", "/parcels", {"grams": 1, "destination_id": island}, clerk)[0] == 409

    with timed("a breakdown with 300 parcels"):
        rebooked = ok("POST", f"/departures/{feeder}/breakdown", copy=1)["rebooked"]
    assert [entry["collect_at"] is None for entry in rebooked] == [False] * 250 + [True] * 50
    assert booked_grams(feeder) == [0] and booked_grams(relief) == [250_000]

    # Each parcel can reach every office but the one that it's for.
    last_feeder, ferry = add_bus([outpost, 1], 1, 300_000), add_bus([1, island], 3, 300_000)
    for grams in range(1, 201):
        ok("POST", "/parcels", {"grams": grams, "destination_id": island}, clerk)
    with timed("a breakdown that strands 200 parcels"):
        rebooked = ok("POST", f"/departures/{ferry}/breakdown")["rebooked"]
    assert [entry["collect_at"] for entry in rebooked] == [None] * 200
    assert booked_grams(last_feeder) == [0]

    with timed("replanning 250 stranded parcels"):
        assert len(ok("POST", "/stranded/replan")["rebooked"]) == 50
    assert booked_grams(last_feeder) == [50_000]

    # The slowest case: buses with room still go there, so each parcel needs a whole search.
    last_bus = add_bus([1, island], LAST_HOUR, 20_100)
    with timed("replanning 200 parcels onto the last bus that can be booked"):
        assert len(ok("POST", "/stranded/replan")["rebooked"]) == 200

    # Each gives up space on a full bus, which mustn't send all the others to search again.
    spare = add_bus([1, island], LAST_HOUR + 1, 20_100)
    with timed("a delay that moves those 200 to another bus"):
        ok("PUT", f"/departures/{last_bus}", schedule([1, island], LAST_HOUR + 2, 20_100))
    assert booked_grams(last_bus) == [0] and booked_grams(spare) == [20_100]

    closed = {"name": "Island", "hours": {}, "handling_minutes": 20, "has_storeroom": True}
    with timed("closing those parcels' destination"):
        rebooked = ok("PUT", f"/offices/{island}", closed)["rebooked"]
    assert [entry["collect_at"] for entry in rebooked] == [None] * 200


if __name__ == "__main__":
    main(scene)
