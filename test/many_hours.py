#!/usr/bin/env python3
"""Races dispatchers, on two copies of the built server, to change one office's hours over and over."""
from concurrent.futures import ThreadPoolExecutor
from datetime import date

from harness import add_bus, add_clerk, add_office, booked_grams, main, ok, timed

CHANGES = 500
DAYS = "mon tue wed thu fri sat sun".split()


def scene():
    """100 parcels wait at the office throughout, so each change rechecks them by all the earlier ones."""
    depot, town = add_office("Depot", True), add_office("Town", True)
    bus, clerk = add_bus([depot, town], 2, 100_000), add_clerk(depot)
    for _ in range(100):
        ok("POST", "/parcels", {"grams": 1000, "destination_id": town}, clerk)

    # Only a day that's well after the bus gets new hours, whenever this runs.
    later = DAYS[(date.today().weekday() + 4) % 7]

    def change(number):
        closes = f"{1 + number // 60:02}:{number % 60:02}"
        hours = {day: "00:00-24:00" for day in DAYS} | {later: f"00:00-{closes}"}
        office = {"name": "Depot", "hours": hours, "handling_minutes": 20, "has_storeroom": True}
        return ok("PUT", f"/offices/{depot}", office, copy=number % 2)["rebooked"]

    with timed(f"{CHANGES} changes of hours, 4 at a time"), ThreadPoolExecutor(4) as pool:
        assert list(pool.map(change, range(CHANGES))) == [[]] * CHANGES
    with timed("one more"):
        assert change(CHANGES) == []

    relief = add_bus([depot, town], 3, 100_000)
    with timed("a breakdown with those 100 parcels"):
        ok("POST", f"/departures/{bus}/breakdown")
    assert booked_grams(relief) == [100_000]


if __name__ == "__main__":
    main(scene)
