#!/usr/bin/env python3
"""Races conductors, on two copies of the built server, to report the largest departure."""
from concurrent.futures import ThreadPoolExecutor
from datetime import datetime, timedelta, timezone

from harness import (
    add_bus, add_clerk, add_conductor, add_office, add_towns, booked_grams, main, ok, schedule, timed,
)


def report_largest_bus():
    """A bus with 100 stops leaves the 99th, and nothing that it took on has been scanned off."""
    depot, halt = add_office("Depot", True), add_office("Halt", True)
    offices = [depot, halt, *range(100, 2, -1)]
    bus = add_bus(offices, 1, 300_000)
    clerk = add_clerk(depot)
    conductor = add_conductor()
    for number in range(300):
        parcel = ok("POST", "/parcels", {"grams": 1000, "destination_id": halt}, clerk)["id"]
        if number < 250:
            loading = {"departure_id": bus, "office_id": depot}
            ok("POST", f"/parcels/{parcel}/load", loading, conductor)

    # The clock can't be moved, so the bus is made to call at every stop in about 25 minutes.
    soon = schedule(offices, 1, 300_000)
    first = datetime.now(timezone.utc).replace(microsecond=0) + timedelta(minutes=25)
    for position, stop in enumerate(soon["stops"]):
        stop["leaves_at"] = (first + timedelta(seconds=position)).isoformat()
    ok("PUT", f"/departures/{bus}", soon)

    def report(number):
        return ok("POST", f"/departures/{bus}/left", {"stop": 98}, conductor, copy=number % 2)

    with timed("4 reports at once that carry 250 parcels past 98 stops"), ThreadPoolExecutor(4) as pool:
        causes = [entry["cause"] for reply in pool.map(report, range(4)) for entry in reply["rebooked"]]
    assert causes == ["carried_past"] * 250 + ["missed_bus"] * 50, causes
    assert booked_grams(bus) == [250_000] * 99

    with timed("scanning one of those off"):
        found = ok("POST", f"/parcels/{parcel - 50}/unload", {"office_id": halt}, conductor)
    assert found["status"] == "arrived" and booked_grams(bus) == [249_000] * 99


def scene():
    add_towns()
    report_largest_bus()


if __name__ == "__main__":
    main(scene)
