#!/usr/bin/env python3
"""Races clerks, on two copies of the built server, to correct a parcel on the largest departure."""
from concurrent.futures import ThreadPoolExecutor

from harness import (
    add_bus, add_clerk, add_conductor, add_office, add_towns, booked_grams, main, ok, timed,
)

HEAVIEST = 100_000_000


def correct_on_largest_bus():
    """100 parcels are booked along all of a bus's 100 stops, and the one that's aboard fills it."""
    yard, terminus = add_office("Yard", True), add_office("Terminus", True)
    offices = [yard, *range(100, 2, -1), terminus]
    bus = add_bus(offices, 1, HEAVIEST)
    clerk = add_clerk(yard)
    conductor = add_conductor()
    with timed("100 bookings of 99 stretches"):
        parcels = [
            ok("POST", "/parcels", {"grams": 1000, "destination_id": terminus}, clerk)["id"]
            for _ in range(100)
        ]
    path, loading = f"/parcels/{parcels[0]}", {"departure_id": bus, "office_id": yard}
    ok("POST", f"{path}/load", loading, conductor)
    relief = add_bus(offices, 1.25, 90_000)

    with timed("a correction that fits"):
        ok("POST", f"{path}/weight", {"grams": 2000}, clerk)
    assert booked_grams(bus) == [101_000] * 99

    def correct(number):
        return ok("POST", f"{path}/weight", {"grams": HEAVIEST}, clerk, copy=number % 2)["grams"]

    with timed("4 corrections at once that crowd out 99 parcels"), ThreadPoolExecutor(4) as pool:
        assert list(pool.map(correct, range(4))) == [HEAVIEST] * 4
    listed = ok("GET", f"/rebookings?destination_id={terminus}")["items"][::-1]
    assert [entry["parcel_id"] for entry in listed] == parcels[1:]
    assert [entry["collect_at"] is None for entry in listed] == [False] * 90 + [True] * 9
    assert booked_grams(bus) == [HEAVIEST] * 99 and booked_grams(relief) == [90_000] * 99


def scene():
    add_towns()
    correct_on_largest_bus()


if __name__ == "__main__":
    main(scene)
