#!/usr/bin/env python3
"""Runs the built server on the national timetable, entered for 15 days and then for a year.

It takes about three minutes, and needs psql, PORT, and an empty database in DATABASE_URL. PROGRAM
has to come from `stet build`, since a development build is too slow.
"""
import os
import random
import subprocess
import sys
import time
from datetime import timedelta
from pathlib import Path

sys.path.insert(0, str(Path(__file__).resolve().parent.parent / "test"))
from harness import (
    START, add_bus, add_clerk, add_office, add_towns, booked_grams, call, main, ok, random_offices,
    schedule, timed,
)
from largest_report import report_largest_bus


def add_days(days):
    # These go straight into the tables, since posting them one by one would take far longer.
    rng, rows = random.Random(days.start), []
    for bus in range(500 * days.start, 500 * days.stop):
        leaves = START + timedelta(seconds=rng.randrange(86_400 * days.start, 86_400 * days.stop))
        for position, office in enumerate(random_offices(rng)):
            at = (leaves + timedelta(hours=1 + position)).isoformat()
            rows.append(f"{1_000_000 + bus},{position},{office},{at},{at}\n")
    statements = f"""
        insert into departure (id, bus, allowance_grams)
        select 1000000 + bus, 'KDA 123A', 50000
        from generate_series({500 * days.start}, {500 * days.stop - 1}) bus;
        copy stop (departure_id, position, office_id, arrives_at, leaves_at)
        from stdin csv;\n{"".join(rows)}\\.
        analyze departure, stop;
        """
    psql = ["psql", "--quiet", "--set=ON_ERROR_STOP=1", os.environ["DATABASE_URL"]]
    subprocess.run(psql, input=statements, text=True, check=True)


def send(clerk, destination, count):
    for grams in range(1, count + 1):
        ok("POST", "/parcels", {"grams": grams, "destination_id": destination}, clerk)


def times(reply):
    return [entry["collect_at"] for entry in reply["rebooked"]]


def scene():
    add_towns()
    outpost = add_office("Outpost", True)
    clerk = add_clerk(outpost)
    add_bus([outpost, 1], 1, 300_000)

    def fill_ferry(town, next_hour):
        island = add_office(town, True)
        ferry = add_bus([1, island], 3, 300_000)
        send(clerk, island, 300)
        return island, ferry, add_bus([1, island], next_hour, 300_000)

    _, first, _ = fill_ferry("Mfangano", 24 * 365)
    lamu, second, _ = fill_ferry("Lamu", 24 * 365)
    _, third, last_ferry = fill_ferry("Rusinga", 334)

    add_days(range(0, 15))
    short = time_stranding("15 days", first)
    add_days(range(15, 365))
    assert time_stranding("a year", second) < 2 * short + 0.5

    with timed("a year: a breakdown that moves 300 parcels to the last bus that can be booked"):
        ok("POST", f"/departures/{third}/breakdown")
    assert booked_grams(third) == [0] and booked_grams(last_ferry) == [45_150]

    find_nothing(clerk, outpost, lamu)
    report_largest_bus()


def time_stranding(entered, ferry):
    began = time.monotonic()
    with timed(f"{entered}: a breakdown that strands 300 parcels, whose next ferry is on day 365"):
        assert times(ok("POST", f"/departures/{ferry}/breakdown")) == [None] * 300
    seconds = time.monotonic() - began
    assert ok("GET", f"/departures/{ferry}")["status"] == "broken_down"
    return seconds


def find_nothing(clerk, outpost, destination):
    """Has each other route that plans search in vain, and still give its answer."""
    with timed("a year: a booking with no route"):
        assert call("POST", "/parcels", {"grams": 1, "destination_id": destination}, clerk)[0] == 409
    with timed("a year: replanning 600 stranded parcels"):
        assert times(ok("POST", "/stranded/replan")) == []

    def booked_to(town):
        office = add_office(town, True)
        bus = add_bus([outpost, office], 3, 1)
        return office, bus, ok("POST", "/parcels", {"grams": 1, "destination_id": office}, clerk)["id"]

    _, bus, parcel = booked_to("Pate")
    assert times(ok("POST", f"/departures/{bus}/cancel")) == [None]
    assert times(ok("POST", f"/parcels/{parcel}/replan")) == []

    office, bus, _ = booked_to("Manda")
    assert times(ok("PUT", f"/departures/{bus}", schedule([outpost, office], 3, 0))) == [None]

    office, _, _ = booked_to("Wasini")
    closed = {"name": "Wasini", "hours": {}, "handling_minutes": 20, "has_storeroom": True}
    assert times(ok("PUT", f"/offices/{office}", closed)) == [None]

    _, _, parcel = booked_to("Funzi")
    astray = ok("POST", f"/parcels/{parcel}/unload", {"office_id": 1}, add_clerk(1))
    assert astray["status"] == "stranded"


main(scene)
