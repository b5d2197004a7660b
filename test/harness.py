"""What the scripts share. `main` runs a scene on two copies of the built server and one database."""
import json
import os
import subprocess
import time
import urllib.error
import urllib.request
from contextlib import contextmanager
from datetime import datetime, timedelta, timezone

ADMIN = "a token that is only for this test"
PORTS = [int(os.environ["PORT"]), int(os.environ["PORT"]) + 1]
OFFICES = 100
START = datetime.now(timezone.utc).replace(microsecond=0)
opener = urllib.request.build_opener(urllib.request.ProxyHandler({}))


def call(method, path, body=None, token=ADMIN, copy=0):
    request = urllib.request.Request(
        f"http://127.0.0.1:{PORTS[copy]}{path}",
        data=None if body is None else json.dumps(body).encode(),
        headers={"authorization": f"Bearer {token}", "content-type": "application/json"},
        method=method,
    )
    try:
        with opener.open(request, timeout=150) as reply:
            return reply.status, reply.read()
    except urllib.error.HTTPError as refusal:
        return refusal.code, refusal.read()


def ok(*args, **options):
    status, body = call(*args, **options)
    assert status in (200, 201), (args[:2], status, body)
    return json.loads(body)


@contextmanager
def timed(name):
    began = time.monotonic()
    yield
    print(f"{name}: {time.monotonic() - began:.2f} s", flush=True)


def schedule(offices, hour, grams):
    stops = [
        {"office_id": office, "leaves_at": (START + timedelta(hours=hour + i)).isoformat()}
        for i, office in enumerate(offices)
    ]
    return {"bus": "KDA 123A", "allowance_grams": grams, "stops": stops}


def add_bus(offices, hour, grams):
    return ok("POST", "/departures", schedule(offices, hour, grams))["id"]


def add_office(name, has_storeroom):
    # Offices never close here, so that the result doesn't depend on when this runs.
    hours = {day: "00:00-24:00" for day in "mon tue wed thu fri sat sun".split()}
    office = {"name": name, "hours": hours, "handling_minutes": 20, "has_storeroom": has_storeroom}
    return ok("POST", "/offices", office)["id"]


def booked_grams(bus):
    return [stop["booked_grams"] for stop in ok("GET", f"/departures/{bus}/manifest")["stops"][:-1]]


def add_towns():
    for number in range(1, OFFICES + 1):
        add_office(f"Town {number}", number <= 5 or number % 2 == 0)


def add_clerk(office):
    account = ok("POST", "/accounts", {"name": "Amina", "role": "clerk", "office_id": office})
    return ok("POST", f"/accounts/{account['id']}/token")["token"]


def add_conductor():
    account = ok("POST", "/accounts", {"name": "Baraka", "role": "conductor"})
    return ok("POST", f"/accounts/{account['id']}/token")["token"]


def random_offices(rng):
    # Each bus goes through one of five hubs.
    offices = rng.sample(range(6, OFFICES + 1), 5)
    offices.insert(rng.randrange(6), rng.randint(1, 5))
    return offices


def wait_until_ready(copy):
    for _ in range(300):
        try:
            if call("GET", "/healthz", copy=copy)[0] == 200:
                return
        except OSError:
            pass
        time.sleep(0.1)
    raise SystemExit("the server didn't start")


def main(scene):
    with open("servers.log", "w") as log:
        servers = [
            subprocess.Popen(
                [os.environ["PROGRAM"]],
                env={**os.environ, "PORT": str(port), "ADMIN_TOKEN": ADMIN},
                stderr=log,
            )
            for port in PORTS
        ]
    try:
        for copy in range(len(PORTS)):
            wait_until_ready(copy)
        scene()
    except BaseException:
        print(*open("servers.log").readlines()[-10:], sep="")
        raise
    finally:
        for server in servers:
            server.kill()
            server.wait()
