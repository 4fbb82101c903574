#!/usr/bin/env python3
"""Runs the built server at full size: the largest check-in, revision and cancellation, a blackout of half a region, a kill and a frost."""
import http.client
import json
import os
import subprocess
import threading
import time
from collections import Counter
from concurrent.futures import ThreadPoolExecutor
from contextlib import contextmanager

FRIDGES = int(os.environ.get("FRIDGES", 200))
BATCHES_PER_FRIDGE = 50
MOST_BATCHES = 1000
MOST_READINGS = 1000
REVISED_BATCHES = 10_000

connections = threading.local()


def call(token, method, path, body=None, expected=(200, 201, 204)):
    if not hasattr(connections, "mine"):
        connections.mine = http.client.HTTPConnection("127.0.0.1", int(os.environ["PORT"]), timeout=60)
    headers = {"content-type": "application/json"}
    if token:
        headers["authorization"] = f"Bearer {token}"
    connections.mine.request(method, path, None if body is None else json.dumps(body), headers)
    response = connections.mine.getresponse()
    reply = response.read()
    assert response.status in expected, (method, path, response.status, reply[:300])
    return json.loads(reply) if reply else None


@contextmanager
def running_server():
    """The server is killed afterward, so the next one has only what was really saved."""
    settings = {**os.environ, "ADMIN_NAME": "admin", "ADMIN_PASSWORD": "admin password"}
    with open("server.log", "a") as log:
        server = subprocess.Popen([os.environ["PROGRAM"]], env=settings, stdout=subprocess.PIPE, stderr=log)
    try:
        assert server.stdout.readline(), "the server didn't start"
        yield
    finally:
        server.kill()
        server.wait()
        vars(connections).clear()


@contextmanager
def timed(what):
    start = time.monotonic()
    yield
    print(f"{what}: {time.monotonic() - start:.2f} s")


def count_items(path, cursor=""):
    """A page of large items may be shorter than its limit."""
    page = call(nurse, "GET", f"{path}?limit=1000&from={cursor}")
    return len(page["items"]) + (count_items(path, page["next"]) if page["next"] else 0)


def log_in(name):
    return call(None, "POST", "/login", {"name": name, "password": f"{name} password"})["token"]


def hire(role):
    code = call(admin, "POST", "/staff", {"name": role, "role": role})["code"]
    call(None, "POST", "/join", {"code": code, "password": f"{role} password"})
    return log_in(role)


def add_fridge(number, capacity):
    place = {"name": f"Clinic {number}", "latitude": 40 + number % 37 / 20, "longitude": -number % 41 / 20}
    clinic = call(admin, "POST", "/clinics", place)["id"]
    fridge = call(admin, "POST", "/fridges", {"name": "Nevera", "clinic": clinic, "capacity": capacity})["id"]
    return fridge, call(admin, "POST", f"/fridges/{fridge}/key", {})["key"]


def check_in(key, readings, expected=(200,)):
    sent = [{"at": time.strftime("%FT%TZ", time.gmtime(at)), "celsius": celsius} for at, celsius in readings]
    return call(key, "POST", "/check-in", {"readings": sent}, expected)


def deliver(fridge, number, expected=(201,), of=None):
    delivery = {"product": of or product, "lot_code": f"{of or product}-{number}", "fridge": fridge, "doses": 10}
    return call(nurse, "POST", "/deliveries", {**delivery, "exposure_seconds": number * 60}, expected)


def try_largest_check_in():
    fridge, key = add_fridge(0, 1_000_000_000)
    settings = {"limits": chilled, "reading_interval_seconds": 1, "max_gap_seconds": 3600}
    call(pharmacist, "PUT", f"/fridges/{fridge}/settings", settings)
    check_in(key, [(time.time() - 2000, 5)])
    for number in range(MOST_BATCHES):
        deliver(fridge, number)
    assert deliver(fridge, 0, expected=(409,))["error"] == "too_many_batches"

    now = time.time()
    readings = [(now - age, 5 + age % 2 * 7) for age in range(MOST_READINGS + 1)]
    check_in(key, readings, expected=(400,))
    with timed("the largest check-in"):
        stock = check_in(key, readings[:MOST_READINGS])["stock"]
    assert [flag["status"] for flag in stock] == ["usable"] * MOST_BATCHES
    assert count_items(f"/fridges/{fridge}/batches") == MOST_BATCHES
    assert count_items(f"/fridges/{fridge}/readings") == MOST_READINGS + 1


def try_largest_strike():
    """The largest check-in is all frost, and strikes every batch of the fullest fridge."""
    frail = call(pharmacist, "POST", "/products", {**longest_name, "absolute_limits": no_frost})["id"]
    fridge, key = add_fridge(0, 1_000_000_000)
    settings = {"limits": chilled, "reading_interval_seconds": 1, "max_gap_seconds": 3600}
    call(pharmacist, "PUT", f"/fridges/{fridge}/settings", settings)
    check_in(key, [(time.time() - 2000, 5)])
    for number in range(MOST_BATCHES):
        deliver(fridge, number, of=frail)

    now = time.time()
    with timed("the largest check-in that strikes"):
        stock = check_in(key, [(now + 1 - age, -1) for age in range(MOST_READINGS)])["stock"]
    assert [flag["holds"] for flag in stock] == [["extreme_temperature"]] * MOST_BATCHES
    assert count_items("/extremes") == MOST_BATCHES


def try_largest_cancellation():
    """All of the fullest fridge is sent off, and stays there through the largest check-in."""
    (start, key), (away, _) = add_fridge(0, 1_000_000_000), add_fridge(1, 1_000_000_000)
    settings = {"limits": chilled, "reading_interval_seconds": 1, "max_gap_seconds": 3600}
    call(pharmacist, "PUT", f"/fridges/{start}/settings", settings)
    check_in(key, [(time.time() - 2000, 5)])
    batches = [deliver(start, number)["id"] for number in range(MOST_BATCHES)]
    order = {"from": start, "to": away, "doses": 10, "even_if_unsuitable": True}
    for batch in batches:
        call(nurse, "POST", "/transfers", {**order, "batch": batch})
    freezing = {**settings, "limits": {"min_celsius": -25, "max_celsius": -15}}
    refusal = call(pharmacist, "PUT", f"/fridges/{start}/settings", freezing, expected=(409,))
    assert refusal["error"] == "unsuitable_fridge"
    with timed("new limits after a fridge's transfers"):
        call(pharmacist, "PUT", f"/fridges/{start}/settings", {**settings, "limits": {**chilled, "max_celsius": 7}})
    stayed = deliver(start, 0)["id"]

    now = time.time()
    with timed("the largest check-in after a transfer"):
        check_in(key, [(now + 30 - age, 12 if 0 < age < 10 else 5) for age in range(MOST_READINGS)])
    note = {"note": "💉" * 2000}
    with timed("cancelling a fridge's transfers"):
        back = [call(nurse, "POST", f"/batches/{batch}/cancellation", note) for batch in batches[:-1]]
    assert call(nurse, "GET", f"/batches/{stayed}")["exposure_seconds"] == 10
    assert [batch["exposure_seconds"] for batch in back] == [number * 60 + 10 for number in range(MOST_BATCHES - 1)]
    refusal = call(nurse, "POST", f"/batches/{batches[-1]}/cancellation", note, expected=(409,))
    assert refusal["error"] == "too_many_batches"


def try_frost(keys):
    """The region's product gets absolute limits, and then all of its fridges freeze."""
    with timed("adding absolute limits"):
        call(pharmacist, "PUT", f"/products/{product}", {**longest_name, "absolute_limits": no_frost})
    with timed("listing a few struck batches"):
        already = count_items("/extremes")
    with ThreadPoolExecutor(16) as pool:
        list(pool.map(lambda key: check_in(key, [(time.time() + 1, -5)]), keys))
    with timed("listing every struck batch"):
        assert count_items("/extremes") == already + len(keys) * BATCHES_PER_FRIDGE
    with timed("a plan for the frost"):
        plan = call(nurse, "GET", "/transfer-plan")
    reasons = Counter(left["reason"] for left in plan["unplaced"])
    assert reasons["extreme_temperature"] == already + len(keys) * BATCHES_PER_FRIDGE


def try_largest_revision():
    """Each batch is a lot of its own, and has met a reading beyond the corrected limits."""
    form = {"name": "Mistyped", "limits": {**chilled, "max_celsius": 80}, "allowed_outside_seconds": 600}
    mistyped = call(pharmacist, "POST", "/products", form)["id"]

    def fill(number):
        fridge, key = add_fridge(number, MOST_BATCHES)
        now = time.time()
        check_in(key, [(now - 1, 5)])
        for batch in range(MOST_BATCHES):
            delivery = {"product": mistyped, "lot_code": f"L{number}-{batch}", "fridge": fridge, "doses": 1}
            call(nurse, "POST", "/deliveries", delivery)
        check_in(key, [(time.time() + 1, 30), (time.time() + 2, 5)])
        return key

    with ThreadPoolExecutor(16) as pool:
        keys = list(pool.map(fill, range(REVISED_BATCHES // MOST_BATCHES)))
    with timed("the largest revision"):
        call(pharmacist, "PUT", f"/products/{mistyped}", {**form, "limits": chilled})
    holds = [flag["holds"] for key in keys for flag in check_in(key, [])["stock"]]
    assert holds == [["limits_narrowed"]] * REVISED_BATCHES

    spare, _ = add_fridge(0, 1)
    delivery = {"product": product, "lot_code": "l5-500", "fridge": spare, "doses": 1, "even_if_unsuitable": True}
    with timed("finding a taken code among those lots"):
        assert call(nurse, "POST", "/deliveries", delivery, expected=(409,))["error"] == "lot_of_other_product"


def stock_fridge(number):
    """Fills just over half of a fridge, and then has every other one go warm."""
    fridge, key = add_fridge(number, BATCHES_PER_FRIDGE * 20 - 3)
    now = time.time()
    check_in(key, [(now - 1, 5)])
    for batch in range(BATCHES_PER_FRIDGE):
        deliver(fridge, batch)
    check_in(key, [(now, 5 + number % 2 * 10)])
    return key


def check_plan(fridges):
    with timed(f"a plan for {fridges} fridges"):
        plan = call(nurse, "GET", "/transfer-plan")
    received = Counter()
    for proposal in plan["proposals"]:
        received[proposal["transfer"]["to"]] += proposal["transfer"]["doses"]
    assert list(received.values()) == [BATCHES_PER_FRIDGE * 10 - 3] * (fridges // 2)
    assert sum(left["doses"] for left in plan["unplaced"]) == 3 * (fridges // 2)
    tolerances = [proposal["tolerance_left_seconds"] for proposal in plan["proposals"]]
    assert tolerances == sorted(tolerances)


chilled = {"min_celsius": 2, "max_celsius": 8}
no_frost = {"min_celsius": 0, "max_celsius": 25}
region_keys = []

with running_server():
    admin = log_in("admin")
    nurse, pharmacist = hire("nurse"), hire("pharmacist")
    longest_name = {"name": "💉" * 200, "limits": chilled, "allowed_outside_seconds": 72 * 3600}
    product = call(pharmacist, "POST", "/products", longest_name)["id"]
    try_largest_check_in()
    with timed("stocking the region"), ThreadPoolExecutor(16) as pool:
        for done in range(0, FRIDGES, 50):
            fridges = min(done + 50, FRIDGES)
            region_keys += pool.map(stock_fridge, range(done, fridges))
            check_plan(fridges)

with running_server():
    check_plan(FRIDGES)
    try_largest_revision()
    try_largest_strike()
    try_frost(region_keys)
    try_largest_cancellation()
