#!/usr/bin/env python3
"""Fills the built server to its quotas, and tries each route that plans on that hall."""
import json
import os
import random
import subprocess
import time
import urllib.error
import urllib.request
from datetime import datetime, timedelta, timezone

ROOMS = [f"room-{number}".ljust(40, "x") for number in range(20)]
KINDS = [f"kind-{number}".ljust(40, "x") for number in range(50)]
EVENTS = 1000
CLAIMS = 500
TOTAL = 10_000
SECRETARY = {"name": "sue", "password": "a long password"}
token = None


def start():
    secretary = {"SECRETARY_NAME": SECRETARY["name"], "SECRETARY_PASSWORD": SECRETARY["password"]}
    with open("server.log", "a") as log:
        server = subprocess.Popen(
            [os.environ["PROGRAM"]], env=os.environ | secretary, stdout=subprocess.PIPE, stderr=log
        )
    assert server.stdout.readline(), "the server didn't start"
    return server


def call(method, path, body=None, status=200, caller=None):
    headers = {"content-type": "application/json"}
    if token:
        headers["authorization"] = f"Bearer {caller or token}"
    data = None if body is None else json.dumps(body).encode()
    request = urllib.request.Request(os.environ["URL"] + path, data, headers, method=method)
    try:
        reply = urllib.request.urlopen(request, timeout=60)
    except urllib.error.HTTPError as refusal:
        reply = refusal
    text = reply.read()
    assert reply.status == status, (method, path, reply.status, text[:200])
    return json.loads(text) if text else None


def timed(method, path, body=None, status=200, caller=None):
    began = time.monotonic()
    reply = call(method, path, body, status, caller)
    print(f"{time.monotonic() - began:.2f} s  {method} {path[:20]}")
    return reply


def event(number, first_start):
    starts = first_start + timedelta(minutes=15 * number)
    return {
        "title": "t" * 200,
        "room": ROOMS[number % len(ROOMS)],
        "starts": starts.isoformat(),
        "ends": (starts + timedelta(minutes=random.randint(30, 290))).isoformat(),
        "layout": {kind: random.choice([0, random.randint(1, 300)]) for kind in KINDS},
        "may_stay": random.sample(KINDS, 10),
    }


def report():
    return {"rooms": {room: {kind: random.randint(0, 400) for kind in KINDS} for room in ROOMS}}


def furnish():
    for room in ROOMS:
        call("PUT", f"/rooms/{room}", status=204)
    for kind in KINDS:
        call("PUT", f"/furniture/{kind}", {"total": TOTAL, "heavy": True}, 204)


def fill():
    furnish()
    call("POST", "/reports", report(), 204)
    first_start = datetime.now(timezone.utc) + timedelta(hours=1)
    for number in range(EVENTS - 1):
        call("POST", "/events", event(number, first_start), 201)

    # With a claim on every kind, each later change has to plan them all.
    for job in {job["kind"]: job for job in timed("GET", "/jobs")["jobs"]}.values():
        call("PUT", f"/jobs/{job['id']}/claim")
    last = timed("POST", "/events", event(EVENTS - 1, first_start), 201)
    timed("POST", "/events", event(EVENTS, first_start), 409)
    timed("POST", "/reports", report(), 204)
    return last


def put_off(last):
    """Puts the last event off by a month, with as many claims as one person may have."""
    board = call("GET", "/board")
    away = [job for shown in board["events"] for job in shown["jobs"] if job["to"] == "storage"]
    ids = list(dict.fromkeys(job["id"] for job in reversed(away)))
    for job_id in ids[: CLAIMS - len(KINDS)]:
        call("PUT", f"/jobs/{job_id}/claim")

    def claimed(jobs):
        mine = [job for job in jobs if job["from"] == last["room"] and job["claimed_by"]]
        return {(job["kind"], job["opens"]) for job in mine if job["to"] == "storage"}

    before = claimed(call("GET", "/board")["events"][-1]["jobs"])
    later = {name: value for name, value in last.items() if name != "id"}
    for name in ["starts", "ends"]:
        moment = datetime.fromisoformat(last[name].replace("Z", "+00:00"))
        later[name] = (moment + timedelta(days=30)).isoformat()
    timed("PUT", f"/events/{last['id']}", later)
    board = timed("GET", "/board")

    # Some of those jobs also take pieces on their way to an event that's still shown.
    shared = claimed(job for shown in board["events"] for job in shown["jobs"])
    assert before - shared and claimed(board["for_later_events"]) == before - shared


def set_carrying_times(seconds):
    for kind in KINDS:
        body = {"total": TOTAL, "heavy": True, "seconds_each": seconds}
        call("PUT", f"/furniture/{kind}", body, 204)


def admit(name):
    joined = call("POST", "/join", {"name": name, "password": SECRETARY["password"]})
    call("POST", f"/people/{joined['id']}/admit", status=204)
    return joined["token"]


def overbook():
    """Has two volunteers fill their quotas on the same jobs, which then all come to take time."""
    board = call("GET", "/board")
    due = (job for shown in board["events"] for job in shown["jobs"] if not job["claimed_by"])
    ids = list(dict.fromkeys(job["id"] for job in due))[:CLAIMS]
    assert len({job_id.split(".")[0] for job_id in ids}) == len(KINDS)
    ann, bob, cy = [admit(name) for name in ["ann", "bob", "cy"]]
    for job_id in ids:
        for person in [ann, bob]:
            call("PUT", f"/jobs/{job_id}/claim", caller=person)

    set_carrying_times(3600)
    own = timed("GET", "/my-jobs", caller=ann)["jobs"]
    assert {job["id"] for job in own} == set(ids)
    assert all(job["overbooked"] == ["ann", "bob"] for job in own)
    path = f"/jobs/{ids[0]}/claim"
    assert timed("PUT", path, caller=cy)["claimed_by"] == ["ann", "bob", "cy"]
    call("DELETE", path, status=204, caller=ann)
    assert timed("PUT", path, status=409, caller=ann)["error"] == "too_busy"
    timed("GET", "/jobs")
    lacking = timed("GET", "/board")["lacking_a_second_person"]
    assert {job["id"] for job in lacking if "bob" in job["overbooked"]} == set(ids)

    set_carrying_times(0)
    assert timed("PUT", path, status=409, caller=ann)["error"] == "taken"


def counts():
    hall = call("GET", "/hall")
    found = {("storage", row["kind"]): row["in_storage"] for row in hall["furniture"]}
    for room in hall["rooms"]:
        found |= {(room["name"], kind): room["furniture"].get(kind, 0) for kind in KINDS}
    return found


def tick(job, count):
    expected = counts()
    expected[job["from"], job["kind"]] -= count
    expected[job["to"], job["kind"]] += count
    timed("POST", f"/jobs/{job['id']}/done", {"count": count}, 204)
    assert counts() == expected


def tick_between_rooms():
    """Every kind is claimed by now, so the tick has to plan them all."""
    jobs = call("GET", "/jobs")["jobs"]
    job = next(job for job in jobs if "storage" not in (job["from"], job["to"]))
    timed("POST", f"/jobs/{job['id']}/done", {"count": TOTAL}, 409)
    tick(job, job["count"])


def lend():
    """Has each half of the rooms in turn need all that the hall owns, for the longest board."""
    first_start = datetime.now(timezone.utc) + timedelta(hours=1)
    for number in range(EVENTS):
        starts = first_start + timedelta(hours=number // 10)
        details = {
            "title": "t" * 200,
            "room": ROOMS[number % len(ROOMS)],
            "starts": starts.isoformat(),
            "ends": (starts + timedelta(minutes=30)).isoformat(),
            "layout": {kind: random.randint(1, TOTAL // 5) for kind in KINDS},
        }
        call("POST", "/events", details, 201)
    assert len(timed("GET", "/board")["events"]) == EVENTS
    tick(call("GET", "/jobs")["jobs"][0], TOTAL)


def check():
    assert len(timed("GET", "/events")["events"]) == EVENTS
    board = timed("GET", "/board")
    assert len(board["events"]) == EVENTS
    assert not any(shown["problems"] for shown in board["events"])
    hall = timed("GET", "/hall")
    for row in hall["furniture"]:
        in_rooms = sum(room["furniture"].get(row["kind"], 0) for room in hall["rooms"])
        assert in_rooms + row["in_storage"] == TOTAL


random.seed(1)
server = start()
try:
    token = call("POST", "/login", SECRETARY)["token"]
    last = fill()
    check()
    put_off(last)
    overbook()
    tick_between_rooms()
    hall = call("GET", "/hall")
    server.kill()
    server.wait()
    server = start()
    assert call("GET", "/hall") == hall, "the hall changed in a restart"
    server.terminate()
    assert server.wait(timeout=20) == 0, "the server didn't stop cleanly"

    os.environ["DATA"] = "another-hall"
    server, token = start(), None
    token = call("POST", "/login", SECRETARY)["token"]
    furnish()
    set_carrying_times(20)
    lend()
finally:
    server.kill()
