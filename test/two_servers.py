#!/usr/bin/env python3
"""Races two copies of the built server on one database, and sends them the largest requests."""
import json
import os
import secrets
import subprocess
import time
import urllib.error
import urllib.request
from collections import Counter
from concurrent.futures import ThreadPoolExecutor
from datetime import datetime, timedelta, timezone

ADMIN = secrets.token_hex(16)
PORTS = [int(os.environ["PORT"]), int(os.environ["PORT"]) + 1]
NOW = datetime.now(timezone.utc).replace(microsecond=0)
opener = urllib.request.build_opener(urllib.request.ProxyHandler({}))


def call(token, method, path, body=None, copy=0):
    request = urllib.request.Request(
        f"http://127.0.0.1:{PORTS[copy % 2]}{path}",
        data=None if body is None else json.dumps(body).encode(),
        method=method,
        headers={"Authorization": f"Bearer {token}", "Content-Type": "application/json"},
    )
    try:
        with opener.open(request, timeout=60) as reply:
            return json.load(reply)
    except urllib.error.HTTPError as refusal:
        reply = json.load(refusal)
        assert refusal.code == 409, (path, refusal.code, reply)
        return reply


def wait_until_ready(port):
    for _ in range(600):
        try:
            return opener.open(f"http://127.0.0.1:{port}/healthz", timeout=5).close()
        except OSError:
            time.sleep(0.1)
    raise SystemExit("the server didn't start")


def enroll(name, role):
    account = call(ADMIN, "POST", "/accounts", {"name": name, "role": role})["id"]
    return account, call(ADMIN, "POST", f"/accounts/{account}/token")["token"]


def issue(student, size, days):
    expires_at = (NOW + timedelta(days=days)).isoformat()
    body = {"student_id": student, "size": size, "expires_at": expires_at}
    return call(ADMIN, "POST", "/packs", body)["id"]


def offer(tutor, hours, minutes=60):
    starts_at = (NOW + timedelta(hours=hours)).isoformat()
    return call(tutor, "POST", "/slots", {"starts_at": starts_at, "minutes": minutes})["id"]


def credits_in(pack):
    return call(ADMIN, "GET", f"/packs/{pack}")["credits"]


def post_at_once(posts):
    """Sends each (token, path, body), to the two copies in turn."""
    with ThreadPoolExecutor(len(posts)) as pool:
        return list(pool.map(lambda i: call(posts[i][0], "POST", *posts[i][1:], i), range(len(posts))))


def outcomes(replies):
    return Counter(reply.get("code") or reply["status"] for reply in replies)


def race_for_credits():
    (ann_id, ann), (_, tom) = enroll("Ann", "student"), enroll("Tom", "tutor")
    sooner, later = issue(ann_id, 5, 10), issue(ann_id, 5, 20)
    replies = post_at_once([(ann, "/bookings", {"slot_id": offer(tom, 48 + i)}) for i in range(20)])
    assert outcomes(replies) == {"booked": 10, "no_credit": 10}, replies
    bookings = sorted((reply for reply in replies if "id" in reply), key=lambda reply: reply["id"])
    assert len({booking["credit_id"] for booking in bookings}) == 10
    assert [booking["pack_id"] for booking in bookings] == [sooner] * 5 + [later] * 5

    replies = post_at_once([(tom, f"/bookings/{bookings[0]['id']}/cancel", None)] * 8)
    assert outcomes(replies) == {"canceled_by_tutor": 1, "already_canceled": 7}, replies
    days = [(NOW + timedelta(days=n)).date().isoformat() for n in [24, 10, 10, 10, 10]]
    assert [credit["expires_at"][:10] for credit in credits_in(sooner)] == days


def race_for_a_slot():
    students = [enroll(f"Student {i}", "student") for i in range(20)]
    packs = [issue(student, 1, 10) for student, _ in students]
    slot = offer(enroll("Una", "tutor")[1], 48)
    replies = post_at_once([(token, "/bookings", {"slot_id": slot}) for _, token in students])
    assert outcomes(replies) == {"booked": 1, "slot_taken": 19}, replies
    assert Counter(credits_in(pack)[0]["state"] for pack in packs) == {"spent": 1, "available": 19}


def race_for_an_hour():
    # Each slot would take a different credit, so only the student's time is in the way.
    bo_id, bo = enroll("Bo", "student")
    slots = [offer(enroll(f"Tutor {i}", "tutor")[1], 48 + i, minutes=480) for i in range(6)]
    for i in range(6):
        issue(bo_id, 1, (48.5 + i) / 24)
    replies = post_at_once([(bo, "/bookings", {"slot_id": slot}) for slot in slots])
    assert outcomes(replies) == {"booked": 1, "student_busy": 5}, replies


def largest_requests():
    (cy_id, cy), (_, vi) = enroll("\U0001f393" * 100, "student"), enroll("Vi", "tutor")
    packs = [issue(cy_id, 1000, 36_524 - i) for i in range(100)]
    assert len(credits_in(packs[0])) == 1000
    booking = call(cy, "POST", "/bookings", {"slot_id": offer(vi, 24 * 730, minutes=480)})
    assert booking["pack_id"] == packs[-1]
    assert sum(pack["available"] for pack in call(cy, "GET", "/packs")["items"]) == 99_999
    last = call(ADMIN, "GET", "/reports/expiring-credits?within_days=36525")["items"][-1]
    assert (last["expiring_credits"], last["last_tutor_name"]) == (99_999, "Vi"), last


servers = [
    subprocess.Popen([os.environ["PROGRAM"]], env={**os.environ, "PORT": str(port), "ADMIN_TOKEN": ADMIN})
    for port in PORTS
]
try:
    for port in PORTS:
        wait_until_ready(port)
    race_for_credits()
    race_for_a_slot()
    race_for_an_hour()
    largest_requests()
finally:
    for server in servers:
        server.terminate()
    for server in servers:
        server.wait()
