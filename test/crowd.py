#!/usr/bin/env python3
"""Checks that a cancellation or a move is dated before its wait for a crowd and for the database."""
import http.client
import json
import os
import resource
import subprocess
import time
from contextlib import closing, contextmanager
from datetime import datetime, timedelta, timezone

from school import ADMIN, PORTS, call, enroll, issue, offer, running

# More than the server lets sign in at once, when their bodies come after their headers.
CROWD = 800
LESSONS = 200


def begin_posts(posts):
    """Sends the headers of each (token, path, body), and then the bodies. It waits for no reply."""
    connections = [http.client.HTTPConnection("127.0.0.1", PORTS[0], timeout=90) for _ in posts]
    for connection, (token, path, body) in zip(connections, posts):
        headers = {"Authorization": f"Bearer {token}", "Content-Type": "application/json"}
        connection.request("POST", path, headers={**headers, "Content-Length": len(json.dumps(body))})
    time.sleep(0.3)
    for connection, (_, _, body) in zip(connections, posts):
        connection.send(json.dumps(body).encode())
    return connections


def status_of(connection):
    with closing(connection):
        return connection.getresponse().status


@contextmanager
def locked(table):
    command = ["psql", "-XqAt", os.environ["DATABASE_URL"]]
    with subprocess.Popen(command, stdin=subprocess.PIPE, stdout=subprocess.PIPE, text=True) as psql:
        print(f"begin; lock table {table}; select 'locked';", file=psql.stdin, flush=True)
        assert psql.stdout.readline() == "locked\n"
        yield


def prepare(kind):
    """Books a lesson for a new student. Returns its id, their request about it and the right status."""
    (student, token), (_, tutor) = enroll("Ann", "student"), enroll("Tom", "tutor")
    issue(student, 1, 10)
    [lesson] = call(token, "POST", "/courses", {"slot_ids": [offer(tutor, 48)]})["bookings"]
    path, body, status = [
        (f"/bookings/{lesson['id']}/cancel", {}, 200),
        (f"/courses/{lesson['course_id']}/cancel", {}, 200),
        (f"/bookings/{lesson['id']}/move", {"slot_id": offer(tutor, 72)}, 201),
    ][kind]
    return lesson["id"], (token, path, body), status


def cancel_in_a_crowd(tables):
    """Fills the queue with other requests, and then sends cancellations and moves."""
    lessons = [prepare(i % 3) for i in range(LESSONS)]
    tokens = [token for _, (token, _, _), _ in lessons]
    began_at = datetime.now(timezone.utc)
    with locked(tables):
        others = begin_posts([(tokens[i % LESSONS], "/courses", {"slot_ids": [0]}) for i in range(CROWD)])
        sent = begin_posts([request for _, request, _ in lessons])
        sent_at = datetime.now(timezone.utc)
        time.sleep(4)

    assert [status_of(connection) for connection in sent] == [status for _, _, status in lessons]
    assert {status_of(connection) for connection in others} == {404}
    for lesson, (_, path, _), _ in lessons:
        canceled_at = datetime.fromisoformat(call(ADMIN, "GET", f"/bookings/{lesson}")["canceled_at"])
        assert began_at < canceled_at < sent_at + timedelta(seconds=2), (path, tables)


_, most_files = resource.getrlimit(resource.RLIMIT_NOFILE)
resource.setrlimit(resource.RLIMIT_NOFILE, (most_files, most_files))
with running(copies=1):
    cancel_in_a_crowd("account")
    cancel_in_a_crowd("booking, slot")
