"""What the scripts share: starting copies of the built server, and calling them."""
import json
import os
import secrets
import subprocess
import time
import urllib.error
import urllib.request
from contextlib import contextmanager
from datetime import datetime, timedelta, timezone

ADMIN = secrets.token_hex(16)
PORTS = [int(os.environ["PORT"]), int(os.environ["PORT"]) + 1]
NOW = datetime.now(timezone.utc).replace(microsecond=0)
opener = urllib.request.build_opener(urllib.request.ProxyHandler({}))


def send(token, method, path, body=None, copy=0):
    """Returns the reply's status and its JSON."""
    request = urllib.request.Request(
        f"http://127.0.0.1:{PORTS[copy % 2]}{path}",
        data=None if body is None else json.dumps(body).encode(),
        method=method,
        headers={"Authorization": f"Bearer {token}", "Content-Type": "application/json"},
    )
    try:
        with opener.open(request, timeout=60) as reply:
            return reply.status, json.loads(reply.read() or "{}")
    except urllib.error.HTTPError as refusal:
        return refusal.code, json.load(refusal)


def call(token, method, path, body=None, copy=0):
    """Returns the JSON of a request that has to succeed."""
    status, reply = send(token, method, path, body, copy)
    assert status < 300, (path, status, reply)
    return reply


def wait_until_ready(port):
    for _ in range(600):
        try:
            return opener.open(f"http://127.0.0.1:{port}/healthz", timeout=5).close()
        except OSError:
            time.sleep(0.1)
    raise SystemExit("the server didn't start")


@contextmanager
def running(copies):
    env = {**os.environ, "ADMIN_TOKEN": ADMIN}
    ports = PORTS[:copies]
    servers = [subprocess.Popen([os.environ["PROGRAM"]], env={**env, "PORT": str(port)}) for port in ports]
    try:
        for port in ports:
            wait_until_ready(port)
        yield
    finally:
        for server in servers:
            server.terminate()
        for server in servers:
            server.wait()


def enroll(name, role):
    account = call(ADMIN, "POST", "/accounts", {"name": name, "role": role})["id"]
    return account, call(ADMIN, "POST", f"/accounts/{account}/token")["token"]


def issue(student, size, days):
    expires_at = (NOW + timedelta(days=days)).isoformat()
    body = {"student_id": student, "size": size, "expires_at": expires_at}
    return call(ADMIN, "POST", "/packs", body)["id"]


def offer(tutor, hours, minutes=60):
    starts_at = (NOW + timedelta(hours=hours)).isoformat()
    return call(tutor, "POST", "/slots", {"starts_at": starts_at, "minutes": minutes})["id"]


def term(hours, weeks):
    """The body of a weekly offer, whose first slot is that many hours away."""
    first = (NOW + timedelta(hours=hours)).strftime("%Y-%m-%dT%H:%M")
    return {"first": first, "zone": "UTC", "minutes": 60, "weeks": weeks}


def offer_term(tutor, hours, weeks):
    return [slot["id"] for slot in call(tutor, "POST", "/slots/weekly", term(hours, weeks))["slots"]]
