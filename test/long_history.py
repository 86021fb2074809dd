#!/usr/bin/env python3
"""Checks that the built server stays quick in a large school, where some accounts have long histories."""
import os
import subprocess
import time

from school import call, enroll, issue, running

# Far more than any of these requests needs, even on a busy machine.
SLOWEST = 5


def add_history(student, tutor, pack):
    """Adds what a few months of valid requests could. The rules' triggers are off, to save time."""
    statements = f"""
        insert into account (name, role) select 'Student ' || n, 'student' from generate_series(1, 20000) n;

        -- The student books one slot over and over, and cancels with notice.
        insert into slot (tutor_id, starts_at, ends_at)
        values ({tutor}, now() + interval '48 hours', now() + interval '49 hours');
        alter table booking disable trigger user;
        insert into booking (slot_id, student_id, tutor_id, starts_at, ends_at, pack_id, credit_id,
          booked_at, status, canceled_at)
        select slot.id, {student}, tutor_id, starts_at, ends_at, {pack},
          (select min(id) from credit where pack_id = {pack}), now(), 'canceled_with_notice', now()
        from slot, generate_series(1, 300000) where not is_withdrawn;
        alter table booking enable trigger user;

        analyze account, pack, credit, slot, booking
        """
    subprocess.run(["psql", "-Xq", os.environ["DATABASE_URL"], "-c", statements], check=True)


def quickly(token, method, path, body=None):
    began = time.monotonic()
    reply = call(token, method, path, body)
    seconds = time.monotonic() - began
    assert seconds < SLOWEST, (method, path, seconds)
    return reply


with running(copies=1):
    (ann_id, ann), (tom_id, tom) = enroll("Ann", "student"), enroll("Tom", "tutor")
    add_history(ann_id, tom_id, issue(ann_id, 10, 10))
    assert [account["name"] for account in quickly(tom, "GET", "/accounts")["items"]] == ["Ann", "Tom"]
