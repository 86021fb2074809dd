#!/usr/bin/env python3
"""Checks that the built server stays quick in a large school, where some accounts have long histories."""
import os
import subprocess
import time

from school import ADMIN, call, enroll, issue, offer, running, term

# Far more than any of these requests needs, even on a busy machine.
SLOWEST = 5


def add_history(student, tutor, pack):
    """Adds what a few months of valid requests could. The rules' triggers are off, to save time."""
    statements = f"""
        alter table booking disable trigger user;
        alter table credit disable trigger user;
        alter table slot disable trigger user;

        -- The student books one slot over and over, and cancels with notice.
        insert into slot (tutor_id, starts_at, ends_at)
        values ({tutor}, now() + interval '48 hours', now() + interval '49 hours');
        insert into booking (slot_id, student_id, tutor_id, starts_at, ends_at, pack_id, credit_id,
          booked_at, status, canceled_at)
        select slot.id, {student}, tutor_id, starts_at, ends_at, {pack},
          (select min(id) from credit where pack_id = {pack}), now(), 'canceled_with_notice', now()
        from slot, generate_series(1, 300000) where not is_withdrawn;

        -- The tutor offers a time over and over, and withdraws it.
        insert into slot (tutor_id, starts_at, ends_at, is_withdrawn)
        select {tutor}, now() + interval '24 hours', now() + interval '25 hours', true
        from generate_series(1, 100000);

        -- Each of the other students has two credits that are about to expire, and no bookings.
        with students as (
          insert into account (name, role)
          select 'Student ' || n, 'student' from generate_series(1, 20000) n returning id),
        packs as (
          insert into pack (student_id, issued_at, expires_at)
          select id, now(), now() + interval '5 days' from students returning *)
        insert into credit (pack_id, student_id, expires_at)
        select id, student_id, expires_at from packs, generate_series(1, 2);

        alter table booking enable trigger user;
        alter table credit enable trigger user;
        alter table slot enable trigger user;
        analyze account, pack, credit, slot, booking
        """
    subprocess.run(["psql", "-Xq", os.environ["DATABASE_URL"], "-c", statements], check=True)


def quickly(token, method, path, body=None):
    began = time.monotonic()
    reply = call(token, method, path, body)
    seconds = time.monotonic() - began
    assert seconds < SLOWEST, (method, path, seconds)
    return reply


def read_everything(token, student, tutor):
    """Sends each read that the caller may, with its filters, and follows a list to its second page."""
    lists = {
        "/accounts": ["", "role=student", "role=tutor"],
        "/packs": ["", f"student_id={student}"],
        "/slots": ["", f"tutor_id={tutor}"],
        "/bookings": ["", f"student_id={student}", f"tutor_id={tutor}", f"student_id={student}&tutor_id=0",
                      "course_id=1"],
    }
    if token == ADMIN:
        lists["/reports/expiring-credits"] = ["", "within_days=36525", "order=student", "order=student&within_days=36525"]
    else:
        quickly(token, "GET", "/me")
    for path, filters in lists.items():
        for query in filters:
            page = quickly(token, "GET", f"{path}?{query}")
            if "next" in page:
                quickly(token, "GET", f"{path}?{query}&after={page['next']}")
            if page["items"] and path in ["/packs", "/bookings"]:
                quickly(token, "GET", f"{path}/{page['items'][0]['id']}")


def book_and_cancel(student, tutor):
    for canceler, hours in [(student, 72), (tutor, 73)]:
        slot = offer(tutor, hours)
        booking = quickly(student, "POST", "/bookings", {"slot_id": slot})
        assert "canceled_at" in quickly(canceler, "POST", f"/bookings/{booking['id']}/cancel")
    assert quickly(tutor, "DELETE", f"/slots/{offer(tutor, 74)}") == {}


def move_in_a_tie(student, tutor):
    """Moves the lesson whose credit has the long history, and then one that passes over that credit."""
    lessons = [quickly(student, "POST", "/bookings", {"slot_id": offer(tutor, hours)}) for hours in [60, 61]]
    for lesson, hours in zip(lessons, [62, 63]):
        moved = quickly(student, "POST", f"/bookings/{lesson['id']}/move", {"slot_id": offer(tutor, hours)})
        assert moved["credit_id"] == lesson["credit_id"]
        assert "canceled_at" in quickly(student, "POST", f"/bookings/{moved['id']}/cancel")


def move_in_a_course(student, tutor):
    """Moves a course's lesson, whose bookings have to be counted apart from the student's others."""
    [lesson] = quickly(student, "POST", "/courses", {"slot_ids": [offer(tutor, 64)]})["bookings"]
    moved = quickly(student, "POST", f"/bookings/{lesson['id']}/move", {"slot_id": offer(tutor, 65)})
    assert "canceled_at" in quickly(student, "POST", f"/bookings/{moved['id']}/cancel")


def book_and_cancel_a_year(student, tutor):
    offered = quickly(tutor, "POST", "/slots/weekly", term(80, 52))["slots"]
    year = {"slot_ids": [slot["id"] for slot in offered]}
    for canceler in [student, tutor]:
        assert len(quickly(student, "POST", "/courses/preview", year)["lessons"]) == 52
        path = f"/courses/{quickly(student, 'POST', '/courses', year)['id']}"
        canceled = quickly(canceler, "POST", f"{path}/cancel", {})
        assert all("canceled_at" in booking for booking in canceled["bookings"])
        for token in [ADMIN, student, tutor]:
            assert quickly(token, "GET", path) == canceled
            assert quickly(token, "GET", f"/bookings?course_id={canceled['id']}")["items"] == canceled["bookings"]


with running(copies=1):
    (ann_id, ann), (tom_id, tom) = enroll("Ann", "student"), enroll("Tom", "tutor")
    (_, bo), (_, una) = enroll("Bo", "student"), enroll("Una", "tutor")
    add_history(ann_id, tom_id, issue(ann_id, 10, 10))
    for token in [ADMIN, ann, bo, una, tom]:
        read_everything(token, ann_id, tom_id)
    move_in_a_tie(ann, tom)
    move_in_a_course(ann, tom)
    book_and_cancel(ann, tom)
    issue(ann_id, 52, 400)
    book_and_cancel_a_year(ann, tom)
    assert [account["name"] for account in quickly(tom, "GET", "/accounts")["items"]] == ["Ann", "Tom", "Una"]
