#!/usr/bin/env python3
"""Races two copies of the built server on one database, and sends them the largest requests."""
import threading
import time
from collections import Counter
from concurrent.futures import ThreadPoolExecutor
from datetime import timedelta

from school import ADMIN, NOW, call, enroll, issue, offer, offer_term, running, send, term


def credits_in(pack):
    return call(ADMIN, "GET", f"/packs/{pack}")["credits"]


def post_at_once(posts):
    """Sends each (token, path, body), to the two copies in turn. Those that lose a race get 409."""
    with ThreadPoolExecutor(len(posts)) as pool:
        replies = list(pool.map(lambda i: send(posts[i][0], "POST", *posts[i][1:], i), range(len(posts))))
    assert all(status < 300 or status == 409 for status, _ in replies), replies
    return [reply for _, reply in replies]


def send_pair(turn, first, second):
    """Sends one (token, method, path, body) to each copy. The turn says which has a head start."""
    both_ready = threading.Barrier(2)
    head_start = (turn % 9 - 4) / 2000

    def send_after(delay, request, copy):
        both_ready.wait()
        time.sleep(max(delay, 0))
        return send(*request, copy)

    with ThreadPoolExecutor(2) as pool:
        return list(pool.map(send_after, [-head_start, head_start], [first, second], [0, 1]))


def outcomes(replies):
    return Counter(reply.get("code") or reply["status"] for reply in replies)


def race_for_credits():
    (ann_id, ann), (_, tom) = enroll("Ann", "student"), enroll("Tom", "tutor")
    sooner, later = issue(ann_id, 5, 10), issue(ann_id, 5, 20)
    replies = post_at_once([(ann, "/bookings", {"slot_id": offer(tom, 48 + i)}) for i in range(20)])
    assert outcomes(replies) == {"booked": 10, "no_credit": 10}, replies
    bookings = sorted((reply for reply in replies if "id" in reply), key=lambda reply: reply["id"])
    assert len({booking["credit_id"] for booking in bookings}) == 10
    assert [booking["pack_id"] for booking in bookings] == [sooner] * 5 + [later] * 5

    replies = post_at_once([(tom, f"/bookings/{bookings[0]['id']}/cancel", None)] * 8)
    assert outcomes(replies) == {"canceled_by_tutor": 1, "already_canceled": 7}, replies
    days = [(NOW + timedelta(days=n)).date().isoformat() for n in [24, 10, 10, 10, 10]]
    assert [credit["expires_at"][:10] for credit in credits_in(sooner)] == days


def race_for_a_slot():
    students = [enroll(f"Student {i}", "student") for i in range(20)]
    packs = [issue(student, 1, 10) for student, _ in students]
    slot = offer(enroll("Una", "tutor")[1], 48)
    replies = post_at_once([(token, "/bookings", {"slot_id": slot}) for _, token in students])
    assert outcomes(replies) == {"booked": 1, "slot_taken": 19}, replies
    assert Counter(credits_in(pack)[0]["state"] for pack in packs) == {"spent": 1, "available": 19}


def race_for_an_hour():
    # Each slot would take a different credit, so only the student's time is in the way.
    bo_id, bo = enroll("Bo", "student")
    slots = [offer(enroll(f"Tutor {i}", "tutor")[1], 48 + i, minutes=480) for i in range(6)]
    for i in range(6):
        issue(bo_id, 1, (48.5 + i) / 24)
    replies = post_at_once([(bo, "/bookings", {"slot_id": slot}) for slot in slots])
    assert outcomes(replies) == {"booked": 1, "student_busy": 5}, replies


def race_a_booking_against_a_withdrawal():
    (di_id, di), (wes_id, wes) = enroll("Di", "student"), enroll("Wes", "tutor")
    pack, booked = issue(di_id, 90, 30), []
    for turn in range(90):
        slot = offer(wes, 48 + turn)
        (booking, _), (withdrawal, reply) = send_pair(
            turn, (di, "POST", "/bookings", {"slot_id": slot}), (wes, "DELETE", f"/slots/{slot}", None)
        )
        outcome = (booking, withdrawal, reply.get("code"))
        assert outcome in [(201, 409, "slot_taken"), (404, 204, None)], outcome
        if booking == 201:
            booked.append(slot)
    assert [booking["slot_id"] for booking in call(di, "GET", "/bookings")["items"]] == booked
    assert call(di, "GET", f"/slots?tutor_id={wes_id}")["items"] == []
    assert sum(credit["state"] == "spent" for credit in credits_in(pack)) == len(booked)


def race_a_booking_against_a_returned_credit():
    # Either credit is right, and the database's own check mustn't refuse the one that's chosen.
    _, xan = enroll("Xan", "tutor")
    for turn in range(45):
        ed_id, ed = enroll(f"Ed {turn}", "student")
        sooner, later = issue(ed_id, 1, 10), issue(ed_id, 1, 30)
        first = call(ed, "POST", "/bookings", {"slot_id": offer(xan, 48 + 2 * turn)})
        (status, second), (canceled, _) = send_pair(
            turn,
            (ed, "POST", "/bookings", {"slot_id": offer(xan, 49 + 2 * turn)}),
            ([ed, xan][turn % 2], "POST", f"/bookings/{first['id']}/cancel", None),
        )
        assert (status, canceled) == (201, 200), (status, canceled, second)
        for pack in [sooner, later]:
            assert credits_in(pack)[0]["state"] == ("spent" if pack == second["pack_id"] else "available")


def race_overlapping_terms():
    yan_id, yan = enroll("Yan", "tutor")
    week = 24 * 7
    replies = post_at_once([(yan, "/slots/weekly", term(48 + week * 5 * i, 52)) for i in range(8)])
    assert Counter(reply.get("code") for reply in replies) == {None: 1, "tutor_busy": 7}, replies
    [offered] = [reply["slots"] for reply in replies if "slots" in reply]
    assert len(offered) == 52 and call(yan, "GET", f"/slots?tutor_id={yan_id}")["items"] == offered


def race_courses(share_a_slot):
    """Twelve students each book a year at once. Unless they share a slot, none is in another's way."""
    _, zoe = enroll("Zoe", "tutor")
    students = [enroll(f"Student {i}", "student") for i in range(12)]
    packs = [issue(student, 52, 400) for student, _ in students]
    years = [offer_term(zoe, 48 + i, 52) for i in range(12)]
    if share_a_slot:
        years = [year[:-1] + years[0][-1:] for year in years]
    replies = post_at_once([(token, "/courses", {"slot_ids": year}) for (_, token), year in zip(students, years)])
    expected = {None: 1, "slot_taken": 11} if share_a_slot else {None: 12}
    assert Counter(reply.get("code") for reply in replies) == expected, replies
    for (_, token), pack, reply in zip(students, packs, replies):
        assert call(token, "GET", "/bookings")["items"] == reply.get("bookings", [])
        states = Counter(credit["state"] for credit in credits_in(pack))
        assert states == {"available" if "code" in reply else "spent": 52}, states


def race_a_course_against_a_withdrawal_and_a_cancellation():
    _, abe = enroll("Abe", "tutor")
    for turn in range(27):
        flo_id, flo = enroll(f"Flo {turn}", "student")
        pack, slots = issue(flo_id, 3, 40), offer_term(abe, 48 + turn, 3)
        (booked, course), (withdrawn, _) = send_pair(
            turn, (flo, "POST", "/courses", {"slot_ids": slots}), (abe, "DELETE", f"/slots/{slots[-1]}", None)
        )
        assert (booked, withdrawn) in [(201, 409), (404, 204)], (booked, withdrawn)
        if booked == 404:
            assert call(flo, "GET", "/bookings")["items"] == []
            course = call(flo, "POST", "/courses", {"slot_ids": slots[:-1]})

        # Whoever is first for the last lesson, the tutor cancels all of the others.
        (whole, reply), (alone, _) = send_pair(
            turn,
            (abe, "POST", f"/courses/{course['id']}/cancel", {}),
            (flo, "POST", f"/bookings/{course['bookings'][-1]['id']}/cancel", None),
        )
        assert (whole, alone) in [(200, 200), (200, 409)], (whole, alone)
        by_tutor = len(course["bookings"]) - (alone == 200)
        assert outcomes(reply["bookings"])["canceled_by_tutor"] == by_tutor
        assert call(flo, "GET", f"/courses/{course['id']}") == reply
        days = [(NOW + timedelta(days=54 if i < by_tutor else 40)).date().isoformat() for i in range(3)]
        assert [credit["expires_at"][:10] for credit in credits_in(pack)] == days


def booked_slots(student):
    return [booking["slot_id"] for booking in call(student, "GET", "/bookings")["items"] if booking["status"] == "booked"]


def race_moves():
    """Twelve students move to one slot at once, and then one of them to twelve slots at once."""
    _, gus = enroll("Gus", "tutor")
    students = [enroll(f"Student {i}", "student") for i in range(12)]
    packs = [issue(student, 2, 10) for student, _ in students]
    tokens = [token for _, token in students]
    lessons = [call(token, "POST", "/bookings", {"slot_id": offer(gus, 48 + i)}) for i, token in enumerate(tokens)]
    wanted = {"slot_id": offer(gus, 60)}
    replies = post_at_once([(token, f"/bookings/{old['id']}/move", wanted) for token, old in zip(tokens, lessons)])
    assert outcomes(replies) == {"booked": 1, "slot_taken": 11}, replies
    lessons = [old if "code" in reply else reply for old, reply in zip(lessons, replies)]
    assert [booked_slots(token) for token in tokens] == [[lesson["slot_id"]] for lesson in lessons]

    path = f"/bookings/{lessons[0]['id']}/move"
    replies = post_at_once([(tokens[0], path, {"slot_id": offer(gus, 61 + i)}) for i in range(12)])
    assert outcomes(replies) == {"booked": 1, "already_canceled": 11}, replies
    assert booked_slots(tokens[0]) == [reply["slot_id"] for reply in replies if "id" in reply]
    for pack in packs:
        assert [credit["state"] for credit in credits_in(pack)] == ["spent", "available"]


def race_a_move_against_a_withdrawal_and_a_cancellation():
    _, hal = enroll("Hal", "tutor")
    for turn in range(45):
        ivy_id, ivy = enroll(f"Ivy {turn}", "student")
        pack, slots = issue(ivy_id, 1, 40), offer_term(hal, 48 + turn, 3)
        [lesson] = call(ivy, "POST", "/courses", {"slot_ids": slots[:1]})["bookings"]
        (moved, reply), (withdrawn, _) = send_pair(
            turn,
            (ivy, "POST", f"/bookings/{lesson['id']}/move", {"slot_id": slots[1]}),
            (hal, "DELETE", f"/slots/{slots[1]}", None),
        )
        assert (moved, withdrawn) in [(201, 409), (404, 204)], (moved, withdrawn)
        if moved == 201:
            lesson = reply
        assert booked_slots(ivy) == [lesson["slot_id"]]

        # Wherever the lesson is by then, canceling its course covers it.
        (moved, reply), (canceled, _) = send_pair(
            turn,
            (ivy, "POST", f"/bookings/{lesson['id']}/move", {"slot_id": slots[2]}),
            (hal, "POST", f"/courses/{lesson['course_id']}/cancel", {}),
        )
        outcome = (moved, reply.get("code"), canceled)
        assert outcome in [(201, None, 200), (409, "already_canceled", 200)], outcome
        assert booked_slots(ivy) == []
        [credit] = credits_in(pack)
        assert credit["state"] == "available"
        assert credit["expires_at"][:10] == (NOW + timedelta(days=54)).date().isoformat()


def race_moves_in_a_course_that_is_nearly_full():
    """Twelve lessons are moved at once, when their course has room for three more bookings."""
    (jo_id, jo), (_, kit) = enroll("Jo", "student"), enroll("Kit", "tutor")
    issue(jo_id, 13, 400)
    course = call(jo, "POST", "/courses", {"slot_ids": offer_term(kit, 48, 13)})
    (lesson, *others), spare = course["bookings"], offer(kit, 50)
    for _ in range(497 - 13):
        spare, lesson = lesson["slot_id"], call(jo, "POST", f"/bookings/{lesson['id']}/move", {"slot_id": spare})
    moves = [(jo, f"/bookings/{old['id']}/move", {"slot_id": slot}) for old, slot in zip(others, offer_term(kit, 52, 12))]
    assert outcomes(post_at_once(moves)) == {"booked": 3, "too_many_moves": 9}
    canceled = call(kit, "POST", f"/courses/{course['id']}/cancel", {})
    assert outcomes(canceled["bookings"]) == {"canceled_with_notice": 487, "canceled_by_tutor": 13}


def largest_requests():
    (cy_id, cy), (_, vi) = enroll("\U0001f393" * 100, "student"), enroll("Vi", "tutor")
    packs = [issue(cy_id, 1000, 36_524 - i) for i in range(100)]
    assert len(credits_in(packs[0])) == 1000
    booking = call(cy, "POST", "/bookings", {"slot_id": offer(vi, 24 * 730, minutes=480)})
    assert booking["pack_id"] == packs[-1]
    assert sum(pack["available"] for pack in call(cy, "GET", "/packs")["items"]) == 99_999
    report = "/reports/expiring-credits?within_days=36525"
    page = call(ADMIN, "GET", report)
    while "next" in page:
        page = call(ADMIN, "GET", f"{report}&after={page['next']}")
    last = page["items"][-1]
    assert (last["expiring_credits"], last["last_tutor_name"]) == (99_999, "Vi"), last

    year = {"slot_ids": offer_term(vi, 48, 52)}
    preview = call(cy, "POST", "/courses/preview", year)["lessons"]
    course = call(cy, "POST", "/courses", year)
    soonest = [credit["id"] for credit in credits_in(packs[-1])[1:53]]
    assert [lesson["credit_id"] for lesson in preview] == soonest
    assert [lesson["credit_id"] for lesson in course["bookings"]] == soonest
    canceled = call(vi, "POST", f"/courses/{course['id']}/cancel", {})
    assert outcomes(canceled["bookings"]) == {"canceled_by_tutor": 52}
    moved = call(cy, "POST", f"/bookings/{booking['id']}/move", {"slot_id": offer(vi, 24 * 729, minutes=480)})
    assert moved["credit_id"] == booking["credit_id"]


with running(copies=2):
    race_for_credits()
    race_for_a_slot()
    race_for_an_hour()
    race_a_booking_against_a_withdrawal()
    race_a_booking_against_a_returned_credit()
    race_overlapping_terms()
    race_courses(share_a_slot=True)
    race_courses(share_a_slot=False)
    race_a_course_against_a_withdrawal_and_a_cancellation()
    race_moves()
    race_a_move_against_a_withdrawal_and_a_cancellation()
    race_moves_in_a_course_that_is_nearly_full()
    largest_requests()
