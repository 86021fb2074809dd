// The database refuses what no route should do, in case a later one tries.
import keys
import sql
import server/scenarios
import server/test_db
import ./main
import ./rules { Status }
import ./school {
  admin, credits_in, march, run_sql, skip_to, student, tutor, utc, with_server, with_token,
}

with scenarios, Keys, keys.KeyChecks = school.fake_keys()

// Returns what the database says against a transaction, or "saved".
fn outcome_of_all(statements: [Sql]) -> Text {
  run_sql(statements) catch e { return e.operator_message() }
  "saved"
}

fn outcome(statement: Sql) -> Text { outcome_of_all([statement]) }

// It names `course_id` only if there's a course, since the first release had no such column.
fn new_booking(
  student_id: Int,
  slot_id: Int,
  credit_id: Int,
  booked_at: Moment = march(1),
  status: Status = :booked,
  canceled_at: Moment? = none,
  course_id: Int? = none,
) -> Sql {
  course_column: Sql = if course_id is none { "" } else { ", course_id" }
  course_value: Sql = if course_id is some(id) { ", {id}" } else { "" }
  """
    insert into booking (slot_id, student_id, tutor_id, starts_at, ends_at, pack_id, credit_id,
      booked_at, status, canceled_at {course_column})
    select slot.id, {student_id}, tutor_id, starts_at, ends_at, pack_id, credit.id,
      {booked_at}, {status}, {canceled_at} {course_value}
    from slot, credit where slot.id = {slot_id} and credit.id = {credit_id}
    """
}

fn force_booking(student_id: Int, slot_id: Int, credit_id: Int) -> Text {
  outcome(new_booking(student_id, slot_id, credit_id))
}

test "the database refuses writes that would break the rules" {
  with_server(() => {
    (ann, bo, tom, una) = (student("Ann"), student("Bo"), tutor("Tom"), tutor("Una"))
    _ = (ann.buy(3, march(10)), bo.buy(1, march(10)))
    (spent, forfeited, unused, bos) = (1, 2, 3, 4)
    (booked, open) = (tom.offer(march(3)), tom.offer(march(4)))
    expect ann.book(booked).int_at("credit_id") == spent
    expect ann.cancel(ann.book(tom.offer(march(1, 12))).int_at("id")).int_at("credit_id")
      == forfeited

    expect force_booking(ann.id, open, each(spent, forfeited)).contains("credit_spent_once")
    expect force_booking(ann.id, open, bos).contains("paid_with_own_credit")
    expect force_booking(ann.id, tom.offer(march(10)), unused).contains("credit_valid_at_lesson")
    expect force_booking(bo.id, booked, bos).contains("slot_booked_once")
    expect force_booking(ann.id, una.offer(march(3)), unused).contains("student_in_one_place")
    expect outcome(
      "update booking set status = 'canceled_with_notice' where status = 'canceled_late'"
    ).contains("cancellation_is_final")
    expect outcome("update credit set expires_at = {march(9)}")
      .contains("credit_keeps_pack_and_life")
    expect force_booking(ann.id, open, unused) == "saved"
  })
}

test "the database keeps a tutor from having two lessons at once" {
  with_server(() => {
    (ann, bo, tom) = (student("Ann"), student("Bo"), tutor("Tom"))
    _ = (ann.buy(1, march(10)), bo.buy(1, march(10)))
    (withdrawn, bos_credit) = (tom.offer(march(3)), 2)
    expect tom.client.delete("/slots/{withdrawn}").status() == 204
    booked = tom.offer(march(3) + 30m)
    expect ann.book(booked).status() == 201

    expect force_booking(bo.id, withdrawn, bos_credit).contains("booked_slot_is_offered")
    expect outcome("update slot set is_withdrawn = true where id = {booked}")
      .contains("booked_slot_is_offered")
    expect outcome("update slot set is_withdrawn = false where id = {withdrawn}")
      .contains("tutor_in_one_place")
  })
}

test "the database won't free a credit by deleting or changing its booking" {
  with_server(() => {
    (ann, tom) = (student("Ann"), tutor("Tom"))
    (pack, unused) = (ann.buy(3, march(10)), 3)
    booked = ann.book(tom.offer(march(3))).int_at("id")
    forfeited = ann.cancel(ann.book(tom.offer(march(1, 12))).int_at("id")).int_at("id")
    too_late = tom.offer(march(11))
    for id in [booked, forfeited] {
      expect outcome("delete from booking where id = {id}").contains("booking_is_kept")
    }

    expect outcome("update booking set credit_id = {unused} where id = {booked}")
      .contains("booking_keeps_its_terms")
    expect outcome("""
      update booking set (slot_id, starts_at, ends_at) =
        (select id, starts_at, ends_at from slot where id = {too_late})
      where id = {booked}
      """)
      .contains("booking_keeps_its_terms")
    expect credits_in(pack) == "spent 03-10, forfeited 03-10, available 03-10"
  })
}

test "the database won't take away a credit, or change a pack" {
  with_server(() => {
    ann = student("Ann")
    (_, twin) = (ann.buy(1, march(10)), ann.buy(1, march(10)))
    expect outcome("update credit set pack_id = {twin}").contains("credit_keeps_pack_and_life")
    expect outcome("delete from credit").contains("credit_is_kept")
    expect outcome("delete from pack").contains("credit_student_id_pack_id_fkey")
    expect outcome("update pack set expires_at = {march(24)}").contains("pack_never_changes")
  })
}

// The scenes that use this have one booking.
fn cancellation(status: Status, at: Moment) -> Sql {
  "update booking set status = {status}, canceled_at = {at}"
}

test "the database only saves a cancellation that fits its notice" {
  with_server(() => {
    (ann, tom) = (student("Ann"), tutor("Tom"))
    _ = (ann.buy(1, march(10)), ann.book(tom.offer(march(5))))
    deadline = march(4)
    for (status, at) in [
      (Status.canceled_late, deadline),
      (Status.canceled_with_notice, deadline + 1us),
      (Status.canceled_late, march(5)),
      (Status.canceled_by_tutor, march(5)),
    ] {
      expect outcome(cancellation(status, at)).contains("cancellation_goes_by_notice")
    }

    expect outcome(
      each(
        cancellation(:canceled_with_notice, deadline),
        cancellation(:canceled_late, deadline + 1us),
      )
    ) == "saved"
  })
}

test "the database won't add a booking that's already canceled" {
  with_server(() => {
    (ann, tom) = (student("Ann"), tutor("Tom"))
    (pack, slot) = (ann.buy(1, march(10)), tom.offer(march(5)))
    status = each(Status.canceled_late, Status.canceled_with_notice)
    canceled_at = each(march(2), march(4, 12), march(6))
    expect outcome(
      new_booking(ann.id, slot, credit_id: 1, status: status, canceled_at: canceled_at)
    ).contains("booking_begins_booked")
    expect credits_in(pack) == "available 03-10"
  })
}

fn extension(credit_id: Int, expires_at: Moment) -> Sql {
  "update credit set expires_at = {expires_at} where id = {credit_id}"
}

test "the database extends a credit exactly when its lesson's tutor cancels" {
  with_server(() => {
    (ann, tom) = (student("Ann"), tutor("Tom"))
    (pack, _) = (ann.buy(2, march(10)), ann.book(tom.offer(march(5))))
    (spent, other) = (1, 2)
    by_tutor = cancellation(:canceled_by_tutor, march(2))
    two_weeks_more = extension(spent, march(24))
    wrong: List<List<Sql>> = [
      [two_weeks_more],
      [by_tutor],
      [by_tutor, extension(spent, march(24) + 1us)],
      [by_tutor, extension(other, march(24))],
      [by_tutor, two_weeks_more, extension(other, march(24))],
      [cancellation(:canceled_with_notice, march(2)), two_weeks_more],
      [
        "insert into credit (pack_id, student_id, expires_at) values ({pack}, {ann.id}, {march(11)})",
      ],
    ]

    for statements in wrong {
      expect outcome_of_all(statements).contains("credit_extended_by_tutors_only")
    }

    expect outcome_of_all([by_tutor, two_weeks_more]) == "saved"
    expect outcome(extension(spent, march(38))).contains("credit_extended_by_tutors_only")
    expect credits_in(pack) == "available 03-24, available 03-10"
  })
}

test "the database only lets a booking take the soonest-expiring credit that's unused and valid" {
  with_server(() => {
    (ann, bo, tom) = (student("Ann"), student("Bo"), tutor("Tom"))
    _ = (ann.buy(1, march(30)), ann.buy(3, march(20)), ann.buy(1, march(10)), bo.buy(1, march(15)))
    (latest, forfeited, returned, newer) = (1, 2, 3, 4)
    skip_to(march(9, 12))
    for (day, credit) in [(10, forfeited), (12, returned)] {
      expect ann.cancel(ann.book(tom.offer(march(day))).int_at("id")).int_at("credit_id") == credit
    }

    // Ann's last pack expires just as this starts.
    slot = ann.client.get("/slots").int_at("items.0.id")
    for credit in [latest, newer] {
      expect force_booking(ann.id, slot, credit).contains("soonest_credit_first")
    }

    expect force_booking(ann.id, slot, returned) == "saved"
  })
}

test "the database lets only a move pass over an older credit, and only one that ties" {
  with_server(() => {
    (ann, tom, una) = (student("Ann"), tutor("Tom"), tutor("Una"))
    _ = (ann.buy(3, march(20)), ann.buy(1, march(10)))
    (own, newer) = (2, 3)
    (first, second) = (ann.book(tom.offer(march(11))), ann.book(tom.offer(march(12))))
    expect ann.cancel(first.int_at("id")).status() == 200 and second.int_at("credit_id") == own

    (early, late, unas) = (tom.offer(march(9)), tom.offer(march(13)), una.offer(march(13)))
    for (slot, credit, booked_at, expected) in [
      (early, own, march(2), "soonest_credit_first"),
      (late, newer, march(2), "soonest_credit_first"),
      (late, own, march(2) + 1us, "soonest_credit_first"),
      (unas, own, march(2), "soonest_credit_first"),
      (late, own, march(2), "saved"),
    ] {
      statements: List<Sql> = [
        "update booking set status = 'canceled_with_notice', canceled_at = {march(2)} where id = 2",
        new_booking(ann.id, slot, credit, booked_at),
      ]

      expect outcome_of_all(statements).contains(expected)
    }
  })
}

test "the database keeps a lesson in the course that it began in, with the same two people" {
  with_server(() => {
    (ann, bo, tom, una) = (student("Ann"), student("Bo"), tutor("Tom"), tutor("Una"))
    (_, slot) = (ann.buy(1, march(10)), tom.offer(march(5)))
    for (pupil, teacher) in [(bo, tom), (ann, una), (ann, tom)] {
      expect outcome("insert into course (student_id, tutor_id) values ({pupil.id}, {teacher.id})")
        == "saved"
    }

    for (course, expected) in [(1, "in_own_course"), (2, "in_own_course"), (3, "saved")] {
      expect outcome(new_booking(ann.id, slot, credit_id: 1, course_id: course)).contains(expected)
    }

    // Another rule refuses any update that isn't a cancellation.
    expect outcome(
      "update booking set course_id = null, status = 'canceled_with_notice', canceled_at = {march(2)}"
    ).contains("booking_keeps_its_course")
    expect outcome("update course set student_id = {bo.id}").contains("in_own_course")
    expect outcome("delete from course").contains("in_own_course")
  })
}

// The first release had ten migrations, of which the last is `index_for_expiring_credits`.
const first_release_steps = 10

// As the first release would leave them. Tom has canceled twice, and offered the same time again.
fn first_release_rows() -> List<Sql> {
  (ann, extended, spent) = (1, 1, 2)
  (booked_at, canceled_at) = (utc("02-02T00:00"), utc("02-03T00:00"))
  [
    """
      insert into account (name, role) values ('Ann', 'student'), ('Tom', 'tutor');
      insert into pack (student_id, issued_at, expires_at) values (1, '2027-02-01Z', '2027-03-10Z');
      insert into credit (pack_id, student_id, expires_at)
      values (1, 1, '2027-04-07Z'), (1, 1, '2027-03-10Z');
      insert into slot (tutor_id, starts_at, ends_at, is_withdrawn)
      select 2, '2027-03-05Z', '2027-03-05 01:00Z', n < 3 from generate_series(1, 3) n
      """,
    new_booking(ann, slot_id: 1, extended, booked_at, :canceled_by_tutor, canceled_at),
    new_booking(ann, slot_id: 2, extended, booked_at, :canceled_by_tutor, canceled_at),
    new_booking(ann, slot_id: 3, spent, booked_at),
  ]
}

test "the later rules can be added to a database that the first release has used" {
  first_release = Migrations.steps[..first_release_steps]
  test_db.run(main.main, first_release, inserts: first_release_rows(), () => {
    expect credits_in(1) == "available 04-07, spent 03-10"
    expect admin().get("/bookings/3").json_at("course_id") == "null"
    tom = with_token("Tom", admin().post("/accounts/2/token", "").text_at("token"))
    expect tom.post("/bookings/3/cancel", "").status() == 200
    expect credits_in(1) == "available 04-07, available 03-24"
    expect outcome(extension(2, march(25))).contains("credit_extended_by_tutors_only")
  })
}
