import keys
import server/scenarios { Reply }
import ./school { admin, column, in_january, march, skip_to, student, tutor, utc, with_server }

with scenarios, Keys, keys.KeyChecks = school.fake_keys()

fn report(query: Str = "") -> Reply { admin().get("/reports/expiring-credits{query}") }

test "the report has the students whose unused credits expire soon, most urgent first" {
  with_server(() => {
    (ann, bo, cy, di, tom) =
      (student("Ann"), student("Bo"), student("Cy"), student("Di"), tutor("Tom"))
    _ = (ann.buy(2, march(12)), ann.buy(1, march(10)), ann.buy(5, march(30)))
    _ = (bo.buy(3, march(5)), cy.buy(2, march(8)), di.buy(4, march(2)))

    // Cy spends one credit and forfeits the other, and Di's expire.
    expect cy.book(tom.offer(march(7))).status() == 201
    expect cy.cancel(cy.book(tom.offer(march(1, 12))).int_at("id")).status() == 200
    skip_to(march(2, 1))

    expect column(report(), "student_name") == "Bo Ann"
    expect column(report(), "expiring_credits") == "3 3"
    expect column(report(), "first_expires_at") == "{march(5)} {march(10)}"
    expect column(report("?within_days=7"), "student_name") == "Bo"
    expect column(report("?within_days=8"), "expiring_credits") == "3 1"
    expect column(report("?within_days=28"), "expiring_credits") == "3 8"
    expect column(report("?after={report("?limit=1").text_at("next")}"), "student_name") == "Ann"
  })
}

test "the report names the tutor of the booking that was made last" {
  with_server(() => {
    (ann, tom, una) = (student("Ann"), tutor("Tom"), tutor("Una"))
    _ = ann.buy(3, march(10))
    expect report().json_at("items.0.last_tutor_name") == "null"

    expect ann.book(tom.offer(march(8))).status() == 201
    id = ann.book(una.offer(march(4))).int_at("id")
    expect column(report(), "last_tutor_name") == "Una"
    expect column(report(), "last_lesson_at") == "{march(4)}"

    // The extended credit is no longer about to expire.
    expect una.cancel(id).status() == 200
    expect column(report(), "last_tutor_id") == "{una.id}"
    expect column(report(), "last_status") == "canceled_by_tutor"
    expect column(report(), "expiring_credits") == "1"
  })
}

test "only the administrator sees the report" {
  with_server(() => {
    for person in [student("Ann"), tutor("Tom")] {
      expect person.client.get("/reports/expiring-credits").status() == 403
    }

    for days in [0, 36_526] { expect report("?within_days={days}").status() == 400 }
  })
}

// ## Pages

test "read by student, the report reaches one who becomes more urgent between its pages" {
  in_january(() => {
    (bob, ann, tom) = (student("Bob"), student("Ann"), tutor("Tom"))
    _ = bob.buy(1, utc("01-15T00:00"))
    _ = (ann.buy(1, utc("01-13T00:00")), ann.buy(1, utc("01-18T00:00")))
    id = ann.book(tom.offer(utc("01-12T16:00"))).int_at("id")

    first = report("?order=student&limit=1")
    expect column(first, "student_name") == "Bob"
    expect ann.cancel(id).status() == 200
    second = report("?order=student&limit=1&after={first.text_at("next")}")
    expect column(second, "student_name") == "Ann" and not second.contains(`"next"`)
    expect column(second, "expiring_credits") == "2"
    expect column(second, "first_expires_at") == "{utc("01-13T00:00")}"

    for query in ["", "?order=urgency"] {
      expect column(report(query), "student_name") == "Ann Bob"
    }

    expect report("?order=student").json_at("items.1") == report().json_at("items.0")
    for order in ["name", "Student", ""] { expect report("?order={order}").status() == 400 }
    expect report("?after={first.text_at("next")}").status() == 400
  })
}
