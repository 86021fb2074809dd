import keys
import server/scenarios { Reply }
import ./school {
  admin, column, in_january, march, post_pack, skip_to, student, tutor, utc, with_server,
}

with scenarios, Keys, keys.KeyChecks = school.fake_keys()

fn report(query: Str = "") -> Reply { admin().get("/reports/expiring-credits{query}") }

test "the report has the students whose unused credits expire soon, most urgent first" {
  with_server(() => {
    (ann, bo, cy, di, tom) =
      (student("Ann"), student("Bo"), student("Cy"), student("Di"), tutor("Tom"))
    _ = (ann.buy(2, march(12)), ann.buy(1, march(10)), ann.buy(5, march(30)))
    _ = (bo.buy(3, march(5)), cy.buy(2, march(8)), di.buy(4, march(2)))

    // Cy spends one credit and forfeits the other, and Di's expire.
    expect cy.book(tom.offer(march(7))).status() == 201
    expect cy.cancel(cy.book(tom.offer(march(1, 12))).int_at("id")).status() == 200
    skip_to(march(2, 1))

    expect column(report(), "student_name") == "Bo Ann"
    expect column(report(), "expiring_credits") == "3 3"
    expect column(report(), "first_expires_at") == "{march(5)} {march(10)}"
    expect column(report("?within_days=7"), "student_name") == "Bo"
    expect column(report("?within_days=8"), "expiring_credits") == "3 1"
    expect column(report("?within_days=28"), "expiring_credits") == "3 8"
    expect column(report("?after={report("?limit=1").text_at("next")}"), "student_name") == "Ann"
  })
}

test "the report names the tutor of the booking that was made last" {
  with_server(() => {
    (ann, tom, una) = (student("Ann"), tutor("Tom"), tutor("Una"))
    _ = ann.buy(3, march(10))
    expect report().json_at("items.0.last_tutor_name") == "null"

    expect ann.book(tom.offer(march(8))).status() == 201
    id = ann.book(una.offer(march(4))).int_at("id")
    expect column(report(), "last_tutor_name") == "Una"
    expect column(report(), "last_lesson_at") == "{march(4)}"

    // The extended credit is no longer about to expire.
    expect una.cancel(id).status() == 200
    expect column(report(), "last_tutor_id") == "{una.id}"
    expect column(report(), "last_status") == "canceled_by_tutor"
    expect column(report(), "expiring_credits") == "1"
  })
}

test "a student's last booking is the latest lesson of their course, until they move one" {
  school.with_ann_and_tom((ann, _) => {
    earlier = ann.book_course([3, 2]).int_at("bookings.0.id")
    booked = report("?within_days=365")
    expect ann.move(earlier, 1).status() == 201
    moved = report("?within_days=365")
    for (page, last_lesson_at) in [(booked, utc("01-26T16:00")), (moved, utc("01-12T16:00"))] {
      expect column(page, "last_lesson_at") == "{last_lesson_at}"
      expect column(page, "expiring_credits") == "1" and column(page, "last_status") == "booked"
    }
  })
}

test "only the administrator sees the report" {
  with_server(() => {
    for person in [student("Ann"), tutor("Tom")] {
      expect person.client.get("/reports/expiring-credits").status() == 403
    }

    for days in [0, 36_526] { expect report("?within_days={days}").status() == 400 }
  })
}

// ## Pages

test "read by student, the report reaches one who becomes more urgent between its pages" {
  in_january(() => {
    (bob, ann, tom) = (student("Bob"), student("Ann"), tutor("Tom"))
    _ = bob.buy(1, utc("01-15T00:00"))
    _ = (ann.buy(1, utc("01-13T00:00")), ann.buy(1, utc("01-18T00:00")))
    id = ann.book(tom.offer(utc("01-12T16:00"))).int_at("id")

    first = report("?order=student&limit=1")
    expect column(first, "student_name") == "Bob"
    expect ann.cancel(id).status() == 200
    second = report("?order=student&limit=1&after={first.text_at("next")}")
    expect column(second, "student_name") == "Ann" and not second.contains(`"next"`)
    expect column(second, "expiring_credits") == "2"
    expect column(second, "first_expires_at") == "{utc("01-13T00:00")}"

    for query in ["", "?order=urgency"] {
      expect column(report(query), "student_name") == "Ann Bob"
    }

    expect report("?order=student").json_at("items.1") == report().json_at("items.0")
    for order in ["name", "Student", ""] { expect report("?order={order}").status() == 400 }
    expect report("?after={first.text_at("next")}").status() == 400
  })
}

type Who = Int where 0 <= it <= 4
type Day = Int where 3 <= it <= 14
type Limit = Int where 1 <= it <= 3

type Change =
  | buy(Who, Day)
  | book(Who)
  | student_cancels(Who)
  | tutor_cancels(Who)
  | enroll(Day)
  | wait_a_day

type Changes = List<Change> where it.size <= 4

// The ids of the students in a page.
fn ids_in(page: Reply) -> List<Int> {
  List.filled_by(page.int_at("items.size"), i => page.int_at("items.{i}.student_id"))
}

test "read by student, the report has each who belongs in it throughout once, whatever changes" (
  expirations: [(Day, Day); 5],
  limit: Limit,
  between_pages: [Changes; 4],
) {
  set_time_limit(120s)
  with_server(() => {
    (students, tom) = (List.filled_by(5, i => student("Student {i}")), tutor("Tom"))
    var lessons = List<Int>()
    for i, (one, other) in expirations {
      _ = (students[i].buy(1, march(one)), students[i].buy(1, march(other)))
      lessons.push(students[i].book(tom.offer(march(2, 12 + i))).int_at("id"))
    }

    // The whole report fits on one page, which says who belongs in it at the time.
    var throughout = Set.of(ids_in(report())), hours = 0, pages = 1
    var page = report("?order=student&limit={limit}"), seen = ids_in(page)
    while page.contains(`"next"`) {
      for change in between_pages.get(pages - 1) else [] {
        match change {
          :buy(who, day) => { _ = post_pack(admin(), students[who].id, 1, march(day)) }
          :book(who) => {
            hours += 1
            _ = students[who].book(tom.offer(Clock.now() + 32h + 2h * hours))
          }
          :student_cancels(who) => { _ = students[who].cancel(lessons[who]) }
          :tutor_cancels(who) => { _ = tom.cancel(lessons[who]) }
          :enroll(day) => { _ = post_pack(admin(), student("New").id, 1, march(day)) }
          :wait_a_day => skip_to(Clock.now() + 24h)
        }
      }

      throughout = throughout.intersection(Set.of(ids_in(report())))
      page = report("?order=student&limit={limit}&after={page.text_at("next")}")
      seen.append(ids_in(page))
      pages += 1
    }

    expect Set.of(seen).has_all(throughout) and Set.of(seen).size == seen.size
    expect seen.is_sorted()
  })
}
