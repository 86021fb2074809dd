import keys
import tasks
import server/scenarios { Reply }
import ./school {
  Person, admin, column, credits_in, in_january, post_slot_ids, post_term, skip_to, student, tutor,
  utc,
}

with scenarios, Keys, keys.KeyChecks = school.fake_keys()

// The slots of Tom's term, which start at 03-02T21:00, 03-09T21:00, 03-16T20:00 and 03-30T20:00.
const a = 1
const b = 2
const c = 3
const d = 4

// Ann's packs. P has the credits 1 and 2, and Q has 3, 4 and 5.
const p = 1
const q = 2

// Runs a scene with Ann, who has no credits yet, and Tom, who offers the term.
fn with_term(scene: fn(Person, Person)) {
  in_january(() => {
    (ann, tom) = (student("Ann"), tutor("Tom"))
    expect column(post_term(tom.client, "2027-03-02T16:00", 5, ["2027-03-23"]), "id", "slots")
      == "{a} {b} {c} {d}"
    scene(ann, tom)
  })
}

fn buy_p(ann: Person) { expect ann.buy(2, utc("03-20T00:00")) == p }
fn buy_q(ann: Person) { expect ann.buy(3, utc("06-01T00:00")) == q }

fn count_bookings(person: Person) -> Int { person.client.get("/bookings").int_at("items.size") }

// ## Booking

test "a course's lessons are paid for in order of start, whatever order they're sent in" {
  with_term((ann, tom) => {
    _ = (buy_p(ann), buy_q(ann))
    course = ann.book_course([d, c, b, a])
    expect course.status() == 201
    expect (course.int_at("student_id"), course.int_at("tutor_id")) == (ann.id, tom.id)
    expect column(course, "slot_id", "bookings") == "{a} {b} {c} {d}"
    expect column(course, "pack_id", "bookings") == "{p} {p} {q} {q}"
    expect column(course, "credit_id", "bookings") == "1 2 3 4"
    expect column(course, "course_id", "bookings") == "1 1 1 1" and course.int_at("id") == 1
    expect credits_in(q) == "spent 06-01, spent 06-01, available 06-01"
  })
}

test "a course is seen by its student, its tutor and the administrator" {
  with_term((ann, tom) => {
    _ = (buy_p(ann), buy_q(ann))
    (course, _, _) = (ann.book_course([c, a]), ann.book_course([b]), ann.book(d))
    for client in [ann.client, tom.client, admin()] {
      expect client.get("/courses/1").body == course.body
      expect client.get("/bookings?course_id=1").json_at("items") == course.json_at("bookings")
      expect client.get("/courses/3").status() == 404
    }

    for other in [student("Bob"), tutor("Una")] {
      expect other.client.get("/courses/1").status() == 404
      expect other.client.get("/bookings?course_id=1").int_at("items.size") == 0
    }
  })
}

test "a lesson that's canceled alone stays in its course, and booking it again doesn't rejoin" {
  with_term((ann, _) => {
    buy_p(ann)
    expect ann.cancel(ann.book_course([a, b]).int_at("bookings.0.id")).int_at("course_id") == 1
    expect ann.book(a).json_at("course_id") == "null"
    expect column(ann.client.get("/courses/1"), "status", "bookings")
      == "canceled_with_notice booked"
  })
}

test "if any lesson can't be booked, none is, and the reply is the earliest one's refusal" {
  with_term((ann, tom) => {
    bob = student("Bob")
    _ = (buy_p(ann), bob.buy(1, utc("06-01T00:00")))
    later = tom.offer(utc("04-06T20:00"))
    expect bob.book(later).status() == 201
    expect ann.book_course([later, a]).text_at("code") == "slot_taken"
    expect ann.book_course([later, c, b, a]).text_at("code") == "no_credit"
    expect credits_in(p) == "available 03-20, available 03-20" and count_bookings(ann) == 0

    expect ann.book(tutor("Una").offer(utc("03-09T21:59"))).status() == 201
    expect ann.book_course([d, b, a]).text_at("code") == "student_busy"
    skip_to(utc("03-02T21:00"))
    refused = ann.book_course([d, b, a])
    expect refused.status() == 409 and refused.text_at("code") == "started"
    expect credits_in(p) == "spent 03-20, available 03-20" and count_bookings(ann) == 1
    expect admin().get("/courses/1").status() == 404
  })
}

test "a bad list is refused first, then a missing slot, and then several tutors" {
  with_term((ann, tom) => {
    path = each("/courses", "/courses/preview")
    (unas, unknown) = (tutor("Una").offer(utc("03-01T10:00")), 99)
    expect tom.client.delete("/slots/{d}").status() == 204
    bad_lists: List<List<Int>> = [
      [],
      [a, a],
      [unknown, unas, unknown],
      List.filled_by(53, i => i + 1),
    ]
    for ids in bad_lists {
      refused = post_slot_ids(ann.client, path, ids)
      expect refused.status() == 400 and not refused.contains("mixed_tutors")
    }

    for missing in [unknown, d] {
      expect post_slot_ids(ann.client, path, [a, unas, missing]).status() == 404
    }

    mixed = post_slot_ids(ann.client, path, [a, b, unas])
    expect mixed.status() == 400 and mixed.text_at("code") == "mixed_tutors"
    for client in [tom.client, admin()] { expect post_slot_ids(client, path, [a]).status() == 403 }
  })
}

test "of two courses that share a slot and are booked at once, one is booked whole" {
  with_term((ann, _) => {
    students = [ann, student("Bob")]
    wanted: List<List<Int>> = [[a, b, c], [d, c]]
    bought = students.map(person => person.buy(3, utc("06-01T00:00")))
    replies = simulate(only: [], () => tasks.map_index(2, i => students[i].book_course(wanted[i])))
    (winner, loser) = if replies[0].status() == 201 { (0, 1) } else { (1, 0) }
    expect replies[winner].int_at("bookings.size") == wanted[winner].size
    expect count_bookings(students[winner]) == wanted[winner].size
    expect replies[loser].status() == 409 and replies[loser].text_at("code") == "slot_taken"
    expect count_bookings(students[loser]) == 0
    expect credits_in(bought[loser]) == "available 06-01, available 06-01, available 06-01"
  })
}

test "a course and a single booking at once don't share a credit" {
  with_term((ann, _) => {
    buy_p(ann)
    statuses = simulate(only: [], () => tasks.map_index(2, i => {
      if i == 0 { ann.book_course([a, b]).status() } else { ann.book(c).status() }
    }))

    expect statuses.sorted() == [201, 409]
    expect count_bookings(ann) == if statuses[0] == 201 { 2 } else { 1 }
  })
}

// ## Previews

// Each lesson of a preview, as its slot, pack, credit and problem.
fn lines(preview: Reply) -> List<Text> {
  expect preview.status() == 200
  List.filled_by(preview.int_at("lessons.size"), i => {
    ["slot_id", "pack_id", "credit_id", "problem"]
      .map(field => preview.json_at("lessons.{i}.{field}"))
      .join(" ")
  })
}

test "a preview shows the credits that booking then takes, and saves nothing" {
  with_term((ann, _) => {
    _ = (buy_p(ann), buy_q(ann))
    preview = ann.preview([d, c, b, a])
    expect lines(preview) == ["1 1 1 null", "2 1 2 null", "3 2 3 null", "4 2 4 null"]
    expect credits_in(p) == "available 03-20, available 03-20" and count_bookings(ann) == 0

    course = ann.book_course([d, c, b, a])
    expect course.int_at("id") == 1
    for field in ["slot_id", "starts_at", "pack_id", "credit_id"] {
      expect column(course, field, "bookings") == column(preview, field, "lessons")
    }
  })
}

test "a lesson that has a problem uses up no credit, and the rest can be booked as shown" {
  with_term((ann, _) => {
    bob = student("Bob")
    _ = (buy_p(ann), bob.buy(1, utc("06-01T00:00")))
    expect bob.book(a).status() == 201
    expect lines(ann.preview([a, b, c, d]))
      == [`1 null null "slot_taken"`, "2 1 1 null", "3 1 2 null", `4 null null "no_credit"`]

    refused = ann.book_course([a, b, c, d])
    expect refused.status() == 409 and refused.text_at("code") == "slot_taken"
    expect credits_in(p) == "available 03-20, available 03-20" and count_bookings(ann) == 0
    expect column(ann.book_course([b, c]), "credit_id", "bookings") == "1 2"
  })
}

test "a preview shows lessons that have started, or that clash with another" {
  with_term((ann, _) => {
    buy_p(ann)
    expect ann.book(tutor("Una").offer(utc("03-09T20:01"))).int_at("credit_id") == 1
    skip_to(utc("03-02T21:00"))
    expect lines(ann.preview([c, b, a]))
      == [`1 null null "started"`, `2 null null "student_busy"`, "3 1 2 null"]
  })
}
