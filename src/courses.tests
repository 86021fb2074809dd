import keys
import tasks
import server/scenarios { Reply }
import ./school {
  Person, admin, column, credits_in, in_january, post_slot_ids, post_term, skip_to, student, tutor,
  utc,
}

with scenarios, Keys, keys.KeyChecks = school.fake_keys()

// The slots of Tom's term, which start at 03-02T21:00, 03-09T21:00, 03-16T20:00 and 03-30T20:00.
const a = 1
const b = 2
const c = 3
const d = 4

// Ann's packs. P has the credits 1 and 2, and Q has 3, 4 and 5.
const p = 1
const q = 2

// Runs a scene with Ann, who has no credits yet, and Tom, who offers the term.
fn with_term(scene: fn(Person, Person)) {
  in_january(() => {
    (ann, tom) = (student("Ann"), tutor("Tom"))
    expect column(post_term(tom.client, "2027-03-02T16:00", 5, ["2027-03-23"]), "id", "slots")
      == "{a} {b} {c} {d}"
    scene(ann, tom)
  })
}

fn buy_p(ann: Person) { expect ann.buy(2, utc("03-20T00:00")) == p }
fn buy_q(ann: Person) { expect ann.buy(3, utc("06-01T00:00")) == q }

fn count_bookings(person: Person) -> Int { person.client.get("/bookings").int_at("items.size") }

// ## Booking

test "a course's lessons are paid for in order of start, whatever order they're sent in" {
  with_term((ann, tom) => {
    _ = (buy_p(ann), buy_q(ann))
    course = ann.book_course([d, c, b, a])
    expect course.status() == 201
    expect (course.int_at("student_id"), course.int_at("tutor_id")) == (ann.id, tom.id)
    expect column(course, "slot_id", "bookings") == "{a} {b} {c} {d}"
    expect column(course, "pack_id", "bookings") == "{p} {p} {q} {q}"
    expect column(course, "credit_id", "bookings") == "1 2 3 4"
    expect column(course, "course_id", "bookings") == "1 1 1 1" and course.int_at("id") == 1
    expect credits_in(q) == "spent 06-01, spent 06-01, available 06-01"
  })
}

test "a course is seen by its student, its tutor and the administrator" {
  with_term((ann, tom) => {
    _ = (buy_p(ann), buy_q(ann))
    (course, _, _) = (ann.book_course([c, a]), ann.book_course([b]), ann.book(d))
    for client in [ann.client, tom.client, admin()] {
      expect client.get("/courses/1").body == course.body
      expect client.get("/bookings?course_id=1").json_at("items") == course.json_at("bookings")
      expect client.get("/courses/3").status() == 404
    }

    for other in [student("Bob"), tutor("Una")] {
      expect other.client.get("/courses/1").status() == 404
      expect other.client.get("/bookings?course_id=1").int_at("items.size") == 0
    }
  })
}

test "a lesson that's canceled alone stays in its course, and booking it again doesn't rejoin" {
  with_term((ann, _) => {
    buy_p(ann)
    expect ann.cancel(ann.book_course([a, b]).int_at("bookings.0.id")).int_at("course_id") == 1
    expect ann.book(a).json_at("course_id") == "null"
    expect column(ann.client.get("/courses/1"), "status", "bookings")
      == "canceled_with_notice booked"
  })
}

test "if any lesson can't be booked, none is, and the reply is the earliest one's refusal" {
  with_term((ann, tom) => {
    bob = student("Bob")
    _ = (buy_p(ann), bob.buy(1, utc("06-01T00:00")))
    later = tom.offer(utc("04-06T20:00"))
    expect bob.book(later).status() == 201
    expect ann.book_course([later, a]).text_at("code") == "slot_taken"
    expect ann.book_course([later, c, b, a]).text_at("code") == "no_credit"
    expect credits_in(p) == "available 03-20, available 03-20" and count_bookings(ann) == 0

    expect ann.book(tutor("Una").offer(utc("03-09T21:59"))).status() == 201
    expect ann.book_course([d, b, a]).text_at("code") == "student_busy"
    skip_to(utc("03-02T21:00"))
    refused = ann.book_course([d, b, a])
    expect refused.status() == 409 and refused.text_at("code") == "started"
    expect credits_in(p) == "spent 03-20, available 03-20" and count_bookings(ann) == 1
    expect admin().get("/courses/1").status() == 404
  })
}

test "a bad list is refused first, then a missing slot, and then several tutors" {
  with_term((ann, tom) => {
    path = each("/courses", "/courses/preview")
    (unas, unknown) = (tutor("Una").offer(utc("03-01T10:00")), 99)
    expect tom.client.delete("/slots/{d}").status() == 204
    bad_lists: List<List<Int>> = [
      [],
      [a, a],
      [unknown, unas, unknown],
      List.filled_by(53, i => i + 1),
    ]
    for ids in bad_lists {
      refused = post_slot_ids(ann.client, path, ids)
      expect refused.status() == 400 and not refused.contains("mixed_tutors")
    }

    for missing in [unknown, d] {
      expect post_slot_ids(ann.client, path, [a, unas, missing]).status() == 404
    }

    mixed = post_slot_ids(ann.client, path, [a, b, unas])
    expect mixed.status() == 400 and mixed.text_at("code") == "mixed_tutors"
    for client in [tom.client, admin()] { expect post_slot_ids(client, path, [a]).status() == 403 }
  })
}

test "of two courses that share a slot and are booked at once, one is booked whole" {
  with_term((ann, _) => {
    students = [ann, student("Bob")]
    wanted: List<List<Int>> = [[a, b, c], [d, c]]
    bought = students.map(person => person.buy(3, utc("06-01T00:00")))
    replies = simulate(only: [], () => tasks.map_index(2, i => students[i].book_course(wanted[i])))
    (winner, loser) = if replies[0].status() == 201 { (0, 1) } else { (1, 0) }
    expect replies[winner].int_at("bookings.size") == wanted[winner].size
    expect count_bookings(students[winner]) == wanted[winner].size
    expect replies[loser].status() == 409 and replies[loser].text_at("code") == "slot_taken"
    expect count_bookings(students[loser]) == 0
    expect credits_in(bought[loser]) == "available 06-01, available 06-01, available 06-01"
  })
}

test "a course and a single booking at once don't share a credit" {
  with_term((ann, _) => {
    buy_p(ann)
    statuses = simulate(only: [], () => tasks.map_index(2, i => {
      if i == 0 { ann.book_course([a, b]).status() } else { ann.book(c).status() }
    }))

    expect statuses.sorted() == [201, 409]
    expect count_bookings(ann) == if statuses[0] == 201 { 2 } else { 1 }
  })
}

// ## Previews

// Each lesson of a preview, as its slot, pack, credit and problem.
fn lines(preview: Reply) -> List<Text> {
  expect preview.status() == 200
  List.filled_by(preview.int_at("lessons.size"), i => {
    ["slot_id", "pack_id", "credit_id", "problem"]
      .map(field => preview.json_at("lessons.{i}.{field}"))
      .join(" ")
  })
}

test "a preview shows the credits that booking then takes, and saves nothing" {
  with_term((ann, _) => {
    _ = (buy_p(ann), buy_q(ann))
    preview = ann.preview([d, c, b, a])
    expect lines(preview) == ["1 1 1 null", "2 1 2 null", "3 2 3 null", "4 2 4 null"]
    expect credits_in(p) == "available 03-20, available 03-20" and count_bookings(ann) == 0

    course = ann.book_course([d, c, b, a])
    expect course.int_at("id") == 1
    for field in ["slot_id", "starts_at", "pack_id", "credit_id"] {
      expect column(course, field, "bookings") == column(preview, field, "lessons")
    }
  })
}

test "a lesson that has a problem uses up no credit, and the rest can be booked as shown" {
  with_term((ann, _) => {
    bob = student("Bob")
    _ = (buy_p(ann), bob.buy(1, utc("06-01T00:00")))
    expect bob.book(a).status() == 201
    expect lines(ann.preview([a, b, c, d]))
      == [`1 null null "slot_taken"`, "2 1 1 null", "3 1 2 null", `4 null null "no_credit"`]

    refused = ann.book_course([a, b, c, d])
    expect refused.status() == 409 and refused.text_at("code") == "slot_taken"
    expect credits_in(p) == "available 03-20, available 03-20" and count_bookings(ann) == 0
    expect column(ann.book_course([b, c]), "credit_id", "bookings") == "1 2"
  })
}

test "a preview shows lessons that have started, or that clash with another" {
  with_term((ann, _) => {
    buy_p(ann)
    expect ann.book(tutor("Una").offer(utc("03-09T20:01"))).int_at("credit_id") == 1
    skip_to(utc("03-02T21:00"))
    expect lines(ann.preview([c, b, a]))
      == [`1 null null "started"`, `2 null null "student_busy"`, "3 1 2 null"]
  })
}

// ## Cancellations

// Runs a scene in which Ann has booked the whole term as course 1, with P and Q.
fn with_course(scene: fn(Person, Person)) {
  with_term((ann, tom) => {
    _ = (buy_p(ann), buy_q(ann))
    expect ann.book_course([d, c, b, a]).int_at("id") == 1
    scene(ann, tom)
  })
}

fn statuses(course: Reply) -> Text { column(course, "status", "bookings") }

test "a student's cancellation of a course goes by each lesson's own notice" {
  with_course((ann, _) => {
    skip_to(utc("03-09T09:00"))
    for other in [student("Bob"), tutor("Una")] { expect other.cancel_course(1).status() == 404 }
    expect admin().post("/courses/1/cancel", `{}`).status() == 403

    course = ann.cancel_course(1)
    expect course.status() == 200 and course.body == ann.client.get("/courses/1").body
    expect statuses(course) == "booked canceled_late canceled_with_notice canceled_with_notice"
    expect course.text_at("bookings.1.canceled_at") == course.text_at("bookings.3.canceled_at")
    expect credits_in(p) == "spent 03-20, forfeited 03-20"
    expect credits_in(q) == "available 06-01, available 06-01, available 06-01"
    expect column(ann.client.get("/slots"), "id") == "{b} {c} {d}"

    again = ann.cancel_course(1)
    expect again.status() == 409 and again.text_at("code") == "nothing_to_cancel"
  })
}

test "a tutor cancels the lessons from one instant, and up to but not at another" {
  with_course((ann, tom) => {
    course = tom.cancel_course(1, from: utc("03-09T21:00"), until: utc("03-30T20:00"))
    expect statuses(course) == "booked canceled_by_tutor canceled_by_tutor booked"
    expect course.body == admin().get("/courses/1").body
    for slot in [b, c] { expect ann.book(slot).status() == 404 }
    expect credits_in(p) == "spent 03-20, available 04-03"
    expect credits_in(q) == "available 06-15, spent 06-01, available 06-01"
  })
}

test "a course's cancellation leaves alone what's canceled, outside its span or not in the course" {
  with_course((ann, tom) => {
    expect ann.cancel(ann.client.get("/courses/1").int_at("bookings.2.id")).status() == 200
    single = ann.book(c).int_at("id")
    for (from, until) in [
      ("03-09T21:00", "03-09T21:00"),
      ("04-01T00:00", "03-01T00:00"),
      ("03-09T21:01", "03-30T20:00"),
    ] {
      expect tom.cancel_course(1, utc(from), utc(until)).text_at("code") == "nothing_to_cancel"
    }

    expect statuses(ann.cancel_course(1, until: utc("03-02T21:01")))
      == "canceled_with_notice booked canceled_with_notice booked"
    expect statuses(tom.cancel_course(1, from: utc("03-09T21:01")))
      == "canceled_with_notice booked canceled_with_notice canceled_by_tutor"
    expect ann.client.get("/bookings/{single}").text_at("status") == "booked"
  })
}

test "a course isn't canceled by a request with a misspelled span, or with no body" {
  with_course((ann, _) => {
    for body in [`{"untill": "2027-03-03T00:00:00Z"}`, `{"until": "2027-03-03"}`, ""] {
      expect ann.client.post("/courses/1/cancel", body).status() == 400
    }

    expect statuses(ann.client.get("/courses/1")) == "booked booked booked booked"
  })
}

test "a range that's sent in the query is refused, and cancels nothing" {
  school.with_ann_and_tom((ann, tom) => {
    expect ann.book_course([1, 2, 3]).status() == 201
    for query in ["from=2027-01-20T00:00:00Z", "until=2027-01-20T00:00:00Z", "form=x"] {
      for person in [ann, tom] {
        refused = person.client.post("/courses/1/cancel?{query}", `{}`)
        expect refused.status() == 400 and refused.text_at("code") == "bad_query"
        expect refused.text_at("error").contains("body")
      }
    }

    expect statuses(ann.client.get("/courses/1")) == "booked booked booked"
    expect statuses(ann.cancel_course(1, from: utc("01-20T00:00")))
      == "booked booked canceled_with_notice"
  })
}

test "a query is refused after the caller is checked, and before the course is looked for" {
  school.with_ann_and_tom((ann, _) => {
    expect ann.book_course([1]).int_at("id") == 1
    for (person, id) in [(student("Bob"), 1), (ann, 99)] {
      refused = person.client.post("/courses/{id}/cancel?x=1", `{}`)
      expect refused.status() == 400 and refused.text_at("code") == "bad_query"
      expect person.cancel_course(id).status() == 404
    }

    expect admin().post("/courses/1/cancel?x=1", `{}`).status() == 403
    expect scenarios.anonymous().post("/courses/1/cancel?x=1", `{}`).status() == 401
  })
}

type Word = Text where it.size <= 20
data Parameter { name: Word, value: Word? }
type Parameters = List<Parameter> where 1 <= it.size <= 3

fn Parameter.encoded(self) -> Text {
  if @value is some(value) { return "{@name.percent_encode()}={value.percent_encode()}" }
  if @name.is_empty() { "=" } else { @name.percent_encode() }
}

test "whatever a query has, and whatever is in the body, it stops a course's cancellation" (
  query: Parameters,
  by_tutor: Bool,
) {
  with_course((ann, tom) => {
    client = if by_tutor { tom.client } else { ann.client }
    path = "/courses/1/cancel?{query.map(parameter => parameter.encoded()).join("&")}"
    for body in [`{}`, `{"from": "2027-03-20T00:00:00Z"}`, `{"form": 1}`, ""] {
      refused = client.post(path, body)
      expect refused.status() == 400 and refused.text_at("code") == "bad_query"
    }

    expect statuses(client.get("/courses/1")) == "booked booked booked booked"
  })
}

test "other routes ignore unknown parameters, and a bare question mark isn't one" {
  with_course((ann, _) => {
    expect ann.client.get("/courses/1?form=x").status() == 200
    expect ann.client.post("/bookings/1/cancel?form=x", "").status() == 200
    expect ann.client.post("/courses/1/cancel?", `{}`).status() == 200
  })
}

test "when both sides cancel a course at once, one of them cancels all of it" {
  with_course((ann, tom) => {
    sides = [ann, tom]
    replies = simulate(only: [], () => tasks.map_index(2, i => sides[i].cancel_course(1)))
    winner = if replies[0].status() == 200 { 0 } else { 1 }
    expect replies[1 - winner].text_at("code") == "nothing_to_cancel"
    (status, credits) = if winner == 0 {
      ("canceled_with_notice", "available 03-20, available 03-20")
    } else {
      ("canceled_by_tutor", "available 04-03, available 04-03")
    }

    expect statuses(admin().get("/courses/1")) == [status; 4].join(" ")
    expect credits_in(p) == credits
  })
}
