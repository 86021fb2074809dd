import keys
import tasks
import server/scenarios { Reply }
import server/test_db
import ./school {
  Person, admin, column, credits_in, in_january, post_move, run_sql, skip_to, student, tutor, utc,
}

with scenarios, Keys, keys.KeyChecks = school.fake_keys()

// Tom's slots, at 16:00 on January 12, 14, 19 and 21, and Una's, which overlaps B.
const a = 1
const b = 2
const c = 3
const d = 4
const e = 5

// Ann's first pack, and her first booking.
const pack = 1
const lesson = 1

// Runs a scene with Ann and Bob, who have no credits yet, and Tom.
fn with_slots(scene: fn(Person, Person, Person)) {
  in_january(() => {
    tom = tutor("Tom")
    for day in [12, 14, 19, 21] { _ = tom.offer(utc("01-{day}T16:00")) }
    expect tutor("Una").offer(utc("01-14T16:30")) == e
    scene(student("Ann"), student("Bob"), tom)
  })
}

// The same, once Ann has that many credits and has booked A, and Bob has one.
fn with_single_booking(credits: Int, scene: fn(Person, Person, Person)) {
  with_slots((ann, bob, tom) => {
    _ = (ann.buy(credits, utc("06-01T00:00")), bob.buy(1, utc("06-01T00:00")))
    expect ann.book(a).int_at("id") == lesson
    scene(ann, bob, tom)
  })
}

// Each of the person's bookings, as its slot and its status, such as "1 booked".
fn lessons_of(person: Person) -> Text {
  list = person.client.get("/bookings")
  List
    .filled_by(list.int_at("items.size"), i => {
      "{list.int_at("items.{i}.slot_id")} {list.text_at("items.{i}.status")}"
    })
    .join(", ")
}

fn refusal(reply: Reply) -> Text { "{reply.status()} {reply.text_at("code")}" }

test "a move cancels the old lesson, and books the new one on the same credit" {
  with_single_booking(1, (ann, _, _) => {
    moved = ann.move(lesson, b)
    id = moved.int_at("id")
    expect moved.status() == 201 and id != lesson and moved.json_at("course_id") == "null"
    expect (moved.int_at("pack_id"), moved.int_at("credit_id")) == (pack, 1)
    expect ann.client.get("/bookings/{id}").body == moved.body
    expect lessons_of(ann) == "{a} canceled_with_notice, {b} booked"
    expect column(ann.client.get("/slots"), "id") == "{a} {e} {c} {d}"
    expect credits_in(pack) == "spent 06-01"

    expect refusal(ann.move(lesson, c)) == "409 already_canceled"
    expect ann.move(id, a).status() == 201
    expect lessons_of(ann) == "{a} canceled_with_notice, {a} booked, {b} canceled_with_notice"
  })
}

// A scene can't skip to an exact instant, so it's rules.tests that has that.
test "a lesson can be moved until 24 hours before it starts" {
  with_single_booking(1, (ann, _, _) => {
    skip_to(utc("01-11T16:00") - 2ms)
    expect ann.move(lesson, b).status() == 201
    expect lessons_of(ann) == "{a} canceled_with_notice, {b} booked"
  })
}

test "any later, a move is refused before its slot is looked at, and forfeits nothing" {
  with_single_booking(1, (ann, _, _) => {
    for (at, code) in [(utc("01-11T16:00") + 1s, "too_late"), (utc("01-12T16:00"), "started")] {
      skip_to(at)
      for slot in [b, e, 99] { expect refusal(ann.move(lesson, slot)) == "409 {code}" }
      expect lessons_of(ann) == "{a} booked" and credits_in(pack) == "spent 06-01"
    }
  })
}

test "a move to a slot that's taken, missing or another tutor's changes nothing" {
  with_single_booking(1, (ann, bob, tom) => {
    expect bob.book(b).status() == 201 and tom.client.delete("/slots/{c}").status() == 204
    for slot in [b, a] { expect refusal(ann.move(lesson, slot)) == "409 slot_taken" }
    for slot in [c, 99] { expect ann.move(lesson, slot).status() == 404 }
    expect refusal(ann.move(lesson, e)) == "400 mixed_tutors"
    expect lessons_of(ann) == "{a} booked" and credits_in(pack) == "spent 06-01"
  })
}

test "only a lesson's student can move it" {
  with_single_booking(1, (ann, bob, tom) => {
    expect bob.move(lesson, b).status() == 404 and ann.move(99, b).status() == 404
    for client in [tom.client, admin()] {
      for id in [lesson, 99] { expect post_move(client, id, b).status() == 403 }
    }

    expect lessons_of(ann) == "{a} booked"
  })
}

test "a lesson can't be moved to a time when its student has another" {
  with_single_booking(2, (ann, _, _) => {
    expect ann.book(e).status() == 201
    expect refusal(ann.move(lesson, b)) == "409 student_busy"
    expect refusal(ann.move(lesson, e)) == "400 mixed_tutors"
    expect ann.move(lesson, c).int_at("credit_id") == 1
  })
}

test "a lesson can be moved to a slot that's about to start, but not to one that has" {
  with_single_booking(1, (ann, _, tom) => {
    (id, next) = (ann.move(lesson, d).int_at("id"), tom.offer(utc("01-12T17:00")))
    skip_to(utc("01-12T16:00"))
    expect refusal(ann.move(id, a)) == "409 started"
    expect ann.move(id, next).status() == 201 and credits_in(pack) == "spent 06-01"
  })
}

// ## Which credit pays

test "a moved lesson keeps its credit, though an older one that expires with it is unused" {
  with_single_booking(2, (ann, _, _) => {
    second = ann.book(c).int_at("id")
    expect ann.cancel(lesson).status() == 200
    expect ann.move(second, d).int_at("credit_id") == 2
    expect credits_in(pack) == "available 06-01, spent 06-01"
  })
}

test "a moved lesson takes a credit that expires sooner than its own, if that's valid then" {
  with_single_booking(1, (ann, _, _) => {
    sooner = ann.buy(1, utc("01-19T16:00"))
    moved = ann.move(lesson, c)
    expect moved.int_at("pack_id") == pack
    expect ann.move(moved.int_at("id"), b).int_at("pack_id") == sooner
    expect credits_in(pack) == "available 06-01" and credits_in(sooner) == "spent 01-19"
  })
}

test "a lesson can only be moved past its credit's expiration if another credit can pay" {
  with_slots((ann, _, _) => {
    _ = (ann.buy(1, utc("01-19T16:00")), ann.book(a))
    expect refusal(ann.move(lesson, c)) == "409 no_credit"
    expect lessons_of(ann) == "{a} booked" and credits_in(pack) == "spent 01-19"

    (_, next) = (ann.buy(1, utc("06-01T00:00")), ann.buy(1, utc("02-01T00:00")))
    expect ann.move(lesson, c).int_at("pack_id") == next
    expect credits_in(pack) == "available 01-19" and credits_in(next) == "spent 02-01"
  })
}

// The access test can't try this of a request that only works once.
test "whichever credit pays, a move changes no account, pack or credit" {
  with_single_booking(1, (ann, _, _) => {
    _ = ann.buy(1, utc("01-19T16:00"))
    before = rows_to_leave_alone()
    expect ann.move(lesson, each(b, c)).status() == 201
    expect rows_to_leave_alone() == before
  })
}

fn rows_to_leave_alone() -> List<List<Text?>> {
  test_db.rows("select id, name, role, token_hash::text from account order by id")
    + test_db.rows("select * from pack order by id")
    + test_db.rows("select * from credit order by id")
}

// ## Courses

test "a moved lesson stays in its course, and canceling the course covers it" {
  with_slots((ann, _, tom) => {
    _ = (ann.buy(2, utc("06-01T00:00")), ann.book_course([a, c]))
    expect ann.move(lesson, d).int_at("course_id") == 1
    course = ann.client.get("/courses/1")
    expect column(course, "slot_id", "bookings") == "{a} {c} {d}"
    expect column(course, "status", "bookings") == "canceled_with_notice booked booked"
    expect column(course, "credit_id", "bookings") == "1 2 1"

    expect column(tom.cancel_course(1), "status", "bookings")
      == "canceled_with_notice canceled_by_tutor canceled_by_tutor"
    expect credits_in(pack) == "available 06-15, available 06-15"
    expect column(ann.client.get("/slots"), "id") == "{a} {b} {e}"
  })
}

test "a course shows bookings that start together in the order that they were made" {
  with_slots((ann, _, _) => {
    _ = (ann.buy(2, utc("06-01T00:00")), ann.book_course([a, c]))
    var id = lesson
    for slot in [b, a, b, a, b, a] { id = ann.move(id, slot).int_at("id") }
    for course in [ann.client.get("/courses/1"), ann.cancel_course(1)] {
      expect column(course, "id", "bookings") == "1 4 6 8 3 5 7 2"
    }
  })
}

// ## The limit on a course

// Moves the lesson to each of two slots in turn, and returns its last booking's id.
fn Person.shuttle(self, id: Int, slots: [Int; 2], moves: Int) -> Int {
  var last = id
  for i in 0..moves { last = @move(last, slots[i % 2]).int_at("id") }
  last
}

test "no lesson is moved in a course of 500 bookings, but it can be canceled and booked singly" {
  set_time_limit(5m)
  with_slots((ann, _, _) => {
    _ = (ann.buy(3, utc("06-01T00:00")), ann.book_course([a]))
    id = ann.shuttle(lesson, [b, a], 499)
    full = ann.client.get("/courses/1")
    expect full.int_at("bookings.size") == 500
    for slot in [c, 99, e, b] { expect refusal(ann.move(id, slot)) == "409 too_many_moves" }
    expect ann.client.get("/courses/1").body == full.body
    expect ann.client.get("/bookings/{id}").text_at("status") == "booked"

    expect ann.cancel(id).text_at("status") == "canceled_with_notice"
    _ = ann.shuttle(ann.book(c).int_at("id"), [d, c], 501)
  })
}

test "of two moves at once in a course of 499 bookings, only one happens" {
  set_time_limit(5m)
  with_slots((ann, _, _) => {
    _ = (ann.buy(3, utc("06-01T00:00")), ann.book_course([b, c]))
    ids = [lesson, ann.shuttle(2, [a, c], 497)]
    replies = tasks.map_index(2, i => ann.move(ids[i], [c, d][i]))
    (winner, loser) = if replies[0].status() == 201 { (0, 1) } else { (1, 0) }
    expect replies[winner].status() == 201 and refusal(replies[loser]) == "409 too_many_moves"
    statuses = column(ann.client.get("/courses/1"), "status", "bookings")
    expect statuses.words().count() == 500 and statuses.count("booked") == 2
  })
}

// Gives course 1 that many more canceled bookings, as moves would have.
fn pad_course(count: Int) {
  run_sql([
    "alter table booking disable trigger user",
    """
      insert into booking (slot_id, student_id, tutor_id, starts_at, ends_at, pack_id, credit_id,
        course_id, booked_at, status, canceled_at)
      select slot_id, student_id, tutor_id, starts_at, ends_at, pack_id, credit_id,
        course_id, booked_at, 'canceled_with_notice', booked_at
      from booking, generate_series(1, {count}) where id = {lesson}
      """,
    "alter table booking enable trigger user",
  ])
}

type NearLimit = Int where 495 <= it <= 502
type MoveCount = Int where 1 <= it <= 4

test "however many moves race, they fill a course to 500 and no further, and it loses nothing" (
  size: NearLimit,
  moves: MoveCount,
) {
  set_time_limit(120s)
  with_slots((ann, _, tom) => {
    _ = (ann.buy(5, utc("06-01T00:00")), ann.book_course([a, b, c, d]))
    pad_course(size - 4)
    to = List.filled_by(moves, i => tom.offer(utc("02-01T00:00") + 24h * i))
    replies = tasks.map_index(moves, i => ann.move(lesson + i, to[i]))
    refused = replies.filter(reply => reply.status() != 201)
    expect moves - refused.size == (500 - size).clamp(0, moves)
    expect refused.all(reply => refusal(reply) == "409 too_many_moves")

    statuses = column(tom.cancel_course(1), "status", "bookings")
    expect statuses.words().count() == size + moves - refused.size
    expect statuses.count("canceled_by_tutor") == 4
  })
}

test "a full course's move is refused for its lesson first, and another course isn't affected" {
  with_slots((ann, _, _) => {
    _ = (ann.buy(3, utc("06-01T00:00")), ann.book_course([a, b]), ann.book_course([c]))
    pad_course(498)
    expect ann.move(3, d).status() == 201 and ann.cancel(2).status() == 200
    expect refusal(ann.move(2, c)) == "409 already_canceled"
    full = ann.move(lesson, c)
    expect refusal(full) == "409 too_many_moves" and full.contains("has 500 bookings")
    skip_to(utc("01-11T16:00"))
    late = ann.move(lesson, c)
    expect refusal(late) == "409 too_late" and late.contains("with 24 hours' notice")
  })
}

// ## Races and failures

test "when two students move to one slot at once, the one who's refused keeps their lesson" {
  with_single_booking(1, (ann, bob, _) => {
    (students, ids, from) = ([ann, bob], [lesson, bob.book(c).int_at("id")], [a, c])
    replies = simulate(only: [], () => tasks.map_index(2, i => students[i].move(ids[i], b)))
    (winner, loser) = if replies[0].status() == 201 { (0, 1) } else { (1, 0) }
    expect replies[winner].status() == 201 and refusal(replies[loser]) == "409 slot_taken"
    expect lessons_of(students[loser]) == "{from[loser]} booked"
    if_moved = ["{a} canceled_with_notice, {b} booked", "{b} booked, {c} canceled_with_notice"]
    expect lessons_of(students[winner]) == if_moved[winner]
  })
}

test "of two moves of one lesson at once, only one happens" {
  with_single_booking(each(1, 2), (ann, _, _) => {
    to = [b, d]
    replies = simulate(only: [], () => tasks.map_index(2, i => ann.move(lesson, to[i])))
    (winner, loser) = if replies[0].status() == 201 { (0, 1) } else { (1, 0) }
    expect replies[winner].status() == 201 and refusal(replies[loser]) == "409 already_canceled"
    expect lessons_of(ann) == "{a} canceled_with_notice, {to[winner]} booked"
  })
}

test "a lesson that's moved while its course is canceled doesn't escape the cancellation" {
  with_slots((ann, _, tom) => {
    _ = (ann.buy(1, utc("06-01T00:00")), ann.book_course([a]))
    statuses = simulate(only: [], () => tasks.map_index(2, i => {
      if i == 0 { ann.move(lesson, b).status() } else { tom.cancel_course(1).status() }
    }))

    if statuses == [201, 200] {
      expect lessons_of(ann) == "{a} canceled_with_notice, {b} canceled_by_tutor"
    } else {
      expect statuses == [409, 200] and lessons_of(ann) == "{a} canceled_by_tutor"
    }

    expect credits_in(pack) == "available 06-15"
  })
}

test "whatever fails, a move happens whole or not at all, and retries make it once" {
  set_time_limit(5m)
  with_single_booking(1, (ann, _, _) => {
    retrying = ann.with_key("move")
    moved = "{a} canceled_with_notice, {b} booked"
    simulate(() => { _ = retrying.move(lesson, b) })
    expect ["{a} booked", moved].has(lessons_of(ann))
    expect retrying.move(lesson, b).status() == 201
    expect lessons_of(ann) == moved and credits_in(pack) == "spent 06-01"
  })
}
