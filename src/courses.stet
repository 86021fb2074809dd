// A course is several lessons with one tutor, which are booked all together or not at all.
import error
import format
import json { Json }
import sql { Row }
import server/db { Tx }
import server/http { Created }
import server/row
import server/verbs { Verbs }
import ./access { Party, Previewer, Student, User }
import ./bookings { Booking }
import ./packs
import ./quota
import ./rules
import ./slots { Slot }

pub fn add_routes(edit router: http.Router<access.Identity>) {
  quota.add_batch_route(edit router, "POST /courses", book)
  router.query("POST /courses/preview", preview)
  router.query("GET /courses/:id", show_course)
  router.change("POST /courses/:id/cancel", cancel)
}

data Course is Json, Row { id: Int, student_id: Int, tutor_id: Int }
data CourseDetails is Json { course: format.Flat<Course>, bookings: List<Booking> }

type SlotIds = List<Int>
  where 1 <= it.size <= 52 and Set.of(it).size == it.size, "must have 1 to 52 different slots"

data NewCourse is Json { slot_ids: SlotIds }

NewCourse is quota.Batch {
  fn count(self) -> Int { @slot_ids.size }
}

fn book(student: Student, edit tx: Tx, new: NewCourse) -> Created<CourseDetails> {
  now = Clock.now()
  lessons = find_slots(edit tx, student, new.slot_ids)
  var credits = List<rules.Credit>()
  for verdict in plan(edit tx, student, lessons, now) {
    match verdict {
      :paid_with(credit) => credits.push(credit)
      :refused(problem) => fail bookings.refusal(problem)
    }
  }

  course = save_course(edit tx, student, lessons[0].tutor_id)
  var saved = List<Booking>()
  for i, slot in lessons {
    saved.push(bookings.save_booking(edit tx, student, slot, credits[i], now, course.id))
  }

  Created(CourseDetails { course: format.Flat(course), bookings: saved })
}

data Previewed {
  slot_id: Int,
  starts_at: Moment,
  pack_id: Int? = none,
  credit_id: Int? = none,
  problem: rules.Problem? = none,
}

Previewed is Json { writes_null = true }

data Preview is Json { lessons: List<Previewed> }

fn preview(caller: Previewer, edit tx: Tx, new: NewCourse) -> Preview {
  lessons = find_slots(edit tx, caller.student, new.slot_ids)
  verdicts = plan(edit tx, caller.student, lessons, Clock.now())
  Preview { lessons: List.filled_by(lessons.size, i => previewed(lessons[i], verdicts[i])) }
}

fn previewed(slot: Slot, verdict: rules.Verdict) -> Previewed {
  lesson = Previewed { slot_id: slot.id, starts_at: slot.starts_at }
  match verdict {
    :paid_with(credit) => Previewed { ..lesson, pack_id: credit.pack_id, credit_id: credit.id }
    :refused(problem) => Previewed { ..lesson, problem }
  }
}

// Returns the slots, soonest first.
fn find_slots(edit tx: Tx, student: Student, ids: SlotIds) -> List<Slot> {
  found = tx.all<Slot>(
    "select * from {access.offered_slots(student)} where id = any({ids}) order by starts_at"
  )
  if found.size != ids.size { fail error.not_found("There's no such slot.") }
  error.check(
    found.all(slot => slot.tutor_id == found[0].tutor_id),
    "A course has one tutor.",
    code: "mixed_tutors",
  )
  found
}

// One tutor's slots never overlap, so a course's lessons can only compete for credits.
fn plan(edit tx: Tx, student: Student, lessons: [Slot], now: Moment) -> List<rules.Verdict> {
  var wanted = List<rules.Wanted>()
  for slot in lessons {
    obstacle = bookings.obstacle(edit tx, student, slot, now)
    wanted.push(rules.Wanted { starts_at: slot.starts_at, obstacle })
  }

  rules.plan(packs.credits_to_choose_from(edit tx, student, now, lessons.size), wanted)
}

fn save_course(edit tx: Tx, student: Student, tutor_id: Int) -> Course {
  row.required(tx.execute_one<Course>("""
    insert into {access.own_courses(student)} (student_id, tutor_id) values ({student.id}, {tutor_id})
    returning *
    """))
}

fn show_course(user: User, edit tx: Tx, id: Int) -> CourseDetails {
  course = error.found(tx.find<Course>(access.visible_courses(user), id))
  lessons = tx.all<Booking>(
    "select * from {access.visible_bookings(user)} where course_id = {id} order by starts_at"
  )
  CourseDetails { course: format.Flat(course), bookings: lessons }
}

data Span is Json { from: Moment?, until: Moment? }

fn Span.cancels(self, booking: Booking, now: Moment) -> Bool {
  if @from is some(from) and booking.starts_at < from { return false }
  if @until is some(until) and booking.starts_at >= until { return false }
  booking.status == :booked and now < booking.starts_at
}

fn cancel(party: Party, edit tx: Tx, id: Int, span: Span) -> CourseDetails {
  now = Clock.now()
  var course = show_course(party.as_user(), edit tx, id)
  if not course.bookings.any(booking => span.cancels(booking, now)) {
    fail error.conflict(
      "None of that course's lessons can be canceled then.",
      code: "nothing_to_cancel",
    )
  }

  for edit booking in course.bookings {
    if span.cancels(booking, now) {
      booking = bookings.cancel_at(edit tx, party, booking.id, now)
    }
  }

  course
}
