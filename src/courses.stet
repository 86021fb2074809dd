// A course is several lessons with one tutor, which are booked all together or not at all.
import error
import format
import json { Json }
import sql { Row }
import server/db { Tx }
import server/http { Created }
import server/row
import server/verbs { Verbs }
import ./access
import ./arrival { Timed }
import ./batches
import ./bookings { Booking }
import ./callers { Party, Previewer, Student, User }
import ./cancellations
import ./counted_routes
import ./packs
import ./rules { BookingRefusal }
import ./slots { Slot }

pub fn add_routes(edit router: http.Router<callers.Identity>) {
  counted_routes.add_batch(edit router, "POST /courses", book)
  router.query("POST /courses/preview", preview)
  router.query("GET /courses/:id", show_course)
  router.change("POST /courses/:id/cancel", cancel)
}

data Course is Json, Row { id: Int, student_id: Int, tutor_id: Int }
data CourseDetails is Json { course: format.Flat<Course>, bookings: List<Booking> }

type SlotIds = List<Int>
  where 1 <= it.size <= 52 and Set.of(it).size == it.size, "must have 1 to 52 different slots"

data NewCourse is Json { slot_ids: SlotIds }

NewCourse is batches.Batch {
  fn count(self) -> Int { @slot_ids.size }
}

fn book(student: Student, edit tx: Tx, new: NewCourse) -> Created<CourseDetails> {
  // Nothing is saved unless the plan pays for every lesson.
  claim before save_course(_, _, _) {
    last plan returned planned and planned.all(verdict => verdict is :paid_with(_))
  }

  // Each booking is the caller's, and is the next of the slots, with the plan's credit for it.
  claim before bookings.save_booking(_, payer, slot, credit, booked_at, course_id) {
    at = bookings.save_booking.calls.size
    payer.id == student.id
      and last find_slots(ids: new.slot_ids) returned lessons
      and last plan(_, student, lessons, booked_at) returned planned
      and last save_course returned course
      and course_id == course.id
      and lessons.get(at) == slot
      and planned.get(at) == :paid_with(credit)
  }

  // The plan goes by the time of the request.
  claim if succeeds { last Clock.now returned now and plan(now: now) returned _ }

  // It only succeeds once every lesson is saved.
  claim if succeeds {
    bookings.save_booking.calls.size == new.slot_ids.size
      and result.value.bookings.size == new.slot_ids.size
      and bookings.save_booking never failed
  }

  // Apart from its list or a failed statement, it's only refused for its earliest problem.
  claim succeeds
    or find_slots failed
    or plan failed
    or save_course failed
    or bookings.save_booking failed
    or BookingRefusal.as_error called

  claim before BookingRefusal.as_error(problem) {
    last plan returned planned and any i in 0..planned.size {
      planned[i] == :refused(problem) and every j in 0..i { planned[j] is :paid_with(_) }
    }
  }

  now = Clock.now()
  lessons = find_slots(edit tx, student, new.slot_ids)
  verdicts = plan(edit tx, student, lessons, now)
  var credits = List<rules.Credit>()
  for at, verdict in verdicts {
    invariant credits.size == at and every i in 0..at { verdicts[i] == :paid_with(credits[i]) }

    match verdict {
      :paid_with(credit) => credits.push(credit)
      :refused(problem) => fail problem.as_error()
    }
  }

  course = save_course(edit tx, student, lessons[0].tutor_id)
  var saved = List<Booking>()
  for i, slot in lessons {
    saved.push(bookings.save_booking(edit tx, student, slot, credits[i], now, course.id))
  }

  Created(CourseDetails { course: format.Flat(course), bookings: saved })
}

data Previewed {
  slot_id: Int,
  starts_at: Moment,
  pack_id: Int? = none,
  credit_id: Int? = none,
  problem: BookingRefusal? = none,
}

Previewed is Json { writes_null = true }

data Preview is Json { lessons: List<Previewed> }

fn preview(caller: Previewer, edit tx: Tx, new: NewCourse) -> Preview {
  // It shows the plan that `book` would follow.
  claim if succeeds {
    last find_slots(ids: new.slot_ids) returned lessons
      and last Clock.now returned now
      and last plan(_, caller.student, lessons, now) returned verdicts
      and result.lessons.size == lessons.size
      and every i in 0..lessons.size { shows(result.lessons[i], lessons[i], verdicts[i]) }
  }

  lessons = find_slots(edit tx, caller.student, new.slot_ids)
  verdicts = plan(edit tx, caller.student, lessons, Clock.now())
  Preview { lessons: List.filled_by(lessons.size, i => previewed(lessons[i], verdicts[i])) }
}

spec fn shows(lesson: Previewed, slot: Slot, verdict: rules.Verdict) -> Bool {
  lesson.slot_id == slot.id and lesson.starts_at == slot.starts_at and match verdict {
    :paid_with(credit) =>
      lesson.pack_id == credit.pack_id and lesson.credit_id == credit.id and lesson.problem is none
    :refused(problem) =>
      lesson.pack_id is none and lesson.credit_id is none and lesson.problem == problem
  }
}

fn previewed(slot: Slot, verdict: rules.Verdict) -> Previewed {
  lesson = Previewed { slot_id: slot.id, starts_at: slot.starts_at }
  match verdict {
    :paid_with(credit) => Previewed { ..lesson, pack_id: credit.pack_id, credit_id: credit.id }
    :refused(problem) => Previewed { ..lesson, problem }
  }
}

// Returns the slots, soonest first.
fn find_slots(edit tx: Tx, student: Student, ids: SlotIds) -> List<Slot> {
  found = tx.all<Slot>(
    "select * from {access.offered_slots(student)} where id = any({ids}) order by starts_at"
  )
  if found.size != ids.size { fail slots.no_such_slot() }
  error.check(
    found.all(slot => slot.tutor_id == found[0].tutor_id),
    "A course has one tutor.",
    code: "mixed_tutors",
  )
  found
}

// One tutor's slots never overlap, so a course's lessons can only compete for credits.
fn plan(edit tx: Tx, student: Student, lessons: [Slot], now: Moment) -> List<rules.Verdict> {
  // The plan is made from the student's own credits, and from what's in each lesson's way.
  claim before rules.plan(unused, wanted) {
    last packs.credits_to_choose_from(_, student, now, lessons.size) returned unused
      and wanted.size == lessons.size
      and every i in 0..lessons.size {
        (slot, lesson) = (lessons[i], wanted[i])
        lesson.starts_at == slot.starts_at
          and bookings.obstacle(_, student, slot, now) returned lesson.obstacle
      }
  }

  claim if succeeds { rules.plan returned result }

  var wanted = List<rules.Wanted>()
  for slot in lessons {
    obstacle = bookings.obstacle(edit tx, student, slot, now)
    wanted.push(rules.Wanted { starts_at: slot.starts_at, obstacle })
  }

  rules.plan(packs.credits_to_choose_from(edit tx, student, now, lessons.size), wanted)
}

fn save_course(edit tx: Tx, student: Student, tutor_id: Int) -> Course {
  row.required(tx.execute_one<Course>("""
    insert into {access.own_courses(student)} (student_id, tutor_id) values ({student.id}, {tutor_id})
    returning *
    """))
}

fn show_course(user: User, edit tx: Tx, id: Int) -> CourseDetails {
  course = error.found(tx.find<Course>(access.visible_courses(user), id))
  lessons = tx.all<Booking>(
    "select * from {access.visible_bookings(user)} where course_id = {id} order by starts_at, id"
  )
  CourseDetails { course: format.Flat(course), bookings: lessons }
}

data Span is Json { from: Moment?, until: Moment? }

fn Span.cancels(self, booking: Booking, arrived_at: Moment) -> Bool {
  if @from is some(from) and booking.starts_at < from { return false }
  if @until is some(until) and booking.starts_at >= until { return false }
  booking.status == :booked and arrived_at < booking.starts_at
}

// A span that's sent in the query would be ignored, and the whole course canceled for good.
data NoQuery {}

NoQuery is http.Input {
  source = :query

  fn read(request: http.Request, _name: Str) -> NoQuery {
    (_, query) = request.target().cut('?')
    error.check(
      (query else "").is_empty(),
      "This route takes no query. The range goes in the body.",
      code: "bad_query",
    )
    NoQuery {}
  }
}

fn cancel(request: Timed<Party>, edit tx: Tx, _: NoQuery, id: Int, span: Span) -> CourseDetails {
  // Only the lessons that were asked for are canceled, by the caller and as of their request's
  // arrival.
  claim Clock.now never called
  claim before cancellations.cancel_at(_, by, booking_id, at) {
    by == request.caller
      and at == request.arrived_at
      and last show_course(id: id) returned course
      and any lesson in course.bookings {
        lesson.id == booking_id and is_asked_for(lesson, span, at)
      }
  }

  // None of them is left out, and the reply has the others as they were.
  claim if succeeds {
    last show_course(id: id) returned course
      and result.bookings.size == course.bookings.size
      and every i in 0..course.bookings.size {
        is_settled(course.bookings[i], result.bookings[i], span, request.arrived_at)
      }
  }

  // It's only refused if the course isn't found, there's no such lesson, or canceling one fails.
  claim succeeds
    or show_course(id: id) failed
    or cancellations.cancel_at failed
    or (last show_course(id: id) returned course
      and not course.bookings.any(lesson => is_asked_for(lesson, span, request.arrived_at)))

  (party, arrived_at) = (request.caller, request.arrived_at)
  found = show_course(party.as_user(), edit tx, id)
  if not found.bookings.any(booking => span.cancels(booking, arrived_at)) {
    fail error.conflict(
      "None of that course's lessons can be canceled then.",
      code: "nothing_to_cancel",
    )
  }

  var lessons = List<Booking>()
  for at, booking in found.bookings {
    invariant lessons.size == at
      and every i in 0..at { is_settled(found.bookings[i], lessons[i], span, arrived_at) }

    lessons.push(
      if span.cancels(booking, arrived_at) {
        cancellations.cancel_at(edit tx, party, booking.id, arrived_at)
      } else {
        booking
      }
    )
  }

  CourseDetails { ..found, bookings: lessons }
}

spec fn is_asked_for(lesson: Booking, span: Span, arrived_at: Moment) -> Bool {
  lesson.status == :booked
    and arrived_at < lesson.starts_at
    and (span.from else lesson.starts_at) <= lesson.starts_at
    and (span.until is none or span.until is some(until) and lesson.starts_at < until)
}

spec fn is_settled(lesson: Booking, shown: Booking, span: Span, arrived_at: Moment) -> Bool {
  if is_asked_for(lesson, span, arrived_at) {
    cancellations.cancel_at(id: lesson.id) returned shown
  } else {
    shown == lesson
  }
}
