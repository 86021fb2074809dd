// Students book slots, for one credit each, and can move to another. Either side can cancel.
import error
import format
import json { Json }
import sql { Row }
import server/db { Page, Tx }
import server/http { Created }
import server/owned
import server/row
import server/verbs { Verbs }
import ./access
import ./arrival { Timed }
import ./callers { Party, Student, User }
import ./counted_routes
import ./packs
import ./rules
import ./slots { Slot }

pub fn add_routes(edit router: http.Router<callers.Identity>) {
  counted_routes.add(edit router, "POST /bookings", book)
  router.read("GET /bookings", list_bookings)
  router.query("GET /bookings/:id", show_booking)
  router.change("POST /bookings/:id/cancel", cancel)
  counted_routes.add(edit router, "POST /bookings/:id/move", move)
}

pub data Booking is Json, Row {
  id: Int,
  slot_id: Int,
  student_id: Int,
  tutor_id: Int,
  starts_at: Moment,
  ends_at: Moment,
  pack_id: Int,
  credit_id: Int,
  status: rules.Status,
  booked_at: Moment,
  canceled_at: Moment?,
  course: format.Flat<InCourse>,
}

// It's a record of its own so that it's written as null, whereas `canceled_at` is left out.
pub data InCourse is Row { course_id: Int? }
pub InCourse is Json { writes_null = true }

data NewBooking is Json { slot_id: Int }

fn book(student: Student, edit tx: Tx, new: NewBooking) -> Created<Booking> {
  // What's saved is for the caller and the slot that they asked for, which hasn't started.
  claim before save_booking(_, payer, slot, _, booked_at, course_id) {
    payer.id == student.id
      and course_id is none
      and last find_offered(id: new.slot_id) returned some(slot)
      and last Clock.now returned booked_at
      and booked_at < slot.starts_at
  }

  // It's paid for with the soonest-expiring valid credit of those that were found for them.
  claim before save_booking(_, _, slot, credit, _, _) {
    any packs.credits_to_choose_from(_, owner, as_of, _) returned unused {
      owner.id == student.id
        and as_of <= slot.starts_at
        and unused.has(credit)
        and slot.starts_at < credit.expires_at
        and not unused.any(other => slot.starts_at < other.expires_at < credit.expires_at)
    }
  }

  // A request spends one credit at most, and only succeeds if it has. The reply is what was saved.
  claim save_booking.calls.size <= 1
  claim if succeeds { save_booking returned result.value }

  // Nobody is turned away without a reason. That includes after the save, which it would undo.
  claim succeeds
    or save_booking failed
    or has_lookup_failed()
    or find_offered(id: new.slot_id) returned none
    or any find_offered(_, _, id) returned some(slot) {
      id == new.slot_id and is_unbookable(slot, student)
    }

  now = Clock.now()
  slot =
    find_offered(edit tx, student, new.slot_id) else fail error.not_found("There's no such slot.")
  if obstacle(edit tx, student, slot, now) is some(problem) { fail refusal(problem) }
  unused = packs.credits_to_choose_from(edit tx, student, now, lessons: 1)
  credit = rules.credit_for(unused, slot.starts_at) else fail refusal(:no_credit)
  Created(save_booking(edit tx, student, slot, credit, now, course_id: none))
}

// Returns what would stop the student from booking this slot, even with a credit for it.
pub fn obstacle(edit tx: Tx, student: Student, slot: Slot, now: Moment) -> rules.Problem? {
  if slot.starts_at <= now { return :started }
  if access.is_slot_booked(edit tx, slot.id) { return :slot_taken }
  if has_lesson_during(edit tx, student, slot) { return :student_busy }
  none
}

pub fn refusal(problem: rules.Problem) -> error.Error {
  reason: Literal = match problem {
    :started => "That slot has started."
    :slot_taken => "That slot is booked."
    :student_busy => "You have another lesson then."
    :no_credit => "You have no credit that's valid at that time."
  }

  error.conflict("{reason}", code: "{problem}")
}

spec fn has_lookup_failed() -> Bool {
  find_offered failed
    or access.is_slot_booked failed
    or has_lesson_during failed
    or packs.credits_to_choose_from failed
}

spec fn is_unbookable(slot: Slot, student: Student) -> Bool {
  any Clock.now returned now { slot.starts_at <= now }
    or access.is_slot_booked(slot_id: slot.id) returned true
    or has_lesson_during(slot: slot) returned true
    or any packs.credits_to_choose_from(_, owner, as_of, _) returned unused {
      owner.id == student.id
        and as_of <= slot.starts_at
        and unused.all(credit => credit.expires_at <= slot.starts_at)
    }
}

fn find_offered(edit tx: Tx, student: Student, id: Int) -> Slot? {
  tx.find<Slot>(access.offered_slots(student), id)
}

// After a handler's checks, the row can only conflict with one that's being added at the same time.
// With `on conflict`, Postgres then has it run again, and the checks say what's in the way.
pub fn save_booking(
  edit tx: Tx,
  student: Student,
  slot: Slot,
  credit: rules.Credit,
  now: Moment,
  course_id: Int?,
) -> Booking {
  row.required(tx.execute_one<Booking>("""
    insert into {access.own_bookings(student)}
      (slot_id, student_id, tutor_id, starts_at, ends_at, pack_id, credit_id, booked_at, course_id)
    values ({slot.id}, {student.id}, {slot.tutor_id}, {slot.starts_at}, {slot.ends_at},
      {credit.pack_id}, {credit.id}, {now}, {course_id})
    on conflict do nothing returning *
    """))
}

fn has_lesson_during(edit tx: Tx, student: Student, slot: Slot) -> Bool {
  overlapping = access.own_bookings(student)
    .where("status = 'booked' and starts_at < {slot.ends_at} and ends_at > {slot.starts_at}")
  tx.one<Int>("select id from {overlapping} limit 1") is not none
}

fn show_booking(user: User, edit tx: Tx, id: Int) -> Booking {
  error.found(tx.find<Booking>(access.visible_bookings(user), id))
}

data Filter is http.Query {
  student_id: Int? = none,
  tutor_id: Int? = none,
  course_id: Int? = none,
  from: Moment? = none,
}

fn list_bookings(user: User, filter: Filter, paging: owned.Wanted<100>) -> Page<Booking> {
  var bookings = access.visible_bookings(user)
  if filter.student_id is some(id) { bookings = bookings.where("student_id = {id}") }
  if filter.tutor_id is some(id) { bookings = bookings.where("tutor_id = {id}") }
  if filter.course_id is some(id) { bookings = bookings.where("course_id = {id}") }
  if filter.from is some(from) { bookings = bookings.where("starts_at >= {from}") }
  db.page<Booking>(bookings, "starts_at, id", paging.page())
}

fn cancel(request: Timed<Party>, edit tx: Tx, id: Int) -> Booking {
  // It's canceled once, by the caller and as of their request's arrival. Nothing else refuses it.
  claim before cancel_at(_, by, booking_id, at) {
    by == request.caller and booking_id == id and at == request.arrived_at
  }

  claim cancel_at.calls.size <= 1
  claim if succeeds { cancel_at returned result } else { cancel_at failed }

  cancel_at(edit tx, request.caller, id, request.arrived_at)
}

pub fn cancel_at(edit tx: Tx, party: Party, id: Int, arrived_at: Moment) -> Booking {
  // The decision is about the booking that was asked for and its own credit, by the caller's side,
  // at that time. What's saved is that decision, and nothing else about them changes.
  claim before save_cancellation(_, _, booking, canceled, credit, credit_after) {
    last find_paid(id: id) returned (booking, credit)
      and any rules.cancel(lesson, by, at) returned decided {
        lesson.status == booking.status
          and lesson.starts_at == booking.starts_at
          and lesson.credit_expires_at == credit.expires_at
          and by == party.side
          and at == arrived_at
          and canceled == Booking { ..booking, status: decided.status, canceled_at: arrived_at }
          and credit_after == rules.Credit { ..credit, expires_at: decided.credit_expires_at }
      }
  }

  // A student never loses a credit after giving a day's notice, or because of their tutor.
  claim before save_cancellation(_, _, booking, canceled, _, _) {
    if canceled.status == :canceled_late {
      party.side == :student and booking.starts_at - arrived_at < 24h
    }
  }

  // It's saved once, and the reply is what was saved.
  claim save_cancellation.calls.size <= 1
  claim if succeeds { save_cancellation(canceled: result) returned _ }

  // A lesson that's still to come can always be canceled.
  claim succeeds or find_paid(id: id) failed or any find_paid(id: found_id) returned (booking, _) {
    found_id == id and (booking.status != :booked or booking.starts_at <= arrived_at)
  }

  // The slot is withdrawn exactly if it's the tutor who cancels.
  claim before slots.withdraw(_, _, slot_id) {
    party.side == :tutor
      and any save_cancellation(booking: booking) returned _ { booking.slot_id == slot_id }
  }

  claim if succeeds and party.side == :tutor { slots.withdraw returned _ }

  (booking, credit) = find_paid(edit tx, party, id)
  after = rules.cancel(as_lesson(booking, credit), party.side, arrived_at) catch why {
    fail lesson_refusal(why)
  }

  canceled = Booking { ..booking, status: after.status, canceled_at: arrived_at }
  credit_after = rules.Credit { ..credit, expires_at: after.credit_expires_at }
  save_cancellation(edit tx, party, booking, canceled, credit, credit_after)

  // A tutor who cancels can't teach then, so the time isn't offered to anyone else.
  if party.as_tutor() is some(tutor) { slots.withdraw(edit tx, tutor, booking.slot_id) }
  canceled
}

// It's one transaction, so the old lesson is only given up if the new one is booked.
fn move(request: Timed<Student>, edit tx: Tx, id: Int, new: NewBooking) -> Created<Booking> {
  // It cancels the caller's lesson that was asked for, which is booked, and was at least a day away
  // when their request arrived. That never forfeits its credit, or changes when it expires.
  claim before save_cancellation(_, by, booking, canceled, credit, credit_after) {
    by.side == :student
      and by.id == request.caller.id
      and last find_paid(_, by, id) returned (booking, credit)
      and booking.status == :booked
      and booking.starts_at - request.arrived_at >= 24h
      and canceled
        == Booking { ..booking, status: :canceled_with_notice, canceled_at: request.arrived_at }
      and credit_after == credit
  }

  // Only then does it book the slot that was asked for, with the same tutor and in the same course.
  claim before save_booking(_, payer, slot, _, booked_at, course_id) {
    payer.id == request.caller.id
      and last find_offered(id: new.slot_id) returned some(slot)
      and booked_at == request.arrived_at
      and last obstacle(_, request.caller, slot, booked_at) returned none
      and booked_at < slot.starts_at
      and any save_cancellation(booking: booking) returned _ {
        slot.tutor_id == booking.tutor_id and course_id == booking.course.value.course_id
      }
  }

  // It never adds to a course that was found to have 500 bookings.
  claim before save_booking(_, _, _, _, _, course_id) {
    if course_id is some(course) {
      last count_in_course(_, request.caller, course) returned count and count < 500
    }
  }

  // Its credit is chosen from the lesson's own, and those that were found for the caller.
  claim before save_booking(_, _, slot, credit, booked_at, _) {
    last find_paid(id: id) returned (_, own)
      and last packs.credits_to_choose_from(_, request.caller, booked_at, 1) returned unused
      and last rules.credit_for_move(own, unused, slot.starts_at) returned some(credit)
  }

  // It only succeeds with one of each saved, and the reply is the new booking.
  claim if succeeds {
    save_cancellation.calls.size == 1
      and save_booking.calls.size == 1
      and save_booking returned result.value
  }

  // A refusal comes before either is saved, and has a reason.
  claim succeeds
    or save_booking failed
    or (save_cancellation never called
      and has_reason_not_to_move(request.caller, id, new.slot_id, request.arrived_at))

  (student, arrived_at) = (request.caller, request.arrived_at)
  (booking, own) = find_paid(edit tx, student.as_party(), id)
  course_id = booking.course.value.course_id
  in_course = if course_id is some(course) { count_in_course(edit tx, student, course) } else { 0 }
  after = rules.move(as_lesson(booking, own), in_course, arrived_at) catch why {
    fail lesson_refusal(why)
  }

  slot =
    find_offered(edit tx, student, new.slot_id) else fail error.not_found("There's no such slot.")
  if slot.tutor_id != booking.tutor_id {
    fail error.bad_request("A lesson can't be moved to another tutor.", code: "mixed_tutors")
  }

  // One tutor's slots never overlap, so the old lesson is only in the way of its own slot.
  if obstacle(edit tx, student, slot, arrived_at) is some(problem) { fail refusal(problem) }
  unused = packs.credits_to_choose_from(edit tx, student, arrived_at, lessons: 1)
  credit = rules.credit_for_move(own, unused, slot.starts_at) else fail refusal(:no_credit)

  canceled = Booking { ..booking, status: after.status, canceled_at: arrived_at }
  save_cancellation(edit tx, student.as_party(), booking, canceled, own, credit_after: own)
  Created(save_booking(edit tx, student, slot, credit, arrived_at, course_id))
}

// It counts canceled bookings too, and stops at the limit, since an old course may be far larger.
fn count_in_course(edit tx: Tx, student: Student, course_id: Int) -> Int {
  row.required(tx.one<Int>("""
    select count(*) from (
      select 1 from {access.own_bookings(student)} where course_id = {course_id}
      limit {rules.largest_course}) counted
    """))
}

spec fn has_reason_not_to_move(
  student: Student,
  id: Int,
  slot_id: Int,
  arrived_at: Moment,
) -> Bool {
  find_paid(id: id) failed
    or has_lookup_failed()
    or count_in_course failed
    or find_offered(id: slot_id) returned none
    or (last find_paid(id: id) returned (booking, own)
      and (booking.status != :booked
        or booking.starts_at - arrived_at < 24h
        or (booking.course.value.course_id is some(course)
          and last count_in_course(_, student, course) returned count
          and count >= 500)
        or (last find_offered(id: slot_id) returned some(slot)
          and (slot.tutor_id != booking.tutor_id or is_closed_to(student, own, slot, arrived_at)))))
}

spec fn is_closed_to(student: Student, own: rules.Credit, slot: Slot, arrived_at: Moment) -> Bool {
  obstacle(_, student, slot, arrived_at) returned some(_)
    or (last packs.credits_to_choose_from(_, student, arrived_at, 1) returned unused
      and own.expires_at <= slot.starts_at
      and unused.all(credit => credit.expires_at <= slot.starts_at))
}

fn as_lesson(booking: Booking, credit: rules.Credit) -> rules.Lesson {
  rules.Lesson {
    status: booking.status,
    starts_at: booking.starts_at,
    credit_expires_at: credit.expires_at,
  }
}

fn lesson_refusal(why: rules.Refusal) -> error.Error {
  reason: Literal = match why {
    :already_canceled => "That lesson is already canceled."
    :started => "That lesson has started."
    :too_late => "A lesson can only be moved with 24 hours' notice."
    :too_many_moves => "That course has 500 bookings, so its lessons can't be moved again."
  }

  error.conflict("{reason}", code: "{why}")
}

// Finds one of the party's bookings, and the credit that paid for it.
fn find_paid(edit tx: Tx, party: Party, id: Int) -> (Booking, rules.Credit) {
  booking = error.found(tx.find<Booking>(access.bookings_of(party), id))
  credit = tx.find<rules.Credit>(access.credit_paid_for(party, booking.id), booking.credit_id)
  (booking, row.required(credit))
}

fn save_cancellation(
  edit tx: Tx,
  party: Party,
  booking: Booking,
  canceled: Booking,
  credit: rules.Credit,
  credit_after: rules.Credit,
) {
  tx.save(access.bookings_of(party), booking, canceled)
  tx.save(access.credit_paid_for(party, booking.id), credit, credit_after)
}
