// A student can move a lesson to another of its tutor's slots, which cancels one booking and makes
// another.
import error
import json { Json }
import server/db { Tx }
import server/http { Created }
import server/row
import ./access
import ./arrival { Timed }
import ./bookings { Booking, find_offered, has_lookup_failed, obstacle, save_booking }
import ./callers { Student }
import ./cancellations { as_lesson, find_paid, save_cancellation }
import ./counted_routes
import ./packs
import ./rules { BookingRefusal }
import ./slots { Slot }

pub fn add_routes(edit router: http.Router<callers.Identity>) {
  counted_routes.add(edit router, "POST /bookings/:id/move", move)
}

data Move is Json { slot_id: Int }

// It's one transaction, so the old lesson is only given up if the new one is booked.
fn move(request: Timed<Student>, edit tx: Tx, id: Int, to: Move) -> Created<Booking> {
  // It cancels the caller's lesson that was asked for, which is booked, and was at least a day away
  // when their request arrived. That never forfeits its credit, or changes when it expires.
  claim before save_cancellation(_, by, booking, canceled, credit, credit_after) {
    by.side == :student
      and by.id == request.caller.id
      and last find_paid(_, by, id) returned (booking, credit)
      and booking.status == :booked
      and booking.starts_at - request.arrived_at >= 24h
      and canceled
        == Booking { ..booking, status: :canceled_with_notice, canceled_at: request.arrived_at }
      and credit_after == credit
  }

  // Only then does it book the slot that was asked for, with the same tutor and in the same course.
  claim before save_booking(_, payer, slot, _, booked_at, course_id) {
    payer.id == request.caller.id
      and last find_offered(id: to.slot_id) returned some(slot)
      and booked_at == request.arrived_at
      and last obstacle(_, request.caller, slot, booked_at) returned none
      and booked_at < slot.starts_at
      and any save_cancellation(booking: booking) returned _ {
        slot.tutor_id == booking.tutor_id and course_id == booking.course_id()
      }
  }

  // It never adds to a course that was found to have 500 bookings.
  claim before save_booking(_, _, _, _, _, course_id) {
    if course_id is some(course) {
      last count_in_course(_, request.caller, course) returned count and count < 500
    }
  }

  // Its credit is chosen from the lesson's own, and those that were found for the caller.
  claim before save_booking(_, _, slot, credit, booked_at, _) {
    last find_paid(id: id) returned (_, own)
      and last packs.credits_to_choose_from(_, request.caller, booked_at, 1) returned unused
      and last rules.credit_for_move(own, unused, slot.starts_at) returned some(credit)
  }

  // It only succeeds with one of each saved, and the reply is the new booking.
  claim if succeeds {
    save_cancellation.calls.size == 1
      and save_booking.calls.size == 1
      and save_booking returned result.value
  }

  // A refusal comes before either is saved, and has a reason.
  claim succeeds
    or save_booking failed
    or (save_cancellation never called
      and has_reason_not_to_move(request.caller, id, to.slot_id, request.arrived_at))

  (student, arrived_at) = (request.caller, request.arrived_at)
  (booking, own) = find_paid(edit tx, student.as_party(), id)
  course_size = booking.course_id().map(course => count_in_course(edit tx, student, course))
  after = rules.move(as_lesson(booking, own), course_size, arrived_at) catch why {
    fail why.as_error()
  }

  slot = find_offered(edit tx, student, to.slot_id) else fail slots.no_such_slot()
  if slot.tutor_id != booking.tutor_id {
    fail error.bad_request("A lesson can't be moved to another tutor.", code: "mixed_tutors")
  }

  // One tutor's slots never overlap, so the old lesson is only in the way of its own slot.
  if obstacle(edit tx, student, slot, arrived_at) is some(problem) { fail problem.as_error() }

  unused = packs.credits_to_choose_from(edit tx, student, arrived_at, lessons: 1)
  credit =
    rules.credit_for_move(own, unused, slot.starts_at) else fail BookingRefusal.no_credit.as_error()

  canceled = Booking { ..booking, status: after.status, canceled_at: arrived_at }
  save_cancellation(edit tx, student.as_party(), booking, canceled, own, credit_after: own)
  Created(save_booking(edit tx, student, slot, credit, arrived_at, booking.course_id()))
}

// It counts canceled bookings too, and stops at the limit, since an old course may be far larger.
fn count_in_course(edit tx: Tx, student: Student, course_id: Int) -> Int {
  row.required(tx.one<Int>("""
    select count(*) from (
      select 1 from {access.own_bookings(student)} where course_id = {course_id}
      limit {rules.largest_course}) counted
    """))
}

// ## Terms for the claims

spec fn has_reason_not_to_move(
  student: Student,
  id: Int,
  slot_id: Int,
  arrived_at: Moment,
) -> Bool {
  find_paid(id: id) failed
    or has_lookup_failed()
    or count_in_course failed
    or find_offered(id: slot_id) returned none
    or (last find_paid(id: id) returned (booking, own)
      and (booking.status != :booked
        or booking.starts_at - arrived_at < 24h
        or (booking.course_id() is some(course)
          and last count_in_course(_, student, course) returned count
          and count >= 500)
        or (last find_offered(id: slot_id) returned some(slot)
          and (slot.tutor_id != booking.tutor_id or is_closed_to(student, own, slot, arrived_at)))))
}

spec fn is_closed_to(student: Student, own: rules.Credit, slot: Slot, arrived_at: Moment) -> Bool {
  obstacle(_, student, slot, arrived_at) returned some(_)
    or (last packs.credits_to_choose_from(_, student, arrived_at, 1) returned unused
      and own.expires_at <= slot.starts_at
      and unused.all(credit => credit.expires_at <= slot.starts_at))
}
