// Students book slots, for one credit each. cancellations.stet and moves.stet change a booking.
import error
import format
import json { Json }
import sql { Row }
import server/db { Page, Tx }
import server/http { Created }
import server/owned
import server/row
import server/verbs { Verbs }
import ./access
import ./callers { Student, User }
import ./counted_routes
import ./packs
import ./rules { BookingRefusal }
import ./slots { Slot }

pub fn add_routes(edit router: http.Router<callers.Identity>) {
  counted_routes.add(edit router, "POST /bookings", book)
  router.read("GET /bookings", list_bookings)
  router.query("GET /bookings/:id", show_booking)
}

pub data Booking is Json, Row {
  id: Int,
  slot_id: Int,
  student_id: Int,
  tutor_id: Int,
  starts_at: Moment,
  ends_at: Moment,
  pack_id: Int,
  credit_id: Int,
  status: rules.Status,
  booked_at: Moment,
  canceled_at: Moment?,
  course: format.Flat<InCourse>,
}

// It's a record of its own so that it's written as null, whereas `canceled_at` is left out. Other
// code reads it by `Booking.course_id`.
pub data InCourse is Row { course_id: Int? }
pub InCourse is Json { writes_null = true }

pub fn Booking.course_id(self) -> Int? {
  // A move and its claims both rely on this.
  claim result == @course.value.course_id

  @course.value.course_id
}

// ## Showing

fn show_booking(user: User, edit tx: Tx, id: Int) -> Booking {
  error.found(tx.find<Booking>(access.visible_bookings(user), id))
}

data Filter is http.Query {
  student_id: Int? = none,
  tutor_id: Int? = none,
  course_id: Int? = none,
  from: Moment? = none,
}

fn list_bookings(user: User, filter: Filter, paging: owned.Wanted<100>) -> Page<Booking> {
  var bookings = access.visible_bookings(user)
  if filter.student_id is some(id) { bookings = bookings.where("student_id = {id}") }
  if filter.tutor_id is some(id) { bookings = bookings.where("tutor_id = {id}") }
  if filter.course_id is some(id) { bookings = bookings.where("course_id = {id}") }
  if filter.from is some(from) { bookings = bookings.where("starts_at >= {from}") }
  db.page<Booking>(bookings, "starts_at, id", paging.page())
}

// ## Booking

data NewBooking is Json { slot_id: Int }

fn book(student: Student, edit tx: Tx, new: NewBooking) -> Created<Booking> {
  // What's saved is for the caller and the slot that they asked for, which hasn't started.
  claim before save_booking(_, payer, slot, _, booked_at, course_id) {
    payer.id == student.id
      and course_id is none
      and last find_offered(id: new.slot_id) returned some(slot)
      and last Clock.now returned booked_at
      and booked_at < slot.starts_at
  }

  // It's paid for with the soonest-expiring valid credit of those that were found for them.
  claim before save_booking(_, _, slot, credit, _, _) {
    any packs.credits_to_choose_from(_, owner, as_of, _) returned unused {
      owner.id == student.id
        and as_of <= slot.starts_at
        and unused.has(credit)
        and slot.starts_at < credit.expires_at
        and not unused.any(other => slot.starts_at < other.expires_at < credit.expires_at)
    }
  }

  // A request spends one credit at most, and only succeeds if it has. The reply is what was saved.
  claim save_booking.calls.size <= 1
  claim if succeeds { save_booking returned result.value }

  // Nobody is turned away without a reason. That includes after the save, which it would undo.
  claim succeeds
    or save_booking failed
    or has_lookup_failed()
    or find_offered(id: new.slot_id) returned none
    or any find_offered(_, _, id) returned some(slot) {
      id == new.slot_id and is_unbookable(slot, student)
    }

  now = Clock.now()
  slot = find_offered(edit tx, student, new.slot_id) else fail slots.no_such_slot()
  if obstacle(edit tx, student, slot, now) is some(problem) { fail problem.as_error() }
  unused = packs.credits_to_choose_from(edit tx, student, now, lessons: 1)
  credit = rules.credit_for(unused, slot.starts_at) else fail BookingRefusal.no_credit.as_error()
  Created(save_booking(edit tx, student, slot, credit, now, course_id: none))
}

pub fn find_offered(edit tx: Tx, student: Student, id: Int) -> Slot? {
  tx.find<Slot>(access.offered_slots(student), id)
}

// Returns what would stop the student from booking this slot, even with a credit for it.
pub fn obstacle(edit tx: Tx, student: Student, slot: Slot, as_of: Moment) -> BookingRefusal? {
  if slot.starts_at <= as_of { return :started }
  if access.is_slot_booked(edit tx, slot.id) { return :slot_taken }
  if has_lesson_during(edit tx, student, slot) { return :student_busy }
  none
}

fn has_lesson_during(edit tx: Tx, student: Student, slot: Slot) -> Bool {
  overlapping = access.own_bookings(student)
    .where("status = 'booked' and starts_at < {slot.ends_at} and ends_at > {slot.starts_at}")
  tx.one<Int>("select id from {overlapping} limit 1") is not none
}

// After a handler's checks, the row can only conflict with one that's being added at the same time.
// With `on conflict`, Postgres then has it run again, and the checks say what's in the way.
pub fn save_booking(
  edit tx: Tx,
  student: Student,
  slot: Slot,
  credit: rules.Credit,
  booked_at: Moment,
  course_id: Int?,
) -> Booking {
  row.required(tx.execute_one<Booking>("""
    insert into {access.own_bookings(student)}
      (slot_id, student_id, tutor_id, starts_at, ends_at, pack_id, credit_id, booked_at, course_id)
    values ({slot.id}, {student.id}, {slot.tutor_id}, {slot.starts_at}, {slot.ends_at},
      {credit.pack_id}, {credit.id}, {booked_at}, {course_id})
    on conflict do nothing returning *
    """))
}

// ## Terms for the claims

pub spec fn has_lookup_failed() -> Bool {
  find_offered failed
    or access.is_slot_booked failed
    or has_lesson_during failed
    or packs.credits_to_choose_from failed
}

spec fn is_unbookable(slot: Slot, student: Student) -> Bool {
  any Clock.now returned now { slot.starts_at <= now }
    or access.is_slot_booked(slot_id: slot.id) returned true
    or has_lesson_during(slot: slot) returned true
    or any packs.credits_to_choose_from(_, owner, as_of, _) returned unused {
      owner.id == student.id
        and as_of <= slot.starts_at
        and unused.all(credit => credit.expires_at <= slot.starts_at)
    }
}
