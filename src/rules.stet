// The school's rules about credits. They use no database and no clock, so they can be proved.
import error
import json { Json }
import sql { Row }

pub data Credit { id: Int, pack_id: Int, expires_at: Moment }
pub Credit is Row

// Chooses which of a student's unused credits pays for a lesson.
pub fn credit_for(unused: [Credit], lesson_starts_at: Moment) -> Credit? {
  // A student is only turned away if all of their credits will have expired.
  claim (result is none) == unused.all(credit => credit.expires_at <= lesson_starts_at)
  claim if result is some(chosen) { unused.has(chosen) and lesson_starts_at < chosen.expires_at }

  // No credit that could have paid is left to expire before the one that did.
  claim if result is some(chosen) {
    not unused.any(credit => lesson_starts_at < credit.expires_at < chosen.expires_at)
  }

  unused.filter(credit => lesson_starts_at < credit.expires_at).min_by(credit => credit.expires_at)
}

// Chooses which credit pays for a lesson once it's moved. It keeps its own, unless that would break
// the rule that a booking takes the soonest-expiring credit that's valid.
pub fn credit_for_move(own: Credit, unused: [Credit], lesson_starts_at: Moment) -> Credit? {
  // A student needs no spare credit, and is only turned away if all of theirs will have expired.
  claim (result is none)
    == (own.expires_at <= lesson_starts_at
      and unused.all(credit => credit.expires_at <= lesson_starts_at))

  // As for any booking, no credit that could have paid is left to expire before the one that did.
  claim if result is some(chosen) {
    (chosen == own or unused.has(chosen))
      and lesson_starts_at < chosen.expires_at
      and not (lesson_starts_at < own.expires_at < chosen.expires_at)
      and not unused.any(credit => lesson_starts_at < credit.expires_at < chosen.expires_at)
  }

  // The lesson's own credit carries over whenever that allows, even in a tie.
  claim if lesson_starts_at < own.expires_at {
    result == own or unused.any(credit => lesson_starts_at < credit.expires_at < own.expires_at)
  }

  other = credit_for(unused, lesson_starts_at)
  if own.expires_at <= lesson_starts_at { return other }
  if other is some(credit) and credit.expires_at < own.expires_at { other } else { own }
}

// Why a lesson can't be booked.
pub table BookingRefusal | status: u16 | reason: error.Sentence {
  started                | 409         | "That slot has started."
  slot_taken             | 409         | "That slot is booked."
  student_busy           | 409         | "You have another lesson then."
  no_credit              | 409         | "You have no credit that's valid at that time."
}

pub BookingRefusal is Json

pub fn BookingRefusal.as_error(self) -> error.Error { error.new(@status, @reason, code: "{self}") }

// A lesson that a student asks for, and anything but credits that's in its way.
pub data Wanted { starts_at: Moment, obstacle: BookingRefusal? }

pub type Verdict = paid_with(Credit) | refused(BookingRefusal)

// Whether the credit hasn't paid for any of the earlier lessons.
spec fn is_left(credit: Credit, earlier: [Verdict]) -> Bool {
  every verdict in earlier {
    if verdict is :paid_with(spent) { spent.id != credit.id }
  }
}

// Whether this is what booking the lesson singly would come to, after the earlier ones.
spec fn is_as_if_single(
  verdict: Verdict,
  lesson: Wanted,
  unused: [Credit],
  earlier: [Verdict],
) -> Bool {
  match verdict {
    :paid_with(chosen) => lesson.obstacle is none
      and unused.has(chosen)
      and is_left(chosen, earlier)
      and lesson.starts_at < chosen.expires_at
      and every other in unused {
        not (is_left(other, earlier) and lesson.starts_at < other.expires_at < chosen.expires_at)
      }
    :refused(problem) => lesson.obstacle == some(problem)
      or (lesson.obstacle is none and problem == :no_credit and every credit in unused {
        if is_left(credit, earlier) { credit.expires_at <= lesson.starts_at }
      })
  }
}

fn verdict_for(unused: [Credit], lesson: Wanted) -> Verdict {
  if lesson.obstacle is some(problem) { return :refused(problem) }
  :paid_with(credit_for(unused, lesson.starts_at) else return :refused(:no_credit))
}

// Says what would come of booking these lessons one after another, going on after any refusal.
pub fn plan(unused: [Credit], lessons: [Wanted]) -> List<Verdict> {
  claim result.size == lessons.size
  claim every i in 0..lessons.size { is_as_if_single(result[i], lessons[i], unused, result[..i]) }

  // No credit pays for two lessons.
  claim every i in 0..result.size, j in 0..i {
    if result[i] is :paid_with(one) and result[j] is :paid_with(other) { one.id != other.id }
  }

  var left = copy unused, verdicts = List<Verdict>()
  for lesson in lessons {
    invariant every credit: Credit {
      left.has(credit) == (unused.has(credit) and is_left(credit, verdicts))
    }

    verdict = verdict_for(left, lesson)
    if verdict is :paid_with(spent) { left.retain(credit => credit.id != spent.id) }
    verdicts.push(verdict)
  }

  verdicts
}

// Only `canceled_with_notice` and `canceled_by_tutor` give the credit back. The booking table's
// `holds_credit` column says so.
pub type Status = booked | canceled_with_notice | canceled_late | canceled_by_tutor
pub Status is Json
pub Status is Row

pub type Side = student | tutor

// All that a cancellation goes by or changes: one booking, and the credit that paid for it.
pub data Lesson { status: Status, starts_at: Moment, credit_expires_at: Moment }

// The database checks both of these too, so a change needs a migration in database.stet.
const notice_period = 24h
const extension = 24h * 14

// Each move adds a booking to its course, and a course's reply has them all.
pub const largest_course = 500

// Why a lesson that's been booked can't be canceled or moved.
pub table LessonRefusal | status: u16 | reason: error.Sentence {
  already_canceled      | 409         | "That lesson is already canceled."
  started               | 409         | "That lesson has started."
  too_late              | 409         | "A lesson can only be moved with {notice_period / 1h} hours' notice."
  too_many_moves        | 409         | "That course has {largest_course} bookings, so its lessons can't be moved again."
}

pub fn LessonRefusal.as_error(self) -> error.Error { error.new(@status, @reason, code: "{self}") }

const year_10000 = Moment.from_seconds(253_402_300_800)

// Returns the lesson as it is after the cancellation.
pub fn cancel(lesson: Lesson, by: Side, arrived_at: Moment) -> Lesson {
  // A lesson can be canceled once, at any time before it starts.
  claim succeeds == (lesson.status == :booked and arrived_at < lesson.starts_at)

  claim if succeeds and by == :student {
    result.credit_expires_at == lesson.credit_expires_at
      and result.status
        == if lesson.starts_at - arrived_at >= 24h { :canceled_with_notice } else { :canceled_late }
  }

  claim if succeeds and by == :tutor { result.status == :canceled_by_tutor }

  // The limit is there because a Moment can't grow forever.
  claim if succeeds and by == :tutor and lesson.credit_expires_at < year_10000 {
    result.credit_expires_at - lesson.credit_expires_at == 336h
  }

  // No cancellation shortens a credit's life, or gives back one that has already expired.
  claim if succeeds { result.credit_expires_at >= lesson.credit_expires_at }
  claim if succeeds and lesson.starts_at < lesson.credit_expires_at {
    arrived_at < result.credit_expires_at
  }

  if lesson.status != :booked { fail LessonRefusal.already_canceled }
  if arrived_at >= lesson.starts_at { fail LessonRefusal.started }

  match by {
    :student if lesson.starts_at - arrived_at >= notice_period => Lesson {
      ..lesson,
      status: :canceled_with_notice,
    }
    :student => Lesson { ..lesson, status: :canceled_late }
    :tutor => Lesson {
      ..lesson,
      status: :canceled_by_tutor,
      credit_expires_at: lesson.credit_expires_at + extension,
    }
  }
}

// Returns the old lesson as it is after its student has moved it to another time. `course_size` is
// how many bookings its course has, if it's in one.
pub fn move(lesson: Lesson, course_size: Int?, arrived_at: Moment) -> Lesson {
  claim succeeds
    == (lesson.status == :booked
      and lesson.starts_at - arrived_at >= 24h
      and not (course_size is some(size) and size >= 500))
  claim if succeeds { result == Lesson { ..lesson, status: :canceled_with_notice } }

  after = cancel(lesson, :student, arrived_at)
  if after.status == :canceled_late { fail LessonRefusal.too_late }
  if course_size is some(size) and size >= largest_course { fail LessonRefusal.too_many_moves }
  after
}
