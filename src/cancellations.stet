// Either side can cancel a lesson. rules.stet decides what becomes of its credit.
import error
import server/db { Tx }
import server/http
import server/row
import server/verbs { Verbs }
import ./access
import ./arrival { Timed }
import ./bookings { Booking }
import ./callers { Party }
import ./rules
import ./slots

pub fn add_routes(edit router: http.Router<callers.Identity>) {
  router.change("POST /bookings/:id/cancel", cancel)
}

fn cancel(request: Timed<Party>, edit tx: Tx, id: Int) -> Booking {
  // It's canceled once, by the caller and as of their request's arrival. Nothing else refuses it.
  claim before cancel_at(_, by, booking_id, at) {
    by == request.caller and booking_id == id and at == request.arrived_at
  }

  claim cancel_at.calls.size <= 1
  claim if succeeds { cancel_at returned result } else { cancel_at failed }

  cancel_at(edit tx, request.caller, id, request.arrived_at)
}

pub fn cancel_at(edit tx: Tx, party: Party, id: Int, arrived_at: Moment) -> Booking {
  // The decision is about the booking that was asked for and its own credit, by the caller's side,
  // at that time. What's saved is that decision, and nothing else about them changes.
  claim before save_cancellation(_, _, booking, canceled, credit, credit_after) {
    last find_paid(id: id) returned (booking, credit)
      and any rules.cancel(lesson, by, at) returned decided {
        lesson.status == booking.status
          and lesson.starts_at == booking.starts_at
          and lesson.credit_expires_at == credit.expires_at
          and by == party.side
          and at == arrived_at
          and canceled == Booking { ..booking, status: decided.status, canceled_at: arrived_at }
          and credit_after == rules.Credit { ..credit, expires_at: decided.credit_expires_at }
      }
  }

  // A student never loses a credit after giving a day's notice, or because of their tutor.
  claim before save_cancellation(_, _, booking, canceled, _, _) {
    if canceled.status == :canceled_late {
      party.side == :student and booking.starts_at - arrived_at < 24h
    }
  }

  // It's saved once, and the reply is what was saved.
  claim save_cancellation.calls.size <= 1
  claim if succeeds { save_cancellation(canceled: result) returned _ }

  // A lesson that's still to come can always be canceled.
  claim succeeds or find_paid(id: id) failed or any find_paid(id: found_id) returned (booking, _) {
    found_id == id and (booking.status != :booked or booking.starts_at <= arrived_at)
  }

  // The slot is withdrawn exactly if it's the tutor who cancels.
  claim before slots.withdraw(_, _, slot_id) {
    party.side == :tutor
      and any save_cancellation(booking: booking) returned _ { booking.slot_id == slot_id }
  }

  claim if succeeds and party.side == :tutor { slots.withdraw returned _ }

  (booking, credit) = find_paid(edit tx, party, id)
  after = rules.cancel(as_lesson(booking, credit), party.side, arrived_at) catch why {
    fail why.as_error()
  }

  canceled = Booking { ..booking, status: after.status, canceled_at: arrived_at }
  credit_after = rules.Credit { ..credit, expires_at: after.credit_expires_at }
  save_cancellation(edit tx, party, booking, canceled, credit, credit_after)

  // A tutor who cancels can't teach then, so the time isn't offered to anyone else.
  if party.as_tutor() is some(tutor) { slots.withdraw(edit tx, tutor, booking.slot_id) }
  canceled
}

// Finds one of the party's bookings, and the credit that paid for it.
pub fn find_paid(edit tx: Tx, party: Party, id: Int) -> (Booking, rules.Credit) {
  booking = error.found(tx.find<Booking>(access.bookings_of(party), id))
  credit = tx.find<rules.Credit>(access.credit_paid_for(party, booking.id), booking.credit_id)
  (booking, row.required(credit))
}

pub fn save_cancellation(
  edit tx: Tx,
  party: Party,
  booking: Booking,
  canceled: Booking,
  credit: rules.Credit,
  credit_after: rules.Credit,
) {
  tx.save(access.bookings_of(party), booking, canceled)
  tx.save(access.credit_paid_for(party, booking.id), credit, credit_after)
}

pub fn as_lesson(booking: Booking, credit: rules.Credit) -> rules.Lesson {
  rules.Lesson {
    status: booking.status,
    starts_at: booking.starts_at,
    credit_expires_at: credit.expires_at,
  }
}
