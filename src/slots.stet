// Tutors offer times, which are called slots. Each is for one lesson with one student.
import error
import json { Json }
import sql { Row }
import time
import tzdata
import server/db { Page, Tx }
import server/http { Created }
import server/owned
import server/verbs { Verbs }
import ./access
import ./batches
import ./callers { Tutor, User }
import ./counted_routes
import ./rules
import ./terms

pub fn add_routes(edit router: http.Router<callers.Identity>) {
  counted_routes.add(edit router, "POST /slots", offer_slot)
  counted_routes.add_batch(edit router, "POST /slots/weekly", offer_term)
  router.read("GET /slots", list_open_slots)
  counted_routes.add(edit router, "DELETE /slots/:id", withdraw_slot)
}

pub data Slot is Json, Row { id: Int, tutor_id: Int, starts_at: Moment, ends_at: Moment }

// A slot that's been withdrawn gets this too.
pub fn no_such_slot() -> error.Error { error.not_found("There's no such slot.") }

const furthest_offer = 24h * 731

// Why a slot can't be offered.
table OfferRefusal | status: u16 | reason: error.Sentence {
  bad_start        | 400         | "A slot has to start in the next two years."
  tutor_busy       | 409         | "You already offer part of that time."
}

fn OfferRefusal.as_error(self) -> error.Error { error.new(@status, @reason, code: "{self}") }

type Minutes = Int where 5 <= it <= 480
data NewSlot is Json { starts_at: Moment, minutes: Minutes }

fn offer_slot(tutor: Tutor, edit tx: Tx, new: NewSlot) -> Created<Slot> {
  Created(offer(edit tx, tutor, new, Clock.now()) catch OfferRefusal(why) { fail why.as_error() })
}

fn offer(edit tx: Tx, tutor: Tutor, new: NewSlot, now: Moment) -> Slot {
  if not (now < new.starts_at <= now + furthest_offer) { fail OfferRefusal.bad_start }
  tx.execute_one<Slot>("""
    insert into {access.own_slots(tutor)} (tutor_id, starts_at, ends_at)
    values ({tutor.id}, {new.starts_at}, {new.starts_at + 1m * new.minutes})
    on conflict do nothing returning *
    """)
    else fail OfferRefusal.tutor_busy
}

data NewTerm is Json {
  first: terms.First,
  zone: Text,
  minutes: Minutes,
  weeks: terms.Weeks,
  skip: List<time.Date>?,
}

NewTerm is batches.Batch {
  fn count(self) -> Int { @weeks - Set.of(@skip else []).size }
}

data Term is Json { slots: List<Slot> }

// A refusal rolls back the earlier weeks' slots.
fn offer_term(tutor: Tutor, edit tx: Tx, new: NewTerm) -> Created<Term> {
  // It only succeeds if it has offered one slot for each of the weeks that aren't skipped.
  claim if succeeds {
    last terms.dates(new.first.date, new.weeks) returned some(term)
      and offer.calls.size == term.count(date => not (new.skip else []).has(date))
      and offer.calls.size == result.value.slots.size
      and offer never failed
  }

  now = Clock.now()
  place = tzdata.load(new.zone)
    else fail error.bad_request("There's no such time zone.", code: "bad_zone")
  every_week =
    terms.dates(new.first.date, new.weeks) else fail refusal_on(new.first.date, :bad_start)
  dates = terms.without(every_week, new.skip else []) else fail error.bad_request(
    "You can only skip the term's own dates, and not all of them.",
    code: "bad_skip",
  )

  var slots = List<Slot>()
  for date in dates {
    week = NewSlot { starts_at: terms.instant(place, date, new.first.time), minutes: new.minutes }
    slots.push(offer(edit tx, tutor, week, now) catch OfferRefusal(why) {
      fail refusal_on(date, why)
    })
  }

  Created(Term { slots })
}

fn refusal_on(date: time.Date, why: OfferRefusal) -> error.Error {
  error.new(why.status, "The slot on {in_words(date)} was refused. {why.reason}", code: "{why}")
}

// An error's message can hold numbers, but not a Date or its text.
fn in_words(date: time.Date) -> error.Sentence {
  (century, year) = (two_digits(date.year / 100), two_digits(date.year % 100))
  "{century}{year}-{two_digits(date.month)}-{two_digits(date.day)}"
}

fn two_digits(n: Int) -> error.Sentence { "{n / 10}{n % 10}" }

data Filter is http.Query { tutor_id: Int? = none, from: Moment? = none }

fn list_open_slots(user: User, filter: Filter, paging: owned.Wanted<100>) -> Page<Slot> {
  var slots = access.open_slots(user, Clock.now())
  if filter.tutor_id is some(id) { slots = slots.where("tutor_id = {id}") }
  if filter.from is some(from) { slots = slots.where("starts_at >= {from}") }
  db.page<Slot>(slots, "starts_at, id", paging.page())
}

fn withdraw_slot(tutor: Tutor, edit tx: Tx, id: Int) {
  slot = error.found(tx.find<Slot>(access.own_slots(tutor), id))
  if access.is_slot_booked(edit tx, slot.id) { fail rules.BookingRefusal.slot_taken.as_error() }

  withdraw(edit tx, tutor, slot.id)
}

pub fn withdraw(edit tx: Tx, tutor: Tutor, id: Int) {
  tx.must_change("update {access.own_slots(tutor)} set is_withdrawn = true where id = {id}")
}
