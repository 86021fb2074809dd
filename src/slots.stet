// Tutors offer times, which are called slots. Each is for one lesson with one student.
import error
import json { Json }
import sql { Row }
import server/db { Page, Tx }
import server/http { Created }
import server/owned
import server/verbs { Verbs }
import ./access { Tutor, User }

pub fn add_routes(edit router: http.Router<access.Identity>) {
  router.change("POST /slots", offer_slot)
  router.read("GET /slots", list_open_slots)
  router.change("DELETE /slots/:id", withdraw_slot)
}

pub data Slot is Json, Row { id: Int, tutor_id: Int, starts_at: Moment, ends_at: Moment }

const furthest_offer = 24h * 731

type Minutes = Int where 5 <= it <= 480
data NewSlot is Json { starts_at: Moment, minutes: Minutes }

fn offer_slot(tutor: Tutor, edit tx: Tx, new: NewSlot) -> Created<Slot> {
  now = Clock.now()
  error.check(
    now < new.starts_at <= now + furthest_offer,
    "A slot has to start in the next two years.",
    code: "bad_start",
  )

  slot = tx.execute_one<Slot>("""
    insert into {access.own_slots(tutor)} (tutor_id, starts_at, ends_at)
    values ({tutor.id}, {new.starts_at}, {new.starts_at + 1m * new.minutes})
    on conflict do nothing returning *
    """)
    else fail error.conflict("You already offer part of that time.", code: "tutor_busy")
  Created(slot)
}

data Filter is http.Query { tutor_id: Int? = none, from: Moment? = none }

fn list_open_slots(user: User, filter: Filter, paging: owned.Wanted<100>) -> Page<Slot> {
  var slots = access.open_slots(user, Clock.now())
  if filter.tutor_id is some(id) { slots = slots.where("tutor_id = {id}") }
  if filter.from is some(from) { slots = slots.where("starts_at >= {from}") }
  db.page<Slot>(slots, "starts_at, id", paging.page())
}

fn withdraw_slot(tutor: Tutor, edit tx: Tx, id: Int) {
  slot = error.found(tx.find<Slot>(access.own_slots(tutor), id))
  if access.is_slot_booked(edit tx, slot.id) {
    fail error.conflict("That slot is booked.", code: "slot_taken")
  }

  withdraw(edit tx, tutor, slot.id)
}

pub fn withdraw(edit tx: Tx, tutor: Tutor, id: Int) {
  tx.must_change("update {access.own_slots(tutor)} set is_withdrawn = true where id = {id}")
}
