// Runs generated steps on the server and on a plain model of the school, and compares the two after
// each. The model is written from the spec and README.md, and calls none of the server's code.
import keys
import server/scenarios
import ./school { Person, admin, column, march, post_slot, skip_to, student, tutor, with_server }

with scenarios, Keys, keys.KeyChecks = school.fake_keys()

// The model counts time in half hours. The clock is always a little past its `now`, and everything
// else is exactly on a count, so that lessons and expirations often coincide.
fn moment(half_hours: Int) -> Moment { march(1, 9) + 30m * half_hours }

const day = 48

type Index = Int where 0 <= it <= 1
type HalfDays = Int where 1 <= it <= 6
type HalfHours = Int where 0 <= it <= 2

// Times come in clusters, so that lessons often touch or partly overlap, or span an expiration.
data Ahead { half_days: HalfDays, half_hours: HalfHours }

type Step =
  | buy(student: Index, life: Ahead)
  | book_earlier_offer(student: Index, slot: u8)
  | offer_beside(tutor: Index, later_by: HalfHours)
  | withdraw(tutor: Index, slot: u8)
  | student_cancels(lesson: u8)
  | tutor_cancels(lesson: u8)
  | wait_half_an_hour
  | wait_half_a_day
  | wait_two_weeks

data Span { starts: Int, ends: Int }

fn Span.overlaps(self, other: Span) -> Bool { max(@starts, other.starts) < min(@ends, other.ends) }

data ModelCredit { pack: Int, student: Index, expires: Int, used_as: Text? = none }
data ModelSlot { id: Int, tutor: Index, span: Span }
data ModelLesson { id: Int, student: Index, slot: ModelSlot, credit: Int, status: Text = "booked" }

data Model {
  students: List<Person>,
  tutors: List<Person>,
  now: Int = 0,
  credits: List<ModelCredit> = [],
  slots: List<ModelSlot> = [],
  withdrawn: List<ModelSlot> = [],
  lessons: List<ModelLesson> = [],
}

fn Model.time(self, ahead: Ahead) -> Int { @now + ahead.half_days * day / 2 + ahead.half_hours }

fn Model.booked(self) -> List<ModelLesson> { @lessons.filter(lesson => lesson.status == "booked") }

// Small choices, which are the commonest, pick the latest items.
fn position(choice: u8, size: Int) -> Int { size - 1 - Int(choice) % size }

// ## Steps

fn Model.buy(edit self, who: Index, expires: Int) {
  pack = @students[who].buy(2, moment(expires))
  for _ in 0..2 { @credits.push(ModelCredit { pack, student: who, expires }) }
}

// Returns the new slot, or the one that was in its way.
fn Model.offer(edit self, who: Index, span: Span) -> ModelSlot {
  reply = post_slot(@tutors[who].client, moment(span.starts), 30 * (span.ends - span.starts))
  for slot in @slots {
    if slot.tutor == who and slot.span.overlaps(span) and not @withdrawn.has(slot) {
      expect reply.text_at("code") == "tutor_busy"
      return slot
    }
  }

  slot = ModelSlot { id: reply.int_at("id"), tutor: who, span }
  @slots.push(slot)
  slot
}

fn Model.withdraw(edit self, who: Index, slot: ModelSlot) {
  reply = @tutors[who].client.delete("/slots/{slot.id}")
  if slot.tutor != who or @withdrawn.has(slot) {
    expect reply.status() == 404
  } else if @booked().any(lesson => lesson.slot == slot) {
    expect reply.text_at("code") == "slot_taken"
  } else {
    expect reply.status() == 204
    @withdrawn.push(slot)
  }
}

fn Model.book(edit self, who: Index, slot: ModelSlot) {
  reply = @students[who].book(slot.id)
  var best: Int? = none
  for i, credit in @credits {
    if credit.student != who or credit.used_as is not none or credit.expires <= slot.span.starts {
      continue
    }

    if best is some(other) and @credits[other].expires <= credit.expires { continue }
    best = i
  }

  at_that_time = @booked().filter(lesson => lesson.slot.span.overlaps(slot.span))
  if @withdrawn.has(slot) {
    expect reply.status() == 404
  } else if slot.span.starts <= @now {
    expect reply.text_at("code") == "started"
  } else if at_that_time.any(lesson => lesson.slot == slot) {
    expect reply.text_at("code") == "slot_taken"
  } else if at_that_time.any(lesson => lesson.student == who) {
    expect reply.text_at("code") == "student_busy"
  } else if best is some(credit) {
    @credits[credit].used_as = "spent"
    @lessons.push(ModelLesson { id: reply.int_at("id"), student: who, slot, credit })
  } else {
    expect reply.text_at("code") == "no_credit"
  }
}

fn Model.cancel(edit self, choice: u8, by_tutor: Bool) {
  if @lessons.is_empty() { return }
  at = position(choice, @lessons.size)
  lesson = @lessons[at]
  canceler = if by_tutor { @tutors[lesson.slot.tutor] } else { @students[lesson.student] }
  reply = canceler.cancel(lesson.id)
  is_allowed = lesson.status == "booked" and lesson.slot.span.starts > @now
  expect reply.status() == if is_allowed { 200 } else { 409 }
  if not is_allowed { return }

  is_late = not by_tutor and lesson.slot.span.starts - @now <= day
  @lessons[at].status = if is_late { "canceled_late" } else { "canceled_with_notice" }
  @credits[lesson.credit].used_as = if is_late { "forfeited" } else { none }
  if by_tutor {
    @lessons[at].status = "canceled_by_tutor"
    @credits[lesson.credit].expires += 14 * day
    @withdrawn.push(lesson.slot)
  }
}

fn Model.wait(edit self, half_hours: Int) {
  @now += half_hours
  skip_to(moment(@now) + 1m)
}

// ## Comparisons

fn Model.compare_packs(self) {
  for pack in @credits.chunks(2) {
    reply = admin().get("/packs/{pack[0].pack}")
    expect reply.int_at("credits.size") == 2
    for i, credit in pack {
      unused = if credit.expires > @now { "available" } else { "expired" }
      expect reply.text_at("credits.{i}.state") == (credit.used_as else unused)
      expect reply.text_at("credits.{i}.expires_at") == "{moment(credit.expires)}"
    }
  }
}

fn Model.compare_open_slots(self, viewer: Person) {
  open = @slots
    .filter(slot => slot.span.starts > @now and not @withdrawn.has(slot))
    .filter(slot => not @booked().any(lesson => lesson.slot == slot))
    .sorted_by(slot => slot.span.starts)
  reply = viewer.client.get("/slots")
  expect column(reply, "id") == open.map(slot => "{slot.id}").join(" ")
  expect column(reply, "ends_at") == open.map(slot => "{moment(slot.span.ends)}").join(" ")
}

fn Model.compare_lessons(self, viewer: Person) {
  own = @lessons
    .filter(lesson => [@students[lesson.student].id, @tutors[lesson.slot.tutor].id].has(viewer.id))
    .sorted_by(lesson => lesson.slot.span.starts)
  reply = viewer.client.get("/bookings")
  expect column(reply, "id") == own.map(lesson => "{lesson.id}").join(" ")
  expect column(reply, "status") == own.map(lesson => lesson.status).join(" ")
}

fn Model.compare_report(self) {
  var lines = List<(Int, Int, Int, Text)>()
  for who, person in @students {
    expiring = @credits.filter(credit => {
      credit.student == who and credit.used_as is none and @now < credit.expires <= @now + 2 * day
    })

    first = expiring.map(credit => credit.expires).min() else continue
    latest = @lessons.last_where(lesson => lesson.student == who)
    last_tutor = if latest is some(lesson) { "{@tutors[lesson.slot.tutor].id}" } else { "null" }
    lines.push((first, person.id, expiring.size, last_tutor))
  }

  report = admin().get("/reports/expiring-credits?within_days=2")
  expect report.int_at("items.size") == lines.size
  for i, (first, id, count, last_tutor) in lines.sorted() {
    expect report.int_at("items.{i}.student_id") == id
    expect report.int_at("items.{i}.expiring_credits") == count
    expect report.text_at("items.{i}.first_expires_at") == "{moment(first)}"
    expect report.json_at("items.{i}.last_tutor_id") == last_tutor
  }
}

// ## The test

// Each round begins with an offer and a booking, so that the other steps have lessons to act on.
data Round { student: Index, tutor: Index, ahead: Ahead, longer_by: HalfHours, then: Step }
type Rounds = List<Round> where it.size <= 12

fn Model.play(edit self, round: Round) {
  starts = @time(round.ahead)
  slot = @offer(round.tutor, Span { starts, ends: starts + 1 + round.longer_by })
  @book(round.student, slot)
  match round.then {
    :buy(who, life) => @buy(who, @time(life))
    :book_earlier_offer(who, choice) => @book(who, @slots[position(choice, @slots.size)])
    :offer_beside(who, later_by) => {
      beside = @offer(who, Span { starts: starts + later_by - 1, ends: starts + later_by + 1 })
      @book(round.student, beside)
    }
    :withdraw(who, choice) => @withdraw(who, @slots[position(choice, @slots.size)])
    :student_cancels(choice) => @cancel(choice, by_tutor: false)
    :tutor_cancels(choice) => @cancel(choice, by_tutor: true)
    :wait_half_an_hour => @wait(1)
    :wait_half_a_day => @wait(day / 2)
    :wait_two_weeks => @wait(14 * day)
  }

  @compare_packs()
  @compare_report()
  @compare_open_slots(@students[round.student])
  @compare_lessons(@students[round.student])
  @compare_lessons(@tutors[round.tutor])
}

test "the server agrees with a plain model of the school" (rounds: Rounds) {
  set_time_limit(5m)
  with_server(() => {
    var model = Model {
      students: [student("Ann"), student("Bo")],
      tutors: [tutor("Tom"), tutor("Una")],
    }

    for (who, half_days) in [(0, 7), (0, 4), (1, 5)] { model.buy(who, half_days * day / 2) }
    for round in rounds { model.play(round) }
  })
}
