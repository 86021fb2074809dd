// Runs generated steps on the server and on a plain model of the school, and compares the two after
// each. The model is written from the spec and README.md, and calls none of the server's code.
import keys
import server/scenarios { Reply }
import ./school {
  Person, admin, column, credits_in, march, post_slot, skip_to, student, tutor, with_server,
}

with scenarios, Keys, keys.KeyChecks = school.fake_keys()

// The model counts time in half days. The clock is always a little past its `now`, and everything
// else is exactly on a count, so that lessons and expirations often coincide.
fn moment(half_days: Int) -> Moment { march(1, 9) + 12h * half_days }

type Index = Int where 0 <= it <= 1
type Ahead = Int where 1 <= it <= 6

type Step =
  | buy(student: Index, life: Ahead)
  | student_cancels(lesson: u8)
  | tutor_cancels(lesson: u8)
  | wait_half_a_day
  | wait_two_weeks

data ModelCredit { pack: Int, student: Index, expires: Int, used_as: Text? = none }
data ModelSlot { id: Int, tutor: Index, starts: Int }

data ModelLesson {
  id: Int,
  student: Index,
  slot: ModelSlot,
  credit: Int,
  is_canceled: Bool = false,
}

data Model {
  students: List<Person>,
  tutors: List<Person>,
  now: Int = 0,
  credits: List<ModelCredit> = [],
  slots: List<ModelSlot> = [],
  lessons: List<ModelLesson> = [],
}

fn Model.buy(edit self, who: Index, life: Int) {
  pack = @students[who].buy(2, moment(@now + life))
  for _ in 0..2 {
    @credits.push(ModelCredit { pack, student: who, expires: @now + life })
  }
}

// The tutor offers the time first, unless they already do.
fn Model.slot_at(edit self, who: Index, starts: Int) -> ModelSlot {
  if @slots.first_where(slot => slot.tutor == who and slot.starts == starts) is some(slot) {
    return slot
  }

  slot = ModelSlot { id: @tutors[who].offer(moment(starts)), tutor: who, starts }
  @slots.push(slot)
  slot
}

fn Model.book(edit self, who: Index, slot: ModelSlot) {
  reply = @students[who].book(slot.id)
  var best: Int? = none
  for i, credit in @credits {
    if credit.student != who or credit.used_as is not none or credit.expires <= slot.starts {
      continue
    }

    if best is some(other) and @credits[other].expires <= credit.expires { continue }
    best = i
  }

  at_that_time =
    @lessons.filter(lesson => not lesson.is_canceled and lesson.slot.starts == slot.starts)
  if at_that_time.any(lesson => lesson.slot == slot) {
    expect reply.text_at("code") == "slot_taken"
  } else if at_that_time.any(lesson => lesson.student == who) {
    expect reply.text_at("code") == "student_busy"
  } else if best is some(credit) {
    @credits[credit].used_as = "spent"
    @lessons.push(ModelLesson { id: reply.int_at("id"), student: who, slot, credit })
  } else {
    expect reply.text_at("code") == "no_credit"
  }
}

fn Model.cancel(edit self, choice: u8, by_tutor: Bool) {
  if @lessons.is_empty() { return }
  at = @lessons.size - 1 - Int(choice) % @lessons.size
  lesson = @lessons[at]
  canceler = if by_tutor { @tutors[lesson.slot.tutor] } else { @students[lesson.student] }
  is_allowed = not lesson.is_canceled and lesson.slot.starts > @now
  expect canceler.cancel(lesson.id).status() == if is_allowed { 200 } else { 409 }
  if not is_allowed { return }

  @lessons[at].is_canceled = true
  is_late = not by_tutor and lesson.slot.starts - @now <= 2
  @credits[lesson.credit].used_as = if is_late { "forfeited" } else { none }
  if by_tutor {
    @credits[lesson.credit].expires += 28
    @slots.retain(slot => slot != lesson.slot)
  }
}

fn Model.wait(edit self, half_days: Int) {
  @now += half_days
  skip_to(moment(@now) + 1m)
}

fn Model.compare_packs(self) {
  for pack in @credits.chunks(2) {
    expect credits_in(pack[0].pack)
      == pack
        .map(credit => {
          unused = if credit.expires > @now { "available" } else { "expired" }
          expires = "{moment(credit.expires)}"
          "{credit.used_as else unused} {expires[5..10]}"
        })
        .join(", ")
  }
}

fn Model.compare_report(self) {
  var lines = List<(Int, Int, Int, Text)>()
  for who, person in @students {
    expiring = @credits.filter(credit => {
      credit.student == who and credit.used_as is none and @now < credit.expires <= @now + 4
    })

    first = expiring.map(credit => credit.expires).min() else continue
    latest = @lessons.last_where(lesson => lesson.student == who)
    last_tutor = if latest is some(lesson) { "{@tutors[lesson.slot.tutor].id}" } else { "null" }
    lines.push((first, person.id, expiring.size, last_tutor))
  }

  report = admin().get("/reports/expiring-credits?within_days=2")
  expect report.int_at("items.size") == lines.size
  for i, (first, id, count, last_tutor) in lines.sorted() {
    expect report.int_at("items.{i}.student_id") == id
    expect report.int_at("items.{i}.expiring_credits") == count
    expect report.text_at("items.{i}.first_expires_at") == "{moment(first)}"
    expect report.json_at("items.{i}.last_tutor_id") == last_tutor
  }
}

// Each round begins with a booking, so that the other steps have lessons to act on.
data Round { student: Index, tutor: Index, ahead: Ahead, then: Step }
type Rounds = List<Round> where it.size <= 12

test "the server agrees with a plain model of the school" (rounds: Rounds) {
  set_time_limit(5m)
  with_server(() => {
    var model = Model {
      students: [student("Ann"), student("Bo")],
      tutors: [tutor("Tom"), tutor("Una")],
    }

    for (who, life) in [(0, 7), (0, 4), (1, 5)] { model.buy(who, life) }
    for round in rounds {
      slot = model.slot_at(round.tutor, model.now + round.ahead)
      model.book(round.student, slot)
      match round.then {
        :buy(who, life) => model.buy(who, life)
        :student_cancels(choice) => model.cancel(choice, by_tutor: false)
        :tutor_cancels(choice) => model.cancel(choice, by_tutor: true)
        :wait_half_a_day => model.wait(1)
        :wait_two_weeks => model.wait(28)
      }

      model.compare_packs()
      model.compare_report()
    }
  })
}
