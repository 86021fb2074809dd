// Runs generated steps on the server and on a plain model of the school, and compares the two after
// each. The model is written from the spec and README.md, and calls none of the server's code.
import keys
import server/scenarios
import ./school {
  Person, admin, column, march, post_slot, post_term, skip_to, student, tutor, with_server,
}

with scenarios, Keys, keys.KeyChecks = school.fake_keys()

// The model counts time in half hours. The clock is always a little past its `now`, and everything
// else is exactly on a count, so that lessons and expirations often coincide.
fn moment(half_hours: Int) -> Moment { march(1, 9) + 30m * half_hours }

const day = 48

type Index = Int where 0 <= it <= 1
type HalfDays = Int where 1 <= it <= 6
type HalfHours = Int where 0 <= it <= 2

// Times come in clusters, so that lessons often touch or partly overlap, or span an expiration.
data Ahead { half_days: HalfDays, half_hours: HalfHours }

type Lessons = List<Ahead> where it.size <= 4

type Step =
  | buy(student: Index, life: Ahead)
  | book_earlier_offer(student: Index, slot: u8)
  | offer_beside(tutor: Index, later_by: HalfHours)
  | withdraw(tutor: Index, slot: u8)
  | student_cancels(lesson: u8)
  | tutor_cancels(lesson: u8)
  | move(lesson: u8, to: Ahead)
  | move_to_earlier_offer(lesson: u8, slot: u8)
  | offer_term(tutor: Index, first: Ahead, skips_first: Bool)
  | book_course(student: Index, lessons: Lessons, earlier_slot: u8?)
  | cancel_course(course: u8, by_tutor: Bool, from: Ahead?, until: Ahead?)
  | wait_half_an_hour
  | wait_half_a_day
  | wait_two_weeks

data Span { starts: Int, ends: Int }

fn Span.overlaps(self, other: Span) -> Bool { max(@starts, other.starts) < min(@ends, other.ends) }

data ModelCredit { pack: Int, student: Index, expires: Int, used_as: Text? = none }
data ModelSlot { id: Int, tutor: Index, span: Span }

data ModelLesson {
  id: Int,
  student: Index,
  slot: ModelSlot,
  credit: Int,
  course: Int? = none,
  status: Text = "booked",
}

data Model {
  students: List<Person>,
  tutors: List<Person>,
  now: Int = 0,
  credits: List<ModelCredit> = [],
  slots: List<ModelSlot> = [],
  withdrawn: List<ModelSlot> = [],
  lessons: List<ModelLesson> = [],
  courses: List<Int> = [],
}

fn Model.time(self, ahead: Ahead) -> Int { @now + ahead.half_days * day / 2 + ahead.half_hours }

fn Model.booked(self) -> List<ModelLesson> { @lessons.filter(lesson => lesson.status == "booked") }

// Small choices, which are the commonest, pick the latest items.
fn position(choice: u8, size: Int) -> Int { size - 1 - Int(choice) % size }

// ## Steps

fn Model.buy(edit self, who: Index, expires: Int) {
  pack = @students[who].buy(2, moment(expires))
  for _ in 0..2 { @credits.push(ModelCredit { pack, student: who, expires }) }
}

fn Model.in_the_way(self, who: Index, span: Span) -> ModelSlot? {
  @slots.first_where(
    slot => slot.tutor == who and slot.span.overlaps(span) and not @withdrawn.has(slot)
  )
}

// Returns the new slot, or the one that was in its way.
fn Model.offer(edit self, who: Index, span: Span) -> ModelSlot {
  reply = post_slot(@tutors[who].client, moment(span.starts), 30 * (span.ends - span.starts))
  if @in_the_way(who, span) is some(other) {
    expect reply.text_at("code") == "tutor_busy"
    return other
  }

  slot = ModelSlot { id: reply.int_at("id"), tutor: who, span }
  @slots.push(slot)
  slot
}

fn Model.withdraw(edit self, who: Index, slot: ModelSlot) {
  reply = @tutors[who].client.delete("/slots/{slot.id}")
  if slot.tutor != who or @withdrawn.has(slot) {
    expect reply.status() == 404
  } else if @booked().any(lesson => lesson.slot == slot) {
    expect reply.text_at("code") == "slot_taken"
  } else {
    expect reply.status() == 204
    @withdrawn.push(slot)
  }
}

// A credit is given by its place in the model's list.
type Outcome = paid(Int) | refused(Text)

fn Model.outcome(self, who: Index, slot: ModelSlot) -> Outcome {
  var best: Int? = none
  for i, credit in @credits {
    if credit.student != who or credit.used_as is not none or credit.expires <= slot.span.starts {
      continue
    }

    if best is some(other) and @credits[other].expires <= credit.expires { continue }
    best = i
  }

  at_that_time = @booked().filter(lesson => lesson.slot.span.overlaps(slot.span))
  if slot.span.starts <= @now { return :refused("started") }
  if at_that_time.any(lesson => lesson.slot == slot) { return :refused("slot_taken") }
  if at_that_time.any(lesson => lesson.student == who) { return :refused("student_busy") }
  :paid(best else return :refused("no_credit"))
}

fn Model.add(edit self, lesson: ModelLesson) {
  @credits[lesson.credit].used_as = "spent"
  @lessons.push(lesson)
}

fn Model.book(edit self, who: Index, slot: ModelSlot) {
  reply = @students[who].book(slot.id)
  if @withdrawn.has(slot) {
    expect reply.status() == 404
    return
  }

  match @outcome(who, slot) {
    :paid(credit) => @add(ModelLesson { id: reply.int_at("id"), student: who, slot, credit })
    :refused(code) => { expect reply.text_at("code") == code }
  }
}

fn Model.side(self, lesson: ModelLesson, by_tutor: Bool) -> Person {
  if by_tutor { @tutors[lesson.slot.tutor] } else { @students[lesson.student] }
}

fn Model.cancel(edit self, choice: u8, by_tutor: Bool) {
  if @lessons.is_empty() { return }
  at = position(choice, @lessons.size)
  reply = @side(@lessons[at], by_tutor).cancel(@lessons[at].id)
  expect reply.status() == if @try_cancel(at, by_tutor) { 200 } else { 409 }
}

fn Model.try_cancel(edit self, at: Int, by_tutor: Bool) -> Bool {
  lesson = @lessons[at]
  if lesson.status != "booked" or lesson.slot.span.starts <= @now { return false }

  is_late = not by_tutor and lesson.slot.span.starts - @now <= day
  @lessons[at].status = if is_late { "canceled_late" } else { "canceled_with_notice" }
  @credits[lesson.credit].used_as = if is_late { "forfeited" } else { none }
  if by_tutor {
    @lessons[at].status = "canceled_by_tutor"
    @credits[lesson.credit].expires += 14 * day
    @withdrawn.push(lesson.slot)
  }

  true
}

fn Model.move(edit self, at: Int, slot: ModelSlot) {
  lesson = @lessons[at]
  reply = @students[lesson.student].move(lesson.id, slot.id)
  if lesson.status != "booked" {
    expect reply.text_at("code") == "already_canceled"
  } else if lesson.slot.span.starts <= @now {
    expect reply.text_at("code") == "started"
  } else if lesson.slot.span.starts - @now <= day {
    expect reply.text_at("code") == "too_late"
  } else if lesson.course is not none
      and @lessons.count(one => one.course == lesson.course) >= 500 {
    expect reply.text_at("code") == "too_many_moves"
  } else if @withdrawn.has(slot) {
    expect reply.status() == 404
  } else if slot.tutor != lesson.slot.tutor {
    expect reply.text_at("code") == "mixed_tutors"
  } else if slot == lesson.slot {
    expect reply.text_at("code") == "slot_taken"
  } else {
    // It's canceled and booked again, in a copy of the model, but keeps its credit in a tie.
    var trial = copy self
    expect trial.try_cancel(at, by_tutor: false)
    match trial.outcome(lesson.student, slot) {
      :paid(soonest) => {
        is_tie = @credits[soonest].expires == @credits[lesson.credit].expires
        credit = if is_tie { lesson.credit } else { soonest }
        trial.add(ModelLesson { ..lesson, id: reply.int_at("id"), slot, credit })
        self = trial
      }
      :refused(code) => { expect reply.text_at("code") == code }
    }
  }
}

fn date(half_hours: Int) -> Text { "{moment(half_hours)}"[..10] }

// Offers three weeks in UTC. slots.tests has the zones whose clocks change.
fn Model.offer_term(edit self, who: Index, first: Int, skips_first: Bool) {
  skip: List<Text> = if skips_first { [date(first)] } else { [] }
  reply = post_term(@tutors[who].client, "{moment(first)}"[..16], 3, skip, zone: "UTC")
  weeks = [first, first + 7 * day, first + 14 * day]
  spans = weeks[skip.size..].map(starts => Span { starts, ends: starts + 2 })
  if spans.first_where(span => @in_the_way(who, span) is not none) is some(busy) {
    expect reply.text_at("code") == "tutor_busy" and reply.contains(date(busy.starts))
    return
  }

  for i, span in spans {
    @slots.push(ModelSlot { id: reply.int_at("slots.{i}.id"), tutor: who, span })
  }
}

// Previews the course and books it. If it's refused, this books the lessons that had no problem.
fn Model.book_course(edit self, who: Index, chosen: [ModelSlot]) {
  ids = chosen.map(slot => slot.id)
  (preview, reply) = (@students[who].preview(ids), @students[who].book_course(ids))
  is_bad_list = ids.is_empty() or Set.of(ids).size < ids.size
  is_missing = not is_bad_list and chosen.any(slot => @withdrawn.has(slot))
  if is_bad_list or is_missing or chosen.any(slot => slot.tutor != chosen[0].tutor) {
    expect reply.status() == if is_missing { 404 } else { 400 }
    expect reply.contains("mixed_tutors") == not (is_bad_list or is_missing)
    expect (preview.status(), preview.body) == (reply.status(), reply.body)
    return
  }

  // The lessons are booked singly, in a copy of the model.
  var trial = copy self, problems = List<Text>()
  for i, slot in chosen.sorted_by(slot => slot.span.starts) {
    expect preview.int_at("lessons.{i}.slot_id") == slot.id
    match trial.outcome(who, slot) {
      :paid(credit) => {
        expect preview.int_at("lessons.{i}.credit_id") == credit + 1
        trial.add(ModelLesson { id: 0, student: who, slot, credit })
      }
      :refused(code) => {
        expect preview.text_at("lessons.{i}.problem") == code
        problems.push(code)
      }
    }
  }

  bookable = trial.lessons[@lessons.size..]
  var course = reply
  if problems.first() is some(earliest) {
    expect course.text_at("code") == earliest
    if bookable.is_empty() { return }
    course = @students[who].book_course(bookable.map(lesson => lesson.slot.id))
  }

  @courses.push(course.int_at("id"))
  for i, lesson in bookable {
    expect course.int_at("bookings.{i}.credit_id") == lesson.credit + 1
    @add(ModelLesson {
      ..lesson,
      id: course.int_at("bookings.{i}.id"),
      course: course.int_at("id"),
    })
  }
}

fn Model.cancel_course(edit self, choice: u8, by_tutor: Bool, from: Int?, until: Int?) {
  if @courses.is_empty() { return }
  id = @courses[position(choice, @courses.size)]
  first = @lessons.first_where(lesson => lesson.course == id) else panic("a course has lessons")
  reply = @side(first, by_tutor).cancel_course(id, from.map(moment), until.map(moment))
  var count = 0
  for at in 0..@lessons.size {
    starts = @lessons[at].slot.span.starts
    is_asked = @lessons[at].course == id and (from else starts) <= starts < (until else starts + 1)
    if is_asked and @try_cancel(at, by_tutor) { count += 1 }
  }

  if count == 0 {
    expect reply.text_at("code") == "nothing_to_cancel"
  } else {
    own = @lessons
      .filter(lesson => lesson.course == id)
      .sorted_by(lesson => lesson.slot.span.starts)
    expect column(reply, "status", "bookings") == own.map(lesson => lesson.status).join(" ")
  }
}

fn Model.wait(edit self, half_hours: Int) {
  @now += half_hours
  skip_to(moment(@now) + 1m)
}

// ## Comparisons

fn Model.compare_packs(self) {
  for pack in @credits.chunks(2) {
    reply = admin().get("/packs/{pack[0].pack}")
    expect reply.int_at("credits.size") == 2
    for i, credit in pack {
      unused = if credit.expires > @now { "available" } else { "expired" }
      expect reply.text_at("credits.{i}.state") == (credit.used_as else unused)
      expect reply.text_at("credits.{i}.expires_at") == "{moment(credit.expires)}"
    }
  }
}

fn Model.compare_open_slots(self, viewer: Person) {
  open = @slots
    .filter(slot => slot.span.starts > @now and not @withdrawn.has(slot))
    .filter(slot => not @booked().any(lesson => lesson.slot == slot))
    .sorted_by(slot => slot.span.starts)
  reply = viewer.client.get("/slots")
  expect column(reply, "id") == open.map(slot => "{slot.id}").join(" ")
  expect column(reply, "ends_at") == open.map(slot => "{moment(slot.span.ends)}").join(" ")
}

fn Model.compare_lessons(self, viewer: Person) {
  own = @lessons
    .filter(lesson => [@students[lesson.student].id, @tutors[lesson.slot.tutor].id].has(viewer.id))
    .sorted_by(lesson => lesson.slot.span.starts)
  reply = viewer.client.get("/bookings")
  expect column(reply, "id") == own.map(lesson => "{lesson.id}").join(" ")
  expect column(reply, "status") == own.map(lesson => lesson.status).join(" ")
  for i, lesson in own {
    expect reply.json_at("items.{i}.course_id") == (lesson.course.map(id => "{id}") else "null")
  }
}

fn Model.compare_report(self) {
  var lines = List<(Int, Int, Int, Text)>()
  for who, person in @students {
    expiring = @credits.filter(credit => {
      credit.student == who and credit.used_as is none and @now < credit.expires <= @now + 2 * day
    })

    first = expiring.map(credit => credit.expires).min() else continue
    latest = @lessons.last_where(lesson => lesson.student == who)
    last_tutor = if latest is some(lesson) { "{@tutors[lesson.slot.tutor].id}" } else { "null" }
    lines.push((first, person.id, expiring.size, last_tutor))
  }

  report = admin().get("/reports/expiring-credits?within_days=2")
  expect report.int_at("items.size") == lines.size
  for i, (first, id, count, last_tutor) in lines.sorted() {
    expect report.int_at("items.{i}.student_id") == id
    expect report.int_at("items.{i}.expiring_credits") == count
    expect report.text_at("items.{i}.first_expires_at") == "{moment(first)}"
    expect report.json_at("items.{i}.last_tutor_id") == last_tutor
  }

  by_student = admin().get("/reports/expiring-credits?within_days=2&order=student")
  expect by_student.int_at("items.size") == lines.size
  for i, line in lines.sorted_by(line => line.1) {
    at = lines.sorted().find(line) else panic("they're the same lines")
    expect by_student.json_at("items.{i}") == report.json_at("items.{at}")
  }
}

// ## The test

// Each round begins with an offer and a booking, so that the other steps have lessons to act on.
data Round { student: Index, tutor: Index, ahead: Ahead, longer_by: HalfHours, then: Step }
type Rounds = List<Round> where it.size <= 12

fn Model.play(edit self, round: Round) {
  starts = @time(round.ahead)
  slot = @offer(round.tutor, Span { starts, ends: starts + 1 + round.longer_by })
  @book(round.student, slot)
  match round.then {
    :buy(who, life) => @buy(who, @time(life))
    :book_earlier_offer(who, choice) => @book(who, @slots[position(choice, @slots.size)])
    :offer_beside(who, later_by) => {
      beside = @offer(who, Span { starts: starts + later_by - 1, ends: starts + later_by + 1 })
      @book(round.student, beside)
    }
    :withdraw(who, choice) => @withdraw(who, @slots[position(choice, @slots.size)])
    :student_cancels(choice) => @cancel(choice, by_tutor: false)
    :tutor_cancels(choice) => @cancel(choice, by_tutor: true)
    :move(_, _) | :move_to_earlier_offer(_, _) if @lessons.is_empty() => {}
    :move(choice, to) => {
      at = position(choice, @lessons.size)
      offered = @offer(@lessons[at].slot.tutor, Span { starts: @time(to), ends: @time(to) + 1 })
      @move(at, offered)
    }
    :move_to_earlier_offer(choice, to) =>
      @move(position(choice, @lessons.size), @slots[position(to, @slots.size)])
    :offer_term(who, first, skips_first) => @offer_term(who, @time(first), skips_first)
    :book_course(who, lessons, earlier) => {
      var chosen = List<ModelSlot>()
      for ahead in lessons {
        chosen.push_unique(@offer(round.tutor, Span {
          starts: @time(ahead),
          ends: @time(ahead) + 1,
        }))
      }

      if earlier is some(choice) { chosen.push(@slots[position(choice, @slots.size)]) }
      @book_course(who, chosen)
    }
    :cancel_course(choice, by_tutor, from, until) =>
      @cancel_course(choice, by_tutor, from.map(at => @time(at)), until.map(at => @time(at)))
    :wait_half_an_hour => @wait(1)
    :wait_half_a_day => @wait(day / 2)
    :wait_two_weeks => @wait(14 * day)
  }

  @compare_packs()
  @compare_report()
  @compare_open_slots(@students[round.student])
  @compare_lessons(@students[round.student])
  @compare_lessons(@tutors[round.tutor])
}

fn play_all(rounds: [Round]) {
  with_server(() => {
    var model = Model {
      students: [student("Ann"), student("Bo")],
      tutors: [tutor("Tom"), tutor("Una")],
    }

    for (who, half_days) in [(0, 7), (0, 4), (1, 5)] { model.buy(who, half_days * day / 2) }
    for round in rounds { model.play(round) }
  })
}

test "the server agrees with a plain model of the school" (rounds: Rounds) {
  set_time_limit(5m)
  play_all(rounds)
}

// Random steps seldom cancel a course that has just been booked, so these always try to.
data CourseRounds { base: Round, lessons: Lessons, by_tutor: Bool, from: Ahead?, until: Ahead? }
type Courses = List<CourseRounds> where it.size <= 3

test "it agrees about courses that are booked and then canceled" (courses: Courses) {
  set_time_limit(5m)
  var rounds = List<Round>()
  for course in courses {
    base = course.base
    rounds.push(Round { ..base, then: :book_course(base.student, course.lessons, none) })
    rounds.push(base)
    rounds.push(Round {
      ..base,
      then: :cancel_course(0, course.by_tutor, course.from, course.until),
    })
  }

  play_all(rounds)
}

// Random steps seldom move a lesson once its student's credits have changed, or one in a course.
data MoveRounds { base: Round, lessons: Lessons, life: Ahead, first_to: Ahead, then_to: Ahead }

test "it agrees about lessons that are moved after their student's credits change" (
  moves: MoveRounds,
) {
  set_time_limit(5m)
  base = moves.base
  steps: List<Step> = [
    :book_course(base.student, moves.lessons, none),
    :student_cancels(1),
    :move(0, moves.first_to),
    :buy(base.student, moves.life),
    base.then,
    :move(0, moves.then_to),
    :cancel_course(0, true, none, none),
  ]

  play_all(steps.map(then => Round { ..base, then }))
}
