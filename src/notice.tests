// Which instant a cancellation or a move is judged at, when the caller or the service is slow.
import keys
import sql
import tasks
import time
import server/scenarios { Reply, TestClient }
import ./school { Person, admin, credits_in, run_sql, skip_to, utc, with_ann_and_tom }

with scenarios, Keys, keys.KeyChecks = school.fake_keys()

// Ann's lesson is booking 1, in course 1. It starts at 01-12T16:00.
fn with_course_of_one(scene: fn(Person, Person)) {
  with_ann_and_tom((ann, tom) => {
    expect ann.book_course([1]).status() == 201
    scene(ann, tom)
  })
}

table Action    | path: Str            | body: Str       | success: Int {
  cancel_lesson | "/bookings/1/cancel" | ""              | 200
  cancel_course | "/courses/1/cancel"  | `{}`            | 200
  move          | "/bookings/1/move"   | `{"slot_id":2}` | 201
}

fn Action.send(self, client: TestClient) -> Reply { client.post(@path, @body) }

// Canceling a lesson needs no body, but a caller can send one anyway to hold the request open.
fn Action.send_over(self, client: TestClient, span: Duration) -> Reply {
  if span == 0s { return @send(client) }
  client.with_slow_body(span).post(@path, @body.pad_end(2))
}

type Stage = at_sign_in | after_sign_in

// Makes the request while the database is held up, for that long from now.
fn held_up(stage: Stage, span: Duration, request: concurrent fn() -> Reply) -> Reply {
  lock: Sql = match stage {
    :at_sign_in => "lock table account"
    :after_sign_in => "lock table booking"
  }

  tasks.all(() => run_sql([lock], held_open: span), request).1
}

// The simulated network takes a millisecond or so.
fn is_canceled_at(lesson: Reply, sent_at: Moment) -> Bool {
  time.parse(lesson.text_at("canceled_at")) is some(at) and sent_at <= at < sent_at + 10ms
}

test "a request with enough notice isn't made late by a database that's held up" {
  with_course_of_one((ann, _) => {
    (action, stage) = (each(Action.all), each(Stage.all))
    skip_to(utc("01-11T16:00") - 2s)
    sent_at = Clock.now()
    expect held_up(stage, 4s, () => action.send(ann.client)).status() == action.success
    expect Clock.now() > utc("01-11T16:00")

    lesson = admin().get("/bookings/1")
    expect lesson.text_at("status") == "canceled_with_notice"
    expect is_canceled_at(lesson, sent_at)
    own = if action == :move { "spent" } else { "available" }
    expect credits_in(1) == "{own} 06-01, available 06-01, available 06-01"
  })
}

test "a move that's kept waiting can book a slot that has started since it arrived" {
  with_ann_and_tom((ann, tom) => {
    (old_id, soon) = (ann.book(1).int_at("id"), tom.offer(utc("01-06T13:00")))
    skip_to(utc("01-06T12:59") + 58s)
    moved = held_up(each(Stage.all), 4s, () => ann.move(old_id, soon))
    expect moved.status() == 201
    expect time.parse(moved.text_at("booked_at")) is some(at) and at < utc("01-06T13:00")
    expect moved.text_at("booked_at") == admin().get("/bookings/{old_id}").text_at("canceled_at")
    refused = ann.cancel(moved.int_at("id"))
    expect refused.status() == 409 and refused.text_at("code") == "started"
  })
}

test "however its path is spelled, a cancellation or a move that reaches its route is dated" {
  with_ann_and_tom((ann, _) => {
    expect ann.book(1).int_at("id") == 1
    expect ann.client.post("/bookings/1/cancel/", "").status() == 404
    moved = ann.client.post("/bookings/1/mov%65", `{"slot_id":2}`)
    expect moved.status() == 201 and moved.int_at("id") == 2
    canceled = ann.client.post("/bookings/2/%63ancel", "")
    expect canceled.status() == 200 and canceled.text_at("status") == "canceled_with_notice"
    expect credits_in(1) == "available 06-01, available 06-01, available 06-01"
  })
}

test "a request whose body is sent after the deadline is late, though its headers weren't" {
  with_course_of_one((ann, _) => {
    action = each(Action.all)
    skip_to(utc("01-11T16:00") - 2s)
    reply = action.send_over(ann.client, 4s)
    if action == :move {
      expect reply.text_at("code") == "too_late" and credits_in(1).starts_with("spent")
    } else {
      expect reply.contains("canceled_late") and credits_in(1).starts_with("forfeited")
    }
  })
}

// The library signs a caller in again after 3 seconds, and gives up on a request after 30.
type Seconds = Int where 0 <= it <= 25

test "a request is judged when its last byte arrives, however long it or the service takes" (
  action: Action,
  by_tutor: Bool,
  sending: Seconds,
  stage: Stage,
  held: Seconds,
) {
  with_course_of_one((ann, tom) => {
    (caller, deadline, status) = if by_tutor and action != :move {
      (tom, utc("01-12T16:00"), "canceled_by_tutor")
    } else {
      (ann, utc("01-11T16:00"), "canceled_with_notice")
    }

    skip_to(deadline - 1s * sending - 500ms)
    sent_at = Clock.now() + 1s * sending
    reply = held_up(stage, 1s * held, () => action.send_over(caller.client, 1s * sending))
    expect reply.status() == action.success
    lesson = admin().get("/bookings/1")
    expect lesson.text_at("status") == status
    expect is_canceled_at(lesson, sent_at)
  })
}

test "a request isn't made late by a crowd of other requests that are waiting for the database" {
  set_time_limit(120s)
  with_course_of_one((ann, tom) => {
    action = each(Action.all)
    skip_to(utc("01-11T16:00") - 2s)
    sent_at = Clock.now() + 1s
    reply = held_up(each(Stage.all), 4s, () => {
      crowd_and_ann = tasks.all(
        () => tasks.map_index(700, _ => tom.client.get("/bookings").status()),
        () => {
          _ = tasks.sleep(1s)
          action.send(ann.client)
        },
      )
      crowd_and_ann.1
    })

    expect reply.status() == action.success
    expect is_canceled_at(admin().get("/bookings/1"), sent_at)
  })
}

// These sign in once their body has arrived, so a slow body doesn't reach the token's second check.
test "a request that has signed in isn't saved if its token is replaced before its transaction" {
  with_course_of_one((ann, tom) => {
    action = each(Action.all)
    reply = held_up(:after_sign_in, 2s, () => {
      // Tom's requests take every connection that a transaction may use.
      replies = tasks.map_index(22, i => {
        if i < 20 { return tom.cancel(99) }
        _ = tasks.sleep(500ms * (i - 19))
        if i == 20 { return action.send(ann.client) }
        run_sql(["update account set token_hash = null where id = {ann.id}"])
        ann.client.get("/me")
      })

      replies[20]
    })

    expect reply.status() == 401 and reply.contains("replaced")
    expect admin().get("/bookings/1").text_at("status") == "booked"
  })
}

test "a crowd excuses no request that arrives late while it's still waiting, or after it has gone" {
  set_time_limit(120s)
  with_course_of_one((ann, tom) => {
    delay = each(3s, 6s)
    skip_to(utc("01-11T16:00") - 2s)
    sent_at = Clock.now() + delay
    _ = held_up(:at_sign_in, 4s, () => {
      crowd_and_ann = tasks.all(
        () => tasks.map_index(100, _ => tom.client.get("/me").status()),
        () => {
          _ = tasks.sleep(delay)
          ann.cancel(1)
        },
      )
      crowd_and_ann.1
    })

    lesson = admin().get("/bookings/1")
    expect lesson.text_at("status") == "canceled_late" and is_canceled_at(lesson, sent_at)
  })
}
