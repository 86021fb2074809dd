// Which instant a cancellation or a move is judged at, when the caller or the service is slow.
import keys
import tasks
import server/db
import server/scenarios { Reply, TestClient }
import server/test_db
import ./school { Person, admin, credits_in, skip_to, utc, with_ann_and_tom }

with scenarios, Keys, keys.KeyChecks = school.fake_keys()

// Ann's lesson is booking 1, in course 1. It starts at 01-12T16:00.
fn with_lesson(scene: fn(Person, Person)) {
  with_ann_and_tom((ann, tom) => {
    expect ann.book_course([1]).status() == 201
    scene(ann, tom)
  })
}

table Action    | path: Str            | body: Str       | success: Int {
  cancel_lesson | "/bookings/1/cancel" | ""              | 200
  cancel_course | "/courses/1/cancel"  | `{}`            | 200
  move          | "/bookings/1/move"   | `{"slot_id":2}` | 201
}

fn Action.send(self, client: TestClient) -> Reply { client.post(@path, @body) }

type Stage = at_sign_in | after_sign_in

// Makes the request while the database is held up, for that long from now.
fn held_up(stage: Stage, time: Duration, request: concurrent fn() -> Reply) -> Reply {
  tasks.all(() => lock_table(stage, time), request).1
}

// It keeps asking for the lock, since a transaction that's idle is rolled back.
fn lock_table(stage: Stage, time: Duration) {
  until = Clock.now() + time
  with db.Pool = db.new_pool(), db.Db = test_db.of_scene() {
    db.transaction_no_retry(
      tx => while Clock.now() < until {
        _ = match stage {
          :at_sign_in => tx.execute_and_count("lock table account")
          :after_sign_in => tx.execute_and_count("lock table booking")
        }

        _ = tasks.sleep(1s)
      }
    )
  }
}

test "a request with enough notice isn't made late by a database that's held up" {
  with_lesson((ann, _) => {
    (action, stage) = (each(Action.all), each(Stage.all))
    skip_to(utc("01-11T16:00") - 2s)
    expect held_up(stage, 4s, () => action.send(ann.client)).status() == action.success
    expect Clock.now() > utc("01-11T16:00")

    lesson = admin().get("/bookings/1")
    expect lesson.text_at("status") == "canceled_with_notice"
    expect lesson.text_at("canceled_at").starts_with("2027-01-11T15:59:58")
    own = if action == :move { "spent" } else { "available" }
    expect credits_in(1) == "{own} 06-01, available 06-01, available 06-01"
  })
}
