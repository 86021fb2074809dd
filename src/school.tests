// What the tests share. A scene runs the real server beside an empty database, on a simulated
// network, and on a simulated clock that starts on 2027-03-01 just after 09:00 UTC.
import json
import keys { FakeKeys }
import sql
import tasks
import time
import server/db { Schema }
import server/scenarios { Reply, TestClient, as_user }
import server/test_db
import ./database
import ./main

const admin_token: Str = "the admin's token for tests"

// The test database accepts any client, so its password is empty.
pub fn fake_keys() -> FakeKeys {
  FakeKeys.with_keys([("DATABASE_URL", "".bytes), ("ADMIN_TOKEN", admin_token.bytes)])
}

pub fn with_server(scene: fn()) { test_db.run(main.main, database.Migrations.steps, scene) }

pub fn with_token(name: Str, token: Str) -> TestClient {
  as_user(name).with_header("authorization", "Bearer {token}")
}

pub fn admin() -> TestClient { with_token("admin", admin_token) }

pub fn post_account(client: TestClient, name: Str, role: Str) -> Reply {
  client.post("/accounts", json.object().put("name", name).put("role", role).finish())
}

pub data Person { id: Int, client: TestClient }

fn enroll(name: Str, role: Str) -> Person {
  id = post_account(admin(), name, role).int_at("id")
  Person { id, client: with_token(name, admin().post("/accounts/{id}/token", "").text_at("token")) }
}

pub fn student(name: Str) -> Person { enroll(name, "student") }
pub fn tutor(name: Str) -> Person { enroll(name, "tutor") }

// A write that's sent again with the same key is a retry.
pub fn with_key(client: TestClient, key: Str) -> TestClient {
  client.with_header("idempotency-key", key)
}

pub fn Person.with_key(self, key: Str) -> Person {
  Person { ..self, client: with_key(@client, key) }
}

// Runs one transaction on the scene's database, without going through the server. It keeps its
// locks for as long as it's held open.
pub fn run_sql(statements: [Sql], held_open: Duration = 0s) {
  until = Clock.now() + held_open
  with db.Pool = db.new_pool(), db.Db = test_db.of_scene() {
    db.transaction_no_retry(tx => {
      for statement in statements { tx.execute(db.unchecked(statement)) }

      // A transaction that's idle is rolled back.
      while Clock.now() < until {
        _ = tx.one<Int>("select 1")
        _ = tasks.sleep(1s)
      }
    })
  }
}

// One field of each item in a reply's list, joined by spaces.
pub fn column(reply: Reply, field: Str, list: Str = "items") -> Text {
  List.filled_by(reply.int_at("{list}.size"), i => reply.text_at("{list}.{i}.{field}")).join(" ")
}

// A time on a day of March 2027. Day 32 is April 1.
pub fn march(day: Int, hour: Int = 0) -> Moment {
  first = time.parse("2027-03-01T00:00:00Z") else panic("that's a valid time")
  first + 24h * (day - 1) + 1h * hour
}

// A time in 2027, in UTC, such as "03-02T21:00".
pub fn utc(text: Str) -> Moment {
  time.parse("2027-{text}:00Z") else panic("that isn't a time")
}

// Like `with_server`, but the clock starts on 2027-01-06 at noon, as the tickets' cases do.
pub fn in_january(scene: fn()) {
  with_server(() => {
    scenarios.move_clock(utc("01-06T12:00") - Clock.now())
    scene()
  })
}

// Runs a scene in January, in which Tom offers slots 1, 2 and 3 at 16:00 on the 12th, the 19th and
// the 26th, and Ann has pack 1, whose three credits expire on June 1.
pub fn with_ann_and_tom(scene: fn(Person, Person)) {
  in_january(() => {
    (ann, tom) = (student("Ann"), tutor("Tom"))
    for day in [12, 19, 26] { _ = tom.offer(utc("01-{day}T16:00")) }
    _ = ann.buy(3, utc("06-01T00:00"))
    scene(ann, tom)
  })
}

// A wait is rounded down to a millisecond, so this adds one, and ends just after the moment.
pub fn skip_to(moment: Moment) { scenarios.wait(moment - Clock.now() + 1ms, jumps: 1) }

pub fn post_pack(client: TestClient, student_id: Int, size: Int, expires_at: Moment) -> Reply {
  client.post(
    "/packs",
    json.object()
      .put("student_id", student_id)
      .put("size", size)
      .put("expires_at", expires_at)
      .finish(),
  )
}

// Returns the pack's id.
pub fn Person.buy(self, size: Int, expires_at: Moment) -> Int {
  post_pack(admin(), @id, size, expires_at).int_at("id")
}

// Each of a pack's credits, as its state and the day that it expires, such as "available 03-20".
pub fn credits_in(pack_id: Int) -> Text {
  pack = admin().get("/packs/{pack_id}")
  List
    .filled_by(pack.int_at("credits.size"), i => {
      "{pack.text_at("credits.{i}.state")} {pack.text_at("credits.{i}.expires_at")[5..10]}"
    })
    .join(", ")
}

pub fn post_slot(client: TestClient, starts_at: Moment, minutes: Int = 60) -> Reply {
  client.post("/slots", json.object().put("starts_at", starts_at).put("minutes", minutes).finish())
}

// Offers an hour, and returns the slot's id.
pub fn Person.offer(self, starts_at: Moment) -> Int { post_slot(@client, starts_at).int_at("id") }

pub fn post_term(
  client: TestClient,
  first: Str,
  weeks: Int,
  skip: List<Text> = [],
  zone: Str = "America/New_York",
) -> Reply {
  term = json.object().put("first", first).put("zone", zone).put("minutes", 60).put("weeks", weeks)
  client.post(
    "/slots/weekly",
    (if skip.is_empty() { term } else { term.put("skip", skip) }).finish(),
  )
}

pub fn post_booking(client: TestClient, slot_id: Int) -> Reply {
  client.post("/bookings", json.object().put("slot_id", slot_id).finish())
}

pub fn Person.book(self, slot_id: Int) -> Reply { post_booking(@client, slot_id) }

pub fn Person.cancel(self, booking_id: Int) -> Reply {
  @client.post("/bookings/{booking_id}/cancel", "")
}

pub fn post_move(client: TestClient, booking_id: Int, slot_id: Int) -> Reply {
  client.post("/bookings/{booking_id}/move", json.object().put("slot_id", slot_id).finish())
}

pub fn Person.move(self, booking_id: Int, slot_id: Int) -> Reply {
  post_move(@client, booking_id, slot_id)
}

pub fn post_slot_ids(client: TestClient, path: Str, slot_ids: List<Int>) -> Reply {
  client.post(path, json.object().put("slot_ids", slot_ids).finish())
}

pub fn Person.book_course(self, slot_ids: List<Int>) -> Reply {
  post_slot_ids(@client, "/courses", slot_ids)
}

pub fn Person.preview(self, slot_ids: List<Int>) -> Reply {
  post_slot_ids(@client, "/courses/preview", slot_ids)
}

pub fn Person.cancel_course(self, id: Int, from: Moment? = none, until: Moment? = none) -> Reply {
  var span = json.object()
  if from is some(moment) { span = span.put("from", moment) }
  if until is some(moment) { span = span.put("until", moment) }
  @client.post("/courses/{id}/cancel", span.finish())
}

// Every route by which a student or a tutor writes. In `with_ann_and_tom`, each of these succeeds
// after those above it. A body is never empty, so that it can be sent slowly.
pub table Write | by_tutor: Bool | method: Str | path: Str            | body: Str {
  offer         | true           | "POST"      | "/slots"             | new_slot
  offer_term    | true           | "POST"      | "/slots/weekly"      | new_term
  withdraw      | true           | "DELETE"    | "/slots/4"           | `{ }`
  book          | false          | "POST"      | "/bookings"          | `{"slot_id":1}`
  book_course   | false          | "POST"      | "/courses"           | `{"slot_ids":[2,3]}`
  move          | false          | "POST"      | "/bookings/1/move"   | `{"slot_id":5}`
  cancel        | false          | "POST"      | "/bookings/2/cancel" | `{ }`
  cancel_course | true           | "POST"      | "/courses/1/cancel"  | `{ }`
}

const new_slot: Str = `{"starts_at":"2027-02-01T10:00:00Z","minutes":60}`
const new_term: Str = `{"first":"2027-02-02T10:00","zone":"UTC","minutes":60,"weeks":2}`

pub fn Write.sender(self, ann: Person, tom: Person) -> Person {
  if @by_tutor { tom } else { ann }
}

pub fn Write.send(self, client: TestClient) -> Reply { client.call(@method, @path, @body) }
