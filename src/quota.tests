import keys
import tasks
import server/scenarios { Reply }
import server/test_db
import ./school {
  Person, Write, admin, column, credits_in, march, post_slot, post_term, student, tutor,
  with_ann_and_tom, with_server,
}

with scenarios, Keys, keys.KeyChecks = school.fake_keys()

// A term whose time of the week is different for each `n` up to 167.
fn Person.offer_term(self, n: Int, weeks: Int, skip: List<Text> = []) -> Reply {
  post_term(@client, "{march(2, n)}"[..16], weeks, skip, zone: "UTC")
}

// Uses up that many of the person's writes, on a route that's for their role.
fn Person.waste(self, writes: Int, path: Str = "/bookings") {
  for _ in 0..writes { expect @client.post(path, "").status() == 400 }
}

// Uses up the person's writes, and returns how many there were.
fn writes_left(person: Person, path: Str) -> Int {
  var count = 0
  while person.client.post(path, "").status() == 400 { count += 1 }
  expect person.client.post(path, "").status() == 429
  count
}

test "an account that has used up its writes for the day can still read" {
  set_time_limit(120s)
  with_server(() => {
    (tom, una) = (tutor("Tom"), tutor("Una"))
    tom.waste(5_000, "/slots")
    expect post_slot(tom.client, march(5)).status() == 429
    expect tom.client.get("/slots").status() == 200
    expect post_slot(una.client, march(5)).status() == 201
  })
}

test "a student's quota stops bookings, and not cancellations" {
  set_time_limit(120s)
  with_server(() => {
    ann = student("Ann")
    ann.waste(5_000)
    expect ann.book(1).status() == 429
    expect ann.cancel(1).status() == 404
  })
}

test "a student who kept asking for a taken slot can still cancel with notice" {
  set_time_limit(120s)
  with_server(() => {
    (ann, bo, tom) = (student("Ann"), student("Bo"), tutor("Tom"))
    (pack, _, taken) = (ann.buy(2, march(20)), bo.buy(1, march(20)), tom.offer(march(5)))
    expect bo.book(taken).status() == 201
    id = ann.book(tom.offer(march(2, 12))).int_at("id")
    for _ in 1..5_000 { expect ann.book(taken).status() == 409 }
    expect ann.cancel(id).status() == 200
    expect credits_in(pack) == "available 03-20, available 03-20"
  })
}

test "whatever else either side has sent that day, they can cancel a lesson" {
  set_time_limit(5m)
  with_server(() => {
    (ann, tom) = (student("Ann"), tutor("Tom"))
    (pack, id) = (ann.buy(1, march(20)), ann.book(tom.offer(march(5))).int_at("id"))
    (sender, own_write, credit) =
      each((ann, "/bookings", "available 03-20"), (tom, "/slots", "available 04-03"))

    // Each has made one write already.
    expect writes_left(sender, own_write) == 5_000 - 1
    expect sender.cancel(id).status() == 200
    expect credits_in(pack) == credit
  })
}

test "a term counts once for each slot that's saved, once if it's refused, and not if it's repeated" {
  set_time_limit(5m)
  with_server(() => {
    tom = tutor("Tom")
    retrying = tom.with_key("k")
    skip: List<Text> = ["2027-03-09", "2027-03-16", "2027-03-09"]
    first = retrying.offer_term(0, 52, skip)
    expect first.int_at("slots.size") == 50
    expect retrying.offer_term(0, 52, skip).body == first.body
    expect tom.offer_term(0, 52).text_at("code") == "tutor_busy"
    expect tom.offer_term(1, 1, skip).text_at("code") == "bad_skip"
    expect tom.offer_term(1, 1).status() == 201
    expect writes_left(tom, "/slots/weekly") == 5_000 - 50 - 3
  })
}

test "terms that are offered at once can't take a tutor past the quota" {
  set_time_limit(5m)
  with_server(() => {
    tom = tutor("Tom")
    for n in 0..95 { expect tom.offer_term(n, 52).status() == 201 }

    // Of the 60 that are left, one term takes 52, and the other three are refused.
    statuses = tasks.map_index(4, i => tom.offer_term(95 + i, 52).status())
    expect statuses.sorted() == [201, 429, 429, 429]

    // This leaves 4, and then 3, which a term can use to the last one.
    expect tom.offer_term(0, 52).text_at("code") == "tutor_busy"
    too_long = tom.offer_term(100, 5)
    expect too_long.status() == 429 and too_long.header("retry-after").to_int() is some(1..=86_400)
    expect tom.offer_term(100, 3).status() == 201
    expect post_slot(tom.client, march(1, 20)).status() == 429
    expect test_db.rows("select count(*) from slot") == [["4995"]]
  })
}

test "a course counts once for each lesson, and its previews and cancellations don't count" {
  set_time_limit(5m)
  with_server(() => {
    (ann, tom) = (student("Ann"), tutor("Tom"))
    _ = (ann.buy(6, march(99)), tom.offer_term(24, 6))
    for _ in 0..2 {
      expect ann.with_key("k").book_course([1, 2, 3]).int_at("id") == 1
    }

    expect ann.book_course([3, 4, 5]).text_at("code") == "slot_taken"
    expect ann.preview([4, 5]).status() == 200 and ann.preview([]).status() == 400
    expect ann.cancel_course(1, until: march(4)).status() == 200
    expect ann.cancel_course(9).status() == 404
    ann.waste(4_998 - 4, "/courses")

    expect ann.book_course([4, 5, 6]).status() == 429
    expect column(admin().get("/bookings"), "slot_id") == "1 2 3"
    expect writes_left(ann, "/courses") == 1
    expect ann.preview([4, 5]).status() == 200
    expect ann.cancel_course(1).status() == 200
  })
}

test "a move counts once, whether or not it's refused, and none is made past the quota" {
  set_time_limit(5m)
  with_server(() => {
    (ann, tom) = (student("Ann"), tutor("Tom"))
    (_, first, second) = (ann.buy(1, march(20)), tom.offer(march(5)), tom.offer(march(6)))
    id = ann.move(ann.book(first).int_at("id"), second).int_at("id")
    expect ann.move(id, second).text_at("code") == "slot_taken"
    expect writes_left(ann, "/bookings/{id}/move") == 5_000 - 3
    expect ann.move(id, first).status() == 429
    expect column(admin().get("/bookings"), "status") == "canceled_with_notice booked"
  })
}

// ## Retries

test "a course that used up the quota can be retried" {
  set_time_limit(5m)
  with_ann_and_tom((ann, _) => {
    ann.waste(4_998)
    first = ann.with_key("course").book_course([1, 2])
    again = ann.with_key("course").book_course([1, 2])
    expect (first.status(), again.status()) == (201, 201) and again.body == first.body
    expect ann.with_key("new").book(3).status() == 429
    expect column(ann.client.get("/bookings"), "slot_id") == "1 2"
    expect column(ann.client.get("/slots"), "id") == "3"
  })
}

test "retries leave the quota for other writes, and the last of those can be retried too" {
  set_time_limit(5m)
  with_ann_and_tom((ann, _) => {
    ann.waste(4_998)
    for _ in 0..4 {
      booked = ann.with_key("book").book(1)
      expect booked.status() == 201 and booked.int_at("id") == 1
    }

    first = ann.with_key("move").move(1, 2)
    again = ann.with_key("move").move(1, 2)
    expect (first.status(), again.status()) == (201, 201) and again.body == first.body
    expect ann.book(3).status() == 429
  })
}

// Sends every write, each under a key of its own, and returns their statuses and bodies.
fn send_all(ann: Person, tom: Person) -> List<(Int, Text)> {
  Write.all.map(write => {
    reply = write.send(write.sender(ann, tom).with_key(write.name).client)
    (reply.status(), reply.body)
  })
}

test "on every route, a retry gets its first reply and costs nothing, however much quota is left" {
  set_time_limit(5m)
  with_ann_and_tom((ann, tom) => {
    firsts = send_all(ann, tom)
    expect firsts.all(((status, _)) => status < 300)
    expect send_all(ann, tom) == firsts
    expect writes_left(ann, "/bookings") == 5_000 - 4
    expect writes_left(tom, "/slots") == 5_000 - 3 - 4

    // Replies are kept for a day.
    scenarios.wait(23h, jumps: 1)
    expect (writes_left(ann, "/bookings"), writes_left(tom, "/slots")) == (0, 0)
    expect send_all(ann, tom) == firsts
  })
}

test "retries that race their first try count once, and take no room from another write" {
  set_time_limit(5m)
  with_ann_and_tom((ann, _) => {
    ann.waste(5_000 - 4)
    replies = tasks.map_index(12, i => {
      retrying = ann.with_key("{i % 2}")
      if i % 2 == 0 { retrying.book(1) } else { retrying.book_course([2, 3]) }
    })

    for i, reply in replies {
      expect reply.status() == 201 and reply.body == replies[i % 2].body
    }

    statuses = tasks.map_index(6, i => {
      (if i == 3 { ann.book(99) } else { ann.with_key("0").book(1) }).status()
    })

    expect statuses == [201, 201, 201, 404, 201, 201]
    expect writes_left(ann, "/bookings") == 0
  })
}

test "a request with a key is counted and refused as usual, unless it repeats a saved write" {
  set_time_limit(5m)
  with_ann_and_tom((ann, _) => {
    expect ann.with_key("saved").book(1).status() == 201
    expect not_retries(ann) == [404, 404, 409, 400, 403]
    expect writes_left(ann, "/bookings") == 5_000 - 6
    expect not_retries(ann) == [429, 429, 429, 429, 429]
  })
}

// A refused request and its repeat, another request under a used key, a bad key and a wrong role.
fn not_retries(ann: Person) -> List<Int> {
  replies = [
    ann.with_key("refused").book(99),
    ann.with_key("refused").book(99),
    ann.with_key("saved").book(2),
    ann.with_key(" ").book(2),
    post_slot(ann.with_key("role").client, march(5)),
  ]

  replies.map(reply => reply.status())
}
