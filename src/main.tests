// Tests of the whole server, which cover every route.
import keys
import server/access_test { Customer }
import server/request_search
import server/scenarios
import server/test_db
import ./school { admin, credits_in, march, post_term, student, tutor, with_server }

with scenarios, Keys, keys.KeyChecks = school.fake_keys()

// A customer is a student and their tutor. A tutor's name is public, so it isn't the customer's.
fn set_up_customer(name: Str) -> Customer {
  (pupil, teacher) = (student(name), tutor("A tutor"))
  _ = (pupil.buy(4, march(10)), pupil.buy(6, march(20)))

  // Keep these before the other offers. If they come later, the access test can't try the routes
  // that write slots against `never_changes`, and only says so in a note.
  _ = teacher.client.delete("/slots/{teacher.offer(march(2))}")
  term = post_term(teacher.client, "2027-03-08T10:00", 3, ["2027-03-15", "2027-03-22"])
  _ = teacher.client.delete("/slots/{term.int_at("slots.0.id")}")
  offers = [3, 4, 5, 6, 7].map(day => teacher.offer(march(day)))
  ids = offers[..3].map(slot => pupil.book(slot).int_at("id"))
  _ = (pupil.cancel(ids[0]), teacher.cancel(ids[1]))
  _ = pupil.preview([offers[3], offers[4]])
  course = pupil.book_course([teacher.offer(march(8)), teacher.offer(march(9))])
  _ = pupil.cancel_course(course.int_at("id"), from: march(8), until: march(10))
  _ = pupil.book_course([teacher.offer(march(11)), teacher.offer(march(12))])
  _ = pupil.move(pupil.book(teacher.offer(march(13))).int_at("id"), teacher.offer(march(14)))
  for path in ["/accounts", "/packs", "/slots", "/bookings"] {
    _ = pupil.client.get("{path}?after={pupil.client.get("{path}?limit=1").text_at("next")}")
  }

  people = [copy pupil.client, copy teacher.client]
  Customer {
    people: copy people,
    staff: [admin()],
    staff_only: ["POST /accounts/*", "POST /packs", "/reports/*"],
    refused: [
      (pupil.client, "POST DELETE /slots/*"),
      (teacher.client, "POST /bookings"),
      (teacher.client, "POST /bookings/:id/move"),
      (teacher.client, "POST /courses"),
      (teacher.client, "POST /courses/preview"),
    ],
    never_changes: [
      (people, "select id, name, role, token_hash::text from account order by id"),
      (people, "select * from pack order by id"),
      ([pupil.client], "select * from credit order by id"),
    ],
  }
}

test "each route keeps customers apart" {
  set_time_limit(5m)
  access_test.run(
    with_server,
    set_up_customer,
    [
      // Everyone sees the tutors and their open slots, and any student may book one.
      :shared_reply("GET /accounts"),
      :shared_reply("GET /slots"),
      :shared_input("GET /slots", "tutor_id"),
      :shared_input("POST /bookings", "slot_id"),
      // `:shared_input` has no effect on a list of ids. access.tests looks for leaks in the
      // replies.
      :shared("POST /courses"),
      :shared("POST /courses/preview"),
    ],
    read_rows: test_db.rows,
  )
}

test "no request panics or breaks one of the database's rules" (seed: request_search.Seed) {
  set_time_limit(5m)
  request_search.run(with_server, seed, set_up_customer)
}

test "whatever fails, a term and a course are saved whole or not at all, and retries save them once" {
  set_time_limit(5m)
  with_server(() => {
    (ann, tom) = (student("Ann"), tutor("Tom"))
    pack = ann.buy(2, march(20))
    offerer = tom.with_key("offer").client
    (booker, canceler) = (ann.with_key("book"), tom.with_key("cancel"))
    stage = each(0..3)
    if stage == 0 {
      simulate(() => { _ = post_term(offerer, "2027-03-05T10:00", 2) })
    }

    expect admin().get("/slots").int_at("items.size") is 0 | 2
    term = post_term(offerer, "2027-03-05T10:00", 2)

    ids: List<Int> = [term.int_at("slots.0.id"), term.int_at("slots.1.id")]
    if stage == 1 {
      simulate(() => { _ = booker.book_course(ids) })
    }

    expect credits_in(pack) is "available 03-20, available 03-20" | "spent 03-20, spent 03-20"
    course = booker.book_course(ids).int_at("id")

    if stage == 2 {
      simulate(() => { _ = canceler.cancel_course(course) })
    }

    expect credits_in(pack) is "spent 03-20, spent 03-20" | "available 04-03, available 04-03"
    expect canceler.cancel_course(course).status() == 200
    expect credits_in(pack) == "available 04-03, available 04-03"
    expect ann.client.get("/bookings").int_at("items.size") == 2
  })
}

test "whatever fails, retries spend one credit and extend it once" {
  set_time_limit(5m)
  with_server(() => {
    (ann, tom) = (student("Ann"), tutor("Tom"))
    (pack, slot) = (ann.buy(2, march(10)), tom.offer(march(5)))
    (booker, canceler) = (ann.with_key("book"), tom.with_key("cancel"))
    simulate(() => {
      if booker.book(slot).end is :status(201) { _ = canceler.cancel(1) }
    })

    id = booker.book(slot).int_at("id")
    expect canceler.cancel(id).status() == 200
    expect ann.client.get("/bookings").int_at("items.size") == 1
    expect credits_in(pack) == "available 03-24, available 03-10"
  })
}
