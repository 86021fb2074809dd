import keys
import tasks
import server/scenarios { Reply, TestClient, anonymous }
import ./main
import ./school {
  Person, Write, admin, column, credits_in, march, post_account, post_booking, student, tutor,
  with_ann_and_tom, with_key, with_server, with_token,
}

with scenarios, Keys, keys.KeyChecks = school.fake_keys()

test "the administrator adds students and tutors, but no other administrator" {
  with_server(() => {
    expect post_account(admin(), "Ann", "student").body == `{"id":1,"name":"Ann","role":"student"}`
    expect post_account(admin(), "Tom", "tutor").status() == 201
    expect post_account(admin(), "Eve", "admin").status() == 400
    expect post_account(admin(), " ", "student").status() == 400
    expect post_account(anonymous(), "Eve", "student").status() == 401
    expect post_account(with_token("eve", "a guess at the token"), "Eve", "student").status() == 401
  })
}

test "only the administrator hands out tokens, and a new token ends the last one" {
  with_server(() => {
    (ann, tom) = (student("Ann"), tutor("Tom"))
    expect ann.client.get("/me").text_at("name") == "Ann"
    expect tom.client.get("/me").text_at("role") == "tutor"
    expect admin().get("/me").status() == 404
    for person in [ann, tom] {
      expect person.client.post("/accounts/{person.id}/token", "").status() == 403
      expect post_account(person.client, "Eve", "tutor").status() == 403
    }

    token = admin().post("/accounts/{ann.id}/token", "").text_at("token")
    expect ann.client.get("/me").status() == 401
    expect with_token("Ann", token).get("/me").int_at("id") == ann.id
    expect admin().post("/accounts/99/token", "").status() == 404
  })
}

test "a tutor's slots stay on offer when their token is replaced, and the new one can clear them" {
  with_ann_and_tom((ann, tom) => {
    renewed = with_token("Tom", admin().post("/accounts/{tom.id}/token", "").text_at("token"))
    expect ann.book(1).status() == 201
    expect tom.cancel(1).status() == 401
    expect renewed.post("/bookings/1/cancel", "").text_at("status") == "canceled_by_tutor"
    expect renewed.delete("/slots/2").status() == 204
    expect column(ann.client.get("/slots"), "id") == "3"
    expect credits_in(1) == "available 06-15, available 06-01, available 06-01"
  })
}

// Replaces the person's token while `send` is partway through a request that has the old one.
fn lock_out_during(person: Person, send: concurrent fn(TestClient) -> Reply) -> Reply {
  replies = tasks.map_index(2, i => {
    if i == 0 { return send(person.client.with_slow_body(2s)) }
    scenarios.wait(1s)
    admin().post("/accounts/{person.id}/token", "")
  })

  expect replies[1].status() == 201
  replies[0]
}

test "a stolen token can't forfeit a credit once it has been replaced" {
  with_server(() => {
    (ann, tom) = (student("Ann"), tutor("Tom"))
    (pack, id) = (ann.buy(1, march(20)), ann.book(tom.offer(march(1, 12))).int_at("id"))
    expect lock_out_during(ann, thief => thief.post("/bookings/{id}/cancel", `{ }`)).status() == 401
    expect credits_in(pack) == "spent 03-20"
  })
}

test "no write by a student or a tutor is saved once their token has been replaced" {
  with_ann_and_tom((ann, tom) => {
    write = each(Write.all)
    for earlier in Write.all[..Int(write)] {
      expect earlier.send(earlier.sender(ann, tom).client).status() < 300
    }

    sender = if write is :cancel | :cancel_course { each(ann, tom) } else { write.sender(ann, tom) }
    before = ["/bookings", "/slots"].map(path => admin().get(path).body)
    expect lock_out_during(sender, client => write.send(client)).status() == 401
    expect ["/bookings", "/slots"].map(path => admin().get(path).body) == before
  })
}

test "a retry under a new token doesn't book twice, and nobody else gets its reply" {
  with_server(() => {
    (ann, bo, tom) = (student("Ann"), student("Bo"), tutor("Tom"))
    (_, slot) = (ann.buy(2, march(20)), tom.offer(march(3)))
    first = ann.with_key("k").book(slot)
    expect first.status() == 201
    again = with_token("Ann", admin().post("/accounts/{ann.id}/token", "").text_at("token"))
    expect post_booking(with_key(again, "k"), slot).body == first.body
    expect bo.with_key("k").book(slot).text_at("code") == "slot_taken"
  })
}

test "everyone sees the tutors, and only the administrator sees every student" {
  with_server(() => {
    (ann, _, tom) = (student("Ann"), student("Bo"), tutor("Tom"))
    expect column(ann.client.get("/accounts"), "name") == "Ann Tom"
    expect column(ann.client.get("/accounts?role=tutor"), "name") == "Tom"
    expect column(tom.client.get("/accounts"), "name") == "Tom"
    expect column(admin().get("/accounts?role=student"), "name") == "Ann Bo"
  })
}

test "the server won't start without a long token for the administrator"
    with Keys, keys.KeyChecks = each(
      keys.FakeKeys.with_keys([("DATABASE_URL", "".bytes)]),
      keys.FakeKeys.with_keys([
        ("DATABASE_URL", "".bytes),
        ("ADMIN_TOKEN", "only 15 letters".bytes),
      ]),
    ) {
  scenarios.run(main.main, autostart: false, () => {
    ended = scenarios.run_command("")
    expect ended.exit_code == 2 and ended.stderr.contains("ADMIN_TOKEN")
  })
}
