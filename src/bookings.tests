import keys
import tasks
import server/scenarios
import ./school {
  admin, column, credits_in, march, post_booking, post_slot, skip_to, student, tutor, with_server,
}

with scenarios, Keys, keys.KeyChecks = school.fake_keys()

test "a booking takes the soonest-expiring credit that's valid when the lesson starts" {
  with_server(() => {
    (ann, tom) = (student("Ann"), tutor("Tom"))
    (late, early, middle) = (ann.buy(1, march(30)), ann.buy(2, march(10)), ann.buy(1, march(20)))
    expect ann.book(tom.offer(march(10) - 1h)).int_at("pack_id") == early
    expect ann.book(tom.offer(march(10))).int_at("pack_id") == middle
    expect ann.book(tom.offer(march(11))).int_at("pack_id") == late
    expect ann.book(tom.offer(march(12))).text_at("code") == "no_credit"
    expect credits_in(early) == "spent 03-10, available 03-10"
  })
}

test "of two packs that expire together, the older is used first" {
  with_server(() => {
    (ann, tom) = (student("Ann"), tutor("Tom"))
    for i, pack in [ann.buy(1, march(10)), ann.buy(1, march(10))] {
      expect ann.book(tom.offer(march(10) - 1h * (i + 1))).int_at("pack_id") == pack
    }
  })
}

test "a refused booking costs nothing" {
  with_server(() => {
    (ann, bo, tom, una) = (student("Ann"), student("Bo"), tutor("Tom"), tutor("Una"))
    (pack, _) = (ann.buy(2, march(20)), bo.buy(1, march(20)))
    (taken, withdrawn, started) = (tom.offer(march(3)), tom.offer(march(4)), tom.offer(march(2)))
    expect bo.book(taken).status() == 201
    expect tom.client.delete("/slots/{withdrawn}").status() == 204
    expect ann.book(tom.offer(march(5))).status() == 201
    skip_to(march(2))

    expect ann.book(taken).text_at("code") == "slot_taken"
    expect ann.book(withdrawn).status() == 404
    expect ann.book(started).text_at("code") == "started"
    expect ann.book(una.offer(march(5) + 59m)).text_at("code") == "student_busy"
    for client in [tom.client, admin()] { expect post_booking(client, taken).status() == 403 }
    expect credits_in(pack) == "spent 03-20, available 03-20"
  })
}

test "a booked slot isn't listed, and can't be withdrawn" {
  with_server(() => {
    (ann, tom) = (student("Ann"), tutor("Tom"))
    (_, slot) = (ann.buy(1, march(20)), tom.offer(march(3)))
    expect ann.book(slot).status() == 201
    expect student("Bo").client.get("/slots").int_at("items.size") == 0
    expect tom.client.delete("/slots/{slot}").text_at("code") == "slot_taken"
  })
}

test "a booking is seen by its student, its tutor and the administrator" {
  with_server(() => {
    (ann, bo, tom, una) = (student("Ann"), student("Bo"), tutor("Tom"), tutor("Una"))
    _ = ann.buy(1, march(20))
    id = ann.book(tom.offer(march(3))).int_at("id")
    for client in [ann.client, tom.client, admin()] {
      expect client.get("/bookings/{id}").status() == 200
      expect column(client.get("/bookings"), "id") == "{id}"
      expect column(client.get("/accounts?role=student"), "name").starts_with("Ann")
    }

    for client in [bo.client, una.client] {
      expect client.get("/bookings/{id}").status() == 404
      expect client.get("/bookings?student_id={ann.id}").int_at("items.size") == 0
      expect not client.get("/accounts").body.contains("Ann")
    }

    for filter in ["student_id={bo.id}", "tutor_id={una.id}", "course_id=1", "from={march(4)}"] {
      expect admin().get("/bookings?{filter}").int_at("items.size") == 0
    }
  })
}

test "a single booking has a null course_id, and no canceled_at until it's canceled" {
  with_server(() => {
    ann = student("Ann")
    _ = ann.buy(1, march(20))
    booking = ann.book(tutor("Tom").offer(march(3)))
    expect booking.json_at("course_id") == "null" and not booking.contains("canceled_at")
    expect ann.client.get("/bookings").json_at("items.0") == booking.body
    canceled = ann.cancel(booking.int_at("id"))
    expect canceled.json_at("course_id") == "null" and canceled.contains("canceled_at")
  })
}

test "three bookings at once spend a student's two credits once each" {
  with_server(() => {
    (ann, tom) = (student("Ann"), tutor("Tom"))
    (pack, offers) = (ann.buy(2, march(20)), [3, 4, 5].map(day => tom.offer(march(day))))
    replies = simulate(only: [], () => tasks.map_index(3, i => ann.book(offers[i])))
    expect replies.map(reply => reply.status()).sorted() == [201, 201, 409]
    expect replies.any(reply => reply.contains("no_credit"))
    expect credits_in(pack) == "spent 03-20, spent 03-20"
  })
}

test "when two students book a slot at once, only the one who gets it pays" {
  with_server(() => {
    (students, slot) = ([student("Ann"), student("Bo")], tutor("Tom").offer(march(3)))
    bought = students.map(person => person.buy(1, march(20)))
    replies = simulate(only: [], () => tasks.map_index(2, i => students[i].book(slot)))
    winner = if replies[0].status() == 201 { 0 } else { 1 }
    expect replies[1 - winner].text_at("code") == "slot_taken"
    expect credits_in(bought[winner]) == "spent 03-20"
    expect credits_in(bought[1 - winner]) == "available 03-20"
  })
}

test "a slot isn't both booked and withdrawn" {
  with_server(() => {
    (ann, tom) = (student("Ann"), tutor("Tom"))
    (_, slot) = (ann.buy(1, march(10)), tom.offer(march(3)))
    statuses = simulate(only: [], () => tasks.map_index(2, i => {
      if i == 0 { ann.book(slot).status() } else { tom.client.delete("/slots/{slot}").status() }
    }))

    expect statuses == [201, 409] or statuses == [404, 204]
  })
}
