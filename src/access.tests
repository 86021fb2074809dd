// Each scene is played with a secret and without it, and fails if an outsider can tell the two
// apart by any route, even from a count, an order or a refusal.
import keys
import server/scenarios { anonymous }
import server/two_worlds
import ./school { admin, march, post_pack, post_term, student, tutor, with_server }

with scenarios, Keys, keys.KeyChecks = school.fake_keys()

test "neither another student nor her own tutor can tell that Ann has another pack" {
  set_time_limit(5m)
  two_worlds.run(with_server, worlds => {
    (ann, bo, tom) = (student("Ann"), student("Bo"), tutor("Tom"))
    _ = (ann.buy(2, march(20)), bo.buy(2, march(20)))
    _ = (ann.book(tom.offer(march(3))), bo.book(tom.offer(march(4))), tom.offer(march(25)))
    pack = worlds.secretly(
      owner: ann.client,
      outsiders: [bo.client, tom.client, anonymous()],
      () => post_pack(admin(), ann.id, 3, march(30)),
    )
    expect post_term(tom.client, "2027-03-26T10:00", 2).status() == 201
    (soon, late) = (tom.offer(march(6)), tom.offer(march(27)))
    expect bo.preview([soon, late]).text_at("lessons.1.problem") == "no_credit"
    expect bo.book_course([late]).text_at("code") == "no_credit"
    course = bo.book_course([soon])
    expect course.status() == 201
    expect bo.move(course.int_at("bookings.0.id"), late).text_at("code") == "no_credit"
    worlds.also_get(["/packs/{pack.int_at("id")}", "/packs?student_id={ann.id}"])
  })
}

// Anyone can tell that a slot was booked, since it's no longer open.
test "other students and tutors can't tell who booked a slot" {
  set_time_limit(5m)
  two_worlds.run(with_server, worlds => {
    (ann, bo, cy) = (student("Ann"), student("Bo"), student("Cy"))
    (tom, una) = (tutor("Tom"), tutor("Una"))
    for person in [ann, bo, cy] { _ = person.buy(3, march(20)) }
    _ = (ann.book(una.offer(march(3))), bo.book(una.offer(march(4))), una.offer(march(6)))
    bos_lesson = bo.book(tom.offer(march(7))).int_at("id")
    slot = tom.offer(march(5))
    booking = worlds.secretly_either(
      owner: ann.client,
      outsiders: [bo.client, una.client],
      () => ann.book(slot),
      () => cy.book(slot),
    )
    expect bo.book(slot).text_at("code") == "slot_taken"
    expect bo.book_course([slot]).text_at("code") == "slot_taken"
    expect bo.preview([slot]).text_at("lessons.0.problem") == "slot_taken"
    expect bo.move(bos_lesson, slot).text_at("code") == "slot_taken"
    expect bo.move(booking.int_at("id"), slot).status() == 404
    for outsider in [bo, una] { expect outsider.cancel(booking.int_at("id")).status() == 404 }
    expect post_term(una.client, "2027-03-04T19:00", 2).status() == 201
    worlds.also_get(["/bookings?student_id={ann.id}", "/bookings?tutor_id={tom.id}"])
  })
}
