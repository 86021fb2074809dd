import keys
import tasks
import server/scenarios
import ./school { admin, column, march, post_slot, skip_to, student, tutor, with_server }

with scenarios, Keys, keys.KeyChecks = school.fake_keys()

test "students see the slots that haven't started, soonest first" {
  with_server(() => {
    (ann, tom, una) = (student("Ann"), tutor("Tom"), tutor("Una"))
    (last, first, second) = (tom.offer(march(5)), tom.offer(march(2)), una.offer(march(3)))
    expect column(ann.client.get("/slots"), "id") == "{first} {second} {last}"
    expect column(ann.client.get("/slots?tutor_id={tom.id}"), "id") == "{first} {last}"
    expect column(ann.client.get("/slots?from={march(3)}"), "id") == "{second} {last}"

    skip_to(march(2))
    expect column(ann.client.get("/slots"), "id") == "{second} {last}"
  })
}

test "only a tutor offers a slot, and it has to be in the future" {
  with_server(() => {
    (ann, tom) = (student("Ann"), tutor("Tom"))
    for client in [ann.client, admin()] { expect post_slot(client, march(2)).status() == 403 }
    for day in [1, 800] {
      expect post_slot(tom.client, march(day)).text_at("code") == "bad_start"
    }

    for minutes in [4, 481] {
      expect post_slot(tom.client, march(2), minutes).status() == 400
    }
  })
}

test "a tutor's slots may touch, but not overlap" {
  with_server(() => {
    (tom, una) = (tutor("Tom"), tutor("Una"))
    _ = tom.offer(march(2, 10))
    expect post_slot(tom.client, march(2, 9), 61).text_at("code") == "tutor_busy"
    expect post_slot(tom.client, march(2, 9), 60).status() == 201
    expect post_slot(tom.client, march(2, 11)).status() == 201
    expect post_slot(una.client, march(2, 10)).status() == 201
  })
}

test "of two overlapping slots that are offered at once, one is refused" {
  with_server(() => {
    tom = tutor("Tom")
    statuses = tasks.map_index(2, i => post_slot(tom.client, march(2, 10 + i), 90).status())
    expect statuses.sorted() == [201, 409]
  })
}

test "only its tutor withdraws a slot, and may then offer the time again" {
  with_server(() => {
    (tom, una) = (tutor("Tom"), tutor("Una"))
    slot = tom.offer(march(2))
    expect una.client.delete("/slots/{slot}").status() == 404
    expect tom.client.delete("/slots/{slot}").status() == 204
    expect tom.client.delete("/slots/{slot}").status() == 404
    expect tom.client.get("/slots").int_at("items.size") == 0
    expect post_slot(tom.client, march(2)).status() == 201
  })
}
