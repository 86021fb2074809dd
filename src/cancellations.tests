import keys
import tasks
import server/scenarios
import ./school {
  admin, column, credits_in, march, skip_to, student, tutor, utc, with_ann_and_tom, with_server,
}

with scenarios, Keys, keys.KeyChecks = school.fake_keys()

test "with notice, a credit goes back to its own pack, and the slot reopens" {
  with_server(() => {
    (ann, tom) = (student("Ann"), tutor("Tom"))
    (pack, slot) = (ann.buy(1, march(20)), tom.offer(march(5)))
    id = ann.book(slot).int_at("id")
    other_pack = ann.buy(1, march(25))
    skip_to(march(4) - 1m)
    expect ann.cancel(id).text_at("status") == "canceled_with_notice"
    expect credits_in(pack) == "available 03-20" and credits_in(other_pack) == "available 03-25"
    expect column(ann.client.get("/slots"), "id") == "{slot}"
    expect ann.book(slot).int_at("pack_id") == pack
  })
}

test "a late cancellation forfeits the credit, and the slot reopens" {
  with_server(() => {
    (ann, tom) = (student("Ann"), tutor("Tom"))
    (pack, slot) = (ann.buy(2, march(20)), tom.offer(march(5)))
    id = ann.book(slot).int_at("id")
    skip_to(march(4) + 1m)
    expect ann.cancel(id).text_at("status") == "canceled_late"
    expect credits_in(pack) == "forfeited 03-20, available 03-20"
    expect tom.cancel(id).text_at("code") == "already_canceled"
    expect ann.book(slot).status() == 201
    expect credits_in(pack) == "forfeited 03-20, spent 03-20"
  })
}

test "a forfeited credit stays so when the tutor then withdraws the slot" {
  with_ann_and_tom((ann, tom) => {
    slot = tom.offer(utc("01-06T16:00"))
    expect ann.cancel(ann.book(slot).int_at("id")).text_at("status") == "canceled_late"
    expect tom.client.delete("/slots/{slot}").status() == 204
    expect credits_in(1) == "forfeited 06-01, available 06-01, available 06-01"
  })
}

test "a tutor's cancellation extends one credit, which then outlives its pack" {
  with_server(() => {
    (ann, tom) = (student("Ann"), tutor("Tom"))
    (pack, slot) = (ann.buy(2, march(10)), tom.offer(march(1, 10)))
    id = ann.book(slot).int_at("id")
    expect tom.cancel(id).text_at("status") == "canceled_by_tutor"
    expect tom.cancel(id).text_at("code") == "already_canceled"
    expect credits_in(pack) == "available 03-24, available 03-10"
    expect ann.client.get("/packs/{pack}").text_at("expires_at") == "{march(10)}"
    expect ann.book(slot).status() == 404

    // The other credit now expires first, so it's used first.
    expect ann.book(tom.offer(march(5))).status() == 201
    expect credits_in(pack) == "available 03-24, spent 03-10"

    // The student's own cancellation keeps the extension, and the tutor's adds another.
    skip_to(march(12))
    expect ann.cancel(ann.book(tom.offer(march(20))).int_at("id")).status() == 200
    expect credits_in(pack) == "available 03-24, spent 03-10"
    expect tom.cancel(ann.book(tom.offer(march(21))).int_at("id")).status() == 200
    expect credits_in(pack) == "available 04-07, spent 03-10"
  })
}

test "only a lesson's two sides can cancel it, and only before it starts" {
  with_server(() => {
    (ann, tom) = (student("Ann"), tutor("Tom"))
    pack = ann.buy(1, march(20))
    id = ann.book(tom.offer(march(3))).int_at("id")
    for other in [student("Bo"), tutor("Una")] { expect other.cancel(id).status() == 404 }
    expect admin().post("/bookings/{id}/cancel", "").status() == 403
    skip_to(march(3))
    for person in [ann, tom] { expect person.cancel(id).text_at("code") == "started" }
    expect credits_in(pack) == "spent 03-20"
  })
}

test "when both sides cancel at once, only one cancellation counts" {
  with_server(() => {
    (ann, tom) = (student("Ann"), tutor("Tom"))
    pack = ann.buy(1, march(10))
    id = ann.book(tom.offer(march(1, 20))).int_at("id")
    sides = [ann, tom]
    replies = simulate(only: [], () => tasks.map_index(2, i => sides[i].cancel(id)))
    winner = if replies[0].status() == 200 { 0 } else { 1 }
    expect replies[1 - winner].text_at("code") == "already_canceled"
    expect credits_in(pack) == if winner == 0 { "forfeited 03-10" } else { "available 03-24" }
  })
}
