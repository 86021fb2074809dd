import keys
import server/scenarios
import ./school {
  admin, column, credits_in, march, post_pack, skip_to, student, tutor, with_key, with_server,
}

with scenarios, Keys, keys.KeyChecks = school.fake_keys()

test "a pack's credits are available until it expires" {
  with_server(() => {
    ann = student("Ann")
    (pack, _) = (ann.buy(2, march(3)), ann.buy(3, march(20)))
    expect credits_in(pack) == "available 03-03, available 03-03"
    expect column(ann.client.get("/packs"), "available") == "2 3"

    skip_to(march(3))
    expect credits_in(pack) == "expired 03-03, expired 03-03"
    expect column(ann.client.get("/packs"), "available") == "0 3"
    expect column(ann.client.get("/packs"), "size") == "2 3"
  })
}

test "only the administrator issues packs, and only to students" {
  with_server(() => {
    (ann, tom) = (student("Ann"), tutor("Tom"))
    expect post_pack(ann.client, ann.id, 1, march(20)).status() == 403
    expect post_pack(tom.client, ann.id, 1, march(20)).status() == 403
    expect post_pack(admin(), tom.id, 1, march(20)).status() == 404
    expect post_pack(admin(), 99, 1, march(20)).status() == 404
    for size in [-1, 0, 1_001] {
      expect post_pack(admin(), ann.id, size, march(20)).status() == 400
    }

    for day in [1, 40_000] {
      expect post_pack(admin(), ann.id, 1, march(day)).text_at("code") == "bad_expiry"
    }

    expect admin().get("/packs").int_at("items.size") == 0
  })
}

test "a pack is seen only by its student and the administrator" {
  with_server(() => {
    (ann, bo, tom) = (student("Ann"), student("Bo"), tutor("Tom"))
    (pack, _) = (ann.buy(1, march(20)), bo.buy(1, march(20)))
    expect ann.client.get("/packs/{pack}").int_at("student_id") == ann.id
    expect column(admin().get("/packs?student_id={ann.id}"), "id") == "{pack}"
    for other in [bo, tom] {
      expect other.client.get("/packs/{pack}").status() == 404
      expect other.client.get("/packs?student_id={ann.id}").int_at("items.size") == 0
    }
  })
}

test "a retry doesn't issue a second pack, even if a reply is lost" {
  with_server(() => {
    (ann, client) = (student("Ann"), with_key(admin(), "k"))
    _ = simulate(only: [:lost_reply], () => post_pack(client, ann.id, 2, march(20)))
    expect post_pack(client, ann.id, 2, march(20)).status() == 201
    expect column(ann.client.get("/packs"), "size") == "2"
  })
}
