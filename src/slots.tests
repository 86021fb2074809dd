import keys
import tasks
import server/scenarios
import ./school {
  admin, column, in_january, march, post_slot, post_term, utc, skip_to, student, tutor, with_server,
}

with scenarios, Keys, keys.KeyChecks = school.fake_keys()

test "students see the slots that haven't started, soonest first" {
  with_server(() => {
    (ann, tom, una) = (student("Ann"), tutor("Tom"), tutor("Una"))
    (last, first, second) = (tom.offer(march(5)), tom.offer(march(2)), una.offer(march(3)))
    expect column(ann.client.get("/slots"), "id") == "{first} {second} {last}"
    expect column(ann.client.get("/slots?tutor_id={tom.id}"), "id") == "{first} {last}"
    expect column(ann.client.get("/slots?from={march(3)}"), "id") == "{second} {last}"

    skip_to(march(2))
    expect column(ann.client.get("/slots"), "id") == "{second} {last}"
  })
}

test "only a tutor offers a slot, and it has to be in the future" {
  with_server(() => {
    (ann, tom) = (student("Ann"), tutor("Tom"))
    for client in [ann.client, admin()] { expect post_slot(client, march(2)).status() == 403 }
    for day in [1, 800] {
      expect post_slot(tom.client, march(day)).text_at("code") == "bad_start"
    }

    for minutes in [4, 481] {
      expect post_slot(tom.client, march(2), minutes).status() == 400
    }
  })
}

test "a tutor's slots may touch, but not overlap" {
  with_server(() => {
    (tom, una) = (tutor("Tom"), tutor("Una"))
    _ = tom.offer(march(2, 10))
    expect post_slot(tom.client, march(2, 9), 61).text_at("code") == "tutor_busy"
    expect post_slot(tom.client, march(2, 9), 60).status() == 201
    expect post_slot(tom.client, march(2, 11)).status() == 201
    expect post_slot(una.client, march(2, 10)).status() == 201
  })
}

test "of two overlapping slots that are offered at once, one is refused" {
  with_server(() => {
    tom = tutor("Tom")
    statuses = tasks.map_index(2, i => post_slot(tom.client, march(2, 10 + i), 90).status())
    expect statuses.sorted() == [201, 409]
  })
}

test "only its tutor withdraws a slot, and may then offer the time again" {
  with_server(() => {
    (tom, una) = (tutor("Tom"), tutor("Una"))
    slot = tom.offer(march(2))
    expect una.client.delete("/slots/{slot}").status() == 404
    expect tom.client.delete("/slots/{slot}").status() == 204
    expect tom.client.delete("/slots/{slot}").status() == 404
    expect tom.client.get("/slots").int_at("items.size") == 0
    expect post_slot(tom.client, march(2)).status() == 201
  })
}

// ## Terms

fn times(texts: [Str]) -> Text { texts.map(text => "{utc(text)}").join(" ") }

test "a term keeps its local time when the clocks change, and leaves out skipped dates" {
  in_january(() => {
    tom = tutor("Tom")
    term = post_term(tom.client, "2027-03-02T16:00", 5, ["2027-03-23"])
    expect term.status() == 201
    expect column(term, "starts_at", "slots")
      == times(["03-02T21:00", "03-09T21:00", "03-16T20:00", "03-30T20:00"])
    expect column(term, "ends_at", "slots")
      == times(["03-02T22:00", "03-09T22:00", "03-16T21:00", "03-30T21:00"])
    expect student("Ann").client.get("/slots").json_at("items") == term.json_at("slots")
  })
}

test "a time that's jumped over moves later that week, and one that occurs twice is the earlier" {
  in_january(() => {
    tom = tutor("Tom")
    expect column(post_term(tom.client, "2027-03-07T02:30", 3), "starts_at", "slots")
      == times(["03-07T07:30", "03-14T07:30", "03-21T06:30"])
    expect column(post_term(tom.client, "2027-10-31T01:30", 3), "starts_at", "slots")
      == times(["10-31T05:30", "11-07T05:30", "11-14T06:30"])

    // Even if it's the first week that moves.
    expect column(post_term(tutor("Una").client, "2027-03-14T02:30", 2), "starts_at", "slots")
      == times(["03-14T07:30", "03-21T06:30"])
  })
}

test "if one week is refused, none is offered, and the reply gives its date" {
  in_january(() => {
    tom = tutor("Tom")
    only = tom.offer(utc("03-16T20:30"))
    busy = post_term(tom.client, "2027-03-02T16:00", 5, ["2027-03-23"])
    expect busy.status() == 409 and busy.text_at("code") == "tutor_busy"
    expect busy.text_at("error").contains("2027-03-16")

    late = post_term(tom.client, "2028-12-26T16:00", 3)
    expect late.status() == 400 and late.text_at("code") == "bad_start"
    expect late.text_at("error").contains("2029-01-09")
    expect column(tom.client.get("/slots"), "id") == "{only}"

    expect post_term(tom.client, "2027-03-02T16:00", 5, ["2027-03-23", "2027-03-16"])
        .int_at("slots.size")
      == 3
  })
}

test "a term gets its earliest week's refusal, by the local date" {
  in_january(() => {
    tom = tutor("Tom")
    for first in ["2027-01-12T22:00", "2028-12-26T22:00"] {
      expect post_term(tom.client, first, 2).status() == 201
    }

    for (first, code, date) in [
      ("2026-12-29T22:00", "bad_start", "2026-12-29"),
      ("2028-12-19T22:00", "tutor_busy", "2028-12-26"),
      ("0000-01-01T00:00", "bad_start", "0000-01-01"),
      ("9999-12-31T23:59", "bad_start", "9999-12-31"),
    ] {
      refused = post_term(tom.client, first, 5)
      expect refused.text_at("code") == code and refused.text_at("error").contains(date)
    }

    // A week that's skipped may be in the past.
    expect post_term(tom.client, "2027-01-05T10:00", 2, ["2027-01-05"]).int_at("slots.size") == 1
  })
}

test "a term needs a tutor, a known zone, a local time, 1 to 52 weeks and its own dates to skip" {
  in_january(() => {
    (tom, first) = (tutor("Tom").client, "2027-03-02T16:00")
    for client in [student("Ann").client, admin()] {
      expect post_term(client, first, 5).status() == 403
    }

    for name in ["Mars/Olympus", "", "../UTC", "EST5"] {
      refused = post_term(tom, first, 5, zone: name)
      expect refused.status() == 400 and refused.text_at("code") == "bad_zone"
    }

    wrong: List<List<Text>> = [
      ["2027-03-24"],
      ["2027-02-23"],
      ["2027-03-16"],
      ["2027-03-09", "2027-03-02"],
    ]
    for skip in wrong {
      refused = post_term(tom, first, 2, skip)
      expect refused.status() == 400 and refused.text_at("code") == "bad_skip"
    }

    for weeks in [0, 53] { expect post_term(tom, first, weeks).status() == 400 }
    for text in ["2027-03-02", "2027-03-02T16:00Z", "2027-03-02T16:00-05:00", "2027-02-30T16:00"] {
      expect post_term(tom, text, 5).status() == 400
    }

    expect tom.get("/slots").int_at("items.size") == 0
    expect post_term(tom, first, 2, ["2027-03-02", "2027-03-02"]).int_at("slots.size") == 1
    expect post_term(tom, "2027-03-03T16:00", 52).int_at("slots.size") == 52
  })
}

test "a term's zone is checked first, then its skipped dates, and then its slots" {
  school.with_ann_and_tom((_, tom) => {
    cases: List<(Text, List<Text>, Text)> = [
      ("america/new_york", ["2027-01-06"], "bad_zone"),
      ("America/New_York", ["2027-01-06"], "bad_skip"),
      ("America/New_York", [], "bad_start"),
    ]
    for (name, skip, code) in cases {
      refused = post_term(tom.client, "2027-01-05T10:00", 2, skip, zone: name)
      expect refused.status() == 400 and refused.text_at("code") == code
    }

    expect column(tom.client.get("/slots"), "id") == "1 2 3"
  })
}

test "of two terms that share a week and are offered at once, one is offered whole" {
  in_january(() => {
    (tom, firsts) = (tutor("Tom"), ["2027-03-02T16:00", "2027-03-16T16:30"])
    replies = simulate(only: [], () => tasks.map_index(2, i => post_term(tom.client, firsts[i], 3)))
    winner = if replies[0].status() == 201 { 0 } else { 1 }
    expect replies[1 - winner].text_at("code") == "tutor_busy"
    expect replies[winner].int_at("slots.size") == 3
    expect tom.client.get("/slots").json_at("items") == replies[winner].json_at("slots")
  })
}
