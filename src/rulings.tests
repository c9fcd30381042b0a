import keys
import tasks
import server/scenarios { TestClient, wait }
import server/test_db
import ./scenes {
  at_once, attach, census, created, detach, individual, is_conflict, lift, mention, merge, page,
  range_in, register, researcher, rule, set_ages, suggested, test_keys, volunteer, with_server,
}

with scenarios
with Keys, keys.KeyChecks = test_keys()

// Returns a person who's born in 1820 or 1821, and an unattached burial that says 1817 or 1818.
fn ann_and_her_burial(by: TestClient) -> (Int, Int) {
  ann = individual(by, [mention(by, page(by, census(by, "1851-03-30")), 30)])
  (ann, mention(by, register(by, "burial", "1880-02-02"), 62))
}

fn entry_count(by: TestClient, mention_id: Int) -> Int {
  by.get("/mentions/{mention_id}/rulings").int_at("items.size")
}

test "a ruling lets a mention in, and leaves its age as it was transcribed" {
  with_server(() => {
    rhys = researcher()
    (ann, buried) = ann_and_her_burial(rhys)
    before = rhys.get("/mentions/{buried}")
    expect range_in(before) == (1817, 1818) and before.json_at("ruling") == "null"
    expect suggested(rhys, ann).is_empty()

    ruled = rule(rhys, buried, 57, 62, "The informant was a neighbour")
    expect created(ruled) == buried and rhys.get("/mentions/{buried}").body == ruled.body
    expect range_in(ruled) == (1817, 1823) and ruled.int_at("age") == 62
    at = ruled.json_at("ruling.at")
    expect ruled.json_at("ruling")
      == `{"youngest":57,"oldest":62,"reason":"The informant was a neighbour","by":2,"at":`
        + at
        + "}"

    expect suggested(rhys, ann) == [buried]
    expect range_in(attach(rhys, ann, buried)) == (1820, 1821)
  })
}

test "a ruling or a lift is refused if it leaves no birth year, and entries follow their mention" {
  with_server(() => {
    rhys = researcher()
    (ann, buried) = ann_and_her_burial(rhys)
    expect rule(rhys, buried, 57, 62).status() == 201 and attach(rhys, ann, buried).status() == 200
    expect rule(rhys, buried, 60, 62).status() == 201
    expect range_in(rhys.get("/individuals/{ann}")) == (1820, 1820)

    for (refused, would_have_been) in [
      (rule(rhys, buried, 61, 62), `{"earliest":1817,"latest":1819}`),
      (lift(rhys, buried), `{"earliest":1817,"latest":1818}`),
    ] {
      expect is_conflict(refused, "contradiction") and refused.int_at("clash_count") == 1
      expect refused.text_at("clashes.0.reason") == "no_common_birth_year"
      expect refused.int_at("clashes.0.mentions.1.id") == buried
      expect refused.json_at("clashes.0.mentions.1.birth_range") == would_have_been
    }

    expect entry_count(rhys, buried) == 2

    survivor = individual(rhys, [])
    expect merge(rhys, survivor, ann).status() == 200
    expect detach(rhys, survivor, buried).status() == 200
    expect range_in(rhys.get("/mentions/{buried}")) == (1817, 1820)

    lifted = lift(rhys, buried)
    expect created(lifted) == buried and range_in(lifted) == (1817, 1818)
    expect lifted.json_at("ruling") == "null"
    expect is_conflict(lift(rhys, buried), "no_ruling") and entry_count(rhys, buried) == 3
  })
}

test "a ruling outranks a missing age, a margin and a census's settings, but not the other rules" {
  with_server(() => {
    rhys = researcher()
    baptised = rule(rhys, mention(rhys, register(rhys, "baptism", "1820-09-10")), 0, 1)
    expect range_in(baptised) == (1818, 1820) and baptised.json_at("age") == "null"

    census_id = census(rhys, "1841-06-06")
    folio = page(rhys, census_id)
    counted =
      created(rhys.post("/documents/{folio}/mentions", `{"name":"A","age":20,"age_margin":3}`))
    expect range_in(rule(rhys, counted, 20, 20)) == (1820, 1821)
    for margin in [0, 1, 200] {
      expect set_ages(rhys, census_id, margin, true).status() == 200
      expect range_in(rhys.get("/mentions/{counted}")) == (1820, 1821)
    }

    expect rule(rhys, counted, 0, 200).status() == 201
    for (document_id, reason) in [
      (folio, "same_census"),
      (register(rhys, "burial", "1841-06-05"), "alive_after_burial"),
    ] {
      ann = individual(rhys, [mention(rhys, document_id, 20)])
      expect attach(rhys, ann, counted).text_at("clashes.0.reason") == reason
    }
  })
}

test "any account pages through a mention's own entries, oldest first, with who made each and when" {
  with_server(() => {
    (rhys, vera) = (researcher(), volunteer())
    (_, buried) = ann_and_her_burial(rhys)
    expect vera.get("/mentions/{buried}/rulings").body == `{"items":[]}`
    first = rule(rhys, buried, 57, 62).json_at("ruling")
    expect rule(rhys, 1, 30, 30).status() == 201
    wait(25h)
    expect lift(scenes.admin(), buried).status() == 201
    last = rule(rhys, buried, 50, 70).json_at("ruling")

    listed = vera.get("/mentions/{buried}/rulings?limit=2")
    expect listed.int_at("items.size") == 2 and listed.json_at("items.0") == first
    expect listed.text_at("items.0.at").starts_with("2027-03-01T09:")
    expect listed.json_at("items.1").starts_with(
      `{"youngest":null,"oldest":null,"reason":"It was right after all","by":1,"at":"2027-03-02T10:`
    )
    expect vera.get("/mentions/{buried}/rulings?after={listed.text_at("next")}").json_at("items")
      == "[{last}]"
    expect vera.get("/mentions/99/rulings").status() == 404
  })
}

test "only a researcher rules or lifts, with a reason, and with both ages or neither" {
  with_server(() => {
    (rhys, vera) = (researcher(), volunteer())
    buried = mention(vera, register(vera, "burial", "1880-02-02"), 62)
    expect is_conflict(lift(rhys, buried), "no_ruling")
    expect rule(rhys, buried, 0, 200, "é".repeat(2000)).status() == 201
    expect rule(vera, buried, 57, 62).status() == 403 and lift(vera, buried).status() == 403
    expect rule(rhys, 99, 57, 62).status() == 404 and lift(rhys, 99).status() == 404

    for (youngest, oldest) in [(30, 29), (0, 201), (-1, 0)] {
      expect rule(rhys, buried, youngest, oldest).status() == 400
    }

    for reason in ["", " \u{a0}\n", "a\u{0}", "x".repeat(2001)] {
      expect rule(rhys, buried, 57, 62, reason).status() == 400
    }

    for body in [
      `{"youngest":57,"reason":"r"}`,
      `{"oldest":62,"reason":"r"}`,
      `{"youngest":57,"oldest":62}`,
      `{"reason":"r"}`,
      `{"lift":false,"reason":"r"}`,
      `{"lift":true}`,
      `{"lift":true,"youngest":57,"oldest":62,"reason":"r"}`,
      `{"lift":true,"oldest":62,"reason":"r"}`,
    ] {
      expect rhys.post("/mentions/{buried}/rulings", body).status() == 400
    }

    expect entry_count(rhys, buried) == 1
  })
}

test "a ruling that repeats the one in force adds an entry, and may say that it isn't a lift" {
  with_server(() => {
    rhys = researcher()
    (_, buried) = ann_and_her_burial(rhys)
    expect rule(rhys, buried, 57, 62).status() == 201
    again = `{"youngest":57,"oldest":62,"reason":"A slip","lift":false}`
    expect rhys.post("/mentions/{buried}/rulings", again).status() == 201
    expect entry_count(rhys, buried) == 2
  })
}

test "a retry doesn't add an entry twice, even if a reply is lost" {
  with_server(() => {
    rhys = researcher()
    (_, buried) = ann_and_her_burial(rhys)
    retrying = rhys.with_header("idempotency-key", "k")
    _ = simulate(only: [:lost_reply], () => rule(retrying, buried, 57, 62))
    expect rule(retrying, buried, 57, 62).status() == 201 and entry_count(rhys, buried) == 1
  })
}

test "when a mention is attached as its ruling is lifted, one of the two succeeds" {
  with_server(() => {
    rhys = researcher()
    (ann, buried) = ann_and_her_burial(rhys)
    expect rule(rhys, buried, 57, 62).status() == 201

    (attached, lifted) = at_once(() => attach(rhys, ann, buried), () => lift(rhys, buried))
    expect (attached.status(), lifted.status()) is (200, 409) | (409, 201)
    expect is_conflict(attached, "contradiction") or is_conflict(lifted, "contradiction")
  })
}

test "when three rulings are made at once, the one that's listed last decides" {
  with_server(() => {
    rhys = researcher()
    (_, buried) = ann_and_her_burial(rhys)
    statuses = simulate(only: [], () => tasks.map_index(3, i => rule(rhys, buried, i, 62).status()))
    expect statuses == [201, 201, 201] and entry_count(rhys, buried) == 3
    expect rhys.get("/mentions/{buried}").json_at("ruling")
      == rhys.get("/mentions/{buried}/rulings").json_at("items.2")
  })
}

// ## Withdrawing

test "only a researcher withdraws a mention that has entries, and they go with it" {
  with_server(() => {
    (rhys, vera) = (researcher(), volunteer())
    burial = register(vera, "burial", "1880-02-02")
    (buried, untouched) = (mention(vera, burial, 62), mention(vera, burial, 62))
    expect rule(rhys, buried, 57, 62).status() == 201
    expect vera.delete("/mentions/{buried}").status() == 403
    expect lift(rhys, buried).status() == 201
    refused = vera.delete("/mentions/{buried}")
    expect refused.status() == 403 and refused.text_at("error").contains("ruled on")
    expect entry_count(vera, buried) == 2
    expect vera.delete("/mentions/{untouched}").status() == 204

    ann = individual(rhys, [buried])
    for by in [vera, rhys] {
      expect is_conflict(by.delete("/mentions/{buried}"), "already_attached")
    }

    expect detach(rhys, ann, buried).status() == 200

    expect rhys.delete("/mentions/{buried}").status() == 204
    expect rhys.get("/mentions/{buried}/rulings").status() == 404
    expect test_db.rows("select id from ruling").is_empty()
  })
}

test "when a volunteer withdraws a mention as it's ruled on, one of the two succeeds" {
  with_server(() => {
    (rhys, vera) = (researcher(), volunteer())
    buried = mention(vera, register(vera, "burial", "1880-02-02"), 62)
    (ruled, withdrawn) =
      at_once(() => rule(rhys, buried, 57, 62), () => vera.delete("/mentions/{buried}"))
    expect (ruled.status(), withdrawn.status()) is (201, 403) | (404, 204)
  })
}
