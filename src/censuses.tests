import keys
import tasks
import server/scenarios
import ./scenes {
  attach, census, census_body, created, detach, entry, individual, is_conflict, mention, page,
  range_in, researcher, set_ages, suggested, test_keys, volunteer, with_server,
}

with scenarios
with Keys, keys.KeyChecks = test_keys()

test "only a researcher adds a census, and only once" {
  with_server(() => {
    (rhys, body) = (researcher(), census_body("Eastmarch 1851", "1851-03-30"))
    expect volunteer().post("/censuses", body).status() == 403
    expect rhys.post("/censuses", body).body
      == `{"id":1,"name":"Eastmarch 1851","date":"1851-03-30","ages":{"margin":0,"rounded_down":false}}`

    again = rhys.post("/censuses", census_body(" EASTMARCH 1851", "1851-03-31"))
    expect is_conflict(again, "name_taken")
  })
}

test "a census's name isn't made new by the space between its words" {
  with_server(() => {
    rhys = researcher()
    expect rhys.post("/censuses", census_body("East 1851", "1851-03-30")).status() == 201
    for twin in ["East  1851", "East\t1851", "east\u{a0}1851"] {
      expect is_conflict(rhys.post("/censuses", census_body(twin, "1851-03-30")), "name_taken")
    }

    expect rhys.post("/censuses", census_body("East1851", "1851-03-30")).status() == 201
  })
}

test "a census needs a name and a real date" {
  with_server(() => {
    rhys = researcher()
    for name in ["", " \u{a0}", "a\u{0}", "x".repeat(201)] {
      expect rhys.post("/censuses", census_body(name, "1851-03-30")).status() == 400
    }

    for date in ["1851", "1851-02-29", "0000-01-01"] {
      expect rhys.post("/censuses", census_body("Eastmarch", date)).status() == 400
    }

    for date in ["0001-01-01", "9999-12-31"] {
      expect rhys.post("/censuses", census_body(date, date)).text_at("date") == date
    }
  })
}

// ## Weighing its ages

test "a census's settings cover its stated ages, present and future" {
  with_server(() => {
    rhys = researcher()
    census_id = census(rhys, "1841-06-06")
    folio = page(rhys, census_id)
    found = [20, 15, 22, 10].map(age => mention(rhys, folio, age)) + [
      created(rhys.post("/documents/{folio}/mentions", `{"name":"A","age":20,"age_margin":3}`)),
      mention(rhys, folio),
    ]
    elsewhere = mention(rhys, page(rhys, census(rhys, "1841-06-07")), 20)

    expect set_ages(rhys, census_id, 0, true).body
      == `{"id":1,"name":"Census of 1841-06-06","date":"1841-06-06","ages":{"margin":0,"rounded_down":true}}`
    expect found.map(id => range_in(rhys.get("/mentions/{id}")))
      == [(1816, 1821), (1821, 1826), (1818, 1819), (1830, 1831), (1813, 1824), (1715, 1841)]

    expect set_ages(rhys, census_id, 1, true).status() == 200
    expect found.map(id => range_in(rhys.get("/mentions/{id}")))
      == [(1815, 1822), (1820, 1827), (1817, 1820), (1829, 1832), (1813, 1824), (1715, 1841)]
    expect range_in(rhys.get("/mentions/{elsewhere}")) == (1820, 1821)

    later = rhys.post("/documents/{folio}/mentions", `{"name":"Ann Quill","age":20}`)
    expect range_in(later) == (1815, 1822)
    expect later.int_at("age") == 20 and later.int_at("age_margin") == 0
  })
}

test "rounding down lets a mention in, and can't be turned off while someone relies on it" {
  with_server(() => {
    rhys = researcher()
    ann = individual(rhys, [mention(rhys, entry(rhys, "baptism", "1817-05-01"), 0)])
    census_id = census(rhys, "1841-06-06")
    counted = mention(rhys, page(rhys, census_id), 20)
    expect suggested(rhys, ann).is_empty()
    expect is_conflict(attach(rhys, ann, counted), "contradiction")

    expect set_ages(rhys, census_id, 0, true).status() == 200
    expect suggested(rhys, ann) == [counted]
    expect range_in(attach(rhys, ann, counted)) == (1816, 1817)

    refused = set_ages(rhys, census_id, 0, false)
    expect is_conflict(refused, "would_contradict") and refused.int_at("individual_count") == 1
    expect refused.json_at("individual_ids") == "[{ann}]"
    expect rhys.get("/censuses").json_at("items.0.ages") == `{"margin":0,"rounded_down":true}`

    expect detach(rhys, ann, counted).status() == 200
    expect set_ages(rhys, census_id, 0, false).status() == 200
  })
}

test "refused settings list the lowest fifty whom they'd rule out, and count them all" {
  with_server(() => {
    rhys = researcher()
    census_id = census(rhys, "1841-06-06")
    (folio, baptism) = (page(rhys, census_id), entry(rhys, "baptism", "1817-05-01"))
    expect set_ages(rhys, census_id, 3, false).status() == 200

    // The even ones need all of the margin.
    for id in 1..=104 {
      counted = mention(rhys, folio, if id % 2 == 0 { 20 } else { 21 })
      expect individual(rhys, [counted, mention(rhys, baptism, 0)]) == id
    }

    refused = set_ages(rhys, census_id, 2, false)
    expect refused.int_at("individual_count") == 52
    expect refused.json_at("individual_ids") == json.encode(List.filled_by(50, at => 2 * at + 2))
  })
}

test "only a researcher sets a census's ages, and has to give both settings" {
  with_server(() => {
    rhys = researcher()
    census_id = census(rhys, "1841-06-06")
    expect set_ages(volunteer(), census_id, 1, true).status() == 403
    expect set_ages(rhys, 99, 1, true).status() == 404
    for margin in [-1, 201] {
      expect set_ages(rhys, census_id, margin, true).status() == 400
    }

    for body in [`{"margin":1}`, `{"rounded_down":true}`, `{"margin":1,"rounded_down":null}`] {
      expect rhys.put("/censuses/{census_id}/ages", body).status() == 400
    }

    expect set_ages(rhys, census_id, 200, false).int_at("ages.margin") == 200
    expect rhys.delete("/censuses/{census_id}").status() == 204
  })
}

test "when a mention is attached as its census stops being rounded down, one of the two succeeds" {
  with_server(() => {
    rhys = researcher()
    ann = individual(rhys, [mention(rhys, entry(rhys, "baptism", "1817-05-01"), 0)])
    census_id = census(rhys, "1841-06-06")
    counted = mention(rhys, page(rhys, census_id), 20)
    expect set_ages(rhys, census_id, 0, true).status() == 200

    replies = simulate(only: [], () => tasks.map_index(2, i => {
      if i == 0 { attach(rhys, ann, counted) } else { set_ages(rhys, census_id, 0, false) }
    }))

    if replies[0].status() == 200 {
      expect is_conflict(replies[1], "would_contradict")
    } else {
      expect is_conflict(replies[0], "contradiction") and replies[1].status() == 200
    }
  })
}
