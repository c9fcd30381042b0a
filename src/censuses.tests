import keys
import server/scenarios { Reply, TestClient }
import server/test_db
import ./scenes {
  at_once, attach, census, census_body, created, detach, ids, individual, is_conflict, mention,
  missed, page, range_in, register, researcher, set_ages, set_date, suggested, test_keys, volunteer,
  with_server,
}

with scenarios
with Keys, keys.KeyChecks = test_keys()

test "only a researcher adds a census, and only once" {
  with_server(() => {
    (rhys, body) = (researcher(), census_body("Eastmarch 1851", "1851-03-30"))
    expect volunteer().post("/censuses", body).status() == 403
    expect rhys.post("/censuses", body).body
      == `{"id":1,"name":"Eastmarch 1851","date":"1851-03-30","ages":{"margin":0,"rounded_down":false}}`

    again = rhys.post("/censuses", census_body(" EASTMARCH 1851", "1851-03-31"))
    expect is_conflict(again, "name_taken")
  })
}

test "a census's name isn't made new by the space between its words" {
  with_server(() => {
    rhys = researcher()
    expect rhys.post("/censuses", census_body("East 1851", "1851-03-30")).status() == 201
    for twin in ["East  1851", "East\t1851", "east\u{a0}1851"] {
      expect is_conflict(rhys.post("/censuses", census_body(twin, "1851-03-30")), "name_taken")
    }

    // A zero-width space isn't white space.
    for name in ["East1851", "East\u{200b} 1851"] {
      expect rhys.post("/censuses", census_body(name, "1851-03-30")).status() == 201
    }
  })
}

test "a census needs a name and a real date" {
  with_server(() => {
    rhys = researcher()
    for name in ["", " \u{a0}", "a\u{0}", "x".repeat(201)] {
      expect rhys.post("/censuses", census_body(name, "1851-03-30")).status() == 400
    }

    for date in ["1851", "1851-02-29", "0000-01-01"] {
      expect rhys.post("/censuses", census_body("Eastmarch", date)).status() == 400
    }

    for date in ["0001-01-01", "9999-12-31"] {
      expect rhys.post("/censuses", census_body(date, date)).text_at("date") == date
    }
  })
}

// ## Weighing its ages

test "a census's settings cover its stated ages, present and future" {
  with_server(() => {
    rhys = researcher()
    census_id = census(rhys, "1841-06-06")
    folio = page(rhys, census_id)
    found = [20, 15, 22, 10].map(age => mention(rhys, folio, age)) + [
      created(rhys.post("/documents/{folio}/mentions", `{"name":"A","age":20,"age_margin":3}`)),
      mention(rhys, folio),
    ]
    elsewhere = mention(rhys, page(rhys, census(rhys, "1841-06-07")), 20)

    expect set_ages(rhys, census_id, 0, true).body
      == `{"id":1,"name":"Census of 1841-06-06","date":"1841-06-06","ages":{"margin":0,"rounded_down":true}}`
    expect found.map(id => range_in(rhys.get("/mentions/{id}")))
      == [(1816, 1821), (1821, 1826), (1818, 1819), (1830, 1831), (1813, 1824), (1715, 1841)]

    expect set_ages(rhys, census_id, 1, true).status() == 200
    expect found.map(id => range_in(rhys.get("/mentions/{id}")))
      == [(1815, 1822), (1820, 1827), (1817, 1820), (1829, 1832), (1813, 1824), (1715, 1841)]
    expect range_in(rhys.get("/mentions/{elsewhere}")) == (1820, 1821)

    later = rhys.post("/documents/{folio}/mentions", `{"name":"Ann Quill","age":20}`)
    expect range_in(later) == (1815, 1822)
    expect later.int_at("age") == 20 and later.int_at("age_margin") == 0
  })
}

test "rounding down lets a mention in, and can't be turned off while someone relies on it" {
  with_server(() => {
    rhys = researcher()
    ann = individual(rhys, [mention(rhys, register(rhys, "baptism", "1817-05-01"), 0)])
    census_id = census(rhys, "1841-06-06")
    counted = mention(rhys, page(rhys, census_id), 20)
    expect suggested(rhys, ann).is_empty()
    expect is_conflict(attach(rhys, ann, counted), "contradiction")

    expect set_ages(rhys, census_id, 0, true).status() == 200
    expect suggested(rhys, ann) == [counted]
    expect range_in(attach(rhys, ann, counted)) == (1816, 1817)

    refused = set_ages(rhys, census_id, 0, false)
    expect is_conflict(refused, "would_contradict") and refused.int_at("individual_count") == 1
    expect refused.json_at("individual_ids") == "[{ann}]"
    expect refused.text_at("error") == "Those settings would leave 1 individual no birth year."
    expect rhys.get("/censuses").json_at("items.0.ages") == `{"margin":0,"rounded_down":true}`

    expect detach(rhys, ann, counted).status() == 200
    expect set_ages(rhys, census_id, 0, false).status() == 200
  })
}

test "refused settings list the lowest fifty whom they'd rule out, and count them all" {
  with_server(() => {
    rhys = researcher()
    census_id = census(rhys, "1841-06-06")
    (folio, baptism) = (page(rhys, census_id), register(rhys, "baptism", "1817-05-01"))
    expect set_ages(rhys, census_id, 3, false).status() == 200

    // The even ones need all of the margin.
    for id in 1..=104 {
      counted = mention(rhys, folio, if id % 2 == 0 { 20 } else { 21 })
      expect individual(rhys, [counted, mention(rhys, baptism, 0)]) == id
    }

    refused = set_ages(rhys, census_id, 2, false)
    expect refused.int_at("individual_count") == 52
    expect refused.json_at("individual_ids") == json.encode(List.filled_by(50, at => 2 * at + 2))
  })
}

test "only a researcher sets a census's ages, and has to give both settings" {
  with_server(() => {
    rhys = researcher()
    census_id = census(rhys, "1841-06-06")
    expect set_ages(volunteer(), census_id, 1, true).status() == 403
    expect set_ages(rhys, 99, 1, true).status() == 404
    for margin in [-1, 201] {
      expect set_ages(rhys, census_id, margin, true).status() == 400
    }

    for body in [`{"margin":1}`, `{"rounded_down":true}`, `{"margin":1,"rounded_down":null}`] {
      expect rhys.put("/censuses/{census_id}/ages", body).status() == 400
    }

    expect set_ages(rhys, census_id, 200, false).int_at("ages.margin") == 200
    expect rhys.delete("/censuses/{census_id}").status() == 204
  })
}

// An attachment and a change to a census can't both stand, so whichever came second is refused.
fn expect_one_refused(attached: Reply, changed: Reply) {
  if attached.status() == 200 {
    expect is_conflict(changed, "would_contradict")
  } else {
    expect is_conflict(attached, "contradiction") and changed.status() == 200
  }
}

test "when a mention is attached as its census stops being rounded down, one of the two succeeds" {
  with_server(() => {
    rhys = researcher()
    ann = individual(rhys, [mention(rhys, register(rhys, "baptism", "1817-05-01"), 0)])
    census_id = census(rhys, "1841-06-06")
    counted = mention(rhys, page(rhys, census_id), 20)
    expect set_ages(rhys, census_id, 0, true).status() == 200

    (attached, changed) =
      at_once(() => attach(rhys, ann, counted), () => set_ages(rhys, census_id, 0, false))
    expect_one_refused(attached, changed)
  })
}

// ## Correcting its date

// Returns the date of each item of a list.
fn dates(by: TestClient, path: Str) -> List<Text> {
  listed = by.get(path)
  List.filled_by(listed.int_at("items.size"), at => listed.text_at("items.{at}.date"))
}

test "a corrected date shows on the census, its pages and their mentions" {
  with_server(() => {
    rhys = researcher()
    census_id = created(rhys.post("/censuses", census_body("Eastmarch 1851", "1815-03-30")))
    folios = ["Folio 1", "Folio 2"].map(title => page(rhys, census_id, title))
    aged = `{"name":"Ann Quill","age":30,"text":"lacemaker"}`
    found = [created(rhys.post("/documents/{folios[0]}/mentions", aged)), mention(rhys, folios[1])]
    expect found.map(id => range_in(rhys.get("/mentions/{id}"))) == [(1784, 1785), (1689, 1815)]
    transcribed = test_db.rows("select * from mention order by id")

    corrected = set_date(rhys, census_id, "1851-03-30")
    expect corrected.status() == 200
    expect corrected.body
      == `{"id":1,"name":"Eastmarch 1851","date":"1851-03-30","ages":{"margin":0,"rounded_down":false}}`
    expect dates(rhys, "/documents") == ["1851-03-30", "1851-03-30"]
    for at, folio in folios {
      expect rhys.get("/documents/{folio}").text_at("date") == "1851-03-30"
      shown = rhys.get("/mentions/{found[at]}")
      expect shown.int_at("document.id") == folio and shown.text_at("document.date") == "1851-03-30"
    }

    expect found.map(id => range_in(rhys.get("/mentions/{id}"))) == [(1820, 1821), (1725, 1851)]
    expect test_db.rows("select * from mention order by id") == transcribed
    expect rhys.get("/documents/{page(rhys, census_id, "Folio 3")}").text_at("date") == "1851-03-30"
  })
}

test "a person's range, suggestions and near misses follow a corrected date" {
  with_server(() => {
    rhys = researcher()
    census_id = census(rhys, "1815-03-30")
    ann = individual(rhys, [mention(rhys, page(rhys, census_id), 30)])
    baptised = ["1785-01-10", "1818-03-01", "1820-09-10"].map(
      date => mention(rhys, register(rhys, "baptism", date), 0)
    )
    expect range_in(rhys.get("/individuals/{ann}")) == (1784, 1785)
    expect suggested(rhys, ann) == [baptised[0]] and missed(rhys, ann).is_empty()

    expect set_date(rhys, census_id, "1851-03-30").status() == 200
    expect range_in(rhys.get("/individuals/{ann}")) == (1820, 1821)
    expect suggested(rhys, ann) == [baptised[2]] and missed(rhys, ann) == [(baptised[1], 2)]
  })
}

test "a census's settings and its mentions' rulings are as of its corrected date" {
  with_server(() => {
    rhys = researcher()
    census_id = census(rhys, "1840-06-06")
    expect set_ages(rhys, census_id, 0, true).status() == 200
    folio = page(rhys, census_id)
    found = [20, 70].map(age => mention(rhys, folio, age))
    expect scenes.rule(rhys, found[1], 57, 62).status() == 201
    expect found.map(id => range_in(rhys.get("/mentions/{id}"))) == [(1815, 1820), (1777, 1783)]
    entries = rhys.get("/mentions/{found[1]}/rulings")
    expect entries.int_at("items.size") == 1

    expect set_date(rhys, census_id, "1841-06-06").json_at("ages")
      == `{"margin":0,"rounded_down":true}`
    expect found.map(id => range_in(rhys.get("/mentions/{id}"))) == [(1816, 1821), (1778, 1784)]
    expect rhys.get("/mentions/{found[1]}/rulings").body == entries.body
  })
}

test "a person's mentions are in order of the corrected date" {
  with_server(() => {
    rhys = researcher()
    census_id = census(rhys, "1851-01-30")
    counted = mention(rhys, page(rhys, census_id))
    baptised = mention(rhys, register(rhys, "baptism", "1851-02-01"))
    ann = individual(rhys, [counted, baptised])
    before = rhys.get("/individuals/{ann}")
    expect ids(before, "mentions") == [counted, baptised] and range_in(before) == (1725, 1851)

    expect set_date(rhys, census_id, "1851-03-30").status() == 200
    after = rhys.get("/individuals/{ann}")
    expect ids(after, "mentions") == [baptised, counted] and range_in(after) == (1725, 1851)
  })
}

test "a correction changes no other date, and can be repeated or undone" {
  with_server(() => {
    rhys = researcher()
    north = created(rhys.post("/censuses", census_body("North 1861", "1861-04-07")))
    south = created(rhys.post("/censuses", census_body("South 1861", "1861-04-07")))
    _ = (page(rhys, north), page(rhys, south), register(rhys, "baptism", "1861-04-07"))

    for date in ["1861-04-08", "1861-04-08", "1861-04-07", "0001-01-01", "9999-12-31"] {
      expect set_date(rhys, north, date).status() == 200
      expect dates(rhys, "/censuses") == [date, "1861-04-07"]
      expect dates(rhys, "/documents") == [date, "1861-04-07", "1861-04-07"]
    }

    expect set_date(rhys, census(rhys, "1871-04-01"), "1871-04-02").text_at("date") == "1871-04-02"
  })
}

test "only a researcher corrects a date, and has to give just a real one" {
  with_server(() => {
    rhys = researcher()
    census_id = census(rhys, "1815-03-30")
    _ = page(rhys, census_id)

    (by, id, body, status) = each(
      (volunteer(), census_id, `{"date":"1851-03-30"}`, 403),
      (rhys, 99, `{"date":"1851-03-30"}`, 404),
      (rhys, census_id, `{}`, 400),
      (rhys, census_id, `{"date":null}`, 400),
      (rhys, census_id, `{"date":"1851"}`, 400),
      (rhys, census_id, `{"date":"1851-02-30"}`, 400),
      (rhys, census_id, `{"date":"0000-01-01"}`, 400),
      (rhys, census_id, `{"date":"1851-03-30","name":"Eastmarch 1851"}`, 400),
    )
    expect by.put("/censuses/{id}/date", body).status() == status
    expect dates(rhys, "/censuses") + dates(rhys, "/documents") == ["1815-03-30", "1815-03-30"]
  })
}

test "a page that's added as the date is corrected has the corrected date" {
  with_server(() => {
    (rhys, vera) = (researcher(), volunteer())
    census_id = census(rhys, "1815-03-30")
    (corrected, added) = at_once(
      () => set_date(rhys, census_id, "1851-03-30"),
      () => vera.post("/documents", scenes.page_body("Folio 1", census_id)),
    )

    expect corrected.status() == 200 and added.status() == 201
    expect dates(rhys, "/documents") == ["1851-03-30"]
  })
}

test "a date that would rule someone out is refused, until they've been put right" {
  with_server(() => {
    rhys = researcher()
    census_id = census(rhys, "1851-03-30")
    folio = page(rhys, census_id)
    baptised = mention(rhys, register(rhys, "baptism", "1820-09-10"), 0)
    buried = mention(rhys, register(rhys, "burial", "1851-06-01"))
    ann = individual(rhys, [mention(rhys, folio, 30), baptised])
    john = individual(rhys, [mention(rhys, folio), buried])
    _ = individual(rhys, [mention(rhys, folio, 30)])
    before = rhys.get("/mentions").body

    for (date, people) in [
      ("1848-12-31", "[{ann}]"),
      ("1851-06-02", "[{john}]"),
      ("1852-01-01", "[{ann},{john}]"),
    ] {
      refused = set_date(rhys, census_id, date)
      expect is_conflict(refused, "would_contradict")
      expect refused.json_at("individual_ids") == people
      expect dates(rhys, "/censuses") == ["1851-03-30"] and rhys.get("/mentions").body == before
    }

    expect set_date(rhys, census_id, "1852-01-01").body
      == `{"error":"That date would leave 2 individuals no birth year, or alive after their burial.","code":"would_contradict","individual_count":2,"individual_ids":[1,2]}`

    // Someone may be counted on the day of their burial.
    for date in ["1849-01-01", "1851-06-01"] {
      expect set_date(rhys, census_id, date).status() == 200
    }

    expect detach(rhys, ann, baptised).status() == 200
      and detach(rhys, john, buried).status() == 200
    expect set_date(rhys, census_id, "1852-01-01").status() == 200
  })
}

test "when a burial is attached as the census is moved past it, one of the two succeeds" {
  with_server(() => {
    rhys = researcher()
    census_id = census(rhys, "1815-03-30")
    ann = individual(rhys, [mention(rhys, page(rhys, census_id))])
    buried = mention(rhys, register(rhys, "burial", "1840-02-02"))

    (attached, changed) =
      at_once(() => attach(rhys, ann, buried), () => set_date(rhys, census_id, "1851-03-30"))
    expect_one_refused(attached, changed)
  })
}
