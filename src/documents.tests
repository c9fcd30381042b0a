import keys
import server/scenarios { anonymous }
import ./scenes {
  census, created, is_conflict, page_body, register_body, researcher, test_keys, volunteer,
  with_server,
}

with scenarios
with Keys, keys.KeyChecks = test_keys()

test "a census page takes its census's date" {
  with_server(() => {
    (vera, census_id) = (volunteer(), census(researcher(), "1851-03-30"))
    id = created(vera.post("/documents", page_body("Folio 12", census_id)))
    expect vera.get("/documents/{id}").body
      == `{"id":1,"kind":"census","title":"Folio 12","place":"Alderby","date":"1851-03-30","census_id":1}`

    expect vera.post("/documents", page_body("Folio 13", 99)).status() == 404
    dated =
      `{"kind":"census","title":"Folio 13","place":"Alderby","census_id":1,"date":"1851-01-01"}`
    expect vera.post("/documents", dated).status() == 400
  })
}

test "a baptism or a burial has its own date, and a title that no other document has" {
  with_server(() => {
    vera = volunteer()
    added = vera.post("/documents", register_body("burial", "Burials, no. 7", "1860-02-29"))
    expect added.text_at("kind") == "burial" and added.text_at("date") == "1860-02-29"
    expect added.json_at("census_id") == "null"

    again = vera.post("/documents", register_body("baptism", "BURIALS, no. 7 ", "1820-01-01"))
    expect is_conflict(again, "title_taken")
    expect vera.post("/documents", register_body("will", "A will", "1860-01-01")).status() == 400
    expect vera.post("/documents", register_body("baptism", "Early", "0000-01-01")).status() == 400
  })
}

test "dates are Gregorian, so 1600 has a leap day and 1700 doesn't" {
  with_server(() => {
    vera = volunteer()
    for (date, status) in [("1700-02-29", 400), ("1600-02-29", 201)] {
      expect vera.post("/documents", register_body("baptism", date, date)).status() == status
    }
  })
}

test "a title is shown as it was spaced, and compared as if by single spaces" {
  with_server(() => {
    vera = volunteer()
    id = created(
      vera.post("/documents", register_body("burial", "Alderby burials,  no. 7", "1860-05-01"))
    )
    expect vera.get("/documents/{id}").text_at("title") == "Alderby burials,  no. 7"

    twin = vera.post("/documents", register_body("burial", "Alderby burials, no. 7", "1860-05-01"))
    expect is_conflict(twin, "title_taken")
  })
}

test "everyone with an account can list a census's pages" {
  with_server(() => {
    (vera, rhys) = (volunteer(), researcher())
    census_id = census(rhys, "1851-03-30")
    _ = created(vera.post("/documents", register_body("baptism", "Baptisms, no. 1", "1820-01-01")))
    for title in ["Folio 1", "Folio 2"] {
      _ = created(rhys.post("/documents", page_body(title, census_id)))
    }

    expect vera.get("/censuses").int_at("items.0.id") == census_id
    expect vera.get("/documents").int_at("items.size") == 3
    first = vera.get("/documents?census_id={census_id}&limit=1")
    second = vera.get("/documents?census_id={census_id}&after={first.text_at("next")}")
    expect first.text_at("items.0.title") == "Folio 1"
      and second.text_at("items.0.title") == "Folio 2"
    expect anonymous().get("/documents").status() == 401
  })
}
