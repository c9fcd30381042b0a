import keys
import server/scenarios
import ./scenes { census_body, is_conflict, researcher, test_keys, volunteer, with_server }

with scenarios
with Keys, keys.KeyChecks = test_keys()

test "only a researcher adds a census, and only once" {
  with_server(() => {
    (rhys, body) = (researcher(), census_body("Eastmarch 1851", "1851-03-30"))
    expect volunteer().post("/censuses", body).status() == 403
    expect rhys.post("/censuses", body).body
      == `{"id":1,"name":"Eastmarch 1851","date":"1851-03-30"}`

    again = rhys.post("/censuses", census_body(" EASTMARCH 1851", "1851-03-31"))
    expect is_conflict(again, "name_taken")
  })
}

test "a census's name isn't made new by the space between its words" {
  with_server(() => {
    rhys = researcher()
    expect rhys.post("/censuses", census_body("East 1851", "1851-03-30")).status() == 201
    for twin in ["East  1851", "East\t1851", "east\u{a0}1851"] {
      expect is_conflict(rhys.post("/censuses", census_body(twin, "1851-03-30")), "name_taken")
    }

    expect rhys.post("/censuses", census_body("East1851", "1851-03-30")).status() == 201
  })
}

test "a census needs a name and a real date" {
  with_server(() => {
    rhys = researcher()
    for name in ["", " \u{a0}", "a\u{0}", "x".repeat(201)] {
      expect rhys.post("/censuses", census_body(name, "1851-03-30")).status() == 400
    }

    for date in ["1851", "1851-02-29", "0000-01-01"] {
      expect rhys.post("/censuses", census_body("Eastmarch", date)).status() == 400
    }

    for date in ["0001-01-01", "9999-12-31"] {
      expect rhys.post("/censuses", census_body(date, date)).text_at("date") == date
    }
  })
}
