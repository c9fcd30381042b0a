import keys
import server/scenarios
import server/test_db
import ./scenes {
  at_once, attach, census, created, individual, is_conflict, mention, page, register, researcher,
  test_keys, volunteer, with_server,
}

with scenarios
with Keys, keys.KeyChecks = test_keys()

test "a mention reads back as it was typed, with the birth years that it allows" {
  with_server(() => {
    vera = volunteer()
    burial = register(vera, "burial", "1860-05-01")
    added = vera.post(
      "/documents/{burial}/mentions",
      `{"name":" Zoë Quill","age":40,"age_margin":2,"text":"wife of Wm., \"abt 40\""}`,
    )

    expect vera.get("/mentions/{created(added)}").body == added.body
    expect added.text_at("name") == " Zoë Quill"
      and added.text_at("text") == `wife of Wm., "abt 40"`
    expect added.int_at("age") == 40 and added.int_at("age_margin") == 2
    expect added.json_at("birth_range") == `{"earliest":1817,"latest":1822}`
    expect added.int_at("document.id") == burial and added.int_at("added_by") == 2

    ageless = vera.post("/documents/{burial}/mentions", `{"name":"Ann Quill"}`)
    expect ageless.json_at("birth_range") == `{"earliest":1734,"latest":1860}`
  })
}

test "a mention needs a document, a name and a possible age" {
  with_server(() => {
    vera = volunteer()
    path = "/documents/{register(vera, "baptism", "1820-01-01")}/mentions"
    for body in [
      `{}`,
      `{"name":"A","age":-1}`,
      `{"name":"A","age":201}`,
      `{"name":"A","age_margin":1}`,
    ] {
      expect vera.post(path, body).status() == 400
    }

    expect vera.post("/documents/99/mentions", `{"name":"Ann Quill"}`).status() == 404
    expect vera.get("/mentions").int_at("items.size") == 0
  })
}

test "a mention's name may have 200 characters, and its text 2,000" {
  with_server(() => {
    vera = volunteer()
    path = "/documents/{register(vera, "baptism", "1820-01-01")}/mentions"
    for (name, text, status) in [(200, 0, 201), (201, 0, 400), (1, 2000, 201), (1, 2001, 400)] {
      body = json.object().put("name", "é".repeat(name)).put("text", "é".repeat(text))
      expect vera.post(path, body.finish()).status() == status
    }
  })
}

test "a list's limit is from 1 to 100" {
  with_server(() => {
    vera = volunteer()
    expect [0, 1, 100, 101].map(limit => vera.get("/mentions?limit={limit}").status())
      == [400, 200, 200, 400]
  })
}

test "mentions are found by their document, or by part of a name" {
  with_server(() => {
    vera = volunteer()
    (baptism, burial) =
      (register(vera, "baptism", "1820-01-01"), register(vera, "burial", "1860-05-01"))
    _ = mention(vera, baptism, name: "Ann Quill")
    john = mention(vera, burial, name: "John Quill")

    expect scenes.ids(vera.get("/mentions?document_id={burial}"), "items") == [john]
    expect scenes.ids(vera.get("/mentions?name=JOHN"), "items") == [john]
    expect vera.get("/mentions?name=quill").int_at("items.size") == 2
    expect vera.get("/mentions?name=%25").int_at("items.size") == 0
  })
}

test "a retry doesn't transcribe twice, even if a reply is lost" {
  with_server(() => {
    vera = volunteer()
    path = "/documents/{register(vera, "baptism", "1820-01-01")}/mentions"
    retrying = vera.with_header("idempotency-key", "k")
    _ = simulate(only: [:lost_reply], () => retrying.post(path, `{"name":"Ann Quill"}`))
    expect retrying.post(path, `{"name":"Ann Quill"}`).status() == 201
    expect vera.get("/mentions").int_at("items.size") == 1
  })
}

test "an idempotency key is for one request from one account" {
  with_server(() => {
    (vera, viktor) = (volunteer(), volunteer("viktor"))
    baptism = register(vera, "baptism", "1820-01-01")
    keyed = [vera, viktor].map(by => by.with_header("idempotency-key", "k"))
    first = mention(keyed[0], baptism)
    another = keyed[0].post("/documents/{baptism}/mentions", `{"name":"John Quill"}`)
    expect is_conflict(another, "key_reused")
    expect mention(keyed[1], baptism) != first
    expect is_conflict(viktor.delete("/documents/{baptism}"), "in_use")
  })
}

// ## Withdrawing

test "a volunteer withdraws only their own work, and a researcher anyone's" {
  with_server(() => {
    (vera, viktor, rhys) = (volunteer(), volunteer("viktor"), researcher())
    for by in [vera, rhys] {
      burial = register(vera, "burial", "1860-05-01")
      for path in ["/mentions/{mention(vera, burial)}", "/documents/{burial}"] {
        expect viktor.delete(path).status() == 403 and vera.get(path).status() == 200
        expect by.delete(path).status() == 204 and vera.get(path).status() == 404
        expect by.delete(path).status() == 404
      }
    }
  })
}

test "a volunteer's refused withdrawal leaves the mention and its entries" {
  with_server(() => {
    (vera, viktor, rhys) = (volunteer(), volunteer("viktor"), researcher())
    burial = register(vera, "burial", "1860-05-01")
    (own, others, ruled_on) =
      (mention(vera, burial), mention(viktor, burial), mention(vera, burial))
    expect scenes.rule(rhys, ruled_on, 57, 62).status() == 201

    before = test_db.read_rows()
    for id in [others, ruled_on] {
      expect vera.delete("/mentions/{id}").status() == 403 and test_db.read_rows() == before
    }

    expect vera.delete("/mentions/{own}").status() == 204
    expect scenes.ids(vera.get("/mentions"), "items") == [others, ruled_on]
    expect vera.get("/mentions/{ruled_on}/rulings").int_at("items.size") == 1
  })
}

test "nothing is withdrawn while something rests on it" {
  with_server(() => {
    rhys = researcher()
    census_id = census(rhys, "1851-03-30")
    folio = page(rhys, census_id)
    counted = mention(rhys, folio)
    ann = individual(rhys, [counted])

    expect is_conflict(rhys.delete("/mentions/{counted}"), "already_attached")
    expect is_conflict(rhys.delete("/documents/{folio}"), "in_use")
    expect is_conflict(rhys.delete("/censuses/{census_id}"), "in_use")
    expect volunteer().delete("/censuses/{census_id}").status() == 403

    expect scenes.detach(rhys, ann, counted).status() == 200
    for path in ["/mentions/{counted}", "/documents/{folio}", "/censuses/{census_id}"] {
      expect rhys.delete(path).status() == 204
    }
  })
}

test "a mention that's attached and withdrawn at once is one or the other" {
  with_server(() => {
    rhys = researcher()
    (buried, ann) = (mention(rhys, register(rhys, "burial", "1860-05-01")), individual(rhys, []))
    (attached, withdrawn) =
      at_once(() => attach(rhys, ann, buried), () => rhys.delete("/mentions/{buried}"))

    kept = rhys.get("/individuals/{ann}").int_at("mentions.size")
    expect (attached.status(), withdrawn.status(), kept) is (200, 409, 1) | (404, 204, 0)
  })
}
