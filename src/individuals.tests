import keys
import tasks
import server/scenarios { Reply, TestClient }
import ./scenes {
  attach, census, detach, entry, ids, individual, is_conflict, mention, page, propose, researcher,
  test_keys, volunteer, with_server,
}

with scenarios
with Keys, keys.KeyChecks = test_keys()

fn range_in(person: Reply) -> (Int, Int) {
  (person.int_at("birth_range.earliest"), person.int_at("birth_range.latest"))
}

test "each mention narrows a person's birth range, and their page has them in order of date" {
  with_server(() => {
    (vera, rhys) = (volunteer(), researcher())
    counted = mention(vera, page(vera, census(rhys, "1851-03-30")), 30)
    baptised = mention(vera, entry(vera, "baptism", "1820-09-10"))

    ann = individual(rhys, [])
    expect vera.get("/individuals/{ann}").json_at("birth_range")
      == `{"earliest":null,"latest":null}`
    expect range_in(attach(rhys, ann, counted)) == (1820, 1821)
    expect range_in(attach(rhys, ann, baptised)) == (1820, 1820)

    shown = vera.get("/individuals/{ann}")
    expect range_in(shown) == (1820, 1820) and ids(shown, "mentions") == [baptised, counted]
    expect ids(vera.get("/individuals?name=ANN"), "items") == [ann]
    expect ids(vera.get("/individuals?name=john"), "items").is_empty()
  })
}

test "a mention belongs to one individual" {
  with_server(() => {
    rhys = researcher()
    counted = mention(rhys, page(rhys, census(rhys, "1851-03-30")), 30)
    expect propose(rhys, [counted, counted]).status() == 400

    (ann, other) = (individual(rhys, [counted]), individual(rhys, []))
    expect ids(attach(rhys, ann, counted), "mentions") == [counted]
    expect is_conflict(attach(rhys, other, counted), "already_attached")
    expect is_conflict(propose(rhys, [counted]), "already_attached")
    expect rhys.get("/mentions/{counted}").int_at("individual_id") == ann
  })
}

test "only researchers group, and only what exists" {
  with_server(() => {
    (vera, rhys) = (volunteer(), researcher())
    (baptised, ann) = (mention(vera, entry(vera, "baptism", "1820-09-10")), individual(rhys, []))
    expect propose(vera, []).status() == 403 and attach(vera, ann, baptised).status() == 403
    expect propose(rhys, [99]).status() == 404 and rhys.get("/individuals/99").status() == 404
    expect attach(rhys, ann, 99).status() == 404 and attach(rhys, 99, baptised).status() == 404
  })
}

test "a refused grouping leaves nothing behind" {
  with_server(() => {
    rhys = researcher()
    census_id = census(rhys, "1851-03-30")
    entries = ["Folio 1", "Folio 2"].map(title => mention(rhys, page(rhys, census_id, title), 30))
    expect is_conflict(propose(rhys, entries), "contradiction")
    expect ids(rhys.get("/individuals"), "items").is_empty()
    expect ids(rhys.get("/mentions?attached=false"), "items") == entries

    expect is_conflict(attach(rhys, individual(rhys, entries[..1]), entries[1]), "contradiction")
    expect ids(rhys.get("/mentions?attached=true"), "items") == entries[..1]
  })
}

test "when three researchers claim one mention at once, one gets it" {
  with_server(() => {
    rhys = researcher()
    baptised = mention(rhys, entry(rhys, "baptism", "1820-09-10"))
    people = List.filled_by(3, _ => individual(rhys, []))
    replies = simulate(only: [], () => tasks.map_index(3, i => attach(rhys, people[i], baptised)))

    expect replies.count(reply => is_conflict(reply, "already_attached")) == 2
    winner = replies.first_where(reply => reply.status() == 200) else panic("nobody got it")
    expect rhys.get("/mentions/{baptised}").int_at("individual_id") == winner.int_at("id")
  })
}

test "when three clashing mentions are attached at once, one stays" {
  with_server(() => {
    rhys = researcher()
    (folio, ann) = (page(rhys, census(rhys, "1851-03-30")), individual(rhys, []))
    entries = List.filled_by(3, _ => mention(rhys, folio, 30))
    replies = simulate(only: [], () => tasks.map_index(3, i => attach(rhys, ann, entries[i])))

    expect replies.count(reply => is_conflict(reply, "contradiction")) == 2
    expect rhys.get("/individuals/{ann}").int_at("mentions.size") == 1
  })
}

test "detaching a mention widens the range again, and frees the mention" {
  with_server(() => {
    (vera, rhys) = (volunteer(), researcher())
    counted = mention(vera, page(vera, census(rhys, "1851-03-30")), 30)
    baptised = mention(vera, entry(vera, "baptism", "1820-09-10"))
    transcribed = vera.get("/mentions/{baptised}").body
    (ann, other) = (individual(rhys, [counted, baptised]), individual(rhys, []))

    expect detach(vera, ann, baptised).status() == 403
    expect detach(rhys, other, baptised).status() == 404
    expect range_in(detach(rhys, ann, baptised)) == (1820, 1821)
    expect detach(rhys, ann, baptised).status() == 404
    expect vera.get("/mentions/{baptised}").body == transcribed
    expect ids(attach(rhys, other, baptised), "mentions") == [baptised]
    expect ids(detach(rhys, ann, counted), "mentions").is_empty()
  })
}
