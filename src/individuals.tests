import keys
import tasks
import server/scenarios
import server/test_db
import ./scenes {
  attach, census, detach, ids, individual, is_conflict, mention, merge, page, propose, range_in,
  register, researcher, test_keys, volunteer, with_server,
}

with scenarios
with Keys, keys.KeyChecks = test_keys()

test "each mention narrows a person's birth range, and their page has them in order of date" {
  with_server(() => {
    (vera, rhys) = (volunteer(), researcher())
    counted = mention(vera, page(vera, census(rhys, "1851-03-30")), 30)
    baptised = mention(vera, register(vera, "baptism", "1820-09-10"))

    ann = individual(rhys, [])
    expect vera.get("/individuals/{ann}").json_at("birth_range")
      == `{"earliest":null,"latest":null}`
    expect range_in(attach(rhys, ann, counted)) == (1820, 1821)
    expect range_in(attach(rhys, ann, baptised)) == (1820, 1820)

    shown = vera.get("/individuals/{ann}")
    expect range_in(shown) == (1820, 1820) and ids(shown, "mentions") == [baptised, counted]
    expect ids(vera.get("/individuals?name=ANN"), "items") == [ann]
    expect ids(vera.get("/individuals?name=john"), "items").is_empty()
  })
}

test "a mention belongs to one individual" {
  with_server(() => {
    rhys = researcher()
    counted = mention(rhys, page(rhys, census(rhys, "1851-03-30")), 30)
    expect propose(rhys, [counted, counted]).status() == 400

    (ann, other) = (individual(rhys, [counted]), individual(rhys, []))
    expect ids(attach(rhys, ann, counted), "mentions") == [counted]
    expect is_conflict(attach(rhys, other, counted), "already_attached")
    expect is_conflict(propose(rhys, [counted]), "already_attached")
    expect ids(rhys.get("/individuals"), "items") == [ann, other]
    expect rhys.get("/mentions/{counted}").int_at("individual_id") == ann
  })
}

test "only researchers group, and only what exists" {
  with_server(() => {
    (vera, rhys) = (volunteer(), researcher())
    (baptised, ann) = (mention(vera, register(vera, "baptism", "1820-09-10")), individual(rhys, []))
    expect propose(vera, []).status() == 403 and attach(vera, ann, baptised).status() == 403
    expect propose(rhys, [99]).status() == 404 and rhys.get("/individuals/99").status() == 404
    expect attach(rhys, ann, 99).status() == 404 and attach(rhys, 99, baptised).status() == 404
  })
}

test "a new individual can't be sent more than 200 mentions" {
  with_server(() => {
    refused = propose(researcher(), List.filled_by(201, at => at + 1))
    expect refused.status() == 400 and refused.text_at("field") == "mention_ids"
  })
}

test "a refused grouping leaves nothing behind" {
  with_server(() => {
    rhys = researcher()
    census_id = census(rhys, "1851-03-30")
    counted = ["Folio 1", "Folio 2"].map(title => mention(rhys, page(rhys, census_id, title), 30))
    expect is_conflict(propose(rhys, counted), "contradiction")
    expect ids(rhys.get("/individuals"), "items").is_empty()
    expect ids(rhys.get("/mentions?attached=false"), "items") == counted

    expect is_conflict(attach(rhys, individual(rhys, counted[..1]), counted[1]), "contradiction")
    expect ids(rhys.get("/mentions?attached=true"), "items") == counted[..1]
  })
}

test "when three researchers claim one mention at once, one gets it" {
  with_server(() => {
    rhys = researcher()
    baptised = mention(rhys, register(rhys, "baptism", "1820-09-10"))
    people = List.filled_by(3, _ => individual(rhys, []))
    replies = simulate(only: [], () => tasks.map_index(3, i => attach(rhys, people[i], baptised)))

    expect replies.count(reply => is_conflict(reply, "already_attached")) == 2
    winner = replies.first_where(reply => reply.status() == 200) else panic("nobody got it")
    expect rhys.get("/mentions/{baptised}").int_at("individual_id") == winner.int_at("id")
  })
}

test "when three clashing mentions are attached at once, one stays" {
  with_server(() => {
    rhys = researcher()
    (folio, ann) = (page(rhys, census(rhys, "1851-03-30")), individual(rhys, []))
    counted = List.filled_by(3, _ => mention(rhys, folio, 30))
    replies = simulate(only: [], () => tasks.map_index(3, i => attach(rhys, ann, counted[i])))

    expect replies.count(reply => is_conflict(reply, "contradiction")) == 2
    expect rhys.get("/individuals/{ann}").int_at("mentions.size") == 1
  })
}

test "detaching a mention widens the range again, and frees the mention" {
  with_server(() => {
    (vera, rhys) = (volunteer(), researcher())
    counted = mention(vera, page(vera, census(rhys, "1851-03-30")), 30)
    baptised = mention(vera, register(vera, "baptism", "1820-09-10"))
    transcribed = vera.get("/mentions/{baptised}").body
    (ann, other) = (individual(rhys, [counted, baptised]), individual(rhys, []))

    expect detach(vera, ann, baptised).status() == 403
    expect detach(rhys, other, baptised).status() == 404
    expect range_in(detach(rhys, ann, baptised)) == (1820, 1821)
    expect detach(rhys, ann, baptised).status() == 404
    expect vera.get("/mentions/{baptised}").body == transcribed
    expect ids(attach(rhys, other, baptised), "mentions") == [baptised]
    expect ids(detach(rhys, ann, counted), "mentions").is_empty()
  })
}

// ## The longest life

test "a mention with no age allows any age up to 125" {
  with_server(() => {
    rhys = researcher()
    baptised = mention(rhys, register(rhys, "baptism", "1820-09-10"))
    for shown in [rhys.get("/mentions/{baptised}"), propose(rhys, [baptised])] {
      expect shown.json_at("birth_range") == `{"earliest":1694,"latest":1820}`
    }
  })
}

test "mentions with no age can't be more than a life apart" {
  with_server(() => {
    rhys = researcher()
    baptised = mention(rhys, register(rhys, "baptism", "1600-05-01"))
    too_late = mention(rhys, register(rhys, "burial", "1727-01-01"))
    created = propose(rhys, [baptised, too_late])
    expect is_conflict(created, "contradiction")

    ann = individual(rhys, [baptised])
    attached = attach(rhys, ann, too_late)
    merged = merge(rhys, ann, individual(rhys, [too_late]))
    for refused in [created, attached, merged] {
      expect is_conflict(refused, "contradiction") and refused.int_at("clash_count") == 1
      expect refused.text_at("clashes.0.reason") == "no_common_birth_year"
      expect refused.text_at("clashes.0.mentions.0.document.title") == "The baptism of 1600-05-01"
      expect refused.text_at("clashes.0.mentions.1.document.title") == "The burial of 1727-01-01"
    }

    expect detach(rhys, ann, baptised).status() == 200
    just_in_time = mention(rhys, register(rhys, "burial", "1726-05-01"))
    expect range_in(propose(rhys, [baptised, just_in_time])) == (1600, 1600)
  })
}

test "a stated age may be over 125, but it doesn't stretch a mention that has none" {
  with_server(() => {
    rhys = researcher()
    buried = mention(rhys, register(rhys, "burial", "1635-11-15"), 152)
    parr = propose(rhys, [buried, mention(rhys, register(rhys, "baptism", "1483-02-01"))])
    expect range_in(parr) == (1482, 1483)

    counted = mention(rhys, page(rhys, census(rhys, "1620-04-01")))
    refused = attach(rhys, parr.int_at("id"), counted)
    expect is_conflict(refused, "contradiction") and refused.int_at("clash_count") == 2
  })
}

// ## Merges

const transcriptions: Sql =
  "select m::text, d::text from mention m join document d on d.id = m.document_id order by m.id"

test "a merge gathers both people's mentions, and changes no transcription" {
  with_server(() => {
    (vera, rhys) = (volunteer(), researcher())
    counted = mention(vera, page(vera, census(rhys, "1851-03-30")), 30, "Anne Quyll")
    buried = mention(vera, register(vera, "burial", "1860-05-01"), 40)
    (ann, anne) = (individual(rhys, [buried]), individual(rhys, [counted]))
    before = test_db.rows(transcriptions)

    expect merge(vera, ann, anne).status() == 403
    expect merge(rhys, ann, ann).status() == 400 and merge(rhys, ann, 99).status() == 404
    merged = merge(rhys, ann, anne)
    expect ids(merged, "mentions") == [counted, buried] and range_in(merged) == (1820, 1820)
    expect test_db.rows(transcriptions) == before
    expect ids(vera.get("/individuals"), "items") == [ann]
  })
}

test "the survivor of a merge keeps their name, and the other's is no longer found" {
  with_server(() => {
    rhys = researcher()
    baptised = mention(rhys, register(rhys, "baptism", "1820-09-10"))
    (ann, nan) = (individual(rhys, []), scenes.created(propose(rhys, [baptised], "Nan Twill")))
    expect merge(rhys, ann, nan).text_at("name") == "Ann Quill"
    expect ids(rhys.get("/individuals?name=twill"), "items").is_empty()
    for id in [baptised, 99] { expect is_conflict(detach(rhys, nan, id), "merged") }
  })
}

test "a refused merge leaves both people as they were" {
  with_server(() => {
    rhys = researcher()
    ann = individual(rhys, [mention(rhys, register(rhys, "burial", "1850-05-01"))])
    other = individual(rhys, [mention(rhys, page(rhys, census(rhys, "1851-03-30")))])
    before = [ann, other].map(id => rhys.get("/individuals/{id}").body)

    expect merge(rhys, ann, other).text_at("clashes.0.reason") == "alive_after_burial"
    expect merge(rhys, other, ann).text_at("clashes.0.reason") == "alive_after_burial"
    expect [ann, other].map(id => rhys.get("/individuals/{id}").body) == before
  })
}

test "someone who was merged leads to the last survivor, and can't be changed" {
  with_server(() => {
    rhys = researcher()
    baptised = mention(rhys, register(rhys, "baptism", "1820-09-10"))
    (first, second, third) = (individual(rhys, []), individual(rhys, []), individual(rhys, []))
    expect merge(rhys, second, first).status() == 200 and merge(rhys, third, second).status() == 200

    moved = rhys.get("/individuals/{first}")
    expect moved.status() == 308 and moved.header("location") == "/individuals/{third}"
    expect is_conflict(attach(rhys, first, baptised), "merged")
    expect is_conflict(merge(rhys, first, third), "merged")
    expect is_conflict(merge(rhys, third, first), "merged")
  })
}

test "a link to someone who was merged pages through the survivor's suggestions" {
  with_server(() => {
    rhys = researcher()
    baptism = register(rhys, "baptism", "1820-09-10")
    found = List.filled_by(3, _ => mention(rhys, baptism))
    (ann, anne) = (individual(rhys, []), individual(rhys, []))
    expect merge(rhys, ann, anne).status() == 200

    first = rhys.get(rhys.get("/individuals/{anne}?limit=2").header("location"))
    expect ids(first, "suggestions.items") == found[..2]

    next = first.text_at("suggestions.next")
    rest = rhys.get(rhys.get("/individuals/{anne}?after={next}").header("location"))
    expect ids(rest, "suggestions.items") == found[2..]
  })
}

test "when opposite merges and an attachment race, no mention is stranded" {
  with_server(() => {
    rhys = researcher()
    baptism = register(rhys, "baptism", "1820-09-10")
    found = List.filled_by(3, _ => mention(rhys, baptism))
    (ann, anne) = (individual(rhys, found[..1]), individual(rhys, found[1..2]))
    replies = simulate(only: [], () => tasks.map_index(3, i => match i {
      0 => merge(rhys, ann, anne)
      1 => merge(rhys, anne, ann)
      else => attach(rhys, anne, found[2])
    }))

    (survivor, loser) = if replies[0].status() == 200 {
      (ann, replies[1])
    } else {
      (anne, replies[0])
    }

    is_attached = replies[2].status() == 200
    expect is_conflict(loser, "merged") and (is_attached or is_conflict(replies[2], "merged"))
    expect ids(rhys.get("/individuals"), "items") == [survivor]
    expect ids(rhys.get("/individuals/{survivor}"), "mentions")
      == found[..if is_attached { 3 } else { 2 }]
  })
}

test "a merge is whole or not at all, whatever fails" {
  with_server(() => {
    rhys = researcher()
    baptism = register(rhys, "baptism", "1820-09-10")
    found = List.filled_by(3, _ => mention(rhys, baptism))
    (ann, anne) = (individual(rhys, found[..1]), individual(rhys, found[1..]))
    reply = simulate(() => merge(rhys, ann, anne))

    is_merged = ids(rhys.get("/individuals"), "items") == [ann]
    expect is_merged or reply.end is not :status(200)
    expect ids(rhys.get("/individuals/{ann}"), "mentions") == found[..if is_merged { 3 } else { 1 }]
  })
}
