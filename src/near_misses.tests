import keys
import server/scenarios
import ./scenes {
  census, detach, individual, mention, merge, missed, page, register, researcher, rule, set_ages,
  suggested, test_keys, volunteer, with_server,
}

with scenarios
with Keys, keys.KeyChecks = test_keys()

test "a near miss is the mention with how far out it is, until a ruling makes it a suggestion" {
  with_server(() => {
    (rhys, vera) = (researcher(), volunteer())
    ann = individual(rhys, [mention(rhys, page(rhys, census(rhys, "1851-03-30")), 30)])
    buried = mention(rhys, register(rhys, "burial", "1880-02-02"), 62)
    expect vera.get("/individuals/{ann}/near_misses").json_at("items.0")
      == vera.get("/mentions/{buried}").body.trim_suffix("}") + `,"years_out":2}`
    expect missed(vera, ann, 2) == [(buried, 2)] and missed(vera, ann, 1).is_empty()

    expect rule(rhys, buried, 61, 62).status() == 201 and missed(vera, ann, 1) == [(buried, 1)]
    expect rule(rhys, buried, 57, 62).status() == 201
    expect missed(vera, ann).is_empty() and suggested(vera, ann) == [buried]
  })
}

test "near misses that share a name come first, and then the nearest" {
  with_server(() => {
    rhys = researcher()
    [in_1851, in_1861, in_1881] = ["1851-03-30", "1861-04-07", "1881-04-03"].map(
      date => page(rhys, census(rhys, date))
    ) else panic("there are three")
    ann = individual(rhys, [
      mention(rhys, in_1851, 30),
      mention(rhys, register(rhys, "burial", "1880-02-02")),
    ])

    mary = mention(rhys, in_1861, 42, "Mary Quill")
    (aged_47, aged_45) = (mention(rhys, in_1861, 47), mention(rhys, in_1861, 45))
    aged_38 = mention(rhys, in_1861, 38)
    baptised = mention(rhys, register(rhys, "baptism", "1818-03-01"))
    _ = mention(rhys, in_1851, 32)
    _ = mention(rhys, in_1881, 58)

    for limit in [100, 1] {
      expect missed(rhys, ann, none, limit)
        == [(aged_38, 1), (baptised, 2), (aged_45, 4), (mary, 1)]
      expect missed(rhys, ann, 6, limit)
        == [(aged_38, 1), (baptised, 2), (aged_45, 4), (aged_47, 6), (mary, 1)]
    }

    // One that's someone else's is no longer listed, and a census's settings count at once.
    _ = individual(rhys, [baptised])
    expect set_ages(rhys, 2, 1, false).status() == 200
    expect missed(rhys, ann) == [(aged_45, 3), (aged_47, 5)]
  })
}

test "a near miss may be from 1 to 20 years out, on either side" {
  with_server(() => {
    rhys = researcher()
    baptism = register(rhys, "baptism", "1860-05-01")
    ann = individual(rhys, [mention(rhys, baptism, 30)])
    found = [8, 9, 51, 52].map(age => mention(rhys, baptism, age))
    expect missed(rhys, ann, 20) == [(found[1], 20), (found[2], 20)]
    for query in ["within=0", "within=21", "within=a", "after=a"] {
      expect rhys.get("/individuals/{ann}/near_misses?{query}").status() == 400
    }

    expect rhys.get("/individuals/99/near_misses").status() == 404
  })
}

test "someone with no mentions has no near misses, and nor does someone with the most allowed" {
  with_server(() => {
    rhys = researcher()
    baptism = register(rhys, "baptism", "1820-09-10")
    found = List.filled_by(200, _ => mention(rhys, baptism, 0))
    too_old = mention(rhys, baptism, 2)
    expect missed(rhys, individual(rhys, [])).is_empty()

    ann = individual(rhys, found)
    expect missed(rhys, ann).is_empty()
    expect detach(rhys, ann, found[0]).status() == 200 and missed(rhys, ann) == [(too_old, 1)]
  })
}

test "a link to the near misses of someone who was merged leads to the survivor's" {
  with_server(() => {
    rhys = researcher()
    (ann, anne) = (individual(rhys, []), individual(rhys, []))
    expect merge(rhys, ann, anne).status() == 200
    moved = rhys.get("/individuals/{anne}/near_misses?within=9&limit=2")
    expect moved.status() == 308
      and moved.header("location") == "/individuals/{ann}/near_misses?within=9&limit=2"
  })
}
