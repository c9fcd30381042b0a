import keys
import server/scenarios
import ./plain
import ./scenes {
  attach, census, detach, ids, individual, mention, missed, page, register, researcher, suggested,
  test_keys, with_server,
}

with scenarios
with Keys, keys.KeyChecks = test_keys()

test "a page suggests just the unattached mentions that would fit" {
  with_server(() => {
    rhys = researcher()
    [in_1851, in_1861, in_1871] = ["1851-03-30", "1861-04-07", "1871-04-02"].map(
      date => page(rhys, census(rhys, date))
    ) else panic("there are three")
    burial = register(rhys, "burial", "1870-05-01")
    ann = individual(rhys, [mention(rhys, in_1851, 30), mention(rhys, burial)])

    fitting = [
      mention(rhys, in_1861, 39),
      mention(rhys, in_1861, 41),
      mention(rhys, register(rhys, "baptism", "1820-01-01")),
      mention(rhys, burial),
    ]
    clashing = [
      mention(rhys, in_1851, 30),
      mention(rhys, in_1861, 38),
      mention(rhys, in_1861, 42),
      mention(rhys, in_1871, 50),
      mention(rhys, register(rhys, "baptism", "1819-12-31")),
      mention(rhys, register(rhys, "burial", "1870-04-30")),
    ]
    _ = individual(rhys, [mention(rhys, in_1861, 40)])

    expect suggested(rhys, ann) == fitting
    for id in clashing { expect attach(rhys, ann, id).status() == 409 }
    for id in fitting {
      expect attach(rhys, ann, id).status() == 200 and detach(rhys, ann, id).status() == 200
    }

    // She's now known to be born in 1821, and has her place in the 1861 census.
    expect attach(rhys, ann, fitting[0]).status() == 200
    expect suggested(rhys, ann) == [fitting[3]]
  })
}

test "nobody is offered a mention from when they'd be over 125, unless it gives that age" {
  with_server(() => {
    rhys = researcher()
    ann = individual(rhys, [mention(rhys, register(rhys, "baptism", "1650-05-01"), 0)])
    just_in_time = mention(rhys, register(rhys, "burial", "1776-12-31"))
    too_late = register(rhys, "burial", "1777-01-01")
    _ = mention(rhys, too_late)
    expect suggested(rhys, ann) == [just_in_time]

    aged = mention(rhys, too_late, 126)
    expect suggested(rhys, ann) == [aged, just_in_time]
  })
}

// Each bound of a search comes from one mention, so pairs reach both sides of them all.
fn try_every_pair(transcribed: [plain.Mention]) {
  rhys = researcher()
  plain.transcribe_all(rhys, transcribed)
  (ann, all) = (individual(rhys, []), List.filled_by(transcribed.size, at => at))

  expect suggested(rhys, ann) == plain.suggestions([], transcribed, all)
  for held in all {
    expect attach(rhys, ann, held + 1).status() == 200
    free = all.filter(at => at != held)
    expect suggested(rhys, ann) == plain.suggestions([transcribed[held]], transcribed, free)
    expect missed(rhys, ann, 2) == plain.near_misses([transcribed[held]], transcribed, free, 2)
    expect detach(rhys, ann, held + 1).status() == 200
  }
}

test "the searches agree with the plain rules on every pair of mentions" {
  set_time_limit(5m)
  transcribed = plain.every_mention()
  expect transcribed.size > 100  // That's more than the largest page.
  with_server(() => try_every_pair(transcribed))
}

test "the searches agree with the plain rules on weighed ages" {
  set_time_limit(5m)
  settings = plain.Settings { margin: each(0, 2), rounded_down: each(false, true) }
  with_server(() => try_every_pair(plain.weighed_mentions(settings) + plain.yardsticks()))
}

test "suggestions with one of the person's names come first, and then those with an age" {
  with_server(() => {
    rhys = researcher()
    ann = individual(rhys, [
      mention(rhys, register(rhys, "baptism", "1820-09-10"), 0, "Hannah Quill"),
    ])
    folio = page(rhys, census(rhys, "1851-03-30"))
    worst_first = [
      mention(rhys, folio, none, "John Quill"),
      mention(rhys, folio, 30, "John Quill"),
      mention(rhys, folio, none, "ANN QUILL"),
      mention(rhys, folio, 30, "hannah quill"),
    ]
    expect suggested(rhys, ann) == worst_first.reversed()

    first = rhys.get("/individuals/{ann}?limit=3")
    rest = rhys.get("/individuals/{ann}?after={first.text_at("suggestions.next")}")
    expect ids(first, "suggestions.items") + ids(rest, "suggestions.items")
      == worst_first.reversed()
  })
}

test "someone with the most mentions allowed is offered no more, and given no more" {
  with_server(() => {
    rhys = researcher()
    baptism = register(rhys, "baptism", "1820-09-10")
    found = List.filled_by(201, _ => mention(rhys, baptism))
    ann = individual(rhys, found[..199])
    expect suggested(rhys, ann) == found[199..]

    expect attach(rhys, ann, found[199]).status() == 200 and suggested(rhys, ann).is_empty()
    expect scenes.is_conflict(attach(rhys, ann, found[200]), "too_many_mentions")
    expect scenes.is_conflict(
      scenes.merge(rhys, individual(rhys, found[200..]), ann),
      "too_many_mentions",
    )
  })
}
