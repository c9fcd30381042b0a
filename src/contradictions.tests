import keys
import server/scenarios { Reply }
import ./scenes {
  attach, census, ids, individual, is_conflict, mention, page, propose, register, researcher,
  test_keys, with_server,
}

with scenarios
with Keys, keys.KeyChecks = test_keys()

fn clash_at(reply: Reply, at: Int) -> (Text, Text, Text) {
  (
    reply.text_at("clashes.{at}.reason"),
    reply.text_at("clashes.{at}.mentions.0.document.title"),
    reply.text_at("clashes.{at}.mentions.1.document.title"),
  )
}

test "a refusal names each pair of documents that clash, and no others" {
  with_server(() => {
    rhys = researcher()
    counted = mention(rhys, page(rhys, census(rhys, "1851-03-30")), 30)
    buried = mention(rhys, register(rhys, "burial", "1860-05-01"))
    baptised = mention(rhys, register(rhys, "baptism", "1821-09-10"))
    too_late = mention(rhys, page(rhys, census(rhys, "1861-04-07")), 42)

    refused = attach(rhys, individual(rhys, [counted, buried, baptised]), too_late)
    expect is_conflict(refused, "contradiction") and refused.int_at("clash_count") == 2
    expect clash_at(refused, 0)
      == ("no_common_birth_year", "Census 1, Folio 1", "Census 2, Folio 1")
    expect clash_at(refused, 1)
      == ("alive_after_burial", "The burial of 1860-05-01", "Census 2, Folio 1")
    expect ids(refused, "clashes.1.mentions") == [buried, too_late]
    expect refused.json_at("clashes.0.mentions.1.birth_range") == `{"earliest":1818,"latest":1819}`
    expect refused.text_at("error")
      == "Mention 1 (Census 1, Folio 1) and mention 4 (Census 2, Folio 1) can't be one person: no birth year fits both."
  })
}

test "two pages of one census clash, and so do two burials" {
  with_server(() => {
    rhys = researcher()
    census_id = census(rhys, "1851-03-30")
    counted = ["Folio 1", "Folio 2"].map(title => mention(rhys, page(rhys, census_id, title)))
    expect clash_at(propose(rhys, counted), 0)
      == ("same_census", "Census 1, Folio 1", "Census 1, Folio 2")

    buried = ["1860-05-02", "1860-05-01"].map(date => mention(rhys, register(rhys, "burial", date)))
    expect clash_at(propose(rhys, buried), 0)
      == ("buried_twice", "The burial of 1860-05-02", "The burial of 1860-05-01")
  })
}

test "a refusal's sentence gives the first clash's reason" {
  with_server(() => {
    rhys = researcher()
    folio = page(rhys, census(rhys, "1851-03-30"))
    (counted, again) = (mention(rhys, folio), mention(rhys, folio))
    buried = ["1850-05-01", "1850-05-02"].map(date => mention(rhys, register(rhys, "burial", date)))
    for (group, why) in [
      ([counted, again, buried[0]], "nobody appears twice in one census."),
      ([buried[0], buried[1], counted], "nobody is buried on two different days."),
      ([buried[0], counted, again], "nobody is alive after their burial."),
    ] {
      expect propose(rhys, group).text_at("error").ends_with("can't be one person: {why}")
    }
  })
}

test "a long refusal lists fifty clashes, and counts them all" {
  with_server(() => {
    rhys = researcher()
    folio = page(rhys, census(rhys, "1851-03-30"))
    refused = propose(rhys, List.filled_by(11, _ => mention(rhys, folio)))
    expect refused.int_at("clash_count") == 55 and refused.int_at("clashes.size") == 50
  })
}
