// These go round the routes, to show that the database keeps the rules by itself.
import keys
import sql
import server/scenarios
import server/test_db
import ./plain
import ./scenes { census, individual, mention, page, register, researcher, test_keys, with_server }

with scenarios
with Keys, keys.KeyChecks = test_keys()

// Returns what the database says against one transaction, or none if it's saved.
fn objection(statements: [sql.Statement]) -> Text? {
  scenes.execute(statements) catch e { return e.operator_message() }
  none
}

// Whether the database refuses a transaction, and gives the whole name of this rule or constraint.
fn breaks(rule: Str, statements: [sql.Statement]) -> Bool {
  objection(statements) is some(said) and cites(said, rule)
}

const around_a_name = ascii_set(" ()")

fn cites(said: Str, rule: Str) -> Bool { said.split_in(around_a_name).has(rule) }

fn attaching(mention_id: Int, individual_id: Int) -> List<sql.Statement> {
  ["insert into attachment (mention_id, individual_id) values ({mention_id}, {individual_id})"]
}

// If this fails, bring enforced.stet up to date along with it.
test "the rules in force are the twelve in enforced.stet" {
  with_server(() => {
    in_force = test_db.rows("""
      select distinct substring(tgname from '^st_rule_(.*)_[0-9]+$') from pg_trigger
      where not tgisinternal
      """)
    expect in_force.map(row => row[0] else panic("each trigger is a rule's")).sorted() == [
      "census_keeps_its_id_and_name",
      "document_is_final_but_for_a_census_date",
      "has_a_birth_year_as_weighed",
      "latest_ruling_decides",
      "mention_is_final_once_rekeyed",
      "merge_leaves_no_mention",
      "merge_loses_no_mention",
      "moves_only_by_merge",
      "never_after_burial",
      "once_in_each_census",
      "ruling_is_final",
      "ruling_stays_with_its_mention",
    ]
  })
}

test "the database refuses an impossible person" {
  with_server(() => {
    rhys = researcher()
    folio = page(rhys, census(rhys, "1851-03-30"))
    counted = mention(rhys, folio, 30)
    (ann, other) = (individual(rhys, [counted]), individual(rhys, []))

    expect breaks("attachment_pkey", attaching(counted, other))
    expect breaks("once_in_each_census", attaching(mention(rhys, folio, 30), ann))
    expect breaks(
      "never_after_burial",
      attaching(mention(rhys, register(rhys, "burial", "1851-03-29")), ann),
    )
    expect breaks(
      "has_a_birth_year_as_weighed",
      attaching(mention(rhys, register(rhys, "baptism", "1819-12-31")), ann),
    )
    expect breaks("merge_leaves_no_mention", [
      "update individual set merged_into = {other} where id = {ann}",
    ])
    expect objection(attaching(mention(rhys, register(rhys, "burial", "1851-03-30"), 31), ann))
      is none
  })
}

table rule_against(broken: Str) -> Str {
  "same_census"          => "once_in_each_census"
  "no_common_birth_year" => "has_a_birth_year_as_weighed"
  else                   => "never_after_burial"
}

// No route sends it an impossible person, so no other test would notice a rule that's too loose.
test "the database's rules agree with the plain ones" {
  set_time_limit(5m)
  with_server(() => {
    (rhys, transcribed) = (researcher(), plain.every_mention())
    plain.transcribe_all(rhys, transcribed)
    ann = individual(rhys, [])
    for b, second in transcribed {
      for a, first in transcribed[..b] {
        // It's enough to pair every two sources with no ages, and every two ages in two baptisms.
        are_ageless = first.age is none and second.age is none
        are_baptisms = first.source.kind == "baptism" and second.source.kind == "baptism"
        if not (are_ageless or are_baptisms) { continue }

        said = objection(["delete from attachment"] + attaching(a + 1, ann) + attaching(b + 1, ann))
        broken = plain.broken_rules([first, second])
        expect (said is none) == broken.is_empty()
        if said is some(words) { expect broken.any(rule => cites(words, rule_against(rule))) }
      }
    }
  })
}

test "the database's rule about birth years agrees with the plain one on weighed ages" {
  set_time_limit(5m)
  settings = plain.Settings { margin: each(0, 2), rounded_down: each(false, true) }
  with_server(() => {
    (rhys, yardsticks, weighed) =
      (researcher(), plain.yardsticks(), plain.weighed_mentions(settings))
    plain.transcribe_all(rhys, yardsticks + weighed)
    ann = individual(rhys, [])
    for at, seen in weighed {
      // It's enough to try the ages on each side of where they begin or cease to fit.
      fits = yardsticks.map(other => plain.is_possible([seen, other]))
      for age in 1..fits.size {
        if fits[age - 1] == fits[age] { continue }
        for tried in [age - 1, age] {
          pair = attaching(tried + 1, ann) + attaching(yardsticks.size + at + 1, ann)
          expect if fits[tried] {
            objection(["delete from attachment"] + pair) is none
          } else {
            breaks("has_a_birth_year_as_weighed", ["delete from attachment"] + pair)
          }
        }
      }
    }
  })
}

fn adding_entry(mention_id: Int, youngest: Int?, oldest: Int?) -> List<sql.Statement> {
  [
    """
      insert into ruling (mention_id, youngest, oldest, reason, ruled_by, ruled_at)
      values ({mention_id}, {youngest}, {oldest}, 'A slip', 1, now())
      """,
  ]
}

test "the database refuses settings, a ruling or a lift that would leave someone no birth year" {
  with_server(() => {
    rhys = researcher()
    census_id = census(rhys, "1841-06-06")
    counted = mention(rhys, page(rhys, census_id), 20)
    buried = mention(rhys, register(rhys, "burial", "1880-02-02"), 70)
    expect scenes.set_ages(rhys, census_id, 0, true).status() == 200
    expect scenes.rule(rhys, buried, 62, 62).status() == 201
    _ = individual(rhys, [counted, buried])

    deciding: sql.Statement = "update latest_ruling set ruling_id = (select max(id) from ruling)"
    expect breaks("has_a_birth_year_as_weighed", ["update census set rounded_down = false"])
    expect breaks("has_a_birth_year_as_weighed", adding_entry(buried, 65, 65) + [deciding])
    expect breaks("has_a_birth_year_as_weighed", adding_entry(buried, none, none) + [deciding])
    expect objection(adding_entry(buried, 64, 64) + [deciding]) is none
  })
}

test "the database keeps each entry as it was, and lets only the latest decide" {
  with_server(() => {
    rhys = researcher()
    buried = mention(rhys, register(rhys, "burial", "1880-02-02"), 62)
    for youngest in [57, 60] {
      expect scenes.rule(rhys, buried, youngest, 62).status() == 201
    }

    expect breaks("ruling_is_final", ["update ruling set reason = 'Another' where id = 1"])
    expect breaks("ruling_stays_with_its_mention", ["delete from ruling where id = 1"])
    expect breaks("latest_ruling_decides", ["update latest_ruling set ruling_id = 1"])
    expect breaks("latest_ruling_decides", ["delete from latest_ruling"])
    expect breaks("latest_ruling_decides", adding_entry(buried, 1, 2))
    expect breaks("ruling_has_both_ages", adding_entry(buried, 1, none))
    expect breaks("ruling_is_in_order", adding_entry(buried, 2, 1))
  })
}

test "the database lets a mention move only to the survivor of a merge, and never get lost in one" {
  with_server(() => {
    rhys = researcher()
    baptism = register(rhys, "baptism", "1820-09-10")
    (baptised, spare) = (mention(rhys, baptism), mention(rhys, baptism))
    ann = individual(rhys, [baptised])
    (survivor, bystander) = (individual(rhys, []), individual(rhys, []))

    moving: sql.Statement = "update attachment set individual_id = {survivor}"
    swapping: sql.Statement =
      "update attachment set individual_id = {survivor}, mention_id = {spare}"
    merging: sql.Statement = "update individual set merged_into = {survivor} where id = {ann}"
    expect breaks("moves_only_by_merge", [moving])
    expect breaks("moves_only_by_merge", [swapping, merging])
    expect breaks("moves_only_by_merge", [
      "update attachment set individual_id = {bystander}",
      merging,
    ])
    expect breaks("merge_loses_no_mention", ["delete from attachment", merging])
    expect objection([moving, merging]) is none
  })
}

test "the database keeps no token for account 1, whatever writes it" {
  with_server(() => {
    _ = researcher()
    expect breaks("admin_token_is_a_setting", [
      "update account set token_hash = sha256('a') where id = 1",
    ])
    expect objection(["update account set token_hash = sha256('a') where id = 2"]) is none
  })
}

test "the database refuses to change a transcription" {
  with_server(() => {
    rhys = researcher()
    _ = census(rhys, "1851-03-30")
    _ = mention(rhys, register(rhys, "burial", "1860-05-01"), 40)
    expect breaks("mention_is_final_once_rekeyed", ["update mention set age = 41"])
    expect breaks("document_is_final_but_for_a_census_date", [
      "update document set date = '1861-05-01'",
    ])
    expect breaks("census_keeps_its_id_and_name", ["update census set name = 'Another'"])
    expect breaks("census_keeps_its_id_and_name", ["update census set name_key = 'another'"])
    expect breaks("census_keeps_its_id_and_name", ["update census set id = 9"])
  })
}

test "the database changes a page only by its census's date" {
  with_server(() => {
    rhys = researcher()
    folio = page(rhys, census(rhys, "1851-03-30"))
    _ = census(rhys, "1861-04-07")

    expect breaks("document_census_id_date_fkey", ["update document set date = '1851-03-31'"])
    edits: List<sql.Statement> = [
      "update document set id = 9",
      "update document set title = 'Another'",
      "update document set title_key = 'another'",
      "update document set place = 'Another'",
      "update document set added_by = 1",
      "update document set kind = 'burial', census_id = null",
      "update document set census_id = 2, date = '1861-04-07'",
    ]

    for statement in edits {
      expect breaks("document_is_final_but_for_a_census_date", [statement])
    }

    expect objection(["update census set date = '1851-03-31' where id = 1"]) is none
    expect rhys.get("/documents/{folio}").text_at("date") == "1851-03-31"
  })
}

test "the database refuses a census's date that would make someone impossible" {
  with_server(() => {
    rhys = researcher()
    counted = mention(rhys, page(rhys, census(rhys, "1851-03-30")), 30)
    _ = individual(rhys, [counted, mention(rhys, register(rhys, "burial", "1851-06-01"), 30)])

    expect breaks("never_after_burial", ["update census set date = '1851-06-02'"])
    expect breaks("has_a_birth_year_as_weighed", ["update census set date = '1849-12-31'"])
    expect objection(["update census set date = '1851-06-01'"]) is none
    expect objection(["update census set date = '1850-01-01'"]) is none
  })
}
