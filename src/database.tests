// These go round the routes, to show that the database keeps the rules by itself.
import keys
import sql
import server/scenarios
import server/test_db
import ./plain
import ./scenes { census, entry, individual, mention, page, researcher, test_keys, with_server }

with scenarios
with Keys, keys.KeyChecks = test_keys()

// Returns what the database says against one transaction, or none if it's saved.
fn objection(statements: [sql.Statement]) -> Text? {
  with db.Pool = db.new_pool(), db.Db = test_db.of_scene() {
    db.transaction(tx => for statement in statements { tx.execute(statement) }) catch e {
      return e.operator_message()
    }
  }

  none
}

fn breaks(rule: Str, statements: [sql.Statement]) -> Bool {
  objection(statements) is some(said) and said.contains(rule)
}

fn attaching(mention_id: Int, individual_id: Int) -> List<sql.Statement> {
  ["insert into attachment (mention_id, individual_id) values ({mention_id}, {individual_id})"]
}

test "the database refuses an impossible person" {
  with_server(() => {
    rhys = researcher()
    folio = page(rhys, census(rhys, "1851-03-30"))
    counted = mention(rhys, folio, 30)
    (ann, other) = (individual(rhys, [counted]), individual(rhys, []))

    expect breaks("attachment_pkey", attaching(counted, other))
    expect breaks("once_in_each_census", attaching(mention(rhys, folio, 30), ann))
    expect breaks(
      "never_after_burial",
      attaching(mention(rhys, entry(rhys, "burial", "1851-03-29")), ann),
    )
    expect breaks(
      "has_a_birth_year",
      attaching(mention(rhys, entry(rhys, "baptism", "1819-12-31")), ann),
    )
    expect breaks("merge_leaves_no_mention", [
      "update individual set merged_into = {other} where id = {ann}",
    ])
    expect objection(attaching(mention(rhys, entry(rhys, "burial", "1851-03-30"), 31), ann)) is none
  })
}

table rule_against(broken: Str) -> Str {
  "same_census"          => "once_in_each_census"
  "no_common_birth_year" => "has_a_birth_year"
  else                   => "never_after_burial"
}

// No route sends it an impossible person, so no other test would notice a rule that's too loose.
test "the database's rules agree with the plain ones" {
  set_time_limit(5m)
  with_server(() => {
    (rhys, entries) = (researcher(), plain.every_entry())
    plain.transcribe_all(rhys, entries)
    ann = individual(rhys, [])
    for b, second in entries {
      for a, first in entries[..b] {
        // It's enough to pair every two sources with no ages, and every two ages in two baptisms.
        are_ageless = first.age is none and second.age is none
        are_baptisms = first.source.kind == "baptism" and second.source.kind == "baptism"
        if not (are_ageless or are_baptisms) { continue }

        said = objection(["delete from attachment"] + attaching(a + 1, ann) + attaching(b + 1, ann))
        broken = plain.broken_rules([first, second])
        expect (said is none) == broken.is_empty()
        if said is some(words) {
          expect broken.any(rule => words.contains(rule_against(rule)))
        }
      }
    }
  })
}

test "the database lets a mention move only to the survivor of a merge, and never get lost in one" {
  with_server(() => {
    rhys = researcher()
    baptism = entry(rhys, "baptism", "1820-09-10")
    (baptised, spare) = (mention(rhys, baptism), mention(rhys, baptism))
    ann = individual(rhys, [baptised])
    (survivor, bystander) = (individual(rhys, []), individual(rhys, []))

    moving: sql.Statement = "update attachment set individual_id = {survivor}"
    swapping: sql.Statement =
      "update attachment set individual_id = {survivor}, mention_id = {spare}"
    merging: sql.Statement = "update individual set merged_into = {survivor} where id = {ann}"
    expect breaks("moves_only_by_merge", [moving])
    expect breaks("moves_only_by_merge", [swapping, merging])
    expect breaks("moves_only_by_merge", [
      "update attachment set individual_id = {bystander}",
      merging,
    ])
    expect breaks("merge_loses_no_mention", ["delete from attachment", merging])
    expect objection([moving, merging]) is none
  })
}

test "the database keeps no token for account 1, whatever writes it" {
  with_server(() => {
    _ = researcher()
    expect breaks("admin_token_is_a_setting", [
      "update account set token_hash = sha256('a') where id = 1",
    ])
    expect objection(["update account set token_hash = sha256('a') where id = 2"]) is none
  })
}

test "the database refuses to change a transcription" {
  with_server(() => {
    rhys = researcher()
    _ = census(rhys, "1851-03-30")
    _ = mention(rhys, entry(rhys, "burial", "1860-05-01"), 40)
    expect breaks("mention_is_final", ["update mention set age = 41"])
    expect breaks("document_is_final", ["update document set date = '1861-05-01'"])
    expect breaks("census_is_final", ["update census set name = 'Another'"])
  })
}
