// These go round the routes, to show that the database keeps the rules by itself.
import keys
import sql
import server/scenarios
import server/test_db
import ./scenes { census, entry, individual, mention, page, researcher, test_keys, with_server }

with scenarios
with Keys, keys.KeyChecks = test_keys()

// Returns what the database says against a write, or none if it's saved.
fn objection(statement: sql.Statement) -> Text? {
  with db.Pool = db.new_pool(), db.Db = test_db.of_scene() {
    db.transaction(tx => tx.execute(statement)) catch e { return e.operator_message() }
  }

  none
}

fn breaks(rule: Str, statement: sql.Statement) -> Bool {
  objection(statement) is some(said) and said.contains(rule)
}

fn attaching(mention_id: Int, individual_id: Int) -> sql.Statement {
  "insert into attachment (mention_id, individual_id) values ({mention_id}, {individual_id})"
}

test "the database refuses an impossible person" {
  with_server(() => {
    rhys = researcher()
    folio = page(rhys, census(rhys, "1851-03-30"))
    counted = mention(rhys, folio, 30)
    (ann, other) = (individual(rhys, [counted]), individual(rhys, []))

    expect breaks("attachment_pkey", attaching(counted, other))
    expect breaks("once_in_each_census", attaching(mention(rhys, folio, 30), ann))
    expect breaks(
      "never_after_burial",
      attaching(mention(rhys, entry(rhys, "burial", "1851-03-29")), ann),
    )
    expect breaks(
      "has_a_birth_year",
      attaching(mention(rhys, entry(rhys, "baptism", "1819-12-31")), ann),
    )
    expect breaks(
      "merge_leaves_no_mention",
      "update individual set merged_into = {other} where id = {ann}",
    )
    expect objection(attaching(mention(rhys, entry(rhys, "burial", "1851-03-30"), 31), ann)) is none
  })
}

test "the database refuses to change a transcription" {
  with_server(() => {
    rhys = researcher()
    _ = census(rhys, "1851-03-30")
    _ = mention(rhys, entry(rhys, "burial", "1860-05-01"), 40)
    expect breaks("mention_is_final", "update mention set age = 41")
    expect breaks("document_is_final", "update document set date = '1861-05-01'")
    expect breaks("census_is_final", "update census set name = 'Another'")
  })
}
