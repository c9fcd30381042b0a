// These call the module as a careless route would, with none of today's handlers' checks.
import keys
import server/db
import server/scenarios
import server/test_db
import ./scenes { individual, mention, register, researcher, test_keys, with_server }

with scenarios
with Keys, keys.KeyChecks = test_keys()

test "adding never takes a mention from someone else, even if the caller thinks that it's free" {
  with_server(() => {
    rhys = researcher()
    baptised = mention(rhys, register(rhys, "baptism", "1820-09-10"))
    (ann, other) = (individual(rhys, [baptised]), individual(rhys, []))

    with db.Pool = db.new_pool(), db.Db = test_db.of_scene() {
      loaded = db.snapshot(tx => mentions.find(edit tx, baptised))
      for (given, objection) in [
        (loaded, "belongs to individual {ann}"),
        (Mention { ..loaded, individual_id: none }, "attachment_pkey"),
      ] {
        db.transaction(tx => add(edit tx, access.any_researcher(), other, [given])) catch e {
          expect e.operator_message().contains(objection)
          continue
        }

        panic("it was saved")
      }
    }

    expect rhys.get("/mentions/{baptised}").int_at("individual_id") == ann
  })
}
