// Says what's in the way of upgrading a study that an earlier version saved.
import error
import server/config
import server/db
import ./access

// Returns what to tell the operator when migrating has failed. If a saved individual has no birth
// year now that a life has a limit, the study is unchanged, so the earlier version can put it
// right.
pub fn explain(take failure: error.Error) -> error.Error {
  if failure.cause is not :setting { return failure }

  // Once a study is past that step, its people may rightly break the rule, by a weighed age.
  if not failure.operator_message().contains("has_a_birth_year_within_125") { return failure }

  // If there's no study to read, the migration's own failure says why.
  ids = without_a_birth_year() catch _ { return failure }
  if ids.is_empty() { return failure }
  config.exit_error(
    2,
    "A mention with no age now allows an age of at most 125, which leaves some individuals no birth year. Detach the wrong mentions in the earlier version, and start again. Their ids, up to the first fifty, are {ids}",
  )
}

// Those who break the migration's rule, has_a_birth_year_within_125.
fn without_a_birth_year() -> List<Int> {
  db.all<Int>("""
    select a.individual_id
    from {access.attachments()} a
    join {access.mentions()} m on m.id = a.mention_id
    join {access.documents()} d on d.id = m.document_id
    group by a.individual_id
    having max(date_part('year', d.date) - coalesce(m.age + m.age_margin, 125) - 1)
      > min(date_part('year', d.date) - greatest(m.age - m.age_margin, 0))
    order by a.individual_id limit 50
    """)
}
