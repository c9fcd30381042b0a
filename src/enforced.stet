// What the database enforces today. No route should ever break any of it, but it also stops one
// that's added later, or another program.
//
// The tables' own constraints, which are in database.stet, ensure that:
// - a mention belongs to at most one individual, since it's the key of `attachment`
// - a document has a census just if it's a census page, and then always has that census's date
// - no two censuses have the same `name_key`, and no two documents the same `title_key`
// - ages and margins are from 0 to 200, and an entry has both of its ages, in order, or neither
// - nobody is merged into themselves, and account 1 has no stored token
// - nothing refers to a row that's gone, and a mention's entries are deleted with it
//
// The rules below say the rest. Each is a migration that has shipped, so it can't be edited. To
// change one, move it into its place in database.stet, and add steps there that bring in a new rule
// from this file and drop the old one.
import server/db_rules

// ## Who can be one person

pub const once_in_each_census = db_rules.always(
  "once_in_each_census",
  "individual",
  """
    (select count(d.census_id) = count(distinct d.census_id)
    from attachment a
    join mention m on m.id = a.mention_id
    join document d on d.id = m.document_id
    where a.individual_id = individual.id)
    """,
)

pub const never_after_burial = db_rules.always(
  "never_after_burial",
  "individual",
  """
    (select coalesce(max(d.date) <= min(case when d.kind = 'burial' then d.date end), true)
    from attachment a
    join mention m on m.id = a.mention_id
    join document d on d.id = m.document_id
    where a.individual_id = individual.id)
    """,
)

// Some birth year suits all of their mentions, given the rulings and the censuses' settings.
pub const has_a_birth_year_as_weighed = db_rules.always(
  "has_a_birth_year_as_weighed",
  "individual",
  """
    (select coalesce(
      max(date_part('year', d.date) - 1 - coalesce(
        r.oldest,
        m.age + greatest(m.age_margin, c.margin)
          + case when c.rounded_down and m.age >= 15 and m.age % 5 = 0 then 4 else 0 end,
        125))
        <= min(date_part('year', d.date) - coalesce(
          r.youngest, greatest(m.age - greatest(m.age_margin, c.margin), 0))),
      true)
    from attachment a
    join mention m on m.id = a.mention_id
    join document d on d.id = m.document_id
    left join census c on c.id = d.census_id
    left join latest_ruling l on l.mention_id = m.id
    left join ruling r on r.mention_id = m.id and r.id = l.ruling_id
    where a.individual_id = individual.id)
    """,
)

// ## Merges

pub const moves_only_by_merge = db_rules.on_update(
  "moves_only_by_merge",
  "attachment",
  """
    new.mention_id = old.mention_id and exists (
      select 1 from individual i
      where i.id = old.individual_id and i.merged_into = new.individual_id)
    """,
)

pub const merge_leaves_no_mention = db_rules.always(
  "merge_leaves_no_mention",
  "individual",
  "merged_into is null or not exists (select 1 from attachment a where a.individual_id = individual.id)",
)

pub const merge_loses_no_mention = db_rules.on_delete(
  "merge_loses_no_mention",
  "attachment",
  "not exists (select 1 from individual i where i.id = old.individual_id and i.merged_into is not null)",
)

// ## What never changes

pub const mention_is_final_once_rekeyed =
  db_rules.on_update("mention_is_final_once_rekeyed", "mention", "false")

pub const document_is_final_but_for_a_census_date = db_rules.on_update(
  "document_is_final_but_for_a_census_date",
  "document",
  """
    new.id = old.id and new.kind = old.kind and new.title = old.title
      and new.title_key = old.title_key and new.place = old.place
      and new.added_by = old.added_by
      and old.kind = 'census' and new.census_id = old.census_id
    """,
)

pub const census_keeps_its_id_and_name = db_rules.on_update(
  "census_keeps_its_id_and_name",
  "census",
  "new.id = old.id and new.name = old.name and new.name_key = old.name_key",
)

// ## A mention's entries

pub const ruling_is_final = db_rules.on_update("ruling_is_final", "ruling", "false")

pub const ruling_stays_with_its_mention = db_rules.on_delete(
  "ruling_stays_with_its_mention",
  "ruling",
  "not exists (select 1 from mention m where m.id = old.mention_id)",
)

pub const latest_ruling_decides = db_rules.always(
  "latest_ruling_decides",
  "ruling",
  "exists (select 1 from latest_ruling l where l.mention_id = ruling.mention_id and l.ruling_id >= ruling.id)",
)
