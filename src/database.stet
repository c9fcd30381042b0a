// The migrations, release by release. To learn what the database enforces today, read
// enforced.stet instead. Each `db_rules` rule that's written out here has since been dropped.
import sql
import server/db
import server/db_rules
import server/idempotency_sql
import ./enforced
import ./old_keys { plain_apostrophes, white_space }

pub type Migrations {}

// At startup the server runs any of these that it hasn't run before. To change a table, add a new
// release's steps at the end, and never edit one that has run.
pub Migrations is db.Schema {
  steps = first_release + longest_life + weighed_ages + corrected_dates + looser_names
}

// ## The first release

pub const first_release: List<db.Step> = [
  // Another app has another id, so neither starts on the other's database. Only change it if you
  // copy this project to begin a new app.
  db.app_id("e7347405107a5186"),
  idempotency_sql.create_table,
  db.step(
    "create_account",
    """
      create table account (
        id bigserial primary key,
        name text not null,
        role text not null,
        token_hash bytea unique);
      insert into account (name, role) values ('admin', 'admin')
      """,
  ),
  db.step(
    "create_census",
    """
      create table census (
        id bigserial primary key,
        name text not null,
        name_key text not null unique,
        date date not null)
      """,
  ),
  db.step(
    "create_document",
    """
      alter table census add unique (id, date);
      create table document (
        id bigserial primary key,
        kind text not null check (kind in ('census', 'baptism', 'burial')),
        title text not null,
        title_key text not null unique,
        place text not null,
        date date not null,
        census_id bigint check ((census_id is not null) = (kind = 'census')),
        added_by bigint not null references account,
        foreign key (census_id, date) references census (id, date));
      create index document_by_census on document (census_id, id)
      """,
  ),
  db.step(
    "create_mention",
    """
      create table mention (
        id bigserial primary key,
        document_id bigint not null references document,
        name text not null,
        name_key text not null,
        age integer check (age between 0 and 200),
        age_margin integer not null check (age_margin between 0 and 200),
        text text not null,
        added_by bigint not null references account);
      create index mention_by_document on mention (document_id, id)
      """,
  ),
  // An attachment's key is its mention, so a mention belongs to at most one individual.
  db.step(
    "create_individual",
    """
      create table individual (
        id bigserial primary key,
        name text not null,
        name_key text not null);
      create table attachment (
        mention_id bigint primary key references mention,
        individual_id bigint not null references individual);
      create index attachment_by_individual on attachment (individual_id)
      """,
  ),
  db.step(
    "add_merges",
    """
      alter table individual add merged_into bigint references individual check (merged_into <> id);
      create index individual_by_survivor on individual (merged_into)
      """,
  ),

  db_rules.on_update("census_is_final", "census", "false"),
  db_rules.on_update("document_is_final", "document", "false"),
  db_rules.on_update("mention_is_final", "mention", "false"),
  enforced.merge_leaves_no_mention,
  enforced.once_in_each_census,
  enforced.never_after_burial,
  db_rules.always(
    "has_a_birth_year",
    "individual",
    """
      (select coalesce(
        max(date_part('year', d.date) - m.age - m.age_margin - 1)
          <= min(date_part('year', d.date) - greatest(m.age - m.age_margin, 0)),
        true)
      from attachment a
      join mention m on m.id = a.mention_id
      join document d on d.id = m.document_id
      where a.individual_id = individual.id)
      """,
  ),
  enforced.moves_only_by_merge,
  enforced.merge_loses_no_mention,
]

// ## The release that limited a life to 125 years

pub const longest_life: List<db.Step> = [
  // If a saved individual breaks this rule, the step fails and changes nothing, and upgrades.stet
  // says who. No later step has run by then.
  db_rules.always(
    "has_a_birth_year_within_125",
    "individual",
    """
      (select coalesce(
        max(date_part('year', d.date) - coalesce(m.age + m.age_margin, 125) - 1)
          <= min(date_part('year', d.date) - greatest(m.age - m.age_margin, 0)),
        true)
      from attachment a
      join mention m on m.id = a.mention_id
      join document d on d.id = m.document_id
      where a.individual_id = individual.id)
      """,
  ),
  db_rules.drop("has_a_birth_year"),

  // These two indexes were for old keys that kept their spacing. A later release replaced them.
  db.step(
    "index_oddly_spaced_censuses",
    """
      create index concurrently if not exists census_oddly_spaced
      on census (regexp_replace(name_key, {white_space}, ' ', 'g'))
      where name_key <> regexp_replace(name_key, {white_space}, ' ', 'g')
      """,
  ),
  db.step(
    "index_oddly_spaced_documents",
    """
      create index concurrently if not exists document_oddly_spaced
      on document (regexp_replace(title_key, {white_space}, ' ', 'g'))
      where title_key <> regexp_replace(title_key, {white_space}, ' ', 'g')
      """,
  ),
  db.step(
    "admin_token_is_a_setting",
    """
      update account set token_hash = null where id = 1;
      alter table account add constraint admin_token_is_a_setting check (id <> 1 or token_hash is null)
      """,
  ),
]

// ## The release that let researchers weigh an age

pub const weighed_ages: List<db.Step> = [
  // An earlier version would take every age as it was written, and so show people with no birth
  // year. It mustn't start.
  db.step(
    "add_census_ages",
    """
      alter table census
        add margin integer not null default 0 check (margin between 0 and 200),
        add rounded_down boolean not null default false
      """,
  ).block_rollback(),
  db_rules.on_update(
    "census_is_final_but_for_its_ages",
    "census",
    "new.id = old.id and new.name = old.name and new.name_key = old.name_key and new.date = old.date",
  ),
  db_rules.drop("census_is_final"),

  // A row of `ruling` is an entry, and one with no ages is a lift. `latest_ruling` lets a search
  // join each mention to the entry that decides, without looking through the others.
  db.step(
    "create_ruling",
    """
      create table ruling (
        id bigserial,
        mention_id bigint not null references mention on delete cascade,
        youngest integer,
        oldest integer,
        reason text not null,
        ruled_by bigint not null references account,
        ruled_at timestamptz not null,
        primary key (mention_id, id),
        constraint ruling_has_both_ages check ((youngest is null) = (oldest is null)),
        constraint ruling_is_in_order check (0 <= youngest and youngest <= oldest and oldest <= 200));
      create table latest_ruling (
        mention_id bigint primary key,
        ruling_id bigint not null,
        foreign key (mention_id, ruling_id) references ruling on delete cascade)
      """,
  ),
  enforced.ruling_is_final,
  enforced.ruling_stays_with_its_mention,
  enforced.latest_ruling_decides,
  enforced.has_a_birth_year_as_weighed,
  db_rules.drop("has_a_birth_year_within_125"),
]

// ## The release that let researchers correct a census's date

pub const corrected_dates: List<db.Step> = [
  // This key takes a census's pages along to its new date, and refuses a page any other.
  db.step(
    "pages_follow_their_census",
    """
      alter table document
        drop constraint document_census_id_date_fkey,
        add constraint document_census_id_date_fkey foreign key (census_id, date)
          references census (id, date) on update cascade
      """,
  ),
  enforced.document_is_final_but_for_a_census_date,
  db_rules.drop("document_is_final"),
  enforced.census_keeps_its_id_and_name,
  db_rules.drop("census_is_final_but_for_its_ages"),
]

// ## The release that ignored accents and apostrophes' shapes

// What `fields.unique_key` makes of a row's saved key.
const current_name_key: Sql = old_keys.brought_up_to_date("name_key")
const current_title_key: Sql = old_keys.brought_up_to_date("title_key")

// For the step rekey_people alone. It's the key that `fields.person_key` gave a name in this
// release, made from the name and its earlier key, since SQL can't fold case.
// - That key has an iota (953) for the accent 837 too, so each is put back as the name has it.
// - The dotless i is 305. The last two letters have accents that Postgres is too old to know of.
const rekeyed_name: Sql = """
  (select regexp_replace(normalize(bare, nfc), '^' || {white_space} || '|' || {white_space} || '$', '', 'g')
  from regexp_replace(normalize(name, nfd), '[^' || chr(953) || chr(921) || chr(837) || ']', '', 'g') iotas,
    lateral (
      select string_agg(part || translate(substr(iotas, n::int, 1), chr(921), chr(953)), '' order by n) as folded
      from unnest(string_to_array(normalize(name_key, nfd), chr(953))) with ordinality parts (part, n)) joined,
    regexp_replace(folded, '[' || chr(768) || '-' || chr(879) || ']', '', 'g') unaccented,
    translate(
      translate(unaccented, {plain_apostrophes}),
      chr(305) || chr(67017) || chr(67044), 'i' || chr(67026) || chr(67034)) bare)
  """

pub const looser_names: List<db.Step> = [
  // `old_keys.twins_of` searches these two indexes. No new row is in either.
  db.step(
    "index_censuses_with_old_keys",
    """
      create index concurrently if not exists census_with_old_key
      on census ({current_name_key}) where name_key <> {current_name_key}
      """,
  ),
  db.step(
    "index_documents_with_old_keys",
    """
      create index concurrently if not exists document_with_old_key
      on document ({current_title_key}) where title_key <> {current_title_key}
      """,
  ),
  db.step("unindex_oddly_spaced_censuses", "drop index concurrently if exists census_oddly_spaced"),
  db.step(
    "unindex_oddly_spaced_documents",
    "drop index concurrently if exists document_oddly_spaced",
  ),

  // A key that's all ASCII is already right. An earlier version would miss the names whose keys
  // have changed, and save more with old ones, so it mustn't start.
  db_rules.drop("mention_is_final"),
  db.step(
    "rekey_people",
    """
      update mention set name_key = {rekeyed_name} where octet_length(name_key) > length(name_key);
      update individual set name_key = {rekeyed_name} where octet_length(name_key) > length(name_key)
      """,
  ).block_rollback(),
  enforced.mention_is_final_once_rekeyed,
]
