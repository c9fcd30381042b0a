// These start the server on a study that an earlier version saved.
import keys
import sql
import server/scenarios { kill, start_command }
import server/test_db
import ./releases { Release, upgrade, with_old_study }
import ./scenes { admin, census_body, is_conflict, range_in, test_keys, with_token }

with scenarios
with Keys, keys.KeyChecks = test_keys()

fn refusal_to_start() -> Text {
  server = start_command("")
  expect server.wait_for_exit(10s) == 2
  server.stderr()
}

// ## The longest life

const baptism_and_burials: Sql = """
  insert into document (kind, title, title_key, place, date, added_by) values
    ('baptism', 'a', 'a', 'Alderby', '1600-05-01', 1),
    ('burial', 'b', 'b', 'Alderby', '1726-12-31', 1),
    ('burial', 'c', 'c', 'Alderby', '1727-01-01', 1),
    ('burial', 'd', 'd', 'Alderby', '1901-05-01', 1)
  """

const life_of_301_years: Sql = """
  insert into mention (document_id, name, name_key, age_margin, text, added_by)
  values (1, 'Ann', 'ann', 0, '', 1), (4, 'Ann', 'ann', 0, '', 1);
  insert into individual (id, name, name_key) values (7001, 'Ann', 'ann');
  insert into attachment (mention_id, individual_id) values (1, 7001), (2, 7001)
  """

test "a study with too long a life is left as it is, until a researcher puts it right" {
  with_old_study(:first, [baptism_and_burials, life_of_301_years], () => {
    before = test_db.read_rows()
    expect refusal_to_start().contains("7001")
    expect test_db.read_rows() == before

    scenes.execute(["delete from attachment where mention_id = 2"])
    upgrade()
    expect admin().get("/individuals/7001").json_at("birth_range")
      == `{"earliest":1474,"latest":1600}`
  })
}

// Individual n has the baptism, and one of the burials. The odd ones are buried a day too late. Of
// the even ones, half are buried in time, and half at a stated age of 152 give or take 150.
const crowd: Sql = """
  insert into individual (name, name_key) select 'Ann', 'ann' from generate_series(1, 120);
  insert into mention (id, document_id, name, name_key, age, age_margin, text, added_by)
  select id, 1, 'Ann', 'ann', null, 0, '', 1 from individual
  union all
  select 1000 + id, case id % 4 when 0 then 2 when 2 then 4 else 3 end, 'Ann', 'ann',
    case id % 4 when 2 then 152 end, case id % 4 when 2 then 150 else 0 end, '', 1
  from individual;
  insert into attachment (mention_id, individual_id) select id, id % 1000 from mention
  """

test "a refusal to start gives the first fifty who are ruled out, and nobody else" {
  with_old_study(:first, [baptism_and_burials, crowd], () => {
    expect refusal_to_start().contains("{List.filled_by(50, at => 2 * at + 1)}")

    scenes.execute(["delete from attachment where mention_id > 1000 and mention_id % 2 = 1"])
    upgrade()
    for id in [2, 4] {
      expect admin().get("/individuals/{id}").int_at("birth_range.latest") == 1600
    }
  })
}

// ## Names

const twin_censuses: Sql = """
  insert into census (name, name_key, date) values
    ('East 1851', 'east 1851', '1851-03-30'),
    ('East  1851', 'east  1851', '1851-03-30'),
    ('West  1861', 'west  1861', '1861-04-07')
  """

test "saved twins both stay, and each saved name is taken however it's spaced" {
  with_old_study(:first, [twin_censuses], () => {
    upgrade()
    expect scenes.names(admin().get("/censuses")) == ["East 1851", "East  1851", "West  1861"]
    expect is_conflict(
      admin().post("/censuses", census_body("West 1861", "1861-04-07")),
      "name_taken",
    )

    // The name isn't free until both twins have gone.
    east = census_body("East 1851", "1851-03-30")
    for twin in [1, 2] {
      expect is_conflict(admin().post("/censuses", east), "name_taken")
      expect admin().delete("/censuses/{twin}").status() == 204
    }

    expect admin().post("/censuses", east).status() == 201
  })
}

const twin_apostrophes: Sql = """
  insert into census (name, name_key, date) values
    ('St John''s 1851', 'st john''s 1851', '1851-03-30'),
    ('St John’s 1851', 'st john’s 1851', '1851-03-30'),
    ('St Anne’s 1861', 'st anne’s 1861', '1861-04-07');
  insert into document (kind, title, title_key, place, date, census_id, added_by) values
    ('census', 'a', 'a', 'Alderby', '1851-03-30', 1, 1),
    ('census', 'b', 'b', 'Alderby', '1851-03-30', 2, 1);
  insert into mention (document_id, name, name_key, age, age_margin, text, added_by) values
    (1, 'Zoë O’Neil', 'zoë o’neil', 30, 0, '', 1), (2, 'Ann', 'ann', 31, 0, '', 1);
  insert into individual (name, name_key) values ('Zoë O’Neil', 'zoë o’neil');
  insert into attachment (mention_id, individual_id) values (1, 1), (2, 1)
  """

test "saved twins that differ in an apostrophe both stay, with whoever is in both" {
  with_old_study(:corrected_dates, [twin_apostrophes], () => {
    upgrade()
    expect scenes.names(admin().get("/censuses"))
      == ["St John's 1851", "St John’s 1851", "St Anne’s 1861"]
    zoe = admin().get("/individuals/1")
    expect scenes.ids(zoe, "mentions") == [1, 2] and range_in(zoe) == (1820, 1820)
    for name in ["St Anne's 1861", "St Johnʼs 1851"] {
      expect is_conflict(admin().post("/censuses", census_body(name, "1861-04-07")), "name_taken")
    }
  })
}

test "a search finds a saved name however it's typed, and shows it as it was" {
  with_old_study(:corrected_dates, [twin_apostrophes], () => {
    upgrade()
    expect scenes.searched("zoe o'neil") == ["Zoë O’Neil"]
  })
}

// ## Tokens

const two_admins_tokens: Sql = """
  update account set token_hash = sha256('a spare token');
  insert into account (name, role, token_hash) values ('ada', 'admin', sha256('a second token'))
  """

test "a token that account 1 was given stops working, and no other does" {
  with_old_study(:first, [twin_censuses, two_admins_tokens], () => {
    upgrade()
    expect with_token("spare", "a spare token").get("/censuses").status() == 401
    for by in [admin(), with_token("ada", "a second token")] {
      expect by.get("/censuses").int_at("items.size") == 3
    }
  })
}

// ## Weighed ages

// Individual 1 has a mention aged 20 and a baptism, and the rest are unattached.
const rounded_census: Sql = """
  insert into census (name, name_key, date) values ('East 1841', 'east 1841', '1841-06-06');
  insert into document (kind, title, title_key, place, date, census_id, added_by) values
    ('census', 'a', 'a', 'Alderby', '1841-06-06', 1, 1),
    ('baptism', 'b', 'b', 'Alderby', '1820-09-10', null, 1),
    ('baptism', 'c', 'c', 'Alderby', '1817-05-01', null, 1);
  insert into mention (document_id, name, name_key, age, age_margin, text, added_by) values
    (1, 'Ann', 'ann', 20, 0, '', 1), (2, 'Ann', 'ann', null, 0, '', 1),
    (1, 'Ann', 'ann', 15, 3, '', 1), (3, 'Ann', 'ann', 0, 0, '', 1);
  insert into individual (name, name_key) values ('Ann', 'ann');
  insert into attachment (mention_id, individual_id) values (1, 1), (2, 1)
  """

test "a study from before ages were weighed opens with every birth range as it was" {
  with_old_study(each(Release.first, :longest_life), [rounded_census], () => {
    upgrade()
    expect [1, 2, 3, 4].map(id => range_in(admin().get("/mentions/{id}")))
      == [(1820, 1821), (1694, 1820), (1822, 1829), (1816, 1817)]
    expect range_in(admin().get("/individuals/1")) == (1820, 1820)
    expect admin().get("/censuses").json_at("items.0.ages") == `{"margin":0,"rounded_down":false}`
  })
}

// They break the rule that the old refusal to start looks for, but that rule is gone.
test "someone who relies on a weighed age isn't blamed when a later upgrade fails" {
  with_old_study(:first, [rounded_census], () => {
    upgrade()
    expect scenes.set_ages(admin(), 1, 0, true).status() == 200
    expect scenes.attach(admin(), 1, 4).status() == 200
    kill()

    scenes.execute(["update st_step set name = 'from_the_future' where blocks_rollback"])
    refusal = refusal_to_start()
    expect refusal.contains("from_the_future") and not refusal.contains("no birth year")
  })
}

// ## Corrected dates

test "a census that an earlier version saved can be corrected, along with its pages" {
  with_old_study(each(Release.first, :weighed_ages), [rounded_census], () => {
    upgrade()
    expect scenes.set_date(admin(), 1, "1840-06-06").status() == 200
    expect [1, 2, 3, 4].map(id => range_in(admin().get("/mentions/{id}")))
      == [(1819, 1820), (1694, 1820), (1821, 1828), (1816, 1817)]
  })
}
