// A census is one count, taken on one night. Only researchers add them, because a census that was
// entered twice would let one person appear in both copies.
import error
import json { Json }
import sql { Row }
import time { Date }
import server/db { Page, Tx }
import server/http { Created, SignedIn }
import server/row_ids { Id }
import server/verbs { Verbs }
import ./access { Censuses, Researcher }
import ./contradictions { CensusChange }
import ./fields { Name, Paging, RecordDate }
import ./mentions
import ./old_keys
import ./sightings { CensusAges }

pub fn add_routes(edit router: http.Router<Text>) {
  router.read("GET /censuses", list_censuses)
  router.change("POST /censuses", add_census)
  router.change("DELETE /censuses/:id", withdraw_census)
  router.change("PUT /censuses/:id/ages", weigh_ages)
  router.change("PUT /censuses/:id/date", correct_date)
}

pub data Census is Json, Row { id: Id<Censuses>, name: Text, date: Date, ages: CensusAges }

fn list_censuses(_: SignedIn<Text>, paging: Paging) -> Page<Census> {
  db.page<Census>(access.censuses(), "id", paging.page())
}

data NewCensus is Json { name: Name, date: RecordDate }

fn add_census(researcher: Researcher, edit tx: Tx, new: NewCensus) -> Created<Census> {
  key = fields.unique_key(new.name)
  twins = old_keys.twins_of(key, "select name_key as saved_key from {access.censuses()} c")
  Created(
    tx.execute_one<Census>("""
      insert into {access.censuses_to_change(researcher)} (name, name_key, date)
      select {new.name}, {key}, {new.date}::date
      where not exists (select 1 from {twins} twin)
      on conflict (name_key) do nothing returning *
      """)
      else fail error.conflict("A census already has that name.", code: "name_taken")
  )
}

fn withdraw_census(researcher: Researcher, edit tx: Tx, id: Int) {
  if tx.one<Int>("select id from {access.documents()} where census_id = {id} limit 1") is not none {
    fail error.conflict("That census still has pages.", code: "in_use")
  }

  tx.must_change("delete from {access.censuses_to_change(researcher)} where id = {id}")
}

// ## Weighing its ages, and correcting its date

// It saves the settings and then looks at what they've done, since a refusal undoes them.
fn weigh_ages(researcher: Researcher, edit tx: Tx, id: Int, ages: CensusAges) -> Census {
  census = tx.execute_one<Census>("""
    update {access.censuses_to_change(researcher)}
    set margin = {ages.margin}, rounded_down = {ages.rounded_down}
    where id = {id} returning *
    """)
    else fail error.not_found("There's no census {id}.")

  check_everyone_fits(edit tx, id, :settings)
  census
}

data Correction is Json { date: RecordDate }

// A foreign key gives the census's pages the date too. As with settings, a refusal undoes it all.
fn correct_date(researcher: Researcher, edit tx: Tx, id: Int, correction: Correction) -> Census {
  // It only succeeds if a search of this census, after the date was saved, finds nobody ruled out.
  claim before ruled_out(_, _) { Tx.execute_one returned _ }
  claim if succeeds {
    any ruled_out(_, searched) returned found { searched == id and found.is_empty() }
  }

  census = tx.execute_one<Census>("""
    update {access.censuses_to_change(researcher)} set date = {correction.date}
    where id = {id} returning *
    """)
    else fail error.not_found("There's no census {id}.")

  check_everyone_fits(edit tx, id, :date)
  census
}

// Fails with 409 if a change to a census has ruled out anyone who's in it.
fn check_everyone_fits(edit tx: Tx, census_id: Int, change: CensusChange) {
  people = ruled_out(edit tx, census_id)
  first = people.first() else return
  fail contradictions.refusal_of_change(change, first.total, people.map(one => one.individual_id))
}

data RuledOut is Row { individual_id: Int, total: Int }

// Returns the first few of the people in a census who have no birth year or are alive after their
// burial, and how many there are. The database does the search, since a census may have too many to
// load.
fn ruled_out(edit tx: Tx, census_id: Int) -> List<RuledOut> {
  tx.all<RuledOut>("""
    select individual_id, count(*) over () as total
    from {mentions.with_births(mentions.with_documents())} m
    where individual_id in (
      select counted.individual_id from {mentions.with_documents()} counted
      where counted.census_id = {census_id})
    group by individual_id
    having max(earliest_birth) > min(latest_birth)
      or max(date) > min(date) filter (where kind = 'burial')
    order by individual_id limit {contradictions.max_listed}
    """)
}
