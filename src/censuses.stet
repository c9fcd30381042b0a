// A census is one count, taken on one night. Only researchers add them, because a census that was
// entered twice would let one person appear in both copies.
import error
import json { Json }
import sql { Row }
import time { Date }
import server/db { Page, Tx }
import server/http { Created, SignedIn }
import server/row_ids { Id }
import server/verbs { Verbs }
import ./access { Censuses, Researcher }
import ./database { white_space }
import ./fields { Name, Paging, RecordDate }

pub fn add_routes(edit router: http.Router<Text>) {
  router.read("GET /censuses", list_censuses)
  router.change("POST /censuses", add_census)
  router.change("DELETE /censuses/:id", withdraw_census)
}

pub data Census is Json, Row { id: Id<Censuses>, name: Text, date: Date }

fn list_censuses(_: SignedIn<Text>, paging: Paging) -> Page<Census> {
  db.page<Census>(access.censuses(), "id", paging.page())
}

data NewCensus is Json { name: Name, date: RecordDate }

fn add_census(researcher: Researcher, edit tx: Tx, new: NewCensus) -> Created<Census> {
  key = fields.unique_key(new.name)

  // The unique key doesn't see a twin that an earlier version saved with other spacing.
  Created(
    tx.execute_one<Census>("""
      insert into {access.censuses_to_change(researcher)} (name, name_key, date)
      select {new.name}, {key}, {new.date}::date
      where not exists (
        select 1 from {access.censuses()} twin
        where twin.name_key <> regexp_replace(twin.name_key, {white_space}, ' ', 'g')
          and regexp_replace(twin.name_key, {white_space}, ' ', 'g') = {key})
      on conflict (name_key) do nothing returning *
      """)
      else fail error.conflict("A census already has that name.", code: "name_taken")
  )
}

fn withdraw_census(researcher: Researcher, edit tx: Tx, id: Int) {
  if tx.one<Int>("select id from {access.documents()} where census_id = {id} limit 1") is not none {
    fail error.conflict("That census still has pages.", code: "in_use")
  }

  tx.must_change("delete from {access.censuses_to_change(researcher)} where id = {id}")
}
