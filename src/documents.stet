// A document is a page of a census, or the record of a day's baptisms or burials.
import error
import json { Json }
import sql { Row }
import time { Date }
import server/db { Page, Tx }
import server/http { Created, SignedIn }
import server/row_ids { Id }
import server/verbs { Verbs }
import ./access { Documents, Transcriber, Withdrawer }
import ./censuses { Census }
import ./fields { Name, Paging, RecordDate }
import ./old_keys
import ./sightings { Occasion }

pub fn add_routes(edit router: http.Router<Text>) {
  router.read("GET /documents", list_documents)
  router.read("GET /documents/:id", show_document)
  router.change("POST /documents", add_document)
  router.change("DELETE /documents/:id", withdraw_document)
}

pub type Kind = census | baptism | burial
pub Kind is Json
pub Kind is Row

pub data Document {
  id: Id<Documents>,
  kind: Kind,
  title: Text,
  place: Text,
  date: Date,
  census_id: Int?,
}

pub Document is Json { writes_null = true }
pub Document is Row

pub fn Document.occasion(self) -> Occasion {
  match @kind {
    :census => :census(@census_id else panic("a constraint gives each census page a census"))
    :baptism => :baptism
    :burial => :burial
  }
}

data Filter is http.Query { census_id: Int? = none }

fn list_documents(_: SignedIn<Text>, filter: Filter, paging: Paging) -> Page<Document> {
  var rows = access.documents()
  if filter.census_id is some(census_id) { rows = rows.where("census_id = {census_id}") }
  db.page<Document>(rows, "id", paging.page())
}

fn show_document(_: SignedIn<Text>, id: Int) -> Document {
  error.found(db.find<Document>(access.documents(), id))
}

type NewDocument = census(CensusPage) | baptism(Register) | burial(Register)
NewDocument is Json { tag = :member("kind") }

// It has no date of its own, since every page of a census is about the same night.
data CensusPage { title: Name, place: Name, census_id: Int }

// One day's baptisms or burials.
data Register { title: Name, place: Name, date: RecordDate }

fn add_document(caller: Transcriber, edit tx: Tx, new: NewDocument) -> Created<Document> {
  (kind, title, place, date, census_id): (Kind, Str, Str, Date, Int?) = match new {
    :census(page) => (:census, page.title, page.place, page.date(edit tx), page.census_id)
    :baptism(register) => (:baptism, register.title, register.place, register.date, none)
    :burial(register) => (:burial, register.title, register.place, register.date, none)
  }

  key = fields.unique_key(title)
  twins = old_keys.twins_of(key, "select title_key as saved_key from {access.documents()} d")
  Created(
    tx.execute_one<Document>("""
      insert into {access.own_documents(caller)}
        (kind, title, title_key, place, date, census_id, added_by)
      select {kind}, {title}, {key}, {place}, {date}::date, {census_id}, {caller.account_id}
      where not exists (select 1 from {twins} twin)
      on conflict (title_key) do nothing returning *
      """)
      else fail error.conflict("A document already has that title.", code: "title_taken")
  )
}

fn CensusPage.date(self, edit tx: Tx) -> Date {
  census = tx.find<Census>(access.censuses(), @census_id)
    else fail error.not_found("There's no census {@census_id}.")
  census.date
}

fn withdraw_document(caller: Withdrawer, edit tx: Tx, id: Int) {
  _ = error.found(tx.find<Document>(access.documents(), id))
  if tx.one<Int>("select id from {access.mentions()} where document_id = {id} limit 1")
      is not none {
    fail error.conflict("That document still has mentions.", code: "in_use")
  }

  deleted =
    tx.execute_and_count("delete from {access.documents_to_withdraw(caller)} where id = {id}")
  if deleted == 0 { fail error.forbidden("Someone else added that document.") }
}
