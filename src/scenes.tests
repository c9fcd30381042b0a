// What the routes' tests share. They run the real server beside an empty database, on a simulated
// network and clock.
import json { Json }
import keys { FakeKeys }
import sql
import tasks
import server/db { Schema }
import server/scenarios { Reply, TestClient, as_user }
import server/test_db
import ./database
import ./main

pub const admin_token: Str = "the admin's token for tests"

// The test database accepts any client, so its password is empty.
pub fn test_keys() -> FakeKeys {
  FakeKeys.with_keys([("DATABASE_URL", "".bytes), ("ADMIN_TOKEN", admin_token.bytes)])
}

pub fn with_server(scene: fn()) { test_db.run(main.main, database.Migrations.steps, scene) }

// Goes round the routes, and sends these to the scene's database in one transaction. A test that
// calls a module's own functions has to open the database itself, since a closure doesn't see a
// helper's `with`.
pub fn execute(statements: [sql.Statement]) {
  with db.Pool = db.new_pool(), db.Db = test_db.of_scene() {
    db.transaction(tx => for statement in statements { tx.execute(statement) })
  }
}

// Sends two requests at once. The test is run again for each order of their steps that's tried.
pub fn at_once(
  first: concurrent fn() -> Reply,
  second: concurrent fn() -> Reply,
) -> (Reply, Reply) {
  simulate(only: [], () => tasks.all(first, second))
}

pub fn with_token(name: Str, token: Str) -> TestClient {
  as_user(name).with_header("authorization", "Bearer {token}")
}

pub fn admin() -> TestClient { with_token("admin", admin_token) }

pub fn add_account(name: Str, role: Str) -> Int {
  created(admin().post("/accounts", json.object().put("name", name).put("role", role).finish()))
}

pub fn with_new_token(name: Str, account_id: Int) -> TestClient {
  with_token(name, admin().post("/accounts/{account_id}/token", "").text_at("token"))
}

pub fn volunteer(name: Str = "vera") -> TestClient {
  with_new_token(name, add_account(name, "volunteer"))
}

pub fn researcher(name: Str = "rhys") -> TestClient {
  with_new_token(name, add_account(name, "researcher"))
}

// A researcher whose token has since been replaced.
pub fn shut_out(name: Str) -> TestClient {
  account_id = add_account(name, "researcher")
  former = with_new_token(name, account_id)
  _ = with_new_token(name, account_id)
  former
}

// Returns the id of what a request has added.
pub fn created(reply: Reply) -> Int {
  expect reply.status() == 201
  reply.int_at("id")
}

pub fn is_conflict(reply: Reply, code: Str) -> Bool {
  reply.status() == 409 and reply.text_at("code") == code
}

pub fn census_body(name: Str, date: Str) -> Text {
  json.object().put("name", name).put("date", date).finish()
}

pub fn census(by: TestClient, date: Str) -> Int {
  created(by.post("/censuses", census_body("Census of {date}", date)))
}

pub fn set_ages(by: TestClient, census_id: Int, margin: Int, rounded_down: Bool) -> Reply {
  body = json.object().put("margin", margin).put("rounded_down", rounded_down).finish()
  by.put("/censuses/{census_id}/ages", body)
}

pub fn set_date(by: TestClient, census_id: Int, date: Str) -> Reply {
  by.put("/censuses/{census_id}/date", json.object().put("date", date).finish())
}

pub fn rule(
  by: TestClient,
  mention_id: Int,
  youngest: Int,
  oldest: Int,
  reason: Str = "A slip",
) -> Reply {
  body = json.object().put("youngest", youngest).put("oldest", oldest).put("reason", reason)
  by.post("/mentions/{mention_id}/rulings", body.finish())
}

pub fn lift(by: TestClient, mention_id: Int) -> Reply {
  by.post("/mentions/{mention_id}/rulings", `{"lift":true,"reason":"It was right after all"}`)
}

// Returns the birth range of the mention or the person in a reply.
pub fn range_in(reply: Reply) -> (Int, Int) {
  (reply.int_at("birth_range.earliest"), reply.int_at("birth_range.latest"))
}

pub fn page_body(title: Str, census_id: Int) -> Text {
  json.object()
    .put("kind", "census")
    .put("title", title)
    .put("place", "Alderby")
    .put("census_id", census_id)
    .finish()
}

pub fn register_body(kind: Str, title: Str, date: Str) -> Text {
  json.object()
    .put("kind", kind)
    .put("title", title)
    .put("place", "Alderby")
    .put("date", date)
    .finish()
}

// Adds a document of one day's baptisms or burials.
pub fn register(by: TestClient, kind: Str, date: Str) -> Int {
  created(by.post("/documents", register_body(kind, "The {kind} of {date}", date)))
}

pub fn mention(by: TestClient, document_id: Int, age: Int? = none, name: Str = "Ann Quill") -> Int {
  var body = json.object().put("name", name)
  if age is some(years) { body = body.put("age", years) }
  created(by.post("/documents/{document_id}/mentions", body.finish()))
}

// Returns the id of each item of a list in a reply.
pub fn ids(reply: Reply, list: Str) -> List<Int> {
  List.filled_by(reply.int_at("{list}.size"), at => reply.int_at("{list}.{at}.id"))
}

// Returns the name of each of a reply's items.
pub fn names(reply: Reply) -> List<Text> {
  List.filled_by(reply.int_at("items.size"), at => reply.text_at("items.{at}.name"))
}

// Returns the names that a search finds, which have to be the same in both lists.
pub fn searched(typed: Str) -> List<Text> {
  found = names(admin().get("/mentions?name={typed.percent_encode()}"))
  expect names(admin().get("/individuals?name={typed.percent_encode()}")) == found
  found
}

pub fn page(by: TestClient, census_id: Int, title: Str = "Folio 1") -> Int {
  created(by.post("/documents", page_body("Census {census_id}, {title}", census_id)))
}

pub fn propose(by: TestClient, mention_ids: [Int], name: Str = "Ann Quill") -> Reply {
  by.post("/individuals", json.object().put("name", name).put("mention_ids", mention_ids).finish())
}

pub fn individual(by: TestClient, mention_ids: [Int]) -> Int { created(propose(by, mention_ids)) }

pub fn attach(by: TestClient, individual_id: Int, mention_id: Int) -> Reply {
  by.put("/individuals/{individual_id}/mentions/{mention_id}", "")
}

pub fn detach(by: TestClient, individual_id: Int, mention_id: Int) -> Reply {
  by.delete("/individuals/{individual_id}/mentions/{mention_id}")
}

pub fn merge(by: TestClient, survivor: Int, absorbed: Int) -> Reply {
  by.post("/individuals/{survivor}/merge", json.object().put("absorb", absorbed).finish())
}

data Listed { id: Int }
data Suggestions { items: List<Listed>, next: Text? = none }
data PersonPage is Json { suggestions: Suggestions }

// Returns the ids of all of a person's suggestions, which it reads `limit` at a time.
pub fn suggested(by: TestClient, individual_id: Int, limit: Int = 100) -> List<Int> {
  var found = List<Int>(), after = ""
  loop {
    reply = by.get("/individuals/{individual_id}?limit={limit}&after={after}")
    shown = json.decode<PersonPage>(reply.body).suggestions
    found += shown.items.map(item => item.id)
    after = shown.next else return found
    expect shown.items.size == limit
  }
}

data Missed { id: Int, years_out: Int }
data NearMisses is Json { items: List<Missed>, next: Text? = none }

// Returns the id of each of a person's near misses, and how many years out it is. It reads them
// `limit` at a time.
pub fn missed(
  by: TestClient,
  individual_id: Int,
  reach: Int? = none,
  limit: Int = 100,
) -> List<(Int, Int)> {
  query = if reach is some(years) { "within={years}&limit={limit}" } else { "limit={limit}" }
  var found = List<(Int, Int)>(), after = ""
  loop {
    reply = by.get("/individuals/{individual_id}/near_misses?{query}&after={after}")
    shown = json.decode<NearMisses>(reply.body)
    found += shown.items.map(item => (item.id, item.years_out))
    after = shown.next else return found
    expect shown.items.size == limit
  }
}
