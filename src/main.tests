// Tests of the whole server: against a plain model, and with requests that nobody thought of.
import json
import server/access_test { Customer }
import server/request_search
import server/scenarios { Reply, TestClient, kill, start }
import server/test_db
import ./plain { Entry, is_possible, transcribe_all }
import ./scenes {
  attach, census, created, detach, entry, ids, individual, mention, merge, page, researcher,
  test_keys, volunteer, with_server,
}

with scenarios
with Keys, keys.KeyChecks = test_keys()

// ## A model of who has which mention

// Mentions and people are numbered from 0 here, and from 1 by the server.
type Model { entries: List<Entry>, owners: List<Int?>, merged: Set<Int> = Set() }

fn Model.held_by(self, owner: Int?) -> List<Int> {
  List.filled_by(@owners.size, at => at).filter(at => @owners[at] == owner)
}

fn Model.evidence(self, person: Int) -> List<Entry> { @held_by(person).map(at => @entries[at]) }

// Each of these returns the status that the server should give.
fn Model.give(edit self, person: Int, joining: [Int]) -> Int {
  if not is_possible(@evidence(person) + joining.map(at => @entries[at])) { return 409 }
  for at in joining { @owners[at] = person }
  200
}

fn Model.attach(edit self, person: Int, at: Int) -> Int {
  if @merged.has(person) { return 409 }
  if @owners[at] is some(owner) {
    return if owner == person { 200 } else { 409 }
  }

  @give(person, [at])
}

fn Model.detach(edit self, person: Int, at: Int) -> Int {
  if @merged.has(person) { return 409 }
  if @owners[at] != some(person) { return 404 }
  @owners[at] = none
  200
}

fn Model.merge(edit self, survivor: Int, absorbed: Int) -> Int {
  if survivor == absorbed { return 400 }
  if @merged.has(survivor) or @merged.has(absorbed) { return 409 }
  status = @give(survivor, @held_by(absorbed))
  if status == 200 { @merged.add(absorbed) }
  status
}

fn Model.expect_page(self, person: Int, shown: Reply) {
  if @merged.has(person) {
    expect shown.status() == 308
    return
  }

  evidence = @evidence(person)
  expect json.decode<plain.Range>(shown.json_at("birth_range")) == plain.birth_range(evidence)
  expect ids(shown, "mentions").sorted() == @held_by(person).map(at => at + 1)

  fitting = @held_by(none).filter(at => is_possible(evidence + [@entries[at]]))
  expect ids(shown, "suggestions.items").sorted() == fitting.map(at => at + 1)
}

// ## The server against the model

const people = 3
const entry_count = 10

type Person = Int where 0 <= it < people
type Position = Int where 0 <= it < entry_count
type Action = attach(Person, Position) | detach(Person, Position) | merge(Person, Person) | crash

test "the server agrees with a plain model" (
  entries: [Entry; entry_count],
  firsts: [Position; people],
  actions: [Action; 12],
) {
  set_time_limit(5m)
  with_server(() => {
    rhys = researcher()
    transcribe_all(rhys, entries)
    for _ in 0..people { _ = individual(rhys, []) }

    var model = Model { entries: copy entries[..], owners: entries.map(_ => none) }
    openings = List.filled_by(people, person => Action.attach(person, firsts[person]))
    for action in openings + actions {
      match action {
        :attach(person, at) =>
          expect attach(rhys, person + 1, at + 1).status() == model.attach(person, at)
        :detach(person, at) =>
          expect detach(rhys, person + 1, at + 1).status() == model.detach(person, at)
        :merge(a, b) => expect merge(rhys, a + 1, b + 1).status() == model.merge(a, b)
        :crash => {
          kill()
          start([])
        }
      }

      for person in 0..people {
        model.expect_page(person, rhys.get("/individuals/{person + 1}"))
      }
    }
  })
}

// ## Every route

fn set_up(name: Str) -> Customer {
  (rhys, vera) = (researcher("{name} senior"), volunteer(name))
  census_id = created(rhys.post("/censuses", scenes.census_body(name, "1851-03-30")))
  _ = created(rhys.post("/censuses", scenes.census_body("{name}'s spare", "1861-04-07")))
  folio = page(vera, census_id, name)
  _ = page(vera, census_id, "{name}'s spare")
  burial =
    created(vera.post("/documents", scenes.entry_body("burial", "{name}'s burial", "1860-05-01")))
  found = [folio, burial, burial, folio].map(document_id => mention(vera, document_id, name: name))

  (ann, anne) = (individual(rhys, found[..1]), individual(rhys, found[1..2]))
  _ = attach(rhys, ann, found[2])
  _ = detach(rhys, ann, found[2])
  _ = merge(rhys, ann, anne)
  _ = individual(rhys, [])
  _ = vera.delete("/mentions/{mention(vera, burial)}")
  Customer {
    people: [rhys, vera],
    never_changes: [
      ([vera], "select * from attachment"),
      ([vera], "select * from individual"),
      ([vera], "select * from census"),
      ([rhys, vera], "select id, name, role, token_hash::text from account"),
    ],
  }
}

test "no route lets a volunteer group mentions, or a stranger in" {
  set_time_limit(5m)
  access_test.run(
    with_server,
    set_up,
    [:shared("/*"), :untested("/accounts/*")],
    read_rows: test_db.rows,
  )
}

test "no request breaks a rule or gets a 500" (seed: request_search.Seed) {
  set_time_limit(5m)
  admin_routes = ["POST /accounts", "POST /accounts/:id/token"]
  request_search.run(with_server, seed, set_up, except: admin_routes, requests: 100)
}
