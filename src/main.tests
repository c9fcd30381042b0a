// Tests of the whole server: against a plain model, and with requests that nobody thought of.
import json { Json }
import server/access_test { Customer }
import server/request_search
import server/scenarios { Reply, TestClient, kill, start }
import server/test_db
import ./plain { Entry, is_possible, transcribe_all }
import ./scenes {
  attach, census, created, detach, entry, ids, individual, is_conflict, mention, merge, page,
  researcher, test_keys, volunteer, with_server,
}

with scenarios
with Keys, keys.KeyChecks = test_keys()

// ## A model of who has which mention

// Mentions and people are numbered from 0 here, and from 1 by the server.
type Model { entries: List<Entry>, owners: List<Int?>, merged: Set<Int> = Set() }

fn Model.held_by(self, owner: Int?) -> List<Int> {
  List.filled_by(@owners.size, at => at).filter(at => @owners[at] == owner)
}

fn Model.evidence(self, person: Int) -> List<Entry> { @held_by(person).map(at => @entries[at]) }

// A contradiction holds all of the mentions that would have been one person's.
type Answer = status(Int) | conflict(Text) | contradiction(List<Int>)

// Each of these returns the answer that the server should give.
fn Model.give(edit self, person: Int, joining: [Int]) -> Answer {
  group = @held_by(person) + joining
  if not is_possible(group.map(at => @entries[at])) { return :contradiction(group) }
  for at in joining { @owners[at] = person }
  :status(200)
}

fn Model.attach(edit self, person: Int, at: Int) -> Answer {
  if @merged.has(person) { return :conflict("merged") }
  if @owners[at] is some(owner) {
    return if owner == person { :status(200) } else { :conflict("already_attached") }
  }

  @give(person, [at])
}

fn Model.detach(edit self, person: Int, at: Int) -> Answer {
  if @merged.has(person) { return :conflict("merged") }
  if @owners[at] != some(person) { return :status(404) }
  @owners[at] = none
  :status(200)
}

fn Model.merge(edit self, survivor: Int, absorbed: Int) -> Answer {
  if survivor == absorbed { return :status(400) }
  if @merged.has(survivor) or @merged.has(absorbed) { return :conflict("merged") }
  answer = @give(survivor, @held_by(absorbed))
  if answer is :status(200) { @merged.add(absorbed) }
  answer
}

// ## Comparing replies with it

data ShownDocument { kind: Text, title: Text, date: Text }
data Side { id: Int, birth_range: plain.Range, document: ShownDocument }
data NamedClash { reason: Text, mentions: [Side; 2] }
data Refusal is Json { clash_count: Int, clashes: List<NamedClash> }

fn Model.side(self, at: Int) -> Side {
  source = @entries[at].source
  Side {
    id: at + 1,
    birth_range: plain.birth_range([@entries[at]]),
    document: ShownDocument { kind: source.kind, title: source.name, date: source.date() },
  }
}

// No group here has more than 50 pairs, so each that clashes has to be listed.
fn Model.expect_clashes(self, group: [Int], refusal: Refusal) {
  var named = List<(Int, Int)>()
  for clash in refusal.clashes {
    (a, b) = (clash.mentions[0].id - 1, clash.mentions[1].id - 1)
    expect clash.mentions == [@side(a), @side(b)]
    expect plain.broken_rules([@entries[a], @entries[b]]).has(clash.reason)
    named.push((min(a, b), max(a, b)))
  }

  clashing = group.flat_map(
    a => group.filter(b => a < b and not is_possible([@entries[a], @entries[b]])).map(b => (a, b))
  )
  expect named.sorted() == clashing.sorted() and refusal.clash_count == clashing.size
}

fn Model.expect_answer(self, answer: Answer, reply: Reply) {
  match answer {
    :status(status) => expect reply.status() == status
    :conflict(code) => expect is_conflict(reply, code)
    :contradiction(group) => {
      expect is_conflict(reply, "contradiction")
      @expect_clashes(group, json.decode<Refusal>(reply.body))
    }
  }
}

fn Model.expect_page(self, person: Int, shown: Reply) {
  if @merged.has(person) {
    expect shown.status() == 308
    return
  }

  evidence = @evidence(person)
  expect json.decode<plain.Range>(shown.json_at("birth_range")) == plain.birth_range(evidence)
  expect ids(shown, "mentions").sorted() == @held_by(person).map(at => at + 1)

  fitting = @held_by(none).filter(at => is_possible(evidence + [@entries[at]]))
  expect ids(shown, "suggestions.items").sorted() == fitting.map(at => at + 1)
}

// ## The server against the model

const people = 3
const entry_count = 10

type Person = Int where 0 <= it < people
type Position = Int where 0 <= it < entry_count
type Action = attach(Person, Position) | detach(Person, Position) | merge(Person, Person) | crash

test "the server agrees with a plain model" (
  entries: [Entry; entry_count],
  firsts: [Position; people],
  actions: [Action; 12],
) {
  set_time_limit(5m)
  with_server(() => {
    rhys = researcher()
    transcribe_all(rhys, entries)
    for _ in 0..people { _ = individual(rhys, []) }

    var model = Model { entries: copy entries[..], owners: entries.map(_ => none) }
    openings = List.filled_by(people, person => Action.attach(person, firsts[person]))
    for action in openings + actions {
      (answer, reply) = match action {
        :attach(person, at) => (model.attach(person, at), attach(rhys, person + 1, at + 1))
        :detach(person, at) => (model.detach(person, at), detach(rhys, person + 1, at + 1))
        :merge(a, b) => (model.merge(a, b), merge(rhys, a + 1, b + 1))
        :crash => {
          kill()
          start([])
          (Answer.status(200), rhys.get("/individuals"))
        }
      }

      model.expect_answer(answer, reply)
      for person in 0..people {
        model.expect_page(person, rhys.get("/individuals/{person + 1}"))
      }
    }
  })
}

// ## Every route

fn set_up(name: Str) -> Customer {
  (rhys, vera) = (researcher("{name} senior"), volunteer(name))
  census_id = created(rhys.post("/censuses", scenes.census_body(name, "1851-03-30")))
  _ = created(rhys.post("/censuses", scenes.census_body("{name}'s spare", "1861-04-07")))
  folio = page(vera, census_id, name)
  _ = page(vera, census_id, "{name}'s spare")
  burial =
    created(vera.post("/documents", scenes.entry_body("burial", "{name}'s burial", "1860-05-01")))
  found = [folio, burial, burial, folio].map(document_id => mention(vera, document_id, name: name))

  (ann, anne) = (individual(rhys, found[..1]), individual(rhys, found[1..2]))
  _ = attach(rhys, ann, found[2])
  _ = detach(rhys, ann, found[2])
  _ = merge(rhys, ann, anne)
  _ = individual(rhys, [])
  _ = vera.delete("/mentions/{mention(vera, burial)}")
  Customer {
    people: [rhys, vera],
    never_changes: [
      ([vera], "select * from attachment"),
      ([vera], "select * from individual"),
      ([vera], "select * from census"),
      ([rhys, vera], "select id, name, role, token_hash::text from account"),
    ],
  }
}

test "no route lets a volunteer group mentions, or a stranger in" {
  set_time_limit(5m)
  access_test.run(
    with_server,
    set_up,
    [:shared("/*"), :untested("/accounts/*")],
    read_rows: test_db.rows,
  )
}

test "no request breaks a rule or gets a 500" (seed: request_search.Seed) {
  set_time_limit(5m)
  admin_routes = ["POST /accounts", "POST /accounts/:id/token"]
  request_search.run(with_server, seed, set_up, except: admin_routes, requests: 100)
}
