// Tests of the whole server: against a plain model, and with requests that nobody thought of.
import json { Json }
import tasks
import server/access_test { Customer }
import server/request_search
import server/scenarios { Reply, TestClient, kill, start }
import server/test_db
import ./plain { Entry, is_possible, transcribe_all }
import ./scenes {
  attach, census, created, detach, entry, ids, individual, is_conflict, mention, merge, page,
  propose, researcher, suggested, test_keys, volunteer, with_server,
}

with scenarios
with Keys, keys.KeyChecks = test_keys()

// ## A model of who has which mention

// Mentions are numbered from 0 here, and from 1 by the server. People go by the server's ids.
type Model {
  entries: List<Entry>,
  owners: List<Int?>,
  withdrawn: Set<Int> = Set(),
  people: List<Int> = [],
  merged: Map<Int, Int> = Map(),  // to whoever absorbed them
}

fn Model.held_by(self, owner: Int?) -> List<Int> {
  List
    .filled_by(@owners.size, at => at)
    .filter(at => @owners[at] == owner and not @withdrawn.has(at))
}

fn Model.evidence(self, person: Int) -> List<Entry> { @held_by(person).map(at => @entries[at]) }

fn Model.suggestions(self, person: Int) -> List<Int> {
  plain.suggestions(@evidence(person), @entries, @held_by(none))
}

// A contradiction holds all of the mentions that would have been one person's.
type Answer = status(Int) | conflict(Text) | contradiction(List<Int>)

// Each of these returns the answer that the server should give.
fn Model.give(edit self, person: Int, joining: [Int]) -> Answer {
  group = @held_by(person) + joining
  if not is_possible(group.map(at => @entries[at])) { return :contradiction(group) }
  for at in joining { @owners[at] = person }
  :status(200)
}

fn Model.create(edit self, person: Int, joining: [Int]) -> Answer {
  if Set.of(joining).size < joining.size { return :status(400) }
  if joining.any(at => @withdrawn.has(at)) { return :status(404) }
  if joining.any(at => @owners[at] is not none) { return :conflict("already_attached") }
  answer = @give(person, joining)
  if answer is not :status(200) { return answer }
  @people.push(person)
  :status(201)
}

fn Model.attach(edit self, person: Int, at: Int) -> Answer {
  if @merged.has(person) { return :conflict("merged") }
  if @withdrawn.has(at) { return :status(404) }
  if @owners[at] is some(owner) {
    return if owner == person { :status(200) } else { :conflict("already_attached") }
  }

  @give(person, [at])
}

fn Model.detach(edit self, person: Int, at: Int) -> Answer {
  if @merged.has(person) { return :conflict("merged") }
  if @owners[at] != some(person) { return :status(404) }
  @owners[at] = none
  :status(200)
}

fn Model.merge(edit self, survivor: Int, absorbed: Int) -> Answer {
  if survivor == absorbed { return :status(400) }
  if @merged.has(survivor) or @merged.has(absorbed) { return :conflict("merged") }
  answer = @give(survivor, @held_by(absorbed))
  if answer is :status(200) { @merged[absorbed] = survivor }
  answer
}

fn Model.withdraw(edit self, at: Int) -> Answer {
  if @withdrawn.has(at) { return :status(404) }
  if @owners[at] is not none { return :conflict("already_attached") }
  @withdrawn.add(at)
  :status(204)
}

fn Model.last_survivor(self, person: Int) -> Int {
  @last_survivor(@merged.get(person) else return person)
}

// ## Comparing replies with it

data ShownDocument { kind: Text, title: Text, date: Text }
data Side { id: Int, birth_range: plain.Range, document: ShownDocument }
data NamedClash { reason: Text, mentions: [Side; 2] }
data Refusal is Json { clash_count: Int, clashes: List<NamedClash> }

fn Model.side(self, at: Int) -> Side {
  source = @entries[at].source
  Side {
    id: at + 1,
    birth_range: plain.birth_range([@entries[at]]),
    document: ShownDocument { kind: source.kind, title: source.name, date: source.date() },
  }
}

// No group here has more than 50 pairs, so each that clashes has to be listed.
fn Model.expect_clashes(self, group: [Int], refusal: Refusal) {
  var named = List<(Int, Int)>()
  for clash in refusal.clashes {
    (a, b) = (clash.mentions[0].id - 1, clash.mentions[1].id - 1)
    expect clash.mentions == [@side(a), @side(b)]
    expect plain.broken_rules([@entries[a], @entries[b]]).has(clash.reason)
    named.push((min(a, b), max(a, b)))
  }

  clashing = group.flat_map(
    a => group.filter(b => a < b and not is_possible([@entries[a], @entries[b]])).map(b => (a, b))
  )
  expect named.sorted() == clashing.sorted() and refusal.clash_count == clashing.size
}

fn Model.expect_answer(self, answer: Answer, reply: Reply) {
  match answer {
    :status(status) => expect reply.status() == status
    :conflict(code) => expect is_conflict(reply, code)
    :contradiction(group) => {
      expect is_conflict(reply, "contradiction")
      @expect_clashes(group, json.decode<Refusal>(reply.body))
    }
  }
}

data ShownMention is Json {
  id: Int,
  name: Text,
  age: Int?,
  age_margin: Int,
  individual_id: Int?,
  birth_range: plain.Range,
  document: ShownDocument,
}

data ShownPerson is Json { id: Int, birth_range: plain.Range, mentions: List<ShownMention> }

fn Model.mention(self, at: Int) -> ShownMention {
  (seen, side) = (@entries[at], @side(at))
  ShownMention {
    id: side.id,
    name: seen.name.text,
    age: seen.age?.years,
    age_margin: seen.age?.margin else 0,
    individual_id: @owners[at],
    birth_range: side.birth_range,
    document: side.document,
  }
}

fn Model.expect_page(self, by: TestClient, person: Int) {
  shown = by.get("/individuals/{person}")
  if @merged.has(person) {
    expect shown.status() == 308
      and shown.header("location") == "/individuals/{@last_survivor(person)}"
    return
  }

  evidence = @evidence(person)
  expect json.decode<ShownPerson>(shown.body) == ShownPerson {
    id: person,
    birth_range: plain.birth_range(evidence),
    mentions: @held_by(person).sorted_by(at => @entries[at].source.date()).map(at => @mention(at)),
  }

  expect ids(shown, "suggestions.items") == @suggestions(person)
}

// ## The server against the model

const entry_count = 10

type SmallAge = Int where 0 <= it <= 5
type SmallMargin = Int where 0 <= it <= 3
data Drawn { source: plain.Source, age: (SmallAge, SmallMargin)?, name: plain.Name }

fn Drawn.entry(self) -> Entry {
  Entry {
    source: @source,
    age: @age.map(((years, margin)) => plain.Stated { years, margin }),
    name: @name,
  }
}

// An action picks one of the people so far, going round again if there are too few.
type Pick = Int where 0 <= it < 6
type Position = Int where 0 <= it < entry_count
type Positions = List<Position> where it.size <= 5

type Action =
  | create(Positions)
  | attach(Pick, Position)
  | detach(Pick, Position)
  | merge(Pick, Pick)
  | withdraw(Position)
  | crash

fn Model.person(self, pick: Pick) -> Int { @people[pick % @people.size] }

fn Model.send(self, by: TestClient, action: Action) -> Reply {
  match action {
    :create(joining) => propose(by, joining.map(at => at + 1))
    :attach(pick, at) => attach(by, @person(pick), at + 1)
    :detach(pick, at) => detach(by, @person(pick), at + 1)
    :merge(a, b) => merge(by, @person(a), @person(b))
    :withdraw(at) => by.delete("/mentions/{at + 1}")
    :crash => {
      kill()
      start([])
      by.get("/individuals")
    }
  }
}

// All that it takes from the reply is a new person's id, since a refusal may have used one up.
fn Model.apply(edit self, action: Action, reply: Reply) -> Answer {
  match action {
    :create(joining) => @create(
      if reply.status() == 201 { reply.int_at("id") } else { 0 },
      joining.map(at => Int(at)),
    )
    :attach(pick, at) => @attach(@person(pick), at)
    :detach(pick, at) => @detach(@person(pick), at)
    :merge(a, b) => @merge(@person(a), @person(b))
    :withdraw(at) => @withdraw(at)
    :crash => :status(200)
  }
}

fn Model.run(edit self, by: TestClient, actions: [Action]) {
  for action in actions {
    reply = @send(by, action)
    answer = @apply(action, reply)
    @expect_answer(answer, reply)
    for person in @people { @expect_page(by, person) }
  }

  for person in @people.filter(id => not @merged.has(id)) {
    expect suggested(by, person, limit: 2) == @suggestions(person)
  }
}

// Starts a study with three people, who are each offered one mention.
fn Model.new(by: TestClient, entries: [Entry], firsts: [Position; 3]) -> Model {
  transcribe_all(by, entries)
  people = List.filled_by(3, _ => individual(by, []))
  var model = Model { entries: copy entries, owners: entries.map(_ => none), people }
  model.run(by, List.filled_by(3, pick => Action.attach(pick, firsts[pick])))
  model
}

test "the server agrees with a plain model" (
  entries: [Drawn; entry_count],
  firsts: [Position; 3],
  actions: [Action; 18],
) {
  set_time_limit(5m)
  with_server(() => {
    rhys = researcher()
    var model = Model(rhys, entries.map(drawn => drawn.entry()), firsts)
    model.run(rhys, actions)
  })
}

// ## Several researchers at once

fn Answer.is_given_by(self, reply: Reply) -> Bool {
  match self {
    :status(status) => reply.status() == status
    :conflict(code) => is_conflict(reply, code)
    :contradiction(_) => is_conflict(reply, "contradiction")
  }
}

data ShownMentions is Json { items: List<ShownMention> }

// Racers pick only the first three people and five mentions, so that they often meet.
type Contested = Int where 0 <= it < 5
type Founder = Int where 0 <= it < 3

type Racing =
  | create(Contested, Contested)
  | attach(Founder, Contested)
  | detach(Founder, Contested)
  | merge(Founder, Founder)
  | withdraw(Contested)

fn Racing.action(self) -> Action {
  match self {
    :create(a, b) => :create([a, b])
    :attach(pick, at) => :attach(pick, at)
    :detach(pick, at) => :detach(pick, at)
    :merge(a, b) => :merge(a, b)
    :withdraw(at) => :withdraw(at)
  }
}

const orders_of_three: [[Int; 3]] = [
  [0, 1, 2],
  [0, 2, 1],
  [1, 0, 2],
  [1, 2, 0],
  [2, 0, 1],
  [2, 1, 0],
]

test "requests that race end as they would have one at a time" (
  entries: [Drawn; 5],
  firsts: [Contested; 3],
  rounds: [[Racing; 3]; 4],
) {
  set_time_limit(5m)
  with_server(() => {
    rhys = researcher()
    var model = Model(rhys, entries.map(drawn => drawn.entry()), [firsts[0], firsts[1], firsts[2]])
    for round in rounds {
      actions = round.map(racing => racing.action())
      before = copy model
      replies = tasks.map_index(3, i => before.send(rhys, actions[i]))
      stored = json.decode<ShownMentions>(rhys.get("/mentions").body).items

      explanations = orders_of_three.filter_map(order => {
        var after = copy before
        for i in order {
          if not after.apply(actions[i], replies[i]).is_given_by(replies[i]) { return none }
        }

        kept = List.filled_by(entries.size, at => at).filter(at => not after.withdrawn.has(at))
        if kept.map(at => after.mention(at)) == stored { some(after) } else { none }
      })

      expect not explanations.is_empty()
      model = explanations[0]
      for person in model.people { model.expect_page(rhys, person) }
    }
  })
}

// ## Every route

fn set_up(name: Str) -> Customer {
  (rhys, vera) = (researcher("{name} senior"), volunteer(name))
  census_id = created(rhys.post("/censuses", scenes.census_body(name, "1851-03-30")))
  _ = created(rhys.post("/censuses", scenes.census_body("{name}'s spare", "1861-04-07")))
  _ = scenes.set_ages(rhys, census_id, 1, true)
  folio = page(vera, census_id, name)
  _ = page(vera, census_id, "{name}'s spare")
  _ = page(rhys, census_id, "{name} senior's spare")
  burial =
    created(vera.post("/documents", scenes.entry_body("burial", "{name}'s burial", "1860-05-01")))
  found = [folio, burial, burial, folio].map(document_id => mention(vera, document_id, name: name))

  (ann, anne) = (individual(rhys, found[..1]), individual(rhys, found[1..2]))
  _ = attach(rhys, ann, found[2])
  _ = detach(rhys, ann, found[2])
  _ = attach(rhys, ann, found[2])
  _ = merge(rhys, ann, anne)

  // A merge only works once, so the tests need some who are still apart.
  apart = List.filled_by(4, _ => individual(rhys, []))
  _ = merge(rhys, apart[0], apart[1])
  _ = vera.delete("/mentions/{mention(vera, burial)}")
  _ = mention(rhys, burial, name: "{name} senior")
  vera_id = vera.get("/mentions/{found[0]}").int_at("added_by")

  // These end up unattached, so the test can copy the request that grouped them.
  pair = [mention(vera, burial, name: name), mention(vera, burial, name: name)]
  hannah = individual(rhys, pair)
  for mention_id in pair { _ = detach(rhys, hannah, mention_id) }

  entries = "/mentions/{found[0]}/rulings"
  _ = scenes.rule(rhys, found[0], 20, 30, name)
  _ = scenes.lift(rhys, found[0])
  _ = scenes.rule(rhys, mention(vera, burial, name: name), 20, 30, name)
  _ = rhys.post(entries, `{"lift":false,"youngest":20,"oldest":40,"reason":"A slip"}`)

  // It can't make up a cursor.
  for list in ["/censuses", "/documents", "/mentions", "/individuals", entries] {
    _ = vera.get("{list}?after={vera.get("{list}?limit=1").text_at("next")}")
  }

  next = vera.get("/individuals/{hannah}?limit=1").text_at("suggestions.next")
  _ = vera.get("/individuals/{hannah}?after={next}")

  // The test needs some near misses to read.
  aged = [30, 33, 34].map(age => mention(vera, burial, age, name))
  near = "/individuals/{individual(rhys, aged[..1])}/near_misses"
  _ = vera.get("{near}?within=9&after={vera.get("{near}?limit=1").text_at("next")}")

  // Its title is free again, so the test can copy the request that added it.
  mistake = scenes.entry_body("baptism", "{name}'s mistake", "1820-09-10")
  _ = vera.delete("/documents/{created(vera.post("/documents", mistake))}")
  Customer {
    people: [rhys, vera],
    staff: [scenes.admin()],
    staff_only: ["/accounts/*"],
    refused: [
      (vera, "POST PUT PATCH DELETE /* except /documents/* /mentions/*"),
      (vera, "POST /mentions/:id/rulings"),
      (scenes.shut_out("{name} junior"), "/* except /healthz"),
    ],
    never_changes: [
      ([vera], "select * from attachment"),
      ([vera], "select * from individual"),
      ([vera], "select * from census"),
      ([vera], "select * from ruling"),
      ([vera], "select * from latest_ruling"),
      ([vera], "select * from document where added_by <> {vera_id}"),
      ([vera], "select * from mention where added_by <> {vera_id}"),
      ([rhys, vera], "select id, name, role, token_hash::text from account"),
    ],
  }
}

test "no route lets a volunteer group mentions, or a stranger in" {
  set_time_limit(5m)
  access_test.run(with_server, set_up, [:shared("/*")], read_rows: test_db.rows)
}

test "no request breaks a rule or gets a 500" (seed: request_search.Seed) {
  set_time_limit(5m)
  admin_routes = ["POST /accounts", "POST /accounts/:id/token"]
  request_search.run(with_server, seed, set_up, except: admin_routes, requests: 100)
}
