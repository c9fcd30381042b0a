// Tests of the whole server: against a plain model, and with requests that nobody thought of.
import server/access_test { Customer }
import server/request_search
import server/scenarios { Reply, TestClient, kill, start }
import server/test_db
import ./scenes {
  attach, census, created, detach, entry, ids, individual, mention, merge, page, researcher,
  test_keys, volunteer, with_server,
}

with scenarios
with Keys, keys.KeyChecks = test_keys()

// ## A model, written from the spec's words

// They're close together, so that mentions often clash and often only just fit. The two pages of
// 1851 are one census.
table Source    | kind: Str | year: Int | day: Str {
  early_baptism | "baptism" | 1848      | "12-31"
  late_baptism  | "baptism" | 1851      | "03-31"
  first_page    | "census"  | 1851      | "03-30"
  second_page   | "census"  | 1851      | "03-30"
  next_census   | "census"  | 1852      | "01-01"
  early_burial  | "burial"  | 1851      | "03-30"
  late_burial   | "burial"  | 1853      | "06-01"
}

fn Source.date(self) -> Text { "{@year}-{@day}" }

type SmallAge = Int where 0 <= it <= 5
data Entry { source: Source, age: SmallAge?, is_rough: Bool }

fn Entry.margin(self) -> Int {
  if @is_rough and @age is not none { 1 } else { 0 }
}

fn Entry.allows(self, born: Int) -> Bool {
  stated = @age else return born <= @source.year
  [@source.year - born, @source.year - born - 1].any(
    age => age >= 0 and (age - stated).abs() <= @margin()
  )
}

// No age in these tests reaches back to this year, so it stands for an open end.
const long_ago = 1840

fn birth_years(group: [Entry]) -> List<Int> {
  List.filled_by(20, i => long_ago + i).filter(year => group.all(seen => seen.allows(year)))
}

fn is_possible(group: [Entry]) -> Bool {
  census_dates = group.filter(seen => seen.source.kind == "census").map(seen => seen.source.date())
  burials = group.filter(seen => seen.source.kind == "burial")
  Set.of(census_dates).size == census_dates.size
    and burials.all(burial => group.all(seen => seen.source.date() <= burial.source.date()))
    and not birth_years(group).is_empty()
}

// Mentions and people are numbered from 0 here, and from 1 by the server.
type Model { entries: List<Entry>, owners: List<Int?>, merged: Set<Int> = Set() }

fn Model.held_by(self, owner: Int?) -> List<Int> {
  List.filled_by(@owners.size, at => at).filter(at => @owners[at] == owner)
}

fn Model.evidence(self, person: Int) -> List<Entry> { @held_by(person).map(at => @entries[at]) }

// Each of these returns the status that the server should give.
fn Model.give(edit self, person: Int, joining: [Int]) -> Int {
  if not is_possible(@evidence(person) + joining.map(at => @entries[at])) { return 409 }
  for at in joining { @owners[at] = person }
  200
}

fn Model.attach(edit self, person: Int, at: Int) -> Int {
  if @merged.has(person) { return 409 }
  if @owners[at] is some(owner) {
    return if owner == person { 200 } else { 409 }
  }

  @give(person, [at])
}

fn Model.detach(edit self, person: Int, at: Int) -> Int {
  if @merged.has(person) { return 409 }
  if @owners[at] != some(person) { return 404 }
  @owners[at] = none
  200
}

fn Model.merge(edit self, survivor: Int, absorbed: Int) -> Int {
  if survivor == absorbed { return 400 }
  if @merged.has(survivor) or @merged.has(absorbed) { return 409 }
  status = @give(survivor, @held_by(absorbed))
  if status == 200 { @merged.add(absorbed) }
  status
}

fn Model.expect_page(self, person: Int, shown: Reply) {
  if @merged.has(person) {
    expect shown.status() == 308
    return
  }

  (evidence, years) = (@evidence(person), birth_years(@evidence(person)))
  earliest = if years[0] == long_ago { "null" } else { "{years[0]}" }
  latest = if evidence.is_empty() { "null" } else { "{years[years.size - 1]}" }
  expect shown.json_at("birth_range") == "\{\"earliest\":{earliest},\"latest\":{latest}}"
  expect ids(shown, "mentions").sorted() == @held_by(person).map(at => at + 1)

  fitting = @held_by(none).filter(at => is_possible(evidence + [@entries[at]]))
  expect ids(shown, "suggestions.items").sorted() == fitting.map(at => at + 1)
}

// ## The server against the model

fn transcribe_all(by: TestClient, entries: [Entry]) {
  censuses = [census(by, Source.first_page.date()), census(by, Source.next_census.date())]
  document_ids = Source.all.map(source => match source {
    :first_page | :second_page => page(by, censuses[0], source.name)
    :next_census => page(by, censuses[1])
    else => entry(by, source.kind, source.date())
  })

  for seen in entries {
    age = seen.age.map(years => "{years}") else "null"
    body = "\{\"name\":\"Ann Quill\",\"age\":{age},\"age_margin\":{seen.margin()}}"
    _ = created(by.post("/documents/{document_ids[Int(seen.source)]}/mentions", body))
  }
}

const people = 3
const entry_count = 10

type Person = Int where 0 <= it < people
type Position = Int where 0 <= it < entry_count
type Action = attach(Person, Position) | detach(Person, Position) | merge(Person, Person) | crash

test "the server agrees with a plain model" (
  entries: [Entry; entry_count],
  firsts: [Position; people],
  actions: [Action; 12],
) {
  set_time_limit(5m)
  with_server(() => {
    rhys = researcher()
    transcribe_all(rhys, entries)
    for _ in 0..people { _ = individual(rhys, []) }

    var model = Model { entries: copy entries[..], owners: entries.map(_ => none) }
    openings = List.filled_by(people, person => Action.attach(person, firsts[person]))
    for action in openings + actions {
      match action {
        :attach(person, at) =>
          expect attach(rhys, person + 1, at + 1).status() == model.attach(person, at)
        :detach(person, at) =>
          expect detach(rhys, person + 1, at + 1).status() == model.detach(person, at)
        :merge(a, b) => expect merge(rhys, a + 1, b + 1).status() == model.merge(a, b)
        :crash => {
          kill()
          start([])
        }
      }

      for person in 0..people {
        model.expect_page(person, rhys.get("/individuals/{person + 1}"))
      }
    }
  })
}

// ## Every route

fn set_up(name: Str) -> Customer {
  (rhys, vera) = (researcher("{name} senior"), volunteer(name))
  census_id = created(rhys.post("/censuses", scenes.census_body(name, "1851-03-30")))
  _ = created(rhys.post("/censuses", scenes.census_body("{name}'s spare", "1861-04-07")))
  folio = page(vera, census_id, name)
  _ = page(vera, census_id, "{name}'s spare")
  burial =
    created(vera.post("/documents", scenes.entry_body("burial", "{name}'s burial", "1860-05-01")))
  found = [folio, burial, burial, folio].map(document_id => mention(vera, document_id, name: name))

  (ann, anne) = (individual(rhys, found[..1]), individual(rhys, found[1..2]))
  _ = attach(rhys, ann, found[2])
  _ = detach(rhys, ann, found[2])
  _ = merge(rhys, ann, anne)
  _ = individual(rhys, [])
  _ = vera.delete("/mentions/{mention(vera, burial)}")
  Customer {
    people: [rhys, vera],
    never_changes: [
      ([vera], "select * from attachment"),
      ([vera], "select * from individual"),
      ([vera], "select * from census"),
      ([rhys, vera], "select id, name, role, token_hash::text from account"),
    ],
  }
}

test "no route lets a volunteer group mentions, or a stranger in" {
  set_time_limit(5m)
  access_test.run(
    with_server,
    set_up,
    [:shared("/*"), :untested("/accounts/*")],
    read_rows: test_db.rows,
  )
}

test "no request breaks a rule or gets a 500" (seed: request_search.Seed) {
  set_time_limit(5m)
  admin_routes = ["POST /accounts", "POST /accounts/:id/token"]
  request_search.run(with_server, seed, set_up, except: admin_routes, requests: 100)
}
