// Tests of the whole server: against a plain model.
import json { Json }
import tasks
import server/scenarios { Reply, TestClient, kill, start }
import ./plain { Mention, Night, Ruled, Settings, is_possible, transcribe_all }
import ./scenes {
  attach, census, created, detach, ids, individual, is_conflict, mention, merge, missed, page,
  propose, register, researcher, suggested, test_keys, volunteer, with_server,
}

with scenarios
with Keys, keys.KeyChecks = test_keys()

// ## A model of who has which mention, and how its age is weighed

// Mentions are numbered from 0 here, and from 1 by the server. People go by the server's ids.
type Model {
  generation: Generation,
  mentions: List<Mention>,
  owners: List<Int?>,
  withdrawn: Set<Int> = Set(),
  people: List<Int> = [],
  merged: Map<Int, Int> = Map(),  // to whoever absorbed them
  settings: List<Settings> = plain.censuses.map(_ => plain.as_written),
  corrections: Map<Text, Night> = Map(),  // by the census's name
  rulings: List<(Int, Ruled?)> = [],      // each mention that was ruled on or lifted, oldest first
}

fn Model.held_by(self, owner: Int?) -> List<Int> {
  List
    .filled_by(@owners.size, at => at)
    .filter(at => @owners[at] == owner and not @withdrawn.has(at))
}

fn Model.evidence(self, person: Int) -> List<Mention> { @held_by(person).map(at => @mentions[at]) }

fn Model.suggestions(self, person: Int) -> List<Int> {
  plain.suggestions(@evidence(person), @mentions, @held_by(none))
}

fn Model.near_misses(self, person: Int) -> List<(Int, Int)> {
  plain.near_misses(@evidence(person), @mentions, @held_by(none), 5)
}

// A contradiction holds all of the mentions that would have been one person's, and every mention
// as it would have been.
type Answer =
  | status(Int)
  | conflict(Text)
  | contradiction(List<Int>, List<Mention>)
  | would_contradict(List<Int>)

// Each of these returns the answer that the server should give.
fn Model.give(edit self, person: Int, joining: [Int]) -> Answer {
  group = @held_by(person) + joining
  if not is_possible(group.map(at => @mentions[at])) { return :contradiction(group, @mentions) }
  for at in joining { @owners[at] = person }
  :status(200)
}

fn Model.create(edit self, person: Int, joining: [Int]) -> Answer {
  if Set.of(joining).size < joining.size { return :status(400) }
  if joining.any(at => @withdrawn.has(at)) { return :status(404) }
  if joining.any(at => @owners[at] is not none) { return :conflict("already_attached") }
  answer = @give(person, joining)
  if answer is not :status(200) { return answer }
  @people.push(person)
  :status(201)
}

fn Model.attach(edit self, person: Int, at: Int) -> Answer {
  if @merged.has(person) { return :conflict("merged") }
  if @withdrawn.has(at) { return :status(404) }
  if @owners[at] is some(owner) {
    return if owner == person { :status(200) } else { :conflict("already_attached") }
  }

  @give(person, [at])
}

fn Model.detach(edit self, person: Int, at: Int) -> Answer {
  if @merged.has(person) { return :conflict("merged") }
  if @owners[at] != some(person) { return :status(404) }
  @owners[at] = none
  :status(200)
}

fn Model.merge(edit self, survivor: Int, absorbed: Int) -> Answer {
  if survivor == absorbed { return :status(400) }
  if @merged.has(survivor) or @merged.has(absorbed) { return :conflict("merged") }
  answer = @give(survivor, @held_by(absorbed))
  if answer is :status(200) { @merged[absorbed] = survivor }
  answer
}

fn Model.withdraw(edit self, at: Int) -> Answer {
  if @withdrawn.has(at) { return :status(404) }
  if @owners[at] is not none { return :conflict("already_attached") }
  @withdrawn.add(at)
  :status(204)
}

// It's a lift if `ruled` is none.
fn Model.rule(edit self, at: Int, ruled: Ruled?) -> Answer {
  if @withdrawn.has(at) { return :status(404) }
  if ruled is none and @mentions[at].ruled is none { return :conflict("no_ruling") }
  var after = copy self
  after.mentions[at].ruled = ruled
  if @owners[at] is some(owner) and not is_possible(after.evidence(owner)) {
    return :contradiction(@held_by(owner), after.mentions)
  }

  @mentions = after.mentions
  @rulings.push((at, ruled))
  :status(201)
}

fn Model.weigh(edit self, pick: Int, settings: Settings) -> Answer {
  var after = copy self
  for edit seen in after.mentions {
    if seen.source.census == plain.censuses[pick] { seen.settings = settings }
  }

  after.settings[pick] = settings
  @change_census(after)
}

fn Model.correct(edit self, pick: Int, night: Night) -> Answer {
  var after = copy self
  for edit seen in after.mentions {
    if seen.source.census == plain.censuses[pick] { seen.corrected_to = night }
  }

  after.corrections[plain.censuses[pick]] = night
  @change_census(after)
}

fn Model.change_census(edit self, take after: Model) -> Answer {
  ruled_out = @people.filter(person => not is_possible(after.evidence(person)))
  if not ruled_out.is_empty() { return :would_contradict(ruled_out.sorted()) }
  self = after
  :status(200)
}

fn Model.last_survivor(self, person: Int) -> Int {
  @last_survivor(@merged.get(person) else return person)
}

// ## Comparing replies with it

data ShownDocument { kind: Text, title: Text, date: Text }
data Side { id: Int, birth_range: plain.Range, document: ShownDocument }
data NamedClash { reason: Text, mentions: [Side; 2] }
data Refusal is Json { clash_count: Int, clashes: List<NamedClash> }

fn Model.side(self, at: Int) -> Side {
  (source, date) = (@mentions[at].source, @mentions[at].date())
  Side {
    id: at + 1,
    birth_range: plain.birth_range([@mentions[at]]),
    document: ShownDocument { kind: source.kind, title: source.name, date },
  }
}

// No group here has more than 50 pairs, so each that clashes has to be listed.
fn Model.expect_clashes(self, group: [Int], refusal: Refusal) {
  var named = List<(Int, Int)>()
  for clash in refusal.clashes {
    (a, b) = (clash.mentions[0].id - 1, clash.mentions[1].id - 1)
    expect clash.mentions == [@side(a), @side(b)]
    expect plain.broken_rules([@mentions[a], @mentions[b]]).has(clash.reason)
    named.push((min(a, b), max(a, b)))
  }

  clashing = group.flat_map(
    a => group.filter(b => a < b and not is_possible([@mentions[a], @mentions[b]])).map(b => (a, b))
  )
  expect named.sorted() == clashing.sorted() and refusal.clash_count == clashing.size
}

fn Model.expect_answer(self, answer: Answer, reply: Reply) {
  match answer {
    :status(status) => expect reply.status() == status
    :conflict(code) => expect is_conflict(reply, code)
    :contradiction(group, tried) => {
      expect is_conflict(reply, "contradiction")
      Model { ..self, mentions: tried }.expect_clashes(group, json.decode<Refusal>(reply.body))
    }
    :would_contradict(_) => expect answer.is_given_by(reply)
  }
}

data ShownMention is Json {
  id: Int,
  name: Text,
  age: Int?,
  age_margin: Int,
  individual_id: Int?,
  birth_range: plain.Range,
  ruling: Ruled?,
  document: ShownDocument,
}

data ShownPerson is Json { id: Int, birth_range: plain.Range, mentions: List<ShownMention> }

fn Model.mention(self, at: Int) -> ShownMention {
  (seen, side) = (@mentions[at], @side(at))
  ShownMention {
    id: side.id,
    name: seen.name.text,
    age: seen.age?.years,
    age_margin: seen.age?.margin else 0,
    individual_id: @owners[at],
    birth_range: side.birth_range,
    ruling: seen.ruled,
    document: side.document,
  }
}

fn Model.expect_page(self, by: TestClient, person: Int) {
  shown = by.get("/individuals/{person}")
  if @merged.has(person) {
    expect shown.status() == 308
      and shown.header("location") == "/individuals/{@last_survivor(person)}"
    return
  }

  evidence = @evidence(person)
  expect json.decode<ShownPerson>(shown.body) == ShownPerson {
    id: person,
    birth_range: plain.birth_range(evidence),
    mentions: @held_by(person).sorted_by(at => @mentions[at].date()).map(at => @mention(at)),
  }

  expect ids(shown, "suggestions.items") == @suggestions(person)
  expect missed(by, person) == @near_misses(person)
}

data ShownCensus { ages: Settings }
data ShownCensuses is Json { items: List<ShownCensus> }

fn shown_settings(by: TestClient) -> List<Settings> {
  json.decode<ShownCensuses>(by.get("/censuses").body).items.map(shown => shown.ages)
}

data Dated { date: Text }
data ShownDates is Json { items: List<Dated> }

// Returns the date of each census, and then of each document.
fn shown_dates(by: TestClient) -> List<Text> {
  ["/censuses", "/documents"].flat_map(
    list => json.decode<ShownDates>(by.get(list).body).items.map(shown => copy shown.date)
  )
}

fn Model.dates(self) -> List<Text> {
  first_pages =
    plain.censuses.filter_map(name => plain.Source.all.first_where(source => source.census == name))
  (first_pages + plain.Source.all).map(
    source => @corrections.get(source.census)?.date() else source.date()
  )
}

data ShownEntry { youngest: Int?, oldest: Int? }
data ShownEntries is Json { items: List<ShownEntry> }

fn Model.expect_rulings(self, by: TestClient, at: Int) {
  made = @rulings.filter(((ruled_on, _)) => ruled_on == at)
  expect json.decode<ShownEntries>(by.get("/mentions/{at + 1}/rulings").body).items
    == made.map(((_, ruled)) => ShownEntry { youngest: ruled?.youngest, oldest: ruled?.oldest })
}

// ## The server against the model

const mention_count = 10

type SmallAge = Int where 0 <= it <= 5
type SmallMargin = Int where 0 <= it <= 3
data Drawn { source: plain.Source, age: (SmallAge, SmallMargin)?, name: plain.Name }

// What's added to each age that's drawn. Only a teenager's may have been rounded down.
table Generation | years: Int {
  infants        | 0
  teenagers      | 14
}

fn Drawn.mention(self, generation: Generation) -> Mention {
  age = @age.map(((years, margin)) => plain.Stated { years: generation.years + years, margin })
  Mention { source: @source, age, name: @name }
}

// A ruling's youngest age, and how many more years it allows.
data Span { youngest: SmallAge, more: SmallMargin }

fn Span.ruled(self, generation: Generation) -> Ruled {
  youngest = generation.years + @youngest
  Ruled { youngest, oldest: youngest + @more }
}

type CensusPick = Int where 0 <= it < 3

// An action picks one of the people so far, going round again if there are too few.
type Pick = Int where 0 <= it < 6
type Position = Int where 0 <= it < mention_count
type Positions = List<Position> where it.size <= 5

type Action =
  | create(Positions)
  | attach(Pick, Position)
  | detach(Pick, Position)
  | merge(Pick, Pick)
  | withdraw(Position)
  | rule(Position, Span)
  | lift(Position)
  | weigh(CensusPick, SmallMargin, Bool)
  | correct(CensusPick, Night)
  | crash

fn Model.person(self, pick: Pick) -> Int { @people[pick % @people.size] }

fn Model.send(self, by: TestClient, action: Action) -> Reply {
  match action {
    :create(joining) => propose(by, joining.map(at => at + 1))
    :attach(pick, at) => attach(by, @person(pick), at + 1)
    :detach(pick, at) => detach(by, @person(pick), at + 1)
    :merge(a, b) => merge(by, @person(a), @person(b))
    :withdraw(at) => by.delete("/mentions/{at + 1}")
    :rule(at, span) => {
      ruled = span.ruled(@generation)
      scenes.rule(by, at + 1, ruled.youngest, ruled.oldest)
    }
    :lift(at) => scenes.lift(by, at + 1)
    :weigh(pick, margin, rounded_down) => scenes.set_ages(by, pick + 1, margin, rounded_down)
    :correct(pick, night) => scenes.set_date(by, pick + 1, night.date())
    :crash => {
      kill()
      start([])
      by.get("/individuals")
    }
  }
}

// All that it takes from the reply is a new person's id, since a refusal may have used one up.
fn Model.apply(edit self, action: Action, reply: Reply) -> Answer {
  match action {
    :create(joining) => @create(
      if reply.status() == 201 { reply.int_at("id") } else { 0 },
      joining.map(at => Int(at)),
    )
    :attach(pick, at) => @attach(@person(pick), at)
    :detach(pick, at) => @detach(@person(pick), at)
    :merge(a, b) => @merge(@person(a), @person(b))
    :withdraw(at) => @withdraw(at)
    :rule(at, span) => @rule(at, span.ruled(@generation))
    :lift(at) => @rule(at, none)
    :weigh(pick, margin, rounded_down) => @weigh(pick, Settings { margin, rounded_down })
    :correct(pick, night) => @correct(pick, night)
    :crash => :status(200)
  }
}

fn Model.run(edit self, by: TestClient, actions: [Action]) {
  for action in actions {
    reply = @send(by, action)
    answer = @apply(action, reply)
    @expect_answer(answer, reply)
    for person in @people { @expect_page(by, person) }
  }

  for person in @people.filter(id => not @merged.has(id)) {
    expect suggested(by, person, limit: 2) == @suggestions(person)
    expect missed(by, person, limit: 1) == @near_misses(person)
  }

  expect shown_settings(by) == @settings and shown_dates(by) == @dates()
  for at in 0..@mentions.size {
    if not @withdrawn.has(at) { @expect_rulings(by, at) }
  }
}

// Starts a study with three people, who are each offered one mention.
fn Model.new(
  by: TestClient,
  generation: Generation,
  drawn: [Drawn],
  firsts: [Position; 3],
) -> Model {
  added = drawn.map(one => one.mention(generation))
  transcribe_all(by, added)
  people = List.filled_by(3, _ => individual(by, []))
  var model = Model { generation, mentions: copy added, owners: added.map(_ => none), people }
  model.run(by, List.filled_by(3, pick => Action.attach(pick, firsts[pick])))
  model
}

test "the server agrees with a plain model" (
  generation: Generation,
  drawn: [Drawn; mention_count],
  firsts: [Position; 3],
  actions: [Action; 30],
) {
  set_time_limit(5m)
  with_server(() => {
    rhys = researcher()
    var model = Model(rhys, generation, drawn, firsts)
    model.run(rhys, actions)
  })
}

// Drawn mentions are seldom one person's, so these people each have a census and one other record.
// The first two have ages that only just fit, and the others were buried.
test "a census's date is refused exactly when the plain model rules someone out" {
  set_time_limit(5m)
  with_server(() => {
    rhys = researcher()
    pairs: List<(plain.Source, (SmallAge, SmallMargin)?)> = [
      (:first_page, (3, 0)),
      (:early_baptism, (0, 0)),
      (:second_page, (1, 0)),
      (:next_census, (2, 0)),
      (:rival_census, none),
      (:early_burial, none),
      (:next_census, none),
      (:late_burial, none),
    ]

    drawn = pairs.map(((source, age)) => Drawn { source, age, name: :ann })
    var model = Model(rhys, :infants, drawn, [0, 2, 4])
    model.run(rhys, [:attach(0, 1), :attach(1, 3), :attach(2, 5), :create([6, 7])])
    expect model.held_by(none).is_empty()

    pick = CensusPick(each(0..3))
    model.run(rhys, Night.all.map(night => Action.correct(pick, night)))
  })
}

// ## Several researchers at once

fn Answer.is_given_by(self, reply: Reply) -> Bool {
  match self {
    :status(status) => reply.status() == status
    :conflict(code) => is_conflict(reply, code)
    :contradiction(_, _) => is_conflict(reply, "contradiction")
    :would_contradict(people) => is_conflict(reply, "would_contradict")
      and reply.int_at("individual_count") == people.size
      and reply.json_at("individual_ids") == json.encode(people)
  }
}

data ShownMentions is Json { items: List<ShownMention> }

// Racers pick only the first three people and five mentions, so that they often meet.
type Contested = Int where 0 <= it < 5
type Founder = Int where 0 <= it < 3

type Racing =
  | create(Contested, Contested)
  | attach(Founder, Contested)
  | detach(Founder, Contested)
  | merge(Founder, Founder)
  | withdraw(Contested)
  | rule(Contested, Span)
  | lift(Contested)
  | weigh(CensusPick, SmallMargin, Bool)
  | correct(CensusPick, Night)

fn Racing.action(self) -> Action {
  match self {
    :create(a, b) => :create([a, b])
    :attach(pick, at) => :attach(pick, at)
    :detach(pick, at) => :detach(pick, at)
    :merge(a, b) => :merge(a, b)
    :withdraw(at) => :withdraw(at)
    :rule(at, span) => :rule(at, span)
    :lift(at) => :lift(at)
    :weigh(pick, margin, rounded_down) => :weigh(pick, margin, rounded_down)
    :correct(pick, night) => :correct(pick, night)
  }
}

const orders_of_three: [[Int; 3]] = [
  [0, 1, 2],
  [0, 2, 1],
  [1, 0, 2],
  [1, 2, 0],
  [2, 0, 1],
  [2, 1, 0],
]

// Sends each round at once, and expects some order of it to explain the replies and what's saved.
fn Model.race(edit self, by: TestClient, rounds: [[Racing; 3]]) {
  for round in rounds {
    actions = round.map(racing => racing.action())
    before = copy self
    replies = tasks.map_index(3, i => before.send(by, actions[i]))
    stored = json.decode<ShownMentions>(by.get("/mentions").body).items
    (settings, dates) = (shown_settings(by), shown_dates(by))

    explanations = orders_of_three.filter_map(order => {
      var after = copy before
      for i in order {
        if not after.apply(actions[i], replies[i]).is_given_by(replies[i]) { return none }
      }

      if after.settings != settings or after.dates() != dates { return none }
      kept = List.filled_by(@mentions.size, at => at).filter(at => not after.withdrawn.has(at))
      if kept.map(at => after.mention(at)) == stored { some(after) } else { none }
    })

    expect not explanations.is_empty()
    self = explanations[0]
    for person in @people { @expect_page(by, person) }
  }
}

test "requests that race end as they would have one at a time" (
  generation: Generation,
  drawn: [Drawn; 5],
  firsts: [Contested; 3],
  rounds: [[Racing; 3]; 7],
) {
  set_time_limit(5m)
  with_server(() => {
    rhys = researcher()
    var model = Model(rhys, generation, drawn, [firsts[0], firsts[1], firsts[2]])
    model.race(rhys, rounds)
  })
}

// Drawn mentions seldom come to rely on a weighed age, so these do from the start. The first three
// are one person's, by rounding down and a ruling, and the other two fit them or nearly do.
test "rulings, settings and groupings that race never leave anyone without a birth year" (
  rounds: [[Racing; 3]; 5],
) {
  set_time_limit(5m)
  with_server(() => {
    rhys = researcher()
    drawn = [
      (plain.Source.first_page, 1),
      (:early_baptism, 1),
      (:late_burial, 1),
      (:rival_census, 1),
      (:next_census, 4),
    ].map(((source, age)) => Drawn { source, age: (SmallAge(age), 0), name: :ann })
    var model = Model(rhys, :teenagers, drawn, [0, 3, 4])
    model.run(rhys, [
      :weigh(0, 0, true),
      :rule(2, Span { youngest: 5, more: 0 }),
      :attach(0, 1),
      :attach(0, 2),
    ])
    expect model.held_by(model.people[0]) == [0, 1, 2]
    model.race(rhys, rounds)
  })
}
