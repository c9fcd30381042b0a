// The mentions and requests that tests draw, and how each is given to the server and to the model.
import server/scenarios { Reply, TestClient, kill, start }
import ./comparing { expect_answer, expect_page, expect_rulings, shown_dates, shown_settings }
import ./model { Answer, Generation, Model }
import ./plain { Mention, Night, Ruled, Settings, transcribe_all }
import ./scenes { attach, detach, individual, merge, missed, propose, suggested }

pub const mention_count = 10

pub type SmallAge = Int where 0 <= it <= 5
pub type SmallMargin = Int where 0 <= it <= 3
pub data Drawn { source: plain.Source, age: (SmallAge, SmallMargin)?, name: plain.Name }

fn Drawn.mention(self, generation: Generation) -> Mention {
  age = @age.map(((years, margin)) => plain.Stated { years: generation.years + years, margin })
  Mention { source: @source, age, name: @name }
}

// A ruling's youngest age, and how many more years it allows.
pub data Span { youngest: SmallAge, more: SmallMargin }

fn Span.ruled(self, generation: Generation) -> Ruled {
  youngest = generation.years + @youngest
  Ruled { youngest, oldest: youngest + @more }
}

pub type CensusPick = Int where 0 <= it < 3

// An action picks one of the people so far, going round again if there are too few.
pub type Pick = Int where 0 <= it < 6
pub type Position = Int where 0 <= it < mention_count
pub type Positions = List<Position> where it.size <= 5

pub type Action =
  | create(Positions)
  | attach(Pick, Position)
  | detach(Pick, Position)
  | merge(Pick, Pick)
  | withdraw(Position)
  | rule(Position, Span)
  | lift(Position)
  | weigh(CensusPick, SmallMargin, Bool)
  | correct(CensusPick, Night)
  | crash

fn picked(model: Model, pick: Pick) -> Int { model.people[pick % model.people.size] }

pub fn send(model: Model, by: TestClient, action: Action) -> Reply {
  match action {
    :create(joining) => propose(by, joining.map(at => at + 1))
    :attach(pick, at) => attach(by, picked(model, pick), at + 1)
    :detach(pick, at) => detach(by, picked(model, pick), at + 1)
    :merge(a, b) => merge(by, picked(model, a), picked(model, b))
    :withdraw(at) => by.delete("/mentions/{at + 1}")
    :rule(at, span) => {
      ruled = span.ruled(model.generation)
      scenes.rule(by, at + 1, ruled.youngest, ruled.oldest)
    }
    :lift(at) => scenes.lift(by, at + 1)
    :weigh(pick, margin, rounded_down) => scenes.set_ages(by, pick + 1, margin, rounded_down)
    :correct(pick, night) => scenes.set_date(by, pick + 1, night.date())
    :crash => {
      kill()
      start([])
      by.get("/individuals")
    }
  }
}

// All that it takes from the reply is a new person's id, since a refusal may have used one up.
pub fn apply(edit model: Model, action: Action, reply: Reply) -> Answer {
  match action {
    :create(joining) => model.create(
      if reply.status() == 201 { reply.int_at("id") } else { 0 },
      joining.map(at => Int(at)),
    )
    :attach(pick, at) => model.attach(picked(model, pick), at)
    :detach(pick, at) => model.detach(picked(model, pick), at)
    :merge(a, b) => model.merge(picked(model, a), picked(model, b))
    :withdraw(at) => model.withdraw(at)
    :rule(at, span) => model.rule(at, span.ruled(model.generation))
    :lift(at) => model.rule(at, none)
    :weigh(pick, margin, rounded_down) => model.weigh(pick, Settings { margin, rounded_down })
    :correct(pick, night) => model.correct(pick, night)
    :crash => :status(200)
  }
}

// Sends each action in turn, and expects the server to agree with the model after each.
pub fn run(edit model: Model, by: TestClient, actions: [Action]) {
  for action in actions {
    reply = send(model, by, action)
    answer = apply(edit model, action, reply)
    expect_answer(model, answer, reply)
    for person in model.people { expect_page(model, by, person) }
  }

  for person in model.people.filter(id => not model.merged.has(id)) {
    expect suggested(by, person, limit: 2) == model.suggestions(person)
    expect missed(by, person, limit: 1) == model.near_misses(person)
  }

  expect shown_settings(by) == model.settings and shown_dates(by) == model.dates()
  for at in 0..model.mentions.size {
    if not model.withdrawn.has(at) { expect_rulings(model, by, at) }
  }
}

// Starts a study with three people, who are each offered one mention.
pub fn begin_study(
  by: TestClient,
  generation: Generation,
  drawn: [Drawn],
  firsts: [Position; 3],
) -> Model {
  added = drawn.map(one => one.mention(generation))
  transcribe_all(by, added)
  people = List.filled_by(3, _ => individual(by, []))
  var model = Model { generation, mentions: copy added, owners: added.map(_ => none), people }
  run(edit model, by, List.filled_by(3, pick => Action.attach(pick, firsts[pick])))
  model
}
