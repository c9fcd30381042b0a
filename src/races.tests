// Tests the whole server against the model, with several researchers at once.
import keys
import tasks
import server/scenarios { TestClient }
import ./actions {
  Action, CensusPick, Drawn, SmallAge, SmallMargin, Span, apply, begin_study, run, send,
}
import ./comparing { as_shown, expect_page, is_answer, shown_dates, shown_mentions, shown_settings }
import ./model { Generation, Model }
import ./plain { Night }
import ./scenes { researcher, test_keys, with_server }

with scenarios
with Keys, keys.KeyChecks = test_keys()

// Racers pick only the first three people and five mentions, so that they often meet.
type Contested = Int where 0 <= it < 5
type Founder = Int where 0 <= it < 3

type Racing =
  | create(Contested, Contested)
  | attach(Founder, Contested)
  | detach(Founder, Contested)
  | merge(Founder, Founder)
  | withdraw(Contested)
  | rule(Contested, Span)
  | lift(Contested)
  | weigh(CensusPick, SmallMargin, Bool)
  | correct(CensusPick, Night)

fn Racing.action(self) -> Action {
  match self {
    :create(a, b) => :create([a, b])
    :attach(pick, at) => :attach(pick, at)
    :detach(pick, at) => :detach(pick, at)
    :merge(a, b) => :merge(a, b)
    :withdraw(at) => :withdraw(at)
    :rule(at, span) => :rule(at, span)
    :lift(at) => :lift(at)
    :weigh(pick, margin, rounded_down) => :weigh(pick, margin, rounded_down)
    :correct(pick, night) => :correct(pick, night)
  }
}

const orders_of_three: [[Int; 3]] = [
  [0, 1, 2],
  [0, 2, 1],
  [1, 0, 2],
  [1, 2, 0],
  [2, 0, 1],
  [2, 1, 0],
]

// Sends each round at once, and expects some order of it to explain the replies and what's saved.
fn race(edit model: Model, by: TestClient, rounds: [[Racing; 3]]) {
  for round in rounds {
    actions = round.map(racing => racing.action())
    before = copy model
    replies = tasks.map_index(3, i => send(before, by, actions[i]))
    stored = shown_mentions(by)
    (settings, dates) = (shown_settings(by), shown_dates(by))

    explanations = orders_of_three.filter_map(order => {
      var after = copy before
      for i in order {
        if not is_answer(replies[i], apply(edit after, actions[i], replies[i])) { return none }
      }

      if after.settings != settings or after.dates() != dates { return none }
      kept = List.filled_by(model.mentions.size, at => at).filter(at => not after.withdrawn.has(at))
      if kept.map(at => as_shown(after, at)) == stored { some(after) } else { none }
    })

    expect not explanations.is_empty()
    model = explanations[0]
    for person in model.people { expect_page(model, by, person) }
  }
}

test "requests that race end as they would have one at a time" (
  generation: Generation,
  drawn: [Drawn; 5],
  firsts: [Contested; 3],
  rounds: [[Racing; 3]; 7],
) {
  set_time_limit(5m)
  with_server(() => {
    rhys = researcher()
    var model = begin_study(rhys, generation, drawn, [firsts[0], firsts[1], firsts[2]])
    race(edit model, rhys, rounds)
  })
}

// Drawn mentions seldom come to rely on a weighed age, so these do from the start. The first three
// are one person's, by rounding down and a ruling, and the other two fit them or nearly do.
test "rulings, settings and groupings that race never leave anyone without a birth year" (
  rounds: [[Racing; 3]; 5],
) {
  set_time_limit(5m)
  with_server(() => {
    rhys = researcher()
    drawn = [
      (plain.Source.first_page, 1),
      (:early_baptism, 1),
      (:late_burial, 1),
      (:rival_census, 1),
      (:next_census, 4),
    ].map(((source, age)) => Drawn { source, age: (SmallAge(age), 0), name: :ann })
    var model = begin_study(rhys, :teenagers, drawn, [0, 3, 4])
    run(edit model, rhys, [
      :weigh(0, 0, true),
      :rule(2, Span { youngest: 5, more: 0 }),
      :attach(0, 1),
      :attach(0, 2),
    ])
    expect model.held_by(model.people[0]) == [0, 1, 2]
    race(edit model, rhys, rounds)
  })
}
