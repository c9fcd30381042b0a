// Tests the whole server against the model, one request at a time.
import server/scenarios
import ./actions {
  Action, CensusPick, Drawn, Position, SmallAge, SmallMargin, begin_study, mention_count, run,
}
import ./model { Generation }
import ./plain { Night }
import ./scenes { researcher, test_keys, with_server }

with scenarios
with Keys, keys.KeyChecks = test_keys()

test "the server agrees with a plain model" (
  generation: Generation,
  drawn: [Drawn; mention_count],
  firsts: [Position; 3],
  actions: [Action; 30],
) {
  set_time_limit(5m)
  with_server(() => {
    rhys = researcher()
    var model = begin_study(rhys, generation, drawn, firsts)
    run(edit model, rhys, actions)
  })
}

// Drawn mentions are seldom one person's, so these people each have a census and one other record.
// The first two have ages that only just fit, and the others were buried.
test "a census's date is refused exactly when the plain model rules someone out" {
  set_time_limit(5m)
  with_server(() => {
    rhys = researcher()
    pairs: List<(plain.Source, (SmallAge, SmallMargin)?)> = [
      (:first_page, (3, 0)),
      (:early_baptism, (0, 0)),
      (:second_page, (1, 0)),
      (:next_census, (2, 0)),
      (:rival_census, none),
      (:early_burial, none),
      (:next_census, none),
      (:late_burial, none),
    ]

    drawn = pairs.map(((source, age)) => Drawn { source, age, name: :ann })
    var model = begin_study(rhys, :infants, drawn, [0, 2, 4])
    run(edit model, rhys, [:attach(0, 1), :attach(1, 3), :attach(2, 5), :create([6, 7])])
    expect model.held_by(none).is_empty()

    pick = CensusPick(each(0..3))
    run(edit model, rhys, Night.all.map(night => Action.correct(pick, night)))
  })
}
