// These tests break each rule in `State.rules` on purpose. The routes never do, so nothing else
// would notice if a rule were weakened or removed.
import ./game/season { Terms }

fn add_season(edit state: State, id: Str) {
  state.seasons.put(id, Season { instructor: "ida", name: "Spring", terms: Terms {} })
}

// Ida runs the season "spring".
fn spring() -> State {
  var state = State {}
  add_season(edit state, "spring")
  state
}

fn State.allows(self, user_id: Str, make_edit: fn(edit State)) -> Bool {
  var after = copy self, tx = saved_state.fake_tx(user_id, Moment.epoch())
  make_edit(edit after)
  saved_state.run_rules(self, after, edit tx)
  tx.broken_rule is none
}

test "only its instructor changes a season" {
  expect spring().allows("ida", state => add_season(edit state, "fall"))
  expect not spring().allows("ann", state => add_season(edit state, "fall"))
  expect not spring().allows("ann", state => state.seasons.remove("spring"))
}

test "an instructor has at most 1,000 seasons" {
  expect spring().allows("ida", state => for i in 1..1_000 { add_season(edit state, "{i}") })
  expect not spring().allows("ida", state => for i in 0..1_000 { add_season(edit state, "{i}") })
}
