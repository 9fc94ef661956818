// These tests break each rule in `State.rules` on purpose. The routes never do, so nothing else
// would notice if a rule were weakened or removed.
import ./samples { payment }

fn sample_state() -> State {
  var state = State {}
  state.flows.insert("flow", payment())
  state
}

// Returns the rule that's broken when this member makes this edit to the sample.
fn broken_rule<E>(user_id: Str, role: Role, make_edit: fn(edit State) fails E) -> Text? {
  before = sample_state()
  var after = copy before, tx = saved_state.fake_tx(user_id, Moment.epoch(), role.rank)
  make_edit(edit after)
  saved_state.run_rules(before, after, edit tx)
  tx.broken_rule.map(rule => "{rule.text()}")
}

test "only staff publish a flow" {
  expect broken_rule("sam", :staff, state => state.flows.insert("new", payment())) is none
  expect broken_rule("rae", :reviewer, state => state.flows.insert("new", payment()))
    == "only staff publish a flow"
}

test "a published flow never changes" {
  rule = "a published flow never changes"
  expect broken_rule("sam", :admin, state => state.flows.remove("flow")) == rule
  expect broken_rule("sam", :admin, state => state.flows.put("flow", Flow {
    ..payment(),
    moves: Map(),
  })) == rule
}
