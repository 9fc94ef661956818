// These tests break each rule in `State.rules` on purpose. The routes never do, so nothing else
// would notice if a rule were weakened or removed.
import ./samples { payment }

fn new_attempt() -> SavedAttempt {
  SavedAttempt {
    flow_id: "flow",
    number: 1,
    started_at: Moment.epoch(),
    attempt: Attempt.start(payment(), 0),
  }
}

fn answered_attempt() -> SavedAttempt {
  var saved = new_attempt()
  _ = saved.attempt.answer(payment(), "created")
  saved
}

fn put_current(edit state: State, shop_id: Str, id: Str, saved: SavedAttempt) {
  state.attempts.put(id, Private(shop_id, saved))
  state.current.put(("flow", shop_id), id)
}

// Ann has made two attempts.
fn sample_state() -> State {
  var state = State {}
  state.flows.insert("flow", payment())
  for id in ["first", "second"] { put_current(edit state, "ann", id, new_attempt()) }
  state
}

// Returns the rule that's broken when this member makes this edit to `start`, or else to the
// sample.
fn broken_rule<E>(
  user_id: Str,
  role: Role,
  make_edit: fn(edit State) fails E,
  start: State? = none,
) -> Text? {
  before = start else sample_state()
  var after = copy before, tx = saved_state.fake_tx(user_id, Moment.epoch(), role.rank)
  make_edit(edit after)
  saved_state.run_rules(before, after, edit tx)
  tx.broken_rule.map(rule => "{rule.text()}")
}

test "only staff publish a flow" {
  expect broken_rule("sam", :staff, state => state.flows.insert("new", payment())) is none
  expect broken_rule("rae", :reviewer, state => state.flows.insert("new", payment()))
    == "only staff publish a flow"
}

test "a published flow never changes" {
  rule = "a published flow never changes"
  expect broken_rule("sam", :admin, state => state.flows.remove("flow")) == rule
  expect broken_rule("sam", :admin, state => state.flows.put("flow", Flow {
    ..payment(),
    moves: Map(),
  })) == rule
}

test "a shop changes only its own current attempts" {
  rule = "a shop changes only its own current attempts"
  answered = Private("ann", answered_attempt())
  expect broken_rule("ann", :developer, state => state.attempts.put("second", answered)) is none
  expect broken_rule("ann", :developer, state => state.attempts.put("first", answered)) == rule
  expect broken_rule("ann", :developer, state => state.attempts.remove("first")) == rule
  expect broken_rule("sam", :admin, state => state.attempts.put("second", answered)) == rule
  expect broken_rule("bo", :developer, it => put_current(edit it, "bo", "second", new_attempt()))
    == rule
}

test "only a new attempt, with nothing covered, becomes current" {
  rule = "only a new attempt, with nothing covered, becomes current"
  (fresh, answered) = (new_attempt(), answered_attempt())
  expect broken_rule("ann", :developer, it => put_current(edit it, "ann", "new", fresh)) is none
  expect broken_rule("ann", :developer, it => put_current(edit it, "ann", "new", answered)) == rule
  expect broken_rule("ann", :developer, it => it.current.put(("flow", "ann"), "first")) == rule
}

// What Ann's second attempt would find if she got its waiting notice wrong.
fn real_failure() -> Failure {
  var saved = new_attempt()
  saved.attempt.answer(payment(), "paid") else panic("the order is still new")
}

fn put_failure(edit state: State, failure: Failure) {
  key = failure_key("second", payment().last_transition(real_failure().events))
  state.failures.put(key, Private("ann", failure))
}

test "a failure is a wrong answer to the notices just sent" {
  real = real_failure()
  expect broken_rule("ann", :developer, it => put_failure(edit it, real)) is none

  made_up = each(
    Failure { ..real, reported: "created" },
    Failure { ..real, order_number: 2 },
    Failure { ..real, events: real.events + real.events },
  )
  expect broken_rule("ann", :developer, it => put_failure(edit it, made_up))
    == "a failure is a wrong answer to the notices just sent"
}

test "a failure gives way only to a shorter one" {
  real = real_failure()
  var longer = sample_state(), as_short = sample_state()
  put_failure(edit longer, Failure { ..real, events: real.events + real.events })
  put_failure(edit as_short, Failure { ..real, reported: "refunded" })
  expect broken_rule("ann", :developer, it => put_failure(edit it, real), longer) is none
  expect broken_rule("ann", :developer, it => put_failure(edit it, real), as_short)
    == "a failure gives way only to a shorter one"
}
