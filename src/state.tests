// These tests break each rule in `State.rules` on purpose. The routes never do, so nothing else
// would notice if a rule were weakened or removed.
import ./flow { Name, Scenario }
import ./samples { decline_loop_flow, events_named, scenario }
import ./sequences { Sequence }

fn new_attempt() -> SavedAttempt {
  SavedAttempt {
    flow_id: "flow",
    number: 1,
    started_at: Moment.epoch(),
    attempt: Attempt.start(decline_loop_flow(), [], 0),
  }
}

// The right answer to each of the first four notices is "created".
fn answered_with(answers: [Name]) -> SavedAttempt {
  var saved = new_attempt()
  for reported in answers { _ = saved.attempt.answer(decline_loop_flow(), [], reported) }
  saved
}

fn answered_attempt() -> SavedAttempt { answered_with(["created"]) }

fn put_current(edit state: State, shop_id: Str, id: Str, saved: SavedAttempt) {
  state.attempts.put(id, Private(shop_id, saved))
  state.current.put(("flow", shop_id), id)
}

// Ann is admitted, and has made two attempts.
fn sample_state() -> State {
  var state = State {}
  state.flows.insert("flow", decline_loop_flow())
  state.admitted.insert("ann", ())
  for id in ["first", "second"] { put_current(edit state, "ann", id, new_attempt()) }
  state
}

// Returns the rule that's broken when this member makes this edit to `start`, or else to the
// sample.
fn broken_rule<E>(
  user_id: Str,
  role: Role,
  make_edit: fn(edit State) fails E,
  start: State? = none,
) -> Text? {
  before = start else sample_state()
  var after = copy before, tx = saved_state.fake_tx(user_id, Moment.epoch(), role.rank)
  make_edit(edit after)
  saved_state.run_rules(before, after, edit tx)
  tx.broken_rule.map(rule => "{rule.text()}")
}

test "only staff publish a flow" {
  expect broken_rule("sam", :staff, state => state.flows.insert("new", decline_loop_flow())) is none
  expect broken_rule("rae", :reviewer, state => state.flows.insert("new", decline_loop_flow()))
    == "only staff publish a flow"
}

test "a published flow is never removed, and keeps its moves" {
  rule = "a published flow changes only as staff add a scenario"
  expect broken_rule("sam", :admin, state => state.flows.remove("flow")) == rule
  expect broken_rule("sam", :admin, state => state.flows.put("flow", Flow {
    ..decline_loop_flow(),
    moves: Map(),
  })) == rule
}

// `decline_loop_flow`, with a scenario for each of these names.
fn with_scenarios(names: Str, events: Str = "settle") -> Flow {
  scenarios =
    names.words().map(name => Scenario { name, events: events_named(decline_loop_flow(), events) })
  Flow { ..decline_loop_flow(), scenarios }
}

fn broken_by_flow(role: Role, was: Flow, now: Flow) -> Text? {
  var start = sample_state()
  start.flows.put("flow", was)
  broken_rule("sam", role, it => it.flows.put("flow", now), start)
}

test "a flow gains a scenario only from staff, at the end and under a new name" {
  was = with_scenarios("a b")
  expect broken_by_flow(:staff, was, with_scenarios("a b c")) is none
  expect broken_by_flow(:reviewer, was, with_scenarios("a b c")) is not none

  forged = each(
    with_scenarios("a"),
    with_scenarios("a c"),
    with_scenarios("c a b"),
    with_scenarios("a b a"),
    with_scenarios("a b c", "refund"),
    Flow { ..with_scenarios("a b c"), moves: Map() },
  )
  expect broken_by_flow(:admin, was, forged)
    == "a published flow changes only as staff add a scenario"
}

fn with_scenario_count(count: Size) -> Flow {
  with_scenarios(List.filled_by(count, at => "{at}").join(" "))
}

test "a flow never gains a 101st scenario" {
  expect broken_by_flow(:staff, with_scenario_count(99), with_scenario_count(100)) is none
  expect broken_by_flow(:staff, with_scenario_count(100), with_scenario_count(101))
    == "a published flow changes only as staff add a scenario"
}

test "only staff change who is admitted" {
  role = each(Role.all)
  rule: Text? = if role is :staff | :admin { none } else { "only staff change who is admitted" }
  expect broken_rule("bo", role, state => state.admitted.insert("bo", ())) == rule
  expect broken_rule("bo", role, state => state.admitted.remove("ann")) == rule
}

test "a developer starts an attempt only while admitted" {
  fresh = new_attempt()
  expect broken_rule("ann", :developer, it => put_current(edit it, "ann", "new", fresh)) is none
  expect broken_rule("bo", :reviewer, it => put_current(edit it, "bo", "new", fresh)) is none
  expect broken_rule("bo", :developer, it => put_current(edit it, "bo", "new", fresh))
    == "a developer starts an attempt only while admitted"
}

test "a shop changes only its own current attempts" {
  rule = "a shop changes only its own current attempts"
  answered = Private("ann", answered_attempt())
  expect broken_rule("ann", :developer, state => state.attempts.put("second", answered)) is none
  expect broken_rule("ann", :developer, state => state.attempts.put("first", answered)) == rule
  expect broken_rule("ann", :developer, state => state.attempts.remove("first")) == rule
  expect broken_rule("sam", :admin, state => state.attempts.put("second", answered)) == rule
  expect broken_rule("bo", :developer, it => put_current(edit it, "bo", "second", new_attempt()))
    == rule
}

test "only a new attempt, with nothing covered, becomes current" {
  rule = "only a new attempt, with nothing covered, becomes current"
  (fresh, answered) = (new_attempt(), answered_attempt())
  expect broken_rule("ann", :developer, it => put_current(edit it, "ann", "new", fresh)) is none
  expect broken_rule("ann", :developer, it => put_current(edit it, "ann", "new", answered)) == rule
  expect broken_rule("ann", :developer, it => it.current.put(("flow", "ann"), "first")) == rule
  expect broken_rule("ann", :developer, state => {
    put_current(edit state, "ann", "new", fresh)
    state.current.put(("another flow", "ann"), "new")
  }) == rule
}

// Returns the rule that's broken when Ann's current attempt goes from `was` to `now`, and no
// failure is saved.
fn broken_by_step(was: SavedAttempt, now: SavedAttempt) -> Text? {
  var start = sample_state()
  put_current(edit start, "ann", "second", was)
  broken_rule("ann", :developer, it => put_current(edit it, "ann", "second", now), start)
}

test "an attempt changes only by one answer to its waiting notice" {
  (once, twice) = (answered_attempt(), answered_with(["created", "created"]))
  expect broken_by_step(once, twice) is none

  // Its order is just like `twice`'s, but it has a mark on a transition that was never asked about.
  var padded = new_attempt()
  _ = padded.attempt.answer(Flow { ..decline_loop_flow(), initial: StateId(3) }, [], "refunded")
  _ = padded.attempt.answer(decline_loop_flow(), [], "created")

  forged = each(
    padded,
    new_attempt(),
    answered_with(["created", "created", "created"]),
    SavedAttempt { ..twice, number: 2 },
    SavedAttempt { ..twice, started_at: twice.started_at + 1s },
    SavedAttempt { ..twice, last_pass: 1 },
  )
  expect broken_by_step(once, forged)
    == "an attempt changes only by one answer to its waiting notice"
}

test "an answer covers no pair that its notice doesn't end" {
  early: List<Name> = ["created", "created", "created", "created"]
  expect broken_by_step(answered_with(early), answered_with(early + ["pending"])) is none

  // It's marked as it should be, but was judged as if the second notice were a move.
  var forged = answered_attempt(), flow = decline_loop_flow()
  asked = forged.attempt.order else panic("a notice is waiting")
  flow.moves[decline_loop_flow().last_transition(asked.sent())] = StateId(1)
  expect forged.attempt.answer(flow, [], "pending") is none
  expect broken_by_step(answered_attempt(), forged)
    == "an attempt changes only by one answer to its waiting notice"
}

// An attempt whose sequences each have these events.
fn with_sequences(count: Size, names: Str, answers: [Name]) -> SavedAttempt {
  listed = List.filled(count, Sequence {
    events: events_named(decline_loop_flow(), names),
    source: :scenario("s"),
  })

  var attempt = Attempt.start(decline_loop_flow(), listed, 0)
  for reported in answers { _ = attempt.answer(decline_loop_flow(), listed, reported) }
  SavedAttempt { ..new_attempt(), attempt }
}

test "a sequence gets one result, as its order ends" {
  rule = "an attempt changes only by one answer to its waiting notice"
  once = with_sequences(3, "refund", ["created"])
  expect broken_by_step(once, with_sequences(3, "refund", ["created", "created"])) is none

  // These drop a sequence, skip one, and change an earlier result.
  expect broken_by_step(once, with_sequences(2, "refund", ["created", "created"])) == rule
  expect broken_by_step(once, with_sequences(3, "refund", ["created", "created", "created"]))
    == rule
  expect broken_by_step(
    with_sequences(3, "refund", ["lost"]),
    with_sequences(3, "refund", ["paid", "created"]),
  ) == rule
}

test "a shop's retests change only as it starts an attempt" {
  rule = "a shop's retests change only as it starts an attempt"
  (shop_id, owner, starts) =
    each(("ann", "ann", true), ("ann", "ann", false), ("bo", "bo", true), ("ann", "bo", true))
  broken = broken_rule("ann", :developer, state => {
    if starts { put_current(edit state, "ann", "new", new_attempt()) }
    state.retests.put(("flow", shop_id, 0), Private(owner, []))
  })

  expect broken == if starts and owner == "ann" { none } else { rule }
}

test "a wrong answer can't be taken back" {
  expect broken_by_step(answered_with(["created", "lost"]), answered_with(["created", "created"]))
    == "an attempt changes only by one answer to its waiting notice"
}

// What Ann's second attempt would find if she got its waiting notice wrong.
fn real_failure() -> Failure {
  var saved = new_attempt()
  saved.attempt.answer(decline_loop_flow(), [], "paid") else panic("the order is still new")
}

fn put_failure(edit state: State, failure: Failure) {
  key = failure_key("second", decline_loop_flow().last_transition(real_failure().events))
  state.failures.put(key, Private("ann", failure))
}

fn put_wrong_answer(edit state: State, failure: Failure) {
  put_current(edit state, "ann", "second", answered_with(["paid"]))
  put_failure(edit state, failure)
}

test "a wrong answer's failure, or one as short, is kept" {
  rule = "a wrong answer's failure, or one as short, is kept"
  expect broken_by_step(new_attempt(), answered_with(["paid"])) == rule

  // A replay's last notice, on a transition that's already marked wrong.
  slipped = answered_with(["created", "lost"])
  expect broken_by_step(slipped, answered_with(["created", "lost", "lost"])) == rule
  expect broken_by_step(slipped, answered_with(["created", "lost", "created"])) is none

  real = real_failure()
  longer = Failure { ..real, events: real.events + real.events }
  var start = sample_state()
  put_failure(edit start, longer)
  expect broken_rule("ann", :developer, it => put_wrong_answer(edit it, longer), start) == rule
}

test "a failure's transition is marked wrong" {
  expect broken_rule("ann", :developer, state => {
    put_current(edit state, "ann", "second", each(new_attempt(), answered_attempt()))
    put_failure(edit state, real_failure())
  }) == "a failure's transition is marked wrong"
}

test "a failure is a wrong answer to the notices just sent" {
  real = real_failure()
  expect broken_rule("ann", :developer, it => put_wrong_answer(edit it, real)) is none

  made_up = each(
    Failure { ..real, reported: "created" },
    Failure { ..real, order_number: 2 },
    Failure { ..real, events: real.events + real.events },
  )
  expect broken_rule("ann", :developer, it => put_wrong_answer(edit it, made_up))
    == "a failure is a wrong answer to the notices just sent"
}

test "a failure gives way only to a shorter one" {
  real = real_failure()
  var longer = sample_state(), as_short = sample_state()
  put_failure(edit longer, Failure { ..real, events: real.events + real.events })
  put_failure(edit as_short, Failure { ..real, reported: "refunded" })
  expect broken_rule("ann", :developer, it => put_wrong_answer(edit it, real), longer) is none
  expect broken_rule("ann", :developer, it => put_wrong_answer(edit it, real), as_short)
    == "a failure gives way only to a shorter one"
}

fn put_wrong_state(edit state: State, reported: Str, failure: Failure) {
  key = wrong_state_key(
    "second",
    decline_loop_flow().last_transition(real_failure().events),
    reported,
  )
  state.wrong_states.put(key, Private("ann", failure))
}

test "a wrong state is kept with the notices that just got it" {
  real = real_failure()
  expect broken_rule("ann", :developer, it => put_wrong_state(edit it, "paid", real)) is none

  (reported, made_up) = each(
    ("refunded", real),
    ("created", Failure { ..real, reported: "created" }),
    ("paid", Failure { ..real, events: real.events + real.events }),
  )
  expect broken_rule("ann", :developer, it => put_wrong_state(edit it, reported, made_up))
    == "a wrong state is kept with the notices that just got it"
}

test "a wrong state's failure is never removed, and gives way only to a shorter one" {
  real = real_failure()
  var longer = sample_state(), as_short = sample_state()
  put_wrong_state(edit longer, "paid", Failure { ..real, events: real.events + real.events })
  put_wrong_state(edit as_short, "paid", Failure { ..real, order_number: 0 })
  expect broken_rule("ann", :developer, it => put_wrong_state(edit it, "paid", real), copy longer)
    is none
  expect broken_rule("ann", :developer, it => put_wrong_state(edit it, "paid", real), as_short)
    == "a wrong state's failure gives way only to a shorter one"
  expect broken_rule("ann", :developer, it => it.wrong_states.clear(), longer) is not none
}
