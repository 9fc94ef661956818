import ./samples { decline_loop_flow, events_named, transition_named }

fn all_correct_except(flow: Flow, untested: [Transition]) -> Coverage {
  var coverage = Coverage()
  for transition in flow.transitions() {
    if not untested.has(transition) { coverage.note_correct(transition) }
    coverage.note_pairs(pairs.required_with(flow, transition))
  }

  coverage
}

fn plan(flow: Flow, coverage: Coverage, seed: u64 = 0) -> List<EventId>? {
  var rng = random.new(seed)
  plan_order(flow, coverage, edit rng)
}

test "a first order sends every early notice before the one that moves it" (seed: u64) {
  flow = decline_loop_flow()
  events = plan(flow, Coverage(), seed) else panic("everything is untested")
  expect Set.of(events[..4]) == Set.of(events_named(flow, "settle decline refund dispute"))
  expect flow.event_name(events[4]) == "authorize"
  expect 10 <= events.size <= 16  // At most 3 of these lead on to the final state.
  expect flow.expected_after(events) == "refunded"
}

test "another seed sends the notices in another order" {
  expect plan(decline_loop_flow(), Coverage(), 1) != plan(decline_loop_flow(), Coverage(), 2)
}

test "an order takes the shortest way to the last untested transition" {
  flow = decline_loop_flow()
  coverage = all_correct_except(flow, [transition_named(flow, "refunded", "settle")])
  expect plan(flow, coverage) == events_named(flow, "authorize settle refund settle")
  expect plan(flow, all_correct_except(flow, [])) is none
}

test "an order goes round a failed transition, and through one only as a last resort" {
  flow = decline_loop_flow()
  (refund, dispute) =
    (transition_named(flow, "paid", "refund"), transition_named(flow, "paid", "dispute"))
  var coverage = all_correct_except(flow, [transition_named(flow, "refunded", "settle")])

  coverage.note_wrong(refund)
  expect plan(flow, coverage) == events_named(flow, "authorize settle dispute refund settle")

  for _ in 0..2 { coverage.note_blocked(dispute) }
  expect plan(flow, coverage) == events_named(flow, "authorize settle refund settle")

  coverage.note_blocked(refund)
  expect plan(flow, coverage) is none
}

test "an excused transition is tested and gone through as if it had never been sent" (seed: u64) {
  flow = decline_loop_flow()
  optional = flow.transitions().filter(it => not flow.required.has(it))
  var excused = all_correct_except(flow, optional)
  for transition in optional { excused.note_excused(transition) }
  expect plan(flow, excused, seed) == plan(flow, all_correct_except(flow, optional), seed)
}
