import ./attempt { Attempt, Failure }
import ./description { Line }
import ./line_models { pairs_to_cover }
import ./plays { expect_pass_with_every_pair, orders_of, play, play_decline_loop }
import ./samples {
  Arrow, Few, decline_loop_flow, description_of, events_named, flow_with, ten_states,
  three_scenarios, transition_named,
}
import ./shops { described_state }

// ## One order

fn all_correct_except(flow: Flow, untested: [Transition]) -> Coverage {
  var coverage = Coverage()
  for transition in flow.transitions() {
    if not untested.has(transition) { coverage.note_right(transition, is_provisional: false) }
    coverage.note_pairs(pairs.required_with(flow, transition))
  }

  coverage
}

fn plan(flow: Flow, coverage: Coverage, seed: u64 = 0) -> List<EventId>? {
  var rng = random.new(seed)
  plan_order(flow, coverage, edit rng)
}

test "a first order sends every early notice before the one that moves it" (seed: u64) {
  flow = decline_loop_flow()
  events = plan(flow, Coverage(), seed) else panic("everything is untested")
  expect Set.of(events[..4]) == Set.of(events_named(flow, "settle decline refund dispute"))
  expect flow.event_name(events[4]) == "authorize"
  expect 10 <= events.size <= 16  // At most 3 of these lead on to the final state.
  expect flow.expected_after(events) == "refunded"
}

test "another seed sends the notices in another order" {
  expect plan(decline_loop_flow(), Coverage(), 1) != plan(decline_loop_flow(), Coverage(), 2)
}

test "an order takes the shortest way to the last untested transition" {
  flow = decline_loop_flow()
  coverage = all_correct_except(flow, [transition_named(flow, "refunded", "settle")])
  expect plan(flow, coverage) == events_named(flow, "authorize settle refund settle")
  expect plan(flow, all_correct_except(flow, [])) is none
}

test "an order goes round a failed transition, and through one only as a last resort" {
  flow = decline_loop_flow()
  (refund, dispute) =
    (transition_named(flow, "paid", "refund"), transition_named(flow, "paid", "dispute"))
  var coverage = all_correct_except(flow, [transition_named(flow, "refunded", "settle")])

  coverage.note_wrong(flow, refund, :replay)
  expect plan(flow, coverage) == events_named(flow, "authorize settle dispute refund settle")

  for _ in 0..2 { coverage.note_wrong(flow, dispute, :new_ground) }
  expect plan(flow, coverage) == events_named(flow, "authorize settle refund settle")

  coverage.note_wrong(flow, refund, :new_ground)
  expect plan(flow, coverage) is none
}

test "an excused transition is tested and gone through as if it had never been sent" (seed: u64) {
  flow = decline_loop_flow()
  optional = flow.transitions().filter(it => not flow.required.has(it))
  var excused = all_correct_except(flow, optional)
  for transition in optional { excused.note_wrong(flow, transition, :sequence) }
  expect plan(flow, excused, seed) == plan(flow, all_correct_except(flow, optional), seed)
}

// ## The orders of a whole attempt

test "a transition that only fails after other notices doesn't hide what lies beyond it" (
  seed: u64,
) {
  (flow, outcome) = (decline_loop_flow(), play_decline_loop(:declines_stick, seed))
  expect outcome.attempt.coverage.has_failed(transition_named(flow, "created", "authorize"))
  expect flow.transitions().all(it => outcome.attempt.coverage.result(it) is not :untested)
  expect outcome.attempt.verdict(flow, true) == :failed
}

fn lacks_one_run(replay: [EventId], events: [EventId]) -> Bool {
  removed = events.size - replay.size
  removed > 0
    and List
      .filled_by(replay.size, at => events[..at] + events[at + removed..])
      .any(it => it == replay)
}

// The pattern of slips repeats for as long as the shop is asked, so they never just run out.
test "every order covers new ground or replays a failure with events removed, until none is left" (
  arrows: List<Arrow>,
  pattern: List<Few>,
  seed: u64,
) {
  flow = description_of(arrows).to_flow()
  var attempt = Attempt.start(flow, [], seed), count = 0, failures = List<Failure>()
  loop {
    opened = copy attempt.order else break
    covered = copy attempt.coverage
    if opened.kind() is :replay {
      expect failures.any(it => lacks_one_run(opened.events, it.events))
    }

    while attempt.order is some(order) and order.number == opened.number {
      count += 1
      expect count < 20_000
      slips = pattern.is_empty() or pattern[count % pattern.size] == 0
      reported: Text = if slips { "lost" } else { flow.expected_after(order.sent()) }
      if attempt.answer(flow, [], reported) is some(failure) { failures.push(failure) }
    }

    // An order that's stopped short of its new ground marks what stopped it.
    expect opened.kind() is :replay or flow.transitions().any(it => {
      attempt.coverage.result(it) != covered.result(it)
        or attempt.coverage.standing(it).strikes != covered.standing(it).strikes
        or (covered.needs_test(it) and not attempt.coverage.needs_test(it))
        or (covered.owed.has(it) and not attempt.coverage.owed.has(it))
        or attempt.coverage.missing_pairs(flow, it).size < covered.missing_pairs(flow, it).size
    })
  }
}

// ## How long an attempt is

test "every pair of a ten-state flow is covered within 400 notices" (seed: u64) {
  description = ten_states()
  flow = description.to_flow()
  expect flow.required.size == 100 and pairs_to_cover(flow).size == 116 + 16
  outcome = play(flow, seed, sent => described_state(description, sent))
  expect outcome.exchanges.size <= 400
  expect_pass_with_every_pair(flow, outcome)
}

test "a ten-state flow with optional lines takes at most 400 notices" (seed: u64) {
  var description = ten_states()
  for edit line in description.transitions { line.required = not line.event.starts_with("recall") }
  description.transitions.push(Line { from: "paid", event: "settled", to: "paid", required: false })
  description.transitions.push(Line {
    from: "refunding",
    event: "refund_started",
    to: "refunding",
    required: false,
  })

  flow = description.to_flow()
  outcome = play(flow, seed, sent => described_state(description, sent))
  expect outcome.exchanges.size <= 400
  expect_pass_with_every_pair(flow, outcome)
}

test "a ten-state flow's scenarios come first, and the attempt takes at most 450 notices" (
  seed: u64,
) {
  (description, listed) = (ten_states(), three_scenarios())
  flow = flow_with(description, listed)
  outcome = play(flow, seed, sent => described_state(description, sent))
  expect orders_of(outcome)[..3].map(it => it.join(" ")) == listed.map(it => it.events.join(" "))
  expect outcome.exchanges.size <= 450
  expect_pass_with_every_pair(flow, outcome)
}
