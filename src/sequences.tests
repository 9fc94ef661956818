// Scenarios stand for every sequence here, since an attempt treats a retest in the same way.
import ./attempt { Attempt }
import ./description { Description, WrittenScenario, describe }
import ./flow { Flow, StateId, Transition }
import ./line_models { lines_taken }
import ./plays { expect_always_fails_on, expect_pass_with_every_pair, orders_of, play, play_orders }
import ./samples {
  Arrow, Few, Scripts, description_of, description_with, flow_with, one_step_refund, scenario,
  scenarios_of, ten_states, three_scenarios, transition_named, two_step_refund,
}
import ./shops { described_state, drops_second_refund, is_bugged }

// ## Sending and judging

test "each scenario is sent in turn, up to its first wrong answer, and judged by that" (
  arrows: List<Arrow>,
  scripts: Scripts,
  pattern: List<Few>,
  seed: u64,
) {
  (description, listed) = (description_of(arrows), scenarios_of(scripts))
  flow = flow_with(description, listed)
  whole = describe(flow)
  outcome = play(flow, seed, sent => {
    if is_bugged(pattern, sent) { "lost" } else { described_state(description, sent) }
  })

  expect outcome.attempt.outcomes.size == listed.size
  var later = orders_of(outcome)
  for index, written in listed {
    events = written.events.map(it => "{it}")
    wrong_at =
      List.filled_by(events.size, at => at + 1).first_where(it => is_bugged(pattern, events[..it]))
    sent = events[..wrong_at else events.size]
    place = later.find_where(it => it == sent) else panic("it wasn't sent in its turn")
    later.remove_range(0, place + 1)

    match outcome.attempt.outcomes[index] {
      :correct => expect wrong_at is none
      :wrong(mistake) | :excused(mistake) => {
        expect mistake.at == wrong_at and mistake.reported == "lost"
        expect orders_of(outcome)[mistake.order_number - 1] == sent
        expect lines_taken(whole, sent).last()?.required
          == (outcome.attempt.outcomes[index] is :wrong(_))
      }
    }
  }

  slipped_on_required = outcome.exchanges.any(((sent, reported)) => {
    reported == "lost" and lines_taken(whole, sent).last()?.required == true
  })

  expect outcome.attempt.verdict(flow, true) == if slipped_on_required { :failed } else { :passed }
}

test "a shop passes with 100 scenarios of 50 events" {
  description = ten_states()
  listed = List.filled_by(100, number => {
    events = List.filled_by(50, at => description.events[(number + at * (number / 10)) % 10])
    WrittenScenario { name: "{number}", events }
  })

  flow = flow_with(description, listed)
  outcome = play(flow, 0, sent => described_state(description, sent))
  expect outcome.attempt.outcomes == List.filled(100, Outcome.correct)
  expect outcome.attempt.verdict(flow, true) == :passed
}

test "a scenario always catches a shop that drops a second refund" {
  description = ten_states()
  flow = flow_with(description, three_scenarios())
  expect_always_fails_on(
    flow,
    "settled refund_started refund_failed refund_started",
    "paid",
    drops_second_refund,
  )
}

test "a scenario's right answers show in the coverage at once" {
  flow = flow_with(two_step_refund(), [scenario("paid", "settle")])
  listed = list([], flow.scenarios)
  var attempt = Attempt.start(flow, listed, 0)
  expect attempt.answer(flow, listed, "paid") is none
  expect attempt.coverage.result(transition_named(flow, "created", "settle")) == :correct
}

// ## Their ground is sent again

test "scenarios that cover everything are still followed by an order that covers it" (seed: u64) {
  flow = flow_with(description_with(["created settle paid"]), [scenario("all", "settle settle")])
  outcome = play(flow, seed, _ => "paid")
  expect orders_of(outcome) == [["settle", "settle"], ["settle", "settle"]]
  expect outcome.attempt.verdict(flow, true) == :passed
}

test "wrong answers in scenarios leave nothing untested, even with one more slip there" (
  seed: u64,
) {
  description = one_step_refund()
  flow = flow_with(description, [scenario("a", "refund settle"), scenario("b", "refund settle")])
  var slips_left = each(0, 1), count = 0
  outcome = play(flow, seed, sent => {
    // The scenarios and their one replay take five notices.
    count += 1
    slips = count > 5 and sent == ["settle"] and slips_left > 0
    if slips { slips_left -= 1 }
    if slips or sent == ["refund", "settle"] { "lost" } else { described_state(description, sent) }
  })

  expect slips_left == 0 and outcome.attempt.outcomes.count(it => it is :wrong(_)) == 2
  expect flow.transitions().all(it => outcome.attempt.coverage.result(it) is not :untested)
}

test "a scenario's optional way into a state doesn't stand in for the required one" (seed: u64) {
  description = one_step_refund(["created cancel refunded optional"])
  flow = flow_with(description, [scenario("canceled", "cancel cancel settle")])
  outcome = play(flow, seed, sent => {
    taken = lines_taken(describe(flow), sent)
    breaks =
      taken.all(it => it.required) and taken.last()?.from == "refunded" and sent.last() == "settle"
    if breaks { "paid" } else { described_state(description, sent) }
  })

  expect outcome.attempt.outcomes == [:correct] and outcome.attempt.verdict(flow, true) == :failed
}

// The shop always gets some transitions wrong, but none in a scenario, so there may be ground that
// only a scenario has reached.
test "what follows the scenarios tests all that an attempt without them does" (
  arrows: List<Arrow>,
  scripts: Scripts,
  bugs: List<(Few, Few)>,
  seed: u64,
) {
  (description, listed) = (description_of(arrows), scenarios_of(scripts))
  whole = describe(description.to_flow())
  expect ground_tested(whole, listed, bugs, seed) == ground_tested(whole, [], bugs, seed)
}

// The lines that were sent after the scenarios. Without bugs, every pair has to be among them.
fn ground_tested(
  whole: Description,
  listed: [WrittenScenario],
  bugs: [(Few, Few)],
  seed: u64,
) -> Set<(Name, Name)> {
  (flow, scripted) = (flow_with(whole, listed), listed.sum(it => it.events.size))
  var count = 0, tested = Set<(Name, Name)>()
  var outcome = play(flow, seed, sent => {
    count += 1
    line = lines_taken(whole, sent)[sent.size - 1]
    if count <= scripted { return line.to }
    tested.add((line.from, line.event))
    if bugs.any(it => line.from == "s{it.0}" and line.event == "e{it.1}") {
      "lost"
    } else {
      line.to
    }
  })

  outcome.exchanges.remove_range(0, scripted)
  if outcome.failures.is_empty() { expect_pass_with_every_pair(flow, outcome) }
  tested
}

fn has_move(flow: Flow, state: StateId) -> Bool { flow.moves.any((it, _) => it.from == state) }

test "whatever was excused before, new ground has every transition, and orders go on to an end" (
  arrows: List<Arrow>,
  scripts: Scripts,
  pattern: List<Bool>,
  seed: u64,
) {
  flow = flow_with(description_of(arrows), scenarios_of(scripts))
  var count = 0, tested = Set<Transition>(), ends = Set<StateId>()
  outcome = play_orders(flow, seed, order => {
    count += 1
    transition = flow.last_transition(order.sent())
    if order.kind() is :new_ground {
      tested.add(transition)
      ends.add(flow.state_after(order.events))
    } else if not flow.required.has(transition)
        and (pattern.is_empty() or pattern[count % pattern.size]) {
      return "lost"
    }

    flow.expected_after(order.sent())
  })

  expect outcome.attempt.verdict(flow, true) == :passed
  expect tested == Set.of(flow.transitions())

  // An order of required transitions may stop where only optional moves go on.
  required_states = flow.routes_from(flow.initial, it => flow.required.has(it))
  for end in ends.keys().filter(it => has_move(flow, it) and not required_states.has(it)) {
    expect flow.routes_from(end, _ => true).all((state, _) => has_move(flow, state))
  }
}
