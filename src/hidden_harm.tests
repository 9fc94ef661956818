// A shop can get a notice right and still be harmed by it. These tests check that no optional line
// and no scenario keeps that harm from showing. follow_ups.tests has more on the harm that an
// optional notice does.
import ./description { Description }
import ./plays {
  expect_always_fails_on, expect_always_passes, failure_lines, play, play_decline_loop,
}
import ./samples {
  Arrow, Few, Scripts, chain_with_options, decline_loop_flow, description_with, flow_with,
  one_step_refund, optional_disputes, scenario, scenarios_of, transition_named, two_step_refund,
}
import ./sequences { Mistake }
import ./shops {
  described_state, drops_after, drops_finish_after_repeat, drops_finish_or_errs,
  drops_refund_after_deny, drops_second_deny, state_reported,
}

fn expect_harm_to_show(description: Description, length: Few, takes_options: Bool, seed: u64) {
  flow = description.to_flow()
  for ignored in flow.required.keys().filter(it => not flow.moves.has(it)) {
    for state in Int(u8(ignored.from))..length {
      spoiled = transition_named(flow, "s{state}", "e{state}")
      outcome = play(flow, seed, sent => {
        taken = List.filled_by(sent.size, at => {
          transition_named(flow, described_state(description, sent[..at]), sent[at])
        })

        last = taken[taken.size - 1]
        is_wrong = if flow.required.has(last) {
          last == spoiled and taken.has(ignored)
        } else {
          not takes_options
        }

        if is_wrong { "lost" } else { described_state(description, sent) }
      })

      expect outcome.attempt.verdict(flow, true) == :failed
    }
  }
}

// ## Behind an optional line

// Where there's only one required way to the end, no choice of a way can excuse missing the harm.
test "no optional line lets a shop pass if a notice that it should ignore spoils a later move" (
  length: Few,
  arrows: List<Arrow>,
  takes_options: Bool,
  seed: u64,
) {
  expect_harm_to_show(chain_with_options(length, arrows), length, takes_options, seed)
}

test "a shop that books a repeat twice fails, whether or not it takes disputes" {
  (flow, seed) = (decline_loop_flow(), u64(each(0..8)))
  without_disputes =
    play(flow, seed, sent => state_reported(:books_repeats, sent.filter(it => it != "dispute")))
  expect without_disputes.attempt.verdict(flow, true) == :failed
  expect play_decline_loop(:books_repeats, seed).attempt.verdict(flow, true) == :failed
}

test "a shop may leave out an optional move, which doesn't excuse booking a repeat twice" (
  seed: u64,
) {
  description = one_step_refund(["paid dispute disputed optional"])
  (flow, without_disputes) = (description.to_flow(), one_step_refund())
  sound = play(flow, seed, sent => described_state(without_disputes, sent))
  faulty = play(flow, seed, sent => drops_after(without_disputes, "paid settle", "refund", sent))
  expect sound.attempt.verdict(flow, true) == :passed
  expect faulty.attempt.verdict(flow, true) == :failed
}

// ## Behind a scenario

test "no scenario hides harm to a later move, whether it stops early or takes an optional line" (
  length: Few,
  arrows: List<Arrow>,
  scripts: Scripts,
  takes_options: Bool,
  seed: u64,
) {
  var description = chain_with_options(length, arrows)
  description.scenarios = scenarios_of(scripts)
  expect_harm_to_show(description, length, takes_options, seed)
}

test "a scenario that stops early doesn't hide harm that shows after it" {
  flow = flow_with(two_step_refund(), [scenario("twice", "settle settle start_refund")])
  expect_always_fails_on(
    flow,
    "settle settle start_refund finish_refund",
    "paid",
    drops_finish_after_repeat,
  )

  outcome = play(flow, 0, drops_finish_after_repeat)
  expect outcome.attempt.outcomes == [:correct]
}

test "a scenario that covers every optional transition doesn't hide the harm of one" (seed: u64) {
  flow =
    flow_with(optional_disputes(), [scenario("all", "settle dispute settle refund dispute deny")])
  outcome = play(flow, seed, drops_refund_after_deny)
  expect outcome.attempt.outcomes == [:correct] and outcome.attempt.verdict(flow, true) == :failed
}

test "a failed scenario's replays don't hide a second bug" (seed: u64) {
  flow = flow_with(two_step_refund(), [
    scenario("long", "finish_refund settle settle start_refund settle"),
  ])
  outcome = play(flow, seed, sent => {
    if sent.join(" ") == "finish_refund settle settle start_refund settle" { return "lost" }
    drops_finish_after_repeat(sent)
  })

  expect failure_lines(flow, outcome).has("settle settle start_refund finish_refund")
}

// ## Behind an excused answer

test "an excused scenario doesn't hide harm that shows two moves later" (seed: u64) {
  lines = ["new pay paid", "paid ship sent", "sent refund refunded"]
  without_disputes = description_with(lines)
  description = description_with(lines + ["sent dispute disputed optional"])
  flow = flow_with(description, [scenario("disputed", "pay pay ship dispute")])
  outcome = play(flow, seed, sent => {
    is_spoiled = sent.last() == "refund"
      and described_state(description, sent[..sent.size - 1]) == "sent"
      and sent[..sent.find_last_where(it => it == "ship") else 0].count(it => it == "pay") > 1
    if is_spoiled { "sent" } else { described_state(without_disputes, sent) }
  })

  expect outcome.attempt.verdict(flow, true) == :failed
}

test "a scenario that's excused at a second deny doesn't hide the harm of the first" {
  flow = flow_with(optional_disputes(), [scenario("twice", "settle dispute deny dispute deny")])
  outcome = play(flow, 0, sent => drops_second_deny(true, sent))
  expect outcome.attempt.outcomes is [:excused(Mistake { at: 5, .. })]
  expect_always_fails_on(
    flow,
    "settle dispute deny refund",
    "paid",
    sent => drops_second_deny(true, sent),
    optional_failure_count: 1,
  )
  expect_always_passes(flow, sent => drops_second_deny(false, sent))
}

test "a scenario that's excused at a third settlement doesn't hide a double booking" {
  flow = flow_with(two_step_refund(["paid settle paid optional"]), [
    scenario("thrice", "settle settle settle"),
  ])
  expect play(flow, 0, drops_finish_or_errs).attempt.outcomes is [:excused(Mistake { at: 3, .. })]
  expect_always_fails_on(
    flow,
    "settle settle start_refund finish_refund",
    "paid",
    drops_finish_or_errs,
    optional_failure_count: 1,
  )
}
