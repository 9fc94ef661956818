// The verdict that a whole attempt comes to.
import ./plays { names, play, play_decline_loop }
import ./samples { Arrow, decline_loop_flow, description_of, transition_named }
import ./shops { described_state }

test "a correct shop covers every transition and passes, while its attempt is current" (seed: u64) {
  (flow, outcome) = (decline_loop_flow(), play_decline_loop(:no_bug, seed))
  expect flow.transitions().all(it => outcome.attempt.coverage.result(it) is :correct)
  expect outcome.exchanges.size <= 40
  expect outcome.attempt.verdict(flow, true) == :passed
  expect outcome.attempt.verdict(flow, false) == :superseded
}

test "one wrong transition fails a shop only if it's required" (seed: u64) {
  expect play_decline_loop(:refunds_early, seed).attempt.verdict(decline_loop_flow(), true)
    == :failed
  expect play_decline_loop(:ignores_disputes, seed).attempt.verdict(decline_loop_flow(), true)
    == :passed
}

test "an attempt ends even if the shop never leaves the first state" (seed: u64) {
  outcome = play_decline_loop(:always_crashes, seed)
  expect outcome.attempt.verdict(decline_loop_flow(), true) == :failed
  expect outcome.failures.size == 5
}

test "the verdict and the failures follow from what the shop really said" (
  arrows: List<Arrow>,
  slips: List<u8>,
  seed: u64,
) {
  description = description_of(arrows)
  flow = description.to_flow()
  var count = 0
  outcome = play(flow, seed, sent => {
    count += 1
    if slips.any(slip => slip == count) { "lost" } else { described_state(description, sent) }
  })

  var right = Set<(Text, Text)>(), wrong = Set<(Text, Text)>()
  for (sent, reported) in outcome.exchanges {
    pair = (described_state(description, sent[..sent.size - 1]), sent[sent.size - 1])
    if reported == "lost" { wrong.add(pair) } else { right.add(pair) }
  }

  deserves_pass = flow.required.all(transition => {
    pair: (Text, Text) = (flow.state_name(transition.from), flow.event_name(transition.event))
    right.has(pair) and not wrong.has(pair)
  })

  slipped_on_required =
    wrong.any(((state, event)) => flow.required.has(transition_named(flow, state, event)))
  expect (outcome.attempt.verdict(flow, true) == :passed) == deserves_pass
  expect deserves_pass or slipped_on_required
  expect outcome.failures.size == wrong.size
  for _, failure in outcome.failures {
    expect failure.reported == "lost"
      and outcome.exchanges.has((names(flow, failure.events), "lost"))
  }
}
