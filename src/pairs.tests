import ./description { describe }
import ./line_models { ends_with_pair, lines_taken, pairs_to_cover }
import ./plays { expect_always_fails_on, expect_pass_with_every_pair, failure_lines, names, play }
import ./samples {
  Arrow, decline_loop_flow, description_of, events_named, one_step_refund, transition_named,
}
import ./shops { breaks_on_second_refund, drops_after }

// ## The pairs that an order covers

fn completed(names: Str) -> List<Text> {
  flow = decline_loop_flow()
  completed_by(flow, events_named(flow, names)).map(pair => {
    "{flow.event_name(pair.first().event)} {flow.event_name(pair.second(flow).event)}"
  })
}

test "a move is paired with what the order has ignored since it last came to that state" {
  expect completed("refund settle authorize") == ["settle authorize", "refund authorize"]
  expect completed("refund authorize decline settle authorize") == ["settle authorize"]
  expect completed("refund settle").is_empty()
}

test "a repeat counts only straight after its move" {
  expect completed("authorize authorize") == ["authorize authorize"]
  expect completed("authorize refund authorize").is_empty()
  expect completed("refund refund").is_empty()
}

test "no pair counts once an order has taken an optional transition" {
  expect completed("authorize settle dispute settle refund").is_empty()
  expect completed("authorize settle dispute refund refund").is_empty()
}

// ## In a whole attempt

test "a pass covers every pair, however the shop answers the optional transitions" (
  arrows: List<Arrow>,
  pattern: List<Bool>,
  seed: u64,
) {
  flow = description_of(arrows).to_flow()
  whole = describe(flow)
  var count = 0
  outcome = play(flow, seed, sent => {
    count += 1
    line = lines_taken(whole, sent)[sent.size - 1]
    slips = pattern.is_empty() or pattern[count % pattern.size]
    if slips and not line.required { "lost" } else { line.to }
  })

  expect_pass_with_every_pair(flow, outcome)
}

test "a shop that always gets one pair wrong fails, on the pair's second transition" (
  arrows: List<Arrow>,
  takes_options: Bool,
  seed: u64,
) {
  set_time_limit(120s)
  flow = description_of(arrows).to_flow()
  whole = describe(flow)
  for pair in pairs_to_cover(flow) {
    outcome = play(flow, seed, sent => {
      taken = lines_taken(whole, sent)
      line = taken[taken.size - 1]
      is_wrong = if line.required { ends_with_pair(taken, pair) } else { not takes_options }
      if is_wrong { "lost" } else { line.to }
    })

    expect outcome.attempt.verdict(flow, true) == :failed
    expect outcome.failures.keys().filter(it => flow.required.has(it))
      == [transition_named(flow, pair.1.from, pair.1.event)]
  }
}

test "a shop that books a repeat twice always fails, whichever way onward that spoils" {
  (description, spoiled) = (one_step_refund(["paid dispute disputed"]), each("refund", "dispute"))
  expect_always_fails_on(description.to_flow(), "settle settle {spoiled}", "paid", sent => {
    drops_after(description, "paid settle", spoiled, sent)
  })
}

test "a shop that breaks on a second refund in a row always fails" {
  description = one_step_refund(["paid dispute disputed"])
  expect_always_fails_on(description.to_flow(), "settle refund refund", "error", sent => {
    breaks_on_second_refund(description, sent)
  })
}

test "a move that has failed doesn't hide a bug in its repeat" (seed: u64) {
  description = one_step_refund(["paid dispute disputed"])
  flow = description.to_flow()
  outcome = play(flow, seed, sent => {
    reported = drops_after(description, "paid settle", "refund", sent)
    if reported == "refunded" { breaks_on_second_refund(description, sent) } else { reported }
  })

  expect failure_lines(flow, outcome).sorted() == ["settle refund refund", "settle settle refund"]
}

test "a shop may break on a repeat that's optional" (seed: u64) {
  description = one_step_refund(["paid dispute disputed", "refunded refund refunded optional"])
  flow = description.to_flow()
  outcome = play(flow, seed, sent => breaks_on_second_refund(description, sent))
  expect outcome.attempt.verdict(flow, true) == :passed
}
