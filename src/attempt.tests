import ./description { Description, Line, WrittenScenario, describe }
import ./line_models { has_way_to, is_followed_up, lines_taken, moves_from }
import ./plays {
  expect_always_fails_on, expect_always_passes, failure_lines, names, play, play_decline_loop,
  play_orders,
}
import ./samples {
  Arrow, Few, Scripts, chain_with_options, decline_loop_flow, description_of, description_with,
  flow_with, one_step_refund, optional_disputes, scenario, scenarios_of, transition_named,
  two_step_refund,
}
import ./shops {
  described_state, drops_after, drops_finish_after_repeat, drops_finish_or_errs,
  drops_refund_after_deny, drops_second_deny, is_bugged, state_reported, times_sent,
}

test "a correct shop covers every transition and passes, while its attempt is current" (seed: u64) {
  (flow, outcome) = (decline_loop_flow(), play_decline_loop(:no_bug, seed))
  expect flow.transitions().all(it => outcome.attempt.coverage.mark(it) is :correct)
  expect outcome.exchanges.size <= 40
  expect outcome.attempt.verdict(flow, true) == :passed
  expect outcome.attempt.verdict(flow, false) == :superseded
}

test "one wrong transition fails a shop only if it's required" (seed: u64) {
  expect play_decline_loop(:refunds_early, seed).attempt.verdict(decline_loop_flow(), true)
    == :failed
  expect play_decline_loop(:ignores_disputes, seed).attempt.verdict(decline_loop_flow(), true)
    == :passed
}

test "a shop that books a repeat twice fails, whether or not it takes disputes" {
  (flow, seed) = (decline_loop_flow(), u64(each(0..8)))
  without_disputes =
    play(flow, seed, sent => state_reported(:books_repeats, sent.filter(it => it != "dispute")))
  expect without_disputes.attempt.verdict(flow, true) == :failed
  expect play_decline_loop(:books_repeats, seed).attempt.verdict(flow, true) == :failed
}

test "an attempt ends even if the shop never leaves the first state" (seed: u64) {
  outcome = play_decline_loop(:always_crashes, seed)
  expect outcome.attempt.verdict(decline_loop_flow(), true) == :failed
  expect outcome.failures.size == 5
}

test "the verdict and the failures follow from what the shop really said" (
  arrows: List<Arrow>,
  slips: List<u8>,
  seed: u64,
) {
  description = description_of(arrows)
  flow = description.to_flow()
  var count = 0
  outcome = play(flow, seed, sent => {
    count += 1
    if slips.any(slip => slip == count) { "lost" } else { described_state(description, sent) }
  })

  var right = Set<(Text, Text)>(), wrong = Set<(Text, Text)>()
  for (sent, reported) in outcome.exchanges {
    pair = (described_state(description, sent[..sent.size - 1]), sent[sent.size - 1])
    if reported == "lost" { wrong.add(pair) } else { right.add(pair) }
  }

  deserves_pass = flow.required.all(transition => {
    pair: (Text, Text) = (flow.state_name(transition.from), flow.event_name(transition.event))
    right.has(pair) and not wrong.has(pair)
  })

  slipped_on_required =
    wrong.any(((state, event)) => flow.required.has(transition_named(flow, state, event)))
  expect (outcome.attempt.verdict(flow, true) == :passed) == deserves_pass
  expect deserves_pass or slipped_on_required
  expect outcome.failures.size == wrong.size
  for _, failure in outcome.failures {
    expect failure.reported == "lost"
      and outcome.exchanges.has((names(flow, failure.events), "lost"))
  }
}

// Where there's only one required way to the end, no choice of a way can excuse missing the harm.
test "no optional line lets a shop pass if a notice that it should ignore spoils a later move" (
  length: Few,
  arrows: List<Arrow>,
  takes_options: Bool,
  seed: u64,
) {
  expect_harm_to_show(chain_with_options(length, arrows), length, takes_options, seed)
}

fn expect_harm_to_show(description: Description, length: Few, takes_options: Bool, seed: u64) {
  flow = description.to_flow()
  for ignored in flow.required.keys().filter(it => not flow.moves.has(it)) {
    for state in Int(u8(ignored.from))..length {
      spoiled = transition_named(flow, "s{state}", "e{state}")
      outcome = play(flow, seed, sent => {
        taken = List.filled_by(sent.size, at => {
          transition_named(flow, described_state(description, sent[..at]), sent[at])
        })

        last = taken[taken.size - 1]
        is_wrong = if flow.required.has(last) {
          last == spoiled and taken.has(ignored)
        } else {
          not takes_options
        }

        if is_wrong { "lost" } else { described_state(description, sent) }
      })

      expect outcome.attempt.verdict(flow, true) == :failed
    }
  }
}

test "a shop may leave out an optional move, which doesn't excuse booking a repeat twice" (
  seed: u64,
) {
  description = one_step_refund(["paid dispute disputed optional"])
  (flow, without_disputes) = (description.to_flow(), one_step_refund())
  sound = play(flow, seed, sent => described_state(without_disputes, sent))
  faulty = play(flow, seed, sent => drops_after(without_disputes, "paid settle", "refund", sent))
  expect sound.attempt.verdict(flow, true) == :passed
  expect faulty.attempt.verdict(flow, true) == :failed
}

test "a scenario that stops early doesn't hide harm that shows after it" {
  flow = flow_with(two_step_refund(), [scenario("twice", "settle settle start_refund")])
  expect_always_fails_on(
    flow,
    "settle settle start_refund finish_refund",
    "paid",
    drops_finish_after_repeat,
  )

  outcome = play(flow, 0, drops_finish_after_repeat)
  expect outcome.attempt.outcomes == [:correct]
}

test "a scenario that covers every optional transition doesn't hide the harm of one" (seed: u64) {
  flow =
    flow_with(optional_disputes(), [scenario("all", "settle dispute settle refund dispute deny")])
  outcome = play(flow, seed, drops_refund_after_deny)
  expect outcome.attempt.outcomes == [:correct] and outcome.attempt.verdict(flow, true) == :failed
}

test "a failed scenario's replays don't hide a second bug" (seed: u64) {
  flow = flow_with(two_step_refund(), [
    scenario("long", "finish_refund settle settle start_refund settle"),
  ])
  outcome = play(flow, seed, sent => {
    if sent.join(" ") == "finish_refund settle settle start_refund settle" { return "lost" }
    drops_finish_after_repeat(sent)
  })

  expect failure_lines(flow, outcome).has("settle settle start_refund finish_refund")
}

test "an excused scenario doesn't hide harm that shows two moves later" (seed: u64) {
  lines = ["new pay paid", "paid ship sent", "sent refund refunded"]
  without_disputes = description_with(lines)
  description = description_with(lines + ["sent dispute disputed optional"])
  flow = flow_with(description, [scenario("disputed", "pay pay ship dispute")])
  outcome = play(flow, seed, sent => {
    is_spoiled = sent.last() == "refund"
      and described_state(description, sent[..sent.size - 1]) == "sent"
      and sent[..sent.find_last_where(it => it == "ship") else 0].count(it => it == "pay") > 1
    if is_spoiled { "sent" } else { described_state(without_disputes, sent) }
  })

  expect outcome.attempt.verdict(flow, true) == :failed
}

test "no scenario hides harm to a later move, whether it stops early or takes an optional line" (
  length: Few,
  arrows: List<Arrow>,
  scripts: Scripts,
  takes_options: Bool,
  seed: u64,
) {
  var description = chain_with_options(length, arrows)
  description.scenarios = scenarios_of(scripts)
  expect_harm_to_show(description, length, takes_options, seed)
}

test "a scenario that's excused at a second deny doesn't hide the harm of the first" {
  flow = flow_with(optional_disputes(), [scenario("twice", "settle dispute deny dispute deny")])
  outcome = play(flow, 0, sent => drops_second_deny(true, sent))
  expect outcome.attempt.outcomes is [:excused(Mistake { at: 5, .. })]
  expect_always_fails_on(
    flow,
    "settle dispute deny refund",
    "paid",
    sent => drops_second_deny(true, sent),
    optional_failure_count: 1,
  )
  expect_always_passes(flow, sent => drops_second_deny(false, sent))
}

test "a scenario that's excused at a third settlement doesn't hide a double booking" {
  flow = flow_with(two_step_refund(["paid settle paid optional"]), [
    scenario("thrice", "settle settle settle"),
  ])
  expect play(flow, 0, drops_finish_or_errs).attempt.outcomes is [:excused(Mistake { at: 3, .. })]
  expect_always_fails_on(
    flow,
    "settle settle start_refund finish_refund",
    "paid",
    drops_finish_or_errs,
    optional_failure_count: 1,
  )
}

test "an optional dispute doesn't hide the double booking of an optional repeat" {
  takes_disputes = each(true, false)
  var lines: List<Str> = ["paid settle paid optional", "paid dispute disputed optional"]
  if not takes_disputes { lines.push("disputed deny paid optional") }
  description = one_step_refund(lines)
  known = if takes_disputes { description } else { one_step_refund() }
  flow = description.to_flow()
  expect_always_fails_on(
    flow,
    "settle settle refund",
    "paid",
    sent => drops_after(known, "paid settle", "refund", sent),
    optional_failure_count: if takes_disputes { 0 } else { 1 },
  )
  expect_always_passes(flow, sent => described_state(known, sent))
}

test "an optional line further on doesn't hide a double booking, whether it's refused or taken" {
  description = two_step_refund([
    "paid settle paid optional",
    each("refunding start_refund refunding optional", "refunding cancel cancelled optional"),
  ])
  is_refused = not description.events.has("cancel")
  expect_always_fails_on(
    description.to_flow(),
    "settle settle start_refund finish_refund",
    "paid",
    sent => {
      if is_refused and times_sent(description, "refunding start_refund", sent) > 0 {
        return "error"
      }

      drops_after(description, "paid settle", "finish_refund", sent)
    },
    optional_failure_count: if is_refused { 1 } else { 0 },
  )
}

test "an optional chargeback doesn't hide the harm of a deny" {
  description = one_step_refund([
    "paid dispute disputed optional",
    "disputed deny paid optional",
    "paid chargeback lost optional",
  ])
  expect_always_fails_on(
    description.to_flow(),
    "settle dispute deny refund",
    "paid",
    sent => drops_after(description, "disputed deny", "refund", sent),
  )
}

// Its other optional answers depend on all of an order's events, and may be wrong anywhere.
test "no shop passes if an optional notice that it got right always spoils a later required move" (
  length: Few,
  arrows: List<Arrow>,
  scripts: Scripts,
  pattern: List<Few>,
  seed: u64,
) {
  set_time_limit(120s)
  flow = flow_with(chain_with_options(length, arrows), scenarios_of(scripts))
  whole = describe(flow)
  chain = whole.transitions.filter(it => it.required and it.from != it.to)
  for harmful in whole.transitions.filter(it => not it.required) {
    for spoiled in chain[chain.find_where(it => it.from == harmful.to) else chain.size..] {
      var was_right = false, was_right_outside_replays = false
      outcome = play_orders(flow, seed, order => {
        sent = names(flow, order.sent())
        taken = lines_taken(whole, sent)
        line = taken[taken.size - 1]

        // An optional move undoes the harm, so that only the required way shows it.
        last_option =
          taken.last_where(it => it == harmful or (not it.required and it.from != it.to))
        if line == spoiled and last_option == harmful { return "lost" }
        if not line.required and is_bugged(pattern, sent) { return "lost" }
        if line == harmful { was_right = true }
        if line == harmful and not order.is_replay { was_right_outside_replays = true }
        line.to
      })

      // A replay can take a line that the shop has already failed twice, and that's been given up.
      if was_right_outside_replays { expect outcome.attempt.verdict(flow, true) == :failed }
      if not was_right { expect outcome.attempt.verdict(flow, true) == :passed }
    }
  }
}

test "a pass follows up each optional line that was right, unless it or every way to it failed twice" (
  arrows: List<Arrow>,
  scripts: Scripts,
  pattern: List<Few>,
  seed: u64,
) {
  flow = flow_with(description_of(arrows), scenarios_of(scripts))
  whole = describe(flow)
  var count = 0, right = List<Line>(), wrong = List<Line>(), ground = List<List<Line>>()
  outcome = play_orders(flow, seed, order => {
    count += 1
    taken = lines_taken(whole, names(flow, order.sent()))
    line = taken[taken.size - 1]
    if not line.required and not pattern.is_empty() and pattern[count % pattern.size] == 0 {
      if order.covers_new_ground() { wrong.push(line) }
      return "lost"
    }

    right.push_unique(line)
    if order.covers_new_ground() { ground.push(taken) }
    line.to
  })

  expect outcome.attempt.verdict(flow, true) == :passed
  blocked = wrong.filter(line => wrong.count(it => it == line) >= 2)
  for option in right.filter(it => not it.required and not moves_from(whole, it.to).is_empty()) {
    expect ground.any(taken => is_followed_up(whole, option, taken))
      or blocked.has(option)
      or not has_way_to(whole, option.from, blocked)
  }
}
