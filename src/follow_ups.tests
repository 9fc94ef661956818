import ./description { Line, describe }
import ./line_models { has_way_to, is_followed_up, lines_taken, moves_from }
import ./plays { expect_always_fails_on, expect_always_passes, names, play_orders }
import ./samples {
  Arrow, Few, Scripts, chain_with_options, description_of, description_with, flow_with,
  one_step_refund, scenarios_of, two_step_refund,
}
import ./shops { described_state, drops_after, is_bugged, times_sent }

test "a pass follows up each optional line that was right, unless it or every way to it failed twice" (
  arrows: List<Arrow>,
  scripts: Scripts,
  pattern: List<Few>,
  seed: u64,
) {
  flow = flow_with(description_of(arrows), scenarios_of(scripts))
  whole = describe(flow)
  var count = 0, right = List<Line>(), wrong = List<Line>(), ground = List<List<Line>>()
  outcome = play_orders(flow, seed, order => {
    count += 1
    taken = lines_taken(whole, names(flow, order.sent()))
    line = taken[taken.size - 1]
    if not line.required and not pattern.is_empty() and pattern[count % pattern.size] == 0 {
      if order.kind() is :new_ground { wrong.push(line) }
      return "lost"
    }

    right.push_unique(line)
    if order.kind() is :new_ground { ground.push(taken) }
    line.to
  })

  expect outcome.attempt.verdict(flow, true) == :passed
  blocked = wrong.filter(line => wrong.count(it => it == line) >= 2)
  for option in right.filter(it => not it.required and not moves_from(whole, it.to).is_empty()) {
    expect ground.any(taken => is_followed_up(whole, option, taken))
      or blocked.has(option)
      or not has_way_to(whole, option.from, blocked)
  }
}

// Its other optional answers depend on all of an order's events, and may be wrong anywhere.
test "no shop passes if an optional notice that it got right always spoils a later required move" (
  length: Few,
  arrows: List<Arrow>,
  scripts: Scripts,
  pattern: List<Few>,
  seed: u64,
) {
  set_time_limit(120s)
  flow = flow_with(chain_with_options(length, arrows), scenarios_of(scripts))
  whole = describe(flow)
  chain = whole.transitions.filter(it => it.required and it.from != it.to)
  for harmful in whole.transitions.filter(it => not it.required) {
    for spoiled in chain[chain.find_where(it => it.from == harmful.to) else chain.size..] {
      var was_right = false, was_right_outside_replays = false
      outcome = play_orders(flow, seed, order => {
        sent = names(flow, order.sent())
        taken = lines_taken(whole, sent)
        line = taken[taken.size - 1]

        // An optional move undoes the harm, so that only the required way shows it.
        last_option =
          taken.last_where(it => it == harmful or (not it.required and it.from != it.to))
        if line == spoiled and last_option == harmful { return "lost" }
        if not line.required and is_bugged(pattern, sent) { return "lost" }
        if line == harmful { was_right = true }
        if line == harmful and order.kind() is not :replay { was_right_outside_replays = true }
        line.to
      })

      // A replay can take a line that the shop has already failed twice, and that's been given up.
      if was_right_outside_replays { expect outcome.attempt.verdict(flow, true) == :failed }
      if not was_right { expect outcome.attempt.verdict(flow, true) == :passed }
    }
  }
}

test "an optional dispute doesn't hide the double booking of an optional repeat" {
  takes_disputes = each(true, false)
  var lines: List<Str> = ["paid settle paid optional", "paid dispute disputed optional"]
  if not takes_disputes { lines.push("disputed deny paid optional") }
  description = one_step_refund(lines)
  known = if takes_disputes { description } else { one_step_refund() }
  flow = description.to_flow()
  expect_always_fails_on(
    flow,
    "settle settle refund",
    "paid",
    sent => drops_after(known, "paid settle", "refund", sent),
    optional_failure_count: if takes_disputes { 0 } else { 1 },
  )
  expect_always_passes(flow, sent => described_state(known, sent))
}

test "an optional line further on doesn't hide a double booking, whether it's refused or taken" {
  description = two_step_refund([
    "paid settle paid optional",
    each("refunding start_refund refunding optional", "refunding cancel cancelled optional"),
  ])
  is_refused = not description.events.has("cancel")
  expect_always_fails_on(
    description.to_flow(),
    "settle settle start_refund finish_refund",
    "paid",
    sent => {
      if is_refused and times_sent(description, "refunding start_refund", sent) > 0 {
        return "error"
      }

      drops_after(description, "paid settle", "finish_refund", sent)
    },
    optional_failure_count: if is_refused { 1 } else { 0 },
  )
}

test "an optional chargeback doesn't hide the harm of a deny" {
  description = one_step_refund([
    "paid dispute disputed optional",
    "disputed deny paid optional",
    "paid chargeback lost optional",
  ])
  expect_always_fails_on(
    description.to_flow(),
    "settle dispute deny refund",
    "paid",
    sent => drops_after(description, "disputed deny", "refund", sent),
  )
}

test "one required move follows an optional notice up if none leads to an end" {
  description = description_with([
    "created hold held",
    "held release created",
    "created remind created optional",
  ])
  flow = description.to_flow()
  expect_always_fails_on(flow, "remind hold", "created", sent => {
    drops_after(description, "created remind", "hold", sent, stuck: "created")
  })

  expect_always_passes(flow, sent => described_state(description, sent))
}
