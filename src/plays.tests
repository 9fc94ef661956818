// Plays a pretend shop through a whole attempt, with no store and no server.
import ./attempt { Attempt, Failure }
import ./description { describe }
import ./flow { EventId, Flow, Transition }
import ./line_models { ends_with_pair, lines_taken, pairs_to_cover }
import ./orders { Order }
import ./samples { decline_loop_flow }
import ./sequences
import ./shops { Bug, state_reported }

// What a whole attempt came to. `exchanges` has each notice's order so far, and the shop's answer.
pub data Played {
  attempt: Attempt,
  failures: Map<Transition, Failure> = Map(),
  exchanges: List<(List<Text>, Text)> = [],
}

// The events that each order was sent.
pub fn orders_of(outcome: Played) -> List<List<Text>> {
  var orders = List<List<Text>>()
  for (sent, _) in outcome.exchanges {
    if sent.size > 1 { _ = orders.pop() }
    orders.push(sent)
  }

  orders
}

pub fn names(flow: Flow, events: [EventId]) -> List<Text> {
  events.map(it => "{flow.event_name(it)}")
}

pub fn play(flow: Flow, seed: u64, shop: fn([Text]) -> Text) -> Played {
  play_orders(flow, seed, order => shop(names(flow, order.sent())))
}

// This shop can tell what each order is for, which a real one can't.
pub fn play_orders(flow: Flow, seed: u64, shop: fn(Order) -> Text) -> Played {
  listed = sequences.list([], flow.scenarios)
  var outcome = Played { attempt: Attempt.start(flow, listed, seed) }
  while outcome.attempt.order is some(order) {
    expect outcome.attempt.verdict(flow, true) == :running
    expect outcome.exchanges.size < 20_000
    (sent, transition) = (names(flow, order.sent()), flow.last_transition(order.sent()))
    reported = shop(order)
    outcome.exchanges.push((sent, reported))
    if outcome.attempt.answer(flow, listed, reported) is some(failure)
        and failure.is_shorter_than(outcome.failures.get(transition)) {
      outcome.failures[transition] = failure
    }
  }

  outcome
}

// The events of each failure, such as "settle refund".
pub fn failure_lines(flow: Flow, outcome: Played) -> List<Text> {
  outcome.failures.map((_, failure) => names(flow, failure.events).join(" "))
}

// At each of 100 seeds, the shop has this one failure on a required transition, fully shortened.
pub fn expect_always_fails_on(
  flow: Flow,
  events: Str,
  reported: Str,
  shop: fn([Text]) -> Text,
  optional_failure_count: Int = 0,
) {
  for seed in 0..100 {
    outcome = play(flow, u64(seed), shop)
    expect outcome.attempt.verdict(flow, true) == :failed
    expect outcome.failures.size == 1 + optional_failure_count
    required = outcome.failures.entry_list().filter(it => flow.required.has(it.key))
    expect required.map(it => names(flow, it.value.events).join(" ")) == [events]
    expect required[0].value.reported == reported
    expect not outcome.attempt.shortener.is_shortening(required[0].key)
  }
}

pub fn expect_always_passes(flow: Flow, shop: fn([Text]) -> Text) {
  for seed in 0..100 {
    expect play(flow, u64(seed), shop).attempt.verdict(flow, true) == :passed
  }
}

pub fn expect_pass_with_every_pair(flow: Flow, outcome: Played) {
  expect outcome.attempt.verdict(flow, true) == :passed
  whole = describe(flow)
  counted = outcome.exchanges
    .map(((sent, _)) => lines_taken(whole, sent))
    .filter(taken => taken.all(it => it.required))
  for pair in pairs_to_cover(flow) { expect counted.any(taken => ends_with_pair(taken, pair)) }
}

pub fn play_decline_loop(bug: Bug, seed: u64) -> Played {
  play(decline_loop_flow(), seed, sent => state_reported(bug, sent))
}
