// Chooses the events for a new order, so that each one tests a new transition, is on a shortest
// way to one, or takes the order on to its end.
import random { Rng }
import ./coverage { Coverage }
import ./flow { EventId, Flow, StateId, Transition }

// How far an order looks for more untested transitions after its first. Longer orders are more
// awkward, but take more replays to shorten.
const max_further_events = 12

// Returns none if no untested transition can be reached.
pub fn plan_order(flow: Flow, coverage: Coverage, edit rng: Rng) -> List<EventId>? {
  claim if result is none { coverage.is_exhausted(flow) }

  var events = try first_leg(flow, coverage, edit rng)
  max_size = events.size + max_further_events
  while safe_leg(flow, coverage, events, edit rng) is some(leg)
      and events.size + leg.size <= max_size {
    events.extend(leg)
  }

  events + way_to_end(flow, coverage, events)
}

// A shop can give the right state for a notice and still be harmed by it, as when it books a repeat
// twice. That only shows later, so each order goes on to the nearest final state, if there is one.
fn way_to_end(flow: Flow, coverage: Coverage, planned: [EventId]) -> List<EventId> {
  for state, route in flow.routes_from(
    flow.state_after(planned),
    it => not coverage.has_failed(it),
  ) {
    if flow.is_final(state) { return route }
  }

  []
}

// A shop may have failed a transition only because of the notices before it. So once nothing else
// is left, an order goes straight through it, to what lies beyond.
fn first_leg(flow: Flow, coverage: Coverage, edit rng: Rng) -> List<EventId>? {
  safe_leg(flow, coverage, [], edit rng)
    else leg_to_untested(flow, coverage, [], edit rng, it => coverage.mark(it) is not :impassable)
}

fn safe_leg(flow: Flow, coverage: Coverage, planned: [EventId], edit rng: Rng) -> List<EventId>? {
  leg_to_untested(flow, coverage, planned, edit rng, it => not coverage.has_failed(it))
}

// Returns the events that go on from `planned`, up to and including the nearest transition that's
// neither tested nor planned.
fn leg_to_untested(
  flow: Flow,
  coverage: Coverage,
  planned: [EventId],
  edit rng: Rng,
  may_take: fn(Transition) -> Bool,
) -> List<EventId>? {
  claim if result is none and planned.is_empty() {
    every it: Transition {
      if flow.has_event(it.event) and flow.can_reach(it.from, may_take) {
        coverage.mark(it) is not :untested
      }
    }
  }

  taken = Set.of(List.filled_by(planned.size, last => flow.last_transition(planned[..last + 1])))
  routes = flow.routes_from(flow.state_after(planned), may_take)
  for state, route in routes {
    invariant every it: Transition {
      if planned.is_empty()
          and flow.has_event(it.event)
          and routes.has(it.from)
          and not _rest.has(it.from) {
        coverage.mark(it) is not :untested
      }
    }

    untested = flow.transitions_from(state)
      .filter(it => coverage.mark(it) is :untested and not taken.has(it))
    if most_awkward(flow, untested, edit rng) is some(chosen) { return route + [chosen.event] }
  }

  none
}

// The notices that a shop should ignore come first, so that the move is tested after them.
fn most_awkward(flow: Flow, choices: [Transition], edit rng: Rng) -> Transition? {
  claim (result is none) == choices.is_empty()

  rng.choice(choices.filter(it => not flow.moves.has(it))) else rng.choice(choices)
}
