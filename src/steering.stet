// Chooses the events for a new order, so that each one tests a new transition, is on a shortest
// way to one, or takes the order on to its end.
import random { Rng }
import ./coverage { Coverage }
import ./flow { EventId, Flow, StateId, Transition }

// How far an order looks for more untested transitions after its first. Longer orders are more
// awkward, but take more replays to shorten.
const max_further_events = 12

// The transitions that an order keeps to.
type Scope = required | all

fn Scope.has(self, flow: Flow, transition: Transition) -> Bool {
  self is :all or flow.required.has(transition)
}

fn Scope.is_safe(self, flow: Flow, coverage: Coverage, transition: Transition) -> Bool {
  @has(flow, transition) and not coverage.has_failed(transition)
}

fn Scope.is_final(self, flow: Flow, state: StateId) -> Bool {
  not flow.transitions_from(state).any(it => flow.moves.has(it) and @has(flow, it))
}

// Returns none if no untested transition can be reached.
//
// Required transitions are tested first, in orders of their own. A wrong answer on an optional one
// would end the order without failing the shop, and so hide the harm of the notices before it.
pub fn plan_order(flow: Flow, coverage: Coverage, edit rng: Rng) -> List<EventId>? {
  claim if result is none { coverage.is_exhausted(flow) }

  if safe_leg(flow, coverage, :required, [], edit rng) is some(leg) {
    return complete_order(flow, coverage, :required, leg, edit rng)
  }

  complete_order(flow, coverage, :all, try first_leg(flow, coverage, edit rng), edit rng)
}

fn complete_order(
  flow: Flow,
  coverage: Coverage,
  scope: Scope,
  take first: List<EventId>,
  edit rng: Rng,
) -> List<EventId> {
  max_size = first.size + max_further_events
  var events = first
  while safe_leg(flow, coverage, scope, events, edit rng) is some(leg)
      and events.size + leg.size <= max_size {
    events.extend(leg)
  }

  events + way_to_end(flow, coverage, scope, events)
}

// A shop can give the right state for a notice and still be harmed by it, as when it books a repeat
// twice. That only shows later, so each order goes on to the nearest final state, if there is one.
fn way_to_end(flow: Flow, coverage: Coverage, scope: Scope, planned: [EventId]) -> List<EventId> {
  routes = flow.routes_from(flow.state_after(planned), it => scope.is_safe(flow, coverage, it))
  for state, route in routes {
    if scope.is_final(flow, state) { return route }
  }

  []
}

// A shop may have failed a transition only because of the notices before it. So once nothing else
// is left, an order goes straight through it, to what lies beyond.
fn first_leg(flow: Flow, coverage: Coverage, edit rng: Rng) -> List<EventId>? {
  safe_leg(flow, coverage, :all, [], edit rng) else leg_to_untested(
    flow,
    coverage,
    :all,
    [],
    edit rng,
    it => coverage.mark(it) is not :impassable,
  )
}

fn safe_leg(
  flow: Flow,
  coverage: Coverage,
  scope: Scope,
  planned: [EventId],
  edit rng: Rng,
) -> List<EventId>? {
  leg_to_untested(flow, coverage, scope, planned, edit rng, it => scope.is_safe(flow, coverage, it))
}

// Returns the events that go on from `planned`, up to and including the nearest transition in
// `scope` that's neither tested nor planned.
fn leg_to_untested(
  flow: Flow,
  coverage: Coverage,
  scope: Scope,
  planned: [EventId],
  edit rng: Rng,
  may_take: fn(Transition) -> Bool,
) -> List<EventId>? {
  claim if result is none and planned.is_empty() {
    every it: Transition {
      if flow.has_event(it.event) and scope.has(flow, it) and flow.can_reach(it.from, may_take) {
        coverage.mark(it) is not :untested
      }
    }
  }

  taken = Set.of(List.filled_by(planned.size, last => flow.last_transition(planned[..last + 1])))
  routes = flow.routes_from(flow.state_after(planned), may_take)
  for state, route in routes {
    invariant every it: Transition {
      if planned.is_empty()
          and flow.has_event(it.event)
          and scope.has(flow, it)
          and routes.has(it.from)
          and not _rest.has(it.from) {
        coverage.mark(it) is not :untested
      }
    }

    untested = flow.transitions_from(state)
      .filter(it => scope.has(flow, it) and coverage.mark(it) is :untested and not taken.has(it))
    if most_awkward(flow, untested, edit rng) is some(chosen) { return route + [chosen.event] }
  }

  none
}

// The notices that a shop should ignore come first, so that the move is tested after them.
fn most_awkward(flow: Flow, choices: [Transition], edit rng: Rng) -> Transition? {
  claim (result is none) == choices.is_empty()

  rng.choice(choices.filter(it => not flow.moves.has(it))) else rng.choice(choices)
}
