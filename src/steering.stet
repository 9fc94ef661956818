// Chooses the events for a new order, so that each one tests a new transition or pair, is on a
// way to one, follows an optional transition up, or takes the order on to its end.
import random { Rng }
import ./coverage { Coverage }
import ./flow { EventId, Flow, StateId, Transition }
import ./follow_ups
import ./pairs { Pair }

// How far an order looks for more to test after it has begun to. Longer orders are more
// awkward, but take more replays to shorten. The first leg is sent whole even if it's longer, since
// each part of it would need the move, and the way there, again.
const max_further_events = 12

// A shortest way to a state, and the events that test something new from there.
type Leg { route: List<EventId>, tests: List<EventId> }

fn Leg.events(self) -> List<EventId> { @route + @tests }

// The transitions that an order keeps to.
type Scope = required | all

fn Scope.has(self, flow: Flow, transition: Transition) -> Bool {
  self is :all or flow.required.has(transition)
}

fn Scope.is_safe(self, flow: Flow, coverage: Coverage, transition: Transition) -> Bool {
  @has(flow, transition) and not coverage.is_avoided(flow, transition)
}

fn Scope.needs_test(self, flow: Flow, coverage: Coverage, transition: Transition) -> Bool {
  @has(flow, transition) and coverage.needs_test(transition)
}

fn Scope.is_final(self, flow: Flow, state: StateId) -> Bool {
  not flow.transitions_from(state).any(it => flow.is_move(it) and @has(flow, it))
}

// Returns none if no untested transition, pair or follow-up can be reached.
//
// Required transitions are tested first, in orders of their own. A wrong answer on an optional one
// would end the order without failing the shop, and so hide the harm of the notices before it.
pub fn plan_order(flow: Flow, coverage: Coverage, edit rng: Rng) -> List<EventId>? {
  claim if result is none { coverage.is_exhausted(flow) }

  if safe_leg(flow, coverage, :required, [], edit rng) is some(leg) {
    return complete_order(flow, coverage, :required, leg, edit rng)
  }

  // Follow-ups come before the orders that could make the ways to them impassable.
  if follow_up(flow, coverage) is some(events) { return events }

  if first_leg(flow, coverage, edit rng) is some(leg) {
    return complete_order(flow, coverage, :all, leg, edit rng)
  }

  // The pairs that are left lie behind a failed transition, and may show another bug. They come
  // last, since going through it can make it impassable.
  leg = try leg_to_pairs(flow, coverage, [], edit rng, it => coverage.leads_to_pairs(flow, it))

  complete_order(flow, coverage, :required, leg, edit rng)
}

// An order that takes an owed transition, and then only required moves. It goes the way that the
// shop got right, unless that's impassable by now. The longest goes first, since it may follow up
// others that lie along it.
fn follow_up(flow: Flow, coverage: Coverage) -> List<EventId>? {
  claim if result is none { coverage.has_no_follow_up_left(flow) }

  if coverage.owed.is_empty() or coverage.has_failed_required(flow) { return none }
  routes = flow.routes_from(flow.initial, it => coverage.may_go_through(it))
  var ways = List<List<EventId>>()
  for transition, known in coverage.owed {
    invariant every it: Transition {
      if ways.is_empty() and coverage.owed.has(it) and not _rest.has(it) {
        coverage.is_cut_off(flow, it)
      }
    }

    if not coverage.may_go_through(transition) { continue }
    route = routes.get(transition.from) else continue
    is_open = flow.transitions_taken(known).all(it => coverage.may_go_through(it))
    ways.push(if is_open { known } else { route + [transition.event] })
  }

  longest = try ways.max_by(it => it.size)
  longest + follow_ups.way_on(flow, flow.last_transition(longest))
}

fn complete_order(
  flow: Flow,
  coverage: Coverage,
  scope: Scope,
  first: Leg,
  edit rng: Rng,
) -> List<EventId> {
  max_size = first.route.size + 1 + max_further_events
  var events = first.events()
  while safe_leg(flow, coverage, scope, events, edit rng) is some(leg)
      and events.size + leg.events().size <= max_size {
    events.extend(leg.events())
  }

  events + way_to_end(flow, coverage, scope, events)
}

// A shop can give the right state for a notice and still be harmed by it, as when it books a repeat
// twice. That only shows later, so each order goes on to the nearest final state, if there is one.
fn way_to_end(flow: Flow, coverage: Coverage, scope: Scope, planned: [EventId]) -> List<EventId> {
  routes = flow.routes_from(flow.state_after(planned), it => scope.is_safe(flow, coverage, it))
  for state, route in routes {
    if scope.is_final(flow, state) { return route }
  }

  []
}

// A shop may have failed a transition only because of the notices before it. So once nothing else
// is left, an order goes straight through it, to what lies beyond.
fn first_leg(flow: Flow, coverage: Coverage, edit rng: Rng) -> Leg? {
  safe_leg(flow, coverage, :all, [], edit rng)
    else leg_to_untested(flow, coverage, :all, [], edit rng, it => coverage.may_go_through(it))
}

// Pairs come first, since they test most of the required transitions along the way.
fn safe_leg(
  flow: Flow,
  coverage: Coverage,
  scope: Scope,
  planned: [EventId],
  edit rng: Rng,
) -> Leg? {
  if scope is :required {
    leg = leg_to_pairs(flow, coverage, planned, edit rng, it => scope.is_safe(flow, coverage, it))
    if leg is not none { return leg }
  }

  leg_to_untested(flow, coverage, scope, planned, edit rng, it => scope.is_safe(flow, coverage, it))
}

// Returns a leg that goes on from `planned` to the nearest move with pairs that are neither covered
// nor planned, and tests them all. A pair has nothing more to show once its second has failed.
fn leg_to_pairs(
  flow: Flow,
  coverage: Coverage,
  planned: [EventId],
  edit rng: Rng,
  may_take: fn(Transition) -> Bool,
) -> Leg? {
  claim if result is none and planned.is_empty() { coverage.has_no_pair_left(flow, may_take) }

  var taken = Set<Pair>()
  for last in 0..planned.size {
    invariant last > 0 or taken.size == 0

    taken.extend(pairs.completed_by(flow, planned[..last + 1]))
  }

  routes = flow.routes_from(flow.state_after(planned), may_take)
  for state, route in routes {
    invariant every it: Pair {
      if planned.is_empty()
          and flow.has_event(it.move.event)
          and coverage.lacks(flow, it)
          and may_take(it.first())
          and routes.has(it.move.from)
          and not _rest.has(it.move.from) {
        coverage.has_failed(it.second(flow))
      }
    }

    wanted = coverage.missing_pairs_from(flow, state).filter(it => {
      may_take(it.first()) and not coverage.has_failed(it.second(flow)) and not taken.has(it)
    })

    if rng.choice(wanted) is some(chosen) {
      return Leg { route, tests: around_move(flow, planned + route, chosen.move, wanted, edit rng) }
    }
  }

  none
}

// The events that cover the move's wanted pairs: those to ignore that `planned` doesn't already end
// with, then the move, and then its repeat.
fn around_move(
  flow: Flow,
  planned: [EventId],
  move: Transition,
  wanted: [Pair],
  edit rng: Rng,
) -> List<EventId> {
  begun = pairs.completed_by(flow, planned + [move.event])
  own = wanted.filter(it => it.move == move and not begun.has(it))
  var events = own.filter(it => not it.is_repeat()).map(it => it.partner)
  rng.shuffle(edit events)
  events.push(move.event)
  if own.any(it => it.is_repeat()) { events.push(move.event) }
  events
}

// Returns a leg that goes on from `planned`, up to and including the nearest transition in
// `scope` that's neither tested nor planned.
fn leg_to_untested(
  flow: Flow,
  coverage: Coverage,
  scope: Scope,
  planned: [EventId],
  edit rng: Rng,
  may_take: fn(Transition) -> Bool,
) -> Leg? {
  claim if result is none and planned.is_empty() {
    every it: Transition {
      if flow.has_event(it.event) and scope.has(flow, it) and flow.can_reach(it.from, may_take) {
        not coverage.needs_test(it)
      }
    }
  }

  taken = Set.of(flow.transitions_taken(planned))
  routes = flow.routes_from(flow.state_after(planned), may_take)
  for state, route in routes {
    invariant every it: Transition {
      if planned.is_empty()
          and flow.has_event(it.event)
          and scope.has(flow, it)
          and routes.has(it.from)
          and not _rest.has(it.from) {
        not coverage.needs_test(it)
      }
    }

    untested = flow.transitions_from(state)
      .filter(it => scope.needs_test(flow, coverage, it) and not taken.has(it))
    if most_awkward(flow, untested, edit rng) is some(chosen) {
      return Leg { route, tests: [chosen.event] }
    }
  }

  none
}

// The notices that a shop should ignore come first, so that the move is tested after them.
fn most_awkward(flow: Flow, choices: [Transition], edit rng: Rng) -> Transition? {
  claim (result is none) == choices.is_empty()

  rng.choice(choices.filter(it => not flow.is_move(it))) else rng.choice(choices)
}
