// A shop can get an optional notice right and still be harmed by it. That only matters once a
// required move shows it, so an order has to follow the notice up, by required moves alone.
import ./flow { EventId, Flow, StateId, Transition }

fn required_moves(flow: Flow, state: StateId) -> List<Transition> {
  flow.transitions_from(state).filter(it => flow.is_move(it) and flow.required.has(it))
}

pub spec fn has_required_move(flow: Flow, state: StateId) -> Bool {
  any it: Transition {
    it.from == state
      and flow.has_event(it.event)
      and flow.required.has(it)
      and flow.target(it) != state
  }
}

spec fn leads_to_no_end(flow: Flow, start: StateId) -> Bool {
  every route: List<EventId> {
    if flow.follow(start, route, it => flow.required.has(it)) is some(state) {
      has_required_move(flow, state)
    }
  }
}

// These transitions make a move, and none but required ones, until they come to a state that has no
// required move. If there's no way to such a state from `start`, any move will do.
pub spec fn goes_on_to_an_end(flow: Flow, start: StateId, later: [Transition]) -> Bool {
  any last in 0..later.size {
    flow.is_move(later[last])
      and (every at in 0..=last { flow.required.has(later[at]) or not flow.is_move(later[at]) })
      and (not has_required_move(flow, flow.target(later[last])) or leads_to_no_end(flow, start))
  }
}

// An order that takes these transitions follows that one up.
pub spec fn is_among(flow: Flow, transition: Transition, taken: [Transition]) -> Bool {
  any at in 0..taken.size {
    taken[at] == transition and goes_on_to_an_end(flow, flow.target(transition), taken[at + 1..])
  }
}

fn is_end(flow: Flow, state: StateId) -> Bool {
  claim result == not has_required_move(flow, state)

  required_moves(flow, state).is_empty()
}

pub fn is_needed(flow: Flow, transition: Transition) -> Bool {
  not flow.required.has(transition) and not is_end(flow, flow.target(transition))
}

fn way_to_nearest_end(flow: Flow, start: StateId) -> List<EventId>? {
  claim if result is none { leads_to_no_end(flow, start) }

  routes = flow.routes_from(start, it => flow.required.has(it))
  for state, route in routes {
    invariant every it, _ in routes { _rest.has(it) or has_required_move(flow, it) }

    if is_end(flow, state) { return route }
  }

  prove every route: List<EventId> {
    if flow.follow(start, route, it => flow.required.has(it)) is some(state) { routes.has(state) }
  }

  none
}

// The events that follow this transition up. If required moves lead to no end, one is enough.
pub fn way_on(flow: Flow, transition: Transition) -> List<EventId> {
  start = flow.target(transition)
  way_to_nearest_end(flow, start) else [required_moves(flow, start)[0].event]
}

// Whether an order follows this transition up by going on with `later`.
pub fn is_made_by(flow: Flow, transition: Transition, later: [Transition]) -> Bool {
  claim if result { goes_on_to_an_end(flow, flow.target(transition), later) }

  shortest = way_to_nearest_end(flow, flow.target(transition))
  var move_count = 0
  for step in later {
    if not flow.is_move(step) { continue }
    if not flow.required.has(step) { return false }
    move_count += 1
    way = shortest else return true
    if is_end(flow, flow.target(step)) { return move_count == way.size }
  }

  false
}
