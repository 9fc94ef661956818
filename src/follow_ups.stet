// A shop can get an optional notice right and still be harmed by it. That only matters once a
// required move shows it, so an order has to follow the notice up, by required moves alone.
import ./flow { EventId, Flow, StateId, Transition }

fn required_moves(flow: Flow, state: StateId) -> List<Transition> {
  flow.transitions_from(state).filter(it => flow.is_move(it) and flow.required.has(it))
}

fn is_end(flow: Flow, state: StateId) -> Bool { required_moves(flow, state).is_empty() }

pub fn is_needed(flow: Flow, transition: Transition) -> Bool {
  not flow.required.has(transition) and not is_end(flow, flow.target(transition))
}

fn way_to_nearest_end(flow: Flow, start: StateId) -> List<EventId>? {
  for state, route in flow.routes_from(start, it => flow.required.has(it)) {
    if is_end(flow, state) { return route }
  }

  none
}

// The events that follow this transition up. If required moves lead to no end, one is enough.
pub fn way_on(flow: Flow, transition: Transition) -> List<EventId> {
  start = flow.target(transition)
  way_to_nearest_end(flow, start) else [required_moves(flow, start)[0].event]
}

// Whether an order follows this transition up by going on with `later`.
pub fn is_made_by(flow: Flow, transition: Transition, later: [Transition]) -> Bool {
  shortest = way_to_nearest_end(flow, flow.target(transition))
  var move_count = 0
  for step in later {
    if not flow.is_move(step) { continue }
    if not flow.required.has(step) { return false }
    move_count += 1
    way = shortest else return true
    if is_end(flow, flow.target(step)) { return move_count == way.size }
  }

  false
}
