// A flow is the provider's account of an order: its states, and the events that move it. It says
// what a shop should answer to any sequence of notices.

pub const max_states = 50
pub const max_events = 50

pub type Name = Text where 1 <= it.size <= 64

// Positions in a flow's lists of states and events.
pub type StateId = distinct u8
pub type EventId = distinct u8

// An event that arrives in a state. Every such pair is a transition, even if the order stays put.
pub data Transition { from: StateId, event: EventId }

pub data Flow {
  name: Name,
  states: List<Name>,
  events: List<Name>,
  initial: StateId,
  moves: Map<Transition, StateId>,  // only the transitions that lead to another state
  required: Set<Transition>,
}

pub fn Flow.state_name(self, state: StateId) -> Name { @states[u8(state)] }
pub fn Flow.event_name(self, event: EventId) -> Name { @events[u8(event)] }

pub fn Flow.target(self, transition: Transition) -> StateId {
  @moves.get(transition) else transition.from
}

// The state that a new order should be in once it has had these events.
pub fn Flow.state_after(self, events: [EventId]) -> StateId {
  claim result == @walk(events)

  var state = @initial
  for event in events { state = @target(Transition { from: state, event }) }

  state
}

spec fn Flow.walk(self, events: [EventId]) -> StateId {
  event = events.last() else return @initial
  from = @walk(events[..events.size - 1])
  @moves.get(Transition { from, event }) else from
}

// The answer that a shop should give to the last of these events.
pub fn Flow.expected_after(self, events: [EventId]) -> Name {
  claim @states.get(u8(@walk(events))) == result

  @state_name(@state_after(events))
}

// The transition that the last of these events puts a new order through.
pub fn Flow.last_transition(self, events: [EventId]) -> Transition {
  require events.size > 0
  claim result.from == @walk(events[..events.size - 1]) and events.last() == result.event

  last = events.size - 1
  Transition { from: @state_after(events[..last]), event: events[last] }
}

pub fn Flow.transitions_from(self, from: StateId) -> List<Transition> {
  List.filled_by(@events.size, event => Transition { from, event: EventId(u8(event)) })
}

pub fn Flow.is_final(self, state: StateId) -> Bool {
  not @transitions_from(state).any(transition => @moves.has(transition))
}

pub fn Flow.transitions(self) -> List<Transition> {
  var all = List<Transition>()
  for state in 0..@states.size { all.append(@transitions_from(StateId(u8(state)))) }
  all
}

// Returns a shortest list of events to each state that can be reached from `start` by transitions
// that `may_take` allows. The nearest states come first.
pub fn Flow.routes_from(
  self,
  start: StateId,
  may_take: fn(Transition) -> Bool,
) -> Map<StateId, List<EventId>> {
  var routes = Map<StateId, List<EventId>>(), waiting = Deque<(StateId, List<EventId>)>()
  routes[start] = []
  waiting.push_back((start, []))
  while waiting.pop_front() is some((state, route)) {
    for transition in @transitions_from(state) {
      target = @target(transition)
      if routes.has(target) or not may_take(transition) { continue }
      longer = route + [transition.event]
      routes[target] = longer
      waiting.push_back((target, longer))
    }
  }

  routes
}
