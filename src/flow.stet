// A flow is the provider's account of an order: its states, and the events that move it. It says
// what a shop should answer to any sequence of notices.

pub const max_states = 50
pub const max_events = 50
pub const max_scenarios = 100
pub const max_scenario_events = 50

pub type Name = Text where 1 <= it.size <= 64

// Positions in a flow's lists of states and events.
pub type StateId = distinct u8
pub type EventId = distinct u8

// An event that arrives in a state. Every such pair is a transition, even if the order stays put.
pub data Transition { from: StateId, event: EventId }

// A sequence of events that staff want every attempt to send.
pub data Scenario { name: Name, events: List<EventId> }

pub data Flow {
  name: Name,
  states: List<Name>,
  events: List<Name>,
  initial: StateId,
  moves: Map<Transition, StateId>,  // only the transitions that lead to another state
  required: Set<Transition>,
  scenarios: List<Scenario> = [],
}

pub fn Flow.state_name(self, state: StateId) -> Name { @states[u8(state)] }
pub fn Flow.event_name(self, event: EventId) -> Name { @events[u8(event)] }

pub spec fn Flow.has_event(self, event: EventId) -> Bool { u8(event) < @events.size }

// Whether this is `earlier` with one more scenario at the end, which has room and a new name.
pub fn Flow.adds_scenario_to(self, earlier: Flow) -> Bool {
  added = @scenarios.last() else return false
  self == Flow { ..earlier, scenarios: earlier.scenarios + [added] }
    and @scenarios.size <= max_scenarios
    and not earlier.scenarios.any(it => it.name == added.name)
}

pub spec fn Flow.differs_only_in_scenarios(self, other: Flow) -> Bool {
  identical(self, Flow { ..other, scenarios: @scenarios })
}

pub fn Flow.target(self, transition: Transition) -> StateId {
  @moves.get(transition) else transition.from
}

// A transition that isn't a move is ignored.
pub fn Flow.is_move(self, transition: Transition) -> Bool { @target(transition) != transition.from }

// The state that a new order should be in once it has had these events.
pub fn Flow.state_after(self, events: [EventId]) -> StateId {
  claim result == @walk(events)

  var state = @initial
  for event in events { state = @target(Transition { from: state, event }) }

  state
}

pub spec fn Flow.walk(self, events: [EventId]) -> StateId {
  event = events.last() else return @initial
  from = @walk(events[..events.size - 1])
  @moves.get(Transition { from, event }) else from
}

// The answer that a shop should give to the last of these events.
pub fn Flow.expected_after(self, events: [EventId]) -> Name {
  claim @states.get(u8(@walk(events))) == result

  @state_name(@state_after(events))
}

// The transition that the last of these events puts a new order through.
pub fn Flow.last_transition(self, events: [EventId]) -> Transition {
  require events.size > 0
  claim result.from == @walk(events[..events.size - 1]) and events.last() == result.event

  last = events.size - 1
  Transition { from: @state_after(events[..last]), event: events[last] }
}

pub fn Flow.transitions_taken(self, events: [EventId]) -> List<Transition> {
  claim result.size == events.size
  claim every at, it in result { it.from == @walk(events[..at]) and it.event == events[at] }

  var taken = List<Transition>(), state = @initial
  for event in events {
    transition = Transition { from: state, event }
    taken.push(transition)
    state = @target(transition)
  }

  taken
}

pub fn Flow.transitions_from(self, from: StateId) -> List<Transition> {
  claim every it: Transition { result.has(it) == (it.from == from and @has_event(it.event)) }

  List.filled_by(@events.size, event => Transition { from, event: EventId(u8(event)) })
}

pub fn Flow.transitions(self) -> List<Transition> {
  claim every it: Transition {
    result.has(it) == (u8(it.from) < @states.size and @has_event(it.event))
  }

  var all = List<Transition>()
  for state in 0..@states.size { all.append(@transitions_from(StateId(u8(state)))) }
  all
}

// Where these events lead from `start`, or none if they need a transition that isn't allowed.
pub spec fn Flow.follow(
  self,
  start: StateId,
  events: [EventId],
  may_take: fn(Transition) -> Bool,
) -> StateId? {
  event = events.last() else return start
  from = try @follow(start, events[..events.size - 1], may_take)
  transition = Transition { from, event }
  if @has_event(event) and may_take(transition) { @target(transition) } else { none }
}

pub spec fn Flow.can_reach(self, state: StateId, may_take: fn(Transition) -> Bool) -> Bool {
  any route: List<EventId> { @follow(@initial, route, may_take) == state }
}

// A shop can get to each required transition without taking an optional one.
pub spec fn Flow.is_passable(self) -> Bool {
  every it in @required {
    @has_event(it.event) and @can_reach(it.from, step => @required.has(step))
  }
}

// Returns a shortest list of events to each state that can be reached from `start` by transitions
// that `may_take` allows. The nearest states come first.
pub fn Flow.routes_from(
  self,
  start: StateId,
  may_take: fn(Transition) -> Bool,
) -> Map<StateId, List<EventId>> {
  claim every state, route in result { @follow(start, route, may_take) == state }
  claim every route: List<EventId> {
    if @follow(start, route, may_take) is some(state) { result.has(state) }
  }

  var routes = Map<StateId, List<EventId>>(), waiting = Deque<(StateId, List<EventId>)>()
  routes[start] = []
  waiting.push_back((start, []))
  while waiting.pop_front() is some((state, route)) {
    // Each route leads where it says, and only a waiting state can lead to one that isn't found
    // yet.
    invariant routes.has(start)
    invariant every end, way in routes { @follow(start, way, may_take) == end }
    invariant every next in waiting { @follow(start, next.1, may_take) == next.0 }
    invariant every it: Transition {
      if routes.has(it.from) and @has_event(it.event) and may_take(it) {
        routes.has(@target(it)) or any next in waiting { next.0 == it.from }
      }
    }

    leaving = @transitions_from(state)
    for done, transition in leaving {
      invariant every end, way in routes { @follow(start, way, may_take) == end }
      invariant every next in waiting { @follow(start, next.1, may_take) == next.0 }
      invariant every it: Transition {
        if routes.has(it.from) and @has_event(it.event) and may_take(it) {
          routes.has(@target(it))
            or leaving[done..].has(it)
            or any next in waiting { next.0 == it.from }
        }
      }

      target = @target(transition)
      if routes.has(target) or not may_take(transition) { continue }
      longer = route + [transition.event]
      routes[target] = longer
      waiting.push_back((target, longer))
    }
  }

  routes
}

// A state stays within reach if more transitions are allowed, whatever else in the flow changes.
pub proof fn Flow.allow_more(
  self,
  fewer: fn(Transition) -> Bool,
  other: Flow,
  more: fn(Transition) -> Bool,
) {
  require other.initial == @initial and other.events == @events and identical(other.moves, @moves)
  require every it: Transition {
    if @has_event(it.event) and fewer(it) and @can_reach(it.from, fewer) { more(it) }
  }

  claim every state: StateId {
    if @can_reach(state, fewer) { other.can_reach(state, more) }
  }

  prove every route: List<EventId> {
    if @follow(@initial, route, fewer) is some(end) {
      other.follow(other.initial, route, more) == end
    }
  }
}

pub proof fn Flow.stays_among_states(self, may_take: fn(Transition) -> Bool) {
  require u8(@initial) < @states.size and every _, to in @moves { u8(to) < @states.size }
  claim every state: StateId {
    if @can_reach(state, may_take) { u8(state) < @states.size }
  }

  prove every route: List<EventId> {
    if @follow(@initial, route, may_take) is some(end) { u8(end) < @states.size }
  }
}
