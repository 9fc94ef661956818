// A flow as staff write it, and the checks that make one fit to test a shop against.
import error
import json { Json }
import ./flow { EventId, Flow, Name, StateId, Transition, max_events, max_states }

pub data Line { from: Name, event: Name, to: Name, required: Bool = true }

pub type StateNames = List<Name> where 1 <= it.size <= max_states
pub type EventNames = List<Name> where 1 <= it.size <= max_events

pub data Description is Json {
  name: Name,
  states: StateNames,
  events: EventNames,
  initial: Name,
  transitions: List<Line>,
}

// Lists every transition, including those that staff left out.
pub fn describe(flow: Flow) -> Description {
  Description {
    name: flow.name,
    states: flow.states,
    events: flow.events,
    initial: flow.state_name(flow.initial),
    transitions: flow.transitions().map(transition => line_for(flow, transition)),
  }
}

pub fn line_for(flow: Flow, transition: Transition) -> Line {
  Line {
    from: flow.state_name(transition.from),
    event: flow.event_name(transition.event),
    to: flow.state_name(flow.target(transition)),
    required: flow.required.has(transition),
  }
}

// Fails with a 400 that names the field at fault.
pub fn Description.to_flow(self) -> Flow {
  check_distinct("states", @states)
  check_distinct("events", @events)
  initial = @find_state("initial", @initial)

  var listed = Map<Transition, Line>(), moves = Map<Transition, StateId>()
  for index, line in @transitions {
    field = "transitions[{index}]"
    from = @find_state("{field}.from", line.from)
    transition = Transition { from, event: @find_event("{field}.event", line.event) }
    to = @find_state("{field}.to", line.to)
    check(not listed.has(transition), field, "repeats an earlier line's state and event")
    listed[transition] = line
    if to != from { moves[transition] = to }
  }

  var flow = Flow { name: @name, states: @states, events: @events, initial, moves, required: Set() }
  check_reachable(flow)
  flow.required = required_transitions(flow, listed)
  flow
}

// A transition is required unless its line says otherwise, or a shop could only get to it by an
// optional one. Requiring it then would make that optional one required in all but name.
fn required_transitions(flow: Flow, listed: Map<Transition, Line>) -> Set<Transition> {
  // No shop can pass without answering anything.
  claim if succeeds { result.size > 0 }

  routes = flow.routes_from(flow.initial, transition => not is_optional(listed, transition))
  for index, transition in listed.keys() {
    check(
      routes.has(transition.from) or is_optional(listed, transition),
      "transitions[{index}]",
      "is required, but can only be reached by an optional transition",
    )
  }

  required =
    Set.of(flow.transitions().filter(it => routes.has(it.from) and not is_optional(listed, it)))
  check(required.size > 0, "transitions", "must leave at least one transition required")
  required
}

fn is_optional(listed: Map<Transition, Line>, transition: Transition) -> Bool {
  listed.get(transition) is some(line) and not line.required
}

fn check_reachable(flow: Flow) {
  routes = flow.routes_from(flow.initial, _ => true)
  for index in 0..flow.states.size {
    check(
      routes.has(StateId(u8(index))),
      "states[{index}]",
      "can't be reached from the initial state",
    )
  }
}

fn check_distinct(field: Str, names: [Name]) {
  for index, name in names {
    check(not names[..index].has(name), "{field}[{index}]", "is listed twice")
  }
}

fn Description.find_state(self, field: Str, name: Name) -> StateId {
  StateId(u8(error.check_field(field, @states.find(name), "isn't one of the states")))
}

fn Description.find_event(self, field: Str, name: Name) -> EventId {
  EventId(u8(error.check_field(field, @events.find(name), "isn't one of the events")))
}

fn check(holds: Bool, field: Str, message: Literal) {
  error.check_field(field, if holds { some(()) } else { none }, message)
}
