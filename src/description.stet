// A flow as staff write it, and the checks that make one fit to test a shop against.
import error
import json { Json }
import ./flow {
  EventId, Flow, Name, Scenario, StateId, Transition, max_events, max_scenario_events,
  max_scenarios, max_states,
}

pub data Line { from: Name, event: Name, to: Name, required: Bool = true }

pub type StateNames = List<Name> where 1 <= it.size <= max_states
pub type EventNames = List<Name> where 1 <= it.size <= max_events

pub type ScenarioEvents = List<Name> where 1 <= it.size <= max_scenario_events
pub data WrittenScenario is Json { name: Name, events: ScenarioEvents }
pub type WrittenScenarios = List<WrittenScenario> where it.size <= max_scenarios

pub data Description is Json {
  name: Name,
  states: StateNames,
  events: EventNames,
  initial: Name,
  transitions: List<Line>,
  scenarios: WrittenScenarios = [],
}

// Lists every transition, including those that staff left out.
pub fn describe(flow: Flow) -> Description {
  Description {
    name: flow.name,
    states: flow.states,
    events: flow.events,
    initial: flow.state_name(flow.initial),
    transitions: flow.transitions().map(transition => line_for(flow, transition)),
    scenarios: flow.scenarios.map(scenario => {
      WrittenScenario {
        name: scenario.name,
        events: scenario.events.map(it => flow.event_name(it)),
      }
    }),
  }
}

pub fn line_for(flow: Flow, transition: Transition) -> Line {
  claim result.shows(flow, transition)

  Line {
    from: flow.state_name(transition.from),
    event: flow.event_name(transition.event),
    to: flow.state_name(flow.target(transition)),
    required: flow.required.has(transition),
  }
}

pub spec fn Line.shows(self, flow: Flow, transition: Transition) -> Bool {
  flow.states.get(u8(transition.from)) == @from
    and flow.events.get(u8(transition.event)) == @event
    and flow.states.get(u8(flow.target(transition))) == @to
    and flow.required.has(transition) == @required
}

spec fn Description.is_about(self, line: Line, transition: Transition) -> Bool {
  @states.get(u8(transition.from)) == line.from and @events.get(u8(transition.event)) == line.event
}

spec fn Description.calls_optional(self, transition: Transition) -> Bool {
  any line in @transitions { @is_about(line, transition) and not line.required }
}

spec fn Description.has_scenarios(self, scenarios: [Scenario]) -> Bool {
  scenarios.size == @scenarios.size
    and every index, it in scenarios { @scenarios[index].is_read_as(it, @events) }
}

pub spec fn WrittenScenario.fits(self, event_names: [Name], others: [Scenario]) -> Bool {
  (every it in others { it.name != @name }) and every name in @events { event_names.has(name) }
}

spec fn are_within_limits(scenarios: [Scenario]) -> Bool {
  scenarios.size <= 100 and every j in 0..scenarios.size {
    every i in 0..j { scenarios[i].name != scenarios[j].name }
  }
}

pub spec fn WrittenScenario.is_read_as(self, scenario: Scenario, names: [Name]) -> Bool {
  scenario.name == @name
    and scenario.events.size == @events.size
    and every at, event in scenario.events { names.get(u8(event)) == @events[at] }
}

// Fails with a 400 that names the field at fault.
pub fn Description.to_flow(self) -> Flow {
  claim if succeeds { result.required.size > 0 and result.is_passable() }
  claim if succeeds {
    result.name == @name
      and result.states == @states
      and result.events == @events
      and @states.get(u8(result.initial)) == @initial
  }

  // No line is dropped, and each has the target and the requirement that staff gave it.
  claim if succeeds {
    every line in @transitions {
      any it: Transition { @is_about(line, it) }
    }
  }

  claim if succeeds {
    every line in @transitions {
      every it: Transition {
        if @is_about(line, it) {
          @states.get(u8(result.target(it))) == line.to and result.required.has(it) == line.required
        }
      }
    }
  }

  // Nothing but a line moves an order.
  claim if succeeds {
    every it: Transition {
      result.target(it) == it.from or any line in @transitions { @is_about(line, it) }
    }
  }

  // What's required is all that an order can be put through without an optional line.
  claim if succeeds {
    every it: Transition {
      result.required.has(it)
        == (result.has_event(it.event)
          and not @calls_optional(it)
          and result.can_reach(it.from, step => not @calls_optional(step)))
    }
  }

  claim if succeeds {
    @has_scenarios(result.scenarios) and are_within_limits(result.scenarios)
  }

  check_distinct("states", @states)
  check_distinct("events", @events)
  initial = @find_state("initial", @initial)

  var listed = Map<Transition, Line>(), moves = Map<Transition, StateId>()
  for index, line in @transitions {
    invariant every it, known in listed {
      @transitions.has(known)
        and @is_about(known, it)
        and @states.get(u8(moves.get(it) else it.from)) == known.to
    }

    invariant every it, _ in moves { listed.has(it) }
    invariant every known in @transitions[..index] {
      any it: Transition { @is_about(known, it) }
    }

    invariant every known in @transitions[..index] {
      every it: Transition {
        if @is_about(known, it) { listed.get(it) == known }
      }
    }

    field = "transitions[{index}]"
    from = @find_state("{field}.from", line.from)
    transition = Transition { from, event: find_event(@events, "{field}.event", line.event) }
    to = @find_state("{field}.to", line.to)
    check(not listed.has(transition), field, "repeats an earlier line's state and event")
    listed[transition] = line
    if to != from { moves[transition] = to }
  }

  var flow = Flow {
    name: @name,
    states: @states,
    events: @events,
    initial,
    moves,
    required: Set(),
    scenarios: @read_scenarios(),
  }

  check_reachable(flow)
  spec draft = flow
  flow.required = required_transitions(flow, listed)

  // `listed` and the lines agree on what's optional, so the same states are within reach by both.
  prove every it: Transition { is_optional(listed, it) == @calls_optional(it) }
  proof draft.allow_more(
    step => not is_optional(listed, step),
    flow,
    step => not @calls_optional(step),
  )
  proof flow.allow_more(
    step => not @calls_optional(step),
    draft,
    step => not is_optional(listed, step),
  )
  proof flow.stays_among_states(step => not @calls_optional(step))
  prove every it: Transition {
    flow.required.has(it)
      == (flow.has_event(it.event)
        and not @calls_optional(it)
        and flow.can_reach(it.from, step => not @calls_optional(step)))
  }

  proof flow.allow_more(step => not @calls_optional(step), flow, step => flow.required.has(step))
  flow
}

fn Description.read_scenarios(self) -> List<Scenario> {
  claim if succeeds { @has_scenarios(result) and are_within_limits(result) }

  var scenarios = List<Scenario>()
  for index, written in @scenarios {
    scenarios.push(written.read("scenarios[{index}].", @events, scenarios))
  }

  scenarios
}

// Fails with a 400 that names the field at fault, after `prefix`.
pub fn WrittenScenario.read(
  self,
  prefix: Str,
  event_names: [Name],
  others: [Scenario],
) -> Scenario {
  claim succeeds == @fits(event_names, others)
  claim if succeeds { @is_read_as(result, event_names) }

  check(not others.any(it => it.name == @name), "{prefix}name", "is listed twice")
  var events = List<EventId>()
  for at, name in @events {
    events.push(find_event(event_names, "{prefix}events[{at}]", name))
  }

  Scenario { name: @name, events }
}

// A transition is required unless its line says otherwise, or a shop could only get to it by an
// optional one. Requiring it then would make that optional one required in all but name.
fn required_transitions(flow: Flow, listed: Map<Transition, Line>) -> Set<Transition> {
  // No shop can pass without answering anything.
  claim if succeeds { result.size > 0 }
  claim if succeeds {
    every it, line in listed {
      if flow.has_event(it.event) and u8(it.from) < flow.states.size {
        result.has(it) == line.required
      }
    }
  }

  claim if succeeds {
    every it: Transition {
      result.has(it)
        == (flow.has_event(it.event)
          and u8(it.from) < flow.states.size
          and not is_optional(listed, it)
          and flow.can_reach(it.from, step => not is_optional(listed, step)))
    }
  }

  routes = flow.routes_from(flow.initial, transition => not is_optional(listed, transition))
  prove every state, _ in routes { flow.can_reach(state, step => not is_optional(listed, step)) }
  for index, transition in listed.keys() {
    check(
      routes.has(transition.from) or is_optional(listed, transition),
      "transitions[{index}]",
      "is required, but can only be reached by an optional transition",
    )
  }

  required =
    Set.of(flow.transitions().filter(it => routes.has(it.from) and not is_optional(listed, it)))
  check(required.size > 0, "transitions", "must leave at least one transition required")
  required
}

fn is_optional(listed: Map<Transition, Line>, transition: Transition) -> Bool {
  listed.get(transition) is some(line) and not line.required
}

fn check_reachable(flow: Flow) {
  routes = flow.routes_from(flow.initial, _ => true)
  for index in 0..flow.states.size {
    check(
      routes.has(StateId(u8(index))),
      "states[{index}]",
      "can't be reached from the initial state",
    )
  }
}

fn check_distinct(field: Str, names: [Name]) {
  claim if succeeds {
    every j in 0..names.size {
      every i in 0..j { names[i] != names[j] }
    }
  }

  for index, name in names {
    check(not names[..index].has(name), "{field}[{index}]", "is listed twice")
  }
}

fn Description.find_state(self, field: Str, name: Name) -> StateId {
  StateId(u8(error.check_field(field, @states.find(name), "isn't one of the states")))
}

fn find_event(event_names: [Name], field: Str, name: Name) -> EventId {
  EventId(u8(error.check_field(field, event_names.find(name), "isn't one of the events")))
}

fn check(holds: Bool, field: Str, message: Literal) {
  error.check_field(field, if holds { some(()) } else { none }, message)
}
