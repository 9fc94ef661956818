// Flows that several modules' tests share.
import json
import ./description { Description, Line, WrittenScenario }
import ./flow { EventId, Flow, Name, StateId, Transition }

// Five states. A decline sends an order back to the start, and disputes are optional.
pub const decline_loop_json = `
  {
    "name": "payment",
    "states": ["created", "pending", "paid", "refunded", "disputed"],
    "events": ["authorize", "settle", "decline", "refund", "dispute"],
    "initial": "created",
    "transitions": [
      {"from": "created", "event": "authorize", "to": "pending"},
      {"from": "pending", "event": "settle", "to": "paid"},
      {"from": "pending", "event": "decline", "to": "created"},
      {"from": "paid", "event": "refund", "to": "refunded"},
      {"from": "paid", "event": "dispute", "to": "disputed", "required": false},
      {"from": "disputed", "event": "refund", "to": "refunded", "required": false}
    ]
  }
  `

pub fn decline_loop() -> Description { json.decode<Description>(decline_loop_json) }
pub fn decline_loop_flow() -> Flow { decline_loop().to_flow() }

// Reads lines such as "created settle paid", each of which may end in "optional". The first starts
// in the initial state.
pub fn description_with(lines: [Str]) -> Description {
  var states = List<Name>(), events = List<Name>(), transitions = List<Line>()
  for line in lines {
    [from, event, to, ..] = line.words().list() else panic("a line has three names")
    states.push_unique(from)
    states.push_unique(to)
    events.push_unique(event)
    transitions.push(Line { from, event, to, required: not line.ends_with(" optional") })
  }

  Description { name: "any", initial: states[0], states, events, transitions }
}

// A flow of the size that a provider would publish, with ten events and every line required.
pub fn ten_states() -> Description {
  description_with([
    "created pending pending",
    "created settled paid",
    "pending settled paid",
    "created rejected rejected",
    "pending rejected rejected",
    "created expired expired",
    "pending expired expired",
    "expired settled paid_late",
    "paid refund_started refunding",
    "paid_late refund_started refunding",
    "refunding refund_failed paid",
    "refunding refunded refunded",
    "paid refunded refunded",
    "paid recall disputed",
    "disputed recall_denied paid",
    "disputed recall_upheld returned",
  ])
}

// An order is paid and then refunded. `more` has any further lines.
pub fn one_step_refund(more: [Str] = []) -> Description {
  description_with(["created settle paid", "paid refund refunded"] + more)
}

// A refund takes two moves, so harm to a paid order can show one move later.
pub fn two_step_refund(more: [Str] = []) -> Description {
  lines = ["created settle paid", "paid start_refund refunding", "refunding finish_refund refunded"]
  description_with(lines + more)
}

// A paid order may be disputed, and a deny makes it paid again.
pub fn optional_disputes() -> Description {
  one_step_refund(["paid dispute disputed optional", "disputed deny paid optional"])
}

// Reads names such as "settle refund".
pub fn scenario(name: Name, events: Str) -> WrittenScenario {
  WrittenScenario { name, events: events.words().map(event => copy event) }
}

// For `ten_states`.
pub fn three_scenarios() -> List<WrittenScenario> {
  [
    scenario("second refund", "settled refund_started refund_failed refund_started refunded"),
    scenario("late refund fails", "expired settled refund_started refund_failed"),
    scenario("pending again", "pending settled pending"),
  ]
}

fn event_named(flow: Flow, name: Str) -> EventId {
  EventId(u8(flow.events.find_where(it => it == name) else panic("no such event")))
}

// Reads names such as "authorize settle".
pub fn events_named(flow: Flow, names: Str) -> List<EventId> {
  names.words().map(name => event_named(flow, name))
}

pub fn transition_named(flow: Flow, state: Str, event: Str) -> Transition {
  from = StateId(u8(flow.states.find_where(it => it == state) else panic("no such state")))
  Transition { from, event: event_named(flow, event) }
}

pub fn flow_with(description: Description, listed: [WrittenScenario]) -> Flow {
  Description { ..description, scenarios: copy listed }.to_flow()
}

// ## Generated flows and scenarios

// Generated inputs choose among few values, so that they often overlap.
pub type Few = Int where 0 <= it < 4

pub data Arrow { from: Few, event: Few, to: Few, is_required: Bool }

// Leaves out each arrow that would make the description invalid.
pub fn description_of(arrows: [Arrow]) -> Description {
  var description = Description {
    name: "any",
    states: ["s0"],
    events: ["e0", "e1", "e2", "e3"],
    initial: "s0",
    transitions: [],
  }

  for arrow in arrows {
    var larger = copy description
    (from, to) = (description.states[arrow.from % description.states.size], "s{arrow.to}")
    if not larger.states.has(to) { larger.states = larger.states + [to] }
    larger.transitions.push(Line { from, event: "e{arrow.event}", to, required: arrow.is_required })
    _ = larger.to_flow() catch _ { continue }
    description = larger
  }

  description
}

// The required moves form a chain from s0. Each arrow adds an optional line, if it can.
pub fn chain_with_options(length: Few, arrows: [Arrow]) -> Description {
  chain = List.filled_by(length, at => Arrow { from: at, event: at, to: at + 1, is_required: true })
  description_of(chain + arrows.map(arrow => Arrow { ..arrow, is_required: false }))
}

pub type Script = List<Few> where 1 <= it.size <= 8
pub type Scripts = List<Script> where it.size <= 5

pub fn scenarios_of(scripts: [Script]) -> List<WrittenScenario> {
  List.filled_by(scripts.size, at => scenario("{at}", scripts[at].map(it => "e{it}").join(" ")))
}
