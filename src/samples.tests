// Flows that several modules' tests share.
import json
import ./description { Description }
import ./flow { EventId, Flow, StateId, Transition }

// Disputes are optional.
pub const payment_json = `
  {
    "name": "payment",
    "states": ["created", "pending", "paid", "refunded", "disputed"],
    "events": ["authorize", "settle", "decline", "refund", "dispute"],
    "initial": "created",
    "transitions": [
      {"from": "created", "event": "authorize", "to": "pending"},
      {"from": "pending", "event": "settle", "to": "paid"},
      {"from": "pending", "event": "decline", "to": "created"},
      {"from": "paid", "event": "refund", "to": "refunded"},
      {"from": "paid", "event": "dispute", "to": "disputed", "required": false},
      {"from": "disputed", "event": "refund", "to": "refunded", "required": false}
    ]
  }
  `

pub fn payment() -> Flow { json.decode<Description>(payment_json).to_flow() }

fn event_named(flow: Flow, name: Str) -> EventId {
  EventId(u8(flow.events.find_where(it => it == name) else panic("no such event")))
}

// Reads names such as "authorize settle".
pub fn events_named(flow: Flow, names: Str) -> List<EventId> {
  names.words().map(name => event_named(flow, name))
}

pub fn transition_named(flow: Flow, state: Str, event: Str) -> Transition {
  from = StateId(u8(flow.states.find_where(it => it == state) else panic("no such state")))
  Transition { from, event: event_named(flow, event) }
}
