import ./samples { decline_loop, decline_loop_flow, scenario, transition_named }

test "a listed event moves the order, and any other leaves it where it is" {
  flow = decline_loop_flow()
  expect flow.state_name(flow.target(transition_named(flow, "pending", "settle"))) == "paid"
  expect flow.state_name(flow.target(transition_named(flow, "refunded", "settle"))) == "refunded"
}

test "every transition is required, unless it's optional or lies behind one that is" {
  flow = decline_loop_flow()
  expect flow.required.has(transition_named(flow, "pending", "settle"))
  expect flow.required.has(transition_named(flow, "refunded", "settle"))
  expect not flow.required.has(transition_named(flow, "paid", "dispute"))
  expect not flow.required.has(transition_named(flow, "disputed", "settle"))
  expect flow.required.size == 19
}

test "a flow's full description gives the same flow" {
  expect describe(decline_loop_flow()).transitions.size == 25
  expect describe(decline_loop_flow()).to_flow() == decline_loop_flow()
}

// Returns the field that's refused once the sample has been edited.
fn refused_field(change: fn(edit Description)) -> Text? {
  var description = decline_loop()
  change(edit description)
  _ = description.to_flow() catch e { return error.field_of(e) }
  none
}

test "a name has to be declared, and only once" {
  expect refused_field(it => it.states[1] = "created") == "states[1]"
  expect refused_field(it => it.events[4] = "settle") == "events[4]"
  expect refused_field(it => it.initial = "new") == "initial"
  expect refused_field(it => it.transitions[1].from = "new") == "transitions[1].from"
  expect refused_field(it => it.transitions[1].event = "pay") == "transitions[1].event"
  expect refused_field(it => it.transitions[1].to = "Paid") == "transitions[1].to"
}

test "an event can't lead two ways from one state" {
  expect refused_field(it => it.transitions[2].event = "settle") == "transitions[2]"
}

test "a flow that no shop could finish is refused" {
  expect refused_field(it => it.transitions[4].to = "paid") == "states[4]"
  expect refused_field(it => it.transitions[5].required = true) == "transitions[5]"
}

test "a flow that every shop would pass is refused" {
  line = Line { from: "a", event: "e", to: "a", required: false }
  idle = Description {
    name: "idle",
    states: ["a"],
    events: ["e"],
    initial: "a",
    transitions: [line],
  }

  expect refused_field(it => it = idle) == "transitions"
}

test "scenarios are kept as they were written, and may take optional transitions" {
  var description = decline_loop()
  description.scenarios = [
    scenario("z", "authorize settle dispute"),
    scenario("Z", "refund refund"),
  ]
  expect describe(description.to_flow()).scenarios == description.scenarios
}
