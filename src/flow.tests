import ./samples { decline_loop_flow, events_named, transition_named }

test "late, repeated and early events don't move an order" {
  flow = decline_loop_flow()
  events = events_named(flow, "refund authorize authorize settle decline")
  expect flow.state_name(flow.state_after(events)) == "paid"
  expect flow.last_transition(events) == transition_named(flow, "paid", "decline")
}
