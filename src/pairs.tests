import ./samples { decline_loop_flow, events_named }

fn completed(names: Str) -> List<Text> {
  flow = decline_loop_flow()
  completed_by(flow, events_named(flow, names)).map(pair => {
    "{flow.event_name(pair.first().event)} {flow.event_name(pair.second(flow).event)}"
  })
}

test "a move is paired with what the order has ignored since it last came to that state" {
  expect completed("refund settle authorize") == ["settle authorize", "refund authorize"]
  expect completed("refund authorize decline settle authorize") == ["settle authorize"]
  expect completed("refund settle").is_empty()
}

test "a repeat counts only straight after its move" {
  expect completed("authorize authorize") == ["authorize authorize"]
  expect completed("authorize refund authorize").is_empty()
  expect completed("refund refund").is_empty()
}

test "no pair counts once an order has taken an optional transition" {
  expect completed("authorize settle dispute settle refund").is_empty()
  expect completed("authorize settle dispute refund refund").is_empty()
}
