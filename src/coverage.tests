import ./samples { decline_loop_flow, transition_named }

fn required_pairs(flow: Flow) -> List<Pair> {
  flow.transitions().flat_map(it => pairs.required_with(flow, it))
}

test "a correct answer doesn't make up for a wrong one, before it or after it" {
  flow = decline_loop_flow()
  settle = transition_named(flow, "pending", "settle")
  var coverage = Coverage()
  coverage.note_right(settle, is_provisional: false)
  expect coverage.result(settle) == :correct
  coverage.note_wrong(flow, settle, :replay)
  coverage.note_right(settle, is_provisional: false)
  expect coverage.standing(settle) == :wrong_with_strike
}

test "the requirements are met by the last required transition, whatever the optional ones did" {
  flow = decline_loop_flow()
  var coverage = Coverage()
  coverage.note_wrong(flow, transition_named(flow, "paid", "dispute"), :new_ground)
  coverage.note_pairs(required_pairs(flow))
  for transition in flow.required {
    expect not coverage.meets_requirements(flow)
    coverage.note_right(transition, is_provisional: false)
  }

  expect coverage.meets_requirements(flow)
}

test "the requirements aren't met until the last pair is covered" {
  flow = decline_loop_flow()
  var coverage = Coverage()
  for transition in flow.required { coverage.note_right(transition, is_provisional: false) }
  for pair in required_pairs(flow) {
    expect not coverage.meets_requirements(flow)
    coverage.note_pairs([pair])
  }

  expect coverage.meets_requirements(flow)
}
