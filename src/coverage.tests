import ./samples { payment, transition_named }

test "a correct answer doesn't make up for a wrong one, before it or after it" {
  settle = transition_named(payment(), "pending", "settle")
  var coverage = Coverage()
  coverage.note_correct(settle)
  expect coverage.mark(settle) == :correct
  coverage.note_wrong(settle)
  coverage.note_correct(settle)
  expect coverage.mark(settle) == :wrong
}

test "the requirements are met by the last required transition, whatever the optional ones did" {
  flow = payment()
  var coverage = Coverage()
  coverage.note_wrong(transition_named(flow, "paid", "dispute"))
  for transition in flow.required {
    expect not coverage.meets_requirements(flow)
    coverage.note_correct(transition)
  }

  expect coverage.meets_requirements(flow)
}
