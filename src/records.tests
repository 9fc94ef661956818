import server/saved_state
import ./samples { decline_loop_flow }

test "a shop's attempts at one flow are limited, and another shop's don't count" {
  var state = State {}, ann = saved_state.fake_tx("ann", Moment.epoch())
  state.flows.insert("flow", decline_loop_flow())
  state.admitted.insert("ann", ())
  first = state.attempts.get(start(edit state, edit ann, "flow", 0)) else panic("it was saved")
  for number in 2..10_000 { state.attempts.insert("ann's {number}", first) }
  saved = access.writer_for(ann).open(first) else panic("it's Ann's")
  state.attempts.insert("bo's", Private("bo", saved))

  _ = start(edit state, edit ann, "flow", 0)
  expect start(edit state, edit ann, "flow", 0) fails error.Error { status: 409, .. }
}
