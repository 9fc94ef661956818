// A shop's failures on required transitions are sent to it again in each attempt, until one passes.
import ./access { Viewer }
import ./attempt { Attempt }
import ./flow { EventId, Flow, StateId, Transition }
import ./sequences { Retest }
import ./state { SavedAttempt, State }

// `last_pass` is the number of the shop's last attempt that passed, or 0.
pub data Backlog { last_pass: Int, retests: List<Retest> }

// What the shop's next attempt at the flow has to retest.
pub fn gather(state: State, shop: Viewer, shop_id: Str, flow_id: Str, flow: Flow) -> Backlog {
  id = state.current.get((flow_id, shop_id)) else return Backlog { last_pass: 0, retests: [] }
  last = opened(state, shop, id)
  if is_pass(last.attempt, flow) { return Backlog { last_pass: last.number, retests: [] } }

  earlier = if last.last_pass is some(last_pass) {
    Backlog { last_pass, retests: stored(state, shop, shop_id, last) }
  } else {
    gather_from_old_attempts(state, shop, shop_id, flow_id, flow)
  }

  found = earlier.retests + failures_of(state, shop, flow, id, last.number)
  Backlog { last_pass: earlier.last_pass, retests: in_sending_order(found) }
}

// Attempts that were saved before there were retests took up nothing, so each has to be read.
fn gather_from_old_attempts(
  state: State,
  shop: Viewer,
  shop_id: Str,
  flow_id: Str,
  flow: Flow,
) -> Backlog {
  var retests = List<Retest>()
  for id in state.attempts
      .all_with_key(it => it.flow_and_shop, (flow_id, shop_id))
      .reversed()
      .keys() {
    saved = opened(state, shop, id)
    if is_pass(saved.attempt, flow) { return Backlog { last_pass: saved.number, retests } }
    retests.append(failures_of(state, shop, flow, id, saved.number))
  }

  Backlog { last_pass: 0, retests }
}

// A pass clears the retests though a later attempt supersedes it.
fn is_pass(attempt: Attempt, flow: Flow) -> Bool { attempt.verdict(flow, true) is :passed }

fn opened(state: State, shop: Viewer, id: Str) -> SavedAttempt {
  row = state.attempts.get(id) else panic("attempts are never removed")
  shop.open(row) else panic("it's the shop's own attempt")
}

fn failures_of(state: State, shop: Viewer, flow: Flow, id: Str, number: Int) -> List<Retest> {
  var retests = List<Retest>()
  for ((_, from, event), row) in state.failures.all().under(id).to_list() {
    if not flow.required.has(Transition { from: StateId(from), event: EventId(event) }) { continue }
    failure = shop.open(row) else panic("a failure has the same owner as its attempt")
    retests.push(Retest { events: failure.events, attempt_id: id, attempt_number: number })
  }

  retests
}

// Shortest first, and then by the flow's order of events. Of those that are alike, the earliest
// stays.
fn in_sending_order(take retests: List<Retest>) -> List<Retest> {
  retests.sort_by(it => (it.events.size, it.events.map(event => u8(event)), it.attempt_number))
  retests.dedup_by(it => it.events[..])
  retests
}

// The retests of this attempt, along with any that later attempts have added since the same pass.
pub fn stored(state: State, viewer: Viewer, shop_id: Str, saved: SavedAttempt) -> List<Retest> {
  last_pass = saved.last_pass else return []
  row = state.retests.get((saved.flow_id, shop_id, last_pass))
    else panic("they're saved as an attempt starts")
  viewer.open(row) else panic("retests have the same owner as their attempts")
}
