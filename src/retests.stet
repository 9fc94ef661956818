// A shop's failures on required transitions are sent to it again in each attempt, until one passes.
import server/saved_state { Tx }
import ./access { Viewer }
import ./attempt { Attempt }
import ./failures
import ./flow { Flow, Transition }
import ./sequences { Retest, has_retest }
import ./state { SavedAttempt, State }

// `last_pass` is the number of the shop's last attempt that passed, or 0.
pub data Backlog { last_pass: Int, retests: List<Retest> }

// What the caller's next attempt at the flow has to retest.
pub fn gather(state: State, tx: Tx, flow_id: Str, flow: Flow) -> Backlog {
  claim if state.current.row((flow_id, tx.user_id)) is some(id) {
    state.attempts.row(id)?.owner == tx.user_id
  }

  claim if state.current.row((flow_id, tx.user_id)) is some(id)
      and state.attempt(id) is some(last) {
    last.attempt.verdict(flow, true) is :passed or takes_up(result.retests, state, flow, id)
  }

  (shop, shop_id) = (access.writer_for(tx), tx.user_id)
  id = state.current.get((flow_id, shop_id)) else return Backlog { last_pass: 0, retests: [] }
  last = opened(state, shop, id)
  if is_pass(last.attempt, flow) { return Backlog { last_pass: last.number, retests: [] } }

  earlier = if last.last_pass is some(last_pass) {
    Backlog { last_pass, retests: own(state, shop, shop_id, last, is_current: true) }
  } else {
    gather_from_old_attempts(state, shop, shop_id, flow_id, flow)
  }

  found = earlier.retests + retests_from(state, shop, flow, id, last.number)
  Backlog { last_pass: earlier.last_pass, retests: in_sending_order(found) }
}

// This has every retest of that attempt, and every failure that it has on a required transition.
// Each wrong state has its own failure there, or the reported one if that has the same state.
pub spec fn takes_up(retests: [Retest], state: State, flow: Flow, id: Str) -> Bool {
  (every it in state.retests_of(id) { has_retest(retests, it.events) })
    and every it in flow.required {
      if state.failure(id, it) is some(failure) { has_retest(retests, failure.events) }
    }
    and has_wrong_states(retests, state, id)
}

spec fn has_wrong_states(retests: [Retest], state: State, id: Str) -> Bool {
  every it: Transition {
    every reported: Text {
      if state.wrong_state(id, it, reported) is some(failure) {
        has_retest(retests, failure.events) or state.failure(id, it)?.reported == reported
      }
    }
  }
}

// Attempts that were saved before there were retests took up nothing, so each has to be read.
fn gather_from_old_attempts(
  state: State,
  shop: Viewer,
  shop_id: Str,
  flow_id: Str,
  flow: Flow,
) -> Backlog {
  var retests = List<Retest>()
  for id in state.attempts
      .all_with_key(it => it.flow_and_shop, (flow_id, shop_id))
      .reversed()
      .keys() {
    saved = opened(state, shop, id)
    if is_pass(saved.attempt, flow) { return Backlog { last_pass: saved.number, retests } }
    retests.append(retests_from(state, shop, flow, id, saved.number))
  }

  Backlog { last_pass: 0, retests }
}

// A pass clears the retests though a later attempt supersedes it.
fn is_pass(attempt: Attempt, flow: Flow) -> Bool { attempt.verdict(flow, true) is :passed }

fn opened(state: State, shop: Viewer, id: Str) -> SavedAttempt {
  row = state.attempts.get(id) else panic("attempts are never removed")
  shop.open(row) else panic("it's the shop's own attempt")
}

fn retests_from(state: State, shop: Viewer, flow: Flow, id: Str, number: Int) -> List<Retest> {
  failures.to_retest(state, shop, flow, id)
    .map(it => Retest { events: it.events, attempt_id: id, attempt_number: number })
}

// Shortest first, and then by the flow's order of events. Of those that are alike, the earliest
// stays.
fn in_sending_order(take retests: List<Retest>) -> List<Retest> {
  claim every it in old retests { has_retest(result, it.events) }

  retests.sort_by(it => (it.events.size, it.events.map(event => u8(event)), it.attempt_number))
  retests.dedup_by(it => it.events[..])
  retests
}

// The retests that this attempt started with, in the order of sending.
pub fn own(
  state: State,
  viewer: Viewer,
  shop_id: Str,
  saved: SavedAttempt,
  is_current: Bool,
) -> List<Retest> {
  read_row(state, viewer, shop_id, saved, row => row.filter(it => is_own(it, saved, is_current)))
}

// Each lookup of an attempt asks this, so it copies nothing.
pub fn own_count(
  state: State,
  viewer: Viewer,
  shop_id: Str,
  saved: SavedAttempt,
  is_current: Bool,
) -> Int {
  read_row(state, viewer, shop_id, saved, row => row.count(it => is_own(it, saved, is_current)))
}

// The attempts between two passes share one row. Each start adds earlier attempts' failures to it
// and drops none, and of those that are alike the earliest stays. So the current attempt started
// with the whole row, and any other with the retests from before its own number.
fn is_own(retest: Retest, saved: SavedAttempt, is_current: Bool) -> Bool {
  is_current or retest.attempt_number < saved.number
}

fn read_row<R: Owned>(
  state: State,
  viewer: Viewer,
  shop_id: Str,
  saved: SavedAttempt,
  f: fn([Retest]) -> R,
) -> R {
  last_pass = saved.last_pass else return f([])
  found = state.retests.read((saved.flow_id, shop_id, last_pass), row => {
    f(viewer.open(row) else panic("retests have the same owner as their attempts"))
  })

  found else panic("they're saved as an attempt starts")
}
