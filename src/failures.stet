// An attempt's saved failures. Each transition keeps its shortest, which is the one that's
// reported. That may be a chance slip that hides a longer failure, so a required transition also
// keeps the shortest for each wrong state that the shop gave there. Those are only for retests.
import server/private_rows { Private }
import server/saved_state { Tx }
import server/store
import ./access { Viewer }
import ./attempt { Failure }
import ./flow { Flow, Transition }
import ./state { State, WrongStateKey, failure_key, transition_in, wrong_state_key }

pub fn keep(edit state: State, tx: Tx, flow: Flow, attempt_id: Str, failure: Failure) {
  transition = flow.last_transition(failure.events)
  keep_shorter(edit state.failures, tx, failure_key(attempt_id, transition), failure)
  if flow.required.has(transition) {
    key = wrong_state_key(attempt_id, transition, failure.reported)
    keep_shorter(edit state.wrong_states, tx, key, failure)
  }
}

fn keep_shorter<K: store.SavedKey, By: store.Indexes<K, Private<Failure>>>(
  edit rows: store.Table<K, Private<Failure>, store.InMemory, By>,
  tx: Tx,
  key: K,
  failure: Failure,
) {
  claim rows.differs_only_at(old rows, key) and rows.row(key)?.owner == tx.user_id
  claim if failure.is_shorter_than(access.inside((old rows).row(key))) {
    access.inside(rows.row(key)) == failure
  } else {
    identical(rows, old rows)
  }

  known = rows.get(key).map(row => opened(access.writer_for(tx), row))
  if failure.is_shorter_than(known) { rows.put(key, Private(tx.user_id, failure)) }
}

// The shortest failure for each wrong state on a required transition. For the state that's
// reported, that's the reported failure, even in an attempt that began before wrong states were
// kept.
pub fn to_retest(state: State, shop: Viewer, flow: Flow, attempt_id: Str) -> List<Failure> {
  claim every it in flow.required {
    if state.failure(attempt_id, it) is some(failure) { result.has(failure) }
  }

  claim every it: Transition {
    every reported: Text {
      if state.wrong_state(attempt_id, it, reported) is some(failure) {
        result.has(failure) or state.failure(attempt_id, it)?.reported == reported
      }
    }
  }

  reported_rows = state.failures.all().under(attempt_id).to_list()
  wrong_state_rows = state.wrong_states.all().under(attempt_id).to_list()
  opened_where(shop, reported_rows, key => flow.required.has(transition_in(key)))
    + opened_where(shop, wrong_state_rows, key => not is_reported(state, shop, key))
}

// Whether the failure that's reported on this transition has this wrong state.
fn is_reported(state: State, shop: Viewer, key: WrongStateKey) -> Bool {
  (attempt_id, from, event, wrong_state) = key
  row = state.failures.get((attempt_id, from, event)) else panic("no wrong answer is lost")
  opened(shop, row).reported == wrong_state
}

fn opened_where<K>(
  shop: Viewer,
  rows: [(K, Private<Failure>)],
  is_wanted: fn(K) -> Bool,
) -> List<Failure> {
  claim every (key, row) in rows {
    if is_wanted(key) and access.inside(some(row)) is some(failure) { result.has(failure) }
  }

  var wanted = List<Failure>()
  for (key, row) in rows {
    if is_wanted(key) { wanted.push(opened(shop, row)) }
  }

  wanted
}

fn opened(shop: Viewer, row: Private<Failure>) -> Failure {
  shop.open(row) else panic("a failure has the same owner as its attempt")
}
