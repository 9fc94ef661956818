// Attempts as they're kept in the store: finding one, starting one and taking its answers.
import error
import json { Json }
import server/private_rows { Private }
import server/saved_state { Tx }
import ./access { Viewer }
import ./attempt { Attempt, Failure, Order, Verdict }
import ./flow { Flow, Name }
import ./state { SavedAttempt, State, failure_key }

const max_attempts_per_flow = 10_000

// A saved attempt, with all that it takes to judge it.
pub data Record { id: Text, shop_id: Text, saved: SavedAttempt, flow: Flow, is_current: Bool }

// An attempt that the viewer may not see gets 404, as if it didn't exist.
pub fn find(state: State, viewer: Viewer, id: Str) -> Record {
  stored = error.found(state.attempts.get(id))
  saved = error.found(viewer.open(stored))
  flow = state.flows.get(saved.flow_id) else panic("flows are never removed")
  is_current = state.current.get((saved.flow_id, stored.owner)) == id
  Record { id, shop_id: stored.owner, saved, flow, is_current }
}

pub fn Record.verdict(self) -> Verdict { @saved.attempt.verdict(@flow, @is_current) }

// Ids are unique across attempts, so a shop needn't clear its own data between them.
pub fn Record.order_id(self, order_number: Int) -> Text { "{@id}-{order_number}" }
fn Record.notice_id(self, order: Order) -> Text { "{@order_id(order.number)}-{order.sent_count}" }

pub data Notice is Json { id: Text, order: Text, event: Name }

// Returns none once the attempt has ended.
pub fn Record.waiting_notice(self) -> Notice? {
  order = try @open_order()
  event = @flow.event_name(order.events[order.sent_count - 1])
  Notice { id: @notice_id(order), order: @order_id(order.number), event }
}

fn Record.open_order(self) -> Order? {
  if @is_current { @saved.attempt.order } else { none }
}

// Starts an attempt, which replaces the caller's current one at that flow. Returns its id.
pub fn start(edit state: State, edit tx: Tx, flow_id: Str, seed: u64) -> Text {
  flow = error.found(state.flows.get(flow_id))
  earlier = state.attempts.count_by(it => it.flow_and_shop, (flow_id, tx.user_id))
  if earlier >= max_attempts_per_flow {
    fail error.conflict(
      "This shop has used up its attempts at this flow.",
      code: "too_many_attempts",
    )
  }

  id = tx.new_id()
  attempt = Attempt.start(flow, seed)
  saved = SavedAttempt { flow_id, number: earlier + 1, started_at: tx.now, attempt }
  state.attempts.insert(id, Private(tx.user_id, saved))
  state.current.put((flow_id, tx.user_id), id)
  id
}

pub data Answer is Json { notice: Text, state: Name }
pub data Judgment is Json { correct: Bool, expected: Name, verdict: Verdict }

pub fn take_answer(edit state: State, tx: Tx, id: Str, answer: Answer) -> Judgment {
  var record = find(state, access.writer_for(tx), id)
  order = record.order_waiting_on(answer.notice)
  failure = record.saved.attempt.answer(record.flow, answer.state)
  state.attempts.put(id, Private(tx.user_id, record.saved))
  if failure is some(found) { keep_if_shortest(edit state, tx, record, found) }

  Judgment {
    correct: failure is none,
    expected: record.flow.expected_after(order.sent()),
    verdict: record.verdict(),
  }
}

fn Record.order_waiting_on(self, notice_id: Str) -> Order {
  claim if succeeds {
    @is_current and @saved.attempt.order == result and @notice_id(result) == notice_id
  }

  if @open_order() is some(order) and @notice_id(order) == notice_id { return order }
  fail error.conflict("That notice isn't waiting for an answer.", code: "not_waiting")
}

fn keep_if_shortest(edit state: State, tx: Tx, record: Record, failure: Failure) {
  key = failure_key(record.id, record.flow.last_transition(failure.events))
  known = state.failures.get(key).map(stored => {
    access.writer_for(tx).open(stored) else panic("a failure has the same owner as its attempt")
  })

  if failure.is_shorter_than(known) { state.failures.put(key, Private(tx.user_id, failure)) }
}
