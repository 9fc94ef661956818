// Attempts as they're kept in the store: finding one, starting one and taking its answers.
import error
import json { Json }
import server/private_rows { Private }
import server/saved_state { Tx }
import ./access { Viewer }
import ./admission
import ./attempt { Attempt, Failure, Verdict }
import ./failures
import ./fairness {
  goes_on_from, is_marked_fairly, is_paired_fairly, is_settled_fairly, is_shortened_fairly,
}
import ./flow { Flow, Name, Transition }
import ./orders { Order }
import ./pairs { Pair }
import ./retests
import ./sequences { Retest, Sequence, are_listed }
import ./state { SavedAttempt, State, failure_key, wrong_state_key }

const max_attempts_per_flow = 10_000

// A saved attempt, with all that it takes to judge it.
pub data Record {
  id: Text,
  shop_id: Text,
  saved: SavedAttempt,
  flow: Flow,
  is_current: Bool,

  // How many scenarios the flow had as the attempt started. They're its first, since a flow gains
  // scenarios only at the end.
  scenario_count: Int,
}

// Whether this is the stored attempt, with its own flow and sequences, and is current only if the
// store says so.
spec fn Record.is_from(self, state: State) -> Bool {
  state.attempts.row(@id)?.owner == @shop_id
    and state.attempt(@id) is some(saved)
    and identical(saved, @saved)
    and state.flows.row(saved.flow_id) is some(flow)
    and identical(flow, @flow)
    and @is_current == (state.current.row((saved.flow_id, @shop_id)) == @id)
    and @scenario_count
        + state.retests_of(@id).count(it => @is_current or it.attempt_number < saved.number)
      == saved.attempt.sequence_count
}

// The spec's rule for a pass, in terms of the stored rows alone.
spec fn has_passed(state: State, id: Str) -> Bool {
  shop_id = state.attempts.row(id)?.owner else return false
  saved = state.attempt(id) else return false
  flow = state.flows.row(saved.flow_id) else return false
  state.current.row((saved.flow_id, shop_id)) == id
    and saved.attempt.order is none
    and every it in flow.required { saved.attempt.coverage.result(it) is :correct }
    and every pair: Pair { not saved.attempt.coverage.lacks(flow, pair) }
}

// An attempt that the viewer may not see gets 404, as if it didn't exist.
pub fn find(state: State, viewer: Viewer, id: Str) -> Record {
  claim succeeds == (state.attempts.row(id) is some(row) and viewer.sees_shop(row.owner))
  claim if succeeds { result.id == id and result.is_from(state) }

  stored = error.found(state.attempts.get(id))
  saved = error.found(viewer.open(stored))
  flow = state.flows.get(saved.flow_id) else panic("flows are never removed")
  is_current = state.current.get((saved.flow_id, stored.owner)) == id

  // An attempt's sequences are its retests and its scenarios, and it saves only their total.
  retest_count = retests.own_count(state, viewer, stored.owner, saved, is_current)
  scenario_count = saved.attempt.sequence_count - retest_count
  Record { id, shop_id: stored.owner, saved, flow, is_current, scenario_count }
}

pub fn Record.verdict(self) -> Verdict { @saved.attempt.verdict(@flow, @is_current) }

pub proof fn passes_by_the_stored_rows(state: State, record: Record) {
  require record.is_from(state)
  claim if record.verdict() returns verdict { (verdict is :passed) == has_passed(state, record.id) }
}

// The attempt's sequences, in the order of sending.
pub fn Record.listed(self, state: State, viewer: Viewer) -> List<Sequence> {
  claim if @is_from(state) { result.size == @saved.attempt.sequence_count }
  claim if @is_from(state) and @is_current { lists_first(state.retests_of(@id), @flow, result) }

  own = retests.own(state, viewer, @shop_id, @saved, @is_current)
  sequences.list(own, @flow.scenarios[..@scenario_count])
}

// How many scenarios the flow has gained since the attempt started.
pub fn Record.newer_scenarios(self) -> Int { @flow.scenarios.size - @scenario_count }

// All of the retests are listed, and then the flow's first scenarios.
spec fn lists_first(own: [Retest], flow: Flow, listed: [Sequence]) -> Bool {
  count = listed.size - own.size
  0 <= count <= flow.scenarios.size and are_listed(own, flow.scenarios[..count], listed)
}

// Ids are unique across attempts, so a shop needn't clear its own data between them.
pub fn Record.order_id(self, order_number: Int) -> Text { "{@id}-{order_number}" }
fn Record.notice_id(self, order: Order) -> Text { "{@order_id(order.number)}-{order.sent_count}" }

pub data Notice is Json { id: Text, order: Text, event: Name }

// Returns none once the attempt has ended.
pub fn Record.waiting_notice(self) -> Notice? {
  claim (result is not none) == (@is_current and @saved.attempt.order is not none)

  // The shop is shown the order and the event that its answer will be judged on.
  claim if result is some(notice) and @saved.attempt.order is some(asked) {
    notice.id == @notice_id(asked)
      and notice.order == @order_id(asked.number)
      and @flow.events.get(u8(@flow.last_transition(asked.sent()).event)) == notice.event
  }

  order = try @open_order()
  event = @flow.event_name(order.events[order.sent_count - 1])
  Notice { id: @notice_id(order), order: @order_id(order.number), event }
}

fn Record.open_order(self) -> Order? {
  if @is_current { @saved.attempt.order } else { none }
}

// Starts an attempt, which replaces the caller's current one at that flow. Returns its id.
pub fn start(edit state: State, edit tx: Tx, flow_id: Str, seed: u64) -> Text {
  claim if succeeds {
    (old state).attempts.row(result) is none
      and state.attempts.row(result)?.owner == tx.user_id
      and state.attempt(result)?.flow_id == flow_id
      and state.current.row((flow_id, tx.user_id)) == result
      and state.current.differs_only_at((old state).current, (flow_id, tx.user_id))
      and state.attempts.differs_only_at((old state).attempts, result)
      and (old state).current.row((flow_id, tx.user_id)) != result
      and state.attempt(result)?.last_pass is some(last_pass)
      and state.retests.differs_only_at((old state).retests, (flow_id, tx.user_id, last_pass))
      and state.retests.row((flow_id, tx.user_id, last_pass))?.owner == tx.user_id
      and identical(state.flows, (old state).flows)
      and identical(state.failures, (old state).failures)
      and identical(state.wrong_states, (old state).wrong_states)
  }

  // Starting again gets rid of no retest and no required failure, unless the last attempt passed.
  claim if succeeds
      and (old state).current.row((flow_id, tx.user_id)) is some(last_id)
      and (old state).attempt(last_id)?.flow_id == flow_id
      and (old state).flows.row(flow_id) is some(flow) {
    has_passed(old state, last_id)
      or retests.takes_up(state.retests_of(result), old state, flow, last_id)
  }

  claim if succeeds {
    state.attempt(result)?.attempt.outcomes.size == 0 and sends_its_sequences(state, result)
  }

  // It has every scenario that its flow has by now.
  claim if succeeds and state.flows.row(flow_id) is some(flow) {
    state.attempt(result)?.attempt.sequence_count
      == state.retests_of(result).size + flow.scenarios.size
  }

  claim if succeeds and (old state).is_valid_at(result) { state.is_valid_at(result) }
  claim if fails { identical(state, old state) }

  admission.check_may_start(state, tx)
  flow = error.found(state.flows.get(flow_id))
  earlier = state.attempts.count_by(it => it.flow_and_shop, (flow_id, tx.user_id))
  if earlier >= max_attempts_per_flow {
    fail error.conflict(
      "This shop has used up its attempts at this flow.",
      code: "too_many_attempts",
    )
  }

  id = tx.new_id()
  backlog = retests.gather(state, tx, flow_id, flow)

  // A verdict of `passed` is a pass by the stored rows, since `gather` reads the current attempt.
  prove if state.current.row((flow_id, tx.user_id)) is some(last_id)
      and state.attempt(last_id)?.flow_id == flow_id {
    has_passed(state, last_id) or retests.takes_up(backlog.retests, state, flow, last_id)
  }

  listed = sequences.list(backlog.retests, flow.scenarios)
  attempt = Attempt.start(flow, listed, seed)
  saved = SavedAttempt {
    flow_id,
    number: earlier + 1,
    started_at: tx.now,
    attempt,
    last_pass: backlog.last_pass,
  }

  spec gathered = backlog.retests
  state.retests.put((flow_id, tx.user_id, backlog.last_pass), Private(tx.user_id, backlog.retests))
  state.attempts.insert(id, Private(tx.user_id, saved))
  state.current.put((flow_id, tx.user_id), id)

  // The prover needs a long search to find these by itself.
  prove identical(state.retests_of(id), gathered)
  prove lists_first(state.retests_of(id), flow, listed)
  prove state.attempt(id) is some(now)
    and now.attempt.opens_in_turn(listed)
    and now.attempt.is_open_or_done(flow)
  prove state.attempt(id) is some(now)
    and every it: Transition { not now.attempt.coverage.has_failed(it) }
  id
}

// The attempt goes by its stored retests and its flow's first scenarios, in that order.
spec fn sends_its_sequences(state: State, id: Str) -> Bool {
  saved = state.attempt(id) else return false
  flow = state.flows.row(saved.flow_id) else return false
  any listed: List<Sequence> {
    lists_first(state.retests_of(id), flow, listed)
      and saved.attempt.sequence_count == listed.size
      and saved.attempt.opens_in_turn(listed)
  }
}

pub data Answer is Json { notice: Text, state: Name }
pub data Judgment is Json { correct: Bool, expected: Name, verdict: Verdict }

pub fn take_answer(edit state: State, tx: Tx, id: Str, answer: Answer) -> Judgment {
  // An answer is taken just when it's the shop's own, and names the notice that a fetch shows.
  claim succeeds
    == (find(old state, access.writer_for(tx), id) returns found
      and found.open_order() is some(asked)
      and found.notice_id(asked) == answer.notice)
  claim if succeeds { is_taken_fairly(old state, state, id, answer, result) }
  claim if succeeds { keeps_wrong_state(old state, state, id, answer, result) }
  claim if succeeds { sends_its_sequences(state, id) }
  claim if succeeds and (old state).is_valid_at(id) { state.is_valid_at(id) }
  claim if succeeds { moves_one_attempt(old state, state, tx.user_id, id) }
  claim if fails { identical(state, old state) }

  var record = find(state, access.writer_for(tx), id)
  order = record.order_waiting_on(answer.notice)
  listed = record.listed(state, access.writer_for(tx))
  failure = record.saved.attempt.answer(record.flow, listed, answer.state)
  state.attempts.put(id, Private(tx.user_id, record.saved))
  if failure is some(found) { failures.keep(edit state, tx, record.flow, id, found) }

  prove state.attempt(id) is some(now) and identical(now, record.saved)
  proof passes_by_the_stored_rows(state, record)

  Judgment {
    correct: failure is none,
    expected: record.flow.expected_after(order.sent()),
    verdict: record.verdict(),
  }
}

// No flow or retest changes, and no attempt but the shop's current one. Nor does any reported
// failure but its own on the transition that was asked. `keeps_wrong_state` covers the wrong
// states.
spec fn moves_one_attempt(before: State, after: State, shop_id: Str, id: Str) -> Bool {
  was = before.attempt(id) else return false
  now = after.attempt(id) else return false
  flow = before.flows.row(was.flow_id) else return false
  asked = was.attempt.order else return false
  identical(after.flows, before.flows)
    and identical(after.current, before.current)
    and identical(after.retests, before.retests)
    and after.attempts.differs_only_at(before.attempts, id)
    and after.failures.differs_only_at(
      before.failures,
      failure_key(id, flow.last_transition(asked.sent())),
    )
    and before.attempts.row(id)?.owner == shop_id
    and after.attempts.row(id)?.owner == shop_id
    and before.current.row((was.flow_id, shop_id)) == id
    and identical(now, SavedAttempt { ..was, attempt: now.attempt })
}

// The state that the shop sent is the one that's judged, marked and kept.
spec fn is_taken_fairly(
  before: State,
  after: State,
  id: Str,
  answer: Answer,
  judgment: Judgment,
) -> Bool {
  was = before.attempt(id) else return false
  now = after.attempt(id) else return false
  flow = before.flows.row(was.flow_id) else return false
  asked = was.attempt.order else return false
  transition = flow.last_transition(asked.sent())
  found: Failure? = if judgment.correct {
    none
  } else {
    Failure { order_number: asked.number, events: asked.sent(), reported: answer.state }
  }

  judgment.expected == flow.expected_after(asked.sent())
    and judgment.correct == (answer.state == judgment.expected)
    and (judgment.verdict is :passed) == has_passed(after, id)
    and is_marked_fairly(was.attempt.coverage, now.attempt.coverage, transition, judgment.correct)
    and is_paired_fairly(was.attempt.coverage, now.attempt.coverage, flow, asked, judgment.correct)
    and goes_on_from(asked, now.attempt.order, judgment.correct)
    and is_settled_fairly(
      was.attempt.outcomes, now.attempt.outcomes, flow, asked, answer.state, judgment.correct,
    )
    and now.attempt.is_open_or_done(flow)
    and is_shortened_fairly(was.attempt.shortener, now.attempt.shortener, flow, transition, found)
    and (judgment.correct
      or after.failures.row(failure_key(id, transition))?.owner == after.attempts.row(id)?.owner)
    and if found is some(failure) and failure.is_shorter_than(before.failure(id, transition)) {
      after.failure(id, transition) == failure
    } else {
      identical(after.failures, before.failures)
    }
}

// A wrong answer on a required transition is kept under the state that the shop sent, unless one as
// short is there already. No other state's failure is touched.
spec fn keeps_wrong_state(
  before: State,
  after: State,
  id: Str,
  answer: Answer,
  judgment: Judgment,
) -> Bool {
  was = before.attempt(id) else return false
  flow = before.flows.row(was.flow_id) else return false
  asked = was.attempt.order else return false
  transition = flow.last_transition(asked.sent())
  failure = Failure { order_number: asked.number, events: asked.sent(), reported: answer.state }
  if not judgment.correct
      and flow.required.has(transition)
      and failure.is_shorter_than(before.wrong_state(id, transition, answer.state)) {
    after.wrong_state(id, transition, answer.state) == failure
      and after.wrong_states.differs_only_at(
        before.wrong_states,
        wrong_state_key(id, transition, answer.state),
      )
  } else {
    identical(after.wrong_states, before.wrong_states)
  }
}

fn Record.order_waiting_on(self, notice_id: Str) -> Order {
  claim if succeeds {
    @is_current and @saved.attempt.order == result and @notice_id(result) == notice_id
  }

  if @open_order() is some(order) and @notice_id(order) == notice_id { return order }
  fail error.conflict("That notice isn't waiting for an answer.", code: "not_waiting")
}
