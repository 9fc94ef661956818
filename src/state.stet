// The stored data, and the rules that every change to it has to follow.
import error
import server/private_rows { Private }
import server/saved_state { Tx }
import server/store
import ./access { Role }
import ./attempt { Attempt, Failure }
import ./description { WrittenScenario }
import ./flow { EventId, Flow, StateId, Transition, max_scenarios }
import ./orders { Order }
import ./pairs { Pair }
import ./sequences { Retest }

pub data SavedAttempt {
  flow_id: Text,
  number: Int,  // This counts the shop's attempts at this flow, from 1.
  started_at: Moment,
  attempt: Attempt,

  // The number of the last earlier attempt that passed, or 0. This is none only in an attempt that
  // was saved before there were retests.
  last_pass: Int? = none,
}

pub data AttemptIndexes { flow_and_shop: store.Index<(Text, Text)> }

pub AttemptIndexes is store.Indexes<Text, Private<SavedAttempt>> {
  fn add_keys(edit self, _id: Text, stored: Private<SavedAttempt>) {
    @flow_and_shop.add((stored.read_for_index(@flow_and_shop).flow_id, stored.owner))
  }
}

// An attempt's id, and a transition's state and event.
pub type FailureKey = (Text, u8, u8)

pub fn failure_key(attempt_id: Str, transition: Transition) -> FailureKey {
  (attempt_id, u8(transition.from), u8(transition.event))
}

pub fn transition_in(key: FailureKey) -> Transition {
  (_, from, event) = key
  Transition { from: StateId(from), event: EventId(event) }
}

// The same, and then the state that the shop reported.
pub type WrongStateKey = (Text, u8, u8, Text)

pub fn wrong_state_key(attempt_id: Str, transition: Transition, reported: Str) -> WrongStateKey {
  (attempt_id, u8(transition.from), u8(transition.event), reported)
}

pub data FailureIndexes { attempt_and_size: store.Index<(Text, Int)> }

pub FailureIndexes is store.Indexes<FailureKey, Private<Failure>> {
  fn add_keys(edit self, key: FailureKey, stored: Private<Failure>) {
    (attempt_id, _, _) = key
    @attempt_and_size.add((attempt_id, stored.read_for_index(@attempt_and_size).events.size))
  }
}

// A private row's owner is the shop's member id.
pub type State {
  pub flows: store.Table<Text, Flow> = store.Table(),
  pub attempts: store.Table<Text, Private<SavedAttempt>, store.InMemory, AttemptIndexes> =
    store.Table(),

  // The id of each current attempt, by flow and shop.
  pub current: store.Table<(Text, Text), Text> = store.Table(),

  // The shortest failure on each transition, in each attempt.
  pub failures: store.Table<FailureKey, Private<Failure>, store.InMemory, FailureIndexes> =
    store.Table(),

  // The shortest failure for each state that was wrongly reported on a required transition, in each
  // attempt. These are only for retests.
  pub wrong_states: store.Table<WrongStateKey, Private<Failure>> = store.Table(),

  // The ids of the members whom staff have admitted, whatever their roles are now.
  pub admitted: store.Table<Text, ()> = store.Table(),

  // The retests by flow, shop and last pass, in the order of sending. The attempts between two
  // passes share a row, so that starting again doesn't store them again.
  pub retests: store.Table<(Text, Text, Int), Private<List<Retest>>> = store.Table(),
}

pub State is store.Tables

// Returns the flow's id.
pub fn State.add_flow(edit self, edit tx: Tx, flow: Flow) -> Text {
  claim @flows.row(result) is some(saved) and identical(saved, flow)

  id = tx.new_id()
  @flows.insert(id, flow)
  id
}

pub fn State.add_scenario(edit self, tx: Tx, flow_id: Str, written: WrittenScenario) {
  claim succeeds
    == (tx.role >= 2
      and (old @flows).row(flow_id) is some(was)
      and was.scenarios.size < 100
      and written.fits(was.events, was.scenarios))
  claim if succeeds {
    (old @flows).row(flow_id) is some(was)
      and @flows.row(flow_id) is some(now)
      and now.scenarios.last() is some(added)
      and written.is_read_as(added, was.events)
      and now.scenarios == was.scenarios + [added]
      and now.differs_only_in_scenarios(was)
  }

  claim @flows.differs_only_at(old @flows, flow_id)
  claim identical(self, State { ..old self, flows: @flows })
  claim if fails { identical(self, old self) }
  claim if (old self).is_valid() { @is_valid() }

  if not access.may_add_scenario(tx) { fail error.forbidden() }
  var flow = error.found(@flows.get(flow_id))
  scenario = written.read("", flow.events, flow.scenarios)
  if flow.scenarios.size >= max_scenarios {
    fail error.conflict("This flow has no room for another scenario.", code: "too_many_scenarios")
  }

  spec earlier = flow
  flow.scenarios.push(scenario)
  spec later = flow
  @flows.put(flow_id, flow)

  // An attempt that had nothing left to test still hasn't.
  prove every id: Text {
    if (old self).is_valid_at(id) { @is_valid_at(id) }
  } by {
    if @attempt(id) is some(saved) { saved.attempt.coverage.stays_exhausted(earlier, later) }
  }
}

pub spec fn State.attempt(self, id: Str) -> SavedAttempt? { access.inside(@attempts.row(id)) }

pub spec fn State.failure(self, id: Str, transition: Transition) -> Failure? {
  access.inside(@failures.row((id, u8(transition.from), u8(transition.event))))
}

pub spec fn State.wrong_state(self, id: Str, transition: Transition, reported: Str) -> Failure? {
  access.inside(@wrong_states.row((id, u8(transition.from), u8(transition.event), reported)))
}

// These are all the attempt's own for as long as it's current.
pub spec fn State.retests_of(self, id: Str) -> List<Retest> {
  shop_id = @attempts.row(id)?.owner else return []
  saved = @attempt(id) else return []
  last_pass = saved.last_pass else return []
  access.inside(@retests.row((saved.flow_id, shop_id, last_pass))) else []
}

// What's true of a new store, and stays true through every change. It isn't checked at run time.
spec fn State.is_valid(self) -> Bool {
  every id: Text { @is_valid_at(id) }
}

pub spec fn State.is_valid_at(self, id: Str) -> Bool {
  saved = @attempt(id) else return every it: Transition { @failure(id, it) is none }
  flow = @flows.row(saved.flow_id) else return false
  saved.attempt.is_open_or_done(flow)
    and every it: Transition { agree(saved.attempt, it, @failure(id, it)) }
}

// A transition has a saved failure just when it's marked wrong, and that's the one being shortened.
spec fn agree(attempt: Attempt, transition: Transition, failure: Failure?) -> Bool {
  attempt.coverage.has_failed(transition) == (failure is not none)
    and attempt.shortener.shortest_size(transition) == failure?.events.size
    and if attempt.shortener.subject(transition) is some(events) { failure?.events == events }
}

pub proof fn new_state_is_valid() { claim State {}.is_valid() }

pub const database = saved_state.Database<State>.new()

pub State is saved_state.Stored {
  keeps_members = true

  // If a change breaks one of these, nothing is saved.
  fn rules(before: State, after: State, edit tx: Tx) {
    // A new table won't compile until it's listed here.
    State { flows, attempts, current, failures, wrong_states, admitted, retests } = after

    by_staff = flows.all_changes(before.flows, (_, _, _) => tx.role >= Role.staff.rank)
    tx.guard_rule("only staff publish a flow", by_staff)

    only_gains = flows.all_changes(before.flows, (_, old_row, new_row) => {
      earlier = old_row else return true
      new_row is some(flow) and flow.adds_scenario_to(earlier) and tx.role >= Role.staff.rank
    })

    kept_only_gains =
      tx.keeps_rule("a published flow changes only as staff add a scenario", only_gains)
    proved require kept_only_gains

    staff_admit = admitted.all_changes(before.admitted, (_, _, _) => tx.role >= Role.staff.rank)
    kept_staff_admit = tx.keeps_rule("only staff change who is admitted", staff_admit)
    proved require kept_staff_admit

    admitted_start = attempts.all_changes(before.attempts, (_, old_row, _) => {
      old_row is not none or tx.role > Role.developer.rank or before.admitted.has(tx.user_id)
    })

    kept_admitted_start =
      tx.keeps_rule("a developer starts an attempt only while admitted", admitted_start)
    proved require kept_admitted_start

    shop = access.writer_for(tx)
    only_own_current = attempts.all_changes(before.attempts, (id, old_row, new_row) => {
      saved = shop.open(new_row else return false) else return false
      (old_row?.owner else tx.user_id) == tx.user_id
        and current.get((saved.flow_id, tx.user_id)) == id
    })

    kept_only_own_current =
      tx.keeps_rule("a shop changes only its own current attempts", only_own_current)
    proved require kept_only_own_current

    starts_afresh = current.all_changes(before.current, ((flow_id, shop_id), _, new_id) => {
      id = new_id else return false
      saved = shop.open(attempts.get(id) else return false) else return false
      shop_id == tx.user_id
        and flow_id == saved.flow_id
        and not before.attempts.has(id)
        and saved.attempt.coverage.is_empty()
        and saved.attempt.outcomes.is_empty()
    })

    kept_starts_afresh =
      tx.keeps_rule("only a new attempt, with nothing covered, becomes current", starts_afresh)
    proved require kept_starts_afresh

    at_a_start = retests.all_changes(before.retests, ((flow_id, shop_id, _), _, new_row) => {
      shop_id == tx.user_id
        and new_row?.owner == shop_id
        and current.get((flow_id, shop_id)) != before.current.get((flow_id, shop_id))
    })

    kept_at_a_start =
      tx.keeps_rule("a shop's retests change only as it starts an attempt", at_a_start)
    proved require kept_at_a_start

    by_one_answer = attempts.all_changes(before.attempts, (_, old_row, new_row) => {
      step = before.step(shop, old_row else return true, new_row) else return false
      step.is_one_answer()
    })

    kept_by_one_answer =
      tx.keeps_rule("an attempt changes only by one answer to its waiting notice", by_one_answer)
    proved require kept_by_one_answer

    really_failed = failures.all_changes(before.failures, (key, _, new_row) => {
      failure = shop.open(new_row else return false) else return false
      before.would_be_wrong(shop, key, failure)
    })

    kept_really_failed =
      tx.keeps_rule("a failure is a wrong answer to the notices just sent", really_failed)
    proved require kept_really_failed

    only_shorter = failures.all_changes(
      before.failures,
      (_, old_row, new_row) => gives_way_fairly(shop, old_row, new_row),
    )
    kept_only_shorter = tx.keeps_rule("a failure gives way only to a shorter one", only_shorter)
    proved require kept_only_shorter

    failure_is_kept = attempts.all_changes(before.attempts, (id, old_row, new_row) => {
      step = before.step(shop, old_row else return true, new_row) else return false
      if not step.shows_wrong_answer() { return true }
      stored = failures.get(failure_key(id, step.transition)) else return false
      shop.open(stored) is some(failure) and failure.events.size <= step.asked.sent_count
    })

    kept_failure_is_kept =
      tx.keeps_rule("a wrong answer's failure, or one as short, is kept", failure_is_kept)
    proved require kept_failure_is_kept

    failure_counts = failures.all_changes(before.failures, ((id, from, event), _, _) => {
      saved = shop.open(attempts.get(id) else return false) else return false
      saved.attempt.coverage.has_failed(Transition { from: StateId(from), event: EventId(event) })
    })

    kept_failure_counts = tx.keeps_rule("a failure's transition is marked wrong", failure_counts)
    proved require kept_failure_counts

    state_is_real = wrong_states.all_changes(
      before.wrong_states,
      ((id, from, event, reported), _, new_row) => {
        failure = shop.open(new_row else return false) else return false
        failure.reported == reported and before.would_be_wrong(shop, (id, from, event), failure)
      },
    )

    kept_state_is_real =
      tx.keeps_rule("a wrong state is kept with the notices that just got it", state_is_real)
    proved require kept_state_is_real

    state_stays = wrong_states.all_changes(
      before.wrong_states,
      (_, old_row, new_row) => gives_way_fairly(shop, old_row, new_row),
    )
    kept_state_stays =
      tx.keeps_rule("a wrong state's failure gives way only to a shorter one", state_stays)
    proved require kept_state_stays

    if not tx.skips_proof {
      proved require if before.is_valid() { after.is_valid() }
    }
  }
}

// Whether a failure's row is new, or has become a shorter one.
fn gives_way_fairly(
  shop: access.Viewer,
  old_row: Private<Failure>?,
  new_row: Private<Failure>?,
) -> Bool {
  known = shop.open(old_row else return true) else return false
  failure = shop.open(new_row else return false) else return false
  failure.events.size < known.events.size
}

// Whether the failure has just the events that its attempt's open order has been sent, and a state
// that they don't lead to.
fn State.would_be_wrong(self, shop: access.Viewer, key: FailureKey, failure: Failure) -> Bool {
  (attempt_id, _, _) = key
  saved = shop.open(@attempts.get(attempt_id) else return false) else return false
  flow = @flows.get(saved.flow_id) else return false
  order = saved.attempt.order else return false
  failure.order_number == order.number
    and failure.events == order.sent()
    and failure.reported != flow.expected_after(order.sent())
    and key == failure_key(attempt_id, flow.last_transition(order.sent()))
}

// An attempt before and after a change, with the order, the transition and the pairs that were
// waiting.
type Step {
  before: Attempt,
  after: Attempt,
  asked: Order,
  transition: Transition,
  pairs: List<Pair>,
}

// Returns none if no notice was waiting, or if the row is no longer the same attempt.
fn State.step(
  self,
  shop: access.Viewer,
  old_row: Private<SavedAttempt>,
  new_row: Private<SavedAttempt>?,
) -> Step? {
  (was, now) = (try shop.open(old_row), try shop.open(try new_row))
  if now.flow_id != was.flow_id
      or now.number != was.number
      or now.started_at != was.started_at
      or now.last_pass != was.last_pass {
    return none
  }

  asked = try was.attempt.order
  flow = try @flows.get(was.flow_id)
  Step {
    before: was.attempt,
    after: now.attempt,
    asked,
    transition: flow.last_transition(asked.sent()),
    pairs: pairs.completed_by(flow, asked.sent()),
  }
}

fn Step.is_one_answer(self) -> Bool {
  (was, now) = (@before.coverage, @after.coverage)
  now.differs_only_at(was, @transition)
    and now.gains_only(was, @pairs)
    and now.result(@transition) is not :untested
    and (now.has_failed(@transition) or not was.has_failed(@transition))
    and @moves_to_next_notice()
    and @judges_only_its_sequence()
}

// A sequence gets its result as its order ends, and keeps it.
fn Step.judges_only_its_sequence(self) -> Bool {
  (was, now) = (@before.outcomes, @after.outcomes)
  has_ended = @asked.kind() is :sequence and @after.order?.number != @asked.number
  @after.sequence_count == @before.sequence_count
    and now.size == was.size + (if has_ended { 1 } else { 0 })
    and now[..was.size] == was
}

fn Step.moves_to_next_notice(self) -> Bool {
  next = @after.order else return true
  if next.number != @asked.number { return next.number > @asked.number and next.sent_count == 1 }
  next.events == @asked.events and next.sent_count == @asked.sent_count + 1
}

// A rule can't see the answer, so it looks for what only a wrong one does.
fn Step.shows_wrong_answer(self) -> Bool {
  (was, now) = (@before.coverage.standing(@transition), @after.coverage.standing(@transition))
  is_newly_marked =
    now.result is :wrong and (was.result is not :wrong or now.strikes != was.strikes)
  is_cut_short = @asked.sent_count < @asked.events.size and @after.order?.number != @asked.number
  is_taken_up =
    @after.shortener.shortest_size(@transition) != @before.shortener.shortest_size(@transition)
  is_newly_marked or is_cut_short or is_taken_up
}
