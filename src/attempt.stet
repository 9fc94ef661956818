// One attempt by a shop at one flow. It's a series of pretend orders, each of which starts in the
// flow's initial state and ends after its last notice or its first wrong answer.
//
// The next notice is chosen as the attempt starts and as each answer is taken, so fetching one
// only reads. attempt_proofs.stet has what's proved of a whole attempt.
import random
import server/store
import ./coverage { Coverage }
import ./fairness {
  goes_on_from, is_blocked_fairly, is_followed_up_fairly, is_judged_fairly, is_marked_fairly,
  is_paired_fairly, is_replayed_fairly, is_settled_fairly, is_shortened_fairly, spares_no_ground,
}
import ./flow { EventId, Flow, Name, Transition }
import ./orders { Order }
import ./pairs { Pair }
import ./sequences { Mistake, Outcome, Sequence }
import ./shortening { Shortener }
import ./standings
import ./steering

// An order whose events were all answered correctly except the last.
pub data Failure { order_number: Int, events: List<EventId>, reported: Name } where events.size > 0

pub fn Failure.is_shorter_than(self, known: Failure?) -> Bool {
  if known is some(other) { @events.size < other.events.size } else { true }
}

pub type Attempt {
  seed: u64,
  pub readonly coverage: Coverage = Coverage(),
  pub readonly shortener: Shortener = Shortener(),
  pub readonly order_count: Int = 0,
  pub readonly order: Order? = none,  // none once the attempt has ended
  pub readonly sequence_count: Size = 0,
  pub readonly outcomes: List<Outcome> = [],  // for the sequences whose orders have ended
}
  claim if @order is some(open) { open.number == @order_count }

pub Attempt is store.Row

pub fn Attempt.start(flow: Flow, listed: [Sequence], seed: u64) -> Attempt {
  // No answer carries over from an earlier attempt.
  claim every transition: Transition { result.coverage.result(transition) is :untested }
  claim result.coverage.needs_pairs and every pair: Pair { not result.coverage.has_pair(pair) }
  claim result.coverage.followed_up.is_empty()
  claim if result.order is some(order) { order.sent_count == 1 }
  claim result.is_open_or_done(flow)
  claim result.sequence_count == listed.size and result.outcomes.is_empty()
  claim result.opens_in_turn(listed)
  claim every it: Transition {
    result.shortener.shortest_size(it) is none and not result.shortener.is_shortening(it)
  }

  var attempt = Attempt { seed, sequence_count: listed.size }
  attempt.open_next_order(flow, listed)
  attempt
}

// Takes the state that the shop reports after the waiting notice. Returns none if that's correct.
//
// The attempt is saved at every answer, so it doesn't hold its sequences. `listed` has to be those
// that it started with. fairness.stet spells out the claims.
pub fn Attempt.answer(edit self, flow: Flow, listed: [Sequence], reported: Name) -> Failure? {
  require @order is not none and listed.size == @sequence_count
  spec asked = (old self).asked_order()
  spec asked_about = flow.last_transition(asked.sent())
  claim is_judged_fairly(flow, asked, reported, result)
  claim is_marked_fairly(old @coverage, @coverage, asked_about, result is none)
  claim is_paired_fairly(old @coverage, @coverage, flow, asked, result is none)
  claim is_followed_up_fairly(old @coverage, @coverage, flow, asked, result is none)
  claim spares_no_ground(old @coverage, @coverage, flow, asked, result is none)
  claim is_blocked_fairly(old @coverage, @coverage, asked)
  claim is_settled_fairly(old @outcomes, @outcomes, flow, asked, reported, result is none)
  claim is_shortened_fairly(old @shortener, @shortener, flow, asked_about, result)
  claim is_replayed_fairly(old @shortener, @shortener, asked, @order, result is none)
  claim goes_on_from(asked, @order, result is none)
  claim @sequence_count == old @sequence_count and @opens_in_turn(listed) and @is_open_or_done(flow)

  order = @asked_order()
  transition = flow.last_transition(order.sent())
  if reported == flow.expected_after(order.sent()) {
    is_provisional = standings.is_provisional(order.kind(), @sequence_count > 0)
    @coverage.note_right(transition, is_provisional)
    if not is_provisional { @coverage.note_pairs(pairs.completed_by(flow, order.sent())) }
    @coverage.owe_follow_up(flow, order.sent())
    if order.sent_count < order.events.size {
      @order = order.with_next_sent()
    } else {
      if order.kind() is :sequence { @outcomes.push(:correct) }
      if order.kind() is :new_ground { @coverage.note_follow_ups(flow, order.events) }
      @open_next_order(flow, listed)
    }

    return none
  }

  @coverage.note_wrong(flow, transition, order.kind())
  if order.kind() is :sequence {
    mistake = Mistake { order_number: order.number, at: order.sent_count, reported }
    @outcomes.push(if flow.required.has(transition) { :wrong(mistake) } else { :excused(mistake) })
  }

  @shortener.add_failure(flow, order.sent())
  @open_next_order(flow, listed)
  Failure { order_number: order.number, events: order.sent(), reported }
}

fn Attempt.asked_order(self) -> Order {
  require @order is not none
  claim @order == result

  @order else panic("an order is open")
}

// While a sequence has no outcome, a new order is a replay, or has just the first such one's
// events.
pub spec fn Attempt.opens_in_turn(self, listed: [Sequence]) -> Bool {
  order = @order else return true
  if order.sent_count > 1 { return true }
  sequence = listed.get(@outcomes.size) else return order.kind() is not :sequence
  if order.kind() is :sequence { order.events == sequence.events } else { order.kind() is :replay }
}

// An attempt ends only once there's nothing left that it could send, test or shorten.
pub spec fn Attempt.is_open_or_done(self, flow: Flow) -> Bool {
  @order is not none
    or (@outcomes.size >= @sequence_count
      and @coverage.is_exhausted(flow)
      and every it: Transition { not @shortener.is_shortening(it) })
}

// Failures are shortened first, and every sequence is sent before any more ground is covered.
fn Attempt.open_next_order(edit self, flow: Flow, listed: [Sequence]) {
  @order = none
  number = @order_count + 1
  @order = if @shortener.next_replay(flow) is some(events) {
    Order(number, :replay, events)
  } else if listed.get(@outcomes.size) is some(sequence) {
    Order(number, :sequence, sequence.events)
  } else {
    var rng = random.stream(@seed, @order_count)
    events = steering.plan_order(flow, @coverage, edit rng) else return
    Order(number, :new_ground, events)
  }

  @order_count = number
}

pub type Verdict = running | passed | failed | superseded

// The verdict waits for the last notice, since any answer until then could still spoil it.
pub fn Attempt.verdict(self, flow: Flow, is_current: Bool) -> Verdict {
  claim (result is :passed)
    == (is_current
      and @order is none
      and every transition in flow.required { @coverage.result(transition) is :correct }
      and every pair: Pair { not @coverage.lacks(flow, pair) })
  claim (result is :superseded) == not is_current
  claim (result is :running) == (is_current and @order is not none)

  if not is_current { return :superseded }
  if @order is not none { return :running }
  if @coverage.meets_requirements(flow) { :passed } else { :failed }
}
