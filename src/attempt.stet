// One attempt by a shop at one flow. It's a series of pretend orders, each of which starts in the
// flow's initial state and ends after its last notice or its first wrong answer.
//
// The next notice is chosen as the attempt starts and as each answer is taken, so fetching one
// only reads.
import random
import server/store
import ./coverage { Coverage }
import ./flow { EventId, Flow, Name, Transition }
import ./follow_ups
import ./pairs { Pair }
import ./sequences { Mistake, Outcome, Sequence }
import ./shortening { Shortener }
import ./steering

// The last notice that has been sent is the one that waits for an answer.
pub data Order {
  number: Int,
  events: List<EventId>,
  is_replay: Bool,
  sent_count: Int = 1,
  is_sequence: Bool = false,
} where 1 <= sent_count <= events.size

pub fn Order.sent(self) -> [EventId] { @events[..@sent_count] }
pub fn Order.covers_new_ground(self) -> Bool { not @is_sequence and not @is_replay }

// An order whose events were all answered correctly except the last.
pub data Failure { order_number: Int, events: List<EventId>, reported: Name } where events.size > 0

pub fn Failure.is_shorter_than(self, known: Failure?) -> Bool {
  if known is some(other) { @events.size < other.events.size } else { true }
}

pub type Attempt {
  seed: u64,
  pub readonly coverage: Coverage = Coverage(),
  pub readonly shortener: Shortener = Shortener(),
  pub readonly order_count: Int = 0,
  pub readonly order: Order? = none,  // none once the attempt has ended
  pub readonly sequence_count: Size = 0,
  pub readonly outcomes: List<Outcome> = [],  // for the sequences whose orders have ended
}
  claim if @order is some(open) { open.number == @order_count }

pub Attempt is store.Row

pub fn Attempt.start(flow: Flow, listed: [Sequence], seed: u64) -> Attempt {
  // No answer carries over from an earlier attempt.
  claim every transition: Transition { result.coverage.mark(transition) is :untested }
  claim result.coverage.needs_pairs and every pair: Pair { not result.coverage.has_pair(pair) }
  claim result.coverage.followed_up.is_empty()
  claim if result.order is some(order) { order.sent_count == 1 }
  claim result.is_open_or_done(flow)
  claim result.sequence_count == listed.size and result.outcomes.is_empty()
  claim result.opens_in_turn(listed)
  claim every it: Transition {
    result.shortener.shortest_size(it) is none and not result.shortener.is_shortening(it)
  }

  var attempt = Attempt { seed, sequence_count: listed.size }
  attempt.open_next_order(flow, listed)
  attempt
}

// Takes the state that the shop reports after the waiting notice. Returns none if that's correct.
//
// The attempt is saved at every answer, so it doesn't hold its sequences. `listed` has to be those
// that it started with.
pub fn Attempt.answer(edit self, flow: Flow, listed: [Sequence], reported: Name) -> Failure? {
  require @order is not none and listed.size == @sequence_count
  claim if old @order is some(asked) {
    is_judged_fairly(flow, asked, reported, result)
      and is_marked_fairly(
        old @coverage,
        @coverage,
        flow.last_transition(asked.sent()),
        result is none,
      )
      and is_paired_fairly(old @coverage, @coverage, flow, asked, result is none)
      and goes_on_from(asked, @order, result is none)
  }

  claim @is_open_or_done(flow)
  claim @sequence_count == old @sequence_count and @opens_in_turn(listed)
  claim if old @order is some(asked) {
    is_settled_fairly(old @outcomes, @outcomes, flow, asked, reported, result is none)
  }

  // A right answer in a sequence leaves just as much to be tested.
  claim if old @order is some(asked) and asked.is_sequence and result is none {
    (every it: Transition { @coverage.needs_test(it) == (old @coverage).needs_test(it) })
      and every it: Pair { @coverage.has_pair(it) == (old @coverage).has_pair(it) }
  }

  // An excused answer leaves just as much to be tested, in a sequence or in any replay.
  claim if old @order is some(asked)
      and (asked.is_sequence or asked.is_replay)
      and result is not none
      and not flow.required.has(flow.last_transition(asked.sent())) {
    every it: Transition {
      if (old @coverage).needs_test(it) { @coverage.needs_test(it) }
    }
  }

  claim if old @order is some(asked) {
    is_followed_up_fairly(old @coverage, @coverage, flow, asked, result is none)
  }

  // Only an order that's to cover new ground can block the way to it.
  claim if old @order is some(asked) and (asked.is_sequence or asked.is_replay) {
    every it: Transition {
      if @coverage.mark(it) is :impassable { (old @coverage).mark(it) is :impassable }
    }
  }

  claim if old @order is some(asked) {
    is_shortened_fairly(
      old @shortener,
      @shortener,
      flow,
      flow.last_transition(asked.sent()),
      result,
    )
  }

  // A replay counts as tried only once it has been opened as an order.
  claim every it: Transition {
    every replay: List<EventId> {
      if @shortener.has_tried(it, replay) and not (old @shortener).has_tried(it, replay) {
        @order is some(opened) and opened.events == replay and opened.sent_count == 1
      }
    }
  }

  // No search ends while a replay is still being answered.
  claim if old @order is some(asked) and result is none and asked.sent_count < asked.events.size {
    identical(@shortener, old @shortener)
  }

  order = @order else panic("an order is open")
  transition = flow.last_transition(order.sent())
  if reported == flow.expected_after(order.sent()) {
    if @may_hide_harm(order) {
      @coverage.note_provisional(transition)
    } else {
      @coverage.note_correct(transition)
      @coverage.note_pairs(pairs.completed_by(flow, order.sent()))
    }

    @coverage.owe_follow_up(flow, order.sent())
    if order.sent_count < order.events.size {
      @order = Order { ..order, sent_count: order.sent_count + 1 }
    } else {
      if order.is_sequence { @outcomes.push(:correct) }
      if order.covers_new_ground() { @coverage.note_follow_ups(flow, order.events) }
      @open_next_order(flow, listed)
    }

    return none
  }

  is_required = flow.required.has(transition)
  if order.covers_new_ground() {
    @coverage.note_blocked(transition)
  } else if not is_required {
    @coverage.note_excused(transition)
  } else if order.is_sequence {
    @coverage.note_wrong_in_sequence(transition)
  } else {
    @coverage.note_wrong(transition)
  }

  if order.is_sequence {
    mistake = Mistake { order_number: order.number, at: order.sent_count, reported }
    @outcomes.push(if is_required { :wrong(mistake) } else { :excused(mistake) })
  }

  @shortener.add_failure(flow, order.sent())
  @open_next_order(flow, listed)
  Failure { order_number: order.number, events: order.sent(), reported }
}

// A sequence can stop, or take an optional transition, before the harm of its notices shows. So can
// its replays, which aren't told from any others. What those orders cover is sent again.
fn Attempt.may_hide_harm(self, order: Order) -> Bool {
  order.is_sequence or (order.is_replay and @sequence_count > 0)
}

// There's a failure just when the answer is wrong, and it has what was really sent and reported.
spec fn is_judged_fairly(flow: Flow, asked: Order, reported: Name, found: Failure?) -> Bool {
  failure = found else return reported == flow.expected_after(asked.sent())
  reported != flow.expected_after(asked.sent())
    and failure.events == asked.events[..asked.sent_count]
    and failure.reported == reported
    and failure.order_number == asked.number
}

// An answer marks only the transition that was asked about. That's correct if this answer is
// correct and no earlier one was wrong, and has failed otherwise.
pub spec fn is_marked_fairly(
  before: Coverage,
  after: Coverage,
  asked: Transition,
  is_correct: Bool,
) -> Bool {
  is_fair = match (before.mark(asked), is_correct) {
    (:untested, true) => after.mark(asked) is :correct
    (_, true) => after.mark(asked) == before.mark(asked)
    (:untested | :correct | :wrong_in_sequence, false) =>
      after.mark(asked) is :wrong | :wrong_in_sequence
    (:wrong | :impassable, false) => after.mark(asked) is :wrong | :impassable
  }

  is_fair and every other: Transition { other == asked or after.mark(other) == before.mark(other) }
}

// A pair is covered only by a correct answer to the notice that ends it, and then stays covered.
pub spec fn is_paired_fairly(
  before: Coverage,
  after: Coverage,
  flow: Flow,
  asked: Order,
  is_correct: Bool,
) -> Bool {
  after.needs_pairs == before.needs_pairs and every it: Pair {
    after.has_pair(it) == before.has_pair(it)
      or (after.has_pair(it) and is_correct and it.ends(flow, asked.sent()))
  }
}

// A right answer on an optional transition is owed a follow-up, unless the attempt is bound to
// fail. Only the last right answer of an order that covers new ground pays that.
spec fn is_followed_up_fairly(
  before: Coverage,
  after: Coverage,
  flow: Flow,
  asked: Order,
  is_correct: Bool,
) -> Bool {
  transition = flow.last_transition(asked.sent())
  is_owed = is_correct
    and not flow.required.has(transition)
    and follow_ups.has_required_move(flow, flow.target(transition))
    and every it in flow.required { not before.has_failed(it) }
  may_pay = is_correct and asked.covers_new_ground() and asked.sent_count == asked.events.size

  (not is_owed or after.has_taken_up(transition)) and every it: Transition {
    (after.has_taken_up(it) or not before.has_taken_up(it))
      and if after.followed_up.has(it) and not before.followed_up.has(it) {
        may_pay and follow_ups.is_among(flow, it, flow.transitions_taken(asked.events))
      }
  }
}

// An order gets its next notice just when an answer is correct, and a new one starts at its first.
// So `Order.sent` never has an event that the shop wasn't asked about.
pub spec fn goes_on_from(asked: Order, following: Order?, is_correct: Bool) -> Bool {
  if is_correct and asked.sent_count < asked.events.size {
    return following == Order { ..asked, sent_count: asked.sent_count + 1 }
  }

  next = following else return true
  next.number > asked.number and next.sent_count == 1
}

// A sequence gets its outcome from the answer that ends its own order, and from no other.
pub spec fn is_settled_fairly(
  before: [Outcome],
  after: [Outcome],
  flow: Flow,
  asked: Order,
  reported: Name,
  is_correct: Bool,
) -> Bool {
  if not asked.is_sequence or (is_correct and asked.sent_count < asked.events.size) {
    return after == before
  }

  if after.size != before.size + 1 or after[..before.size] != before { return false }
  is_required = flow.required.has(flow.last_transition(asked.sent()))
  mistake = Mistake { order_number: asked.number, at: asked.sent_count, reported }
  match after[before.size] {
    :correct => is_correct
    :wrong(kept) => not is_correct and is_required and kept == mistake
    :excused(kept) => not is_correct and not is_required and kept == mistake
  }
}

// While a sequence has no outcome, a new order is a replay, or has just the first such one's
// events.
pub spec fn Attempt.opens_in_turn(self, listed: [Sequence]) -> Bool {
  order = @order else return true
  if order.sent_count > 1 { return true }
  sequence = listed.get(@outcomes.size) else return not order.is_sequence
  if order.is_sequence { order.events == sequence.events } else { order.is_replay }
}

// A failure that's the shortest yet on its transition is taken up, and none is put down while it
// has a cut that hasn't been tried.
pub spec fn is_shortened_fairly(
  before: Shortener,
  after: Shortener,
  flow: Flow,
  asked: Transition,
  found: Failure?,
) -> Bool {
  every it: Transition {
    if it == asked and found is some(failure) and before.would_take_up(it, failure.events) {
      after.shortest_size(it) == failure.events.size
        and after.sees_through(before, flow, it, failure.events)
    } else {
      after.shortest_size(it) == before.shortest_size(it)
        and if before.subject(it) is some(events) {
          after.sees_through(before, flow, it, events)
        } else {
          not after.is_shortening(it)
        }
    }
  }
}

// An attempt ends only once there's nothing left that it could send, test or shorten.
pub spec fn Attempt.is_open_or_done(self, flow: Flow) -> Bool {
  @order is not none
    or (@outcomes.size >= @sequence_count
      and @coverage.is_exhausted(flow)
      and every it: Transition { not @shortener.is_shortening(it) })
}

// Failures are shortened first, and every sequence is sent before any more ground is covered.
fn Attempt.open_next_order(edit self, flow: Flow, listed: [Sequence]) {
  @order = none
  number = @order_count + 1
  @order = if @shortener.next_replay(flow) is some(events) {
    Order { number, events, is_replay: true }
  } else if listed.get(@outcomes.size) is some(sequence) {
    Order { number, events: sequence.events, is_replay: false, is_sequence: true }
  } else {
    var rng = random.stream(@seed, @order_count)
    events = steering.plan_order(flow, @coverage, edit rng) else return
    Order { number, events, is_replay: false }
  }

  @order_count = number
}

pub type Verdict = running | passed | failed | superseded

// The verdict waits for the last notice, since any answer until then could still spoil it.
pub fn Attempt.verdict(self, flow: Flow, is_current: Bool) -> Verdict {
  claim (result is :passed)
    == (is_current
      and @order is none
      and every transition in flow.required { @coverage.mark(transition) is :correct }
      and every pair: Pair { not @coverage.lacks(flow, pair) })
  claim (result is :superseded) == not is_current
  claim (result is :running) == (is_current and @order is not none)

  if not is_current { return :superseded }
  if @order is not none { return :running }
  if @coverage.meets_requirements(flow) { :passed } else { :failed }
}
