// What's proved of each answer. These are the claims of `Attempt.answer`, in its order, and none of
// them runs. `asked` is the order whose notice was answered.
import ./attempt { Failure }
import ./coverage { Coverage }
import ./flow { EventId, Flow, Name, Transition }
import ./follow_ups
import ./orders { Order }
import ./pairs { Pair }
import ./sequences { Mistake, Outcome }
import ./shortening { Shortener }

// There's a failure just when the answer is wrong, and it has what was really sent and reported.
pub spec fn is_judged_fairly(flow: Flow, asked: Order, reported: Name, found: Failure?) -> Bool {
  failure = found else return reported == flow.expected_after(asked.sent())
  reported != flow.expected_after(asked.sent())
    and failure.events == asked.events[..asked.sent_count]
    and failure.reported == reported
    and failure.order_number == asked.number
}

// An answer marks only the transition that was asked about. That's correct if this answer is
// correct and no earlier one was wrong, and has failed otherwise.
pub spec fn is_marked_fairly(
  before: Coverage,
  after: Coverage,
  asked_about: Transition,
  is_correct: Bool,
) -> Bool {
  (was, now) = (before.standing(asked_about), after.standing(asked_about))
  is_fair = match (was, is_correct) {
    (:untested | :provisional, true) => now is :provisional | :correct
    (:excused, true) => now is :excused | :wrong_without_strike
    (_, true) => now == was
    (:wrong_with_strike | :impassable, false) => now is :wrong_with_strike | :impassable
    (_, false) => now is :excused | :wrong_without_strike | :wrong_with_strike
  }

  is_fair and every other: Transition {
    other == asked_about or after.standing(other) == before.standing(other)
  }
}

// A pair is covered only by a correct answer to the notice that ends it, and then stays covered.
pub spec fn is_paired_fairly(
  before: Coverage,
  after: Coverage,
  flow: Flow,
  asked: Order,
  is_correct: Bool,
) -> Bool {
  after.needs_pairs == before.needs_pairs and every it: Pair {
    after.has_pair(it) == before.has_pair(it)
      or (after.has_pair(it) and is_correct and it.ends(flow, asked.sent()))
  }
}

// A right answer on an optional transition is owed a follow-up, unless the attempt is bound to
// fail. Only the last right answer of an order that covers new ground pays that.
pub spec fn is_followed_up_fairly(
  before: Coverage,
  after: Coverage,
  flow: Flow,
  asked: Order,
  is_correct: Bool,
) -> Bool {
  transition = flow.last_transition(asked.sent())
  is_owed = is_correct
    and not flow.required.has(transition)
    and follow_ups.has_required_move(flow, flow.target(transition))
    and every it in flow.required { not before.has_failed(it) }
  may_pay = is_correct and asked.kind() is :new_ground and asked.sent_count == asked.events.size

  (not is_owed or after.has_taken_up(transition)) and every it: Transition {
    (after.has_taken_up(it) or not before.has_taken_up(it))
      and if after.followed_up.has(it) and not before.followed_up.has(it) {
        may_pay and follow_ups.is_among(flow, it, flow.transitions_taken(asked.events))
      }
  }
}

// A right answer in a sequence leaves just as much to be tested. So does a wrong answer on an
// optional transition, in a sequence or in any replay.
pub spec fn spares_no_ground(
  before: Coverage,
  after: Coverage,
  flow: Flow,
  asked: Order,
  is_correct: Bool,
) -> Bool {
  if asked.kind() is :sequence and is_correct {
    return (every it: Transition { after.needs_test(it) == before.needs_test(it) })
      and every it: Pair { after.has_pair(it) == before.has_pair(it) }
  }

  is_excused = asked.kind() is :sequence | :replay
    and not is_correct
    and not flow.required.has(flow.last_transition(asked.sent()))
  not is_excused or every it: Transition {
    if before.needs_test(it) { after.needs_test(it) }
  }
}

// Only an order that's to cover new ground can block the way to it.
pub spec fn is_blocked_fairly(before: Coverage, after: Coverage, asked: Order) -> Bool {
  asked.kind() is :new_ground or every it: Transition {
    if after.standing(it) is :impassable { before.standing(it) is :impassable }
  }
}

// A sequence gets its outcome from the answer that ends its own order, and from no other.
pub spec fn is_settled_fairly(
  before: [Outcome],
  after: [Outcome],
  flow: Flow,
  asked: Order,
  reported: Name,
  is_correct: Bool,
) -> Bool {
  if asked.kind() is not :sequence or (is_correct and asked.sent_count < asked.events.size) {
    return after == before
  }

  if after.size != before.size + 1 or after[..before.size] != before { return false }
  is_required = flow.required.has(flow.last_transition(asked.sent()))
  mistake = Mistake { order_number: asked.number, at: asked.sent_count, reported }
  match after[before.size] {
    :correct => is_correct
    :wrong(kept) => not is_correct and is_required and kept == mistake
    :excused(kept) => not is_correct and not is_required and kept == mistake
  }
}

// A failure that's the shortest yet on its transition is taken up, and none is put down while it
// has a cut that hasn't been tried.
pub spec fn is_shortened_fairly(
  before: Shortener,
  after: Shortener,
  flow: Flow,
  asked_about: Transition,
  found: Failure?,
) -> Bool {
  every it: Transition {
    if it == asked_about and found is some(failure) and before.would_take_up(it, failure.events) {
      after.shortest_size(it) == failure.events.size
        and after.sees_through(before, flow, it, failure.events)
    } else {
      after.shortest_size(it) == before.shortest_size(it)
        and if before.subject(it) is some(events) {
          after.sees_through(before, flow, it, events)
        } else {
          not after.is_shortening(it)
        }
    }
  }
}

// No search ends while a replay is still being answered, and a replay counts as tried only once it
// has been opened as an order.
pub spec fn is_replayed_fairly(
  before: Shortener,
  after: Shortener,
  asked: Order,
  following: Order?,
  is_correct: Bool,
) -> Bool {
  if is_correct and asked.sent_count < asked.events.size { return identical(after, before) }
  every it: Transition {
    every replay: List<EventId> {
      if after.has_tried(it, replay) and not before.has_tried(it, replay) {
        following is some(opened) and opened.events == replay and opened.sent_count == 1
      }
    }
  }
}

// An order gets its next notice just when an answer is correct, and a new one starts at its first.
// So `Order.sent` never has an event that the shop wasn't asked about.
pub spec fn goes_on_from(asked: Order, following: Order?, is_correct: Bool) -> Bool {
  if is_correct and asked.sent_count < asked.events.size {
    return following is some(same)
      and same.number == asked.number
      and same.kind() == asked.kind()
      and same.events == asked.events
      and same.sent_count == asked.sent_count + 1
  }

  next = following else return true
  next.number > asked.number and next.sent_count == 1
}
