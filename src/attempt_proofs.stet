// What's proved of a whole attempt. Most of these play one with any seed and any answers, and claim
// what a pass then implies. Nothing calls this code.
import ./attempt { Attempt }
import ./flow { EventId, Flow, Name, Transition }
import ./follow_ups
import ./pairs { Pair }
import ./sequences { Sequence }

// A shop never fails for want of being asked: it has to get a required transition wrong.
pub proof fn fails_only_by_a_wrong_answer(flow: Flow, attempt: Attempt) {
  require flow.is_passable() and attempt.is_open_or_done(flow)
  claim if attempt.verdict(flow, true) is :failed {
    any it in flow.required { attempt.coverage.result(it) is :wrong }
  }

  if every it in flow.required { attempt.coverage.may_go_through(it) } {
    flow.allow_more(
      step => flow.required.has(step),
      flow,
      step => attempt.coverage.may_go_through(step),
    )
    flow.allow_more(
      step => flow.required.has(step),
      flow,
      step => attempt.coverage.leads_to_pairs(flow, step),
    )
  }
}

// Whatever the sequences cover, a shop passes only by getting each required transition and pair
// right in an order that isn't one. So a shop that never gets some pair right can't pass by luck,
// whatever the seed.
pub fn never_passes_by_sequences(
  flow: Flow,
  listed: [Sequence],
  seed: u64,
  transition: Transition,
  pair: Pair,
  example: [EventId],
  answers: [Name],
) -> ProofOnly<Bool> {
  claim if flow.is_passable() { result }

  // A pair is required if some order could end with it, so this doesn't rely on `is_required`.
  prove if pair.ends(flow, example) { pair.is_required(flow) }

  var attempt = Attempt.start(flow, listed, seed)
  spec var had_transition = false
  spec var had_pair = false
  for reported in answers {
    invariant attempt.is_open_or_done(flow)
    invariant had_transition
      or attempt.coverage.needs_test(transition)
      or attempt.coverage.has_failed(transition)
    invariant had_pair or not attempt.coverage.has_pair(pair)

    asked = copy attempt.order else break
    spec counts =
      asked.kind() is not :sequence and flow.states.get(u8(flow.walk(asked.sent()))) == reported
    spec had_transition =
      had_transition or (counts and flow.last_transition(asked.sent()) == transition)
    spec had_pair = had_pair or (counts and pair.ends(flow, asked.sent()))
    _ = attempt.answer(flow, listed, reported)
  }

  verdict = attempt.verdict(flow, true)
  if verdict is not :passed { return proof_only(true) }
  proof flow.allow_more(
    step => flow.required.has(step),
    flow,
    step => attempt.coverage.may_go_through(step),
  )

  proof_only(
    (had_transition or not flow.required.has(transition))
      and (had_pair or not pair.ends(flow, example))
  )
}

// A shop that got an optional transition right passes only by getting a whole order right that
// follows it up, unless it has failed that transition, or every way to it.
pub fn never_passes_without_a_follow_up(
  flow: Flow,
  listed: [Sequence],
  seed: u64,
  option: Transition,
  answers: [Name],
) -> ProofOnly<Bool> {
  claim if not flow.required.has(option)
      and follow_ups.has_required_move(flow, flow.target(option)) {
    result
  }

  spec is_needed =
    not flow.required.has(option) and follow_ups.has_required_move(flow, flow.target(option))
  var attempt = Attempt.start(flow, listed, seed)
  spec var was_right = false
  spec var was_followed_up = false
  for reported in answers {
    invariant attempt.is_open_or_done(flow)
    invariant was_followed_up or not attempt.coverage.followed_up.has(option)
    invariant if is_needed and was_right {
      attempt.coverage.has_taken_up(option)
        or any it in flow.required { attempt.coverage.has_failed(it) }
    }

    asked = copy attempt.order else break
    taken = flow.transitions_taken(asked.events)
    spec is_right = flow.states.get(u8(flow.walk(asked.sent()))) == reported
    spec was_right = was_right or (is_right and flow.last_transition(asked.sent()) == option)
    spec was_followed_up = was_followed_up
      or (is_right
        and asked.sent_count == asked.events.size
        and asked.kind() is :new_ground
        and follow_ups.is_among(flow, option, taken))
    _ = attempt.answer(flow, listed, reported)
  }

  verdict = attempt.verdict(flow, true)
  proof_only(
    verdict is not :passed
      or not was_right
      or was_followed_up
      or attempt.coverage.is_cut_off(flow, option)
  )
}

// A shop passes only if some order had just this sequence's events, and the shop got them all right
// or was first wrong on an optional transition.
pub fn passes_only_through_each_sequence(
  flow: Flow,
  listed: [Sequence],
  seed: u64,
  index: Size,
  answers: [Name],
) -> ProofOnly<Bool> {
  require index < listed.size
  claim result

  var attempt = Attempt.start(flow, listed, seed)
  spec var was_cleared = false
  for reported in answers {
    invariant if attempt.order is some(order) and order.kind() is :sequence {
      listed.get(attempt.outcomes.size)?.events == order.events
    }

    invariant if attempt.outcomes.get(index) is some(outcome) {
      if outcome is :wrong(_) {
        any it in flow.required { attempt.coverage.has_failed(it) }
      } else {
        was_cleared
      }
    }

    asked = copy attempt.order else break
    spec was_cleared = was_cleared
      or (asked.events == listed[index].events
        and if flow.states.get(u8(flow.walk(asked.sent()))) == reported {
          asked.sent_count == asked.events.size
        } else {
          not flow.required.has(flow.last_transition(asked.sent()))
        })

    _ = attempt.answer(flow, listed, reported)
  }

  verdict = attempt.verdict(flow, true)
  proof_only(
    verdict is not :passed
      or (was_cleared and attempt.outcomes.get(index) is some(:correct | :excused(_))),
  )
}

// A shop that still fails a sequence on its last, required transition can't pass, whatever the seed
// and whatever it answers to other events.
pub fn never_passes_unmended(
  flow: Flow,
  listed: [Sequence],
  seed: u64,
  index: Size,
  answers: [Name],
) -> ProofOnly<Bool> {
  require index < listed.size and listed[index].events.size > 0
  require flow.required.has(flow.last_transition(listed[index].events))
  claim result

  var attempt = Attempt.start(flow, listed, seed)
  spec events = listed[index].events
  spec var has_changed = false
  for reported in answers {
    invariant attempt.sequence_count == listed.size and attempt.is_open_or_done(flow)
    invariant if attempt.order is some(order) and order.kind() is :sequence {
      listed.get(attempt.outcomes.size)?.events == order.events
    }

    invariant has_changed
      or attempt.outcomes.size <= index
      or attempt.coverage.has_failed(flow.last_transition(events))

    asked = copy attempt.order else break
    spec is_right = flow.states.get(u8(flow.walk(asked.sent()))) == reported
    spec has_changed =
      has_changed or (asked.events == events and is_right == (asked.sent_count == events.size))
    _ = attempt.answer(flow, listed, reported)
  }

  verdict = attempt.verdict(flow, true)
  proof_only(has_changed or verdict is not :passed)
}
