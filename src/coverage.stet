// How a shop has answered each transition, and each pair of notices, in one attempt.
import server/store
import ./flow { EventId, Flow, StateId, Transition }
import ./follow_ups
import ./orders { OrderKind }
import ./pairs { Pair }
import ./standings { Result, Standing }

pub type Coverage {
  // This and `to_send_again` are how the standings are saved. Read them by `standing`.
  marks: Map<Transition, SavedMark> = Map(),

  // The pairs that have been answered correctly, by their move.
  partners: Map<Transition, List<EventId>> = Map(),

  // This is false only in an attempt that was saved before a pass had to cover pairs.
  pub readonly needs_pairs: Bool = false,

  // The transitions that have been answered, and still need a test.
  to_send_again: Set<Transition> = Set(),

  // The optional transitions that still have to be followed up. Each has the events, ending with
  // its own, that the shop first got it right in.
  pub readonly owed: Map<Transition, List<EventId>> = Map(),
  pub readonly followed_up: Set<Transition> = Set(),
}

pub Coverage is store.Row { to_send_again as "provisional" }

pub fn Coverage.new() -> Coverage {
  claim every transition: Transition { result.standing(transition) is :untested }
  claim result.needs_pairs and every pair: Pair { not result.has_pair(pair) }
  claim result.followed_up.is_empty()

  Coverage { needs_pairs: true }
}

// Nothing is covered, and nothing is excused.
pub fn Coverage.is_empty(self) -> Bool {
  @marks.is_empty() and @partners.is_empty() and @followed_up.is_empty() and @needs_pairs
}

// ## Transitions

pub fn Coverage.standing(self, transition: Transition) -> Standing {
  match @saved_mark(transition) {
    :untested => :untested
    :correct if @to_send_again.has(transition) => :provisional
    :correct => :correct
    :wrong_without_strike if @to_send_again.has(transition) => :excused
    :wrong_without_strike => :wrong_without_strike
    :wrong_with_strike => :wrong_with_strike
    :impassable => :impassable
  }
}

// Both the code and its claims ask this and `may_go_through`, so each has a claim of its own.
pub fn Coverage.result(self, transition: Transition) -> Result {
  claim (result is :untested) == (@standing(transition) is :untested)
  claim (result is :correct) == (@standing(transition) is :provisional | :correct)

  @standing(transition).result
}

pub fn Coverage.may_go_through(self, transition: Transition) -> Bool {
  claim result == (@standing(transition) is not :impassable)

  @standing(transition).strikes < 2
}

pub fn Coverage.needs_test(self, transition: Transition) -> Bool {
  @standing(transition).needs_test
}

pub fn Coverage.has_failed(self, transition: Transition) -> Bool { @result(transition) is :wrong }

pub fn Coverage.has_failed_required(self, flow: Flow) -> Bool {
  flow.required.any(it => @has_failed(it))
}

// Orders that cover new ground go round a failed transition, unless it's optional and has no
// strike.
pub fn Coverage.is_avoided(self, flow: Flow, transition: Transition) -> Bool {
  standing = @standing(transition)
  standing.result is :wrong and (standing.strikes > 0 or flow.required.has(transition))
}

pub fn Coverage.note_right(edit self, transition: Transition, is_provisional: Bool) {
  @set_standing(transition, standings.after_right_answer(@standing(transition), is_provisional))
}

pub fn Coverage.note_wrong(edit self, flow: Flow, transition: Transition, kind: OrderKind) {
  is_required = flow.required.has(transition)
  @set_standing(transition, standings.after_wrong_answer(@standing(transition), kind, is_required))
}

// ## How the standings are saved

// A standing's result and strikes.
type SavedMark = untested | correct | wrong_with_strike | impassable | wrong_without_strike

SavedMark is store.Row {
  wrong_with_strike as "wrong"
  wrong_without_strike as "wrong_in_sequence"
}

fn Coverage.saved_mark(self, transition: Transition) -> SavedMark {
  @marks.get(transition) else :untested
}

fn Coverage.set_standing(edit self, transition: Transition, standing: Standing) {
  claim every it: Transition {
    @standing(it) == if it == transition { standing } else { (old self).standing(it) }
  }

  @marks[transition] = match standing {
    :untested => :untested
    :provisional | :correct => :correct
    :excused | :wrong_without_strike => :wrong_without_strike
    :wrong_with_strike => :wrong_with_strike
    :impassable => :impassable
  }

  if standing.needs_test {
    @to_send_again.add(transition)
  } else {
    _ = @to_send_again.swap_remove(transition)
  }
}

// Whether every other transition has the same result and strikes in both.
pub fn Coverage.differs_only_at(self, other: Coverage, transition: Transition) -> Bool {
  claim result
    == every it: Transition { it == transition or @saved_mark(it) == other.saved_mark(it) }

  @has_marks_of(other, transition) and other.has_marks_of(self, transition)
}

fn Coverage.has_marks_of(self, other: Coverage, ignored: Transition) -> Bool {
  for at in 0..other.marks.size {
    (transition, mark) = (other.marks.key_at(at), other.marks.value_at(at))

    // This runs at every answer. Marks keep their positions, so few of them need a lookup.
    if at < @marks.size and @marks.key_at(at) == transition and @marks.value_at(at) == mark {
      continue
    }

    if transition != ignored and @saved_mark(transition) != mark { return false }
  }

  true
}

// ## Pairs

pub fn Coverage.has_pair(self, pair: Pair) -> Bool {
  @partners.get(pair.move) is some(events) and events.has(pair.partner)
}

// Whether this needs pairs just as `before` did, and has no new ones but those that are allowed.
pub fn Coverage.gains_only(self, before: Coverage, allowed: [Pair]) -> Bool {
  claim result
    == (@needs_pairs == before.needs_pairs and every it: Pair {
      if @has_pair(it) { before.has_pair(it) or allowed.has(it) }
    })

  if @needs_pairs != before.needs_pairs { return false }
  for move, events in @partners {
    invariant every it: Pair {
      if @has_pair(it) and not _rest.has(it.move) { before.has_pair(it) or allowed.has(it) }
    }

    if before.partners.get(move) == events { continue }
    for done, partner in events {
      invariant every it: Pair {
        if it.move == move and events[..done].has(it.partner) {
          before.has_pair(it) or allowed.has(it)
        }
      }

      pair = Pair { move, partner }
      if not before.has_pair(pair) and not allowed.has(pair) { return false }
    }
  }

  true
}

pub fn Coverage.note_pairs(edit self, answered: [Pair]) {
  claim every it: Pair {
    @has_pair(it) == ((old self).has_pair(it) or answered.has(it))
  }

  for pair in answered {
    @partners.get_or_insert(pair.move, []).push_unique(pair.partner)
  }
}

// The attempt can't pass until it has covered this pair.
pub spec fn Coverage.lacks(self, flow: Flow, pair: Pair) -> Bool {
  @needs_pairs and flow.has_event(pair.partner) and pair.is_required(flow) and not @has_pair(pair)
}

pub fn Coverage.missing_pairs(self, flow: Flow, move: Transition) -> List<Pair> {
  claim every it: Pair { result.has(it) == (it.move == move and @lacks(flow, it)) }

  if not @needs_pairs { return [] }
  pairs.required_with(flow, move).filter(pair => not @has_pair(pair))
}

pub fn Coverage.missing_pairs_from(self, flow: Flow, state: StateId) -> List<Pair> {
  claim every it: Pair {
    result.has(it) == (it.move.from == state and flow.has_event(it.move.event) and @lacks(flow, it))
  }

  var missing = List<Pair>()
  leaving = flow.transitions_from(state)
  for done, move in leaving {
    invariant every it: Pair {
      missing.has(it) == (leaving[..done].has(it.move) and @lacks(flow, it))
    }

    missing.append(@missing_pairs(flow, move))
  }

  missing
}

// ## Follow-ups

pub fn Coverage.has_taken_up(self, transition: Transition) -> Bool {
  @owed.has(transition) or @followed_up.has(transition)
}

// For a right answer to the last of these events, in any order. An attempt that's bound to fail
// follows nothing up.
pub fn Coverage.owe_follow_up(edit self, flow: Flow, sent: [EventId]) {
  transition = flow.last_transition(sent)
  if @has_taken_up(transition) { return }
  if follow_ups.is_needed(flow, transition) and not @has_failed_required(flow) {
    @owed[transition] = sent
  }
}

// For an order that covered new ground, and that the shop got right to its end.
pub fn Coverage.note_follow_ups(edit self, flow: Flow, events: [EventId]) {
  claim every it: Transition {
    if @followed_up.has(it) and not (old @followed_up).has(it) {
      follow_ups.is_among(flow, it, flow.transitions_taken(events))
    }
  }

  claim every it: Transition {
    if (old self).has_taken_up(it) { @has_taken_up(it) }
  }

  taken = flow.transitions_taken(events)
  for at, transition in taken {
    if @owed.has(transition) and follow_ups.is_made_by(flow, transition, taken[at + 1..]) {
      _ = @owed.swap_remove(transition)
      @followed_up.add(transition)
    }
  }
}

// ## What a pass needs, and what's left to test

pub fn Coverage.meets_requirements(self, flow: Flow) -> Bool {
  claim result
    == ((every it in flow.required { @result(it) is :correct })
      and every pair: Pair { not @lacks(flow, pair) })

  flow.required.all(it => @result(it) is :correct and @missing_pairs(flow, it).is_empty())
}

// An order may go through this transition and still cover pairs.
pub fn Coverage.leads_to_pairs(self, flow: Flow, transition: Transition) -> Bool {
  flow.required.has(transition) and @may_go_through(transition)
}

pub spec fn Coverage.is_exhausted(self, flow: Flow) -> Bool {
  @has_no_transition_left(flow)
    and @has_no_pair_left(flow, step => @leads_to_pairs(flow, step))
    and @has_no_follow_up_left(flow)
}

// This transition is impassable, or one is on every way to it.
pub spec fn Coverage.is_cut_off(self, flow: Flow, transition: Transition) -> Bool {
  not @may_go_through(transition)
    or not flow.can_reach(transition.from, step => @may_go_through(step))
}

pub spec fn Coverage.has_no_follow_up_left(self, flow: Flow) -> Bool {
  (any it in flow.required { @has_failed(it) }) or every it: Transition {
    if @owed.has(it) { @is_cut_off(flow, it) }
  }
}

// Every pair within reach has been covered, unless its second transition has failed.
pub spec fn Coverage.has_no_pair_left(self, flow: Flow, may_take: fn(Transition) -> Bool) -> Bool {
  every it: Pair {
    if flow.has_event(it.move.event)
        and @lacks(flow, it)
        and may_take(it.first())
        and flow.can_reach(it.move.from, may_take) {
      @has_failed(it.second(flow))
    }
  }
}

// Every transition has been tested, apart from any that lie behind an impassable one.
spec fn Coverage.has_no_transition_left(self, flow: Flow) -> Bool {
  every it: Transition {
    if flow.has_event(it.event) and flow.can_reach(it.from, step => @may_go_through(step)) {
      not @needs_test(it)
    }
  }
}

pub proof fn Coverage.stays_exhausted(self, earlier: Flow, flow: Flow) {
  require flow.differs_only_in_scenarios(earlier)
  claim if @is_exhausted(earlier) { @is_exhausted(flow) }

  flow.allow_more(step => @may_go_through(step), earlier, step => @may_go_through(step))
  flow.allow_more(
    step => @leads_to_pairs(flow, step),
    earlier,
    step => @leads_to_pairs(earlier, step),
  )
}
