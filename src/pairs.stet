// The pairs of notices that a pass has to cover. A shop can get each transition right by itself,
// and still be harmed by a notice that it should ignore, or break when a move is repeated.
import ./flow { EventId, Flow, Transition }

// A move, and the event that's tested along with it. The move's own event comes again straight
// after it. Any other comes before it, and the order stays in the same state until the move.
pub data Pair { move: Transition, partner: EventId }

pub fn Pair.is_repeat(self) -> Bool { @partner == @move.event }

pub fn Pair.first(self) -> Transition { Transition { from: @move.from, event: @partner } }

pub fn Pair.second(self, flow: Flow) -> Transition {
  if @is_repeat() { Transition { from: flow.target(@move), event: @partner } } else { @move }
}

pub fn Pair.is_required(self, flow: Flow) -> Bool {
  (@is_repeat() or not flow.is_move(@first()))
    and flow.is_move(@move)
    and flow.required.has(@first())
    and flow.required.has(@second(flow))
}

// An order with these events has taken only required transitions, and has just finished the pair.
pub spec fn Pair.ends(self, flow: Flow, events: [EventId]) -> Bool {
  if events.size < 2 or flow.target(@move) == @move.from { return false }
  last = events.size - 1
  is_in_order = if @partner == @move.event {
    flow.walk(events[..last - 1]) == @move.from and events[last - 1] == @move.event
  } else {
    any at in 0..last {
      events[at] == @partner and every size in at..=last { flow.walk(events[..size]) == @move.from }
    }
  }

  is_in_order and events[last] == @move.event and every at, event in events {
    flow.required.has(Transition { from: flow.walk(events[..at]), event })
  }
}

pub fn required_with(flow: Flow, move: Transition) -> List<Pair> {
  claim every it: Pair {
    result.has(it) == (it.move == move and flow.has_event(it.partner) and it.is_required(flow))
  }

  if not flow.is_move(move) { return [] }
  flow.transitions_from(move.from)
    .map(it => Pair { move, partner: it.event })
    .filter(pair => pair.is_required(flow))
}

// The pairs that a right answer to the last of these events covers. There are none once the order
// has taken an optional transition.
pub fn completed_by(flow: Flow, events: [EventId]) -> List<Pair> {
  claim every pair in result { pair.ends(flow, events) }

  taken = flow.transitions_taken(events)
  last = taken.last() else return []
  if not taken.all(it => flow.required.has(it)) { return [] }
  prove every at, event in events {
    flow.required.has(Transition { from: flow.walk(events[..at]), event })
  }

  earlier = taken[..taken.size - 1]
  var pairs = List<Pair>()
  if flow.is_move(last) {
    for at, ignored in reverse earlier {
      invariant every size in at..events.size { flow.walk(events[..size]) == last.from }
      invariant every pair in pairs { pair.ends(flow, events) }

      if flow.is_move(ignored) { break }
      prove flow.walk(events[..at + 1]) == flow.target(ignored)
      prove Pair { move: last, partner: ignored.event }.ends(flow, events)
      pairs.push(Pair { move: last, partner: ignored.event })
    }
  }

  if earlier.last() is some(move) and flow.is_move(move) and move.event == last.event {
    pairs.push(Pair { move, partner: last.event })
  }

  pairs
}
