// The pairs of notices that a pass has to cover. A shop can get each transition right by itself,
// and still be harmed by a notice that it should ignore, or break when a move is repeated.
import ./flow { EventId, Flow, Transition }

// A move, and the event that's tested along with it. The move's own event comes again straight
// after it. Any other comes before it, and the order stays in the same state until the move.
pub data Pair { move: Transition, partner: EventId }

pub fn Pair.is_repeat(self) -> Bool { @partner == @move.event }

pub fn Pair.first(self) -> Transition { Transition { from: @move.from, event: @partner } }

pub fn Pair.second(self, flow: Flow) -> Transition {
  if @is_repeat() { Transition { from: flow.target(@move), event: @partner } } else { @move }
}

fn Pair.is_required(self, flow: Flow) -> Bool {
  (@is_repeat() or not flow.is_move(@first()))
    and flow.is_move(@move)
    and flow.required.has(@first())
    and flow.required.has(@second(flow))
}

pub fn required_with(flow: Flow, move: Transition) -> List<Pair> {
  if not flow.is_move(move) { return [] }
  flow.transitions_from(move.from)
    .map(it => Pair { move, partner: it.event })
    .filter(pair => pair.is_required(flow))
}

// The pairs that a right answer to the last of these events covers. There are none once the order
// has taken an optional transition.
pub fn completed_by(flow: Flow, events: [EventId]) -> List<Pair> {
  taken = flow.transitions_taken(events)
  last = taken.last() else return []
  if not taken.all(it => flow.required.has(it)) { return [] }

  earlier = taken[..taken.size - 1]
  var pairs = List<Pair>()
  if flow.is_move(last) {
    stay_start = (earlier.find_last_where(it => flow.is_move(it)) else -1) + 1
    pairs = earlier[stay_start..].map(it => Pair { move: last, partner: it.event })
  }

  if earlier.last() is some(move) and flow.is_move(move) and move.event == last.event {
    pairs.push(Pair { move, partner: last.event })
  }

  pairs
}
