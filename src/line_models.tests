// Plain models of what an attempt has to cover. They read only a flow's lines, and know nothing of
// how orders are steered. `whole` is a description that lists every transition, as `describe`
// gives.
import ./description { Description, Line, describe }
import ./flow { Flow, Name }

// The lines that an order goes through.
pub fn lines_taken(whole: Description, sent: [Text]) -> List<Line> {
  var taken = List<Line>()
  for event in sent {
    state = taken.last()?.to else whole.initial
    line = whole.transitions.first_where(it => it.from == state and it.event == event)
    taken.push(line else panic("every transition is listed"))
  }

  taken
}

// ## Pairs

// The pairs that a pass has to cover, each as its two lines.
pub fn pairs_to_cover(flow: Flow) -> List<(Line, Line)> {
  lines = describe(flow).transitions.filter(it => it.required)
  var pairs = List<(Line, Line)>()
  for move in lines.filter(it => it.from != it.to) {
    for other in lines {
      if other.from == move.from and other.to == move.from { pairs.push((other, move)) }
      if other.from == move.to and other.event == move.event { pairs.push((move, other)) }
    }
  }

  pairs
}

// Whether the last line is the pair's second, and its first came in time to spoil it.
pub fn ends_with_pair(taken: [Line], pair: (Line, Line)) -> Bool {
  ((first, second), earlier) = (pair, taken[..taken.size - 1])
  if taken.last() != second { return false }
  if first.from != first.to { return earlier.last() == first }
  earlier.last_where(it => it == first or it.from != it.to) == first
}

// ## Follow-ups

// The required moves out of a state.
pub fn moves_from(whole: Description, state: Str) -> List<Line> {
  whole.transitions.filter(it => it.required and it.from == state and it.to != state)
}

// The fewest required moves to a state that has none.
fn distance_to_end(whole: Description, state: Name) -> Int? {
  var states: List<Name> = [state]
  for distance in 0..whole.states.size {
    if states.any(it => moves_from(whole, it).is_empty()) { return distance }
    states = states.flat_map(it => moves_from(whole, it).map(move => move.to))
  }

  none
}

pub fn is_followed_up(whole: Description, option: Line, taken: [Line]) -> Bool {
  distance = distance_to_end(whole, option.to)
  count = distance else 1
  List.filled_by(taken.size, at => at).any(at => {
    moves = taken[at + 1..].filter(it => it.from != it.to)
    taken[at] == option
      and moves.size >= count
      and moves[..count].all(it => it.required)
      and (distance is none or moves_from(whole, moves[count - 1].to).is_empty())
  })
}

pub fn has_way_to(whole: Description, state: Name, blocked: [Line]) -> Bool {
  var states: List<Name> = [whole.initial]
  for _ in whole.states {
    for line in whole.transitions {
      if states.has(line.from) and not blocked.has(line) { states.push_unique(line.to) }
    }
  }

  states.has(state)
}
