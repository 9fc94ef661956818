// Proposes replays of failures with events removed. A proposal is only a guess: a failure gets
// shorter when the shop has been sent the replay and has really got it wrong.
import server/store
import ./flow { EventId, Flow, Transition }

// The shortest failure so far on one transition, and the replays that have been proposed for it.
data Search { events: List<EventId>, tried: Set<List<EventId>> = Set() } where events.size > 0

pub type Shortener {
  searches: Map<Transition, Search> = Map(),  // only those that are still going on
  shortest_sizes: Map<Transition, Size> = Map(),
}

pub Shortener is store.Row

pub fn Shortener.new() -> Shortener { Shortener {} }

pub fn Shortener.is_shortening(self, transition: Transition) -> Bool { @searches.has(transition) }

// Takes up a failure, unless one that's as short is known on the same transition. That rule is
// what brings the replays to an end, however the shop answers them.
pub fn Shortener.add_failure(edit self, flow: Flow, events: [EventId]) {
  transition = flow.last_transition(events)
  if @shortest_sizes.get(transition) is some(size) and size <= events.size { return }
  @shortest_sizes[transition] = events.size
  @searches.get_or_insert(transition, Search { events }).events = events
}

// Returns none once no failure can be shortened any further.
pub fn Shortener.next_replay(edit self, flow: Flow) -> List<EventId>? {
  for transition in @searches.keys() {
    edit search = @searches.get(transition) else panic("it's one of the keys")
    if search.largest_untried_cut(flow) is some(replay) {
      search.tried.add(replay)
      return replay
    }

    _ = @searches.swap_remove(transition)
  }

  none
}

// Removes as long a run of events as it can, while still ending on the transition that failed.
fn Search.largest_untried_cut(self, flow: Flow) -> List<EventId>? {
  claim if result is some(cut) { 0 < cut.size < @events.size }

  failed = flow.last_transition(@events)
  for cut_size in reverse 1..@events.size {
    for start in 0..@events.size - cut_size {
      replay = @events[..start] + @events[start + cut_size..]
      if flow.last_transition(replay) == failed and not @tried.has(replay) { return replay }
    }
  }

  none
}
