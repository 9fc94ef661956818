// Proposes replays of failures with events removed. A proposal is only a guess: a failure gets
// shorter when the shop has been sent the replay and has really got it wrong.
import server/store
import ./flow { EventId, Flow, Transition }

// The shortest failure so far on one transition, and the replays that have been proposed for it.
data Search { events: List<EventId>, tried: Set<List<EventId>> = Set() } where events.size > 0

pub type Shortener {
  searches: Map<Transition, Search> = Map(),  // only those that are still going on
  shortest_sizes: Map<Transition, Size> = Map(),
}

pub Shortener is store.Row

pub fn Shortener.new() -> Shortener { Shortener {} }

pub fn Shortener.is_shortening(self, transition: Transition) -> Bool { @searches.has(transition) }

// The failure that's being shortened on this transition.
pub spec fn Shortener.subject(self, transition: Transition) -> List<EventId>? {
  @searches.get(transition)?.events
}

pub fn Shortener.shortest_size(self, transition: Transition) -> Size? {
  @shortest_sizes.get(transition)
}

pub spec fn Shortener.would_take_up(self, transition: Transition, events: [EventId]) -> Bool {
  if @shortest_size(transition) is some(size) { events.size < size } else { true }
}

pub spec fn Shortener.has_tried(self, transition: Transition, replay: [EventId]) -> Bool {
  @searches.get(transition) is some(search) and search.tried.has(replay)
}

// A cut removes one run of a failure's events, and still has the last arrive in the same state.
pub spec fn is_cut(flow: Flow, events: [EventId], replay: [EventId]) -> Bool {
  any size in 1..events.size {
    any start in 0..events.size - size {
      replay == events[..start] + events[start + size..]
        and flow.walk(replay[..replay.size - 1]) == flow.walk(events[..events.size - 1])
    }
  }
}

// Either these events are still being shortened, or every cut of them had been tried `before`.
pub spec fn Shortener.sees_through(
  self,
  before: Shortener,
  flow: Flow,
  transition: Transition,
  events: [EventId],
) -> Bool {
  if @subject(transition) is some(subject) { return subject == events }
  every replay: List<EventId> {
    if is_cut(flow, events, replay) { before.has_tried(transition, replay) }
  }
}

// Takes up a failure, unless one that's as short is known on the same transition. That rule is
// what brings the replays to an end, however the shop answers them.
pub fn Shortener.add_failure(edit self, flow: Flow, events: [EventId]) {
  transition = flow.last_transition(events)
  if @shortest_sizes.get(transition) is some(size) and size <= events.size { return }
  @shortest_sizes[transition] = events.size
  @searches.get_or_insert(transition, Search { events }).events = events
}

// Returns none once no failure can be shortened any further.
pub fn Shortener.next_replay(edit self, flow: Flow) -> List<EventId>? {
  claim @follows_from(old self, flow, result)
  claim if result is none {
    every it: Transition { not @is_shortening(it) }
  }

  spec keys = @searches.keys()
  for done, transition in @searches.keys() {
    invariant every it in keys[..done] { not @searches.has(it) }
    invariant every it, search in @searches {
      (old @searches).get(it) is some(was) and identical(search, was)
    }

    invariant every it, search in old @searches { @searches.has(it) or search.is_finished(flow) }

    edit search = @searches.get(transition) else panic("it's one of the keys")
    if search.largest_untried_cut(flow) is some(replay) {
      search.tried.add(replay)
      return replay
    }

    _ = @searches.swap_remove(transition)
  }

  none
}

// No search is added or ended early, and only the proposed replay is newly counted as tried.
spec fn Shortener.follows_from(
  self,
  before: Shortener,
  flow: Flow,
  proposed: List<EventId>?,
) -> Bool {
  every it: Transition {
    @shortest_size(it) == before.shortest_size(it)
      and (if before.subject(it) is some(events) {
        @sees_through(before, flow, it, events)
      } else {
        not @is_shortening(it)
      })
      and every replay: List<EventId> {
        if @has_tried(it, replay) { before.has_tried(it, replay) or proposed == replay }
      }
  }
}

spec fn Search.is_finished(self, flow: Flow) -> Bool {
  every replay: List<EventId> {
    if is_cut(flow, @events, replay) { @tried.has(replay) }
  }
}

// Removing this run has been tried, or wouldn't give a cut.
spec fn Search.is_done_with(self, flow: Flow, start: Int, size: Int) -> Bool {
  if not (0 <= start and 0 < size < @events.size - start) { return true }
  replay = @events[..start] + @events[start + size..]
  @tried.has(replay)
    or flow.walk(replay[..replay.size - 1]) != flow.walk(@events[..@events.size - 1])
}

// Removes as long a run of events as it can, while still ending on the transition that failed.
fn Search.largest_untried_cut(self, flow: Flow) -> List<EventId>? {
  claim if result is some(cut) { 0 < cut.size < @events.size }
  claim if result is none { @is_finished(flow) }

  failed = flow.last_transition(@events)
  for cut_size in reverse 1..@events.size {
    invariant every size in cut_size..@events.size {
      every from in 0..@events.size - size { @is_done_with(flow, from, size) }
    }

    for start in 0..@events.size - cut_size {
      invariant every from in 0..start { @is_done_with(flow, from, cut_size) }

      replay = @events[..start] + @events[start + cut_size..]
      if flow.last_transition(replay) == failed and not @tried.has(replay) { return replay }
    }
  }

  none
}
