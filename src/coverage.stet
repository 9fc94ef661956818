// How a shop has answered each transition in one attempt.
import server/store
import ./flow { Flow, Transition }

pub type Mark =
  | untested
  | correct  // answered at least once, and never wrongly
  | wrong
  | impassable  // wrong, and it has since stopped an order that was on its way to somewhere else

pub type Coverage { marks: Map<Transition, Mark> = Map() }
pub Coverage is store.Row

pub fn Coverage.new() -> Coverage {
  claim every transition: Transition { result.mark(transition) is :untested }

  Coverage {}
}

pub fn Coverage.is_empty(self) -> Bool { @marks.is_empty() }

pub fn Coverage.mark(self, transition: Transition) -> Mark { @marks.get(transition) else :untested }

pub fn Coverage.has_failed(self, transition: Transition) -> Bool {
  @mark(transition) is :wrong | :impassable
}

pub fn Coverage.differs_only_at(self, other: Coverage, transition: Transition) -> Bool {
  claim result == every it: Transition { it == transition or @mark(it) == other.mark(it) }

  @has_marks_of(other, transition) and other.has_marks_of(self, transition)
}

fn Coverage.has_marks_of(self, other: Coverage, ignored: Transition) -> Bool {
  for at in 0..other.marks.size {
    (transition, mark) = (other.marks.key_at(at), other.marks.value_at(at))

    // This runs at every answer. Marks keep their positions, so few of them need a lookup.
    if at < @marks.size and @marks.key_at(at) == transition and @marks.value_at(at) == mark {
      continue
    }

    if transition != ignored and @mark(transition) != mark { return false }
  }

  true
}

pub fn Coverage.note_correct(edit self, transition: Transition) {
  if @mark(transition) is :untested { @marks[transition] = :correct }
}

pub fn Coverage.note_wrong(edit self, transition: Transition) {
  if not @has_failed(transition) { @marks[transition] = :wrong }
}

pub fn Coverage.note_impassable(edit self, transition: Transition) {
  @marks[transition] = :impassable
}

pub fn Coverage.meets_requirements(self, flow: Flow) -> Bool {
  flow.required.all(transition => @mark(transition) is :correct)
}

// Every transition has been answered, apart from any that lie behind an impassable one.
pub spec fn Coverage.is_exhausted(self, flow: Flow) -> Bool {
  every it: Transition {
    if flow.has_event(it.event)
        and flow.can_reach(it.from, step => @mark(step) is not :impassable) {
      @mark(it) is not :untested
    }
  }
}
