// The sequences that an attempt has to send, each as an order of its own, and how they turned out.
import ./flow { EventId, Name, Scenario }

// A failure on a required transition, with the earliest attempt since the last pass that has it.
pub data Retest { events: List<EventId>, attempt_id: Text, attempt_number: Int }

pub spec fn has_retest(retests: [Retest], events: [EventId]) -> Bool {
  any it in retests { it.events == events }
}

pub type Source = retest(attempt_id: Text) | scenario(name: Name)
pub data Sequence { events: List<EventId>, source: Source }

// In the order of sending.
pub fn list(retests: [Retest], scenarios: [Scenario]) -> List<Sequence> {
  claim are_listed(retests, scenarios, result)

  retests.map(it => Sequence { events: it.events, source: :retest(it.attempt_id) })
    + scenarios.map(it => Sequence { events: it.events, source: :scenario(it.name) })
}

pub spec fn are_listed(retests: [Retest], scenarios: [Scenario], listed: [Sequence]) -> Bool {
  listed.size == retests.size + scenarios.size
    and (every at, it in retests { listed[at].events == it.events })
    and every at, it in scenarios { listed[retests.size + at].events == it.events }
}

// The wrong answer that ended a sequence's order. `at` counts from 1.
pub data Mistake { order_number: Int, at: Int, reported: Name }

// A mistake is excused if it was on an optional transition.
pub type Outcome = correct | wrong(Mistake) | excused(Mistake)

pub fn Outcome.mistake(self) -> Mistake? {
  match self {
    :correct => none
    :wrong(mistake) | :excused(mistake) => mistake
  }
}
