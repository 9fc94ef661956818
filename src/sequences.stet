// The sequences that an attempt has to send, each as an order of its own, and how they turned out.
import ./flow { EventId, Flow, Name }

pub type Source = scenario(Name)
pub data Sequence { events: List<EventId>, source: Source }

// In the order of sending.
pub fn list(flow: Flow) -> List<Sequence> {
  flow.scenarios.map(it => Sequence { events: it.events, source: :scenario(it.name) })
}

// The wrong answer that ended a sequence's order. `at` counts from 1.
pub data Mistake { order_number: Int, at: Int, reported: Name }

// A mistake is excused if it was on an optional transition.
pub type Outcome = correct | wrong(Mistake) | excused(Mistake)

pub fn Outcome.mistake(self) -> Mistake? {
  match self {
    :correct => none
    :wrong(mistake) | :excused(mistake) => mistake
  }
}
