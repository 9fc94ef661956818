// A pretend order: the events that an attempt has planned for it, and how many have been sent.
import server/store
import ./flow { EventId }

pub type OrderKind =
  | sequence    // a scenario or a retest, with just its events
  | replay      // a failure with events removed
  | new_ground  // chosen by steering.stet, for what's still to be tested

// The last notice that has been sent is the one that waits for an answer.
pub type Order {
  pub readonly number: Int,
  pub readonly events: List<EventId>,

  // This and `is_sequence` are how the kind is saved.
  is_replay: Bool,

  pub readonly sent_count: Int = 1,
  is_sequence: Bool = false,
} where 1 <= sent_count <= events.size

pub Order is store.Row

pub fn Order.new(number: Int, kind: OrderKind, take events: List<EventId>) -> Order {
  claim result.kind() == kind

  Order { number, events, is_replay: kind is :replay, is_sequence: kind is :sequence }
}

pub fn Order.kind(self) -> OrderKind {
  if @is_sequence { :sequence } else if @is_replay { :replay } else { :new_ground }
}

pub fn Order.sent(self) -> [EventId] { @events[..@sent_count] }

pub fn Order.with_next_sent(self) -> Order { Order { ..self, sent_count: @sent_count + 1 } }
