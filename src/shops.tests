// Pretend shops. Each is given an order's events so far, and returns the state that it reports.
// They read only what staff wrote, and use none of the service's code.
import ./description { Description }
import ./samples { Few, optional_disputes, ten_states, two_step_refund }

// ## At any flow

// A correct shop, and so the plain model of what any other should say.
pub fn described_state(description: Description, events: [Text]) -> Text {
  var state: Text = description.initial
  for event in events {
    if description.transitions.first_where(it => it.from == state and it.event == event)
        is some(line) {
      state = line.to
    }
  }

  state
}

// Each notice as its state and event, such as "paid refund".
fn arrivals(description: Description, sent: [Text]) -> List<Text> {
  List.filled_by(sent.size, at => "{described_state(description, sent[..at])} {sent[at]}")
}

// How often the order has had this arrival, or 0 if its last notice was another.
pub fn times_sent(description: Description, arrival: Str, sent: [Text]) -> Int {
  all = arrivals(description, sent)
  if all.last() == arrival { all.count(it => it == arrival) } else { 0 }
}

// Once an order has had the arrival `trigger`, this shop reports `stuck` when the event `dropped`
// should move it. With the trigger "paid settle", that's a shop that books a repeat twice.
pub fn drops_after(
  description: Description,
  trigger: Str,
  dropped: Str,
  sent: [Text],
  stuck: Str = "paid",
) -> Text {
  (earlier, state) = (sent[..sent.size - 1], described_state(description, sent))
  is_dropped = sent.last() == dropped
    and state != described_state(description, earlier)
    and arrivals(description, earlier).any(it => it == trigger)
  if is_dropped { stuck } else { state }
}

// This shop reports "error" at each of these arrivals.
pub fn errs_on(description: Description, bugs: [Str], sent: [Text]) -> Text {
  errs = bugs.any(it => times_sent(description, it, sent) > 0)
  if errs { "error" } else { described_state(description, sent) }
}

// This shop breaks on a refund that comes straight after the one that moved the order.
pub fn breaks_on_second_refund(description: Description, sent: [Text]) -> Text {
  breaks = sent.last_items(2) == ["refund", "refund"]
    and described_state(description, sent[..sent.size - 2]) == "paid"
  if breaks { "error" } else { described_state(description, sent) }
}

// Whether a shop with generated bugs gets the last notice wrong. That depends on all of the order's
// events, so it's the same each time that they're sent.
pub fn is_bugged(pattern: [Few], sent: [Text]) -> Bool {
  pattern.is_empty() or pattern[sent.sum(it => Int(it[1]) + sent.size) % pattern.size] == 0
}

// ## At `optional_disputes`

pub fn ignores_disputes(sent: [Text]) -> Text {
  described_state(optional_disputes(), sent.filter(it => it != "dispute"))
}

pub fn drops_refund_after_deny(sent: [Text]) -> Text {
  drops_after(optional_disputes(), "disputed deny", "refund", sent)
}

pub fn drops_second_deny(drops_refund_too: Bool, sent: [Text]) -> Text {
  if times_sent(optional_disputes(), "disputed deny", sent) == 2 { return "disputed" }
  if drops_refund_too { return drops_refund_after_deny(sent) }
  described_state(optional_disputes(), sent)
}

// ## At `two_step_refund`

pub fn drops_finish_after_repeat(sent: [Text]) -> Text {
  drops_after(two_step_refund(), "paid settle", "finish_refund", sent)
}

// It also breaks on a third settlement.
pub fn drops_finish_or_errs(sent: [Text]) -> Text {
  if times_sent(two_step_refund(), "paid settle", sent) == 2 { return "error" }
  drops_finish_after_repeat(sent)
}

// ## At `ten_states`

pub fn drops_second_refund(sent: [Text]) -> Text {
  drops_after(ten_states(), "refunding refund_failed", "refund_started", sent)
}

// The shortest order that `drops_second_recall` gets wrong.
pub const second_recall = "settled recall recall_denied recall"

pub fn drops_second_recall(sent: [Text]) -> Text {
  drops_after(ten_states(), "disputed recall_denied", "recall", sent)
}

// ## At `decline_loop`, written by hand

pub type Bug =
  | no_bug
  | refunds_early   // It takes a refund while the payment is pending.
  | books_repeats   // It books a repeated settlement, so that one refund no longer covers it.
  | declines_stick  // After any decline, it ignores authorizations.
  | ignores_disputes
  | always_crashes

// The state that a shop with this bug reports once a new order has had these events.
pub fn state_reported(bug: Bug, events: [Text]) -> Text {
  if bug is :always_crashes { return "error" }
  var state = "created", bookings = 0, is_stuck = false
  for event in events {
    if event == "decline" and bug is :declines_stick { is_stuck = true }
    match (state[..], event[..]) {
      ("created", "authorize") if not is_stuck => state = "pending"
      ("pending", "settle") => {
        state = "paid"
        bookings = 1
      }
      ("pending", "decline") => state = "created"
      ("pending", "refund") if bug is :refunds_early => state = "refunded"
      ("paid", "settle") if bug is :books_repeats => bookings += 1
      ("paid", "dispute") if bug is not :ignores_disputes => state = "disputed"
      ("paid" | "disputed", "refund") => if bookings > 1 {
        bookings -= 1
      } else {
        state = "refunded"
      }
      else => {}
    }
  }

  state
}
