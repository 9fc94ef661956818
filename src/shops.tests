// Pretend shops. Those for the sample flow are written by hand, and use none of the service's code.

pub type Bug =
  | no_bug
  | refunds_early   // It takes a refund while the payment is pending.
  | books_repeats   // It books a repeated settlement, so that one refund no longer covers it.
  | declines_stick  // After any decline, it ignores authorizations.
  | ignores_disputes
  | always_crashes

// The state that a shop with this bug reports once a new order has had these events.
pub fn state_reported(bug: Bug, events: [Text]) -> Text {
  if bug is :always_crashes { return "error" }
  var state = "created", bookings = 0, is_stuck = false
  for event in events {
    if event == "decline" and bug is :declines_stick { is_stuck = true }
    match (state[..], event[..]) {
      ("created", "authorize") if not is_stuck => state = "pending"
      ("pending", "settle") => {
        state = "paid"
        bookings = 1
      }
      ("pending", "decline") => state = "created"
      ("pending", "refund") if bug is :refunds_early => state = "refunded"
      ("paid", "settle") if bug is :books_repeats => bookings += 1
      ("paid", "dispute") if bug is not :ignores_disputes => state = "disputed"
      ("paid" | "disputed", "refund") => if bookings > 1 {
        bookings -= 1
      } else {
        state = "refunded"
      }
      else => {}
    }
  }

  state
}
