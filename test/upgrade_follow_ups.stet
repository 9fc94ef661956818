// Starts the built server on before_follow_ups/, which the program of saved/0004 wrote. That
// release had no follow-ups, and kept no wrong states. The flow has an optional repeat of its
// settlement, and an optional dispute. Ann had passed with a double booking, Bo had failed on
// "settle refund", and Cy had a notice waiting. Staff then added a scenario.
import json { Json }
import web
import ./built_server {
  Report, Sequence, begin, check_waiting, log_in, play, sequences_of, start_on, stop,
}

const old_files = embed "before_follow_ups/"
const flow = "0664904d0e4140d8f55f3931d8403c49"
const anns_attempt = "0664904d0f3758ecdb8a0fd211afd837"
const bos_attempt = "0664904d0fb840f2ba510755775578a8"
const cys_attempt = "0664904d101dd078622a45d882ecdc2e"

data Summary is Json { verdict: Text, newer_scenarios: Int }

table next_state(state: Str, event: Str, books_twice: Bool) -> Str {
  "created"              | "settle"  | _    => "paid"
  "paid"                 | "settle"  | true => "paid twice"
  "paid"                 | "refund"  | _    => "refunded"
  "paid" or "paid twice" | "dispute" | _    => "disputed"
  _                      | _         | _    => state
}

// `paid_order` is one that had begun before the upgrade.
fn verdict_of(shop: web.Client, attempt: Str, books_twice: Bool, paid_order: Str? = none) -> Text {
  var orders = Map<Text, Text>()
  if paid_order is some(order) { orders[order] = "paid" }
  play(shop, attempt, notice => {
    from: Text = orders.get(notice.order) else "created"
    state: Text = next_state(from, notice.event, books_twice)
    orders[notice.order] = state
    Report {
      state: state.trim_suffix(" twice"),
      is_correct: from != "paid twice" or notice.event != "refund",
    }
  })
}

fn main() {
  server = start_on(old_files)
  (ann, bo, cy) = (log_in("ann"), log_in("bo"), log_in("cy"))
  if ann.get_json<Summary>("/attempts/{anns_attempt}")
      != (Summary { verdict: "passed", newer_scenarios: 1 }) {
    panic("the pass was lost, or doesn't show what it lacks")
  }

  if verdict_of(ann, begin(ann, flow), true) != "failed" {
    panic("the double booking passed again")
  }

  retest = Sequence { kind: "retest", events: ["settle", "refund"], attempt: bos_attempt }
  added = Sequence { kind: "scenario", events: ["settle"], attempt: none }
  if sequences_of(bo, begin(bo, flow)) != [retest, added] {
    panic("the old failure isn't the one retest")
  }

  order = check_waiting(cy, cys_attempt, 4, "refund")
  if verdict_of(cy, cys_attempt, false, order) != "passed" {
    panic("the running attempt didn't pass")
  }

  stop(server)
}
