// Starts the built server on before_follow_ups/, which the program of saved/0004 wrote. The flow
// has an optional repeat of its settlement, and an optional dispute. Ann had passed with a double
// booking, Bo had failed on "settle refund", and Cy had a notice waiting. Staff then added a
// scenario.
import exec
import gzip
import io
import json { Json }
import web
import ./built_server {
  Answer, Created, Fetched, Judgment, Notice, Sequence, Sequences, log_in, start,
}

const old_files = embed "before_follow_ups/"
const flow = "0664904d0e4140d8f55f3931d8403c49"
const anns_attempt = "0664904d0f3758ecdb8a0fd211afd837"
const bos_attempt = "0664904d0fb840f2ba510755775578a8"
const cys_attempt = "0664904d101dd078622a45d882ecdc2e"

data Summary is Json { verdict: Text, newer_scenarios: Int }

table next_state(state: Str, event: Str, books_twice: Bool) -> Str {
  "created"              | "settle"  | _    => "paid"
  "paid"                 | "settle"  | true => "paid twice"
  "paid"                 | "refund"  | _    => "refunded"
  "paid" or "paid twice" | "dispute" | _    => "disputed"
  _                      | _         | _    => state
}

// Answers every notice, and returns the verdict. `orders` has the states of those that have begun.
fn play(shop: web.Client, attempt: Str, books_twice: Bool, take orders: Map<Text, Text>) -> Text {
  loop {
    fetched = shop.get_json<Fetched>("/attempts/{attempt}/notice")
    notice = fetched.notice else return fetched.verdict
    state: Text = next_state(orders.get(notice.order) else "created", notice.event, books_twice)
    answer = Answer { notice: notice.id, state: state.trim_suffix(" twice") }
    _ = shop.post_json<Judgment>("/attempts/{attempt}/answers", json.encode(answer))
    orders[notice.order] = state
  }
}

fn begin(shop: web.Client) -> Text { shop.post_json<Created>("/flows/{flow}/attempts", `{}`).id }

fn main() {
  io.make_folders("data")
  for (name, packed) in old_files {
    io.save("data/{name.trim_suffix(".gz")}", gzip.decompress(packed))
  }

  server = start()
  (ann, bo, cy) = (log_in("ann"), log_in("bo"), log_in("cy"))
  if ann.get_json<Summary>("/attempts/{anns_attempt}")
      != (Summary { verdict: "passed", newer_scenarios: 1 }) {
    panic("the pass was lost, or doesn't show what it lacks")
  }

  if play(ann, begin(ann), true, Map()) != "failed" { panic("the double booking passed again") }

  retest = Sequence { kind: "retest", events: ["settle", "refund"], attempt: bos_attempt }
  added = Sequence { kind: "scenario", events: ["settle"], attempt: none }
  if bo.get_json<Sequences>("/attempts/{begin(bo)}/sequences").items != [retest, added] {
    panic("the old failure isn't the one retest")
  }

  waiting = Notice { id: "{cys_attempt}-1-4", order: "{cys_attempt}-1", event: "refund" }
  if cy.get_json<Fetched>("/attempts/{cys_attempt}/notice").notice != waiting {
    panic("the notice changed")
  }

  if play(cy, cys_attempt, false, Map.of_pairs([(waiting.order, "paid")])) != "passed" {
    panic("the running attempt didn't pass")
  }

  if exec.stop(server, :term, 10s) is not :exited(0) { panic("the server didn't stop cleanly") }
}
