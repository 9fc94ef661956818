// These tests find every route by themselves. Those in api/ check what each one does. All of them
// run the real server, on a simulated network, disk and clock.
import server/access_test { Customer }
import server/request_search
import server/scenarios { anonymous }
import server/two_worlds
import ./api/client {
  add_scenario, begin, log_in, publish, publish_with, send_answer, sign_up, waiting_id,
}
import ./samples { scenario, ten_states }

with scenarios

pub fn with_server(scene: fn()) {
  scenarios.run(main, settings: ["ADMIN_NAME=root", "ADMIN_PASSWORD=root password"], scene)
}

fn set_up_customer(name: Str) -> Customer {
  (owner, spare) = (sign_up(name), log_in(name))
  flow = publish_with(ten_states(), [scenario("early", "refunded settled")])

  // The second attempt retests the first one's failure, and has a scenario more.
  for number in 0..2 {
    _ = add_scenario(log_in("root"), flow, "late {number}", "expired settled")
    attempt = begin(owner, flow)
    _ = send_answer(owner, attempt, waiting_id(owner, attempt), "{name} is lost")
  }

  Customer {
    people: [owner],
    staff: [log_in("root")],
    staff_only: ["POST /flows", "POST /flows/:id/scenarios", "/members/*"],
    leavers: [(spare, spare.new_request("POST", "/logout", ""))],
  }
}

// Flows are the provider's, so every shop sees the same ones.
test "each route keeps shops apart" {
  set_time_limit(5m)
  access_test.run(with_server, set_up_customer, [
    :shared("GET /flows"),
    :shared("GET /flows/:id"),
    :shared_input("/flows/:id/*", "id"),
  ])
}

test "no other shop can tell that Ann has made an attempt" {
  two_worlds.run(with_server, worlds => {
    (flow, ann, bo) = (publish(), sign_up("ann"), sign_up("bo"))
    attempt = begin(bo, flow)
    _ = worlds.secretly(
      owner: ann,
      outsiders: [bo, anonymous()],
      () => ann.post("{flow}/attempts", ""),
    )
    _ = send_answer(bo, attempt, waiting_id(bo, attempt), "lost")
  })
}

test "no other shop can tell whether Ann's answer was right" {
  two_worlds.run(with_server, worlds => {
    (flow, ann, bo) = (publish(), sign_up("ann"), sign_up("bo"))
    (attempt, _) = (begin(ann, flow), begin(bo, flow))
    notice_id = waiting_id(ann, attempt)
    _ = worlds.secretly_either(
      owner: ann,
      outsiders: [bo, anonymous()],
      () => send_answer(ann, attempt, notice_id, "created"),
      () => send_answer(ann, attempt, notice_id, "lost"),
    )
  })
}

// This fails if a generated request breaks a rule in state.stet, panics or gets a 500.
test "no sequence of requests breaks a rule" (seed: request_search.Seed) {
  request_search.run(with_server, seed, set_up_customer)
}
