// These tests run the real server on a simulated network, disk and clock.
import server/access_test { Customer }
import server/request_search
import server/scenarios { TestClient, anonymous, as_user }
import ./samples { payment_json }

with scenarios

fn with_server(scenario: fn()) {
  scenarios.run(main, settings: ["ADMIN_NAME=root", "ADMIN_PASSWORD=root password"], scenario)
}

fn sign_up(name: Str) -> TestClient {
  as_user(name).with_login(anonymous().post("/join", "name={name}&password={name}+password", :form))
}

fn log_in(name: Str) -> TestClient {
  as_user(name)
    .with_login(anonymous().post("/login", "name={name}&password={name}+password", :form))
}

// Publishes the sample flow, and returns its path.
fn publish() -> Text {
  "/flows/{log_in("root").post("/flows", payment_json).text_at("id")}"
}

// ## Flows and roles

test "only staff may publish a flow" {
  with_server(() => {
    expect anonymous().post("/flows", payment_json).status() == 401
    expect sign_up("ann").post("/flows", payment_json).status() == 403
    expect log_in("root").post("/flows", payment_json).status() == 201
  })
}

test "a faulty description is refused, and the reply says where" {
  with_server(() => {
    reply = log_in("root").post("/flows", payment_json.replace(`"to": "paid"`, `"to": "payed"`))
    expect reply.status() == 400 and reply.text_at("field") == "transitions[1].to"
  })
}

// ## Every route

fn set_up_customer(name: Str) -> Customer {
  owner = sign_up(name)
  _ = publish()
  Customer { people: [owner], staff: [log_in("root")], staff_only: ["POST /flows"] }
}

test "each route keeps shops apart" {
  set_time_limit(5m)
  access_test.run(with_server, set_up_customer)
}

// This fails if a generated request breaks a rule in state.stet, panics or gets a 500.
test "no sequence of requests breaks a rule" (seed: request_search.Seed) {
  request_search.run(with_server, seed, set_up_customer)
}
