// These tests run the real server on a simulated network, disk and clock.
import json
import server/access_test { Customer }
import server/request_search
import server/scenarios { TestClient, anonymous, as_user }
import ./samples { payment_json }

with scenarios

fn with_server(scenario: fn()) {
  scenarios.run(main, settings: ["ADMIN_NAME=root", "ADMIN_PASSWORD=root password"], scenario)
}

fn sign_up(name: Str) -> TestClient {
  as_user(name).with_login(anonymous().post("/join", "name={name}&password={name}+password", :form))
}

fn log_in(name: Str) -> TestClient {
  as_user(name)
    .with_login(anonymous().post("/login", "name={name}&password={name}+password", :form))
}

// Signs someone up, and has the admin give them a role.
fn appoint(name: Str, role: Str) -> TestClient {
  joined = anonymous().post("/join", "name={name}&password={name}+password", :form)
  expect set_role(log_in("root"), joined.text_at("id"), role) == 204
  as_user(name).with_login(joined)
}

fn set_role(client: TestClient, member_id: Str, role: Str) -> Int {
  client.put("/members/{member_id}/role", json.object().put("role", role).finish()).status()
}

// Publishes the sample flow, and returns its path.
fn publish() -> Text {
  "/flows/{log_in("root").post("/flows", payment_json).text_at("id")}"
}

// ## Flows and roles

test "only staff may publish a flow" {
  with_server(() => {
    expect anonymous().post("/flows", payment_json).status() == 401
    expect sign_up("ann").post("/flows", payment_json).status() == 403
    expect appoint("rae", "reviewer").post("/flows", payment_json).status() == 403
    expect appoint("sam", "staff").post("/flows", payment_json).status() == 201
  })
}

test "only staff give roles, and none above their own" {
  with_server(() => {
    id = anonymous().post("/join", "name=ann&password=ann+password", :form).text_at("id")
    sam = appoint("sam", "staff")
    expect set_role(log_in("ann"), id, "reviewer") == 403
    expect set_role(appoint("rae", "reviewer"), id, "reviewer") == 403
    expect set_role(sam, id, "admin") == 403
    expect set_role(sam, "nobody", "reviewer") == 404
    expect set_role(sam, id, "reviewer") == 204
  })
}

test "a developer finds a flow, and reads all of its transitions" {
  with_server(() => {
    (flow, ann) = (publish(), sign_up("ann"))
    expect flow == "/flows/{ann.get("/flows").text_at("items.0.id")}"
    expect ann.get(flow).int_at("transitions.size") == 25
    expect ann.get("/flows/unknown").status() == 404
  })
}

test "a faulty description is refused, and the reply says where" {
  with_server(() => {
    reply = log_in("root").post("/flows", payment_json.replace(`"to": "paid"`, `"to": "payed"`))
    expect reply.status() == 400 and reply.text_at("field") == "transitions[1].to"
  })
}

// ## Every route

fn set_up_customer(name: Str) -> Customer {
  (owner, spare) = (sign_up(name), log_in(name))
  _ = publish()
  Customer {
    people: [owner],
    staff: [log_in("root")],
    staff_only: ["POST /flows", "/members/*"],
    leavers: [(spare, spare.new_request("POST", "/logout", ""))],
  }
}

// Flows are the provider's, so every shop sees the same ones.
test "each route keeps shops apart" {
  set_time_limit(5m)
  access_test.run(with_server, set_up_customer, [:shared("GET /flows"), :shared("GET /flows/:id")])
}

// This fails if a generated request breaks a rule in state.stet, panics or gets a 500.
test "no sequence of requests breaks a rule" (seed: request_search.Seed) {
  request_search.run(with_server, seed, set_up_customer)
}
