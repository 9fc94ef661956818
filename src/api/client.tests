// What members do over HTTP, for the tests in this folder and in main.tests.
import json
import server/scenarios { Reply, TestClient, anonymous, as_user }
import ../description { Description, WrittenScenario }
import ../flow { Name }
import ../reports
import ../samples { decline_loop_json, scenario }
import ../shops { Bug, state_reported }

// ## Members

// Returns the new member, whom nobody has admitted, and their id.
pub fn join(name: Str) -> (TestClient, Text) {
  joined = anonymous().post("/join", "name={name}&password={name}+password", :form)
  (as_user(name).with_login(joined), joined.text_at("id"))
}

pub fn log_in(name: Str) -> TestClient {
  as_user(name)
    .with_login(anonymous().post("/login", "name={name}&password={name}+password", :form))
}

// Signs a shop up, and has the admin admit it.
pub fn sign_up(name: Str) -> TestClient {
  (shop, id) = join(name)
  expect set_admission(log_in("root"), id, true).status() == 200
  shop
}

// Signs someone up, and has the admin give them a role.
pub fn appoint(name: Str, role: Str) -> TestClient {
  (member, id) = join(name)
  expect set_role(log_in("root"), id, role) == 204
  member
}

pub fn set_admission(client: TestClient, member_id: Str, admitted: Bool) -> Reply {
  client.put("/members/{member_id}/admission", json.object().put("admitted", admitted).finish())
}

pub fn set_role(client: TestClient, member_id: Str, role: Str) -> Int {
  client.put("/members/{member_id}/role", json.object().put("role", role).finish()).status()
}

pub fn expect_not_admitted(shop: TestClient, flow: Str) {
  reply = shop.post("{flow}/attempts", "")
  expect reply.status() == 403 and reply.text_at("error") == "not_admitted"
}

// ## Flows

// Publishes `decline_loop`, and returns its path.
pub fn publish() -> Text {
  "/flows/{log_in("root").post("/flows", decline_loop_json).text_at("id")}"
}

// Returns the flow's path.
pub fn publish_with(description: Description, listed: [WrittenScenario]) -> Text {
  body = json.encode(Description { ..description, scenarios: copy listed })
  "/flows/{log_in("root").post("/flows", body).text_at("id")}"
}

pub fn add_scenario(client: TestClient, flow: Str, name: Name, events: Str) -> Reply {
  client.post("{flow}/scenarios", json.encode(scenario(name, events)))
}

// ## Attempts

// Starts an attempt, and returns its path.
pub fn begin(shop: TestClient, flow: Str) -> Text {
  "/attempts/{shop.post("{flow}/attempts", "").text_at("id")}"
}

pub fn waiting_id(shop: TestClient, attempt: Str) -> Text {
  shop.get("{attempt}/notice").text_at("notice.id")
}

pub fn send_answer(shop: TestClient, attempt: Str, notice_id: Str, reported: Str) -> Reply {
  body = json.object().put("notice", notice_id).put("state", reported).finish()
  shop.post("{attempt}/answers", body)
}

// An order's events so far, the shop's answer to the last of them, and the state that was expected.
pub data Exchange { order: Text, events: List<Text>, reported: Text, expected: Text }

// Answers the waiting notice as `shop` would, after the exchanges in `seen`. Returns none if no
// notice is waiting.
pub fn answer_next(
  client: TestClient,
  attempt: Str,
  seen: [Exchange],
  shop: fn([Text]) -> Text,
) -> Exchange? {
  fetched = client.get("{attempt}/notice")
  if fetched.json_at("notice") == "null" {
    expect client.get("{attempt}/notice").body == fetched.body
    return none
  }

  order = fetched.text_at("notice.order")
  earlier = seen.last_where(it => it.order == order)?.events else []
  events = earlier + [fetched.text_at("notice.event")]
  reported = shop(events)
  expect client.get("{attempt}/notice").body == fetched.body

  judgment = send_answer(client, attempt, fetched.text_at("notice.id"), reported)
  expect judgment.status() == 200
  expected = judgment.text_at("expected")
  expect judgment.json_at("correct") == "{reported == expected}"
  Exchange { order, events, reported, expected }
}

// Answers notices until none is left, or it has answered `limit` of them.
pub fn play(
  client: TestClient,
  attempt: Str,
  shop: fn([Text]) -> Text,
  limit: Int? = none,
) -> List<Exchange> {
  var seen = List<Exchange>()
  while seen.size != limit and answer_next(client, attempt, seen, shop) is some(exchange) {
    seen.push(exchange)
  }

  seen
}

// Plays the shop with this bug at the flow that `publish` gives, and returns the verdict.
pub fn verdict_with(client: TestClient, attempt: Str, bug: Bug) -> Text {
  for exchange in play(client, attempt, sent => state_reported(bug, sent)) {
    expect exchange.expected == state_reported(:no_bug, exchange.events)
  }

  client.get("{attempt}/notice").text_at("verdict")
}

// Each order's events, such as "settle refund", by its id.
pub fn order_lines(seen: [Exchange]) -> Map<Text, Text> {
  var orders = Map<Text, Text>()
  for exchange in seen { orders[exchange.order] = exchange.events.join(" ") }
  orders
}

// ## Reports

// Each sequence as a line, such as "scenario wrong at 2: settle refund".
pub fn sequence_lines(client: TestClient, attempt: Str) -> List<Text> {
  page = client.get("{attempt}/sequences")
  List.filled_by(page.int_at("items.size"), index => {
    item = json.decode<reports.SequenceReport>(page.json_at("items.{index}"))
    place = if item.at is some(at) { " at {at}" } else { "" }
    "{item.kind.name} {item.result.name}{place}: {item.events.join(" ")}"
  })
}

// Each failure as a line, such as "settle refund: error".
pub fn reported_failures(page: Reply) -> List<Text> {
  List.filled_by(page.int_at("items.size"), index => {
    item = json.decode<reports.FailureReport>(page.json_at("items.{index}"))
    "{item.events.join(" ")}: {item.reported}"
  })
}

// Reads a whole list with `limit=1`, up to the page whose `next` is null.
pub fn pages_of_one(client: TestClient, path: Str) -> List<Reply> {
  var pages: List<Reply> = [client.get("{path}?limit=1")]
  while pages.last() is some(page) and page.json_at("next") != "null" {
    pages.push(client.get("{path}?limit=1&from={page.text_at("next")}"))
  }

  pages
}
