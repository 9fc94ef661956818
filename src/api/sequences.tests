// An attempt's scenarios: their results, and which of its flow's it has. retests.tests has the
// other kind of sequence.
import server/scenarios { TestClient, power_loss, start }
import ../main { with_server }
import ../samples {
  description_with, one_step_refund, optional_disputes, scenario, ten_states, three_scenarios,
  two_step_refund,
}
import ../shops {
  described_state, drops_refund_after_deny, drops_second_deny, drops_second_refund,
  ignores_disputes,
}
import ./client {
  add_scenario, appoint, begin, log_in, order_lines, pages_of_one, play, publish_with,
  reported_failures, sequence_lines, sign_up,
}

with scenarios

// ## Results

test "scenarios are untested until they're sent, and then correct" {
  with_server(() => {
    (description, ann) = (ten_states(), sign_up("ann"))
    flow = publish_with(description, three_scenarios())
    attempt = begin(ann, flow)
    expect ann.get(attempt).json_at("sequences")
      == `{"correct":0,"wrong":0,"excused":0,"untested":3}`
    expect ann.get("{attempt}/sequences").json_at("items.2")
      == `{"kind":"scenario","name":"pending again","events":["pending","settled","pending"],"result":"untested"}`

    _ = play(ann, attempt, sent => described_state(description, sent))
    expect ann.get(attempt).text_at("verdict") == "passed"
    tally = `{"correct":3,"wrong":0,"excused":0,"untested":0}`
    expect ann.get(attempt).json_at("sequences") == tally
    expect ann.get("{flow}/shops").json_at("items.0.sequences") == tally
  })
}

test "a scenario's wrong answer ends its order, and the other scenarios are still sent" {
  with_server(() => {
    (description, ann) = (ten_states(), sign_up("ann"))
    attempt = begin(ann, publish_with(description, three_scenarios()))
    orders = order_lines(play(ann, attempt, drops_second_refund))
    expect ann.get(attempt).text_at("verdict") == "failed"
    expect ann.get(attempt).json_at("sequences")
      == `{"correct":2,"wrong":1,"excused":0,"untested":0}`
    expect sequence_lines(ann, attempt) == [
      "scenario wrong at 4: settled refund_started refund_failed refund_started refunded",
      "scenario correct: expired settled refund_started refund_failed",
      "scenario correct: pending settled pending",
    ]

    page = ann.get("{attempt}/sequences")
    expect page.text_at("items.0.reported") == "paid"
    expect orders.get(page.text_at("items.0.order"))
      == "settled refund_started refund_failed refund_started"
  })
}

test "a wrong answer on an optional transition excuses a scenario" {
  with_server(() => {
    ann = sign_up("ann")
    attempt = begin(ann, publish_with(optional_disputes(), [
      scenario("denied", "settle dispute deny refund"),
    ]))
    _ = play(ann, attempt, ignores_disputes)
    expect ann.get(attempt).text_at("verdict") == "passed"
    expect ann.get(attempt).json_at("sequences")
      == `{"correct":0,"wrong":0,"excused":1,"untested":0}`
    expect sequence_lines(ann, attempt) == ["scenario excused at 2: settle dispute deny refund"]
  })
}

test "an excused scenario is no retest, and its transition still has to fail twice" {
  (scenario_count, count) = each((0, 5), (1, 7))
  listed = List.filled(scenario_count, scenario("twice", "settle settle"))
  with_server(() => {
    description = description_with(["created settle paid", "paid settle closed optional"])
    (flow, ann) = (publish_with(description, listed), sign_up("ann"))
    attempt = begin(ann, flow)
    expect play(ann, attempt, sent => if sent.size == 2 { "error" } else { "paid" }).size == count

    summary = ann.get(attempt)
    expect summary.text_at("verdict") == "passed"
    expect summary.json_at("optional") == `{"correct":0,"wrong":1,"untested":1}`
    expect summary.int_at("sequences.excused") == listed.size
    expect sequence_lines(ann, begin(ann, flow))
      == List<Text>.filled(scenario_count, "scenario untested: settle settle")
  })
}

test "an added scenario that's excused hides no failure on a required transition" {
  with_server(() => {
    (flow, ann) = (publish_with(optional_disputes(), []), sign_up("ann"))
    events = "settle dispute deny dispute deny"
    expect add_scenario(log_in("root"), flow, "twice", events).status() == 201
    attempt = begin(ann, flow)
    _ = play(ann, attempt, sent => drops_second_deny(true, sent))

    expect sequence_lines(ann, attempt) == ["scenario excused at 5: {events}"]
    expect ann.get(attempt).text_at("verdict") == "failed"
    expect reported_failures(ann.get("{attempt}/failures"))
      == ["settle dispute deny refund: paid", "{events}: disputed"]
  })
}

test "a reviewer reads 100 scenarios in two pages, and another shop can't" {
  with_server(() => {
    (ann, bo, rae) = (sign_up("ann"), sign_up("bo"), appoint("rae", "reviewer"))
    listed = List.filled_by(100, at => scenario("{at}", "pending settled ".repeat(25)))
    path = "{begin(ann, publish_with(ten_states(), listed))}/sequences"
    first = rae.get(path)
    second = rae.get("{path}?from={first.text_at("next")}")
    expect [first, second].all(it => it.int_at("items.size") == 50)
    expect first.text_at("items.49.name") == "49" and second.text_at("items.0.name") == "50"
    expect second.json_at("next") == "null"
    expect bo.get(path).status() == 404
  })
}

// ## Scenarios that are added after a start

test "an added scenario leaves a running attempt and a pass as they were" {
  with_server(() => {
    flow = publish_with(two_step_refund(), [scenario("m", "settle")])
    (ann, root) = (sign_up("ann"), log_in("root"))
    attempt = begin(ann, flow)
    for added, name in ["while running", "after the pass"] {
      paths = ["{attempt}/notice", "{attempt}/sequences", attempt]
      shown = paths.map(path => ann.get(path).body)
      expect add_scenario(root, flow, name, "start_refund").status() == 201
      (was, now) = ("\"newer_scenarios\":{added}", "\"newer_scenarios\":{added + 1}")
      expect paths.map(path => ann.get(path).body) == shown.map(it => it.replace(was, now))
      _ = play(ann, attempt, sent => described_state(two_step_refund(), sent))
      expect ann.get(attempt).text_at("verdict") == "passed"
    }

    expect sequence_lines(ann, begin(ann, flow)).size == 3
    expect sequence_lines(ann, attempt) == ["scenario correct: settle"]
  })
}

// The count is the same wherever the attempt's tallies are shown.
fn newer_scenarios(client: TestClient, flow: Str, attempt: Str) -> Int {
  single = client.get(attempt)
  history = client.get("{flow}/shops/{single.text_at("shop.id")}/attempts")
  expect history.body.contains(single.body)
  expect client.get("{flow}/shops").body.contains(single.body)
    == (single.text_at("verdict") != "superseded")
  single.int_at("newer_scenarios")
}

test "a reviewer sees how many scenarios a flow has gained since an attempt started" {
  with_server(() => {
    description = one_step_refund()
    flow = publish_with(description, [scenario("first", "settle")])
    (ann, bo, rae) = (sign_up("ann"), sign_up("bo"), appoint("rae", "reviewer"))
    passed = begin(ann, flow)
    _ = play(ann, passed, sent => described_state(description, sent))
    running = begin(bo, flow)
    expect [passed, running].map(it => newer_scenarios(rae, flow, it)) == [0, 0]

    for name in ["second", "third"] { _ = add_scenario(log_in("root"), flow, name, "refund") }
    power_loss()
    start([])
    expect [passed, running].map(it => newer_scenarios(rae, flow, it)) == [2, 2]
    expect rae.get(passed).text_at("verdict") == "passed"

    _ = play(bo, running, sent => described_state(description, sent))
    expect rae.get(running).text_at("verdict") == "passed"
    expect sequence_lines(rae, running) == ["scenario correct: settle"]
    expect [begin(bo, flow), running].map(it => newer_scenarios(bo, flow, it)) == [0, 2]
  })
}

test "each attempt lists the retests and scenarios that it started with, on both sides of a pass" {
  with_server(() => {
    (flow, ann, root) = (publish_with(optional_disputes(), []), sign_up("ann"), log_in("root"))
    _ = play(ann, begin(ann, flow), drops_refund_after_deny)
    _ = add_scenario(root, flow, "settled", "settle")
    second = begin(ann, flow)
    _ = play(ann, second, ignores_disputes)
    expect ann.get(second).text_at("verdict") == "passed"

    _ = add_scenario(root, flow, "refunded", "refund")
    expect sequence_lines(ann, begin(ann, flow))
      == ["scenario untested: settle", "scenario untested: refund"]
    expect sequence_lines(ann, second)
      == ["retest excused at 2: settle dispute deny refund", "scenario correct: settle"]

    pages = pages_of_one(ann, "{flow}/shops/{ann.get(second).text_at("shop.id")}/attempts")
    expect pages.map(it => (it.int_at("items.0.number"), it.int_at("items.0.newer_scenarios")))
      == [(3, 0), (2, 1), (1, 2)]
  })
}
