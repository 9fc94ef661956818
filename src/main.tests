// These tests run the real server on a simulated network, disk and clock.
import tasks
import server/access_test { Customer }
import server/request_search
import server/scenarios {
  Reply, TestClient, anonymous, as_user, day, power_loss, start, stored_rows, wait,
}
import server/two_worlds
import ./api/client {
  add_scenario, appoint, begin, log_in, order_lines, play, publish, publish_with, send_answer,
  sequence_lines, sign_up, waiting_id,
}
import ./description { Description, WrittenScenario }
import ./samples {
  one_step_refund, optional_disputes, scenario, ten_states, three_scenarios, two_step_refund,
}
import ./shops {
  described_state, drops_after, drops_finish_after_repeat, drops_refund_after_deny,
  drops_second_recall, drops_second_refund, errs_on, ignores_disputes, second_recall,
}

with scenarios

pub fn with_server(scene: fn()) {
  scenarios.run(main, settings: ["ADMIN_NAME=root", "ADMIN_PASSWORD=root password"], scene)
}

test "scenarios are untested until they're sent, and then correct" {
  with_server(() => {
    (description, ann) = (ten_states(), sign_up("ann"))
    flow = publish_with(description, three_scenarios())
    attempt = begin(ann, flow)
    expect ann.get(attempt).json_at("sequences")
      == `{"correct":0,"wrong":0,"excused":0,"untested":3}`
    expect ann.get("{attempt}/sequences").json_at("items.2")
      == `{"kind":"scenario","name":"pending again","events":["pending","settled","pending"],"result":"untested"}`

    _ = play(ann, attempt, sent => described_state(description, sent))
    expect ann.get(attempt).text_at("verdict") == "passed"
    tally = `{"correct":3,"wrong":0,"excused":0,"untested":0}`
    expect ann.get(attempt).json_at("sequences") == tally
    expect ann.get("{flow}/shops").json_at("items.0.sequences") == tally
  })
}

test "a scenario's wrong answer ends its order, and the other scenarios are still sent" {
  with_server(() => {
    (description, ann) = (ten_states(), sign_up("ann"))
    attempt = begin(ann, publish_with(description, three_scenarios()))
    orders = order_lines(play(ann, attempt, drops_second_refund))
    expect ann.get(attempt).text_at("verdict") == "failed"
    expect ann.get(attempt).json_at("sequences")
      == `{"correct":2,"wrong":1,"excused":0,"untested":0}`
    expect sequence_lines(ann, attempt) == [
      "scenario wrong at 4: settled refund_started refund_failed refund_started refunded",
      "scenario correct: expired settled refund_started refund_failed",
      "scenario correct: pending settled pending",
    ]

    page = ann.get("{attempt}/sequences")
    expect page.text_at("items.0.reported") == "paid"
    expect orders.get(page.text_at("items.0.order"))
      == "settled refund_started refund_failed refund_started"
  })
}

test "a wrong answer on an optional transition excuses a scenario" {
  with_server(() => {
    ann = sign_up("ann")
    attempt = begin(ann, publish_with(optional_disputes(), [
      scenario("denied", "settle dispute deny refund"),
    ]))
    _ = play(ann, attempt, ignores_disputes)
    expect ann.get(attempt).text_at("verdict") == "passed"
    expect ann.get(attempt).json_at("sequences")
      == `{"correct":0,"wrong":0,"excused":1,"untested":0}`
    expect sequence_lines(ann, attempt) == ["scenario excused at 2: settle dispute deny refund"]
  })
}

test "a reviewer reads 100 scenarios in two pages, and another shop can't" {
  with_server(() => {
    (ann, bo, rae) = (sign_up("ann"), sign_up("bo"), appoint("rae", "reviewer"))
    listed = List.filled_by(100, at => scenario("{at}", "pending settled ".repeat(25)))
    path = "{begin(ann, publish_with(ten_states(), listed))}/sequences"
    first = rae.get(path)
    second = rae.get("{path}?from={first.text_at("next")}")
    expect [first, second].all(it => it.int_at("items.size") == 50)
    expect first.text_at("items.49.name") == "49" and second.text_at("items.0.name") == "50"
    expect second.json_at("next") == "null"
    expect bo.get(path).status() == 404
  })
}

test "a retest and a scenario with the same events are sent apart, and leave nothing untested" {
  with_server(() => {
    (flow, ann) = (publish_with(ten_states(), [scenario("again", second_recall)]), sign_up("ann"))
    first = begin(ann, flow)
    _ = play(ann, first, drops_second_recall)
    expect ann.get(first).text_at("verdict") == "failed"

    second = begin(ann, flow)
    _ = play(ann, second, drops_second_recall)
    expect sequence_lines(ann, second)
      == ["retest wrong at 4: {second_recall}", "scenario wrong at 4: {second_recall}"]
    page = ann.get("{second}/sequences")
    expect page.text_at("items.0.order") != page.text_at("items.1.order")
    expect ann.get(second).json_at("required") == `{"correct":99,"wrong":1,"untested":0}`
  })
}

test "a retest outlasts new attempts and a restart, and is only that shop's at that flow" {
  with_server(() => {
    (flow, ann, bo) = (publish_with(optional_disputes(), []), sign_up("ann"), sign_up("bo"))
    first = begin(ann, flow)
    event = ann.get("{first}/notice").text_at("notice.event")
    _ = send_answer(ann, first, waiting_id(ann, first), "lost")
    for _ in 0..3 { _ = begin(ann, flow) }
    power_loss()
    start([])

    attempt = begin(ann, flow)
    expect sequence_lines(ann, attempt) == ["retest untested: {event}"]
    expect retest_sources(ann, attempt) == [first]
    expect ann.get("{attempt}/notice").text_at("notice.event") == event
    expect sequence_lines(bo, begin(bo, flow)).is_empty()
    expect sequence_lines(ann, begin(ann, publish_with(optional_disputes(), []))).is_empty()
  })
}

fn retest_sources(client: TestClient, attempt: Str) -> List<Text> {
  page = client.get("{attempt}/sequences")
  List.filled_by(page.int_at("items.size"), at => "/attempts/{page.text_at("items.{at}.attempt")}")
}

test "retests gather until a pass, even once they're answered correctly" {
  with_server(() => {
    description = optional_disputes()
    (flow, ann) = (publish_with(description, []), sign_up("ann"))
    first = begin(ann, flow)
    _ = play(ann, first, sent => errs_on(description, ["created dispute", "paid settle"], sent))
    second = begin(ann, flow)
    _ = play(ann, second, sent => errs_on(description, ["created refund"], sent))

    third = begin(ann, flow)
    orders = order_lines(play(ann, third, sent => described_state(description, sent)))
    expect orders.values()[..3] == ["refund", "dispute", "settle settle"]
    expect ann.get(third).text_at("verdict") == "passed"
    expect ann.get("{third}/failures").int_at("items.size") == 0
    expect sequence_lines(ann, begin(ann, flow)).is_empty()

    // Each attempt still lists what it took up itself.
    expect sequence_lines(ann, first).is_empty()
    expect sequence_lines(ann, second)
      == ["retest correct: dispute", "retest correct: settle settle"]
    expect sequence_lines(ann, third)
      == ["retest correct: refund", "retest correct: dispute", "retest correct: settle settle"]
    expect retest_sources(ann, third) == [second, first, first]
  })
}

test "a failure on an optional transition isn't retested, and can excuse a retest" {
  with_server(() => {
    events = "settle dispute deny refund"
    (flow, ann, bo) = (
      publish_with(optional_disputes(), [scenario("denied", events)]),
      sign_up("ann"),
      sign_up("bo"),
    )
    _ = play(ann, begin(ann, flow), ignores_disputes, limit: 2)
    expect sequence_lines(ann, begin(ann, flow)) == ["scenario untested: {events}"]

    first = begin(bo, flow)
    _ = play(bo, first, drops_refund_after_deny)
    expect bo.get(first).text_at("verdict") == "failed"
    expect sequence_lines(bo, first) == ["scenario wrong at 4: {events}"]

    second = begin(bo, flow)
    _ = play(bo, second, ignores_disputes)
    expect bo.get(second).text_at("verdict") == "passed"
    expect sequence_lines(bo, second)
      == ["retest excused at 2: {events}", "scenario excused at 2: {events}"]
  })
}

test "a retest that stops early doesn't hide harm that shows after it" {
  with_server(() => {
    (flow, ann) = (publish_with(two_step_refund(), []), sign_up("ann"))
    _ = play(
      ann,
      begin(ann, flow),
      sent => drops_after(two_step_refund(), "paid settle", "start_refund", sent),
    )

    second = begin(ann, flow)
    _ = play(ann, second, drops_finish_after_repeat)
    expect sequence_lines(ann, second) == ["retest correct: settle settle start_refund"]
    expect ann.get(second).text_at("verdict") == "failed"

    failures = ann.get("{second}/failures")
    expect failures.int_at("items.size") == 1
    expect failures.json_at("items.0.events")
      == `["settle","settle","start_refund","finish_refund"]`
    expect failures.json_at("items.0.fully_shortened") == "true"
  })
}

test "a slip in a replay or an earlier scenario erases no retest, unless it reports the bug's state" {
  (slip, comes_first) = each(("timeout", false), ("timeout", true), ("paid", false))
  with_server(() => {
    (short, long) = ("settle refund", "settle dispute deny refund")
    var listed: List<WrittenScenario> = [scenario("denied", long)]
    if comes_first { listed.insert(0, scenario("refunded", short)) }
    (flow, ann) = (publish_with(optional_disputes(), listed), sign_up("ann"))

    first = begin(ann, flow)
    var has_slipped = false
    _ = play(ann, first, sent => {
      if has_slipped or sent.join(" ") != short { return drops_refund_after_deny(sent) }
      has_slipped = true
      slip
    })

    failures = ann.get("{first}/failures")
    expect failures.int_at("items.size") == 1 and failures.text_at("items.0.reported") == slip
    expect failures.json_at("items.0.events") == `["settle","refund"]`
    power_loss()
    start([])

    second = begin(ann, flow)
    _ = play(ann, second, drops_refund_after_deny)
    var lines: List<Text> = ["retest correct: {short}"]
    if slip != "paid" { lines.push("retest wrong at 4: {long}") }
    page = ann.get("{second}/sequences")
    for at in 0..lines.size {
      expect "/attempts/{page.text_at("items.{at}.attempt")}" == first
    }

    if comes_first { lines.push("scenario correct: {short}") }
    expect sequence_lines(ann, second) == lines + ["scenario wrong at 4: {long}"]
  })
}

test "a shop keeps its retests when a scenario is added" {
  with_server(() => {
    (flow, ann) = (publish_with(ten_states(), []), sign_up("ann"))
    first = begin(ann, flow)
    _ = play(ann, first, sent => {
      state = described_state(ten_states(), sent)
      if state == "paid" and sent.last() == "pending" { "pending" } else { state }
    })

    expect add_scenario(log_in("root"), flow, "pending again", "pending settled pending").status()
      == 201
    second = begin(ann, flow)
    _ = play(ann, second, sent => described_state(ten_states(), sent))
    expect sequence_lines(ann, second)
      == ["retest correct: settled pending", "scenario correct: pending settled pending"]
    expect ann.get(second).text_at("verdict") == "passed"
    expect sequence_lines(ann, first).is_empty()
  })
}

test "an added scenario leaves a running attempt and a pass as they were" {
  with_server(() => {
    flow = publish_with(two_step_refund(), [scenario("m", "settle")])
    (ann, root) = (sign_up("ann"), log_in("root"))
    attempt = begin(ann, flow)
    for added, name in ["while running", "after the pass"] {
      paths = ["{attempt}/notice", "{attempt}/sequences", attempt]
      shown = paths.map(path => ann.get(path).body)
      expect add_scenario(root, flow, name, "start_refund").status() == 201
      (was, now) = ("\"newer_scenarios\":{added}", "\"newer_scenarios\":{added + 1}")
      expect paths.map(path => ann.get(path).body) == shown.map(it => it.replace(was, now))
      _ = play(ann, attempt, sent => described_state(two_step_refund(), sent))
      expect ann.get(attempt).text_at("verdict") == "passed"
    }

    expect sequence_lines(ann, begin(ann, flow)).size == 3
    expect sequence_lines(ann, attempt) == ["scenario correct: settle"]
  })
}

// The count is the same wherever the attempt's tallies are shown.
fn newer_scenarios(client: TestClient, flow: Str, attempt: Str) -> Int {
  single = client.get(attempt)
  history = client.get("{flow}/shops/{single.text_at("shop.id")}/attempts")
  expect history.body.contains(single.body)
  expect client.get("{flow}/shops").body.contains(single.body)
    == (single.text_at("verdict") != "superseded")
  single.int_at("newer_scenarios")
}

test "a reviewer sees how many scenarios a flow has gained since an attempt started" {
  with_server(() => {
    description = one_step_refund()
    flow = publish_with(description, [scenario("first", "settle")])
    (ann, bo, rae) = (sign_up("ann"), sign_up("bo"), appoint("rae", "reviewer"))
    passed = begin(ann, flow)
    _ = play(ann, passed, sent => described_state(description, sent))
    running = begin(bo, flow)
    expect [passed, running].map(it => newer_scenarios(rae, flow, it)) == [0, 0]

    for name in ["second", "third"] { _ = add_scenario(log_in("root"), flow, name, "refund") }
    power_loss()
    start([])
    expect [passed, running].map(it => newer_scenarios(rae, flow, it)) == [2, 2]
    expect rae.get(passed).text_at("verdict") == "passed"

    _ = play(bo, running, sent => described_state(description, sent))
    expect rae.get(running).text_at("verdict") == "passed"
    expect sequence_lines(rae, running) == ["scenario correct: settle"]
    expect [begin(bo, flow), running].map(it => newer_scenarios(bo, flow, it)) == [0, 2]
  })
}

test "a wrong answer that races with two new attempts is retested by both, unless it's refused" {
  with_server(() => {
    (flow, ann) = (publish(), sign_up("ann"))
    first = begin(ann, flow)
    notice_id = waiting_id(ann, first)
    (reply, one, other) = simulate(only: [], () => {
      tasks.all(
        () => send_answer(ann, first, notice_id, "lost"),
        () => begin(ann, flow),
        () => begin(ann, flow),
      )
    })

    counts = (retest_sources(ann, one).size, retest_sources(ann, other).size)
    expect (reply.status(), counts) is (200, (1, 1)) | (409, (0, 0))
  })
}

fn set_up_customer(name: Str) -> Customer {
  (owner, spare) = (sign_up(name), log_in(name))
  flow = publish_with(ten_states(), [scenario("early", "refunded settled")])

  // The second attempt retests the first one's failure, and has a scenario more.
  for number in 0..2 {
    _ = add_scenario(log_in("root"), flow, "late {number}", "expired settled")
    attempt = begin(owner, flow)
    _ = send_answer(owner, attempt, waiting_id(owner, attempt), "{name} is lost")
  }

  Customer {
    people: [owner],
    staff: [log_in("root")],
    staff_only: ["POST /flows", "POST /flows/:id/scenarios", "/members/*"],
    leavers: [(spare, spare.new_request("POST", "/logout", ""))],
  }
}

// Flows are the provider's, so every shop sees the same ones.
test "each route keeps shops apart" {
  set_time_limit(5m)
  access_test.run(with_server, set_up_customer, [
    :shared("GET /flows"),
    :shared("GET /flows/:id"),
    :shared_input("/flows/:id/*", "id"),
  ])
}

test "no other shop can tell that Ann has made an attempt" {
  two_worlds.run(with_server, worlds => {
    (flow, ann, bo) = (publish(), sign_up("ann"), sign_up("bo"))
    attempt = begin(bo, flow)
    _ = worlds.secretly(
      owner: ann,
      outsiders: [bo, anonymous()],
      () => ann.post("{flow}/attempts", ""),
    )
    _ = send_answer(bo, attempt, waiting_id(bo, attempt), "lost")
  })
}

test "no other shop can tell whether Ann's answer was right" {
  two_worlds.run(with_server, worlds => {
    (flow, ann, bo) = (publish(), sign_up("ann"), sign_up("bo"))
    (attempt, _) = (begin(ann, flow), begin(bo, flow))
    notice_id = waiting_id(ann, attempt)
    _ = worlds.secretly_either(
      owner: ann,
      outsiders: [bo, anonymous()],
      () => send_answer(ann, attempt, notice_id, "created"),
      () => send_answer(ann, attempt, notice_id, "lost"),
    )
  })
}

// This fails if a generated request breaks a rule in state.stet, panics or gets a 500.
test "no sequence of requests breaks a rule" (seed: request_search.Seed) {
  request_search.run(with_server, seed, set_up_customer)
}
