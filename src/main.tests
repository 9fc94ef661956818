// These tests run the real server on a simulated network, disk and clock.
import json
import tasks
import server/access_test { Customer }
import server/request_search
import server/scenarios {
  Reply, TestClient, anonymous, as_user, day, power_loss, start, stored_rows, wait,
}
import server/two_worlds
import ./api/client {
  Exchange, add_scenario, answer_next, appoint, begin, log_in, order_lines, play, publish,
  publish_with, send_answer, sequence_lines, sign_up, verdict_with, waiting_id,
}
import ./description { Description, WrittenScenario }
import ./reports
import ./samples {
  one_step_refund, optional_disputes, scenario, ten_states, three_scenarios, two_step_refund,
}
import ./shops {
  Bug, described_state, drops_after, drops_finish_after_repeat, drops_refund_after_deny,
  drops_second_recall, drops_second_refund, errs_on, ignores_disputes, second_recall,
  state_reported,
}

with scenarios

pub fn with_server(scene: fn()) {
  scenarios.run(main, settings: ["ADMIN_NAME=root", "ADMIN_PASSWORD=root password"], scene)
}

test "a faulty shop fails, and passes in a new attempt once it's mended" {
  with_server(() => {
    (flow, ann) = (publish(), sign_up("ann"))
    expect verdict_with(ann, begin(ann, flow), :refunds_early) == "failed"
    expect verdict_with(ann, begin(ann, flow), :no_bug) == "passed"
  })
}

test "a new attempt ends the shop's last one at that flow, and no other" {
  with_server(() => {
    (flow, ann) = (publish(), sign_up("ann"))
    passed = begin(ann, flow)
    _ = (begin(sign_up("bo"), flow), begin(ann, publish()))
    expect verdict_with(ann, passed, :no_bug) == "passed"

    unfinished = begin(ann, flow)
    notice_id = waiting_id(ann, unfinished)
    _ = begin(ann, flow)
    expect send_answer(ann, unfinished, notice_id, "created").status() == 409
    for attempt in [passed, unfinished] {
      expect ann.get("{attempt}/notice").body == `{"notice":null,"verdict":"superseded"}`
    }
  })
}

test "fetching again returns the same notice, even after a refused answer or a power loss" {
  // The start and the middle of an order, and then of a replay.
  (answers, position) = each(
    ("", "-1-1"),
    ("created created", "-1-3"),
    ("created created lost", "-2-1"),
    ("created created lost created created", "-3-2"),
  )

  with_server(() => {
    (flow, ann, bo) = (publish(), sign_up("ann"), sign_up("bo"))
    attempt = begin(ann, flow)
    for reported in answers.words() {
      _ = send_answer(ann, attempt, waiting_id(ann, attempt), reported)
    }

    first = ann.get("{attempt}/notice")
    expect first.text_at("notice.id").ends_with(position)
    expect ann.get("{attempt}/notice").body == first.body

    others = begin(bo, flow)
    _ = (send_answer(bo, others, waiting_id(bo, others), "lost"), begin(ann, publish()))

    expect send_answer(ann, attempt, "another", "created").text_at("error") == "not_waiting"
    expect send_answer(ann, attempt, first.text_at("notice.id"), "").status() == 400
    wait(day)
    power_loss()
    start([])
    expect ann.get("{attempt}/notice").body == first.body
  })
}

test "an unknown state is a wrong answer, unless it's too long to be a name" {
  with_server(() => {
    ann = sign_up("ann")
    attempt = begin(ann, publish())
    notice_id = waiting_id(ann, attempt)
    expect send_answer(ann, attempt, notice_id, "x".repeat(65)).status() == 400
    expect send_answer(ann, attempt, notice_id, "x".repeat(64)).json_at("correct") == "false"
  })
}

// A shop keeps its orders between attempts, so one whose id came back wouldn't start afresh.
test "no id comes back in a later order or attempt, and attempts are shuffled afresh" {
  with_server(() => {
    (flow, ann) = (publish(), sign_up("ann"))
    var orders = Set<Text>(), notices = Set<Text>(), sequences = Set<List<Text>>()
    for _ in 0..4 {
      attempt = begin(ann, flow)
      var events = List<Text>()

      // Each wrong answer ends its order.
      for _ in 0..5 {
        fetched = ann.get("{attempt}/notice")
        orders.add(fetched.text_at("notice.order"))
        notices.add(fetched.text_at("notice.id"))
        events.push(fetched.text_at("notice.event"))
        expect send_answer(ann, attempt, fetched.text_at("notice.id"), "lost").status() == 200
      }

      sequences.add(events)
    }

    expect orders.size == 20 and notices.size == 20
    expect sequences.size > 1
  })
}

test "a reviewer can watch an attempt but not answer it, and another shop can do neither" {
  with_server(() => {
    (ann, bo, rae) = (sign_up("ann"), sign_up("bo"), appoint("rae", "reviewer"))
    attempt = begin(ann, publish())
    notice_id = waiting_id(rae, attempt)
    expect bo.get("{attempt}/notice").status() == 404
    for other in [bo, rae, log_in("root")] {
      expect send_answer(other, attempt, notice_id, "created").status() == 404
    }
  })
}

test "a reviewer sees the coverage and the shortest failure, and another shop sees neither" {
  with_server(() => {
    (ann, bo, rae) = (sign_up("ann"), sign_up("bo"), appoint("rae", "reviewer"))
    attempt = begin(ann, publish())
    _ = verdict_with(ann, attempt, :refunds_early)

    summary = rae.get(attempt)
    expect summary.text_at("shop.name") == "ann" and summary.text_at("verdict") == "failed"
    expect summary.json_at("required") == `{"correct":18,"wrong":1,"untested":0}`
    expect summary.json_at("optional") == `{"correct":6,"wrong":0,"untested":0}`

    transition = `{"from":"pending","event":"refund","to":"pending","required":true}`
    coverage = rae.get("{attempt}/coverage")
    expect coverage.json_at("items.8.transition") == transition
    expect coverage.text_at("items.8.result") == "wrong"

    failures = rae.get("{attempt}/failures")
    expect failures.int_at("items.size") == 1
    expect failures.json_at("items.0.transition") == transition
    expect failures.json_at("items.0.events") == `["authorize","refund"]`
    expect failures.text_at("items.0.reported") == "refunded"
    expect failures.json_at("items.0.fully_shortened") == "true"

    for path in ["", "/coverage", "/failures"] { expect bo.get(attempt + path).status() == 404 }
  })
}

test "a failure that no replay brings back is reported just as it happened" {
  with_server(() => {
    ann = sign_up("ann")
    attempt = begin(ann, publish())
    order = ann.get("{attempt}/notice").text_at("notice.order")
    var events = List<Text>()
    for reported in ["created", "created", "lost"] {
      events.push(ann.get("{attempt}/notice").text_at("notice.event"))
      _ = send_answer(ann, attempt, waiting_id(ann, attempt), reported)
    }

    expect ann.get("{attempt}/failures").json_at("items.0.fully_shortened") == "false"
    expect verdict_with(ann, attempt, :no_bug) == "failed"

    failures = ann.get("{attempt}/failures")
    expect failures.text_at("items.0.order") == order
    expect failures.json_at("items.0.events") == json.encode(events)
  })
}

test "a reviewer lists every shop and its earlier attempts, and a developer only their own" {
  with_server(() => {
    (flow, ann, bo, rae) = (publish(), sign_up("ann"), sign_up("bo"), appoint("rae", "reviewer"))
    for shop in [ann, ann, bo] { _ = begin(shop, flow) }

    first = rae.get("{flow}/shops?limit=1")
    second = rae.get("{flow}/shops?limit=1&from={first.text_at("next")}")
    expect [first, second].map(page => page.text_at("items.0.shop.name")).sorted() == ["ann", "bo"]
    expect second.json_at("next") == "null"

    own = ann.get("{flow}/shops")
    expect own.int_at("items.size") == 1 and own.int_at("items.0.number") == 2

    history = "{flow}/shops/{own.text_at("items.0.shop.id")}/attempts"
    expect rae.get(history).text_at("items.0.verdict") == "running"
    expect ann.get(history).text_at("items.1.verdict") == "superseded"
    expect bo.get(history).status() == 404
  })
}

fn Exchange.is_wrong(self) -> Bool { @reported != state_reported(:no_bug, @events) }

fn transition_of(events: [Text]) -> (Text, Text) {
  (state_reported(:no_bug, events[..events.size - 1]), events[events.size - 1])
}

// A replay can't be sent in full if the shop gets an earlier notice of it wrong.
fn expect_every_cut_replayed(seen: [Exchange], events: [Text]) {
  for end in 1..events.size {
    for from in 0..end {
      cut = events[..from] + events[end..]
      expect transition_of(cut) != transition_of(events)
        or seen.any(
          it => it.events == cut or (it.is_wrong() and it.events == cut.first_items(it.events.size))
        )
    }
  }
}

fn expect_failures(seen: [Exchange], report: Reply) {
  wrong = seen.filter(it => it.is_wrong())
  count = report.int_at("items.size")
  expect count == Set.of(wrong.map(it => transition_of(it.events))).size
  for at in 0..count {
    failure = json.decode<reports.FailureReport>(report.json_at("items.{at}"))
    events = failure.events.map(it => "{it}")
    alike = wrong.filter(it => transition_of(it.events) == transition_of(events))
    expect alike.all(it => it.events.size >= events.size) and alike.any(it => {
      it.order == failure.order and it.events == events and it.reported == failure.reported
    })

    if at > 0 {
      expect report.int_at("items.{at - 1}.events.size") <= events.size
    }

    if failure.fully_shortened { expect_every_cut_replayed(seen, events) }
  }
}

// Returns the verdict that the shop has earned.
fn expect_coverage(seen: [Exchange], report: Reply) -> Text {
  var verdict = "passed"
  expect report.int_at("items.size") == 25
  for at in 0..25 {
    (from, event) =
      (report.text_at("items.{at}.transition.from"), report.text_at("items.{at}.transition.event"))
    answers = seen.filter(it => transition_of(it.events) == (from, event))
    earned = if answers.is_empty() {
      "untested"
    } else if answers.any(it => it.is_wrong()) {
      "wrong"
    } else {
      "correct"
    }

    is_required = from != "disputed" and (from != "paid" or event != "dispute")
    expect report.text_at("items.{at}.result") == earned
    expect report.json_at("items.{at}.transition.required") == "{is_required}"
    if is_required and earned != "correct" { verdict = "failed" }
  }

  verdict
}

// The positions of the answers that a shop gets wrong by chance.
type Position = Int where 0 <= it < 60
type Slips = List<Position> where it.size <= 6

fn expect_true_reports(bug: Bug, slips: Slips) {
  ann = sign_up("ann")
  attempt = begin(ann, publish())
  var seen = List<Exchange>()
  loop {
    exchange = answer_next(ann, attempt, seen, sent => {
      expect_failures(seen, ann.get("{attempt}/failures"))
      if slips.any(it => it == seen.size) { "lost" } else { state_reported(bug, sent) }
    })

    seen.push(exchange else break)
  }

  expect_failures(seen, ann.get("{attempt}/failures"))
  expect ann.get(attempt).text_at("verdict") == expect_coverage(seen, ann.get("{attempt}/coverage"))
  expect not ann.get("{attempt}/failures").body.contains(`"fully_shortened":false`)
}

test "the reports agree with what the shop was sent and said" (bug: Bug, slips: Slips) {
  set_time_limit(120s)
  with_server(() => expect_true_reports(bug, slips))
}

test "the reports stay true when a shop slips in the middle of its replays" {
  with_server(() => expect_true_reports(:books_repeats, [8, 9, 12, 20]))
}

test "scenarios are untested until they're sent, and then correct" {
  with_server(() => {
    (description, ann) = (ten_states(), sign_up("ann"))
    flow = publish_with(description, three_scenarios())
    attempt = begin(ann, flow)
    expect ann.get(attempt).json_at("sequences")
      == `{"correct":0,"wrong":0,"excused":0,"untested":3}`
    expect ann.get("{attempt}/sequences").json_at("items.2")
      == `{"kind":"scenario","name":"pending again","events":["pending","settled","pending"],"result":"untested"}`

    _ = play(ann, attempt, sent => described_state(description, sent))
    expect ann.get(attempt).text_at("verdict") == "passed"
    tally = `{"correct":3,"wrong":0,"excused":0,"untested":0}`
    expect ann.get(attempt).json_at("sequences") == tally
    expect ann.get("{flow}/shops").json_at("items.0.sequences") == tally
  })
}

test "a scenario's wrong answer ends its order, and the other scenarios are still sent" {
  with_server(() => {
    (description, ann) = (ten_states(), sign_up("ann"))
    attempt = begin(ann, publish_with(description, three_scenarios()))
    orders = order_lines(play(ann, attempt, drops_second_refund))
    expect ann.get(attempt).text_at("verdict") == "failed"
    expect ann.get(attempt).json_at("sequences")
      == `{"correct":2,"wrong":1,"excused":0,"untested":0}`
    expect sequence_lines(ann, attempt) == [
      "scenario wrong at 4: settled refund_started refund_failed refund_started refunded",
      "scenario correct: expired settled refund_started refund_failed",
      "scenario correct: pending settled pending",
    ]

    page = ann.get("{attempt}/sequences")
    expect page.text_at("items.0.reported") == "paid"
    expect orders.get(page.text_at("items.0.order"))
      == "settled refund_started refund_failed refund_started"
  })
}

test "a wrong answer on an optional transition excuses a scenario" {
  with_server(() => {
    ann = sign_up("ann")
    attempt = begin(ann, publish_with(optional_disputes(), [
      scenario("denied", "settle dispute deny refund"),
    ]))
    _ = play(ann, attempt, ignores_disputes)
    expect ann.get(attempt).text_at("verdict") == "passed"
    expect ann.get(attempt).json_at("sequences")
      == `{"correct":0,"wrong":0,"excused":1,"untested":0}`
    expect sequence_lines(ann, attempt) == ["scenario excused at 2: settle dispute deny refund"]
  })
}

test "a reviewer reads 100 scenarios in two pages, and another shop can't" {
  with_server(() => {
    (ann, bo, rae) = (sign_up("ann"), sign_up("bo"), appoint("rae", "reviewer"))
    listed = List.filled_by(100, at => scenario("{at}", "pending settled ".repeat(25)))
    path = "{begin(ann, publish_with(ten_states(), listed))}/sequences"
    first = rae.get(path)
    second = rae.get("{path}?from={first.text_at("next")}")
    expect [first, second].all(it => it.int_at("items.size") == 50)
    expect first.text_at("items.49.name") == "49" and second.text_at("items.0.name") == "50"
    expect second.json_at("next") == "null"
    expect bo.get(path).status() == 404
  })
}

test "a retest and a scenario with the same events are sent apart, and leave nothing untested" {
  with_server(() => {
    (flow, ann) = (publish_with(ten_states(), [scenario("again", second_recall)]), sign_up("ann"))
    first = begin(ann, flow)
    _ = play(ann, first, drops_second_recall)
    expect ann.get(first).text_at("verdict") == "failed"

    second = begin(ann, flow)
    _ = play(ann, second, drops_second_recall)
    expect sequence_lines(ann, second)
      == ["retest wrong at 4: {second_recall}", "scenario wrong at 4: {second_recall}"]
    page = ann.get("{second}/sequences")
    expect page.text_at("items.0.order") != page.text_at("items.1.order")
    expect ann.get(second).json_at("required") == `{"correct":99,"wrong":1,"untested":0}`
  })
}

test "a retest outlasts new attempts and a restart, and is only that shop's at that flow" {
  with_server(() => {
    (flow, ann, bo) = (publish_with(optional_disputes(), []), sign_up("ann"), sign_up("bo"))
    first = begin(ann, flow)
    event = ann.get("{first}/notice").text_at("notice.event")
    _ = send_answer(ann, first, waiting_id(ann, first), "lost")
    for _ in 0..3 { _ = begin(ann, flow) }
    power_loss()
    start([])

    attempt = begin(ann, flow)
    expect sequence_lines(ann, attempt) == ["retest untested: {event}"]
    expect retest_sources(ann, attempt) == [first]
    expect ann.get("{attempt}/notice").text_at("notice.event") == event
    expect sequence_lines(bo, begin(bo, flow)).is_empty()
    expect sequence_lines(ann, begin(ann, publish_with(optional_disputes(), []))).is_empty()
  })
}

fn retest_sources(client: TestClient, attempt: Str) -> List<Text> {
  page = client.get("{attempt}/sequences")
  List.filled_by(page.int_at("items.size"), at => "/attempts/{page.text_at("items.{at}.attempt")}")
}

test "retests gather until a pass, even once they're answered correctly" {
  with_server(() => {
    description = optional_disputes()
    (flow, ann) = (publish_with(description, []), sign_up("ann"))
    first = begin(ann, flow)
    _ = play(ann, first, sent => errs_on(description, ["created dispute", "paid settle"], sent))
    second = begin(ann, flow)
    _ = play(ann, second, sent => errs_on(description, ["created refund"], sent))

    third = begin(ann, flow)
    orders = order_lines(play(ann, third, sent => described_state(description, sent)))
    expect orders.values()[..3] == ["refund", "dispute", "settle settle"]
    expect ann.get(third).text_at("verdict") == "passed"
    expect ann.get("{third}/failures").int_at("items.size") == 0
    expect sequence_lines(ann, begin(ann, flow)).is_empty()

    // Each attempt still lists what it took up itself.
    expect sequence_lines(ann, first).is_empty()
    expect sequence_lines(ann, second)
      == ["retest correct: dispute", "retest correct: settle settle"]
    expect sequence_lines(ann, third)
      == ["retest correct: refund", "retest correct: dispute", "retest correct: settle settle"]
    expect retest_sources(ann, third) == [second, first, first]
  })
}

test "a failure on an optional transition isn't retested, and can excuse a retest" {
  with_server(() => {
    events = "settle dispute deny refund"
    (flow, ann, bo) = (
      publish_with(optional_disputes(), [scenario("denied", events)]),
      sign_up("ann"),
      sign_up("bo"),
    )
    _ = play(ann, begin(ann, flow), ignores_disputes, limit: 2)
    expect sequence_lines(ann, begin(ann, flow)) == ["scenario untested: {events}"]

    first = begin(bo, flow)
    _ = play(bo, first, drops_refund_after_deny)
    expect bo.get(first).text_at("verdict") == "failed"
    expect sequence_lines(bo, first) == ["scenario wrong at 4: {events}"]

    second = begin(bo, flow)
    _ = play(bo, second, ignores_disputes)
    expect bo.get(second).text_at("verdict") == "passed"
    expect sequence_lines(bo, second)
      == ["retest excused at 2: {events}", "scenario excused at 2: {events}"]
  })
}

test "a retest that stops early doesn't hide harm that shows after it" {
  with_server(() => {
    (flow, ann) = (publish_with(two_step_refund(), []), sign_up("ann"))
    _ = play(
      ann,
      begin(ann, flow),
      sent => drops_after(two_step_refund(), "paid settle", "start_refund", sent),
    )

    second = begin(ann, flow)
    _ = play(ann, second, drops_finish_after_repeat)
    expect sequence_lines(ann, second) == ["retest correct: settle settle start_refund"]
    expect ann.get(second).text_at("verdict") == "failed"

    failures = ann.get("{second}/failures")
    expect failures.int_at("items.size") == 1
    expect failures.json_at("items.0.events")
      == `["settle","settle","start_refund","finish_refund"]`
    expect failures.json_at("items.0.fully_shortened") == "true"
  })
}

test "a slip in a replay or an earlier scenario erases no retest, unless it reports the bug's state" {
  (slip, comes_first) = each(("timeout", false), ("timeout", true), ("paid", false))
  with_server(() => {
    (short, long) = ("settle refund", "settle dispute deny refund")
    var listed: List<WrittenScenario> = [scenario("denied", long)]
    if comes_first { listed.insert(0, scenario("refunded", short)) }
    (flow, ann) = (publish_with(optional_disputes(), listed), sign_up("ann"))

    first = begin(ann, flow)
    var has_slipped = false
    _ = play(ann, first, sent => {
      if has_slipped or sent.join(" ") != short { return drops_refund_after_deny(sent) }
      has_slipped = true
      slip
    })

    failures = ann.get("{first}/failures")
    expect failures.int_at("items.size") == 1 and failures.text_at("items.0.reported") == slip
    expect failures.json_at("items.0.events") == `["settle","refund"]`
    power_loss()
    start([])

    second = begin(ann, flow)
    _ = play(ann, second, drops_refund_after_deny)
    var lines: List<Text> = ["retest correct: {short}"]
    if slip != "paid" { lines.push("retest wrong at 4: {long}") }
    page = ann.get("{second}/sequences")
    for at in 0..lines.size {
      expect "/attempts/{page.text_at("items.{at}.attempt")}" == first
    }

    if comes_first { lines.push("scenario correct: {short}") }
    expect sequence_lines(ann, second) == lines + ["scenario wrong at 4: {long}"]
  })
}

test "a shop keeps its retests when a scenario is added" {
  with_server(() => {
    (flow, ann) = (publish_with(ten_states(), []), sign_up("ann"))
    first = begin(ann, flow)
    _ = play(ann, first, sent => {
      state = described_state(ten_states(), sent)
      if state == "paid" and sent.last() == "pending" { "pending" } else { state }
    })

    expect add_scenario(log_in("root"), flow, "pending again", "pending settled pending").status()
      == 201
    second = begin(ann, flow)
    _ = play(ann, second, sent => described_state(ten_states(), sent))
    expect sequence_lines(ann, second)
      == ["retest correct: settled pending", "scenario correct: pending settled pending"]
    expect ann.get(second).text_at("verdict") == "passed"
    expect sequence_lines(ann, first).is_empty()
  })
}

test "an added scenario leaves a running attempt and a pass as they were" {
  with_server(() => {
    flow = publish_with(two_step_refund(), [scenario("m", "settle")])
    (ann, root) = (sign_up("ann"), log_in("root"))
    attempt = begin(ann, flow)
    for added, name in ["while running", "after the pass"] {
      paths = ["{attempt}/notice", "{attempt}/sequences", attempt]
      shown = paths.map(path => ann.get(path).body)
      expect add_scenario(root, flow, name, "start_refund").status() == 201
      (was, now) = ("\"newer_scenarios\":{added}", "\"newer_scenarios\":{added + 1}")
      expect paths.map(path => ann.get(path).body) == shown.map(it => it.replace(was, now))
      _ = play(ann, attempt, sent => described_state(two_step_refund(), sent))
      expect ann.get(attempt).text_at("verdict") == "passed"
    }

    expect sequence_lines(ann, begin(ann, flow)).size == 3
    expect sequence_lines(ann, attempt) == ["scenario correct: settle"]
  })
}

// The count is the same wherever the attempt's tallies are shown.
fn newer_scenarios(client: TestClient, flow: Str, attempt: Str) -> Int {
  single = client.get(attempt)
  history = client.get("{flow}/shops/{single.text_at("shop.id")}/attempts")
  expect history.body.contains(single.body)
  expect client.get("{flow}/shops").body.contains(single.body)
    == (single.text_at("verdict") != "superseded")
  single.int_at("newer_scenarios")
}

test "a reviewer sees how many scenarios a flow has gained since an attempt started" {
  with_server(() => {
    description = one_step_refund()
    flow = publish_with(description, [scenario("first", "settle")])
    (ann, bo, rae) = (sign_up("ann"), sign_up("bo"), appoint("rae", "reviewer"))
    passed = begin(ann, flow)
    _ = play(ann, passed, sent => described_state(description, sent))
    running = begin(bo, flow)
    expect [passed, running].map(it => newer_scenarios(rae, flow, it)) == [0, 0]

    for name in ["second", "third"] { _ = add_scenario(log_in("root"), flow, name, "refund") }
    power_loss()
    start([])
    expect [passed, running].map(it => newer_scenarios(rae, flow, it)) == [2, 2]
    expect rae.get(passed).text_at("verdict") == "passed"

    _ = play(bo, running, sent => described_state(description, sent))
    expect rae.get(running).text_at("verdict") == "passed"
    expect sequence_lines(rae, running) == ["scenario correct: settle"]
    expect [begin(bo, flow), running].map(it => newer_scenarios(bo, flow, it)) == [0, 2]
  })
}

test "of two answers to one notice, only one counts" {
  with_server(() => {
    ann = sign_up("ann")
    attempt = begin(ann, publish())
    (notice_id, states) = (waiting_id(ann, attempt), ["created", "lost"])
    statuses = simulate(only: [], () => {
      tasks.map_index(2, i => send_answer(ann, attempt, notice_id, states[i]).status())
    })

    expect statuses.sorted() == [200, 409]
    summary = ann.get(attempt)
    counts = (summary.int_at("required.correct"), summary.int_at("required.wrong"))
    expect counts == if statuses[0] == 200 { (1, 0) } else { (0, 1) }
  })
}

test "an answer that races with two new attempts counts for neither, and one of them is current" {
  with_server(() => {
    (flow, ann) = (publish(), sign_up("ann"))
    first = begin(ann, flow)
    notice_id = waiting_id(ann, first)
    (_, one, other) = simulate(only: [], () => {
      tasks.all(
        () => send_answer(ann, first, notice_id, "created"),
        () => begin(ann, flow),
        () => begin(ann, flow),
      )
    })

    summaries = [ann.get(one), ann.get(other)].sorted_by(it => it.int_at("number"))
    expect summaries.map(it => it.int_at("number")) == [2, 3]
    expect summaries.map(it => it.text_at("verdict")) == ["superseded", "running"]
    expect summaries.all(it => it.int_at("required.untested") == 19)
  })
}

test "a wrong answer that races with two new attempts is retested by both, unless it's refused" {
  with_server(() => {
    (flow, ann) = (publish(), sign_up("ann"))
    first = begin(ann, flow)
    notice_id = waiting_id(ann, first)
    (reply, one, other) = simulate(only: [], () => {
      tasks.all(
        () => send_answer(ann, first, notice_id, "lost"),
        () => begin(ann, flow),
        () => begin(ann, flow),
      )
    })

    counts = (retest_sources(ann, one).size, retest_sources(ann, other).size)
    expect (reply.status(), counts) is (200, (1, 1)) | (409, (0, 0))
  })
}

test "whatever fails, an answer is saved with its failure or not at all, and a retry is safe" {
  with_server(() => {
    ann = sign_up("ann")
    attempt = begin(ann, publish())
    (notice_id, keyed) = (waiting_id(ann, attempt), ann.with_header("idempotency-key", "key"))
    reply = simulate(() => send_answer(keyed, attempt, notice_id, "lost"))

    saved_count = if waiting_id(ann, attempt) == notice_id { 0 } else { 1 }
    if reply.end is :status(200) { expect saved_count == 1 }
    expect ann.get(attempt).int_at("required.wrong") == saved_count
    expect ann.get("{attempt}/failures").int_at("items.size") == saved_count

    expect send_answer(keyed, attempt, notice_id, "lost").json_at("correct") == "false"
    expect ann.get(attempt).json_at("required") == `{"correct":0,"wrong":1,"untested":18}`
  })
}

fn set_up_customer(name: Str) -> Customer {
  (owner, spare) = (sign_up(name), log_in(name))
  flow = publish_with(ten_states(), [scenario("early", "refunded settled")])

  // The second attempt retests the first one's failure, and has a scenario more.
  for number in 0..2 {
    _ = add_scenario(log_in("root"), flow, "late {number}", "expired settled")
    attempt = begin(owner, flow)
    _ = send_answer(owner, attempt, waiting_id(owner, attempt), "{name} is lost")
  }

  Customer {
    people: [owner],
    staff: [log_in("root")],
    staff_only: ["POST /flows", "POST /flows/:id/scenarios", "/members/*"],
    leavers: [(spare, spare.new_request("POST", "/logout", ""))],
  }
}

// Flows are the provider's, so every shop sees the same ones.
test "each route keeps shops apart" {
  set_time_limit(5m)
  access_test.run(with_server, set_up_customer, [
    :shared("GET /flows"),
    :shared("GET /flows/:id"),
    :shared_input("/flows/:id/*", "id"),
  ])
}

test "no other shop can tell that Ann has made an attempt" {
  two_worlds.run(with_server, worlds => {
    (flow, ann, bo) = (publish(), sign_up("ann"), sign_up("bo"))
    attempt = begin(bo, flow)
    _ = worlds.secretly(
      owner: ann,
      outsiders: [bo, anonymous()],
      () => ann.post("{flow}/attempts", ""),
    )
    _ = send_answer(bo, attempt, waiting_id(bo, attempt), "lost")
  })
}

test "no other shop can tell whether Ann's answer was right" {
  two_worlds.run(with_server, worlds => {
    (flow, ann, bo) = (publish(), sign_up("ann"), sign_up("bo"))
    (attempt, _) = (begin(ann, flow), begin(bo, flow))
    notice_id = waiting_id(ann, attempt)
    _ = worlds.secretly_either(
      owner: ann,
      outsiders: [bo, anonymous()],
      () => send_answer(ann, attempt, notice_id, "created"),
      () => send_answer(ann, attempt, notice_id, "lost"),
    )
  })
}

// This fails if a generated request breaks a rule in state.stet, panics or gets a 500.
test "no sequence of requests breaks a rule" (seed: request_search.Seed) {
  request_search.run(with_server, seed, set_up_customer)
}
