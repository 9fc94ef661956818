// A shop's failures come back in its later attempts. ../retests.tests holds them to plain models.
import tasks
import server/scenarios { TestClient, power_loss, start }
import ../description { WrittenScenario }
import ../main { with_server }
import ../samples { description_with, optional_disputes, scenario, ten_states, two_step_refund }
import ../shops {
  described_state, drops_after, drops_finish_after_repeat, drops_refund_after_deny,
  drops_second_recall, errs_on, ignores_disputes, second_recall,
}
import ./client {
  add_scenario, begin, log_in, order_lines, play, publish, publish_with, reported_failures,
  send_answer, sequence_lines, sign_up, waiting_id,
}

with scenarios

fn retest_sources(client: TestClient, attempt: Str) -> List<Text> {
  page = client.get("{attempt}/sequences")
  List.filled_by(page.int_at("items.size"), at => "/attempts/{page.text_at("items.{at}.attempt")}")
}

// ## Which failures are retested

test "retests gather until a pass, even once they're answered correctly" {
  with_server(() => {
    description = optional_disputes()
    (flow, ann) = (publish_with(description, []), sign_up("ann"))
    first = begin(ann, flow)
    _ = play(ann, first, sent => errs_on(description, ["created dispute", "paid settle"], sent))
    second = begin(ann, flow)
    _ = play(ann, second, sent => errs_on(description, ["created refund"], sent))

    third = begin(ann, flow)
    orders = order_lines(play(ann, third, sent => described_state(description, sent)))
    expect orders.values()[..3] == ["refund", "dispute", "settle settle"]
    expect ann.get(third).text_at("verdict") == "passed"
    expect ann.get("{third}/failures").int_at("items.size") == 0
    expect sequence_lines(ann, begin(ann, flow)).is_empty()

    // Each attempt still lists what it took up itself.
    expect sequence_lines(ann, first).is_empty()
    expect sequence_lines(ann, second)
      == ["retest correct: dispute", "retest correct: settle settle"]
    expect sequence_lines(ann, third)
      == ["retest correct: refund", "retest correct: dispute", "retest correct: settle settle"]
    expect retest_sources(ann, third) == [second, first, first]
  })
}

test "a retest outlasts new attempts and a restart, and is only that shop's at that flow" {
  with_server(() => {
    (flow, ann, bo) = (publish_with(optional_disputes(), []), sign_up("ann"), sign_up("bo"))
    first = begin(ann, flow)
    event = ann.get("{first}/notice").text_at("notice.event")
    _ = send_answer(ann, first, waiting_id(ann, first), "lost")
    for _ in 0..3 { _ = begin(ann, flow) }
    power_loss()
    start([])

    attempt = begin(ann, flow)
    expect sequence_lines(ann, attempt) == ["retest untested: {event}"]
    expect retest_sources(ann, attempt) == [first]
    expect ann.get("{attempt}/notice").text_at("notice.event") == event
    expect sequence_lines(bo, begin(bo, flow)).is_empty()
    expect sequence_lines(ann, begin(ann, publish_with(optional_disputes(), []))).is_empty()
  })
}

test "a failure on an optional transition isn't retested, and can excuse a retest" {
  with_server(() => {
    events = "settle dispute deny refund"
    (flow, ann, bo) = (
      publish_with(optional_disputes(), [scenario("denied", events)]),
      sign_up("ann"),
      sign_up("bo"),
    )
    _ = play(ann, begin(ann, flow), ignores_disputes, limit: 2)
    expect sequence_lines(ann, begin(ann, flow)) == ["scenario untested: {events}"]

    first = begin(bo, flow)
    _ = play(bo, first, drops_refund_after_deny)
    expect bo.get(first).text_at("verdict") == "failed"
    expect sequence_lines(bo, first) == ["scenario wrong at 4: {events}"]

    second = begin(bo, flow)
    _ = play(bo, second, ignores_disputes)
    expect bo.get(second).text_at("verdict") == "passed"
    expect sequence_lines(bo, second)
      == ["retest excused at 2: {events}", "scenario excused at 2: {events}"]
  })
}

test "a slip in a replay or an earlier scenario erases no retest, unless it reports the bug's state" {
  (slip, comes_first) = each(("timeout", false), ("timeout", true), ("paid", false))
  with_server(() => {
    (short, long) = ("settle refund", "settle dispute deny refund")
    var listed: List<WrittenScenario> = [scenario("denied", long)]
    if comes_first { listed.insert(0, scenario("refunded", short)) }
    (flow, ann) = (publish_with(optional_disputes(), listed), sign_up("ann"))

    first = begin(ann, flow)
    var has_slipped = false
    _ = play(ann, first, sent => {
      if has_slipped or sent.join(" ") != short { return drops_refund_after_deny(sent) }
      has_slipped = true
      slip
    })

    failures = ann.get("{first}/failures")
    expect failures.int_at("items.size") == 1 and failures.text_at("items.0.reported") == slip
    expect failures.json_at("items.0.events") == `["settle","refund"]`
    power_loss()
    start([])

    second = begin(ann, flow)
    _ = play(ann, second, drops_refund_after_deny)
    var lines: List<Text> = ["retest correct: {short}"]
    if slip != "paid" { lines.push("retest wrong at 4: {long}") }
    page = ann.get("{second}/sequences")
    for at in 0..lines.size {
      expect "/attempts/{page.text_at("items.{at}.attempt")}" == first
    }

    if comes_first { lines.push("scenario correct: {short}") }
    expect sequence_lines(ann, second) == lines + ["scenario wrong at 4: {long}"]
  })
}

test "of failures that tie, the first is reported, and each wrong state is retested" {
  (second_events, second_state, retested) = each(
    ("refund settle", "error", "dispute settle"),
    ("refund settle", "timeout", "refund settle,dispute settle"),
    ("dispute settle", "timeout", "dispute settle"),
  )

  with_server(() => {
    listed = [scenario("one", "dispute settle"), scenario("two", second_events)]
    (flow, ann) = (publish_with(optional_disputes(), listed), sign_up("ann"))
    first = begin(ann, flow)
    var slip_count = 0
    _ = play(ann, first, sent => {
      if slip_count == 2 or sent.join(" ") != listed[slip_count].events.join(" ") {
        return described_state(optional_disputes(), sent)
      }

      slip_count += 1
      if slip_count == 1 { "error" } else { second_state }
    })

    expect ann.get(first).int_at("sequences.wrong") == 2
    failures = ann.get("{first}/failures")
    expect reported_failures(failures) == ["dispute settle: error"]
    expect failures.text_at("items.0.order")
      == ann.get("{first}/sequences").text_at("items.0.order")
    expect sequence_lines(ann, begin(ann, flow)).filter(it => it.starts_with("retest"))
      == retested.split(',').map(it => "retest untested: {it}")
  })
}

test "a shop keeps its retests when a scenario is added" {
  with_server(() => {
    (flow, ann) = (publish_with(ten_states(), []), sign_up("ann"))
    first = begin(ann, flow)
    _ = play(ann, first, sent => {
      state = described_state(ten_states(), sent)
      if state == "paid" and sent.last() == "pending" { "pending" } else { state }
    })

    expect add_scenario(log_in("root"), flow, "pending again", "pending settled pending").status()
      == 201
    second = begin(ann, flow)
    _ = play(ann, second, sent => described_state(ten_states(), sent))
    expect sequence_lines(ann, second)
      == ["retest correct: settled pending", "scenario correct: pending settled pending"]
    expect ann.get(second).text_at("verdict") == "passed"
    expect sequence_lines(ann, first).is_empty()
  })
}

test "a wrong answer that races with two new attempts is retested by both, unless it's refused" {
  with_server(() => {
    (flow, ann) = (publish(), sign_up("ann"))
    first = begin(ann, flow)
    notice_id = waiting_id(ann, first)
    (reply, one, other) = simulate(only: [], () => {
      tasks.all(
        () => send_answer(ann, first, notice_id, "lost"),
        () => begin(ann, flow),
        () => begin(ann, flow),
      )
    })

    counts = (retest_sources(ann, one).size, retest_sources(ann, other).size)
    expect (reply.status(), counts) is (200, (1, 1)) | (409, (0, 0))
  })
}

// ## What follows a retest

test "a retest and a scenario with the same events are sent apart, and leave nothing untested" {
  with_server(() => {
    (flow, ann) = (publish_with(ten_states(), [scenario("again", second_recall)]), sign_up("ann"))
    first = begin(ann, flow)
    _ = play(ann, first, drops_second_recall)
    expect ann.get(first).text_at("verdict") == "failed"

    second = begin(ann, flow)
    _ = play(ann, second, drops_second_recall)
    expect sequence_lines(ann, second)
      == ["retest wrong at 4: {second_recall}", "scenario wrong at 4: {second_recall}"]
    page = ann.get("{second}/sequences")
    expect page.text_at("items.0.order") != page.text_at("items.1.order")
    expect ann.get(second).json_at("required") == `{"correct":99,"wrong":1,"untested":0}`
  })
}

test "a retest that stops early doesn't hide harm that shows after it" {
  with_server(() => {
    (flow, ann) = (publish_with(two_step_refund(), []), sign_up("ann"))
    _ = play(
      ann,
      begin(ann, flow),
      sent => drops_after(two_step_refund(), "paid settle", "start_refund", sent),
    )

    second = begin(ann, flow)
    _ = play(ann, second, drops_finish_after_repeat)
    expect sequence_lines(ann, second) == ["retest correct: settle settle start_refund"]
    expect ann.get(second).text_at("verdict") == "failed"

    failures = ann.get("{second}/failures")
    expect failures.int_at("items.size") == 1
    expect failures.json_at("items.0.events")
      == `["settle","settle","start_refund","finish_refund"]`
    expect failures.json_at("items.0.fully_shortened") == "true"
  })
}

test "a wrong answer in a scenario or a retest doesn't count toward giving a transition up" {
  (scenario_count, counts) = each((0, [2, 3]), (1, [3, 4]))
  listed = List.filled(scenario_count, scenario("one", "settle"))
  with_server(() => {
    (flow, ann) = (publish_with(description_with(["created settle paid"]), listed), sign_up("ann"))
    for count in counts {
      attempt = begin(ann, flow)
      expect play(ann, attempt, _ => "error").size == count
      expect ann.get(attempt).text_at("verdict") == "failed"
      expect ann.get(attempt).json_at("required") == `{"correct":0,"wrong":1,"untested":1}`
    }
  })
}
