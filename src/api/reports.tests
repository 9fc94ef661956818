// What a reviewer, or the shop itself, is shown about an attempt.
import json
import server/scenarios { Reply }
import ../main { with_server }
import ../reports
import ../samples { one_step_refund }
import ../shops { Bug, errs_on, state_reported }
import ./client {
  Exchange, answer_next, appoint, begin, pages_of_one, play, publish, publish_with,
  reported_failures, send_answer, sign_up, verdict_with, waiting_id,
}

with scenarios

test "a reviewer sees the coverage and the shortest failure, and another shop sees neither" {
  with_server(() => {
    (ann, bo, rae) = (sign_up("ann"), sign_up("bo"), appoint("rae", "reviewer"))
    attempt = begin(ann, publish())
    _ = verdict_with(ann, attempt, :refunds_early)

    summary = rae.get(attempt)
    expect summary.text_at("shop.name") == "ann" and summary.text_at("verdict") == "failed"
    expect summary.json_at("required") == `{"correct":18,"wrong":1,"untested":0}`
    expect summary.json_at("optional") == `{"correct":6,"wrong":0,"untested":0}`

    transition = `{"from":"pending","event":"refund","to":"pending","required":true}`
    coverage = rae.get("{attempt}/coverage")
    expect coverage.json_at("items.8.transition") == transition
    expect coverage.text_at("items.8.result") == "wrong"

    failures = rae.get("{attempt}/failures")
    expect failures.int_at("items.size") == 1
    expect failures.json_at("items.0.transition") == transition
    expect failures.json_at("items.0.events") == `["authorize","refund"]`
    expect failures.text_at("items.0.reported") == "refunded"
    expect failures.json_at("items.0.fully_shortened") == "true"

    for path in ["", "/coverage", "/failures"] { expect bo.get(attempt + path).status() == 404 }
  })
}

test "a failure that no replay brings back is reported just as it happened" {
  with_server(() => {
    ann = sign_up("ann")
    attempt = begin(ann, publish())
    order = ann.get("{attempt}/notice").text_at("notice.order")
    var events = List<Text>()
    for reported in ["created", "created", "lost"] {
      events.push(ann.get("{attempt}/notice").text_at("notice.event"))
      _ = send_answer(ann, attempt, waiting_id(ann, attempt), reported)
    }

    expect ann.get("{attempt}/failures").json_at("items.0.fully_shortened") == "false"
    expect verdict_with(ann, attempt, :no_bug) == "failed"

    failures = ann.get("{attempt}/failures")
    expect failures.text_at("items.0.order") == order
    expect failures.json_at("items.0.events") == json.encode(events)
  })
}

test "failures come in pages of 1 to 200, shortest first" {
  with_server(() => {
    ann = sign_up("ann")
    attempt = begin(ann, publish_with(one_step_refund(), []))
    bugs = ["created refund", "paid settle", "refunded settle"]
    _ = play(ann, attempt, sent => errs_on(one_step_refund(), bugs, sent))

    path = "{attempt}/failures"
    expect pages_of_one(ann, path).map(reported_failures)
      == [["refund: error"], ["settle settle: error"], ["settle refund settle: error"]]
    expect ann.get("{path}?limit=200").int_at("items.size") == 3
    for limit in [0, 201] {
      reply = ann.get("{path}?limit={limit}")
      expect reply.status() == 400 and reply.text_at("field") == "limit"
    }
  })
}

test "a reviewer lists every shop and its earlier attempts, and a developer only their own" {
  with_server(() => {
    (flow, ann, bo, rae) = (publish(), sign_up("ann"), sign_up("bo"), appoint("rae", "reviewer"))
    for shop in [ann, ann, bo] { _ = begin(shop, flow) }

    first = rae.get("{flow}/shops?limit=1")
    second = rae.get("{flow}/shops?limit=1&from={first.text_at("next")}")
    expect [first, second].map(page => page.text_at("items.0.shop.name")).sorted() == ["ann", "bo"]
    expect second.json_at("next") == "null"

    own = ann.get("{flow}/shops")
    expect own.int_at("items.size") == 1 and own.int_at("items.0.number") == 2

    history = "{flow}/shops/{own.text_at("items.0.shop.id")}/attempts"
    expect rae.get(history).text_at("items.0.verdict") == "running"
    expect ann.get(history).text_at("items.1.verdict") == "superseded"
    expect bo.get(history).status() == 404
  })
}

// ## Against what the shop itself saw

fn Exchange.is_wrong(self) -> Bool { @reported != state_reported(:no_bug, @events) }

fn transition_of(events: [Text]) -> (Text, Text) {
  (state_reported(:no_bug, events[..events.size - 1]), events[events.size - 1])
}

// A replay can't be sent in full if the shop gets an earlier notice of it wrong.
fn expect_every_cut_replayed(seen: [Exchange], events: [Text]) {
  for end in 1..events.size {
    for from in 0..end {
      cut = events[..from] + events[end..]
      expect transition_of(cut) != transition_of(events)
        or seen.any(
          it => it.events == cut or (it.is_wrong() and it.events == cut.first_items(it.events.size))
        )
    }
  }
}

fn expect_failures(seen: [Exchange], report: Reply) {
  wrong = seen.filter(it => it.is_wrong())
  count = report.int_at("items.size")
  expect count == Set.of(wrong.map(it => transition_of(it.events))).size
  for at in 0..count {
    failure = json.decode<reports.FailureReport>(report.json_at("items.{at}"))
    events = failure.events.map(it => "{it}")
    alike = wrong.filter(it => transition_of(it.events) == transition_of(events))
    expect alike.all(it => it.events.size >= events.size) and alike.any(it => {
      it.order == failure.order and it.events == events and it.reported == failure.reported
    })

    if at > 0 {
      expect report.int_at("items.{at - 1}.events.size") <= events.size
    }

    if failure.fully_shortened { expect_every_cut_replayed(seen, events) }
  }
}

// Returns the verdict that the shop has earned.
fn expect_coverage(seen: [Exchange], report: Reply) -> Text {
  var verdict = "passed"
  expect report.int_at("items.size") == 25
  for at in 0..25 {
    (from, event) =
      (report.text_at("items.{at}.transition.from"), report.text_at("items.{at}.transition.event"))
    answers = seen.filter(it => transition_of(it.events) == (from, event))
    earned = if answers.is_empty() {
      "untested"
    } else if answers.any(it => it.is_wrong()) {
      "wrong"
    } else {
      "correct"
    }

    is_required = from != "disputed" and (from != "paid" or event != "dispute")
    expect report.text_at("items.{at}.result") == earned
    expect report.json_at("items.{at}.transition.required") == "{is_required}"
    if is_required and earned != "correct" { verdict = "failed" }
  }

  verdict
}

// The positions of the answers that a shop gets wrong by chance.
type Position = Int where 0 <= it < 60
type Slips = List<Position> where it.size <= 6

fn expect_true_reports(bug: Bug, slips: Slips) {
  ann = sign_up("ann")
  attempt = begin(ann, publish())
  var seen = List<Exchange>()
  loop {
    exchange = answer_next(ann, attempt, seen, sent => {
      expect_failures(seen, ann.get("{attempt}/failures"))
      if slips.any(it => it == seen.size) { "lost" } else { state_reported(bug, sent) }
    })

    seen.push(exchange else break)
  }

  expect_failures(seen, ann.get("{attempt}/failures"))
  expect ann.get(attempt).text_at("verdict") == expect_coverage(seen, ann.get("{attempt}/coverage"))
  expect not ann.get("{attempt}/failures").body.contains(`"fully_shortened":false`)
}

test "the reports agree with what the shop was sent and said" (bug: Bug, slips: Slips) {
  set_time_limit(120s)
  with_server(() => expect_true_reports(bug, slips))
}

test "the reports stay true when a shop slips in the middle of its replays" {
  with_server(() => expect_true_reports(:books_repeats, [8, 9, 12, 20]))
}
