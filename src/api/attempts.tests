// Starting attempts, fetching their notices and answering them.
import tasks
import server/scenarios { day, power_loss, start, wait }
import ../main { with_server }
import ./client { appoint, begin, log_in, publish, send_answer, sign_up, verdict_with, waiting_id }

with scenarios

// ## Starting

test "a faulty shop fails, and passes in a new attempt once it's mended" {
  with_server(() => {
    (flow, ann) = (publish(), sign_up("ann"))
    expect verdict_with(ann, begin(ann, flow), :refunds_early) == "failed"
    expect verdict_with(ann, begin(ann, flow), :no_bug) == "passed"
  })
}

test "a new attempt ends the shop's last one at that flow, and no other" {
  with_server(() => {
    (flow, ann) = (publish(), sign_up("ann"))
    passed = begin(ann, flow)
    _ = (begin(sign_up("bo"), flow), begin(ann, publish()))
    expect verdict_with(ann, passed, :no_bug) == "passed"

    unfinished = begin(ann, flow)
    notice_id = waiting_id(ann, unfinished)
    _ = begin(ann, flow)
    expect send_answer(ann, unfinished, notice_id, "created").status() == 409
    for attempt in [passed, unfinished] {
      expect ann.get("{attempt}/notice").body == `{"notice":null,"verdict":"superseded"}`
    }
  })
}

// A shop keeps its orders between attempts, so one whose id came back wouldn't start afresh.
test "no id comes back in a later order or attempt, and attempts are shuffled afresh" {
  with_server(() => {
    (flow, ann) = (publish(), sign_up("ann"))
    var orders = Set<Text>(), notices = Set<Text>(), sequences = Set<List<Text>>()
    for _ in 0..4 {
      attempt = begin(ann, flow)
      var events = List<Text>()

      // Each wrong answer ends its order.
      for _ in 0..5 {
        fetched = ann.get("{attempt}/notice")
        orders.add(fetched.text_at("notice.order"))
        notices.add(fetched.text_at("notice.id"))
        events.push(fetched.text_at("notice.event"))
        expect send_answer(ann, attempt, fetched.text_at("notice.id"), "lost").status() == 200
      }

      sequences.add(events)
    }

    expect orders.size == 20 and notices.size == 20
    expect sequences.size > 1
  })
}

test "an answer that races with two new attempts counts for neither, and one of them is current" {
  with_server(() => {
    (flow, ann) = (publish(), sign_up("ann"))
    first = begin(ann, flow)
    notice_id = waiting_id(ann, first)
    (_, one, other) = simulate(only: [], () => {
      tasks.all(
        () => send_answer(ann, first, notice_id, "created"),
        () => begin(ann, flow),
        () => begin(ann, flow),
      )
    })

    summaries = [ann.get(one), ann.get(other)].sorted_by(it => it.int_at("number"))
    expect summaries.map(it => it.int_at("number")) == [2, 3]
    expect summaries.map(it => it.text_at("verdict")) == ["superseded", "running"]
    expect summaries.all(it => it.int_at("required.untested") == 19)
  })
}

// ## Fetching and answering

test "fetching again returns the same notice, even after a refused answer or a power loss" {
  // The start and the middle of an order, and then of a replay.
  (answers, position) = each(
    ("", "-1-1"),
    ("created created", "-1-3"),
    ("created created lost", "-2-1"),
    ("created created lost created created", "-3-2"),
  )

  with_server(() => {
    (flow, ann, bo) = (publish(), sign_up("ann"), sign_up("bo"))
    attempt = begin(ann, flow)
    for reported in answers.words() {
      _ = send_answer(ann, attempt, waiting_id(ann, attempt), reported)
    }

    first = ann.get("{attempt}/notice")
    expect first.text_at("notice.id").ends_with(position)
    expect ann.get("{attempt}/notice").body == first.body

    others = begin(bo, flow)
    _ = (send_answer(bo, others, waiting_id(bo, others), "lost"), begin(ann, publish()))

    expect send_answer(ann, attempt, "another", "created").text_at("error") == "not_waiting"
    expect send_answer(ann, attempt, first.text_at("notice.id"), "").status() == 400
    wait(day)
    power_loss()
    start([])
    expect ann.get("{attempt}/notice").body == first.body
  })
}

test "an unknown state is a wrong answer, unless it's too long to be a name" {
  with_server(() => {
    ann = sign_up("ann")
    attempt = begin(ann, publish())
    notice_id = waiting_id(ann, attempt)
    expect send_answer(ann, attempt, notice_id, "x".repeat(65)).status() == 400
    expect send_answer(ann, attempt, notice_id, "x".repeat(64)).json_at("correct") == "false"
  })
}

test "a reviewer can watch an attempt but not answer it, and another shop can do neither" {
  with_server(() => {
    (ann, bo, rae) = (sign_up("ann"), sign_up("bo"), appoint("rae", "reviewer"))
    attempt = begin(ann, publish())
    notice_id = waiting_id(rae, attempt)
    expect bo.get("{attempt}/notice").status() == 404
    for other in [bo, rae, log_in("root")] {
      expect send_answer(other, attempt, notice_id, "created").status() == 404
    }
  })
}

test "of two answers to one notice, only one counts" {
  with_server(() => {
    ann = sign_up("ann")
    attempt = begin(ann, publish())
    (notice_id, states) = (waiting_id(ann, attempt), ["created", "lost"])
    statuses = simulate(only: [], () => {
      tasks.map_index(2, i => send_answer(ann, attempt, notice_id, states[i]).status())
    })

    expect statuses.sorted() == [200, 409]
    summary = ann.get(attempt)
    counts = (summary.int_at("required.correct"), summary.int_at("required.wrong"))
    expect counts == if statuses[0] == 200 { (1, 0) } else { (0, 1) }
  })
}

test "whatever fails, an answer is saved with its failure or not at all, and a retry is safe" {
  with_server(() => {
    ann = sign_up("ann")
    attempt = begin(ann, publish())
    (notice_id, keyed) = (waiting_id(ann, attempt), ann.with_header("idempotency-key", "key"))
    reply = simulate(() => send_answer(keyed, attempt, notice_id, "lost"))

    saved_count = if waiting_id(ann, attempt) == notice_id { 0 } else { 1 }
    if reply.end is :status(200) { expect saved_count == 1 }
    expect ann.get(attempt).int_at("required.wrong") == saved_count
    expect ann.get("{attempt}/failures").int_at("items.size") == saved_count

    expect send_answer(keyed, attempt, notice_id, "lost").json_at("correct") == "false"
    expect ann.get(attempt).json_at("required") == `{"correct":0,"wrong":1,"untested":18}`
  })
}
