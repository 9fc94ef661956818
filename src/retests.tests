import server/private_rows { Private }
import server/saved_state { Tx }
import ./description { Description }
import ./records { Answer, Record }
import ./reports
import ./samples { events_named, optional_disputes, scenario, ten_states }
import ./shops { described_state, drops_second_recall }

// Ann's dealings with one flow.
type World { state: State, tx: Tx, attempt_ids: List<Text> = [] }

fn World.new(description: Description) -> World {
  var state = State {}
  state.flows.insert("flow", description.to_flow())
  state.admitted.insert("ann", ())
  World { state, tx: saved_state.fake_tx("ann", Moment.epoch()) }
}

fn World.begin(edit self) -> Text {
  id = records.start(edit @state, edit @tx, "flow", u64(@attempt_ids.size))
  @attempt_ids.push(id)
  id
}

fn World.record(self, id: Str) -> Record { records.find(@state, access.writer_for(@tx), id) }

// Answers up to `limit` notices, and returns the order's events so far at each.
fn World.play(edit self, id: Str, limit: Int, shop: fn([Text]) -> Text) -> List<List<Text>> {
  var orders = Map<Text, List<Text>>(), exchanges = List<List<Text>>()
  while exchanges.size < limit and @record(id).waiting_notice() is some(notice) {
    edit events = orders.get_or_insert(notice.order, [])
    events.push(notice.event)
    exchanges.push(events)
    _ = records.take_answer(edit @state, @tx, id, Answer { notice: notice.id, state: shop(events) })
  }

  exchanges
}

// Each retest's events, and the attempt that it's from.
fn World.retests(self, id: Str) -> List<(Text, Text)> {
  record = @record(id)
  listed = record.listed(@state, access.writer_for(@tx))
  List
    .filled_by(listed.size, at => reports.sequence_report(record, listed, at))
    .filter_map(it => (it.events.join(" "), try it.attempt))
}

fn World.scenario_names(self, id: Str) -> List<Text> {
  @record(id).listed(@state, access.writer_for(@tx)).filter_map(it => {
    :scenario(name) = it.source else return none
    "{name}"
  })
}

fn World.failures(self, id: Str) -> List<reports.FailureReport> {
  @state.failures.all().under(id).values().map(row => {
    reports.failure_report(@record(id), access.writer_for(@tx).open(row) else panic("it's Ann's"))
  })
}

test "a shop that drops a second recall never passes once it has been caught" {
  set_time_limit(120s)
  description = ten_states()
  var world = World(description), caught: Text? = none
  while caught is none {
    id = world.begin()
    _ = world.play(id, 5000, drops_second_recall)
    if world.record(id).verdict() is :failed { caught = id }
    expect world.attempt_ids.size < 50
  }

  for _ in 0..3 { _ = world.begin() }
  for _ in 0..100 {
    id = world.begin()
    expect world.retests(id) == [("settled recall recall_denied recall", caught else "")]
    expect world.failures(id).is_empty()
    sent = world.play(id, 5000, drops_second_recall)
    expect sent[3].join(" ") == "settled recall recall_denied recall"
    expect world.record(id).verdict() == :failed
  }
}

test "a shop that slips as its second recall is shortened doesn't pass until it's mended" {
  set_time_limit(120s)
  description = ten_states()
  var world = World(description), is_caught = false, has_slipped = false
  while not is_caught {
    _ = world.play(world.begin(), 5000, sent => {
      reported = drops_second_recall(sent)
      if reported != described_state(description, sent) { is_caught = true }
      is_moved =
        reported == "disputed" and described_state(description, sent[..sent.size - 1]) == "paid"
      if not is_caught or has_slipped or not is_moved { return reported }
      has_slipped = true
      "timeout"
    })

    expect world.attempt_ids.size < 50
  }

  expect has_slipped
  for _ in 0..20 {
    id = world.begin()
    _ = world.play(id, 5000, drops_second_recall)
    expect world.record(id).verdict() == :failed
  }

  mended = world.begin()
  _ = world.play(mended, 5000, sent => described_state(description, sent))
  expect world.record(mended).verdict() == :passed
  expect world.retests(world.begin()).is_empty()
}

// ## Any history, against a plain model

// An attempt: the positions of the answers that it gets wrong, and when it's abandoned.
type Position = Int where 0 <= it < 30
data Try { slips: List<Position>, limit: Position? } where slips.size <= 4
type Tries = List<Try> where it.size <= 8

// It's as if the program that had no retests had saved this attempt.
fn World.begin_as_of_old(edit self) -> Text {
  id = @begin()
  record = @record(id)
  saved = SavedAttempt {
    ..record.saved,
    attempt: Attempt.start(record.flow, [], 0),
    last_pass: none,
  }

  @state.attempts.put(id, Private("ann", saved))
  @state.retests.clear()
  id
}

fn sending_key(events: Str) -> (Int, List<Int>) {
  places = events.words().map(
    word => Int(["settle", "refund", "dispute", "deny"].find(word) else panic("it's an event"))
  )
  (places.size, places)
}

test "an attempt retests each required failure since the last pass, whichever program saved it" (
  tries: Tries,
  old_count: u8,
) {
  description = optional_disputes()
  var world = World(description)
  var to_retest = List<(Text, Text)>()
  var taken_up = List<List<(Text, Text)>>()
  for number, one in tries {
    is_old = number < old_count % 8
    id = if is_old { world.begin_as_of_old() } else { world.begin() }
    taken_up.push(if is_old { [] } else { to_retest.sorted_by(it => sending_key(it.0)) })

    var count = 0
    _ = world.play(id, one.limit else 5000, sent => {
      count += 1
      if one.slips.any(it => it == count - 1) { "lost" } else { described_state(description, sent) }
    })

    if world.record(id).verdict() is :passed { to_retest.clear() }
    for failure in world.failures(id) {
      events = failure.events.join(" ")
      if failure.transition.required and not to_retest.any(it => it.0 == events) {
        to_retest.push((events, id))
      }
    }

    expect world.attempt_ids.map(it => world.retests(it)) == taken_up
  }
}

// The model goes only by what the shop was sent and said.
test "each wrong state on a required transition is retested, by the first of its shortest orders" (
  tries: Tries,
  states: List<Bool>,
) {
  description = optional_disputes()
  flow = description.to_flow()
  var world = World(description), to_retest = List<(Text, Text)>(), slip_count = 0
  for one in tries {
    id = world.begin()
    expect world.retests(id) == to_retest.sorted_by(it => sending_key(it.0))

    var count = 0, shortest = Map<(Transition, Text), List<Text>>()
    _ = world.play(id, one.limit else 5000, sent => {
      count += 1
      if not one.slips.any(it => it == count - 1) { return described_state(description, sent) }
      slip_count += 1
      reported: Text = if states.get(slip_count % 8) == true { "timeout" } else { "error" }
      transition = flow.last_transition(events_named(flow, sent.join(" ")))
      edit known = shortest.get_or_insert((transition, reported), sent)
      if sent.size < known.size { known = sent }
      reported
    })

    if world.record(id).verdict() is :passed { to_retest.clear() }
    for (transition, _), sent in shortest {
      events = sent.join(" ")
      if flow.required.has(transition) and not to_retest.any(it => it.0 == events) {
        to_retest.push((events, id))
      }
    }
  }

  expect world.retests(world.begin()) == to_retest.sorted_by(it => sending_key(it.0))
}

test "an attempt that began before wrong states were kept retests one failure for each" {
  var description = optional_disputes()
  description.scenarios = [scenario("short", "refund"), scenario("long", "deny refund")]
  var world = World(description)
  id = world.begin()
  _ = world.play(id, 1, _ => "error")
  world.state.wrong_states.clear()
  _ = world.play(id, 2, sent => if sent.size == 1 { "created" } else { "error" })
  expect world.retests(world.begin()) == [("refund", id)]
}

test "an attempt keeps the scenarios that it started with, whenever staff add one" (
  tries: Tries,
  pause: Position,
  old_count: u8,
) {
  (description, staff) =
    (optional_disputes(), saved_state.fake_tx("sam", Moment.epoch(), access.Role.staff.rank))
  var world = World(description), added = List<Text>(), taken_up = List<List<Text>>()
  for number, one in tries {
    is_old = number < old_count % 3
    id = if is_old { world.begin_as_of_old() } else { world.begin() }
    taken_up.push(if is_old { [] } else { added })

    // One is added part of the way through the attempt, and one as the shop leaves it.
    var count = 0
    for limit in [pause, one.limit else 5000] {
      _ = world.play(id, limit, sent => {
        count += 1
        if one.slips.any(it => it == count - 1) {
          "lost"
        } else {
          described_state(description, sent)
        }
      })

      (before, name) = (world.record(id), "{added.size}")
      world.state.add_scenario(staff, "flow", scenario(name, "refund settle"))
      added.push(name)
      expect world.record(id).waiting_notice() == before.waiting_notice()
      expect world.record(id).verdict() == before.verdict()
    }

    attempt = world.record(id).saved.attempt
    expect attempt.order is not none
      or attempt.outcomes.size == world.retests(id).size + taken_up[number].size
    expect world.attempt_ids.map(it => world.scenario_names(it)) == taken_up
    expect world.attempt_ids.map(it => world.record(it).newer_scenarios())
      == taken_up.map(it => added.size - it.size)
  }
}
