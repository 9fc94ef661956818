import ./plays { failure_lines, names, play_decline_loop }
import ./samples { decline_loop_flow, events_named }
import ./shops { Bug }

// ## The replays that are proposed

// Every replay that's proposed, if the shop gets them all right.
fn replays(edit shortener: Shortener) -> List<Text> {
  flow = decline_loop_flow()
  var proposed = List<Text>()
  while shortener.next_replay(flow) is some(replay) {
    proposed.push(replay.map(it => "{flow.event_name(it)}").join(" "))
  }

  proposed
}

fn fail_on(edit shortener: Shortener, names: Str) {
  shortener.add_failure(decline_loop_flow(), events_named(decline_loop_flow(), names))
}

test "the shortest replays come first, and each ends on the transition that failed" {
  var shortener = Shortener()
  fail_on(edit shortener, "settle dispute authorize dispute refund")
  expect replays(edit shortener) == [
    "authorize dispute refund",
    "dispute authorize dispute refund",
    "settle authorize dispute refund",
    "settle dispute authorize refund",
  ]
}

test "two cuts that leave the same events are replayed once" {
  var shortener = Shortener()
  fail_on(edit shortener, "authorize settle settle refund")
  expect replays(edit shortener) == ["authorize settle refund"]
}

test "a loop through other states is removed whole" {
  var shortener = Shortener()
  fail_on(edit shortener, "authorize decline refund")
  expect replays(edit shortener) == ["refund", "decline refund"]
}

test "a failure of one event has no replays, and nor has a longer one on the same transition" {
  var shortener = Shortener()
  fail_on(edit shortener, "refund")
  expect replays(edit shortener).is_empty()
  fail_on(edit shortener, "settle refund")
  expect replays(edit shortener).is_empty()
}

// ## In a whole attempt

fn shortest_failures(bug: Bug, seed: u64) -> List<Text> {
  failure_lines(decline_loop_flow(), play_decline_loop(bug, seed))
}

test "a failure is shortened to the events that it needs" (seed: u64) {
  expect shortest_failures(:refunds_early, seed) == ["authorize refund"]
  expect shortest_failures(:ignores_disputes, seed) == ["authorize settle dispute"]
}

test "a notice that should have done nothing is kept if the failure needs it" (seed: u64) {
  expect shortest_failures(:declines_stick, seed) == ["decline authorize"]
}

test "a repeat that's booked twice is caught, though the shop answers the repeat correctly" (
  seed: u64,
) {
  expect shortest_failures(:books_repeats, seed) == ["authorize settle settle refund"]
}
