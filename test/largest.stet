// Takes the built server through a whole attempt at the largest flow that it allows, with the most
// scenarios, and kills it on the way.
import exec
import json { Json }
import web
import ./built_server {
  Report, Sequence, begin, fetch, log_in, play, publish, sequences_of, start, stop,
}

const size = 50

data Line { from: Text, event: Text, to: Text }
data Scenario is Json { name: Text, events: List<Text> }

data Description is Json {
  name: Text,
  states: List<Text>,
  events: List<Text>,
  initial: Text,
  transitions: List<Line>,
  scenarios: List<Scenario>,
}

data Tally { correct: Int, wrong: Int, untested: Int }
data Summary is Json { verdict: Text, required: Tally, sequences: Tally }
data Failure { events: List<Text> }
data Failures is Json { items: List<Failure> }

// States and events share these names, which are as long as a name can be.
fn name(number: Int) -> Text { number.zero_pad(64) }

// The states form a chain, and only the event with a state's own number moves an order on.
fn next_state(state: Int, event: Str) -> Int {
  if event == name(state) and state < size - 1 { state + 1 } else { state }
}

fn chain() -> Description {
  names = List.filled_by(size, number => name(number))
  var transitions = List<Line>()
  for state in 0..size {
    for event in names {
      transitions.push(Line { from: name(state), event, to: name(next_state(state, event)) })
    }
  }

  scenarios = List.filled_by(99, number => Scenario { name: name(number), events: names })
  Description {
    name: name(0),
    states: names,
    events: names,
    initial: name(0),
    transitions,
    scenarios,
  }
}

// Answers as a shop that's right except when the first event is repeated in the last state.
fn play_with_one_bug(api: web.Client, attempt: Str) {
  var orders = Map<Text, Int>()
  _ = play(api, attempt, notice => {
    state = next_state(orders.get(notice.order) else 0, notice.event)
    orders[notice.order] = state
    slips = state == size - 1 and notice.event == name(0)
    Report { state: name(if slips { 1 } else { state }), is_correct: not slips }
  })
}

fn check_reports(api: web.Client, flow: Str, attempt: Str) {
  required = Tally { correct: size * size - 1, wrong: 1, untested: 0 }
  sequences = Tally { correct: 100, wrong: 0, untested: 0 }
  if api.get_json<Summary>("/attempts/{attempt}")
      != (Summary { verdict: "failed", required, sequences }) {
    panic("the summary is wrong")
  }

  shortest = Failure { events: List.filled_by(size, number => name(number % (size - 1))) }
  if api.get_json<Failures>("/attempts/{attempt}/failures").items != [shortest] {
    panic("the failure wasn't shortened")
  }

  listed = sequences_of(api, begin(api, flow))
  retest = Sequence { kind: "retest", events: shortest.events, attempt }
  if listed.size != 101 or listed[0] != retest { panic("the failure isn't retested") }
}

fn main() {
  var server = start()
  api = log_in("root")
  flow = publish(api, json.encode(chain()))
  last = Scenario { name: name(99), events: List.filled_by(size, number => name(number)) }
  if api.post_json<Scenario>("/flows/{flow}/scenarios", json.encode(last)) != last {
    panic("the last scenario wasn't added")
  }

  attempt = begin(api, flow)

  waiting = fetch(api, attempt)
  _ = exec.stop(server, :kill, 0s)
  server = start()
  if fetch(api, attempt) != waiting { panic("the notice changed") }

  play_with_one_bug(api, attempt)
  check_reports(api, flow, attempt)
  stop(server)
}
