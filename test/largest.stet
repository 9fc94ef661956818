// Takes the built server through a whole attempt at the largest flow that it allows, and kills it
// on the way. It needs the program's path in PROGRAM, a free port in PORT and its address in URL.
import exec
import json { Json }
import settings
import web

const size = 50

data Login is Json { name: Text, password: Text }
data Session is Json { token: Text }
data Line { from: Text, event: Text, to: Text }

data Description is Json {
  name: Text,
  states: List<Text>,
  events: List<Text>,
  initial: Text,
  transitions: List<Line>,
}

data Created is Json { id: Text }
data Notice { id: Text, order: Text, event: Text }
data Fetched is Json { notice: Notice?, verdict: Text }
data Answer is Json { notice: Text, state: Text }
data Judgment is Json { correct: Bool }
data Tally { correct: Int, wrong: Int, untested: Int }
data Summary is Json { verdict: Text, required: Tally }
data Failure { events: List<Text> }
data Failures is Json { items: List<Failure> }

// States and events share these names, which are as long as a name can be.
fn name(number: Int) -> Text { number.zero_pad(64) }

// The states form a chain, and only the event with a state's own number moves an order on.
fn next_state(state: Int, event: Str) -> Int {
  if event == name(state) and state < size - 1 { state + 1 } else { state }
}

fn chain() -> Description {
  names = List.filled_by(size, number => name(number))
  var transitions = List<Line>()
  for state in 0..size {
    for event in names {
      transitions.push(Line { from: name(state), event, to: name(next_state(state, event)) })
    }
  }

  Description { name: name(0), states: names, events: names, initial: name(0), transitions }
}

// Starts the server, and waits until it says that it's ready.
fn start() -> exec.Child {
  program = settings.program("PROGRAM") else panic("PROGRAM isn't set")
  options = exec.Start {
    output: :pipe,
    settings: [
      exec.EnvVar { name: "ADMIN_NAME", value: "root" },
      exec.EnvVar { name: "ADMIN_PASSWORD", value: "a long password" },
    ],
    overrides: exec.any_environment(),
  }

  :started(server) = exec.start(program, options) else panic("the server didn't start")
  if Exec.stream(server, :output)?.next() is none { panic("the server didn't start") }
  server
}

// Answers as a shop that's right except when the first event is repeated in the last state.
fn play(api: web.Client, attempt: Str) {
  var orders = Map<Text, Int>()
  while api.get_json<Fetched>("/attempts/{attempt}/notice").notice is some(notice) {
    state = next_state(orders.get(notice.order) else 0, notice.event)
    orders[notice.order] = state
    slips = state == size - 1 and notice.event == name(0)
    answer = Answer { notice: notice.id, state: name(if slips { 1 } else { state }) }
    judgment = api.post_json<Judgment>("/attempts/{attempt}/answers", json.encode(answer))
    if judgment.correct == slips { panic("an answer was misjudged") }
  }
}

fn check_reports(api: web.Client, attempt: Str) {
  required = Tally { correct: size * size - 1, wrong: 1, untested: 0 }
  if api.get_json<Summary>("/attempts/{attempt}") != (Summary { verdict: "failed", required }) {
    panic("the summary is wrong")
  }

  shortest = Failure { events: List.filled_by(size, number => name(number % (size - 1))) }
  if api.get_json<Failures>("/attempts/{attempt}/failures").items != [shortest] {
    panic("the failure wasn't shortened")
  }
}

fn main() {
  url = settings.url("URL") else panic("URL isn't set")
  admin = Login { name: "root", password: "a long password" }
  var api = web.Client { site: web.site(url) }, server = start()
  token = api.post_json<Session>("/login", json.encode(admin)).token
  api.auth = web.bearer_from_secret(copy token, url)
  flow = api.post_json<Created>("/flows", json.encode(chain())).id
  attempt = api.post_json<Created>("/flows/{flow}/attempts", `{}`).id

  waiting = api.get_json<Fetched>("/attempts/{attempt}/notice")
  _ = exec.stop(server, :kill, 0s)
  server = start()
  if api.get_json<Fetched>("/attempts/{attempt}/notice") != waiting { panic("the notice changed") }

  play(api, attempt)
  check_reports(api, attempt)
  if exec.stop(server, :term, 10s) is not :exited(0) { panic("the server didn't stop cleanly") }
}
