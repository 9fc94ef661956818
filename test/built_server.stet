// What the scripts share. It needs the program's path in PROGRAM, a free port in PORT and its
// address in URL.
import exec
import gzip
import io
import json { Json }
import settings
import web

data Login is Json { name: Text, password: Text }
data Session is Json { token: Text }
data Created is Json { id: Text }
data Answer is Json { notice: Text, state: Text }
data Judgment is Json { correct: Bool }
data Sequences is Json { items: List<Sequence> }

pub data Notice { id: Text, order: Text, event: Text }
pub data Fetched is Json { notice: Notice?, verdict: Text }
pub data Sequence { kind: Text, events: List<Text>, attempt: Text? }

// Starts the server, and waits until it says that it's ready.
pub fn start() -> exec.Child {
  program = settings.program("PROGRAM") else panic("PROGRAM isn't set")
  options = exec.Start {
    output: :pipe,
    settings: [
      exec.EnvVar { name: "ADMIN_NAME", value: "root" },
      exec.EnvVar { name: "ADMIN_PASSWORD", value: "root password" },
    ],
    overrides: exec.any_environment(),
  }

  :started(server) = exec.start(program, options) else panic("the server didn't start")
  if Exec.stream(server, :output)?.next() is none { panic("the server didn't start") }
  server
}

// Starts the server on the files that an older release saved. Some are kept gzipped.
pub fn start_on(old_files: [(Str, [u8])]) -> exec.Child {
  io.make_folders("data")
  for (name, contents) in old_files {
    unpacked = if name.ends_with(".gz") { gzip.decompress(contents) } else { copy contents }
    io.save("data/{name.trim_suffix(".gz")}", unpacked)
  }

  start()
}

pub fn stop(take server: exec.Child) {
  if exec.stop(server, :term, 10s) is not :exited(0) { panic("the server didn't stop cleanly") }
}

pub fn log_in(name: Str) -> web.Client {
  url = settings.url("URL") else panic("URL isn't set")
  var api = web.Client { site: web.site(url) }
  login = Login { name, password: "{name} password" }
  token = api.post_json<Session>("/login", json.encode(login)).token
  api.auth = web.bearer_from_secret(copy token, url)
  api
}

// Returns the id of the flow that's published.
pub fn publish(staff: web.Client, description: Str) -> Text {
  staff.post_json<Created>("/flows", description).id
}

// Starts an attempt, and returns its id.
pub fn begin(shop: web.Client, flow: Str) -> Text {
  shop.post_json<Created>("/flows/{flow}/attempts", `{}`).id
}

pub fn fetch(shop: web.Client, attempt: Str) -> Fetched {
  shop.get_json<Fetched>("/attempts/{attempt}/notice")
}

// Checks that this event is waiting, at this place in the attempt's first order. Returns that
// order's id.
pub fn check_waiting(shop: web.Client, attempt: Str, place: Int, event: Str) -> Text {
  waiting = Notice { id: "{attempt}-1-{place}", order: "{attempt}-1", event }
  if fetch(shop, attempt).notice != waiting { panic("the notice changed") }
  waiting.order
}

// A pretend shop's answer to a notice, and whether the service should call it correct.
pub data Report { state: Text, is_correct: Bool }

// Answers every notice, and returns the verdict.
pub fn play(shop: web.Client, attempt: Str, report: fn(Notice) -> Report) -> Text {
  loop {
    fetched = fetch(shop, attempt)
    notice = fetched.notice else return fetched.verdict
    Report { state, is_correct } = report(notice)
    answer = json.encode(Answer { notice: notice.id, state })
    if shop.post_json<Judgment>("/attempts/{attempt}/answers", answer).correct != is_correct {
      panic("an answer was misjudged")
    }
  }
}

pub fn sequences_of(shop: web.Client, attempt: Str) -> List<Sequence> {
  shop.get_json<Sequences>("/attempts/{attempt}/sequences?limit=200").items
}
