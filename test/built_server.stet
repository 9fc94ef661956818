// What the scripts share. It needs the program's path in PROGRAM, a free port in PORT and its
// address in URL.
import exec
import json { Json }
import settings
import web

data Login is Json { name: Text, password: Text }
data Session is Json { token: Text }

pub data Created is Json { id: Text }
pub data Notice { id: Text, order: Text, event: Text }
pub data Fetched is Json { notice: Notice?, verdict: Text }
pub data Answer is Json { notice: Text, state: Text }
pub data Judgment is Json { correct: Bool }
pub data Sequence { kind: Text, events: List<Text>, attempt: Text? }
pub data Sequences is Json { items: List<Sequence> }

// Starts the server, and waits until it says that it's ready.
pub fn start() -> exec.Child {
  program = settings.program("PROGRAM") else panic("PROGRAM isn't set")
  options = exec.Start {
    output: :pipe,
    settings: [
      exec.EnvVar { name: "ADMIN_NAME", value: "root" },
      exec.EnvVar { name: "ADMIN_PASSWORD", value: "root password" },
    ],
    overrides: exec.any_environment(),
  }

  :started(server) = exec.start(program, options) else panic("the server didn't start")
  if Exec.stream(server, :output)?.next() is none { panic("the server didn't start") }
  server
}

pub fn log_in(name: Str) -> web.Client {
  url = settings.url("URL") else panic("URL isn't set")
  var api = web.Client { site: web.site(url) }
  login = Login { name, password: "{name} password" }
  token = api.post_json<Session>("/login", json.encode(login)).token
  api.auth = web.bearer_from_secret(copy token, url)
  api
}
