// Starts the built server on old_data/, which the program of saved/0001 wrote. At the sample flow
// of src/samples.tests, Ann had passed, and Bo had answered six notices.
import exec
import io
import json { Json }
import web
import ./built_server { Answer, Fetched, Judgment, Notice, log_in, start }

const old_files = embed "old_data/"
const flow = "066488ddb69808bd07564036d28223e6"
const anns_attempt = "066488ddb6de583b3b59330081e98c63"
const bos_attempt = "066488ddb75f40f8831b445bedb25817"

data Line { from: Text, event: Text, to: Text }
data Description is Json { transitions: List<Line> }
data Shop { id: Text }
data Summary is Json { shop: Shop }

fn fetch(shop: web.Client, attempt: Str) -> Fetched {
  shop.get_json<Fetched>("/attempts/{attempt}/notice")
}

fn finish_old_attempt(bo: web.Client) {
  waiting = Notice { id: "{bos_attempt}-1-7", order: "{bos_attempt}-1", event: "refund" }
  if fetch(bo, bos_attempt).notice != waiting { panic("the notice changed") }

  lines = bo.get_json<Description>("/flows/{flow}").transitions
  var orders = Map<Text, Text>()
  orders[waiting.order] = "pending"
  while fetch(bo, bos_attempt).notice is some(notice) {
    from = copy orders.get_or_insert(notice.order, "created")
    line = lines.first_where(it => it.from == from and it.event == notice.event)
      else panic("every transition is listed")
    orders[notice.order] = line.to
    answer = Answer { notice: notice.id, state: line.to }
    _ = bo.post_json<Judgment>("/attempts/{bos_attempt}/answers", json.encode(answer))
  }

  if fetch(bo, bos_attempt).verdict != "passed" { panic("the running attempt didn't pass") }
}

fn start_once_admitted(shop: web.Client, old_attempt: Str, root: web.Client) {
  if status_of_start(shop) != 403 { panic("a shop was admitted by the upgrade") }
  id = shop.get_json<Summary>("/attempts/{old_attempt}").shop.id
  admit = web.Request { method: "PUT", body: :json(`{"admitted":true}`) }
  _ = root.request("/members/{id}/admission", admit)
  if status_of_start(shop) != 201 { panic("an admitted shop was refused") }
}

fn status_of_start(shop: web.Client) -> u16? {
  shop.send("/flows/{flow}/attempts", web.Request { method: "POST", body: :json(`{}`) }).status()
}

fn main() {
  io.make_folders("data")
  for (name, contents) in old_files { io.save("data/{name}", contents) }
  server = start()
  (ann, bo) = (log_in("ann"), log_in("bo"))

  if fetch(ann, anns_attempt).verdict != "passed" { panic("the pass was lost") }
  finish_old_attempt(bo)

  root = log_in("root")
  start_once_admitted(ann, anns_attempt, root)
  start_once_admitted(bo, bos_attempt, root)
  if exec.stop(server, :term, 10s) is not :exited(0) { panic("the server didn't stop cleanly") }
}
