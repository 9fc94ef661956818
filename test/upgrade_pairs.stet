// Starts the built server on before_pairs/, which the program of saved/0001 wrote. That was the
// first release, with no pairs and no admission. At `decline_loop` of src/samples.tests, Ann had
// passed, and Bo had answered six notices.
import json { Json }
import web
import ./built_server { Report, check_waiting, fetch, log_in, play, start_on, stop }

const old_files = embed "before_pairs/"
const flow = "066488ddb69808bd07564036d28223e6"
const anns_attempt = "066488ddb6de583b3b59330081e98c63"
const bos_attempt = "066488ddb75f40f8831b445bedb25817"

data Line { from: Text, event: Text, to: Text }
data Description is Json { transitions: List<Line> }
data Shop { id: Text }
data Summary is Json { shop: Shop }

fn finish_old_attempt(bo: web.Client) {
  lines = bo.get_json<Description>("/flows/{flow}").transitions
  var orders = Map<Text, Text>()
  orders[check_waiting(bo, bos_attempt, 7, "refund")] = "pending"
  verdict = play(bo, bos_attempt, notice => {
    from = copy orders.get_or_insert(notice.order, "created")
    line = lines.first_where(it => it.from == from and it.event == notice.event)
      else panic("every transition is listed")
    orders[notice.order] = line.to
    Report { state: line.to, is_correct: true }
  })

  if verdict != "passed" { panic("the running attempt didn't pass") }
}

fn start_once_admitted(shop: web.Client, old_attempt: Str, root: web.Client) {
  if status_of_start(shop) != 403 { panic("a shop was admitted by the upgrade") }
  id = shop.get_json<Summary>("/attempts/{old_attempt}").shop.id
  admit = web.Request { method: "PUT", body: :json(`{"admitted":true}`) }
  _ = root.request("/members/{id}/admission", admit)
  if status_of_start(shop) != 201 { panic("an admitted shop was refused") }
}

fn status_of_start(shop: web.Client) -> u16? {
  shop.send("/flows/{flow}/attempts", web.Request { method: "POST", body: :json(`{}`) }).status()
}

fn main() {
  server = start_on(old_files)
  (ann, bo) = (log_in("ann"), log_in("bo"))

  if fetch(ann, anns_attempt).verdict != "passed" { panic("the pass was lost") }
  finish_old_attempt(bo)

  root = log_in("root")
  start_once_admitted(ann, anns_attempt, root)
  start_once_admitted(bo, bos_attempt, root)
  stop(server)
}
