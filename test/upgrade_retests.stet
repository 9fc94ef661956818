// Starts the built server on before_retests/, which the program of saved/0003 wrote. At the
// `ten_states` flow of src/samples.tests, Ann had failed on "settled pending", and then started
// again.
import exec
import gzip
import io
import json { Json }
import web
import ./built_server { Created, Fetched, Notice, Sequence, Sequences, log_in, start }

const old_files = embed "before_retests/"
const flow = "0664897ec1d7d0edc9c1cdc390f5de1e"
const first = "0664897ec1dbb841169846e998ae579e"
const second = "0664897ec34700891ac89cac01b57474"

data Description is Json { scenarios: List<json.RawJson> }

fn sequences_of(shop: web.Client, attempt: Str) -> List<Sequence> {
  shop.get_json<Sequences>("/attempts/{attempt}/sequences").items
}

fn main() {
  io.make_folders("data")
  for (name, packed) in old_files {
    io.save("data/{name.trim_suffix(".gz")}", gzip.decompress(packed))
  }

  server = start()
  ann = log_in("ann")
  if not ann.get_json<Description>("/flows/{flow}").scenarios.is_empty() {
    panic("the flow gained scenarios")
  }

  waiting = Notice { id: "{second}-1-1", order: "{second}-1", event: "refund_started" }
  if ann.get_json<Fetched>("/attempts/{second}/notice").notice != waiting {
    panic("the notice changed")
  }

  if not sequences_of(ann, second).is_empty() { panic("an old attempt gained sequences") }

  third = ann.post_json<Created>("/flows/{flow}/attempts", `{}`).id
  retest = Sequence { kind: "retest", events: ["settled", "pending"], attempt: first }
  if sequences_of(ann, third) != [retest] { panic("the old failure isn't retested") }
  if not sequences_of(ann, second).is_empty() {
    panic("an old attempt gained a later one's retest")
  }

  scenario = `{"name":"late","events":["expired"]}`
  _ = log_in("root").post_json<json.RawJson>("/flows/{flow}/scenarios", scenario)
  if not sequences_of(ann, second).is_empty() or sequences_of(ann, third) != [retest] {
    panic("an earlier attempt gained an added scenario")
  }

  fourth = ann.post_json<Created>("/flows/{flow}/attempts", `{}`).id
  added = Sequence { kind: "scenario", events: ["expired"], attempt: none }
  if sequences_of(ann, fourth) != [retest, added] { panic("an old flow's new scenario isn't sent") }

  if exec.stop(server, :term, 10s) is not :exited(0) { panic("the server didn't stop cleanly") }
}
