// Starts the built server on before_retests/, which the program of saved/0003 wrote. That release
// had no scenarios and no retests. At `ten_states` of src/samples.tests, Ann had failed on "settled
// pending", and then started again.
import json { Json }
import ./built_server { Sequence, begin, check_waiting, log_in, sequences_of, start_on, stop }

const old_files = embed "before_retests/"
const flow = "0664897ec1d7d0edc9c1cdc390f5de1e"
const first = "0664897ec1dbb841169846e998ae579e"
const second = "0664897ec34700891ac89cac01b57474"

data Description is Json { scenarios: List<json.RawJson> }

fn main() {
  server = start_on(old_files)
  ann = log_in("ann")
  if not ann.get_json<Description>("/flows/{flow}").scenarios.is_empty() {
    panic("the flow gained scenarios")
  }

  _ = check_waiting(ann, second, 1, "refund_started")
  if not sequences_of(ann, second).is_empty() { panic("an old attempt gained sequences") }

  third = begin(ann, flow)
  retest = Sequence { kind: "retest", events: ["settled", "pending"], attempt: first }
  if sequences_of(ann, third) != [retest] { panic("the old failure isn't retested") }
  if not sequences_of(ann, second).is_empty() {
    panic("an old attempt gained a later one's retest")
  }

  scenario = `{"name":"late","events":["expired"]}`
  _ = log_in("root").post_json<json.RawJson>("/flows/{flow}/scenarios", scenario)
  if not sequences_of(ann, second).is_empty() or sequences_of(ann, third) != [retest] {
    panic("an earlier attempt gained an added scenario")
  }

  fourth = begin(ann, flow)
  added = Sequence { kind: "scenario", events: ["expired"], attempt: none }
  if sequences_of(ann, fourth) != [retest, added] { panic("an old flow's new scenario isn't sent") }

  stop(server)
}
