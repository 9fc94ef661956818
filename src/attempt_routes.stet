// The routes by which a shop starts an attempt, fetches its notices and answers them.
import json { Json }
import server/http { Created, Reply, Request, Response, SignedIn }
import server/verbs { Verbs }
import ./access
import ./attempt { Verdict }
import ./records { Answer, Notice }
import ./state { database }

pub fn add_routes(edit router: http.Router<Text>) {
  router.write("POST /flows/:id/attempts", start)
  router.read("GET /attempts/:id/notice", fetch)
  router.write("POST /attempts/:id/answers", take_answer)
}

data Started is Json { id: Text }

fn start(caller: SignedIn<Text>, request: Request, id: Str) -> Response {
  seed = Random.bytes(8).load_le64(0)
  database.write(request, caller, (state, tx) => {
    Created(Started { id: records.start(edit state, edit tx, id, seed) }).respond()
  })
}

data Fetched { notice: Notice?, verdict: Verdict }
Fetched is Json { writes_null = true }

fn fetch(caller: SignedIn<Text>, request: Request, id: Str) -> Fetched {
  claim if succeeds {
    any records.find(_, _, asked) returned record {
      asked == id
        and result.notice == record.waiting_notice()
        and result.verdict == record.verdict()
    }
  }

  database.read(request, state => {
    record = records.find(state, access.viewer_for(caller), id)
    Fetched { notice: record.waiting_notice(), verdict: record.verdict() }
  })
}

fn take_answer(caller: SignedIn<Text>, request: Request, id: Str, answer: Answer) -> Response {
  database.write(request, caller, (state, tx) => {
    // The request's answer is taken once, and the reply is its judgment.
    claim before records.take_answer(_, _, attempt_id, given) {
      attempt_id == id and given == answer and not records.take_answer called
    }

    claim if succeeds {
      any records.take_answer(_, _, _, _) returned judgment {
        identical(result, http.json_of(200, judgment))
      }
    }

    http.json_of(200, records.take_answer(edit state, tx, id, answer))
  })
}
