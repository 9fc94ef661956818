// The routes by which staff publish flows.
import json { Json }
import server/http { Created, Reply, Request, Response, Staff }
import server/verbs { Verbs }
import ./description { Description }
import ./state { database }

pub fn add_routes(edit router: http.Router<Text>) {
  // The largest flow takes about 600 KB if it lists every transition.
  router.with(http.Options { max_body: 2 << 20 }, group => group.write("POST /flows", publish))
}

data FlowSummary is Json { id: Text, name: Text }

fn publish(caller: Staff<Text>, request: Request, description: Description) -> Response {
  flow = description.to_flow()
  database.write(request, caller, (state, tx) => {
    id = tx.new_id()
    state.flows.insert(id, flow)
    Created(FlowSummary { id, name: flow.name }).respond()
  })
}
