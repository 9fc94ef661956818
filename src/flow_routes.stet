// The routes by which staff publish flows and add scenarios, and everyone who is signed in reads
// them.
import error
import json { Json }
import server/http { Created, Reply, Request, Response, SignedIn, Staff }
import server/verbs { Verbs }
import ./description { Description, WrittenScenario, describe }
import ./paging { Page, Wanted }
import ./state { State, database }

pub fn add_routes(edit router: http.Router<Text>) {
  router.read("GET /flows", list)
  router.read("GET /flows/:id", show)
  router.write("POST /flows/:id/scenarios", add_scenario)

  // The largest flow takes about 1 MB, or 2.6 MB if its names aren't ASCII and are sent as escapes.
  router.with(http.Options { max_body: 3 << 20 }, group => group.write("POST /flows", publish))
}

data FlowSummary is Json { id: Text, name: Text }

fn publish(caller: Staff<Text>, request: Request, description: Description) -> Response {
  claim before State.add_flow(_, _, saved) {
    any Description.to_flow(written) returned made {
      written == description and identical(saved, made)
    }
  }

  flow = description.to_flow()
  database.write(request, caller, (state, tx) => {
    id = state.add_flow(edit tx, flow)
    Created(FlowSummary { id, name: flow.name }).respond()
  })
}

fn add_scenario(
  caller: Staff<Text>,
  request: Request,
  id: Str,
  body: http.Later<WrittenScenario>,
) -> Response {
  database.write(request, caller, (state, tx) => {
    // The reply is the scenario that was added to the path's flow.
    claim if succeeds {
      any State.add_scenario(_, _, flow_id, added) returned _ {
        flow_id == id and identical(result, Created(added).respond())
      }
    }

    // An unknown flow gets 404 even if the scenario breaks its limits.
    if not state.flows.has(id) { fail error.not_found() }
    written = body.read()
    state.add_scenario(tx, id, written)
    Created(written).respond()
  })
}

fn list(_: SignedIn<Text>, request: Request, wanted: Wanted) -> Page<FlowSummary> {
  database.read(request, state => {
    page = state.flows.all()
      .reversed()
      .page(wanted.from, wanted.limit, (id, flow) => FlowSummary { id, name: flow.name })
    Page { items: page.items, next: page.next }
  })
}

fn show(_: SignedIn<Text>, request: Request, id: Str) -> Description {
  database.read(request, state => describe(error.found(state.flows.get(id))))
}
