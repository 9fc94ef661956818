// The routes that report on attempts. A reviewer sees every shop's, and a developer only their own.
import error
import server/http { Request, SignedIn }
import server/verbs { Verbs }
import ./access
import ./paging { Page, Wanted }
import ./records { Record }
import ./reports { CoverageReport, FailureReport, SequenceReport, Summary }
import ./state { database }

pub fn add_routes(edit router: http.Router<Text>) {
  router.read("GET /flows/:id/shops", list_shops)
  router.read("GET /flows/:id/shops/:shop_id/attempts", list_attempts)
  router.read("GET /attempts/:id", show)
  router.read("GET /attempts/:id/coverage", show_coverage)
  router.read("GET /attempts/:id/failures", list_failures)
  router.read("GET /attempts/:id/sequences", list_sequences)
}

// Each shop's current attempt at a flow.
fn list_shops(caller: SignedIn<Text>, request: Request, id: Str, wanted: Wanted) -> Page<Summary> {
  page = database.read(request, state => {
    viewer = access.viewer_for(caller)
    if not state.flows.has(id) { fail error.not_found() }
    var rows = state.current.all().under(id)
    if viewer.only_shop() is some(shop_id) {
      rows = rows.from((id, shop_id)).through((id, shop_id))
    }

    rows.page(wanted.from, wanted.limit, (_, attempt_id) => records.find(state, viewer, attempt_id))
  })

  Page { items: page.items.map(summarize), next: page.next }
}

// All of one shop's attempts at a flow, newest first, so that starting again hides nothing.
fn list_attempts(
  caller: SignedIn<Text>,
  request: Request,
  id: Str,
  shop_id: Str,
  wanted: Wanted,
) -> Page<Summary> {
  page = database.read(request, state => {
    viewer = access.viewer_for(caller)
    if not state.flows.has(id) or not viewer.sees_shop(shop_id) { fail error.not_found() }
    rows = state.attempts.all_with_key(it => it.flow_and_shop, (id, shop_id)).reversed()
    rows.page(wanted.from, wanted.limit, (attempt_id, _) => records.find(state, viewer, attempt_id))
  })

  Page { items: page.items.map(summarize), next: page.next }
}

fn show(caller: SignedIn<Text>, request: Request, id: Str) -> Summary {
  claim if succeeds {
    any records.find(_, _, asked) returned record {
      asked == id and result.verdict == record.verdict()
    }
  }

  summarize(database.read(request, state => records.find(state, access.viewer_for(caller), id)))
}

fn summarize(record: Record) -> Summary {
  shop = database.members().get(record.shop_id) else panic("accounts are never removed")
  reports.summary(record, shop.name)
}

fn show_coverage(caller: SignedIn<Text>, request: Request, id: Str) -> CoverageReport {
  database.read(request, state => {
    reports.coverage_report(records.find(state, access.viewer_for(caller), id))
  })
}

// The shortest come first.
fn list_failures(
  caller: SignedIn<Text>,
  request: Request,
  id: Str,
  wanted: Wanted,
) -> Page<FailureReport> {
  database.read(request, state => {
    viewer = access.viewer_for(caller)
    record = records.find(state, viewer, id)
    rows = state.failures.all_by(it => it.attempt_and_size).under(id)
    page = rows.page(wanted.from, wanted.limit, (_, stored) => {
      reports.failure_report(record, try viewer.open(stored))
    })

    Page { items: page.items, next: page.next }
  })
}

// In the order of sending.
fn list_sequences(
  caller: SignedIn<Text>,
  request: Request,
  id: Str,
  wanted: Wanted,
) -> Page<SequenceReport> {
  database.read(request, state => {
    viewer = access.viewer_for(caller)
    record = records.find(state, viewer, id)
    listed = record.listed(state, viewer)
    wanted.page_of(listed.size, index => reports.sequence_report(record, listed, index))
  })
}
