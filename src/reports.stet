// The routes that list and show reports, and that add, replace and delete drafts. All designers
// share them. The other routes for reports are in report_totals.stet and filing.stet.
import error
import server/http { Created, Reply, Request, Response }
import server/verbs { Verbs }
import ./access { Designer }
import ./ledger { Draft, Report }
import ./paging { PageReply, Paging }
import ./report_replies { Heading, ReportReply, heading_of, report_reply }
import ./state { database }
import ./writes { write_dropping_long_reply, write_keeping_id }

pub fn add_routes(edit router: http.Router<Text>) {
  router.read("GET /reports", list)
  router.read("GET /reports/:id", show)

  // The longest draft is about 0.6 MB, before it's indented.
  router.with(http.Options { max_body: 2 << 20 }, group => {
    group.write("POST /reports", create)
    group.write("PUT /reports/:id", update)
  })

  router.write("DELETE /reports/:id", delete)
}

fn list(designer: Designer, request: Request, paging: Paging) -> PageReply<Heading> {
  database.read(request, state => {
    page = state.ledger.list(designer, paging, heading_of)
    PageReply { items: page.items, next: page.next }
  })
}

pub fn show(designer: Designer, request: Request, id: Str) -> ReportReply {
  database.read(request, state => report_reply(id, error.found(state.ledger.find(designer, id))))
}

fn create(designer: Designer, request: Request, draft: Draft) -> Response {
  write_keeping_id(
    request,
    designer,
    (state, tx) => {
      id = tx.new_id()
      state.ledger.add(tx, state.designs, state.catalog, id, draft)
      id
    },
    id => Created(report_reply(id, Report { contents: draft })).respond(),
  )
}

fn update(designer: Designer, request: Request, id: Str, draft: Draft) -> Response {
  write_keeping_id(
    request,
    designer,
    (state, tx) => {
      state.ledger.replace(tx, state.designs, state.catalog, id, draft)
      id
    },
    _ => http.json_of(200, report_reply(id, Report { contents: draft })),
  )
}

fn delete(designer: Designer, request: Request, id: Str) -> Response {
  write_dropping_long_reply(request, designer, (state, _) => {
    state.ledger.remove(id)
    http.empty(204)
  })
}
