// The routes for reports of a period's shipments, which all designers share.
import error
import format { Flat }
import json { Json }
import time { Date }
import server/http { Created, Reply, Request, Response }
import server/verbs { Verbs }
import ./access { Designer }
import ./bills { Scope }
import ./ledger { Draft, Pins, Report, Shipments }
import ./paging { PageReply, Paging }
import ./state { State, database }
import ./summaries { Summary }

pub fn add_routes(edit router: http.Router<Text>) {
  router.read("GET /reports", list)
  router.read("GET /reports/:id", show)

  // The longest draft is about 0.6 MB, before it's indented.
  router.with(http.Options { max_body: 2 << 20 }, group => {
    group.write("POST /reports", create)
    group.write("PUT /reports/:id", update)
  })

  router.write("DELETE /reports/:id", delete)
  router.with(summaries.limits, group => group.read("GET /reports/:id/totals", show_totals))

  // The largest report takes over a second to total, which is more than a change usually gets.
  // Other writes wait for it, so it has to end within their 30 s. A `time_limit` lets reads go on.
  filing_limits = http.Options { ..summaries.limits, cpu: 20s, time_limit: 30s }
  router.with(filing_limits, group => group.write("POST /reports/:id/file", file))
}

type Status = draft | filed

// What the list shows of a report.
data Heading {
  id: Text,
  name: Text,
  first_day: Date,
  last_day: Date,
  status: Status,
  filed_at: Moment?,
  filed_by: Text?,
}

Heading is Json { writes_null = true }

fn heading_of(id: Str, report: Report) -> Heading {
  Heading {
    id,
    name: report.contents.name,
    first_day: report.contents.first_day,
    last_day: report.contents.last_day,
    status: if report.filing is none { :draft } else { :filed },
    filed_at: report.filing?.at,
    filed_by: report.filing?.by,
  }
}

data ReportReply is Json { heading: Flat<Heading>, shipments: Shipments, pins: Pins }

fn report_reply(id: Str, report: Report) -> ReportReply {
  Draft { shipments, pins, .. } = report.contents
  ReportReply { heading: Flat(heading_of(id, report)), shipments, pins }
}

fn list(designer: Designer, request: Request, paging: Paging) -> PageReply<Heading> {
  database.read(request, state => {
    page = state.ledger.list(designer, paging)
    PageReply { items: page.items.map(((id, row)) => heading_of(id, row)), next: page.next }
  })
}

fn show(designer: Designer, request: Request, id: Str) -> ReportReply {
  database.read(request, state => report_reply(id, error.found(state.ledger.find(designer, id))))
}

fn create(designer: Designer, request: Request, draft: Draft) -> Response {
  database.write(request, designer, (state, tx) => {
    id = tx.new_id()
    state.ledger.add(tx, state.designs, state.catalog, id, draft)
    Created(report_reply(id, Report { contents: draft })).respond()
  })
}

fn update(designer: Designer, request: Request, id: Str, draft: Draft) -> Response {
  database.write(request, designer, (state, tx) => {
    state.ledger.replace(tx, state.designs, state.catalog, id, draft)
    http.json_of(200, report_reply(id, Report { contents: draft }))
  })
}

fn delete(designer: Designer, request: Request, id: Str) -> Response {
  database.write(request, designer, (state, _) => {
    state.ledger.remove(id)
    http.empty(204)
  })
}

data TotalsReply is Json { heading: Flat<Heading>, summary: Flat<Summary> }

fn totals_today(state: State, designer: Designer, draft: Draft) -> Summary {
  summaries.summary_of(bills.bill_of(state, designer, Scope.of_draft(draft)), by_level: true)
}

fn totals_reply(state: State, designer: Designer, id: Str) -> TotalsReply {
  report = error.found(state.ledger.find(designer, id))
  summary = if report.filing is none {
    totals_today(state, designer, report.contents)
  } else {
    filed = state.ledger.filed_totals(designer, id) else panic("a filed report has its totals")
    copy filed.value
  }

  TotalsReply { heading: Flat(heading_of(id, report)), summary: Flat(summary) }
}

fn show_totals(designer: Designer, request: Request, id: Str) -> Response {
  database.read(request, state => http.json_of(200, totals_reply(state, designer, id)))
}

// The totals are worked out in the change that saves them, so no edit can come between the two.
fn file(designer: Designer, request: Request, id: Str) -> Response {
  database.write(request, designer, (state, tx) => {
    totals = totals_today(state, designer, state.ledger.find_draft(designer, id))
    http.json_of(200, report_reply(id, state.ledger.file(tx, id, Frozen.of(totals))))
  })
}
