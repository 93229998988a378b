// The routes for reports of a period's shipments, which all designers share.
import codec
import error
import format { Flat }
import json { Json }
import sha256
import time { Date }
import server/http { Created, Reply, Request, Response }
import server/saved_state { Tx }
import server/verbs { Verbs }
import ./access { Designer }
import ./bills { Scope }
import ./designs { Level }
import ./ledger { Draft, Pins, Report }
import ./paging { PageReply, Paging }
import ./state { State, database }
import ./summaries { Summary }
import ./totals { Bill }
import ./writes { write_dropping_long_reply, write_keeping_id, write_remaking_long_reply }

pub fn add_routes(edit router: http.Router<Text>) {
  router.read("GET /reports", list)
  router.read("GET /reports/:id", show)

  // The longest draft is about 0.6 MB, before it's indented.
  router.with(http.Options { max_body: 2 << 20 }, group => {
    group.write("POST /reports", create)
    group.write("PUT /reports/:id", update)
  })

  router.write("DELETE /reports/:id", delete)
  router.with(summaries.limits, group => group.read("GET /reports/:id/totals", show_totals))

  // The largest report takes over a second to total, which is more than a change usually gets.
  // Other writes wait for it, so it has to end within their 30 s. A `time_limit` lets reads go on.
  filing_limits = http.Options { ..summaries.limits, cpu: 20s, time_limit: 30s }
  router.with(filing_limits, group => group.write("POST /reports/:id/file", file))
}

type Status = draft | filed

// What the list shows of a report.
data Heading {
  id: Text,
  name: Text,
  first_day: Date,
  last_day: Date,
  status: Status,
  filed_at: Moment?,
  filed_by: Text?,
}

Heading is Json { writes_null = true }

fn heading_of(id: Str, report: Report) -> Heading {
  Heading {
    id,
    name: report.contents.name,
    first_day: report.contents.first_day,
    last_day: report.contents.last_day,
    status: if report.filing is none { :draft } else { :filed },
    filed_at: report.filing?.at,
    filed_by: report.filing?.by,
  }
}

// A shipment that has no label is sent without `name` and `level`.
data ShipmentReply { id: Text, quantity: Int, name: Text?, level: Level? }

data ReportReply is Json { heading: Flat<Heading>, shipments: List<ShipmentReply>, pins: Pins }

fn report_reply(id: Str, report: Report) -> ReportReply {
  shipments = List.filled_by(report.contents.shipments.size, at => {
    line = report.contents.shipments[at]
    label = report.filing?.labels.get(at)
    ShipmentReply { id: line.id, quantity: line.quantity, name: label?.name, level: label?.level }
  })

  ReportReply { heading: Flat(heading_of(id, report)), shipments, pins: report.contents.pins }
}

fn list(designer: Designer, request: Request, paging: Paging) -> PageReply<Heading> {
  database.read(request, state => {
    page = state.ledger.list(designer, paging, heading_of)
    PageReply { items: page.items, next: page.next }
  })
}

fn show(designer: Designer, request: Request, id: Str) -> ReportReply {
  database.read(request, state => report_reply(id, error.found(state.ledger.find(designer, id))))
}

fn create(designer: Designer, request: Request, draft: Draft) -> Response {
  write_keeping_id(
    request,
    designer,
    (state, tx) => {
      id = tx.new_id()
      state.ledger.add(tx, state.designs, state.catalog, id, draft)
      id
    },
    id => Created(report_reply(id, Report { contents: draft })).respond(),
  )
}

fn update(designer: Designer, request: Request, id: Str, draft: Draft) -> Response {
  write_keeping_id(
    request,
    designer,
    (state, tx) => {
      state.ledger.replace(tx, state.designs, state.catalog, id, draft)
      id
    },
    _ => http.json_of(200, report_reply(id, Report { contents: draft })),
  )
}

fn delete(designer: Designer, request: Request, id: Str) -> Response {
  write_dropping_long_reply(request, designer, (state, _) => {
    state.ledger.remove(id)
    http.empty(204)
  })
}

// Only a draft's has a `fingerprint`.
data TotalsReply is Json { heading: Flat<Heading>, fingerprint: Text?, summary: Flat<Summary> }

// A hash of all that's shown of a draft and its totals. Those are in a fixed order, so it's the
// same after a restart.
fn fingerprint_of(id: Str, draft: Draft, summary: Summary) -> Text {
  var hash = sha256.Sha256()
  hash.add(id)
  hash.add(json.encode(draft))
  hash.add(json.encode(summary))
  codec.hex(hash.digest())
}

// Whether these are the exact totals of what the draft ships and pins, as the rows now stand.
spec fn are_totals_of(summary: Summary, state: State, draft: Draft) -> Bool {
  any scope: Scope {
    any bill: Bill {
      scope.is_of(draft) and bills.is_bill_for(bill, state, scope) and summary.is_of(bill, true)
    }
  }
}

fn totals_today(state: State, designer: Designer, draft: Draft) -> Summary {
  proved require if state.makes_sense() { draft.makes_sense(state.designs, state.catalog) }
  claim if state.makes_sense() { are_totals_of(result, state, draft) }

  // In terms of the stored rows alone, just the undeclared components that it ships are missing.
  claim result.complete == result.missing.is_empty()
  claim every supplier: Text {
    every code: Text {
      (any use in result.missing { use.supplier == supplier and use.code == code })
        == ((any line in draft.shipments { state.designs.uses_component(line.id, supplier, code) })
          and not state.catalog.is_declared(supplier, code))
    }
  }

  scope = Scope.of_draft(draft)
  bill = bills.bill_of(state, designer, scope)
  summary = summaries.summary_of(bill, by_level: true)
  proof summaries.missing_are_the_undeclared(summary, bill, true, state, scope)
  summary
}

fn totals_reply(state: State, designer: Designer, id: Str) -> TotalsReply {
  claim fails == (state.ledger.row(id) is none)
  claim if succeeds and state.ledger.row(id) is some(stored) {
    if stored.filing is not none {
      state.ledger.totals_row(id) is some(kept) and result.summary.value == kept.value
    } else {
      not state.makes_sense() or are_totals_of(result.summary.value, state, stored.contents)
    }
  }

  claim if succeeds and state.ledger.row(id) is some(stored) {
    if stored.filing is not none {
      result.fingerprint is none
    } else {
      result.fingerprint == fingerprint_of(id, stored.contents, result.summary.value)
    }
  }

  report = error.found(state.ledger.find(designer, id))
  summary = if report.filing is none {
    totals_today(state, designer, report.contents)
  } else {
    filed = state.ledger.filed_totals(designer, id) else panic("a filed report has its totals")
    copy filed.value
  }

  is_draft = report.filing is none
  fingerprint = if is_draft { some(fingerprint_of(id, report.contents, summary)) } else { none }
  TotalsReply { heading: Flat(heading_of(id, report)), fingerprint, summary: Flat(summary) }
}

fn show_totals(designer: Designer, request: Request, id: Str) -> Response {
  database.read(request, state => http.json_of(200, totals_reply(state, designer, id)))
}

spec fn ships_only_declared(draft: Draft, state: State) -> Bool {
  every supplier: Text {
    every code: Text {
      if (any line in draft.shipments { state.designs.uses_component(line.id, supplier, code) }) {
        state.catalog.is_declared(supplier, code)
      }
    }
  }
}

// The totals are worked out and compared with the `checked` fingerprint in the change that saves
// them, so no edit can come between those.
fn file_as_it_stands(
  edit state: State,
  tx: Tx,
  designer: Designer,
  id: Str,
  checked: Text?,
) -> Report {
  claim succeeds
    == ((old state).ledger.row(id) is some(stored)
      and stored.filing is none
      and ships_only_declared(stored.contents, old state)
      and (checked is none
        or checked == fingerprint_of(
          id,
          stored.contents,
          totals_today(old state, designer, stored.contents),
        )))

  // What's saved has the fingerprint that the filing was given.
  claim if succeeds and checked is some(fingerprint) {
    state.ledger.row(id) is some(filed)
      and state.ledger.totals_row(id) is some(kept)
      and fingerprint_of(id, filed.contents, kept.value) == fingerprint
  }

  claim if succeeds and (old state).makes_sense() {
    state.ledger.row(id) == result
      and state.ledger.totals_row(id) is some(kept)
      and are_totals_of(kept.value, old state, result.contents)
      and result.filing is some(filing)
      and result.contents.has_labels(filing.labels, (old state).designs)
  }

  draft = state.ledger.find_draft(designer, id)
  summary = totals_today(state, designer, draft)

  // An incomplete draft is refused as that, whatever its fingerprint.
  if summary.complete and checked is some(sent) and sent != fingerprint_of(id, draft, summary) {
    fail error.conflict("the draft or its totals have changed", code: "changed")
  }

  state.ledger.file(tx, designer, state.designs, id, Frozen.of(summary))
}

// An empty fingerprint is a wrong one, and not a missing one.
data Checked { fingerprint: Text? }
Checked is http.Query { null_is_none = false }

fn file(designer: Designer, request: Request, id: Str, query: http.Later<Checked>) -> Response {
  // A fingerprint that can't be read, or is sent twice, is a wrong one too.
  checked = query.read() catch _ { Checked { fingerprint: "" } }
  write_remaking_long_reply(
    request,
    designer,
    (state, tx) => {
      filed = file_as_it_stands(edit state, tx, designer, id, checked.fingerprint)
      http.json_of(200, report_reply(id, filed))
    },
    () => http.json_of(200, show(designer, request, id)),
  )
}
