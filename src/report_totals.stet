// The route for a report's totals, which are worked out afresh for a draft.
import error
import format { Flat }
import json { Json }
import server/http { Request, Response }
import server/verbs { Verbs }
import ./access { Designer }
import ./bills { Scope }
import ./fingerprints { fingerprint_of }
import ./ledger { Draft }
import ./report_replies { Heading, heading_of }
import ./state { State, database }
import ./summaries { Summary }
import ./totals { Bill }

pub fn add_routes(edit router: http.Router<Text>) {
  router.with(summaries.limits, group => group.read("GET /reports/:id/totals", show))
}

// Only a draft's has a `fingerprint`.
data ReportTotals is Json { heading: Flat<Heading>, fingerprint: Text?, summary: Flat<Summary> }

// Whether these are the exact totals of what the draft ships and pins, as the rows now stand.
pub spec fn are_totals_of(summary: Summary, state: State, draft: Draft) -> Bool {
  any scope: Scope {
    any bill: Bill {
      scope.is_of(draft) and bills.is_bill_for(bill, state, scope) and summary.is_of(bill, true)
    }
  }
}

pub fn totals_today(state: State, designer: Designer, draft: Draft) -> Summary {
  proved require if state.makes_sense() { draft.makes_sense(state.designs, state.catalog) }
  claim if state.makes_sense() { are_totals_of(result, state, draft) }

  // In terms of the stored rows alone, just the undeclared components that it ships are missing.
  claim result.complete == result.missing.is_empty()
  claim every supplier: Text {
    every code: Text {
      (any counted in result.missing { counted.supplier == supplier and counted.code == code })
        == ((any line in draft.shipments { state.designs.uses_component(line.id, supplier, code) })
          and not state.catalog.is_declared(supplier, code))
    }
  }

  scope = Scope.of_draft(draft)
  bill = bills.bill_of(state, designer, scope)
  summary = summaries.summary_of(bill, by_level: true)
  proof summaries.missing_are_the_undeclared(summary, bill, true, state, scope)
  summary
}

fn totals_of_report(state: State, designer: Designer, id: Str) -> ReportTotals {
  claim fails == (state.ledger.row(id) is none)
  claim if succeeds and state.ledger.row(id) is some(stored) {
    if stored.filing is not none {
      state.ledger.totals_row(id) is some(kept) and result.summary.value == kept.value
    } else {
      not state.makes_sense() or are_totals_of(result.summary.value, state, stored.contents)
    }
  }

  claim if succeeds and state.ledger.row(id) is some(stored) {
    if stored.filing is not none {
      result.fingerprint is none
    } else {
      result.fingerprint == fingerprint_of(id, stored.contents, result.summary.value)
    }
  }

  report = error.found(state.ledger.find(designer, id))
  heading = Flat(heading_of(id, report))
  if report.filing is not none {
    filed = state.ledger.filed_totals(designer, id) else panic("a filed report has its totals")
    return ReportTotals { heading, fingerprint: none, summary: Flat(copy filed.value) }
  }

  summary = totals_today(state, designer, report.contents)
  fingerprint = fingerprint_of(id, report.contents, summary)
  ReportTotals { heading, fingerprint, summary: Flat(summary) }
}

fn show(designer: Designer, request: Request, id: Str) -> Response {
  database.read(request, state => http.json_of(200, totals_of_report(state, designer, id)))
}
