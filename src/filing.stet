// The route that files a draft, which fixes it and its totals for good.
import error
import server/http { Request, Response }
import server/saved_state { Tx }
import server/verbs { Verbs }
import ./access { Designer }
import ./fingerprints { fingerprint_of }
import ./ledger { Draft, Report }
import ./report_replies { report_reply }
import ./report_totals { are_totals_of, totals_today }
import ./reports
import ./state { State }
import ./summaries
import ./writes { write_remaking_long_reply }

pub fn add_routes(edit router: http.Router<Text>) {
  // The largest report takes over a second to total, which is more than a change usually gets.
  // Other writes wait for it, so it has to end within their 30 s. A `time_limit` lets reads go on.
  limits = http.Options { ..summaries.limits, cpu: 20s, time_limit: 30s }
  router.with(limits, group => group.write("POST /reports/:id/file", file))
}

spec fn ships_only_declared(draft: Draft, state: State) -> Bool {
  every supplier: Text {
    every code: Text {
      if (any line in draft.shipments { state.designs.uses_component(line.id, supplier, code) }) {
        state.catalog.is_declared(supplier, code)
      }
    }
  }
}

// The totals are worked out and compared with the `checked` fingerprint in the change that saves
// them, so no edit can come between those.
fn file_as_it_stands(
  edit state: State,
  tx: Tx,
  designer: Designer,
  id: Str,
  checked: Text?,
) -> Report {
  claim succeeds
    == ((old state).ledger.row(id) is some(stored)
      and stored.filing is none
      and ships_only_declared(stored.contents, old state)
      and (checked is none
        or checked == fingerprint_of(
          id,
          stored.contents,
          totals_today(old state, designer, stored.contents),
        )))

  // What's saved has the fingerprint that the filing was given.
  claim if succeeds and checked is some(fingerprint) {
    state.ledger.row(id) is some(filed)
      and state.ledger.totals_row(id) is some(kept)
      and fingerprint_of(id, filed.contents, kept.value) == fingerprint
  }

  claim if succeeds and (old state).makes_sense() {
    state.ledger.row(id) == result
      and state.ledger.totals_row(id) is some(kept)
      and are_totals_of(kept.value, old state, result.contents)
      and result.filing is some(filing)
      and result.contents.has_labels(filing.labels, (old state).designs)
  }

  // These are all of a filing's refusals, in order. The first is a 404 or `already_filed`.
  draft = state.ledger.find_draft(designer, id)
  summary = totals_today(state, designer, draft)
  if not summary.complete {
    fail error.conflict("some of its components have no declaration", code: "incomplete")
  }

  if checked is some(sent) and sent != fingerprint_of(id, draft, summary) {
    fail error.conflict("the draft or its totals have changed", code: "changed")
  }

  state.ledger.file(tx, designer, state.designs, id, draft, Frozen.of(summary))
}

// An empty fingerprint is a wrong one, and not a missing one.
data Checked { fingerprint: Text? }
Checked is http.Query { null_is_none = false }

fn file(designer: Designer, request: Request, id: Str, query: http.Later<Checked>) -> Response {
  // A fingerprint that can't be read, or is sent twice, is a wrong one too.
  checked = query.read() catch _ { Checked { fingerprint: "" } }
  write_remaking_long_reply(
    request,
    designer,
    (state, tx) => {
      filed = file_as_it_stands(edit state, tx, designer, id, checked.fingerprint)
      http.json_of(200, report_reply(id, filed))
    },
    () => http.json_of(200, reports.show(designer, request, id)),
  )
}
