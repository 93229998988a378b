// Takes what a summary says is missing from its bill back to the stored rows.
part of summaries

pub proof fn missing_are_the_undeclared(
  summary: Summary,
  bill: Bill,
  by_level: Bool,
  state: State,
  scope: Scope,
) {
  require bills.is_bill_for(bill, state, scope), summary.is_of(bill, by_level)
  claim every counted in summary.missing {
    scope.uses_component(state, counted.supplier, counted.code)
      and not state.catalog.is_declared(counted.supplier, counted.code)
  }

  claim every supplier: Text {
    every code: Text {
      if scope.uses_component(state, supplier, code)
          and not state.catalog.is_declared(supplier, code) {
        any counted in summary.missing { counted.supplier == supplier and counted.code == code }
      }
    }
  } by {
    bills.has_every_component(bill, state, scope, supplier, code)
  }

  claim summary.complete == summary.missing.is_empty()

  if summary.complete { bills.has_no_stray_gap(bill, state, scope) }

  prove if summary.missing.is_empty() { summary.complete } by {
    meaning.gap_is_a_component(bill.parts, bill.parts.size - 1)
  }
}
