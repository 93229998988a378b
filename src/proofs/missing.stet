// Takes what a summary says is missing from its bill back to the stored rows.
part of summaries

proof fn missing_are_the_undeclared(summary: Summary, bill: Bill, state: State, id: Str) {
  require bills.is_bill_for(bill.parts, state, id), summary.is_of(bill.parts)
  claim every use in summary.missing {
    state.designs.uses_component(id, use.supplier, use.code)
      and not state.catalog.is_declared(use.supplier, use.code)
  }

  claim every supplier: Text {
    every code: Text {
      if state.designs.uses_component(id, supplier, code)
          and not state.catalog.is_declared(supplier, code) {
        any use in summary.missing { use.supplier == supplier and use.code == code }
      }
    }
  } by {
    bills.has_every_component(bill.parts, state, id, supplier, code)
  }

  claim summary.complete == summary.missing.is_empty()

  if summary.complete { bills.has_no_stray_gap(bill, state, id) }

  prove if summary.missing.is_empty() { summary.complete } by {
    meaning.gap_is_a_component(bill.parts, bill.parts.size - 1)
  }
}
