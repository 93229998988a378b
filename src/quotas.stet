// How much each supplier may store. `State.rules` checks this on every change.
part of catalog

const max_components_per_supplier = 10_000
const max_revisions_per_supplier = 100_000

pub fn check_quotas(before: Catalog, after: Catalog, edit tx: Tx) {
  tx.guard_rule(
    "a supplier's components are within its quota",
    components_fit_quota(before, after),
    message: "This supplier has too many components.",
  )

  tx.guard_rule(
    "a supplier's declarations are within its quota",
    revisions_fit_quota(before, after),
    message: "This supplier has too many revisions.",
  )
}

// A quota is for one supplier, since a shared one would reveal how much the others have stored. So
// these two refuse a change only if its supplier's own rows are over the limit.
fn components_fit_quota(before: Catalog, after: Catalog) -> Bool {
  claim result or any key: (Text, Text) {
    after.components.row(key) != before.components.row(key)
      and after.components.count_in(:under(key.0)) > 10_000
  }

  after.components.all_changes(before.components, ((supplier, _), _, _) => {
    after.components.count_under(supplier) <= max_components_per_supplier
  })
}

fn revisions_fit_quota(before: Catalog, after: Catalog) -> Bool {
  claim result or any key: (Text, Text, Int) {
    after.declarations.row(key) != before.declarations.row(key)
      and after.declarations.count_in(:under(key.0)) > 100_000
  }

  after.declarations.all_changes(before.declarations, ((supplier, _, _), _, _) => {
    after.declarations.count_under(supplier) <= max_revisions_per_supplier
  })
}
