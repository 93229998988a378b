// The stored data. Each change is checked against the rules, and synced to disk, before its
// response is sent. A route makes its change through writes.stet.
import server/saved_state { Tx }
import server/store
import ./catalog { Catalog }
import ./designs { Designs }
import ./ledger { Ledger }

pub type State {
  pub catalog: Catalog = Catalog(),
  pub designs: Designs = Designs(),
  pub ledger: Ledger = Ledger(),
}

pub State is store.Tables

pub const database = saved_state.Database<State>.new()

pub spec fn State.makes_sense(self) -> Bool {
  @designs.make_sense(@catalog) and @ledger.makes_sense(@designs, @catalog)
}

pub proof fn new_state_makes_sense() { claim State {}.makes_sense() }

pub State is saved_state.Stored {
  fn rules(before: State, after: State, edit tx: Tx) {
    // Every rule is checked on every change. These six are also proved for every route, which is
    // what `keeps_rule` adds. Each holds whatever was stored before, and whoever is calling.
    (was, now) = (before.catalog, after.catalog)
    own_components = catalog.only_own_components(was, now, tx)
    kept_own_components =
      tx.keeps_rule("a supplier changes only its own components", own_components)
    proved require kept_own_components

    kept_components =
      tx.keeps_rule("a component is never removed", catalog.components_stay(was, now))
    proved require kept_components

    own_declarations = catalog.only_own_declarations(was, now, tx)
    kept_own_declarations =
      tx.keeps_rule("only its supplier declares a component", own_declarations)
    proved require kept_own_declarations

    history_is_fixed = catalog.history_is_fixed(was, now)
    kept_history = tx.keeps_rule("a declaration is never changed or removed", history_is_fixed)
    proved require kept_history

    filed_are_fixed = ledger.filed_are_fixed(before.ledger, after.ledger)
    kept_filed = tx.keeps_rule("what was filed is never changed or removed", filed_are_fixed)
    proved require kept_filed

    filed_are_complete = ledger.filed_are_complete(before.ledger, after.ledger)
    kept_complete =
      tx.keeps_rule("a report is filed along with its complete totals", filed_are_complete)
    proved require kept_complete

    // An honest request can go over a quota, and it's this check that refuses it. So there's
    // nothing to prove, and it uses `guard_rule`.
    catalog.check_quotas(was, now, edit tx)

    // These use `guard_rule` too. A proof can't tell from a route's `Designer` what `tx.role` is,
    // so that only designers make these changes is just checked. The others are there so that
    // designs and drafts make sense, which the last step proves of all the rows at once.
    designs.check_rules(before.designs, after.designs, after.catalog, edit tx)
    ledger.check_rules(before.ledger, after.ledger, before.designs, after.designs, now, edit tx)

    // The `if` leaves out the tests that break a rule on purpose. No route may skip a proof.
    if not tx.skips_proof {
      proved require if before.makes_sense() { after.makes_sense() }
    }
  }
}
