// The stored data. Each change is checked against the rules, and synced to disk, before its
// response is sent.
import server/saved_state { Tx }
import server/store
import ./catalog { Catalog }
import ./designs { Designs }

pub type State { pub catalog: Catalog = Catalog(), pub designs: Designs = Designs() }
pub State is store.Tables

pub const database = saved_state.Database<State>.new()

pub State is saved_state.Stored {
  fn rules(before: State, after: State, edit tx: Tx) {
    catalog.check_rules(before.catalog, after.catalog, edit tx)
    designs.check_rules(before.designs, after.designs, after.catalog, edit tx)
  }
}
