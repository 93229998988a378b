// The suppliers' components. The table is private, so other modules can only reach it through these
// functions, each of which is told who is asking.
import error
import server/http { SignedIn }
import server/saved_state { Tx }
import server/store
import ./access
import ./names { ComponentId, Title }
import ./paging { Paging }

const max_components_per_supplier = 10_000

data Component { name: Title }

pub type Catalog {
  components: store.Table<(Text, Text), Component> = store.Table(),  // by supplier and code
}

pub Catalog is store.Tables

pub fn Catalog.new() -> Catalog { Catalog {} }

// Adds a component or renames it. Returns true if it's new.
pub fn Catalog.register(edit self, caller: SignedIn<Text>, id: ComponentId, name: Title) -> Bool {
  if not access.may_see(caller, id.supplier) { fail error.not_found() }

  is_new = not @components.has(id.key())
  @components.put(id.key(), Component { name })
  is_new
}

pub data Entry { supplier: Text, code: Text, name: Text }

// Returns none if there's no such component, or if the caller may not know of it.
pub fn Catalog.find(self, caller: SignedIn<Text>, id: ComponentId) -> Entry? {
  if not access.may_see(caller, id.supplier) { return none }

  component = try @components.get(id.key())
  Entry { supplier: id.supplier, code: id.code, name: component.name }
}

// Lists the components that the caller may see.
pub fn Catalog.list(self, caller: SignedIn<Text>, paging: Paging) -> store.Page<Entry> {
  // A supplier's walk never touches a competitor's rows, so its cursor and its time don't either.
  is_designer = caller.role == access.designer_role
  rows = if is_designer { @components.all() } else { @components.all().under(caller.id) }
  rows.page<Entry>(paging.from, paging.limit, ((supplier, code), component) => {
    Entry { supplier, code, name: component.name }
  })
}

pub fn check_rules(before: Catalog, after: Catalog, edit tx: Tx) {
  Catalog { components } = after

  only_own_components = components.all_changes(before.components, ((supplier, _), _, _) => {
    supplier == tx.user_id or tx.role == access.designer_role
  })

  tx.guard_rule("a supplier changes only its own components", only_own_components)

  // A quota is for one supplier, since a shared one would reveal how much the others have stored.
  within_quota = components.all_changes(before.components, ((supplier, _), _, _) => {
    components.count_under(supplier) <= max_components_per_supplier
  })

  tx.guard_rule(
    "a supplier's components are within its quota",
    within_quota,
    message: "This supplier has too many components.",
  )
}
