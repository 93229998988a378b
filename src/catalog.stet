// The suppliers' components and declarations. The tables are private, so other modules can only
// reach them through these functions, each of which is told who is asking.
part quotas, proofs/agreement

import error
import server/http { SignedIn }
import server/saved_state { Tx }
import server/store
import ./access
import ./materials { Materials }
import ./names { ComponentId, Title }
import ./paging { Paging }

data Component { name: Title }
pub data Declaration { declared_at: Moment, materials: Materials }

// The keys are a supplier and a code, and for a declaration, its revision's number too.
pub type Catalog {
  components: store.Table<(Text, Text), Component> = store.Table(),
  declarations: store.Table<(Text, Text, Int), Declaration> = store.Table(),
}

pub Catalog is store.Tables

pub fn Catalog.new() -> Catalog { Catalog {} }

// A component's declarations are numbered from 1.
pub data Revision { number: Int, declaration: Declaration }

// A component with one of its revisions, which is the latest unless a report pins another. It's
// none until the component is declared.
pub data Entry { supplier: Text, code: Text, name: Text, revision: Revision? }

// Whether this caller is a supplier other than the one named. The claims use this and not
// access.stet's tests, or a mistake there would change the rule along with the code.
spec fn is_competitor(id: Str, role: Int, supplier: Str) -> Bool {
  role == access.supplier_role and id != supplier
}

// Whether the component has a revision with this number, and with just this declaration.
pub spec fn Catalog.has_as_stored(self, supplier: Str, code: Str, revision: Revision) -> Bool {
  @declarations.row((supplier, code, revision.number)) == revision.declaration
}

// Whether this is the component's stored revision with the highest number, or with none, whether it
// has no revision at all.
pub spec fn Catalog.is_latest(self, supplier: Str, code: Str, latest: Revision?) -> Bool {
  (if latest is some(revision) { @has_as_stored(supplier, code, revision) }) and every number: Int {
    if @declarations.row((supplier, code, number)) is not none {
      latest is some(revision) and number <= revision.number
    }
  }
}

// Whether the entry is a registered component, with its name and its latest declaration.
pub spec fn Catalog.has_entry(self, entry: Entry) -> Bool {
  @components.row((entry.supplier, entry.code))?.name == entry.name
    and @is_latest(entry.supplier, entry.code, entry.revision)
}

// The same, but with the pinned revision if there is one.
pub spec fn Catalog.has_entry_at(self, entry: Entry, pin: Int?) -> Bool {
  number = pin else return @has_entry(entry)
  @components.row((entry.supplier, entry.code))?.name == entry.name
    and entry.revision is some(revision)
    and revision.number == number
    and @has_as_stored(entry.supplier, entry.code, revision)
}

pub spec fn Catalog.is_registered(self, supplier: Str, code: Str) -> Bool {
  @components.row((supplier, code)) is not none
}

pub spec fn Catalog.name_of(self, supplier: Str, code: Str) -> Text {
  @components.row((supplier, code))?.name else ""
}

pub spec fn Catalog.is_declared(self, supplier: Str, code: Str) -> Bool {
  any number: Int { @declarations.row((supplier, code, number)) is not none }
}

pub spec fn Catalog.revision_exists(self, supplier: Str, code: Str, number: Int) -> Bool {
  @declarations.row((supplier, code, number)) is not none
}

fn Catalog.latest(self, supplier: Str, code: Str) -> Revision? {
  claim @is_latest(supplier, code, result)

  for row in @declarations.all().under((supplier, code)).reversed() {
    return Revision { number: row.key().2, declaration: row.value() }
  }

  none
}

// Returns none if there's no such component, or if the caller may not know of it.
pub fn Catalog.find(self, caller: SignedIn<Text>, id: ComponentId) -> Entry? {
  claim if is_competitor(caller.id, caller.role, id.supplier) { result is none }
  claim if caller.role == access.designer_role or caller.id == id.supplier {
    (result is not none) == @is_registered(id.supplier, id.code)
  }

  claim if result is some(entry) {
    entry.supplier == id.supplier and entry.code == id.code and @has_entry(entry)
  }

  if access.may_see(caller, id.supplier) { @entry(id) } else { none }
}

// A designer may know of every component, and may pin one of its revisions in place of the latest.
pub fn Catalog.find_for_designer(self, _: access.Designer, id: ComponentId, pin: Int?) -> Entry? {
  claim (result is not none)
    == (@is_registered(id.supplier, id.code)
      and if pin is some(number) { @revision_exists(id.supplier, id.code, number) })
  claim if result is some(entry) {
    entry.supplier == id.supplier and entry.code == id.code and @has_entry_at(entry, pin)
  }

  number = pin else return @entry(id)
  declaration = try @declarations.get((id.supplier, id.code, number))
  latest = try @entry(id)
  Entry { ..latest, revision: Revision { number, declaration } }
}

fn Catalog.entry(self, id: ComponentId) -> Entry? {
  ComponentId { supplier, code } = id
  component = try @components.get(id.key())
  Entry { supplier, code, name: component.name, revision: @latest(supplier, code) }
}

// Whether a component is registered, for a change that's being made.
pub fn Catalog.has(self, tx: Tx, id: ComponentId) -> Bool {
  access.may_change(tx, id.supplier) and @components.has(id.key())
}

// Whether a component has this revision, for a change that's being made.
pub fn Catalog.can_pin(self, tx: Tx, id: ComponentId, number: Int) -> Bool {
  access.may_change(tx, id.supplier) and @declarations.has((id.supplier, id.code, number))
}

// Lists the components that the caller may see.
pub fn Catalog.list(self, caller: SignedIn<Text>, paging: Paging) -> store.Page<Entry> {
  claim every entry in result.items { not is_competitor(caller.id, caller.role, entry.supplier) }
  claim every entry in result.items { @has_entry(entry) }

  page = @page_of_components(caller, paging)
  items = page.items.map((((supplier, code), component)) => {
    Entry { supplier, code, name: component.name, revision: @latest(supplier, code) }
  })

  store.Page { items, next: page.next }
}

// The privacy proof stops at this and `page_of_revisions`, so they should do nothing more.
fn Catalog.page_of_components(
  self,
  caller: SignedIn<Text>,
  paging: Paging,
) -> store.Page<((Text, Text), Component)> {
  @components_for(caller).page<((Text, Text), Component)>(
    paging.from,
    paging.limit,
    (key, row) => (key, row),
  )
}

// A supplier's walk never touches a competitor's rows, so its cursor and its time don't either.
fn Catalog.components_for(self, caller: SignedIn<Text>) -> store.Iter<(Text, Text), Component> {
  claim not result.has_started
  claim every key: (Text, Text) {
    may_see = caller.role == access.designer_role or key.0 == caller.id
    result.plan.rows.get(key) == if may_see { @components.row(key) } else { none }
  }

  is_designer = caller.role == access.designer_role
  if is_designer { @components.all() } else { @components.all().under(caller.id) }
}

// Returns the supplier and the code of every component that the caller may see.
pub fn Catalog.keys_for(self, caller: SignedIn<Text>) -> List<(Text, Text)> {
  claim result.strictly_sorted((a, b) => a < b)
  claim every key: (Text, Text) {
    result.has(key)
      == (@is_registered(key.0, key.1)
        and (caller.role == access.designer_role or key.0 == caller.id))
  }

  @components_for(caller).keys()
}

// This is like `find`, but reads just the latest revision.
pub fn Catalog.latest_for(self, caller: SignedIn<Text>, supplier: Str, code: Str) -> Revision? {
  claim if is_competitor(caller.id, caller.role, supplier) { result is none }
  claim if caller.role == access.designer_role or caller.id == supplier {
    @is_latest(supplier, code, result)
  }

  if access.may_see(caller, supplier) { @latest(supplier, code) } else { none }
}

// Lists a component's declarations, newest first.
pub fn Catalog.revisions(
  self,
  caller: SignedIn<Text>,
  id: ComponentId,
  paging: Paging,
) -> store.Page<Revision> {
  claim if is_competitor(caller.id, caller.role, id.supplier) { fails }
  claim if succeeds {
    every revision in result.items { @has_as_stored(id.supplier, id.code, revision) }
  }

  _ = error.found(@find(caller, id))
  @page_of_revisions(id, paging)
}

fn Catalog.page_of_revisions(self, id: ComponentId, paging: Paging) -> store.Page<Revision> {
  @declarations_of(id).page<Revision>(paging.from, paging.limit, ((_, _, number), declaration) => {
    Revision { number, declaration }
  })
}

fn Catalog.declarations_of(self, id: ComponentId) -> store.Iter<(Text, Text, Int), Declaration> {
  claim not result.has_started
  claim every key: (Text, Text, Int) {
    is_its_own = key.0 == id.supplier and key.1 == id.code
    result.plan.rows.get(key) == if is_its_own { @declarations.row(key) } else { none }
  }

  @declarations.all().under(id.key()).reversed()
}

// Adds a component or renames it. Returns true if it's new.
pub fn Catalog.register(edit self, tx: Tx, id: ComponentId, name: Title) -> Bool {
  claim if is_competitor(tx.user_id, tx.role, id.supplier) { fails }
  claim if tx.role == access.designer_role or tx.user_id == id.supplier {
    succeeds and @components.row((id.supplier, id.code))?.name == name
  }

  claim @components.differs_only_at(old @components, (id.supplier, id.code))
  claim identical(@declarations, old @declarations)

  if not access.may_change(tx, id.supplier) { fail error.not_found() }

  is_new = not @components.has(id.key())
  @components.put(id.key(), Component { name })
  is_new
}

// Returns the revision that's now the latest, which is a new one unless it would say the same.
pub fn Catalog.declare(edit self, tx: Tx, id: ComponentId, materials: Materials) -> Revision {
  claim if is_competitor(tx.user_id, tx.role, id.supplier) { fails }
  claim if succeeds {
    result.declaration.materials == materials and @is_latest(id.supplier, id.code, result)
  }

  claim identical(@components, old @components)
  claim if succeeds {
    @declarations.differs_only_at(old @declarations, (id.supplier, id.code, result.number))
  }

  // Only its quota, which the rules check afterward, stops a supplier declaring its own component.
  claim if tx.role == access.supplier_role and tx.user_id == id.supplier {
    succeeds == @is_registered(id.supplier, id.code)
  }

  if tx.role == access.designer_role { fail error.forbidden("only its supplier can declare it") }
  if not @has(tx, id) { fail error.not_found() }

  latest = @latest(id.supplier, id.code)
  if latest is some(same) and same.declaration.materials == materials { return same }

  number = (latest?.number else 0) + 1
  declaration = Declaration { declared_at: tx.now, materials }
  @declarations.insert((id.supplier, id.code, number), declaration)
  Revision { number, declaration }
}

// `State.rules` asks each of these about every change.

pub fn only_own_components(before: Catalog, after: Catalog, tx: Tx) -> Bool {
  after.components.all_changes(before.components, ((supplier, _), _, _) => {
    supplier == tx.user_id or tx.role == access.designer_role
  })
}

pub fn components_stay(before: Catalog, after: Catalog) -> Bool {
  after.components.all_changes(before.components, (_, _, now) => now is not none)
}

pub fn only_own_declarations(before: Catalog, after: Catalog, tx: Tx) -> Bool {
  after.declarations.all_changes(before.declarations, ((supplier, _, _), _, _) => {
    supplier == tx.user_id and tx.role != access.designer_role
  })
}

pub fn history_is_fixed(before: Catalog, after: Catalog) -> Bool {
  after.declarations.all_old_rows(before.declarations, _ => false)
}
