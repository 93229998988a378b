// The routes for components, which suppliers and designers share.
import error
import json { Json }
import server/http { Request, Response, SignedIn }
import server/saved_state { Tx }
import server/verbs { Verbs }
import ./access
import ./names { Code, ComponentId, Title }
import ./catalog { Catalog, Entry }
import ./paging { PageReply, Paging }
import ./declarations { RevisionReply }
import ./state { database }
import ./writes { write_dropping_long_reply }

pub fn add_routes(edit router: http.Router<Text>) {
  router.read("GET /components", list)
  router.read("GET /components/:supplier/:code", show)
  router.write("PUT /components/:supplier/:code", register)
}

data ComponentReply { supplier: Text, code: Text, name: Text, declaration: RevisionReply? }
ComponentReply is Json { writes_null = true }

// Whether this shows a registered component, with its name and its latest declaration.
spec fn ComponentReply.is_from(self, catalog: Catalog) -> Bool {
  any entry: Entry {
    catalog.has_entry(entry)
      and (@supplier, @code, @name) == (entry.supplier, entry.code, entry.name)
      and match @declaration {
        some(shown) => entry.revision is some(revision) and shown.shows(revision)
        none => entry.revision is none
      }
  }
}

fn component_reply(entry: Entry) -> ComponentReply {
  Entry { supplier, code, name, revision } = entry
  declaration = revision.map(latest => declarations.revision_reply(latest))
  ComponentReply { supplier, code, name, declaration }
}

// Each handler leaves its reply to a function that privacy.stet proves, so put any new logic there.

fn list(caller: SignedIn<Text>, request: Request, paging: Paging) -> Response {
  database.read(request, state => list_reply(state.catalog, caller, paging))
}

pub fn list_reply(catalog: Catalog, caller: SignedIn<Text>, paging: Paging) -> Response {
  claim before http.json_of<PageReply<ComponentReply>>(_, sent) {
    every shown in sent.items { shown.is_from(catalog) }
  }

  page = catalog.list(caller, paging)
  items = page.items.map(entry => component_reply(entry))
  http.json_of(200, PageReply { items, next: page.next })
}

fn show(caller: SignedIn<Text>, request: Request, supplier: Code, code: Code) -> Response {
  id = ComponentId { supplier, code }
  database.read(request, state => show_reply(state.catalog, caller, id))
}

pub fn show_reply(catalog: Catalog, caller: SignedIn<Text>, id: ComponentId) -> Response {
  claim before http.json_of<ComponentReply>(_, shown) {
    shown.supplier == id.supplier and shown.code == id.code and shown.is_from(catalog)
  }

  http.json_of(200, component_reply(error.found(catalog.find(caller, id))))
}

data NewComponent is Json { name: Title }

fn register(
  caller: SignedIn<Text>,
  request: Request,
  supplier: Code,
  code: Code,
  new: NewComponent,
) -> Response {
  id = ComponentId { supplier, code }
  is_known = access.is_known_supplier(supplier)
  write_dropping_long_reply(request, caller, (state, tx) => {
    register_reply(edit state.catalog, tx, caller, id, new.name, is_known)
  })
}

pub fn register_reply(
  edit catalog: Catalog,
  tx: Tx,
  caller: SignedIn<Text>,
  id: ComponentId,
  name: Title,
  is_known_supplier: Bool,
) -> Response {
  claim if succeeds {
    any http.json_of<ComponentReply>(_, shown) returned _ {
      shown.supplier == id.supplier and shown.code == id.code and shown.is_from(catalog)
    }
  }

  // Nobody could ever declare a component whose supplier's name was mistyped. This is inside the
  // change so that an unknown supplier is refused at the same step as a competitor.
  if not is_known_supplier { fail error.not_found() }

  is_new = catalog.register(tx, id, name)
  entry = catalog.find(caller, id) else panic("a caller sees what it has just registered")
  http.json_of(if is_new { 201 } else { 200 }, component_reply(entry))
}
