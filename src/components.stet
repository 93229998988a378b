// The routes for components, which suppliers and designers share.
import error
import json { Json }
import server/http { Request, Response, SignedIn }
import server/verbs { Verbs }
import ./access
import ./names { Code, ComponentId, Title }
import ./catalog { Entry }
import ./paging { PageReply, Paging }
import ./declarations { RevisionReply }
import ./state { database }

pub fn add_routes(edit router: http.Router<Text>) {
  router.read("GET /components", list)
  router.read("GET /components/:supplier/:code", show)
  router.write("PUT /components/:supplier/:code", register)
}

data ComponentReply { supplier: Text, code: Text, name: Text, declaration: RevisionReply? }
ComponentReply is Json { writes_null = true }

fn component_reply(entry: Entry) -> ComponentReply {
  Entry { supplier, code, name, current } = entry
  declaration = current.map(revision => declarations.revision_reply(revision))
  ComponentReply { supplier, code, name, declaration }
}

fn list(caller: SignedIn<Text>, request: Request, paging: Paging) -> PageReply<ComponentReply> {
  database.read(request, state => {
    page = state.catalog.list(caller, paging)
    PageReply { items: page.items.map(entry => component_reply(entry)), next: page.next }
  })
}

fn show(caller: SignedIn<Text>, request: Request, supplier: Code, code: Code) -> ComponentReply {
  database.read(request, state => {
    component_reply(error.found(state.catalog.find(caller, ComponentId { supplier, code })))
  })
}

data NewComponent is Json { name: Title }

fn register(
  caller: SignedIn<Text>,
  request: Request,
  supplier: Code,
  code: Code,
  new: NewComponent,
) -> Response {
  id = ComponentId { supplier, code }
  database.write(request, caller, (state, tx) => {
    // Nobody could ever declare a component whose supplier's name was mistyped. This is inside the
    // change so that an unknown supplier is refused at the same step as a competitor.
    if not access.is_known_supplier(supplier) { fail error.not_found() }

    is_new = state.catalog.register(tx, id, new.name)
    entry = state.catalog.find(caller, id) else panic("a caller sees what it has just registered")
    http.json_of(if is_new { 201 } else { 200 }, component_reply(entry))
  })
}
