// The routes for components, which suppliers and designers share.
import error
import json { Json }
import server/http { Request, Response, SignedIn }
import server/verbs { Verbs }
import ./access
import ./names { Code, ComponentId, Title }
import ./catalog { Entry }
import ./paging { PageReply, Paging }
import ./state { database }

pub fn add_routes(edit router: http.Router<Text>) {
  router.read("GET /components", list)
  router.read("GET /components/:supplier/:code", show)
  router.write("PUT /components/:supplier/:code", register)
}

data ComponentReply is Json { supplier: Text, code: Text, name: Text }

fn component_reply(entry: Entry) -> ComponentReply {
  ComponentReply { supplier: entry.supplier, code: entry.code, name: entry.name }
}

fn list(caller: SignedIn<Text>, request: Request, paging: Paging) -> PageReply<ComponentReply> {
  database.read(request, state => {
    page = state.catalog.list(caller, paging)
    PageReply { items: page.items.map(entry => component_reply(entry)), next: page.next }
  })
}

fn show(caller: SignedIn<Text>, request: Request, supplier: Code, code: Code) -> ComponentReply {
  database.read(request, state => {
    component_reply(error.found(state.catalog.find(caller, ComponentId { supplier, code })))
  })
}

data NewComponent is Json { name: Title }

fn register(
  caller: SignedIn<Text>,
  request: Request,
  supplier: Code,
  code: Code,
  new: NewComponent,
) -> Response {
  // Nobody could ever declare a component whose supplier's name was mistyped.
  if not access.is_known_supplier(supplier) { fail error.not_found() }

  database.write(request, caller, (state, _) => {
    is_new = state.catalog.register(caller, ComponentId { supplier, code }, new.name)
    http.json_of(if is_new { 201 } else { 200 }, ComponentReply { supplier, code, name: new.name })
  })
}
